A HUNDRED HELPING HANDS

You've come to Nether Owing with a tent and twelve acres of thicket. Making a
farm of it will take a hundred helping hands, and nobody here works for money.
They remember who turned up, and who didn't. Your cousins, the Brandts, will
give you a start. They say that a good neighbor could do it in two years.

Each of these takes the week:
  home [JOB or TOOL]           do a one-person stage, or make a tool
  lend TOOL NAME               lend the tool that a neighbor's chore needs
  call JOB [DAY] [NAME...]     call a work party, of everyone or those named
  help NAME                    join their party, or help with their chores
  rest                         let the week go by
These take no time:
  book JOB WEEK DAY [NAME...]  get a crew's word for a coming week
  cancel JOB                   call off that job's booked parties
  ask JOB                      find out who would come, and why not
  farm                         see your farm, and what each stage needs
  neighbors                    see their trades, their kin and their goodwill
  diary [WEEK, NAME or all]    read the village diary
  week                         see this week's news again
  quit                         leave the village

== Week 1, year 1: 5 weeks of spring left ================== 0 of 100 hands ==
Work parties
  Wed      The Corrigans wall the pasture. You could learn from the masons.
Urgent chores
  Mon-Fri  The Ashbys: a fallen elm. You could lend your saw.
Your farm
  field  Grub out the brush: you can do it at home.
  well   Dig the well shaft: a full crew would come any day.
  hay    Mow the meadow: only in summer.
  wheat  The field has to be finished first.
  barn   Cut pegs for the barn: you can do it at home.
  house  The well has to be finished first.

This is village number 6. What will you do?

From the village diary, week 1
  Mon  The Eklunds worked at home to build the windlass. The first bucket
       comes up cold and sweet.
  Wed  The Corrigans called a party to wall the pasture, with the Brandts and
       the Eklunds. The pasture wall is sound.
       You kept to your own yard, and hoed and mended.

== Week 2, year 1: 4 weeks of spring left ================== 0 of 100 hands ==
Work parties
  Sat      The Brandts plow and sow. You could learn from the teamsters.
Urgent chores
  Mon-Fri  The Ashbys: a fallen elm. You could lend your saw.
  Mon-Sat  The Garners: the lambing.
Your farm
  field  Grub out the brush: you can do it at home.
  well   Dig the well shaft: a full crew would come any day.
  hay    Mow the meadow: only in summer.
  wheat  The field has to be finished first.
  barn   Cut pegs for the barn: you can do it at home.
  house  The well has to be finished first.

What will you do?
You booked Tue of week 6 to mow the meadow, with the Corrigans, the Dunmores
and the Eklunds.

What will you do?

From the village diary, week 2
  Sat  The Dunmores worked at home to build the windlass. The first bucket
       comes up cold and sweet.
  Sat  The Brandts called a party to plow and sow. Turned up: Bruno, Berta
       (teamster) and Ben Brandt. The wheat is sown.
       You kept to your own yard, and hoed and mended.

== Week 3, year 1: 3 weeks of spring left ================== 0 of 100 hands ==
Work parties
  Tue      The Fairleys plow and sow. You could learn from the teamsters.
  Sat      The Dunmores plow and sow. You could learn from the teamsters.
Urgent chores
  Mon-Fri  The Ashbys: a fallen elm. You could lend your saw.
  Mon-Sat  The Brandts: a fever.
  Mon-Sat  The Garners: the lambing.
Your farm
  field  Grub out the brush: you can do it at home.
  well   Dig the well shaft: short of 1 mason.
  hay    Mow the meadow: booked for Tue of week 6.
  wheat  The field has to be finished first.
  barn   Cut pegs for the barn: you can do it at home.
  house  The well has to be finished first.

What will you do?
You booked Wed of week 7 to stack the hay, with the Brandts, the Fairleys and
the Holts.

What will you do?

From the village diary, week 3
  Tue  The Fairleys called a party to plow and sow. Turned up: Fergus
       (teamster), Flora and Finn Fairley. The wheat is sown.
  Sat  The Dunmores called a party to plow and sow, with the Fairleys. The
       wheat is sown.
       You kept to your own yard, and hoed and mended.

== Week 4, year 1: 2 weeks of spring left ================== 0 of 100 hands ==
Work parties
  Mon      The Ashbys plow and sow. You could learn from the teamsters.
Urgent chores
  Mon-Sat  The Brandts: a fever.
  Mon-Sat  The Garners: the lambing.
Your farm
  field  Grub out the brush: you can do it at home.
  well   Dig the well shaft: short of 1 mason.
  hay    Mow the meadow: booked for Tue of week 6. Stack the hay: booked for
         Wed of week 7.
  wheat  The field has to be finished first.
  barn   Cut pegs for the barn: you can do it at home.
  house  The well has to be finished first.

What will you do?

From the village diary, week 4
  Mon  The Ashbys called a party to plow and sow, with the Fairleys. The wheat
       is sown.
  Fri  The Eklunds worked at home to cut pegs for the barn. Four hundred oak
       pegs are cut.
       You kept to your own yard, and hoed and mended.

== Week 5, year 1: the last week of spring ================= 0 of 100 hands ==
Work parties
  Wed      The Garners thatch the house. They're short of 1 thatcher. You
           could learn from the thatchers.
  Fri      The Eklunds hew the barn timbers. You could learn from the
           carpenters.
Urgent chores
  Mon-Thu  The Ashbys: the potatoes. They wish someone had a handcart.
  Mon-Fri  The Corrigans: a leaking roof. They wish someone had a ladder.
  Mon-Sat  The Dunmores: a broken fence. You could lend your saw.
Your farm
  field  Grub out the brush: you can do it at home.
  well   Dig the well shaft: a full crew would come Mon, Tue, Thu, Fri and
         Sat.
  hay    Mow the meadow: booked for Tue of week 6. Stack the hay: booked for
         Wed of week 7.
  wheat  The field has to be finished first.
  barn   Cut pegs for the barn: you can do it at home.
  house  The well has to be finished first.

What will you do?

From the village diary, week 5
  Wed  The Garners called a party to thatch the house, with the Fairleys and
       the Holts. Nothing got done, for want of 1 thatcher.
  Fri  The Eklunds called a party to hew the barn timbers, with the Ashbys and
       the Brandts. The timbers are squared and numbered.
       You kept to your own yard, and hoed and mended.

== Week 6, year 1: 5 weeks of summer left ================== 0 of 100 hands ==
Work parties
  Mon      The Eklunds mow the meadow. You could learn from the mowers.
  Tue      The Garners thatch the house. They're short of 1 thatcher. You
           could learn from the thatchers.
  Thu      The Ashbys put on new thatch. They're short of 1 thatcher. You
           could learn from the thatchers.
Urgent chores
  Mon-Fri  The Corrigans: a leaking roof. They wish someone had a ladder.
  Mon-Sat  The Dunmores: a broken fence. You could lend your saw.
Your farm
  field  Grub out the brush: you can do it at home.
  well   Dig the well shaft: a full crew would come any day.
  hay    Mow the meadow: booked for Tue of week 6. Stack the hay: booked for
         Wed of week 7.
  wheat  The field has to be finished first.
  barn   Cut pegs for the barn: you can do it at home.
  house  The well has to be finished first.
This week is booked. Type: call hay, or cancel hay

What will you do?

From the village diary, week 6
  Mon  The Eklunds called a party to mow the meadow, with the Corrigans and
       the Garners. The meadow lies in swaths.
  Tue  The Garners called a party to thatch the house, with the Ashbys and the
       Holts. Nothing got done, for want of 1 thatcher.
  Tue  You called a party to mow the meadow. Turned up: you; Con (mower),
       Clara and Cissy Corrigan; Dora and Davy Dunmore (mower); Emil Eklund
       (mower). The meadow lies in swaths.
  Thu  The Ashbys called a party to put on new thatch, with the Holts. Nothing
       got done, for want of 1 thatcher.

== Week 7, year 1: 4 weeks of summer left ================== 6 of 100 hands ==
Work parties
  Thu      The Eklunds stack the hay. You owe them, and they'll look for you.
           You could learn from the teamsters.
  Sat      The Ashbys put on new thatch. They're short of 1 thatcher. You
           could learn from the thatchers.
  Sat      The Fairleys mow the meadow. You could learn from the mowers.
Urgent chores
  Mon-Fri  The Corrigans: a leaking roof. They wish someone had a ladder.
  Tue-Sat  The Holts: a fallen elm. You could lend your saw.
Your farm
  field  Grub out the brush: you can do it at home.
  well   Dig the well shaft: a full crew would come Mon, Tue, Wed, Thu and
         Fri.
  hay    Stack the hay: booked for Wed of week 7. The hay spoils unless it's
         done this summer!
  wheat  The field has to be finished first.
  barn   Cut pegs for the barn: you can do it at home.
  house  The well has to be finished first.
This week is booked. Type: call hay, or cancel hay

What will you do?

From the village diary, week 7
  Wed  You called a party to stack the hay. Turned up: you; Bruno, Berta
       (teamster) and Ben Brandt; Fergus (teamster), Flora and Finn Fairley;
       Hugh Holt (thatcher). The hay is in, and the stack is capped.
  Thu  The Eklunds called a party to stack the hay, with the Brandts, the
       Dunmores and the Fairleys. The hay is in, and the stack is capped.
  Thu  The Eklunds noticed that you stayed away, with a favor still owing.
  Sat  The Ashbys called a party to put on new thatch, with the Dunmores.
       Nothing got done, for want of 1 thatcher.
  Sat  The Fairleys called a party to mow the meadow, with the Corrigans, the
       Eklunds and the Garners. The meadow lies in swaths.

== Week 8, year 1: 3 weeks of summer left ================= 13 of 100 hands ==
Work parties
  Thu      The Eklunds lay the barn footings. You owe them, and they'll look
           for you. You could learn from the masons.
  Fri      The Ashbys put on new thatch. They're short of 1 thatcher. You
           could learn from the thatchers.
  Fri      The Fairleys stack the hay. They're short of 1 thatcher. You owe
           them, and they'll look for you. You could learn from the teamsters.
Urgent chores
  Tue-Sat  The Holts: a fallen elm. You could lend your saw.
Your farm
  field  Grub out the brush: you can do it at home.
  well   Dig the well shaft: a full crew would come any day.
  wheat  The field has to be finished first.
  barn   Cut pegs for the barn: you can do it at home.
  house  The well has to be finished first.

What will you do?
