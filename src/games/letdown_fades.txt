A HUNDRED HELPING HANDS

You've come to Nether Owing with a tent and twelve acres of thicket. Making a
farm of it will take a hundred helping hands, and nobody here works for money.
They remember who turned up, and who didn't. Your cousins, the Eklunds, will
give you a start. They say that a good neighbor could do it in two years.

Each of these takes the week:
  home [JOB or TOOL]           do a one-person stage, or make a tool
  lend TOOL NAME               lend the tool that a neighbor's chore needs
  call JOB [DAY] [NAME...]     call a work party, of everyone or those named
  help NAME                    join their party, or help with their chores
  rest                         let the week go by
These take no time:
  book JOB WEEK DAY [NAME...]  get a crew's word for a coming week
  cancel JOB                   call off that job's booked parties
  ask JOB                      find out who would come, and why not
  farm                         see your farm, and what each stage needs
  neighbors                    see their trades, their kin and their goodwill
  diary [WEEK, NAME or all]    read the village diary
  week                         see this week's news again
  quit                         leave the village

== Week 1, year 1: 5 weeks of spring left ================== 0 of 100 hands ==
Work parties
  Tue      The Holts build the house walls. You could learn from the masons.
  Fri      The Garners thatch the house. You could learn from the thatchers.
Urgent chores
  Mon-Sat  The Ashbys: a fever.
  Mon-Fri  The Eklunds: a fallen elm. You could lend your saw.
Your farm
  field  Grub out the brush: you can do it at home.
  well   Dig the well shaft: a full crew would come any day.
  hay    Mow the meadow: only in summer.
  wheat  The field has to be finished first.
  barn   Cut pegs for the barn: you can do it at home.
  house  The well has to be finished first.

This is village number 1. What will you do?
You booked Wed of week 3 to dig the well shaft, with the Corrigans and the
Eklunds.

What will you do?

From the village diary, week 1
  Tue  The Holts called a party to build the house walls, with the Brandts,
       the Corrigans and the Eklunds. The walls and the chimney stand.
  Fri  The Garners called a party to thatch the house, with the Dunmores and
       the Holts. The house has its roof.
       You kept to your own yard, and hoed and mended.

== Week 2, year 1: 4 weeks of spring left ================== 0 of 100 hands ==
Work parties
  Thu      The Holts set the rafters. They're short of 1 carpenter. You could
           learn from the carpenters.
  Fri      The Dunmores wall the pasture. You could learn from the masons.
Urgent chores
  Mon-Sat  The Ashbys: a fever.
  Mon-Fri  The Eklunds: a fallen elm. You could lend your saw.
  Tue-Sat  The Garners: a leaking roof. They wish someone had a ladder.
Your farm
  field  Grub out the brush: you can do it at home.
  well   Dig the well shaft: booked for Wed of week 3.
  hay    Mow the meadow: only in summer.
  wheat  The field has to be finished first.
  barn   Cut pegs for the barn: you can do it at home.
  house  The well has to be finished first.

What will you do?
You called off Wed of week 3, the day to dig the well shaft. The Corrigans and
the Eklunds are let down.

What will you do?

From the village diary, week 2
  Thu  The Holts called a party to set the rafters, with the Eklunds and the
       Fairleys. Nothing got done, for want of 1 carpenter.
  Fri  The Dunmores called a party to wall the pasture, with the Brandts and
       the Garners. The pasture wall is sound.
       You kept to your own yard, and hoed and mended.

== Week 3, year 1: 3 weeks of spring left ================== 0 of 100 hands ==
Work parties
  Mon      The Ashbys lay the barn footings. You could learn from the masons.
  Sat      The Holts plow and sow. You could learn from the teamsters.
Urgent chores
  Mon-Sat  The Eklunds: a broken fence. You could lend your saw.
  Tue-Sat  The Garners: a leaking roof. They wish someone had a ladder.
Your farm
  field  Grub out the brush: you can do it at home.
  well   Dig the well shaft: a full crew would come Tue, Wed, Thu and Fri.
  hay    Mow the meadow: only in summer.
  wheat  The field has to be finished first.
  barn   Cut pegs for the barn: you can do it at home.
  house  The well has to be finished first.

What will you do?

From the village diary, week 3
  Mon  The Ashbys called a party to lay the barn footings, with the Brandts
       and the Garners. The footings are laid true.
  Sat  The Holts called a party to plow and sow, with the Brandts. The wheat
       is sown.
       You kept to your own yard, and hoed and mended.

== Week 4, year 1: 2 weeks of spring left ================== 0 of 100 hands ==
Work parties
  Thu      The Brandts plow and sow. You could learn from the teamsters.
Urgent chores
  Mon-Sat  The Ashbys: the lambing.
  Mon-Sat  The Eklunds: a broken fence. You could lend your saw.
Your farm
  field  Grub out the brush: you can do it at home.
  well   Dig the well shaft: a full crew would come any day.
  hay    Mow the meadow: only in summer.
  wheat  The field has to be finished first.
  barn   Cut pegs for the barn: you can do it at home.
  house  The well has to be finished first.

What will you do?

From the village diary, week 4
  Mon  The Garners worked at home to limewash the house. The house is white,
       and there's smoke in the chimney.
  Thu  The Brandts called a party to plow and sow. Turned up: Bruno, Berta
       (teamster) and Ben Brandt. The wheat is sown.
  Thu  The Brandts noticed that the Ashbys stayed away, with a favor still
       owing.
       You kept to your own yard, and hoed and mended.

== Week 5, year 1: the last week of spring ================= 0 of 100 hands ==
Work parties
  Tue      The Fairleys wall the pasture. You could learn from the masons.
  Thu      The Dunmores plow and sow. You could learn from the teamsters.
Urgent chores
  Mon-Sat  The Ashbys: the lambing.
  Mon-Sat  The Eklunds: a broken fence. You could lend your saw.
Your farm
  field  Grub out the brush: you can do it at home.
  well   Dig the well shaft: a full crew would come Mon, Wed, Thu, Fri and
         Sat.
  hay    Mow the meadow: only in summer.
  wheat  The field has to be finished first.
  barn   Cut pegs for the barn: you can do it at home.
  house  The well has to be finished first.

What will you do?

From the village diary, week 5
  Tue  The Fairleys called a party to wall the pasture, with the Brandts and
       the Garners. The pasture wall is sound.
  Thu  The Dunmores called a party to plow and sow, with the Fairleys. The
       wheat is sown.
       You kept to your own yard, and hoed and mended.

== Week 6, year 1: 5 weeks of summer left ================== 0 of 100 hands ==
Work parties
  Tue      The Dunmores mow the meadow. You could learn from the mowers.
  Wed      The Corrigans mow the meadow. You could learn from the mowers.
  Sat      The Ashbys raise the barn. You could learn from the carpenters.
Urgent chores
  Tue-Sat  The Holts: the shearing.
Your farm
  field  Grub out the brush: you can do it at home.
  well   Dig the well shaft: a full crew would come any day.
  hay    Mow the meadow: a full crew would come Mon, Thu and Fri.
  wheat  The field has to be finished first.
  barn   Cut pegs for the barn: you can do it at home.
  house  The well has to be finished first.

What will you do?

From the village diary, week 6
  Tue  The Dunmores called a party to mow the meadow, with the Corrigans and
       the Eklunds. The meadow lies in swaths.
  Wed  The Corrigans called a party to mow the meadow, with the Dunmores and
       the Eklunds. The meadow lies in swaths.
  Sat  The Ashbys called a party to raise the barn, with the Corrigans, the
       Dunmores, the Eklunds and the Fairleys. The frame is up, with a green
       bough on the ridge.
       You kept to your own yard, and hoed and mended.

== Week 7, year 1: 4 weeks of summer left ================== 0 of 100 hands ==
Work parties
  Tue      The Corrigans stack the hay. You could learn from the teamsters.
  Wed      The Eklunds mow the meadow. You could learn from the mowers.
  Sat      The Ashbys thatch the barn. They're short of 1 thatcher. You could
           learn from the thatchers.
Urgent chores
  Mon-Thu  The Brandts: the turnips. You could lend your spade.
  Mon-Fri  The Dunmores: a fallen elm. You could lend your saw.
  Tue-Sat  The Holts: the shearing.
Your farm
  field  Grub out the brush: you can do it at home.
  well   Dig the well shaft: a full crew would come Mon, Tue, Thu, Fri and
         Sat.
  hay    Mow the meadow: a full crew would come Mon, Thu, Fri and Sat.
  wheat  The field has to be finished first.
  barn   Cut pegs for the barn: you can do it at home.
  house  The well has to be finished first.

What will you do?

From the village diary, week 7
  Tue  The Corrigans called a party to stack the hay, with the Fairleys, the
       Garners and the Holts. The hay is in, and the stack is capped.
  Wed  The Eklunds called a party to mow the meadow, with the Corrigans and
       the Garners. The meadow lies in swaths.
  Sat  The Ashbys called a party to thatch the barn, with the Dunmores.
       Nothing got done, for want of 1 thatcher.
       You kept to your own yard, and hoed and mended.

== Week 8, year 1: 3 weeks of summer left ================== 0 of 100 hands ==
Work parties
  Tue      The Fairleys mow the meadow. You could learn from the mowers.
  Thu      The Eklunds stack the hay. You could learn from the teamsters.
  Sat      The Ashbys mow the meadow. They're short of 1 mower. You could
           learn from the mowers.
Urgent chores
  Mon-Thu  The Brandts: the turnips. You could lend your spade.
  Mon-Fri  The Dunmores: a fallen elm. You could lend your saw.
  Mon-Sat  The Garners: a broken fence. You could lend your saw.
Your farm
  field  Grub out the brush: you can do it at home.
  well   Dig the well shaft: a full crew would come Mon, Wed, Fri and Sat.
  hay    Mow the meadow: short of 1 mower.
  wheat  The field has to be finished first.
  barn   Cut pegs for the barn: you can do it at home.
  house  The well has to be finished first.

What will you do?

From the village diary, week 8
  Tue  The Fairleys called a party to mow the meadow, with the Corrigans, the
       Dunmores and the Eklunds. The meadow lies in swaths.
  Thu  The Eklunds called a party to stack the hay, with the Brandts, the
       Fairleys and the Holts. The hay is in, and the stack is capped.
  Sat  The Ashbys called a party to mow the meadow, with the Corrigans and the
       Eklunds. Nothing got done, for want of 1 mower.
       You kept to your own yard, and hoed and mended.

== Week 9, year 1: 2 weeks of summer left ================== 0 of 100 hands ==
Work parties
  Fri      The Fairleys stack the hay. You could learn from the teamsters.
  Fri      The Ashbys dig the well shaft. They're short of 1 mason.
Urgent chores
  Mon-Thu  The Brandts: the turnips. You could lend your spade.
  Mon-Fri  The Dunmores: a fallen elm. You could lend your saw.
  Mon-Sat  The Garners: a broken fence. You could lend your saw.
Your farm
  field  Grub out the brush: you can do it at home.
  well   Dig the well shaft: a full crew would come Mon, Tue, Wed, Thu and
         Sat.
  hay    Mow the meadow: a full crew would come Sat.
  wheat  The field has to be finished first.
  barn   Cut pegs for the barn: you can do it at home.
  house  The well has to be finished first.

What will you do?

From the village diary, week 9
  Mon  The Corrigans worked at home to cut pegs for the barn. Four hundred oak
       pegs are cut.
  Fri  The Fairleys called a party to stack the hay, with the Brandts and the
       Holts. The hay is in, and the stack is capped.
  Fri  The Ashbys called a party to dig the well shaft, with the Corrigans.
       Nothing got done, for want of 1 mason.
       You kept to your own yard, and hoed and mended.

== Week 10, year 1: the last week of summer ================ 0 of 100 hands ==
Work parties
  Wed      The Ashbys thatch the barn. They're short of 1 thatcher. You could
           learn from the thatchers.
  Thu      The Holts set the rafters. You could learn from the carpenters.
  Fri      The Corrigans hew the barn timbers. You could learn from the
           carpenters.
Urgent chores
  Mon-Fri  The Dunmores: the shearing.
Your farm
  field  Grub out the brush: you can do it at home.
  well   Dig the well shaft: a full crew would come any day.
  hay    Mow the meadow: a full crew would come Mon, Tue, Wed and Sat. It's
         too late to stack it, so the hay would spoil!
  wheat  The field has to be finished first.
  barn   Cut pegs for the barn: you can do it at home.
  house  The well has to be finished first.

What will you do?
A household comes if it's free, and its goodwill is more than the urgency of
any chore that day. Each visit uses up 1.
  Ashby     Abel the carpenter, Ada the carpenter and Alfie. Kin to the
            Corrigans.
            Goodwill 1: fair +1.
  Brandt    Bruno the mason, Berta the teamster and Ben. Kin to the Garners.
            Goodwill 1: proud +1.
  Corrigan  Con the mower, Clara and Cissy. Kin to the Ashbys.
            Goodwill 1: generous +2, let down in week 2 -1.
  Dunmore   Dora the thatcher, Davy the mower and Dot. Kin to the Fairleys.
            Goodwill 1: fair +1. Busy with the shearing (urgency 2).
  Eklund    Erik the carpenter, Elsa the mason and Emil the mower. Kin to you
            and the Holts.
            Goodwill 1: proud +1, your cousins +2, let down in week 2 -2.
  Fairley   Fergus the teamster, Flora and Finn. Kin to the Dunmores.
            Goodwill 2: generous +2.
  Garner    Greta the mason, Gil the mower and Gwen the teamster. Kin to the
            Brandts.
            Goodwill 1: fair +1.
  Holt      Hugh the thatcher, Hanna the carpenter and Hob. Kin to the
            Eklunds.
            Goodwill 1: proud +1.

What will you do?

From the village diary, week 10
  Wed  The Ashbys called a party to thatch the barn, with the Holts. Nothing
       got done, for want of 1 thatcher.
  Thu  The Holts called a party to set the rafters, with the Ashbys, the
       Corrigans and the Eklunds. The rafters are pegged home.
  Fri  The Corrigans called a party to hew the barn timbers, with the Ashbys
       and the Fairleys. The timbers are squared and numbered.
       You kept to your own yard, and hoed and mended.
       The Dunmores' hay was left too long, and has spoiled.

== Week 11, year 1: 5 weeks of autumn left ================= 0 of 100 hands ==
Work parties
  Tue      The Holts thatch the house. They're short of 1 thatcher. You could
           learn from the thatchers.
  Wed      The Ashbys thatch the barn. They're short of 1 thatcher. You could
           learn from the thatchers.
  Sat      The Corrigans lay the barn footings. You could learn from the
           masons.
Urgent chores
  Mon-Fri  The Brandts: a leaking roof. They wish someone had a ladder.
  Tue-Sat  The Dunmores: the apple picking. They wish someone had a ladder.
Your farm
  field  Grub out the brush: you can do it at home.
  well   Dig the well shaft: a full crew would come any day.
  hay    Mow the meadow: only in summer.
  wheat  The field has to be finished first.
  barn   Cut pegs for the barn: you can do it at home.
  house  The well has to be finished first.

What will you do?
A household comes if it's free, and its goodwill is more than the urgency of
any chore that day. Each visit uses up 1.
  Ashby     Abel the carpenter, Ada the carpenter and Alfie. Kin to the
            Corrigans.
            Goodwill 1: fair +1.
  Brandt    Bruno the mason, Berta the teamster and Ben. Kin to the Garners.
            Goodwill 1: proud +1. Busy with a leaking roof (urgency 2).
  Corrigan  Con the mower, Clara and Cissy. Kin to the Ashbys.
            Goodwill 2: generous +2.
  Dunmore   Dora the thatcher, Davy the mower and Dot. Kin to the Fairleys.
            Goodwill 1: fair +1. Busy with the apple picking (urgency 2).
  Eklund    Erik the carpenter, Elsa the mason and Emil the mower. Kin to you
            and the Holts.
            Goodwill 3: proud +1, your cousins +2.
  Fairley   Fergus the teamster, Flora and Finn. Kin to the Dunmores.
            Goodwill 2: generous +2.
  Garner    Greta the mason, Gil the mower and Gwen the teamster. Kin to the
            Brandts.
            Goodwill 1: fair +1.
  Holt      Hugh the thatcher, Hanna the carpenter and Hob. Kin to the
            Eklunds.
            Goodwill 1: proud +1.

What will you do?
