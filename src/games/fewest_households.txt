A HUNDRED HELPING HANDS

You've come to Nether Owing with a tent and twelve acres of thicket. Making a
farm of it will take a hundred helping hands, and nobody here works for money.
They remember who turned up, and who didn't. Your cousins, the Brandts, will
give you a start. They say that a good neighbor could do it in two years.

Each of these takes the week:
  home [JOB or TOOL]           do a one-person stage, or make a tool
  lend TOOL NAME               lend the tool that a neighbor's chore needs
  call JOB [DAY] [NAME...]     call a work party, of everyone or those named
  help NAME                    join their party, or help with their chores
  rest                         let the week go by
These take no time:
  book JOB WEEK DAY [NAME...]  get a crew's word for a coming week
  cancel JOB                   call off that job's booked parties
  ask JOB                      find out who would come, and why not
  farm                         see your farm, and what each stage needs
  neighbors                    see their trades, their kin and their goodwill
  diary [WEEK, NAME or all]    read the village diary
  week                         see this week's news again
  quit                         leave the village

== Week 1, year 1: 5 weeks of spring left ================== 0 of 100 hands ==
Work parties
  Wed      The Corrigans wall the pasture. You could learn from the masons.
Urgent chores
  Mon-Fri  The Ashbys: a fallen elm. You could lend your saw.
Your farm
  field  Grub out the brush: you can do it at home.
  well   Dig the well shaft: a full crew would come any day.
  hay    Mow the meadow: only in summer.
  wheat  The field has to be finished first.
  barn   Cut pegs for the barn: you can do it at home.
  house  The well has to be finished first.

This is village number 6. What will you do?

From the village diary, week 1
  Mon  The Eklunds worked at home to build the windlass. The first bucket
       comes up cold and sweet.
  Mon  You worked at home to cut pegs for the barn. Four hundred oak pegs are
       cut.
  Wed  The Corrigans called a party to wall the pasture, with the Brandts and
       the Eklunds. The pasture wall is sound.

== Week 2, year 1: 4 weeks of spring left ================== 0 of 100 hands ==
Work parties
  Sat      The Brandts plow and sow. You could learn from the teamsters.
Urgent chores
  Mon-Fri  The Ashbys: a fallen elm. You could lend your saw.
  Mon-Sat  The Garners: the lambing.
Your farm
  field  Grub out the brush: you can do it at home.
  well   Dig the well shaft: a full crew would come any day.
  hay    Mow the meadow: only in summer.
  wheat  The field has to be finished first.
  barn   Hew the barn timbers: a full crew would come any day.
  house  The well has to be finished first.

What will you do?
To hew the barn timbers takes 2 carpenters, 1 teamster and 3 hands, counting
you.
            Mon  Tue  Wed  Thu  Fri  Sat
  Ashby     -    -    -    -    -    YES
  Brandt    YES  YES  YES  YES  YES  -
  Corrigan  yes  yes  yes  yes  yes  yes
  Dunmore   yes  yes  yes  yes  yes  -
  Eklund    YES  YES  YES  YES  YES  yes
  Fairley   yes  yes  yes  yes  yes  YES
  Garner    -    -    -    -    -    -
  Holt      YES  YES  YES  YES  YES  yes
  Short by  0    0    0    0    0    0
  (YES: would be in the crew, and be owed a favor. yes: willing, not needed.)
  Ashby     "An elm is down across our gate." (Mon, Tue, Wed, Thu, Fri)
  Brandt    "That's our own day to plow and sow." (Sat)
  Dunmore   "That's our own day to build the windlass." (Sat)
  Garner    "The ewes are lambing."

What will you do?

From the village diary, week 2
  Sat  The Dunmores worked at home to build the windlass. The first bucket
       comes up cold and sweet.
  Sat  The Brandts called a party to plow and sow. Turned up: Bruno, Berta
       (teamster) and Ben Brandt. The wheat is sown.
  Sat  You called a party to hew the barn timbers. Turned up: you; Abel
       (carpenter), Ada (carpenter) and Alfie Ashby; Fergus (teamster) and
       Flora Fairley. The timbers are squared and numbered.
       - The Brandts said no: "That's our own day to plow and sow."
       - The Dunmores said no: "That's our own day to build the windlass."
       - The Garners said no: "The ewes are lambing."

== Week 3, year 1: 3 weeks of spring left ================== 5 of 100 hands ==
Work parties
  Tue      The Fairleys plow and sow. You owe them, and they'll look for you.
           You could learn from the teamsters.
  Sat      The Dunmores plow and sow. You could learn from the teamsters.
Urgent chores
  Mon-Fri  The Ashbys: a fallen elm. You could lend your saw.
  Mon-Sat  The Brandts: a fever.
  Mon-Sat  The Garners: the lambing.
Your farm
  field  Grub out the brush: you can do it at home.
  well   Dig the well shaft: a full crew would come any day.
  hay    Mow the meadow: only in summer.
  wheat  The field has to be finished first.
  barn   Lay the barn footings: short of 1 mason.
  house  The well has to be finished first.

What will you do?

From the village diary, week 3
  Mon  You called a party to dig the well shaft. Turned up: you; Fergus, Flora
       and Finn Fairley. Nothing got done, for want of 1 mason.
  Tue  The Fairleys called a party to plow and sow. Turned up: Fergus
       (teamster), Flora and Finn Fairley. The wheat is sown.
  Tue  The Fairleys noticed that you stayed away, with a favor still owing.
  Sat  The Dunmores called a party to plow and sow, with the Fairleys. The
       wheat is sown.

== Week 4, year 1: 2 weeks of spring left ================== 5 of 100 hands ==
Work parties
  Mon      The Ashbys plow and sow. You owe them, and they'll look for you.
           You could learn from the teamsters.
Urgent chores
  Mon-Sat  The Brandts: a fever.
  Mon-Sat  The Garners: the lambing.
Your farm
  field  Grub out the brush: you can do it at home.
  well   Dig the well shaft: a full crew would come Mon, Tue, Wed, Thu and
         Sat.
  hay    Mow the meadow: only in summer.
  wheat  The field has to be finished first.
  barn   Lay the barn footings: short of 1 mason and 1 teamster.
  house  The well has to be finished first.

What will you do?

From the village diary, week 4
  Mon  The Ashbys called a party to plow and sow, with the Fairleys. The wheat
       is sown.
  Mon  The Ashbys noticed that you stayed away, with a favor still owing.
  Fri  The Eklunds worked at home to cut pegs for the barn. Four hundred oak
       pegs are cut.
  Sat  You went over to the Corrigans to do odd jobs.
       The Corrigans count that as 1 favor, so they owe you 1.

== Week 5, year 1: the last week of spring ================= 5 of 100 hands ==
Work parties
  Wed      The Garners thatch the house. They're short of 1 thatcher. You
           could learn from the thatchers.
  Fri      The Eklunds hew the barn timbers. You could learn from the
           carpenters.
Urgent chores
  Mon-Thu  The Ashbys: the potatoes. They wish someone had a handcart.
  Mon-Fri  The Corrigans: a leaking roof. They wish someone had a ladder.
  Mon-Sat  The Dunmores: a broken fence. You could lend your saw.
Your farm
  field  Grub out the brush: you can do it at home.
  well   Dig the well shaft: a full crew would come any day.
  hay    Mow the meadow: only in summer.
  wheat  The field has to be finished first.
  barn   Lay the barn footings: a full crew would come Mon, Tue, Wed, Thu and
         Sat.
  house  The well has to be finished first.

What will you do?
A household comes if it's free, and its goodwill is more than the urgency of
any chore that day. Each visit uses up 1.
  Ashby     Abel the carpenter, Ada the carpenter and Alfie. Kin to the
            Fairleys.
            Goodwill -1: fair +1, you owe them 1, missed you in week 4 -1.
            Busy with the potatoes (urgency 1).
  Brandt    Bruno the mason, Berta the teamster and Ben. Kin to you and the
            Corrigans.
            Goodwill 3: proud +1, your cousins +2.
  Corrigan  Con the mower, Clara and Cissy. Kin to the Brandts.
            Goodwill 3: generous +2, they owe you 1. Busy with a leaking roof
            (urgency 2).
  Dunmore   Dora the thatcher, Davy the mower and Dot. Kin to the Eklunds.
            Goodwill 1: fair +1. Busy with a broken fence (urgency 3).
  Eklund    Erik the carpenter, Elsa the mason and Emil the mower. Kin to the
            Dunmores.
            Goodwill 1: proud +1.
  Fairley   Fergus the teamster, Flora and Finn. Kin to the Ashbys.
            Goodwill -1: generous +2, you owe them 2, missed you in week 3 -1.
  Garner    Greta the mason, Gil the mower and Gwen the teamster. Kin to the
            Holts.
            Goodwill 1: fair +1.
  Holt      Hugh the thatcher, Hanna the carpenter and Hob. Kin to the
            Garners.
            Goodwill 1: proud +1.

What will you do?
Week 2, spring of year 1
  Sat  You called a party to hew the barn timbers. Turned up: you; Abel
       (carpenter), Ada (carpenter) and Alfie Ashby; Fergus (teamster) and
       Flora Fairley. The timbers are squared and numbered.
       - The Brandts said no: "That's our own day to plow and sow."
       - The Dunmores said no: "That's our own day to build the windlass."
       - The Garners said no: "The ewes are lambing."
Week 3, spring of year 1
  Mon  You called a party to dig the well shaft. Turned up: you; Fergus, Flora
       and Finn Fairley. Nothing got done, for want of 1 mason.
  Tue  The Fairleys noticed that you stayed away, with a favor still owing.

What will you do?
