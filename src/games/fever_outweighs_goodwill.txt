A HUNDRED HELPING HANDS

You've come to Nether Owing with a tent and twelve acres of thicket. Making a
farm of it will take a hundred helping hands, and nobody here works for money.
They remember who turned up, and who didn't. Your cousins, the Eklunds, will
give you a start. They say that a good neighbor could do it in two years.

Each of these takes the week:
  home [JOB or TOOL]           do a one-person stage, or make a tool
  lend TOOL NAME               lend the tool that a neighbor's chore needs
  call JOB [DAY] [NAME...]     call a work party, of everyone or those named
  help NAME                    join their party, or help with their chores
  rest                         let the week go by
These take no time:
  book JOB WEEK DAY [NAME...]  get a crew's word for a coming week
  cancel JOB                   call off that job's booked parties
  ask JOB                      find out who would come, and why not
  farm                         see your farm, and what each stage needs
  neighbors                    see their trades, their kin and their goodwill
  diary [WEEK, NAME or all]    read the village diary
  week                         see this week's news again
  quit                         leave the village

== Week 1, year 1: 5 weeks of spring left ================== 0 of 100 hands ==
Work parties
  Fri      The Brandts plow and sow. You could learn from the teamsters.
  Sat      The Eklunds build the house walls. You could learn from the masons.
Urgent chores
  Wed-Sat  The Dunmores: the potatoes. They wish someone had a handcart.
Your farm
  field  Grub out the brush: you can do it at home.
  well   Dig the well shaft: a full crew would come any day.
  hay    Mow the meadow: only in summer.
  wheat  The field has to be finished first.
  barn   Cut pegs for the barn: you can do it at home.
  house  The well has to be finished first.

This is village number 58. What will you do?

From the village diary, week 1
  Fri  The Brandts called a party to plow and sow. Turned up: Bruno, Berta
       (teamster) and Ben Brandt. The wheat is sown.
  Sat  The Eklunds called a party to build the house walls. Turned up: you;
       Con, Clara and Cissy Corrigan; Erik (carpenter), Elsa (mason) and Emil
       Eklund; Fergus Fairley; Greta (mason), Gil and Gwen Garner (teamster).
       The walls and the chimney stand.
       The Eklunds count that as 1 favor, so they owe you 1.
       You watched the masons closely. Another such day, and you'll have the
       knack.

== Week 2, year 1: 4 weeks of spring left ================== 0 of 100 hands ==
Work parties
  Wed      The Corrigans plow and sow. You could learn from the teamsters.
  Sat      The Brandts lay the barn footings. You could learn from the masons.
Urgent chores
  Tue-Sat  The Ashbys: a fallen elm. You could lend your saw.
  Wed-Sat  The Dunmores: the potatoes. They wish someone had a handcart.
  Mon-Sat  The Eklunds: a fever.
Your farm
  field  Grub out the brush: you can do it at home.
  well   Dig the well shaft: a full crew would come Mon, Tue, Wed, Thu and
         Fri.
  hay    Mow the meadow: only in summer.
  wheat  The field has to be finished first.
  barn   Cut pegs for the barn: you can do it at home.
  house  The well has to be finished first.

What will you do?
A household comes if it's free, and its goodwill is more than the urgency of
any chore that day. Each visit uses up 1.
  Ashby     Abel the carpenter, Ada the carpenter and Alfie. Kin to the Holts.
            Goodwill 1: fair +1. Busy with a fallen elm (urgency 2).
  Brandt    Bruno the mason, Berta the teamster and Ben. Kin to the Corrigans.
            Goodwill 1: proud +1.
  Corrigan  Con the mower, Clara and Cissy. Kin to the Brandts.
            Goodwill 3: generous +2, worked beside you lately +1.
  Dunmore   Dora the thatcher, Davy the mower and Dot. Kin to the Fairleys.
            Goodwill 1: fair +1. Busy with the potatoes (urgency 1).
  Eklund    Erik the carpenter, Elsa the mason and Emil the mower. Kin to you
            and the Garners.
            Goodwill 5: proud +1, they owe you 1, your cousins +2, worked
            beside you lately +1. Laid up with a fever.
  Fairley   Fergus the teamster, Flora and Finn. Kin to the Dunmores.
            Goodwill 3: generous +2, worked beside you lately +1.
  Garner    Greta the mason, Gil the mower and Gwen the teamster. Kin to the
            Eklunds.
            Goodwill 3: fair +1, their kin owe you +1, worked beside you
            lately +1.
  Holt      Hugh the thatcher, Hanna the carpenter and Hob. Kin to the Ashbys.
            Goodwill 1: proud +1.

What will you do?
To dig the well shaft takes 1 mason and 4 hands, counting you.
            Mon  Tue  Wed  Thu  Fri  Sat
  Ashby     yes  -    -    -    -    -
  Brandt    yes  yes  -    yes  yes  -
  Corrigan  YES  YES  -    YES  YES  -
  Dunmore   yes  yes  -    -    -    -
  Eklund    -    -    -    -    -    -
  Fairley   yes  yes  YES  yes  yes  YES
  Garner    YES  YES  YES  YES  YES  -
  Holt      yes  yes  yes  yes  yes  yes
  Short by  0    0    0    0    0    1
  (YES: would be in the crew, and be owed a favor. yes: willing, not needed.)
  Ashby     "An elm is down across our gate." (Tue, Wed, Thu, Fri, Sat)
  Brandt    "We're promised to the Corrigans that day, to plow and sow." (Wed)
  Brandt    "That's our own day to lay the barn footings." (Sat)
  Corrigan  "That's our own day to plow and sow." (Wed)
  Corrigan  "We're promised to the Brandts that day, to lay the barn
            footings." (Sat)
  Dunmore   "The potatoes have to go in." (Wed, Thu, Fri, Sat)
  Eklund    "There's fever in the house."
  Garner    "We're promised to the Brandts that day, to lay the barn
            footings." (Sat)

What will you do?

From the village diary, week 2
  Wed  The Corrigans called a party to plow and sow, with the Brandts. The
       wheat is sown.
  Wed  You called a party to dig the well shaft. Turned up: you. Nothing got
       done, for want of 1 mason and 3 hands.
       - The Eklunds said no: "There's fever in the house."
       - The Corrigans said no: "That's our own day to plow and sow."
  Sat  The Brandts called a party to lay the barn footings, with the Corrigans
       and the Garners. The footings are laid true.

== Week 3, year 1: 3 weeks of spring left ================== 0 of 100 hands ==
Work parties
  Wed      The Holts lay the barn footings. You could learn from the masons.
  Sat      The Garners plow and sow. You could learn from the teamsters.
Urgent chores
  Tue-Sat  The Ashbys: a fallen elm. You could lend your saw.
  Wed-Sat  The Dunmores: the potatoes. They wish someone had a handcart.
  Mon-Sat  The Eklunds: a fever.
Your farm
  field  Grub out the brush: you can do it at home.
  well   Dig the well shaft: a full crew would come Mon, Tue, Thu, Fri and
         Sat.
  hay    Mow the meadow: only in summer.
  wheat  The field has to be finished first.
  barn   Cut pegs for the barn: you can do it at home.
  house  The well has to be finished first.

What will you do?
