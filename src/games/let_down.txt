A HUNDRED HELPING HANDS

You've come to Nether Owing with a tent and twelve acres of thicket. Making a
farm of it will take a hundred helping hands, and nobody here works for money.
They remember who turned up, and who didn't. Your cousins, the Eklunds, will
give you a start. They say that a good neighbor could do it in two years.

Each of these takes the week:
  home [JOB or TOOL]           do a one-person stage, or make a tool
  lend TOOL NAME               lend the tool that a neighbor's chore needs
  call JOB [DAY] [NAME...]     call a work party, of everyone or those named
  help NAME                    join their party, or help with their chores
  rest                         let the week go by
These take no time:
  book JOB WEEK DAY [NAME...]  get a crew's word for a coming week
  cancel JOB                   call off that job's booked parties
  ask JOB                      find out who would come, and why not
  farm                         see your farm, and what each stage needs
  neighbors                    see their trades, their kin and their goodwill
  diary [WEEK, NAME or all]    read the village diary
  week                         see this week's news again
  quit                         leave the village

== Week 1, year 1: 5 weeks of spring left ================== 0 of 100 hands ==
Work parties
  Tue      The Holts build the house walls. You could learn from the masons.
  Fri      The Garners thatch the house. You could learn from the thatchers.
Urgent chores
  Mon-Sat  The Ashbys: a fever.
  Mon-Fri  The Eklunds: a fallen elm. You could lend your saw.
Your farm
  field  Grub out the brush: you can do it at home.
  well   Dig the well shaft: a full crew would come any day.
  hay    Mow the meadow: only in summer.
  wheat  The field has to be finished first.
  barn   Cut pegs for the barn: you can do it at home.
  house  The well has to be finished first.

This is village number 1. What will you do?
You booked Wed of week 2 to dig the well shaft, with the Garners and the
Holts.

What will you do?

From the village diary, week 1
  Tue  The Holts called a party to build the house walls, with the Brandts,
       the Corrigans and the Eklunds. The walls and the chimney stand.
  Fri  The Garners called a party to thatch the house, with the Dunmores and
       the Holts. The house has its roof.
       You kept to your own yard, and hoed and mended.

== Week 2, year 1: 4 weeks of spring left ================== 0 of 100 hands ==
Work parties
  Thu      The Holts set the rafters. They're short of 1 carpenter. You could
           learn from the carpenters.
  Fri      The Dunmores wall the pasture. You could learn from the masons.
Urgent chores
  Mon-Sat  The Ashbys: a fever.
  Mon-Fri  The Eklunds: a fallen elm. You could lend your saw.
  Tue-Sat  The Garners: a leaking roof. They wish someone had a ladder.
Your farm
  field  Grub out the brush: you can do it at home.
  well   Dig the well shaft: booked for Wed of week 2.
  hay    Mow the meadow: only in summer.
  wheat  The field has to be finished first.
  barn   Cut pegs for the barn: you can do it at home.
  house  The well has to be finished first.
This week is booked. Type: call well, or cancel well

What will you do?
You called off Wed of week 2, the day to dig the well shaft. The Garners and
the Holts are let down.

What will you do?
A household comes if it's free, and its goodwill is more than the urgency of
any chore that day. Each visit uses up 1.
  Ashby     Abel the carpenter, Ada the carpenter and Alfie. Kin to the
            Corrigans.
            Goodwill 1: fair +1. Laid up with a fever.
  Brandt    Bruno the mason, Berta the teamster and Ben. Kin to the Garners.
            Goodwill 1: proud +1.
  Corrigan  Con the mower, Clara and Cissy. Kin to the Ashbys.
            Goodwill 2: generous +2.
  Dunmore   Dora the thatcher, Davy the mower and Dot. Kin to the Fairleys.
            Goodwill 1: fair +1.
  Eklund    Erik the carpenter, Elsa the mason and Emil the mower. Kin to you
            and the Holts.
            Goodwill 3: proud +1, your cousins +2. Busy with a fallen elm
            (urgency 2).
  Fairley   Fergus the teamster, Flora and Finn. Kin to the Dunmores.
            Goodwill 2: generous +2.
  Garner    Greta the mason, Gil the mower and Gwen the teamster. Kin to the
            Brandts.
            Goodwill 0: fair +1, let down in week 2 -1. Busy with a leaking
            roof (urgency 2).
  Holt      Hugh the thatcher, Hanna the carpenter and Hob. Kin to the
            Eklunds.
            Goodwill -1: proud +1, let down in week 2 -2.

What will you do?
To dig the well shaft takes 1 mason and 4 hands, counting you.
            Mon  Tue  Wed  Thu  Fri  Sat
  Ashby     -    -    -    -    -    -
  Brandt    YES  YES  YES  YES  -    yes
  Corrigan  YES  YES  YES  YES  YES  YES
  Dunmore   yes  yes  yes  yes  -    yes
  Eklund    yes  yes  yes  -    -    YES
  Fairley   yes  yes  yes  -    yes  yes
  Garner    -    -    -    -    -    -
  Holt      -    -    -    -    -    -
  Short by  0    0    0    0    1    0
  (YES: would be in the crew, and be owed a favor. yes: willing, not needed.)
  Ashby     "There's fever in the house."
  Brandt    "We're promised to the Dunmores that day, to wall the pasture."
            (Fri)
  Dunmore   "That's our own day to wall the pasture." (Fri)
  Eklund    "We're promised to the Holts that day, to set the rafters." (Thu)
  Eklund    "An elm is down across our gate. We've told the Dunmores that
            we're staying home." (Fri)
  Fairley   "We're promised to the Holts that day, to set the rafters." (Thu)
  Garner    "You called us off in week 2, when we'd promised to dig the well
            shaft." (Mon)
  Garner    "The rain is coming in on the beds." (Tue, Wed, Thu, Sat)
  Garner    "We're promised to the Dunmores that day, to wall the pasture."
            (Fri)
  Holt      "You called us off in week 2, when we'd promised to dig the well
            shaft." (Mon, Tue, Wed, Fri, Sat)
  Holt      "That's our own day to set the rafters." (Thu)

What will you do?

From the village diary, week 2
  Thu  The Holts called a party to set the rafters. Turned up: you; Erik
       (carpenter), Elsa and Emil Eklund; Fergus, Flora and Finn Fairley;
       Hugh, Hanna (carpenter) and Hob Holt. Nothing got done, for want of 1
       carpenter.
       - The Ashbys said no: "There's fever in the house."
       The Holts count that as 1 favor, so they owe you 1.
       You watched the carpenters closely. Another such day, and you'll have
       the knack.
  Fri  The Dunmores called a party to wall the pasture, with the Brandts and
       the Garners. The pasture wall is sound.

== Week 3, year 1: 3 weeks of spring left ================== 0 of 100 hands ==
Work parties
  Mon      The Ashbys lay the barn footings. You could learn from the masons.
  Sat      The Holts plow and sow. You could learn from the teamsters.
Urgent chores
  Mon-Sat  The Eklunds: a broken fence. You could lend your saw.
  Tue-Sat  The Garners: a leaking roof. They wish someone had a ladder.
Your farm
  field  Grub out the brush: you can do it at home.
  well   Dig the well shaft: a full crew would come Tue, Wed, Thu and Fri.
  hay    Mow the meadow: only in summer.
  wheat  The field has to be finished first.
  barn   Cut pegs for the barn: you can do it at home.
  house  The well has to be finished first.

What will you do?
A household comes if it's free, and its goodwill is more than the urgency of
any chore that day. Each visit uses up 1.
  Ashby     Abel the carpenter, Ada the carpenter and Alfie. Kin to the
            Corrigans.
            Goodwill 1: fair +1.
  Brandt    Bruno the mason, Berta the teamster and Ben. Kin to the Garners.
            Goodwill 1: proud +1.
  Corrigan  Con the mower, Clara and Cissy. Kin to the Ashbys.
            Goodwill 2: generous +2.
  Dunmore   Dora the thatcher, Davy the mower and Dot. Kin to the Fairleys.
            Goodwill 1: fair +1.
  Eklund    Erik the carpenter, Elsa the mason and Emil the mower. Kin to you
            and the Holts.
            Goodwill 4: proud +1, your cousins +2, worked beside you lately
            +1. Busy with a broken fence (urgency 3).
  Fairley   Fergus the teamster, Flora and Finn. Kin to the Dunmores.
            Goodwill 3: generous +2, worked beside you lately +1.
  Garner    Greta the mason, Gil the mower and Gwen the teamster. Kin to the
            Brandts.
            Goodwill 0: fair +1, let down in week 2 -1. Busy with a leaking
            roof (urgency 2).
  Holt      Hugh the thatcher, Hanna the carpenter and Hob. Kin to the
            Eklunds.
            Goodwill 3: proud +1, they owe you 1, worked beside you lately +1.

What will you do?
Week 1, spring of year 1
       You booked Wed of week 2 to dig the well shaft, with the Garners and
       the Holts.
Week 2, spring of year 1
       You called off Wed of week 2, the day to dig the well shaft. The
       Garners and the Holts are let down.

What will you do?
