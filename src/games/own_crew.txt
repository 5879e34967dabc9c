A HUNDRED HELPING HANDS

You've come to Nether Owing with a tent and twelve acres of thicket. Making a
farm of it will take a hundred helping hands, and nobody here works for money.
They remember who turned up, and who didn't. Your cousins, the Eklunds, will
give you a start. They say that a good neighbor could do it in two years.

Each of these takes the week:
  home [JOB or TOOL]           do a one-person stage, or make a tool
  lend TOOL NAME               lend the tool that a neighbor's chore needs
  call JOB [DAY] [NAME...]     call a work party, of everyone or those named
  help NAME                    join their party, or help with their chores
  rest                         let the week go by
These take no time:
  book JOB WEEK DAY [NAME...]  get a crew's word for a coming week
  cancel JOB                   call off that job's booked parties
  ask JOB                      find out who would come, and why not
  farm                         see your farm, and what each stage needs
  neighbors                    see their trades, their kin and their goodwill
  diary [WEEK, NAME or all]    read the village diary
  week                         see this week's news again
  quit                         leave the village

== Week 1, year 1: 5 weeks of spring left ================== 0 of 100 hands ==
Work parties
  Tue      The Holts build the house walls. You could learn from the masons.
  Fri      The Garners thatch the house. You could learn from the thatchers.
Urgent chores
  Mon-Sat  The Ashbys: a fever.
  Mon-Fri  The Eklunds: a fallen elm. You could lend your saw.
Your farm
  field  Grub out the brush: you can do it at home.
  well   Dig the well shaft: a full crew would come any day.
  hay    Mow the meadow: only in summer.
  wheat  The field has to be finished first.
  barn   Cut pegs for the barn: you can do it at home.
  house  The well has to be finished first.

This is village number 1. What will you do?
You booked Wed of week 2 to dig the well shaft, with the Brandts and the
Corrigans.

What will you do?

From the village diary, week 1
  Mon  You worked at home to grub out the brush. The brush is grubbed out.
  Tue  The Holts called a party to build the house walls, with the Brandts,
       the Corrigans and the Eklunds. The walls and the chimney stand.
  Fri  The Garners called a party to thatch the house, with the Dunmores and
       the Holts. The house has its roof.

== Week 2, year 1: 4 weeks of spring left ================== 0 of 100 hands ==
Work parties
  Thu      The Holts set the rafters. They're short of 1 carpenter. You could
           learn from the carpenters.
  Fri      The Dunmores wall the pasture. You could learn from the masons.
Urgent chores
  Mon-Sat  The Ashbys: a fever.
  Mon-Fri  The Eklunds: a fallen elm. You could lend your saw.
  Tue-Sat  The Garners: a leaking roof. They wish someone had a ladder.
Your farm
  field  Fell the trees: a full crew would come Mon, Tue, Wed, Fri and Sat.
  well   Dig the well shaft: booked for Wed of week 2.
  hay    Mow the meadow: only in summer.
  wheat  The field has to be finished first.
  barn   Cut pegs for the barn: you can do it at home.
  house  The well has to be finished first.
This week is booked. Type: call well, or cancel well

What will you do?
To fell the trees takes 1 carpenter and 4 hands, counting you.
            Mon  Tue  Wed  Thu  Fri  Sat
  Ashby     -    -    -    -    -    -
  Brandt    -    -    -    -    -    -
  Corrigan  yes  yes  -    YES  yes  yes
  Dunmore   yes  yes  yes  yes  -    yes
  Eklund    YES  YES  YES  -    -    YES
  Fairley   YES  YES  YES  -    YES  YES
  Garner    yes  -    -    -    -    -
  Holt      yes  yes  yes  -    YES  yes
  Short by  0    0    0    1    0    0
  (YES: would be in the crew, and be owed a favor. yes: willing, not needed.)
  Ashby     "There's fever in the house."
  Brandt    "We've already promised you a day in week 2." (Mon, Tue, Thu, Sat)
  Brandt    "We're promised to you that day, to dig the well shaft." (Wed)
  Brandt    "We're promised to the Dunmores that day, to wall the pasture."
            (Fri)
  Corrigan  "We're promised to you that day, to dig the well shaft." (Wed)
  Dunmore   "That's our own day to wall the pasture." (Fri)
  Eklund    "We're promised to the Holts that day, to set the rafters." (Thu)
  Eklund    "An elm is down across our gate. We've told the Dunmores that
            we're staying home." (Fri)
  Fairley   "We're promised to the Holts that day, to set the rafters." (Thu)
  Garner    "The rain is coming in on the beds." (Tue, Wed, Thu, Sat)
  Garner    "We're promised to the Dunmores that day, to wall the pasture."
            (Fri)
  Holt      "That's our own day to set the rafters." (Thu)

What will you do?
