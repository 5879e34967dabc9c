A HUNDRED HELPING HANDS

You've come to Nether Owing with a tent and twelve acres of thicket. Making a
farm of it will take a hundred helping hands, and nobody here works for money.
They remember who turned up, and who didn't. Your cousins, the Eklunds, will
give you a start. They say that a good neighbor could do it in two years.

Each of these takes the week:
  home [JOB or TOOL]           do a one-person stage, or make a tool
  lend TOOL NAME               lend the tool that a neighbor's chore needs
  call JOB [DAY] [NAME...]     call a work party, of everyone or those named
  help NAME                    join their party, or help with their chores
  rest                         let the week go by
These take no time:
  book JOB WEEK DAY [NAME...]  get a crew's word for a coming week
  cancel JOB                   call off that job's booked parties
  ask JOB                      find out who would come, and why not
  farm                         see your farm, and what each stage needs
  neighbors                    see their trades, their kin and their goodwill
  diary [WEEK, NAME or all]    read the village diary
  week                         see this week's news again
  quit                         leave the village

== Week 1, year 1: 5 weeks of spring left ================== 0 of 100 hands ==
Work parties
  Tue      The Holts build the house walls. You could learn from the masons.
  Fri      The Garners thatch the house. You could learn from the thatchers.
Urgent chores
  Mon-Sat  The Ashbys: a fever.
  Mon-Fri  The Eklunds: a fallen elm. You could lend your saw.
Your farm
  field  Grub out the brush: you can do it at home.
  well   Dig the well shaft: a full crew would come any day.
  hay    Mow the meadow: only in summer.
  wheat  The field has to be finished first.
  barn   Cut pegs for the barn: you can do it at home.
  house  The well has to be finished first.

This is village number 1. What will you do?

From the village diary, week 1
  Mon  You called a party to dig the well shaft. Turned up: you; Bruno
       (mason), Berta and Ben Brandt; Con Corrigan. The shaft has struck
       water.
  Tue  The Holts called a party to build the house walls, with the Brandts,
       the Corrigans and the Eklunds. The walls and the chimney stand.
  Fri  The Garners called a party to thatch the house, with the Dunmores and
       the Holts. The house has its roof.

== Week 2, year 1: 4 weeks of spring left ================== 4 of 100 hands ==
Work parties
  Thu      The Holts set the rafters. They're short of 1 carpenter. You could
           learn from the carpenters.
  Fri      The Dunmores wall the pasture. You could learn from the masons.
Urgent chores
  Mon-Sat  The Ashbys: a fever.
  Mon-Fri  The Eklunds: a fallen elm. You could lend your saw.
  Tue-Sat  The Garners: a leaking roof. They wish someone had a ladder.
Your farm
  field  Grub out the brush: you can do it at home.
  well   Line the well: a full crew would come Mon.
  hay    Mow the meadow: only in summer.
  wheat  The field has to be finished first.
  barn   Cut pegs for the barn: you can do it at home.
  house  The well has to be finished first.

What will you do?
Week 1, spring of year 1
  Mon  You called a party to dig the well shaft. Turned up: you; Bruno
       (mason), Berta and Ben Brandt; Con Corrigan. The shaft has struck
       water.
  Tue  The Holts called a party to build the house walls. Turned up: Bruno
       (mason), Berta (teamster) and Ben Brandt; Con Corrigan; Erik, Elsa
       (mason) and Emil Eklund; Hugh, Hanna (carpenter) and Hob Holt. The
       walls and the chimney stand.
       - The Ashbys said no: "There's fever in the house."
  Fri  The Garners called a party to thatch the house. Turned up: Dora
       (thatcher), Davy and Dot Dunmore; Greta, Gil and Gwen Garner; Hugh
       (thatcher) and Hanna Holt. The house has its roof.
       - The Ashbys said no: "There's fever in the house."
       - The Eklunds said no: "An elm is down across our gate."

What will you do?
