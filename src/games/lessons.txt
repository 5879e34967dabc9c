A HUNDRED HELPING HANDS

You've come to Nether Owing with a tent and twelve acres of thicket. Making a
farm of it will take a hundred helping hands, and nobody here works for money.
They remember who turned up, and who didn't. Your cousins, the Garners, will
give you a start. They say that a good neighbor could do it in two years.

Each of these takes the week:
  home [JOB or TOOL]           do a one-person stage, or make a tool
  lend TOOL NAME               lend the tool that a neighbor's chore needs
  call JOB [DAY] [NAME...]     call a work party, of everyone or those named
  help NAME                    join their party, or help with their chores
  rest                         let the week go by
These take no time:
  book JOB WEEK DAY [NAME...]  get a crew's word for a coming week
  cancel JOB                   call off that job's booked parties
  ask JOB                      find out who would come, and why not
  farm                         see your farm, and what each stage needs
  neighbors                    see their trades, their kin and their goodwill
  diary [WEEK, NAME or all]    read the village diary
  week                         see this week's news again
  quit                         leave the village

== Week 1, year 1: 5 weeks of spring left ================== 0 of 100 hands ==
Work parties
  Thu      The Brandts wall the pasture. You could learn from the masons.
Your farm
  field  Grub out the brush: you can do it at home.
  well   Dig the well shaft: a full crew would come any day.
  hay    Mow the meadow: only in summer.
  wheat  The field has to be finished first.
  barn   Cut pegs for the barn: you can do it at home.
  house  The well has to be finished first.

This is village number 3. What will you do?

From the village diary, week 1
  Thu  The Brandts called a party to wall the pasture. Turned up: you; Bruno
       (mason), Berta and Ben Brandt; Con and Clara Corrigan; Erik, Elsa
       (mason) and Emil Eklund. The pasture wall is sound.
       The Brandts count that as 1 favor, so they owe you 1.
       You watched the masons closely. Another such day, and you'll have the
       knack.
  Thu  The Ashbys worked at home to limewash the house. The house is white,
       and there's smoke in the chimney.

== Week 2, year 1: 4 weeks of spring left ================== 0 of 100 hands ==
Work parties
  Wed      The Eklunds thatch the house. You could learn from the thatchers.
  Thu      The Ashbys plow and sow. You could learn from the teamsters.
Urgent chores
  Mon-Sat  The Fairleys: a broken fence. You could lend your saw.
Your farm
  field  Grub out the brush: you can do it at home.
  well   Dig the well shaft: a full crew would come any day.
  hay    Mow the meadow: only in summer.
  wheat  The field has to be finished first.
  barn   Cut pegs for the barn: you can do it at home.
  house  The well has to be finished first.

What will you do?

From the village diary, week 2
  Wed  The Eklunds called a party to thatch the house. Turned up: you; Dora
       (thatcher), Davy and Dot Dunmore; Erik, Elsa and Emil Eklund; Hugh
       (thatcher) and Hanna Holt. The house has its roof.
       The Eklunds count that as 1 favor, so they owe you 1.
       You watched the thatchers closely. Another such day, and you'll have
       the knack.
  Thu  The Ashbys called a party to plow and sow, with the Garners. The wheat
       is sown.

== Week 3, year 1: 3 weeks of spring left ================== 0 of 100 hands ==
Work parties
  Wed      The Holts thatch the house. You could learn from the thatchers.
Urgent chores
  Mon-Thu  The Dunmores: the potatoes. They wish someone had a handcart.
  Mon-Sat  The Fairleys: a broken fence. You could lend your saw.
  Tue-Sat  The Garners: a leaking roof. They wish someone had a ladder.
Your farm
  field  Grub out the brush: you can do it at home.
  well   Dig the well shaft: a full crew would come any day.
  hay    Mow the meadow: only in summer.
  wheat  The field has to be finished first.
  barn   Cut pegs for the barn: you can do it at home.
  house  The well has to be finished first.

What will you do?

From the village diary, week 3
  Wed  The Holts called a party to thatch the house. Turned up: you; Con and
       Clara Corrigan; Dora (thatcher), Davy and Dot Dunmore; Hugh (thatcher),
       Hanna and Hob Holt. The house has its roof.
       - The Garners said no: "The rain is coming in on the beds."
       The Holts count that as 1 favor, so they owe you 1.
       You've learned the trade, and can now take a thatcher's place.
  Fri  The Eklunds worked at home to limewash the house. The house is white,
       and there's smoke in the chimney.

== Week 4, year 1: 2 weeks of spring left ================== 0 of 100 hands ==
Work parties
  Wed      The Fairleys set the rafters. You could learn from the carpenters.
  Fri      The Brandts plow and sow. You could learn from the teamsters.
Urgent chores
  Mon-Sat  The Corrigans: a fever.
  Mon-Thu  The Dunmores: the potatoes. They wish someone had a handcart.
  Tue-Sat  The Garners: a leaking roof. They wish someone had a ladder.
Your farm
  field  Grub out the brush: you can do it at home.
  well   Dig the well shaft: a full crew would come Mon, Tue, Thu, Fri and
         Sat.
  hay    Mow the meadow: only in summer.
  wheat  The field has to be finished first.
  barn   Cut pegs for the barn: you can do it at home.
  house  The well has to be finished first.

What will you do?
                                                   (@) (@) (@)
    /\                                             (@) (@) (@)
   /__\                                  ,",,",,   %|%%%|%%%|%
 """"""""""""""""""""""""""""""""""""""""""""""""""""""""""""""
  field  Grub out the brush: you and a spade.
         Fell the trees: 1 carpenter and 4 hands.
         Pull the stumps: 2 teamsters and 4 hands, when there's no frost.
  well   Dig the well shaft: 1 mason and 4 hands, when there's no frost.
         Line the well: 2 masons, 1 teamster and 2 hands.
         Build the windlass: you and a saw.
  hay    Mow the meadow: 3 mowers and 4 hands, in summer.
         Stack the hay: 1 thatcher, 2 teamsters and 5 hands, in summer.
  wheat  Plow and sow: 1 teamster and 2 hands, in spring.
         Reap the wheat: 3 mowers and 5 hands, in autumn.
         Thresh the wheat: 1 teamster and 5 hands, in autumn or winter.
  barn   Cut pegs for the barn: you and a saw.
         Hew the barn timbers: 2 carpenters, 1 teamster and 3 hands.
         Lay the barn footings: 2 masons, 1 teamster and 4 hands, when there's
         no frost.
         Raise the barn: 3 carpenters, 1 teamster and 11 hands.
         Thatch the barn: 1 carpenter, 2 thatchers and 4 hands.
  house  Dig the cellar: you and a spade, when there's no frost.
         Build the house walls: 1 carpenter, 2 masons, 1 teamster and 6 hands,
         when there's no frost.
         Set the rafters: 3 carpenters and 7 hands.
         Thatch the house: 2 thatchers and 6 hands.
         Limewash the house: you and a ladder.
Tools: saw; spade; ladder (not made yet); handcart (not made yet).
Trades: mason (half learned); thatcher.

What will you do?
