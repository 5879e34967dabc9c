A HUNDRED HELPING HANDS

You've come to Nether Owing with a tent and twelve acres of thicket. Making a
farm of it will take a hundred helping hands, and nobody here works for money.
They remember who turned up, and who didn't. Your cousins, the Eklunds, will
give you a start. They say that a good neighbor could do it in two years.

Each of these takes the week:
  home [JOB or TOOL]           do a one-person stage, or make a tool
  lend TOOL NAME               lend the tool that a neighbor's chore needs
  call JOB [DAY] [NAME...]     call a work party, of everyone or those named
  help NAME                    join their party, or help with their chores
  rest                         let the week go by
These take no time:
  book JOB WEEK DAY [NAME...]  get a crew's word for a coming week
  cancel JOB                   call off that job's booked parties
  ask JOB                      find out who would come, and why not
  farm                         see your farm, and what each stage needs
  neighbors                    see their trades, their kin and their goodwill
  diary [WEEK, NAME or all]    read the village diary
  week                         see this week's news again
  quit                         leave the village

== Week 1, year 1: 5 weeks of spring left ================== 0 of 100 hands ==
Work parties
  Tue      The Holts build the house walls. You could learn from the masons.
  Fri      The Garners thatch the house. You could learn from the thatchers.
Urgent chores
  Mon-Sat  The Ashbys: a fever.
  Mon-Fri  The Eklunds: a fallen elm. You could lend your saw.
Your farm
  field  Grub out the brush: you can do it at home.
  well   Dig the well shaft: a full crew would come any day.
  hay    Mow the meadow: only in summer.
  wheat  The field has to be finished first.
  barn   Cut pegs for the barn: you can do it at home.
  house  The well has to be finished first.

This is village number 1. What will you do?
The Eklunds have no use for a spade just now.

What will you do?
You need a ladder first. To make one: home ladder

What will you do?

From the village diary, week 1
  Tue  The Holts called a party to build the house walls, with the Brandts,
       the Corrigans and the Eklunds. The walls and the chimney stand.
  Fri  You lent your saw to the Eklunds, which took care of a fallen elm.
       The Eklunds count that as 3 favors, so they owe you 3.
  Fri  The Garners called a party to thatch the house, with the Dunmores and
       the Holts. The house has its roof.

== Week 2, year 1: 4 weeks of spring left ================== 0 of 100 hands ==
Work parties
  Fri      The Fairleys wall the pasture. They're short of 1 mason. You could
           learn from the masons.
  Sat      The Brandts plow and sow. You could learn from the teamsters.
Urgent chores
  Mon-Sat  The Ashbys: a fever.
  Mon-Sat  The Eklunds: a broken fence.
  Tue-Sat  The Garners: a fallen elm.
Your farm
  field  Grub out the brush: you can do it at home.
  well   Dig the well shaft: a full crew would come Mon, Tue, Wed and Thu.
  hay    Mow the meadow: only in summer.
  wheat  The field has to be finished first.
  barn   Your saw is with the Eklunds until week 5.
  house  The well has to be finished first.

What will you do?
Your saw is with the Eklunds until week 5.

What will you do?
                                                   (@) (@) (@)
    /\                                             (@) (@) (@)
   /__\                                  ,",,",,   %|%%%|%%%|%
 """"""""""""""""""""""""""""""""""""""""""""""""""""""""""""""
  field  Grub out the brush: you and a spade.
         Fell the trees: 1 carpenter and 4 hands.
         Pull the stumps: 2 teamsters and 4 hands, when there's no frost.
  well   Dig the well shaft: 1 mason and 4 hands, when there's no frost.
         Line the well: 2 masons, 1 teamster and 2 hands.
         Build the windlass: you and a saw.
  hay    Mow the meadow: 3 mowers and 4 hands, in summer.
         Stack the hay: 1 thatcher, 2 teamsters and 5 hands, in summer.
  wheat  Plow and sow: 1 teamster and 2 hands, in spring.
         Reap the wheat: 3 mowers and 5 hands, in autumn.
         Thresh the wheat: 1 teamster and 5 hands, in autumn or winter.
  barn   Cut pegs for the barn: you and a saw.
         Hew the barn timbers: 2 carpenters, 1 teamster and 3 hands.
         Lay the barn footings: 2 masons, 1 teamster and 4 hands, when there's
         no frost.
         Raise the barn: 3 carpenters, 1 teamster and 11 hands.
         Thatch the barn: 1 carpenter, 2 thatchers and 4 hands.
  house  Dig the cellar: you and a spade, when there's no frost.
         Build the house walls: 1 carpenter, 2 masons, 1 teamster and 6 hands,
         when there's no frost.
         Set the rafters: 3 carpenters and 7 hands.
         Thatch the house: 2 thatchers and 6 hands.
         Limewash the house: you and a ladder.
Tools: saw (with the Eklunds until week 5); spade; ladder (not made yet);
       handcart (not made yet).
Trades: none yet. They're learned at neighbors' parties.

What will you do?

From the village diary, week 2
  Mon  You worked at home, and made a ladder.
  Fri  The Fairleys called a party to wall the pasture, with the Brandts and
       the Dunmores. Nothing got done, for want of 1 mason.
  Sat  The Brandts called a party to plow and sow. Turned up: Bruno, Berta
       (teamster) and Ben Brandt. The wheat is sown.

== Week 3, year 1: 3 weeks of spring left ================== 0 of 100 hands ==
Work parties
  Mon      The Ashbys lay the barn footings. You could learn from the masons.
  Wed      The Fairleys wall the pasture. They're short of 1 mason. You could
           learn from the masons.
Urgent chores
  Mon-Sat  The Dunmores: a fever.
  Mon-Sat  The Eklunds: a broken fence.
  Tue-Sat  The Garners: a fallen elm.
Your farm
  field  Grub out the brush: you can do it at home.
  well   Dig the well shaft: a full crew would come Tue, Thu, Fri and Sat.
  hay    Mow the meadow: only in summer.
  wheat  The field has to be finished first.
  barn   Your saw is with the Eklunds until week 5.
  house  The well has to be finished first.

What will you do?
You have a ladder already.

What will you do?

From the village diary, week 3
  Mon  The Ashbys called a party to lay the barn footings, with the Brandts
       and the Garners. The footings are laid true.
  Wed  The Fairleys called a party to wall the pasture, with the Brandts and
       the Corrigans. Nothing got done, for want of 1 mason.
       You kept to your own yard, and hoed and mended.

== Week 4, year 1: 2 weeks of spring left ================== 0 of 100 hands ==
Work parties
  Mon      The Holts set the rafters. You could learn from the carpenters.
Urgent chores
  Mon-Thu  The Ashbys: the potatoes. They wish someone had a handcart.
  Mon-Sat  The Dunmores: a fever.
  Mon-Sat  The Eklunds: a broken fence.
Your farm
  field  Grub out the brush: you can do it at home.
  well   Dig the well shaft: a full crew would come any day.
  hay    Mow the meadow: only in summer.
  wheat  The field has to be finished first.
  barn   Your saw is with the Eklunds until week 5.
  house  The well has to be finished first.

What will you do?

From the village diary, week 4
  Mon  The Holts called a party to set the rafters, with the Ashbys, the
       Fairleys and the Garners. The rafters are pegged home.
  Tue  The Garners worked at home to limewash the house. The house is white,
       and there's smoke in the chimney.
       You kept to your own yard, and hoed and mended.
       The Eklunds brought back your saw.

== Week 5, year 1: the last week of spring ================= 0 of 100 hands ==
Work parties
  Mon      The Garners plow and sow. You could learn from the teamsters.
  Tue      The Holts thatch the house. They're short of 1 thatcher. You could
           learn from the thatchers.
Urgent chores
  Mon-Thu  The Ashbys: the potatoes. They wish someone had a handcart.
  Tue-Sat  The Brandts: a leaking roof. You could lend your ladder.
  Mon-Sat  The Dunmores: a fever.
Your farm
  field  Grub out the brush: you can do it at home.
  well   Dig the well shaft: a full crew would come any day.
  hay    Mow the meadow: only in summer.
  wheat  The field has to be finished first.
  barn   Cut pegs for the barn: you can do it at home.
  house  The well has to be finished first.

What will you do?
