A HUNDRED HELPING HANDS

You've come to Nether Owing with a tent and twelve acres of thicket. Making a
farm of it will take a hundred helping hands, and nobody here works for money.
They remember who turned up, and who didn't. Your cousins, the Eklunds, will
give you a start. They say that a good neighbor could do it in two years.

Each of these takes the week:
  home [JOB or TOOL]           do a one-person stage, or make a tool
  lend TOOL NAME               lend the tool that a neighbor's chore needs
  call JOB [DAY] [NAME...]     call a work party, of everyone or those named
  help NAME                    join their party, or help with their chores
  rest                         let the week go by
These take no time:
  book JOB WEEK DAY [NAME...]  get a crew's word for a coming week
  cancel JOB                   call off that job's booked parties
  ask JOB                      find out who would come, and why not
  farm                         see your farm, and what each stage needs
  neighbors                    see their trades, their kin and their goodwill
  diary [WEEK, NAME or all]    read the village diary
  week                         see this week's news again
  quit                         leave the village

== Week 1, year 1: 5 weeks of spring left ================== 0 of 100 hands ==
Work parties
  Tue      The Holts build the house walls. You could learn from the masons.
  Fri      The Garners thatch the house. You could learn from the thatchers.
Urgent chores
  Mon-Sat  The Ashbys: a fever.
  Mon-Fri  The Eklunds: a fallen elm. You could lend your saw.
Your farm
  field  Grub out the brush: you can do it at home.
  well   Dig the well shaft: a full crew would come any day.
  hay    Mow the meadow: only in summer.
  wheat  The field has to be finished first.
  barn   Cut pegs for the barn: you can do it at home.
  house  The well has to be finished first.

This is village number 1. What will you do?

From the village diary, week 1
  Mon  You worked at home to grub out the brush. The brush is grubbed out.
  Tue  The Holts called a party to build the house walls, with the Brandts,
       the Corrigans and the Eklunds. The walls and the chimney stand.
  Fri  The Garners called a party to thatch the house, with the Dunmores and
       the Holts. The house has its roof.

== Week 2, year 1: 4 weeks of spring left ================== 0 of 100 hands ==
Work parties
  Thu      The Holts set the rafters. They're short of 1 carpenter. You could
           learn from the carpenters.
  Fri      The Dunmores wall the pasture. You could learn from the masons.
Urgent chores
  Mon-Sat  The Ashbys: a fever.
  Mon-Fri  The Eklunds: a fallen elm. You could lend your saw.
  Tue-Sat  The Garners: a leaking roof. They wish someone had a ladder.
Your farm
  field  Fell the trees: a full crew would come Mon, Tue, Wed, Fri and Sat.
  well   Dig the well shaft: a full crew would come Mon, Tue, Wed, Thu and
         Sat.
  hay    Mow the meadow: only in summer.
  wheat  The field has to be finished first.
  barn   Cut pegs for the barn: you can do it at home.
  house  The well has to be finished first.

What will you do?

From the village diary, week 2
  Mon  You called a party to fell the trees. Turned up: you; Con Corrigan;
       Erik (carpenter), Elsa and Emil Eklund. The trees are down.
       - The Ashbys said no: "There's fever in the house."
  Thu  The Holts called a party to set the rafters, with the Eklunds and the
       Fairleys. Nothing got done, for want of 1 carpenter.
  Fri  The Dunmores called a party to wall the pasture, with the Brandts and
       the Garners. The pasture wall is sound.

== Week 3, year 1: 3 weeks of spring left ================== 4 of 100 hands ==
Work parties
  Mon      The Ashbys lay the barn footings. You could learn from the masons.
  Sat      The Holts plow and sow. You could learn from the teamsters.
Urgent chores
  Mon-Sat  The Eklunds: a broken fence. You could lend your saw.
  Tue-Sat  The Garners: a leaking roof. They wish someone had a ladder.
Your farm
  field  Pull the stumps: a full crew would come Tue, Wed, Thu and Fri.
  well   Dig the well shaft: a full crew would come Tue, Wed, Thu and Fri.
  hay    Mow the meadow: only in summer.
  wheat  The field has to be finished first.
  barn   Cut pegs for the barn: you can do it at home.
  house  The well has to be finished first.

What will you do?

From the village diary, week 3
  Mon  The Ashbys called a party to lay the barn footings, with the Brandts
       and the Garners. The footings are laid true.
  Tue  You called a party to pull the stumps. Turned up: you; Bruno and Berta
       Brandt (teamster); Fergus (teamster), Flora and Finn Fairley. The last
       stump is out, and the field lies clear.
       - The Eklunds said no: "The pigs are out through the fence."
       - The Garners said no: "The rain is coming in on the beds."
  Sat  The Holts called a party to plow and sow, with the Brandts. The wheat
       is sown.

== Week 4, year 1: 2 weeks of spring left ================== 9 of 100 hands ==
Work parties
  Thu      The Brandts plow and sow. You owe them, and they'll look for you.
           You could learn from the teamsters.
Urgent chores
  Mon-Sat  The Ashbys: the lambing.
  Mon-Sat  The Eklunds: a broken fence. You could lend your saw.
Your farm
  well   Dig the well shaft: a full crew would come Tue, Wed, Thu, Fri and
         Sat.
  hay    Mow the meadow: only in summer.
  wheat  Plow and sow: a full crew would come any day.
  barn   Cut pegs for the barn: you can do it at home.
  house  The well has to be finished first.

What will you do?

From the village diary, week 4
  Mon  The Garners worked at home to limewash the house. The house is white,
       and there's smoke in the chimney.
  Thu  The Brandts called a party to plow and sow. Turned up: Bruno, Berta
       (teamster) and Ben Brandt. The wheat is sown.
  Thu  The Brandts noticed that the Ashbys stayed away, with a favor still
       owing.
  Thu  You called a party to plow and sow. Turned up: you; Fergus (teamster)
       and Flora Fairley. The wheat is sown.
       - The Ashbys said no: "The ewes are lambing."
       - The Brandts said no: "That's our own day to plow and sow."
       - The Eklunds said no: "The pigs are out through the fence."

== Week 5, year 1: the last week of spring ================ 11 of 100 hands ==
Work parties
  Tue      The Fairleys wall the pasture. You owe them, and they'll look for
           you. You could learn from the masons.
  Thu      The Dunmores plow and sow. You could learn from the teamsters.
Urgent chores
  Mon-Sat  The Ashbys: the lambing.
  Mon-Sat  The Eklunds: a broken fence. You could lend your saw.
Your farm
  well   Dig the well shaft: a full crew would come Mon, Wed, Thu, Fri and
         Sat.
  hay    Mow the meadow: only in summer.
  wheat  Reap the wheat: only in autumn.
  barn   Cut pegs for the barn: you can do it at home.
  house  The well has to be finished first.

What will you do?

From the village diary, week 5
  Mon  You called a party to dig the well shaft. Turned up: you; Con Corrigan;
       Greta (mason), Gil and Gwen Garner. The shaft has struck water.
       - The Ashbys said no: "The ewes are lambing."
       - The Brandts said no: "We came in week 3 to pull the stumps. You've
         yet to do a thing for us."
       - The Eklunds said no: "The pigs are out through the fence."
       - The Fairleys said no: "We came in week 4 to plow and sow. You've yet
         to do a thing for us."
  Tue  The Fairleys called a party to wall the pasture, with the Brandts and
       the Garners. The pasture wall is sound.
  Tue  The Fairleys noticed that you stayed away, with a favor still owing.
  Thu  The Dunmores called a party to plow and sow, with the Fairleys. The
       wheat is sown.

== Week 6, year 1: 5 weeks of summer left ================= 15 of 100 hands ==
Work parties
  Tue      The Dunmores mow the meadow. You could learn from the mowers.
  Wed      The Corrigans mow the meadow. You owe them, and they'll look for
           you. You could learn from the mowers.
  Sat      The Ashbys raise the barn. You could learn from the carpenters.
Urgent chores
  Tue-Sat  The Holts: the shearing.
Your farm
  well   Line the well: short of 1 mason and 1 teamster.
  hay    Mow the meadow: short of 1 mower.
  wheat  Reap the wheat: only in autumn.
  barn   Cut pegs for the barn: you can do it at home.
  house  The well has to be finished first.

What will you do?

From the village diary, week 6
  Tue  The Dunmores called a party to mow the meadow, with the Corrigans and
       the Eklunds. The meadow lies in swaths.
  Wed  The Corrigans called a party to mow the meadow. Turned up: you; Con
       (mower), Clara and Cissy Corrigan; Davy Dunmore (mower); Erik, Elsa and
       Emil Eklund (mower). The meadow lies in swaths.
       The Corrigans count that as 1 favor, so you owe them 1.
       You watched the mowers closely. Another such day, and you'll have the
       knack.
  Sat  The Ashbys called a party to raise the barn, with the Corrigans, the
       Dunmores, the Eklunds and the Fairleys. The frame is up, with a green
       bough on the ridge.

== Week 7, year 1: 4 weeks of summer left ================= 15 of 100 hands ==
Work parties
  Tue      The Corrigans stack the hay. You owe them, and they'll look for
           you. You could learn from the teamsters.
  Wed      The Eklunds mow the meadow. You owe them, and they'll look for you.
           You could learn from the mowers.
  Sat      The Ashbys thatch the barn. They're short of 1 thatcher. You could
           learn from the thatchers.
Urgent chores
  Mon-Thu  The Brandts: the turnips. You could lend your spade.
  Mon-Fri  The Dunmores: a fallen elm. You could lend your saw.
  Tue-Sat  The Holts: the shearing.
Your farm
  well   Line the well: short of 1 mason and 1 teamster.
  hay    Mow the meadow: short of 1 mower.
  wheat  Reap the wheat: only in autumn.
  barn   Cut pegs for the barn: you can do it at home.
  house  The well has to be finished first.

What will you do?

From the village diary, week 7
  Tue  The Corrigans called a party to stack the hay, with the Fairleys, the
       Garners and the Holts. The hay is in, and the stack is capped.
  Tue  The Corrigans noticed that you stayed away, with a favor still owing.
  Wed  The Eklunds called a party to mow the meadow, with the Corrigans and
       the Garners. The meadow lies in swaths.
  Wed  The Eklunds noticed that you stayed away, with a favor still owing.
  Thu  You lent your spade to the Brandts, which took care of the turnips.
       The Brandts count that as 3 favors, so they owe you 2.
  Sat  The Ashbys called a party to thatch the barn, with the Dunmores.
       Nothing got done, for want of 1 thatcher.

== Week 8, year 1: 3 weeks of summer left ================= 15 of 100 hands ==
Work parties
  Tue      The Brandts dig the well shaft. You could learn from the masons.
  Wed      The Ashbys thatch the barn. They're short of 1 thatcher. You could
           learn from the thatchers.
  Sat      The Holts set the rafters. You could learn from the carpenters.
Urgent chores
  Mon-Fri  The Dunmores: a fallen elm. You could lend your saw.
  Mon-Sat  The Fairleys: a broken fence. You could lend your saw.
  Wed-Sat  The Garners: swarming bees. They wish someone had a ladder.
Your farm
  well   Line the well: a full crew would come any day.
  hay    Mow the meadow: a full crew would come Mon.
  wheat  Reap the wheat: only in autumn.
  barn   Cut pegs for the barn: you can do it at home.
  house  The well has to be finished first.

What will you do?

From the village diary, week 8
  Mon  You called a party to mow the meadow. Turned up: you; Con (mower),
       Clara and Cissy Corrigan; Erik and Emil Eklund (mower); Gil Garner
       (mower). The meadow lies in swaths.
       - The Dunmores said no: "An elm is down across our gate."
       - The Fairleys said no: "The pigs are out through the fence."
  Tue  The Brandts called a party to dig the well shaft, with the Corrigans.
       The shaft has struck water.
  Wed  The Ashbys called a party to thatch the barn, with the Holts. Nothing
       got done, for want of 1 thatcher.
  Sat  The Holts called a party to set the rafters, with the Ashbys, the
       Corrigans and the Dunmores. The rafters are pegged home.

== Week 9, year 1: 2 weeks of summer left ================= 21 of 100 hands ==
Work parties
  Tue      The Holts thatch the house. They're short of 1 thatcher. You could
           learn from the thatchers.
  Wed      The Ashbys thatch the barn. They're short of 1 thatcher. You could
           learn from the thatchers.
  Fri      The Eklunds stack the hay. You owe them, and they'll look for you.
           You could learn from the teamsters.
Urgent chores
  Mon-Fri  The Dunmores: a fallen elm. You could lend your saw.
  Mon-Sat  The Fairleys: a broken fence. You could lend your saw.
  Wed-Sat  The Garners: swarming bees. They wish someone had a ladder.
Your farm
  well   Line the well: short of 1 mason.
  hay    Stack the hay: short of 1 teamster. The hay spoils unless it's done
         this summer!
  wheat  Reap the wheat: only in autumn.
  barn   Cut pegs for the barn: you can do it at home.
  house  The well has to be finished first.

What will you do?

From the village diary, week 9
  Tue  The Holts called a party to thatch the house, with the Ashbys and the
       Garners. Nothing got done, for want of 1 thatcher.
  Wed  The Ashbys called a party to thatch the barn, with the Holts. Nothing
       got done, for want of 1 thatcher.
  Fri  The Eklunds called a party to stack the hay, with the Brandts, the
       Fairleys and the Holts. The hay is in, and the stack is capped.
  Fri  The Eklunds noticed that you stayed away, with a favor still owing.
  Sat  You lent your saw to the Fairleys, which took care of a broken fence.
       The Fairleys count that as 3 favors, so they owe you 1.

== Week 10, year 1: the last week of summer =============== 21 of 100 hands ==
Work parties
  Tue      The Holts thatch the house. You could learn from the thatchers.
  Wed      The Dunmores stack the hay. You could learn from the teamsters.
  Fri      The Ashbys thatch the barn. They're short of 1 thatcher. You could
           learn from the thatchers.
Urgent chores
  Wed-Sat  The Corrigans: swarming bees. They wish someone had a ladder.
Your farm
  well   Line the well: short of 1 mason.
  hay    Stack the hay: a full crew would come Mon, Thu, Fri and Sat. The hay
         spoils unless it's done this summer!
  wheat  Reap the wheat: only in autumn.
  barn   Your saw is with the Fairleys until week 13.
  house  The well has to be finished first.

What will you do?

From the village diary, week 10
  Mon  You called a party to stack the hay. Turned up: you; Bruno, Berta
       (teamster) and Ben Brandt; Dora (thatcher), Davy and Dot Dunmore;
       Fergus Fairley (teamster). The hay is in, and the stack is capped.
       - The Corrigans said no: "We came in week 8 to mow the meadow. That's 3
         favors to your 1."
       - The Eklunds said no: "Where were you in week 9, when we had to stack
         the hay?"
       - The Garners said no: "We came in week 8 to mow the meadow. You've yet
         to do a thing for us."
  Tue  The Holts called a party to thatch the house, with the Dunmores and the
       Eklunds. The house has its roof.
  Wed  The Dunmores called a party to stack the hay, with the Fairleys and the
       Garners. The hay is in, and the stack is capped.
  Fri  The Ashbys called a party to thatch the barn, with the Holts. Nothing
       got done, for want of 1 thatcher.
       The Brandts brought back your spade.

== Week 11, year 1: 5 weeks of autumn left ================ 28 of 100 hands ==
Work parties
  Wed      The Ashbys thatch the barn. They're short of 1 thatcher. You could
           learn from the thatchers.
  Thu      The Dunmores reap the wheat. You owe them, and they'll look for
           you. You could learn from the mowers.
Urgent chores
  Tue-Sat  The Brandts: a fallen elm.
Your farm
  well   Line the well: short of 1 mason.
  wheat  Reap the wheat: short of 2 mowers. The wheat spoils unless it's done
         this autumn!
  barn   Your saw is with the Fairleys until week 13.
  house  The well has to be finished first.

What will you do?

From the village diary, week 11
  Wed  The Ashbys called a party to thatch the barn, with the Holts. Nothing
       got done, for want of 1 thatcher.
  Thu  The Dunmores called a party to reap the wheat. Turned up: you; Con
       (mower), Clara and Cissy Corrigan; Dora, Davy (mower) and Dot Dunmore;
       Erik and Emil Eklund (mower). The wheat stands in sheaves.
       - The Brandts said no: "An elm is down across our gate."
       The Dunmores count that as 1 favor, so you're square.
       You've learned the trade, and can now take a mower's place.
  Sat  The Holts worked at home to limewash the house. The house is white, and
       there's smoke in the chimney.

== Week 12, year 1: 4 weeks of autumn left ================ 28 of 100 hands ==
Work parties
  Fri      The Ashbys haul stone for a wall. They're short of 1 teamster. You
           could learn from the teamsters.
  Sat      The Dunmores thresh the wheat. You could learn from the teamsters.
  Sat      The Holts reap the wheat.
Urgent chores
  Tue-Sat  The Brandts: a fallen elm.
  Mon-Fri  The Eklunds: the apple picking. They wish someone had a ladder.
  Mon-Fri  The Fairleys: a leaking roof. They wish someone had a ladder.
Your farm
  well   Line the well: short of 1 mason.
  wheat  Reap the wheat: short of 1 mower. The wheat spoils unless it's done
         this autumn!
  barn   Your saw is with the Fairleys until week 13.
  house  The well has to be finished first.

What will you do?

From the village diary, week 12
  Fri  You went over to the Eklunds to deal with the apple picking.
       The Eklunds count that as 2 favors, so you're square.
  Fri  The Ashbys called a party to haul stone for a wall, with the Corrigans
       and the Garners. Nothing got done, for want of 1 teamster.
  Sat  The Dunmores called a party to thresh the wheat, with the Fairleys. The
       grain is threshed and sacked.
  Sat  The Holts called a party to reap the wheat, with the Corrigans, the
       Eklunds and the Garners. The wheat stands in sheaves.
       The Fairleys brought back your saw.

== Week 13, year 1: 3 weeks of autumn left ================ 28 of 100 hands ==
Work parties
  Mon      The Ashbys strip the old roof. They're short of 1 thatcher.
  Thu      The Holts thresh the wheat. They're short of 1 teamster.
  Thu      The Corrigans strip the old roof. You owe them, and they'll look
           for you. You could learn from the thatchers.
Urgent chores
  Tue-Sat  The Brandts: a fallen elm. You could lend your saw.
  Mon-Fri  The Fairleys: a leaking roof. They wish someone had a ladder.
  Mon-Fri  The Garners: the apple picking. They wish someone had a ladder.
Your farm
  well   Line the well: a full crew would come Mon.
  wheat  Reap the wheat: a full crew would come Mon, Tue, Wed, Fri and Sat.
         The wheat spoils unless it's done this autumn!
  barn   Cut pegs for the barn: you can do it at home.
  house  The well has to be finished first.

What will you do?

From the village diary, week 13
  Mon  The Ashbys called a party to strip the old roof, with the Corrigans.
       Nothing got done, for want of 1 thatcher.
  Mon  You called a party to reap the wheat. Turned up: you (mower); Bruno
       Brandt; Dora, Davy (mower) and Dot Dunmore; Erik, Elsa and Emil Eklund
       (mower). The wheat stands in sheaves.
       - The Ashbys said no: "That's our own day to strip the old roof."
       - The Corrigans said no: "We're promised to the Ashbys that day, to
         strip the old roof."
       - The Fairleys said no: "The rain is coming in on the beds."
       - The Garners said no: "The apples are dropping."
  Thu  The Holts called a party to thresh the wheat, with the Ashbys. Nothing
       got done, for want of 1 teamster.
  Thu  The Corrigans called a party to strip the old roof, with the Dunmores
       and the Eklunds. The rotten thatch is off.
  Thu  The Corrigans noticed that you and the Brandts stayed away, with a
       favor still owing.

== Week 14, year 1: 2 weeks of autumn left ================ 35 of 100 hands ==
Work parties
  Tue      The Brandts reap the wheat.
  Thu      The Ashbys thatch the barn. They're short of 1 thatcher. You could
           learn from the thatchers.
  Sat      The Holts thresh the wheat. You could learn from the teamsters.
Urgent chores
  Mon-Fri  The Fairleys: a leaking roof. They wish someone had a ladder.
  Mon-Fri  The Garners: the apple picking. They wish someone had a ladder.
Your farm
  well   Line the well: a full crew would come Mon, Wed, Thu, Fri and Sat.
  wheat  Thresh the wheat: a full crew would come Mon, Wed, Thu, Fri and Sat.
  barn   Cut pegs for the barn: you can do it at home.
  house  The well has to be finished first.

What will you do?

From the village diary, week 14
  Mon  You called a party to thresh the wheat. Turned up: you; Bruno, Berta
       (teamster) and Ben Brandt; Erik and Elsa Eklund. The grain is threshed
       and sacked.
       - The Corrigans said no: "We came in week 8 to mow the meadow. That's 3
         favors to your 1."
       - The Fairleys said no: "The rain is coming in on the beds."
       - The Garners said no: "The apples are dropping."
  Tue  The Brandts called a party to reap the wheat, with the Corrigans, the
       Dunmores and the Eklunds. The wheat stands in sheaves.
  Thu  The Ashbys called a party to thatch the barn, with the Holts. Nothing
       got done, for want of 1 thatcher.
  Sat  The Holts called a party to thresh the wheat, with the Fairleys. The
       grain is threshed and sacked.

== Week 15, year 1: the last week of autumn =============== 40 of 100 hands ==
Work parties
  Mon      The Brandts thresh the wheat. You owe them, and they'll look for
           you. You could learn from the teamsters.
  Fri      The Ashbys haul stone for a wall. You could learn from the
           teamsters.
Urgent chores
  Mon-Sat  The Corrigans: a broken fence. You could lend your saw.
  Tue-Fri  The Eklunds: the muck heap. They wish someone had a handcart.
  Mon-Fri  The Garners: the apple picking. They wish someone had a ladder.
Your farm
  well   Line the well: short of 1 mason.
  barn   Cut pegs for the barn: you can do it at home.
  house  The well has to be finished first.

What will you do?

From the village diary, week 15
  Mon  The Brandts called a party to thresh the wheat, with the Fairleys. The
       grain is threshed and sacked.
  Mon  The Brandts noticed that you stayed away, with a favor still owing.
  Mon  You worked at home to cut pegs for the barn. Four hundred oak pegs are
       cut.
  Tue  The Dunmores worked at home to cut pegs for the barn. Four hundred oak
       pegs are cut.
  Fri  The Ashbys called a party to haul stone for a wall, with the Brandts
       and the Fairleys. The stone is hauled.

== Week 16, year 1: 5 weeks of winter left ================ 40 of 100 hands ==
Work parties
  Fri      The Brandts line the well. You owe them, and they'll look for you.
           You could learn from the masons.
Urgent chores
  Tue-Sat  The Ashbys: a fallen elm. You could lend your saw.
  Mon-Sat  The Corrigans: a broken fence. You could lend your saw.
Your farm
  well   Line the well: short of 1 mason.
  barn   Hew the barn timbers: a full crew would come any day.
  house  The well has to be finished first.

What will you do?

From the village diary, week 16
  Fri  The Brandts called a party to line the well, with the Garners. The well
       is lined with stone.
  Fri  You called a party to hew the barn timbers. Turned up: you; Erik
       (carpenter), Elsa and Emil Eklund; Fergus Fairley (teamster); Hanna
       Holt (carpenter). The timbers are squared and numbered.
       - The Ashbys said no: "An elm is down across our gate."
       - The Brandts said no: "That's our own day to line the well."
       - The Corrigans said no: "The pigs are out through the fence."
       - The Garners said no: "We're promised to the Brandts that day, to line
         the well."

== Week 17, year 1: 4 weeks of winter left ================ 45 of 100 hands ==
Work parties
  Fri      The Dunmores hew the barn timbers. You owe them, and they'll look
           for you. You could learn from the carpenters.
Urgent chores
  Tue-Sat  The Ashbys: a fallen elm. You could lend your saw.
  Mon-Sat  The Corrigans: a fever.
Your farm
  well   Line the well: short of 1 mason.
  barn   Lay the barn footings: only when there's no frost.
  house  The well has to be finished first.

What will you do?

From the village diary, week 17
  Fri  The Dunmores called a party to hew the barn timbers, with the Ashbys
       and the Brandts. The timbers are squared and numbered.
  Fri  The Dunmores noticed that you stayed away, with a favor still owing.
  Sat  You lent your saw to the Ashbys, which took care of a fallen elm.
       The Ashbys count that as 3 favors, so they owe you 3.

== Week 18, year 1: 3 weeks of winter left ================ 45 of 100 hands ==
Work parties
  Thu      The Ashbys thatch the barn. They're short of 1 thatcher. You could
           learn from the thatchers.
Urgent chores
  Mon-Sat  The Brandts: a broken fence.
  Mon-Sat  The Corrigans: a fever.
  Mon-Fri  The Garners: a leaking roof. They wish someone had a ladder.
Your farm
  well   Line the well: short of 2 masons.
  barn   Lay the barn footings: only when there's no frost.
  house  The well has to be finished first.

What will you do?

From the village diary, week 18
  Thu  The Ashbys called a party to thatch the barn, with the Dunmores.
       Nothing got done, for want of 1 thatcher.
  Sat  You went over to the Brandts to deal with a broken fence.
       The Brandts count that as 2 favors, so they owe you 1.

== Week 19, year 1: 2 weeks of winter left ================ 45 of 100 hands ==
Urgent chores
  Mon-Fri  The Garners: a leaking roof. They wish someone had a ladder.
  Mon-Fri  The Holts: a fallen elm.
Your farm
  well   Line the well: short of 1 mason.
  barn   Lay the barn footings: only when there's no frost.
  house  The well has to be finished first.

What will you do?

From the village diary, week 19
  Fri  You went over to the Garners to deal with a leaking roof.
       The Garners count that as 2 favors, so you're square.
  Fri  The Brandts worked at home to build the windlass. The first bucket
       comes up cold and sweet.

== Week 20, year 1: the last week of winter =============== 45 of 100 hands ==
Urgent chores
  Tue-Sat  The Brandts: the snowdrifts. You could lend your spade.
  Mon-Fri  The Holts: a fallen elm.
Your farm
  well   Line the well: a full crew would come Mon.
  barn   Lay the barn footings: only when there's no frost.
  house  The well has to be finished first.

What will you do?

From the village diary, week 20
  Mon  The Corrigans worked at home to cut pegs for the barn. Four hundred oak
       pegs are cut.
  Mon  You called a party to line the well. Turned up: you; Bruno (mason),
       Berta (teamster) and Ben Brandt; Greta Garner (mason). The well is
       lined with stone.
       - The Corrigans said no: "That's our own day to cut pegs for the barn."
       - The Dunmores said no: "Where were you in week 17, when we had to hew
         the barn timbers?"
       - The Eklunds said no: "We came in week 16 to hew the barn timbers.
         That's 5 favors to your 2."
       - The Holts said no: "An elm is down across our gate."
       The Ashbys brought back your saw.

== Week 21, year 2: 5 weeks of spring left ================ 49 of 100 hands ==
Work parties
  Tue      The Corrigans plow and sow. You owe them, and they'll look for you.
           You could learn from the teamsters.
  Wed      The Ashbys wall the pasture. They're short of 1 mason. You could
           learn from the masons.
Urgent chores
  Mon-Sat  The Garners: the lambing.
  Mon-Fri  The Holts: a fallen elm. You could lend your saw.
Your farm
  well   Build the windlass: you can do it at home.
  barn   Lay the barn footings: short of 1 mason.
  house  The well has to be finished first.

What will you do?

From the village diary, week 21
  Mon  You worked at home to build the windlass. The first bucket comes up
       cold and sweet.
  Tue  The Corrigans called a party to plow and sow, with the Brandts. The
       wheat is sown.
  Tue  The Corrigans noticed that you stayed away, with a favor still owing.
  Wed  The Ashbys called a party to wall the pasture, with the Corrigans and
       the Eklunds. Nothing got done, for want of 1 mason.

== Week 22, year 2: 4 weeks of spring left ================ 49 of 100 hands ==
Work parties
  Thu      The Dunmores plow and sow. You owe them, and they'll look for you.
           You could learn from the teamsters.
  Sat      The Corrigans put on new thatch. You owe them, and they'll look for
           you. You could learn from the thatchers.
Urgent chores
  Mon-Sat  The Ashbys: a broken fence. You could lend your saw.
  Mon-Fri  The Eklunds: a leaking roof. They wish someone had a ladder.
  Mon-Sat  The Garners: the lambing.
Your farm
  barn   Lay the barn footings: short of 1 mason.
  house  Dig the cellar: you can do it at home.

What will you do?

From the village diary, week 22
  Mon  You worked at home to dig the cellar. The cellar is dug.
  Thu  The Dunmores called a party to plow and sow, with the Fairleys. The
       wheat is sown.
  Thu  The Dunmores noticed that you stayed away, with a favor still owing.
  Sat  The Corrigans called a party to put on new thatch, with the Dunmores
       and the Holts. The roof is tight again.
  Sat  The Corrigans noticed that you stayed away, with a favor still owing.

== Week 23, year 2: 3 weeks of spring left ================ 49 of 100 hands ==
Work parties
  Thu      The Corrigans hew the barn timbers. You owe them, and they'll look
           for you. You could learn from the carpenters.
  Thu      The Fairleys plow and sow. You owe them, and they'll look for you.
           You could learn from the teamsters.
Urgent chores
  Mon-Sat  The Ashbys: a broken fence. You could lend your saw.
  Mon-Fri  The Eklunds: a leaking roof. They wish someone had a ladder.
Your farm
  barn   Lay the barn footings: short of 1 mason.
  house  Build the house walls: short of 1 mason.

What will you do?

From the village diary, week 23
  Thu  The Corrigans called a party to hew the barn timbers. Turned up: you;
       Abel (carpenter) and Ada Ashby (carpenter); Berta Brandt (teamster);
       Con, Clara and Cissy Corrigan. The timbers are squared and numbered.
       - The Eklunds said no: "The rain is coming in on the beds."
       The Corrigans count that as 1 favor, so you owe them 1.
       You watched the carpenters closely. Another such day, and you'll have
       the knack.
  Thu  The Fairleys called a party to plow and sow. Turned up: Fergus
       (teamster), Flora and Finn Fairley. The wheat is sown.
  Thu  The Fairleys noticed that the Eklunds stayed away, with a favor still
       owing.

== Week 24, year 2: 2 weeks of spring left ================ 49 of 100 hands ==
Work parties
  Wed      The Holts plow and sow. You owe them, and they'll look for you. You
           could learn from the teamsters.
  Sat      The Dunmores lay the barn footings. You owe them, and they'll look
           for you. You could learn from the masons.
Urgent chores
  Mon-Fri  The Ashbys: a fallen elm. You could lend your saw.
  Mon-Fri  The Eklunds: a leaking roof. They wish someone had a ladder.
  Mon-Sat  The Fairleys: a fever.
Your farm
  barn   Lay the barn footings: short of 1 mason.
  house  Build the house walls: short of 1 mason.

What will you do?

From the village diary, week 24
  Wed  The Holts called a party to plow and sow, with the Garners. The wheat
       is sown.
  Wed  The Holts noticed that you stayed away, with a favor still owing.
  Sat  The Dunmores called a party to lay the barn footings. Turned up: you;
       Bruno (mason), Berta (teamster) and Ben Brandt; Dora, Davy and Dot
       Dunmore; Elsa Eklund (mason). The footings are laid true.
       - The Fairleys said no: "There's fever in the house."
       The Dunmores count that as 1 favor, so you're square.
       You watched the masons closely. Another such day, and you'll have the
       knack.

== Week 25, year 2: the last week of spring =============== 49 of 100 hands ==
Work parties
  Mon      The Brandts plow and sow. You could learn from the teamsters.
  Mon      The Dunmores raise the barn. You could learn from the carpenters.
Urgent chores
  Mon-Fri  The Ashbys: a fallen elm. You could lend your saw.
  Mon-Thu  The Corrigans: the potatoes. They wish someone had a handcart.
  Mon-Sat  The Fairleys: a fever.
Your farm
  barn   Lay the barn footings: a full crew would come Tue, Wed, Thu, Fri and
         Sat.
  house  Build the house walls: a full crew would come Tue, Wed, Thu, Fri and
         Sat.

What will you do?

From the village diary, week 25
  Mon  The Brandts called a party to plow and sow. Turned up: Bruno, Berta
       (teamster) and Ben Brandt. The wheat is sown.
  Mon  The Dunmores called a party to raise the barn, with the Ashbys, the
       Corrigans, the Garners and the Holts. The frame is up, with a green
       bough on the ridge.
  Tue  You called a party to lay the barn footings. Turned up: you; Bruno
       (mason), Berta (teamster) and Ben Brandt; Erik, Elsa (mason) and Emil
       Eklund. The footings are laid true.
       - The Fairleys said no: "There's fever in the house."
       - The Garners said no: "We came in week 20 to line the well. That's 3
         favors to your 2."
       - The Holts said no: "Where were you in week 24, when we had to plow
         and sow?"

== Week 26, year 2: 5 weeks of summer left ================ 55 of 100 hands ==
Work parties
  Mon      The Corrigans lay the barn footings. You owe them, and they'll look
           for you. You could learn from the masons.
  Sat      The Dunmores mow the meadow. They're short of 1 mower, and you'd
           do.
  Sat      The Garners mow the meadow. They're short of 1 mower, and you'd do.
           You owe them, and they'll look for you.
Urgent chores
  Tue-Fri  The Ashbys: the turnips. You could lend your spade.
  Mon-Fri  The Brandts: the shearing.
  Mon-Sat  The Fairleys: a fever.
Your farm
  barn   Raise the barn: short of 1 carpenter, 1 teamster and 3 hands.
  house  Build the house walls: short of 2 masons and 1 teamster.

What will you do?

From the village diary, week 26
  Mon  The Corrigans called a party to lay the barn footings, with the Eklunds
       and the Garners. The footings are laid true.
  Mon  The Corrigans noticed that you stayed away, with a favor still owing.
  Sat  The Dunmores called a party to mow the meadow, with the Corrigans.
       Nothing got done, for want of 1 mower.
  Sat  The Garners called a party to mow the meadow. Turned up: you (mower);
       Erik, Elsa and Emil Eklund (mower); Greta, Gil (mower) and Gwen Garner.
       The meadow lies in swaths.
       - The Corrigans said no: "We're promised to the Dunmores that day, to
         mow the meadow."
       - The Dunmores said no: "That's our own day to mow the meadow."
       - The Fairleys said no: "There's fever in the house."
       The Garners count that as 2 favors, so they owe you 1.

== Week 27, year 2: 4 weeks of summer left ================ 55 of 100 hands ==
Work parties
  Tue      The Garners stack the hay. You could learn from the teamsters.
  Wed      The Corrigans raise the barn. You owe them, and they'll look for
           you. You could learn from the carpenters.
  Fri      The Dunmores thatch the barn. You could learn from the thatchers.
Urgent chores
  Tue-Fri  The Ashbys: the turnips. You could lend your spade.
  Mon-Fri  The Brandts: the shearing.
  Tue-Sat  The Eklunds: a leaking roof. They wish someone had a ladder.
Your farm
  barn   Raise the barn: short of 1 carpenter.
  house  Build the house walls: a full crew would come Sat.

What will you do?

From the village diary, week 27
  Tue  The Garners called a party to stack the hay, with the Dunmores and the
       Fairleys. The hay is in, and the stack is capped.
  Wed  The Corrigans called a party to raise the barn, with the Ashbys, the
       Dunmores, the Fairleys and the Holts. The frame is up, with a green
       bough on the ridge.
  Wed  The Corrigans noticed that you stayed away, with a favor still owing.
  Fri  The Dunmores called a party to thatch the barn, with the Corrigans and
       the Holts. The barn is thatched and dry.
  Sat  You called a party to build the house walls. Turned up: you; Abel
       (carpenter), Ada and Alfie Ashby; Bruno (mason), Berta and Ben Brandt;
       Greta (mason), Gil and Gwen Garner (teamster). The walls and the
       chimney stand.
       - The Eklunds said no: "We came in week 25 to lay the barn footings.
         That's 6 favors to your 2."
       - The Holts said no: "Where were you in week 24, when we had to plow
         and sow?"

== Week 28, year 2: 3 weeks of summer left ================ 64 of 100 hands ==
Work parties
  Tue      The Dunmores mow the meadow.
  Fri      The Brandts strip the old roof. You owe them, and they'll look for
           you. You could learn from the thatchers.
Urgent chores
  Tue-Fri  The Ashbys: the turnips. You could lend your spade.
  Tue-Sat  The Corrigans: a fallen elm. You could lend your saw.
  Tue-Sat  The Eklunds: a leaking roof. They wish someone had a ladder.
Your farm
  barn   Raise the barn: short of 1 carpenter.
  house  Set the rafters: short of 1 carpenter.

What will you do?

From the village diary, week 28
  Mon  You worked at home, and made a ladder.
  Tue  The Dunmores called a party to mow the meadow, with the Corrigans and
       the Garners. The meadow lies in swaths.
  Thu  The Fairleys worked at home to cut pegs for the barn. Four hundred oak
       pegs are cut.
  Fri  The Brandts called a party to strip the old roof, with the Dunmores and
       the Fairleys. The rotten thatch is off.
  Fri  The Brandts noticed that you stayed away, with a favor still owing.

== Week 29, year 2: 2 weeks of summer left ================ 64 of 100 hands ==
Work parties
  Wed      The Dunmores stack the hay. You could learn from the teamsters.
  Fri      The Fairleys mow the meadow. You owe them, and they'll look for
           you.
  Sat      The Ashbys thatch the barn. They're short of 1 thatcher. You could
           learn from the thatchers.
Urgent chores
  Tue-Sat  The Corrigans: a fallen elm. You could lend your saw.
  Tue-Sat  The Eklunds: a leaking roof. You could lend your ladder.
Your farm
  barn   Raise the barn: short of 1 carpenter.
  house  Set the rafters: short of 1 carpenter.

What will you do?

From the village diary, week 29
  Wed  The Dunmores called a party to stack the hay, with the Brandts and the
       Fairleys. The hay is in, and the stack is capped.
  Fri  The Fairleys called a party to mow the meadow, with the Corrigans, the
       Dunmores and the Garners. The meadow lies in swaths.
  Fri  The Fairleys noticed that you stayed away, with a favor still owing.
  Sat  You lent your ladder to the Eklunds, which took care of a leaking roof.
       The Eklunds count that as 3 favors, so you owe them 1.
  Sat  The Ashbys called a party to thatch the barn, with the Dunmores.
       Nothing got done, for want of 1 thatcher.

== Week 30, year 2: the last week of summer =============== 64 of 100 hands ==
Work parties
  Thu      The Dunmores dig the well shaft. They're short of 1 mason.
  Sat      The Brandts put on new thatch. You owe them, and they'll look for
           you. You could learn from the thatchers.
Urgent chores
  Tue-Sat  The Corrigans: a fallen elm. You could lend your saw.
  Mon-Fri  The Fairleys: the shearing.
Your farm
  barn   Raise the barn: short of 1 carpenter and 1 hand.
  house  Set the rafters: a full crew would come Tue, Wed, Fri and Sat.

What will you do?

From the village diary, week 30
  Mon  The Eklunds worked at home to cut pegs for the barn. Four hundred oak
       pegs are cut.
  Thu  The Dunmores called a party to dig the well shaft, with the Ashbys.
       Nothing got done, for want of 1 mason.
  Sat  The Brandts called a party to put on new thatch, with the Dunmores and
       the Holts. The roof is tight again.
  Sat  You called a party to set the rafters. Turned up: you; Abel
       (carpenter), Ada (carpenter) and Alfie Ashby; Erik (carpenter), Elsa
       and Emil Eklund; Greta, Gil and Gwen Garner. The rafters are pegged
       home.
       - The Brandts said no: "That's our own day to put on new thatch."
       - The Corrigans said no: "An elm is down across our gate."
       - The Dunmores said no: "We're promised to the Brandts that day, to put
         on new thatch."
       - The Fairleys said no: "Where were you in week 29, when we had to mow
         the meadow?"
       - The Holts said no: "We're promised to the Brandts that day, to put on
         new thatch."
       The Fairleys' hay was left too long, and has spoiled.

== Week 31, year 2: 5 weeks of autumn left ================ 73 of 100 hands ==
Work parties
  Fri      The Fairleys reap the wheat. You owe them, and they'll look for
           you.
  Sat      The Ashbys thatch the barn. They're short of 1 thatcher. You could
           learn from the thatchers.
  Sat      The Brandts reap the wheat. They're short of 1 mower, and you'd do.
           You owe them, and they'll look for you.
Urgent chores
  Mon-Sat  The Corrigans: a broken fence. You could lend your saw.
  Mon-Fri  The Dunmores: a leaking roof.
  Tue-Sat  The Holts: the apple picking.
Your farm
  barn   Raise the barn: short of 5 hands.
  house  Thatch the house: short of 2 thatchers.

What will you do?

From the village diary, week 31
  Fri  The Fairleys called a party to reap the wheat, with the Corrigans, the
       Dunmores and the Eklunds. The wheat stands in sheaves.
  Fri  The Fairleys noticed that you stayed away, with a favor still owing.
  Sat  The Ashbys called a party to thatch the barn, with the Dunmores.
       Nothing got done, for want of 1 thatcher.
  Sat  The Brandts called a party to reap the wheat. Turned up: you (mower);
       Bruno, Berta and Ben Brandt; Erik, Elsa and Emil Eklund (mower); Gil
       Garner (mower). The wheat stands in sheaves.
       - The Ashbys said no: "That's our own day to thatch the barn."
       - The Corrigans said no: "The pigs are out through the fence."
       - The Dunmores said no: "We're promised to the Ashbys that day, to
         thatch the barn."
       - The Holts said no: "The apples are dropping."
       The Brandts count that as 2 favors, so you're square.
  Sat  The Brandts noticed that the Holts stayed away, with a favor still
       owing.

== Week 32, year 2: 4 weeks of autumn left ================ 73 of 100 hands ==
Work parties
  Mon      The Eklunds hew the barn timbers. You owe them, and they'll look
           for you. You could learn from the carpenters.
  Tue      The Fairleys hew the barn timbers. You owe them, and they'll look
           for you. You could learn from the carpenters.
  Wed      The Brandts thresh the wheat. You could learn from the teamsters.
Urgent chores
  Mon-Sat  The Corrigans: a broken fence. You could lend your saw.
  Mon-Fri  The Dunmores: a leaking roof.
  Tue-Sat  The Holts: the apple picking.
Your farm
  barn   Raise the barn: a full crew would come Sat.
  house  Thatch the house: short of 1 thatcher.

What will you do?

From the village diary, week 32
  Mon  The Eklunds called a party to hew the barn timbers, with the Fairleys
       and the Holts. The timbers are squared and numbered.
  Mon  The Eklunds noticed that you stayed away, with a favor still owing.
  Tue  The Fairleys called a party to hew the barn timbers, with the Ashbys.
       The timbers are squared and numbered.
  Tue  The Fairleys noticed that you stayed away, with a favor still owing.
  Wed  The Brandts called a party to thresh the wheat, with the Ashbys. The
       grain is threshed and sacked.
  Sat  You called a party to raise the barn. Turned up: you; Abel (carpenter),
       Ada (carpenter) and Alfie Ashby; Bruno, Berta (teamster) and Ben
       Brandt; Dora, Davy and Dot Dunmore; Erik (carpenter), Elsa and Emil
       Eklund; Greta and Gil Garner. The frame is up, with a green bough on
       the ridge.
       - The Corrigans said no: "The pigs are out through the fence."
       - The Fairleys said no: "Where were you in week 31, when we had to reap
         the wheat?"
       - The Holts said no: "The apples are dropping."
       The Eklunds brought back your ladder.

== Week 33, year 2: 3 weeks of autumn left ================ 87 of 100 hands ==
Work parties
  Tue      The Ashbys wall the pasture. They're short of 1 mason. You could
           learn from the masons.
  Sat      The Fairleys thresh the wheat. You owe them, and they'll look for
           you. You could learn from the teamsters.
  Sat      The Corrigans reap the wheat. They're short of 1 mower, and you'd
           do. You owe them, and they'll look for you.
Urgent chores
  Mon-Fri  The Dunmores: a leaking roof. You could lend your ladder.
  Mon-Sat  The Holts: a fever.
Your farm
  barn   Thatch the barn: short of 2 thatchers.
  house  Thatch the house: short of 2 thatchers.

What will you do?

From the village diary, week 33
  Tue  The Ashbys called a party to wall the pasture, with the Brandts and the
       Corrigans. Nothing got done, for want of 1 mason.
  Sat  The Fairleys called a party to thresh the wheat, with the Dunmores. The
       grain is threshed and sacked.
  Sat  The Corrigans called a party to reap the wheat. Turned up: you (mower);
       Abel Ashby; Con (mower), Clara and Cissy Corrigan; Erik, Elsa and Emil
       Eklund (mower). The wheat stands in sheaves.
       - The Dunmores said no: "We're promised to the Fairleys that day, to
         thresh the wheat."
       - The Fairleys said no: "That's our own day to thresh the wheat."
       - The Garners said no: "We came in week 26 to lay the barn footings.
         You've yet to do a thing for us."
       - The Holts said no: "There's fever in the house."
       The Corrigans count that as 2 favors, so they owe you 1.

== Week 34, year 2: 2 weeks of autumn left ================ 87 of 100 hands ==
Work parties
  Mon      The Eklunds lay the barn footings. You owe them, and they'll look
           for you. You could learn from the masons.
  Sat      The Corrigans thresh the wheat. You could learn from the teamsters.
Urgent chores
  Mon-Fri  The Dunmores: a fallen elm. You could lend your saw.
  Tue-Fri  The Fairleys: the muck heap. They wish someone had a handcart.
  Mon-Sat  The Holts: a fever.
Your farm
  barn   Thatch the barn: short of 2 thatchers.
  house  Thatch the house: short of 2 thatchers.

What will you do?

From the village diary, week 34
  Mon  The Eklunds called a party to lay the barn footings. Turned up: you;
       Bruno (mason), Berta (teamster) and Ben Brandt; Con Corrigan; Erik,
       Elsa (mason) and Emil Eklund. The footings are laid true.
       - The Holts said no: "There's fever in the house."
       The Eklunds count that as 1 favor, so you owe them 2.
       You've learned the trade, and can now take a mason's place.
  Wed  The Garners worked at home to cut pegs for the barn. Four hundred oak
       pegs are cut.
  Sat  The Corrigans called a party to thresh the wheat, with the Fairleys.
       The grain is threshed and sacked.

== Week 35, year 2: the last week of autumn =============== 87 of 100 hands ==
Work parties
  Mon      The Corrigans thatch the barn. You could learn from the thatchers.
  Tue      The Holts reap the wheat. They're short of 1 mower, and you'd do.
           You owe them, and they'll look for you.
  Wed      The Garners hew the barn timbers. You owe them, and they'll look
           for you. You could learn from the carpenters.
Urgent chores
  Mon-Fri  The Dunmores: a fallen elm. You could lend your saw.
  Tue-Fri  The Fairleys: the muck heap. They wish someone had a handcart.
Your farm
  barn   Thatch the barn: short of 2 thatchers.
  house  Thatch the house: short of 2 thatchers.

What will you do?

From the village diary, week 35
  Mon  The Corrigans called a party to thatch the barn, with the Dunmores and
       the Holts. The barn is thatched and dry.
  Tue  The Holts called a party to reap the wheat, with the Corrigans and the
       Eklunds. Nothing got done, for want of 1 mower.
  Tue  The Holts noticed that you stayed away, with a favor still owing.
  Wed  The Garners called a party to hew the barn timbers, with the Ashbys.
       The timbers are squared and numbered.
  Wed  The Garners noticed that you stayed away, with a favor still owing.
  Fri  You lent your saw to the Dunmores, which took care of a fallen elm.
       The Dunmores count that as 3 favors, so they owe you 2.
       The Dunmores' wheat was left too long, and has spoiled.
       The Holts' wheat was left too long, and has spoiled.

== Week 36, year 2: 5 weeks of winter left ================ 87 of 100 hands ==
Work parties
  Thu      The Dunmores sledge in the firewood. They're short of 1 teamster.
           You could learn from the teamsters.
Urgent chores
  Mon-Sat  The Brandts: a broken fence.
  Tue-Sat  The Garners: the snowdrifts. You could lend your spade.
Your farm
  barn   Thatch the barn: short of 1 thatcher.
  house  Thatch the house: short of 1 thatcher.

What will you do?

From the village diary, week 36
  Thu  The Dunmores called a party to sledge in the firewood, with the Ashbys
       and the Fairleys. Nothing got done, for want of 1 teamster.
  Sat  You lent your spade to the Garners, which took care of the snowdrifts.
       The Garners count that as 3 favors, so they owe you 1.

== Week 37, year 2: 4 weeks of winter left ================ 87 of 100 hands ==
Work parties
  Thu      The Eklunds raise the barn. You owe them, and they'll look for you.
           You could learn from the carpenters.
Urgent chores
  Mon-Sat  The Brandts: a broken fence.
  Mon-Fri  The Dunmores: an empty woodpile. They wish someone had a handcart.
  Tue-Sat  The Garners: a leaking roof. You could lend your ladder.
Your farm
  barn   Thatch the barn: short of 1 thatcher.
  house  Thatch the house: short of 1 thatcher.

What will you do?

From the village diary, week 37
  Thu  The Eklunds called a party to raise the barn. Turned up: you; Abel
       (carpenter), Ada (carpenter) and Alfie Ashby; Con, Clara and Cissy
       Corrigan; Erik (carpenter), Elsa and Emil Eklund; Fergus (teamster),
       Flora and Finn Fairley; Hugh, Hanna and Hob Holt. The frame is up, with
       a green bough on the ridge.
       - The Brandts said no: "The pigs are out through the fence."
       - The Garners said no: "The rain is coming in on the beds."
       The Eklunds count that as 1 favor, so you owe them 1.
       You've learned the trade, and can now take a carpenter's place.

== Week 38, year 2: 3 weeks of winter left ================ 87 of 100 hands ==
Work parties
  Fri      The Eklunds thatch the barn. You owe them, and they'll look for
           you. You could learn from the thatchers.
Urgent chores
  Mon-Sat  The Brandts: a broken fence.
  Mon-Fri  The Dunmores: an empty woodpile. They wish someone had a handcart.
  Tue-Sat  The Garners: a leaking roof. You could lend your ladder.
Your farm
  barn   Thatch the barn: short of 1 thatcher.
  house  Thatch the house: short of 1 thatcher.

What will you do?

From the village diary, week 38
  Fri  The Eklunds called a party to thatch the barn, with the Dunmores and
       the Holts. The barn is thatched and dry.
  Fri  The Eklunds noticed that you stayed away, with a favor still owing.
  Sat  You lent your ladder to the Garners, which took care of a leaking roof.
       The Garners count that as 3 favors, so they owe you 4.
       The Dunmores brought back your saw.

== Week 39, year 2: 2 weeks of winter left ================ 87 of 100 hands ==
Work parties
  Sat      The Ashbys thatch the barn. They're short of 1 thatcher. You could
           learn from the thatchers.
Urgent chores
  Tue-Sat  The Brandts: the snowdrifts.
  Tue-Sat  The Corrigans: an empty woodpile. They wish someone had a handcart.
Your farm
  barn   Thatch the barn: short of 1 thatcher.
  house  Thatch the house: short of 1 thatcher.

What will you do?

From the village diary, week 39
  Sat  You went over to the Brandts to deal with the snowdrifts.
       The Brandts count that as 2 favors, so they owe you 1.
  Sat  The Ashbys called a party to thatch the barn, with the Dunmores.
       Nothing got done, for want of 1 thatcher.
       The Garners brought back your spade.

== Week 40, year 2: the last week of winter =============== 87 of 100 hands ==
Work parties
  Sat      The Dunmores haul stone for a wall. You could learn from the
           teamsters.
Urgent chores
  Tue-Sat  The Corrigans: an empty woodpile. They wish someone had a handcart.
  Tue-Sat  The Garners: the snowdrifts. You could lend your spade.
Your farm
  barn   Thatch the barn: short of 1 thatcher.
  house  Thatch the house: short of 1 thatcher.

What will you do?

From the village diary, week 40
  Sat  The Dunmores called a party to haul stone for a wall. Turned up: you;
       Bruno and Berta Brandt (teamster); Dora, Davy and Dot Dunmore; Fergus
       (teamster), Flora and Finn Fairley. The stone is hauled.
       - The Eklunds said no: "We came in week 24 to lay the barn footings.
         That's 3 favors to your 1."
       - The Garners said no: "The snow is up to the cowshed eaves."
       The Dunmores count that as 1 favor, so they owe you 3.
       You watched the teamsters closely. Another such day, and you'll have
       the knack.

== Week 41, year 3: 5 weeks of spring left ================ 87 of 100 hands ==
Work parties
  Wed      The Ashbys wall the pasture.
  Fri      The Fairleys lay the barn footings. You owe them, and they'll look
           for you. You could learn from the teamsters.
Urgent chores
  Mon-Sat  The Corrigans: a fever.
  Tue-Sat  The Dunmores: a leaking roof.
Your farm
  barn   Thatch the barn: short of 1 thatcher.
  house  Thatch the house: short of 1 thatcher.

What will you do?

From the village diary, week 41
  Wed  The Ashbys called a party to wall the pasture, with the Eklunds and the
       Garners. The pasture wall is sound.
  Fri  The Fairleys called a party to lay the barn footings. Turned up: you;
       Bruno Brandt (mason); Erik, Elsa (mason) and Emil Eklund; Fergus
       (teamster), Flora and Finn Fairley. The footings are laid true.
       - The Corrigans said no: "There's fever in the house."
       The Fairleys count that as 1 favor, so you're square.
       You've learned the trade, and can now take a teamster's place.
       The Garners brought back your ladder.

== Week 42, year 3: 4 weeks of spring left ================ 87 of 100 hands ==
Work parties
  Fri      The Fairleys raise the barn.
  Sat      The Garners plow and sow.
Urgent chores
  Mon-Sat  The Corrigans: a fever.
  Tue-Sat  The Dunmores: a leaking roof. You could lend your ladder.
Your farm
  barn   Thatch the barn: short of 1 thatcher.
  house  Thatch the house: short of 1 thatcher.

What will you do?

From the village diary, week 42
  Fri  The Fairleys called a party to raise the barn, with the Ashbys, the
       Dunmores, the Eklunds and the Holts. The frame is up, with a green
       bough on the ridge.
  Sat  You lent your ladder to the Dunmores, which took care of a leaking
       roof.
       The Dunmores count that as 3 favors, so they owe you 6.
  Sat  The Garners called a party to plow and sow. Turned up: Greta, Gil and
       Gwen Garner (teamster). The wheat is sown.

== Week 43, year 3: 3 weeks of spring left ================ 87 of 100 hands ==
Work parties
  Tue      The Garners lay the barn footings.
  Thu      The Fairleys thatch the barn. You could learn from the thatchers.
Urgent chores
  Mon-Sat  The Brandts: a broken fence. You could lend your saw.
  Mon-Sat  The Corrigans: a fever.
  Mon-Fri  The Dunmores: a flooded ditch. You could lend your spade.
Your farm
  barn   Thatch the barn: short of 1 thatcher.
  house  Thatch the house: short of 1 thatcher.

What will you do?

From the village diary, week 43
  Tue  The Garners called a party to lay the barn footings, with the Ashbys
       and the Brandts. The footings are laid true.
  Thu  The Fairleys called a party to thatch the barn, with the Dunmores and
       the Holts. The barn is thatched and dry.
  Sat  You lent your saw to the Brandts, which took care of a broken fence.
       The Brandts count that as 3 favors, so they owe you 4.

== Week 44, year 3: 2 weeks of spring left ================ 87 of 100 hands ==
Work parties
  Tue      The Brandts plow and sow.
  Sat      The Garners raise the barn. They're short of 1 carpenter, and you'd
           do.
Urgent chores
  Mon-Sat  The Ashbys: a fever.
  Mon-Fri  The Dunmores: a flooded ditch. You could lend your spade.
  Mon-Fri  The Fairleys: a fallen elm.
Your farm
  barn   Thatch the barn: short of 1 thatcher.
  house  Thatch the house: short of 1 thatcher.

What will you do?

From the village diary, week 44
  Tue  The Brandts called a party to plow and sow. Turned up: Bruno, Berta
       (teamster) and Ben Brandt. The wheat is sown.
  Sat  You went over to the Ashbys to deal with a fever.
       The Ashbys count that as 2 favors, so they owe you 2.
  Sat  The Garners called a party to raise the barn, with the Brandts, the
       Corrigans, the Eklunds and the Holts. Nothing got done, for want of 1
       carpenter.

== Week 45, year 3: the last week of spring =============== 87 of 100 hands ==
Work parties
  Fri      The Garners raise the barn.
  Fri      The Eklunds plow and sow. You owe them, and they'll look for you.
Urgent chores
  Mon-Sat  The Corrigans: a fever.
  Mon-Fri  The Dunmores: a flooded ditch. You could lend your spade.
  Mon-Fri  The Fairleys: a fallen elm.
Your farm
  barn   Thatch the barn: short of 1 thatcher.
  house  Thatch the house: short of 1 thatcher.

What will you do?

From the village diary, week 45
  Fri  The Garners called a party to raise the barn, with the Ashbys, the
       Brandts, the Dunmores and the Holts. The frame is up, with a green
       bough on the ridge.
  Fri  The Eklunds called a party to plow and sow. Turned up: you; Erik and
       Elsa Eklund; Fergus Fairley (teamster). The wheat is sown.
       - The Ashbys said no: "We're promised to the Garners that day, to raise
         the barn."
       - The Brandts said no: "We're promised to the Garners that day, to
         raise the barn."
       - The Corrigans said no: "There's fever in the house."
       - The Dunmores said no: "We're promised to the Garners that day, to
         raise the barn."
       - The Garners said no: "That's our own day to raise the barn."
       - The Holts said no: "We're promised to the Garners that day, to raise
         the barn."
       The Eklunds count that as 1 favor, so you're square.
       The Dunmores brought back your ladder.

== Week 46, year 3: 5 weeks of summer left ================ 87 of 100 hands ==
Work parties
  Mon      The Dunmores wall the pasture. They're short of 1 mason, and you'd
           do.
  Thu      The Eklunds haul stone for a wall.
  Fri      The Garners thatch the barn. They're short of 1 thatcher. You could
           learn from the thatchers.
Urgent chores
  Mon-Sat  The Ashbys: a broken fence.
  Mon-Sat  The Corrigans: a fever.
  Tue-Sat  The Holts: a fallen elm.
Your farm
  barn   Thatch the barn: short of 1 thatcher.
  house  Thatch the house: short of 1 thatcher.

What will you do?

From the village diary, week 46
  Mon  The Dunmores called a party to wall the pasture, with the Fairleys and
       the Garners. Nothing got done, for want of 1 mason.
  Thu  The Eklunds called a party to haul stone for a wall, with the Brandts
       and the Fairleys. The stone is hauled.
  Fri  The Garners called a party to thatch the barn, with the Dunmores and
       the Eklunds. Nothing got done, for want of 1 thatcher.
  Sat  You went over to the Holts to deal with a fallen elm.
       The Holts count that as 2 favors, so they owe you 1.
       The Brandts brought back your saw.

== Week 47, year 3: 4 weeks of summer left ================ 87 of 100 hands ==
Work parties
  Mon      The Dunmores mow the meadow.
  Tue      The Brandts mow the meadow.
  Wed      The Eklunds wall the pasture.
Urgent chores
  Mon-Sat  The Ashbys: a broken fence. You could lend your saw.
  Tue-Sat  The Garners: the shearing.
Your farm
  barn   Thatch the barn: a full crew would come Wed, Thu, Fri and Sat.
  house  Thatch the house: a full crew would come Wed, Thu, Fri and Sat.

What will you do?

From the village diary, week 47
  Mon  The Dunmores called a party to mow the meadow, with the Corrigans and
       the Garners. The meadow lies in swaths.
  Tue  The Brandts called a party to mow the meadow, with the Corrigans, the
       Dunmores and the Eklunds. The meadow lies in swaths.
  Wed  The Eklunds called a party to wall the pasture, with the Brandts and
       the Corrigans. The pasture wall is sound.
  Wed  You called a party to thatch the barn. Turned up: you (carpenter); Dora
       (thatcher), Davy and Dot Dunmore; Hugh (thatcher), Hanna and Hob Holt.
       The barn is thatched and dry.
       - The Brandts said no: "We're promised to the Eklunds that day, to wall
         the pasture."
       - The Corrigans said no: "We're promised to the Eklunds that day, to
         wall the pasture."
       - The Eklunds said no: "That's our own day to wall the pasture."

== Week 48, year 3: 3 weeks of summer left ================ 93 of 100 hands ==
Work parties
  Tue      The Brandts stack the hay. You could learn from the thatchers.
  Wed      The Corrigans mow the meadow.
  Sat      The Dunmores stack the hay. You could learn from the thatchers.
Urgent chores
  Tue-Sat  The Garners: the shearing.
  Mon-Sat  The Holts: a broken fence. You could lend your saw.
Your farm
  house  Thatch the house: short of 1 thatcher.

What will you do?

From the village diary, week 48
  Tue  The Brandts called a party to stack the hay, with the Dunmores and the
       Fairleys. The hay is in, and the stack is capped.
  Wed  The Corrigans called a party to mow the meadow, with the Dunmores and
       the Eklunds. The meadow lies in swaths.
  Sat  You lent your saw to the Holts, which took care of a broken fence.
       The Holts count that as 3 favors, so they owe you 3.
  Sat  The Dunmores called a party to stack the hay, with the Brandts and the
       Fairleys. The hay is in, and the stack is capped.

== Week 49, year 3: 2 weeks of summer left ================ 93 of 100 hands ==
Work parties
  Tue      The Fairleys mow the meadow.
  Fri      The Dunmores wall the pasture. They're short of 1 mason, and you'd
           do.
  Sat      The Corrigans stack the hay. You could learn from the thatchers.
Urgent chores
  Tue-Fri  The Eklunds: the turnips. You could lend your spade.
  Tue-Sat  The Garners: the shearing.
Your farm
  house  Thatch the house: a full crew would come Mon, Wed and Thu.

What will you do?

From the village diary, week 49
  Mon  You called a party to thatch the house. Turned up: you; Bruno Brandt;
       Dora (thatcher), Davy and Dot Dunmore; Hugh (thatcher), Hanna and Hob
       Holt. The house has its roof.
  Tue  The Fairleys called a party to mow the meadow, with the Corrigans, the
       Dunmores and the Eklunds. The meadow lies in swaths.
  Fri  The Dunmores called a party to wall the pasture, with the Ashbys and
       the Brandts. Nothing got done, for want of 1 mason.
  Sat  The Corrigans called a party to stack the hay, with the Brandts, the
       Dunmores and the Fairleys. The hay is in, and the stack is capped.

== Week 50, year 3: the last week of summer ============== 100 of 100 hands ==
Work parties
  Mon      The Fairleys stack the hay. You could learn from the thatchers.
  Thu      The Garners thatch the barn. You could learn from the thatchers.
  Sat      The Brandts strip the old roof. You could learn from the thatchers.
Urgent chores
  Mon-Sat  The Ashbys: a fever.
  Tue-Fri  The Eklunds: the turnips. You could lend your spade.
Your farm
  house  Limewash the house: you can do it at home.

What will you do?

From the village diary, week 50
  Mon  The Fairleys called a party to stack the hay, with the Brandts and the
       Dunmores. The hay is in, and the stack is capped.
  Mon  You worked at home to limewash the house. The house is white, and
       there's smoke in the chimney.
  Thu  The Garners called a party to thatch the barn, with the Dunmores and
       the Holts. The barn is thatched and dry.
  Sat  The Brandts called a party to strip the old roof, with the Dunmores and
       the Garners. The rotten thatch is off.

        ( )
     ___||__                ________
    ////////\              /////////\
   /////////_\    _^_     ///////////\     .^.
   | [] _ [] |   |-o-|    |  |\ /|   |    /:::\     _&_  _&_
   |___|_|___|   [###]    |__|/_\|___|   (:::::)   (___)(___)
 """"""""""""""""""""""""""""""""""""""""""""""""""""""""""""""

Your farm is finished. It took 50 weeks and a hundred helping hands, and in
the summer of year 3 you lay a table in the barn.

            came to you  you did for them
  Ashby     3 times      5 favors          they owe you 2
  Brandt    9 times      12 favors         they owe you 3
  Corrigan  3 times      4 favors          they owe you 1
  Dunmore   5 times      9 favors          they owe you 4
  Eklund    8 times      8 favors          you're square
  Fairley   4 times      4 favors          you're square
  Garner    6 times      10 favors         they owe you 4
  Holt      3 times      5 favors          they owe you 2

You owe nobody a thing, and they'd all come anyway. Nobody calls you the
newcomer now.
