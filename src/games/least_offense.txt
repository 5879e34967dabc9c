A HUNDRED HELPING HANDS

You've come to Nether Owing with a tent and twelve acres of thicket. Making a
farm of it will take a hundred helping hands, and nobody here works for money.
They remember who turned up, and who didn't. Your cousins, the Holts, will
give you a start. They say that a good neighbor could do it in two years.

Each of these takes the week:
  home [JOB or TOOL]           do a one-person stage, or make a tool
  lend TOOL NAME               lend the tool that a neighbor's chore needs
  call JOB [DAY] [NAME...]     call a work party, of everyone or those named
  help NAME                    join their party, or help with their chores
  rest                         let the week go by
These take no time:
  book JOB WEEK DAY [NAME...]  get a crew's word for a coming week
  cancel JOB                   call off that job's booked parties
  ask JOB                      find out who would come, and why not
  farm                         see your farm, and what each stage needs
  neighbors                    see their trades, their kin and their goodwill
  diary [WEEK, NAME or all]    read the village diary
  week                         see this week's news again
  quit                         leave the village

== Week 1, year 1: 5 weeks of spring left ================== 0 of 100 hands ==
Work parties
  Wed      The Eklunds set the rafters. You could learn from the carpenters.
  Sat      The Corrigans line the well. You could learn from the masons.
Urgent chores
  Tue-Fri  The Dunmores: the potatoes. They wish someone had a handcart.
  Mon-Sat  The Fairleys: a broken fence. You could lend your saw.
Your farm
  field  Grub out the brush: you can do it at home.
  well   Dig the well shaft: a full crew would come any day.
  hay    Mow the meadow: only in summer.
  wheat  The field has to be finished first.
  barn   Cut pegs for the barn: you can do it at home.
  house  The well has to be finished first.

This is village number 2034. What will you do?

From the village diary, week 1
  Mon  You worked at home to grub out the brush. The brush is grubbed out.
  Wed  The Eklunds called a party to set the rafters, with the Ashbys, the
       Corrigans and the Garners. The rafters are pegged home.
  Sat  The Corrigans called a party to line the well, with the Brandts and the
       Eklunds. The well is lined with stone.

== Week 2, year 1: 4 weeks of spring left ================== 0 of 100 hands ==
Work parties
  Sat      The Eklunds plow and sow. You could learn from the teamsters.
Urgent chores
  Tue-Sat  The Ashbys: a flooded ditch. You could lend your spade.
  Tue-Fri  The Dunmores: the potatoes. They wish someone had a handcart.
  Mon-Sat  The Fairleys: a broken fence. You could lend your saw.
Your farm
  field  Fell the trees: a full crew would come any day.
  well   Dig the well shaft: a full crew would come any day.
  hay    Mow the meadow: only in summer.
  wheat  The field has to be finished first.
  barn   Cut pegs for the barn: you can do it at home.
  house  The well has to be finished first.

What will you do?

From the village diary, week 2
  Mon  You called a party to fell the trees. Turned up: you; Con Corrigan;
       Hugh, Hanna (carpenter) and Hob Holt. The trees are down.
       - The Fairleys said no: "The pigs are out through the fence."
  Sat  The Corrigans worked at home to build the windlass. The first bucket
       comes up cold and sweet.
  Sat  The Eklunds called a party to plow and sow, with the Garners. The wheat
       is sown.

== Week 3, year 1: 3 weeks of spring left ================== 4 of 100 hands ==
Work parties
  Tue      The Corrigans plow and sow. You owe them, and they'll look for you.
           You could learn from the teamsters.
  Wed      The Holts line the well. You owe them, and they'll look for you.
           You could learn from the masons.
Urgent chores
  Tue-Sat  The Ashbys: a flooded ditch. You could lend your spade.
  Mon-Sat  The Dunmores: a broken fence. You could lend your saw.
Your farm
  field  Pull the stumps: a full crew would come any day.
  well   Dig the well shaft: a full crew would come any day.
  hay    Mow the meadow: only in summer.
  wheat  The field has to be finished first.
  barn   Cut pegs for the barn: you can do it at home.
  house  The well has to be finished first.

What will you do?

From the village diary, week 3
  Tue  The Corrigans called a party to plow and sow, with the Fairleys. The
       wheat is sown.
  Tue  The Corrigans noticed that you stayed away, with a favor still owing.
  Wed  The Holts called a party to line the well, with the Brandts and the
       Eklunds. The well is lined with stone.
  Wed  You called a party to pull the stumps. Turned up: you; Fergus
       (teamster), Flora and Finn Fairley; Greta and Gwen Garner (teamster).
       The last stump is out, and the field lies clear.
       - The Ashbys said no: "The ditch has flooded the yard."
       - The Brandts said no: "We're promised to the Holts that day, to line
         the well."
       - The Dunmores said no: "The pigs are out through the fence."
       - The Eklunds said no: "We're promised to the Holts that day, to line
         the well."
       - The Holts said no: "That's our own day to line the well."

== Week 4, year 1: 2 weeks of spring left ================== 9 of 100 hands ==
Work parties
  Mon      The Eklunds thatch the house. They're short of 1 thatcher. You
           could learn from the thatchers.
Urgent chores
  Mon-Sat  The Dunmores: a broken fence. You could lend your saw.
Your farm
  well   Dig the well shaft: a full crew would come Tue, Wed, Thu, Fri and
         Sat.
  hay    Mow the meadow: only in summer.
  wheat  Plow and sow: a full crew would come any day.
  barn   Cut pegs for the barn: you can do it at home.
  house  The well has to be finished first.

What will you do?
