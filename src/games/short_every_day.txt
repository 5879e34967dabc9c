A HUNDRED HELPING HANDS

You've come to Nether Owing with a tent and twelve acres of thicket. Making a
farm of it will take a hundred helping hands, and nobody here works for money.
They remember who turned up, and who didn't. Your cousins, the Eklunds, will
give you a start. They say that a good neighbor could do it in two years.

Each of these takes the week:
  home [JOB or TOOL]           do a one-person stage, or make a tool
  lend TOOL NAME               lend the tool that a neighbor's chore needs
  call JOB [DAY] [NAME...]     call a work party, of everyone or those named
  help NAME                    join their party, or help with their chores
  rest                         let the week go by
These take no time:
  book JOB WEEK DAY [NAME...]  get a crew's word for a coming week
  cancel JOB                   call off that job's booked parties
  ask JOB                      find out who would come, and why not
  farm                         see your farm, and what each stage needs
  neighbors                    see their trades, their kin and their goodwill
  diary [WEEK, NAME or all]    read the village diary
  week                         see this week's news again
  quit                         leave the village

== Week 1, year 1: 5 weeks of spring left ================== 0 of 100 hands ==
Work parties
  Tue      The Ashbys lay the barn footings. You could learn from the masons.
  Fri      The Holts put on new thatch. They're short of 1 thatcher. You could
           learn from the thatchers.
Urgent chores
  Mon-Sat  The Brandts: a broken fence. You could lend your saw.
  Mon-Sat  The Dunmores: a fever.
  Wed-Sat  The Garners: the potatoes. They wish someone had a handcart.
Your farm
  field  Grub out the brush: you can do it at home.
  well   Dig the well shaft: a full crew would come Mon, Wed, Thu, Fri and
         Sat.
  hay    Mow the meadow: only in summer.
  wheat  The field has to be finished first.
  barn   Cut pegs for the barn: you can do it at home.
  house  The well has to be finished first.

This is village number 16. What will you do?

From the village diary, week 1
  Mon  You worked at home to grub out the brush. The brush is grubbed out.
  Tue  The Ashbys called a party to lay the barn footings, with the Eklunds
       and the Garners. The footings are laid true.
  Fri  The Holts called a party to put on new thatch, with the Ashbys. Nothing
       got done, for want of 1 thatcher.

== Week 2, year 1: 4 weeks of spring left ================== 0 of 100 hands ==
Work parties
  Mon      The Corrigans hew the barn timbers. You could learn from the
           carpenters.
  Sat      The Ashbys raise the barn. You could learn from the carpenters.
Urgent chores
  Mon-Sat  The Brandts: a broken fence. You could lend your saw.
  Mon-Sat  The Dunmores: a fever.
  Wed-Sat  The Garners: the potatoes. They wish someone had a handcart.
Your farm
  field  Fell the trees: a full crew would come Mon, Tue, Wed, Thu and Fri.
  well   Dig the well shaft: a full crew would come Mon, Tue, Wed, Thu and
         Fri.
  hay    Mow the meadow: only in summer.
  wheat  The field has to be finished first.
  barn   Cut pegs for the barn: you can do it at home.
  house  The well has to be finished first.

What will you do?

From the village diary, week 2
  Mon  The Corrigans called a party to hew the barn timbers, with the Ashbys
       and the Fairleys. The timbers are squared and numbered.
  Mon  You called a party to fell the trees. Turned up: you; Erik (carpenter),
       Elsa and Emil Eklund; Greta Garner. The trees are down.
       - The Ashbys said no: "We're promised to the Corrigans that day, to hew
         the barn timbers."
       - The Brandts said no: "The pigs are out through the fence."
       - The Corrigans said no: "That's our own day to hew the barn timbers."
       - The Dunmores said no: "There's fever in the house."
       - The Fairleys said no: "We're promised to the Corrigans that day, to
         hew the barn timbers."
  Sat  The Ashbys called a party to raise the barn, with the Corrigans, the
       Eklunds, the Fairleys and the Holts. The frame is up, with a green
       bough on the ridge.

== Week 3, year 1: 3 weeks of spring left ================== 4 of 100 hands ==
Work parties
  Mon      The Dunmores build the house walls. You could learn from the
           masons.
  Fri      The Holts put on new thatch. You could learn from the thatchers.
Urgent chores
  Tue-Sat  The Ashbys: a flooded ditch. You could lend your spade.
  Mon-Sat  The Fairleys: a broken fence. You could lend your saw.
  Mon-Sat  The Garners: the lambing.
Your farm
  field  Pull the stumps: short of 1 teamster.
  well   Dig the well shaft: a full crew would come Tue, Wed, Thu, Fri and
         Sat.
  hay    Mow the meadow: only in summer.
  wheat  The field has to be finished first.
  barn   Cut pegs for the barn: you can do it at home.
  house  The well has to be finished first.

What will you do?

From the village diary, week 3
  Mon  The Dunmores called a party to build the house walls, with the Brandts,
       the Corrigans and the Eklunds. The walls and the chimney stand.
  Tue  You called a party to dig the well shaft. Turned up: you; Con Corrigan;
       Erik, Elsa (mason) and Emil Eklund. The shaft has struck water.
       - The Ashbys said no: "The ditch has flooded the yard."
       - The Fairleys said no: "The pigs are out through the fence."
       - The Garners said no: "The ewes are lambing."
  Fri  The Holts called a party to put on new thatch, with the Corrigans and
       the Dunmores. The roof is tight again.

== Week 4, year 1: 2 weeks of spring left ================== 8 of 100 hands ==
Work parties
  Thu      The Corrigans lay the barn footings. You owe them, and they'll look
           for you. You could learn from the masons.
  Fri      The Dunmores set the rafters. You could learn from the carpenters.
Urgent chores
  Tue-Sat  The Ashbys: a flooded ditch. You could lend your spade.
  Mon-Sat  The Fairleys: a broken fence. You could lend your saw.
  Mon-Sat  The Garners: the lambing.
Your farm
  field  Pull the stumps: short of 1 teamster.
  well   Line the well: a full crew would come Mon, Tue, Wed, Fri and Sat.
  hay    Mow the meadow: only in summer.
  wheat  The field has to be finished first.
  barn   Cut pegs for the barn: you can do it at home.
  house  The well has to be finished first.

What will you do?

From the village diary, week 4
  Mon  You called a party to line the well. Turned up: you; Bruno (mason),
       Berta (teamster) and Ben Brandt; Elsa Eklund (mason). The well is lined
       with stone.
       - The Fairleys said no: "The pigs are out through the fence."
       - The Garners said no: "The ewes are lambing."
  Thu  The Corrigans called a party to lay the barn footings, with the Brandts
       and the Eklunds. The footings are laid true.
  Thu  The Corrigans noticed that you stayed away, with a favor still owing.
  Fri  The Dunmores called a party to set the rafters, with the Ashbys, the
       Corrigans and the Holts. The rafters are pegged home.

== Week 5, year 1: the last week of spring ================ 12 of 100 hands ==
Work parties
  Mon      The Corrigans raise the barn. You owe them, and they'll look for
           you. You could learn from the carpenters.
  Wed      The Brandts plow and sow. You owe them, and they'll look for you.
           You could learn from the teamsters.
Urgent chores
  Tue-Sat  The Ashbys: a flooded ditch. You could lend your spade.
  Mon-Sat  The Dunmores: a broken fence. You could lend your saw.
  Tue-Sat  The Fairleys: a fallen elm. You could lend your saw.
Your farm
  field  Pull the stumps: short of 2 teamsters.
  well   Build the windlass: you can do it at home.
  hay    Mow the meadow: only in summer.
  wheat  The field has to be finished first.
  barn   Cut pegs for the barn: you can do it at home.
  house  The well has to be finished first.

What will you do?

From the village diary, week 5
  Mon  The Corrigans called a party to raise the barn, with the Ashbys, the
       Dunmores, the Fairleys and the Holts. The frame is up, with a green
       bough on the ridge.
  Mon  The Corrigans noticed that you stayed away, with a favor still owing.
  Mon  You worked at home to build the windlass. The first bucket comes up
       cold and sweet.
  Wed  The Brandts called a party to plow and sow. Turned up: Bruno, Berta
       (teamster) and Ben Brandt. The wheat is sown.
  Wed  The Brandts noticed that you stayed away, with a favor still owing.

== Week 6, year 1: 5 weeks of summer left ================= 12 of 100 hands ==
Work parties
  Mon      The Ashbys strip the old roof. You could learn from the thatchers.
  Wed      The Holts mow the meadow. You could learn from the mowers.
  Thu      The Corrigans thatch the barn. You owe them, and they'll look for
           you. You could learn from the thatchers.
Urgent chores
  Mon-Sat  The Dunmores: a broken fence. You could lend your saw.
  Tue-Sat  The Fairleys: a fallen elm. You could lend your saw.
Your farm
  field  Pull the stumps: short of 1 teamster and 1 hand.
  hay    Mow the meadow: short of 3 mowers.
  wheat  The field has to be finished first.
  barn   Cut pegs for the barn: you can do it at home.
  house  Dig the cellar: you can do it at home.

What will you do?
On the best day you'd be short of 2 teamsters, so you hold off. To hear why:
ask field. To go ahead anyway, name a day.

What will you do?
To pull the stumps takes 2 teamsters and 4 hands, counting you.
            Mon  Tue  Wed  Thu  Fri  Sat
  Ashby     -    YES  YES  YES  YES  YES
  Brandt    -    -    -    -    -    -
  Corrigan  -    -    -    -    -    -
  Dunmore   -    -    -    -    -    -
  Eklund    -    -    -    -    -    -
  Fairley   YES  -    -    -    -    -
  Garner    -    -    -    -    -    -
  Holt      -    yes  -    -    yes  yes
  Short by  2    2    2    2    2    2
  (YES: would be in the crew, and be owed a favor. yes: willing, not needed.)
  Ashby     "That's our own day to strip the old roof." (Mon)
  Brandt    "Where were you in week 5, when we had to plow and sow?"
  Corrigan  "We're promised to the Ashbys that day, to strip the old roof."
            (Mon)
  Corrigan  "Where were you in week 5, when we had to raise the barn?" (Tue,
            Fri, Sat)
  Corrigan  "We're promised to the Holts that day, to mow the meadow." (Wed)
  Corrigan  "That's our own day to thatch the barn." (Thu)
  Dunmore   "The pigs are out through the fence." (Mon, Tue, Wed, Fri, Sat)
  Dunmore   "We're promised to the Corrigans that day, to thatch the barn."
            (Thu)
  Eklund    "We came in week 4 to line the well. You've yet to do a thing for
            us." (Mon, Tue, Thu, Fri, Sat)
  Eklund    "We're promised to the Holts that day, to mow the meadow." (Wed)
  Fairley   "An elm is down across our gate." (Tue, Wed, Thu, Fri, Sat)
  Garner    "We came in week 2 to fell the trees. You've yet to do a thing for
            us." (Mon, Tue, Thu, Fri, Sat)
  Garner    "We're promised to the Holts that day, to mow the meadow." (Wed)
  Holt      "We're promised to the Ashbys that day, to strip the old roof."
            (Mon)
  Holt      "That's our own day to mow the meadow." (Wed)
  Holt      "We're promised to the Corrigans that day, to thatch the barn."
            (Thu)

What will you do?
