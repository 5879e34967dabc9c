A HUNDRED HELPING HANDS

You've come to Nether Owing with a tent and twelve acres of thicket. Making a
farm of it will take a hundred helping hands, and nobody here works for money.
They remember who turned up, and who didn't. Your cousins, the Corrigans, will
give you a start. They say that a good neighbor could do it in two years.

Each of these takes the week:
  home [JOB or TOOL]           do a one-person stage, or make a tool
  lend TOOL NAME               lend the tool that a neighbor's chore needs
  call JOB [DAY] [NAME...]     call a work party, of everyone or those named
  help NAME                    join their party, or help with their chores
  rest                         let the week go by
These take no time:
  book JOB WEEK DAY [NAME...]  get a crew's word for a coming week
  cancel JOB                   call off that job's booked parties
  ask JOB                      find out who would come, and why not
  farm                         see your farm, and what each stage needs
  neighbors                    see their trades, their kin and their goodwill
  diary [WEEK, NAME or all]    read the village diary
  week                         see this week's news again
  quit                         leave the village

== Week 1, year 1: 5 weeks of spring left ================== 0 of 100 hands ==
Work parties
  Mon      The Brandts plow and sow. You could learn from the teamsters.
  Thu      The Holts hew the barn timbers. You could learn from the
           carpenters.
Urgent chores
  Mon-Sat  The Corrigans: a broken fence. You could lend your saw.
  Mon-Sat  The Dunmores: the lambing.
  Mon-Fri  The Fairleys: a leaking roof. They wish someone had a ladder.
Your farm
  field  Grub out the brush: you can do it at home.
  well   Dig the well shaft: a full crew would come any day.
  hay    Mow the meadow: only in summer.
  wheat  The field has to be finished first.
  barn   Cut pegs for the barn: you can do it at home.
  house  The well has to be finished first.

This is village number 1636. What will you do?
To dig the well shaft takes 1 mason and 4 hands, counting you.
            Mon  Tue  Wed  Thu  Fri  Sat
  Ashby     YES  YES  YES  YES  YES  yes
  Brandt    -    YES  YES  -    YES  YES
  Corrigan  -    yes  yes  -    yes  yes
  Dunmore   -    -    -    -    -    -
  Eklund    YES  yes  yes  -    yes  yes
  Fairley   -    -    -    -    -    YES
  Garner    yes  yes  yes  YES  yes  yes
  Holt      yes  yes  yes  -    yes  yes
  Short by  0    0    0    0    0    0
  (YES: would be in the crew, and be owed a favor. yes: willing, not needed.)
  Brandt    "That's our own day to plow and sow." (Mon)
  Brandt    "We're promised to the Holts that day, to hew the barn timbers."
            (Thu)
  Corrigan  "The pigs are out through the fence. We've told the Brandts that
            we're staying home." (Mon)
  Corrigan  "The pigs are out through the fence. We've told the Holts that
            we're staying home." (Thu)
  Dunmore   "The ewes are lambing."
  Eklund    "We're promised to the Holts that day, to hew the barn timbers."
            (Thu)
  Fairley   "The rain is coming in on the beds." (Mon, Tue, Wed, Thu, Fri)
  Holt      "That's our own day to hew the barn timbers." (Thu)

What will you do?

From the village diary, week 1
  Mon  The Brandts called a party to plow and sow. Turned up: Bruno, Berta
       (teamster) and Ben Brandt. The wheat is sown.
  Mon  You called a party to dig the well shaft. Turned up: you; Abel Ashby;
       Erik, Elsa (mason) and Emil Eklund. The shaft has struck water.
       - The Brandts said no: "That's our own day to plow and sow."
       - The Corrigans said no: "The pigs are out through the fence. We've
         told the Brandts that we're staying home."
       - The Dunmores said no: "The ewes are lambing."
       - The Fairleys said no: "The rain is coming in on the beds."
  Thu  The Holts called a party to hew the barn timbers, with the Brandts and
       the Eklunds. The timbers are squared and numbered.

== Week 2, year 1: 4 weeks of spring left ================== 4 of 100 hands ==
Work parties
  Mon      The Garners plow and sow. You could learn from the teamsters.
  Thu      The Brandts build the house walls. You could learn from the masons.
Urgent chores
  Mon-Sat  The Corrigans: a broken fence. You could lend your saw.
  Mon-Sat  The Dunmores: the lambing.
  Mon-Fri  The Fairleys: a leaking roof. They wish someone had a ladder.
Your farm
  field  Grub out the brush: you can do it at home.
  well   Line the well: a full crew would come Tue, Wed, Fri and Sat.
  hay    Mow the meadow: only in summer.
  wheat  The field has to be finished first.
  barn   Cut pegs for the barn: you can do it at home.
  house  The well has to be finished first.

What will you do?
Week 1, spring of year 1
  Mon  The Brandts called a party to plow and sow. Turned up: Bruno, Berta
       (teamster) and Ben Brandt. The wheat is sown.
       - The Corrigans said no: "The pigs are out through the fence."
  Mon  You called a party to dig the well shaft. Turned up: you; Abel Ashby;
       Erik, Elsa (mason) and Emil Eklund. The shaft has struck water.
       - The Brandts said no: "That's our own day to plow and sow."
       - The Corrigans said no: "The pigs are out through the fence. We've
         told the Brandts that we're staying home."
       - The Dunmores said no: "The ewes are lambing."
       - The Fairleys said no: "The rain is coming in on the beds."
  Thu  The Holts called a party to hew the barn timbers. Turned up: Berta
       Brandt (teamster); Erik (carpenter) and Elsa Eklund; Hugh, Hanna
       (carpenter) and Hob Holt. The timbers are squared and numbered.
       - The Corrigans said no: "The pigs are out through the fence."
       - The Dunmores said no: "The ewes are lambing."

What will you do?
