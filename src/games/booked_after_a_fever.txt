A HUNDRED HELPING HANDS

You've come to Nether Owing with a tent and twelve acres of thicket. Making a
farm of it will take a hundred helping hands, and nobody here works for money.
They remember who turned up, and who didn't. Your cousins, the Fairleys, will
give you a start. They say that a good neighbor could do it in two years.

Each of these takes the week:
  home [JOB or TOOL]           do a one-person stage, or make a tool
  lend TOOL NAME               lend the tool that a neighbor's chore needs
  call JOB [DAY] [NAME...]     call a work party, of everyone or those named
  help NAME                    join their party, or help with their chores
  rest                         let the week go by
These take no time:
  book JOB WEEK DAY [NAME...]  get a crew's word for a coming week
  cancel JOB                   call off that job's booked parties
  ask JOB                      find out who would come, and why not
  farm                         see your farm, and what each stage needs
  neighbors                    see their trades, their kin and their goodwill
  diary [WEEK, NAME or all]    read the village diary
  week                         see this week's news again
  quit                         leave the village

== Week 1, year 1: 5 weeks of spring left ================== 0 of 100 hands ==
Work parties
  Wed      The Garners plow and sow. You could learn from the teamsters.
  Thu      The Brandts thatch the house. You could learn from the thatchers.
Urgent chores
  Mon-Sat  The Fairleys: the lambing.
Your farm
  field  Grub out the brush: you can do it at home.
  well   Dig the well shaft: a full crew would come any day.
  hay    Mow the meadow: only in summer.
  wheat  The field has to be finished first.
  barn   Cut pegs for the barn: you can do it at home.
  house  The well has to be finished first.

This is village number 122. What will you do?

From the village diary, week 1
  Wed  The Garners called a party to plow and sow. Turned up: Greta, Gil and
       Gwen Garner (teamster). The wheat is sown.
  Thu  The Brandts called a party to thatch the house, with the Dunmores and
       the Holts. The house has its roof.
  Sat  You went over to the Fairleys to deal with the lambing.
       The Fairleys count that as 2 favors, so they owe you 2.

== Week 2, year 1: 4 weeks of spring left ================== 0 of 100 hands ==
Work parties
  Thu      The Eklunds plow and sow. You could learn from the teamsters.
  Sat      The Ashbys plow and sow. You could learn from the teamsters.
Urgent chores
  Tue-Sat  The Brandts: a flooded ditch. You could lend your spade.
  Mon-Sat  The Fairleys: a fever.
  Tue-Sat  The Holts: a leaking roof. They wish someone had a ladder.
Your farm
  field  Grub out the brush: you can do it at home.
  well   Dig the well shaft: a full crew would come Mon, Tue, Wed, Fri and
         Sat.
  hay    Mow the meadow: only in summer.
  wheat  The field has to be finished first.
  barn   Cut pegs for the barn: you can do it at home.
  house  The well has to be finished first.

What will you do?
You'd be short of 1 hand, so nothing is booked.
  - The Fairleys said no: "There's fever in the house."

What will you do?
You booked Mon of week 6 to dig the well shaft, with the Brandts and the
Fairleys.

What will you do?
