A HUNDRED HELPING HANDS

You've come to Nether Owing with a tent and twelve acres of thicket. Making a
farm of it will take a hundred helping hands, and nobody here works for money.
They remember who turned up, and who didn't. Your cousins, the Ashbys, will
give you a start. They say that a good neighbor could do it in two years.

Each of these takes the week:
  home [JOB or TOOL]           do a one-person stage, or make a tool
  lend TOOL NAME               lend the tool that a neighbor's chore needs
  call JOB [DAY] [NAME...]     call a work party, of everyone or those named
  help NAME                    join their party, or help with their chores
  rest                         let the week go by
These take no time:
  book JOB WEEK DAY [NAME...]  get a crew's word for a coming week
  cancel JOB                   call off that job's booked parties
  ask JOB                      find out who would come, and why not
  farm                         see your farm, and what each stage needs
  neighbors                    see their trades, their kin and their goodwill
  diary [WEEK, NAME or all]    read the village diary
  week                         see this week's news again
  quit                         leave the village

== Week 1, year 1: 5 weeks of spring left ================== 0 of 100 hands ==
Work parties
  Mon      The Ashbys plow and sow. You could learn from the teamsters.
  Tue      The Corrigans set the rafters. You could learn from the carpenters.
Urgent chores
  Mon-Fri  The Brandts: a flooded ditch. You could lend your spade.
  Mon-Sat  The Fairleys: a fever.
Your farm
  field  Grub out the brush: you can do it at home.
  well   Dig the well shaft: a full crew would come any day.
  hay    Mow the meadow: only in summer.
  wheat  The field has to be finished first.
  barn   Cut pegs for the barn: you can do it at home.
  house  The well has to be finished first.

This is village number 102. What will you do?

From the village diary, week 1
  Mon  The Ashbys called a party to plow and sow, with the Garners. The wheat
       is sown.
  Mon  You worked at home to grub out the brush. The brush is grubbed out.
  Tue  The Corrigans called a party to set the rafters, with the Ashbys, the
       Dunmores and the Eklunds. The rafters are pegged home.

== Week 2, year 1: 4 weeks of spring left ================== 0 of 100 hands ==
Work parties
  Thu      The Corrigans thatch the house. You could learn from the thatchers.
  Fri      The Dunmores thatch the house. You could learn from the thatchers.
Urgent chores
  Mon-Fri  The Brandts: a flooded ditch. You could lend your spade.
  Mon-Sat  The Fairleys: a fever.
  Mon-Sat  The Garners: the lambing.
Your farm
  field  Fell the trees: a full crew would come any day.
  well   Dig the well shaft: a full crew would come any day.
  hay    Mow the meadow: only in summer.
  wheat  The field has to be finished first.
  barn   Cut pegs for the barn: you can do it at home.
  house  The well has to be finished first.

What will you do?
You booked Sat of week 3 to dig the well shaft, with the Brandts and the
Fairleys.

What will you do?

From the village diary, week 2
  Mon  You worked at home to cut pegs for the barn. Four hundred oak pegs are
       cut.
  Thu  The Corrigans called a party to thatch the house, with the Dunmores and
       the Holts. The house has its roof.
  Fri  The Dunmores called a party to thatch the house, with the Corrigans and
       the Holts. The house has its roof.

== Week 3, year 1: 3 weeks of spring left ================== 0 of 100 hands ==
Urgent chores
  Mon-Sat  The Ashbys: a broken fence. You could lend your saw.
  Mon-Sat  The Garners: the lambing.
Your farm
  field  Fell the trees: a full crew would come any day.
  well   Dig the well shaft: booked for Sat of week 3.
  hay    Mow the meadow: only in summer.
  wheat  The field has to be finished first.
  barn   Hew the barn timbers: a full crew would come Mon, Tue, Wed, Thu and
         Fri.
  house  The well has to be finished first.
This week is booked. Type: call well, or cancel well

What will you do?
