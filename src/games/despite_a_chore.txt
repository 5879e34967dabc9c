A HUNDRED HELPING HANDS

You've come to Nether Owing with a tent and twelve acres of thicket. Making a
farm of it will take a hundred helping hands, and nobody here works for money.
They remember who turned up, and who didn't. Your cousins, the Dunmores, will
give you a start. They say that a good neighbor could do it in two years.

Each of these takes the week:
  home [JOB or TOOL]           do a one-person stage, or make a tool
  lend TOOL NAME               lend the tool that a neighbor's chore needs
  call JOB [DAY] [NAME...]     call a work party, of everyone or those named
  help NAME                    join their party, or help with their chores
  rest                         let the week go by
These take no time:
  book JOB WEEK DAY [NAME...]  get a crew's word for a coming week
  cancel JOB                   call off that job's booked parties
  ask JOB                      find out who would come, and why not
  farm                         see your farm, and what each stage needs
  neighbors                    see their trades, their kin and their goodwill
  diary [WEEK, NAME or all]    read the village diary
  week                         see this week's news again
  quit                         leave the village

== Week 1, year 1: 5 weeks of spring left ================== 0 of 100 hands ==
Work parties
  Mon      The Garners put on new thatch. You could learn from the thatchers.
Urgent chores
  Tue-Fri  The Eklunds: the potatoes. They wish someone had a handcart.
Your farm
  field  Grub out the brush: you can do it at home.
  well   Dig the well shaft: a full crew would come any day.
  hay    Mow the meadow: only in summer.
  wheat  The field has to be finished first.
  barn   Cut pegs for the barn: you can do it at home.
  house  The well has to be finished first.

This is village number 14. What will you do?
You booked Thu of week 2 to dig the well shaft, with the Brandts and the
Dunmores.

What will you do?

From the village diary, week 1
  Mon  The Garners called a party to put on new thatch, with the Dunmores and
       the Holts. The roof is tight again.
  Thu  The Ashbys worked at home to limewash the house. The house is white,
       and there's smoke in the chimney.
       You kept to your own yard, and hoed and mended.

== Week 2, year 1: 4 weeks of spring left ================== 0 of 100 hands ==
Work parties
  Thu      The Garners plow and sow. You could learn from the teamsters.
  Fri      The Fairleys thatch the house. They're short of 1 thatcher. You
           could learn from the thatchers.
Urgent chores
  Mon-Sat  The Brandts: the lambing.
  Tue-Fri  The Eklunds: the potatoes. They wish someone had a handcart.
  Mon-Sat  The Holts: a fever.
Your farm
  field  Grub out the brush: you can do it at home.
  well   Dig the well shaft: booked for Thu of week 2.
  hay    Mow the meadow: only in summer.
  wheat  The field has to be finished first.
  barn   Cut pegs for the barn: you can do it at home.
  house  The well has to be finished first.
This week is booked. Type: call well, or cancel well

What will you do?

From the village diary, week 2
  Thu  The Garners called a party to plow and sow. Turned up: Greta, Gil and
       Gwen Garner (teamster). The wheat is sown.
  Thu  You called a party to dig the well shaft. Turned up: you; Bruno
       (mason), Berta and Ben Brandt; Dora Dunmore. The shaft has struck
       water.
  Fri  The Fairleys called a party to thatch the house, with the Corrigans and
       the Dunmores. Nothing got done, for want of 1 thatcher.

== Week 3, year 1: 3 weeks of spring left ================== 4 of 100 hands ==
Work parties
  Sat      The Fairleys thatch the house. They're short of 1 thatcher. You
           could learn from the thatchers.
Urgent chores
  Mon-Sat  The Brandts: the lambing.
  Tue-Fri  The Eklunds: the potatoes. They wish someone had a handcart.
  Mon-Sat  The Holts: a fever.
Your farm
  field  Grub out the brush: you can do it at home.
  well   Line the well: a full crew would come Mon.
  hay    Mow the meadow: only in summer.
  wheat  The field has to be finished first.
  barn   Cut pegs for the barn: you can do it at home.
  house  The well has to be finished first.

What will you do?
Week 2, spring of year 1
  Thu  The Garners called a party to plow and sow. Turned up: Greta, Gil and
       Gwen Garner (teamster). The wheat is sown.
       - The Brandts said no: "We're promised to the newcomer that day."
       - The Dunmores said no: "We're promised to the newcomer that day."
       - The Holts said no: "There's fever in the house."
  Thu  You called a party to dig the well shaft. Turned up: you; Bruno
       (mason), Berta and Ben Brandt; Dora Dunmore. The shaft has struck
       water.
  Fri  The Fairleys called a party to thatch the house. Turned up: Con
       Corrigan; Dora (thatcher), Davy and Dot Dunmore; Fergus, Flora and Finn
       Fairley. Nothing got done, for want of 1 thatcher.
       - The Brandts said no: "The ewes are lambing."
       - The Holts said no: "There's fever in the house."

What will you do?
