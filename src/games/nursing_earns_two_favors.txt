A HUNDRED HELPING HANDS

You've come to Nether Owing with a tent and twelve acres of thicket. Making a
farm of it will take a hundred helping hands, and nobody here works for money.
They remember who turned up, and who didn't. Your cousins, the Dunmores, will
give you a start. They say that a good neighbor could do it in two years.

Each of these takes the week:
  home [JOB or TOOL]           do a one-person stage, or make a tool
  lend TOOL NAME               lend the tool that a neighbor's chore needs
  call JOB [DAY] [NAME...]     call a work party, of everyone or those named
  help NAME                    join their party, or help with their chores
  rest                         let the week go by
These take no time:
  book JOB WEEK DAY [NAME...]  get a crew's word for a coming week
  cancel JOB                   call off that job's booked parties
  ask JOB                      find out who would come, and why not
  farm                         see your farm, and what each stage needs
  neighbors                    see their trades, their kin and their goodwill
  diary [WEEK, NAME or all]    read the village diary
  week                         see this week's news again
  quit                         leave the village

== Week 1, year 1: 5 weeks of spring left ================== 0 of 100 hands ==
Work parties
  Tue      The Fairleys haul stone for a wall. You could learn from the
           teamsters.
  Wed      The Brandts line the well. You could learn from the masons.
Urgent chores
  Tue-Sat  The Ashbys: a leaking roof. They wish someone had a ladder.
  Wed-Sat  The Eklunds: the potatoes. They wish someone had a handcart.
  Mon-Sat  The Holts: a fever.
Your farm
  field  Grub out the brush: you can do it at home.
  well   Dig the well shaft: a full crew would come Mon, Tue, Thu, Fri and
         Sat.
  hay    Mow the meadow: only in summer.
  wheat  The field has to be finished first.
  barn   Cut pegs for the barn: you can do it at home.
  house  The well has to be finished first.

This is village number 44. What will you do?

From the village diary, week 1
  Mon  You called a party to dig the well shaft. Turned up: you; Bruno
       (mason), Berta and Ben Brandt; Dora Dunmore. The shaft has struck
       water.
       - The Holts said no: "There's fever in the house."
  Tue  The Fairleys called a party to haul stone for a wall, with the Brandts
       and the Corrigans. The stone is hauled.
  Wed  The Brandts called a party to line the well, with the Garners. The well
       is lined with stone.

== Week 2, year 1: 4 weeks of spring left ================== 4 of 100 hands ==
Work parties
  Mon      The Dunmores plow and sow. You owe them, and they'll look for you.
           You could learn from the teamsters.
  Tue      The Fairleys put on new thatch. They're short of 1 thatcher. You
           could learn from the thatchers.
Urgent chores
  Tue-Sat  The Ashbys: a leaking roof. They wish someone had a ladder.
  Wed-Sat  The Eklunds: the potatoes. They wish someone had a handcart.
  Mon-Sat  The Holts: a fever.
Your farm
  field  Grub out the brush: you can do it at home.
  well   Line the well: a full crew would come Mon and Tue.
  hay    Mow the meadow: only in summer.
  wheat  The field has to be finished first.
  barn   Cut pegs for the barn: you can do it at home.
  house  The well has to be finished first.

What will you do?

From the village diary, week 2
  Mon  The Dunmores called a party to plow and sow, with the Fairleys. The
       wheat is sown.
  Mon  The Dunmores noticed that you stayed away, with a favor still owing.
  Tue  The Fairleys called a party to put on new thatch, with the Dunmores.
       Nothing got done, for want of 1 thatcher.
  Sat  You went over to the Holts to deal with a fever.
       The Holts count that as 2 favors, so they owe you 2.

== Week 3, year 1: 3 weeks of spring left ================== 4 of 100 hands ==
Work parties
  Tue      The Eklunds line the well. You could learn from the masons.
  Sat      The Garners raise the barn. They're short of 1 carpenter. You could
           learn from the carpenters.
Urgent chores
  Tue-Sat  The Ashbys: a leaking roof. They wish someone had a ladder.
  Mon-Sat  The Dunmores: the lambing.
  Mon-Sat  The Fairleys: a fever.
Your farm
  field  Grub out the brush: you can do it at home.
  well   Line the well: a full crew would come Mon, Wed, Thu and Fri.
  hay    Mow the meadow: only in summer.
  wheat  The field has to be finished first.
  barn   Cut pegs for the barn: you can do it at home.
  house  The well has to be finished first.

What will you do?
