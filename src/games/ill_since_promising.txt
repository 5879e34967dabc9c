A HUNDRED HELPING HANDS

You've come to Nether Owing with a tent and twelve acres of thicket. Making a
farm of it will take a hundred helping hands, and nobody here works for money.
They remember who turned up, and who didn't. Your cousins, the Garners, will
give you a start. They say that a good neighbor could do it in two years.

Each of these takes the week:
  home [JOB or TOOL]           do a one-person stage, or make a tool
  lend TOOL NAME               lend the tool that a neighbor's chore needs
  call JOB [DAY] [NAME...]     call a work party, of everyone or those named
  help NAME                    join their party, or help with their chores
  rest                         let the week go by
These take no time:
  book JOB WEEK DAY [NAME...]  get a crew's word for a coming week
  cancel JOB                   call off that job's booked parties
  ask JOB                      find out who would come, and why not
  farm                         see your farm, and what each stage needs
  neighbors                    see their trades, their kin and their goodwill
  diary [WEEK, NAME or all]    read the village diary
  week                         see this week's news again
  quit                         leave the village

== Week 1, year 1: 5 weeks of spring left ================== 0 of 100 hands ==
Work parties
  Mon      The Corrigans plow and sow. You could learn from the teamsters.
  Wed      The Holts put on new thatch. You could learn from the thatchers.
Urgent chores
  Mon-Sat  The Garners: the lambing.
Your farm
  field  Grub out the brush: you can do it at home.
  well   Dig the well shaft: a full crew would come any day.
  hay    Mow the meadow: only in summer.
  wheat  The field has to be finished first.
  barn   Cut pegs for the barn: you can do it at home.
  house  The well has to be finished first.

This is village number 177. What will you do?
You booked Thu of week 2 to dig the well shaft, with the Brandts and the
Corrigans.

What will you do?

From the village diary, week 1
  Mon  The Corrigans called a party to plow and sow, with the Fairleys. The
       wheat is sown.
  Wed  The Holts called a party to put on new thatch, with the Brandts and the
       Dunmores. The roof is tight again.
       You kept to your own yard, and hoed and mended.

== Week 2, year 1: 4 weeks of spring left ================== 0 of 100 hands ==
Work parties
  Thu      The Eklunds set the rafters. You could learn from the carpenters.
  Fri      The Dunmores dig the well shaft. You could learn from the masons.
Urgent chores
  Mon-Sat  The Brandts: a fever.
  Mon-Sat  The Fairleys: a broken fence. You could lend your saw.
  Mon-Sat  The Garners: the lambing.
Your farm
  field  Grub out the brush: you can do it at home.
  well   Dig the well shaft: booked for Thu of week 2.
  hay    Mow the meadow: only in summer.
  wheat  The field has to be finished first.
  barn   Cut pegs for the barn: you can do it at home.
  house  The well has to be finished first.
This week is booked. Type: call well, or cancel well

What will you do?
A household comes if it's free, and its goodwill is more than the urgency of
any chore that day. Each visit uses up 1.
  Ashby     Abel the carpenter, Ada the carpenter and Alfie. Kin to the
            Fairleys.
            Goodwill 1: fair +1.
  Brandt    Bruno the mason, Berta the teamster and Ben. Kin to the Holts.
            Goodwill 0: proud +1, promised to come -1. Laid up with a fever.
  Corrigan  Con the mower, Clara and Cissy. Kin to the Eklunds.
            Goodwill 1: generous +2, promised to come -1.
  Dunmore   Dora the thatcher, Davy the mower and Dot. Kin to the Garners.
            Goodwill 1: fair +1.
  Eklund    Erik the carpenter, Elsa the mason and Emil the mower. Kin to the
            Corrigans.
            Goodwill 1: proud +1.
  Fairley   Fergus the teamster, Flora and Finn. Kin to the Ashbys.
            Goodwill 2: generous +2. Busy with a broken fence (urgency 3).
  Garner    Greta the mason, Gil the mower and Gwen the teamster. Kin to you
            and the Dunmores.
            Goodwill 3: fair +1, your cousins +2. Busy with the lambing
            (urgency 3).
  Holt      Hugh the thatcher, Hanna the carpenter and Hob. Kin to the
            Brandts.
            Goodwill 1: proud +1.

What will you do?

From the village diary, week 2
  Thu  The Eklunds called a party to set the rafters, with the Ashbys, the
       Dunmores and the Holts. The rafters are pegged home.
  Thu  You called a party to dig the well shaft. Turned up: you; Bruno
       (mason), Berta and Ben Brandt; Con Corrigan. The shaft has struck
       water.
  Fri  The Dunmores called a party to dig the well shaft, with the Eklunds.
       The shaft has struck water.

== Week 3, year 1: 3 weeks of spring left ================== 4 of 100 hands ==
Work parties
  Thu      The Dunmores plow and sow. You could learn from the teamsters.
Urgent chores
  Mon-Sat  The Brandts: a fever.
  Mon-Sat  The Fairleys: a broken fence. You could lend your saw.
  Mon-Sat  The Garners: the lambing.
Your farm
  field  Grub out the brush: you can do it at home.
  well   Line the well: short of 1 mason and 1 teamster.
  hay    Mow the meadow: only in summer.
  wheat  The field has to be finished first.
  barn   Cut pegs for the barn: you can do it at home.
  house  The well has to be finished first.

What will you do?
