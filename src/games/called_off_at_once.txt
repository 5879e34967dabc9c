A HUNDRED HELPING HANDS

You've come to Nether Owing with a tent and twelve acres of thicket. Making a
farm of it will take a hundred helping hands, and nobody here works for money.
They remember who turned up, and who didn't. Your cousins, the Eklunds, will
give you a start. They say that a good neighbor could do it in two years.

Each of these takes the week:
  home [JOB or TOOL]           do a one-person stage, or make a tool
  lend TOOL NAME               lend the tool that a neighbor's chore needs
  call JOB [DAY] [NAME...]     call a work party, of everyone or those named
  help NAME                    join their party, or help with their chores
  rest                         let the week go by
These take no time:
  book JOB WEEK DAY [NAME...]  get a crew's word for a coming week
  cancel JOB                   call off that job's booked parties
  ask JOB                      find out who would come, and why not
  farm                         see your farm, and what each stage needs
  neighbors                    see their trades, their kin and their goodwill
  diary [WEEK, NAME or all]    read the village diary
  week                         see this week's news again
  quit                         leave the village

== Week 1, year 1: 5 weeks of spring left ================== 0 of 100 hands ==
Work parties
  Tue      The Holts build the house walls. You could learn from the masons.
  Fri      The Garners thatch the house. You could learn from the thatchers.
Urgent chores
  Mon-Sat  The Ashbys: a fever.
  Mon-Fri  The Eklunds: a fallen elm. You could lend your saw.
Your farm
  field  Grub out the brush: you can do it at home.
  well   Dig the well shaft: a full crew would come any day.
  hay    Mow the meadow: only in summer.
  wheat  The field has to be finished first.
  barn   Cut pegs for the barn: you can do it at home.
  house  The well has to be finished first.

This is village number 1. What will you do?
You booked Wed of week 2 to dig the well shaft, with the Brandts and the
Corrigans.

What will you do?
You booked Sat of week 4 to line the well, with the Eklunds and the Garners.

What will you do?
You called off Wed of week 2, the day to dig the well shaft.
You called off Sat of week 4, the day to line the well.

What will you do?
A household comes if it's free, and its goodwill is more than the urgency of
any chore that day. Each visit uses up 1.
  Ashby     Abel the carpenter, Ada the carpenter and Alfie. Kin to the
            Corrigans.
            Goodwill 1: fair +1. Laid up with a fever.
  Brandt    Bruno the mason, Berta the teamster and Ben. Kin to the Garners.
            Goodwill 1: proud +1.
  Corrigan  Con the mower, Clara and Cissy. Kin to the Ashbys.
            Goodwill 2: generous +2.
  Dunmore   Dora the thatcher, Davy the mower and Dot. Kin to the Fairleys.
            Goodwill 1: fair +1.
  Eklund    Erik the carpenter, Elsa the mason and Emil the mower. Kin to you
            and the Holts.
            Goodwill 3: proud +1, your cousins +2. Busy with a fallen elm
            (urgency 2).
  Fairley   Fergus the teamster, Flora and Finn. Kin to the Dunmores.
            Goodwill 2: generous +2.
  Garner    Greta the mason, Gil the mower and Gwen the teamster. Kin to the
            Brandts.
            Goodwill 1: fair +1.
  Holt      Hugh the thatcher, Hanna the carpenter and Hob. Kin to the
            Eklunds.
            Goodwill 1: proud +1.

What will you do?
Week 1, spring of year 1
       You booked Wed of week 2 to dig the well shaft, with the Brandts and
       the Corrigans.
       You booked Sat of week 4 to line the well, with the Eklunds and the
       Garners.
       You called off Wed of week 2, the day to dig the well shaft.
       You called off Sat of week 4, the day to line the well.

What will you do?
