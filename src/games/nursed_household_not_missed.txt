A HUNDRED HELPING HANDS

You've come to Nether Owing with a tent and twelve acres of thicket. Making a
farm of it will take a hundred helping hands, and nobody here works for money.
They remember who turned up, and who didn't. Your cousins, the Eklunds, will
give you a start. They say that a good neighbor could do it in two years.

Each of these takes the week:
  home [JOB or TOOL]           do a one-person stage, or make a tool
  lend TOOL NAME               lend the tool that a neighbor's chore needs
  call JOB [DAY] [NAME...]     call a work party, of everyone or those named
  help NAME                    join their party, or help with their chores
  rest                         let the week go by
These take no time:
  book JOB WEEK DAY [NAME...]  get a crew's word for a coming week
  cancel JOB                   call off that job's booked parties
  ask JOB                      find out who would come, and why not
  farm                         see your farm, and what each stage needs
  neighbors                    see their trades, their kin and their goodwill
  diary [WEEK, NAME or all]    read the village diary
  week                         see this week's news again
  quit                         leave the village

== Week 1, year 1: 5 weeks of spring left ================== 0 of 100 hands ==
Work parties
  Fri      The Brandts plow and sow. You could learn from the teamsters.
  Sat      The Eklunds build the house walls. You could learn from the masons.
Urgent chores
  Wed-Sat  The Dunmores: the potatoes. They wish someone had a handcart.
Your farm
  field  Grub out the brush: you can do it at home.
  well   Dig the well shaft: a full crew would come any day.
  hay    Mow the meadow: only in summer.
  wheat  The field has to be finished first.
  barn   Cut pegs for the barn: you can do it at home.
  house  The well has to be finished first.

This is village number 58. What will you do?

From the village diary, week 1
  Mon  You called a party to dig the well shaft. Turned up: you; Con Corrigan;
       Erik, Elsa (mason) and Emil Eklund. The shaft has struck water.
  Fri  The Brandts called a party to plow and sow. Turned up: Bruno, Berta
       (teamster) and Ben Brandt. The wheat is sown.
  Sat  The Eklunds called a party to build the house walls, with the
       Corrigans, the Fairleys and the Garners. The walls and the chimney
       stand.

== Week 2, year 1: 4 weeks of spring left ================== 4 of 100 hands ==
Work parties
  Wed      The Corrigans plow and sow. You owe them, and they'll look for you.
           You could learn from the teamsters.
  Sat      The Brandts lay the barn footings. You could learn from the masons.
Urgent chores
  Tue-Sat  The Ashbys: a fallen elm. You could lend your saw.
  Wed-Sat  The Dunmores: the potatoes. They wish someone had a handcart.
  Mon-Sat  The Eklunds: a fever.
Your farm
  field  Grub out the brush: you can do it at home.
  well   Line the well: a full crew would come Mon, Tue, Thu and Fri.
  hay    Mow the meadow: only in summer.
  wheat  The field has to be finished first.
  barn   Cut pegs for the barn: you can do it at home.
  house  The well has to be finished first.

What will you do?

From the village diary, week 2
  Wed  The Corrigans called a party to plow and sow, with the Brandts. The
       wheat is sown.
  Wed  The Corrigans noticed that you stayed away, with a favor still owing.
  Sat  You went over to the Eklunds to deal with a fever.
       The Eklunds count that as 2 favors, so they owe you 1.
  Sat  The Brandts called a party to lay the barn footings, with the Corrigans
       and the Garners. The footings are laid true.

== Week 3, year 1: 3 weeks of spring left ================== 4 of 100 hands ==
Work parties
  Tue      The Holts lay the barn footings. You could learn from the masons.
  Sat      The Brandts raise the barn. They're short of 1 carpenter. You could
           learn from the carpenters.
Urgent chores
  Tue-Sat  The Ashbys: a fallen elm. You could lend your saw.
  Wed-Sat  The Dunmores: the potatoes. They wish someone had a handcart.
Your farm
  field  Grub out the brush: you can do it at home.
  well   Line the well: a full crew would come Mon, Wed, Thu and Fri.
  hay    Mow the meadow: only in summer.
  wheat  The field has to be finished first.
  barn   Cut pegs for the barn: you can do it at home.
  house  The well has to be finished first.

What will you do?
To line the well takes 2 masons, 1 teamster and 2 hands, counting you.
            Mon  Tue  Wed  Thu  Fri  Sat
  Ashby     yes  -    -    -    -    -
  Brandt    yes  -    yes  yes  yes  -
  Corrigan  -    -    -    -    -    -
  Dunmore   yes  yes  -    -    -    -
  Eklund    YES  -    YES  YES  YES  -
  Fairley   yes  yes  yes  yes  yes  -
  Garner    YES  YES  YES  YES  YES  YES
  Holt      yes  -    yes  yes  yes  -
  Short by  0    1    0    0    0    1
  (YES: would be in the crew, and be owed a favor. yes: willing, not needed.)
  Ashby     "An elm is down across our gate." (Tue, Wed, Thu, Fri, Sat)
  Brandt    "We're promised to the Holts that day, to lay the barn footings."
            (Tue)
  Brandt    "That's our own day to raise the barn." (Sat)
  Corrigan  "Where were you in week 2, when we had to plow and sow?" (Mon,
            Tue, Wed, Thu, Fri)
  Corrigan  "We're promised to the Brandts that day, to raise the barn." (Sat)
  Dunmore   "The potatoes have to go in." (Wed, Thu, Fri, Sat)
  Eklund    "We're promised to the Holts that day, to lay the barn footings."
            (Tue)
  Eklund    "We're promised to the Brandts that day, to raise the barn." (Sat)
  Fairley   "We're promised to the Brandts that day, to raise the barn." (Sat)
  Holt      "That's our own day to lay the barn footings." (Tue)
  Holt      "We're promised to the Brandts that day, to raise the barn." (Sat)

What will you do?
