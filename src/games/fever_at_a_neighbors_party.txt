A HUNDRED HELPING HANDS

You've come to Nether Owing with a tent and twelve acres of thicket. Making a
farm of it will take a hundred helping hands, and nobody here works for money.
They remember who turned up, and who didn't. Your cousins, the Ashbys, will
give you a start. They say that a good neighbor could do it in two years.

Each of these takes the week:
  home [JOB or TOOL]           do a one-person stage, or make a tool
  lend TOOL NAME               lend the tool that a neighbor's chore needs
  call JOB [DAY] [NAME...]     call a work party, of everyone or those named
  help NAME                    join their party, or help with their chores
  rest                         let the week go by
These take no time:
  book JOB WEEK DAY [NAME...]  get a crew's word for a coming week
  cancel JOB                   call off that job's booked parties
  ask JOB                      find out who would come, and why not
  farm                         see your farm, and what each stage needs
  neighbors                    see their trades, their kin and their goodwill
  diary [WEEK, NAME or all]    read the village diary
  week                         see this week's news again
  quit                         leave the village

== Week 1, year 1: 5 weeks of spring left ================== 0 of 100 hands ==
Work parties
  Mon      The Garners plow and sow. You could learn from the teamsters.
  Thu      The Fairleys build the house walls. They're short of 1 carpenter.
           You could learn from the masons.
Urgent chores
  Mon-Sat  The Ashbys: a broken fence. You could lend your saw.
  Mon-Fri  The Eklunds: a flooded ditch. You could lend your spade.
  Tue-Sat  The Holts: a fallen elm. You could lend your saw.
Your farm
  field  Grub out the brush: you can do it at home.
  well   Dig the well shaft: a full crew would come Mon, Tue, Wed, Fri and
         Sat.
  hay    Mow the meadow: only in summer.
  wheat  The field has to be finished first.
  barn   Cut pegs for the barn: you can do it at home.
  house  The well has to be finished first.

This is village number 323. What will you do?

From the village diary, week 1
  Mon  The Garners called a party to plow and sow. Turned up: Greta, Gil and
       Gwen Garner (teamster). The wheat is sown.
  Thu  The Fairleys called a party to build the house walls, with the Brandts
       and the Garners. Nothing got done, for want of 1 carpenter.
       You kept to your own yard, and hoed and mended.

== Week 2, year 1: 4 weeks of spring left ================== 0 of 100 hands ==
Work parties
  Mon      The Fairleys build the house walls. You could learn from the
           masons.
  Wed      The Garners lay the barn footings. You could learn from the masons.
Urgent chores
  Mon-Sat  The Ashbys: a broken fence. You could lend your saw.
  Mon-Fri  The Eklunds: a flooded ditch. You could lend your spade.
  Tue-Sat  The Holts: a fallen elm. You could lend your saw.
Your farm
  field  Grub out the brush: you can do it at home.
  well   Dig the well shaft: a full crew would come Tue, Thu, Fri and Sat.
  hay    Mow the meadow: only in summer.
  wheat  The field has to be finished first.
  barn   Cut pegs for the barn: you can do it at home.
  house  The well has to be finished first.

What will you do?

From the village diary, week 2
  Mon  The Fairleys called a party to build the house walls, with the Brandts,
       the Garners and the Holts. The walls and the chimney stand.
  Wed  The Garners called a party to lay the barn footings, with the Brandts
       and the Corrigans. The footings are laid true.
       You kept to your own yard, and hoed and mended.

== Week 3, year 1: 3 weeks of spring left ================== 0 of 100 hands ==
Work parties
  Thu      The Fairleys set the rafters. You could learn from the carpenters.
  Sat      The Eklunds build the house walls. You could learn from the masons.
Urgent chores
  Mon-Sat  The Corrigans: a fever.
  Tue-Fri  The Dunmores: the potatoes. They wish someone had a handcart.
  Tue-Sat  The Holts: a fallen elm. You could lend your saw.
Your farm
  field  Grub out the brush: you can do it at home.
  well   Dig the well shaft: a full crew would come any day.
  hay    Mow the meadow: only in summer.
  wheat  The field has to be finished first.
  barn   Cut pegs for the barn: you can do it at home.
  house  The well has to be finished first.

What will you do?

From the village diary, week 3
  Thu  The Fairleys called a party to set the rafters, with the Ashbys, the
       Dunmores and the Eklunds. The rafters are pegged home.
  Sat  The Eklunds called a party to build the house walls, with the Ashbys,
       the Fairleys and the Garners. The walls and the chimney stand.
       You kept to your own yard, and hoed and mended.

== Week 4, year 1: 2 weeks of spring left ================== 0 of 100 hands ==
Work parties
  Thu      The Ashbys lay the barn footings. You could learn from the masons.
  Fri      The Holts hew the barn timbers. You could learn from the
           carpenters.
Urgent chores
  Mon-Sat  The Corrigans: a fever.
  Tue-Fri  The Dunmores: the potatoes. They wish someone had a handcart.
  Tue-Sat  The Eklunds: a leaking roof. They wish someone had a ladder.
Your farm
  field  Grub out the brush: you can do it at home.
  well   Dig the well shaft: a full crew would come Mon, Tue, Wed, Fri and
         Sat.
  hay    Mow the meadow: only in summer.
  wheat  The field has to be finished first.
  barn   Cut pegs for the barn: you can do it at home.
  house  The well has to be finished first.

What will you do?
Week 3, spring of year 1
  Thu  The Fairleys called a party to set the rafters. Turned up: Abel
       (carpenter), Ada (carpenter) and Alfie Ashby; Dora Dunmore; Erik
       (carpenter), Elsa and Emil Eklund; Fergus, Flora and Finn Fairley. The
       rafters are pegged home.
       - The Brandts said no: "We came in week 2 to build the house walls.
         You've yet to do a thing for us."
       - The Corrigans said no: "There's fever in the house."
       - The Garners said no: "We came in week 2 to build the house walls.
         You've yet to do a thing for us."
       - The Holts said no: "An elm is down across our gate."
  Sat  The Eklunds called a party to build the house walls. Turned up: Abel
       Ashby; Erik (carpenter), Elsa (mason) and Emil Eklund; Fergus, Flora
       and Finn Fairley; Greta (mason), Gil and Gwen Garner (teamster). The
       walls and the chimney stand.
       - The Corrigans said no: "There's fever in the house."
       - The Holts said no: "An elm is down across our gate."
       You kept to your own yard, and hoed and mended.

What will you do?
