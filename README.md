# A Hundred Helping Hands

This is a terminal game about getting things done in a village where nobody works for money. You arrive with a tent, and you want a field, a well, hay, wheat, a barn and a house. Most of that work takes a crew of neighbors with the right trades, all on the same day, and they remember who has helped them and who has stayed away.

The game ends when all six jobs are done. A year has four seasons of five weeks, and a week has six working days. There is no deadline, but two years is a good time.

## Building it
You need the Stet toolchain. From this folder, run:

    stet build
    tmp/main             # a random village
    tmp/main --seed 1    # the same village every time

A game isn't saved, but the same seed and the same commands always give the same game.

## A first two weeks
This is `tmp/main --seed 1`. You nurse the Ashbys through a fever, and they come to dig your well. The lines that you type are marked here with `>`, and `...` stands for lines that are left out.

```
...
== Week 1, year 1: 5 weeks of spring left ================== 0 of 100 hands ==
Work parties
  Tue      The Holts build the house walls. You could learn from the masons.
  Fri      The Garners thatch the house. You could learn from the thatchers.
Urgent chores
  Mon-Sat  The Ashbys: a fever.
  Mon-Fri  The Eklunds: a fallen elm. You could lend your saw.
Your farm
  field  Grub out the brush: you can do it at home.
  well   Dig the well shaft: a full crew would come any day.
...
This is village number 1. What will you do?
> help ashby

From the village diary, week 1
...
  Sat  You went over to the Ashbys to deal with a fever.
       The Ashbys count that as 2 favors, so they owe you 2.
...
What will you do?
> call well

From the village diary, week 2
  Mon  You called a party to dig the well shaft. Turned up: you; Abel Ashby;
       Bruno (mason), Berta and Ben Brandt. The shaft has struck water.
       - The Dunmores said no: "The pigs are out through the fence."
       - The Garners said no: "There's fever in the house."
...
```

## How to play
Each week begins with the board, which shows the neighbors' work parties, their urgent chores, and what could be done on your farm. You spend the week on one of these moves. Three letters are enough for any word.

| Move | What it does |
|-|-|
| `home`, `home barn` | Do a stage that one person can do. |
| `home ladder` | Make a ladder or a handcart. |
| `call well` | Call a work party on the best day, or hold the one that's booked for this week. If no day gives a full crew, you keep the week. |
| `call well wed brandt corrigan` | Name the day, to go ahead whatever happens, or name the households to ask. |
| `help holt` | Join their party, or else end their chore, or else do odd jobs. |
| `lend saw eklund` | End a chore with the tool that it needs. The tool is away for four weeks. |
| `rest` | Let the week go by. |

The other commands take no time.

| Command | What it does |
|-|-|
| `book hay 6 tue`, `book hay 6 tue holt garner` | Get a crew's word for the job's next unbooked stage, one to four weeks ahead. |
| `cancel hay` | Call off all of that job's bookings. |
| `ask well` | See who would come on each day, and why the others wouldn't. |
| `neighbors` | See each household's trades, kin and goodwill. |
| `farm` | See your farm, and the crew that each stage needs. |
| `diary`, `diary 7`, `diary holt`, `diary all` | Read last week, any week, your dealings with a household, or everything. |
| `week`, `?`, `quit` | See the board again, see the commands, or leave. |

**Help before you need help.** A household that's free comes when its goodwill is above zero, and above the urgency (1 to 3) of any chore that it has that day. Each visit uses up a favor. You earn one favor as a spare hand or for odd jobs, two for completing a crew or ending a chore, and three for a loan. A day at a neighbor's party is also a lesson in a trade, and two lessons teach it.

**Turn up for those you owe,** because they notice. The best day for a `call` allows for that. It's the day that leaves the fewest places empty, and among those the one that gives the least offense. Each host who would miss you counts 2 if proud and 1 otherwise, whatever they hold against you already. A tie goes to the day that takes the fewest households, and then to the earliest.

**Don't count on the sick.** A household with a fever stays home all week, whatever it owes, apart from a day that it promised you before it fell ill. Nursing it with `help` earns two favors and ends the fever on Saturday.

**Plan for your crops.** Clear the field early, since wheat is only sown in spring. Book the hay ahead, so that you don't mow without knowing who'll stack. Those who promise will come, but each promise takes 1 off their goodwill toward you until then. A booked week can go to nothing else unless you cancel. That lets the crew down, unless you made the booking in the same week.

## What's proved, and what's only tested
`stet prove --thorough` checks the proofs, which hold for every village and every game. `stet test --thorough --scripts` runs the tests, which try many games but not all.

The *roster*, below, is the game's own list of who is where on each day of the week. A household that pleads a chore goes on it too, as staying home.

### Proved
- **Nobody is in two places.** The roster never has anyone twice on one day. A party's whole crew goes on it, and a household that's on it says no to any other party that day.
- **Stages need a full crew, and come in order.** A day's work finishes a stage exactly when it's the next one and the roster has its whole crew there, each able to do their part. A crew is gathered only from its hosts and those who said yes, and you can't do a party's stage alone.
- **Refusals have real reasons.** Each household that's asked replies once, and any reason that it gives is true by what it knows. One that has already pleaded a chore says whom it told exactly when it's answering you and would otherwise have come.
- **Help is remembered.** Whoever works at another's party, helps or lends gains a favor there, and no line that you type makes anyone forget one. A favor adds at least 1 to the receiver's goodwill, and lowers nobody's goodwill toward the giver.
- **Only the right households count as absent.** They are exactly those who said no (or you, who are always asked), owe the host a favor, have no fever, and are at no work party on that day's roster.
- **You're never left without a move.** Resting and helping are never turned down in a week with no booking, and a booking can always be called off. A household that's free and well says yes if it owes you six favors, plus one for each day that it has promised you.
- **Looking is free.** A line that isn't understood, or that only looks around, changes nothing. Booking and calling off never take the week. Any other line either changes nothing or takes exactly one week.
- **Promises are kept.** In a booked week, all who promised are on the roster unless you call them off. Holding the party is the only move, and is never turned down. It has just the crew that was booked, and each of their households gains a favor.
- **Bookings end, and are free to try.** A booking is for one to four weeks ahead, and ends just when its week is over or its job is called off. One that's turned down changes nothing. Making one changes only the bookings and the diary, and so does calling off a job whose bookings were all made this week.
- **A fever means no, and brings no blame.** A household with a fever says no to every party that it's asked to for that week, and promises no week that the fever will last until. Nobody holds a new absence against it, even if you nurse it. A fever never outlasts the week that its household expected, and is never followed straight away by another.
- **The best day offends least.** If any day gives a full crew, so does the best day. By the game's own count of offense, no day with a full crew gives less.

### Only tested
The tests replay fixed games, including the one above. They also play generated games, and audit each week against separate books that are kept from the diary. These things rest on those tests alone:
- The farm can be finished after a bad start, even one that leaves you owing every household.
- A line makes the move that you meant, and a mistyped one isn't taken for a move.
- Every party and visit in the diary was on the roster. The diary, the board and the other screens tell the truth, and `ask` foretells what a call brings. A hint leads to the work, or to what stands in its way.
- What a household knows matches what happened, including whom it missed, who let it down, and which host it first pleaded to.
- Goodwill adds up as it should. Each deed earns the right number of favors, a promise costs nothing once its booking has ended, and a week of helping never leaves you worse liked than a week of rest.
- A full crew is found whenever the willing could make one. Its work is judged by the right farm, roster and trades, and waits for its season.
- The right bookings are turned down, the right chores count against them, and a booked party gets its stage built. This week's booking is free to call off even if the job has an older one.
- The count of offense matches who then misses you, and ties for the best day are broken as described above.
- Grudges fade, chores end, crops spoil and tools come back on time. Nursing ends a fever, and a fever cancels no debt.

Nothing checks the picture on the `farm` screen, apart from its size.

The game as a whole isn't proved never to stop on a bug. It checks its own assumptions as it runs, such as that every household has a farm and that no number overflows, and it stops if one fails.
