# A Hundred Helping Hands

A terminal game, in which you build up a farm in a village whose only currency is remembered help. Your field, well, hay, wheat, barn and house take a hundred neighbors' hands between them. The game ends when all six are done, and two years (40 weeks) is a good time.

    stet build
    tmp/main             # a random village
    tmp/main --seed 1    # the same village every time

## Playing
Each week shows the neighbors' work parties, their urgent chores, and what could be done on your farm. You type one line. Three letters are enough for any word.

| These take the week | |
|-|-|
| `home`, `home barn` | Do a stage that one person can do. |
| `home ladder` | Make a tool: a ladder or a handcart. |
| `call well` | Call a work party on the best day. If no day gives a full crew, you keep the week. |
| `call well wed brandt corrigan` | Name the day, to go ahead whatever happens, or the households to ask. |
| `help holt` | Join their party, or else end their chore, or else do odd jobs. |
| `lend saw eklund` | End a chore with the tool that it needs. |
| `rest` | Let the week go by. |

| These take no time | |
|-|-|
| `ask well` | See who would come on each day, and why the others wouldn't. |
| `neighbors` | See each household's trades, kin and goodwill. |
| `farm` | See your farm, and the crew that each stage needs. |
| `diary`, `diary 7`, `diary holt`, `diary all` | Read last week, any week, your dealings with a household, or everything. |
| `week`, `?`, `quit` | See the news again, see the commands, or leave. |

A household comes when its goodwill outweighs that day's chore, and each visit uses up a favor. So help before you need help, most of all those with rare trades. Turn up for those you owe, because they notice. Clear the field early, since wheat is only sown in spring.

## What's proved
- A week's roster never has anyone in two places on one day, and a household that's on it never says yes to another party that day.
- A day's work finishes a stage exactly when it's the next one and the roster has its whole crew there, each able to do their part. No farm has a later stage without the earlier ones, and you can't do a party's stage alone.
- Every refusal has a reason, which is true of that household: work that it's booked for that day, its chore on that day, favors that the host hasn't returned, or an absence that it holds against the host.
- Recording help adds just that many favors, changes nobody else's count, and adds at least as much to the receiver's goodwill. A household that's free and owes six favors always comes.
- Nobody is marked absent who owed the host nothing, or whom the roster has at a work party that day.
- A move that the village turns down changes nothing.

## What's only tested
- That the weekly game feeds those rules the right facts, and that the diary matches what happened. Generated games are audited week by week, against books kept from the diary alone.
- That a full crew is found whenever the willing could make one.
- That the farm can be finished after a bad start.
- That looking around and mistyping cost nothing.
- When memories fade, crops spoil and tools come back, and all the wording.
