# A Hundred Helping Hands

A terminal game, in which you build up a farm in a village whose only currency is remembered help. Your field, well, hay, wheat, barn and house take a hundred neighbors' hands between them. The game ends when all six are done, and two years (40 weeks) is a good time.

    stet build
    tmp/main             # a random village
    tmp/main --seed 1    # the same village every time

## Playing
Each week shows the neighbors' work parties, their urgent chores, and what could be done on your farm. You type one line. Three letters are enough for any word.

| These take the week | |
|-|-|
| `home`, `home barn` | Do a stage that one person can do. |
| `home ladder` | Make a tool: a ladder or a handcart. |
| `call well` | Call a work party on the best day. If no day gives a full crew, you keep the week. In the week that it's booked for, this holds the booked party. |
| `call well wed brandt corrigan` | Name the day, to go ahead whatever happens, or the households to ask. |
| `help holt` | Join their party, or else end their chore, or else do odd jobs. |
| `lend saw eklund` | End a chore with the tool that it needs. |
| `rest` | Let the week go by. |

| These take no time | |
|-|-|
| `book hay 6 tue`, `book hay 6 tue holt garner` | Get a crew's word for the job's next unbooked stage, one to four weeks ahead. |
| `cancel hay` | Call off all of that job's bookings. |
| `ask well` | See who would come on each day, and why the others wouldn't. |
| `neighbors` | See each household's trades, kin and goodwill. |
| `farm` | See your farm, and the crew that each stage needs. |
| `diary`, `diary 7`, `diary holt`, `diary all` | Read last week, any week, your dealings with a household, or everything. |
| `week`, `?`, `quit` | See the news again, see the commands, or leave. |

A household comes when its goodwill outweighs that day's chore, and each visit uses up a favor. So help before you need help, most of all those with rare trades. Turn up for those you owe, because they notice. Clear the field early, since wheat is only sown in spring.

A household with a fever stays home all week, whatever it owes, and nobody blames it for that. Only a day that it promised you before it fell ill is still kept. Nurse it with `help` to earn two favors and end the fever on Saturday.

Book a crop ahead, so that you don't mow without knowing who'll stack. Those who promise will come whatever happens, but each promise takes 1 off their goodwill until then. A booked week can go to nothing else unless you cancel, and that lets the crew down, unless you booked in the same week.

## What's proved
The numbers are those of the rules in NOTES.md.

| Rule | Proved | Where the proof stops |
|-|-|-|
| 1 | A week's roster never has anyone in two places on one day, and no week ever tries to put someone on it twice. A party's whole crew goes on the roster, and a household that's on it never says yes to another party that day. | That every party and visit in the diary was on the roster is only tested. |
| 2 | A day's work finishes a stage exactly when it's the next one and the roster has its whole crew there, each able to do their part. No farm has a later stage without the earlier ones, and you can't do a party's stage alone. A crew is gathered only from its hosts and those who said yes. | That each day's work is given the right farm, roster and learned trades is only tested. So is that a stage waits for its season. |
| 3 | Each household that's asked to a party replies once. Every refusal has a reason, which is true of that household: work that it has that day, its chore on that day, favors that the host hasn't returned, an absence or a letting down that it holds against the host, or the earliest week that it has promised you. | "True" means by the household's memory, chores and promises when it's asked. That those match what happened is only tested. |
| 4 | No line that you type lowers anyone's count of favors. After each week, every household that worked at another's party has gained a favor there, and so have you wherever you helped or lent. Recording help adds just that many favors, adds at least as much to the receiver's goodwill, and lowers nobody's goodwill toward the giver. | How many favors a deed earns is only tested. So is that a whole week of helping never leaves you worse liked than a week of rest. |
| 5 | A party's absentees are exactly those who said no (or you, who are always asked), owed the host a favor, have no fever, and are at no work party on that day's roster. | Nothing about the diary's entries or its words is proved. |
| 6 | A household that's free, has no fever and owes six favors, and one more for each day that it has promised you, always says yes. Resting and helping are never turned down in a week with no booking, and a booking can always be called off. | That a crew is then made of the willing, and that the farm can be finished, are only tested. |
| 7 | A line that isn't understood, or that only looks around, changes nothing. Booking and calling off never take the week. Any other line changes nothing, unless it takes exactly one week and the reply starts with the diary's heading. | Which command a line stands for is only tested. |
| 8 | In a booked week, all who promised are on the roster unless you call them off, and the neighbors' parties give their households no other work that day. Holding the party is the only move that week, and is never turned down. It has just the crew that was booked, and each of their households gains a favor. | That the stage then gets built is only tested: that the crew is full, and that the stage is next and in season. So is which bookings are turned down, apart from those that aren't one to four weeks ahead. |
| 9 | No booking is left once its week is over or its job is called off, and neither ends any other booking. | That goodwill counts just the promises in the bookings that are left is only tested. So is who is let down, and what that costs. |
| 10 | A booking that's turned down changes nothing. Making one changes only the bookings and the diary, and so does calling off a job whose bookings were all made this week. | If the job also has an older booking, it's only tested that the newer ones cost nothing. |
| 11 | A household with a fever is never among a party's absentees. If it began the week with one, nobody holds a new absence against it afterward, whatever you did that week, even nursing it. | That the diary blames it for nothing is only tested. So is that its debts stand, and that an earlier absence fades as usual. |
| 12 | A household with a fever never says yes, and gives the fever as its reason unless it's on that day's roster already. It's never a guest in a crew that's gathered while it's ill, and is in none of the parties that the neighbors announce. No booking is made with a household whose fever will last until that week. | One that promised before it fell ill still comes, by rule 8. That the diary has it at no other party is only tested. So is that a fever which will be over doesn't stand in a booking's way. |

## What's checked as it runs
Apart from a household's answer and putting someone on the roster, the game isn't proved never to stop on a bug. It stops, and doesn't carry on wrongly, if a household has no farm or is credited with helping itself, if a building would start over, if a fever would take less than the whole week, if there's nothing to choose from for a chore, a day or a crew, if a party is held that wasn't booked or has no place for you, or if a number or an index is out of range.

## What's only tested
- That the diary is true. Generated games are audited week by week, against books kept from the diary. The books cover every farm's stages, who turned up, the move that was typed, lessons and loans, each booking and calling off, and the week and work of each favor and absence that a household remembers. They also check that nobody pleads a chore after you've ended it, or has it again the next week.
- That you're shown the truth: the words of each kind of entry and refusal, each page of the diary, the board, the list of neighbors, the `farm` screen, and that `ask` foretells what a call brings.
- That a full crew is found whenever the willing could make one.
- That the farm can be finished after a bad start, even one that leaves you owing every household.
- That a command with a word too many, or a word cut too short, isn't taken for a move.
- When memories fade, crops spoil and tools come back, and that the board warns you before a crop spoils.

Nothing checks the picture on the `farm` screen, apart from its size.
