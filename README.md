# A Hundred Helping Hands

A terminal game, in which you build up a farm in a village whose only currency is remembered help. Your field, well, hay, wheat, barn and house take a hundred neighbors' hands between them. The game ends when all six are done, and two years (40 weeks) is a good time.

    stet build
    tmp/main             # a random village
    tmp/main --seed 1    # the same village every time

## Playing
Each week shows the neighbors' work parties, their urgent chores, and what could be done on your farm. You type one line. Three letters are enough for any word.

| These take the week | |
|-|-|
| `home`, `home barn` | Do a stage that one person can do. |
| `home ladder` | Make a tool: a ladder or a handcart. |
| `call well` | Call a work party on the best day. If no day gives a full crew, you keep the week. In the week that it's booked for, this holds the booked party. |
| `call well wed brandt corrigan` | Name the day, to go ahead whatever happens, or the households to ask. |
| `help holt` | Join their party, or else end their chore, or else do odd jobs. |
| `lend saw eklund` | End a chore with the tool that it needs. |
| `rest` | Let the week go by. |

| These take no time | |
|-|-|
| `book hay 6 tue`, `book hay 6 tue holt garner` | Get a crew's word for the job's next unbooked stage, one to four weeks ahead. |
| `cancel hay` | Call off all of that job's bookings. |
| `ask well` | See who would come on each day, and why the others wouldn't. |
| `neighbors` | See each household's trades, kin and goodwill. |
| `farm` | See your farm, and the crew that each stage needs. |
| `diary`, `diary 7`, `diary holt`, `diary all` | Read last week, any week, your dealings with a household, or everything. |
| `week`, `?`, `quit` | See the news again, see the commands, or leave. |

A household comes when its goodwill outweighs that day's chore, and each visit uses up a favor. So help before you need help, most of all those with rare trades. Turn up for those you owe, because they notice. Clear the field early, since wheat is only sown in spring.

The best day for a `call` is the one that leaves the fewest places empty. Among those, it gives the least offense: each host who would miss you counts 2 if proud and 1 otherwise, whatever they hold against you already. Then it takes the fewest households, and then it's the earliest.

A household with a fever stays home all week, whatever it owes, and nobody blames it for that. Only a day that it promised you before it fell ill is still kept. Nurse it with `help` to earn two favors and end the fever on Saturday.

Book a crop ahead, so that you don't mow without knowing who'll stack. Those who promise will come whatever happens, but each promise takes 1 off their goodwill until then. A booked week can go to nothing else unless you cancel, and that lets the crew down, unless you booked in the same week.

## What's proved
The numbers are those of the rules in NOTES.md. The *roster* is the game's own list of who works where on each day of the week. A household that pleads a chore at a party goes on it too, as staying home that day.

Three things are only tested, whatever the rule:
- That a line you type makes the move that you meant, with the job, day and households that you named. That includes `call` holding a booked party, and `cancel` calling one off.
- That the diary and the screens tell what happened, and that every party and visit in the diary was on the roster.
- That goodwill adds up as NOTES.md says.

| Rule | Proved | Only tested |
|-|-|-|
| 1. One place a day | The roster never has anyone in two places on one day, and the game never tries to put someone on it twice. When a party goes on the roster, its whole crew does. A household that's on it says no to any other party that day. | |
| 2. Full crews, in order | A day's work finishes a stage exactly when it's the next one and the roster has its whole crew there, each able to do their part. No farm has a later stage without the earlier ones, and you can't do a party's stage alone. A crew is gathered only from its hosts and those who said yes. | That each day's work is judged by the right farm, roster and learned trades. That a stage waits for its season. |
| 3. Real reasons | Each household that's asked to a party replies once. Every refusal has a reason that's true by what the household knows: other work or a chore that day, favors that the host hasn't returned, an absence or a letting down that it holds against the host, or the earliest week that it has promised you. One that has pleaded a chore to a host names that host exactly when it's answering you, and would otherwise have come. | That what it knows matches what happened, including which host it told first. Which of its chores count when you book ahead. |
| 4. Help is remembered | No line that you type makes anyone forget a favor. After each week, every household that worked at another's party has gained a favor there, and so have you wherever you helped or lent. Each favor adds at least 1 to the receiver's goodwill, and lowers nobody's goodwill toward the giver. | How many favors a deed earns. That a whole week of helping never leaves you worse liked than a week of rest. |
| 5. A true diary | Just who counts as absent from a party: exactly those who said no (or you, who are always asked), owe the host a favor, have no fever, and are at no work party on that day's roster. | The diary itself. That the host then remembers those absences, and no others. |
| 6. You can always finish | A household that isn't on that day's roster and has no fever always says yes if it owes you six favors, plus one for each day that it has promised you. Resting and helping are never turned down in a week with no booking, and a booking can always be called off. | That a full crew is then made of the willing, and that the farm can be finished. |
| 7. Looking is free | A line that isn't understood, or that only looks around, changes nothing. Booking and calling off never take the week. Any other line either changes nothing, or takes exactly one week and is answered under the diary's heading. | Which lines count as mistyped, or as looking around. |
| 8. Promises are kept | In a booked week, all who promised are on the roster unless you call them off, and the neighbors' parties give their households no other work that day. Holding the party is the only move that week, and is never turned down. It has just the crew that was booked, and each of their households gains a favor. | That the stage then gets built: that the crew is full, and that the stage is next and in season. Which bookings are turned down, apart from those that aren't one to four weeks ahead. |
| 9. Promises end | A booking ends when its week is over or its job is called off. Neither ends any other booking. | That a promise costs no goodwill once its booking has ended. Who is let down, and what that costs. |
| 10. Trying a booking is free | A booking that's turned down changes nothing. Making one changes only the bookings and the diary, and so does calling off a job whose bookings were all made this week. | That this week's bookings still cost nothing to call off if the job also has an older one. |
| 11. No blame for a fever | A household with a fever never counts as absent. If it began the week with one, nobody holds a new absence against it afterward, whatever you did that week, even nursing it. | That its debts stand, and that an earlier absence fades as usual. |
| 12. A fever means no | A household with a fever says no to every party that it's asked to for this week. It gives the fever as its reason, unless it's on that day's roster already. It's in none of the crews that the neighbors announce, and promises you no week that its fever will last until. | That it can promise a later week while it's still ill. |
| 13. Well before it comes | A fever never outlasts the week that its household expected, and is never followed straight away by another. By rule 12, any week that it promises is after that. | That the board then shows it to be well, and that nursing ends a fever sooner. |
| 14. The least offense | If any day gives a full crew, so does the best day, and by the game's own count of offense, no day with a full crew gives less. A booked party keeps its booked day. | That this count matches who then misses you, and how proud they are. How ties are broken. |

Rule 8 comes before rule 12: a household that has promised a day comes even if it has caught a fever since.

## What's checked as it runs
Apart from a household's answer and putting someone on the roster, the game isn't proved never to stop on a bug. It stops, and doesn't carry on wrongly, if a household has no farm or is credited with helping itself, if a building would start over, if a fever would take less than the whole week, if there's nothing to choose from for a chore, a day or a crew, if a party is held that wasn't booked or has no place for you, or if a number or an index is out of range.

## What's only tested
- That the diary is true. Generated games are audited week by week, against books kept from the diary. The books cover every farm's stages, who turned up, the move that was typed, lessons and loans, each booking and calling off, and the week and work of each favor and absence that a household remembers. They also check that nobody pleads a chore after you've ended it, or has it again the next week.
- That you're shown the truth: the words of each kind of entry and refusal, each page of the diary, the board, the list of neighbors, the `farm` screen, and that `ask` foretells what a call brings.
- That a hint about a job leads to the work, or to what stands in its way.
- That a full crew is found whenever the willing could make one.
- That the farm can be finished after a bad start, even one that leaves you owing every household.
- That a command with a word too many, or a word cut too short, isn't taken for a move, and that three letters are enough for any word.
- When memories fade, crops spoil and tools come back, and that the board warns you before a crop spoils.

Nothing checks the picture on the `farm` screen, apart from its size.
