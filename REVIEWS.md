# Reviews

## 2027-01-07, after the fever ticket
**No bug found.**

### Tried, on the built game
- 2,000 random games (seeds 0 to 1999, 162,077 weeks), with bookings, callings off, nursing, loans, and bad starts of up to 60 weeks. A separate script kept its own books from what was printed. It checked goodwill, refusals, crews, who was noticed, that nobody was in two places, and that each of 13,607 booked parties was built by those who had promised. All agreed, and every farm was finished.
- Booking at the edges of the four weeks, calling off twice, and other moves in a booked week.
- The largest and smallest seeds and weeks, control characters, lines of several megabytes, a folder or nothing as input, and the game piped into itself.
- 80,000 weeks and then `diary all`, which took 3 seconds.
- The `farm` picture, by eye, at eight points in one game.

### For the owner to decide
NOTES.md allows each of these, but a player could mind.

1. **A household with a fever works at a party that it had promised.** With `--seed 177`, type `book well 2 thu`, `rest`, `neighbors`, `call well`. The Brandts are "Laid up with a fever", and all three dig the well that week. The fever ticket says that they work at no party, and rule 8 says that they come. This is the open question in NOTES.md, and it isn't rare: it happened 1,302 times in those 13,607 parties. The only way to spare them is `cancel`, which lets them down along with the rest of the crew.
2. **It can even promise from its sickbed, and come without having been seen to recover.** With `--seed 102`, type `home field`, `book well 3 sat garner brandt eklund fairley`, `home barn`, `call well`. The board shows the Fairleys' fever in each of weeks 1 to 4. They promise in week 2, and Fergus digs in week 3. To the game, one fever ended and another began at once, so rule 12 holds. To the player it's one fever, and README.md's "only a day that it promised you before it fell ill" looks untrue. It happened 18 times. Should one fever follow straight on from another?
3. **A household that pleads a chore to a neighbor refuses you that day too, whatever its goodwill.** With `--seed 1636`, type `neighbors`, `call well`. The Corrigans have goodwill 4 and a chore of urgency 3, so by that screen and README.md you'd expect them. They say "The pigs are out through the fence", having told the Brandts so first. It happened 471 times, and in 24 of them the household owed six favors or more. Should it come, or should the game say why its goodwill doesn't count?

Already settled, and seen as described: another job's booking can take the only week left for stacking hay, and a neighbor's party can record "We're promised to the newcomer that day" after you've called that day off.

## 2027-01-07, a second look
**No bug found.** The review above checked goodwill and promises. This one checked the advice that the game gives, the neighbors' own farms, the diary's pages and the ending.

### Tried, on the built game
- 1,000 games played from the board by an outside script (seeds 2000 to 2999, 47,581 weeks). All were finished, 65 of them within 40 weeks. No move that the board offered was turned down, outside a booked week. Its good days, lessons, "you'd do" and "they'll look for you" matched what followed, and so did `ask`. Tools came back on time, and each of 715 spoiled crops had been warned of.
- In those games, 432,822 crews against an independent count of what the willing could fill. None was shorter than it had to be, and no full party called without a booking could have done with fewer households.
- Each of those games again with no looking around, which ended the same way. The weekly pages add up to `diary all`, and the ending's table agrees with both that and each household's page.
- 20,400 tries at booking, with every possible set of names, and each booking called off at once. Just the sets that could fill the crew were booked, and goodwill and the board were left as they were.
- The neighbors' farms, over 50 years in each of 200 villages: order of stages, seasons, jobs a week, spoiling and starting again in spring.
- A real terminal (Ctrl-C, Ctrl-D, an arrow key), capitals, tabs, CRLF, output to a full disk, and replaying 50 random villages by their printed numbers.
- The given cases. All match, apart from the three examples that turns.jsonl replaces.

### For the owner to decide
No rule forbids these, but a player could mind.

1. **The "best day" can offend a proud host to spare a milder one.** With `--seed 2034`, type `home field`, `call field`, `call field`. The game picks Tuesday, so the Holts miss you on Wednesday, which costs 2. Ending with `call field wed` builds the same stage with as many households, and only the Corrigans miss you, which costs 1. It happened in 86 of 13,083 calls with no day. Neither README.md nor NOTES.md says what "best" means. Should it count pride?
2. **Booking doesn't warn that it takes the last week for reaping.** With `--seed 1`, type `home field`, `call field`, `call field`, `call wheat`, `rest` six times, and `book well 15 mon`. If the wheat is still standing in week 15, the player has to let the well's crew down to reap it, or lose it and wait a year. The board does say that it has to be done that autumn. The same was settled for hay. Does that cover wheat?
3. **Two hints lead nowhere.** Neither costs a week. With `--seed 1`:
   - `book well 2 wed`, `book well 3 wed`, `book well 4 wed` says "Try: home well". That says "Try: call well", which only lists the bookings.
   - `call well ashby` says that you'd be short, and "To hear why: ask well". That asks everyone, and shows a full crew on every day. `ask well ashby` is turned down.
4. **A neighbor can hold the same short party week after week.** With `--seed 183`, `rest` 40 times. The Holts fail to thatch for want of a thatcher 11 times, including every week from 15 to 20, and owe their guests for each. With a resting player, a fifth of the neighbors' work in the first three years gets nothing done. NOTES.md has them go ahead one short. Should they wait after a failure?

Already settled, and seen as described:
- A refusal can be untrue by its party's day. With `--seed 11`, `rest` four times, then `diary 4`. The Brandts hew for the Holts on Tuesday, and under Friday the Holts tell them "You've yet to do a thing for us." Such a refusal came within 40 weeks in 149 of 200 villages.
- Being let down fades when that week's absences do. It starts at once, so it's felt for nine turns: weeks 2 to 10, with `--seed 1`, `book well 3 wed`, `rest`, `cancel well`.
