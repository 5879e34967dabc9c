# Reviews

## 2027-01-07, after the fever ticket
**No bug found.**

### Tried, on the built game
- 2,000 random games (seeds 0 to 1999, 162,077 weeks), with bookings, callings off, nursing, loans, and bad starts of up to 60 weeks. A separate script kept its own books from what was printed. It checked goodwill, refusals, crews, who was noticed, that nobody was in two places, and that each of 13,607 booked parties was built by those who had promised. All agreed, and every farm was finished.
- Booking at the edges of the four weeks, calling off twice, and other moves in a booked week.
- The largest and smallest seeds and weeks, control characters, lines of several megabytes, a folder or nothing as input, and the game piped into itself.
- 80,000 weeks and then `diary all`, which took 3 seconds.
- The `farm` picture, by eye, at eight points in one game.

### For the owner to decide
NOTES.md allows each of these, but a player could mind.

1. **A household with a fever works at a party that it had promised.** With `--seed 177`, type `book well 2 thu`, `rest`, `neighbors`, `call well`. The Brandts are "Laid up with a fever", and all three dig the well that week. The fever ticket says that they work at no party, and rule 8 says that they come. This is the open question in NOTES.md, and it isn't rare: it happened 1,302 times in those 13,607 parties. The only way to spare them is `cancel`, which lets them down along with the rest of the crew.
2. **It can even promise from its sickbed, and come without having been seen to recover.** With `--seed 102`, type `home field`, `book well 3 sat garner brandt eklund fairley`, `home barn`, `call well`. The board shows the Fairleys' fever in each of weeks 1 to 4. They promise in week 2, and Fergus digs in week 3. To the game, one fever ended and another began at once, so rule 12 holds. To the player it's one fever, and README.md's "only a day that it promised you before it fell ill" looks untrue. It happened 18 times. Should one fever follow straight on from another?
3. **A household that pleads a chore to a neighbor refuses you that day too, whatever its goodwill.** With `--seed 1636`, type `neighbors`, `call well`. The Corrigans have goodwill 4 and a chore of urgency 3, so by that screen and README.md you'd expect them. They say "The pigs are out through the fence", having told the Brandts so first. It happened 471 times, and in 24 of them the household owed six favors or more. Should it come, or should the game say why its goodwill doesn't count?

Already settled, and seen as described: another job's booking can take the only week left for stacking hay, and a neighbor's party can record "We're promised to the newcomer that day" after you've called that day off.
