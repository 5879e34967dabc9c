# Notes

## Open questions about the spec
None.

## Rules that must always hold
1. Nobody works in two places on the same day.
2. A stage advances only when its full crew is present and the earlier stages are done.
3. Every refusal has a reason drawn from that household's real commitments or memories.
4. Help is never forgotten, and never counts against whoever gave it.
5. The diary tells the truth about who turned up, what got built and who noticed an absence.
6. I can always finish my farm, however badly I've begun.
7. Looking around or mistyping a command never costs me a week.
8. A household that has promised me a day is there on that day, whatever chore, fever or grudge it has by then, unless I call it off. So a booked party that I hold always gets its stage built.
9. Promises never outlast their booking: once it's held or called off, they cost me no more goodwill, apart from the favor or the letting down.
10. A booking that's turned down, or called off in the week when I made it, leaves everyone's goodwill and plans as they were.
11. Nobody is blamed for staying home with a fever, even in a week when I nurse them or call them off.
12. However much a household owes, it never says yes to a day on which it knows that it will have a fever.
13. A household that promises while it has a fever is seen to be well before it comes.
14. A call with no day never offends hosts more than another day with a full crew would.

## Other rules
**Answers**
- Households answer at the start of the week. The neighbors ask first, so a party that the player hasn't booked gets whoever is left.
- A household goes to one place in a day. If it pleads a chore, it stays home that day, whoever asks next.
- A refusal names any work or plea that the household already has that day, or else a fever, or else the heaviest reason. Its promises count as one reason, which loses a tie and names the earliest.
- A household tells the player which host it first pleaded to, but only if its goodwill would otherwise have brought it, and never for a fever.
- On a booked day, the crew tell the player that they're "promised to you", and for what. They tell the neighbors that they're "promised to the newcomer".
- A refusal need only be true when it's given, and the diary keeps its words as they were said.

**Goodwill**
- It's the sum of trust (1, or 2 if generous, and 1 more between old neighbors), favors owed less favors due, kinship (2 for the host's kin, or else 1 if their own kin owe the host), and 1 for six weeks after working at a neighbor's party beside the player. Promises and a grudge come off that.
- A grudge is for a noticed absence or for being let down. It takes off 1 (2 if proud), and only the latest counts. It ends early if the one at fault helps.
- A noticed absence counts for the eight weeks after the party's. Being let down starts at once, and lasts through the eight weeks that follow.
- Apart from rule 11, a host notices the absence of anyone who said no, owed a favor when the week began, and was at no work party that day, their own included. Neighbors always ask the player, and take staying away as a no.
- A willing household that wasn't needed is never counted absent.

**Favors**
- A household that turns up earns 1, however many it sends, and even if the crew falls short.
- Favors never fade, and a fever cancels neither a debt nor an earlier grudge.

**Chores**
- Help or a loan ends a chore on its last day of that week, and the household doesn't get the same chore in the next.
- A fever that has run its course isn't followed by another in the next week either. One that would have begun then doesn't, and no other chore takes its place.
- `neighbors` calls a household with a fever laid up, even in a week when it has a promise to keep.

**Crews**
- A person fills one place, and anyone can be a hand. A crew takes the willing households that fill the most trades, then the most places, then the most eager.
- When no day gives a full crew, the board says who is missing on the earliest day with the fewest empty places, and `call` says who is missing on the best day.
- A `call` that holds off points to `ask`: "to hear why", or "to see who else would come" if households were named.
- A day's lesson is in one trade: of those at work there that the player lacks, the one that the stage needs most of.
- The neighbors work on one job a week in winter, two in spring and three otherwise, at most. They go ahead one place short, however often that has failed, and put off a party that's any shorter.

**Crops**
- A half-done crop spoils, and starts over, when the last season for its next stage ends. The board warns of that, even for hay that would be mown too late to stack, but it doesn't stop the player from calling a party.
- The player only has to bring each crop in once. Each spring, the neighbors begin again on the crops and the upkeep that they had finished.

**Bookings**
- A booking's week has no other booking, and is later than that job's other bookings. The stage has to need a party and be in season then, any job that it waits for has to be finished, and mowing can't be booked for summer's last week. Another job's booking may take the last week for any crop.
- Trying to book a one-person stage that comes after a job's bookings is answered with the last booked week, after which it can be done at home.
- Households answer at once, by today's goodwill. This week's parties don't count, and a chore or a fever counts only if it will still fall on that day. If the crew would be short, nothing is booked. Otherwise the households in the crew have promised.
- Nobody is asked again when the party is held. So its entry has no refusals, and the player notices no absence.
- In a booked week, only `call JOB` with no day or names takes the week. Any other `call`, `home`, `lend`, `help` or `rest` is told that the week is booked, even a `call` for a job that's booked later. In other weeks, `call` or `home` for a job with bookings only says when they are, and so does `ask` in any week.
- `cancel` calls a job's bookings off earliest first. That frees the households, but the neighbors' parties stay as announced, and their hosts can miss a freed household like any other.
- A booking or a calling off goes into the diary at once, with no day, and on the page of each household in that crew. The week's news doesn't repeat it.
