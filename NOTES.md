# Notes

## Open questions about the spec
None.

## Rules that must always hold
1. Nobody works in two places on the same day.
2. A stage advances only when its full crew is present and the earlier stages are done.
3. Every refusal has a reason drawn from that household's real commitments or memories.
4. Help is never forgotten, and never counts against whoever gave it.
5. The diary tells the truth about who turned up, what got built and who noticed an absence.
6. I can always finish my farm, however badly I've begun.
7. Looking around or mistyping a command never costs me a week.
8. A household that has promised me a day is there on that day, unless I call it off, so a booked party that I hold always gets its stage built.
9. Promises never outlast their booking: once it's held or called off, they cost me no more goodwill, apart from the favor or the letting down.
10. A booking that's turned down, or called off in the week when I made it, leaves everyone's goodwill and plans as they were.
11. Nobody is blamed for staying home with a fever.
12. However much a household owes, it never says yes to a day on which it knows that it will have a fever.
13. A household that promises while it has a fever is seen to be well before it comes.
14. A call with no day never offends hosts more than another day with a full crew would.

## Other rules
**Time**
- A year has four seasons of five weeks, and a week has six working days.
- A week is one choice. The game has no deadline, and isn't saved.
- Households answer at the start of the week. The neighbors ask first, so a party that the player hasn't booked gets whoever is left. A refusal need only be true when it's given.
- A household goes to one place in a day. If it pleads a chore, it stays home that day. It tells the player which host it first pleaded to, but only if its goodwill would otherwise have brought it, so never for a fever. The diary keeps a refusal's words as they were said.
- A half-done crop spoils, and starts over, when the last season for its next stage ends. The board warns of that, even for hay that would be mown too late to stack, but it doesn't stop the player from calling a party. The player only has to bring each crop in once. Each spring, the neighbors begin again on the crops and the upkeep that they had finished.

**Goodwill**
- It's the sum of trust (1, or 2 if generous, and 1 more between old neighbors), favors owed less favors due, kinship (2 for the host's kin, or else 1 if their own kin owe the host), and 1 for six weeks after working at a neighbor's party beside the player.
- Each promise takes 1 off a household's goodwill toward the player, until it's kept or called off.
- A noticed absence, or being let down, takes off 1 (2 if proud) for eight weeks, or until the one at fault helps. Only the latest of either kind counts. Favors never fade.
- A household with no fever comes if its goodwill is more than the urgency (1 to 3) of its chore that day. If not, it gives the heaviest reason. Its promises count as one reason, which loses a tie and names the earliest.
- A host notices the absence of anyone who was asked, owed a favor when the week began, and was at no work party that day. A fever is an excuse, and so is the player's own party, but no other chore is. Neighbors always ask the player.

**Fever**
- A household with a fever stays home all week, whatever its goodwill, unless it had promised the player a day before it fell ill. `neighbors` calls it laid up even then. It gives the fever as its reason, ahead of any debt, grudge or promise for another day.
- No host notices the absence of a household that has a fever that week, even if the player nurses it or calls it off. What it owes is still owed, and an earlier absence fades as usual.
- A household whose fever has run its course, or been nursed, has no fever in the next week. One that would have begun then doesn't, and no other chore takes its place.
- Nursing is help with a chore, so it earns 2 and ends the fever on Saturday. It doesn't excuse the player from a party.

**Favors**
- A household that turns up earns 1, however many it sends, and even if the crew falls short.
- The player earns 1 as a spare hand or for odd jobs, 2 for completing a crew or ending a chore, and 3 for a loan.
- A tool is lent only for a chore that needs it, and is away for four weeks. Help or a loan ends a chore on its last day of that week, and the household doesn't get the same chore in the next.

**Crews**
- A person fills one place, and anyone can be a hand. A crew takes the willing households that fill the most trades, then the most places, then the most eager.
- A `call` that holds off points to `ask`: "to hear why", or "to see who else would come" if households were named.
- A day at a neighbor's party is a lesson in one trade: of those at work there that the player lacks, the one that the stage needs most of. Two lessons teach it.
- The neighbors work on one job a week in winter, two in spring and three otherwise, at most. They go ahead one place short, however often that has failed, and put off a party that's any shorter.

**Bookings**
- A booking is for the job's first stage that's neither done nor booked. Its week is one to four weeks off, has no other booking, and is later than that job's other bookings. The stage has to need a party and be in season then, any job that it waits for has to be finished, and mowing can't be booked for summer's last week. Another job's booking may take the last week for any crop.
- Trying to book a one-person stage that comes after a job's bookings is answered with the last booked week, after which it can be done at home.
- Households answer at once, by today's goodwill. This week's parties don't count, and a chore or a fever counts only if it will still fall on that day. If the crew would be short, nothing is booked. Otherwise the households in the crew have promised.
- A household that has promised comes, whatever chore, fever or grudge it has by then, and does no other work that day. It tells the player that it's "promised to you", and for what, and tells the neighbors that it's "promised to the newcomer".
- Nobody is asked again when the party is held. So its entry has no refusals, and the player notices no absence.
- In a booked week, only `call JOB` with no day or names takes the week. Any other `call`, `home`, `lend`, `help` or `rest` is told that the week is booked, even a `call` for a job that's booked later. In other weeks, `call` or `home` for a job with bookings only says when they are, and so does `ask` in any week.
- `cancel JOB` calls off all of that job's bookings, earliest first. That frees the households, but the neighbors' parties stay as announced, and their hosts can miss a freed household like any other. Each household that promised is let down, unless the booking was made this week.
- A booking or a calling off goes into the diary at once, with no day, and on the page of each household in that crew. The week's news doesn't repeat it.
