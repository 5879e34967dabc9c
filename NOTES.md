# Notes

## Open questions about the spec
- Is a week one choice, or several? "Works at home, lends tools, helps a neighbor **or** calls a work party" is read as one choice a week. Days still matter, since each party and chore has its own.
- How does the game end? The spec doesn't say. It ends when the farm is finished, and has no deadline and no way to lose.
- Must a refusal still be true on the day of the party? It's read as true at the start of the week, when it's given. So Friday's entry can quote "You've yet to do a thing for us" to a neighbor who helped that household earlier in the same week. That's about 1 refusal in 100, or one or two a game, and never one given to the player. The alternative is for the neighbors to answer in the order of the days, counting the help that they've been promised, which would change what each seed plays.
- Should a game be saved? The spec names no files, so it isn't. The same seed and commands replay the same game.

## Rules that must always hold
1. Nobody works in two places on the same day.
2. A stage advances only when its full crew is present and the earlier stages are done.
3. Every refusal has a reason drawn from that household's real commitments or memories.
4. Help is never forgotten, and never counts against whoever gave it.
5. The diary tells the truth about who turned up, what got built and who noticed an absence.
6. I can always finish my farm, however badly I've begun.
7. Looking around or mistyping a command never costs me a week.

## Other rules
**Time**
- A year has four seasons of five weeks, and a week has six working days.
- Households answer at the start of the week. The neighbors ask first, so the player's party gets whoever is left.
- A household goes to one place in a day. If it pleads a chore, it stays home that day.
- A half-done crop spoils, and starts over, when the last season for its next stage ends. The board warns of that, even for hay that would be mown too late to stack, but it doesn't stop the player. The player only has to bring each crop in once. Each spring, the neighbors begin again on the crops and the upkeep that they had finished.

**Goodwill**
- It's the sum of trust (1, or 2 if generous, and 1 more between old neighbors), favors owed less favors due, kinship (2 for the host's kin, or else 1 if their own kin owe the host), and 1 for six weeks after working at a neighbor's party beside the player.
- A noticed absence takes off 1 (2 if proud) for eight weeks, or until the absentee helps. Only the latest counts. Favors never fade.
- A household comes if its goodwill is more than the urgency (1 to 4) of its chore that day. If not, it gives the heaviest reason.
- A host notices the absence of anyone who was asked, owed a favor when the week began, and was at no work party that day. A chore is no excuse, and the player's own party is one. Neighbors always ask the player.

**Favors**
- A household that turns up earns 1, however many it sends, and even if the crew falls short.
- The player earns 1 as a spare hand or for odd jobs, 2 for completing a crew or ending a chore, and 3 for a loan.
- A tool is lent only for a chore that needs it, and is away for four weeks. Help or a loan ends a chore on its last day of that week, and the household doesn't get the same chore in the next.

**Crews**
- A person fills one place, and anyone can be a hand. A crew takes the willing households that fill the most trades, then the most places, then the most eager.
- A day at a neighbor's party is a lesson in one trade: of those at work there that the player lacks, the one that the stage needs most of. Two lessons teach it.
- The neighbors work on one job a week in winter, two in spring and three otherwise, at most. They go ahead one place short, and put off a party that's any shorter.
