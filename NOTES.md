# Notes

## Open questions about the spec
- Is a week one choice, or several? "Works at home, lends tools, helps a neighbor **or** calls a work party" is read as one choice a week. Days still matter, since each party and chore has its own.
- How does the game end? The spec doesn't say. It ends when the farm is finished, and has no deadline and no way to lose.
- Should a game be saved? The spec names no files, so it isn't. The same seed and commands replay the same game.

## Rules that must always hold
1. Nobody works in two places on the same day.
2. A stage advances only when its full crew is present and the earlier stages are done.
3. Every refusal has a reason drawn from that household's real commitments or memories.
4. Help is never forgotten, and never counts against whoever gave it.
5. The diary tells the truth about who turned up, what got built and who noticed an absence.
6. I can always finish my farm, however badly I've begun.
7. Looking around or mistyping a command never costs me a week.
