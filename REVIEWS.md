# Reviews
The bug below is fixed, and the owner has settled all nine questions. README.md and NOTES.md say what holds now.

## 2027-01-08, a second look
**One bug found.**

### Bug: on a 16-color terminal, unburnt scrub and grass are invisible
- **Input:** with `COLORTERM` unset, run `TERM=xterm tmp/main new.json` at 80 by 24, and draw README.md's two-stretch plan. `TERM=linux` and `TERM=screen` do the same.
- **Right answer:** scrub shows as `%%` and grass as `.`, as they do with 256 colors or with `NO_COLOR=1`. SPEC.md gives members a map with vegetation, and README.md asks only for 80 by 24. They need to tell the two apart, since scrub takes twice as long to clear.
- **What it did:** wherever the fire doesn't reach, both are green on the same green (SGR 32 on 42). 30 cells of scrub and 165 of grass become one blank field, including the scrub at 6,1 and at 24,16. Only the line under the map names them, a cell at a time. They're also blank ahead of the fire in a replay, and in the help page's key. On those terminals the `<20`, `<40` and `<60` shades are all one red, too. The verdict and the minutes are right.

Also tried on the built program, with nothing wrong:
- 2,000 random runs of up to 300 keys, with undo, Esc, reordering and changes of crew. Each saved plan matched a fresh model of the keys.
- Odd paths and orders of arguments, a map from a pipe, and maps that aren't UTF-8.
- A plan's folder missing, replaced or made later, its link pointed elsewhere, and a limit on its size. Ctrl-Z just after drawing, and then `fg`, `kill` or a closed terminal.
- Long crew names, 300 crews, 300 stretches all undone, a stretch of 3,000 steps, and each view on 500 by 500 cells. None took over about 0.1 s a key.

Not tried: a read-only plan or folder as an ordinary user, since this review ran as root.

### For the owner to decide
NOTES.md allows each of these. The six questions of the earlier review still stand. The small maps have `wind: W 10` and `crew: Grader, 2`.

1. **A gust can slow the head of the fire, and pass a plan.** On `*...=@` with `margin: 12`, clearing 4,1 and retreating east fails, with 11 minutes to spare. With `change: 5 W 15` and `change: 6 W 10`, the wind is never weaker, but the plan passes with 12. Should a crossing be rounded up just once, and not at each change?
2. **A plan that clears nothing passes.** On the practice map, one stretch of just the staging ground gives PLAN PASSES, while 403 ha and 3 houses burn, as with no plan. Should a plan have to clear or save something?
3. **Two crews with one name read as one crew in two places.** On `*.....@.....` with `margin: 5` and the crew's line twice, give 6,1 to one and 8,1 to the other. The debriefing has "A (Grader) is cleared from minute 2 to 4" and "B (Grader) is cleared from minute 2 to 4". Should it give the crew's number?

## 2027-01-08, after spot fires
**No bug found.**

Tried on the built program:
- 6,000 random plans with spot fires and wind changes, including ties, minutes 1 and 1440, and winds of 0 and 400 km/h. Each printed debriefing matched a fresh minute-by-minute model, word for word.
- On a terminal: README.md's examples, the replay, arrival minutes, a long debriefing, undo, resizing down to 1 by 1, and 25 runs of 900 random keys.
- Bad and odd `spot:` lines, Windows text, and names that are long, wide or have control characters.
- Plan files that were cut short, doubled, edited by hand, linked, piped, or open twice. Signals, Ctrl-C and a closed terminal just after drawing.
- 40,000 spot fires on the screen, and the 200 by 200 plan.

### For the owner to decide
README.md or NOTES.md allows each of these, but each could hurt a user. The small maps have `wind: W 10`, `margin: 5` and `crew: Grader, 2`.

1. **A saved plan can go with no warning.** One member draws a plan and leaves it open. Another opens that file and presses `x x q`. The first then quits, with no message and exit code 0, and their plan is gone. It's the same if the file is deleted. Should quitting check the file, and print the plan?
2. **A plan marked NOT SAVED is lost if the terminal is closed.** Two members start the same new file, and both draw. The second is warned, but can't save under another name. Their plan is only printed at the end, so closing the window loses it. Should it go to a spare file?
3. **Clearing the way back gets around the margin.** On `*...=...@` with `spot: 14 7,1`, clearing 6,1 and retreating east fails, with 4 minutes to spare. Clearing 6,1 to 8,1 has the crew in the same cells at the same minutes, and passes, with "The fire never reaches its retreat." Should the margin apply while a crew works?
4. **A crew drives into embers that it could avoid.** On the rows `*~==@` and `~~=.=` with `spot: 1 4,1`, a stretch at 4,2 is lost, as "the fire cuts off the way in, at 4,1". The way by 5,2 is as quick, and the fire never reaches it. Should members be able to choose the way in?
5. **Embers on safe ground do nothing, and the debriefing doesn't say so.** On `*...=..@` with `spot: 1 8,1`, it has "At minute 1 embers land at 8,1", and of a retreat to 8,1, "The fire never reaches its retreat." The ticket has the fire arrive wherever embers land. This is the open question in NOTES.md.
6. **On a vast plan, keys pile up, and a signal drops them.** With 40 long stretches on 200 by 200 cells, 100 quick steps of the pen kept `q` waiting for 41 s. With SIGTERM 3 s after the last step, only 13 of them were saved. That plan's debriefing took 37 s in all forest, with a gale that changes every minute. Are such maps wanted?
