# Reviews

## 2027-01-08, after spot fires
**No bug found.**

Tried on the built program:
- 6,000 random plans with spot fires and wind changes, including ties, minutes 1 and 1440, and winds of 0 and 400 km/h. Each printed debriefing matched a fresh minute-by-minute model, word for word.
- On a terminal: README.md's examples, the replay, arrival minutes, a long debriefing, undo, resizing down to 1 by 1, and 25 runs of 900 random keys.
- Bad and odd `spot:` lines, Windows text, and names that are long, wide or have control characters.
- Plan files that were cut short, doubled, edited by hand, linked, piped, or open twice. Signals, Ctrl-C and a closed terminal just after drawing.
- 40,000 spot fires on the screen, and the 200 by 200 plan.

### For the owner to decide
README.md or NOTES.md allows each of these, but each could hurt a user. The small maps have `wind: W 10`, `margin: 5` and `crew: Grader, 2`.

1. **A saved plan can go with no warning.** One member draws a plan and leaves it open. Another opens that file and presses `x x q`. The first then quits, with no message and exit code 0, and their plan is gone. It's the same if the file is deleted. Should quitting check the file, and print the plan?
2. **A plan marked NOT SAVED is lost if the terminal is closed.** Two members start the same new file, and both draw. The second is warned, but can't save under another name. Their plan is only printed at the end, so closing the window loses it. Should it go to a spare file?
3. **Clearing the way back gets around the margin.** On `*...=...@` with `spot: 14 7,1`, clearing 6,1 and retreating east fails, with 4 minutes to spare. Clearing 6,1 to 8,1 has the crew in the same cells at the same minutes, and passes, with "The fire never reaches its retreat." Should the margin apply while a crew works?
4. **A crew drives into embers that it could avoid.** On the rows `*~==@` and `~~=.=` with `spot: 1 4,1`, a stretch at 4,2 is lost, as "the fire cuts off the way in, at 4,1". The way by 5,2 is as quick, and the fire never reaches it. Should members be able to choose the way in?
5. **Embers on safe ground do nothing, and the debriefing doesn't say so.** On `*...=..@` with `spot: 1 8,1`, it has "At minute 1 embers land at 8,1", and of a retreat to 8,1, "The fire never reaches its retreat." The ticket has the fire arrive wherever embers land. This is the open question in NOTES.md.
6. **On a vast plan, keys pile up, and a signal drops them.** With 40 long stretches on 200 by 200 cells, 100 quick steps of the pen kept `q` waiting for 41 s. With SIGTERM 3 s after the last step, only 13 of them were saved. That plan's debriefing took 37 s in all forest, with a gale that changes every minute. Are such maps wanted?
