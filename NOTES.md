# Notes

## Open questions about the spec
None.

## Rules that must always hold
1. An unfinished stretch never stops the fire, and one that's finished in time always does.
2. No crew works in two places at once.
3. A plan fails if a crew's retreat lacks the instructor's margin anywhere along it.
4. No plan passes that has a crew in a cell when the fire is there.
5. No plan passes unless it clears something.
6. The same plan always gives the same arrival minutes.
7. The fire never reaches safe ground, even if embers land there.
8. Whatever the wind changes and spot fires, no plan brings the fire anywhere sooner than an empty plan would.
9. A wind change alters nothing up to and including its minute, and a spot fire nothing before its minute. A spot fire never makes the fire later anywhere.
10. A plan with a gap, or a step into water or off the map, is refused.
11. Judging a plan always ends.
12. A member's plan is never half written, or lost without their being told, and saving it never replaces anyone else's. The debriefing shows the plan that was drawn.
13. The colors, the sidebar and the debriefing agree with the verdict and its minutes.
14. Nothing on the screen is drawn in its own background's color, with 16 colors or 256, and burnt ground differs from unburnt.

## Other rules
SPEC.md and README.md give the rest.

### The fire
- The fire starts at minute 0, and spreads to all eight neighbors, so it slips between two stretches, roads or creeks that touch only at a corner. Crews move only north, south, east and west, so one stretch has no such gap.
- Whether it comes from a neighbor or as embers, the fire arrives at a road or water and stops. Any cell is unsafe from the minute that the fire arrives, even a road, a finished stretch or ground that has burnt out.
- Each km/h of wind adds 10% to the fire's speed downwind and 5% at 45° to that. It adds 5% to its time upwind and 3% at 45° to that. A diagonal is 141 m, and each crossing is rounded up to a whole minute.
- A crossing begins when the fire arrives in a cell, under the wind of that minute, even if that has only just changed. A later change scales what's left by the crossing's whole minutes under the new wind, over its whole minutes under the old.
- The fire wins a tie. A stretch that's finished in the minute that the fire arrives is too late, and a crew that leaves a cell in that minute is caught, even with a margin of 0. A retreat with exactly the margin passes.

### The crews
- Crews all travel at the same speed. Two may have one name, and are still separate crews.
- Members don't draw a crew's way in, and it doesn't steer around the fire. It includes crossing the stretch's first cell, before the crew starts to clear that. Of two ways that are equally quick, a crew takes the one whose last step comes from the north, or else the east, south or west, and so on backward.
- Every stretch needs its own retreat, unless it ends on safe ground. That's timed from the minute that the stretch is finished, even if the crew goes on to another and never uses it. A stretch that's all road needs the margin all along it.
- Stretches may overlap. A cell takes its full time whenever it's cleared, and is no quicker to cross afterward. A house in a finished stretch is saved.

### The screen
- A stretch's minutes to spare are counted from when all of it is finished, and one that's never finished is red all over. Where the margin doesn't apply, yellow is only a warning.
- Where marks share a cell, the map shows red before yellow before the rest, and then a stretch before a route. From the 27th stretch on, `!!` or `??` takes the place of its letters where there's a warning. An arrival minute keeps its cell's `!` or `?`, and gives way to a crew.
- If the crews and the stretches don't all fit beside the map, they share the room. The lists scroll to the selected stretch and its crew, and an arrow points to any rows that are out of sight.
- The heading has its wind changes in time order. If they don't all fit, it gives the earliest and counts the rest. At 80 by 24, at least two fit above the whole practice map, though a warning that the plan isn't saved then makes the map scroll.
- In a replay, the heading has the wind of the minute shown, and only the changes after it. Crews are where the plan would have them, even after the fire has beaten them. Of several in one cell, the last is shown.
- A new stretch goes to the crew that has the fewest. Undo puts back the plan, but not which stretch was selected.

### The debriefing
- It lists the wind changes, and then every spot fire, even one that does nothing. Each list is in time order, and spot fires that share a minute are as written. "With no plan it burns" counts the spot fires.
- "With no wind change" is the plan judged afresh with the starting wind throughout, and the same spot fires. It gives that verdict and what burns, and each stretch's wording where it differs. An empty plan isn't compared.
- When the fire cuts off a way in, it names the cell where the crew would be latest, which may not be the first where it meets the fire.

### Files
- A map's wind is 0 to 400 km/h, its margin 0 to 1440 minutes, and a crew's pace 1 to 1440 minutes a cell. A spot fire that's off the map is only reported once the rest of the file is right. Lines that start with `#` before `map:` are comments.
- A plan's file holds its own copy of the map, and a different `--map` is refused, even if only its comments or line endings differ.
- A new plan has no file until it changes. What's half drawn is saved too, but what could be undone isn't. A member who changes their plan and then undoes it has still changed it.
- If a change can't be saved, as when someone else has changed the file, the screen says so and the save is tried again. What others do to the file is only noticed at a member's next change, or when the program ends.
- A spare is only written at the end, and not if the file has the same map and stretches, whoever wrote it and however it's laid out. Its number is taken if anything has that name, even a folder or a broken link, or if someone else is writing to it. If the plan's name is a link, the spare goes beside the link.
- Ctrl-C, SIGTERM and a closed terminal can't cut the last save short, however slow the disk is. Keys that are still waiting 5 seconds after a signal are dropped. If a signal ended the screen, the program exits by that signal, even after a spare or a printed plan.
