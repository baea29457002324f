# Notes

## Open questions about the spec
None.

## Rules that must always hold
1. An unfinished stretch never stops the fire, and one that's finished in time always does.
2. No crew works in two places at once.
3. A plan fails if a crew's retreat lacks the instructor's margin anywhere along it.
4. No plan passes that has a crew in a cell when the fire is there.
5. The same plan always gives the same arrival minutes.
6. A member's plan is never half written, or lost without their being told, and saving it never replaces anyone else's. The debriefing shows the plan that was drawn.
7. The fire never reaches safe ground, even if embers land there.
8. A plan with a gap, or a step into water or off the map, is refused.
9. The colors, the sidebar and the debriefing agree with the verdict and its minutes.
10. Judging a plan always ends.
11. A wind change alters nothing before it comes. Up to and including its minute, the fire reaches the same cells at the same minutes as without that change.
12. Whatever the wind changes and spot fires, no plan brings the fire anywhere sooner than an empty plan would.
13. A spot fire alters nothing before its minute, and never makes the fire later anywhere.
14. Nothing on the screen is drawn in its own background's color, with 16 colors or 256, and burnt ground differs from unburnt.
15. No plan passes unless it clears something.

## Other rules
- If the fire reaches any cell of a stretch before the whole stretch is done, all of it burns as if nobody had touched it.
- The fire wins a tie. A stretch that's finished in the minute that the fire arrives is too late, and a crew that leaves a cell in that minute is caught, even with a margin of 0. A retreat with exactly the margin passes.
- Besides the margin, a plan fails for a stretch that isn't finished in time, for one with no retreat to safe ground, and for a crew that meets the fire on its way in. Burnt land and houses are reported, but don't fail it.
- Every stretch needs its own retreat, which is timed from the minute that the stretch is finished. A crew with more to do goes straight on to its next stretch, so its earlier retreats are escape routes that it doesn't use.
- The margin doesn't apply before the retreat. A crew may go in, move between stretches, or clear grass all the way to safe ground with only a minute to spare, until its last cell. That shows as yellow, and passes.
- The fire spreads to all eight neighbors, so it slips between two stretches, roads or creeks that touch only at a corner. Crews move only north, south, east and west, so one stretch has no such gap.
- The fire arrives at a road, water or a finished stretch beside it, and stops. A crew there still needs its margin. Only safe ground is never reached.
- Embers are an arrival like any other. On a road, water or a finished stretch, the fire arrives and stops. On a stretch that isn't finished before their minute, they lose all of it. Embers in the very minute of a wind change spread under the new wind.
- A cell stays unsafe once the fire has arrived. Burnt ground isn't a refuge.
- Each km/h of wind adds 10% to the fire's speed downwind and 5% at 45° to that. It adds 5% to its time upwind and 3% at 45° to that. A diagonal is 141 m, and each step is rounded up to a whole minute.
- A crossing from a cell to a neighbor begins when the fire arrives in the cell, under the wind of that minute. If the wind changes while it has minutes left, those are multiplied by its whole minutes under the new wind, divided by its whole minutes under the old, and rounded up. That happens again at each change. A crossing that ends in the very minute of a change isn't affected.
- The fire and all the crews start at minute 0. Crews all travel at the same speed, and can't cross water.
- Members don't draw a crew's way in. It takes the quickest way over the ground, and doesn't steer around the fire, whatever the wind does.
- Of two ways in that are equally quick, a crew takes the one whose last step comes from the north, or else the east, south or west, and so on backward. It does so even if that loses a stretch that the other way would keep.
- Two crews may have one name, and are still separate crews.
- Clearing a cell takes the crew's pace times the cell's work, but is never quicker than crossing it. A crew crosses a stretch's first cell on its way in, before it starts to clear it.
- A crew that doesn't finish one stretch finishes none of its later ones. All of such a stretch is red.
- A stretch's minutes to spare are counted from when all of it is finished. Yellow on a stretch or a way in is only a warning, since the margin is for retreats. A retreat starts in the last cell that takes any clearing, so any road at the end of a stretch needs the margin too, as does a stretch that's all road.
- Where marks share a cell, the map shows red before yellow before the rest, and then a stretch before a route. From the 27th stretch on, `!!` or `??` takes the place of its letters where there's a warning. An arrival minute keeps its cell's `!` or `?`, and gives way to a crew.
- A stretch that ends on safe ground needs no retreat marked. An empty plan doesn't pass. Grass that a crew only crosses, on its way in or its retreat, doesn't count as clearing.
- Stretches may overlap. A cell takes its full time whenever it's cleared, and is no quicker to cross afterward. A house in a finished stretch is saved.
- If the crews and the stretches don't all fit beside the map, they share the room. The lists scroll to the selected stretch and its crew, and an arrow points to any rows that are out of sight.
- The heading has a row for an exercise's wind changes, in time order. If they don't all fit, it gives the earliest and counts the rest. At 80 by 24, at least two fit above the whole practice map, though a warning that the plan isn't saved then makes the map scroll. In a replay, the heading has the wind of the minute shown, and only the changes after it.
- The debriefing lists the wind changes, and then every spot fire, even one that does nothing. Spot fires are in time order, and as written where they share a minute. "With no plan it burns" counts them.
- If there are wind changes, and the plan isn't empty, the debriefing also judges the plan afresh with the starting wind throughout, and the same spot fires. It gives that verdict and what burns, and that wording of each stretch where it differs. The lines under the map don't.
- A new stretch goes to the crew that has the fewest. Undo puts back the plan, but not which stretch was selected.
- A replay shows crews where the plan would have them, even after the fire has beaten them. Of several in one cell, it shows the last.
- When the fire cuts off a way in, the debriefing names the cell where the crew would be latest, which may not be the first where it meets the fire.
- A plan's file holds its own copy of the map, and a different `--map` is refused, even if only its comments or line endings differ. A new plan has no file until it changes. What's half drawn is saved too, but what could be undone isn't.
- If a change can't be saved, as when someone else has changed the file, the screen says so and the save is tried again.
- If someone else changes or deletes the file after a member's last save, that's only noticed when they next change their plan, or when the program ends. A spare is only written at the end.
- A member who changes their plan and then undoes it has still changed it. A file holds their plan if it has the same map and stretches, whoever wrote it and however it's laid out.
- A spare's number is taken if anything has that name, even a folder or a broken link, or if someone else is writing to it. If the plan's name is a link, the spare goes beside the link.
- Ctrl-C, SIGTERM and a closed terminal can't cut the last save short, however slow the disk is. Keys that are still waiting 5 seconds after a signal are dropped. If a signal ended the screen, the program exits by that signal, even after a spare or a printed plan.
- A map's wind is 0 to 400 km/h, its margin 0 to 1440 minutes, and a crew's pace 1 to 1440 minutes a cell. A wind change is at minute 1 to 1440, and no two share a minute. A spot fire that's off the map is only reported once the rest of the file is right. Lines that start with `#` before `map:` are comments.
