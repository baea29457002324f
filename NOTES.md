# Notes

## Open questions about the spec
- **Does the cleared part of an unfinished stretch do anything?** We say no. If the fire reaches any cell of a stretch before the whole stretch is done, all of it burns as if nobody had touched it.
- **Who wins a tie?** The fire. A stretch that's finished in the minute that the fire arrives is too late, and a crew that leaves a cell in that minute is caught, even with a margin of 0. A retreat with exactly the margin passes.
- **What else fails a plan?** The spec names only the margin. We also fail a plan for a stretch that isn't finished in time, for one with no retreat to safe ground, and for a crew that meets the fire on its way in. Burnt land and houses are reported, but don't fail it.
- **When does a crew retreat?** Every stretch needs its own retreat, which is timed from the minute that the stretch is finished. A crew with more to do goes straight on to its next stretch, so its earlier retreats are escape routes that it doesn't use.
- **How does a crew get to its stretch?** Members don't draw that. It takes the quickest way over the ground, and doesn't steer around the fire.

## Rules that must always hold
1. An unfinished stretch never stops the fire, and one that's finished in time always does.
2. No crew works in two places at once.
3. A plan fails if a crew's retreat lacks the instructor's margin anywhere along it.
4. No plan passes that has a crew in a cell when the fire is there.
5. The same plan always gives the same arrival minutes.
6. A saved plan is never lost or half written, and the debriefing shows the plan that was drawn.

## Other rules
