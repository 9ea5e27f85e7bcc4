# Notes

## Rules that must always hold
1. Every placement gets the score that a plain, one-at-a-time search gives it, and ties break as they
   do in that search. So the same files always give the same route.
2. My route is one unbroken run, and a loop closes wherever I began drawing it. It never jumps, leaves
   the streets, or turns where two streets cross without meeting.
3. The length that I'm told is the true length of the whole run, and its parts and steps add up to it.
4. The directions' words alone leave me just one way to go, which is the route that's on the map.
5. When the tool can't find a route, it says so, and prints no route.
6. Listing a piece again, under a name that I don't avoid, never changes my answer.
7. My run never goes along a piece that's listed under a name that I avoid.
8. With `--from`, my run goes from home to home, neither way has a shorter one along the streets that I
   haven't avoided, and it's within both the 20% and `--transit`.
9. Allowing more travel doesn't cost me a good picture. A picture's gap is its printed meters off the
   doodle, divided by its stroke. For the sample doodles at 5 and 10 km from random homes in made-up
   towns, the median gap at `--transit` 50, 70 and 90 is at most 1.1 times the default's, and at most
   one run in ten is over a quarter worse.
10. A grid doesn't cost me a good picture, or a long wait. In grids of 2,000 cells with 60, 80 and 100 m
    blocks, at least 49 in 50 runs of the sample doodles at 21 to 50 km, without `--from`, are at most
    half a block off. Each takes a few seconds at most.

## Other rules
**Matching**
- The doodle's stroke is tried at 72% to 100% of the distance, since streets are less direct. With
  `--from`, the smallest is 72% of what `--transit` leaves.
- A placement has to lie wholly inside the town. The doodle is never mirrored.
- Distances are in the 3-4 chamfer metric, and stop at 255, which is 85 cells.
- Matches are ranked on the streets that the run could take, which leaves out the avoided ones and, with
  `--from`, those too far from home for that distance. The score that's printed counts every street.
- Among equal scores, the earlier pose wins, then the one further north, then further west. Poses
  go from upright around clockwise, and within each rotation from the largest to the smallest.

**Choosing a route**
- A route's junctions are never further from the doodle than a fifteenth of its stroke.
- A route may run a street more than once. An open one starts near the doodle's first point.
- Without `--from`, where many matches of one pose and score give the same drawing, the first of those
  copies stands for the rest. Where routes tie, a sample of 16 decides that, so one that differs may be
  missed.
- Each size's best matches are tried if the best of all give no route, or if some of those are copies and
  any was the wrong length. The larger size then wins a tie. With `--from`, they're tried for each size
  that has no run, if every other run's ways are too long for it.
- Of the runs from home that it finds, the closest for its size wins, however small or distant. Zigzags
  are judged on the drawing, and a missed distance on the whole run.
- Of two loops that match equally well but for rounding, the one that's found first wins, so a square
  that fits every way round is left upright.
- If a loop passes its starting point twice, it sets off the way that the doodle begins. If it passes its
  nearest point to home twice, or has two as near, it's joined at the first that it comes to from where
  it would start without `--from`.
- The two ways keep within `--transit` both as they're printed and before they're rounded.

**What's printed**
- A step or a part of the run may be up to a meter off, so that they add up to the total. A loop's two
  ways may differ by that meter.
- Where a street leaves a junction in two ways with the same compass heading, the step goes only as
  far as the next point, and says `straight to` it. The way that the runner came by counts too.
- If a run isn't a loop and the text map's S hides its F, the legend says that the finish is beside
  the start.
- In the SVG picture, both ways are drawn from home outward, and an empty one is left out.

**The command line**
- `--km` is from 0.001 to 10,000. `--svg` refuses to replace either input.
- If several names to avoid are unknown, the message quotes the first of them that was given.
- If its output pipe is closed, as by `| head`, the tool ends quietly with exit code 141.
