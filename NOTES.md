# Notes

## Open questions
- The spec asks for "a rough distance" and doesn't say how rough. A route counts if it's within
  20% of the distance asked for. If none is, the tool says that it found no route.
- The spec has the doodle matched at every position. Every placement gets a rough sum, which is never
  above its score, but the exact sum is skipped where the rough one already rules it out. The matches
  and their scores are the same as if none were skipped.
- Should a run be able to start between a street's points? It can't, so a 1.6 km square that's drawn
  from the middle of a side finds no route among 400 m blocks, though it does if it's drawn from a
  corner. A loop could instead start at whichever of its junctions suits.
- Do maps with a point in every cell have to be quick? They can take minutes (see README.md). That
  needs another way to trace, which would change some routes.
- Should "off the doodle" be measured against the drawing in the file? It's measured against the
  doodle as redrawn with `--points`, so detail that the redrawing loses isn't counted.

## Rules that must always hold
1. Every placement gets the score that a plain, one-at-a-time search gives it.
2. Ties break as they do in that plain search, so the same files always give the same route.
3. My route is one unbroken run. It never jumps, leaves the streets, or turns where two streets
   cross without meeting.
4. The length that I'm told is the length that I'll run, and the directions add up to it.
5. The directions' words alone leave me just one way to go, which is the route that's on the map.
6. When the tool can't find a route, it says so, and prints no route.
7. Listing a piece again never changes my answer.

## Other rules
- Among equal scores, the earlier pose wins, then the one further north, then further west. Poses
  go from upright around clockwise, and within each rotation from the largest to the smallest.
- A pose offers only its best position in each 16 by 16 patch for tracing.
- If the best matches give no route, each size's best are tried, and the larger size wins a tie.
- A placement has to lie wholly inside the town. The doodle is never mirrored.
- Distances are in the 3-4 chamfer metric, and stop at 255, which is 85 cells.
- The doodle's stroke is tried at 72% to 100% of the distance, since streets are less direct.
- A route's junctions are never further from the doodle than a fifteenth of its stroke.
- A route starts, finishes and turns around only at a point that a street lists. It may run a
  street more than once. It starts near the doodle's first point.
- A step of the directions may be up to a meter off, so that the steps add up to the total.
- Where a street leaves a junction in two ways with the same compass heading, the step goes only as
  far as the next point, and says `straight to` it. The way that the runner came by counts too.
- If a run isn't a loop and the text map's S hides its F, the legend says that the finish is beside
  the start.
- `--km` is from 0.001 to 10,000. `--svg` refuses to replace either input.
- If its output pipe is closed, as by `| head`, the tool ends quietly with exit code 141.
