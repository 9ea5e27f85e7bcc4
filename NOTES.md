# Notes

## Open questions
- The spec asks for "a rough distance" and doesn't say how rough. A route counts if it's within
  20% of the distance asked for. If none is, the tool says that it found no route.

## Rules that must always hold
1. Every placement gets the score that a plain, one-at-a-time search gives it.
2. Ties break as they do in that plain search, so the same files always give the same route.
3. My route is one unbroken run. It never jumps, leaves the streets, or turns where two streets
   cross without meeting.
4. The length that I'm told is the length that I'll run, and the directions add up to it.
5. If I follow the directions, I run the route that's on the map.
6. When the tool can't find a route, it says so, and prints no route.
