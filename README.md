# Doodle Jogging Route Finder

Give it a doodle, a street map and a rough distance. It finds the place in town where a run would
best draw the doodle, and prints the route with a map and turn-by-turn directions.

    stet build -o tmp/doodlejog
    tmp/doodlejog town > tmp/town.txt
    tmp/doodlejog route doodles/heart.txt tmp/town.txt --km 8
    tmp/doodlejog route doodles/star.txt tmp/town.txt --km 10 --rotations 1 --svg tmp/star.svg

`town` makes up a town of 500 by 500 cells, and takes `--seed` and `--size`. In the last line,
`--rotations 1` keeps the star upright, and `--svg` also saves a sharper map. `route --help` lists
the other options. The exit code is 1 if it found no route, 2 for a bad file or option, and 3 if it
couldn't write its output.

## Files
In both kinds of file, x grows to the right (east) and y downward (south), and a line that starts
with `#` is a comment.

A **doodle** is one stroke: points in any units, in the order that they're drawn. If it ends on its
first point, the run is a loop. doodles/ has five to try.

    # A house
    0,10 0,4 5,0 10,4 10,10 0,10

A **town** gives its width and height in cells (up to 10,000) and a cell's width in meters (1 to
100), and then a line for each stretch of street. Streets are two-way, and straight between their
points. They connect only where they list the same point, so any other crossing is an overpass.

    town 40 40 10
    High Street: 5,2 5,22 5,38
    Mill Lane: 5,22 15,22 30,28

## How it works
1. It builds a grid of each cell's distance to the nearest street (src/field.stet).
2. It redraws the doodle with 100 points, at 24 rotations and 8 sizes, and scores each of those at
   every position, by adding up the distances under its points (src/search.stet). SIMD first adds
   them rounded down to two bits, for 256 neighboring positions at once (src/screening.stet). Where
   that sum leaves a chance of being among the best, it adds them exactly, for 32 at once
   (src/scoring.stet).
3. It traces the 600 most promising matches along connected streets. src/tracing.stet defines the
   cheapest route, by Dijkstra's algorithm. src/sweeping.stet finds the same one far sooner, and
   leaves it to src/tracing.stet when two routes are too close to call.
4. It prints the route that stays closest to the doodle for its size, counting zigzags and a missed
   distance against it (src/planner.stet).

On four cores, the 8 km heart takes about 15 ms and 6 MB, and a run in a city of 2,000 cells a side
about 0.1 s and 26 MB. A town of the largest size takes 3 to 4 s and about 480 MB. Tracing is about
ten times slower if streets are listed twice, so that routes tie, or if more than 16 pieces of
street meet at one junction. test/evening.py times 70 typical runs.

## What's proved, and what isn't
**Proved**
- Each lane of the exact vector sum equals the plain sum of the distances that it's given, with no
  overflow. That it's given the right distances for each placement is only tested.
- A route is unbroken, and is made of the town's own pieces of street. This is checked on every
  route as it's made, and it's proved that no route can skip the check and that no unbroken run
  fails it.
- Each piece's length is its straight distance to the nearest millimeter, and a route's length is
  their sum, to the nearest meter. The directions' distances add up to exactly that.
- The route that's chosen is within 20% of the distance asked for.

**Only tested**
- Every placement's score, the matches that are picked and their order, ties included, equal a
  plain search's. That's tested on generated towns, and on every placement of one full-size search.
- The rough sum never rules out a placement that could have been picked.
- The quick tracer gives the route that Dijkstra's algorithm does, ties included. The distance grid,
  the town that's read, the likeness and the choice of a route are compared with plain versions too.
- The distance grid, reading the files, and turning all of the above into text and pictures.
  test/routes.py checks printed routes against the town's file, without the program's code.
- Following the directions gives the route, and a loop ends where it starts.
- It says so when it finds no route, and finds a close one for the sample doodles. The search only
  traces the best matches, so it can miss a route that exists.
