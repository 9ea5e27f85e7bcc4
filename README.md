# Doodle Jogging Route Finder

Give it a doodle, a street map and a rough distance. It finds the place in town where a run would
best draw the doodle, and prints the route with a map and turn-by-turn directions.

    stet build -o tmp/doodlejog
    tmp/doodlejog town > tmp/town.txt
    tmp/doodlejog route doodles/heart.txt tmp/town.txt --km 8
    tmp/doodlejog route doodles/star.txt tmp/town.txt --km 10 --rotations 1 --svg tmp/star.svg
    tmp/doodlejog route doodles/cat.txt tmp/town.txt --km 5 --from 246,135
    tmp/doodlejog route doodles/heart.txt tmp/town.txt --km 8 --avoid "Elm Road"

`town` makes up a town of 500 by 500 cells, and takes `--seed` and `--size`. For the star,
`--rotations 1` keeps the star upright, and `--svg` also saves a sharper map. `route --help` lists
the other options. The exit code is 1 if it found no route, 2 for a bad file or option, and 3 if it
couldn't write its output.

## Running from home
With `--from X,Y`, the run starts and finishes at home, which is the listed point nearest to that cell.
Of two as near, it's the one further north, then further west. The run takes a shortest way out to
the drawing, and a shortest way back. An open doodle is drawn from its first end to its last. A loop
is joined and left at its listed point that's nearest to home along the streets.

`--km` is then about the whole run. `--transit P` limits the two ways together to P% of it, from 0 to
90 and 30 by default. Matches that are too far away, or can't be reached, don't crowd out near ones.
Nor do small, distant drawings crowd out large ones when you raise it.

    Length:  1900 m (150 m out, 1600 m drawing, 150 m back)

The directions say where the drawing starts and ends, and the `Doodle:` and `Match:` lines are about
the drawing alone. The ways are `░` on the text map, and dashed in the SVG picture.

## Keeping off a street
With `--avoid NAME`, the run never goes along any stretch of that street, though it may cross it or
turn at a junction with it. Give it once for each street. The name has to be whole and exact, capitals
included, as the town's file lists it, and any other is refused with exit code 2. Avoided streets still
show on both maps, and help to name the start and finish.

If the town's file lists the same stretch under several names, avoiding any of them keeps you off that
stretch. The rest of the other streets stay open, and all that's printed uses a stretch's first name.

With `--from`, each way is a shortest one that keeps off those streets, and both limits apply to it.
Home doesn't move, so if only avoided streets lead from it, the tool says that it's cut off. It says so
too if it finds no route, and the pieces that you can reach from home add up to less than half the
distance, though they wouldn't without `--avoid`. Neither message suggests raising `--transit`.

## Files
In both kinds of file, x grows to the right (east) and y downward (south), and a line that starts
with `#` is a comment.

A **doodle** is one stroke: points in any units, in the order that they're drawn. If it ends on its
first point, the run is a loop, and it needs no listed point near where you began drawing. The loop is
run in the doodle's direction. Without `--from`, it starts and finishes at whichever listed point on it
is nearest to the doodle's first point, as placed on the map. doodles/ has five to try.

    # A house
    0,10 0,4 5,0 10,4 10,10 0,10

A **town** gives its width and height in cells (up to 10,000) and a cell's width in meters (1 to
100), and then a line for each stretch of street. Streets are two-way, and straight between their
points. They connect only where they list the same point, so any other crossing is an overpass. A
piece, which is two points in a row, counts once, however often it's listed, in either direction and
under any name. Its first listing gives the name that's printed.

    town 40 40 10
    High Street: 5,2 5,22 5,38
    Mill Lane: 5,22 15,22 30,28

A name may hold a colon, but not one that's followed by a point, as in `A: 1,1 2,2B`. That's refused,
since it looks like two lines that are run together.

## Limits
- A rough distance means within 20%. If no route is that close, the tool says that it found none.
- An exact sum may be skipped, so long as the matches, scores and order are the plain search's.
- Runs start, finish and turn around only at listed points.
- Maps with a point in every cell may be slow. There are some times below.
- A file needs no final line break, so one that's cut short can't always be noticed.
- "Off the doodle" is measured against the doodle as it's redrawn with `--points`, so detail that the
  redrawing loses isn't counted.

## How it works
1. It builds a grid of each cell's distance to the nearest street (src/field.stet).
2. It redraws the doodle with 100 points, at 24 rotations and 8 sizes, and scores each of those at
   every position, by adding up the distances under its points (src/search.stet). SIMD first adds
   them rounded down to two bits, for 256 neighboring positions at once (src/screening.stet). Where
   that sum leaves a chance of being among the best, it adds them exactly, for 32 at once
   (src/scoring.stet). Where a map is empty, whole tiles of positions are ruled out before either
   (src/tile_bounds.stet).
3. It traces the 600 most promising matches along connected streets. src/tracing.stet defines the
   cheapest route, by Dijkstra's algorithm. src/sweeping.stet finds the same one far sooner, and
   leaves it to src/tracing.stet when two routes are too close to call. Where blocks repeat, the matches
   may be copies of one placement, and the first stands for the rest (src/repeats.stet). If no match
   gives a route of about the right length, or some are copies and any is the wrong length, it tries
   600 more, shared equally among the sizes.
4. It prints the route that stays closest to the doodle for its size, counting zigzags and a missed
   distance against it (src/planner.stet).

With `--avoid`, all of that is done in a copy of the town without those streets. The printed score, the
maps and the directions come from the whole town.

With `--from` (src/outings.stet), it first measures the ways from home (src/home.stet), and leaves out
the streets that no run of that distance could take. A grid guesses each cell's way from home
(src/way_grid.stet), and the search skips the placements whose ways look too long or too short
(src/leash.stet). It traces 300 matches, shared equally among the sizes, since small drawings score
better than large ones that are as close for their size. Each size then goes on until it has enough
*rivals*: runs of its own, or with ways short enough to leave room for it. If it has few, and some
drawings are too far, it's searched again without their streets, up to four times. If it still has
none, its last resort is its share of 600 matches without the guess.

On four cores, the 8 km heart takes about 15 ms and 6 MB, and a run in a city of 2,000 cells a side
about 0.1 s and 26 MB. A town of the largest size takes 3 to 4 s and about 480 MB. test/evening.py
times 70 typical runs. A run from home takes about as long, and up to 750 MB in the largest town.
`--avoid` takes about as long as if those streets weren't in the file, and about 65 MB more in the
largest town. A map of that size that's empty but for a few towns is no slower than a full one. In an
exact grid of 2,000 cells a side, a run of up to 50 km takes a second or less.

Some runs are much slower:
- Finding that there's no run from home takes 0.15 s for a 10 km spiral with `--transit 0`, but can take
  12 to 25 s in a city of 2,000 cells. For a 100 km spiral in the largest town, it takes 2 to 3 minutes
  and 1 GB.
- A long run from home in an exact grid of 2,000 cells often takes several seconds, and can take over
  half a minute.
- The largest town takes 15 to 20 s if its streets are many cells apart all over it, as they are when
  its cells are a meter wide.
- An exact grid of the largest size takes 5 to 12 s and 850 MB at 48 km, and 40 s at 200 km.

A 21 km spiral, which takes 0.15 s in a made-up town, takes:
- 3 s if more than 16 pieces of street meet at any one junction
- 20 s if the streets list a point in every cell, and over a minute if those cells are a meter wide.
  So list just the bends and the junctions.

## What's proved, and what isn't
The proofs say what's true of a route that's found. They don't say that one will be found, and they
don't rule out a panic. Their lemmas are in src/proofs/.

They also leave out the first and last steps, which are only tested: reading the two files, handing
`--km`, `--from` and `--transit` to the planner, and turning the route into words, figures and maps.

**Proved**
- **The search** (`search.best_matches`) finds the same matches as a plain, one-at-a-time search, with
  the same scores and in the same order, ties included. Both keep only the best position in each 16 by
  16 patch, for each rotation and size. With `--from`, this holds for one size at a time, among the
  positions whose ways look about the right length. What the search is given is only tested: the
  distance grid, the turned and sized doodles, and that guess at the ways. So are merging the sizes'
  matches, leaving out copies, handing the rest on to be traced, and the score that's printed.
- **The streets** (`Town`, `planner.plan`). The route goes only along the town's pieces of street, and
  has the right name for each. Adding a street to the town adds just its new pieces, so a piece that's
  listed again counts once and keeps its first name. Streets meet just where they list the same point.
  That listing a piece again, under a name that isn't avoided, changes nothing that's printed or saved
  is only tested.
- **The length** (`Route`, `planner.plan`). Each piece's length is its straight distance to the nearest
  nanometer, and a route's length is their sum, to the nearest meter. The route is within 20% of the
  distance asked for.
- **A run from home** (`planner.plan`) starts and finishes at the listed point that's nearest to the
  cell given, ties included. Its way out and its way back are each a shortest one that keeps off the
  avoided streets. Together they're within `--transit`, and the whole run is within the 20%. Three
  things are only tested: that adding the ways leaves the drawing whole, that a loop is joined and left
  at its nearest point, and that the ways still keep to the limit once they're rounded for printing.
- **Avoided streets** (`planner.plan`, `main`, `Draft.add_street`, `Town.without`). No piece of the run,
  in the drawing or on either way, is listed under a name that was given to `--avoid`, first or later,
  in either direction. Leaving those pieces out of the town leaves every other one in it. Home is where
  it would be without the option. Refusing an unknown name, saying that home is cut off, and ranking the
  matches on the streets that are left are only tested.
- **The directions** (`directions.steps`). If you don't turn back within a step, its street, heading,
  distance and end point leave you just one way to go, and those ways make up the route. A step goes
  "straight to" its end just when its street leaves the junction in more than one way with that heading.
  The steps add up to exactly the route's length. From home, the way out, the drawing and the way back
  each have their own steps, which add up to that part's length. Whether a turn is left or right, and
  that a heading is the nearest compass point, are only tested.
- **No route** (`main`). If the planner finds none, no route is printed or saved, and the tool ends
  with a message and exit code 1. A report that's printed is made from the plan that was found.

**Checked on every route as it's traced**
- It's unbroken, ways and all, and a loop ends where it starts. It's proved that the chosen route
  can't skip these checks. A route that failed one would stop the program, and that none does is only
  tested.

**Only tested**
- The quick tracer gives the route that Dijkstra's algorithm does, ties included. That rests on its
  margin for rounding. test/tracing_limits.stet compares the two in the largest town, with 257
  points, on the longest strokes and in near ties. Wherever the quick one answers,
  their costs have to agree to a tenth of the margin.
- The distance grid, the town that's read, the likeness and the choice of a route are compared with
  plain versions.
- Reading and posing the doodle, and turning a plan into text and pictures. test/routes.py checks the
  printed directions and the SVG map against the town's file, without the program's code, in towns of
  up to the largest size, and runs from home in towns of up to 2,000 cells a side.
- That a loop is found wherever its drawing began, runs in the doodle's direction, and starts at its
  nearest listed point. A loop is the cheapest through one link near the doodle's first point, so
  drawing it from elsewhere may give another.
- That it finds a route at all, and that the route looks like the doodle. It does for the sample
  doodles, and for straight strokes in a grid of streets. It only traces the best matches, so it can
  miss a route that exists. In a grid, a run of just a few blocks may have none, or a poorer one, though
  `--rotations 1` finds it.
- That a grid city gives a close picture quickly, without `--from`. test/grids.py holds 195 runs to the
  figures in NOTES.md. test/empty_maps.py times maps that are mostly empty.
- That raising `--transit` doesn't cost a good picture. test/transit.py holds 150 runs to the figures
  in NOTES.md. A higher limit spreads the sizes further apart, and each has only its share of the
  matches, so one run may still be poorer than at the default, or than with `--sizes 1`. Where there
  are few streets, a higher limit may find no route though a lower one did.
- That a run from home is found, and isn't crowded out. test/homes.py asks for one for each sample
  doodle at 5 and 10 km from nine in ten random homes, in at most twice the usual time. Where a dense
  grid passes over home's own streets, the picture may not be the closest.
