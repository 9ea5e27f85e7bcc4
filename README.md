# Doodle Jogging Route Finder

Some runners like their recorded track to draw a picture. Give this command a doodle, a street map and
a rough distance, and it finds the place in town where a run would best draw that doodle. It prints the
route with a map and turn-by-turn directions.

## Find a route
These commands build the tool, make up a town, and ask for a heart of about 8 km. Run them from this
folder.

    stet build -o tmp/doodlejog
    tmp/doodlejog town > tmp/town.txt
    tmp/doodlejog route doodles/heart.txt tmp/town.txt --km 8

The last one prints this, with 30 steps in all:

    ······  · ·········  ·  ······························· ·············  ····
    ···········   ···········  ····  ············· ·· ···  ··········· ········
      · ············  ·  ▄▄▄▄·········  ·  · ······ ·  · ········ ·· ··········
    ······ ·   ·▄▄▄▀▀▀▀▀▀·  █▄▄▄▄▀█······· ·· ·  ················  ···········
     ·· ·······▄▀·  ···· ··· · ·  ▀▄▄▄▄············  ·········· ··········  ···
    · · ······█······  · ···········  █  ▄················ ·  ·············  ··
    ·····  ·█▀·  ··········  ··········▀▀█  ·····  · ·  ·············· ········
     · ···▄▀······  ··········  ··  ······█························  ·  ·······
    ···  ▄█· ········  · ············  ·  █  ·  ·················  ···········
    ·····█··· · ·········  ·  ·············█··  ·· ·····  ·  ·  ··········  · ·
      ···█······  ·  · ········· ·  ·······█·············· ···············  ···
    ···· █ ············ ·  ···········  ·  █  ····▄▄▄▄▄▀▀▀▄▄▄▄▄·········  ·····
    ·····█···  ·  ···········     ··········█  ·  █  ··  ·  ··█▄▄▄  ·  ········
    ·····█········ ·  · ············    ·▄▄▄█▀▀▀▀▀▀····  ·  ·   ··▀▀▀█  ····  ·
    · ··  █ ············ ··  ··········· ·· ········  ···············█······  ·
    ······█···  ·  ············ ·· ········· ·  ·  ·  ········ ···· ·█▄▄▄  ····
    · ····▀▄·········  ·  ·····  ·· ·  · ·····   · ··· ·  ·  · ··  ······█·····
    ··  ·  █ ···········  ··  · ·········  ·  · ·························█·····
     ······█· ·   · ·· ·········  · ············ ·  ·  ······· ··········█·····
    ·······▀▄·········· ·  ···········  ·  ·············   ············· █  ···
         ·  █  · ············· ·  ·······  ··  ·  ············· ·  ·  · ·█·····
    ·········█··· ··  ··············  ·  ··········  ·  ·················█·····
    ·········█···  ····   ·  ·············  ··········  ·········  ·····▄█··· ·
    ·······  █▄▄▄···· ········  ·  ··········  ·   ········· ·· ·  ·  · ▀▄ · ··
     · ·   · ▀·  █  ·  ··············  ············  ·················█▀▀▀·····
     ············█······· ·   · ·····  · ·· ··········· ·  ··········▄█········
      ············█············· · ··········· ·· ·········· ·  · ·  █······
      ·  ····  ·  █  ·  ··········· ·  · ··········  ·  ········█▀▀▀▀▀ ········
      ············▀▄·····  ·  ··········· ·  · ·········· ·  ▄▄█···············
       ····  ······█···········  ·  ············  ▄▄▄▄▀▀▀▀▀▀▀  · ·············
       ············█  ·  ············  ·  ▄▄▄▄▄▄▀▀  ·· ···········  · ·  · ·  ·
       ·· ·· ·  ·  █······  · ··▄▄▄▄▄▄▄▀▀▀··· ·········· ·  ···················
        ···········█·····█▀▀▀▀▀▀ ·  ·········· · · ·········         ·
        ···········█··▄▄▄█···········  ···  ······· · ······         · ····
       ········ ·  █  █  ···· ··············· ······  ·        ······· · ··
        ·  ·  ·····S▀▀▀········  · ············ · ·····        · ············
        ······························· ·· ········    ···········  ·   ·······
        ··············· ····· · ············ ···· ·     ············· ···  · ·
    S start and finish, █ route, · streets. North is up. 2384 m across.

    Length:  7847 m
    Start:   54,261 (Ginkgo Road and 5th Avenue)
    Finish:  back at the start
    Doodle:  turned 30 degrees clockwise, with a stroke of 7040 m
    Match:   chamfer score 313, and the route is typically 20 m off the doodle

      1. Start on 5th Avenue, heading north, for 751 m to 44,187
      2. Turn left onto Tamarack Street, heading west, for 92 m to 35,189
      3. Turn right onto 4th Avenue, heading north, for 957 m to 20,95
         ...
     30. Turn right onto Ginkgo Road, heading west, for 80 m to 54,261

The `Doodle:` line says how the doodle was turned, and how long its line is at the size that was chosen.
The `Match:` line says how well it fits the streets, and lower is better for both of its numbers.

The made-up town is 500 by 500 cells of 10 m, and `town` takes `--seed` and `--size` to make another.
`route --help` lists all of the options for a route. This example keeps a star upright, and also saves a
sharper map as an SVG picture:

    tmp/doodlejog route doodles/star.txt tmp/town.txt --km 10 --rotations 1 --svg tmp/star.svg

The exit code is 1 if the tool found no route, 2 for a bad file or option, and 3 if it couldn't write its
output.

### Run from home
    tmp/doodlejog route doodles/cat.txt tmp/town.txt --km 5 --from 246,135

With `--from X,Y`, the run starts and finishes at home, which is the listed point nearest to that cell.
Of two as near, it's the one further north, then further west. The run takes a shortest way out to
the drawing, and a shortest way back. An open doodle is drawn from its first end to its last. A loop
is joined and left at its listed point that's nearest to home along the streets.

`--km` is then about the whole run. `--transit P` limits the two ways together to P% of it, from 0 to
90 and 30 by default. Places that are too far away, or can't be reached, don't crowd out near ones.
Nor do small, distant drawings crowd out large ones when you raise it. The length is given in parts:

    Length:  5669 m (81 m out, 5507 m drawing, 81 m back)

The directions say where the drawing starts and ends, and the `Doodle:` and `Match:` lines are about
the drawing alone. The ways are `░` on the text map, and dashed in the SVG picture.

### Keep off a street
    tmp/doodlejog route doodles/heart.txt tmp/town.txt --km 8 --avoid "Elm Road"

With `--avoid NAME`, the run never goes along any stretch of that street, though it may cross it or
turn at a junction with it. Give it once for each street. The name has to be whole and exact, capitals
included, as the town's file lists it, and any other is refused with exit code 2. Avoided streets still
show on both maps, and help to name the start and finish.

If the town's file lists the same stretch under several names, avoiding any of them keeps you off that
stretch. The rest of the other streets stay open, and all that's printed uses a stretch's first name.

With `--from`, each way is a shortest one that keeps off those streets, and both limits apply to it.
Home doesn't move, so if only avoided streets lead from it, the tool says that it's cut off. It says so
too if it finds no route, and the pieces that you can reach from home add up to less than half the
distance, though they wouldn't without `--avoid`. Neither message suggests raising `--transit`.

### Use your own doodle or town
In both kinds of file, x grows to the right (east) and y downward (south), and a line that starts
with `#` is a comment.

A **doodle** is one stroke: points in any units, in the order that they're drawn. If it ends on its
first point, the run is a loop, and it needs no listed point near where you began drawing. The loop is
run in the doodle's direction. Without `--from`, it starts and finishes at whichever listed point on it
is nearest to the doodle's first point, as placed on the map. doodles/ has five to try.

    # A house
    0,10 0,4 5,0 10,4 10,10 0,10

A **town** gives its width and height in cells (up to 10,000) and a cell's width in meters (1 to
100), and then a line for each stretch of street. Streets are two-way, and straight between their
points. They connect only where they list the same point, so any other crossing is an overpass. A
piece, which is two points in a row, counts once, however often it's listed, in either direction and
under any name. Its first listing gives the name that's printed.

    town 40 40 10
    High Street: 5,2 5,22 5,38
    Mill Lane: 5,22 15,22 30,28

A name may hold a colon, but not one that's followed by a point, as in `A: 1,1 2,2B`. That's refused,
since it looks like two lines that are run together.

## What's proved, and what's only tested
The proofs say what's true of a route that's found. They don't say that one will be found, and they
don't rule out a crash. They also leave out the first and last steps, which are only tested: reading the
two files, handing `--km`, `--from` and `--transit` to the planner, and turning the route into words,
figures and maps.

`stet prove --thorough` checks the proofs, and `stet test --thorough --scripts` runs the tests.

### Proved
- **The route keeps to the streets** (`planner.plan`, `Town`). It goes only along the town's pieces of
  street, and has the right name for each. Streets meet just where they list the same point. Adding a
  street to the town adds just its new pieces, so a piece that's listed again counts once and keeps its
  first name.
- **The length is true** (`planner.plan`, `Route`). Each piece's length is its straight distance to the
  nearest nanometer, and a route's length is their sum, to the nearest meter. The route is within 20% of
  the distance that was asked for.
- **The directions lead just one way** (`directions.steps`). If you don't turn back within a step, its
  street, heading, distance and end point leave you one way to go, and those ways make up the route. A
  step goes "straight to" its end just when its street leaves the junction in more than one way with that
  heading. The steps add up to exactly the route's length. From home, the way out, the drawing and the way
  back each have their own steps, which add up to that part's length.
- **A run from home starts and finishes there** (`planner.plan`), at the listed point that's nearest to
  the cell given, ties included. Its way out and its way back are each a shortest one that keeps off the
  avoided streets. Together they're within `--transit`, and the whole run is within the 20%.
- **The run keeps off avoided streets** (`planner.plan`, `main`, `Draft.add_street`, `Town.without`). No
  piece of it, in the drawing or on either way, is listed under a name that was given to `--avoid`, first
  or later, in either direction. Every other piece stays open, and home is where it would be without the
  option.
- **The tool says so when it finds no route** (`main`). It then prints and saves none, and ends with a
  message and exit code 1. A report that's printed is made from the plan that was found.
- **The fast search agrees with a plain one** (`search.best_matches`). It finds the same places for the
  doodle as a search that tries them one at a time, with the same scores and in the same order, ties
  included. Both keep only the best position in each patch of 16 by 16 cells, for each rotation and size.
  With `--from`, this holds for one size at a time, among the positions whose ways look about the right
  length.

### Checked on every route
Each route is checked as it's made, to see that it's unbroken, ways and all, and that a loop ends where
it starts. It's proved that the chosen route can't skip these checks. A route that failed one would stop
the program, and it's only tested that none does.

### Only tested
- **A route is found, and it looks like the doodle.** The tests ask this of the sample doodles, and of
  straight strokes in a grid of streets. test/grids.py holds 195 runs in grid cities to the figures in
  NOTES.md, and test/empty_maps.py times maps that are mostly empty.
- **A run from home is found, and more `--transit` doesn't spoil it.** test/homes.py asks for each sample
  doodle at 5 and 10 km from nine in ten random homes, in at most twice the usual time. test/transit.py
  holds 150 runs to the figures in NOTES.md.
- **A loop is run as it was drawn.** It's found wherever its drawing began, runs in the doodle's
  direction, and starts at its nearest listed point.
- **The ways fit the drawing.** Adding them leaves the drawing whole, a loop is joined and left at its
  nearest point to home, and the ways still keep to their limit once they're rounded for printing.
- **What's printed and saved shows the route.** That includes whether a turn is left or right, that a
  heading is the nearest compass point, and the score. test/routes.py checks the directions and the SVG
  map against the town's file, without the program's code. It does so in towns of up to the largest size,
  and for runs from home in towns of up to 2,000 cells a side.
- **The files and names are read rightly.** The town is compared with a plain reader's. Listing a piece
  again, under a name that isn't avoided, changes nothing that's printed or saved. An unknown name to avoid
  is refused, and a home that's cut off is called so.
- **The search is given the right things, and its answer is used rightly.** This covers the grid of
  distances, the turned and sized doodles, the guess at the ways from home, and ranking the matches
  without the avoided streets. It also covers merging the sizes' matches, leaving out copies of a match, measuring
  the likeness and choosing a route. The grid, the likeness and the choice are compared with plain versions.
- **The quick tracer gives the route that Dijkstra's algorithm does,** ties included. That rests on its
  margin for rounding. test/tracing_limits.stet compares the two in the largest town, with 257 points, on
  the longest strokes and in near ties. Wherever the quick one answers, their costs have to agree to a
  tenth of the margin.

## Limits and slow runs
- A rough distance means within 20%. If no route is that close, the tool says that it found none.
- Runs start, finish and turn around only at listed points.
- The tool only follows up the most promising places, so it can miss a route that exists. In a grid, a
  run of just a few blocks may have none, or a poorer one, though `--rotations 1` finds it.
- A higher `--transit` spreads the sizes further apart, and each has only its share of the places. So one
  run may still be poorer than at the default, or than with `--sizes 1`. Where there are few streets, a
  higher limit may find no route though a lower one did.
- Where a dense grid passes over home's own streets, the picture may not be the closest.
- A loop is traced through one piece of street near the doodle's first point, so drawing the same loop
  from elsewhere may give another route.
- "Off the doodle" is measured against the doodle as it's redrawn with `--points`, so detail that the
  redrawing loses isn't counted.
- A file needs no final line break, so one that's cut short can't always be noticed.

On four cores, the 8 km heart takes about 20 ms and 6 MB, and a run in a city of 2,000 cells a side
about 0.1 s and 26 MB. A town of the largest size takes 3 to 4 s and about 480 MB, and a map of that size
that's empty but for a few towns is no slower. A run from home usually takes about as long, and up to
750 MB in the largest town. `--avoid` takes about as long as if those streets weren't in the file, and
about 65 MB more in the largest town. In an exact grid of 2,000 cells a side, a run of up to 50 km without
`--from` takes a second or less. test/evening.py times 70 typical runs.

Some runs are much slower:
- Finding that there's no run from home takes 0.15 s for a 10 km spiral with `--transit 0`, but can take
  12 to 25 s in a city of 2,000 cells. For a 100 km spiral in the largest town, it takes 2 to 3 minutes
  and 1 GB.
- A long run from home in an exact grid of 2,000 cells often takes several seconds, and can take over
  half a minute.
- The largest town takes 15 to 20 s if its streets are many cells apart all over it, as they are when
  its cells are a meter wide.
- An exact grid of the largest size takes 5 to 12 s and 850 MB at 48 km, and 40 s at 200 km.

A 21 km spiral, which takes about 0.1 s in a made-up town, is slow in two kinds of town:
- It takes 3 s if more than 16 pieces of street meet at any one junction.
- It takes 20 s if the streets list a point in every cell, and over a minute if those cells are a meter
  wide. So list just the bends and the junctions.

## How it works
src/main.stet is the command, and the other modules in src/ only compute.

1. **It reads the files.** town_file.stet builds the map in town.stet, which is measured by cells.stet and
   lengths.stet. doodle.stet redraws the doodle with 100 points. town_maker.stet makes up towns.
2. **It picks a planner.** planner.stet takes any avoided streets out of the town, and calls anywhere.stet,
   or outings.stet for a run from home. Both planners take the next three steps.
3. **It finds matches,** which are the places where the doodle lies closest to the streets (matching.stet).
   field.stet gives each cell its distance to the nearest street, and poses.stet gives the doodle 24
   rotations and 8 sizes. search.stet scores each of those at every position, by adding up the distances
   under its points with SIMD (scoring.stet). It may skip an exact sum, so long as the matches, scores and
   order are the plain search's. For that, tile_bounds.stet rules out the empty parts of a map, and
   screening.stet adds up rough distances for 256 positions at once.
4. **It traces the 600 best matches** along connected streets (drawings.stet). tracing.stet defines the
   cheapest route, by Dijkstra's algorithm. sweeping.stet finds the same one far sooner, and leaves it to
   tracing.stet when two routes are too close to call. Where blocks are all alike, copies.stet lets one
   match stand for its copies.
5. **It chooses the route** that stays closest to the doodle for its size, counting zigzags and a missed
   distance against it (plans.stet).
6. **It prints the route** on the whole town, avoided streets included (report.stet, text_map.stet,
   directions.stet and svg_map.stet).

A run from home adds a way out and a way back, which home.stet finds and budget.stet limits. Its search
starts with 300 matches, shared equally among the sizes, and keeps to the places whose ways look about the
right length (vicinity.stet, way_grid.stet and leash.stet). outings.stet says when it looks further.
