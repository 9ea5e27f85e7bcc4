# Reviews

## 2027-01-07, after `--avoid` (d70de92)
I found no bug. Some known gaps could hurt a user, and they're listed below for the owner to decide.

### What I tried
- 8,000 random runs in grids, tangles, thin towns and made-up towns, with random doodles and mixes of
  every option. A separate checker followed each of the 1,861 printed routes through the town's file,
  by the directions' words. It checked the lengths, both limits, home, the shortest ways, where a loop
  is joined, and the avoided streets. None was wrong, and no run panicked or took over 10 s.
- 600 runs that avoid 1 to 30 streets of the default town. Reordering and repeating the names changed
  neither the stroke nor the gap, and the only runs with no route were 10 whose home was cut off.
- Towns built from a known answer, and grids that are full of ties.
- 699 runs from home that have a route at the default `--transit`. Each still has one at 50 and 90.
- Names with commas, quotes, dashes, double spaces and other scripts. Files that are doubled or cut
  short. `--svg` through a link to an input, or into a missing folder. A full disk.
- The least and greatest `--km`, the most rotations, sizes and points, and the largest town.

### For the owner to decide, worst first
1. **An avoided street can still be run under another name, with no warning** (the open question in
   NOTES.md). With the doodle `0,0 1,0 1,1 0,1 0,0`, `--km 1 --avoid A1` and this town, the name is
   accepted, and step 1 is 250 m along High Street from 10,10 to 35,10. The file also lists that
   stretch as A1, and the ticket says that a name covers every stretch of its street.

       town 60 60 10
       High Street: 10,10 35,10
       A1: 10,10 35,10 50,10
       East: 35,10 35,35
       South: 35,35 10,35
       West: 10,35 10,10

2. **Raising `--transit` can lose the only route.** With the doodle `284,261 246,202 266,215`,
   `--km 2.414 --from 205,237` and this town, `--transit` 62 and 80 give a run of 2414 m, at most 2 m
   off the doodle. At 70 and 90 there's no route. In 600 such runs, each in a town built around a run
   that fits, 22 found none. README.md allows for a miss, and I saw no such loss in the made-up town.

       town 500 500 10
       K: 284,261 246,202 266,215
       Spur: 205,237 284,261
       Back: 205,237 266,215

3. **A home that's cut off one junction out gets advice that can't help.** Add the dead end
   `Close: 252,137 251,134` to the default town, and ask for the heart with `--km 5 --from 252,137
   --avoid "Poplar Street" --avoid "27th Avenue"`. The message blames the matches and the distance,
   says "Try raising --transit", and doesn't mention the avoided streets.
4. **A town's file that's cut inside its last number gives a street that isn't there.** If
   `A: 10,10 35,10 35,35` loses its last digit, the doodle `0,0 25,0 25,-7` at 0.32 km is sent 70 m
   north to 35,3, with no warning. README.md names this limit.
5. **Some runs are slow,** on four cores:
   - The spiral with `--km 100 --from 5000,5000 --transit 0`, in `town --size 10000`, takes 160 s to
     say that there's no route. README.md says 2 minutes.
   - Meter-wide cells make the largest town take 20 s, where README.md says 3 to 4 s. I multiplied each
     point of `town --size 1000` by 10, under `town 10000 10000 1`, and asked for the 8 km heart. The
     same streets in 10 m cells take 0.2 s, and give a run of the same length.
   - A 21 km spiral in the default town takes 15 s with a point in every cell, and 3 s with a junction
     of 17 pieces, much as README.md says.

## 2027-01-07, a second look (b6111b6)
I found one bug, and three more gaps for the owner. The worst of them show in a city whose streets are
an exact grid. `grid SIDE BLOCK` below means the town that this script prints for those two numbers:

    import sys
    side, block = map(int, sys.argv[1:])
    at = range(0, side, block)
    print("town", side, side, 10)
    for y in at: print(f"S{y}:", *(f"{x},{y}" for x in at))
    for x in at: print(f"A{x}:", *(f"{x},{y}" for y in at))

### The bug
**In a grid city, some distances take minutes, while others beside them take under a second.**
- Input: `route doodles/heart.txt TOWN --km 48`, in `grid 2000 6`, which has 60 m blocks.
- Right: a route in a few seconds at most. README.md gives about 0.1 s for a city of 2,000 cells a side.
  Neither of its slow kinds of town applies, since this one lists only junctions, of at most four
  pieces. `--km 47` takes 0.4 s here, and so does `--km 48` in `town --size 2000`.
- Seen: 106 s and 109 s in two tries on four cores, with nothing printed meanwhile, and then a good
  route. `--rotations 1` is no quicker. `--km 51` takes 138 s, and `--km 49` takes 87 s.
- It isn't just that town or doodle. In `grid 2000 8`, the heart at 45 km takes 28 s, and the fish at
  42.2 km takes 17 s.

### For the owner to decide, worst first
1. **In a grid, the picture is often far poorer than the streets allow, and now and then there's none.**
   README.md says that a route can be missed, but also that the sample doodles get one that looks like
   them. The printed meters off the doodle are true, but nothing hints that a better run exists.
   - In `grid 2000 8`, the fish at `--km 42.2` is 50,560 m of large steps, 193 m off the doodle. At
     `--km 42` it's 40,160 m and 21 m off, which would have done for 42.2 too.
   - Of 120 runs of the sample doodles at 21 to 45 km, in `grid 2000` with blocks of 6, 8 and 10, 24
     were 54 to 241 m off. The others that finished were 14 to 32 m off, and 25 such runs in
     `town --size 2000` were all 24 to 28 m off.
   - In `grid 500 8`, the heart at 12 km is lopsided and 60 m off. `--rotations 1`, whose poses are
     among the default's, gives a clean one that's 19 m off.
   - In `grid 500 12`, the star at 1 km has no route, and with `--rotations 1` it has one.
   - It's rarer in small grids. Of 3,626 runs in grids of 500 cells that have a route with
     `--rotations 1`, the default lost it in 8, and was over twice as far off for its size in 21.
2. **A map that's mostly empty is slow to say that there's no route.** Change the default town's first
   line to `town 10000 10000 10`, and ask for the heart at 30 km. That takes 93 s, and under a second
   with the line as it was. README.md gives 3 to 4 s for the largest town, as the heart at 8 km does take.
3. **A run from home can be slow in a mid-sized city too.** In `town --size 2000`, the doodle
   `1,0 0,0 0,1 1,1 0,1 0,2 1,2` with `--km 30 --from 800,888 --transit 10` takes 24 s to find no route.
   Of 299 runs of 10 to 50 km in cities of that size, most of them from home, 21 took over 5 s.

### What else I tried
- 10,500 random runs in made-up, grid, honeycomb, ring-and-spoke and tangled towns, with cells of 1 to
  100 m. None panicked. Each gave the same answer on fewer cores, and with 20 pieces listed again.
- For their 8,371 routes, a separate checker worked out the chamfer score, the stroke, that junctions
  keep within a fifteenth of it, and which way round a loop with a clear inside goes. All agreed. So did
  the meters off the doodle, to a fifth and a meter, but for five routes that were out by at most 6 m.
- 1,813 runs with `--avoid` had the same length and pose as with those streets deleted from the file.
- Rule 11 in NOTES.md, in nine towns that the tests don't use, and nine homes in ten, in three more.
  Both hold.
- Doodles that retrace themselves, go round 33 times, shake, nearly close or have a million points.
  Suburbs full of dead ends, curving streets, country roads, and a motorway that joins nothing.
- Both files through pipes, and with CR LF line ends. Bare CRs and UTF-16 are refused. `--svg` to
  standard output, or to a hard link to an input, and a closed standard output. Names with markup,
  joiners and noncharacters all give a well-formed SVG picture.
