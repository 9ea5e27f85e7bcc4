# Reviews

## 2027-01-07, after `--avoid` (d70de92)
I found no bug. Some known gaps could hurt a user, and they're listed below for the owner to decide.

### What I tried
- 8,000 random runs in grids, tangles, thin towns and made-up towns, with random doodles and mixes of
  every option. A separate checker followed each of the 1,861 printed routes through the town's file,
  by the directions' words. It checked the lengths, both limits, home, the shortest ways, where a loop
  is joined, and the avoided streets. None was wrong, and no run panicked or took over 10 s.
- 600 runs that avoid 1 to 30 streets of the default town. Reordering and repeating the names changed
  neither the stroke nor the gap, and the only runs with no route were 10 whose home was cut off.
- Towns built from a known answer, and grids that are full of ties.
- 699 runs from home that have a route at the default `--transit`. Each still has one at 50 and 90.
- Names with commas, quotes, dashes, double spaces and other scripts. Files that are doubled or cut
  short. `--svg` through a link to an input, or into a missing folder. A full disk.
- The least and greatest `--km`, the most rotations, sizes and points, and the largest town.

### For the owner to decide, worst first
1. **An avoided street can still be run under another name, with no warning** (the open question in
   NOTES.md). With the doodle `0,0 1,0 1,1 0,1 0,0`, `--km 1 --avoid A1` and this town, the name is
   accepted, and step 1 is 250 m along High Street from 10,10 to 35,10. The file also lists that
   stretch as A1, and the ticket says that a name covers every stretch of its street.

       town 60 60 10
       High Street: 10,10 35,10
       A1: 10,10 35,10 50,10
       East: 35,10 35,35
       South: 35,35 10,35
       West: 10,35 10,10

2. **Raising `--transit` can lose the only route.** With the doodle `284,261 246,202 266,215`,
   `--km 2.414 --from 205,237` and this town, `--transit` 62 and 80 give a run of 2414 m, at most 2 m
   off the doodle. At 70 and 90 there's no route. In 600 such runs, each in a town built around a run
   that fits, 22 found none. README.md allows for a miss, and I saw no such loss in the made-up town.

       town 500 500 10
       K: 284,261 246,202 266,215
       Spur: 205,237 284,261
       Back: 205,237 266,215

3. **A home that's cut off one junction out gets advice that can't help.** Add the dead end
   `Close: 252,137 251,134` to the default town, and ask for the heart with `--km 5 --from 252,137
   --avoid "Poplar Street" --avoid "27th Avenue"`. The message blames the matches and the distance,
   says "Try raising --transit", and doesn't mention the avoided streets.
4. **A town's file that's cut inside its last number gives a street that isn't there.** If
   `A: 10,10 35,10 35,35` loses its last digit, the doodle `0,0 25,0 25,-7` at 0.32 km is sent 70 m
   north to 35,3, with no warning. README.md names this limit.
5. **Some runs are slow,** on four cores:
   - The spiral with `--km 100 --from 5000,5000 --transit 0`, in `town --size 10000`, takes 160 s to
     say that there's no route. README.md says 2 minutes.
   - Meter-wide cells make the largest town take 20 s, where README.md says 3 to 4 s. I multiplied each
     point of `town --size 1000` by 10, under `town 10000 10000 1`, and asked for the 8 km heart. The
     same streets in 10 m cells take 0.2 s, and give a run of the same length.
   - A 21 km spiral in the default town takes 15 s with a point in every cell, and 3 s with a junction
     of 17 pieces, much as README.md says.
