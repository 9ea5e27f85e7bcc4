import ./doodle as doodles
import ./matching { best_of_all }
import ./network { Network }
import ./planner
import ./plans { Request }
import ./poses { poses_of, sizes_for }
import ./sample_doodles { square }
import ./sample_streets { all_grid }
import ./town { Town }
import ./town_file
import ./town_maker

// Forty blocks that all score 0. The first few have a gap in their north side, and maybe a way
// round.
fn lookalikes(broken: Int, has_detour: Bool) -> Town {
  blocks = List.filled_by(40, i => {
    (x, y) = (32 * (i % 8) + 4, 32 * (i / 8) + 4)
    sides = "Block: {x + 9},{y} {x + 20},{y} {x + 20},{y + 20} {x},{y + 20} {x},{y} {x + 8},{y}"
    if i >= broken {
      "{sides} {x + 9},{y}"
    } else if has_detour {
      "{sides} {x + 8},{y - 2} {x + 9},{y}"
    } else {
      sides
    }
  })

  town_file.parse("town 260 160 10\n{blocks.join("\n")}")
}

test "copies that can't be run, or that take a detour, don't stand for better ones" {
  town = lookalikes(each(1, 39), each(false, true))
  found =
    planner.plan(town, doodles.parse(square, 21), Request { meters: 800, rotations: 1, sizes: 1 })
  expect found.route.meters() == 800 and found.gap < 0.001
}

test "of a grid's copies of a placement, only the first is kept, and it stands for them all" {
  (town, doodle) = (all_grid(200, 4), doodles.parse(each(square, "0,0 3,1"), 12))
  matches = best_of_all(town, doodle, poses_of(sizes_for(800, 1, 10), 1), 50)
  singles = matches.map(first => Copies { first })
  expect merge_copies(Tracer { town, network: Network.of(town), doodle }, singles, 0.05)
    == [Copies { first: matches[0], count: 50 }]
}

// So few points score 0 all over the town.
test "matches that only tie are all kept" (seed: u8) {
  (town, doodle) = (town_file.parse(town_maker.make(seed, 200)), doodles.parse(square, 5))
  matches = best_of_all(town, doodle, poses_of(sizes_for(2000, 1, 10), 1), 50)
  singles = matches.map(first => Copies { first })
  expect merge_copies(Tracer { town, network: Network.of(town), doodle }, singles, 0.05) == singles
}
