// Streets for the tests' towns.
import ./cells { Cell }
import ./town { Town }
import ./town_file

// A grid of streets between two corners, whose blocks are all the same.
pub fn grid(left: Int, top: Int, right: Int, bottom: Int, block: Size) -> Text {
  xs = List.filled_by((right - left) / block + 1, i => left + i * block)
  ys = List.filled_by((bottom - top) / block + 1, i => top + i * block)
  rows = ys.map(y => "Row {y}: {xs.map(x => "{x},{y}").join(" ")}")
  columns = xs.map(x => "Lane {x}: {ys.map(y => "{x},{y}").join(" ")}")
  (rows + columns).join("\n")
}

// A town that's all one such grid.
pub fn all_grid(side: Size, block: Size) -> Town {
  town_file.parse("town {side} {side} 10\n{grid(0, 0, side - 1, side - 1, block)}")
}

// A block that's roughly an 800 m square, and the end of a lane that leads to it.
pub const crooked_block = "Bent: 51,51 69,53 71,71 53,69 51,51\nLane: 45,51 51,51"
pub const lane_end = Cell { x: 45, y: 51 }

// Adds relistings to a town's file. Each is a stretch of a street's points, either way round,
// somewhere after that street's line. It has that street's name, or one that starts with "Route".
pub fn with_relistings(town: Str, relistings: [(u8, u8, u8, Bool)]) -> Text {
  lines = town.lines()
  var again = lines.map(line => "{line}")
  for (pick, skipped, delay, is_reversed) in relistings {
    at = 1 + Int(pick) % (lines.size - 1)
    (name, some(rest)) = lines[at].cut(':') else panic("a street has a name")
    all = rest.words().list()
    var points = copy all[Int(skipped) % (all.size - 1)..]
    if is_reversed { points.reverse() }
    label = if delay % 2 == 0 { "Route {pick}" } else { "{name}" }
    again[at + Int(delay) % (lines.size - at)].add("\n{label}: {points.join(" ")}")
  }

  again.join("\n")
}
