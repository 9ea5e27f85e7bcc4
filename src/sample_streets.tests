// Lines for the tests' town files.

// A grid of streets between two corners, whose blocks are all the same.
pub fn grid(left: Int, top: Int, right: Int, bottom: Int, block: Size) -> Text {
  xs = List.filled_by((right - left) / block + 1, i => left + i * block)
  ys = List.filled_by((bottom - top) / block + 1, i => top + i * block)
  rows = ys.map(y => "Row {y}: {xs.map(x => "{x},{y}").join(" ")}")
  columns = xs.map(x => "Lane {x}: {ys.map(y => "{x},{y}").join(" ")}")
  (rows + columns).join("\n")
}

// Adds copies to a town's file. Each is a stretch of a street's points, either way round, somewhere
// after that street's line. It has that street's name, or one that starts with "Route".
pub fn with_copies(town: Str, copies: [(u8, u8, u8, Bool)]) -> Text {
  lines = town.lines()
  var again = lines.map(line => "{line}")
  for (pick, skipped, delay, is_reversed) in copies {
    at = 1 + Int(pick) % (lines.size - 1)
    (name, some(rest)) = lines[at].cut(':') else panic("a street has a name")
    all = rest.words().list()
    var points = copy all[Int(skipped) % (all.size - 1)..]
    if is_reversed { points.reverse() }
    label = if delay % 2 == 0 { "Route {pick}" } else { "{name}" }
    again[at + Int(delay) % (lines.size - at)].add("\n{label}: {points.join(" ")}")
  }

  again.join("\n")
}
