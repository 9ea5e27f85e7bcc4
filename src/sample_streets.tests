// Lines for the tests' town files.

// A grid of streets between two corners, whose blocks are all the same.
pub fn grid(left: Int, top: Int, right: Int, bottom: Int, block: Size) -> Text {
  xs = List.filled_by((right - left) / block + 1, i => left + i * block)
  ys = List.filled_by((bottom - top) / block + 1, i => top + i * block)
  rows = List.filled_by(ys.size, i => "Row {i + 1}: {xs.map(x => "{x},{ys[i]}").join(" ")}")
  lanes = List.filled_by(xs.size, i => "Lane {i + 1}: {ys.map(y => "{xs[i]},{y}").join(" ")}")
  (rows + lanes).join("\n")
}
