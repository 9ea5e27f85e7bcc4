// The plain distance grid, which the vector code has to agree with.
import ./cells { Cell, Side }
import ./town { Town }

// Returns the distances, row by row.
pub fn distances(town: Town) -> List<u8> {
  var grid = List.filled(town.width * town.height, u8(255))
  for link in 0..town.link_count() {
    (from, to) = (town.cell(town.start_of(link)), town.cell(town.end_of(link)))
    mark_street(edit grid, town.width, from, to)
  }

  // The second sweep is the first one turned half around.
  for _ in 0..2 {
    sweep(edit grid, town.width, town.height)
    grid.reverse()
  }

  grid
}

// Zeroes the cell nearest to the street at each step along its longer axis.
fn mark_street(edit grid: [u8], width: Side, from: Cell, to: Cell) {
  steps = max((to.x - from.x).abs(), (to.y - from.y).abs())
  for step in 0..=steps {
    x = (2 * (from.x * (steps - step) + to.x * step) + steps) / (2 * steps)
    y = (2 * (from.y * (steps - step) + to.y * step) + steps) / (2 * steps)
    grid[y * width + x] = 0
  }
}

// Lowers each distance to what its neighbors on the left and above allow.
fn sweep(edit grid: [u8], width: Side, height: Side) {
  for y in 0..height {
    for x in 0..width {
      at = y * width + x
      var best = Int(grid[at])
      if x > 0 { best = min(best, Int(grid[at - 1]) + 3) }
      if y > 0 {
        above = at - width
        best = min(best, Int(grid[above]) + 3)
        if x > 0 { best = min(best, Int(grid[above - 1]) + 4) }
        if x + 1 < width { best = min(best, Int(grid[above + 1]) + 4) }
      }

      grid[at] = u8(best)
    }
  }
}
