// The grid of distances to the nearest street, in the 3-4 chamfer metric: a step to the side
// counts 3 and a diagonal step 4, which is within 6% of three times the straight distance.
import ./town { Cell, Side, Town }

const side_step = 3
const diagonal_step = 4

// The distance of every cell that's 85 cells or more from a street.
pub const far = 255

// Spare bytes after the last row, so that a vector may be loaded from any cell.
pub const padding = 64

pub type Field {
  pub readonly width: Side,
  pub readonly height: Side,
  pub readonly distances: List<u8>,  // row by row
}
  claim @distances.size == @width * @height + padding

pub fn Field.at(self, x: Int, y: Int) -> u8 {
  require 0 <= x < @width, 0 <= y < @height

  @distances[y * @width + x]
}

pub fn Field.of(town: Town) -> Field {
  var distances = List.filled(town.width * town.height + padding, u8(far))
  for link in 0..town.link_count() by 2 {
    (from, to) = (town.cell(town.start_of(link)), town.cell(town.end_of(link)))
    mark_street(edit distances, town.width, from, to)
  }

  // The second sweep is the first one turned half around.
  edit grid = distances[..town.width * town.height]
  for _ in 0..2 {
    sweep(edit grid, town.width, town.height)
    grid.reverse()
  }

  Field { width: town.width, height: town.height, distances }
}

// Zeroes the cell nearest to the street at each step along its longer axis.
fn mark_street(edit distances: [u8], width: Side, from: Cell, to: Cell) {
  steps = max((to.x - from.x).abs(), (to.y - from.y).abs())
  for step in 0..=steps {
    x = (2 * (from.x * (steps - step) + to.x * step) + steps) / (2 * steps)
    y = (2 * (from.y * (steps - step) + to.y * step) + steps) / (2 * steps)
    distances[y * width + x] = 0
  }
}

// Lowers each distance to what its neighbors on the left and above allow.
fn sweep(edit grid: [u8], width: Side, height: Side) {
  for y in 0..height {
    for x in 0..width {
      at = y * width + x
      var best = Int(grid[at])
      if x > 0 { best = min(best, Int(grid[at - 1]) + side_step) }
      if y > 0 {
        above = at - width
        best = min(best, Int(grid[above]) + side_step)
        if x > 0 { best = min(best, Int(grid[above - 1]) + diagonal_step) }
        if x + 1 < width { best = min(best, Int(grid[above + 1]) + diagonal_step) }
      }

      grid[at] = u8(best)
    }
  }
}
