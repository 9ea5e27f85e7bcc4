// The grid of distances to the nearest street, in the 3-4 chamfer metric: a step to the side
// counts 3 and a diagonal step 4, which is within 6% of three times the straight distance.
import ./cells { Side }
import ./town { Town }

pub const side_step = 3
pub const diagonal_step = 4

// The distance of every cell that's 85 cells or more from a street.
pub const far = 255

// Spare bytes after the last row, so that a vector may be loaded from any cell.
pub const padding = 64

pub type Field {
  pub readonly width: Side,
  pub readonly height: Side,
  pub readonly distances: List<u8>,  // row by row
}
  claim @distances.size == @width * @height + padding

pub fn Field.at(self, x: Int, y: Int) -> u8 {
  require 0 <= x < @width, 0 <= y < @height

  @distances[y * @width + x]
}

// A shortest way from a street can always take its sideways steps first, and then its steps up or
// down, so those are added in separate passes.
pub fn Field.of(town: Town) -> Field {
  var distances = List.filled(town.width * town.height + padding, u8(0))
  edit grid = distances[..town.width * town.height]
  grid.parallel_chunks(town.height.ceil_div(bands) * town.width, (first, edit band) => {
    band.fill(far)
    mark_streets(town, first, edit band)
    spread_sideways(edit band, town.width)
  })

  spread_down_and_up(edit grid, town.width)
  Field { width: town.width, height: town.height, distances }
}

// Each band of rows looks through all of the streets, so there are only a few.
const bands = 4

// Zeroes the cell nearest to each street at each step along its longer axis, if it's in the band.
fn mark_streets(town: Town, first: Size, edit band: [u8]) {
  (top, bottom) = (first / town.width, (first + band.size) / town.width)
  for piece in 0..town.piece_count() {
    (from, to) = town.cells_of(piece)
    if max(from.y, to.y) < top or min(from.y, to.y) >= bottom { continue }

    // Positions have 40 bits after the point, and start a hair over half a cell on. The hair is
    // more than the rounding of all the steps, and less than the 1 / (2 * steps) between exact
    // positions.
    steps = max((to.x - from.x).abs(), (to.y - from.y).abs())
    (east, south) = (((to.x - from.x) << 40) / steps, ((to.y - from.y) << 40) / steps)
    half = (1 << 39) + (1 << 20)
    var x = (from.x << 40) + half, y = (from.y << 40) + half
    for _ in 0..=steps {
      at = (y >> 40) * town.width + (x >> 40) - first
      if 0 <= at < band.size { band[at] = 0 }
      (x, y) = (x + east, y + south)
    }
  }
}

// Lowers each distance to what the others in its row allow, by strides of 1, 2, 4 and so on.
simd fn spread_sideways(edit grid: [u8], width: Side) {
  margin = 64
  size = width.round_up(64)
  var row = List.filled(size + 2 * margin, u8(far)), spare = copy row
  for y in 0..grid.size / width {
    row[margin..margin + width].copy_from(grid.chunk(y, width))
    row[margin + width..].fill(far)
    for stride in [1, 2, 4, 8, 16, 32, 64] {
      (west, east) = (row[margin - stride..][..size], row[margin + stride..][..size])
      (middle, cost) = (row[margin..][..size], u8(stride * side_step))
      edit spread = spare[margin..][..size]
      for x in 0..size {
        spread[x] = min(middle[x], min(west[x], east[x]).saturating_add(cost))
      }

      swap(edit row, edit spare)
    }

    grid.chunk(y, width).copy_from(row[margin..margin + width])
  }
}

simd fn spread_down_and_up(edit grid: [u8], width: Side) {
  height = grid.size / width
  for y in 1..height {
    lower_row(edit grid[y * width..][..width], grid[..y * width][(y - 1) * width..])
  }

  for y in reverse 1..height {
    lower_row(edit grid[..y * width][(y - 1) * width..], grid[y * width..][..width])
  }
}

// Lowers each distance in a row to what its three neighbors in the next row allow.
inline fn lower_row(edit row: [u8], next: [u8]) {
  require row.size == next.size, row.size > 0

  last = row.size - 1
  row[0] = lowered(row[0], next[0], next[min(1, last)])
  row[last] = lowered(row[last], next[last], next[max(last - 1, 0)])
  for x in 1..last {
    row[x] = lowered(row[x], next[x], min(next[x - 1], next[x + 1]))
  }
}

inline fn lowered(distance: u8, straight: u8, diagonal: u8) -> u8 {
  min(distance, min(straight.saturating_add(side_step), diagonal.saturating_add(diagonal_step)))
}
