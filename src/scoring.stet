// Chamfer scores. A placement's score is the sum of the distances under the doodle's points, so
// lower is better. Placements that are side by side read distances that are side by side, so one
// vector load for each point scores a whole run of them.
import ./cells { Cell, Coordinate }
import ./doodle { max_points }
import ./field { Field, far }
import ./geometry { Point }
import ./leash { Leash }

// How many placements are scored at once.
pub const lanes = 32

// Says that a shape lies wholly inside the town, with its top left corner at (x, y).
pub spec fn fits(field: Field, shape: [Cell], x: Int, y: Int) -> Bool {
  0 <= x < field.width
    and 0 <= y < field.height
    and every cell in shape { x + cell.x < field.width and y + cell.y < field.height }
}

// The score of a placement that fits, as a plain search adds it up.
pub spec fn plain_score(field: Field, shape: [Cell], x: Int, y: Int) -> Int {
  shape.sum(cell => distance_at(field.distances, (y + cell.y) * field.width + x + cell.x))
}

pub spec fn distance_at(distances: [u8], at: Int) -> Int {
  if 0 <= at < distances.size { distances[at] } else { far }
}

// A posed doodle, rounded to cells and laid out for one field.
pub type Stencil {
  // Where each point is in the field's distances, counted from the doodle's top left corner.
  pub readonly offsets: List<u32>,
  pub readonly last_offset: u32,
  // That corner can be in this many columns and rows without a point leaving the town.
  pub readonly columns: Size,
  pub readonly rows: Size,
  pub readonly leash: Leash?,  // which of those placements are wanted, if not all
} where every offset in offsets { offset <= last_offset }
  claim @offsets.size <= max_points

pub spec fn Stencil.is_of(self, shape: [Cell], field: Field) -> Bool {
  @offsets.size == shape.size
    and (every i, cell in shape { @offsets[i] == cell.y * field.width + cell.x })
    and fits(field, shape, @columns - 1, @rows - 1)
    and not fits(field, shape, @columns, 0)
    and not fits(field, shape, 0, @rows)
}

pub spec fn Stencil.allows(self, x: Int, y: Int) -> Bool {
  if @leash is some(leash) { leash.allows(x, y) } else { true }
}

// The sum of the distances that a stencil reads from (x, y).
pub spec fn Stencil.score(self, field: Field, x: Int, y: Int) -> Int {
  claim 0 <= result <= 0xffff

  @offsets.sum(offset => distance_at(field.distances, y * field.width + x + offset))
}

// A stencil's columns and rows are just where its shape fits, and it reads under the shape's
// points.
pub proof fn stencil_is_plain(stencil: Stencil, shape: [Cell], field: Field, x: Int, y: Int) {
  require stencil.is_of(shape, field)
  claim fits(field, shape, x, y) == (0 <= x < stencil.columns and 0 <= y < stencil.rows)
  claim stencil.score(field, x, y) == plain_score(field, shape, x, y)
}

// Rounds a posed doodle's points to cells, or returns none if it's too large for any town.
pub fn cells_of(points: [Point]) -> List<Cell>? {
  var cells = List<Cell>()
  for spot in points {
    cells.push(Cell { x: try nearest_cell(spot.x), y: try nearest_cell(spot.y) })
  }

  cells
}

fn nearest_cell(position: F64) -> Coordinate? { Coordinate.of(try position.round().to_int()) }

// Returns none if the shape doesn't fit in the field.
pub fn Stencil.of(shape: [Cell], field: Field, take leash: Leash? = none) -> Stencil? {
  require shape.size <= max_points
  claim if result is some(stencil) {
    stencil.is_of(shape, field) and stencil.leash == old leash
  } else {
    not fits(field, shape, 0, 0)
  }

  columns = field.width - (shape.map(cell => cell.x).max() else 0)
  rows = field.height - (shape.map(cell => cell.y).max() else 0)
  if columns <= 0 or rows <= 0 { return none }
  offsets = shape.map(cell => u32(cell.y * field.width + cell.x))
  Stencil { offsets, last_offset: offsets.max() else 0, columns, rows, leash }
}

// Scores the placements from (x, y) to (x + lanes - 1, y). Lanes past the last column mean nothing.
// This is only fast in a `simd fn`.
pub inline fn Stencil.score_run(self, field: Field, x: Coordinate, y: Coordinate) -> [u16; lanes] {
  claim every lane in 0..lanes { result[lane] == @score(field, x + lane, y) }

  add_runs(field.distances, @offsets, y * field.width + x)
}

pub inline fn Stencil.allows_run(self, x: Size, y: Size) -> [Bool; lanes] {
  claim every lane in 0..lanes { result[lane] == @allows(x + lane, y) }

  if @leash is some(leash) { leash.allows_run(x, y) } else { [true; lanes] }
}

inline fn add_runs(distances: [u8], offsets: [u32], start: Size) -> [u16; lanes] {
  require offsets.size <= max_points
  claim every lane in 0..lanes {
    result[lane] == offsets.sum(offset => distances[start + offset + lane])
  }

  var sums = [u16(0); lanes]
  for done, offset in offsets {
    invariant every lane in 0..lanes {
      sums[lane] <= 255 * done
        and sums[lane] == offsets[..done].sum(each => distances[start + each + lane])
    }

    run = distances[start + offset..start + offset + lanes]

    // The claim shows that this never wraps.
    for lane in 0..lanes { sums[lane] = sums[lane] +% u16(run[lane]) }
  }

  sums
}
