// A rough guide to how far each cell is from home: the way along the streets to the bit of street
// that's nearest to the cell. It makes the leashes that keep the search near home.
import ./cells { Cell }
import ./field { diagonal_step, far, padding, side_step }
import ./geometry
import ./home { Home }
import ./leash { Area, Gate, Leash }
import ./lengths { meter }
import ./route { center }
import ./scoring
import ./town { Link, Town, link_along }

// A way is a byte, and this one stands for all that are too long to matter.
const too_long = 255

// A loop may be joined anywhere, which is looked at in this many places.
const loop_gates = 64

pub type WayGrid {
  ways: Frozen<List<u8>>,  // row by row
  width: Size,
  unit: F64,   // what a way counts in, in meters
  area: Area,  // Every way outside this is too long.
  is_loop: Bool,
}

// Both ways together are of interest up to `longest` meters. Home has to reach all of the streets.
pub fn WayGrid.of(streets: Town, home: Home, longest: F64, is_loop: Bool) -> WayGrid {
  unit = longest / F64(too_long - 1)
  area = area_within(streets, home, if is_loop { longest / 2.0 } else { longest })
  var sheet = Sheet(area)
  for piece in 0..streets.piece_count() { sheet.mark(streets.link(link_along(piece)), home, unit) }
  sheet.spread()

  var ways = List.filled(streets.width * streets.height + padding, u8(too_long))
  for y in area.top..area.bottom {
    edit row = ways[y * streets.width + area.left..][..sheet.width]
    for x, key in sheet.keys.chunk(y - area.top, sheet.width) { row[x] = ~u8.wrap(key) }
  }

  WayGrid { ways: Frozen.of(ways), width: streets.width, unit, area, is_loop }
}

fn meters_to(home: Home, junction: Size) -> F64 {
  F64(home.distance_to(junction) else panic("home reaches these streets")) / F64(meter)
}

// Returns the part of town around the streets that start within some meters of home.
fn area_within(streets: Town, home: Home, meters: F64) -> Area {
  var low = streets.cell(home.junction), high = low
  for link in 0..streets.link_count() {
    if meters_to(home, streets.start_of(link)) > meters { continue }
    end = streets.cell(streets.end_of(link))
    low = Cell { x: min(low.x, end.x), y: min(low.y, end.y) }
    high = Cell { x: max(high.x, end.x), y: max(high.y, end.y) }
  }

  margin = far / side_step
  Area {
    left: max(low.x - margin, 0),
    top: max(low.y - margin, 0),
    right: min(high.x + margin, streets.width),
    bottom: min(high.y + margin, streets.height),
  }
}

// A key for each cell of an area. Its high byte is a chamfer distance to a street, and its low byte
// is the way to there, with the bits flipped. So the least key is the nearest street's, and a tie
// goes to the longer way, which stops a far street from looking near where it passes over a near
// one.
type Sheet { area: Area, width: Size, keys: List<u16> }

fn Sheet.new(area: Area) -> Sheet {
  width = Size(area.right - area.left)
  Sheet { area, width, keys: List.filled(width * (area.bottom - area.top), u16(far << 8)) }
}

fn Sheet.mark(edit self, link: Link, home: Home, unit: F64) {
  (before, after) = (meters_to(home, link.start), meters_to(home, link.end))
  (east, south) = (link.to.x - link.from.x, link.to.y - link.from.y)
  (length, steps) = (F64(link.length) / F64(meter), max(east.abs(), south.abs()))
  for step in 0..=steps {
    x = link.from.x + (2 * east * step + steps).floor_div(2 * steps)
    y = link.from.y + (2 * south * step + steps).floor_div(2 * steps)
    if not (@area.left <= x < @area.right and @area.top <= y < @area.bottom) { continue }

    along = length * F64(step) / F64(steps)
    way = (min(before + along, after + length - along) / unit).to_int_clamped(0, too_long)
    edit key = @keys[(y - @area.top) * @width + x - @area.left]
    key = min(key, u16(too_long - way))
  }
}

fn Sheet.spread(edit self) {
  (width, height) = (@width, @keys.size / @width)
  for y in 0..height {
    edit row = @keys.chunk(y, width)
    for x in 1..width { row[x] = lowered(row[x], row[x - 1], side_step) }
    for x in reverse 1..width { row[x - 1] = lowered(row[x - 1], row[x], side_step) }
  }

  for y in 1..height {
    lower_row(edit @keys[y * width..][..width], @keys[..y * width][(y - 1) * width..])
  }

  for y in reverse 1..height {
    lower_row(edit @keys[..y * width][(y - 1) * width..], @keys[y * width..][..width])
  }
}

simd fn lower_row(edit row: [u16], next: [u16]) {
  require row.size == next.size

  for x in 0..row.size { row[x] = lowered(row[x], next[x], side_step) }
  for x in 1..row.size { row[x] = lowered(row[x], next[x - 1], diagonal_step) }
  for x in 1..row.size { row[x - 1] = lowered(row[x - 1], next[x], diagonal_step) }
}

inline fn lowered(key: u16, neighbor: u16, step: u8) -> u16 {
  min(key, neighbor.saturating_add(u16(step) << 8))
}

// Allows the placements of a posed doodle whose two ways look to be from `least` to `most` meters.
pub fn WayGrid.leash(self, shape: [Cell], least: F64, most: F64) -> Leash {
  spots = geometry.even_points(shape.map(center), if @is_loop { loop_gates + 1 } else { 2 })
  cells = scoring.cells_of(spots) else panic("they lie between the shape's cells")
  offsets = cells.map(cell => u32(cell.y * @width + cell.x))
  gates = if @is_loop {
    offsets[1..].map(offset => Gate { join: offset, leave: offset })
  } else {
    [Gate { join: offsets[0], leave: offsets[1] }]
  }

  (xs, ys) = (cells.map(cell => cell.x), cells.map(cell => cell.y))
  Leash {
    grid: @ways,
    width: @width,
    gates,
    // Each of the two ways was rounded down.
    least: u8((least / @unit - 1.0).to_int_clamped(0, too_long)),
    most: u8((most / @unit).to_int_clamped(0, too_long - 1)),
    area: Area {
      left: @area.left - (xs.max() else 0),
      top: @area.top - (ys.max() else 0),
      right: @area.right - (xs.min() else 0),
      bottom: @area.bottom - (ys.min() else 0),
    },
  }
}
