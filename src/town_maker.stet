// Makes up a town and writes it as a town file. The town is a bent, uneven lattice of streets and
// avenues, with a few diagonal boulevards, some parks, and a river that only bridges cross.
import math { tau }
import random

// The smallest has room for a few blocks, and the largest is the largest that a town file allows.
pub type Side = Int where 50 <= it <= 10_000

const meters_per_cell = 10
const block_cells = 9.0
const blocks_between_bridges = 7
const blocks_per_park = 400
const blocks_between_boulevards = 13
const missing_block_chance = 0.07

const trees: List<Text> = [
  "Alder", "Birch", "Cedar", "Dogwood", "Elm", "Fir", "Ginkgo", "Hazel", "Ivy", "Juniper", "Kapok",
  "Linden", "Maple", "Nutmeg", "Oak", "Poplar", "Quince", "Rowan", "Spruce", "Tamarack", "Willow",
]

const street_kinds: List<Text> = ["Street", "Road", "Lane"]

const birds: List<Text> = [
  "Heron", "Kestrel", "Lark", "Magpie", "Osprey", "Plover", "Swift", "Wren",
]

// A corner of the lattice, before it's bent into place.
data Corner { column: Int, row: Int }

data Wave { height: F64, length: F64, phase: F64 }

type Lattice {
  size: Size,               // corners on a side
  cells: List<(Int, Int)>,  // where each corner lies, row by row
  river: Wave,
  is_in_park: List<Bool>,  // for each corner
}

fn Wave.new(edit rng: random.Rng, height: F64, length: F64) -> Wave {
  Wave { height, length: length * (0.8 + 0.4 * rng.float()), phase: tau * rng.float() }
}

fn Wave.at(self, along: F64) -> F64 { @height * (@phase + tau * along / @length).sin() }

fn Lattice.new(edit rng: random.Rng, side: Side) -> Lattice {
  size = (F64(side) / block_cells).to_int() else panic("a side is a small number")
  bend_x = Wave(edit rng, 13.0, 330.0)
  bend_y = Wave(edit rng, 13.0, 330.0)

  var cells = List<(Int, Int)>()
  for row in 0..size {
    for column in 0..size {
      x = (F64(column) + 0.5) * block_cells
      y = (F64(row) + 0.5) * block_cells
      cells.push(
        (
          nearest_cell(x + bend_x.at(y + 0.4 * x) + 2.0 * rng.float() - 1.0),
          nearest_cell(y + bend_y.at(x - 0.4 * y) + 2.0 * rng.float() - 1.0),
        )
      )
    }
  }

  is_in_park = lay_out_parks(edit rng, size)
  Lattice { size, cells, river: Wave(edit rng, F64(size) / 9.0, F64(size)), is_in_park }
}

// Scatters round parks, and returns whether each corner is in one.
fn lay_out_parks(edit rng: random.Rng, size: Size) -> List<Bool> {
  var is_in_park = List.filled(size * size, false)
  for _ in 0..size * size / blocks_per_park {
    center = Corner { column: rng.below(size), row: rng.below(size) }
    radius = 1 + rng.below(3)
    for row in max(center.row - radius, 0)..min(center.row + radius, size) {
      for column in max(center.column - radius, 0)..min(center.column + radius, size) {
        (across, down) = (column - center.column, row - center.row)
        if across * across + down * down < radius * radius {
          is_in_park[row * size + column] = true
        }
      }
    }
  }

  is_in_park
}

fn nearest_cell(position: F64) -> Int { position.round().to_int() else panic("a town is finite") }

// Returns how many blocks south of the river's middle a corner is.
fn Lattice.south_of_river(self, corner: Corner) -> F64 {
  F64(corner.row) - 0.62 * F64(@size) - @river.at(F64(corner.column))
}

// Returns where a corner lies, or none if it's out of town, in the river or in a park.
fn Lattice.site(self, corner: Corner, side: Side) -> (Int, Int)? {
  if not (0 <= corner.column < @size and 0 <= corner.row < @size) { return none }
  index = corner.row * @size + corner.column
  if @south_of_river(corner).abs() < 0.7 or @is_in_park[index] { return none }
  (x, y) = @cells[index]
  if 0 <= x < side and 0 <= y < side { (x, y) } else { none }
}

// A straight line of corners that share a name. A main road has no gaps but parks, and has a
// bridge.
data Road { name: Text, start: Corner, step: Corner, is_main: Bool }

fn numbered(name: Text, round: Int) -> Text {
  if round == 0 { name } else { "{name} {round + 1}" }
}

fn ordinal(n: Int) -> Text {
  suffix = match if 11 <= n % 100 <= 13 { 0 } else { n % 10 } {
    1 => "st"
    2 => "nd"
    3 => "rd"
    else => "th"
  }

  "{n}{suffix}"
}

fn roads(size: Size) -> List<Road> {
  var all = List<Road>()
  for row in 0..size {
    kind = row / trees.size
    name = "{trees[row % trees.size]} {street_kinds[kind % street_kinds.size]}"
    all.push(Road {
      name: numbered(name, kind / street_kinds.size),
      start: Corner { column: 0, row },
      step: Corner { column: 1, row: 0 },
      is_main: false,
    })
  }

  for column in 0..size {
    all.push(Road {
      name: "{ordinal(column + 1)} Avenue",
      start: Corner { column, row: 0 },
      step: Corner { column: 0, row: 1 },
      is_main: column % blocks_between_bridges == 2,
    })
  }

  // Boulevards that slope opposite ways start an even number of columns apart, so that they cross
  // at a corner and not in the middle of a block.
  var count = 0
  for offset in 0..2 * size by 2 * blocks_between_boulevards {
    for (column, slope) in [(offset - size / 2 * 2 + 8, 1), (offset + 12, -1)] {
      all.push(Road {
        name: numbered("{birds[count % birds.size]} Boulevard", count / birds.size),
        start: Corner { column, row: 0 },
        step: Corner { column: slope, row: 1 },
        is_main: true,
      })

      count += 1
    }
  }

  all
}

// Splits a road into the stretches that are built.
fn Lattice.stretches(self, road: Road, side: Side, edit rng: random.Rng) -> List<List<(Int, Int)>> {
  var stretches = List<List<(Int, Int)>>(), stretch = List<(Int, Int)>(), was_south = false
  for along in 0..@size {
    corner = Corner {
      column: road.start.column + along * road.step.column,
      row: road.start.row + along * road.step.row,
    }

    site = @site(corner, side)
    if site is none and road.is_main and @south_of_river(corner).abs() < 0.7 { continue }

    is_south = @south_of_river(corner) > 0.0
    has_gap = not road.is_main and (is_south != was_south or rng.chance(missing_block_chance))
    if site is none or has_gap { stretches.push(replace(edit stretch, [])) }
    if site is some(cell) { stretch.push(cell) }
    was_south = is_south
  }

  stretches.push(stretch)
  stretches.retain(cells => cells.size >= 2)
  stretches
}

// Returns the text of a town file. A seed always gives the same town.
pub fn make(seed: Int, side: Side) -> Text {
  var rng = random.new(seed)
  lattice = Lattice(edit rng, side)

  var text = "town {side} {side} {meters_per_cell}\n"
  for road in roads(lattice.size) {
    for stretch in lattice.stretches(road, side, edit rng) {
      text.add("{road.name}:")
      for (x, y) in stretch { text.add(" {x},{y}") }
      text.add("\n")
    }
  }

  text
}

expect [1, 2, 3, 4, 11, 12, 21, 113].map(ordinal).join(" ")
  == "1st 2nd 3rd 4th 11th 12th 21st 113th"

test "a seed repeats its town, and another seed makes another" {
  expect make(7, 100) == make(7, 100)
  expect make(7, 100) != make(8, 100)
}

test "no two roads have the same name" {
  names = roads(300).map(road => road.name)
  expect Set.of(names).size == names.size
}
