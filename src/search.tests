import random
import ./leash { Area, Gate }
import ./plain_search
import ./town_file
import ./town_maker

fn expect_plain_matches(town: Str, shapes: [List<Cell>], limit: Size, leashes: [Leash] = []) {
  field = Field.of(town_file.parse(town))
  found = best_matches(field, Screen.of(field), shapes, limit, leashes)
    .map(each => (each.score, Int(each.shape), each.y, each.x))
  expect found == plain_search.best_matches(field, shapes, limit, leashes)
}

type Side = Int where 50 <= it <= 100
type Offset = Int where 0 <= it <= 60

// Shapes of so few points tie all the time.
test "the matches and their order are the plain search's" (
  seed: u8,
  side: Side,
  shapes: [[(Offset, Offset); 3]; 3],
  limit: u8,
) {
  cells = shapes.map(shape => shape.map(((x, y)) => Cell { x, y }))
  expect_plain_matches(town_maker.make(seed, side), cells, limit)
}

test "when every placement ties, even at the worst score, the first ones win" {
  shape = List.filled(each(1, 257), Cell { x: 1, y: 1 })
  expect_plain_matches("town 70 18 10", [shape, shape], each(0, 1, 12, 99))
}

test "a shape is found where the streets draw it" {
  field = Field.of(town_file.parse("town 200 40 10\nOak: 130,20 130,30 135,30"))
  too_wide: List<Cell> = [Cell { x: 0, y: 0 }, Cell { x: 200, y: 0 }]
  corner: List<Cell> = [Cell { x: 0, y: 0 }, Cell { x: 0, y: 10 }, Cell { x: 5, y: 10 }]
  expect best_matches(field, Screen.of(field), [too_wide, corner], 1)
    == [Match { score: 0, shape: 1, y: 20, x: 130 }]
}

// Only the first job is in the first pile, and its shape has the best scores.
test "a cutoff that was guessed too low is raised" {
  dot: List<Cell> = [Cell { x: 0, y: 0 }]
  blot = List.filled_by(9, i => Cell { x: i % 3, y: i / 3 })
  expect_plain_matches(town_maker.make(1, 130), [dot, blot, blot], each(20, 100))
}

test "a town of several tiles gives the plain search's matches" {
  shapes =
    List.filled_by(3, turn => List.filled_by(21, i => Cell { x: i * (turn + 2) % 31, y: i % 8 }))
  streets = List.filled_by(30, i => "A: {10 * i},0 {i * 37 % 300},74").join("\n")
  expect_plain_matches("town 300 75 10\n{streets}", shapes, each(2, 40))
}

test "ties break in the same way across tiles and rounds" {
  dot: List<Cell> = [Cell { x: 0, y: 0 }]
  expect_plain_matches("town 260 70 10\nA: 0,66 259,66", [dot, dot, dot], each(1, 3, 20, 60))
}

type Width = Int where 520 <= it <= 600
type Reach = Int where 0 <= it < 190

// Most of the tiles are far from the one street, wherever the shape's points fall.
test "a map that's mostly empty gives the plain search's matches" (
  width: Width,
  street: (u16, u8),
  shape: [(Reach, Reach); 2],
  limit: u8,
) {
  (x, y) = (Int(street.0) % (width - 1), Int(street.1))
  cells = shape.map(((east, south)) => Cell { x: east, y: south })
  expect_plain_matches("town {width} 260 10\nA: {x},{y} {x + 1},{y + 1}", [cells], limit)
}

// The grid is noise, so that a patch's best placement is often one that isn't allowed.
fn noisy_leash(side: Size, shape: [Cell], window: (u8, u8), area: Area) -> Leash {
  var rng = random.new(window.0)
  offsets = shape.map(cell => u32(cell.y * side + cell.x))
  Leash {
    grid: Frozen.of(List.filled_by(side * side + 64, _ => u8(rng.below(160)))),
    width: side,
    gates: offsets[1..].map(leave => Gate { join: offsets[0], leave }),
    least: min(window.0, window.1),
    most: max(window.0, window.1),
    area,
  }
}

test "with leashes, the matches are the plain search's among the placements that are allowed" (
  seed: u8,
  side: Side,
  shapes: [([(Offset, Offset); 3], (u8, u8)); 3],
  corners: (Offset, Offset, Side, Side),
  limit: u8,
) {
  area = Area {
    left: corners.0 - 20,
    top: corners.1 - 20,
    right: corners.2 - 30,
    bottom: corners.3 - 30,
  }

  cells = shapes.map(((shape, _)) => shape.map(((x, y)) => Cell { x, y }))
  leashes = List.filled_by(3, i => noisy_leash(side, cells[i], shapes[i].1, area))
  expect_plain_matches(town_maker.make(seed, side), cells, limit, leashes)
}

test "a leash holds even where every placement has the worst score" {
  shape = List.filled(257, Cell { x: 1, y: 1 })
  leash = noisy_leash(40, shape[..2], (0, 40), Area { left: 3, top: 5, right: 36, bottom: 33 })
  expect_plain_matches("town 40 40 10", [shape], each(1, 99), [leash])
}
