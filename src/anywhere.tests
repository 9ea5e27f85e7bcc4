import ./cells { Cell }
import ./doodle as doodles
import ./geometry { Point, point }
import ./planner
import ./sample_doodles { square }
import ./sample_streets { all_grid }
import ./town_file

fn plan_for(streets: Str, drawing: Str, meters: Meters) -> Plan {
  town = town_file.parse("town 60 40 10\n{streets}")
  planner.plan(town, doodles.parse(drawing, 21), Request { meters, rotations: 4, sizes: 2 })
}

test "the square block is chosen over the crooked one" {
  found = plan_for("Bent: 2,2 21,4 22,22 4,20 2,2\nTrue: 30,5 50,5 50,25 30,25 30,5", square, 800)
  expect (found.route.meters(), found.score, found.pose.degrees) == (800, 0, 0.0)
  expect found.route.start() == Cell { x: 30, y: 5 }
  expect found.gap < 0.001
}

test "the doodle is turned to fit the streets" {
  found = plan_for("Hook: 30,5 10,5 10,15", "0,0 0,2 1,2", 300)
  expect (found.route.meters(), found.pose.degrees) == (300, 90.0)
}

test "a perfect match that can't be run loses to one that can" {
  apart = "N: 31,5 49,5\nE: 50,6 50,24\nS: 49,25 31,25\nW: 30,24 30,6"
  expect plan_for(apart, square, 800) fails :no_streets_follow_it
  expect plan_for("{apart}\nBent: 2,2 21,4 22,22 4,20 2,2", square, 800).route.start().x < 30
}

test "the planner says why there's no route" {
  expect plan_for("", square, 800) fails :no_streets_follow_it
  expect plan_for("A: 0,0 9,9", square, each(5000, 10_000_000)) fails :doodle_too_large

  zigzag = List.filled_by(41, x => "{x},{x % 2 * 2}").join(" ")
  expect plan_for("A: {zigzag}", "0,0 1,0", 400) fails :wrong_length
}

type Span = Int where 4 <= it <= 20
type Part = Int where 0 <= it < 400  // of the way along a side

// The corners of a rectangle, a thin one, an L, a figure of eight, or a run there and back.
fn ring_of(kind: u8, a: Int, b: Int) -> List<(Int, Int)> {
  match kind % 5 {
    0 => [(0, 0), (2 * a, 0), (2 * a, 2 * b), (0, 2 * b)]
    1 => [(0, 0), (25 + a, 0), (25 + a, 3), (0, 3)]
    2 => [(0, 0), (a, 0), (a, b), (2 * a, b), (2 * a, 2 * b), (0, 2 * b)]
    3 => [(0, 0), (a, 0), (a, 2 * b), (2 * a, 2 * b), (2 * a, b), (0, b)]
    else => [(0, 0), (a + b, 0)]
  }
}

fn written(points: [Point]) -> Text { points.map(spot => "{spot.x},{spot.y}").join(" ") }

// The doodle is the town's one ring of streets. A street that leads nowhere has a point closer to
// where the doodle begins.
test "a loop that fits is run in the doodle's direction, wherever the drawing began" (
  kind: u8,
  spans: (Span, Span),
  side: u8,
  part: Part,
  is_reversed: Bool,
) {
  var corners = ring_of(kind, spans.0, spans.1).map(((x, y)) => point(F64(x + 2), F64(y + 2)))
  street = corners + [corners[0]]
  if is_reversed { corners.reverse() }
  corners.rotate_left(Int(side) % corners.size)
  first = corners[0].mix(corners[1], F64(part) / 400.0)
  drawing = written([first] + corners[1..] + [corners[0], first])
  decoy = first.map(value => value.round() + 1.0)
  town = town_file.parse(
    "town 50 50 10\nRing: {written(street)}\nDecoy: {written([decoy, decoy + point(1.0, 1.0)])}"
  )

  meters = (10.0 * geometry.length(street)).to_int() else panic("it is short")
  found =
    planner.plan(town, doodles.parse(drawing, 100), Request { meters, rotations: 4, sizes: 2 })
  expect (found.route.meters(), found.pose.degrees) == (meters, 0.0)
  expect found.gap < 0.001

  path = found.route.path()
  expect corners.all(spot => (spot - first).length() > (path[0] - first).length() - 0.001)
  corners.rotate_left(corners.find(path[0]) else panic("it starts off the ring"))
  expect path == corners + [corners[0]]
}

test "a loop has no notch by its first point where every cell is a junction" {
  found = planner.plan(all_grid(130, 1), doodles.parse(square, 100), Request {
    meters: 5000,
    rotations: 1,
    sizes: 1,
  })

  expect found.gap < 0.001
}

type Block = Int where 4 <= it <= 8
type Blocks = Int where 20 <= it <= 30
type Rise = Int where 1 <= it <= 4

// A staircase is less than 1.42 times as long as its slope, so one of the sizes is about right.
test "a grid of streets has a route for any straight stroke" (
  block: Block,
  blocks: Blocks,
  rise: Rise,
) {
  request = Request { meters: 10 * block * blocks, rotations: 1 }
  found = planner.plan(all_grid(600, block), doodles.parse("0,0 4,{rise}", 12), request)
  expect is_about(found.route.meters(), request.meters)
}
