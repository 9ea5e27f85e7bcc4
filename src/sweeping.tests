import ./town_file
import ./town_maker

fn outline_of(corners: [(Int, Int)], is_loop: Bool, count: Size, shift: F64) -> List<Point> {
  var path = corners.map(((x, y)) => point(F64(x) + shift, F64(y) + shift * shift))
  if is_loop { path.push(path[0]) }
  geometry.even_points_on_corners(path, count)
}

// One sweeper does all of the reaches, so that anything that it leaves behind would show.
fn expect_plain_routes(text: Str, outline: [Point], is_loop: Bool, reaches: [F64]) {
  town = town_file.parse(text)
  network = Network.of(town)
  var sweeper = Sweeper()
  for reach in reaches {
    expect sweeper.trace_outline(town, network, outline, is_loop, reach)?.links
      == tracing.trace_outline(town, outline, is_loop, reach)?.links
  }
}

type Place = Int where 0 <= it < 100
type Count = Int where 2 <= it <= 30

test "a made-up town gives the plain route" (
  seed: u8,
  corners: [(Place, Place); 3],
  is_loop: Bool,
  count: Count,
) {
  outline = outline_of(corners.map(((x, y)) => (x, y)), is_loop, count, 0.3)
  expect_plain_routes(town_maker.make(seed, 100), outline, is_loop, [16.0, 4.0, 9.0])
}

type Corner = Int where 0 <= it <= 8

test "a perfect grid gives the plain route, though routes tie and gaps equal the reach" (
  corners: [(Corner, Corner); 3],
  is_loop: Bool,
  count: Count,
) {
  var text = "town 9 9 10\n"
  for i in 0..=8 by 2 {
    text.add("Row: 0,{i} 2,{i} 4,{i} 6,{i} 8,{i}\nColumn: {i},0 {i},2 {i},4 {i},6 {i},8\n")
  }

  outline = outline_of(corners.map(((x, y)) => (x, y)), is_loop, count, 0.0)
  expect_plain_routes(text, outline, is_loop, [1.0, 2.0, 0.001, 5.0])
}

test "a tangle of long, doubled and disconnected streets gives the plain route" (
  streets: [(Corner, Corner, u8); 24],
  corners: [(Corner, Corner); 3],
  is_loop: Bool,
  count: Count,
) {
  var text = "town 90 900 10\nA: 0,1 0,0"
  for (x, y, kind) in streets {
    cell = "{x / 2 * 20 + y / 2},{y / 2 * 200 + x / 2 * 3}"
    text.add(if kind % 5 == 4 { "\nB: 1,1 {cell}" } else { " {cell}" })
  }

  outline = outline_of(corners.map(((x, y)) => (10 * x, 100 * y)), is_loop, count, 0.3)
  expect_plain_routes(text, outline, is_loop, [300.0, 20.0, 70.0])
}

test "a junction of any size gives the plain route" {
  streets = List.filled_by(each(5, 16, 17), i => "Arm: 20,20 {2 * i},{i % 2 * 40}").join("\n")
  outline = outline_of([(0, 0), (20, 20), (6, 40), (20, 20), (8, 0)], false, 20, 0.3)
  expect_plain_routes("town 41 41 10\n{streets}", outline, false, [3.0])
}

// No loop can go around the hole, and hundreds of links are near where the outline crosses the
// wall.
test "neither tracer finds a loop that a wall cuts just by its first point" {
  var text = "town 41 41 10\n"
  for y in 0..40 {
    for x in 0..40 {
      if 12 <= x < 28 and 12 <= y < 28 { continue }
      text.add("Down: {x},{y} {x},{y + 1}\n")
      if x != 20 or y > 20 { text.add("Across: {x},{y} {x + 1},{y}\n") }
    }
  }

  outline = outline_of([(each(18, 20, 23), 5), (34, 5), (34, 34), (5, 34), (5, 5)], true, 30, 0.3)
  expect_plain_routes(text, outline, true, [2.0, 4.0])
  expect tracing.trace_outline(town_file.parse(text), outline, true, 4.0) is none
}

test "the sweeps settle a made-up town's routes by themselves" {
  town = town_file.parse(town_maker.make(each(1, 2), 150))
  outline = outline_of([(20, 10), (130, 20), (70, 70)], true, 30, 0.3)
  var sweeper = Sweeper()
  expect sweeper.best_run(Network.of(town), outline, true, 20.0) is not none
}

test "the route is the same where the town is too long for its hubs to have a slot each" {
  var text = "town 30 3000 10\n"
  for x in [2, 11, 19, 27] {
    text.add("Down: {List.filled_by(330, i => "{x + i * i % 3},{9 * i + x % 4}").join(" ")}\n")
  }

  for i in 0..330 {
    text.add("Across: {[2, 11, 19, 27].map(x => "{x + i * i % 3},{9 * i + x % 4}").join(" ")}\n")
  }

  outline = outline_of([(3, 10), (25, 1500), (8, 2900)], false, 100, 0.3)
  expect_plain_routes(text, outline, false, [9.0])
  var sweeper = Sweeper()
  expect sweeper.best_run(Network.of(town_file.parse(text)), outline, false, 9.0) is not none
  expect sweeper.slots.size < 330
}

type Coordinate = Int where 0 <= it < 10_000

test "the two tracers' gaps differ by far less than the doubtful part of the reach" (
  street: [Coordinate; 4],
  along: u16,
  aside: (i16, i16),
) {
  [a, b, c, d] = street
  if (a, b) == (c, d) { return }
  (from, to) = (point(F64(a), F64(b)), point(F64(c), F64(d)))
  pen = from.mix(to, F64(along) / 65_535.0) + point(F64(aside.0), F64(aside.1)).scale(0.3)
  plain = geometry.squared_gap(pen, from, to)
  link = Leg.of(from, to)
  expect (link.gap(pen.x, pen.y) - plain).abs() <= gap_error(link.length + plain.sqrt()) / 20.0
}
