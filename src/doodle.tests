fn drawn(doodle: Doodle, degrees: F64, length: F64) -> Text {
  doodle.posed(degrees, length).map(spot => "{spot.x.round()},{spot.y.round()}").join(" ")
}

test "a doodle is redrawn with even points, and then scaled and turned clockwise" {
  doodle = parse("# an L\n5,5 5,7\n6,7", 4)
  expect drawn(doodle, 0.0, 30.0) == "0,0 0,10 0,20 10,20"
  expect drawn(doodle, 90.0, 60.0) == "40,0 20,0 0,0 0,20"
}

test "a doodle that ends where it starts is a loop" {
  expect parse("0,0 1,0 1,1 0,0", 10).is_loop
  expect not parse("0,0 1,0 1,1", 10).is_loop
}

test "the units don't matter" {
  unit = each("e308", "e-308", ".0")
  expect drawn(parse("-1{unit},0 1{unit},0", 3), 0.0, 8.0) == "0,0 4,0 8,0"
}

test "a tiny doodle far from the origin keeps its length" {
  doodle = parse("0,0.003857508869464429 -2.2848638062383373e-163,0.003857508869464429", 3)
  expect drawn(doodle, 0.0, 10_000.0) == "10000,0 5000,0 0,0"
}

test "a bad point is refused with its line" {
  word = each("1", "1,", "a,b", "1,2,3", "nan,1", "1,inf", "1e999,0")
  expect parse("0,0\n{word}", 10) fails Mistake { line: 2, .. }
}

test "a dot is no doodle" {
  expect parse(each("", "1,1", "0,0 0,0"), 10) fails Mistake { line: none, .. }
}

test "any points are refused, or give a stroke of the length asked for" (
  points: List<(F64, F64)>,
  count: PointCount,
) {
  doodle = parse(points.map(((x, y)) => "{x},{y}").join(" "), count) catch _ { return }
  posed = doodle.posed(degrees: 30.0, length: 100.0)
  expect posed.size == count
  expect (geometry.length(posed) - 100.0).abs() < 0.001
}
