import ./geometry { point }
import ./town_file
import ./town_maker

fn outline_of(corners: [(Int, Int)]) -> List<Point> {
  geometry.even_points_on_corners(corners.map(((x, y)) => point(F64(x), F64(y))), 40)
}

fn traced(streets: Str, corners: [(Int, Int)]) -> Text {
  town = town_file.parse("town 50 50 10\n{streets}")
  is_loop = corners[0] == corners[corners.size - 1]
  route = trace_outline(town, outline_of(corners), is_loop, 3.0) else return "none"
  route.path().map(spot => "{spot.x},{spot.y}").join(" ")
}

test "the route follows the outline, and takes no shortcut" {
  streets = "A: 0,0 40,0 40,40 0,40 0,0\nB: 0,0 40,40"
  expect traced(streets, [(1, 1), (41, 1), (41, 41)]) == "0,0 40,0 40,40"
  expect traced(streets, [(0, 0), (0, 40), (40, 40), (0, 0)]) == "0,0 0,40 40,40 0,0"
}

test "the route doubles back where the outline does" {
  expect traced("A: 0,0 20,0 40,0\nB: 20,0 20,30", [(0, 0), (20, 0), (20, 30), (20, 0), (40, 0)])
    == "0,0 20,0 20,30 20,0 40,0"
}

test "the route goes around a gap, and never over it" {
  broken = "A: 0,0 20,0\nA: 21,0 40,0"
  expect traced(broken, [(0, 0), (40, 0)]) == "none"
  expect traced("{broken}\nB: 20,0 20,2 21,0", [(0, 0), (40, 0)]) == "0,0 20,0 20,2 21,0 40,0"
}

test "the route can't turn at an overpass" {
  corners: List<(Int, Int)> = [(0, 20), (20, 20), (20, 40)]
  expect traced("A: 0,20 40,20\nB: 20,0 20,40", corners) == "none"
  expect traced("A: 0,20 20,20 40,20\nB: 20,0 20,20 20,40", corners) == "0,20 20,20 20,40"
}

test "a loop has to close" {
  corners: List<(Int, Int)> = [(0, 0), (40, 0), (40, 40), (0, 0)]
  expect traced("A: 1,0 40,0 40,40 0,1", corners) == "none"
  expect traced("A: 1,0 40,0 40,40 0,1 1,0", corners) == "1,0 40,0 40,40 0,1 1,0"
}

test "a thin loop isn't run backward, though either side is in reach of the other" {
  x = each(0..=40)
  route = traced("A: 0,0 40,0 40,2 0,2 0,0", [(x, 0), (40, 0), (40, 2), (0, 2), (0, 0), (x, 0)])
  expect route == if x <= 20 { "0,0 40,0 40,2 0,2 0,0" } else { "40,0 40,2 0,2 0,0 40,0" }
}

test "standing on one link is no loop" {
  corners: List<(Int, Int)> = [(20, 1), (30, 1), (10, 1), (20, 1)]
  expect traced("A: 0,1 49,1", corners) == "none"
  expect traced("A: 0,1 49,1\nB: 12,3 29,3", corners) == "12,3 29,3 12,3"
}

test "a loop leaves out a side street by its first point" {
  streets =
    "A: 10,10 40,10 40,24 10,24 10,10\nB: {each("8,11", "9,9", "10,8", "11,11", "8,10")} 10,10"
  corners: List<(Int, Int)> = [(11, 11), (11, 9), (41, 9), (41, 23), (11, 23), (11, 11)]
  expect traced(streets, corners) == "10,10 40,10 40,24 10,24 10,10"
}

test "a loop that passes its start twice begins as the outline does" {
  eight = "A: 20,20 30,20 30,30 20,30 20,20 20,10 10,10 10,20 20,20"
  corners: List<(Int, Int)> = [
    (20, 20),
    (20, 10),
    (10, 10),
    (10, 20),
    (30, 20),
    (30, 30),
    (20, 30),
    (20, 20),
  ]
  expect traced(eight, corners) == "20,20 20,10 10,10 10,20 20,20 30,20 30,30 20,30 20,20"
}

type Place = Int where 0 <= it < 80

test "a route stays in reach of any outline" (
  seed: u8,
  corners: [(Place, Place); 3],
  is_loop: Bool,
) {
  town = town_file.parse(town_maker.make(seed, 80))
  outline = outline_of([corners[0], corners[1], corners[2], corners[if is_loop { 0 } else { 2 }]])
  route = trace_outline(town, outline, is_loop, 12.0) else return
  expect not is_loop or route.start() == route.finish()
  for spot in route.path() {
    expect List
      .filled_by(39, i => squared_gap(spot, outline[i], outline[i + 1]))
      .any(gap => gap < 144.1)
  }
}

type Shift = Int where 1 <= it < 39

test "whether a loop is found doesn't depend on where its outline begins" (
  seed: u8,
  corners: [(Place, Place); 3],
  shift: Shift,
) {
  town = town_file.parse(town_maker.make(seed, 80))
  outline = outline_of([corners[0], corners[1], corners[2], corners[0]])
  shifted = outline[shift..] + outline[1..=shift]
  reach = each(5.0, 8.0)
  expect (trace_outline(town, shifted, true, reach) is none)
    == (trace_outline(town, outline, true, reach) is none)

  path = trace_outline(town, shifted, true, reach)?.path() else return
  expect path.all(spot => (spot - shifted[0]).length() >= (path[0] - shifted[0]).length())
}
