// Points in the plane, and paths, which are points joined by straight lines.
import vectors

pub type Point = vectors.Vec2<F64>

pub fn point(x: F64, y: F64) -> Point { vectors.vec2(x, y) }

// These are one instruction each, unlike `min` and `max`, which look for NaNs.
pub inline fn lesser(a: F64, b: F64) -> F64 {
  if a < b { a } else { b }
}

pub inline fn greater(a: F64, b: F64) -> F64 {
  if a > b { a } else { b }
}

// Returns the squared distance from a point to the nearest part of a straight line's segment.
pub inline fn squared_gap(spot: Point, from: Point, to: Point) -> F64 {
  line = to - from
  along = (spot - from).dot(line)
  if along <= 0.0 { return (spot - from).length_squared() }
  if along >= line.length_squared() { return (spot - to).length_squared() }
  across = (spot - from).cross(line)
  across * across / line.length_squared()
}

pub fn length(path: [Point]) -> F64 {
  var total = 0.0
  for i in 1..path.size { total += (path[i] - path[i - 1]).length() }
  total
}

pub data Bounds { low: Point, high: Point }

pub fn bounds(path: [Point]) -> Bounds {
  require path.size > 0

  var low = path[0], high = path[0]
  for spot in path { (low, high) = (low.min(spot), high.max(spot)) }
  Bounds { low, high }
}

// Returns `count` points at even steps along a path, from its first point to its last.
pub fn even_points(path: [Point], count: Size) -> List<Point> {
  require path.size >= 2, count >= 2

  step = length(path) / F64(count - 1)
  var points: List<Point> = [path[0]], walked = 0.0
  for i in 1..path.size {
    piece = (path[i] - path[i - 1]).length()
    while points.size < count - 1 and F64(points.size) * step < walked + piece {
      points.push(path[i - 1].mix(path[i], (F64(points.size) * step - walked) / piece))
    }

    walked += piece
  }

  points.grow_to(count, path[path.size - 1])
  points
}

// Like `even_points`, but a point moves up to half a step to sit on a corner, so that the tip of a
// star isn't cut off. The ends never move, so a corner beside a loop's takes the next point.
pub fn even_points_on_corners(path: [Point], count: Size, is_loop: Bool = false) -> List<Point> {
  require path.size >= 2, count >= 2

  even = even_points(path, count)
  step = length(path) / F64(count - 1)
  var points = copy even, walked = 0.0
  for i in 1..path.size {
    walked += (path[i] - path[i - 1]).length()
    var at = (walked / step).round().to_int_clamped(0, count - 1)
    if is_loop and i < path.size - 1 { at = max(1, min(at, count - 2)) }
    if at == 0 or at == count - 1 { continue }
    (before, after) = (even[at - 1], even[at + 1])
    if squared_gap(path[i], before, after) > squared_gap(points[at], before, after) {
      points[at] = path[i]
    }
  }

  points
}

test "the gap is to a segment's nearest part" {
  (from, to) = (point(0.0, 0.0), point(4.0, 0.0))
  expect squared_gap(point(1.0, 3.0), from, to) == 9.0
  expect squared_gap(point(-3.0, 4.0), from, to) == 25.0
  expect squared_gap(point(6.0, 0.0), from, to) == 4.0
  expect squared_gap(point(3.0, 4.0), from, from) == 25.0
}

test "even points cut a corner, unless they're moved onto it" {
  path = [point(0.0, 0.0), point(5.0, 0.0), point(5.0, 0.0), point(5.0, 3.0)]
  expect even_points(path, 3) == [point(0.0, 0.0), point(4.0, 0.0), point(5.0, 3.0)]
  expect even_points_on_corners(path, 3) == [point(0.0, 0.0), point(5.0, 0.0), point(5.0, 3.0)]
}
