// A doodle is one stroke of the pen, since a run can't be lifted off the ground.
import ./geometry { Point, lesser, point }
import ./lines { Mistake }

// 257 distances of up to 255 are the most that a 16-bit score can add up.
pub const max_points = 257
pub type PointCount = Int where 3 <= it <= max_points  // A loop of two would be a dot.

pub type Doodle {
  points: List<Point>,  // about evenly spaced, along a stroke whose length is 1
  pub readonly is_loop: Bool,
}

// Reads a doodle file, which README.md describes, and redraws it with `count` points.
pub fn parse(text: Str, count: PointCount) -> Doodle {
  var drawn = List<Point>()
  for line in lines.of(text) {
    for word in line.text.words() {
      drawn.push(
        parse_point(word)
          else fail line.mistake("expected a point such as `3,4.5`, but found `{word}`")
      )
    }
  }

  too_plain = Mistake { line: none, problem: "a doodle needs at least two different points" }
  drawn.dedup()
  if drawn.size < 2 { fail too_plain }

  // The artist's units and origin could overflow a squared length, or shrink it to nothing.
  scaled = scaled_to_one(drawn) else fail too_plain
  moved = scaled_to_one(scaled.map(spot => spot - scaled[0])) else fail too_plain
  is_loop = drawn[0] == drawn[drawn.size - 1]
  points = geometry.even_points_on_corners(moved, count, is_loop)
  length = geometry.length(points)
  if length == 0.0 { fail too_plain }

  Doodle { points: points.map(spot => spot.scale(1.0 / length)), is_loop }
}

// Scales points so that the largest coordinate's size is 1. Returns none if they're all 0.
fn scaled_to_one(points: [Point]) -> List<Point>? {
  box = geometry.bounds(points)
  largest = box.low.abs().max(box.high.abs()).max_abs_component()
  if largest == 0.0 { return none }
  points.map(spot => spot.map(value => value / largest))
}

fn parse_point(word: Str) -> Point? {
  (x, y) = word.cut(',')
  spot = point(try x.to_float(), try (try y).to_float())
  if spot.is_finite() { spot } else { none }
}

// Returns the points turned clockwise, scaled to a stroke of this length, and then moved so that
// the least x and y are 0.
pub fn Doodle.posed(self, degrees: F64, length: F64) -> List<Point> {
  angle = degrees.to_radians()
  turn = point(angle.cos(), angle.sin())
  var turned = @points.map(spot => spot.rotate(turn).scale(length)), corner = turned[0]
  for spot in turned {
    corner = point(lesser(spot.x, corner.x), lesser(spot.y, corner.y))
  }

  for edit spot in turned { spot = spot - corner }
  turned
}
