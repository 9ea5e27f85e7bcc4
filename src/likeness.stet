// Judges how much a finished route looks like the doodle.
import ./geometry { Point, squared_gap }

const samples = 150

// Returns the typical (root mean square) gap between two paths. It's measured both ways, so that
// leaving out a part of the picture counts as much as adding a scribble.
pub fn typical_gap(a: [Point], b: [Point]) -> F64 {
  ((mean_squared_gap(a, b) + mean_squared_gap(b, a)) / 2.0).sqrt()
}

fn mean_squared_gap(from: [Point], to: [Point]) -> F64 {
  var total = 0.0
  for spot in geometry.even_points(from, samples) {
    var nearest = F64.infinity()
    for i in 1..to.size { nearest = min(nearest, squared_gap(spot, to[i - 1], to[i])) }
    total += nearest
  }

  total / F64(samples)
}

fn flat_line(y: F64, length: F64) -> List<Point> {
  [geometry.point(0.0, y), geometry.point(length, y)]
}

expect typical_gap(flat_line(0.0, 8.0), flat_line(0.0, 8.0)) == 0.0
expect typical_gap(flat_line(0.0, 8.0), flat_line(2.0, 8.0)) == 2.0
expect typical_gap(flat_line(0.0, 8.0), flat_line(0.0, 4.0)) > 1.0
expect typical_gap(flat_line(0.0, 4.0), flat_line(0.0, 8.0)) > 1.0
