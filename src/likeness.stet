// Judges how much a finished route looks like the doodle.
import masks
import cpu/simd512
import ./geometry { Point, greater, lesser, point, squared_gap }

const samples = 150

// Returns the typical (root mean square) gap between two paths. It's measured both ways, so that
// leaving out a part of the picture counts as much as adding a scribble.
pub fn typical_gap(a: [Point], b: [Point]) -> F64 {
  ((mean_squared_gap(a, b) + mean_squared_gap(b, a)) / 2.0).sqrt()
}

// This many samples in a row are measured at once.
const lanes = 8

// Segments are ruled out this many at a time.
const batch = 64

// Returns the mean, over even points along one path, of the squared gap to the other.
simd fn mean_squared_gap(from: [Point], to: [Point]) -> F64 {
  simd512.enable()
  (spots, boxes) = (geometry.even_points(from, samples), boxes_around(to))
  var total = 0.0, radius = 0.0
  for first in 0..samples by lanes {
    var xs = [0.0; lanes], ys = [0.0; lanes]
    for k in 0..lanes {
      spot = spots[min(first + k, samples - 1)]
      (xs[k], ys[k]) = (spot.x, spot.y)
    }

    // Try the radius that did for the samples before. If it's too small, the gaps show one that
    // isn't.
    var nearest = gaps_within(xs, ys, to, boxes, radius)
    if widest(nearest) > radius { nearest = gaps_within(xs, ys, to, boxes, widest(nearest)) }
    radius = 1.5 * widest(nearest)
    for gap in nearest[..min(lanes, samples - first)] { total += gap }
  }

  total / F64(samples)
}

inline fn widest(squared_gaps: [F64; lanes]) -> F64 { greatest(squared_gaps).sqrt() }

inline fn least(row: [F64; lanes]) -> F64 {
  var found = row[0]
  for k in 1..lanes { found = lesser(found, row[k]) }
  found
}

inline fn greatest(row: [F64; lanes]) -> F64 {
  var found = row[0]
  for k in 1..lanes { found = greater(found, row[k]) }
  found
}

// Returns each spot's squared gap to a path. A gap that's wider than `radius` may come out too
// wide.
inline fn gaps_within(
  xs: [F64; lanes],
  ys: [F64; lanes],
  path: [Point],
  boxes: [Boxes],
  radius: F64,
) -> [F64; lanes] {
  margin = radius + 0.001  // Rounding can't bring a segment that far in.
  (west, east) = (least(xs) - margin, greatest(xs) + margin)
  (north, south) = (least(ys) - margin, greatest(ys) + margin)
  var nearest = [F64.max_value(); lanes]
  for index, box in boxes {
    var near = masks.bitmask_x64(k => {
      (box.west[k] <= east)
        & (box.east[k] >= west)
        & (box.north[k] <= south)
        & (box.south[k] >= north)
    })

    while near != 0 {
      i = index * batch + masks.first_set_bit(near)
      near = masks.clear_first_set_bit(near)
      (start, end) = (path[i], path[i + 1])
      for k in 0..lanes {
        nearest[k] = lesser(squared_gap(point(xs[k], ys[k]), start, end), nearest[k])
      }
    }
  }

  nearest
}

// The boxes around a batch of segments. Spare ones are inside out, and so near nothing.
data Boxes { west: [F64; batch], east: [F64; batch], north: [F64; batch], south: [F64; batch] }

inline fn boxes_around(path: [Point]) -> List<Boxes> {
  (low, high) = ([-F64.infinity(); batch], [F64.infinity(); batch])
  var batches = List.filled((path.size - 1).ceil_div(batch), Boxes {
    west: high,
    east: low,
    north: high,
    south: low,
  })

  for i in 0..path.size - 1 {
    edit box = batches[i / batch]
    (start, end, k) = (path[i], path[i + 1], i % batch)
    (box.west[k], box.east[k]) = (lesser(start.x, end.x), greater(start.x, end.x))
    (box.north[k], box.south[k]) = (lesser(start.y, end.y), greater(start.y, end.y))
  }

  batches
}

fn flat_line(y: F64, length: F64) -> List<Point> {
  [geometry.point(0.0, y), geometry.point(length, y)]
}

expect typical_gap(flat_line(0.0, 8.0), flat_line(0.0, 8.0)) == 0.0
expect typical_gap(flat_line(0.0, 8.0), flat_line(2.0, 8.0)) == 2.0
expect typical_gap(flat_line(0.0, 8.0), flat_line(0.0, 4.0)) > 1.0
expect typical_gap(flat_line(0.0, 4.0), flat_line(0.0, 8.0)) > 1.0
