fn plain_mean_squared_gap(from: [Point], to: [Point]) -> F64 {
  var total = 0.0
  for spot in geometry.even_points(from, samples) {
    var nearest = F64.infinity()
    for i in 1..to.size { nearest = min(nearest, squared_gap(spot, to[i - 1], to[i])) }
    total += nearest
  }

  total / F64(samples)
}

type Place = Int where 0 <= it < 10_000

fn wander(start: (Place, Place), moves: [(i8, i8)], scale: F64) -> List<Point> {
  var path: List<Point> = [
    point(F64(start.0), F64(start.1)),
    point(F64(start.0) + 0.3, F64(start.1)),
  ]
  for (east, south) in moves {
    path.push(path[path.size - 1] + point(F64(east), F64(south)).scale(scale))
  }

  path
}

test "the mean gap is the plain one's, to the last bit" (
  start: (Place, Place),
  ours: List<(i8, i8)>,
  theirs: [(i8, i8); 70],
  scale: u8,
) {
  (a, b) = (wander(start, ours, 0.1), wander(start, theirs, F64(scale) / 100.0))
  expect mean_squared_gap(a, b) == plain_mean_squared_gap(a, b)
  expect mean_squared_gap(b, a) == plain_mean_squared_gap(b, a)
}

test "the mean gap is the plain one's for paths that are far apart" {
  (a, b) = (flat_line(0.0, 8.0), flat_line(9000.0, 100.0))
  expect mean_squared_gap(a, b) == plain_mean_squared_gap(a, b)
}
