import ./doodle as doodles
import ./poses { sizes_for }
import ./sample_streets { all_grid }

// The largest size doesn't fit, and the next has room in only 3 by 19 patches each way up.
test "each size that fits gets its share of the matches" {
  (town, request) = (all_grid(299, 10), Request { meters: 3000, rotations: 2, sizes: 3 })
  matches = best_of_each_size(town, doodles.parse("0,0 1,0", 5), request, sizes_for(3000, 3, 10))
  expect matches
      .chunks_by(place => place.pose.size.rank)
      .map(run => (run[0].pose.size.stroke_cells, run.size))
    == [(258.0, 114), (216.0, 200)]
}
