import ./plans { Request }

test "the sizes go from the whole distance down to 72% of what the ways leave" {
  sizes = sizes_for(1000, 3, 10, transit: 50)
  expect sizes.map(size => (size.rank, size.stroke_cells.round(), size.stroke_meters.round()))
    == [(0, 100.0, 1000.0), (1, 68.0, 680.0), (2, 36.0, 360.0)]
}

test "poses go clockwise from upright, and from the largest size to the smallest" {
  expect poses_of(sizes_for(1000, 2, 10), 2).map(pose => (pose.degrees, pose.size.rank))
    == [(0.0, 0), (0.0, 1), (180.0, 0), (180.0, 1)]
}

test "by default, there are 192 poses" {
  request = Request { meters: 8000 }
  expect poses_of(sizes_for(request.meters, request.sizes, 10), request.rotations).size == 192
}
