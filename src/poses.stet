// The ways to lay the doodle on the map: at some size, turned some way, and then at some position.
import ./cells { Scale }
import ./doodle { Doodle }
import ./geometry { Point, point }

// Streets are less direct than a pen, so the doodle's stroke is tried at lengths from this part of
// the distance, less what the ways may take, up to all of it.
pub const shortest_stroke = 0.72

// One of the sizes that the doodle is tried at.
pub data DoodleSize {
  rank: Size,  // This tells the sizes apart. The largest's is 0.
  stroke_cells: F64,
  stroke_meters: F64,
}

// Returns `count` evenly spaced sizes, largest first, for a run whose ways may take `transit`
// percent of it.
pub fn sizes_for(
  meters: Size,
  count: Size,
  meters_per_cell: Scale,
  transit: Size = 0,
) -> List<DoodleSize> {
  scale = F64(meters_per_cell)
  shortest = shortest_stroke * (1.0 - F64(transit) / 100.0)
  List.filled_by(count, rank => {
    shrinking = (1.0 - shortest) * F64(rank) / F64(max(count - 1, 1))
    stroke_cells = F64(meters) / scale * (1.0 - shrinking)
    DoodleSize { rank, stroke_cells, stroke_meters: stroke_cells * scale }
  })
}

// The doodle at one size, turned clockwise.
pub data Pose { degrees: F64, size: DoodleSize }

// Earlier poses win ties, so the upright ones come first, and each rotation has the sizes in order.
pub fn poses_of(sizes: [DoodleSize], rotations: Size) -> List<Pose> {
  var poses = List<Pose>()
  for turn in 0..rotations {
    for size in sizes {
      poses.push(Pose { degrees: 360.0 * F64(turn) / F64(rotations), size })
    }
  }

  poses
}

pub fn Pose.points(self, doodle: Doodle) -> List<Point> {
  doodle.posed(@degrees, @size.stroke_cells)
}

// A pose, with its top left corner at (x, y), and its chamfer score there.
pub data Placement { pose: Pose, x: Int, y: Int, score: Int }

pub fn Placement.outline(self, doodle: Doodle) -> List<Point> {
  var outline = @pose.points(doodle)
  for edit spot in outline { spot = spot + point(F64(@x), F64(@y)) }
  outline
}
