// Finds the placements that are worth tracing: those of the posed doodle with the best scores.
import parallel
import ./doodle { Doodle, Pose }
import ./field { Field }
import ./geometry { Point, point }
import ./leash { Leash }
import ./plans { Request, Transit }
import ./scoring
import ./screening { Screen }
import ./search
import ./town { Cell, Town }

pub const matches_to_trace = 600

// Streets are less direct than a pen, so the doodle's stroke is tried at lengths from this part of
// the distance, less what the ways may take, up to all of it.
pub const shortest_stroke = 0.72

// A pose, with its top left corner at (x, y), and its chamfer score there.
pub data Placement { pose: Pose, x: Int, y: Int, score: Int }

pub fn Placement.outline(self, doodle: Doodle) -> List<Point> {
  var outline = doodle.posed(@pose)
  for edit spot in outline { spot = spot + point(F64(@x), F64(@y)) }
  outline
}

// Some poses, and the cells that the doodle's points fall on in each.
pub data Posed { poses: List<Pose>, shapes: List<List<Cell>> }

// Leaves out the poses that are too large for any town.
pub fn Posed.of(doodle: Doodle, all: [Pose]) -> Posed {
  var poses = List<Pose>(), shapes = List<List<Cell>>()
  for index, shape in take parallel.map(all, pose => scoring.cells_of(doodle.posed(pose))) {
    shapes.push(shape else continue)
    poses.push(all[index])
  }

  Posed { poses, shapes }
}

// Returns up to `limit` placements, best first. If there are leashes, each shape has its own.
pub fn Posed.best_matches(
  self,
  field: Field,
  screen: Screen,
  limit: Size,
  leashes: [Leash] = [],
) -> List<Placement> {
  search.best_matches(field, screen, @shapes, limit, leashes).map(found => {
    Placement { pose: @poses[found.shape], x: found.x, y: found.y, score: found.score }
  })
}

// Returns up to `limit` placements of any of these poses, best first.
pub fn best_of_all(town: Town, doodle: Doodle, poses: [Pose], limit: Size) -> List<Placement> {
  field = Field.of(town)
  Posed.of(doodle, poses).best_matches(field, Screen.of(field), limit)
}

// Returns each of these sizes' best placements in turn. Every size that the request asks for has an
// equal share of the matches, whether or not it's among them.
pub fn best_of_each_size(
  town: Town,
  doodle: Doodle,
  request: Request,
  sizes: [List<Pose>],
) -> List<Placement> {
  field = Field.of(town)
  (screen, share) = (Screen.of(field), matches_to_trace / request.sizes)
  by_size = parallel.map(sizes, poses => Posed.of(doodle, poses).best_matches(field, screen, share))
  by_size.flat_map(matches => matches)
}

// Groups the poses, from the largest size to the smallest.
pub fn poses_by_size(request: Request, town: Town, transit: Transit = 0) -> List<List<Pose>> {
  all = all_poses(request, town, transit)
  all[..request.sizes].map(upright => all.filter(pose => pose.length == upright.length))
}

// Upright poses come first, and then larger ones, since earlier poses win ties.
pub fn all_poses(request: Request, town: Town, transit: Transit = 0) -> List<Pose> {
  full_length = F64(request.meters) / F64(town.meters_per_cell)
  shortest = shortest_stroke * (1.0 - F64(transit) / 100.0)
  var poses = List<Pose>()
  for turn in 0..request.rotations {
    for size in 0..request.sizes {
      shrinking = (1.0 - shortest) * F64(size) / F64(max(request.sizes - 1, 1))
      poses.push(Pose {
        degrees: 360.0 * F64(turn) / F64(request.rotations),
        length: full_length * (1.0 - shrinking),
      })
    }
  }

  poses
}
