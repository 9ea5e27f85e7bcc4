// Finds the placements that are worth tracing: those of the posed doodle with the best scores.
import parallel
import ./cells { Cell }
import ./doodle { Doodle }
import ./field { Field }
import ./leash { Leash }
import ./plans { Request }
import ./poses { DoodleSize, Placement, Pose, poses_of }
import ./scoring
import ./screening { Screen }
import ./search
import ./town { Town }

pub const matches_to_trace = 600

// Some poses, and the cells that the doodle's points fall on in each.
pub data Posed { poses: List<Pose>, shapes: List<List<Cell>> }

// Leaves out the poses that are too large for any town.
pub fn Posed.of(doodle: Doodle, all: [Pose]) -> Posed {
  var poses = List<Pose>(), shapes = List<List<Cell>>()
  for index, shape in take parallel.map(all, pose => scoring.cells_of(pose.points(doodle))) {
    shapes.push(shape else continue)
    poses.push(all[index])
  }

  Posed { poses, shapes }
}

// Returns up to `limit` placements, best first. If there are leashes, each shape has its own.
pub fn Posed.best_matches(
  self,
  field: Field,
  screen: Screen,
  limit: Size,
  leashes: [Leash] = [],
) -> List<Placement> {
  proved require screen.is_of(field)

  search.best_matches(field, screen, @shapes, limit, leashes).map(found => {
    Placement { pose: @poses[found.shape], x: found.x, y: found.y, score: found.score }
  })
}

// Returns up to `limit` placements of any of these poses, best first.
pub fn best_of_all(town: Town, doodle: Doodle, poses: [Pose], limit: Size) -> List<Placement> {
  field = Field.of(town)
  Posed.of(doodle, poses).best_matches(field, Screen.of(field), limit)
}

// Returns each of these sizes' best placements in turn. Every size that the request asks for has an
// equal share of the matches, whether or not it's among them.
pub fn best_of_each_size(
  town: Town,
  doodle: Doodle,
  request: Request,
  sizes: [DoodleSize],
) -> List<Placement> {
  field = Field.of(town)
  (screen, share) = (Screen.of(field), matches_to_trace / request.sizes)
  by_size = parallel.map(sizes, size => {
    Posed.of(doodle, poses_of([size], request.rotations)).best_matches(field, screen, share)
  })

  by_size.flat_map(matches => matches)
}
