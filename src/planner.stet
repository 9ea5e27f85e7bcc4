// The whole search: pose the doodle every way, score every placement, trace the most promising
// along the streets, and keep the route that looks most like the doodle.
import parallel
import ./doodle { Doodle, Pose }
import ./field { Field }
import ./geometry { Point, point }
import ./likeness
import ./network { Network }
import ./route { Route }
import ./scoring
import ./search { Match }
import ./sweeping { Sweeper }
import ./town { Cell, Town }

pub type Meters = Int where 1 <= it <= 10_000_000
pub type Rotations = Int where 1 <= it <= 360
pub type Sizes = Int where 1 <= it <= 100

pub data Request { meters: Meters, rotations: Rotations = 24, sizes: Sizes = 8 }

pub const tolerance_percent = 20

// Streets are less direct than a pen, so the doodle's stroke is tried at lengths from this part of
// the distance up to all of it.
const shortest_stroke = 0.72

const matches_to_trace = 600
const batch_size = 8  // of matches that share a Sweeper

// How far a route may stray, as a part of the stroke's length. A narrow reach is quicker and gives
// the closer pictures, so it's only widened until there are enough routes to choose among.
const reaches = [1.0 / 240.0, 1.0 / 120.0, 1.0 / 60.0, 1.0 / 30.0, 1.0 / 15.0]
const enough_routes = 100

pub data Plan {
  route: Route,
  outline: List<Point>,  // the doodle, where it lies on the map
  pose: Pose,
  score: Int,  // the placement's chamfer score
  gap: F64,    // how far the route typically is from the outline, in cells
}

pub type NoRoute = doodle_too_large | no_streets_follow_it | wrong_length

pub fn plan(town: Town, doodle: Doodle, request: Request) -> Plan {
  claim if succeeds {
    4 * request.meters <= 5 * result.route.meters() <= 6 * request.meters
  }

  var poses = List<Pose>(), shapes = List<List<Cell>>()
  for pose in all_poses(request, town) {
    shapes.push(scoring.cells_of(doodle.posed(pose)) else continue)
    poses.push(pose)
  }

  matches = search.best_matches(Field.of(town), shapes, matches_to_trace)
  if matches.is_empty() { fail NoRoute.doodle_too_large }

  network = Network.of(town)
  var usable = List<Plan>(), reason = NoRoute.no_streets_follow_it
  for reach in reaches {
    invariant every each in usable { is_about(each.route.meters(), request.meters) }

    traced = parallel
      .map(matches.chunks(batch_size).list(), batch => {
        var sweeper = Sweeper()
        batch.map(
          each => follow(town, network, edit sweeper, doodle, poses[each.shape], each, reach)
        )
      })
      .flatten()
    for attempt in take traced {
      found = attempt else continue
      if is_about(found.route.meters(), request.meters) {
        usable.push(found)
      } else {
        reason = :wrong_length
      }
    }

    if usable.size >= enough_routes { break }
  }

  usable.min_by(each => flaws(each, town, request)) else fail reason
}

// Upright poses come first, and then larger ones, since earlier poses win ties.
fn all_poses(request: Request, town: Town) -> List<Pose> {
  full_length = F64(request.meters) / F64(town.meters_per_cell)
  var poses = List<Pose>()
  for turn in 0..request.rotations {
    for size in 0..request.sizes {
      shrinking = (1.0 - shortest_stroke) * F64(size) / F64(max(request.sizes - 1, 1))
      poses.push(Pose {
        degrees: 360.0 * F64(turn) / F64(request.rotations),
        length: full_length * (1.0 - shrinking),
      })
    }
  }

  poses
}

fn follow(
  town: Town,
  network: Network?,
  edit sweeper: Sweeper,
  doodle: Doodle,
  pose: Pose,
  place: Match,
  reach: F64,
) -> Plan? {
  outline = doodle.posed(pose).map(spot => spot + point(F64(place.x), F64(place.y)))
  route = try sweeper.trace_outline(town, network, outline, doodle.is_loop, reach * pose.length)
  gap = likeness.typical_gap(route.path(), outline)
  Plan { route, outline, pose, score: place.score, gap }
}

fn is_about(meters: Size, wanted: Meters) -> Bool {
  (meters - wanted).abs() <= wanted * tolerance_percent / 100
}

// Lower is better. It's the gap for the picture's size, made worse by zigzags, which make the
// route longer than the stroke, and by missing the distance that was asked for.
fn flaws(plan: Plan, town: Town, request: Request) -> F64 {
  meters = F64(plan.route.meters())
  zigzag = max(1.0, meters / (plan.pose.length * F64(town.meters_per_cell)))
  miss = (meters / F64(request.meters) - 1.0).abs()
  plan.gap / plan.pose.length * zigzag * (1.0 + 2.0 * miss)
}
