// The whole search: pose the doodle every way, score every placement, trace the most promising
// along the streets, and keep the route that looks most like the doodle.
import parallel
import ./doodle { Doodle, Pose }
import ./field { Field }
import ./geometry { Point, point }
import ./likeness
import ./network { Network }
import ./route { Route }
import ./scoring
import ./search
import ./sweeping { Sweeper }
import ./town { Cell, Town }

pub type Meters = Int where 1 <= it <= 10_000_000
pub type Rotations = Int where 1 <= it <= 360
pub type Sizes = Int where 1 <= it <= 100

pub data Request { meters: Meters, rotations: Rotations = 24, sizes: Sizes = 8 }

pub const tolerance_percent = 20

// Streets are less direct than a pen, so the doodle's stroke is tried at lengths from this part of
// the distance up to all of it.
const shortest_stroke = 0.72

const matches_to_trace = 600
const batches = 48  // The matches in a batch share their scratch space.

// How far a route may stray, as a part of the stroke's length. A narrow reach is quicker and gives
// the closer pictures, so it's only widened until there are enough routes to choose among.
const reaches = [1.0 / 240.0, 1.0 / 120.0, 1.0 / 60.0, 1.0 / 30.0, 1.0 / 15.0]
const enough_routes = 100

pub data Plan {
  route: Route,
  outline: List<Point>,  // the doodle, where it lies on the map
  pose: Pose,
  score: Int,  // the placement's chamfer score
  gap: F64,    // how far the route typically is from the outline, in cells
}

pub type NoRoute = doodle_too_large | no_streets_follow_it | wrong_length

// Says that a route keeps to the town's streets, and ends where it starts if the doodle does.
spec fn can_run(route: Route, town: Town, doodle: Doodle) -> Bool {
  route.is_in(town) and if doodle.is_loop { route.is_loop() }
}

pub fn plan(town: Town, doodle: Doodle, request: Request) -> Plan {
  claim if succeeds {
    4 * request.meters <= 5 * result.route.meters() <= 6 * request.meters
  }

  claim if succeeds { can_run(result.route, town, doodle) }

  // Much of building the network takes one core, so it's done during the search.
  (matches, network) = parallel.both_complete(
    () => best_matches(Field.of(town), doodle, all_poses(request, town), matches_to_trace),
    () => Network.of(town),
  )

  if matches.is_empty() { fail NoRoute.doodle_too_large }

  // Where blocks repeat, so does the best placement, and its size may crowd out all that would do.
  job = Job { town, network, doodle, request }
  job.best_plan(matches) catch reason {
    job.best_plan(best_of_each_size(town, doodle, request)) catch again {
      fail if again is :wrong_length { again } else { reason }
    }
  }
}

fn Job.best_plan(self, matches: [Placement]) -> Plan {
  require matches.size > 0
  claim if succeeds { is_about(result.route.meters(), @request.meters) }
  claim if succeeds { can_run(result.route, @town, @doodle) }

  var best: Plan? = none, usable = 0, reason = NoRoute.no_streets_follow_it
  for reach in reaches {
    invariant if best is some(kept) { is_about(kept.route.meters(), @request.meters) }
    invariant if best is some(kept) { can_run(kept.route, @town, @doodle) }

    traced = parallel.map(
      matches.chunks(matches.size.ceil_div(batches)).list(),
      batch => @follow_all(batch, reach),
    )

    for batch in take traced {
      usable += batch.usable
      found = take batch.best else continue
      if not is_about(found.route.meters(), @request.meters) {
        reason = :wrong_length
      } else if @is_better(found, best) {
        best = found
      }
    }

    if usable >= enough_routes { break }
  }

  best else fail reason
}

// A pose, with its top left corner at (x, y), and its chamfer score there.
data Placement { pose: Pose, x: Int, y: Int, score: Int }

// Returns up to `limit` of the poses' most promising placements, best first.
fn best_matches(field: Field, doodle: Doodle, all: [Pose], limit: Size) -> List<Placement> {
  var poses = List<Pose>(), shapes = List<List<Cell>>()
  for index, shape in take parallel.map(all, pose => scoring.cells_of(doodle.posed(pose))) {
    shapes.push(shape else continue)
    poses.push(all[index])
  }

  search.best_matches(field, shapes, limit).map(found => {
    Placement { pose: poses[found.shape], x: found.x, y: found.y, score: found.score }
  })
}

// Gives each size an equal share of the matches, from the largest size to the smallest.
fn best_of_each_size(town: Town, doodle: Doodle, request: Request) -> List<Placement> {
  (field, all) = (Field.of(town), all_poses(request, town))
  all[..request.sizes].flat_map(upright => {
    poses = all.filter(pose => pose.length == upright.length)
    best_matches(field, doodle, poses, matches_to_trace / request.sizes)
  })
}

// Upright poses come first, and then larger ones, since earlier poses win ties.
fn all_poses(request: Request, town: Town) -> List<Pose> {
  full_length = F64(request.meters) / F64(town.meters_per_cell)
  var poses = List<Pose>()
  for turn in 0..request.rotations {
    for size in 0..request.sizes {
      shrinking = (1.0 - shortest_stroke) * F64(size) / F64(max(request.sizes - 1, 1))
      poses.push(Pose {
        degrees: 360.0 * F64(turn) / F64(request.rotations),
        length: full_length * (1.0 - shrinking),
      })
    }
  }

  poses
}

// What tracing a match needs.
data Job { town: read Town, network: Network?, doodle: read Doodle, request: Request }

// How many of a batch's routes are about the right length, and the best of those. If there are
// none, it has a route of the wrong length instead, if it found one.
data Traced { usable: Size, best: Plan? }

fn Job.follow_all(self, matches: [Placement], reach: F64) -> Traced {
  claim if result.best is some(kept) { can_run(kept.route, @town, @doodle) }

  var traced = Traced { usable: 0, best: none }, sweeper = Sweeper()
  for place in matches {
    pose = place.pose
    var outline = @doodle.posed(pose)
    for edit spot in outline { spot = spot + point(F64(place.x), F64(place.y)) }
    route = sweeper.trace_outline(@town, @network, outline, @doodle.is_loop, reach * pose.length)
      else continue

    if @doodle.is_loop and not route.is_loop() { panic("a loop is traced back to its start") }
    is_usable = is_about(route.meters(), @request.meters)
    if not is_usable and traced.best is not none { continue }
    gap = likeness.typical_gap(route.path(), outline)
    found = Plan { route, outline, pose, score: place.score, gap }
    if traced.usable == 0 or @is_better(found, traced.best) { traced.best = found }
    traced.usable += Int(is_usable)
  }

  traced
}

// The earlier plan wins a tie. A loop that fits several ways round ties with itself, though
// rounding differs with where its first point falls.
fn Job.is_better(self, plan: Plan, earlier: Plan?) -> Bool {
  rival = earlier else return true
  doubt = if @doodle.is_loop { 1e-12 } else { 0.0 }
  flaws(plan, @town, @request) < flaws(rival, @town, @request) - doubt
}

fn is_about(meters: Size, wanted: Meters) -> Bool {
  (meters - wanted).abs() <= wanted * tolerance_percent / 100
}

// Lower is better. It's the gap for the picture's size, made worse by zigzags, which make the
// route longer than the stroke, and by missing the distance that was asked for.
fn flaws(plan: Plan, town: Town, request: Request) -> F64 {
  meters = F64(plan.route.meters())
  zigzag = max(1.0, meters / (plan.pose.length * F64(town.meters_per_cell)))
  miss = (meters / F64(request.meters) - 1.0).abs()
  plan.gap / plan.pose.length * zigzag * (1.0 + 2.0 * miss)
}
