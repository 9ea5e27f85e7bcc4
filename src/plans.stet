// What a runner asks for, what they get, and which of two plans is the better.
import ./cells { Cell }
import ./doodle { Doodle }
import ./geometry { Point }
import ./likeness
import ./poses { Placement, Pose }
import ./route { Route, path_along }
import ./town { Town }

pub type Meters = Int where 1 <= it <= 10_000_000
pub type Rotations = Int where 1 <= it <= 360
pub type Sizes = Int where 1 <= it <= 100

pub const most_transit = 90
pub type Transit = Int where 0 <= it <= most_transit

// A run from the junction nearest to `door`, whose two ways may take `transit` percent of the
// distance.
pub data Outing { door: Cell, transit: Transit }

pub data Request {
  meters: Meters,
  rotations: Rotations = 24,
  sizes: Sizes = 8,
  outing: Outing? = none,
  avoided: Set<Text> = Set(),  // the names of the streets to keep off
}

pub const tolerance_percent = 20

pub data Plan {
  route: Route,
  outline: List<Point>,  // the doodle, where it lies on the map
  pose: Pose,
  corner: Cell,        // the placement's top left
  score: Int,          // the placement's chamfer score
  gap: F64,            // how far the drawing typically is from the outline, in cells
  door: Cell? = none,  // the cell that a run from home was asked for
}

// The route's drawing has to follow the outline, which is the doodle at that placement.
pub fn Plan.of(
  place: Placement,
  take outline: List<Point>,
  take route: Route,
  door: Cell? = none,
) -> Plan {
  claim identical(result.route, old route)

  gap = likeness.typical_gap(path_along(route.links_in(:drawing)), outline)
  corner = Cell { x: place.x, y: place.y }
  Plan { route, outline, pose: place.pose, corner, score: place.score, gap, door }
}

pub type NoRoute =
  | no_home               // The town has no streets.
  | home_cut_off          // Only avoided streets lead from home.
  | home_shut_in          // Avoiding leaves home too little street, whatever else went wrong.
  | doodle_too_large      // At that distance, it doesn't fit in the town.
  | no_streets_follow_it  // No match gave a drawing.
  | too_far               // Some did, but their ways were all too long.
  | wrong_length          // Some gave a run, but none was about the right length.

// Says that a route keeps to the town's streets, and ends where it starts if the doodle does.
pub spec fn can_run(route: Route, town: Town, doodle: Doodle) -> Bool {
  route.is_in(town) and if doodle.is_loop { route.is_loop() }
}

pub fn keep_better(edit best: Plan?, take later: Plan?, doodle: Doodle, wanted: Meters) {
  claim identical(best, old best) or identical(best, old later)

  plan = take later else return
  if is_better(plan, best, doodle, wanted) { best = plan }
}

// The earlier plan wins a tie. A loop that fits several ways round ties with itself, though
// rounding differs with where its first point falls.
fn is_better(plan: Plan, earlier: Plan?, doodle: Doodle, wanted: Meters) -> Bool {
  rival = earlier else return true
  doubt = if doodle.is_loop { 1e-12 } else { 0.0 }
  flaws(plan, wanted) < flaws(rival, wanted) - doubt
}

pub fn is_about(meters: Size, wanted: Meters) -> Bool {
  (meters - wanted).abs() <= wanted * tolerance_percent / 100
}

expect [799, 800, 1200, 1201].map(meters => is_about(meters, 1000)) == [false, true, true, false]

// Lower is better. It's the gap for the picture's size, made worse by zigzags, which make the
// drawing longer than the stroke, and by missing the distance that was asked for.
pub fn flaws(plan: Plan, wanted: Meters) -> F64 {
  drawn = F64(plan.route.meters_in(:drawing))
  zigzag = max(1.0, drawn / plan.pose.size.stroke_meters)
  miss = (F64(plan.route.meters()) / F64(wanted) - 1.0).abs()
  plan.gap / plan.pose.size.stroke_cells * zigzag * (1.0 + 2.0 * miss)
}
