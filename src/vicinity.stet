// Finds the matches for a run from home, among the placements whose ways look the right length.
import parallel
import ./budget { Budget }
import ./cells { Cell }
import ./doodle { Doodle }
import ./field { Field }
import ./home { Home }
import ./leash { Leash }
import ./matching { Posed }
import ./plans { Request, tolerance_percent }
import ./poses { DoodleSize, Placement, poses_of, shortest_stroke }
import ./screening { Screen }
import ./town { Town }
import ./way_grid { WayGrid }

// Near home there are fewer good matches, and fewer of their routes qualify, so the usual number
// would take twice as long for much the same picture.
const matches_near_home = 300

// What it takes to make each pose's leash.
pub type Vicinity { grid: WayGrid, budget: Budget, meters_per_cell: F64 }

pub fn Vicinity.of(streets: Town, home: Home, budget: Budget, is_loop: Bool) -> Vicinity {
  meters_per_cell = F64(streets.meters_per_cell)
  longest = budget.most_for_ways() + slack(F64(budget.meters), meters_per_cell)
  Vicinity { grid: WayGrid.of(streets, home, longest, is_loop), budget, meters_per_cell }
}

// A small drawing scores better than a large one that's just as close for its size, so each size
// gets its own share. Sorting then puts them in the plain search's order, which breaks ties.
pub fn Vicinity.best_matches(
  self,
  field: Field,
  doodle: Doodle,
  request: Request,
  sizes: [DoodleSize],
) -> List<Placement> {
  (screen, share) = (Screen.of(field), matches_near_home.ceil_div(request.sizes))
  by_size = parallel.map(sizes, size => {
    posed = Posed.of(doodle, poses_of([size], request.rotations))
    leashes = parallel.map(posed.shapes, shape => @leash(size, shape))
    posed.best_matches(field, screen, share, leashes)
  })

  var matches = by_size.flat_map(found => found)
  matches.sort_by(place => (place.score, place.pose.degrees))
  matches
}

// The ways have to keep to their limit, and make up the distance that the drawing leaves. That's
// taken to be as long as its stroke, or as much longer as streets usually make it.
fn Vicinity.leash(self, size: DoodleSize, shape: [Cell]) -> Leash {
  meters = F64(@budget.meters)
  tolerance = meters * F64(tolerance_percent) / 100.0
  least = meters - tolerance - size.stroke_meters / shortest_stroke
  most = min(@budget.most_for_ways(), @budget.room_for_ways(size))
  doubt = slack(size.stroke_meters, @meters_per_cell)
  @grid.leash(shape, least - doubt, most + doubt)
}

// How far off a guess at the ways may be, in meters, since a loop's gates are some way apart and a
// route only passes near them.
fn slack(stroke_meters: F64, meters_per_cell: F64) -> F64 {
  stroke_meters / 50.0 + 3.0 * meters_per_cell
}
