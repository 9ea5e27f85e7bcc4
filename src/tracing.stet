// Follows a placed doodle along the streets. Think of a pen that moves along the doodle one leg at
// a time while a runner moves from link to link, never more than `reach` from the pen. Dijkstra's
// algorithm runs once for each leg, to find the cheapest way to be on each link by then. Straying
// costs the most, and distance and turns cost a little, which keeps the route from zigzagging.
import ./geometry { Point, squared_gap }
import ./route { Route, center }
import ./town { Town }

// Running any distance costs as much as straying this part of `reach` for that distance.
const distance_cost = 0.25

// Turning around costs as much as running this part of `reach`, and a right angle costs half that.
const turning_cost = 1.0

// One way to have got onto a link.
data Runner {
  cost: F64,
  link: Size,
  before: Size?,  // the footprint that was left on the previous link
}

data Footprint { link: Size, before: Size? }

// Where a link lies.
data Segment { from: Point, to: Point }

inline fn segment(town: Town, link: Size) -> Segment {
  Segment { from: center(town.cell(town.start_of(link))), to: center(town.cell(town.end_of(link))) }
}

fn span(link: Segment) -> Point { link.to - link.from }

fn is_cheaper(a: Runner, b: Runner) -> Bool { a.cost < b.cost }

// Returns a route that keeps within `reach` cells of the outline from its start to its end, or
// none if it finds none. A loop's route ends where it starts.
pub fn trace_outline(town: Town, outline: [Point], is_loop: Bool, reach: F64) -> Route? {
  require outline.size >= 2
  claim if result is some(route) { route.is_in(town) }

  open = try cheapest_route(town, outline, reach, none)
  if not is_loop or open.is_loop() { return open }

  // Trying every junction as the loop's home would be slow, and these two are the likeliest.
  cheapest_route(town, outline, reach, center(open.start()))
    else cheapest_route(town, outline, reach, center(open.finish()))
}

fn cheapest_route(town: Town, outline: [Point], reach: F64, home: Point?) -> Route? {
  claim if result is some(route) { route.is_in(town) }

  run = try cheapest_run(town, outline, reach, home)
  Route.of(town, run.links) else panic("runners only take a link's exits")
}

pub data Run { links: List<Size>, cost: F64 }

// If there's a `home`, the run has to start and finish there.
pub fn cheapest_run(town: Town, outline: [Point], reach: F64, home: Point?) -> Run? {
  costs = Costs { reach }
  var runners = List<Runner>(), footprints = List<Footprint>()
  for junction in 0..town.junction_count() {
    if costs.to_stop(center(town.cell(junction)), outline[0], home) is some(cost) {
      for exit in town.exits_of(junction) {
        runners.push(Runner {
          cost: cost + costs.to_run(segment(town, exit)),
          link: exit,
          before: none,
        })
      }
    }
  }

  for i in 1..outline.size {
    runners = follow_leg(town, costs, outline[i - 1], outline[i], runners, edit footprints)
  }

  finishers = runners.filter_map(runner => {
    cost = try costs.to_stop(segment(town, runner.link).to, outline[outline.size - 1], home)
    Runner { ..runner, cost: runner.cost + cost }
  })

  winner = try finishers.min_by(runner => runner.cost)
  Run { links: links_run(winner, footprints), cost: winner.cost }
}

// Moves the pen from `from` to `to`. Returns the cheapest runner on each link that's then in reach.
fn follow_leg(
  town: Town,
  costs: Costs,
  from: Point,
  to: Point,
  take runners: List<Runner>,
  edit footprints: List<Footprint>,
) -> List<Runner> {
  leg_length = (to - from).length()
  var waiting = Heap.of(runners, is_cheaper), settled = Set<Size>(), in_reach = List<Runner>()
  while waiting.pop(is_cheaper) is some(runner) {
    if settled.has(runner.link) { continue }
    settled.add(runner.link)
    link = segment(town, runner.link)

    pen_gap = squared_gap(to, link.from, link.to)
    if costs.is_in_reach(pen_gap) {
      in_reach.push(Runner { ..runner, cost: runner.cost + pen_gap * leg_length })
    }

    junction_gap = squared_gap(link.to, from, to)
    if not costs.is_in_reach(junction_gap) { continue }
    before = footprints.size
    footprints.push(Footprint { link: runner.link, before: runner.before })
    for exit in town.exits_of(town.end_of(runner.link)) {
      if settled.has(exit) { continue }
      cost = runner.cost + costs.to_turn(link, segment(town, exit), junction_gap)
      waiting.push(Runner { cost, link: exit, before }, is_cheaper)
    }
  }

  in_reach
}

fn links_run(runner: Runner, footprints: [Footprint]) -> List<Size> {
  var links: List<Size> = [runner.link], before = runner.before
  while before is some(at) {
    links.push(footprints[at].link)
    before = footprints[at].before
  }

  links.reverse()
  links
}

// Each cost is a squared gap times the distance that it lasts for, all in cells.
pub data Costs { reach: F64 }

fn Costs.is_in_reach(self, gap_squared: F64) -> Bool { gap_squared <= @reach * @reach }
pub fn Costs.per_cell(self) -> F64 { (distance_cost * @reach).powi(2) }
pub fn Costs.to_turn_right_angle(self) -> F64 { @per_cell() * turning_cost * @reach / 2.0 }
fn Costs.to_run(self, link: Segment) -> F64 { @per_cell() * span(link).length() }

// The cost of starting or finishing at a spot, or none if that's not allowed.
pub fn Costs.to_stop(self, spot: Point, pen: Point, home: Point?) -> F64? {
  gap_squared = (spot - pen).length_squared()
  if not @is_in_reach(gap_squared) or (home is some(only) and spot != only) { return none }
  gap_squared * @reach
}

// The cost of going through a junction, and then running all of the next link.
fn Costs.to_turn(self, link: Segment, next: Segment, gap_squared: F64) -> F64 {
  (arriving, leaving) = (span(link).length(), span(next).length())
  sharpness = (1.0 - span(link).dot(span(next)) / (arriving * leaving)) / 2.0
  gap_squared * (arriving + leaving) / 2.0
    + @per_cell() * (leaving + sharpness * turning_cost * @reach)
}
