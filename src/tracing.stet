// Follows a placed doodle along the streets. Think of a pen that moves along the doodle one leg at
// a time while a runner moves from link to link, never more than `reach` from the pen. Dijkstra's
// algorithm runs once for each leg, to find the cheapest way to be on each link by then. Straying
// costs the most, and distance and turns cost a little, which keeps the route from zigzagging.
//
// An open route starts and finishes at junctions near the pen. A loop's runner starts partway along
// a link, its anchor, and has to get back onto it.
import ./geometry { Point, greater, squared_gap }
import ./route { Route, center }
import ./town { Town, link_along, opposite }

// Running any distance costs as much as straying this part of `reach` for that distance.
// Loops have a rate of their own, with which the sample doodles come out closer.
const distance_cost = 0.25
const loop_distance_cost = 0.15

// Turning around costs as much as running this part of `reach`, and a right angle costs half that.
const turning_cost = 1.0

// In a loop, facing against the pen for any distance costs as much as straying this part of
// `reach`. Without that, one link could stand in for both sides of a thin loop, which might come
// out reversed.
const backing_cost = 1.0

// One way to have got onto a link.
data Runner {
  cost: F64,
  link: Size,
  before: Size?,  // the footprint that was left on the previous link
}

data Footprint { link: Size, before: Size? }

// Where a link lies.
pub data Segment { from: Point, to: Point }

inline fn segment(town: Town, link: Size) -> Segment {
  Segment { from: center(town.cell(town.start_of(link))), to: center(town.cell(town.end_of(link))) }
}

fn span(link: Segment) -> Point { link.to - link.from }

fn is_cheaper(a: Runner, b: Runner) -> Bool { a.cost < b.cost }

// Returns a route that keeps within `reach` cells of the outline from its start to its end, or
// none if it finds none. A loop's route ends where it starts.
pub fn trace_outline(town: Town, outline: [Point], is_loop: Bool, reach: F64) -> Route? {
  require outline.size >= 2
  claim if result is some(route) { route.is_in(town) }

  route_of(town, try cheapest_run(town, outline, Costs { reach, is_loop }), outline[0], is_loop)
}

// A loop's run has its anchor at both ends.
pub data Run { links: List<Size>, cost: F64 }

// Makes a run into a route. A loop starts at whichever of its junctions is nearest to the pen's
// first point. If it comes there twice, it starts with the visit that's closer to its anchor.
pub fn route_of(town: Town, take run: Run, pen: Point, is_loop: Bool) -> Route {
  claim result.is_in(town)

  var links = take run.links
  if is_loop {
    links.truncate(links.size - 1)
    keys = List.filled_by(links.size, i => {
      ((segment(town, links[i]).from - pen).length_squared(), min(i, links.size - i))
    })

    links.rotate_left(keys.find_min_by(key => key) else panic("a loop leaves its anchor"))
  }

  Route.of(town, links) else panic("runners only take a link's exits")
}

// An open run is the cheapest of all. A loop's is the cheapest from its anchor.
pub fn cheapest_run(town: Town, outline: [Point], costs: Costs) -> Run? {
  if not costs.is_loop {
    return Race.from_junctions(town, outline, costs).winner(none)
  }

  found = try first_loop(town, outline, costs)

  // An anchor that's reached by turning around may be up a side street that the loop has no use
  // for.
  [.., before, out, anchor] = found.links else return found
  if out != opposite(anchor) { return found }
  other = Race.from_anchors(town, outline, costs, [before]).winner(before) else return found
  saving = costs.of_lap(found.cost, segment(town, anchor), outline[0])
    - costs.of_lap(other.cost, segment(town, before), outline[0])
  if saving > 0.0 { other } else { found }
}

// Comparing every anchor's loop would be slow. So of the anchors that a runner can get back to,
// this takes the one with the cheapest run to any finish. Each try also rules out all that no run
// finishes on.
fn first_loop(town: Town, outline: [Point], costs: Costs) -> Run? {
  var anchors = links_near(town, outline[0], costs.reach)
  loop {
    race = Race.from_anchors(town, outline, costs, anchors)
    anchor = (try race.winner(none)).links[0]

    // The cheapest run onto the anchor nearly always starts on it too, and then it's the answer.
    if race.winner(anchor) is some(closed) {
      if closed.links[0] == anchor { return closed }
      if Race.from_anchors(town, outline, costs, [anchor]).winner(anchor) is some(run) {
        return run
      }
    }

    reached = Set.of(race.finishers.map(runner => runner.link))
    anchors.retain(link => link != anchor and reached.has(link))
  }
}

// The runners that kept up with the pen to the end, and how they got there.
data Race { finishers: List<Runner>, footprints: List<Footprint> }

fn Race.from_junctions(town: Town, outline: [Point], costs: Costs) -> Race {
  var runners = List<Runner>()
  for junction in 0..town.junction_count() {
    cost = costs.to_stop(center(town.cell(junction)), outline[0]) else continue
    for link in town.exits_of(junction) {
      runners.push(Runner { cost: cost + costs.to_run(segment(town, link)), link, before: none })
    }
  }

  Race.of(town, outline, costs, runners)
}

fn Race.from_anchors(town: Town, outline: [Point], costs: Costs, anchors: [Size]) -> Race {
  runners = anchors.filter_map(link => {
    anchor = segment(town, link)
    if not costs.is_in_reach(squared_gap(outline[0], anchor.from, anchor.to)) { return none }
    Runner { cost: costs.to_join(anchor, outline[0]), link, before: none }
  })

  Race.of(town, outline, costs, runners)
}

fn Race.of(town: Town, outline: [Point], costs: Costs, take starters: List<Runner>) -> Race {
  var runners = starters, footprints = List<Footprint>()
  for i in 1..outline.size {
    runners = follow_leg(town, costs, outline[i - 1], outline[i], runners, edit footprints)
  }

  finishers = runners.filter_map(runner => {
    if costs.has_stayed_on_anchor(runner) { return none }
    cost = try costs.to_finish(segment(town, runner.link).to, outline[outline.size - 1])
    Runner { ..runner, cost: runner.cost + cost }
  })

  Race { finishers, footprints }
}

// Returns the cheapest run, which finishes on `anchor` if there is one.
fn Race.winner(self, anchor: Size?) -> Run? {
  eligible = @finishers.filter(runner => anchor is none or anchor == runner.link)
  winner = try eligible.min_by(runner => runner.cost)
  Run { links: links_run(winner, @footprints), cost: winner.cost }
}

// Returns the links that may be within `reach` of a spot.
fn links_near(town: Town, spot: Point, reach: F64) -> List<Size> {
  (north, south) = (spot.y - reach - 1.0, spot.y + reach + 1.0)
  (west, east) = (spot.x - reach - 1.0, spot.x + reach + 1.0)
  var links = List<Size>()
  for piece in 0..town.piece_count() {
    (from, to) = town.cells_of(piece)
    if F64(max(from.y, to.y)) < north or F64(min(from.y, to.y)) > south { continue }
    if F64(max(from.x, to.x)) < west or F64(min(from.x, to.x)) > east { continue }
    links.extend([link_along(piece), opposite(link_along(piece))])
  }

  links
}

// Moves the pen from `from` to `to`. Returns the cheapest runner on each link that's then in reach.
fn follow_leg(
  town: Town,
  costs: Costs,
  from: Point,
  to: Point,
  take runners: List<Runner>,
  edit footprints: List<Footprint>,
) -> List<Runner> {
  (leg_length, drag) = ((to - from).length(), costs.drag(from, to))
  var waiting = Heap.of(runners, is_cheaper), settled = Set<Size>(), in_reach = List<Runner>()
  while waiting.pop(is_cheaper) is some(runner) {
    if settled.has(runner.link) { continue }
    if not costs.has_stayed_on_anchor(runner) { settled.add(runner.link) }
    link = segment(town, runner.link)

    pen_gap = squared_gap(to, link.from, link.to)
    if costs.is_in_reach(pen_gap) {
      backing = greater(drag.dot(span(link)), 0.0) / span(link).length()
      in_reach.push(Runner { ..runner, cost: runner.cost + pen_gap * leg_length + backing })
    }

    junction_gap = squared_gap(link.to, from, to)
    if not costs.is_in_reach(junction_gap) { continue }
    before = footprints.size
    footprints.push(Footprint { link: runner.link, before: runner.before })
    for exit in town.exits_of(town.end_of(runner.link)) {
      if settled.has(exit) { continue }
      cost = runner.cost + costs.to_turn(link, segment(town, exit), junction_gap)
      waiting.push(Runner { cost, link: exit, before }, is_cheaper)
    }
  }

  in_reach
}

fn links_run(runner: Runner, footprints: [Footprint]) -> List<Size> {
  var links: List<Size> = [runner.link], before = runner.before
  while before is some(at) {
    links.push(footprints[at].link)
    before = footprints[at].before
  }

  links.reverse()
  links
}

// Each cost is a squared gap times the distance that it lasts for, all in cells.
pub data Costs { reach: F64, is_loop: Bool }

fn Costs.is_in_reach(self, gap_squared: F64) -> Bool { gap_squared <= @reach * @reach }

pub fn Costs.per_cell(self) -> F64 {
  ((if @is_loop { loop_distance_cost } else { distance_cost }) * @reach).powi(2)
}

pub fn Costs.to_turn_right_angle(self) -> F64 { @per_cell() * turning_cost * @reach / 2.0 }
fn Costs.to_run(self, link: Segment) -> F64 { @per_cell() * span(link).length() }

// A runner who never leaves its first link has run no loop, so it mustn't crowd out one who has.
fn Costs.has_stayed_on_anchor(self, runner: Runner) -> Bool { @is_loop and runner.before is none }

// The cost of starting or finishing an open route at a spot, or none if that's out of reach.
pub fn Costs.to_stop(self, spot: Point, pen: Point) -> F64? {
  gap_squared = (spot - pen).length_squared()
  if not @is_in_reach(gap_squared) { return none }
  gap_squared * @reach
}

// The cost of starting a loop partway along a link, and running the rest. That's a hair cheaper
// than usual, or it could tie with starting on the link before.
pub fn Costs.to_join(self, link: Segment, pen: Point) -> F64 {
  0.99 * @per_cell() * (link.to - pen).length()
}

// Returns a loop's cost without that of starting on its anchor, which it pays for again at the end.
pub fn Costs.of_lap(self, cost: F64, anchor: Segment, pen: Point) -> F64 {
  cost - @to_join(anchor, pen)
}

// The cost of finishing on a link that leads to this spot. A loop needn't get as far as that.
pub fn Costs.to_finish(self, spot: Point, pen: Point) -> F64? {
  if @is_loop { 0.0 } else { @to_stop(spot, pen) }
}

// Returns an arrow against a leg. Being on a link then costs as much of it as lies along that link.
pub inline fn Costs.drag(self, from: Point, to: Point) -> Point {
  (from - to).scale(if @is_loop { (backing_cost * @reach).powi(2) } else { 0.0 })
}

// The cost of going through a junction, and then running all of the next link.
fn Costs.to_turn(self, link: Segment, next: Segment, gap_squared: F64) -> F64 {
  (arriving, leaving) = (span(link).length(), span(next).length())
  sharpness = (1.0 - span(link).dot(span(next)) / (arriving * leaving)) / 2.0
  gap_squared * (arriving + leaving) / 2.0
    + @per_cell() * (leaving + sharpness * turning_cost * @reach)
}
