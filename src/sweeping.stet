// A quick way to the route that tracing.stet defines. It finds the same costs by sweeping over the
// junctions near each leg until none improves, four links at a time, and then walks back from the
// cheapest finish.
//
// Its sums are rounded differently, and it can't tell which of two equal routes a heap would pop
// first. So it only answers if one route wins by more than rounding could explain, and else it
// leaves the job to tracing.stet.
part sweeps, walking_back

import cpu/simd512
import ./geometry { Point, greater, lesser, point }
import ./nearby { Finder, Leg, Near, gap_to }
import ./network { Hub, Network, Quad }
import ./route { Route }
import ./town { Town }
import ./tracing { Costs, Run, Segment }

// The cost of a link that no runner is on. Adding a real cost to it changes nothing.
const unreached = 1e100

pub type Unsure {}

// A hub that was near the pen during one leg, and the cheapest way to be on each of its links.
data Entry {
  costs: Quad,
  hub: u32,
  before: u32,  // its entry for the leg before
}

// Entry 0 stands for every hub that wasn't.
const no_entry = Entry { costs: [unreached; 4], hub: 0, before: 0 }

// Room that's never written costs no memory, while a list that grows leaves old buffers behind.
const usual_entries = 16_000

// Scratch space, which can be used for one outline after another. Its lists only grow.
pub type Sweeper {
  entries: List<Entry>,
  // Where each layer of entries starts, and where the last ends. There's a layer for the start, one
  // for each leg, and one for the finish.
  layers: List<Size>,
  // These two are about the current layer. They have room for the hubs of the bands near the pen,
  // and wrap around. Between calls, they're all `unreached` and all 0.
  costs: List<F64>,  // for each spoke
  slots: List<u32>,  // each hub's entry
  finder: Finder,
  turns: List<Turns>,
}

pub fn Sweeper.new() -> Sweeper {
  Sweeper { entries: [no_entry], layers: [], costs: [], slots: [], finder: Finder(), turns: [] }
}

// Returns where an index wraps to in a list whose size is a power of two.
inline fn wrapped(index: Size, size: Size) -> Size {
  require size.is_power_of_two()

  index & (size - 1)
}

// Returns what tracing.trace_outline does. The network has to be the town's.
pub fn Sweeper.trace_outline(
  edit self,
  town: Town,
  network: Network?,
  outline: [Point],
  is_loop: Bool,
  reach: F64,
) -> Route? {
  require outline.size >= 2
  claim if result is some(route) { route.is_in(town) }

  run = @best_run(network, outline, is_loop, reach) catch Unsure {} {
    return tracing.trace_outline(town, outline, is_loop, reach)
  }

  tracing.route_of(town, try run, outline[0], is_loop)
}

// Uses the sweeps alone, and fails if they leave any doubt.
pub fn Sweeper.best_run(
  edit self,
  known: Network?,
  outline: [Point],
  is_loop: Bool,
  reach: F64,
) -> Run? {
  network = known else fail Unsure {}
  rates = Rates.of(network, outline, Costs { reach, is_loop })
  room = 1 << network.most_hubs_within(2.0 * rates.radius).bit_width()
  if @slots.is_empty() { @entries.reserve(usual_entries) }
  @slots.grow_to(room, 0)
  @costs.grow_to(4 * room, unreached)

  best = @best_walk(network, outline, rates) catch doubt {
    @costs.fill(unreached)
    @slots.fill(0)
    fail doubt
  }

  walk = try best
  last = walk.spokes.size - 1
  links = List.filled_by(walk.spokes.size, i => Size(network.links[walk.spokes[last - i]]))
  Run { links, cost: walk.cost }
}

// This and `first_loop` make the same choices as tracing.cheapest_run.
fn Sweeper.best_walk(edit self, network: Network, outline: [Point], rates: Rates) -> Walk? {
  if not rates.costs.is_loop {
    @run(network, outline, rates, [])
    return @cheapest(network, outline, rates, none, Walk {})
  }

  found = try @first_loop(network, outline, rates)
  [anchor, out, before, ..] = found.spokes else return found
  if out != opposite_spoke(network, anchor) { return found }
  other = @loop_from(network, outline, rates, before) else return found
  saving = rates.costs.of_lap(found.cost, segment(network, anchor), outline[0])
    - rates.costs.of_lap(other.cost, segment(network, before), outline[0])
  if saving.abs() <= rates.margin(found.cost + other.cost) { fail Unsure {} }
  if saving > 0.0 { other } else { found }
}

// The sweeps may rule out fewer anchors at a time, which doesn't change the one that's taken.
fn Sweeper.first_loop(edit self, network: Network, outline: [Point], rates: Rates) -> Walk? {
  var anchors = @finder.spokes_near(network, outline[0], rates.maybe_near)
  loop {
    @run(network, outline, rates, anchors)
    open = try @cheapest(network, outline, rates, none, Walk {})
    anchor = open.first_spoke()
    if open.spokes[0] == anchor { return open }

    closed = @cheapest(network, outline, rates, anchor, open)
    if closed?.first_spoke() == anchor { return closed }
    reached = @finishers(outline)
    if closed is not none and @loop_from(network, outline, rates, anchor) is some(walk) {
      return walk
    }

    anchors.retain(spoke => spoke != anchor and reached.has(spoke))
  }
}

fn Sweeper.loop_from(
  edit self,
  network: Network,
  outline: [Point],
  rates: Rates,
  anchor: u32,
) -> Walk? {
  @run(network, outline, rates, [anchor])
  @cheapest(network, outline, rates, anchor, Walk {})
}

// The costs of tracing.stet, and how far rounding may move them.
pub type Rates {
  costs: Costs,
  per_cell: F64,
  right_angle: F64,
  radius: F64,  // no hub further than this from the pen is looked at
  // A squared gap is surely in reach up to the first of these, and surely isn't beyond the second.
  // The sweeps allow both, and the walk back checks that the winner didn't need the doubtful part.
  surely_near: F64,
  maybe_near: F64,
  // A cost's terms are off by far less than this part of it, plus `fixed_error`.
  error_rate: F64,
  fixed_error: F64,
}

// A squared gap that's in reach is worked out in a few steps from lengths within the radius, and
// each step is off by 1e-16 of its result.
fn gap_error(radius: F64) -> F64 { 1e-13 * radius * radius }

pub fn Rates.of(network: Network, outline: [Point], costs: Costs) -> Rates {
  reach = costs.reach
  var longest_leg = 0.0
  for i in 1..outline.size {
    leg = outline[i] - outline[i - 1]
    longest_leg = greater(longest_leg, leg.x.abs() + leg.y.abs())
  }

  // A cost charges for gaps along the stroke, and again along the route, whose length is at most
  // its cost over `per_cell`, apart from a loop's first link.
  radius = network.longest_link + longest_leg + reach + 1.0
  error = gap_error(radius)
  Rates {
    costs,
    per_cell: costs.per_cell(),
    right_angle: costs.to_turn_right_angle(),
    radius,
    surely_near: reach * reach - error,
    maybe_near: reach * reach + error,
    error_rate: 1e-9 + error / costs.per_cell(),
    fixed_error: error * (longest_leg * F64(outline.size) + network.longest_link),
  }
}

// Returns how far apart two costs of up to this much have to be, for rounding not to have decided
// which is less. Each addition can lose 1e-16 of the sum, in either tracer, and there's one for
// each link, which costs at least `per_cell`.
pub fn Rates.margin(self, cost: F64) -> F64 {
  cost * (@error_rate + 1e-15 * cost / @per_cell) + @fixed_error
}
