// Going back: the route that the cheapest finisher ran, if rounding can't have chosen it.
part of sweeping

data Walk {
  spokes: List<u32> = [],  // from the last to the first
  // For each layer, from the last to the first, which of those spokes the runner was on as it
  // began, if that's beyond doubt.
  steps: List<Size?> = [],
  cost: F64 = 0.0,
}

fn spoke_start(network: Network, spoke: u32) -> Point {
  point(network.hubs[spoke / 4].x, network.hubs[spoke / 4].y)
}

fn opposite_spoke(network: Network, spoke: u32) -> u32 {
  network.hubs[spoke / 4].arrivals[spoke % 4]
}

fn spoke_end(network: Network, spoke: u32) -> Point {
  spoke_start(network, opposite_spoke(network, spoke))
}

fn segment(network: Network, spoke: u32) -> Segment {
  Segment { from: spoke_start(network, spoke), to: spoke_end(network, spoke) }
}

fn Walk.first_spoke(self) -> u32 { @spokes[@spokes.size - 1] }

// Returns the spokes that have a runner in the last layer.
fn Sweeper.finishers(self, outline: [Point]) -> Set<u32> {
  var spokes = Set<u32>()
  for entry in @entries[@layers[outline.size]..@layers[outline.size + 1]] {
    for k in 0..4 {
      if entry.costs[k] < unreached { spokes.add(4 * entry.hub + u32(k)) }
    }
  }

  spokes
}

// Returns the cheapest route in the layers, which finishes on `anchor` if there is one. If it meets
// a `known` walk through the same layers, the rest is copied from that.
fn Sweeper.cheapest(
  edit self,
  network: Network,
  outline: [Point],
  rates: Rates,
  anchor: u32?,
  known: Walk,
) -> Walk? {
  if @layers.size < outline.size + 2 { return none }
  var best = unreached, second = unreached, worst = 0.0, finish: u32 = 0
  for entry in @entries[@layers[outline.size]..@layers[outline.size + 1]] {
    for k in 0..4 {
      if entry.costs[k] >= unreached { continue }
      spoke = 4 * entry.hub + u32(k)
      stop =
        rates.costs.to_finish(spoke_end(network, spoke), outline[outline.size - 1]) else continue
      cost = entry.costs[k] + stop
      worst = greater(worst, cost)
      if anchor is some(only) and spoke != only { continue }
      second = lesser(second, greater(best, cost))
      if cost < best { (best, finish) = (cost, spoke) }
    }
  }

  if best == unreached { return none }

  // Every finisher gets the same allowance, so that walks can share what they've checked.
  error = rates.margin(worst)
  if second <= best + error { fail Unsure {} }
  walk = Walk { ..@walk_back(network, outline, rates, finish, error, known), cost: best }

  // A runner who stayed on its anchor may have hidden one who ran a loop.
  if rates.costs.is_loop and walk.spokes.size == 1 { fail Unsure {} }
  walk
}

// Follows every move that's within `error` of the cheapest way to where it leads. There may be
// several, as when a junction could be passed in either of two legs, but they have to run the same
// links.
simd fn Sweeper.walk_back(
  edit self,
  network: Network,
  outline: [Point],
  rates: Rates,
  finish: u32,
  error: F64,
  known: Walk,
) -> Walk {
  var walk = Walk { spokes: [finish] }
  walk.spokes.reserve(2 * outline.size)
  walk.steps.reserve(outline.size)
  var steps = Steps { latest: 0, earliest: 0 }, leg: Leg? = none
  for layer in reverse 1..=outline.size {
    pen = outline[layer - 1]
    before = Leg.of(outline[max(layer - 2, 0)], pen)
    (first, end) = (@layers[layer], @layers[layer + 1])
    fill_slots(edit @slots, @entries[first..end], first)
    drag = rates.costs.drag(before.from, before.to)
    layer_now = Layer { entries: @entries, slots: @slots, leg, pen, waited: before.length, drag }
    steps = layer_now.walk_through(network, rates, error, steps, edit walk.spokes)
    clear_slots(edit @slots, @entries[first..end])
    leg = before

    step: Size? = if steps.latest == steps.earliest { steps.latest } else { none }
    if step is some(ours)
        and known.steps.get(walk.steps.size) is some(some(theirs))
        and walk.spokes[ours] == known.spokes[theirs]
        and ours == walk.spokes.size - 1 {
      walk.spokes.extend(known.spokes[theirs + 1..])
      return walk
    }

    walk.steps.push(step)
  }

  if steps.latest != walk.spokes.size - 1 { fail Unsure {} }
  walk
}

inline fn fill_slots(edit slots: [u32], layer: [Entry], first: Size) {
  require slots.size.is_power_of_two()

  for i, entry in layer { slots[wrapped(entry.hub, slots.size)] = u32(first + i) }
}

inline fn clear_slots(edit slots: [u32], layer: [Entry]) {
  require slots.size.is_power_of_two()

  for entry in layer { slots[wrapped(entry.hub, slots.size)] = 0 }
}

// The spokes of a walk that the runner may be on, as indexes into its list.
data Steps { latest: Size, earliest: Size }

// A layer begins with the pen's arrival, and goes on along a leg unless it's the last.
data Layer { entries: [Entry], slots: [u32], pen: Point, waited: F64, drag: Point, leg: Leg? }

inline fn Layer.entry(self, spoke: u32) -> read Entry {
  @entries[@slots[wrapped(spoke / 4, @slots.size)]]
}

// Takes where the runner may be as the layer ends, and returns where it may be as the layer begins.
inline fn Layer.walk_through(
  self,
  network: Network,
  rates: Rates,
  error: F64,
  at_end: Steps,
  edit spokes: List<u32>,
) -> Steps {
  var step = at_end.latest, last = at_end.earliest, latest = Int.max_value(), earliest = -1
  while step <= last {
    spoke = spokes[step]
    (hub, k, entry) = (network.hubs[spoke / 4], Int(spoke % 4), @entry(spoke))
    limit = entry.costs[k] + error
    (east, south, length) = (hub.east[k], hub.south[k], hub.length[k])

    pen_gap = gap_to(@pen.x - hub.x, @pen.y - hub.y, east, south, length)
    waiting =
      pen_gap.mul_add(@waited, @entries[entry.before].costs[k]) + backing(@drag, east, south)
    has_waited = (pen_gap <= rates.maybe_near) & (waiting <= limit)
    if (limit >= unreached) | (has_waited & (pen_gap > rates.surely_near)) { fail Unsure {} }
    latest = min(latest, if has_waited { step } else { Int.max_value() })
    earliest = if has_waited { step } else { earliest }
    step += 1

    leg = @leg else continue
    gap = leg.gap(hub.x, hub.y)
    leaving = (0.5 * gap + rates.per_cell).mul_add(length, rates.right_angle)
    budget = if gap <= rates.maybe_near { limit - leaving } else { -unreached }
    for from in network.hubs_beside(spoke / 4) {
      var turning = [0.0; 4], cheap: u64 = 0
      for j in 0..4 {
        cosine = from.east[j].mul_add(east, from.south[j] * south)
        turning[j] = cosine.mul_add(rates.right_angle, 0.5 * gap * from.length[j])
      }

      for j in 0..4 {
        arrival = from.arrivals[j]
        cheap |= u64(@entry(arrival).costs[arrival % 4] + turning[j] <= budget) << j
      }

      if cheap == 0 { continue }
      arrival = from.arrivals[cheap.trailing_zeros()]
      if step == spokes.size { spokes.push(arrival) }

      // A walk that's longer than there are spokes has been going around in a circle.
      is_clear = cheap.is_power_of_two() and spokes[step] == arrival and gap <= rates.surely_near
      if not is_clear or step > 4 * @entries.size { fail Unsure {} }
      last = max(last, step)
    }
  }

  if earliest < 0 { fail Unsure {} }
  Steps { latest, earliest }
}
