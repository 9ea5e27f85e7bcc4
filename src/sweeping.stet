// A quick way to the route that tracing.stet defines. It finds the same costs by sweeping over the
// junctions near each leg until none improves, four links at a time, and then walks back from the
// cheapest finish.
//
// Its sums are rounded differently, and it can't tell which of two equal routes a heap would pop
// first. So it only answers if one route wins by more than rounding could explain, and else it
// leaves the job to tracing.stet.
import masks
import ./geometry { Point, point }
import ./network { Hub, Network, Quad, band_height, bin_width }
import ./route { Route }
import ./town { Town }
import ./tracing { Costs }

// The cost of a link that no runner is on. Adding a real cost to it changes nothing.
const unreached = 1e100

// Past this many sweeps of one leg, as in a maze, Dijkstra's algorithm is the quicker way.
const most_sweeps = 100

type Unsure {}

// A hub that's near the pen during one leg. Entry 0 stands for all of the hubs that aren't.
data Entry {
  hub: u32,
  before: u32,  // its entry for the leg before
}

// A crossing that's in reach during this leg, and what each of its turns costs.
data Turns {
  costs: [Quad; 4],   // from each arriving link, onto each leaving one
  sources: [u32; 4],  // where the arriving links' costs are
  target: u32,        // and the leaving ones'
}

// Scratch space, which can be used for one outline after another. Its lists only grow.
pub type Sweeper {
  slots: List<u32>,  // each hub's entry for the current leg
  entries: List<Entry>,
  costs: List<F64>,  // four for each entry: the cheapest way to be on each of its hub's links
  // Where each layer of entries starts, and where the last ends. There's a layer for the start, one
  // for each leg, and one for the finish.
  layers: List<Size>,
  near: Near,
  turns: List<Turns>,
}

pub fn Sweeper.new() -> Sweeper {
  Sweeper {
    slots: [],
    entries: [Entry { hub: 0, before: 0 }],
    costs: List.filled(4, unreached),
    layers: [],
    near: Near {},
    turns: [],
  }
}

// Returns what tracing.trace_outline does. The network has to be the town's.
pub fn Sweeper.trace_outline(
  edit self,
  town: Town,
  network: Network?,
  outline: [Point],
  is_loop: Bool,
  reach: F64,
) -> Route? {
  require outline.size >= 2

  links = @best_links(network, outline, is_loop, reach) catch Unsure {} {
    @slots.fill(0)
    return tracing.trace_outline(town, outline, is_loop, reach)
  }

  Route.of(town, try links) else panic("runners only take a link's exits")
}

fn Sweeper.best_links(
  edit self,
  known: Network?,
  outline: [Point],
  is_loop: Bool,
  reach: F64,
) -> List<Size>? {
  network = known else fail Unsure {}
  @slots.grow_to(network.hubs.size, 0)
  lanes = try @best_lanes(network, outline, is_loop, Rates.of(network, outline, reach))
  lanes.map(lane => Size(network.links[lane]))
}

fn Sweeper.best_lanes(
  edit self,
  network: Network,
  outline: [Point],
  is_loop: Bool,
  rates: Rates,
) -> List<u32>? {
  @run(network, outline, rates, none)
  open = try @cheapest(network, outline, rates, none)
  start = lane_start(network, open[0])
  finish = lane_end(network, open[open.size - 1])
  if not is_loop or start == finish { return open }

  // The cheapest way home from any start nearly always starts at home, and then it's the answer.
  if @cheapest(network, outline, rates, start) is some(closed) {
    if lane_start(network, closed[0]) == start { return closed }
    @run(network, outline, rates, start)
    if @cheapest(network, outline, rates, start) is some(lanes) { return lanes }
  }

  @run(network, outline, rates, finish)
  @cheapest(network, outline, rates, finish)
}

inline fn position(hub: Hub) -> Point { point(hub.x, hub.y) }
fn lane_start(network: Network, lane: u32) -> Point { position(network.hubs[lane / 4]) }

fn lane_end(network: Network, lane: u32) -> Point {
  lane_start(network, network.hubs[lane / 4].arrivals[lane % 4])
}

// The costs of tracing.stet, and how far rounding may move them.
data Rates {
  costs: Costs,
  per_cell: F64,
  right_angle: F64,
  // A squared gap is surely in reach up to the first of these, and surely isn't beyond the second.
  // The sweeps allow both, and the walk back checks that the winner didn't need the doubtful part.
  surely_near: F64,
  maybe_near: F64,
  // A route's cost is off by less than this part of it, plus `fixed_error`.
  error_rate: F64,
  fixed_error: F64,
}

fn Rates.of(network: Network, outline: [Point], reach: F64) -> Rates {
  costs = Costs { reach }
  var longest_leg = 0.0
  for i in 1..outline.size {
    leg = outline[i] - outline[i - 1]
    longest_leg = max(longest_leg, leg.x.abs() + leg.y.abs())
  }

  // A gap that's near the reach is worked out in a few steps from lengths of at most this size, and
  // each step is off by 1e-16 of its result. A cost charges for a gap along the stroke, and again
  // along the route, whose length is at most its cost over `per_cell`.
  size = network.longest_link + longest_leg + reach
  gap_error = 1e-13 * size * size
  Rates {
    costs,
    per_cell: costs.per_cell(),
    right_angle: costs.to_turn_right_angle(),
    surely_near: reach * reach - gap_error,
    maybe_near: reach * reach + gap_error,
    error_rate: 1e-9 + gap_error / costs.per_cell(),
    fixed_error: gap_error * longest_leg * F64(outline.size),
  }
}

// Fills in the layers, and stops early if no runner is left. If there's a `home`, they start there.
simd fn Sweeper.run(edit self, network: Network, outline: [Point], rates: Rates, home: Point?) {
  @layers.clear()
  @layers.push(1)
  var end = @start(network, outline[0], rates, home), waited = 0.0
  for i in 0..outline.size {
    first = @layers[i]
    @layers.push(end)
    @make_room(end + (end - first))
    next = move_pen(
      network.hubs,
      outline[i],
      waited,
      rates.maybe_near,
      first,
      end,
      edit @entries,
      edit @costs,
      edit @slots,
    )
    is_over = next == end or i == outline.size - 1
    end = next
    if is_over { break }

    leg = Leg.of(outline[i], outline[i + 1])
    @near.find(network, leg, rates)
    @make_room(end + @near.count)
    end = enter(network, @near, end, edit @entries, edit @costs, edit @slots)
    @turns.grow_to(@near.count, Turns { costs: [[0.0; 4]; 4], sources: [0; 4], target: 0 })
    edit turns = @turns[..@near.count]
    first_sweep(network, @near, rates, @slots, edit turns, edit @costs)
    if not settle(turns, edit @costs) { fail Unsure {} }
    waited = leg.length
  }

  for entry in @entries[@layers[@layers.size - 1]..end] { @slots[entry.hub] = 0 }
  @layers.push(end)
}

inline fn Sweeper.make_room(edit self, count: Size) {
  if count >= @entries.size {
    @entries.grow_to(count + 256, Entry { hub: 0, before: 0 })
    @costs.grow_to(4 * @entries.size, unreached)
  }
}

// Makes the first layer, and returns where it ends.
inline fn Sweeper.start(
  edit self,
  network: Network,
  pen: Point,
  rates: Rates,
  home: Point?,
) -> Size {
  @near.find(network, Leg.of(pen, pen), rates)
  @make_room(1 + @near.count)
  var end: Size = 1
  for index in @near.crossings[..@near.count] {
    crossing = network.crossings[index]
    if crossing.from != crossing.onto { continue }
    hub = network.hubs[crossing.onto]
    cost = rates.costs.to_stop(position(hub), pen, home) else continue
    @entries[end] = Entry { hub: crossing.onto, before: 0 }
    for k in 0..4 {
      @costs[4 * end + k] = lesser(cost + rates.per_cell * hub.length[k], unreached)
    }

    end += 1
  }

  end
}

// These are one instruction each, unlike `min` and `max`, which look for NaNs.
inline fn lesser(a: F64, b: F64) -> F64 {
  if a < b { a } else { b }
}

inline fn greater(a: F64, b: F64) -> F64 {
  if a > b { a } else { b }
}

// Returns the squared gap from (x, y) to a segment that starts at the origin.
inline fn gap_to(x: F64, y: F64, east: F64, south: F64, length: F64) -> F64 {
  along = x.mul_add(east, y * south)
  nearest = lesser(greater(along, 0.0), length)
  nearest.mul_add((-2.0).mul_add(along, nearest), x.mul_add(x, y * y))
}

inline fn load(costs: [F64], at: Size) -> Quad {
  four = costs[at..at + 4]
  var quad = [0.0; 4]
  for k in 0..4 { quad[k] = four[k] }
  quad
}

inline fn store(edit costs: [F64], at: Size, quad: Quad) {
  edit four = costs[at..at + 4]
  for k in 0..4 { four[k] = quad[k] }
}

inline fn pen_gaps(hub: Hub, pen: Point) -> Quad {
  (x, y) = (pen.x - hub.x, pen.y - hub.y)
  var gaps = [0.0; 4]
  for k in 0..4 {
    gaps[k] = gap_to(x, y, hub.east[k], hub.south[k], hub.length[k])
  }

  gaps
}

// Starts a layer with the runners of the last one that are in reach of the pen, and charges them
// for their gaps. Returns where it ends.
inline fn move_pen(
  hubs: [Hub],
  pen: Point,
  waited: F64,
  maybe_near: F64,
  first: Size,
  end: Size,
  edit entries: [Entry],
  edit costs: [F64],
  edit slots: [u32],
) -> Size {
  var next = end
  for before in first..end {
    hub = entries[before].hub
    gaps = pen_gaps(hubs[hub], pen)
    var quad = load(costs, 4 * before), alive: u64 = 0
    for k in 0..4 {
      quad[k] = if gaps[k] <= maybe_near { gaps[k].mul_add(waited, quad[k]) } else { unreached }
    }

    for k in 0..4 {
      alive |= if quad[k] < unreached { u64(1) << k } else { 0 }
    }

    // An entry with no runner is written over, since a branch here would be hard to predict.
    store(edit costs, 4 * next, quad)
    entries[next] = Entry { hub, before: u32(before) }
    slots[hub] = u32(next * Int(alive != 0))
    next += Int(alive != 0)
  }

  next
}

// Gives an entry to each hub in reach that has none. Returns where the layer then ends.
inline fn enter(
  network: Network,
  near: Near,
  end: Size,
  edit entries: [Entry],
  edit costs: [F64],
  edit slots: [u32],
) -> Size {
  var next = end
  for index in near.crossings[..near.count] {
    hub = network.crossings[index].onto
    slot = slots[hub]
    store(edit costs, 4 * next, [unreached; 4])
    entries[next] = Entry { hub, before: 0 }
    slots[hub] = slot | u32(next * Int(slot == 0))
    next += Int(slot == 0)
  }

  next
}

// Works out what each turn costs in this leg, and tries each once.
inline fn first_sweep(
  network: Network,
  near: Near,
  rates: Rates,
  slots: [u32],
  edit turns: [Turns],
  edit costs: [F64],
) {
  for i, edit each in turns {
    crossing = network.crossings[near.crossings[i]]
    (from, onto) = (network.hubs[crossing.from], network.hubs[crossing.onto])
    half_gap = near.half_gaps[near.places[i]]
    var leaving = [0.0; 4], east = [0.0; 4], south = [0.0; 4]
    for j in 0..4 {
      leaving[j] = (half_gap + rates.per_cell).mul_add(onto.length[j], rates.right_angle)
      east[j] = rates.right_angle * onto.east[j]
      south[j] = rates.right_angle * onto.south[j]
    }

    target = 4 * Int(slots[crossing.onto])
    var best = load(costs, target)
    for k in 0..4 {
      source = 4 * Int(slots[from.arrivals[k] / 4]) + Int(from.arrivals[k] % 4)
      (length, from_east, from_south, cost) =
        (from.length[k], from.east[k], from.south[k], costs[source])
      var row = [0.0; 4]
      for j in 0..4 {
        row[j] = from_east.mul_add(
          east[j],
          from_south.mul_add(south[j], length.mul_add(half_gap, leaving[j])),
        )
      }

      for j in 0..4 { best[j] = lesser(cost + row[j], best[j]) }
      for j in 0..4 { each.costs[k][j] = row[j] }
      each.sources[k] = u32(source)
    }

    each.target = u32(target)
    store(edit costs, target, best)
  }
}

// Sweeps back and forth until no cost falls. Returns false if that takes too long.
inline fn settle(turns: [Turns], edit costs: [F64]) -> Bool {
  var at = turns.size - 1, step = -1
  for _ in 0..most_sweeps {
    var fall = [0.0; 4]
    for _ in 0..turns.size {
      each = turns[at]
      at += step
      old_costs = load(costs, each.target)
      var best = [0.0; 4]
      (a, b) = (costs[each.sources[0]], costs[each.sources[1]])
      (c, d) = (costs[each.sources[2]], costs[each.sources[3]])
      for j in 0..4 {
        best[j] = lesser(
          lesser(lesser(a + each.costs[0][j], b + each.costs[1][j]), old_costs[j]),
          lesser(c + each.costs[2][j], d + each.costs[3][j]),
        )
        fall[j] += old_costs[j] - best[j]
      }

      store(edit costs, each.target, best)
    }

    if fall[0] + fall[1] + fall[2] + fall[3] == 0.0 { return true }
    step = -step
    at += step
  }

  false
}

data Leg { from: Point, to: Point, east: F64, south: F64, length: F64 }

inline fn Leg.of(from: Point, to: Point) -> Leg {
  line = to - from
  length = line.length()
  if length < 1e-100 { return Leg { from, to, east: 0.0, south: 0.0, length } }
  Leg { from, to, east: line.x / length, south: line.y / length, length }
}

inline fn Leg.gap(self, x: F64, y: F64) -> F64 {
  greater(gap_to(x - @from.x, y - @from.y, @east, @south, @length), 0.0)
}

// The crossings that may be in reach of a leg.
type Near {
  count: Size = 0,
  crossings: List<u32> = [],
  places: List<u32> = [],  // where each one's is in `half_gaps`
  half_gaps: List<F64> = [],
}

// For each byte, the positions of its set bits.
const set_bits: List<[u8; 8]> = List.filled_by(256, byte => {
  var positions = [u8(0); 8], count = 0
  for bit in 0..8 {
    if (byte >> bit) & 1 == 1 {
      positions[count] = u8(bit)
      count += 1
    }
  }

  positions
})

inline fn Near.find(edit self, network: Network, leg: Leg, rates: Rates) {
  radius = rates.costs.reach + 0.01
  top = ((lesser(leg.from.y, leg.to.y) - radius) * (1.0 / F64(band_height))).to_int_clamped(
    0,
    network.bands - 1,
  )
  bottom = ((greater(leg.from.y, leg.to.y) + radius) * (1.0 / F64(band_height))).to_int_clamped(
    0,
    network.bands - 1,
  )
  left = ((lesser(leg.from.x, leg.to.x) - radius) * (1.0 / F64(bin_width))).to_int_clamped(
    0,
    network.bins - 1,
  )
  right = ((greater(leg.from.x, leg.to.x) + radius) * (1.0 / F64(bin_width))).to_int_clamped(
    0,
    network.bins - 1,
  )

  var count: Size = 0, place: Size = 0
  for band in top..=bottom {
    var at = Int(network.bin_starts[band * network.bins + left])
    end = Int(network.bin_starts[band * network.bins + right + 1])
    while at < end {
      if place + 16 > @half_gaps.size {
        @half_gaps.grow_by(256, 0.0)
        @crossings.grow_by(256, 0)
        @places.grow_by(256, 0)
      }

      (xs, ys) = (network.xs[at..at + 16], network.ys[at..at + 16])
      var gaps = [0.0; 16]
      for k in 0..16 { gaps[k] = leg.gap(F64(xs[k]), F64(ys[k])) }
      edit half_gaps = @half_gaps[place..place + 16]
      for k in 0..16 { half_gaps[k] = 0.5 * gaps[k] }
      found =
        Int(masks.bitmask_x16(k => gaps[k] <= rates.maybe_near)) & ((1 << min(end - at, 16)) - 1)
      for half in 0..2 {
        byte = u8.wrap(found >> (8 * half))
        positions = set_bits[byte]
        edit crossings = @crossings[count..count + 8]
        for k in 0..8 { crossings[k] = u32.wrap(at + 8 * half) +% u32(positions[k]) }
        edit places = @places[count..count + 8]
        for k in 0..8 { places[k] = u32.wrap(place + 8 * half) +% u32(positions[k]) }
        count += byte.count_ones()
      }

      at += 16
      place += 16
    }
  }

  @count = count
}

// Returns the lanes of the cheapest route in the layers, which finishes at `home` if there is one.
fn Sweeper.cheapest(
  edit self,
  network: Network,
  outline: [Point],
  rates: Rates,
  home: Point?,
) -> List<u32>? {
  if @layers.size < outline.size + 2 { return none }
  var best = unreached, second = unreached, finish = 0
  for entry in @layers[outline.size]..@layers[outline.size + 1] {
    for k in 0..4 {
      if @costs[4 * entry + k] >= unreached { continue }
      spot = lane_end(network, 4 * @entries[entry].hub + u32(k))
      cost = @costs[4 * entry + k]
        + (rates.costs.to_stop(spot, outline[outline.size - 1], home) else continue)
      second = min(second, max(best, cost))
      if cost < best { (best, finish) = (cost, 4 * entry + k) }
    }
  }

  if best == unreached { return none }
  error = best * rates.error_rate + rates.fixed_error
  if second <= best + error { fail Unsure {} }
  @walk_back(network, outline, rates, finish, error)
}

// Follows every step that's within `error` of the cheapest way to where it leads. There may be
// several, as when a junction could be passed in either of two legs, but they have to run the same
// links.
simd fn Sweeper.walk_back(
  edit self,
  network: Network,
  outline: [Point],
  rates: Rates,
  finish: Size,
  error: F64,
) -> List<u32> {
  var lanes = List<u32>()
  lanes.reserve(256)
  lanes.push(4 * @entries[finish / 4].hub + u32(finish % 4))

  // The runner is on one of these of `lanes` as the layer ends.
  var latest = 0, earliest = 0
  for layer in reverse 1..=outline.size {
    (first, end) = (@layers[layer], @layers[layer + 1])
    for i, entry in @entries[first..end] { @slots[entry.hub] = u32(first + i) }
    pen = outline[layer - 1]
    waited = if layer == 1 { 0.0 } else { (pen - outline[layer - 2]).length() }
    leg = Leg.of(pen, outline[min(layer, outline.size - 1)])

    var step = latest, last = earliest, has_waited = false
    while step <= last {
      (index, k) = (lanes[step] / 4, Int(lanes[step] % 4))
      hub = network.hubs[index]
      entry = Int(@slots[index])
      limit = @costs[4 * entry + k] + error
      if limit >= unreached { fail Unsure {} }
      (east, south, length) = (hub.east[k], hub.south[k], hub.length[k])

      pen_gap = gap_to(pen.x - hub.x, pen.y - hub.y, east, south, length)
      before = @costs[4 * Int(@entries[entry].before) + k]
      if (pen_gap <= rates.maybe_near) & (pen_gap.mul_add(waited, before) <= limit) {
        if pen_gap > rates.surely_near { fail Unsure {} }
        if not has_waited { latest = step }
        (earliest, has_waited) = (step, true)
      }

      gap = leg.gap(hub.x, hub.y)
      if layer < outline.size and gap <= rates.maybe_near {
        leaving = (0.5 * gap + rates.per_cell).mul_add(length, rates.right_angle)
        for other in Int(network.first_hubs[index])..network.hubs.size {
          from = network.hubs[other]
          if network.first_hubs[other] != network.first_hubs[index] { break }
          for j in 0..4 {
            arrival = from.arrivals[j]
            cost = @costs[4 * Int(@slots[arrival / 4]) + Int(arrival % 4)]
              + leaving
              + 0.5 * gap * from.length[j]
              + rates.right_angle * (from.east[j] * east + from.south[j] * south)
            if cost > limit { continue }
            if step + 1 == lanes.size { lanes.push(arrival) }
            if lanes[step + 1] != arrival or gap > rates.surely_near or step > 4 * @entries.size {
              fail Unsure {}
            }

            last = max(last, step + 1)
          }
        }
      }

      step += 1
    }

    if not has_waited { fail Unsure {} }
    for entry in @entries[first..end] { @slots[entry.hub] = 0 }
  }

  if latest != lanes.size - 1 { fail Unsure {} }
  lanes.reverse()
  lanes
}
