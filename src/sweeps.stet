// Going forward: the cheapest way to be on each link, leg by leg.
part of sweeping

// Past this many sweeps of one leg, as in a maze, Dijkstra's algorithm is the quicker way.
const most_sweeps = 100

// A crossing that's in reach during this leg, and what each of its turns costs.
data Turns {
  costs: [Quad; 4],            // from each arriving link, onto each leaving one
  arrivals: [u32; 4],          // the arriving links' spokes
  onto: u32,                   // the leaving links' hub
  padding: [u32; 3] = [0; 3],  // so that no row straddles two cache lines
}

// Fills in the layers, and stops early if no runner is left. A loop's runners start on `anchors`.
simd fn Sweeper.run(edit self, network: Network, outline: [Point], rates: Rates, anchors: [u32]) {
  simd512.enable()
  @layers.clear()
  @layers.push(1)
  var waited = 0.0, drag = point(0.0, 0.0)
  var end = if rates.costs.is_loop {
    @join(network, outline[0], rates, anchors)
  } else {
    @start(network, outline[0], rates)
  }

  for i, pen in outline {
    first = @layers[i]
    @layers.push(end)
    make_room(edit @entries, end + (end - first))
    end = move_pen(
      network.hubs,
      pen,
      waited,
      drag,
      rates,
      edit @entries,
      first,
      end,
      edit @costs,
      edit @slots,
    )
    if end == @layers[i + 1] or i == outline.size - 1 { break }

    leg = Leg.of(pen, outline[i + 1])
    near = @finder.crossings_near(network, leg, rates.maybe_near)
    make_room(edit @entries, end + near.size)
    @turns.grow_to(near.size, Turns { costs: [[0.0; 4]; 4], arrivals: [0; 4], onto: 0 })
    edit turns = @turns[..near.size]
    first_sweep(network.hubs, near, rates, edit turns, edit @costs)
    end = enter(near, @slots, edit @entries, end)
    if not settle(turns, edit @costs) { fail Unsure {} }
    (waited, drag) = (leg.length, rates.costs.drag(leg.from, leg.to))
  }

  for edit entry in @entries[@layers[@layers.size - 1]..end] {
    entry.costs = load(@costs, entry.hub)
    store(edit @costs, entry.hub, [unreached; 4])
    @slots[wrapped(entry.hub, @slots.size)] = 0
  }

  @layers.push(end)
}

// Sees that there's an entry at this index.
inline fn make_room(edit entries: List<Entry>, last: Size) {
  if last >= entries.size { entries.grow_to(last + 256, no_entry) }
}

inline fn load(costs: [F64], hub: u32) -> Quad {
  four = costs[wrapped(4 * Int(hub), costs.size)..][..4]
  var quad = [0.0; 4]
  for k in 0..4 { quad[k] = four[k] }
  quad
}

inline fn store(edit costs: [F64], hub: u32, quad: Quad) {
  edit four = costs[wrapped(4 * Int(hub), costs.size)..][..4]
  for k in 0..4 { four[k] = quad[k] }
}

// Makes an open route's first layer, and returns where it ends.
inline fn Sweeper.start(edit self, network: Network, pen: Point, rates: Rates) -> Size {
  near = @finder.crossings_near(network, Leg.of(pen, pen), rates.maybe_near)
  make_room(edit @entries, near.size)
  var end: Size = 1
  for each in near {
    if each.crossing.from != each.crossing.onto { continue }
    hub = network.hubs[each.crossing.onto]
    cost = rates.costs.to_stop(point(hub.x, hub.y), pen) else continue
    var quad = [0.0; 4]
    for k in 0..4 {
      quad[k] = lesser(cost + rates.per_cell * hub.length[k], unreached)
    }

    store(edit @costs, each.crossing.onto, quad)
    @entries[end] = Entry { ..no_entry, hub: each.crossing.onto }
    end += 1
  }

  end
}

// Makes a loop's first layer from spokes that are in order, and returns where it ends.
inline fn Sweeper.join(
  edit self,
  network: Network,
  pen: Point,
  rates: Rates,
  anchors: [u32],
) -> Size {
  make_room(edit @entries, anchors.size)
  var end: Size = 1
  for spoke in anchors {
    @costs[wrapped(spoke, @costs.size)] = rates.costs.to_join(segment(network, spoke), pen)
    if end > 1 and @entries[end - 1].hub == spoke / 4 { continue }
    @entries[end] = Entry { ..no_entry, hub: spoke / 4 }
    end += 1
  }

  end
}

// Returns what it costs to face along a link for one leg.
inline fn backing(drag: Point, east: F64, south: F64) -> F64 {
  greater(drag.x.mul_add(east, drag.y * south), 0.0)
}

// Records the costs of the layer from `first` to `end`. Starts another with its runners that are in
// reach of the pen, charges them for their gaps, and returns where that one ends.
inline fn move_pen(
  hubs: [Hub],
  pen: Point,
  waited: F64,
  drag: Point,
  rates: Rates,
  edit entries: [Entry],
  first: Size,
  end: Size,
  edit costs: [F64],
  edit slots: [u32],
) -> Size {
  require costs.size.is_power_of_two(), slots.size.is_power_of_two(), end <= entries.size

  var next = end
  for before in first..end {
    index = entries[before].hub
    hub = hubs[index]
    var quad = load(costs, index), reached: u64 = 0
    for k in 0..4 { entries[before].costs[k] = quad[k] }
    for k in 0..4 {
      gap = gap_to(pen.x - hub.x, pen.y - hub.y, hub.east[k], hub.south[k], hub.length[k])
      cost = gap.mul_add(waited, quad[k]) + backing(drag, hub.east[k], hub.south[k])
      quad[k] = if gap <= rates.maybe_near { cost } else { unreached }
    }

    for k in 0..4 {
      reached |= if quad[k] < unreached { u64(1) << k } else { 0 }
    }

    store(edit costs, index, quad)

    // An entry with no runner is written over, since a branch here would be hard to predict.
    (entries[next].hub, entries[next].before) = (index, u32(before))
    slots[wrapped(index, slots.size)] = u32(reached)
    next += Int(reached != 0)
  }

  next
}

// Gives an entry to each hub in reach that has none. Returns where the layer then ends.
inline fn enter(near: [Near], slots: [u32], edit entries: [Entry], end: Size) -> Size {
  require slots.size.is_power_of_two()

  var next = end
  for each in near {
    (from, onto) = (each.crossing.from, each.crossing.onto)
    (entries[next].hub, entries[next].before) = (onto, 0)
    next += Int((slots[wrapped(onto, slots.size)] | (from ^ onto)) == 0)
  }

  next
}

// Works out what each turn costs in this leg, as Costs.to_turn does, and tries each once.
inline fn first_sweep(
  hubs: [Hub],
  near: [Near],
  rates: Rates,
  edit turns: [Turns],
  edit costs: [F64],
) {
  require turns.size == near.size, costs.size.is_power_of_two()

  for i, edit each in turns {
    crossing = near[i].crossing
    (from, onto, half_gap) = (hubs[crossing.from], hubs[crossing.onto], 0.5 * near[i].gap)
    var leaving = [0.0; 4], east = [0.0; 4], south = [0.0; 4], rows = [[0.0; 4]; 4]
    for j in 0..4 {
      leaving[j] = (half_gap + rates.per_cell).mul_add(onto.length[j], rates.right_angle)
      east[j] = rates.right_angle * onto.east[j]
      south[j] = rates.right_angle * onto.south[j]
    }

    for k in 0..4 {
      for j in 0..4 {
        running = from.length[k].mul_add(half_gap, leaving[j])
        rows[k][j] = from.east[k].mul_add(east[j], from.south[k].mul_add(south[j], running))
      }
    }

    _ = try_turns(rows, from.arrivals, crossing.onto, edit costs)
    for k in 0..4 {
      for j in 0..4 { each.costs[k][j] = rows[k][j] }
    }

    each.arrivals = from.arrivals
    each.onto = crossing.onto
  }
}

// Sweeps until no cost falls. Returns false if that takes too long.
inline fn settle(turns: [Turns], edit costs: [F64]) -> Bool {
  require costs.size.is_power_of_two()

  for _ in 0..most_sweeps {
    var total = [0.0; 4]
    for each in turns {
      fall = try_turns(each.costs, each.arrivals, each.onto, edit costs)
      for j in 0..4 { total[j] += fall[j] }
    }

    if (total[0] + total[1]) + (total[2] + total[3]) == 0.0 { return true }
  }

  false
}

// Lowers the costs of a hub's links to what turning onto them costs. Returns how far each fell.
inline fn try_turns(rows: [Quad; 4], arrivals: [u32; 4], onto: u32, edit costs: [F64]) -> Quad {
  (a, b) = (costs[wrapped(arrivals[0], costs.size)], costs[wrapped(arrivals[1], costs.size)])
  (c, d) = (costs[wrapped(arrivals[2], costs.size)], costs[wrapped(arrivals[3], costs.size)])
  before = load(costs, onto)
  var after = [0.0; 4], fall = [0.0; 4]
  for j in 0..4 {
    after[j] = lesser(
      lesser(lesser(a + rows[0][j], before[j]), b + rows[1][j]),
      lesser(c + rows[2][j], d + rows[3][j]),
    )

    fall[j] = before[j] - after[j]
  }

  store(edit costs, onto, after)
  fall
}
