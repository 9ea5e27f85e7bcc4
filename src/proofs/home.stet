// Why no way is shorter than the ones that are taken.
part of home

// Says that no link from a junction is a shortcut to the junction at its other end.
spec fn is_settled(town: Town, distances: [Distance], junction: Int) -> Bool {
  every link: Link {
    if town.has(link) and link.start == junction {
      distance_at(distances, link.end) <= distance_at(distances, junction) + link.length
    }
  }
}

spec fn distance_at(distances: [Distance], junction: Int) -> Int { distances.get(junction) else 0 }

spec fn is_waiting(visits: [Visit], distances: [Distance], junction: Int) -> Bool {
  0 <= junction < distances.size
    and visits.count_of(Visit { distance: distances[junction], junction }) > 0
}

spec fn is_in_hand(town: Town, distances: [Distance], visits: [Visit], junction: Int) -> Bool {
  is_settled(town, distances, junction) or is_waiting(visits, distances, junction)
}

// Says that no visit was lost, and that each distance is as it was, or else is less and has a
// visit.
spec fn has_lowered(
  before: [Distance],
  after: [Distance],
  earlier: [Visit],
  visits: [Visit],
) -> Bool {
  after.size == before.size
    and (every visit: Visit { earlier.count_of(visit) <= visits.count_of(visit) })
    and every junction, distance in after {
      distance == before[junction]
        or (distance < before[junction] and is_waiting(visits, after, junction))
    }
}

// A way is at least as long as the fall in distance from its start to its end.
proof fn way_spans_distances(home: Home, way: [Link], from: Int, to: Int) {
  require is_way(home.town, way, from, to)
  decreases way.size
  claim distance_at(home.distances, from) - distance_at(home.distances, to) <= total_length(way)

  if way.last() is some(last) {
    towns.link_runs_both_ways(home.town, last)
    way_spans_distances(home, way[..way.size - 1], from, last.start)
  }
}

spec fn backward(way: [Link]) -> [Link] { way.reversed().map(link => link.reversed()) }

proof fn reversed_way_is_a_way(town: Town, way: [Link], from: Int, to: Int) {
  require is_way(town, way, from, to)
  claim is_way(town, backward(way), to, from) and total_length(backward(way)) == total_length(way)

  prove every link in way { town.has(link.reversed()) } by { towns.link_runs_both_ways(town, link) }
}

proof fn reversed_way_is_shortest(town: Town, way: [Link], from: Int, to: Int) {
  require is_shortest_way(town, way, from, to)
  claim is_shortest_way(town, backward(way), to, from)

  reversed_way_is_a_way(town, way, from, to)
}

// The ways among the streets that are left are just the whole town's that keep off the others.
pub proof fn shortest_way_keeps_off(
  town: Town,
  avoided: Set<Text>,
  left: Town,
  way: [Link],
  from: Int,
  to: Int,
) {
  require left.is_left_of(town, avoided), is_shortest_way(left, way, from, to)
  claim is_shortest_way_off(town, avoided, way, from, to)
}
