// Where a run with `--from` starts and finishes, and the shortest ways between there and a drawing.
part proofs/home

import ./cells { Cell }
import ./lengths { meter }
import ./route { Route }
import ./town as towns
import ./town { Link, Town, link_along }

// Longer than any run that can be asked for, in nanometers.
pub type Distance = Int where 0 <= it <= 20_000_000 * meter

pub type Home {
  pub readonly town: read Town,
  pub readonly junction: Size,
  range: Distance,
  distances: List<Distance>,  // to each junction along the streets, or `range` if that's less
}
  claim @distances.size == @town.junction_count() and @distances.get(@junction) == 0
  claim every junction in 0..@distances.size { is_settled(@town, @distances, junction) }

// Says that some links lead from one junction to another along the town's streets.
pub spec fn is_way(town: Town, links: [Link], from: Int, to: Int) -> Bool {
  if links.size == 0 { return from == to }
  links[0].start == from
    and links[links.size - 1].end == to
    and (every link in links { town.has(link) })
    and every i in 1..links.size { links[i - 1].end == links[i].start }
}

pub spec fn is_shortest_way(town: Town, links: [Link], from: Int, to: Int) -> Bool {
  opaque

  claim if result { is_way(town, links, from, to) }

  is_way(town, links, from, to) and every other: List<Link> {
    if is_way(town, other, from, to) { total_length(links) <= total_length(other) }
  }
}

spec fn total_length(links: [Link]) -> Int { links.sum(link => link.length) }

// Says that a route takes a shortest way from a junction to its drawing, and a shortest way back.
pub spec fn is_round_trip(route: Route, town: Town, junction: Int) -> Bool {
  opaque

  (first, last) = (route.links[route.first_drawn], route.links[route.end_drawn - 1])
  route.is_from_home
    and is_shortest_way(town, route.links_in(:out), junction, first.start)
    and is_shortest_way(town, route.links_in(:back), last.end, junction)
}

// Says that a way keeps off some streets, and that no other way that does is shorter.
pub spec fn is_shortest_way_off(
  town: Town,
  avoided: Set<Text>,
  links: [Link],
  from: Int,
  to: Int,
) -> Bool {
  opaque

  is_way(town, links, from, to) and town.keeps_off(links, avoided) and every other: List<Link> {
    if is_way(town, other, from, to) and town.keeps_off(other, avoided) {
      total_length(links) <= total_length(other)
    }
  }
}

// Says that no junction is nearer to a cell, or as near and further north, or else further west.
pub spec fn is_nearest(town: Town, junction: Int, door: Cell) -> Bool {
  opaque

  0 <= junction < town.junction_count() and every here: Cell, there: Cell, other: Int {
    if town.is_junction_at(junction, here) and town.is_junction_at(other, there) {
      lead = (there.x - door.x).pow(2)
        + (there.y - door.y).pow(2)
        - (here.x - door.x).pow(2)
        - (here.y - door.y).pow(2)
      lead > 0 or (lead == 0 and (here.y < there.y or (here.y == there.y and here.x <= there.x)))
    }
  }
}

pub fn nearest_junction(town: Town, door: Cell) -> Size? {
  claim (result is none) == (town.junction_count() == 0)
  claim if result is some(nearest) { is_nearest(town, nearest, door) }

  keys = List.filled_by(town.junction_count(), junction => {
    cell = town.cell(junction)
    (squared_cells_between(cell, door), cell.y, cell.x)
  })

  Size.of(try keys.find_min_by(key => key))
}

pub fn squared_cells_between(a: Cell, b: Cell) -> Int {
  (a.x - b.x) * (a.x - b.x) + (a.y - b.y) * (a.y - b.y)
}

data Visit { distance: Distance, junction: Size }

fn is_nearer(a: Visit, b: Visit) -> Bool { a.distance < b.distance }

// Measures the way to each junction that's less than `range` away, by Dijkstra's algorithm.
pub fn Home.at(town: Town, junction: Size, range: Distance) -> Home {
  require junction < town.junction_count(), range > 0
  claim identical(result.town, town) and result.junction == junction

  var distances: List<Distance> = List.filled(town.junction_count(), range)
  var waiting = Heap<Visit>()
  distances[junction] = 0
  waiting.push(Visit { distance: 0, junction }, is_nearer)
  while waiting.pop(is_nearer) is some(visit) {
    invariant every each in 0..distances.size { is_in_hand(town, distances, waiting.items(), each) }

    if visit.distance == distances[visit.junction] {
      settle(town, visit, edit distances, edit waiting)
    }
  }

  Home { town, junction, range, distances }
}

// Lowers the distances of a junction's neighbors, and has those wait for a visit.
fn settle(town: Town, visit: Visit, edit distances: List<Distance>, edit waiting: Heap<Visit>) {
  proved require distances.get(visit.junction) == visit.distance
  claim is_settled(town, distances, visit.junction)
  claim has_lowered(old distances, distances, (old waiting).items(), waiting.items())

  exits = town.links_from(visit.junction)
  for done, link in exits {
    invariant distances[visit.junction] == visit.distance
    invariant every exit in exits[..done] {
      distance_at(distances, exit.end) <= visit.distance + exit.length
    }

    distance = visit.distance + link.length
    if distance < distances[link.end] {
      distances[link.end] = distance
      waiting.push(Visit { distance, junction: link.end }, is_nearer)
    }
  }

  prove every link: Link {
    if town.has(link) and link.start == visit.junction {
      distance_at(distances, link.end) <= visit.distance + link.length
    }
  } by {
    at = exits.find_where(
      exit => exit.street == link.street and exit.from == link.from and exit.to == link.to
    ) else 0
    towns.ends_decide_link(town, link, exits[at])
  }
}

// Returns the length of a shortest way to a junction, or none if it's out of range or cut off.
pub fn Home.distance_to(self, junction: Size) -> Distance? {
  if @distances[junction] < @range { @distances[junction] } else { none }
}

// Returns whether all of the pieces that can be reached from a junction add up to less than
// `length`.
pub fn has_less_street(town: Town, junction: Size, length: Distance) -> Bool {
  require junction < town.junction_count(), length > 0

  // If any piece is out of this range, those on the way to it are long enough already.
  home = Home.at(town, junction, length)
  var total: i128 = 0
  for piece in 0..town.piece_count() {
    (start, end) = town.junctions_of(piece)
    if home.distance_to(start) is none and home.distance_to(end) is none { continue }
    total += town.link(link_along(piece)).length
  }

  total < length
}

// Returns the town with just the pieces that a run could take, and stay under twice the range.
pub fn Home.streets_in_range(self) -> Town {
  claim result.is_part_of(@town)

  @town.with_only(List.filled_by(@town.piece_count(), piece => {
    (start, end) = @town.junctions_of(piece)
    out = @distance_to(start) else return false
    back = @distance_to(end) else return false
    out + @town.link(link_along(piece)).length + back < 2 * @range
  }))
}

// Returns the streets that would be in range if no piece of these routes were there.
pub fn Home.streets_without(self, routes: [Route]) -> Town {
  claim result.is_part_of(@town)

  var taken = Set<(Size, Size)>()
  for route in routes {
    for link in route.links { taken.add((link.start, link.end)) }
  }

  others = @town.with_only(List.filled_by(@town.piece_count(), piece => {
    (start, end) = @town.junctions_of(piece)
    not taken.has((start, end)) and not taken.has((end, start))
  }))

  Home.at(others, @junction, @range).streets_in_range()
}

// Adds the ways out and back to a drawing, or returns none if either is out of range. A loop is
// joined and left at the first of its junctions that are nearest.
pub fn Home.round_trip(self, drawing: Route, is_loop: Bool) -> Route? {
  proved require drawing.is_in(@town)
  claim if result is some(run) { run.is_in(@town) and is_round_trip(run, @town, @junction) }
  claim if result is some(run) { run.is_loop() and run.links[0].start == @junction }

  var links = copy drawing.links
  if is_loop {
    links.rotate_left(links.find_min_by(link => @distances[link.start]) else panic("it has links"))
  }

  (first, last) = (links[0].start, links[links.size - 1].end)
  if @distance_to(first) is none or @distance_to(last) is none { return none }
  Route.from_home(@way_out(first), links, @way_back(last)) else panic("the ways meet the drawing")
}

fn Home.way_out(self, to: Size) -> List<Link> {
  claim is_shortest_way(@town, result, @junction, to)

  back = @way_back(to)
  proof reversed_way_is_shortest(@town, back, to, @junction)
  back.reversed().map(link => link.reversed())
}

// Returns a shortest way home from a junction that's in range.
fn Home.way_back(self, from: Size) -> List<Link> {
  claim is_shortest_way(@town, result, from, @junction)

  var way = List<Link>(), here = from
  while here != @junction {
    invariant is_way(@town, way, from, here)
    invariant total_length(way) == distance_at(@distances, from) - distance_at(@distances, here)

    exits = @town.links_from(here)
    link = exits.first_where(exit => @distances[exit.end] + exit.length == @distances[here])
      else panic("each distance came from a neighbor's")
    way.push(link)
    here = link.end
  }

  prove every other: List<Link> {
    if is_way(@town, other, from, @junction) { total_length(way) <= total_length(other) }
  } by {
    way_spans_distances(self, other, from, @junction)
  }

  way
}
