import ./cells { Coordinate }
import ./plain_ways
import ./route { length_of }
import ./town_file
import ./town_maker

fn home_for(streets: Str, x: Coordinate, y: Coordinate) -> (Int, Int)? {
  town = town_file.parse("town 50 50 10\n{streets}")
  cell = town.cell(try nearest_junction(town, Cell { x, y }))
  (cell.x, cell.y)
}

test "home is the nearest listed point, then the northern one, then the western" {
  expect home_for("Past: 0,10 40,10\nLane: 20,15 20,30", 20, 10) == (20, 15)
  expect home_for("Ring: 5,10 10,15 15,10 14,7 5,10", 10, 10) == (14, 7)
  expect home_for("Ring: 15,10 10,15 5,10", 10, 10) == (5, 10)
  expect home_for("", 10, 10) is none
}

type Range = Int where 1 <= it <= 1500

test "the ways to and from any link are the shortest, if they're in range" (
  seed: u8,
  picks: (u16, u16),
  meters: Range,
) {
  town = town_file.parse(town_maker.make(seed, 80))
  home = Home.at(town, Int(picks.0) % town.junction_count(), meters * meter)
  expected = plain_ways.distances(town, home.junction).map(distance => {
    if distance is some(known) and known < meters * meter { known } else { none }
  })

  for junction, distance in expected { expect home.distance_to(junction) == distance }

  drawing = Route.of(town, [Int(picks.1) % town.link_count()]) else panic("a link is unbroken")
  (out, back) = (expected[drawing.links[0].start], expected[drawing.links[0].end])
  run = home.round_trip(drawing, false) else {
    expect out is none or back is none
    return
  }

  expect run.is_loop() and run.start() == town.cell(home.junction)
  expect run.links_in(:drawing) == drawing.links
  expect Int(length_of(run.links_in(:out))) == out and Int(length_of(run.links_in(:back))) == back
}

// The corner at 10,0 is nearer in a straight line, and the lane passes over the ring.
test "a loop is joined where it's nearest along the streets, and keeps its direction" {
  town = town_file.parse("town 50 50 10\nRing: 0,0 10,0 10,10 0,10 0,0\nLane: 12,1 0,10")
  home = Home.at(town, 4, 1000 * meter)
  ring = Route.of(town, [0, 2, 4, 6]) else panic("the ring is unbroken")
  run = home.round_trip(ring, true) else panic("it's in range")
  expect run.links.map(link => (link.to.x, link.to.y))
    == [(0, 10), (0, 0), (10, 0), (10, 10), (0, 10), (12, 1)]
}

test "without a route's pieces, the streets beyond them are gone too" {
  town = town_file.parse("town 50 50 10\nOak: 0,0 5,0 10,0 15,0\nElm: 5,0 5,5 5,45")
  home = Home.at(town, 0, 200 * meter)
  expect home.streets_in_range().link_count() == 8

  route = Route.of(town, [each(2, 3)]) else panic("a link is unbroken")
  others = home.streets_without([route])
  expect List.filled_by(others.link_count(), index => others.link(index))
    == [0, 1, 6, 7].map(index => town.link(index))
}
