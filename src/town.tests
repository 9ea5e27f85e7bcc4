import ./cells { Coordinate }
import ./plain_town
import ./town_file

pub fn links_of(town: Town) -> List<Link> {
  List.filled_by(town.link_count(), index => town.link(index))
}

fn streets_at(town: Town, x: Coordinate, y: Coordinate) -> List<Text> {
  junction = town.junction_at(Cell { x, y }) else return []
  town.exits_of(junction).map(exit => copy town.street_names[town.link(exit).street])
}

test "streets connect where they share a point, and not where they only cross" {
  town = town_file.parse("town 9 9 10\nOak: 0,4 8,4\nElm: 4,0 4,8\nFir: 8,0 8,4 8,4 8,8")
  expect streets_at(town, 8, 4) == ["Oak", "Fir", "Fir"]
  expect streets_at(town, 4, 4).is_empty()
}

test "a link's length is the straight distance" {
  town = town_file.parse("town 9 9 10\nOak: 0,0 3,4 4,5")
  expect links_of(town).map(link => link.length)
    == [50_000_000_000, 50_000_000_000, 14_142_135_624, 14_142_135_624]
  expect town_file.parse("town 10000 10000 100\nOak: 0,0 9999,9999").link(0).length
    == 1_414_072_141_016_858
}

test "a piece's ends are in the order of its first listing" {
  town = town_file.parse("town 9 9 10\nOak: 0,0 3,4\nElm: 4,5 3,4 0,0")
  expect List.filled_by(town.piece_count(), piece => town.junctions_of(piece)) == [(0, 1), (2, 1)]
  expect town.cells_of(1) == (Cell { x: 4, y: 5 }, Cell { x: 3, y: 4 })
  expect town.link(link_along(1)).from == Cell { x: 4, y: 5 }
}

test "stretches with one name are one street" {
  expect town_file.parse("town 9 9 1\nA: 1: 0,0 1,1\nA: 1: 3,3 4,4").street_names == ["A: 1"]
}

test "without a street, all of its stretches are gone, and its junctions stay" {
  town = town_file.parse(
    "town 9 9 10\nOak: 0,4 4,4\nOak Lane: 4,0 4,4 4,8\nOak: 4,8 8,8\nFir: 8,8 4,8 0,8"
  )
  left = town.without(Set.of(["Oak"]))
  expect links_of(left) == [2, 3, 4, 5, 8, 9].map(index => town.link(index))
  expect streets_at(left, 4, 8) == ["Oak Lane", "Fir"]
  expect left.junction_at(Cell { x: 0, y: 4 }) == 0 and left.exits_of(0).is_empty()
}

// So few points and names give many pieces that are listed again, either way round.
test "without some names, just the pieces that no line lists under them are left" (
  streets: List<(u8, u8, u8)>,
  picks: List<u8>,
) {
  listed = streets.map(((name, a, b)) => "{name % 4}: {a % 3},0 {b % 2},1 {a / 3 % 3},0")
  text = "town 3 2 1\n{listed.join("\n")}"
  (town, plain) = (town_file.parse(text), plain_town.parse(text))
  avoided = Set.of(picks.first_items(2).map(pick => "{pick % 4}"))
  expect links_of(town.without(avoided))
    == links_of(town).filter(link => plain.is_open(link.from, link.to, avoided))
  expect avoided.all(name => town.has_street(name) == plain.listings.any(each => each.0 == name))
}

test "a street is known by the whole and exact name of any listing" {
  town = town_file.parse("town 9 9 10\nOak Lane: 0,0 4,4\nRoute 9: 4,4 0,0\nRoute 7: 0,0 4,4 8,8")
  expect town.has_street(each("Oak Lane", "Route 9", "Route 7"))
  expect not town.has_street(each("Oak", "oak lane", "Oak Lane ", "", "Route 8"))
}
