import ./cells { Coordinate }
import ./plain_town
import ./town_maker

fn links_of(town: Town) -> List<Link> {
  List.filled_by(town.link_count(), index => town.link(index))
}

fn streets_at(town: Town, x: Coordinate, y: Coordinate) -> List<Text> {
  junction = town.junction_at(Cell { x, y }) else return []
  town.exits_of(junction).map(exit => copy town.street_names[town.link(exit).street])
}

test "streets connect where they share a point, and not where they only cross" {
  town = parse("town 9 9 10\nOak: 0,4 8,4\nElm: 4,0 4,8\nFir: 8,0 8,4 8,4 8,8")
  expect streets_at(town, 8, 4) == ["Oak", "Fir", "Fir"]
  expect streets_at(town, 4, 4).is_empty()
}

test "a link's length is the straight distance" {
  town = parse("town 9 9 10\nOak: 0,0 3,4 4,5")
  expect links_of(town).map(link => link.length)
    == [50_000_000_000, 50_000_000_000, 14_142_135_624, 14_142_135_624]
  expect parse("town 10000 10000 100\nOak: 0,0 9999,9999").link(0).length == 1_414_072_141_016_858
}

test "a piece's ends are in the order of its first listing" {
  town = parse("town 9 9 10\nOak: 0,0 3,4\nElm: 4,5 3,4 0,0")
  expect List.filled_by(town.piece_count(), piece => town.junctions_of(piece)) == [(0, 1), (2, 1)]
  expect town.cells_of(1) == (Cell { x: 4, y: 5 }, Cell { x: 3, y: 4 })
  expect town.link(link_along(1)).from == Cell { x: 4, y: 5 }
}

test "stretches with one name are one street" {
  expect parse("town 9 9 1\nA: 1: 0,0 1,1\nA: 1: 3,3 4,4").street_names == ["A: 1"]
}

test "without a street, all of its stretches are gone, and its junctions stay" {
  town = parse("town 9 9 10\nOak: 0,4 4,4\nOak Lane: 4,0 4,4 4,8\nOak: 4,8 8,8\nFir: 8,8 4,8 0,8")
  left = town.without(Set.of(["Oak"]))
  expect links_of(left) == [2, 3, 4, 5, 8, 9].map(index => town.link(index))
  expect streets_at(left, 4, 8) == ["Oak Lane", "Fir"]
  expect left.junction_at(Cell { x: 0, y: 4 }) == 0 and left.exits_of(0).is_empty()
}

// So few points and names give many pieces that are listed again, either way round.
test "without some names, just the pieces that no line lists under them are left" (
  streets: List<(u8, u8, u8)>,
  picks: List<u8>,
) {
  listed = streets.map(((name, a, b)) => "{name % 4}: {a % 3},0 {b % 2},1 {a / 3 % 3},0")
  text = "town 3 2 1\n{listed.join("\n")}"
  (town, plain) = (parse(text), plain_town.parse(text))
  avoided = Set.of(picks.first_items(2).map(pick => "{pick % 4}"))
  expect links_of(town.without(avoided))
    == links_of(town).filter(link => plain.is_open(link.from, link.to, avoided))
  expect avoided.all(name => town.has_street(name) == plain.listings.any(each => each.0 == name))
}

test "a street is known by the whole and exact name of any listing" {
  town = parse("town 9 9 10\nOak Lane: 0,0 4,4\nRoute 9: 4,4 0,0\nRoute 7: 0,0 4,4 8,8")
  expect town.has_street(each("Oak Lane", "Route 9", "Route 7"))
  expect not town.has_street(each("Oak", "oak lane", "Oak Lane ", "", "Route 8"))
}

test "a bad header is refused" {
  expect parse("# nothing") fails Mistake { line: none, .. }
  header = each("town 9 9", "city 9 9 1", "town 0 9 1", "town 9 10001 1", "town 9 9 101")
  expect parse(header) fails Mistake { line: 1, .. }
}

test "a bad street is refused with its line" {
  street = each(
    "0,0 1,1",
    ": 0,0 1,1",
    "A\u{1b}: 0,0 1,1",
    "A:",
    "A: 1,1 1,1",
    "A: 0,0 9,1",
    "A: 0,0 1,5",
    "A: 0,0 -1,1",
    "A: 0,0 1",
    "A: 0,0 1.5,1",
  )
  expect parse("town 9 5 10\n\n{street}") fails Mistake { line: 3, .. }
}

type SmallSide = Int where 50 <= it <= 120

test "a made-up town can be read, and its exits leave their junctions" (
  seed: Int,
  side: SmallSide,
) {
  town = parse(town_maker.make(seed, side))
  for junction in 0..town.junction_count() {
    expect town.exits_of(junction).all(exit => town.link(exit).from == town.cell(junction))
  }

  expect links_of(town).all(link => town.cell(link.end) == link.to)
}

test "damaged text is read or refused, and never panics" (position: u8, byte: u8) {
  var bytes = copy "town 9 9 10\nOak: 0,4 8,4\n# note\nElm: 4,0 4,8".bytes
  bytes[Int(position) % bytes.size] = byte
  _ = parse(bytes.utf8_lossy()) catch _ { return }
}

fn expect_plain_reading(text: Str) {
  plain = plain_town.parse(text) catch mistake {
    _ = parse(text) catch same {
      expect same == mistake
      return
    }

    panic("only the plain reader refused it")
  }

  town = parse(text)
  expect town.street_names == plain.street_names
  expect links_of(town).map(link => (link.from, link.to, link.street, link.end)) == plain.links
  expect town.junction_count() == plain.junctions.size
  for index, junction in plain.junctions {
    expect town.cell(index) == junction.cell
    expect town.exits_of(index).map(exit => Size(exit)) == junction.exits
  }
}

test "a made-up town is read as the plain reader reads it" (seed: Int, side: SmallSide) {
  expect_plain_reading(town_maker.make(seed, side))
}

test "points that are written in any way are read as the plain reader reads them" (
  picks: List<u8>,
) {
  pieces: List<Text> = [
    " 1,2", " 30,4", " 9999,0", " 0,500", " 1,2", " 7,77", "\nA: 5,5 6,6", "\nB: 6,6 1,2", " +3,-0",
    " 00007,1", " 10000,1", " 1,501", "\t4,4", "  ", "0", ",", "x", "é", ":", "\r\n",
  ]

  points = picks.map(pick => copy pieces[Int(pick) % pieces.size]).join("")
  expect_plain_reading("town 10000 501 1\nA: 0,0{points}")
}

test "a file with more junctions than its size suggests is read as the plain reader reads it" {
  points = List.filled_by(200, i => "{i % 10},{i * 7 % 13}").join(" ")
  expect_plain_reading("town 10 13 1\nA: {points}")
}

fn odd_name(picks: [u8]) -> Text {
  parts: List<Text> = [":", ": ", " ", "7", "20", ",", "7,", "é"]
  "A{picks.map(pick => copy parts[Int(pick) % parts.size]).join("")}"
}

test "names with colons, digits and commas are read as the plain reader reads them" (
  picks: [u8; 8],
) {
  expect_plain_reading("town 9 9 1\n{odd_name(picks)}: 0,0 1,1")
}

test "a lost line break never loses a street" (first: [u8; 3], second: [u8; 3], x: Coordinate) {
  (after_colon, between) = (each("", " ", "   ", "\t"), each("", " "))
  joined = "{odd_name(first)}:{after_colon}{x},1 2,2{between}{odd_name(second)}: 3,3 4,4"
  expect parse("town 10000 9 1\n{joined}") fails Mistake { line: 2, .. }
}
