import ./cells { Coordinate }
import ./plain_town
import ./town { links_of }
import ./town_maker

test "a bad header is refused" {
  expect parse("# nothing") fails Mistake { line: none, .. }
  header = each("town 9 9", "city 9 9 1", "town 0 9 1", "town 9 10001 1", "town 9 9 101")
  expect parse(header) fails Mistake { line: 1, .. }
}

test "a bad street is refused with its line" {
  street = each(
    "0,0 1,1",
    ": 0,0 1,1",
    "A\u{1b}: 0,0 1,1",
    "A:",
    "A: 1,1 1,1",
    "A: 0,0 9,1",
    "A: 0,0 1,5",
    "A: 0,0 -1,1",
    "A: 0,0 1",
    "A: 0,0 1.5,1",
  )
  expect parse("town 9 5 10\n\n{street}") fails Mistake { line: 3, .. }
}

type SmallSide = Int where 50 <= it <= 120

test "a made-up town can be read, and its exits leave their junctions" (
  seed: Int,
  side: SmallSide,
) {
  town = parse(town_maker.make(seed, side))
  for junction in 0..town.junction_count() {
    expect town.exits_of(junction).all(exit => town.link(exit).from == town.cell(junction))
  }

  expect links_of(town).all(link => town.cell(link.end) == link.to)
}

test "damaged text is read or refused, and never panics" (position: u8, byte: u8) {
  var bytes = copy "town 9 9 10\nOak: 0,4 8,4\n# note\nElm: 4,0 4,8".bytes
  bytes[Int(position) % bytes.size] = byte
  _ = parse(bytes.utf8_lossy()) catch _ { return }
}

fn expect_plain_reading(text: Str) {
  plain = plain_town.parse(text) catch mistake {
    _ = parse(text) catch same {
      expect same == mistake
      return
    }

    panic("only the plain reader refused it")
  }

  town = parse(text)
  expect town.street_names == plain.street_names
  expect links_of(town).map(link => (link.from, link.to, link.street, link.end)) == plain.links
  expect town.junction_count() == plain.junctions.size
  for index, junction in plain.junctions {
    expect town.cell(index) == junction.cell
    expect town.exits_of(index).map(exit => Size(exit)) == junction.exits
  }
}

test "a made-up town is read as the plain reader reads it" (seed: Int, side: SmallSide) {
  expect_plain_reading(town_maker.make(seed, side))
}

test "points that are written in any way are read as the plain reader reads them" (
  picks: List<u8>,
) {
  pieces: List<Text> = [
    " 1,2", " 30,4", " 9999,0", " 0,500", " 1,2", " 7,77", "\nA: 5,5 6,6", "\nB: 6,6 1,2", " +3,-0",
    " 00007,1", " 10000,1", " 1,501", "\t4,4", "  ", "0", ",", "x", "é", ":", "\r\n",
  ]

  points = picks.map(pick => copy pieces[Int(pick) % pieces.size]).join("")
  expect_plain_reading("town 10000 501 1\nA: 0,0{points}")
}

test "a file with more junctions than its size suggests is read as the plain reader reads it" {
  points = List.filled_by(200, i => "{i % 10},{i * 7 % 13}").join(" ")
  expect_plain_reading("town 10 13 1\nA: {points}")
}

fn odd_name(picks: [u8]) -> Text {
  parts: List<Text> = [":", ": ", " ", "7", "20", ",", "7,", "é"]
  "A{picks.map(pick => copy parts[Int(pick) % parts.size]).join("")}"
}

test "names with colons, digits and commas are read as the plain reader reads them" (
  picks: [u8; 8],
) {
  expect_plain_reading("town 9 9 1\n{odd_name(picks)}: 0,0 1,1")
}

test "a lost line break never loses a street" (first: [u8; 3], second: [u8; 3], x: Coordinate) {
  (after_colon, between) = (each("", " ", "   ", "\t"), each("", " "))
  joined = "{odd_name(first)}:{after_colon}{x},1 2,2{between}{odd_name(second)}: 3,3 4,4"
  expect parse("town 10000 9 1\n{joined}") fails Mistake { line: 2, .. }
}
