import ./town_maker

fn streets_at(town: Town, x: Coordinate, y: Coordinate) -> List<Text> {
  junction = town.junctions.first_where(each => each.cell == Cell { x, y }) else return []
  junction.exits.map(exit => copy town.street_names[town.links[exit].street])
}

test "streets connect where they share a point, and not where they only cross" {
  town = parse("town 9 9 10\nOak: 0,4 8,4\nElm: 4,0 4,8\nFir: 8,0 8,4 8,4 8,8")
  expect streets_at(town, 8, 4) == ["Oak", "Fir", "Fir"]
  expect streets_at(town, 4, 4).is_empty()
}

test "a link's length is the straight distance" {
  town = parse("town 9 9 10\nOak: 0,0 3,4 4,5")
  expect town.links.map(link => link.length) == [50_000, 50_000, 14_142, 14_142]
  expect parse("town 10000 10000 100\nOak: 0,0 9999,9999").links[0].length == 1_414_072_141
}

test "stretches with one name are one street" {
  expect parse("town 9 9 1\nA: 1: 0,0 1,1\nA: 1: 3,3 4,4").street_names == ["A: 1"]
}

test "a bad header is refused" {
  expect parse("# nothing") fails Mistake { line: none, .. }
  header = each("town 9 9", "city 9 9 1", "town 0 9 1", "town 9 10001 1", "town 9 9 101")
  expect parse(header) fails Mistake { line: 1, .. }
}

test "a bad street is refused with its line" {
  street = each(
    "0,0 1,1",
    ": 0,0 1,1",
    "A\u{1b}: 0,0 1,1",
    "A:",
    "A: 1,1 1,1",
    "A: 0,0 9,1",
    "A: 0,0 1,5",
    "A: 0,0 -1,1",
    "A: 0,0 1",
    "A: 0,0 1.5,1",
  )
  expect parse("town 9 5 10\n\n{street}") fails Mistake { line: 3, .. }
}

type SmallSide = Int where 50 <= it <= 120

test "a made-up town can be read, and its exits leave their junctions" (
  seed: Int,
  side: SmallSide,
) {
  town = parse(town_maker.make(seed, side))
  for junction in town.junctions {
    expect junction.exits.all(exit => town.links[exit].from == junction.cell)
  }

  expect town.links.all(link => town.junctions[link.end].cell == link.to)
}

test "damaged text is read or refused, and never panics" (position: u8, byte: u8) {
  var bytes = copy "town 9 9 10\nOak: 0,4 8,4\n# note\nElm: 4,0 4,8".bytes
  bytes[Int(position) % bytes.size] = byte
  _ = parse(bytes.utf8_lossy()) catch _ { return }
}
