import ./plain_field
import ./town_file
import ./town_maker

fn rows(field: Field) -> List<Text> {
  List.filled_by(field.height, y => List.filled_by(field.width, x => "{field.at(x, y)}").join(" "))
}

test "distances grow away from a street" {
  field = Field.of(town_file.parse("town 6 4 10\nOak: 0,0 3,1"))
  expect rows(field) == ["0 0 3 3 4 7", "3 3 0 0 3 6", "6 4 3 3 4 7", "8 7 6 6 7 8"]
}

test "distances stop at `far`" {
  field = Field.of(town_file.parse("town 100 1 10\nOak: 0,0 1,0"))
  expect [field.at(85, 0), field.at(86, 0), field.at(99, 0)] == [252, 255, 255]
  expect rows(Field.of(town_file.parse("town 2 1 10"))) == ["255 255"]
}

type X = Int where 0 <= it < 17
type Y = Int where 0 <= it < 11

test "each distance is the least to any street cell" (streets: [(X, Y, X, Y); 3]) {
  var text = "town 17 11 10\n"
  for (a, b, c, d) in streets {
    if (a, b) != (c, d) { text.add("Oak: {a},{b} {c},{d}\n") }
  }

  town = town_file.parse(text)
  field = Field.of(town)
  for junction in 0..town.junction_count() {
    expect field.at(town.cell(junction).x, town.cell(junction).y) == 0
  }

  cells = List.filled_by(17 * 11, i => (i % 17, i / 17))
  on_street = cells.filter(((x, y)) => field.at(x, y) == 0)
  for (x, y) in cells {
    distances = on_street.map(((u, v)) => {
      3 * max((x - u).abs(), (y - v).abs()) + min((x - u).abs(), (y - v).abs())
    })

    expect field.at(x, y) == (distances.min() else 255)
  }
}

fn expect_plain_distances(text: Str) {
  town = town_file.parse(text)
  expect Field.of(town).distances[..town.width * town.height] == plain_field.distances(town)
}

type Span = Int where 1 <= it <= 200

test "a town of any shape has the plain distances" (
  width: Span,
  height: Span,
  streets: [[u16; 4]; 3],
) {
  var text = "town {width} {height} 10\n"
  for ends in streets {
    from = "{Int(ends[0]) % width},{Int(ends[1]) % height}"
    to = "{Int(ends[2]) % width},{Int(ends[3]) % height}"
    if from != to { text.add("Oak: {from} {to}\n") }
  }

  expect_plain_distances(text)
}

test "a made-up town and the longest streets have the plain distances" {
  expect_plain_distances(town_maker.make(1, 130))
  expect_plain_distances("town 10000 8 10\nA: {each("0,0 9999,7", "9996,7 0,0", "9998,0 0,3")}")
  expect_plain_distances("town 8 10000 10\nA: {each("7,9999 0,0", "7,0 0,9996")}")
}
