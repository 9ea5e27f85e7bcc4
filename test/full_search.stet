// Compares the vector search with a plain one, on every placement of a search of the real size.
import /src/cells { Cell, Coordinate }
import /src/doodle
import /src/field { Field }
import /src/scoring { Stencil, lanes }
import /src/screening { Screen }
import /src/search { Match }
import /src/town_file
import /src/town_maker

const heart: Str = embed "../doodles/heart.txt"

simd fn vector_scores(field: Field, stencil: Stencil, y: Coordinate) -> List<u16> {
  var scores = List<u16>()
  for x in 0..stencil.columns by lanes { scores.extend(stencil.score_run(field, x, y)) }
  scores
}

// Checks each placement's score, and returns the first of the best in each 16 by 16 patch.
fn plain_winners(field: Field, shape: [Cell], index: Size) -> List<Match> {
  stencil = Stencil.of(shape, field) else panic("the heart should fit")
  var winners = Map<(Int, Int), Match>()
  for y in 0..field.height {
    if shape.any(cell => y + cell.y >= field.height) { break }
    scores = vector_scores(field, stencil, y)
    for x in 0..field.width {
      if shape.any(cell => x + cell.x >= field.width) { break }
      score = shape.sum(cell => Int(field.at(x + cell.x, y + cell.y)))
      if score != scores[x] { panic("a vector score differs from the plain one") }

      placement = Match { score, shape: index, y, x }
      edit best = winners.get_or_insert((y / 16, x / 16), placement)
      if score < best.score { best = placement }
    }
  }

  winners.values()
}

fn main() {
  field = Field.of(town_file.parse(town_maker.make(1, 500)))
  drawing = doodle.parse(heart, 100)
  shapes = List.filled_by(192, i => {
    points = drawing.posed(degrees: F64(i / 8 * 15), length: F64(800 - i % 8 * 32))
    scoring.cells_of(points) else panic("the heart should fit")
  })

  var expected = List<Match>()
  for index, shape in shapes { expected.append(plain_winners(field, shape, index)) }
  expected.sort_by(each => (each.score, each.shape, each.y, each.x))

  for limit in [600, expected.size + 1] {
    found = search.best_matches(field, Screen.of(field), shapes, limit)
    if found != expected.first_items(limit) { panic("the matches differ from the plain search's") }
  }
}
