import ./cells { Cell }
import ./plain_search
import ./town_file
import ./town_maker

fn rough_score(field: Field, shape: [Cell], x: Int, y: Int) -> Int {
  shape.sum(cell => min(Int(field.at(x + cell.x, y + cell.y)) / 3, 3) * 3)
}

type Offset = Int where 0 <= it < 20
type Count = Int where 1 <= it <= 257

// The town has two bands of rows to pack, and the cutoff is near the middle of the rough scores.
fn expect_rough_scores(seed: u8, step: (Offset, Offset), count: Count, slack: Offset) {
  field = Field.of(town_file.parse(town_maker.make(seed, 86)))
  shape = List.filled_by(count, i => Cell { x: i * step.0 % 23, y: i * step.1 % 19 })
  stencil = Stencil.of(shape, field) else panic("it fits")
  cutoff = min(rough_score(field, shape, 9, 62) + slack, highest_cutoff)
  passes = Screen.of(field).passes(stencil, Hurdle.of(cutoff), 0, 62)
  for x in 0..block_width {
    for row in 0..block_height {
      has_passed = (passes[x] >> row) & 1 == 1
      expect has_passed == (rough_score(field, shape, x, 62 + row) <= cutoff)
      expect has_passed or (plain_search.score(field, shape, x, 62 + row) else 0) > cutoff
    }
  }
}

test "a placement passes just if its rough score is within the cutoff" (
  seed: u8,
  step: (Offset, Offset),
  count: Count,
  slack: Offset,
) {
  expect_rough_scores(seed, step, count, slack)
}

test "the rough scores are right even when their low bits overflow the counter" {
  expect_rough_scores(108, (0, 0), each(255, 256, 257), 0)
}

test "the lowest and highest rough scores are on the right side of each cutoff" {
  field = Field.of(town_file.parse("town 9 1 10\nOak: 0,0 1,0"))
  count = each(1, 100, 170, 171, 257)
  stencil = Stencil.of(List.filled(count, Cell { x: 0, y: 0 }), field) else panic("it fits")
  cutoff = min(each(0, 9 * count - 1, 9 * count), highest_cutoff)
  passes = Screen.of(field).passes(stencil, Hurdle.of(cutoff), 0, 0)
  expect passes[0] & 1 == 1
  expect (passes[8] & 1 == 1) == (9 * count <= cutoff)
}
