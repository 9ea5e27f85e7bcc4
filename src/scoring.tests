import ./geometry { point }
import ./plain_search
import ./town_file
import ./town_maker

fn expect_plain_scores(field: Field, shape: [Cell]) {
  stencil = Stencil.of(shape, field) else {
    expect plain_search.score(field, shape, 0, 0) is none
    return
  }

  expect plain_search.score(field, shape, stencil.columns, 0) is none
  expect plain_search.score(field, shape, 0, stencil.rows) is none
  for y in 0..stencil.rows {
    for x in 0..stencil.columns by lanes {
      scores = stencil.score_run(field, x, y)
      for lane in 0..min(lanes, stencil.columns - x) {
        expect plain_search.score(field, shape, x + lane, y) == Int(scores[lane])
      }
    }
  }
}

type Side = Int where 50 <= it <= 140
type Offset = Int where 0 <= it <= 60

test "every placement gets its plain score" (seed: u8, side: Side, points: [(Offset, Offset); 5]) {
  field = Field.of(town_file.parse(town_maker.make(seed, side)))
  expect_plain_scores(field, points.map(((x, y)) => Cell { x, y }))
}

test "rows that end just before, at and after the end of a run" {
  width = each(3, 4, 34, 35, 36, 66, 67, 68, 131, 132)
  field = Field.of(town_file.parse("town {width} 4 10\nOak: 0,0 {width - 1},3"))
  expect_plain_scores(field, [Cell { x: 0, y: 1 }, Cell { x: 3, y: 0 }, Cell { x: 3, y: 2 }])
}

test "the worst score there is doesn't overflow" {
  field = Field.of(town_file.parse("town 2 2 10"))
  stencil = Stencil.of(List.filled(max_points, Cell { x: 1, y: 1 }), field) else panic("it fits")
  expect stencil.score_run(field, 0, 0)[0] == 65_535
}

test "points are rounded to the nearest cell" {
  expect cells_of([point(0.4, 2.6)]) == [Cell { x: 0, y: 3 }]
  expect cells_of([point(1e30, 0.0)]) is none
}
