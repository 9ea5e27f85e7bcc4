import ./cells { Scale }
import ./town as towns
import ./town_file

// Links 0 and 2 run along Oak, and 1 and 3 run back. Link 4 is Elm, which passes over Oak.
fn small_town() -> Town {
  town_file.parse("town 9 9 10\nOak: 0,0 3,4 4,5\nElm: 0,3 3,0")
}

test "a route's length counts each link as often as it's run" {
  route = Route.of(small_town(), [0, 2, 3]) else panic("these links join")
  expect (route.nanometers, route.meters()) == (78_284_271_248, 78)
  expect route.path() == [point(0.0, 0.0), point(3.0, 4.0), point(4.0, 5.0), point(3.0, 4.0)]
}

test "links that don't join are no route" {
  expect Route.of(small_town(), []) is none
  expect Route.of(small_town(), [0, 3]) is none
  expect Route.of(small_town(), [0, 4]) is none
}

test "a run from home has three parts, which have to join" {
  town = small_town()
  (out, there_and_back, back) = ([town.link(0)], [town.link(2), town.link(3)], [town.link(1)])
  route = Route.from_home(out, there_and_back, back) else panic("these links join")
  expect Part.all.map(part => route.meters_in(part)) == [50, 28, 50]
  expect route.meters() == 128
  expect Route.from_home(back, there_and_back, back) is none
  expect Route.from_home(out, there_and_back, out) is none
}

// Runs along the town's only street, and then back and forth until it has done that many laps.
fn laps_of(town: Town, laps: Size) -> Route {
  out = List.filled_by(town.piece_count(), piece => towns.link_along(piece))
  back = out.reversed().map(link => towns.opposite(link))
  var indexes = List<Size>()
  for lap in 0..laps {
    indexes.extend(if lap % 2 == 0 { out } else { back })
  }

  Route.of(town, indexes) else panic("the street is unbroken")
}

test "a diagonal street with a point in each cell has its true length" {
  points = List.filled_by(10_000, i => "{i},{i}").join(" ")
  expect laps_of(town_file.parse("town 10000 10000 1\nOak: {points}"), 1).meters() == 14_141
}

type Stride = Int where 1 <= it <= 49
type Laps = Int where 1 <= it <= 50

// The pieces all have one shape, so that whatever one of them is off by adds up.
test "a route's length is the true one, however many pieces it has" (
  stride: (Stride, Stride),
  scale: Scale,
  laps: Laps,
) {
  (east, south) = stride
  points = List.filled_by(201, i => "{i * east},{i * south}").join(" ")
  route = laps_of(town_file.parse("town 10000 10000 {scale}\nOak: {points}"), laps)
  truth = F64(laps * 200 * scale) * F64(east * east + south * south).sqrt()
  expect (F64(route.meters()) - truth).abs() <= 0.50001
}
