import ./cells { Cell }
import ./geometry
import ./town_file

test "the map shows the route over the streets around it" {
  town = town_file.parse(
    "town 99 99 10\nOak: 10,10 10,20 30,20 90,20\nElm: 20,0 20,20\nFar: 80,80 90,90"
  )
  route = Route.of(town, [0, 2]) else panic("these links join")
  expect draw(town, route, 15).lines() == [
    " S     ·",
    " █     ·",
    " █     ·",
    " █▄▄▄▄▄▄▄▄▄▄▄F·",
    "",
    "S start, F finish, █ route, · streets. North is up. 232 m across.",
  ]
}

type Place = Int where 0 <= it < 10_000

test "the map marks all of the route, and nothing else as the route" (
  corners: [(Place, Place); 3],
) {
  points = corners.map(((x, y)) => "{x},{y}").join(" ")
  town = town_file.parse("town 10000 10000 1\nOak: 7,9 8,9 {points}\nElm: 0,0 30,30")
  var links: List<Size> = [0]
  for (x, y) in corners {
    exits = town.exits_of(town.end_of(links[links.size - 1]))
    links.push(exits.first_where(exit => town.link(exit).to == Cell { x, y }) else continue)
  }

  route = Route.of(town, links) else panic("Oak is unbroken")
  frame = Frame.around(route.path())
  scale = 30.0 / frame.size.max_abs_component()
  path = route.path().map(spot => (spot - frame.corner).scale(scale))

  lines = draw(town, route, 30).lines().map(line => line.char_list())
  var marked = List<Point>()
  for row, line in lines[..lines.size - 1] {
    for column, mark in line {
      middle = geometry.point(F64(column) + 0.5, F64(2 * row + 1))
      if mark == 'S' { expect (middle - path[0]).length() < 1.2 }
      if mark == 'F' { expect (middle - path[path.size - 1]).length() < 1.2 }
      for (half, down) in [('▀', -0.5), ('▄', 0.5)] {
        pixel = middle + geometry.point(0.0, down)
        if mark == half or mark is '█' | 'S' | 'F' { marked.push(pixel) }
        if mark == half or mark == '█' {
          gaps =
            List.filled_by(path.size - 1, i => geometry.squared_gap(pixel, path[i], path[i + 1]))
          expect gaps.any(gap => gap < 0.501)
        }
      }
    }
  }

  for i in 1..path.size {
    for step in 0..=20 {
      spot = path[i - 1].mix(path[i], F64(step) / 20.0)
      expect marked.any(pixel => (pixel - spot).max_abs_component() < 1.001)
    }
  }
}

type Nearby = Int where 0 <= it < 12
type Far = Int where 12 <= it < 300

test "the legend names just the ends that the map shows" (finish: (Nearby, Nearby), far: Far) {
  town = town_file.parse("town 300 300 1\nOak: 3,3 {far},0 {far},{far} {finish.0},{finish.1}")
  route = Route.of(town, [0, 2, 4]) else panic("Oak is unbroken")
  (picture, some(legend)) = draw(town, route, 30).cut_text("S start") else panic("it has a legend")
  expect picture.count("S") == 1
  expect legend.starts_with(", F finish,") == picture.contains("F")
  expect legend.starts_with(" and finish,") == (finish == (3, 3))
  expect legend.starts_with(" (the finish is beside it),")
    == (finish != (3, 3) and not picture.contains("F"))
}

test "the ways take no character from the drawing, and the legend names them just if they show" (
  door: Nearby,
  far: Far,
) {
  town = town_file.parse("town 320 320 1\nOak: 0,{door} 2,1 {far},0 {far},{far} 1,2 0,{door}")
  links = [0, 2, 4, 6, 8].map(index => town.link(index))
  route = Route.from_home(links[..1], links[1..4], links[4..]) else panic("Oak is unbroken")
  (picture, some(legend)) = draw(town, route, 30).cut_text("S start") else panic("it has a legend")
  expect picture.count("S") == 1 and not picture.contains("F")
  expect legend.starts_with(" and finish, █ route, ░ way out and back, ·") == picture.contains("░")

  // The drawing alone, in the same frame, has the same marks.
  var canvas = Canvas(Frame.around(route.path()), 30)
  for link in links[1..4] { canvas.line(center(link.from), center(link.to), :route) }
  alone = canvas.text()
  for row, line in alone.lines() {
    shown = picture.lines()[row].char_list()
    for column, mark in line.char_list() {
      expect mark == ' ' or shown[column] == mark or shown[column] == 'S'
    }
  }
}
