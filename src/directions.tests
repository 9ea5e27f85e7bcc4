import ./town_file
import ./town_maker

fn directions_through(streets: Str, cells: [(Int, Int)]) -> Text {
  town = town_file.parse("town 50 50 10\n{streets}")
  links = List.filled_by(town.link_count(), index => town.link(index))
  indexes = List.filled_by(cells.size - 1, i => {
    ends = (cells[i], cells[i + 1])
    found = links.find_where(link => ((link.from.x, link.from.y), (link.to.x, link.to.y)) == ends)
    Size(found else panic("the test names a link"))
  })

  text(town, Route.of(town, indexes) else panic("the links join"))
}

test "turns are left and right as the runner sees them" {
  streets = "Oak: 0,9 5,9 9,9\nElm: 9,9 9,0\nFir: 9,0 13,3\nAsh: 9,0 9,5"
  expect directions_through(streets, [(0, 9), (5, 9), (9, 9), (9, 0), (13, 3), (9, 0), (9, 5)])
    == """
        1. Start on Oak, heading east, for 90 m to 9,9
        2. Turn left onto Elm, heading north, for 90 m to 9,0
        3. Turn sharply right onto Fir, heading southeast, for 50 m to 13,3
        4. Turn around onto Fir, heading northwest, for 50 m to 9,0
        5. Turn sharply left onto Ash, heading south, for 50 m to 9,5

      """
}

test "a gentle bend is only announced where the street forks" {
  cells: List<(Int, Int)> = [(0, 9), (5, 9), (9, 12)]
  expect directions_through("Oak: 0,9 5,9 9,12", cells).lines()
    == ["  1. Start on Oak, heading east, for 100 m to 9,12"]
  expect directions_through("Oak: 0,9 5,9 9,12\nOak: 5,9 9,9", cells).lines()[1]
    == "  2. Bear right onto Oak, heading southeast, for 50 m to 9,12"
}

test "where a street leaves in two ways with one heading, the step goes straight to the next point" {
  island = "Oak: 0,5 10,4 20,5\nOak: 0,5 10,6 20,5"
  y = each(4, 6)
  expect directions_through(island, [(0, 5), (10, y), (20, 5)]).lines() == [
    "  1. Start on Oak, heading east, for 100 m straight to 10,{y}",
    "  2. Continue on Oak, heading east, for 101 m to 20,5",
  ]
}

test "a heading is the nearest point of the compass" (link: Link) {
  if link.from == link.to { return }
  eighths = span(link).y.atan2(span(link).x).to_degrees() / 45.0
  expect Int(heading(link)) == eighths.round().to_int_clamped(-4, 4).floor_mod(8)
}

// Runs the printed steps as someone would who has only the street signs and a compass, and can see
// as far as the next point.
fn follow(town: Town, start: Cell, printed: Str) -> List<Link> {
  var run = List<Link>(), here = town.junction_at(start) else 0
  for line in printed.lines() {
    [onto, compass, rest] = line.split_text(", ").list() else panic("a step has three parts")
    meters = rest.words().get(1)?.to_int() else panic("a step has a distance")
    var nanometers = 0, came_from: Cell? = none
    while not is_goal(rest, town.cell(here)) or nanometers <= (meters - 1) * meter {
      var choices = List<Link>()
      for link in town.links_from(here) {
        is_ahead = if came_from is some(cell) {
          link.to != cell
        } else {
          compass == "heading {heading(link).name}"
        }

        name = town.street_names[link.street]
        is_named = onto.ends_with(" on {name}") or onto.ends_with(" onto {name}")
        if is_named and is_ahead { choices.push_unique(link) }
      }

      if rest.contains(" straight to ") {
        expect choices.size > 1
        choices.retain(link => is_goal(rest, link.to))
      }

      [link] = choices else panic("the directions leave {choices.size} choices")
      run.push(link)
      (here, came_from, nanometers) = (link.end, link.from, nanometers + link.length)
      expect nanometers < (meters + 1) * meter
    }
  }

  run
}

fn is_goal(words: Str, cell: Cell) -> Bool { words.ends_with(" to {cell.x},{cell.y}") }

fn wander(town: Town, first: u16, turns: [u8]) -> Route {
  var indexes: List<Size> = [Int(first) % town.link_count()]
  for turn in turns {
    exits = town.exits_of(town.end_of(indexes[indexes.size - 1]))
    indexes.push(exits[Int(turn) % exits.size])
  }

  Route.of(town, indexes) else panic("exits join")
}

fn expect_to_follow(town: Town, first: u16, turns: [u8]) {
  route = wander(town, first, turns)
  expect follow(town, route.start(), text(town, route)) == route.links
}

test "following the directions gives the route in a made-up town" (
  seed: u8,
  first: u16,
  turns: List<u8>,
) {
  expect_to_follow(town_file.parse(town_maker.make(seed, 100)), first, turns)
}

type Place = Int where 0 <= it < 4

test "following the directions gives the route where streets fork, rejoin and are listed twice" (
  points: [(Place, Place, u8); 20],
  first: u16,
  turns: [u8; 12],
) {
  var streets = "Oak: 0,1 0,0"
  for (x, y, kind) in points {
    if kind % 8 == 7 {
      streets.add("\n{if kind % 16 == 7 { "Elm" } else { "Oak" }}: 1,1")
    }

    streets.add(" {3 * x},{y}")
  }

  expect_to_follow(town_file.parse("town 10 4 1\n{streets}"), first, turns)
}

test "a run from home has a step end wherever its drawing starts or ends" {
  town = town_file.parse("town 50 50 10\nOak: 0,0 1,1 2,2 3,3")
  links = [0, 2, 4, 5, 3, 1].map(index => town.link(index))
  route = Route.from_home(links[..1], links[1..2], links[2..]) else panic("the links join")
  expect text(town, route).lines() == [
    "  1. Start on Oak, heading southeast, for 14 m to 1,1",
    "     Drawing starts here.",
    "  2. Continue on Oak, heading southeast, for 14 m to 2,2",
    "     Drawing ends here.",
    "  3. Continue on Oak, heading southeast, for 14 m to 3,3",
    "  4. Turn around onto Oak, heading northwest, for 43 m to 0,0",
  ]
}

test "the steps between the marks are the drawing, and each part's add up to it" (
  seed: u8,
  turns: [u8; 12],
  cuts: (u8, u8),
) {
  town = town_file.parse(town_maker.make(seed, 100))
  links = wander(town, 0, turns).links
  first = Int(cuts.0) % links.size
  end = first + 1 + Int(cuts.1) % (links.size - first)
  route =
    Route.from_home(links[..first], links[first..end], links[end..]) else panic("the links join")

  printed = text(town, route)
  (out, some(rest)) = printed.cut_text("     Drawing starts here.\n") else panic("it starts")
  (drawing, some(back)) = rest.cut_text("     Drawing ends here.\n") else panic("it ends")
  expect follow(town, route.start(), out) == links[..first]
  expect follow(town, links[first].from, drawing) == links[first..end]
  expect follow(town, links[end - 1].to, back) == links[end..]
  expect [out, drawing, back].map(lines => meters_in_all(lines))
    == Part.all.map(part => route.meters_in(part))
}

fn meters_in_all(printed: Str) -> Int {
  printed.lines().sum(line => {
    line.cut_text(", for ").1?.words().first()?.to_int() else panic("a step has a distance")
  })
}
