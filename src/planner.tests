import ./doodle as doodles
import ./geometry
import ./plain_planner
import ./plain_search
import ./plain_ways
import ./plans { Outing }
import ./route { length_of }
import ./sample_doodles { crook, square }
import ./sample_streets { crooked_block, grid, lane_end, with_relistings }
import ./town_file
import ./town_maker

type Distance = Int where 500 <= it <= 2500
type InTown = Int where 0 <= it < 70
type Relistings = [(u8, u8, u8, Bool); 8]

fn names_picked(file: Str, picks: [u8]) -> Set<Text> {
  town = town_file.parse(file)
  Set.of(picks.map(pick => copy town.street_names[Int(pick) % town.street_names.size]))
}

fn expect_plain_plan(file: Str, doodle: Doodle, request: Request) {
  (town, left) = (town_file.parse(file), plain_planner.streets_left(file, request))
  expected = plain_planner.plan(left, doodle, request) catch reason {
    _ = plan(town, doodle, request) catch same {
      expect same == reason
      return
    }

    panic("only the plain planner found no route")
  }

  found = plan(town, doodle, request)
  expect (found.route.links, found.outline, found.gap)
    == (expected.route.links, expected.outline, expected.gap)

  shape = scoring.cells_of(found.pose.points(doodle)) else panic("it's in town")
  expect found.score
    == plain_search.score(Field.of(town), shape, expected.corner.x, expected.corner.y)
}

test "the plan is the plain planner's" (seed: u8, meters: Distance, is_loop: Bool) {
  doodle = doodles.parse(if is_loop { square } else { crook }, 12)
  expect_plain_plan(town_maker.make(seed, 70), doodle, Request { meters, rotations: 3, sizes: 2 })
}

test "the plan is the plain planner's with streets to avoid, under any of their names" (
  seed: u8,
  meters: Distance,
  is_loop: Bool,
  relistings: Relistings,
  picks: [u8; 4],
) {
  file = with_relistings(town_maker.make(seed, 70), relistings)
  doodle = doodles.parse(if is_loop { square } else { crook }, 12)
  avoided = names_picked(file, picks)
  expect_plain_plan(file, doodle, Request { meters, rotations: 3, sizes: 2, avoided })
}

test "a run from the usual home takes the shortest ways that keep off the avoided streets" (
  seed: u8,
  meters: Distance,
  is_loop: Bool,
  door: (InTown, InTown),
  relistings: Relistings,
  picks: [u8; 4],
) {
  file = with_relistings(town_maker.make(seed, 70), relistings)
  town = town_file.parse(file)
  doodle = doodles.parse(if is_loop { square } else { crook }, 12)
  outing = Outing { door: Cell { x: door.0, y: door.1 }, transit: 50 }
  request = Request { meters, rotations: 3, sizes: 3, outing, avoided: names_picked(file, picks) }
  home = homes.nearest_junction(town, outing.door) else panic("the town has streets")
  left = plain_planner.streets_left(file, request)
  found = plan(town, doodle, request) catch reason {
    expect (reason is :home_cut_off) == left.links_from(home).is_empty()
    return
  }

  route = found.route
  expect route.start() == town.cell(home) and route.is_loop()
  expect route.links.all(link => left.links_from(link.start).has(link))

  distances = plain_ways.distances(left, home)
  expect distances[route.links[route.first_drawn].start] == Int(length_of(route.links_in(:out)))
  expect distances[route.links[route.end_drawn - 1].end] == Int(length_of(route.links_in(:back)))
}

test "with every street avoided, there's no route" {
  town = town_file.parse("town 400 200 10\n{crooked_block}")
  request = Request { meters: 800, avoided: Set.of(town.street_names) }
  expect plan(town, doodles.parse(square, 40), request) fails :no_streets_follow_it

  outing = Outing { door: lane_end, transit: 30 }
  expect plan(town, doodles.parse(square, 40), Request { ..request, outing }) fails :home_cut_off
}

// The largest poses are too long for any town, so the shapes and the poses are numbered
// differently.
test "a plan's pose and score are those of the placement that its outline shows" {
  town = town_file.parse("town 9000 3 1\nLong: 100,0 4000,2 8700,1")
  doodle = doodles.parse("0,0 1,0", 9)
  found = plan(town, doodle, Request { meters: 10_100, rotations: 1, sizes: 3 })
  expect (geometry.length(found.outline) - found.pose.size.stroke_cells).abs() < 0.001

  cells = scoring.cells_of(found.outline) else panic("it's in town")
  expect found.score > 0 and plain_search.score(Field.of(town), cells, 0, 0) == found.score
}

test "the score of a run from home counts the streets that it can't reach" {
  doodle = doodles.parse(square, 40)
  outing = Outing { door: lane_end, transit: 30 }
  request = Request { meters: 800, rotations: 1, sizes: 1, outing }
  town = town_file.parse("town 400 200 10\n{crooked_block}\n{grid(0, 0, 399, 199, 2)}")
  found = plan(town, doodle, request)
  cells = scoring.cells_of(found.outline) else panic("it's in town")
  expect plain_search.score(Field.of(town), cells, 0, 0) == found.score
  expect found.score
    < plan(town_file.parse("town 400 200 10\n{crooked_block}"), doodle, request).score
}

// The grid passes over the block, or shares its corner at 51,51.
test "perfect matches along avoided streets don't crowd out a crooked one, but count in its score" {
  outing = each(none, Outing { door: lane_end, transit: 30 })
  doodle = doodles.parse(square, 40)
  request = Request { meters: 800, rotations: 1, sizes: 1, outing }
  alone = plan(town_file.parse("town 400 200 10\n{crooked_block}"), doodle, request)

  town = town_file.parse("town 400 200 10\n{crooked_block}\n{grid(each(0, 1), 1, 399, 199, 2)}")
  avoided = Set.of(town.street_names[2..])
  found = plan(town, doodle, Request { ..request, avoided })
  expect found.route.path() == alone.route.path()

  cells = scoring.cells_of(found.outline) else panic("it's in town")
  expect found.score == plain_search.score(Field.of(town), cells, 0, 0)
  expect found.score < alone.score
}
