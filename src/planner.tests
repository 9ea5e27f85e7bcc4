import ./copies { Copies, merge_copies }
import ./doodle as doodles
import ./drawings { Tracer, reaches }
import ./geometry { Point, point }
import ./likeness
import ./matching { best_of_all, best_of_each_size, matches_to_trace }
import ./network { Network }
import ./plain_search
import ./plain_town
import ./plain_ways
import ./plans { Outing, Transit, flaws, is_about }
import ./poses { poses_of, sizes_for }
import ./route { length_of }
import ./sample_doodles { heart, square }
import ./sample_streets { grid, with_copies }
import ./town as towns
import ./town_maker
import ./tracing

fn plan_for(streets: Str, drawing: Str, meters: Meters) -> Plan {
  town = towns.parse("town 60 40 10\n{streets}")
  plan(town, doodles.parse(drawing, 21), Request { meters, rotations: 4, sizes: 2 })
}

test "the square block is chosen over the crooked one" {
  found = plan_for("Bent: 2,2 21,4 22,22 4,20 2,2\nTrue: 30,5 50,5 50,25 30,25 30,5", square, 800)
  expect (found.route.meters(), found.score, found.pose.degrees) == (800, 0, 0.0)
  expect found.route.start() == Cell { x: 30, y: 5 }
  expect found.gap < 0.001
}

test "the doodle is turned to fit the streets" {
  found = plan_for("Hook: 30,5 10,5 10,15", "0,0 0,2 1,2", 300)
  expect (found.route.meters(), found.pose.degrees) == (300, 90.0)
}

test "a perfect match that can't be run loses to one that can" {
  apart = "N: 31,5 49,5\nE: 50,6 50,24\nS: 49,25 31,25\nW: 30,24 30,6"
  expect plan_for(apart, square, 800) fails :no_streets_follow_it
  expect plan_for("{apart}\nBent: 2,2 21,4 22,22 4,20 2,2", square, 800).route.start().x < 30
}

test "it says why there's no route" {
  expect plan_for("", square, 800) fails :no_streets_follow_it
  expect plan_for("A: 0,0 9,9", square, each(5000, 10_000_000)) fails :doodle_too_large

  zigzag = List.filled_by(41, x => "{x},{x % 2 * 2}").join(" ")
  expect plan_for("A: {zigzag}", "0,0 1,0", 400) fails :wrong_length
}

type Span = Int where 4 <= it <= 20
type Part = Int where 0 <= it < 400  // of the way along a side

// The corners of a rectangle, a thin one, an L, a figure of eight, or a run there and back.
fn ring_of(kind: u8, a: Int, b: Int) -> List<(Int, Int)> {
  match kind % 5 {
    0 => [(0, 0), (2 * a, 0), (2 * a, 2 * b), (0, 2 * b)]
    1 => [(0, 0), (25 + a, 0), (25 + a, 3), (0, 3)]
    2 => [(0, 0), (a, 0), (a, b), (2 * a, b), (2 * a, 2 * b), (0, 2 * b)]
    3 => [(0, 0), (a, 0), (a, 2 * b), (2 * a, 2 * b), (2 * a, b), (0, b)]
    else => [(0, 0), (a + b, 0)]
  }
}

// The doodle is the town's one ring of streets. A street that leads nowhere has a point closer to
// where the doodle begins.
test "a loop that fits is run in the doodle's direction, wherever the drawing began" (
  kind: u8,
  spans: (Span, Span),
  side: u8,
  part: Part,
  is_reversed: Bool,
) {
  var corners = ring_of(kind, spans.0, spans.1).map(((x, y)) => point(F64(x + 2), F64(y + 2)))
  street = corners + [corners[0]]
  if is_reversed { corners.reverse() }
  corners.rotate_left(Int(side) % corners.size)
  first = corners[0].mix(corners[1], F64(part) / 400.0)
  drawing = written([first] + corners[1..] + [corners[0], first])
  decoy = first.map(value => value.round() + 1.0)
  town = towns.parse(
    "town 50 50 10\nRing: {written(street)}\nDecoy: {written([decoy, decoy + point(1.0, 1.0)])}"
  )

  meters = (10.0 * geometry.length(street)).to_int() else panic("it is short")
  found = plan(town, doodles.parse(drawing, 100), Request { meters, rotations: 4, sizes: 2 })
  expect (found.route.meters(), found.pose.degrees) == (meters, 0.0)
  expect found.gap < 0.001

  path = found.route.path()
  expect corners.all(spot => (spot - first).length() > (path[0] - first).length() - 0.001)
  corners.rotate_left(corners.find(path[0]) else panic("it starts off the ring"))
  expect path == corners + [corners[0]]
}

fn written(points: [Point]) -> Text { points.map(spot => "{spot.x},{spot.y}").join(" ") }

fn all_grid(side: Size, block: Size) -> Town {
  towns.parse("town {side} {side} 10\n{grid(0, 0, side - 1, side - 1, block)}")
}

test "a loop has no notch by its first point where every cell is a junction" {
  found = plan(all_grid(130, 1), doodles.parse(square, 100), Request {
    meters: 5000,
    rotations: 1,
    sizes: 1,
  })

  expect found.gap < 0.001
}

type Block = Int where 4 <= it <= 8
type Blocks = Int where 20 <= it <= 30
type Rise = Int where 1 <= it <= 4

// A staircase is less than 1.42 times as long as its slope, so one of the sizes is about right.
test "a grid of streets has a route for any straight stroke" (
  block: Block,
  blocks: Blocks,
  rise: Rise,
) {
  request = Request { meters: 10 * block * blocks, rotations: 1 }
  found = plan(all_grid(600, block), doodles.parse("0,0 4,{rise}", 12), request)
  expect is_about(found.route.meters(), request.meters)
}

// Forty blocks that all score 0. The first few have a gap in their north side, and maybe a way
// round.
fn lookalikes(broken: Int, has_detour: Bool) -> Town {
  blocks = List.filled_by(40, i => {
    (x, y) = (32 * (i % 8) + 4, 32 * (i / 8) + 4)
    sides = "Block: {x + 9},{y} {x + 20},{y} {x + 20},{y + 20} {x},{y + 20} {x},{y} {x + 8},{y}"
    if i >= broken {
      "{sides} {x + 9},{y}"
    } else if has_detour {
      "{sides} {x + 8},{y - 2} {x + 9},{y}"
    } else {
      sides
    }
  })

  towns.parse("town 260 160 10\n{blocks.join("\n")}")
}

test "copies that can't be run, or that take a detour, don't stand for better ones" {
  town = lookalikes(each(1, 39), each(false, true))
  found = plan(town, doodles.parse(square, 21), Request { meters: 800, rotations: 1, sizes: 1 })
  expect found.route.meters() == 800 and found.gap < 0.001
}

test "of a grid's copies of a placement, only the first is kept, and it stands for them all" {
  (town, doodle) = (all_grid(200, 4), doodles.parse(each(square, "0,0 3,1"), 12))
  matches = best_of_all(town, doodle, poses_of(sizes_for(800, 1, 10), 1), 50)
  singles = matches.map(first => Copies { first })
  expect merge_copies(Tracer { town, network: Network.of(town), doodle }, singles, 0.05)
    == [Copies { first: matches[0], count: 50 }]
}

// So few points score 0 all over the town.
test "matches that only tie are all kept" (seed: u8) {
  (town, doodle) = (towns.parse(town_maker.make(seed, 200)), doodles.parse(square, 5))
  matches = best_of_all(town, doodle, poses_of(sizes_for(2000, 1, 10), 1), 50)
  singles = matches.map(first => Copies { first })
  expect merge_copies(Tracer { town, network: Network.of(town), doodle }, singles, 0.05) == singles
}

// The largest size doesn't fit, and the next has room in only 3 by 19 patches each way up.
test "each size that fits gets its share of the matches" {
  (town, request) = (all_grid(299, 10), Request { meters: 3000, rotations: 2, sizes: 3 })
  matches = best_of_each_size(town, doodles.parse("0,0 1,0", 5), request, sizes_for(3000, 3, 10))
  expect matches
      .chunks_by(place => place.pose.size.rank)
      .map(run => (run[0].pose.size.stroke_cells, run.size))
    == [(258.0, 114), (216.0, 200)]
}

test "by default, there are 192 poses" {
  request = Request { meters: 8000 }
  expect poses_of(sizes_for(request.meters, request.sizes, 10), request.rotations).size == 192
}

// Looks through the town's file for each piece in turn.
fn plain_streets_left(file: Str, request: Request) -> Town {
  (town, plain) = (towns.parse(file), plain_town.parse(file))
  town.with_only(List.filled_by(town.link_count() / 2, piece => {
    link = town.link(2 * piece)
    plain.is_open(link.from, link.to, request.avoided)
  }))
}

// Traces every match with Dijkstra's algorithm, keeps all of the routes, and then chooses.
fn plain_plan(town: Town, doodle: Doodle, request: Request) -> Plan {
  sizes = sizes_for(request.meters, request.sizes, town.meters_per_cell)
  overall = best_of_all(town, doodle, poses_of(sizes, request.rotations), matches_to_trace)
  if overall.is_empty() { fail NoRoute.doodle_too_large }

  var usable = List<Plan>(), reason = NoRoute.no_streets_follow_it
  for matches in [overall, best_of_each_size(town, doodle, request, sizes)] {
    for reach in reaches {
      for place in matches {
        pose = place.pose
        outline = pose.points(doodle).map(spot => spot + point(F64(place.x), F64(place.y)))
        route = tracing.trace_outline(town, outline, doodle.is_loop, reach * pose.size.stroke_cells)
          else continue
        if is_about(route.meters(), request.meters) {
          gap = likeness.typical_gap(route.path(), outline)
          usable.push(Plan {
            route,
            outline,
            pose,
            corner: Cell { x: place.x, y: place.y },
            score: place.score,
            gap,
          })
        } else {
          reason = :wrong_length
        }
      }

      if usable.size >= 100 { break }
    }

    if not usable.is_empty() { break }
  }

  least = usable.map(each => flaws(each, request.meters)).min() else fail reason
  doubt = if doodle.is_loop { 1e-12 } else { 0.0 }
  usable.first_where(each => flaws(each, request.meters) <= least + doubt)
    else panic("one is least")
}

type Distance = Int where 500 <= it <= 2500

test "the plan is the plain planner's" (seed: u8, meters: Distance, is_loop: Bool) {
  doodle = doodles.parse(if is_loop { square } else { "0,0 0,2 1,2 2,0" }, 12)
  expect_plain_plan(town_maker.make(seed, 70), doodle, Request { meters, rotations: 3, sizes: 2 })
}

type Relistings = [(u8, u8, u8, Bool); 8]

fn names_picked(file: Str, picks: [u8]) -> Set<Text> {
  town = towns.parse(file)
  Set.of(picks.map(pick => copy town.street_names[Int(pick) % town.street_names.size]))
}

test "so it is with streets to avoid, under any of their names" (
  seed: u8,
  meters: Distance,
  is_loop: Bool,
  copies: Relistings,
  picks: [u8; 4],
) {
  file = with_copies(town_maker.make(seed, 70), copies)
  doodle = doodles.parse(if is_loop { square } else { "0,0 0,2 1,2 2,0" }, 12)
  avoided = names_picked(file, picks)
  expect_plain_plan(file, doodle, Request { meters, rotations: 3, sizes: 2, avoided })
}

fn expect_plain_plan(file: Str, doodle: Doodle, request: Request) {
  (town, left) = (towns.parse(file), plain_streets_left(file, request))
  expected = plain_plan(left, doodle, request) catch reason {
    _ = plan(town, doodle, request) catch same {
      expect same == reason
      return
    }

    panic("only the plain planner found no route")
  }

  found = plan(town, doodle, request)
  expect (found.route.links, found.outline, found.gap)
    == (expected.route.links, expected.outline, expected.gap)

  shape = scoring.cells_of(found.pose.points(doodle)) else panic("it's in town")
  expect found.score
    == plain_search.score(Field.of(town), shape, expected.corner.x, expected.corner.y)
}

// The largest poses are too long for any town, so the shapes and the poses are numbered
// differently.
test "a plan's pose and score are those of the placement that its outline shows" {
  town = towns.parse("town 9000 3 1\nLong: 100,0 4000,2 8700,1")
  doodle = doodles.parse("0,0 1,0", 9)
  found = plan(town, doodle, Request { meters: 10_100, rotations: 1, sizes: 3 })
  expect (geometry.length(found.outline) - found.pose.size.stroke_cells).abs() < 0.001

  cells = scoring.cells_of(found.outline) else panic("it's in town")
  expect found.score > 0 and plain_search.score(Field.of(town), cells, 0, 0) == found.score
}

fn plan_from(door: Cell, streets: Str, meters: Meters, transit: Transit = 30) -> Plan {
  town = towns.parse("town 400 200 10\n{streets}")
  outing = Outing { door, transit }
  plan(town, doodles.parse(square, 40), Request { meters, rotations: 1, sizes: 1, outing })
}

// A grid of streets from (left, 0) to the town's far corner, whose blocks are all the same.
fn grid_from(left: Int, block: Size) -> Text { grid(left, 0, 399, 199, block) }

const crooked_block = "Bent: 51,51 69,53 71,71 53,69 51,51\nLane: 45,51 51,51"
const lane_end = Cell { x: 45, y: 51 }

// The grid passes over home's streets, and shares no point with them.
test "perfect matches that can't be reached don't crowd out a crooked one, or lure its tracer" {
  alone = plan_from(lane_end, crooked_block, 800)
  found = plan_from(lane_end, "{crooked_block}\n{grid_from(0, each(2, 10))}", 800)
  expect found.route.path() == alone.route.path()
}

test "the score of a run from home counts the streets that it can't reach" {
  streets = "{crooked_block}\n{grid_from(0, 2)}"
  found = plan_from(lane_end, streets, 800)
  field = Field.of(towns.parse("town 400 200 10\n{streets}"))
  cells = scoring.cells_of(found.outline) else panic("it's in town")
  expect plain_search.score(field, cells, 0, 0) == found.score
  expect found.score < plan_from(lane_end, crooked_block, 800).score
}

// The grid has room for runs of the right length, but its ways are 360 m, and only 240 m are
// allowed.
test "perfect matches that are too far away don't crowd out a crooked one" {
  bent = "Bent: 50,50 108,54 110,80 110,110 54,107 50,50\nLane: 110,80 112,80"
  request = Request { meters: 2400, outing: Outing { door: Cell { x: 112, y: 80 }, transit: 10 } }
  [alone, beside_grid] = ["", "{grid_from(130, 2)}\nRoad: 112,80 130,80"].map(more => {
    plan(towns.parse("town 400 200 10\n{bent}\n{more}"), doodles.parse(square, 40), request)
  }) else panic("there are two")

  expect beside_grid.route.path() == alone.route.path()
}

// A square that's turned can touch the road with a corner, and lie on the grid everywhere else.
test "nor do those that touch a street near home, and can only be run further off" {
  bent = "Bent: 103,112 148,109 149,149 111,145 103,112\nLane: 152,107 148,109"
  town = towns.parse("town 400 200 10\n{bent}\n{grid_from(159, 4)}\nRoad: 152,107 153,99 159,108")
  request = Request { meters: 1600, outing: Outing { door: Cell { x: 152, y: 107 }, transit: 10 } }
  expect plan(town, doodles.parse(square, 100), request).route.links_in(:drawing).size == 4
}

test "a match that's too far away doesn't take a near one's patch" {
  near = "Near: 55,55 75,55 75,75 55,75 55,55\nLane: 53,77 55,75"
  far = "Far: 50,50 70,50 70,70 53,70 50,70 50,50\nRoad: 53,77 53,70"
  found = plan_from(Cell { x: 53, y: 77 }, "{near}\n{far}", 800, transit: 10)
  expect (found.corner, found.score, found.route.meters()) == (Cell { x: 55, y: 55 }, 0, 857)
}

// The doodle's smallest size fits everywhere in the grid by home, where the run would be too short.
test "matches that are too near don't crowd out one that makes up the distance" {
  bent = "Bent: 140,100 131,101 132,109 140,108 140,100"
  town = towns.parse("town 400 200 10\n{grid_from(320, 2)}\nRoad: 320,100 140,100\n{bent}")
  outing = Outing { door: Cell { x: 320, y: 100 }, transit: 90 }
  request = Request { meters: 4500, rotations: 24, sizes: 2, outing }
  expect plan(town, doodles.parse(square, 40), request).route.meters_in(:out) == 1800
}

test "more transit doesn't trade the heart through home for a distant blob" {
  (town, doodle) = (towns.parse(town_maker.make(1, 500)), doodles.parse(heart, 100))
  request = Request { meters: 5000, outing: Outing { door: Cell { x: 250, y: 250 }, transit: 90 } }
  largest = plan(town, doodle, Request { ..request, sizes: 1 })
  expect largest.route.meters_in(:drawing) == 5866
  expect flaws(plan(town, doodle, request), request.meters) <= flaws(largest, request.meters)
}

type Kink = Int where 1 <= it <= 10
type FineBlock = Int where 2 <= it <= 6
type MoreTransit = Int where 30 <= it <= 90

// A block in the shape of `wedge`, with a stroke of 1920 m. Its south side sticks out by some
// cells.
fn kinked_block(kink: Int) -> Text {
  "Block: 64,48 52,48 50,{48 + kink} 44,{48 + kink} 42,48 0,48 64,0 64,48\nLane: 66,48 64,48"
}

const wedge = "4,3 0,3 4,0 4,3"
const by_block = Cell { x: 66, y: 48 }

// Returns the flaws of the wedge's run.
fn flaws_among(streets: Str, request: Request) -> F64 {
  town = towns.parse("town 200 110 10\n{streets}")
  flaws(plan(town, doodles.parse(wedge, 25), request), request.meters)
}

// The grid is nearly as far away as the transit allows, so only the small sizes can be run there.
test "a grid that more transit brings in reach never costs the picture by home" (
  kink: Kink,
  block: FineBlock,
  transit: MoreTransit,
) {
  request = Request { meters: 1920, rotations: 4, outing: Outing { door: by_block, transit } }
  edge = 56 + transit * 9 / 10
  far = "Road: 66,48 {edge},48\n{grid(edge, 48 % block, edge + 60, 63, block)}"
  expect flaws_among("{kinked_block(kink)}\n{far}", request)
    <= flaws_among(kinked_block(kink), Request { ..request, sizes: 1 })
}

test "runs in a distant grid don't stop the reach short of a kinked block by home" {
  request = Request { meters: 1920, rotations: 4, outing: Outing { door: by_block, transit: 34 } }
  streets = "{kinked_block(4)}\nRoad: 66,48 86,48\n{grid(86, 0, 146, 63, 3)}"
  expect flaws_among(streets, request) == flaws_among(kinked_block(4), request)
}

// The grid has plenty of large runs, but its blocks don't fit their sides.
test "nor do runs by home stop it short of a closer, kinked block that's small and distant" {
  court = "Court: 116,42 116,39 116,22 125,22 126,19 127,22 136,22 136,42 116,42"
  town = towns.parse("town 140 100 10\n{grid(0, 0, 91, 91, 13)}\nRoad: 91,39 116,39\n{court}")
  outing = Outing { door: Cell { x: 39, y: 39 }, transit: 60 }
  request = Request { meters: 2780, rotations: 4, sizes: 2, outing }
  expect plan(town, doodles.parse(square, 40), request).route.meters_in(:out) == 770
}

// The large wedges that touch the road can only be run further off, where the small ones qualify.
test "distant runs don't stop the search again without the streets that are too far" {
  outing = Outing { door: by_block, transit: each(10, 30, 50, 90) }
  request = Request { meters: 1920, rotations: 4, outing }
  streets = "{kinked_block(1)}\nRoad: 66,48 69,46 47,27\n{grid(41, 15, 146, 109, 3)}"
  expect flaws_among(streets, request) <= flaws_among(kinked_block(1), request)
}

// The overpasses make the block look too far away, so only the last resort finds it.
test "nor do they stop the last resort" {
  outing = Outing { door: by_block, transit: each(30, 90) }
  request = Request { meters: 1920, rotations: 4, sizes: 3, outing }
  streets = """
    {kinked_block(1)}
    Road: 66,48 96,48 120,48
    Overpass: 30,48 96,48 64,54 64,10
    Ramp: 96,48 73,49
    {grid(41, 25, 73, 57, 2)}
    {grid(120, 0, 180, 63, 3)}
    """
  expect flaws_among(streets, request) <= flaws_among(kinked_block(1), request)
}

test "of two perfect runs from home, the upright one wins, though it's the smaller" {
  tall = "Tall: 2,2 27,2 27,52 2,52 2,2"
  wide = "Wide: 62,2 80,2 80,11 62,11 62,2\nRoad: 27,2 62,2"
  outing = Outing { door: Cell { x: 27, y: 2 }, transit: 50 }
  request = Request { meters: 1500, rotations: 4, sizes: 2, outing }
  doodle = doodles.parse("0,0 2,0 2,1 0,1 0,0", 7)
  plans = [tall, "{tall}\n{wide}"].map(
    streets => plan(towns.parse("town 90 60 10\n{streets}"), doodle, request)
  )
  expect plans.all(found => found.gap < 1e-9)
  expect plans.map(found => found.pose.degrees) == [90.0, 0.0]
}

type Door = Int where 100 <= it < 200

// A diamond's staircases make its largest sizes too long, and those have the best scores.
test "a grid of streets has a run from any home, even for a doodle that cuts across it" (
  door: (Door, Door),
) {
  outing = Outing { door: Cell { x: door.0, y: door.1 }, transit: 10 }
  request = Request { meters: 3000, rotations: 1, outing }
  found = plan(all_grid(300, 4), doodles.parse("1,0 2,1 1,2 0,1 1,0", 12), request)
  expect is_about(found.route.meters(), request.meters)
}

test "a doodle that fits in town isn't called too large because it fits nowhere near home" {
  town = towns.parse("town 400 200 10\nLane: 0,0 30,0 60,0")
  request = Request { meters: 600, outing: Outing { door: Cell { x: 0, y: 0 }, transit: 0 } }
  expect plan(town, doodles.parse("0,0 1,0", 9), request) fails :no_streets_follow_it
}

// The grid passes over the block, or shares its corner at 51,51.
test "perfect matches along avoided streets don't crowd out a crooked one, but count in its score" {
  outing = each(none, Outing { door: lane_end, transit: 30 })
  doodle = doodles.parse(square, 40)
  request = Request { meters: 800, rotations: 1, sizes: 1, outing }
  alone = plan(towns.parse("town 400 200 10\n{crooked_block}"), doodle, request)

  town = towns.parse("town 400 200 10\n{crooked_block}\n{grid(each(0, 1), 1, 399, 199, 2)}")
  avoided = Set.of(town.street_names[2..])
  found = plan(town, doodle, Request { ..request, avoided })
  expect found.route.path() == alone.route.path()

  cells = scoring.cells_of(found.outline) else panic("it's in town")
  expect found.score == plain_search.score(Field.of(town), cells, 0, 0)
  expect found.score < alone.score
}

test "with every street avoided, there's no route" {
  town = towns.parse("town 400 200 10\n{crooked_block}")
  request = Request { meters: 800, avoided: Set.of(town.street_names) }
  expect plan(town, doodles.parse(square, 40), request) fails :no_streets_follow_it

  outing = Outing { door: lane_end, transit: 30 }
  expect plan(town, doodles.parse(square, 40), Request { ..request, outing }) fails :home_cut_off
}

type InTown = Int where 0 <= it < 70

test "a run from the usual home takes the shortest ways that keep off the avoided streets" (
  seed: u8,
  meters: Distance,
  is_loop: Bool,
  door: (InTown, InTown),
  copies: Relistings,
  picks: [u8; 4],
) {
  file = with_copies(town_maker.make(seed, 70), copies)
  town = towns.parse(file)
  doodle = doodles.parse(if is_loop { square } else { "0,0 0,2 1,2 2,0" }, 12)
  outing = Outing { door: Cell { x: door.0, y: door.1 }, transit: 50 }
  request = Request { meters, rotations: 3, sizes: 3, outing, avoided: names_picked(file, picks) }
  home = homes.nearest_junction(town, outing.door) else panic("the town has streets")
  left = plain_streets_left(file, request)
  found = plan(town, doodle, request) catch reason {
    expect (reason is :home_cut_off) == left.links_from(home).is_empty()
    return
  }

  route = found.route
  expect route.start() == town.cell(home) and route.is_loop()
  expect route.links.all(link => left.links_from(link.start).has(link))

  distances = plain_ways.distances(left, home)
  expect distances[route.links[route.first_drawn].start] == Int(length_of(route.links_in(:out)))
  expect distances[route.links[route.end_drawn - 1].end] == Int(length_of(route.links_in(:back)))
}
