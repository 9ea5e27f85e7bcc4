import ./doodle as doodles
import ./matching { best_of_all }
import ./plain_outings
import ./planner
import ./plans { Transit, flaws }
import ./poses { poses_of }
import ./route as routes
import ./sample_doodles { crook, heart, square }
import ./sample_streets { all_grid, crooked_block, grid, lane_end }
import ./town_file
import ./town_maker

fn plan_from(door: Cell, streets: Str, meters: Meters, transit: Transit = 30) -> Plan {
  town = town_file.parse("town 400 200 10\n{streets}")
  outing = Outing { door, transit }
  planner.plan(town, doodles.parse(square, 40), Request { meters, rotations: 1, sizes: 1, outing })
}

// A grid of streets from (left, 0) to the town's far corner, whose blocks are all the same.
fn grid_from(left: Int, block: Size) -> Text { grid(left, 0, 399, 199, block) }

// The grid passes over home's streets, and shares no point with them.
test "perfect matches that can't be reached don't crowd out a crooked one, or lure its tracer" {
  alone = plan_from(lane_end, crooked_block, 800)
  found = plan_from(lane_end, "{crooked_block}\n{grid_from(0, each(2, 10))}", 800)
  expect found.route.path() == alone.route.path()
}

// The grid has room for runs of the right length, but its ways are 360 m, and only 240 m are
// allowed.
test "perfect matches that are too far away don't crowd out a crooked one" {
  bent = "Bent: 50,50 108,54 110,80 110,110 54,107 50,50\nLane: 110,80 112,80"
  request = Request { meters: 2400, outing: Outing { door: Cell { x: 112, y: 80 }, transit: 10 } }
  [alone, beside_grid] = ["", "{grid_from(130, 2)}\nRoad: 112,80 130,80"].map(more => {
    planner.plan(
      town_file.parse("town 400 200 10\n{bent}\n{more}"),
      doodles.parse(square, 40),
      request,
    )
  }) else panic("there are two")

  expect beside_grid.route.path() == alone.route.path()
}

// A square that's turned can touch the road with a corner, and lie on the grid everywhere else.
test "matches that touch a near street, but can only be run far off, don't crowd out a near one" {
  bent = "Bent: 103,112 148,109 149,149 111,145 103,112\nLane: 152,107 148,109"
  town =
    town_file.parse("town 400 200 10\n{bent}\n{grid_from(159, 4)}\nRoad: 152,107 153,99 159,108")
  request = Request { meters: 1600, outing: Outing { door: Cell { x: 152, y: 107 }, transit: 10 } }
  expect planner.plan(town, doodles.parse(square, 100), request).route.links_in(:drawing).size == 4
}

test "a match that's too far away doesn't take a near one's patch" {
  near = "Near: 55,55 75,55 75,75 55,75 55,55\nLane: 53,77 55,75"
  far = "Far: 50,50 70,50 70,70 53,70 50,70 50,50\nRoad: 53,77 53,70"
  found = plan_from(Cell { x: 53, y: 77 }, "{near}\n{far}", 800, transit: 10)
  expect (found.corner, found.score, found.route.meters()) == (Cell { x: 55, y: 55 }, 0, 857)
}

// The doodle's smallest size fits everywhere in the grid by home, where the run would be too short.
test "matches that are too near don't crowd out one that makes up the distance" {
  bent = "Bent: 140,100 131,101 132,109 140,108 140,100"
  town = town_file.parse("town 400 200 10\n{grid_from(320, 2)}\nRoad: 320,100 140,100\n{bent}")
  outing = Outing { door: Cell { x: 320, y: 100 }, transit: 90 }
  request = Request { meters: 4500, rotations: 24, sizes: 2, outing }
  expect planner.plan(town, doodles.parse(square, 40), request).route.meters_in(:out) == 1800
}

test "more transit doesn't trade the heart through home for a distant blob" {
  (town, doodle) = (town_file.parse(town_maker.make(1, 500)), doodles.parse(heart, 100))
  request = Request { meters: 5000, outing: Outing { door: Cell { x: 250, y: 250 }, transit: 90 } }
  largest = planner.plan(town, doodle, Request { ..request, sizes: 1 })
  expect largest.route.meters_in(:drawing) == 5866
  expect flaws(planner.plan(town, doodle, request), request.meters)
    <= flaws(largest, request.meters)
}

type Kink = Int where 1 <= it <= 10
type FineBlock = Int where 2 <= it <= 6
type MoreTransit = Int where 30 <= it <= 90

// A block in the shape of `wedge`, with a stroke of 1920 m. Its south side sticks out by some
// cells.
fn kinked_block(kink: Int) -> Text {
  "Block: 64,48 52,48 50,{48 + kink} 44,{48 + kink} 42,48 0,48 64,0 64,48\nLane: 66,48 64,48"
}

const wedge = "4,3 0,3 4,0 4,3"
const by_block = Cell { x: 66, y: 48 }

// Returns the flaws of the wedge's run.
fn flaws_among(streets: Str, request: Request) -> F64 {
  town = town_file.parse("town 200 110 10\n{streets}")
  flaws(planner.plan(town, doodles.parse(wedge, 25), request), request.meters)
}

// The grid is nearly as far away as the transit allows, so only the small sizes can be run there.
test "a grid that more transit brings in reach never costs the picture by home" (
  kink: Kink,
  block: FineBlock,
  transit: MoreTransit,
) {
  request = Request { meters: 1920, rotations: 4, outing: Outing { door: by_block, transit } }
  edge = 56 + transit * 9 / 10
  far = "Road: 66,48 {edge},48\n{grid(edge, 48 % block, edge + 60, 63, block)}"
  expect flaws_among("{kinked_block(kink)}\n{far}", request)
    <= flaws_among(kinked_block(kink), Request { ..request, sizes: 1 })
}

test "runs in a distant grid don't stop the reach short of a kinked block by home" {
  request = Request { meters: 1920, rotations: 4, outing: Outing { door: by_block, transit: 34 } }
  streets = "{kinked_block(4)}\nRoad: 66,48 86,48\n{grid(86, 0, 146, 63, 3)}"
  expect flaws_among(streets, request) == flaws_among(kinked_block(4), request)
}

// The grid has plenty of large runs, but its blocks don't fit their sides.
test "runs by home don't stop the reach short of a closer, kinked block that's small and distant" {
  court = "Court: 116,42 116,39 116,22 125,22 126,19 127,22 136,22 136,42 116,42"
  town = town_file.parse("town 140 100 10\n{grid(0, 0, 91, 91, 13)}\nRoad: 91,39 116,39\n{court}")
  outing = Outing { door: Cell { x: 39, y: 39 }, transit: 60 }
  request = Request { meters: 2780, rotations: 4, sizes: 2, outing }
  expect planner.plan(town, doodles.parse(square, 40), request).route.meters_in(:out) == 770
}

// The large wedges that touch the road can only be run further off, where the small ones qualify.
test "distant runs don't stop the search again without the streets that are too far" {
  outing = Outing { door: by_block, transit: each(10, 30, 50, 90) }
  request = Request { meters: 1920, rotations: 4, outing }
  streets = "{kinked_block(1)}\nRoad: 66,48 69,46 47,27\n{grid(41, 15, 146, 109, 3)}"
  expect flaws_among(streets, request) <= flaws_among(kinked_block(1), request)
}

// The overpasses make the block look too far away, so only the last resort finds it.
test "distant runs don't stop the last resort from finding a block by home" {
  outing = Outing { door: by_block, transit: each(30, 90) }
  request = Request { meters: 1920, rotations: 4, sizes: 3, outing }
  streets = """
    {kinked_block(1)}
    Road: 66,48 96,48 120,48
    Overpass: 30,48 96,48 64,54 64,10
    Ramp: 96,48 73,49
    {grid(41, 25, 73, 57, 2)}
    {grid(120, 0, 180, 63, 3)}
    """
  expect flaws_among(streets, request) <= flaws_among(kinked_block(1), request)
}

test "of two perfect runs from home, the upright one wins, though it's the smaller" {
  tall = "Tall: 2,2 27,2 27,52 2,52 2,2"
  wide = "Wide: 62,2 80,2 80,11 62,11 62,2\nRoad: 27,2 62,2"
  outing = Outing { door: Cell { x: 27, y: 2 }, transit: 50 }
  request = Request { meters: 1500, rotations: 4, sizes: 2, outing }
  doodle = doodles.parse("0,0 2,0 2,1 0,1 0,0", 7)
  plans = [tall, "{tall}\n{wide}"].map(
    streets => planner.plan(town_file.parse("town 90 60 10\n{streets}"), doodle, request)
  )
  expect plans.all(found => found.gap < 1e-9)
  expect plans.map(found => found.pose.degrees) == [90.0, 0.0]
}

type Door = Int where 100 <= it < 200

// A diamond's staircases make its largest sizes too long, and those have the best scores.
test "a grid of streets has a run from any home, even for a doodle that cuts across it" (
  door: (Door, Door),
) {
  outing = Outing { door: Cell { x: door.0, y: door.1 }, transit: 10 }
  request = Request { meters: 3000, rotations: 1, outing }
  found = planner.plan(all_grid(300, 4), doodles.parse("1,0 2,1 1,2 0,1 1,0", 12), request)
  expect is_about(found.route.meters(), request.meters)
}

test "a doodle that fits in town isn't called too large because it fits nowhere near home" {
  town = town_file.parse("town 400 200 10\nLane: 0,0 30,0 60,0")
  request = Request { meters: 600, outing: Outing { door: Cell { x: 0, y: 0 }, transit: 0 } }
  expect planner.plan(town, doodles.parse("0,0 1,0", 9), request) fails :no_streets_follow_it
}

type Distance = Int where 500 <= it <= 2500
type InTown = Int where 0 <= it < 70

test "of the same matches, the run from home is the plain planner's" (
  seed: u8,
  meters: Distance,
  is_loop: Bool,
  door: (InTown, InTown),
  transit: Transit,
) {
  town = town_file.parse(town_maker.make(seed, 70))
  doodle = doodles.parse(if is_loop { square } else { crook }, 12)
  outing = Outing { door: Cell { x: door.0, y: door.1 }, transit }
  request = Request { meters, rotations: 3, sizes: 3, outing }
  home = find_home(town, outing.door, meters)
  streets = home.streets_in_range()
  sizes = sizes_for(meters, request.sizes, town.meters_per_cell, transit)
  matches = best_of_all(streets, doodle, poses_of(sizes, request.rotations), 60)
  if matches.is_empty() { return }

  job = Job { home, door: outing.door, doodle, request, budget: Budget { meters, transit } }
  best = job.trace(Tracer { town: streets, network: Network.of(streets), doodle }, matches).best
  (outline, lengths) = plain_outings.best_run(town, streets, doodle, request, matches) else {
    expect best is none
    return
  }

  found = best else panic("only the plain planner found a run")
  expect found.outline == outline
  for i, part in routes.Part.all {
    expect (F64(found.route.meters_in(part)) - lengths[i]).abs() < 1.001
  }
}
