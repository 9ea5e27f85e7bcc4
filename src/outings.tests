import ./doodle as doodles
import ./geometry { Point, point }
import ./likeness
import ./matching { best_of_all }
import ./plain_ways
import ./plans { Transit }
import ./poses { poses_of }
import ./route as routes
import ./route { path_along }
import ./sample_doodles { square }
import ./town as towns
import ./town_maker
import ./tracing

type Distance = Int where 500 <= it <= 2500

data PlainRun { flaws: F64, outline: List<Point>, parts: List<F64>, stroke: F64, ways: F64 }

// Traces each match with Dijkstra's algorithm, and tries the rules on each route in turn.
// Returns the outline and the length of each part of the best run.
fn plain_outing(
  town: Town,
  streets: Town,
  doodle: Doodle,
  request: Request,
  matches: [Placement],
) -> (List<Point>, List<F64>)? {
  outing = request.outing else panic("it's from home")
  home = homes.nearest_junction(town, outing.door) else panic("the town has streets")
  distances = plain_ways.distances(town, home).map(way => F64(way else Int.max_value()) / 1e9)
  wanted = F64(request.meters)
  var runs = List<PlainRun>(), waiting = copy matches, traced = List<Placement>()
  for reach in reaches {
    for place in waiting {
      stroke = place.pose.size.stroke_cells
      outline = place.pose.points(doodle).map(spot => spot + point(F64(place.x), F64(place.y)))
      drawing =
        tracing.trace_outline(streets, outline, doodle.is_loop, reach * stroke) else continue
      traced.push(place)
      stops = drawing.links.map(link => distances[link.start])
      nearest = stops.min() else panic("it has links")
      finish = distances[drawing.links[drawing.links.size - 1].end]
      (out, back) = if doodle.is_loop { (nearest, nearest) } else { (stops[0], finish) }
      drawn = 10.0 * geometry.length(drawing.path())
      (total, printed) = ((out + drawn + back).round(), (out + drawn).round() - out.round())
      if 100.0 * max(out + back, total - printed) > F64(outing.transit) * wanted + 1e-4 { continue }
      if 5.0 * (total - wanted).abs() > wanted { continue }

      path = if doodle.is_loop {
        at = stops.find_where(way => way == nearest) else panic("one is nearest")
        path_along(drawing.links[at..] + drawing.links[..at])
      } else {
        drawing.path()
      }

      closeness = likeness.typical_gap(path, outline) / stroke * max(1.0, printed / (10.0 * stroke))
      flaws = closeness * (1.0 + 2.0 * (total / wanted - 1.0).abs())
      runs.push(PlainRun {
        flaws,
        outline,
        parts: [out, drawn, back],
        stroke,
        ways: total - printed,
      })
    }

    // A size is done when enough runs are its own, or near enough for it. Even then, if none is its
    // own, it goes on with the matches that haven't given a drawing.
    waiting = waiting.filter(place => {
      stroke = place.pose.size.stroke_cells
      own = runs.count(run => run.stroke == stroke)
      near = runs.count(
        run => run.stroke != stroke and run.ways <= wanted * 120.0 / 100.0 - 10.0 * stroke
      )
      own + near < 5 or (own == 0 and not traced.has(place))
    })
  }

  least = try runs.map(run => run.flaws).min()
  doubt = if doodle.is_loop { 1e-12 } else { 0.0 }
  best = try runs.first_where(run => run.flaws <= least + doubt)
  (best.outline, best.parts)
}

type InTown = Int where 0 <= it < 70

test "of the same matches, the run from home is the plain planner's" (
  seed: u8,
  meters: Distance,
  is_loop: Bool,
  door: (InTown, InTown),
  transit: Transit,
) {
  town = towns.parse(town_maker.make(seed, 70))
  doodle = doodles.parse(if is_loop { square } else { "0,0 0,2 1,2 2,0" }, 12)
  outing = Outing { door: Cell { x: door.0, y: door.1 }, transit }
  request = Request { meters, rotations: 3, sizes: 3, outing }
  home = find_home(town, outing.door, meters)
  streets = home.streets_in_range()
  sizes = sizes_for(meters, request.sizes, town.meters_per_cell, transit)
  matches = best_of_all(streets, doodle, poses_of(sizes, request.rotations), 60)
  if matches.is_empty() { return }

  job = Job { home, door: outing.door, doodle, request, budget: Budget { meters, transit } }
  best = job.trace(Tracer { town: streets, network: Network.of(streets), doodle }, matches).best
  (outline, lengths) = plain_outing(town, streets, doodle, request, matches) else {
    expect best is none
    return
  }

  found = best else panic("only the plain planner found a run")
  expect found.outline == outline
  for i, part in routes.Part.all {
    expect (F64(found.route.meters_in(part)) - lengths[i]).abs() < 1.001
  }
}
