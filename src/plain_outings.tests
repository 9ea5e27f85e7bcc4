// The plain way to choose a run from home, which outings.stet has to agree with.
import ./doodle { Doodle }
import ./drawings { reaches }
import ./geometry { Point, point }
import ./home as homes
import ./likeness
import ./plain_ways
import ./plans { Request }
import ./poses { Placement }
import ./route { path_along }
import ./town { Town }
import ./tracing

const enough_rivals = 5

data PlainRun { flaws: F64, outline: List<Point>, parts: List<F64>, stroke: F64, ways: F64 }

// Traces each match with Dijkstra's algorithm, and tries the rules on each route in turn.
// Returns the outline and the length of each part of the best run.
pub fn best_run(
  town: Town,
  streets: Town,
  doodle: Doodle,
  request: Request,
  matches: [Placement],
) -> (List<Point>, List<F64>)? {
  outing = request.outing else panic("it's from home")
  home = homes.nearest_junction(town, outing.door) else panic("the town has streets")
  distances = plain_ways.distances(town, home).map(way => F64(way else Int.max_value()) / 1e9)
  wanted = F64(request.meters)
  var runs = List<PlainRun>(), waiting = copy matches, traced = List<Placement>()
  for reach in reaches {
    for place in waiting {
      stroke = place.pose.size.stroke_cells
      outline = place.pose.points(doodle).map(spot => spot + point(F64(place.x), F64(place.y)))
      drawing =
        tracing.trace_outline(streets, outline, doodle.is_loop, reach * stroke) else continue
      traced.push(place)
      stops = drawing.links.map(link => distances[link.start])
      nearest = stops.min() else panic("it has links")
      finish = distances[drawing.links[drawing.links.size - 1].end]
      (out, back) = if doodle.is_loop { (nearest, nearest) } else { (stops[0], finish) }
      drawn = 10.0 * geometry.length(drawing.path())
      (total, printed) = ((out + drawn + back).round(), (out + drawn).round() - out.round())
      if 100.0 * max(out + back, total - printed) > F64(outing.transit) * wanted + 1e-4 { continue }
      if 5.0 * (total - wanted).abs() > wanted { continue }

      path = if doodle.is_loop {
        at = stops.find_where(way => way == nearest) else panic("one is nearest")
        path_along(drawing.links[at..] + drawing.links[..at])
      } else {
        drawing.path()
      }

      closeness = likeness.typical_gap(path, outline) / stroke * max(1.0, printed / (10.0 * stroke))
      flaws = closeness * (1.0 + 2.0 * (total / wanted - 1.0).abs())
      runs.push(PlainRun {
        flaws,
        outline,
        parts: [out, drawn, back],
        stroke,
        ways: total - printed,
      })
    }

    // A size is done when enough runs are its own, or near enough for it. Even then, if none is its
    // own, it goes on with the matches that haven't given a drawing.
    waiting = waiting.filter(place => {
      stroke = place.pose.size.stroke_cells
      own = runs.count(run => run.stroke == stroke)
      near = runs.count(
        run => run.stroke != stroke and run.ways <= wanted * 120.0 / 100.0 - 10.0 * stroke
      )
      own + near < enough_rivals or (own == 0 and not traced.has(place))
    })
  }

  least = try runs.map(run => run.flaws).min()
  doubt = if doodle.is_loop { 1e-12 } else { 0.0 }
  best = try runs.first_where(run => run.flaws <= least + doubt)
  (best.outline, best.parts)
}
