// Plans a run that may start anywhere in town, so that all of it is the drawing.
import parallel
import ./copies { Copies, merge_copies }
import ./doodle { Doodle }
import ./drawings { Tracer, in_batches, reaches }
import ./matching { best_of_all, best_of_each_size, matches_to_trace }
import ./network { Network }
import ./plans { Meters, NoRoute, Plan, Request, can_run, is_about, keep_better }
import ./poses { Placement, poses_of, sizes_for }
import ./sweeping { Sweeper }
import ./town { Town }

const enough_routes = 100

// The run may take any of the town's streets, so the avoided ones have to be gone by now.
pub fn plan(town: Town, doodle: Doodle, request: Request) -> Plan {
  claim if succeeds {
    4 * request.meters <= 5 * result.route.meters() <= 6 * request.meters
  }

  claim if succeeds { can_run(result.route, town, doodle) }

  sizes = sizes_for(request.meters, request.sizes, town.meters_per_cell)

  // Much of building the network takes one core, so it's done during the search.
  (matches, network) = parallel.both_complete(
    () => best_of_all(town, doodle, poses_of(sizes, request.rotations), matches_to_trace),
    () => Network.of(town),
  )

  if matches.is_empty() { fail NoRoute.doodle_too_large }

  tracer = Tracer { town, network, doodle }
  var found = trace(tracer, matches, request.meters)
  if found.best is none or found.may_be_stuck_on_one_size() {
    shares = best_of_each_size(town, doodle, request, sizes)
    found.add(trace(tracer, shares, request.meters), doodle, request.meters)
  }

  if found.best is none and found.has_wrong_length { fail NoRoute.wrong_length }
  take found.best else fail NoRoute.no_streets_follow_it
}

// Traces all of the matches at each reach in turn, until there are enough routes.
fn trace(tracer: Tracer, matches: [Placement], meters: Meters) -> Findings {
  require matches.size > 0
  claim if result.best is some(kept) { is_about(kept.route.meters(), meters) }
  claim if result.best is some(kept) { can_run(kept.route, tracer.town, tracer.doodle) }

  var found = Findings {}, merged = matches.map(first => Copies { first })
  for reach in reaches {
    merged = merge_copies(tracer, merged, reach)
    by_batch = parallel.map(in_batches(merged), batch => trace_batch(tracer, batch, reach, meters))
    for more in take by_batch { found.add(more, tracer.doodle, meters) }
    if found.routes >= enough_routes { break }
  }

  found
}

fn trace_batch(tracer: Tracer, batch: [Copies], reach: F64, meters: Meters) -> Findings {
  claim if result.best is some(kept) { is_about(kept.route.meters(), meters) }
  claim if result.best is some(kept) { can_run(kept.route, tracer.town, tracer.doodle) }

  var found = Findings {}, sweeper = Sweeper()
  for copies in batch {
    drawing = tracer.draw(copies.first, reach, edit sweeper) else continue
    if copies.count > 1 { found.has_copies = true }
    if not is_about(drawing.route.meters(), meters) {
      found.has_wrong_length = true
      continue
    }

    // Each copy would have given this route too, so a grid's reach isn't widened for want of them.
    found.routes += copies.count
    candidate = Plan.of(copies.first, take drawing.outline, take drawing.route)
    keep_better(edit found.best, candidate, tracer.doodle, meters)
  }

  found
}

// What tracing some matches has turned up.
data Findings {
  best: Plan? = none,
  routes: Size = 0,                // how many drawings were about the right length
  has_wrong_length: Bool = false,  // whether any wasn't
  has_copies: Bool = false,        // whether any stood for more than one match
}

fn Findings.add(edit self, take later: Findings, doodle: Doodle, meters: Meters) {
  claim identical(@best, old @best) or identical(@best, old later.best)

  @routes += later.routes
  @has_wrong_length = @has_wrong_length or later.has_wrong_length
  @has_copies = @has_copies or later.has_copies
  keep_better(edit @best, take later.best, doodle, meters)
}

// Copies take the places of the other sizes' matches, and may be the wrong length themselves. A
// wider reach may bring them to the right one, but only by cutting the doodle's corners.
fn Findings.may_be_stuck_on_one_size(self) -> Bool { @has_copies and @has_wrong_length }
