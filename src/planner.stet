// The whole search: pose the doodle every way, score every placement, trace the most promising
// along the streets, and keep the route that looks most like the doodle.
part outings, repeats

import parallel
import ./budget { Budget, is_within_transit, meters_of_ways }
import ./doodle { Doodle, Pose }
import ./field { Field }
import ./home as homes
import ./home { Home, is_nearest, is_round_trip, is_shortest_way_off }
import ./likeness
import ./matching {
  Placement, all_poses, best_of_all, best_of_each_size, matches_to_trace, poses_by_size,
}
import ./network { Network }
import ./plans {
  Meters, NoRoute, Outing, Plan, Request, can_run, is_about, is_better, tolerance_percent,
}
import ./route { Route, path_along }
import ./scoring
import ./sweeping { Sweeper, Unsure }
import ./town { Cell, Town, meter }
import ./vicinity { Vicinity }

const batches = 48  // The matches in a batch share their scratch space.

// How far a route may stray, as a part of the stroke's length. A narrow reach is quicker and gives
// the closer pictures, so it's only widened until there are enough routes to choose among.
const reaches = [1.0 / 240.0, 1.0 / 120.0, 1.0 / 60.0, 1.0 / 30.0, 1.0 / 15.0]
const enough_routes = 100

pub fn plan(town: Town, doodle: Doodle, request: Request) -> Plan {
  claim if succeeds {
    4 * request.meters <= 5 * result.route.meters() <= 6 * request.meters
  }

  claim if succeeds { can_run(result.route, town, doodle) }
  claim if succeeds and request.outing is some(outing) {
    is_run_off(request.avoided, outing.door, result.route, town)
      and is_within_transit(result.route, request.meters, outing.transit)
  }

  // No part of the run is along a piece that's listed under a name that's to be avoided.
  claim if succeeds {
    every link in result.route.links {
      every name in request.avoided { not town.lists(name, link.from, link.to) }
    }
  }

  fewer = if request.avoided.is_empty() { none } else { town.without(request.avoided) }
  streets = fewer else town
  found = plan_among(streets, doodle, request) catch reason {
    if reason is :home_cut_off or fewer is none { fail reason }
    fail if is_shut_in(town, streets, request) { NoRoute.home_shut_in } else { reason }
  }

  if request.outing is some(outing) {
    proof run_keeps_off(request.avoided, outing.door, found.route, town, streets)
  }

  // A search that leaves out some streets scores its matches without them.
  if request.avoided.is_empty() and request.outing is none { return found }
  Plan { ..found, score: score_in(town, doodle, found) }
}

// Returns a plan's chamfer score among all of a town's streets.
fn score_in(town: Town, doodle: Doodle, plan: Plan) -> Int {
  shape = scoring.cells_of(doodle.posed(plan.pose)) else panic("it was placed in town")
  field = Field.of(town)
  shape.sum(cell => Int(field.at(plan.corner.x + cell.x, plan.corner.y + cell.y)))
}

// Plans a run that may take any of a town's streets, so the avoided ones have to be gone by now.
fn plan_among(town: Town, doodle: Doodle, request: Request) -> Plan {
  claim if succeeds {
    4 * request.meters <= 5 * result.route.meters() <= 6 * request.meters
  }

  claim if succeeds { can_run(result.route, town, doodle) }
  claim if succeeds and request.outing is some(outing) {
    is_run_from(outing.door, result.route, town)
      and is_within_transit(result.route, request.meters, outing.transit)
  }

  if request.outing is some(outing) { return plan_from_home(town, doodle, request, outing) }

  // Much of building the network takes one core, so it's done during the search.
  (matches, network) = parallel.both_complete(
    () => best_of_all(town, doodle, all_poses(request, town), matches_to_trace),
    () => Network.of(town),
  )

  if matches.is_empty() { fail NoRoute.doodle_too_large }

  // Where blocks repeat, so does the best placement, and its size may crowd out all that would do.
  job = Job { town, network, doodle, request, home: none }
  var traced = job.trace(matches)
  if traced.best is none or traced.is_crowded() {
    shares = best_of_each_size(town, doodle, request, poses_by_size(request, town))
    traced.add(job.trace(shares), town, doodle, request)
  }

  take traced.best else fail traced.reason
}

fn Job.trace(self, matches: [Placement]) -> Traced {
  require matches.size > 0
  claim if result.best is some(kept) { is_about(kept.route.meters(), @request.meters) }
  claim if result.best is some(kept) { @allows(kept.route) }

  var all = Traced {}, waiting = copy matches
  for reach in reaches {
    // From home, each copy has ways of its own.
    if @home is none { waiting = @without_repeats(waiting, reach) }

    traced = parallel.map(
      waiting.chunks(waiting.size.ceil_div(batches)).list(),
      batch => @follow_all(batch, reach),
    )

    for batch in take traced { all.add(batch, @town, @doodle, @request) }
    waiting.retain(place => @needs_wider_reach(place, all))
    if waiting.is_empty() { break }
  }

  all
}

fn Job.needs_wider_reach(self, place: Placement, traced: Traced) -> Bool {
  if @home is none { return traced.usable.size < enough_routes }
  if traced.rivals_of(place.pose, @town, @request) < enough_routes_from_home { return true }

  // A size that has no run yet may still have the closest, with a kink that's been out of reach.
  not traced.usable.any(run => run.stroke == place.pose.length) and not traced.drawn.has(place)
}

// What tracing a match needs.
type Job { town: read Town, network: Network?, doodle: read Doodle, request: Request, home: Home? }
  claim if @home is some(home) { @town.is_part_of(home.town) }

spec fn Job.allows(self, route: Route) -> Bool {
  if @home is some(home) {
    is_outing(route, home, @request)
  } else {
    can_run(route, @town, @doodle)
  }
}

// A route that qualifies.
data Usable {
  stroke: F64,  // its pose's length
  ways: Int,    // out and back, in meters
}

// A drawing that's too far from home, and its pose's length.
data TooFar { stroke: F64, drawing: Route }

// The routes that qualify, the best of those, and why the others don't.
data Traced {
  drawn: List<Placement> = [],  // the matches that gave a drawing, whether or not it qualifies
  usable: List<Usable> = [],
  best: Plan? = none,
  reason: NoRoute = :no_streets_follow_it,
  too_far: List<TooFar> = [],
}

fn Traced.add(edit self, take later: Traced, town: Town, doodle: Doodle, request: Request) {
  claim identical(@best, old @best) or identical(@best, old later.best)

  Traced { drawn, usable, best, reason, too_far } = take later
  @drawn.append(drawn)
  @usable.append(usable)
  @reason = @reason.or_later(reason)
  @too_far.append(too_far)
  found = take best else return
  if is_better(found, @best, town, doodle, request) { @best = found }
}

fn Job.follow_all(self, matches: [Placement], reach: F64) -> Traced {
  claim if result.best is some(kept) { is_about(kept.route.meters(), @request.meters) }
  claim if result.best is some(kept) { @allows(kept.route) }

  var traced = Traced {}, sweeper = Sweeper()
  for place in matches {
    (pose, outline) = (place.pose, place.outline(@doodle))
    drawing = sweeper.trace_outline(@town, @network, outline, @doodle.is_loop, reach * pose.length)
      else continue

    if @doodle.is_loop and not drawing.is_loop() { panic("a loop is traced back to its start") }
    traced.drawn.push(place)
    route = @whole_run(drawing) catch reason {
      traced.reason = traced.reason.or_later(reason)
      if @is_too_far(drawing, pose, reason) {
        traced.too_far.push(TooFar { stroke: pose.length, drawing })
      }

      continue
    }

    traced.usable.grow_by(place.copies, Usable { stroke: pose.length, ways: meters_of_ways(route) })
    gap = likeness.typical_gap(path_along(route.links_in(:drawing)), outline)
    found = Plan {
      route,
      outline,
      pose,
      corner: Cell { x: place.x, y: place.y },
      score: place.score,
      gap,
      door: @request.outing?.door,
    }

    if is_better(found, traced.best, @town, @doodle, @request) { traced.best = found }
  }

  traced
}

// Adds any ways out and back to a drawing, and fails unless the run qualifies.
fn Job.whole_run(self, drawing: Route) -> Route {
  proved require can_run(drawing, @town, @doodle)
  claim if succeeds {
    is_about(result.meters(), @request.meters) and @allows(result)
  }

  route = if @home is some(home) {
    home.round_trip(drawing, @doodle.is_loop) else fail NoRoute.too_far
  } else {
    copy drawing
  }

  if @home is not none and not budget_of(@request).allows(route) { fail NoRoute.too_far }
  if not is_about(route.meters(), @request.meters) { fail NoRoute.wrong_length }
  route
}
