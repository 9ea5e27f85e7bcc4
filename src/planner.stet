// The whole search: pose the doodle every way, score every placement, trace the most promising
// along the streets, and keep the route that looks most like the doodle.
part outings

import parallel
import ./anywhere
import ./budget { Budget, is_within_transit, meters_of_ways }
import ./doodle { Doodle, Pose }
import ./drawings { Drawing, Tracer, in_batches, reaches }
import ./field { Field }
import ./home as homes
import ./home { Home, is_nearest, is_round_trip, is_shortest_way_off }
import ./matching { Placement, best_of_each_size, poses_by_size }
import ./network { Network }
import ./plans {
  Meters, NoRoute, Outing, Plan, Request, can_run, is_about, keep_better, tolerance_percent,
}
import ./route { Route }
import ./scoring
import ./sweeping { Sweeper }
import ./town { Cell, Town, meter }
import ./vicinity { Vicinity }

pub fn plan(town: Town, doodle: Doodle, request: Request) -> Plan {
  claim if succeeds {
    4 * request.meters <= 5 * result.route.meters() <= 6 * request.meters
  }

  claim if succeeds { can_run(result.route, town, doodle) }
  claim if succeeds and request.outing is some(outing) {
    is_run_off(request.avoided, outing.door, result.route, town)
      and is_within_transit(result.route, request.meters, outing.transit)
  }

  // No part of the run is along a piece that's listed under a name that's to be avoided.
  claim if succeeds {
    every link in result.route.links {
      every name in request.avoided { not town.lists(name, link.from, link.to) }
    }
  }

  fewer = if request.avoided.is_empty() { none } else { town.without(request.avoided) }
  streets = fewer else town
  found = plan_among(streets, doodle, request) catch reason {
    if reason is :home_cut_off or fewer is none { fail reason }
    fail if is_shut_in(town, streets, request) { NoRoute.home_shut_in } else { reason }
  }

  if request.outing is some(outing) {
    proof run_keeps_off(request.avoided, outing.door, found.route, town, streets)
  }

  // A search that leaves out some streets scores its matches without them.
  if request.avoided.is_empty() and request.outing is none { return found }
  Plan { ..found, score: score_in(town, doodle, found) }
}

// Returns a plan's chamfer score among all of a town's streets.
fn score_in(town: Town, doodle: Doodle, plan: Plan) -> Int {
  shape = scoring.cells_of(doodle.posed(plan.pose)) else panic("it was placed in town")
  field = Field.of(town)
  shape.sum(cell => Int(field.at(plan.corner.x + cell.x, plan.corner.y + cell.y)))
}

// Plans a run that may take any of a town's streets, so the avoided ones have to be gone by now.
fn plan_among(town: Town, doodle: Doodle, request: Request) -> Plan {
  claim if succeeds {
    4 * request.meters <= 5 * result.route.meters() <= 6 * request.meters
  }

  claim if succeeds { can_run(result.route, town, doodle) }
  claim if succeeds and request.outing is some(outing) {
    is_run_from(outing.door, result.route, town)
      and is_within_transit(result.route, request.meters, outing.transit)
  }

  outing = request.outing else return anywhere.plan(town, doodle, request)
  plan_from_home(town, doodle, request, outing)
}

fn Job.trace(self, matches: [Placement]) -> Traced {
  require matches.size > 0
  claim if result.best is some(kept) { is_about(kept.route.meters(), @request.meters) }
  claim if result.best is some(kept) { is_outing(kept.route, @home, @request) }

  var all = Traced {}, waiting = copy matches
  for reach in reaches {
    traced = parallel.map(in_batches(waiting), batch => @follow_all(batch, reach))
    for batch in take traced { all.add(batch, @tracer.town, @tracer.doodle, @request) }
    waiting.retain(place => @needs_wider_reach(place, all))
    if waiting.is_empty() { break }
  }

  all
}

fn Job.needs_wider_reach(self, place: Placement, traced: Traced) -> Bool {
  if traced.rivals_of(place.pose, @tracer.town, @request) < enough_routes_from_home { return true }

  // A size that has no run yet may still have the closest, with a kink that's been out of reach.
  not traced.usable.any(run => run.stroke == place.pose.length) and not traced.drawn.has(place)
}

// What tracing a match needs.
type Job { tracer: Tracer, request: Request, home: Home }
  claim @tracer.town.is_part_of(@home.town)

// A route that qualifies.
data Usable {
  stroke: F64,  // its pose's length
  ways: Int,    // out and back, in meters
}

// A drawing that's too far from home, and its pose's length.
data TooFar { stroke: F64, drawing: Route }

// The routes that qualify, the best of those, and why the others don't.
data Traced {
  drawn: List<Placement> = [],  // the matches that gave a drawing, whether or not it qualifies
  usable: List<Usable> = [],
  best: Plan? = none,
  reason: NoRoute = :no_streets_follow_it,
  too_far: List<TooFar> = [],
}

fn Traced.add(edit self, take later: Traced, town: Town, doodle: Doodle, request: Request) {
  claim identical(@best, old @best) or identical(@best, old later.best)

  Traced { drawn, usable, best, reason, too_far } = take later
  @drawn.append(drawn)
  @usable.append(usable)
  @reason = @reason.or_later(reason)
  @too_far.append(too_far)
  keep_better(edit @best, best, town, doodle, request.meters)
}

fn Job.follow_all(self, matches: [Placement], reach: F64) -> Traced {
  claim if result.best is some(kept) { is_about(kept.route.meters(), @request.meters) }
  claim if result.best is some(kept) { is_outing(kept.route, @home, @request) }

  var traced = Traced {}, sweeper = Sweeper()
  for place in matches {
    pose = place.pose
    Drawing { route: drawing, outline } = @tracer.draw(place, reach, edit sweeper) else continue
    traced.drawn.push(place)
    route = @whole_run(drawing) catch reason {
      traced.reason = traced.reason.or_later(reason)
      if @is_too_far(drawing, pose, reason) {
        traced.too_far.push(TooFar { stroke: pose.length, drawing })
      }

      continue
    }

    traced.usable.push(Usable { stroke: pose.length, ways: meters_of_ways(route) })
    found = Plan.of(place, outline, route, @request.outing?.door)
    keep_better(edit traced.best, found, @tracer.town, @tracer.doodle, @request.meters)
  }

  traced
}

// Adds any ways out and back to a drawing, and fails unless the run qualifies.
fn Job.whole_run(self, drawing: Route) -> Route {
  proved require can_run(drawing, @tracer.town, @tracer.doodle)
  claim if succeeds {
    is_about(result.meters(), @request.meters) and is_outing(result, @home, @request)
  }

  route = @home.round_trip(drawing, @tracer.doodle.is_loop) else fail NoRoute.too_far
  if not budget_of(@request).allows(route) { fail NoRoute.too_far }
  if not is_about(route.meters(), @request.meters) { fail NoRoute.wrong_length }
  route
}
