// Plans a run from home. The search keeps to the placements that could give one.
part of planner

// Near home fewer routes qualify, so the usual number would take far longer for the same picture.
const enough_routes_from_home = 5

// How many times the streets that lead too far may be set aside.
const most_retries = 4

// Says that a route starts and finishes at the junction nearest to a cell, and takes a shortest way
// from there to its drawing and back.
spec fn is_run_from(door: Cell, route: Route, town: Town) -> Bool {
  junction = route.links[0].start
  is_nearest(town, junction, door) and route.is_loop() and is_round_trip(route, town, junction)
}

// Says the same of a run that has to keep off some streets. They make no difference to its home.
spec fn is_run_off(avoided: Set<Text>, door: Cell, route: Route, town: Town) -> Bool {
  junction = route.links[0].start
  (first, last) = (route.links[route.first_drawn], route.links[route.end_drawn - 1])
  is_nearest(town, junction, door)
    and route.is_loop()
    and route.is_from_home
    and is_shortest_way_off(town, avoided, route.links_in(:out), junction, first.start)
    and is_shortest_way_off(town, avoided, route.links_in(:back), last.end, junction)
}

proof fn run_keeps_off(avoided: Set<Text>, door: Cell, route: Route, town: Town, left: Town) {
  require left.is_left_of(town, avoided), is_run_from(door, route, left)
  claim is_run_off(avoided, door, route, town)

  junction = route.links[0].start
  (first, last) = (route.links[route.first_drawn], route.links[route.end_drawn - 1])
  homes.shortest_way_keeps_off(town, avoided, left, route.links_in(:out), junction, first.start)
  homes.shortest_way_keeps_off(town, avoided, left, route.links_in(:back), last.end, junction)
}

fn budget_of(request: Request) -> Budget {
  Budget { meters: request.meters, transit: request.outing?.transit else 0 }
}

spec fn is_outing(route: Route, home: Home, request: Request) -> Bool {
  route.is_in(home.town)
    and route.is_loop()
    and route.links[0].start == home.junction
    and is_round_trip(route, home.town, home.junction)
    and is_within_transit(route, request.meters, budget_of(request).transit)
}

fn plan_from_home(town: Town, doodle: Doodle, request: Request, outing: Outing) -> Plan {
  claim if succeeds { is_about(result.route.meters(), request.meters) }
  claim if succeeds {
    result.route.is_in(town) and is_run_from(outing.door, result.route, town)
  }

  claim if succeeds {
    is_within_transit(result.route, request.meters, budget_of(request).transit)
  }

  // Streets that no run from home could take would only lure the search and the tracer away.
  home = find_home(town, outing.door, request.meters)
  streets = home.streets_in_range()
  var sizes = poses_by_size(request, town, outing.transit)
  var traced = trace_nearby(streets, home, doodle, request, sizes)

  // So may good streets just past the limit, where a match can touch a near one and not use it.
  var known: Size = 0
  for _ in 0..most_retries {
    invariant if traced.best is some(kept) { is_about(kept.route.meters(), request.meters) }
    invariant if traced.best is some(kept) { is_outing(kept.route, home, request) }

    sizes.retain(poses => traced.may_be_crowded(poses[0], town, request))
    if sizes.is_empty() or traced.too_far.size == known { break }
    known = traced.too_far.size
    others = home.streets_without(traced.too_far.map(far => far.drawing))
    traced.add(trace_nearby(others, home, doodle, request, sizes), town, doodle, request)
  }

  // The leashes only guess at the ways, so the last resort does without them.
  sizes.retain(poses => traced.rivals_of(poses[0], town, request) == 0)
  if not sizes.is_empty() {
    matches = best_of_each_size(streets, doodle, request, sizes)
    if not matches.is_empty() {
      job = Job {
        tracer: Tracer { town: streets, network: Network.of(streets), doodle },
        request,
        home,
      }

      traced.add(job.trace(matches), town, doodle, request)
    } else if traced.best is none {
      fail NoRoute.doodle_too_large
    }
  }

  take traced.best else fail traced.reason
}

// Counts the runs that are a reason to look no further for a pose. One that travels further than
// the pose could is no such reason, or raising `--transit` would cut the pose's search short.
fn Traced.rivals_of(self, pose: Pose, town: Town, request: Request) -> Size {
  room = budget_of(request).room_for_ways(pose.length * F64(town.meters_per_cell))
  @usable.count(run => run.stroke == pose.length or F64(run.ways) <= room)
}

// Returns whether a pose's size has few rivals, or fewer than it has drawings that are too far.
fn Traced.may_be_crowded(self, pose: Pose, town: Town, request: Request) -> Bool {
  too_far = @too_far.count(far => far.stroke == pose.length)
  @rivals_of(pose, town, request) < max(enough_routes_from_home, too_far)
}

// Returns whether a drawing that was refused is too far from home. Raising `--transit` only changes
// the reason, if the pose has no room for its ways.
fn Job.is_too_far(self, drawing: Route, pose: Pose, reason: NoRoute) -> Bool {
  proved require can_run(drawing, @tracer.town, @tracer.doodle)

  if reason is :too_far { return true }
  run = @home.round_trip(drawing, @tracer.doodle.is_loop) else panic("its ways were in range")
  F64(meters_of_ways(run))
    > budget_of(@request).room_for_ways(pose.length * F64(@tracer.town.meters_per_cell))
}

// Traces each size's best matches, of those whose ways look right.
fn trace_nearby(
  streets: Town,
  home: Home,
  doodle: Doodle,
  request: Request,
  sizes: [List<Pose>],
) -> Traced {
  proved require streets.is_part_of(home.town)
  claim if result.best is some(kept) { is_about(kept.route.meters(), request.meters) }
  claim if result.best is some(kept) { is_outing(kept.route, home, request) }

  (nearby, (field, network)) = parallel.both_complete(
    () => Vicinity.of(streets, home, budget_of(request), doodle.is_loop),
    () => (Field.of(streets), Network.of(streets)),
  )

  matches = nearby.best_matches(field, doodle, request, sizes)
  if matches.is_empty() { return Traced {} }
  Job { tracer: Tracer { town: streets, network, doodle }, request, home }.trace(matches)
}

// No part of a run is further from home than half of its length.
fn find_home(town: Town, door: Cell, meters: Meters) -> Home {
  claim if succeeds {
    identical(result.town, town) and is_nearest(town, result.junction, door)
  }

  junction = homes.nearest_junction(town, door) else fail NoRoute.no_home
  if town.exits_of(junction).is_empty() { fail NoRoute.home_cut_off }
  longest = meters + meters * tolerance_percent / 100
  Home.at(town, junction, (longest + 1) * meter / 2)
}

// Returns whether it's the avoided streets that leave home less street than half of the distance.
fn is_shut_in(town: Town, left: Town, request: Request) -> Bool {
  outing = request.outing else return false
  junction = homes.nearest_junction(town, outing.door) else return false
  half = request.meters * meter / 2
  homes.has_less_street(left, junction, half) and not homes.has_less_street(town, junction, half)
}
