// Plans a run from home: a way out, a drawing and a way back.
//
// Which drawings are near enough depends on their size, so each size is searched for until it has
// enough rivals. Those are the runs that have been found of that size, and any others whose ways
// are short enough to leave room for it.
import parallel
import ./budget { Budget, is_within_transit, meters_of_ways }
import ./cells { Cell }
import ./doodle { Doodle }
import ./drawings { Drawing, Tracer, in_batches, reaches }
import ./field { Field }
import ./home as homes
import ./home { Home, is_nearest, is_round_trip }
import ./lengths { meter }
import ./matching { best_of_each_size }
import ./network { Network }
import ./plans { Meters, NoRoute, Outing, Plan, Request, is_about, keep_better, tolerance_percent }
import ./poses { DoodleSize, Placement, sizes_for }
import ./route { Route }
import ./sweeping { Sweeper }
import ./town { Town }
import ./vicinity { Vicinity }

// Near home, few drawings qualify, so waiting for more would take longer for much the same picture.
const enough_rivals = 5

// How many times the streets that lead too far may be set aside.
const most_retries = 4

// Says that a route starts and finishes at the junction nearest to a cell, and takes a shortest way
// from there to its drawing and back.
pub spec fn is_run_from(door: Cell, route: Route, town: Town) -> Bool {
  junction = route.links[0].start
  is_nearest(town, junction, door) and route.is_loop() and is_round_trip(route, town, junction)
}

// The run may take any of the town's streets, so the avoided ones have to be gone by now.
pub fn plan(town: Town, doodle: Doodle, request: Request, outing: Outing) -> Plan {
  claim if succeeds {
    4 * request.meters <= 5 * result.route.meters() <= 6 * request.meters
  }

  claim if succeeds {
    result.route.is_in(town) and is_run_from(outing.door, result.route, town)
  }

  claim if succeeds {
    is_within_transit(result.route, request.meters, outing.transit)
  }

  home = find_home(town, outing.door, request.meters)
  budget = Budget { meters: request.meters, transit: outing.transit }
  job = Job { home, door: outing.door, doodle, request, budget }

  // Streets that no run from home could take would only lure the search and the tracer away.
  streets = job.home.streets_in_range()
  var sizes = sizes_for(request.meters, request.sizes, town.meters_per_cell, outing.transit)
  var found = job.trace_nearby(streets, sizes)

  // So may good streets just past the limit, where a match can touch a near one and not use it.
  var set_aside: Size = 0
  for _ in 0..most_retries {
    invariant if found.best is some(kept) { job.allows(kept.route) }

    sizes.retain(size => found.is_worth_retrying(size, budget))
    if sizes.is_empty() or found.too_far.size == set_aside { break }
    set_aside = found.too_far.size
    others = job.home.streets_without(found.too_far.map(far => far.drawing))
    found.add(job.trace_nearby(others, sizes), job)
  }

  // The leashes only guess at the ways, so the last resort does without them.
  sizes.retain(size => found.rivals_of(size, budget) == 0)
  if not sizes.is_empty() {
    matches = best_of_each_size(streets, doodle, request, sizes)
    if not matches.is_empty() {
      tracer = Tracer { town: streets, network: Network.of(streets), doodle }
      found.add(job.trace(tracer, matches), job)
    } else if found.best is none {
      fail NoRoute.doodle_too_large
    }
  }

  reason = found.why_no_run()
  take found.best else fail reason
}

// No part of a run is further from home than half of its length.
fn find_home(town: Town, door: Cell, meters: Meters) -> Home {
  claim if succeeds {
    identical(result.town, town) and is_nearest(town, result.junction, door)
  }

  junction = homes.nearest_junction(town, door) else fail NoRoute.no_home
  if town.exits_of(junction).is_empty() { fail NoRoute.home_cut_off }
  longest = meters + meters * tolerance_percent / 100
  Home.at(town, junction, (longest + 1) * meter / 2)
}

// What stays the same from one search to the next.
data Job { home: Home, door: Cell, doodle: read Doodle, request: read Request, budget: Budget }

// Says that a route is a run from home that keeps to both limits.
spec fn Job.allows(self, route: Route) -> Bool {
  route.is_in(@home.town)
    and route.is_loop()
    and route.links[0].start == @home.junction
    and is_round_trip(route, @home.town, @home.junction)
    and is_within_transit(route, @budget.meters, @budget.transit)
    and is_about(route.meters(), @budget.meters)
}

// Traces each size's best matches, of those whose ways look right.
fn Job.trace_nearby(self, streets: Town, sizes: [DoodleSize]) -> Findings {
  proved require streets.is_part_of(@home.town)
  claim if result.best is some(kept) { @allows(kept.route) }

  (nearby, (field, network)) = parallel.both_complete(
    () => Vicinity.of(streets, @home, @budget, @doodle.is_loop),
    () => (Field.of(streets), Network.of(streets)),
  )

  matches = nearby.best_matches(field, @doodle, @request, sizes)
  if matches.is_empty() { return Findings {} }
  @trace(Tracer { town: streets, network, doodle: @doodle }, matches)
}

// Traces the matches at each reach in turn, for as long as their size needs it.
fn Job.trace(self, tracer: Tracer, matches: [Placement]) -> Findings {
  require matches.size > 0
  proved require tracer.town.is_part_of(@home.town)
  claim if result.best is some(kept) { @allows(kept.route) }

  var found = Findings {}, waiting = copy matches
  for reach in reaches {
    by_batch = parallel.map(in_batches(waiting), batch => @trace_batch(tracer, batch, reach))
    for more in take by_batch { found.add(more, self) }
    waiting.retain(place => found.needs_wider_reach(place, @budget))
    if waiting.is_empty() { break }
  }

  found
}

fn Job.trace_batch(self, tracer: Tracer, batch: [Placement], reach: F64) -> Findings {
  proved require tracer.town.is_part_of(@home.town)
  claim if result.best is some(kept) { @allows(kept.route) }

  var found = Findings {}, sweeper = Sweeper()
  for place in batch {
    Drawing { route: drawing, outline } = tracer.draw(place, reach, edit sweeper) else continue
    found.drawn.push(place)
    size = place.pose.size
    run = @run_through(drawing) else {
      found.too_far.push(TooFar { size, drawing })
      continue
    }

    ways = meters_of_ways(run)
    if not is_about(run.meters(), @budget.meters) {
      found.has_wrong_length = true

      // Ways that leave the stroke no room are too far, even if `--transit` allows them.
      if F64(ways) > @budget.room_for_ways(size) { found.too_far.push(TooFar { size, drawing }) }
      continue
    }

    found.usable.push(Usable { size, ways })
    keep_better(edit found.best, Plan.of(place, outline, run, @door), @doodle, @budget.meters)
  }

  found
}

// Adds the ways out and back to a drawing, or returns none if they're too long.
fn Job.run_through(self, drawing: Route) -> Route? {
  proved require drawing.is_in(@home.town)

  run = try @home.round_trip(drawing, @doodle.is_loop)
  if @budget.allows(run) { run } else { none }
}

// What tracing some matches has turned up.
data Findings {
  best: Plan? = none,
  drawn: List<Placement> = [],  // the matches that gave a drawing, whether or not it made a run
  usable: List<Usable> = [],
  too_far: List<TooFar> = [],
  has_wrong_length: Bool = false,  // whether any run kept to `--transit` and missed the distance
}

// A run that keeps to both limits, and the meters that it spends out and back.
data Usable { size: DoodleSize, ways: Int }

// A drawing that's too far from home.
data TooFar { size: DoodleSize, drawing: Route }

fn Findings.add(edit self, take later: Findings, job: Job) {
  claim identical(@best, old @best) or identical(@best, old later.best)

  Findings { best, drawn, usable, too_far, has_wrong_length } = take later
  keep_better(edit @best, best, job.doodle, job.budget.meters)
  @drawn.append(drawn)
  @usable.append(usable)
  @too_far.append(too_far)
  @has_wrong_length = @has_wrong_length or has_wrong_length
}

// Counts the runs that are a reason to look no further for a size. One that travels further than
// that size could is no such reason, or raising `--transit` would cut the size's search short.
fn Findings.rivals_of(self, size: DoodleSize, budget: Budget) -> Size {
  room = budget.room_for_ways(size)
  @usable.count(run => run.size.rank == size.rank or F64(run.ways) <= room)
}

fn Findings.needs_wider_reach(self, place: Placement, budget: Budget) -> Bool {
  size = place.pose.size
  if @rivals_of(size, budget) < enough_rivals { return true }

  // A size that has no run yet may still have the closest, with a kink that's been out of reach.
  not @usable.any(run => run.size.rank == size.rank) and not @drawn.has(place)
}

// Returns whether a size has few rivals, or fewer than it has drawings that are too far.
fn Findings.is_worth_retrying(self, size: DoodleSize, budget: Budget) -> Bool {
  too_far = @too_far.count(far => far.size.rank == size.rank)
  @rivals_of(size, budget) < max(enough_rivals, too_far)
}

// The reason is that of the match that came nearest to giving a run.
fn Findings.why_no_run(self) -> NoRoute {
  if @has_wrong_length { return :wrong_length }
  if @too_far.is_empty() { :no_streets_follow_it } else { :too_far }
}
