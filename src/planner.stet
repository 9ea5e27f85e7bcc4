// Where planning starts. It takes the avoided streets out of the town, and leaves the rest to one
// of two planners: anywhere.stet, or outings.stet for a run from home.
import ./anywhere
import ./budget { is_within_transit }
import ./cells { Cell }
import ./doodle { Doodle }
import ./field { Field }
import ./home as homes
import ./home { is_nearest, is_shortest_way_off }
import ./lengths { meter }
import ./outings { is_run_from }
import ./plans { Meters, NoRoute, Plan, Request, can_run }
import ./route { Route }
import ./scoring
import ./town { Town }

pub fn plan(town: Town, doodle: Doodle, request: Request) -> Plan {
  claim if succeeds {
    4 * request.meters <= 5 * result.route.meters() <= 6 * request.meters
  }

  claim if succeeds { can_run(result.route, town, doodle) }
  claim if succeeds and request.outing is some(outing) {
    is_run_off(request.avoided, outing.door, result.route, town)
      and is_within_transit(result.route, request.meters, outing.transit)
  }

  // No part of the run is along a piece that's listed under a name that's to be avoided.
  claim if succeeds {
    every link in result.route.links {
      every name in request.avoided { not town.lists(name, link.from, link.to) }
    }
  }

  fewer = if request.avoided.is_empty() { none } else { town.without(request.avoided) }
  streets = fewer else town
  outing = request.outing else {
    found = anywhere.plan(streets, doodle, request)
    return if fewer is none { found } else { rescored(found, town, doodle) }
  }

  found = outings.plan(streets, doodle, request, outing) catch reason {
    if reason is :home_cut_off or fewer is none { fail reason }
    fail if is_shut_in(town, streets, outing.door, request.meters) {
      NoRoute.home_shut_in
    } else {
      reason
    }
  }

  proof run_keeps_off(request.avoided, outing.door, found.route, town, streets)
  rescored(found, town, doodle)
}

// A search that leaves out some streets scores its matches without them. This counts them all.
fn rescored(take found: Plan, town: Town, doodle: Doodle) -> Plan {
  claim identical(result.route, old found.route)

  shape = scoring.cells_of(found.pose.points(doodle)) else panic("it was placed in town")
  (field, corner) = (Field.of(town), found.corner)
  Plan { ..found, score: shape.sum(cell => Int(field.at(corner.x + cell.x, corner.y + cell.y))) }
}

// Returns whether it's the avoided streets that leave home less street than half of the distance.
fn is_shut_in(town: Town, left: Town, door: Cell, meters: Meters) -> Bool {
  junction = homes.nearest_junction(town, door) else return false
  half = meters * meter / 2
  homes.has_less_street(left, junction, half) and not homes.has_less_street(town, junction, half)
}

// Says that a route starts and finishes at the junction nearest to a cell, and takes a shortest way
// that keeps off some streets from there to its drawing and back. Those streets don't move home.
spec fn is_run_off(avoided: Set<Text>, door: Cell, route: Route, town: Town) -> Bool {
  junction = route.links[0].start
  (first, last) = (route.links[route.first_drawn], route.links[route.end_drawn - 1])
  is_nearest(town, junction, door)
    and route.is_loop()
    and route.is_from_home
    and is_shortest_way_off(town, avoided, route.links_in(:out), junction, first.start)
    and is_shortest_way_off(town, avoided, route.links_in(:back), last.end, junction)
}

proof fn run_keeps_off(avoided: Set<Text>, door: Cell, route: Route, town: Town, left: Town) {
  require left.is_left_of(town, avoided), is_run_from(door, route, left)
  claim is_run_off(avoided, door, route, town)

  junction = route.links[0].start
  (first, last) = (route.links[route.first_drawn], route.links[route.end_drawn - 1])
  homes.shortest_way_keeps_off(town, avoided, left, route.links_in(:out), junction, first.start)
  homes.shortest_way_keeps_off(town, avoided, left, route.links_in(:back), last.end, junction)
}
