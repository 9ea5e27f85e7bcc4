// How much of a run from home may go on its two ways, out to the drawing and back.
import ./lengths { meter }
import ./plans { Meters, Transit, tolerance_percent }
import ./poses { DoodleSize }
import ./route { Route, length_of }

// The distance that was asked for, and the percentage of it that the ways may take.
pub data Budget { meters: Meters, transit: Transit }

pub spec fn is_within_transit(route: Route, meters: Meters, transit: Transit) -> Bool {
  ways = (route.links_in(:out) + route.links_in(:back)).sum(link => link.length)
  100 * ways <= transit * meters * meter
}

// Rounding may put the printed ways on either side of their true length, so both have to do.
pub fn Budget.allows(self, route: Route) -> Bool {
  claim if result { is_within_transit(route, @meters, @transit) }

  hundredths = @meters * @transit
  100 * meters_of_ways(route) <= hundredths
    and 100 * (length_of(route.links_in(:out)) + length_of(route.links_in(:back)))
      <= hundredths * meter
}

pub fn meters_of_ways(route: Route) -> Int { route.meters_in(:out) + route.meters_in(:back) }

// What `--transit` allows the ways, in meters.
pub fn Budget.most_for_ways(self) -> F64 { F64(@meters * @transit) / 100.0 }

// What a size's stroke leaves of the longest run, in meters, whatever `--transit` allows.
pub fn Budget.room_for_ways(self, size: DoodleSize) -> F64 {
  F64(@meters) * F64(100 + tolerance_percent) / 100.0 - size.stroke_meters
}
