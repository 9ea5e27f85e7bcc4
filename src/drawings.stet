// Traces a match along the streets. That gives its drawing, which either planner makes into a run.
import ./doodle { Doodle }
import ./geometry { Point }
import ./network { Network }
import ./plans { can_run }
import ./poses { Placement }
import ./route { Route }
import ./sweeping { Sweeper, Unsure }
import ./town { Town }

// How far a drawing may stray, as a part of the stroke's length. A narrow reach is quicker and
// gives the closer pictures, so it's only widened until there are enough routes to choose among.
pub const reaches = [1.0 / 240.0, 1.0 / 120.0, 1.0 / 60.0, 1.0 / 30.0, 1.0 / 15.0]

const batches = 48

// Splits up the matches to be traced side by side. Those in a batch can share a sweeper.
pub fn in_batches<T>(matches: [T]) -> List<[T]> {
  require matches.size > 0

  matches.chunks(matches.size.ceil_div(batches)).list()
}

// A doodle, and the streets that it may be drawn along. The network has to be the town's.
pub data Tracer { town: read Town, network: Network?, doodle: read Doodle }

// A route, and the placed doodle that it follows.
pub data Drawing { route: Route, outline: List<Point> }

pub fn Tracer.draw(self, place: Placement, reach: F64, edit sweeper: Sweeper) -> Drawing? {
  claim if result is some(drawing) { can_run(drawing.route, @town, @doodle) }

  (outline, cells) = (place.outline(@doodle), reach * place.pose.size.stroke_cells)
  route = try sweeper.trace_outline(@town, @network, outline, @doodle.is_loop, cells)
  if @doodle.is_loop and not route.is_loop() { panic("a loop is traced back to its start") }
  Drawing { route, outline }
}

// Returns whether the sweeps leave a match to Dijkstra's algorithm.
pub fn Tracer.is_slow_to_draw(self, place: Placement, reach: F64) -> Bool {
  var sweeper = Sweeper()
  (outline, cells) = (place.outline(@doodle), reach * place.pose.size.stroke_cells)
  _ = sweeper.best_run(@network, outline, @doodle.is_loop, cells) catch Unsure {} { return true }
  false
}
