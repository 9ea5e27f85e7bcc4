import ./doodle
import ./geometry
import ./planner
import ./svg_map
import ./town_file

type Place = Int where 0 <= it < 12

// The street crosses and retraces itself. It's its own doodle, so there's often a route to report.
test "a tangled street gives a report or no route" (street: [(Place, Place); 4], is_loop: Bool) {
  var corners: List<(Int, Int)> = [(0, 0), (11, 3)]
  for (x, y) in street { corners.push((x, y)) }
  if is_loop { corners.push((0, 0)) }

  points = corners.map(((x, y)) => "{x},{y}").join(" ")
  town = town_file.parse("town 13 13 10\nTangle: {points}")
  length = geometry.length(corners.map(((x, y)) => geometry.point(F64(x), F64(y))))
  request = plans.Request {
    meters: (10.0 * length).to_int() else panic("it is short"),
    rotations: 2,
    sizes: 2,
  }

  plan = planner.plan(town, doodle.parse(points, 30), request) catch _ { return }

  expect text(town, plan).contains("\nLength:  {plan.route.meters()} m\n")
  expect not svg_map.draw(town, plan).contains("NaN")
  expect not is_loop or plan.route.start() == plan.route.finish()
}
