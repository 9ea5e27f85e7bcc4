import ./doodle
import ./svg_map
import ./town as towns

type Place = Int where 0 <= it < 6
type Distance = Int where 1 <= it <= 150

test "a tangle of streets and a scribble give a true report or no route" (
  street: [(Place, Place); 8],
  scribble: [(Place, Place); 3],
  meters: Distance,
) {
  corners = street.map(((x, y)) => "{x},{y}").join(" ")
  town = towns.parse("town 6 6 10\nRing: 0,0 5,0 5,5 0,5 0,0\nTangle: 0,0 5,5 {corners}")
  drawing = doodle.parse(scribble.map(((x, y)) => "{x},{y}").join(" "), 9) catch _ { return }
  request = planner.Request { meters, rotations: 3, sizes: 2 }
  plan = planner.plan(town, drawing, request) catch _ { return }

  expect text(town, plan).contains("\nLength:  {plan.route.meters()} m\n")
  expect not svg_map.draw(town, plan).contains("NaN")
  expect not drawing.is_loop or plan.route.start() == plan.route.finish()
}
