import ./plain_search
import ./town_file

// Home is at 0,0. The lane runs east, and the road gets to 30,8 the long way round, and then passes
// over the lane.
const streets = "town 200 40 10\nLane: 0,0 0,4 60,4\nRoad: 0,4 0,30 30,30 30,8 30,0"

fn grid_for(longest: F64, is_loop: Bool) -> WayGrid {
  town = town_file.parse(streets)
  WayGrid.of(town, Home.at(town, 0, 10_000 * meter), longest, is_loop)
}

test "a cell has the way to its nearest bit of street, and the longer one in a tie" {
  grid = grid_for(2540.0, false)
  cells = [(0, 0), (10, 4), (10, 7), (28, 10), (30, 4), (70, 4), (150, 4)]
  expect cells.map(((x, y)) => grid.ways.value[200 * y + x]) == [0, 14, 14, 80, 86, 64, 255]
}

fn allowed_columns(leash: Leash, y: Int) -> List<Int> {
  List.filled_by(100, x => x).filter(x => plain_search.is_allowed(leash, x, y))
}

test "an open doodle is allowed by the ways to its two ends" {
  dash = [Cell { x: 0, y: 0 }, Cell { x: 5, y: 0 }]
  expect allowed_columns(grid_for(2540.0, false).leash(dash, 345.0, 415.0), 4)
    == [10, 11, 12, 13, 14]
}

test "a loop is allowed by the way to its nearest part, there and back" {
  ring = [(5, 0), (5, 2), (0, 2), (0, 0), (5, 0)].map(((x, y)) => Cell { x, y })
  expect allowed_columns(grid_for(2540.0, true).leash(ring, 295.0, 365.0), 3)
    == [10, 11, 12, 13, 14]
}
