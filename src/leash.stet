// Keeps a posed doodle to those placements whose ways out and back look about the right length.
import ./scoring { distance_at, lanes }

// Where a drawing may be joined and left, as offsets from its top left corner in the grid.
pub data Gate { join: u32, leave: u32 }

// The positions from (left, top) up to (right, bottom), which is outside.
pub data Area { left: Int, top: Int, right: Int, bottom: Int }

pub spec fn Area.has(self, x: Int, y: Int) -> Bool { @left <= x < @right and @top <= y < @bottom }

// A placement is allowed if it's in the area, and its best gate's ways are from `least` to `most`.
pub data Leash {
  grid: Frozen<List<u8>>,  // how far each cell is from home, laid out like a field's distances
  width: Size,
  gates: List<Gate>,
  least: u8,
  most: u8,
  area: Area,
}

pub spec fn Leash.allows(self, x: Int, y: Int) -> Bool {
  opaque

  claim if result { @area.has(x, y) }

  @area.has(x, y) and @least <= shortest_ways(@grid.value, @gates, y * @width + x) <= @most
}

// The least that any gate's two ways add up to, or 255 if that's less.
spec fn shortest_ways(grid: [u8], gates: [Gate], corner: Int) -> Int {
  last = gates.last() else return 255
  min(
    shortest_ways(grid, gates[..gates.size - 1], corner),
    distance_at(grid, corner + last.join) + distance_at(grid, corner + last.leave),
  )
}

// Returns whether the area leaves out every position of a rectangle.
pub inline fn Leash.misses(self, left: Int, top: Int, width: Size, height: Size) -> Bool {
  left + width <= @area.left
    or left >= @area.right
    or top + height <= @area.top
    or top >= @area.bottom
}

// Returns whether each placement from (x, y) to (x + lanes - 1, y) is allowed. This is only fast in
// a `simd fn`.
pub inline fn Leash.allows_run(self, x: Size, y: Size) -> [Bool; lanes] {
  claim every lane in 0..lanes { result[lane] == @allows(x + lane, y) }

  var allowed = [false; lanes]
  if @misses(x, y, lanes, 1) { return allowed }

  ways = shortest_in_run(@grid.value, @gates, y * @width + x)
  (first, end) = (u8((@area.left - x).clamp(0, lanes)), u8((@area.right - x).clamp(0, lanes)))
  for lane in 0..lanes {
    allowed[lane] =
      (first <= u8(lane)) & (u8(lane) < end) & (@least <= ways[lane]) & (ways[lane] <= @most)
  }

  allowed
}

inline fn shortest_in_run(grid: [u8], gates: [Gate], start: Size) -> [u8; lanes] {
  claim every lane in 0..lanes { result[lane] == shortest_ways(grid, gates, start + lane) }

  var ways = [u8(255); lanes]
  for gate in gates {
    (out, back) = (grid[start + gate.join..][..lanes], grid[start + gate.leave..][..lanes])
    for lane in 0..lanes {
      ways[lane] = min(ways[lane], out[lane].saturating_add(back[lane]))
    }
  }

  ways
}
