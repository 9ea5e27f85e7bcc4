// The plain, one-at-a-time search that the vector code has to agree with.
import ./cells { Cell }
import ./field { Field }
import ./leash { Leash }

// Returns none if a point would be outside the town.
pub fn score(field: Field, shape: [Cell], x: Int, y: Int) -> Int? {
  var total = 0
  for cell in shape {
    if x + cell.x >= field.width or y + cell.y >= field.height { return none }
    total += field.at(x + cell.x, y + cell.y)
  }

  total
}

pub fn is_allowed(leash: Leash, x: Int, y: Int) -> Bool {
  area = leash.area
  if not (area.left <= x < area.right and area.top <= y < area.bottom) { return false }
  cells = leash.grid.value[y * leash.width + x..]
  ways = leash.gates.map(gate => min(Int(cells[gate.join]) + cells[gate.leave], 255)).min() else 255
  leash.least <= ways <= leash.most
}

// Tries each shape, row and column in turn, and among equal scores prefers the one tried first.
// Keeps one placement of each shape in each 16 by 16 patch. Returns (score, shape, y, x).
pub fn best_matches(
  field: Field,
  shapes: [List<Cell>],
  limit: Size,
  leashes: [Leash] = [],
) -> List<(Int, Int, Int, Int)> {
  var tried = List<(Int, Int, Int, Int)>()
  for index, shape in shapes {
    for y in 0..field.height {
      for x in 0..field.width {
        total = score(field, shape, x, y) else continue
        if leashes.is_empty() or is_allowed(leashes[index], x, y) {
          tried.push((total, index, y, x))
        }
      }
    }
  }

  tried.sort_by_int(placement => placement.0)  // The sort is stable.
  var kept = List<(Int, Int, Int, Int)>(), patches = Set<(Int, Int, Int)>()
  for (total, index, y, x) in tried {
    if kept.size == limit or patches.has((index, y / 16, x / 16)) { continue }
    patches.add((index, y / 16, x / 16))
    kept.push((total, index, y, x))
  }

  kept
}
