// Scores every placement of every shape, and picks the most promising. A good placement's neighbors
// are good too, and would all lead to the same route, so each shape offers only the best of each
// square patch of positions.
import parallel
import ./field { Field }
import ./scoring { Stencil, lanes }
import ./town { Cell }

pub const patch_side = 16  // This has to divide `lanes`.

// The better match is the lesser one, so ties go to the earlier shape, then north, then west.
pub data Match { score: Int, shape: Size, y: Int, x: Int }

Match is Ordered

// Returns up to `limit` matches, best first.
pub fn best_matches(field: Field, shapes: [List<Cell>], limit: Size) -> List<Match> {
  by_shape = parallel.filled_by(shapes.size, shape => {
    stencil = Stencil.of(shapes[shape], field) else return List<Match>()
    best_of(patch_winners(field, stencil, shape), limit)
  })

  best_of(by_shape.flat_map(matches => copy matches), limit)
}

fn best_of(take matches: List<Match>, limit: Size) -> List<Match> {
  // Sorting by score alone is much quicker, and leaves few for the full order to sort.
  matches.sort_by_int(each => each.score)
  if matches.get(limit) is some(first_out) {
    cutoff = first_out.score
    matches.retain(each => each.score <= cutoff)
  }

  matches.sort()
  copy matches.first_items(limit)  // Truncating would hold on to the memory of all the rest.
}

simd fn patch_winners(field: Field, stencil: Stencil, shape: Size) -> List<Match> {
  var winners = List<Match>()
  for top in 0..stencil.rows by patch_side {
    for left in 0..stencil.columns by lanes {
      // Each lane keeps its column's least score, and the first row that had it.
      var least = [u16(0xffff); lanes], rows = [u16(top); lanes]
      for y in top..min(top + patch_side, stencil.rows) {
        scores = stencil.score_run(field, left, y)
        row = u16(y)
        for lane in 0..lanes {
          rows[lane] = if scores[lane] < least[lane] { row } else { rows[lane] }
          least[lane] = min(least[lane], scores[lane])
        }
      }

      used = min(lanes, stencil.columns - left)
      for first in 0..used by patch_side {
        var best = first
        for lane in first + 1..min(first + patch_side, used) {
          if (least[lane], rows[lane]) < (least[best], rows[best]) { best = lane }
        }

        winners.push(Match { score: least[best], shape, y: rows[best], x: left + best })
      }
    }
  }

  winners
}
