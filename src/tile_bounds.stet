// Rules out a whole tile of placements at once, where a map is empty. Across a tile, each of the
// doodle's points sweeps a rectangle, and no score is below the sum of those rectangles' least
// distances. The screen can't show that, since it counts no distance as more than 9.
part proofs/tile_bounds

import ./field { Field, far }
import ./scoring { Stencil, distance_at }

// A tile of placements is this many columns by this many rows.
pub const tile_width = 256
pub const tile_height = 64

// A field's distances are cut into spans of this many, and each span has a bound.
const span = 64

// The rectangles that start in one span reach into this many in each of their rows.
const spans_in_row = tile_width / span + 2

// No distance is below a span's bound, in any rectangle that starts in that span.
pub type TileBounds { least: List<u8> }

pub spec fn TileBounds.is_of(self, field: Field) -> Bool {
  opaque

  every at in 0..@least.size * span {
    every row in 0..tile_height {
      every column in 0..tile_width {
        @least[at / span] <= distance_at(field.distances, at + row * field.width + column)
      }
    }
  }
}

pub fn TileBounds.of(field: Field) -> TileBounds {
  claim result.is_of(field)

  in_spans = least_in_spans(field.distances)
  var least = List.filled(in_spans.size, u8(far))
  for row in 0..tile_height {
    for more in 0..spans_in_row {
      invariant every above in 0..row {
        covers_row(least, in_spans, above * field.width, spans_in_row)
      }

      invariant covers_row(least, in_spans, row * field.width, more)

      lower(edit least, in_spans, row * field.width / span + more)
    }
  }

  TileBounds { least }
}

simd fn least_in_spans(distances: [u8]) -> List<u8> {
  claim every at, distance in distances { distance_at(result, at / span) <= distance }

  var least = List<u8>()
  for first in 0..distances.size by span {
    var lowest = u8(far)
    for distance in distances[first..min(first + span, distances.size)] {
      lowest = min(lowest, distance)
    }

    least.push(lowest)
  }

  least
}

// Lowers each bound to the distance that's `ahead` places further on.
simd fn lower(edit bounds: [u8], distances: [u8], ahead: Size) {
  require bounds.size == distances.size
  claim every i, bound in bounds {
    bound == min((old bounds)[i], distance_at(distances, i + ahead))
  }

  for i in 0..bounds.size - ahead { bounds[i] = min(bounds[i], distances[i + ahead]) }
}

// Returns a score that no placement beats, in the tile whose first is (left, top).
pub fn TileBounds.lowest_score(self, field: Field, stencil: Stencil, left: Size, top: Size) -> Int {
  proved require @is_of(field)
  claim every y in top..top + tile_height {
    every x in left..left + tile_width { result <= stencil.score(field, x, y) }
  }

  corner = top * field.width + left
  total = stencil.offsets.sum(offset => Int(@least[(corner + offset) / span]))
  prove every y in top..top + tile_height {
    every x in left..left + tile_width { total <= stencil.score(field, x, y) }
  } by {
    bounds_add_up_to_less(
      self,
      field,
      stencil.offsets,
      corner,
      y - top,
      x - left,
      y * field.width + x,
    )
  }

  total
}
