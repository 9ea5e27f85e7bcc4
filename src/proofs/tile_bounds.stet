// Why no placement in a tile scores less than the tile's bound.
part of tile_bounds

// Says that each bound allows for some spans in a row, from the one that's `cells` further on.
spec fn covers_row(bounds: [u8], in_spans: [u8], cells: Int, count: Int) -> Bool {
  every i, bound in bounds {
    every other in i + cells / span..i + cells / span + count {
      bound <= distance_at(in_spans, other)
    }
  }
}

proof fn bounds_add_up_to_less(
  bounds: TileBounds,
  field: Field,
  offsets: [u32],
  corner: Int,
  row: Int,
  column: Int,
  start: Int,
) {
  require bounds.is_of(field), corner >= 0, 0 <= row < tile_height, 0 <= column < tile_width
  require start == corner + row * field.width + column
  require every offset in offsets { (corner + offset) / span < bounds.least.size }
  decreases offsets.size
  claim offsets.sum(offset => Int(bounds.least[(corner + offset) / span]))
    <= offsets.sum(offset => distance_at(field.distances, start + offset))

  if offsets.size > 0 {
    bounds_add_up_to_less(bounds, field, offsets[..offsets.size - 1], corner, row, column, start)
  }
}
