// The part of the town that a map shows.
import ./geometry { Point, point }
import ./town { Link, Town, link_along }

pub data Frame { corner: Point, size: Point }

// Frames some points, with a margin around them.
pub fn Frame.around(path: [Point]) -> Frame {
  box = geometry.bounds(path)
  extent = box.high - box.low
  margin = 0.08 * extent.max_abs_component()
  Frame {
    corner: box.low - point(margin, margin),
    size: extent + point(2.0 * margin, 2.0 * margin),
  }
}

// Returns one link for each piece of street that may be in view.
pub fn Frame.streets(self, town: Town) -> List<Link> {
  far_corner = @corner + @size
  var in_view = List<Link>()
  for piece in 0..town.piece_count() {
    (from, to) = town.cells_of(piece)
    may_show = F64(min(from.y, to.y)) <= far_corner.y
      and F64(max(from.y, to.y)) >= @corner.y
      and F64(min(from.x, to.x)) <= far_corner.x
      and F64(max(from.x, to.x)) >= @corner.x

    if not may_show { continue }
    link = town.link(link_along(piece))
    in_view.push(if (from.x, from.y) < (to.x, to.y) { link } else { link.reversed() })
  }

  in_view
}
