// The part of the town that a map shows.
import ./geometry { Point, point }
import ./town { Link, Town, opposite }

pub data Frame { corner: Point, size: Point }

// Frames some points, with a margin around them.
pub fn Frame.around(path: [Point]) -> Frame {
  box = geometry.bounds(path)
  extent = box.high - box.low
  margin = 0.08 * extent.max_abs_component()
  Frame {
    corner: box.low - point(margin, margin),
    size: extent + point(2.0 * margin, 2.0 * margin),
  }
}

// Returns one link for each piece of street that may be in view.
pub fn Frame.streets(self, town: Town) -> List<Link> {
  far_corner = @corner + @size
  var in_view = List<Link>()
  for link in 0..town.link_count() by 2 {
    (from, to) = (town.cell(town.start_of(link)), town.cell(town.end_of(link)))
    may_show = F64(min(from.y, to.y)) <= far_corner.y
      and F64(max(from.y, to.y)) >= @corner.y
      and F64(min(from.x, to.x)) <= far_corner.x
      and F64(max(from.x, to.x)) >= @corner.x

    if may_show {
      in_view.push(town.link(if (from.x, from.y) < (to.x, to.y) { link } else { opposite(link) }))
    }
  }

  in_view
}
