// The part of the town that a map shows.
import ./geometry { Point, point }
import ./route { center }
import ./town { Link, Town }

pub data Frame { corner: Point, size: Point }

// Frames some points, with a margin around them.
pub fn Frame.around(path: [Point]) -> Frame {
  box = geometry.bounds(path)
  extent = box.high - box.low
  margin = 0.08 * extent.max_abs_component()
  Frame {
    corner: box.low - point(margin, margin),
    size: extent + point(2.0 * margin, 2.0 * margin),
  }
}

// Returns one link for each piece of street that may be in view.
pub fn Frame.streets(self, town: Town) -> List<Link> {
  far_corner = @corner + @size
  town.links.filter(link => {
    low = center(link.from).min(center(link.to))
    high = center(link.from).max(center(link.to))
    (link.from.x, link.from.y) < (link.to.x, link.to.y)
      and low.x <= far_corner.x
      and low.y <= far_corner.y
      and high.x >= @corner.x
      and high.y >= @corner.y
  })
}
