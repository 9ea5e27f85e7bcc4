// Draws a plan as an SVG picture: the streets, the doodle where it matched, and the route.
import markup
import ./frame { Frame }
import ./geometry { Point }
import ./plans { Plan }
import ./route { Route, center, path_along }
import ./town { Town }

pub fn draw(town: Town, plan: Plan) -> Text {
  drawing = path_along(plan.route.links_in(:drawing))
  frame = Frame.around(plan.route.path() + plan.outline)
  (left, top) = (number(frame.corner.x), number(frame.corner.y))
  (width, height) = (number(frame.size.x), number(frame.size.y))
  pen = frame.size.max_abs_component() / 400.0

  streets = frame.streets(town).map(link => {
    street(coordinates([center(link.from), center(link.to)]), town.street_names[link.street])
  })

  picture: Html = """
    <svg xmlns="http://www.w3.org/2000/svg" viewBox="{left} {top} {width} {height}">
    <title>A run of {plan.route.meters()} m</title>
    <rect x="{left}" y="{top}" width="{width}" height="{height}" fill="#f7f5ef"/>
    <g fill="none" stroke-linecap="round" stroke-linejoin="round">
    <g stroke="#c4c0b6" stroke-width="{number(pen)}">{streets}</g>{ways(plan.route, pen)}
    <polyline stroke="#4a90d9" stroke-width="{number(pen)}" points="{coordinates(plan.outline)}"/>
    <polyline stroke="#e8452c" stroke-width="{number(3.0 * pen)}" points="{coordinates(drawing)}"/>
    </g>
    {marker(center(plan.route.finish()), 5.0 * pen, "#222222", "Finish")}
    {marker(center(plan.route.start()), 5.0 * pen, "#1d9a50", "Start")}
    </svg>
    """
  "{picture.xml()}\n"
}

// Both ways are drawn from home. Where they share streets, one's dashes would otherwise fill the
// other's gaps.
fn ways(route: Route, pen: F64) -> List<Html> {
  back = route.links_in(:back).reversed().map(link => link.reversed())
  [route.links_in(:out), back[..]].filter_map(links => {
    if links.is_empty() { none } else { dashed(coordinates(path_along(links)), pen) }
  })
}

fn dashed(points: Str, pen: F64) -> Html {
  """
    <polyline stroke="#6b3fa0" stroke-width="{number(2.0 * pen)}" stroke-dasharray="{number(4.0 * pen)} {number(6.0 * pen)}" points="{points}"/>
    """
}

// A viewer shows the title when the pointer is over the street.
fn street(points: Str, name: Str) -> Html {
  """
    <polyline points="{points}"><title>{name}</title></polyline>
    """
}

fn marker(spot: Point, radius: F64, color: Str, label: Str) -> Html {
  """
    <circle cx="{number(spot.x)}" cy="{number(spot.y)}" r="{number(radius)}" fill="{color}"><title>{label}</title></circle>
    """
}

fn number(value: F64) -> Text { "{(value * 1000.0).round() / 1000.0}" }

fn coordinates(path: [Point]) -> Text {
  path.map(spot => "{number(spot.x)},{number(spot.y)}").join(" ")
}
