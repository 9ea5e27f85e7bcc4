// What the runner reads: a map, a summary and the directions.
import ./cells { Cell }
import ./directions
import ./home { squared_cells_between }
import ./plans { Plan }
import ./route { Part, Route }
import ./text_map
import ./town { Town }

const map_columns = 76

pub fn text(town: Town, plan: Plan) -> Text {
  proved require plan.route.is_in(town)

  map = text_map.draw(town, plan.route, map_columns)
  "{map}\n{summary(town, plan)}\n{directions.text(town, plan.route)}"
}

fn summary(town: Town, plan: Plan) -> Text {
  route = plan.route
  scale = F64(town.meters_per_cell)
  finish = if route.is_loop() { "back at the start" } else { place(town, route.finish()) }

  """
    Length:  {route.meters()} m{parts(route)}
    Start:   {place(town, route.start())}{offset(town, plan)}
    Finish:  {finish}
    Doodle:  turned {plan.pose.degrees.to_fixed(0)} degrees clockwise, with a stroke of {plan.pose.size.stroke_meters.to_fixed(0)} m
    Match:   chamfer score {plan.score}, and the route is typically {(plan.gap * scale).to_fixed(0)} m off the doodle

    """
}

fn parts(route: Route) -> Text {
  if not route.is_from_home { return "" }
  " ({Part.all.map(part => "{route.meters_in(part)} m {part.name}").join(", ")})"
}

// Says how far home is from the cell that was asked for, unless it's there.
fn offset(town: Town, plan: Plan) -> Text {
  door = plan.door else return ""
  if door == plan.route.start() { return "" }
  cells = F64(squared_cells_between(plan.route.start(), door)).sqrt()
  ", {(cells * F64(town.meters_per_cell)).to_fixed(0)} m from {door.x},{door.y}"
}

// Names a junction by its cell and its streets, as in "4,7 (Oak Lane and 3rd Avenue)".
fn place(town: Town, cell: Cell) -> Text {
  var names = List<Text>()
  junction = town.junction_at(cell) else panic("a route ends at junctions")
  for link in town.links_from(junction) { names.push_unique(town.street_names[link.street]) }

  "{cell.x},{cell.y} ({names.join(" and ")})"
}
