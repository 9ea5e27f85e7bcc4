// A route can only be made here, so no other module can print one that's broken or mismeasured.
import ./geometry { Point, point }
import ./town { Cell, Link, Town, is_distance, meter }

pub type Route { pub readonly links: List<Link>, pub readonly nanometers: i128 }
  claim @links.size > 0
  claim every i in 1..@links.size { @links[i - 1].to == @links[i].from }
  claim @nanometers == @links.sum(link => i128(link.length))

pub spec fn Route.is_in(self, town: Town) -> Bool {
  every link in @links { town.has(link) }
}

// Joins the town's links that have these indexes. Returns none unless they're one unbroken run.
pub fn Route.of(town: Town, indexes: [Size]) -> Route? {
  require every index in indexes { index < town.link_count() }
  claim (result is not none)
    == (indexes.size > 0
      and every i in 1..indexes.size { town.link(indexes[i - 1]).to == town.link(indexes[i]).from })

  claim if result is some(route) {
    route.links.size == indexes.size and every i, link in route.links {
      link == town.link(indexes[i])
        and is_distance(link.length, link.from, link.to, town.meters_per_cell)
    }
  }

  claim if result is some(route) { route.is_in(town) }

  if indexes.is_empty() { return none }
  links = indexes.map(index => town.link(index))
  for i in 1..links.size {
    if links[i - 1].to != links[i].from { return none }
  }

  Route { links, nanometers: links.sum(link => i128(link.length)) }
}

pub fn to_meters(nanometers: i128) -> Size {
  require nanometers >= 0
  claim -meter / 2 < result * meter - nanometers <= meter / 2

  Int((nanometers + meter / 2) / meter)
}

pub fn Route.meters(self) -> Size { to_meters(@nanometers) }
pub fn Route.start(self) -> Cell { @links[0].from }
pub fn Route.finish(self) -> Cell { @links[@links.size - 1].to }

pub fn Route.is_loop(self) -> Bool {
  claim result == (@links[@links.size - 1].to == @links[0].from)

  @start() == @finish()
}

pub fn center(cell: Cell) -> Point { point(F64(cell.x), F64(cell.y)) }
pub fn span(link: Link) -> Point { center(link.to) - center(link.from) }

pub fn Route.path(self) -> List<Point> {
  var path: List<Point> = [center(@start())]
  for link in @links { path.push(center(link.to)) }
  path
}
