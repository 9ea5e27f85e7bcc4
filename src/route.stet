// A route can only be made here, so no other module can print one that's broken or mismeasured.
import ./cells { Cell }
import ./geometry { Point, point }
import ./lengths { is_distance, meter }
import ./town { Link, Town }

// A run from home has all three parts, though either way may be empty. Any other is all drawing.
pub type Part = out | drawing | back

pub type Route {
  pub readonly links: List<Link>,
  pub readonly nanometers: i128,
  pub readonly is_from_home: Bool,
  pub readonly first_drawn: Size,  // These two say which of the links are the drawing.
  pub readonly end_drawn: Size,
}
  claim @first_drawn < @end_drawn <= @links.size
  claim every i in 1..@links.size { @links[i - 1].to == @links[i].from }
  claim @nanometers == @links.sum(link => i128(link.length))

pub spec fn Route.is_in(self, town: Town) -> Bool {
  every link in @links { town.has(link) }
}

// Joins the town's links that have these indexes. Returns none unless they're one unbroken run.
pub fn Route.of(town: Town, indexes: [Size]) -> Route? {
  require every index in indexes { index < town.link_count() }
  claim (result is not none)
    == (indexes.size > 0
      and every i in 1..indexes.size { town.link(indexes[i - 1]).to == town.link(indexes[i]).from })

  claim if result is some(route) {
    route.links.size == indexes.size and every i, link in route.links {
      link == town.link(indexes[i])
        and is_distance(link.length, link.from, link.to, town.meters_per_cell)
    }
  }

  claim if result is some(route) { route.is_in(town) }

  links = indexes.map(index => town.link(index))
  if links.is_empty() or not is_unbroken(links) { return none }
  Route {
    nanometers: length_of(links),
    is_from_home: false,
    first_drawn: 0,
    end_drawn: links.size,
    links,
  }
}

// Joins the parts of a run from home. Returns none unless they're one unbroken run.
pub fn Route.from_home(out: [Link], drawing: [Link], back: [Link]) -> Route? {
  require drawing.size > 0
  claim if result is some(route) {
    route.is_from_home
      and route.links == out + drawing + back
      and route.links_in(:out) == out
      and route.links_in(:drawing) == drawing
      and route.links_in(:back) == back
  }

  links = out + drawing + back
  if not is_unbroken(links) { return none }
  Route {
    nanometers: length_of(links),
    is_from_home: true,
    first_drawn: out.size,
    end_drawn: out.size + drawing.size,
    links,
  }
}

fn is_unbroken(links: [Link]) -> Bool {
  for i in 1..links.size {
    if links[i - 1].to != links[i].from { return false }
  }

  true
}

pub fn length_of(links: [Link]) -> i128 { links.sum(link => i128(link.length)) }

pub fn to_meters(nanometers: i128) -> Size {
  require nanometers >= 0
  claim -meter / 2 < result * meter - nanometers <= meter / 2

  Int((nanometers + meter / 2) / meter)
}

pub fn Route.meters(self) -> Size { to_meters(@nanometers) }
pub fn Route.start(self) -> Cell { @links[0].from }
pub fn Route.finish(self) -> Cell { @links[@links.size - 1].to }

pub fn Route.is_loop(self) -> Bool {
  claim result == (@links[@links.size - 1].to == @links[0].from)

  @start() == @finish()
}

// Returns where a part's links start and end.
pub fn Route.bounds_of(self, part: Part) -> (Size, Size) {
  match part {
    :out => (0, @first_drawn)
    :drawing => (@first_drawn, @end_drawn)
    :back => (@end_drawn, @links.size)
  }
}

pub fn Route.part_at(self, index: Size) -> Part {
  if index < @first_drawn { :out } else if index < @end_drawn { :drawing } else { :back }
}

pub fn Route.links_in(self, part: Part) -> [Link] {
  (first, end) = @bounds_of(part)
  @links[first..end]
}

// Like a step's, a part's length is the difference of two rounded totals, so that the parts add up.
pub fn Route.meters_in(self, part: Part) -> Int {
  claim -meter < length_of(@links_in(part)) - meter * result < meter

  (first, end) = @bounds_of(part)
  to_meters(length_of(@links[..end])) - to_meters(length_of(@links[..first]))
}

pub proof fn parts_add_up(route: Route) {
  claim if route.meters_in(:out) returns out
      and route.meters_in(:drawing) returns drawing
      and route.meters_in(:back) returns back {
    out + drawing + back == route.meters()
  }
}

pub fn center(cell: Cell) -> Point { point(F64(cell.x), F64(cell.y)) }
pub fn span(link: Link) -> Point { center(link.to) - center(link.from) }

pub fn Route.path(self) -> List<Point> { path_along(@links) }

pub fn path_along(links: [Link]) -> List<Point> {
  require links.size > 0

  var path: List<Point> = [center(links[0].from)]
  for link in links { path.push(center(link.to)) }
  path
}
