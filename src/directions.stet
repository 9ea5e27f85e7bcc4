// Turn-by-turn directions. A step lasts until the street's name changes, the street bends sharply,
// or it forks into two streets with the same name.
import ./geometry { Point }
import ./route { Route, span, to_meters }
import ./town { Cell, Link, Town }

table Turn    | words: Str {
  start       | "Start on"
  straight    | "Continue on"
  bear_left   | "Bear left onto"
  bear_right  | "Bear right onto"
  left        | "Turn left onto"
  right       | "Turn right onto"
  sharp_left  | "Turn sharply left onto"
  sharp_right | "Turn sharply right onto"
  back        | "Turn around onto"
}

// These go clockwise, as angles do when y grows to the south.
type Compass = east | southeast | south | southwest | west | northwest | north | northeast

data Step { turn: Turn, street: Size, heading: Compass, meters: Int, end: Cell }

fn heading(link: Link) -> Compass {
  eighths = span(link).y.atan2(span(link).x).to_degrees() / 45.0
  Compass.all[(eighths.round().to_int() else panic("an angle is finite")).floor_mod(8)]
}

fn turn_between(before: Point, after: Point) -> Turn {
  clockwise = before.cross(after).atan2(before.dot(after)).to_degrees()
  (degrees, is_right) = (clockwise.abs(), clockwise > 0.0)
  if degrees < 20.0 { return :straight }
  if degrees < 55.0 {
    return if is_right { :bear_right } else { :bear_left }
  }

  if degrees < 125.0 {
    return if is_right { :right } else { :left }
  }

  if before.cross(after) == 0.0 { return :back }
  if is_right { :sharp_right } else { :sharp_left }
}

// Returns whether a runner who just keeps to the street would go from one link to the next.
fn carries_on(town: Town, before: Link, after: Link) -> Bool {
  after.street == before.street
    and after.to != before.from
    and turn_between(span(before), span(after)) is :straight | :bear_left | :bear_right
    and town.links_from(after.start).all(other => {
      other.street != after.street or other.to == before.from or other.to == after.to
    })
}

// Returns whether a name and a heading are enough to pick this link at its junction.
fn is_picked_by_heading(town: Town, link: Link) -> Bool {
  town.links_from(link.start).all(other => {
    other.street != link.street or heading(other) != heading(link) or other.to == link.to
  })
}

// Returns where the step that starts with link `first` ends. If its heading leaves a choice, it's
// only that link, so that the point it leads to settles the matter.
fn end_of_step(town: Town, links: [Link], first: Size) -> Size {
  var end = first + 1
  if not is_picked_by_heading(town, links[first]) { return end }
  while end < links.size and carries_on(town, links[end - 1], links[end]) { end += 1 }
  end
}

// Each step's length is the difference of two rounded totals, so that rounding errors don't add up.
fn steps(town: Town, route: Route) -> List<Step> {
  claim result.sum(step => step.meters) == route.meters()

  links = route.links[..]
  var all = List<Step>(), first: Size = 0, millimeters: Size = 0
  while first < links.size {
    invariant first <= links.size and millimeters == links[..first].sum(link => link.length)
    invariant all.sum(step => step.meters) == to_meters(millimeters)

    end = end_of_step(town, links, first)
    length = links[first..end].sum(link => Int(link.length))
    all.push(Step {
      turn: if first == 0 {
        :start
      } else {
        turn_between(span(links[first - 1]), span(links[first]))
      },
      street: links[first].street,
      heading: heading(links[first]),
      meters: to_meters(millimeters + length) - to_meters(millimeters),
      end: links[end - 1].to,
    })

    (first, millimeters) = (end, millimeters + length)
  }

  all
}

pub fn text(town: Town, route: Route) -> Text {
  var lines = ""
  for index, step in steps(town, route) {
    number = "{index + 1}".pad_start(3)
    lines.add("{number}. {step.turn.words} {town.street_names[step.street]}, ")
    lines.add("heading {step.heading.name}, for {step.meters} m to {step.end.x},{step.end.y}\n")
  }

  lines
}
