// Turn-by-turn directions. A step lasts until the street's name changes, the street bends sharply,
// or it forks into two streets with the same name.
import ./geometry { Point }
import ./route { Route, span, to_meters }
import ./town { Cell, Link, Town }

table Turn    | words: Str {
  start       | "Start on"
  straight    | "Continue on"
  bear_left   | "Bear left onto"
  bear_right  | "Bear right onto"
  left        | "Turn left onto"
  right       | "Turn right onto"
  sharp_left  | "Turn sharply left onto"
  sharp_right | "Turn sharply right onto"
  back        | "Turn around onto"
}

// These go clockwise, as angles do when y grows to the south.
type Compass = east | southeast | south | southwest | west | northwest | north | northeast

data Step { turn: Turn, street: Size, heading: Compass, meters: Int, end: Cell }

fn heading(link: Link) -> Compass {
  eighths = span(link).y.atan2(span(link).x).to_degrees() / 45.0
  Compass.all[(eighths.round().to_int() else panic("an angle is finite")).floor_mod(8)]
}

fn turn_between(before: Point, after: Point) -> Turn {
  clockwise = before.cross(after).atan2(before.dot(after)).to_degrees()
  (degrees, is_right) = (clockwise.abs(), clockwise > 0.0)
  if degrees < 20.0 { return :straight }
  if degrees < 55.0 {
    return if is_right { :bear_right } else { :bear_left }
  }

  if degrees < 125.0 {
    return if is_right { :right } else { :left }
  }

  if before.cross(after) == 0.0 { return :back }
  if is_right { :sharp_right } else { :sharp_left }
}

// Returns the turn to announce between two links, or none if the runner just keeps to the street.
fn announced_turn(town: Town, before: Link, after: Link) -> Turn? {
  turn = turn_between(span(before), span(after))
  is_only_way = town.exits_of(before.end).all(exit => {
    other = town.link(exit)
    other.street != before.street or other.to == before.from or other.to == after.to
  })

  is_gentle = turn is :straight | :bear_left | :bear_right
  if after.street == before.street and is_only_way and is_gentle { none } else { turn }
}

// Each step's length is the difference of two rounded totals, so that rounding errors don't add up.
fn steps(town: Town, route: Route) -> List<Step> {
  claim result.sum(step => step.meters) == route.meters()

  var all = List<Step>(), millimeters: Size = 0
  for i, link in route.links {
    invariant millimeters == route.links[..i].sum(each => each.length)
    invariant all.sum(step => step.meters) == to_meters(millimeters)

    meters = to_meters(millimeters + link.length) - to_meters(millimeters)
    millimeters += link.length
    announced: Turn? = if i == 0 { :start } else { announced_turn(town, route.links[i - 1], link) }
    if announced is some(turn) {
      all.push(Step { turn, street: link.street, heading: heading(link), meters, end: link.to })
    } else {
      last = all.size - 1
      all[last] = Step { ..all[last], meters: all[last].meters + meters, end: link.to }
    }
  }

  all
}

pub fn text(town: Town, route: Route) -> Text {
  var lines = ""
  for index, step in steps(town, route) {
    number = "{index + 1}".pad_start(3)
    lines.add("{number}. {step.turn.words} {town.street_names[step.street]}, ")
    lines.add("heading {step.heading.name}, for {step.meters} m to {step.end.x},{step.end.y}\n")
  }

  lines
}
