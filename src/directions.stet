// Turn-by-turn directions. A step lasts until the street's name changes, the street bends sharply,
// it forks into two streets with the same name, or the drawing starts or ends.
part proofs/directions

import ./cells { Cell }
import ./geometry { Point }
import ./lengths { meter }
import ./route { Part, Route, length_of, span, to_meters }
import ./town as towns
import ./town { Link, Town }

table Turn    | words: Str {
  start       | "Start on"
  straight    | "Continue on"
  bear_left   | "Bear left onto"
  bear_right  | "Bear right onto"
  left        | "Turn left onto"
  right       | "Turn right onto"
  sharp_left  | "Turn sharply left onto"
  sharp_right | "Turn sharply right onto"
  back        | "Turn around onto"
}

// These go clockwise, as angles do when y grows to the south.
type Compass = east | southeast | south | southwest | west | northwest | north | northeast

data Step {
  part: Part,
  turn: Turn,
  street: Size,
  heading: Compass,
  meters: Int,
  is_straight: Bool,  // whether it says "straight to" its end
  end: Cell,
  run: ProofOnly<List<Link>>,
}

spec fn Step.run_in(self, part: Part) -> [Link] {
  if @part == part { @run } else { [] }
}

spec fn Step.meters_in(self, part: Part) -> Int {
  if @part == part { @meters } else { 0 }
}

// Says that a run does what a step's words ask.
spec fn obeys(town: Town, run: [Link], step: Step) -> Bool {
  run.size > 0
    and (every link in run { town.has(link) and link.street == step.street })
    and heading(run[0]) == step.heading
    and (not step.is_straight or run.size == 1)
    and (every i in 1..run.size {
      run[i].from == run[i - 1].to and run[i].to != run[i - 1].from
    })
    and run[run.size - 1].to == step.end
    and -meter < run.sum(link => i128(link.length)) - meter * step.meters < meter
}

// Says that a run obeys a step, and that no other run from the same point does.
spec fn describes(town: Town, step: Step, run: [Link]) -> Bool {
  opaque

  obeys(town, run, step) and every other: List<Link> {
    if obeys(town, other, step) and other[0].from == run[0].from { other == run }
  }
}

spec fn is_only_way_out(town: Town, link: Link) -> Bool {
  opaque

  every other: Link {
    if town.has(other) and other.start == link.start and other.street == link.street {
      heading(other) != heading(link) or other.to == link.to
    }
  }
}

// Returns the nearest point of the compass. The tangent of 22.5 degrees is the root of 2, less 1.
fn heading(link: Link) -> Compass {
  (x, y) = (link.to.x - link.from.x, link.to.y - link.from.y)
  square = (x.abs() + y.abs()) * (x.abs() + y.abs())
  if square < 2 * x * x {
    return if x > 0 { :east } else { :west }
  }

  if square < 2 * y * y {
    return if y > 0 { :south } else { :north }
  }

  if y > 0 {
    return if x > 0 { :southeast } else { :southwest }
  }

  if x > 0 { :northeast } else { :northwest }
}

fn turn_between(before: Point, after: Point) -> Turn {
  clockwise = before.cross(after).atan2(before.dot(after)).to_degrees()
  (degrees, is_right) = (clockwise.abs(), clockwise > 0.0)
  if degrees < 20.0 { return :straight }
  if degrees < 55.0 {
    return if is_right { :bear_right } else { :bear_left }
  }

  if degrees < 125.0 {
    return if is_right { :right } else { :left }
  }

  if before.cross(after) == 0.0 { return :back }
  if is_right { :sharp_right } else { :sharp_left }
}

// Returns whether a runner who just keeps to the street would go from one link to the next.
fn carries_on(town: Town, before: Link, after: Link) -> Bool {
  claim if result { is_only_way_on(town, before, after) }

  after.street == before.street
    and after.to != before.from
    and turn_between(span(before), span(after)) is :straight | :bear_left | :bear_right
    and town.links_from(after.start).all(other => {
      other.street != after.street or other.to == before.from or other.to == after.to
    })
}

// Returns whether a name and a heading are enough to pick this link at its junction.
fn is_picked_by_heading(town: Town, link: Link) -> Bool {
  claim result == is_only_way_out(town, link)

  town.links_from(link.start).all(other => {
    other.street != link.street or heading(other) != heading(link) or other.to == link.to
  })
}

// Returns where the step that starts with link `first` ends. If its heading leaves a choice, it's
// only that link, so that the point it leads to settles the matter.
fn end_of_step(town: Town, links: [Link], first: Size) -> Size {
  claim first < result <= links.size
  claim result == first + 1 or is_only_way_out(town, links[first])
  claim every i in first + 1..result { is_only_way_on(town, links[i - 1], links[i]) }

  var end = first + 1
  if not is_picked_by_heading(town, links[first]) { return end }
  while end < links.size and carries_on(town, links[end - 1], links[end]) { end += 1 }
  end
}

// Each step's length is the difference of two rounded totals, so that rounding errors don't add up.
fn steps(town: Town, route: Route) -> List<Step> {
  proved require route.is_in(town)
  claim result.sum(step => step.meters) == route.meters()

  // The steps' runs make up the route, and each step can be followed in just that one way.
  claim result.flat_map(step => step.run) == route.links
  claim every step in result { describes(town, step, step.run) }

  // No step spans two parts, and each part's length is the sum of its steps.
  claim every part: Part {
    result.flat_map(step => step.run_in(part)) == route.links_in(part)
  }

  claim every part: Part {
    if route.meters_in(part) returns meters { result.sum(step => step.meters_in(part)) == meters }
  }

  // It says "straight to" just where its name and heading leave a choice.
  claim every step in result {
    step.run.size > 0 and step.is_straight != is_only_way_out(town, step.run[0])
  }

  links = route.links[..]
  var all = List<Step>(), first: Size = 0, nanometers: i128 = 0
  while first < links.size {
    invariant first <= links.size and nanometers == links[..first].sum(link => i128(link.length))
    invariant all.sum(step => step.meters) == to_meters(nanometers)
    invariant all.flat_map(step => step.run) == links[..first]
    invariant every each_part: Part { covers_part(all, route, each_part, first) }

    part = route.part_at(first)
    end = end_of_step(town, links[..route.bounds_of(part).1], first)
    length = links[first..end].sum(link => i128(link.length))
    step = Step {
      part,
      turn: if first == 0 {
        :start
      } else {
        turn_between(span(links[first - 1]), span(links[first]))
      },
      street: links[first].street,
      heading: heading(links[first]),
      meters: to_meters(nanometers + length) - to_meters(nanometers),
      is_straight: not is_picked_by_heading(town, links[first]),
      end: links[end - 1].to,
      run: proof_only(links[first..end]),
    }

    proof stretch_is_described(town, step, links[first..end])
    all.push(step)
    (first, nanometers) = (end, nanometers + length)
  }

  all
}

pub fn text(town: Town, route: Route) -> Text {
  proved require route.is_in(town)

  all = steps(town, route)
  var lines = ""
  for index, step in all {
    is_marked = route.is_from_home and step.part is :drawing
    if is_marked and all.get(index - 1)?.part != Part.drawing {
      lines.add("     Drawing starts here.\n")
    }

    number = "{index + 1}".pad_start(3)
    to = if step.is_straight { "straight to" } else { "to" }
    lines.add("{number}. {step.turn.words} {town.street_names[step.street]}, ")
    lines.add("heading {step.heading.name}, for {step.meters} m {to} {step.end.x},{step.end.y}\n")
    if is_marked and all.get(index + 1)?.part != Part.drawing {
      lines.add("     Drawing ends here.\n")
    }
  }

  lines
}
