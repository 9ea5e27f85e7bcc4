// Why a step can be followed in only one way.
part of directions

// Says that a street goes on only by this link, apart from the way back.
spec fn is_only_way_on(town: Town, before: Link, after: Link) -> Bool {
  opaque

  claim if result { after.street == before.street and after.to != before.from }

  after.street == before.street and after.to != before.from and every other: Link {
    if town.has(other) and other.start == after.start and other.street == after.street {
      other.to == before.from or other.to == after.to
    }
  }
}

spec fn has_no_fork(town: Town, run: [Link]) -> Bool {
  every i in 1..run.size {
    run[i].from == run[i - 1].to and is_only_way_on(town, run[i - 1], run[i])
  }
}

proof fn stretch_is_described(town: Town, step: Step, run: [Link]) {
  require run.size > 0, has_no_fork(town, run), every link in run { town.has(link) }
  require step.street == run[0].street,
    step.heading == heading(run[0]),
    step.end == run[run.size - 1].to
  require if step.is_straight { run.size == 1 } else { is_only_way_out(town, run[0]) }
  require -meter < run.sum(link => i128(link.length)) - meter * step.meters < meter
  claim describes(town, step, run)

  prove every other: List<Link> {
    if obeys(town, other, step) and other[0].from == run[0].from { other == run }
  } by {
    runs_start_alike(town, step, run, other, min(run.size, other.size))
    if run.size <= other.size {
      runs_stop_alike(town, step, run, other)
    } else {
      runs_stop_alike(town, step, other, run)
    }
  }
}

proof fn runs_start_alike(town: Town, step: Step, run: [Link], other: [Link], count: Int) {
  require obeys(town, run, step), obeys(town, other, step), other[0].from == run[0].from
  require step.is_straight or is_only_way_out(town, run[0])
  require has_no_fork(town, run), 1 <= count <= min(run.size, other.size)
  claim every i in 0..count { other[i] == run[i] }

  last = count - 1
  towns.ends_decide_link(town, run[last], other[last])
  if last > 0 { runs_start_alike(town, step, run, other, last) }
}

// To pass a step's end and come back to it takes at least two meters, which its distance would
// show.
proof fn runs_stop_alike(town: Town, step: Step, short: [Link], long: [Link]) {
  require obeys(town, short, step), obeys(town, long, step), short.size <= long.size
  require every i in 0..short.size { short[i] == long[i] }
  claim short.size == long.size

  if long.size > short.size {
    towns.ends_decide_link(town, long[short.size], long[short.size])
  }

  if long.size > short.size + 1 {
    towns.ends_decide_link(town, long[short.size + 1], long[short.size + 1])
    prove long == short + [long[short.size], long[short.size + 1]] + long[short.size + 2..]
  }
}

// Says that the steps so far hold just as much of a part as lies before link `done`.
spec fn covers_part(steps: [Step], route: Route, part: Part, done: Size) -> Bool {
  (first, end) = (min(route.bounds_of(part).0, done), min(route.bounds_of(part).1, done))
  steps.flat_map(step => step.run_in(part)) == route.links[first..end]
    and steps.sum(step => step.meters_in(part))
      == to_meters(length_of(route.links[..end])) - to_meters(length_of(route.links[..first]))
}
