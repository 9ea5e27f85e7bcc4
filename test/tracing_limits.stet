// Compares the quick tracer with Dijkstra's algorithm where rounding is at its worst: in the
// largest town, with the most points, on the longest routes, and where two routes all but tie.
import parallel
import random { Rng }
import /src/cells { max_side }
import /src/doodle { max_points }
import /src/geometry { Point, point }
import /src/network { Network }
import /src/sweeping { Rates, Sweeper, Unsure }
import /src/town { Town }
import /src/town_file
import /src/tracing { Costs }

const edge = max_side - 1

// One sweeper does all of a town's outlines, so that anything that it leaves behind would show.
type Trial {
  town: Town,
  network: Network,
  sweeper: Sweeper,
  answered: Size = 0,  // how many routes the sweeps found by themselves
  most_links: Size = 0,
}

fn Trial.new(streets: Str) -> Trial {
  town = town_file.parse("town {max_side} {max_side} 1\n{streets}")
  network = Network.of(town) else panic("no junction is busy")
  Trial { town, network, sweeper: Sweeper() }
}

fn Trial.compare(edit self, outline: [Point], reach: F64) {
  is_loop = outline[0] == outline[outline.size - 1]
  quick = @sweeper.trace_outline(@town, @network, outline, is_loop, reach)
  if quick?.links != tracing.trace_outline(@town, outline, is_loop, reach)?.links {
    panic("the two tracers' routes differ")
  }

  @compare_costs(outline, Costs { reach, is_loop: false })
  if is_loop { @compare_costs(outline, Costs { reach, is_loop }) }
}

fn Trial.compare_costs(edit self, outline: [Point], costs: Costs) {
  swept = @sweeper.best_run(@network, outline, costs.is_loop, costs.reach) catch Unsure {} {
    return
  }

  run = swept else return
  plain = tracing.cheapest_run(@town, outline, costs) else panic("only the sweeps found a run")
  margin = Rates.of(@network, outline, costs).margin(run.cost)
  if run.links != plain.links or (run.cost - plain.cost).abs() > margin / 10.0 {
    panic("the two tracers' costs aren't well within the margin")
  }

  if costs.is_loop { return }
  @answered += 1
  @most_links = max(@most_links, run.links.size)
}

// A tracer that always gave up would agree with Dijkstra's too.
fn Trial.finish(self, name: Str, least_answered: Size, least_links: Size) {
  if @answered < least_answered or @most_links < least_links {
    panic("{name}: the sweeps found only {@answered} routes, of up to {@most_links} links")
  }
}

// Streets between `count` by `count` points, in the town's far corner.
fn lattice(count: Size, spacing: Size, jitter: Size, edit rng: Rng) -> Text {
  points = List.filled_by(count * count, i => {
    (x, y) = (edge - i % count * spacing, edge - i / count * spacing)
    "{x - rng.below(jitter + 1)},{y - rng.below(jitter + 1)}"
  })

  var text = ""
  for line in 0..count {
    text.add("Row: {points.chunk(line, count).join(" ")}\n")
    text.add("Column: {List.filled_by(count, i => copy points[i * count + line]).join(" ")}\n")
  }

  text
}

// Tries scribbles within `span` cells of the far corner, at the planner's least and greatest reach.
fn Trial.scribble(edit self, span: F64, corner_counts: [Int], edit rng: Rng) {
  for i, corners in corner_counts {
    var path = List.filled_by(
      corners,
      _ => point(F64(edge) - span * rng.float(), F64(edge) - span * rng.float()),
    )
    if i % 2 == 1 { path.push(path[0]) }
    outline = geometry.even_points_on_corners(path, max_points)
    for part in [240.0, 60.0, 15.0] { @compare(outline, geometry.length(outline) / part) }
  }
}

// The outline runs between two mirrored sides of an island, and a hair closer to one of them.
fn near_ties(edit rng: Rng) {
  var trial =
    Trial("A: 9,19 3009,4019 4505,6022 6009,8019 7209,9619\nB: 3009,4019 4513,6016 6009,8019")
  for _ in 0..3000 {
    hair = point(0.8, -0.6).scale((rng.float() - 0.5) * (0.1).powi(rng.below(16)))
    path = [point(9.0, 19.0) + hair, point(7209.0, 9619.0) + hair]
    outline = geometry.even_points(path, 3 + rng.below(max_points - 2))

    // Each side's tip is 5 cells off the middle, so the first reach all but touches them.
    trial.compare(outline, if rng.below(2) == 0 { 5.0 } else { 50.0 })
  }

  trial.finish("near ties", 100, 4)
}

fn longest_routes() {
  var trial = Trial("Long: {List.filled_by(max_side, i => "{i},{i}").join(" ")}")
  trial.compare(geometry.even_points([point(0.2, 0.1), point(9998.7, 9998.9)], max_points), 59.0)
  trial.finish("a point in each cell", 1, 9000)

  // Every leg crosses the whole town, which is the longest stroke that fits. With a thousand links
  // to a leg, the sweeps leave it to Dijkstra's algorithm.
  for (count, least_answered) in [(100, 1), (1000, 0)] {
    spacing = edge / (count - 1)
    points = List.filled_by(count, i => "{spacing * i},{spacing * i + i % 3}")
    ends = [point(0.3, 0.1), point(1.0, 1.0).scale(F64(spacing * (count - 1)))]
    var laps = Trial("Long: {points.join(" ")}")
    laps.compare(List.filled_by(max_points, i => ends[i % 2]), 59.0)
    laps.finish("laps of {count} points", least_answered, 25_000 * least_answered)
  }
}

fn whole_town(edit rng: Rng) {
  var trial = Trial(lattice(25, 410, 100, edit rng))
  trial.scribble(9900.0, [3, 4, 8, 30, 100, 256], edit rng)
  trial.finish("the whole town", 9, 500)
}

fn far_corner(other_streets: Str, edit rng: Rng) {
  var trial = Trial(lattice(60, 4, 2, edit rng) + other_streets)
  trial.scribble(230.0, [3, 3, 4, 4, 5, 5, 6, 6], edit rng)
  trial.finish("the far corner", 6, 100)
}

fn perfect_grid(edit rng: Rng) {
  var trial = Trial(lattice(25, 400, 0, edit rng))
  trial.scribble(9600.0, [2, 3, 4, 5, 6, 7], edit rng)
  trial.finish("a perfect grid", 6, 50)
}

fn main() {
  parallel.each_index(6, number => {
    var rng = random.new(number)
    match number {
      0 => near_ties(edit rng)
      1 => longest_routes()
      2 => whole_town(edit rng)
      3 => far_corner("", edit rng)
      // One long street widens the margin for all of the short ones.
      4 => far_corner("Highway: 0,0 {edge},{edge}", edit rng)
      else => perfect_grid(edit rng)
    }
  })
}
