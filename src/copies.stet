// Where a town's blocks are all alike, a pose's best placement has copies all over it, and they may
// be all of the matches. They'd give one drawing, at every reach, so the first stands for the rest.
import parallel
import ./drawings { Tracer }
import ./poses { Placement }
import ./sweeping { Sweeper }

// Matches with the same pose and score are taken for copies if, of a sample of up to this many, at
// least that many give an earlier one's drawing. Chance alone gives far fewer.
const sample_size = 16
const least_copies = 6

// The first of some matches that give one drawing, and how many of them there are.
pub data Copies { first: Placement, count: Size = 1 }

// The matches have to be in the search's order, which puts copies side by side.
pub fn merge_copies(tracer: Tracer, matches: [Copies], reach: F64) -> List<Copies> {
  ties = matches.chunks_by(each => (each.first.pose, each.first.score))
  parallel.map(ties, tied => merge_tied(tracer, tied, reach)).flat_map(kept => kept)
}

// A score alone can't show that matches are copies, since it doesn't say how the streets connect.
fn merge_tied(tracer: Tracer, tied: [Copies], reach: F64) -> List<Copies> {
  if tied.size <= least_copies { return copy tied }

  sampled = min(tied.size, sample_size)
  sample = List.filled_by(sampled, i => tied[i * tied.size / sampled].first)
  var kept = one_for_each_drawing(tracer, sample, reach)
  if sampled - kept.size < least_copies { return copy tied }

  // One of the others may still differ, but looking could take seconds where routes tie.
  if not kept.any(place => tracer.is_slow_to_draw(place, reach)) {
    kept = one_for_each_drawing(tracer, tied.map(each => each.first), reach)
  }

  count = tied.sum(each => each.count) / kept.size
  kept.map(first => Copies { first, count })
}

// Leaves out each match that gives an earlier one's drawing. Drawings are told apart, wherever they
// lie, by their length and where they start in the placement.
fn one_for_each_drawing(tracer: Tracer, matches: [Placement], reach: F64) -> List<Placement> {
  marks = parallel.map(matches, place => {
    var sweeper = Sweeper()
    drawing = tracer.draw(place, reach, edit sweeper) else return none
    start = drawing.route.start()
    (drawing.route.nanometers, start.x - place.x, start.y - place.y)
  })

  var kept = List<Placement>()
  for i, mark in marks {
    if mark is none or not marks[..i].has(mark) { kept.push(matches[i]) }
  }

  kept
}
