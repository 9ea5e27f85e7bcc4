// Where a town's blocks repeat, so does a pose's best placement, and its copies may be all of the
// matches. They'd all give one drawing, at every reach, so the first of them stands for the rest.
part of planner

// Matches with the same pose and score are taken for copies if, of a sample of up to this many, at
// least that many just repeat an earlier one's drawing. Chance alone gives far fewer.
const sample_size = 16
const least_repeats = 6

// The matches have to be in the search's order, which puts copies side by side.
fn Job.without_repeats(self, matches: [Placement], reach: F64) -> List<Placement> {
  ties = matches.chunks_by(place => (place.pose, place.score))
  parallel.map(ties, tied => @merge_copies(tied, reach)).flat_map(kept => kept)
}

// Returns whether copies have taken the places of other matches, and may be the wrong length. A
// wider reach may bring them to the right one, but only by cutting the doodle's corners.
fn Traced.is_crowded(self) -> Bool {
  @reason is :wrong_length and @drawn.any(place => place.copies > 1)
}

// A score alone can't show that matches are copies, since it doesn't say how the streets connect.
fn Job.merge_copies(self, tied: [Placement], reach: F64) -> List<Placement> {
  if tied.size <= least_repeats { return copy tied }

  count = min(tied.size, sample_size)
  sample = List.filled_by(count, i => tied[i * tied.size / count])
  var kept = @one_for_each_drawing(sample, reach)
  if count - kept.size < least_repeats { return copy tied }

  // One of the others may still differ, but looking could take seconds where routes tie.
  if not kept.any(place => @is_slow_to_trace(place, reach)) {
    kept = @one_for_each_drawing(tied, reach)
  }

  copies = tied.sum(place => place.copies) / kept.size
  kept.map(place => Placement { ..place, copies })
}

// Leaves out each match that gives an earlier one's drawing. Drawings are told apart, wherever they
// lie, by their length and where they start in the placement.
fn Job.one_for_each_drawing(self, matches: [Placement], reach: F64) -> List<Placement> {
  marks = parallel.map(matches, place => {
    var sweeper = Sweeper()
    (outline, cells) = (place.outline(@doodle), reach * place.pose.length)
    drawing =
      sweeper.trace_outline(@town, @network, outline, @doodle.is_loop, cells) else return none
    (drawing.nanometers, drawing.start().x - place.x, drawing.start().y - place.y)
  })

  var kept = List<Placement>()
  for i, mark in marks {
    if mark is none or not marks[..i].has(mark) { kept.push(matches[i]) }
  }

  kept
}

// Returns whether the sweeps leave a match to Dijkstra's algorithm.
fn Job.is_slow_to_trace(self, place: Placement, reach: F64) -> Bool {
  var sweeper = Sweeper()
  (outline, cells) = (place.outline(@doodle), reach * place.pose.length)
  _ = sweeper.best_run(@network, outline, @doodle.is_loop, cells) catch Unsure {} { return true }
  false
}
