// Why a job finds exactly the winners of its tile's patches.
part of search

spec data Job { field: Field, stencil: Stencil, shape: Int, cutoff: Int }

spec fn allows(hurdle: Hurdle?, cutoff: Int) -> Bool {
  if hurdle is some(known) { known.allows(cutoff) } else { true }
}

// Says that a match is the best allowed placement of a stencil in its patch.
spec fn wins(field: Field, stencil: Stencil, place: Match) -> Bool {
  opaque

  claim if result {
    0 <= place.x < stencil.columns
      and 0 <= place.y < stencil.rows
      and stencil.allows(place.x, place.y)
      and place.score == stencil.score(field, place.x, place.y)
  }

  0 <= place.x < stencil.columns
    and 0 <= place.y < stencil.rows
    and stencil.allows(place.x, place.y)
    and place.score == stencil.score(field, place.x, place.y)
    and every y in patch_start(place.y)..patch_start(place.y) + patch_side {
      every x in patch_start(place.x)..patch_start(place.x) + patch_side {
        if x < stencil.columns and y < stencil.rows and stencil.allows(x, y) {
          is_no_worse(place.score, place.y, place.x, stencil.score(field, x, y), y, x)
        }
      }
    }
}

spec fn Job.wants(self, place: Match) -> Bool {
  place.shape == @shape and place.score <= @cutoff and wins(@field, @stencil, place)
}

// Says that a list has gained each match that the job wants from an area, once, and nothing else.
spec fn Job.has_added(
  self,
  before: [Match],
  after: [Match],
  left: Int,
  top: Int,
  width: Int,
  height: Int,
) -> Bool {
  every place: Match {
    after.count_of(place)
      == before.count_of(place)
        + Int(left <= place.x < left + width and top <= place.y < top + height and @wants(place))
  }
}

spec fn Job.is_good(self, x: Int, y: Int) -> Bool {
  x < @stencil.columns and @stencil.allows(x, y) and @stencil.score(@field, x, y) <= @cutoff
}

// Says that each of a run's first rows has its bit set, if it has a good placement.
spec fn Job.has_hopes(self, rows: u16, left: Int, top: Int, height: Int) -> Bool {
  every y in top..top + height {
    every x in left..left + lanes {
      if @is_good(x, y) { has_bit(rows, y - top) }
    }
  }
}

// Says that no good placement in a column's first rows beats the one that its lane keeps.
spec fn Job.leads_column(self, score: Int, y: Int, x: Int, top: Int, height: Int) -> Bool {
  ((score == worst_score and y == no_row)
      or (top <= y < top + height
        and @stencil.allows(x, y)
        and score == @stencil.score(@field, x, y)))
    and every other in top..top + height {
      if @is_good(x, other) {
        y != no_row and is_no_worse(score, y, x, @stencil.score(@field, x, other), other, x)
      }
    }
}

proof fn skipped_rows_keep_lead(
  job: Job,
  score: Int,
  y: Int,
  left: Int,
  lane: Int,
  top: Int,
  rows: u16,
  done: Int,
  next: Int,
) {
  require 0 <= lane < lanes, 0 <= done <= next <= min(patch_side, job.stencil.rows - top)
  require job.has_hopes(rows, left, top, min(patch_side, job.stencil.rows - top))
  require every row in done..next { not has_bit(rows, row) }
  require job.leads_column(score, y, left + lane, top, done)
  claim job.leads_column(score, y, left + lane, top, next)
}

spec fn Job.leads_run(self, least: Run, ys: Run, left: Int, top: Int) -> Bool {
  every lane in 0..lanes {
    @leads_column(least[lane], ys[lane], left + lane, top, min(patch_side, @stencil.rows - top))
  }
}

proof fn best_lane_wins(
  job: Job,
  least: Run,
  ys: Run,
  left: Int,
  top: Int,
  first: Int,
  winner: Match,
) {
  require left >= 0, left % patch_side == 0, 0 <= top < job.stencil.rows, top % patch_side == 0
  require first == 0 or first == patch_side, job.leads_run(least, ys, left, top)
  require first <= winner.x - left < first + patch_side, winner.x < job.stencil.columns
  require winner.score == least[winner.x - left],
    winner.y == ys[winner.x - left],
    winner.score <= job.cutoff,
    winner.y != no_row
  require every lane in first..first + patch_side {
    if left + lane < job.stencil.columns and least[lane] <= job.cutoff and ys[lane] != no_row {
      is_no_worse(winner.score, winner.y, winner.x, least[lane], ys[lane], left + lane)
    }
  }

  claim top <= winner.y < top + patch_side and wins(job.field, job.stencil, winner)
}

proof fn winner_is_added(job: Job, found: [Match], left: Int, top: Int, winner: Match) {
  require left % patch_side == 0, top % patch_side == 0, job.wants(winner)
  require left <= winner.x < left + patch_side, top <= winner.y < top + patch_side
  claim job.has_added(found, found + [winner], left, top, patch_side, patch_side)

  // A patch has only one winner.
  prove every place: Match {
    if left <= place.x < left + patch_side
        and top <= place.y < top + patch_side
        and job.wants(place) {
      place == winner
    }
  }
}

proof fn column_is_kept(mask: u64, count: Int, k: Int) {
  require 0 <= k < count <= 64, has_bit(mask, k)

  spec kept = mask <<% (64 - count) >> (64 - count)
  claim if k < 32 { u32.wrap(kept) != 0 } else { kept >> 32 != 0 } by bits
}
