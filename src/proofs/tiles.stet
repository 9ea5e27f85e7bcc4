// Why a job finds exactly the winners of its tile's patches.
part of search

spec data Job { field: Field, stencil: Stencil, shape: Int, cutoff: Int }

spec fn allows(hurdle: Hurdle?, cutoff: Int) -> Bool {
  if hurdle is some(known) { known.allows(cutoff) } else { true }
}

// Says that a match is the best placement of a stencil in its patch.
spec fn wins(field: Field, stencil: Stencil, place: Match) -> Bool {
  opaque

  claim if result {
    0 <= place.x < stencil.columns
      and 0 <= place.y < stencil.rows
      and place.score == stencil.score(field, place.x, place.y)
  }

  0 <= place.x < stencil.columns
    and 0 <= place.y < stencil.rows
    and place.score == stencil.score(field, place.x, place.y)
    and every y in patch_start(place.y)..patch_start(place.y) + patch_side {
      every x in patch_start(place.x)..patch_start(place.x) + patch_side {
        if x < stencil.columns and y < stencil.rows {
          is_no_worse(place.score, place.y, place.x, stencil.score(field, x, y), y, x)
        }
      }
    }
}

spec fn Job.wants(self, place: Match) -> Bool {
  place.shape == @shape and place.score <= @cutoff and wins(@field, @stencil, place)
}

// Says that a list has gained each match that the job wants from an area, once, and nothing else.
spec fn Job.has_added(
  self,
  before: [Match],
  after: [Match],
  left: Int,
  top: Int,
  width: Int,
  height: Int,
) -> Bool {
  every place: Match {
    after.count_of(place)
      == before.count_of(place)
        + Int(left <= place.x < left + width and top <= place.y < top + height and @wants(place))
  }
}

spec fn Job.is_good(self, x: Int, y: Int) -> Bool {
  x < @stencil.columns and @stencil.score(@field, x, y) <= @cutoff
}

// Says that each of a run's first rows has its bit set, if it has a good placement.
spec fn Job.has_hopes(self, rows: u16, left: Int, top: Int, height: Int) -> Bool {
  every y in top..top + height {
    every x in left..left + lanes {
      if @is_good(x, y) { has_bit(rows, y - top) }
    }
  }
}

// Says that no good placement in a column's first rows beats the one that its lane keeps.
spec fn Job.leads_column(self, score: Int, y: Int, x: Int, top: Int, height: Int) -> Bool {
  ((score == worst_score and y == top)
      or (top <= y < top + height and score == @stencil.score(@field, x, y)))
    and every other in top..top + height {
      if @is_good(x, other) {
        is_no_worse(score, y, x, @stencil.score(@field, x, other), other, x)
      }
    }
}

proof fn areas_join_across(
  job: Job,
  before: [Match],
  between: [Match],
  after: [Match],
  left: Int,
  top: Int,
  width: Int,
  more: Int,
) {
  require width >= 0, more >= 0
  require job.has_added(before, between, left, top, width, patch_side)
  require job.has_added(between, after, left + width, top, more, patch_side)
  claim job.has_added(before, after, left, top, width + more, patch_side)
}

proof fn no_hope_adds_nothing(job: Job, found: [Match], left: Int, top: Int) {
  require job.has_hopes(0, left, top, min(patch_side, job.stencil.rows - top))
  claim job.has_added(found, found, left, top, lanes, patch_side)
}

// Says that every good placement in the block at (x, y) passed the screen.
spec fn Job.has_passed(self, passes: [u8; block_width], x: Int, y: Int) -> Bool {
  every k in 0..block_width {
    every row in 0..block_height {
      if not has_bit(passes[k], row) { not @is_good(x + k, y + row) }
    }
  }
}

proof fn good_placement_passes(
  job: Job,
  passes: [u8; block_width],
  x: Int,
  y: Int,
  k: Int,
  row: Int,
) {
  require job.has_passed(passes, x, y),
    0 <= k < block_width,
    0 <= row < block_height,
    job.is_good(x + k, y + row)
  claim has_bit(passes[k], row)
}

proof fn failed_block_has_no_hope(
  job: Job,
  passes: [u8; block_width],
  hopes: u16,
  left: Int,
  top: Int,
  done: Int,
  first: Int,
) {
  require 0 <= first <= lanes,
    job.has_passed(passes, left, top + done),
    every k in 0..block_width { passes[k] == 0 }
  require job.has_hopes(hopes, left + first, top, done)
  claim job.has_hopes(hopes, left + first, top, done + block_height)

  prove every y in top + done..top + done + block_height {
    every x in left + first..left + first + lanes {
      if job.is_good(x, y) { has_bit(hopes, y - top) }
    }
  } by {
    good_placement_passes(job, passes, left, top + done, x - left, y - top - done)
  }
}

proof fn block_adds_hopes(
  job: Job,
  passes: [u8; block_width],
  hopes: u16,
  rows: u16,
  left: Int,
  top: Int,
  done: Int,
  first: Int,
) {
  require 0 <= first <= lanes,
    0 <= done <= patch_side - block_height,
    job.has_passed(passes, left, top + done)
  require every row in 0..block_height {
    every k in first..min(first + lanes, job.stencil.columns - left) {
      if has_bit(passes[k], row) { has_bit(rows, row) }
    }
  }

  require job.has_hopes(hopes, left + first, top, done)
  claim job.has_hopes(hopes | (rows <<% done), left + first, top, done + block_height)

  prove every y in top..top + done + block_height {
    every x in left + first..left + first + lanes {
      if job.is_good(x, y) { has_bit(hopes | (rows <<% done), y - top) }
    }
  } by {
    rows_are_set(hopes, rows, done, y - top)
    if y >= top + done {
      good_placement_passes(job, passes, left, top + done, x - left, y - top - done)
    }
  }
}

proof fn skipped_rows_keep_lead(
  job: Job,
  score: Int,
  y: Int,
  left: Int,
  lane: Int,
  top: Int,
  rows: u16,
  done: Int,
  next: Int,
) {
  require 0 <= lane < lanes, 0 <= done <= next <= min(patch_side, job.stencil.rows - top)
  require job.has_hopes(rows, left, top, min(patch_side, job.stencil.rows - top))
  require every row in done..next { not has_bit(rows, row) }
  require job.leads_column(score, y, left + lane, top, done)
  claim job.leads_column(score, y, left + lane, top, next)

  prove every other in top + done..top + next { not job.is_good(left + lane, other) }
}

spec fn Job.leads_run(self, least: Run, ys: Run, left: Int, top: Int) -> Bool {
  every lane in 0..lanes {
    @leads_column(least[lane], ys[lane], left + lane, top, min(patch_side, @stencil.rows - top))
  }
}

proof fn best_lane_wins(
  job: Job,
  least: Run,
  ys: Run,
  left: Int,
  top: Int,
  first: Int,
  winner: Match,
) {
  require left >= 0, left % patch_side == 0, 0 <= top < job.stencil.rows, top % patch_side == 0
  require first == 0 or first == patch_side, job.leads_run(least, ys, left, top)
  require first <= winner.x - left < first + patch_side, winner.x < job.stencil.columns
  require winner.score == least[winner.x - left],
    winner.y == ys[winner.x - left],
    winner.score <= job.cutoff
  require every lane in first..first + patch_side {
    if left + lane < job.stencil.columns and least[lane] <= job.cutoff {
      is_no_worse(winner.score, winner.y, winner.x, least[lane], ys[lane], left + lane)
    }
  }

  claim top <= winner.y < top + patch_side and wins(job.field, job.stencil, winner)

  height = min(patch_side, job.stencil.rows - top)
  prove job.leads_column(winner.score, winner.y, winner.x, top, height)
  prove winner.score == job.stencil.score(job.field, winner.x, winner.y) by {
    cases job.is_good(winner.x, top)
  }

  prove patch_start(winner.x) == left + first and patch_start(winner.y) == top
  prove every y in top..top + height {
    every x in left + first..left + first + patch_side {
      if x < job.stencil.columns {
        is_no_worse(winner.score, winner.y, winner.x, job.stencil.score(job.field, x, y), y, x)
      }
    }
  } by {
    prove job.leads_column(least[x - left], ys[x - left], x, top, height)
    cases job.is_good(x, y)
  }
}

proof fn winner_is_added(job: Job, found: [Match], left: Int, top: Int, winner: Match) {
  require left % patch_side == 0, top % patch_side == 0, job.wants(winner)
  require left <= winner.x < left + patch_side, top <= winner.y < top + patch_side
  claim job.has_added(found, found + [winner], left, top, patch_side, patch_side)

  // A patch has only one winner.
  prove every place: Match {
    if left <= place.x < left + patch_side
        and top <= place.y < top + patch_side
        and job.wants(place) {
      place == winner
    }
  } by {
    prove patch_start(place.x) == left and patch_start(place.y) == top
    prove patch_start(winner.x) == left and patch_start(winner.y) == top
    prove is_no_worse(
      winner.score,
      winner.y,
      winner.x,
      job.stencil.score(job.field, place.x, place.y),
      place.y,
      place.x,
    )
    prove is_no_worse(
      place.score,
      place.y,
      place.x,
      job.stencil.score(job.field, winner.x, winner.y),
      winner.y,
      winner.x,
    )
  }
}

proof fn bad_lanes_add_nothing(
  job: Job,
  found: [Match],
  least: Run,
  ys: Run,
  left: Int,
  top: Int,
  first: Int,
) {
  require 0 <= first <= lanes - patch_side, job.leads_run(least, ys, left, top)
  require every lane in first..first + patch_side {
    left + lane >= job.stencil.columns or least[lane] > job.cutoff
  }

  claim job.has_added(found, found, left + first, top, patch_side, patch_side)

  prove every place: Match {
    if first <= place.x - left < first + patch_side and top <= place.y < top + patch_side {
      not job.wants(place)
    }
  } by {
    prove job.leads_column(
      least[place.x - left],
      ys[place.x - left],
      place.x,
      top,
      min(patch_side, job.stencil.rows - top),
    )
    cases job.is_good(place.x, place.y)
  }
}

// What the masks and shifts do to each bit.
proof fn all_rows_are_set() {
  claim every row in 0..16 { has_bit(0xffff, row) } by bits
}

proof fn first_rows_are_kept(rows: u16, height: Int) {
  require 0 <= height <= 16
  claim every row in 0..64 {
    has_bit(rows & u16((1 << height) - 1), row) == (row < height and has_bit(rows, row))
  } by bits
}

proof fn first_lanes_are_kept(mask: u64, count: Int) {
  require 0 <= count <= 32
  claim every lane in 0..32 {
    has_bit(mask & ((u64(1) <<% count) -% 1), lane) == (lane < count and has_bit(mask, lane))
  } by bits
}

proof fn patch_lanes_are_kept(mask: u64, first: Int) {
  require 0 <= first <= 16
  claim every lane in 0..64 {
    has_bit(mask & (u64(0xffff) <<% first), lane)
      == (first <= lane < first + 16 and has_bit(mask, lane))
  } by bits
}

proof fn bit_is_tested(byte: u8, row: Int) {
  require 0 <= row < 8, has_bit(byte, row)
  claim byte & (u8(1) << row) != 0 by bits
}

proof fn column_is_kept(mask: u64, count: Int, k: Int) {
  require 0 <= k < count <= 64, has_bit(mask, k)

  spec kept = mask <<% (64 - count) >> (64 - count)
  claim if k < 32 { u32.wrap(kept) != 0 } else { kept >> 32 != 0 } by bits
}

proof fn row_is_set(rows: u16, is_set: Bool, row: Int) {
  require 0 <= row < 4
  claim every n in 0..4 {
    has_bit(rows | (u16(is_set) << row), n) == (has_bit(rows, n) or (n == row and is_set))
  } by bits
}

proof fn rows_are_set(hopes: u16, rows: u16, done: Int, row: Int) {
  require 0 <= done < 16, 0 <= row < 16
  claim has_bit(hopes | (rows <<% done), row)
    == (has_bit(hopes, row) or has_bit(rows, row - done)) by bits
}
