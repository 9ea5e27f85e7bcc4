// One job of the search: the best placements of one shape in one tile of the town.
part of search

// Adds the winner of each of a tile's patches, if it scores no more than the cutoff.
simd fn Search.search_tile(
  self,
  stencil: Stencil,
  shape: Size,
  corner: (Size, Size),
  hurdle: Hurdle?,
  cutoff: Size,
  edit found: List<Match>,
) {
  spec job = Job { field: @field, stencil, shape, cutoff }
  proved require @screen.is_of(@field), allows(hurdle, cutoff)
  proved require corner.0 % patch_side == 0, corner.1 % patch_side == 0
  claim job.has_added(old found, found, corner.0, corner.1, tile_width, tile_height)

  left = corner.0
  if left >= stencil.columns or corner.1 >= stencil.rows { return }
  if @screen.bounds.lowest_score(@field, stencil, left, corner.1) > cutoff { return }

  for top in corner.1..min(corner.1 + tile_height, stencil.rows) by patch_side {
    invariant top % patch_side == 0
    invariant job.has_added(old found, found, left, corner.1, tile_width, top - corner.1)

    if stencil.leash is some(leash) and leash.misses(left, top, tile_width, patch_side) { continue }

    height = min(patch_side, stencil.rows - top)
    var hopes = [u16(0xffff); runs]
    if hurdle is some(known) {
      hopes = @screen_rows(stencil, known, left, top, height, proof_only(job))
    }

    prove every run in 0..runs { job.has_hopes(hopes[run], left + run * lanes, top, height) }

    spec above = found
    for run in 0..min(tile_width, stencil.columns - left).ceil_div(lanes) {
      invariant job.has_added(above, found, left, top, run * lanes, patch_side)

      rows = hopes[run] & u16((1 << height) - 1)
      if rows != 0 {
        @score_rows(stencil, shape, left + run * lanes, top, rows, cutoff, edit found)
      }
    }
  }
}

// How many runs of placements fit across a tile.
const runs = tile_width / lanes

// Returns, for each run of placements, a bit for each row where one may score within the cutoff.
// Blocks are screened from west to east, since each reads half of the cache lines that the last
// did.
inline fn Search.screen_rows(
  self,
  stencil: Stencil,
  hurdle: Hurdle,
  left: Size,
  top: Size,
  height: Size,
  job: ProofOnly<Job>,
) -> [u16; runs] {
  proved require job.field == @field, job.stencil == stencil
  proved require @screen.is_of(@field), hurdle.allows(job.cutoff), height <= patch_side
  claim every run in 0..runs { job.has_hopes(result[run], left + run * lanes, top, height) }

  blocks = min(tile_width, stencil.columns - left).ceil_div(block_width)
  var hopes = [u16(0); runs]
  for y in 0..height by block_height {
    invariant y % block_height == 0

    // No row so far that could hold a match has been ruled out.
    invariant every run in 0..runs { job.has_hopes(hopes[run], left + run * lanes, top, y) }

    for block in 0..blocks {
      invariant every run in 0..runs {
        job.has_hopes(
          hopes[run],
          left + run * lanes,
          top,
          if run < 2 * block { y + block_height } else { y },
        )
      }

      x = left + block * block_width
      passes = @screen.passes(stencil, hurdle, x, top + y)
      prove every k in 0..block_width {
        every row in 0..block_height {
          if not has_bit(passes[k], row) { not job.is_good(x + k, top + y + row) }
        }
      } by {
        screening.screen_is_safe(@screen, @field, stencil, hurdle, job.cutoff, x, top + y, k, row)
      }

      if masks.bitmask_x64(k => passes[k] != 0) == 0 { continue }

      (west, east) = rows_that_pass(passes, min(block_width, stencil.columns - x))
      hopes[2 * block] |= west <<% y
      hopes[2 * block + 1] |= east <<% y
    }
  }

  hopes
}

// Returns, for each of a block's two runs, a bit for each row where a column that's in town passed.
inline fn rows_that_pass(passes: [u8; block_width], in_town: Size) -> (u16, u16) {
  require 1 <= in_town <= block_width
  claim every row in 0..block_height {
    every k in 0..in_town {
      if has_bit(passes[k], row) {
        has_bit(if k < lanes { result.0 } else { result.1 }, row)
      }
    }
  }

  var west: u16 = 0, east: u16 = 0
  for row in 0..block_height {
    all = masks.bitmask_x64(k => passes[k] & (u8(1) << row) != 0)
    columns = all <<% (block_width - in_town) >> (block_width - in_town)
    (in_west, in_east) = (u32.wrap(columns) != 0, columns >> lanes != 0)
    prove every k in 0..in_town {
      if has_bit(passes[k], row) {
        if k < lanes { in_west } else { in_east }
      }
    } by {
      column_is_kept(all, in_town, k)
    }

    west |= u16(in_west) << row
    east |= u16(in_east) << row
  }

  (west, east)
}

// Scores a run of placements in each of the rows below `top` that has its bit set.
inline fn Search.score_rows(
  self,
  stencil: Stencil,
  shape: Size,
  left: Size,
  top: Size,
  rows: u16,
  cutoff: Size,
  edit found: List<Match>,
) {
  spec job = Job { field: @field, stencil, shape, cutoff }
  spec height = min(patch_side, stencil.rows - top)
  proved require left % patch_side == 0,
    top % patch_side == 0,
    left < stencil.columns,
    top < stencil.rows
  proved require job.has_hopes(rows, left, top, height)
  proved require every row in height..64 { not has_bit(rows, row) }
  claim job.has_added(old found, found, left, top, lanes, patch_side)

  // Each lane keeps its column's least score that's allowed, and the first row that had it.
  var least = [u16(worst_score); lanes], ys = [u16(no_row); lanes], left_to_do = u64(rows)
  spec var done = 0
  while left_to_do != 0 {
    invariant 0 <= done <= height
    invariant every row in 0..64 {
      has_bit(left_to_do, row) == (row >= done and has_bit(rows, row))
    }

    invariant every lane in 0..lanes {
      job.leads_column(least[lane], ys[lane], left + lane, top, done)
    }

    y = top + masks.first_set_bit(left_to_do)
    prove done <= y - top < height
    left_to_do = masks.clear_first_set_bit(left_to_do)
    spec (least_above, ys_above) = (least, ys)
    allowed = stencil.allows_run(left, y)
    if masks.bitmask_x32(lane => allowed[lane]) != 0 {
      keep_least(edit least, edit ys, stencil.score_run(@field, left, y), allowed, u16(y))
    }

    prove every lane in 0..lanes {
      job.leads_column(least[lane], ys[lane], left + lane, top, y - top + 1)
    } by {
      skipped_rows_keep_lead(
        job,
        least_above[lane],
        ys_above[lane],
        left,
        lane,
        top,
        rows,
        done,
        y - top,
      )
    }

    spec done = y - top + 1
  }

  prove every lane in 0..lanes {
    job.leads_column(least[lane], ys[lane], left + lane, top, height)
  }

  good = lanes_within(least, ys, u16(cutoff), min(lanes, stencil.columns - left))
  for patch in 0..lanes / patch_side {
    invariant job.has_added(old found, found, left, top, patch * patch_side, patch_side)

    first = patch * patch_side
    if best_lane(least, ys, good, first) is some(best) {
      winner = Match { score: least[best], shape, y: ys[best], x: left + best }
      proof best_lane_wins(job, least, ys, left, top, first, winner)
      proof winner_is_added(job, found, left + first, top, winner)
      found.push(winner)
    }
  }
}

type Run = [u16; lanes]

// The row of a lane that has had no placement yet. Its score can't show that, since a real one may
// be the worst too.
const no_row = 0xffff

inline fn keep_least(edit least: Run, edit ys: Run, scores: Run, allowed: [Bool; lanes], y: u16) {
  claim every lane in 0..lanes {
    if allowed[lane] and (scores[lane] < (old least)[lane] or (old ys)[lane] == no_row) {
      least[lane] == scores[lane] and ys[lane] == y
    } else {
      least[lane] == (old least)[lane] and ys[lane] == (old ys)[lane]
    }
  }

  for lane in 0..lanes {
    leads = allowed[lane] & ((scores[lane] < least[lane]) | (ys[lane] == no_row))
    ys[lane] = if leads { y } else { ys[lane] }
    least[lane] = if leads { scores[lane] } else { least[lane] }
  }
}

// Returns a bit for each of the first `count` lanes that has a placement whose score is at most
// `highest`.
inline fn lanes_within(scores: Run, ys: Run, highest: u16, count: Size) -> u64 {
  require count <= lanes
  claim every lane in 0..lanes {
    has_bit(result, lane) == (lane < count and scores[lane] <= highest and ys[lane] != no_row)
  }

  within = u64(masks.bitmask_x32(lane => (scores[lane] <= highest) & (ys[lane] != no_row)))
  within & ((u64(1) << count) - 1)
}

// Returns the best of the good lanes in the patch that starts at lane `first`.
inline fn best_lane(least: Run, ys: Run, good: u64, first: Size) -> Int? {
  require first + patch_side <= lanes
  claim if result is some(best) { first <= best < first + patch_side and has_bit(good, best) }
  claim every lane in first..first + patch_side {
    if has_bit(good, lane) {
      result is some(best) and is_no_worse(least[best], ys[best], best, least[lane], ys[lane], lane)
    }
  }

  var others = good & (((1 << patch_side) - 1) << first)
  if others == 0 { return none }
  var best = masks.first_set_bit(others)
  spec var done = best
  while others != 0 {
    invariant first <= best <= done <= first + patch_side
      and best < first + patch_side
      and has_bit(good, best)
    invariant every lane in 0..64 {
      has_bit(others, lane) == (done <= lane < first + patch_side and has_bit(good, lane))
    }

    invariant every lane in first..done {
      if has_bit(good, lane) {
        is_no_worse(least[best], ys[best], best, least[lane], ys[lane], lane)
      }
    }

    lane = masks.first_set_bit(others)
    others = masks.clear_first_set_bit(others)
    if (least[lane], ys[lane]) < (least[best], ys[best]) { best = lane }
    spec done = lane + 1
  }

  best
}
