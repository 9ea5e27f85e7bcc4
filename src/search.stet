// Finds the most promising of all the placements of all the shapes. A good placement's neighbors
// are good too, and would all lead to the same route, so each shape offers only the best of each
// square patch of positions. A shape that has a leash is tried only where that allows.
part tiles, proofs/tiles, proofs/search

import masks
import parallel
import ./cells { Cell }
import ./field { Field }
import ./leash { Leash }
import ./scoring { Stencil, fits, lanes, plain_score }
import ./screening { Hurdle, Screen, block_height, block_width }
import ./tile_bounds { tile_height, tile_width }

pub const patch_side = 16  // This has to divide `lanes`.

// The better match is the lesser one, so ties go to the earlier shape, then north, then west.
pub data Match { score: Int, shape: Size, y: Int, x: Int }

Match is Ordered

// The plain search's order.
pub spec fn beats(a: Match, b: Match) -> Bool {
  if a.score != b.score { return a.score < b.score }
  if a.shape != b.shape { return a.shape < b.shape }
  if a.y != b.y { a.y < b.y } else { a.x < b.x }
}

// Says that a match fits in the town, has its plain score, and is its shape's best in its patch,
// of the placements that are allowed.
pub spec fn is_offered(field: Field, shapes: [List<Cell>], leashes: [Leash], place: Match) -> Bool {
  opaque

  shape = shapes.get(place.shape) else return false
  fits(field, shape, place.x, place.y)
    and is_allowed(leashes, place.shape, place.x, place.y)
    and place.score == plain_score(field, shape, place.x, place.y)
    and every y in patch_start(place.y)..patch_start(place.y) + patch_side {
      every x in patch_start(place.x)..patch_start(place.x) + patch_side {
        if fits(field, shape, x, y) and is_allowed(leashes, place.shape, x, y) {
          is_no_worse(place.score, place.y, place.x, plain_score(field, shape, x, y), y, x)
        }
      }
    }
}

spec fn is_allowed(leashes: [Leash], shape: Int, x: Int, y: Int) -> Bool {
  if leashes.get(shape) is some(leash) { leash.allows(x, y) } else { true }
}

spec fn patch_start(position: Int) -> Int { position / patch_side * patch_side }

// Compares two placements of one shape.
spec fn is_no_worse(
  score: Int,
  y: Int,
  x: Int,
  other_score: Int,
  other_y: Int,
  other_x: Int,
) -> Bool {
  score < other_score or (score == other_score and (y < other_y or (y == other_y and x <= other_x)))
}

const worst_score = 0xffff

// A job is one shape in one tile of the town. The shapes take their turns at a tile, so that they
// find its distances in the cache.
//
// The jobs are dealt into this many piles, each a fair sample of them all. A round does the piles
// up to one of these ends, and its matches suggest a cutoff for the rounds after it.
const piles = 1021
const round_ends = [1, 5, 24, 130, piles]

type Search {
  field: read Field,
  screen: read Screen,
  stencils: List<Stencil?>,
  limit: Size,
  across: Size,  // These two count tiles.
  down: Size,
}
  claim @screen.is_of(@field), @limit > 0
  claim every stencil in @stencils {
    (stencil?.columns else 0) <= @across * tile_width
      and (stencil?.rows else 0) <= @down * tile_height
  }

// A round looks in some of the piles for matches that score no more than the cutoff. It may leave
// out those that are worse than `last_kept`.
data Round { first_pile: Size, end_pile: Size, cutoff: Size, last_kept: Match? }

// Returns up to `limit` matches, best first. There's a leash for each shape, or none at all.
pub fn best_matches(
  field: Field,
  screen: Screen,
  shapes: [List<Cell>],
  limit: Size,
  leashes: [Leash] = [],
) -> List<Match> {
  proved require screen.is_of(field)

  // Only one list meets these claims: the first `limit` of the offered matches, in the plain order.
  claim result.size <= limit
  claim every place in result { is_offered(field, shapes, leashes, place) }
  claim every i in 1..result.size { beats(result[i - 1], result[i]) }
  claim every place: Match {
    if is_offered(field, shapes, leashes, place) and not result.has(place) {
      result.size == limit and every kept in result { beats(kept, place) }
    }
  }

  stencils = List.filled_by(shapes.size, i => Stencil.of(shapes[i], field, leashes.get(i)))
  prove every place: Match {
    is_offered(field, shapes, leashes, place) == is_winner(field, stencils, place)
  } by {
    winners_are_offered(field, shapes, leashes, stencils, place)
  }

  if limit == 0 or stencils.all(stencil => stencil is none) { return [] }
  (across, down) = count_tiles(stencils)
  Search { field, screen, stencils, limit, across, down }.run_rounds()
}

fn count_tiles(stencils: [Stencil?]) -> (Size, Size) {
  claim every stencil in stencils {
    (stencil?.columns else 0) <= result.0 * tile_width
      and (stencil?.rows else 0) <= result.1 * tile_height
  }

  columns = stencils.map(stencil => stencil?.columns else 0).max() else 0
  rows = stencils.map(stencil => stencil?.rows else 0).max() else 0
  (columns.ceil_div(tile_width), rows.ceil_div(tile_height))
}

fn Search.run_rounds(self) -> List<Match> {
  claim is_ranking(result, @limit) and @has_done_piles(result, piles, worst_score)

  var found = List<Match>(), cutoff: Size = worst_score, start: Size = 0
  for done, end in round_ends {
    invariant start == if done == 0 { 0 } else { round_ends[done - 1] }
    invariant is_ranking(found, @limit) and @has_done_piles(found, start, cutoff)

    spec (earlier, earlier_cutoff) = (found, cutoff)
    likely = min(likely_count(@limit, start), @limit - 1)  // No more than the limit are kept.
    if found.get(likely) is some(beyond) { cutoff = min(cutoff, beyond.score) }
    round = Round { first_pile: start, end_pile: end, cutoff, last_kept: found.get(@limit - 1) }
    more = @matches_in(round)
    proof round_adds_piles(self, earlier, earlier_cutoff, round, more)
    found.append(more)
    keep_best(edit found, @limit)
    start = end
  }

  // Nothing was missed that scores up to the cutoff. If that was too low, a safe one is now known.
  safe: Size = if found.size == @limit { found[@limit - 1].score } else { worst_score }
  if safe <= cutoff { return found }

  again = @matches_in(Round { first_pile: 0, end_pile: piles, cutoff: safe, last_kept: none })
  proof every_winner_has_a_job(self)
  proof safe_cutoff_misses_nothing(self, found, again, safe)
  again
}

// Returns how many of the best `limit` matches could be in that many piles, barring bad luck.
fn likely_count(limit: Size, piles_done: Size) -> Size {
  expected = min(limit, 1 << 40) * piles_done / piles
  expected + 3 * expected.isqrt() + 6
}

// Returns the best matches of one round.
fn Search.matches_in(self, round: Round) -> List<Match> {
  claim is_ranking(result, @limit) and @has_done_jobs(result, round, 0, @job_count())

  jobs = @across * @down * @stencils.size
  parts = min(jobs, (jobs * (round.end_pile - round.first_pile) / piles / 2).clamp(1, 256))
  hurdle = if round.cutoff <= screening.highest_cutoff { Hurdle.of(round.cutoff) } else { none }
  by_part = parallel.filled_by(
    parts,
    part => @do_jobs(round, hurdle, jobs * part / parts, jobs * (part + 1) / parts),
  )
  spec all = by_part
  prove every part in 0..parts {
    @has_done_jobs(all[part], round, first_job(jobs, parts, part), first_job(jobs, parts, part + 1))
  }

  var found = List<Match>()
  for part, matches in take by_part {
    // Each part's jobs start where the last part's end.
    invariant @has_done_jobs(found, round, 0, first_job(jobs, parts, part))

    proof jobs_join(
      self,
      round,
      found,
      matches,
      first_job(jobs, parts, part),
      first_job(jobs, parts, part + 1),
    )
    found.append(matches)
    if found.size / 4 > @limit { keep_best(edit found, @limit) }
  }

  keep_best(edit found, @limit)
  found
}

// Does those of the jobs from `first` to `end` that are in the round's piles.
fn Search.do_jobs(self, round: Round, hurdle: Hurdle?, first: Size, end: Size) -> List<Match> {
  proved require allows(hurdle, round.cutoff)
  claim @has_done_jobs(result, round, first, end)

  var found = List<Match>(), rival = round.last_kept
  for job in first..end {
    invariant @has_done_jobs(found, round, first, job)
    invariant is_fair_rival(rival, round, found, @limit)

    if not round.first_pile <= job * 97 % piles < round.end_pile { continue }

    (tile, shape) = (job / @stencils.size, job % @stencils.size)
    corner = (tile % @across * tile_width, tile / @across * tile_height)
    proof job_is_tile(self, job, shape, corner.0, corner.1)
    stencil = @stencils[shape] else continue
    cutoff = Size.of(min(round.cutoff, highest_to_beat(rival, shape, corner.1))) else continue
    spec earlier = found
    @search_tile(stencil, shape, corner, hurdle, cutoff, edit found)
    proof tile_adds_job(
      self,
      round,
      earlier,
      found,
      rival,
      first,
      job,
      Job { field: @field, stencil, shape, cutoff },
      corner.0,
      corner.1,
    )
    if found.size / 4 > @limit {
      keep_best(edit found, @limit)
      rival = found[@limit - 1]

      // A full list has no use for anything that its last match beats.
      prove is_fair_rival(rival, round, found, @limit)
    }
  }

  found
}

// Returns the highest score with which a shape could beat a rival, in row `top` or further south.
// Without this, a town with few streets would fill the lists with ties.
fn highest_to_beat(rival: Match?, shape: Size, top: Int) -> Int {
  claim every place: Match {
    if place.shape == shape and place.y >= top and result < place.score <= worst_score {
      is_behind(place, rival)
    }
  }

  known = rival else return worst_score
  if (Int(shape), top) > (Int(known.shape), known.y) { known.score - 1 } else { known.score }
}

fn keep_best(edit matches: List<Match>, limit: Size) {
  claim is_ranking(matches, limit) and keeps_enough(old matches, matches, limit)

  drop_high_scores(edit matches, limit)
  spec unsorted = matches
  matches.sort()
  proof sorting_keeps_enough(unsorted, matches, limit)
  proof front_keeps_enough(matches, min(limit, matches.size), limit)
  matches.truncate(limit)
}

// Sorting by score alone is much quicker, and leaves few for the full order to sort.
fn drop_high_scores(edit matches: List<Match>, limit: Size) {
  claim keeps_enough(old matches, matches, limit)

  matches.sort_by_int(each => each.score)
  proof sorting_keeps_enough(old matches, matches, limit)
  first_out = matches.get(limit) else return
  end = matches.find_where(each => each.score > first_out.score) else return
  proof front_keeps_enough(matches, end, limit)
  matches.truncate(end)
}
