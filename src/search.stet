// Finds the most promising of all the placements of all the shapes. A good placement's neighbors
// are good too, and would all lead to the same route, so each shape offers only the best of each
// square patch of positions.
part tiles, proofs/tiles

import masks
import parallel
import ./field { Field }
import ./scoring { Stencil, lanes }
import ./screening { Hurdle, Screen, block_height, block_width }
import ./town { Cell }

pub const patch_side = 16  // This has to divide `lanes`.

// The better match is the lesser one, so ties go to the earlier shape, then north, then west.
pub data Match { score: Int, shape: Size, y: Int, x: Int }

Match is Ordered

const worst_score = 0xffff

// A job is one shape in one tile of the town. The shapes take their turns at a tile, so that they
// find its distances in the cache.
const tile_width = 256
const tile_height = 64

// The jobs are dealt into this many piles, each a fair sample of them all. A round does the piles
// up to one of these ends, and its matches suggest a cutoff for the rounds after it.
const piles = 1021
const round_ends = [1, 5, 24, 130, piles]

type Search { field: read Field, screen: Screen, stencils: List<Stencil?>, limit: Size }
  claim @screen.is_of(@field)

// Returns up to `limit` matches, best first.
pub fn best_matches(field: Field, shapes: [List<Cell>], limit: Size) -> List<Match> {
  stencils = shapes.map(shape => Stencil.of(shape, field))
  if limit == 0 or stencils.all(stencil => stencil is none) { return [] }
  search = Search { field, screen: Screen.of(field), stencils, limit }

  var found = List<Match>(), cutoff: Size = worst_score, start = 0
  for end in round_ends {
    if found.get(likely_count(limit, start)) is some(beyond) { cutoff = min(cutoff, beyond.score) }
    found.append(search.matches_in(start, end, cutoff, found.get(limit - 1)))
    keep_best(edit found, limit)
    start = end
  }

  // Nothing was missed that scores up to the cutoff. If that was too low, a safe one is now known.
  safe: Size = if found.size == limit { found[limit - 1].score } else { worst_score }
  if safe <= cutoff { found } else { search.matches_in(0, piles, safe, none) }
}

// Returns how many of the best `limit` matches could be in that many piles, barring bad luck.
fn likely_count(limit: Size, piles_done: Size) -> Size {
  expected = min(limit, 1 << 40) * piles_done / piles
  expected + 3 * expected.isqrt() + 6
}

// Returns the best matches in some of the piles that score no more than the cutoff. It may leave
// out those that are worse than `last_kept`.
fn Search.matches_in(
  self,
  first_pile: Size,
  end_pile: Size,
  cutoff: Size,
  last_kept: Match?,
) -> List<Match> {
  across = (@stencils.map(stencil => stencil?.columns else 0).max() else 0).ceil_div(tile_width)
  down = (@stencils.map(stencil => stencil?.rows else 0).max() else 0).ceil_div(tile_height)
  jobs = across * down * @stencils.size
  parts = min(jobs, (jobs * (end_pile - first_pile) / piles / 2).clamp(1, 256))
  hurdle = if cutoff <= screening.highest_cutoff { Hurdle.of(cutoff) } else { none }

  by_part = parallel.filled_by(parts, part => {
    var found = List<Match>(), rival = last_kept
    for job in jobs * part / parts..jobs * (part + 1) / parts {
      if not first_pile <= job * 97 % piles < end_pile { continue }
      (tile, shape) = (job / @stencils.size, job % @stencils.size)
      stencil = @stencils[shape] else continue
      corner = (tile % across * tile_width, tile / across * tile_height)
      own_cutoff = Size.of(min(cutoff, highest_to_beat(rival, shape, corner.1))) else continue
      @search_tile(stencil, shape, corner, hurdle, own_cutoff, edit found)
      if found.size / 4 > @limit {
        keep_best(edit found, @limit)
        rival = found[@limit - 1]
      }
    }

    found
  })

  var found = List<Match>()
  for matches in take by_part {
    found.append(matches)
    if found.size / 4 > @limit { keep_best(edit found, @limit) }
  }

  keep_best(edit found, @limit)
  found
}

// Returns the highest score with which a shape could beat a rival, in row `top` or further south.
// Without this, a town with few streets would fill the lists with ties.
fn highest_to_beat(rival: Match?, shape: Size, top: Int) -> Int {
  known = rival else return worst_score
  if (Int(shape), top) > (Int(known.shape), known.y) { known.score - 1 } else { known.score }
}

fn keep_best(edit matches: List<Match>, limit: Size) {
  // Sorting by score alone is much quicker, and leaves few for the full order to sort.
  matches.sort_by_int(each => each.score)
  if matches.get(limit) is some(first_out) {
    cutoff = first_out.score
    matches.retain(each => each.score <= cutoff)
  }

  matches.sort()
  matches.truncate(limit)
}
