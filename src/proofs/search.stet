// Why no match is lost to the jobs, the guessed cutoff, the skipped ties or the trimmed lists.
part of search

spec fn is_winner(field: Field, stencils: [Stencil?], place: Match) -> Bool {
  place.shape < stencils.size
    and stencils[place.shape] is some(stencil)
    and wins(field, stencil, place)
}

proof fn winners_are_offered(
  field: Field,
  shapes: [List<Cell>],
  leashes: [Leash],
  stencils: [Stencil?],
  place: Match,
) {
  require stencils.size == shapes.size
  require every i, shape in shapes {
    if stencils[i] is some(stencil) {
      stencil.is_of(shape, field) and stencil.leash == leashes.get(i)
    } else {
      not fits(field, shape, 0, 0)
    }
  }

  claim is_offered(field, shapes, leashes, place) == is_winner(field, stencils, place)

  if place.shape < shapes.size and stencils[place.shape] is some(stencil) {
    shape = shapes[place.shape]
    prove every y in patch_start(place.y)..patch_start(place.y) + patch_side {
      every x in patch_start(place.x)..patch_start(place.x) + patch_side {
        fits(field, shape, x, y) == (0 <= x < stencil.columns and 0 <= y < stencil.rows)
          and stencil.score(field, x, y) == plain_score(field, shape, x, y)
      }
    }
  }
}

spec fn is_ranking(matches: [Match], limit: Int) -> Bool {
  matches.size <= limit and every j in 0..matches.size {
    every i in 0..j { not beats(matches[j], matches[i]) }
  }
}

spec fn count_better(matches: [Match], place: Match) -> Int {
  claim 0 <= result <= matches.size

  matches.count(other => beats(other, place))
}

// Says that a list has a match, or else so many better ones that it isn't needed.
spec fn covers(matches: [Match], place: Match, limit: Int) -> Bool {
  opaque

  matches.count_of(place) > 0 or count_better(matches, place) >= limit
}

spec fn keeps_enough(before: [Match], after: [Match], limit: Int) -> Bool {
  every place: Match {
    after.count_of(place) <= before.count_of(place)
      and if covers(before, place, limit) { covers(after, place, limit) }
  }
}

spec fn is_behind(place: Match, rival: Match?) -> Bool {
  rival is some(known) and beats(known, place)
}

proof fn sorting_keeps_enough(before: [Match], after: [Match], limit: Int) {
  require is_permutation(after, before)
  claim keeps_enough(before, after, limit)
}

proof fn front_keeps_enough(matches: [Match], end: Int, limit: Int) {
  require 0 <= end <= matches.size, end >= limit or end == matches.size
  require every j in end..matches.size {
    every i in 0..end { not beats(matches[j], matches[i]) }
  }

  claim keeps_enough(matches, matches[..end], limit)
}

// A list that has all of another's better matches has at least as many.
proof fn more_are_better(few: [Match], many: [Match], place: Match) {
  require every other: Match {
    if beats(other, place) { few.count_of(other) <= many.count_of(other) }
  }

  decreases few.size
  claim count_better(few, place) <= count_better(many, place)

  if few.last() is some(last) {
    rest = few[..few.size - 1]
    if beats(last, place) and many.find_where(other => other == last) is some(at) {
      more_are_better(rest, many[..at] + many[at + 1..], place)
    } else {
      more_are_better(rest, many, place)
    }
  }
}

spec fn Search.job_count(self) -> Int { @across * @down * @stencils.size }

spec fn Search.job_of(self, place: Match) -> Int {
  opaque

  (place.y / tile_height * @across + place.x / tile_width) * @stencils.size + place.shape
}

spec fn pile_of(job: Int) -> Int {
  opaque

  claim 0 <= result < piles

  max(job, 0) * 97 % piles
}

spec fn Round.has(self, job: Int) -> Bool { @first_pile <= pile_of(job) < @end_pile }

spec fn first_job(jobs: Int, parts: Int, part: Int) -> Int {
  opaque

  claim if part == 0 { result == 0 }
  claim if 0 < part == parts { result == jobs }

  if parts <= 0 { 0 } else { jobs * part / parts }
}

proof fn every_winner_has_a_job(search: Search) {
  claim every place: Match {
    if is_winner(search.field, search.stencils, place) {
      0 <= search.job_of(place) < search.job_count()
    }
  }
}

// Says that a job's winners are those of one shape in the tile at (left, top).
spec fn Search.is_tile_of(self, job: Int, shape: Int, left: Int, top: Int) -> Bool {
  every place: Match {
    if is_winner(@field, @stencils, place) {
      (@job_of(place) == job)
        == (place.shape == shape
          and left <= place.x < left + tile_width
          and top <= place.y < top + tile_height)
    }
  }
}

proof fn job_is_tile(search: Search, job: Int, shape: Int, left: Int, top: Int) {
  require job >= 0, search.stencils.size > 0, search.across > 0, shape == job % search.stencils.size
  require left == job / search.stencils.size % search.across * tile_width
  require top == job / search.stencils.size / search.across * tile_height
  claim search.is_tile_of(job, shape, left, top)
}

// Says that a list has only winners of the round's jobs from `first` to `end`, none of them twice,
// and covers all of those that the round has to find.
spec fn Search.has_done_jobs(self, found: [Match], round: Round, first: Int, end: Int) -> Bool {
  every place: Match {
    if is_winner(@field, @stencils, place)
        and first <= @job_of(place) < end
        and round.has(@job_of(place)) {
      found.count_of(place) <= 1
        and (place.score > round.cutoff
          or is_behind(place, round.last_kept)
          or covers(found, place, @limit))
    } else {
      found.count_of(place) == 0
    }
  }
}

// Says the same of all the piles before `end`.
spec fn Search.has_done_piles(self, found: [Match], end: Int, cutoff: Int) -> Bool {
  every place: Match {
    if is_winner(@field, @stencils, place) and pile_of(@job_of(place)) < end {
      found.count_of(place) <= 1 and (place.score > cutoff or covers(found, place, @limit))
    } else {
      found.count_of(place) == 0
    }
  }
}

// Says that nothing is lost by skipping the matches that the rival beats.
spec fn is_fair_rival(rival: Match?, round: Round, found: [Match], limit: Int) -> Bool {
  every place: Match {
    if is_behind(place, rival) {
      is_behind(place, round.last_kept) or covers(found, place, limit)
    }
  }
}

proof fn tile_adds_job(
  search: Search,
  round: Round,
  before: [Match],
  after: [Match],
  rival: Match?,
  first: Int,
  number: Int,
  job: Job,
  left: Int,
  top: Int,
) {
  require first <= number, round.has(number), search.is_tile_of(number, job.shape, left, top)
  require job.field == search.field,
    0 <= job.shape < search.stencils.size,
    search.stencils[job.shape] == job.stencil
  require search.has_done_jobs(before, round, first, number),
    is_fair_rival(rival, round, before, search.limit)
  require job.has_added(before, after, left, top, tile_width, tile_height)
  require every place: Match {
    if place.shape == job.shape
        and place.y >= top
        and job.cutoff < place.score <= min(round.cutoff, worst_score) {
      is_behind(place, rival)
    }
  }

  claim search.has_done_jobs(after, round, first, number + 1)
  claim is_fair_rival(rival, round, after, search.limit)

  prove every place: Match {
    if covers(before, place, search.limit) { covers(after, place, search.limit) }
  } by {
    more_are_better(before, after, place)
  }
}

proof fn jobs_join(search: Search, round: Round, a: [Match], b: [Match], middle: Int, end: Int) {
  require 0 <= middle <= end,
    search.has_done_jobs(a, round, 0, middle),
    search.has_done_jobs(b, round, middle, end)
  claim search.has_done_jobs(a + b, round, 0, end)
}

proof fn round_adds_piles(
  search: Search,
  found: [Match],
  cutoff: Int,
  round: Round,
  more: [Match],
) {
  require is_ranking(found, search.limit), search.has_done_piles(found, round.first_pile, cutoff)
  require round.first_pile <= round.end_pile,
    round.cutoff <= cutoff,
    round.last_kept == found.get(search.limit - 1)
  require search.has_done_jobs(more, round, 0, search.job_count())
  claim search.has_done_piles(found + more, round.end_pile, round.cutoff)

  every_winner_has_a_job(search)
}

// A cutoff is safe if a full list of winners is known to be within it, or if every score is.
proof fn safe_cutoff_misses_nothing(search: Search, known: [Match], found: [Match], cutoff: Int) {
  require is_ranking(known, search.limit), search.has_done_piles(found, piles, cutoff)
  require every place: Match {
    known.count_of(place) <= Int(is_winner(search.field, search.stencils, place))
  }

  require cutoff
    >= if known.size == search.limit { known[search.limit - 1].score } else { worst_score }
  claim search.has_done_piles(found, piles, worst_score)

  prove every place: Match {
    if cutoff < place.score <= worst_score { covers(found, place, search.limit) }
  } by {
    prove every other in known { other.score <= cutoff and known.count_of(other) > 0 }
    if known.find_where(other => found.count_of(other) == 0) is some(at) {
      prove count_better(found, known[at]) <= count_better(found, place)
    } else {
      more_are_better(known, found, place)
    }
  }
}
