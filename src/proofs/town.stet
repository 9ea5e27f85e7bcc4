// Why a town's flat lists hold just the pieces of street that it was given.
part of town

spec fn are_stored(
  pieces: [Piece],
  names: [Text],
  cells: [SmallCell],
  ends: [u32],
  streets: [u32],
) -> Bool {
  streets.size == pieces.size and ends.size == 2 * pieces.size and every n, piece in pieces {
    names.get(streets[n]) == piece.name
      and piece.from != piece.to
      and cells.get(ends[2 * n]) == piece.to
      and cells.get(ends[2 * n + 1]) == piece.from
  }
}

spec fn are_relistings(relistings: [Relisting], names: [Text]) -> Bool {
  every again in relistings {
    again.street < names.size and again.ends == in_order(again.ends.0, again.ends.1)
  }
}

// Says that the piece between two points is listed again under one of these names.
spec fn Town.relists(self, names: Set<Text>, a: SmallCell, b: SmallCell) -> Bool {
  any again in @relistings {
    again.ends == in_order(a, b)
      and @street_names.get(again.street) is some(name)
      and names.has(name)
  }
}

// A piece has its first name, its relistings' names, and no others.
proof fn piece_has_its_names(town: Town, link: Link, names: Set<Text>) {
  claim every piece in town.pieces {
    if are_ends(piece.from, piece.to, link.from, link.to) {
      town.is_along(link, names)
        == (names.has(piece.name) or town.relists(names, piece.from, piece.to))
    }
  }
}

proof fn opposite_is_neighbor(link: Size) {
  claim link ^ 1 == if link % 2 == 0 { link + 1 } else { link - 1 } by bits
}

// The junction that a link leaves.
spec fn origin(ends: [u32], link: Int) -> Int {
  opaque

  if 0 <= link < 1 << 48 and link ^ 1 < ends.size { ends[link ^ 1] } else { -1 }
}

spec fn Town.index_of(self, link: Link) -> Int {
  opaque

  name = @street_names.get(link.street) else return 0
  n = @pieces.find_where(piece => piece.joins(name, link.from, link.to)) else return 0
  if @pieces[n].from.is_at(link.from) { 2 * n } else { 2 * n + 1 }
}

proof fn link_has_an_index(town: Town, link: Link) {
  spec index = town.index_of(link)

  require town.has(link)

  claim 0 <= index < town.ends.size
    and origin(town.ends, index) == link.start
    and town.ends[index] == link.end
    and town.streets[index / 2] == link.street

  opposite_is_neighbor(index)
}

// Says that each junction's exits are all of the links that leave it, and no others.
spec fn are_exits(exits: [u32], firsts: [u32], ends: [u32], junctions: Int) -> Bool {
  opaque

  firsts.size == junctions + 1 and every junction in 0..junctions {
    are_exits_of(exits, firsts[junction], firsts[junction + 1], ends, junction)
  }
}

spec fn are_exits_of(exits: [u32], first: Int, end: Int, ends: [u32], junction: Int) -> Bool {
  (every at in first..end {
    exits.get(at) is some(link) and origin(ends, link) == junction
  })
    and every link in 0..ends.size {
      if origin(ends, link) == junction {
        first <= place_of(ends, link) < end and is_in_place(exits, ends, link)
      }
    }
}

// How many of the links before `end` leave a junction.
spec fn count_leaving(ends: [u32], junction: Int, end: Int) -> Int {
  claim result >= 0

  if end <= 0 {
    0
  } else {
    count_leaving(ends, junction, end - 1) + Int(origin(ends, end - 1) == junction)
  }
}

spec fn first_exit(ends: [u32], junction: Int) -> Int {
  claim result >= 0

  if junction <= 0 {
    0
  } else {
    first_exit(ends, junction - 1) + count_leaving(ends, junction - 1, ends.size)
  }
}

// Where a link belongs among the exits.
spec fn place_of(ends: [u32], link: Int) -> Int {
  first_exit(ends, origin(ends, link)) + count_leaving(ends, origin(ends, link), link)
}

spec fn is_in_place(exits: [u32], ends: [u32], link: Int) -> Bool {
  exits.get(place_of(ends, link)) is some(exit) and exit == link
}

// Says that the links from `next` on are among the exits.
spec fn has_placed(exits: [u32], firsts: [u32], ends: [u32], next: Int) -> Bool {
  (every junction, first in firsts {
    first == first_exit(ends, junction) + count_leaving(ends, junction, next)
      and every at in Int(first)..first_exit(ends, junction + 1) {
        exits.get(at) is some(link) and origin(ends, link) == junction
      }
  })
    and every link in next..ends.size { origin(ends, link) >= 0 and is_in_place(exits, ends, link) }
}

proof fn counts_grow(ends: [u32], junction: Int, a: Int, b: Int) {
  require a <= b
  decreases b - a
  claim count_leaving(ends, junction, a) <= count_leaving(ends, junction, b)

  if a < b { counts_grow(ends, junction, a, b - 1) }
}

proof fn first_exits_grow(ends: [u32], a: Int, b: Int) {
  decreases max(b - a, 0)
  claim if a <= b { first_exit(ends, a) <= first_exit(ends, b) }

  if a < b { first_exits_grow(ends, a, b - 1) }
}

proof fn place_is_in_range(ends: [u32], link: Int) {
  require 0 <= link < ends.size, origin(ends, link) >= 0
  claim first_exit(ends, origin(ends, link))
    <= place_of(ends, link)
    < first_exit(ends, origin(ends, link) + 1)
}

proof fn link_is_placed(
  exits: [u32],
  firsts: [u32],
  new_exits: [u32],
  new_firsts: [u32],
  ends: [u32],
  link: Int,
) {
  spec start = origin(ends, link)

  require 0 <= link < ends.size, 0 <= start < firsts.size, has_placed(exits, firsts, ends, link + 1)
  require new_firsts.size == firsts.size,
    every i, first in new_firsts { first == firsts[i] - Int(i == start) }
  require new_exits.size == exits.size, new_firsts[start] < exits.size
  require every at, exit in new_exits {
    exit == if at == new_firsts[start] { link } else { Int(exits[at]) }
  }

  claim has_placed(new_exits, new_firsts, ends, link)

  place_is_in_range(ends, link)
  prove every other in link + 1..ends.size { is_in_place(new_exits, ends, other) } by {
    place_is_in_range(ends, other)
    counts_grow(ends, start, link + 1, other)
  }

  prove every junction, first in new_firsts {
    every at in Int(first)..first_exit(ends, junction + 1) {
      new_exits.get(at) is some(exit) and origin(ends, exit) == junction
    }
  } by {
    first_exits_grow(ends, start + 1, junction)
  }
}

// The slot where the search for a cell starts.
spec fn search_start(cell: SmallCell, slots: Int) -> Int {
  opaque

  if 0 <= slots <= 1 << 56 { first_slot(cell, u64(slots)) } else { 0 }
}

// Says that a search from `first` passes a slot before it gets to `end`.
spec fn is_on_way(first: Int, slot: Int, end: Int) -> Bool {
  if first <= end { first <= slot < end } else { slot >= first or slot < end }
}

spec fn has_passed_others(slots: [u32], cells: [SmallCell], cell: SmallCell, end: Int) -> Bool {
  every slot, held in slots {
    if is_on_way(search_start(cell, slots.size), slot, end) {
      held != 0 and cells.get(held - 1) != cell
    }
  }
}

spec fn is_slot_for(slots: [u32], cells: [SmallCell], cell: SmallCell, slot: Int) -> Bool {
  0 <= slot < slots.size
    and has_passed_others(slots, cells, cell, slot)
    and (slots[slot] == 0 or cells.get(slots[slot] - 1) == cell)
}

// Says that a junction is in a slot, and that no empty one would stop the search for it.
spec fn is_found_at(slots: [u32], cell: SmallCell, junction: Int, end: Int) -> Bool {
  0 <= end < slots.size and slots[end] == junction + 1 and every slot, held in slots {
    if is_on_way(search_start(cell, slots.size), slot, end) { held != 0 }
  }
}

spec fn is_findable(slots: [u32], cell: SmallCell, junction: Int) -> Bool {
  opaque

  any slot in 0..slots.size { is_found_at(slots, cell, junction, slot) }
}

spec fn are_findable(slots: [u32], cells: [SmallCell], count: Int) -> Bool {
  every junction in 0..min(count, cells.size) { is_findable(slots, cells[junction], junction) }
}

proof fn empty_slot_means_new(slots: [u32], cells: [SmallCell], cell: SmallCell, slot: Int) {
  require are_findable(slots, cells, cells.size),
    is_slot_for(slots, cells, cell, slot),
    slots[slot] == 0
  claim every junction in 0..cells.size { cells[junction] != cell }
}

proof fn filling_keeps_findable(
  before: [u32],
  after: [u32],
  cells: [SmallCell],
  junction: Int,
  slot: Int,
) {
  require 0 <= junction < cells.size, cells.all_distinct(cell => cell)
  require are_findable(before, cells, junction), is_slot_for(before, cells, cells[junction], slot)
  require after.size == before.size,
    every at, held in after {
      held == if at == slot { junction + 1 } else { Int(before[at]) }
    }

  claim are_findable(after, cells, junction + 1)
}
