// Builds a town's flat lists, one street at a time.
part of town

pub type Draft {
  street_names: List<Text> = [],
  by_name: Map<Text, Size> = Map(),
  junctions: Junctions,
  ends: List<u32> = [],
  streets: List<u32> = [],
  joined: Set<(SmallCell, SmallCell)> = Set(),  // each piece's ends, in order
  relistings: List<Relisting> = [],
  pieces: ProofOnly<List<Piece>> = proof_only([]),
}
  claim has_each_piece_once(@pieces)
  claim every piece in @pieces { @joined.has(in_order(piece.from, piece.to)) }
  claim every pair in @joined {
    any piece in @pieces { piece.is_between(pair.0, pair.1) }
  }
  claim are_stored(@pieces, @street_names, @junctions.cells, @ends, @streets)
  claim are_relistings(@relistings, @street_names)
  claim every street, name in @street_names { @by_name.get(name) == street }
  claim every name, street in @by_name { @street_names.get(street) == name }

pub fn Draft.new(junctions: Size, points: Size) -> Draft {
  claim result.pieces.size == 0

  var draft = Draft { junctions: Junctions(junctions) }
  draft.ends.reserve(2 * points)
  draft.streets.reserve(points)
  draft
}

spec fn Draft.lists(self, name: Str, a: Cell, b: Cell) -> Bool {
  (any piece in @pieces { piece.joins(name, a, b) })
    or any again in @relistings { again.joins(@street_names, name, a, b) }
}

// Says that two cells come in a row among a street's points, in either order.
spec fn are_in_a_row(a: Cell, b: Cell, points: [SmallCell]) -> Bool {
  any i in 1..points.size { are_ends(points[i - 1], points[i], a, b) }
}

// Says that no point comes twice in a row.
pub spec fn has_no_stops(points: [SmallCell]) -> Bool {
  every i in 1..points.size { points[i - 1] != points[i] }
}

pub fn Draft.add_street(edit self, name: Str, points: [SmallCell]) {
  proved require has_no_stops(points)
  claim @pieces == with_street(old @pieces, name, points)

  // Every piece is known by this name from now on, whether or not it's new.
  claim every other: Text, a: Cell, b: Cell {
    @lists(other, a, b)
      == ((old self).lists(other, a, b) or (other == name and are_in_a_row(a, b, points)))
  }

  street = @street_called(name)
  var start = @junctions.find_or_add(points[0])
  for i in 1..points.size {
    invariant @junctions.cells.get(start) == points[i - 1]
    invariant @pieces == with_street(old @pieces, name, points[..i])

    end = @junctions.find_or_add(points[i])
    ends = in_order(points[i - 1], points[i])
    if @joined.add(ends) {
      @ends.push(end)
      @ends.push(start)
      @streets.push(u32(street))
      @pieces = proof_only(@pieces + [Piece { name, from: points[i - 1], to: points[i] }])
    } else {
      @relistings.push(Relisting { street: u32(street), ends })
    }

    start = end
  }
}

inline fn in_order(a: SmallCell, b: SmallCell) -> (SmallCell, SmallCell) {
  if (a.x, a.y) < (b.x, b.y) { (a, b) } else { (b, a) }
}

// Adds a piece between each two points in a row, unless there's one between them already.
spec fn with_street(pieces: [Piece], name: Str, points: [SmallCell]) -> [Piece] {
  if points.size < 2 { return pieces }
  (from, to) = (points[points.size - 2], points[points.size - 1])
  earlier = with_street(pieces, name, points[..points.size - 1])
  if any piece in earlier { piece.is_between(from, to) } { return earlier }
  earlier + [Piece { name, from, to }]
}

inline fn Draft.street_called(edit self, name: Str) -> Size {
  claim @street_names.get(result) == name and @pieces == old @pieces

  // A street's stretches are usually listed together.
  if @streets.last() is some(latest) and @street_names[latest] == name { return latest }
  street = @by_name.get_or_insert(name, @street_names.size)
  if street == @street_names.size { @street_names.push(name) }
  street
}

pub fn Draft.finish(take self, width: Side, height: Side, meters_per_cell: Scale) -> Town {
  claim result.pieces == old @pieces
  claim every name: Text, a: Cell, b: Cell {
    result.lists(name, a, b) == (old self).lists(name, a, b)
  }

  Draft { street_names, junctions, ends, streets, relistings, pieces, .. } = take self
  Junctions { cells, .. } = take junctions
  (exits, first_exits) = list_exits(ends, cells.size)
  Town {
    width,
    height,
    meters_per_cell,
    street_names,
    cells,
    ends,
    streets,
    exits,
    first_exits,
    relistings,
    pieces,
  }
}

// Sorts the links by the junction that they leave, keeping each junction's in order. Also returns
// where each junction's start.
fn list_exits(ends: [u32], junctions: Size) -> (List<u32>, List<u32>) {
  claim are_exits(result.0, result.1, ends, junctions)

  var firsts = count_exits(ends, junctions), exits = List.filled(ends.size, u32(0))
  for link in reverse 0..ends.size {
    invariant has_placed(exits, firsts, ends, link)

    start = ends[opposite(link)]
    prove start == origin(ends, link)
    spec (earlier_exits, earlier_firsts) = (exits, firsts)
    firsts[start] -= 1
    exits[firsts[start]] = u32(link)
    proof link_is_placed(earlier_exits, earlier_firsts, exits, firsts, ends, link)
  }

  (exits, firsts)
}

// Returns how many links leave each junction or an earlier one.
inline fn count_exits(ends: [u32], junctions: Size) -> List<u32> {
  claim result.size == junctions + 1
  claim every junction, count in result { count == first_exit(ends, junction + 1) }

  var counts = List.filled(junctions + 1, u32(0))
  for link in 0..ends.size {
    invariant every junction, count in counts { count == count_leaving(ends, junction, link) }

    counts[ends[opposite(link)]] += 1
  }

  for i in 1..counts.size {
    invariant every junction, count in counts {
      count
        == if junction < i {
          first_exit(ends, junction + 1)
        } else {
          count_leaving(ends, junction, ends.size)
        }
    }

    counts[i] += counts[i - 1]
  }

  counts
}

// Each junction's cell, and a hash table of them that's at most half full, with a junction's number
// plus 1 in each slot that's taken.
type Junctions { cells: List<SmallCell>, slots: List<u32> }
  claim @cells.all_distinct(cell => cell)
  claim are_findable(@slots, @cells, @cells.size)

fn Junctions.new(room: Size) -> Junctions {
  Junctions { cells: [], slots: List.filled(2 * room + 16, u32(0)) }
}

// Returns the junction at a cell, and adds it if it's new.
inline fn Junctions.find_or_add(edit self, cell: SmallCell) -> u32 {
  claim @cells.get(result) == cell
  claim @cells == old @cells or @cells == old @cells + [cell]

  slot = slot_for(cell, @slots, @cells)
  if @slots[slot] != 0 { return @slots[slot] - 1 }
  proof empty_slot_means_new(@slots, @cells, cell, slot)
  @cells.push(cell)
  @slots[slot] = u32(@cells.size)
  proof filling_keeps_findable(old @slots, @slots, @cells, @cells.size - 1, slot)
  if 2 * @cells.size > @slots.size { @grow() }
  u32(@cells.size - 1)
}

fn Junctions.grow(edit self) {
  claim @cells == old @cells

  @slots = List.filled(2 * @slots.size, u32(0))
  for junction, cell in @cells {
    slot = slot_for(cell, @slots, @cells)
    @slots[slot] = u32(junction + 1)
  }
}

inline fn first_slot(cell: SmallCell, slots: u64) -> u64 {
  ((u64(cell.y) << 16 | u64(cell.x)) *% 0x9e37_79b9_7f4a_7c15).mul_high(slots)
}

inline fn slot_for(cell: SmallCell, slots: [u32], cells: [SmallCell]) -> Size {
  claim is_slot_for(slots, cells, cell, result)

  var slot = Size(first_slot(cell, u64(slots.size)))
  prove slot == search_start(cell, slots.size)
  while slots[slot] != 0 and cells[slots[slot] - 1] != cell {
    slot = if slot + 1 == slots.size { 0 } else { slot + 1 }
  }

  slot
}
