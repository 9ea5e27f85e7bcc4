// A street map. Streets connect only where they share a point, so two that cross anywhere else
// pass over and under each other. A town is built from a Draft, which town_file.stet fills in.
part town_draft, proofs/town

import ./cells { Cell, Scale, Side }
import ./lengths { Nanometers, distance, is_distance, meter }

// A straight piece of street, run one way. Each piece has a link for each direction.
pub data Link {
  from: Cell,
  to: Cell,
  length: Nanometers,
  street: Size,  // an index into the town's street_names
  start: Size,   // the indexes of the junctions at `from` and `to`
  end: Size,
}

pub fn Link.reversed(self) -> Link {
  Link { ..self, from: @to, to: @from, start: @end, end: @start }
}

// A cell in a quarter of the space.
pub data SmallCell { x: u16, y: u16 }

// A piece of street as the file first lists it: a name, and two points in a row.
spec data Piece { name: Text, from: SmallCell, to: SmallCell }

spec fn Piece.is_between(self, a: SmallCell, b: SmallCell) -> Bool {
  (@from == a and @to == b) or (@from == b and @to == a)
}

// A later listing of a piece. It changes nothing, but for what `without` leaves out.
data Relisting { street: u32, ends: (SmallCell, SmallCell) }  // Its ends are in order.

spec fn Relisting.joins(self, names: [Text], name: Str, a: Cell, b: Cell) -> Bool {
  names.get(@street) == name and are_ends(@ends.0, @ends.1, a, b)
}

spec fn are_ends(from: SmallCell, to: SmallCell, a: Cell, b: Cell) -> Bool {
  (from.is_at(a) and to.is_at(b)) or (from.is_at(b) and to.is_at(a))
}

spec fn has_each_piece_once(pieces: [Piece]) -> Bool {
  every i, piece in pieces {
    every j in 0..i { not pieces[j].is_between(piece.from, piece.to) }
  }
}

spec fn SmallCell.is_at(self, cell: Cell) -> Bool { @x == cell.x and @y == cell.y }

// A junction is a point that a street lists. Junctions, pieces and links are numbered in the file's
// order. Links 2n and 2n + 1 are the two ways along piece n, which no other module needs to know.
pub type Town {
  pub readonly width: Side,
  pub readonly height: Side,
  pub readonly meters_per_cell: Scale,
  pub readonly street_names: List<Text>,
  cells: List<SmallCell>,  // for each junction
  ends: List<u32>,         // for each link, the junction that it leads to
  streets: List<u32>,      // for each piece
  exits: List<u32>,        // the links, in order of the junction that they leave
  first_exits: List<u32>,  // where each junction's are in `exits`, and where the last one's end
  relistings: List<Relisting>,
  pieces: ProofOnly<List<Piece>>,
}
  claim are_stored(@pieces, @street_names, @cells, @ends, @streets)
  claim has_each_piece_once(@pieces)
  claim @cells.all_distinct(cell => cell), @street_names.all_distinct(name => name)
  claim are_exits(@exits, @first_exits, @ends, @cells.size)
  claim are_relistings(@relistings, @street_names)

// Says that there's a piece between these two points, and that this is its first name.
pub spec fn Town.joins(self, name: Str, a: Cell, b: Cell) -> Bool {
  opaque

  any piece in @pieces { piece.joins(name, a, b) }
}

// Says that any line with this name lists these two points in a row, in either order.
pub spec fn Town.lists(self, name: Str, a: Cell, b: Cell) -> Bool {
  @joins(name, a, b) or any again in @relistings { again.joins(@street_names, name, a, b) }
}

spec fn Piece.joins(self, name: Str, a: Cell, b: Cell) -> Bool {
  @name == name and are_ends(@from, @to, a, b)
}

// Says that a link's ends, name and length all belong to one piece of street.
pub spec fn Town.has(self, link: Link) -> Bool {
  opaque

  claim if result { link.street < @street_names.size }

  link.street < @street_names.size
    and @joins(@street_names[link.street], link.from, link.to)
    and is_distance(link.length, link.from, link.to, @meters_per_cell)
    and @is_junction_at(link.start, link.from)
    and @is_junction_at(link.end, link.to)
}

pub spec fn Town.is_junction_at(self, junction: Int, cell: Cell) -> Bool {
  0 <= junction < @cells.size and @cells[junction].is_at(cell)
}

// A link is at least a meter long, and is known by its street and its two ends.
pub proof fn ends_decide_link(town: Town, a: Link, b: Link) {
  require town.has(a), town.has(b)
  claim a.from != a.to and a.length >= meter
  claim (a.from == b.from) == (a.start == b.start)
  claim if a.street == b.street and a.from == b.from and a.to == b.to { a == b }

  lengths.distance_is_long(a.length, a.from, a.to, town.meters_per_cell)
  if a.from == b.from and a.to == b.to {
    lengths.distance_is_unique(a.length, b.length, a.from, a.to, town.meters_per_cell)
  }
}

// Streets are two-way.
pub proof fn link_runs_both_ways(town: Town, link: Link) {
  require town.has(link)
  claim town.has(link.reversed())
  claim link.start < town.junction_count() and link.end < town.junction_count()
}

pub fn Town.junction_count(self) -> Size { @cells.size }
pub fn Town.piece_count(self) -> Size { @streets.size }
pub fn Town.link_count(self) -> Size { @ends.size }

pub inline fn Town.cell(self, junction: Size) -> Cell {
  Cell { x: @cells[junction].x, y: @cells[junction].y }
}

// Returns the links that leave a junction.
pub inline fn Town.exits_of(self, junction: Size) -> [u32] {
  @exits[@first_exits[junction]..@first_exits[junction + 1]]
}

// Returns the link that runs the other way along the same piece of street.
pub inline fn opposite(link: Size) -> Size { link ^ 1 }

// These return the junctions that a link leaves and reaches.
pub inline fn Town.start_of(self, link: Size) -> Size { @ends[opposite(link)] }
pub inline fn Town.end_of(self, link: Size) -> Size { @ends[link] }

// Returns the link that runs along a piece the way that it was first listed.
pub inline fn link_along(piece: Size) -> Size { 2 * piece }

// These return a piece's two ends, in the order that it was first listed.
pub inline fn Town.junctions_of(self, piece: Size) -> (Size, Size) {
  (@start_of(link_along(piece)), @end_of(link_along(piece)))
}

pub inline fn Town.cells_of(self, piece: Size) -> (Cell, Cell) {
  (start, end) = @junctions_of(piece)
  (@cell(start), @cell(end))
}

pub fn Town.link(self, index: Size) -> Link {
  claim is_distance(result.length, result.from, result.to, @meters_per_cell)
  claim @has(result)

  (start, end) = (@start_of(index), @end_of(index))
  (from, to) = (@cell(start), @cell(end))

  Link {
    from,
    to,
    length: distance(from, to, @meters_per_cell),
    street: @streets[index / 2],
    start,
    end,
  }
}

// Returns every way to leave a junction.
pub fn Town.links_from(self, junction: Size) -> List<Link> {
  claim every link in result { @has(link) and link.start == junction }
  claim every link: Link {
    if @has(link) and link.start == junction {
      any exit in result {
        exit.street == link.street and exit.from == link.from and exit.to == link.to
      }
    }
  }

  exits = @exits_of(junction)
  prove are_exits_of(@exits, @first_exits[junction], @first_exits[junction + 1], @ends, junction)
  links = exits.map(exit => @link(exit))
  prove every link: Link {
    if @has(link) and link.start == junction {
      any exit in links {
        exit.street == link.street and exit.from == link.from and exit.to == link.to
      }
    }
  } by {
    link_has_an_index(self, link)
    at = place_of(@ends, @index_of(link)) - @first_exits[junction]
    prove exits[at] == @index_of(link)
  }

  links
}

// Says that a town has no link that another lacks.
pub spec fn Town.is_part_of(self, whole: Town) -> Bool {
  every link: Link {
    if @has(link) { whole.has(link) }
  }
}

// Returns the town with just the pieces whose flags are set. Every junction keeps its number.
pub fn Town.with_only(self, is_kept: [Bool]) -> Town {
  require is_kept.size == @piece_count()
  claim result.is_part_of(self)
  claim result.street_names == @street_names and result.cells == @cells
  claim result.meters_per_cell == @meters_per_cell
  claim every kept in result.pieces {
    any i in 0..is_kept.size { is_kept[i] and @pieces[i] == kept }
  }

  claim every i, piece in @pieces {
    if is_kept[i] { result.pieces.has(piece) }
  }

  var ends = List<u32>(), streets = List<u32>()
  spec var pieces = List<Piece>()
  for piece in 0..is_kept.size {
    invariant every kept in pieces {
      any i in 0..piece { is_kept[i] and @pieces[i] == kept }
    }

    if not is_kept[piece] { continue }
    ends.push(@ends[2 * piece])
    ends.push(@ends[2 * piece + 1])
    streets.push(@streets[piece])
    spec pieces = pieces + [@pieces[piece]]
  }

  (exits, first_exits) = list_exits(ends, @cells.size)
  Town { ..self, ends, streets, exits, first_exits, pieces: proof_only(pieces) }
}

// Says that a link's piece is listed under one of these names.
pub spec fn Town.is_along(self, link: Link, names: Set<Text>) -> Bool {
  any name in names { @lists(name, link.from, link.to) }
}

pub spec fn Town.keeps_off(self, links: [Link], names: Set<Text>) -> Bool {
  every link in links { not @is_along(link, names) }
}

// Says that a town has all of another's junctions, and just those of its links that aren't along
// these streets.
pub spec fn Town.is_left_of(self, whole: Town, names: Set<Text>) -> Bool {
  @cells == whole.cells and every link: Link {
    @has(link) == (whole.has(link) and not whole.is_along(link, names))
  }
}

// Returns the town without the pieces that are listed under any of these names. Every junction
// keeps its number.
pub fn Town.without(self, names: Set<Text>) -> Town {
  claim result.is_left_of(self, names)

  is_named = @street_names.map(name => names.has(name))
  closed = Set.of(@relistings.filter(again => is_named[again.street]).map(again => again.ends))
  is_kept = List.filled_by(@piece_count(), piece => {
    ends = in_order(@cells[@ends[2 * piece]], @cells[@ends[2 * piece + 1]])
    not is_named[@streets[piece]] and not closed.has(ends)
  })

  prove every i, piece in @pieces {
    is_kept[i] == not (names.has(piece.name) or @relists(names, piece.from, piece.to))
  }

  left = @with_only(is_kept)
  prove every link: Link {
    left.has(link) == (@has(link) and not @is_along(link, names))
  } by {
    piece_has_its_names(self, link, names)
  }

  left
}

pub fn Town.has_street(self, name: Str) -> Bool { @street_names.any(known => known == name) }

pub fn Town.junction_at(self, cell: Cell) -> Size? {
  Size.of(try @cells.find(SmallCell { x: u16(cell.x), y: u16(cell.y) }))
}
