// A street map. Streets connect only where they share a point, so two that cross anywhere else
// pass over and under each other.
import ./lines { Line, Mistake }

// These limits keep a squared length in millimeters within an Int.
pub const max_side = 10_000
pub type Side = Int where 1 <= it <= max_side
pub type Scale = Int where 1 <= it <= 100
pub type Coordinate = Int where 0 <= it < max_side
pub type Millimeters = Int where 0 <= it <= 2_000_000_000

// x grows to the east, and y to the south.
pub data Cell { x: Coordinate, y: Coordinate }

// A straight piece of street, run one way. Each piece has a link for each direction.
pub data Link {
  from: Cell,
  to: Cell,
  length: Millimeters,
  street: Size,  // an index into the town's street_names
  end: Size,     // the index of the junction at `to`
}

// A cell in a quarter of the space.
data SmallCell { x: u16, y: u16 }

// A junction is a point that a street lists. Junctions and links are numbered in the file's order,
// and links 2n and 2n + 1 are the two ways along piece n.
pub type Town {
  pub readonly width: Side,
  pub readonly height: Side,
  pub readonly meters_per_cell: Scale,
  pub readonly street_names: List<Text>,
  cells: List<SmallCell>,  // for each junction
  ends: List<u32>,         // for each link, the junction that it leads to
  streets: List<u32>,      // for each piece
  exits: List<u32>,        // the links, in order of the junction that they leave
  first_exits: List<u32>,  // where each junction's are in `exits`, and where the last one's end
}

pub fn Town.junction_count(self) -> Size { @cells.size }
pub fn Town.link_count(self) -> Size { @ends.size }

pub inline fn Town.cell(self, junction: Size) -> Cell {
  Cell { x: @cells[junction].x, y: @cells[junction].y }
}

// Returns the links that leave a junction.
pub inline fn Town.exits_of(self, junction: Size) -> [u32] {
  @exits[@first_exits[junction]..@first_exits[junction + 1]]
}

// Returns the link that runs the other way along the same piece of street.
pub inline fn opposite(link: Size) -> Size { link ^ 1 }

// These return the junctions that a link leaves and reaches.
pub inline fn Town.start_of(self, link: Size) -> Size { @ends[opposite(link)] }
pub inline fn Town.end_of(self, link: Size) -> Size { @ends[link] }

pub fn Town.link(self, index: Size) -> Link {
  claim is_distance(result.length, result.from, result.to, @meters_per_cell)

  end = @end_of(index)
  (from, to) = (@cell(@start_of(index)), @cell(end))
  Link { from, to, length: distance(from, to, @meters_per_cell), street: @streets[index / 2], end }
}

pub fn Town.junction_at(self, cell: Cell) -> Size? {
  Size.of(try @cells.find(SmallCell { x: u16(cell.x), y: u16(cell.y) }))
}

// Says that `length` is the straight distance between two cells, to the nearest millimeter.
pub spec fn is_distance(length: Int, from: Cell, to: Cell, meters_per_cell: Int) -> Bool {
  east = (to.x - from.x) * meters_per_cell * 1000
  south = (to.y - from.y) * meters_per_cell * 1000
  is_nearest_root(length, east * east + south * south)
}

spec fn is_nearest_root(root: Int, square: Int) -> Bool {
  (root == 0 or (2 * root - 1) * (2 * root - 1) <= 4 * square)
    and 4 * square <= (2 * root + 1) * (2 * root + 1)
}

fn nearest_root(square: Int) -> Int {
  require square >= 0
  claim is_nearest_root(result, square)

  root = square.isqrt()
  if square - root * root > root { root + 1 } else { root }
}

fn distance(from: Cell, to: Cell, meters_per_cell: Scale) -> Millimeters {
  claim is_distance(result, from, to, meters_per_cell)

  east = (to.x - from.x) * meters_per_cell * 1000
  south = (to.y - from.y) * meters_per_cell * 1000
  nearest_root(east * east + south * south)
}

// Reads a town file, which README.md describes.
pub fn parse(text: Str) -> Town {
  all = lines.of(text)
  header = all.first() else fail Mistake { line: none, problem: "the file is empty" }
  var town = parse_header(header) else fail header.mistake(
    "expected `town WIDTH HEIGHT METERS`, with 1 to 10000 cells a side and 1 to 100 meters a cell"
  )

  var streets = Map<Text, Size>(), junctions = JunctionTable.new(text.size / bytes_per_junction)
  points = text.bytes.count(byte => byte == ',')
  town.ends.reserve(2 * points)
  town.streets.reserve(points)
  var cells = List<SmallCell>(), street: Size = 0
  for line in all[1..] {
    name = town.parse_street(line, edit cells)
    if town.street_names.get(street) != name {
      street = streets.get_or_insert(name, town.street_names.size)
      if street == town.street_names.size { town.street_names.push(name) }
    }

    var start = junctions.find_or_add(cells[0], edit town.cells)
    for cell in cells[1..] {
      end = junctions.find_or_add(cell, edit town.cells)
      town.ends.push(end)
      town.ends.push(start)
      town.streets.push(u32(street))
      start = end
    }
  }

  town.list_exits()
  town
}

fn parse_header(line: Line) -> Town? {
  ["town", width, height, scale] = line.text.words().list() else return none
  Town {
    width: try Side.of(try width.to_int()),
    height: try Side.of(try height.to_int()),
    meters_per_cell: try Scale.of(try scale.to_int()),
    street_names: [],
    cells: [],
    ends: [],
    streets: [],
    exits: [],
    first_exits: [],
  }
}

// Returns a street's name, and replaces `cells` with its points.
fn Town.parse_street(self, line: Line, edit cells: List<SmallCell>) -> Str {
  from line

  (label, some(points)) =
    line.text.cut_last(':') else fail line.mistake("expected a street, as in `Oak Lane: 1,2 30,4`")

  name = label.trim()
  if name.is_empty() or name.chars.any(c => c.is_unsafe_to_print()) {
    fail line.mistake("a street needs a name that can be printed")
  }

  cells.clear()
  rest = points[@read_simple_cells(points.bytes, edit cells)..]
  for word in rest.words() {
    cells.push(
      @parse_cell(word) else fail line.mistake(
        "expected a cell from 0,0 to {@width - 1},{@height - 1}, but found `{word}`"
      )
    )
  }

  cells.dedup()
  if cells.size < 2 {
    fail line.mistake("a street needs at least two different points")
  }

  name
}

fn Town.parse_cell(self, word: Str) -> SmallCell? {
  (left, right) = word.cut(',')
  @cell_in_town(try left.to_int(), try (try right).to_int())
}

inline fn Town.cell_in_town(self, x: Int, y: Int) -> SmallCell? {
  if 0 <= x < @width and 0 <= y < @height { SmallCell { x: u16(x), y: u16(y) } } else { none }
}

// Reads cells for as long as they're in town and written in the usual way, as in " 12,345".
// Returns how many bytes those took.
fn Town.read_simple_cells(self, text: [u8], edit cells: List<SmallCell>) -> Size {
  var at: Size = 0
  while text.get(at) == ' ' {
    (x, comma) = short_number(text, at + 1) else break
    if text.get(comma) != ',' { break }
    (y, end) = short_number(text, comma + 1) else break
    if end < text.size and text[end] != ' ' { break }
    cells.push(@cell_in_town(x, y) else break)
    at = end
  }

  at
}

// Reads one to four digits, and returns their value and where they end.
inline fn short_number(text: [u8], start: Size) -> (Int, Size)? {
  var value = 0, at = start
  for _ in 0..4 {
    if at >= text.size or not text[at].is_digit() { break }
    value = 10 * value + Int(text[at] - '0')
    at += 1
  }

  if at == start { none } else { (value, at) }
}

// Sorts the links by the junction that they leave, keeping each junction's in order.
fn Town.list_exits(edit self) {
  var firsts = List.filled(@cells.size + 1, u32(0)), exits = List.filled(@ends.size, u32(0))
  for junction in @ends { firsts[junction] += 1 }  // A junction has as many ways out as in.
  for i in 1..firsts.size { firsts[i] += firsts[i - 1] }
  for link in reverse 0..@ends.size {
    edit first = firsts[@start_of(link)]
    first -= 1
    exits[first] = u32(link)
  }

  (@exits, @first_exits) = (exits, firsts)
}

// About how much of a file each junction takes. This is only a first guess at the table's size.
const bytes_per_junction = 16

// A hash table that's at most half full, with a junction's number plus 1 in each slot that's taken.
type JunctionTable { slots: List<u32> }

fn JunctionTable.new(room: Size) -> JunctionTable {
  JunctionTable { slots: List.filled(2 * room + 16, u32(0)) }
}

// Returns the junction at a cell, and adds it to `cells` if it's new.
inline fn JunctionTable.find_or_add(
  edit self,
  cell: SmallCell,
  edit cells: List<SmallCell>,
) -> u32 {
  slot = @slot_for(cell, cells)
  if @slots[slot] != 0 { return @slots[slot] - 1 }
  cells.push(cell)
  @slots[slot] = u32(cells.size)
  if 2 * cells.size > @slots.size { @grow(cells) }
  u32(cells.size - 1)
}

fn JunctionTable.grow(edit self, cells: [SmallCell]) {
  @slots = List.filled(2 * @slots.size, u32(0))
  for junction, cell in cells { @slots[@slot_for(cell, cells)] = u32(junction + 1) }
}

inline fn JunctionTable.slot_for(self, cell: SmallCell, cells: [SmallCell]) -> Size {
  hash = (u64(cell.y) << 16 | u64(cell.x)) *% 0x9e37_79b9_7f4a_7c15
  var slot = Size(hash.mul_high(u64(@slots.size)))
  while @slots[slot] != 0 and cells[@slots[slot] - 1] != cell {
    slot = if slot + 1 == @slots.size { 0 } else { slot + 1 }
  }

  slot
}
