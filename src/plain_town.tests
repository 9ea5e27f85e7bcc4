// The plain reader of town files, which the fast one has to agree with.
import ./cells { Cell, Scale, Side }
import ./lines { Line, Mistake }

pub data Junction { cell: Cell, exits: List<Size> }

pub data Town {
  width: Side,
  height: Side,
  street_names: List<Text>,
  junctions: List<Junction>,
  links: List<(Cell, Cell, Size, Size)>,  // from, to, the street, and the junction at the end
  listings: List<(Text, Cell, Cell)>,     // every two points in a row, and their line's name
}

// Returns whether no line with one of these names lists the piece between two cells.
pub fn Town.is_open(self, a: Cell, b: Cell, avoided: Set<Text>) -> Bool {
  avoided.all(name => not @listings.has((name, a, b)) and not @listings.has((name, b, a)))
}

// Returns how many pieces can be reached from the first junction, along open ones.
pub fn Town.pieces_in_reach(self, avoided: Set<Text>) -> Int {
  open = @links.filter(link => @is_open(link.0, link.1, avoided))
  var reached = Set.of([@junctions[0].cell])
  for _ in @junctions {
    for (from, to, _, _) in open {
      if reached.has(from) { reached.add(to) }
    }
  }

  open.count(link => reached.has(link.0)) / 2
}

pub fn parse(text: Str) -> Town {
  all = lines.of(text)
  header = all.first() else fail Mistake { line: none, problem: "the file is empty" }
  var town = parse_header(header) else fail header.mistake(
    "expected `town WIDTH HEIGHT METERS`, with 1 to 10000 cells a side and 1 to 100 meters a cell"
  )

  var streets = Map<Text, Size>(), junctions = Map<Cell, Size>()
  for line in all[1..] {
    (name, cells) = town.parse_street(line)
    street = streets.get_or_insert(name, town.street_names.size)
    if street == town.street_names.size { town.street_names.push(name) }

    for i in 1..cells.size {
      town.listings.push((name, cells[i - 1], cells[i]))
      start = town.junction_at(cells[i - 1], edit junctions)
      end = town.junction_at(cells[i], edit junctions)
      if town.junctions[start].exits.any(exit => town.links[exit].3 == end) { continue }
      town.add_link(start, end, street)
      town.add_link(end, start, street)
    }
  }

  town
}

fn parse_header(line: Line) -> Town? {
  ["town", width, height, scale] = line.text.words().list() else return none
  _ = try Scale.of(try scale.to_int())
  Town {
    width: try Side.of(try width.to_int()),
    height: try Side.of(try height.to_int()),
    street_names: [],
    junctions: [],
    links: [],
    listings: [],
  }
}

fn Town.parse_street(self, line: Line) -> (Text, List<Cell>) {
  (label, some(points)) =
    line.text.cut_last(':') else fail line.mistake("expected a street, as in `Oak Lane: 1,2 30,4`")

  name = label.trim()
  if holds_a_point(name) {
    fail line.mistake("a street's name holds a point, so a line break may be missing")
  }

  if name.is_empty() or name.chars.any(c => c.is_unsafe_to_print()) {
    fail line.mistake("a street needs a name that can be printed")
  }

  var cells = List<Cell>()
  for word in points.words() {
    cells.push(
      @parse_cell(word) else fail line.mistake(
        "expected a cell from 0,0 to {@width - 1},{@height - 1}, but found `{word}`"
      )
    )
  }

  cells.dedup()
  if cells.size < 2 {
    fail line.mistake("a street needs at least two different points")
  }

  (name, cells)
}

// Looks for a colon, any spaces, one or more digits, a comma and a digit.
fn holds_a_point(name: Str) -> Bool {
  var seen: Seen = :nothing
  for byte in name.bytes {
    if seen is :comma and byte.is_digit() { return true }
    seen = match seen {
      _ if byte == ':' => :colon
      :colon if byte.is_space() => :colon
      :colon | :digits if byte.is_digit() => :digits
      :digits if byte == ',' => :comma
      else => :nothing
    }
  }

  false
}

type Seen = nothing | colon | digits | comma

fn Town.parse_cell(self, word: Str) -> Cell? {
  (left, right) = word.cut(',')
  x = try left.to_int()
  y = try (try right).to_int()
  if 0 <= x < @width and 0 <= y < @height { Cell { x, y } } else { none }
}

// Returns the index of the junction at a cell, and adds one if there's none.
fn Town.junction_at(edit self, cell: Cell, edit known: Map<Cell, Size>) -> Size {
  index = known.get_or_insert(cell, @junctions.size)
  if index == @junctions.size { @junctions.push(Junction { cell, exits: [] }) }
  index
}

fn Town.add_link(edit self, start: Size, end: Size, street: Size) {
  from = @junctions[start].cell
  to = @junctions[end].cell
  @junctions[start].exits.push(@links.size)
  @links.push((from, to, street, end))
}
