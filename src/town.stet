// A street map. Streets connect only where they share a point, so two that cross anywhere else
// pass over and under each other.
import ./lines { Line, Mistake }

// These limits keep a squared length in millimeters within an Int.
pub const max_side = 10_000
pub type Side = Int where 1 <= it <= max_side
pub type Scale = Int where 1 <= it <= 100
pub type Coordinate = Int where 0 <= it < max_side
pub type Millimeters = Int where 0 <= it <= 2_000_000_000

// x grows to the east, and y to the south.
pub data Cell { x: Coordinate, y: Coordinate }

// A straight piece of street, run one way. Each piece has a link for each direction.
pub data Link {
  from: Cell,
  to: Cell,
  length: Millimeters,
  street: Size,  // an index into the town's street_names
  end: Size,     // the index of the junction at `to`
}

// A point that a street lists, and the indexes of the links that leave it.
pub data Junction { cell: Cell, exits: List<Size> }

pub type Town {
  pub readonly width: Side,
  pub readonly height: Side,
  pub readonly meters_per_cell: Scale,
  pub readonly street_names: List<Text>,
  pub readonly junctions: List<Junction>,
  pub readonly links: List<Link>,
}
  claim every link in @links {
    is_distance(link.length, link.from, link.to, @meters_per_cell)
  }

// Says that `length` is the straight distance between two cells, to the nearest millimeter.
pub spec fn is_distance(length: Int, from: Cell, to: Cell, meters_per_cell: Int) -> Bool {
  east = (to.x - from.x) * meters_per_cell * 1000
  south = (to.y - from.y) * meters_per_cell * 1000
  is_nearest_root(length, east * east + south * south)
}

spec fn is_nearest_root(root: Int, square: Int) -> Bool {
  (root == 0 or (2 * root - 1) * (2 * root - 1) <= 4 * square)
    and 4 * square <= (2 * root + 1) * (2 * root + 1)
}

fn nearest_root(square: Int) -> Int {
  require square >= 0
  claim is_nearest_root(result, square)

  root = square.isqrt()
  if square - root * root > root { root + 1 } else { root }
}

fn distance(from: Cell, to: Cell, meters_per_cell: Scale) -> Millimeters {
  claim is_distance(result, from, to, meters_per_cell)

  east = (to.x - from.x) * meters_per_cell * 1000
  south = (to.y - from.y) * meters_per_cell * 1000
  nearest_root(east * east + south * south)
}

// Reads a town file, which README.md describes.
pub fn parse(text: Str) -> Town {
  all = lines.of(text)
  header = all.first() else fail Mistake { line: none, problem: "the file is empty" }
  var town = parse_header(header) else fail header.mistake(
    "expected `town WIDTH HEIGHT METERS`, with 1 to 10000 cells a side and 1 to 100 meters a cell"
  )

  var streets = Map<Text, Size>(), junctions = Map<Cell, Size>()
  for line in all[1..] {
    (name, cells) = town.parse_street(line)
    street = streets.get_or_insert(name, town.street_names.size)
    if street == town.street_names.size { town.street_names.push(name) }

    for i in 1..cells.size {
      start = town.junction_at(cells[i - 1], edit junctions)
      end = town.junction_at(cells[i], edit junctions)
      town.add_link(start, end, street)
      town.add_link(end, start, street)
    }
  }

  town
}

fn parse_header(line: Line) -> Town? {
  ["town", width, height, scale] = line.text.words().list() else return none
  Town {
    width: try Side.of(try width.to_int()),
    height: try Side.of(try height.to_int()),
    meters_per_cell: try Scale.of(try scale.to_int()),
    street_names: [],
    junctions: [],
    links: [],
  }
}

fn Town.parse_street(self, line: Line) -> (Text, List<Cell>) {
  (label, some(points)) =
    line.text.cut_last(':') else fail line.mistake("expected a street, as in `Oak Lane: 1,2 30,4`")

  name = label.trim()
  if name.is_empty() or name.chars.any(c => c.is_unsafe_to_print()) {
    fail line.mistake("a street needs a name that can be printed")
  }

  var cells = List<Cell>()
  for word in points.words() {
    cells.push(
      @parse_cell(word) else fail line.mistake(
        "expected a cell from 0,0 to {@width - 1},{@height - 1}, but found `{word}`"
      )
    )
  }

  cells.dedup()
  if cells.size < 2 {
    fail line.mistake("a street needs at least two different points")
  }

  (name, cells)
}

fn Town.parse_cell(self, word: Str) -> Cell? {
  (left, right) = word.cut(',')
  x = try left.to_int()
  y = try (try right).to_int()
  if 0 <= x < @width and 0 <= y < @height { Cell { x, y } } else { none }
}

// Returns the index of the junction at a cell, and adds one if there's none.
fn Town.junction_at(edit self, cell: Cell, edit known: Map<Cell, Size>) -> Size {
  index = known.get_or_insert(cell, @junctions.size)
  if index == @junctions.size { @junctions.push(Junction { cell, exits: [] }) }
  index
}

fn Town.add_link(edit self, start: Size, end: Size, street: Size) {
  from = @junctions[start].cell
  to = @junctions[end].cell
  @junctions[start].exits.push(@links.size)
  @links.push(Link { from, to, length: distance(from, to, @meters_per_cell), street, end })
}
