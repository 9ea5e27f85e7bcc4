// Reads a town's file, which README.md describes.
import ./cells { Scale, Side }
import ./lines { Line, Mistake }
import ./town { Draft, SmallCell, Town, has_no_stops }

pub fn parse(text: Str) -> Town {
  all = lines.of(text)
  first = all.first() else fail Mistake { line: none, problem: "the file is empty" }
  header = parse_header(first) else fail first.mistake(
    "expected `town WIDTH HEIGHT METERS`, with 1 to 10000 cells a side and 1 to 100 meters a cell"
  )

  var draft = Draft(text.size / bytes_per_junction, text.bytes.count(byte => byte == ','))
  var points = List<SmallCell>()
  for line in all[1..] {
    name = header.parse_street(line, edit points)
    draft.add_street(name, points)
  }

  draft.finish(header.width, header.height, header.meters_per_cell)
}

// About how much of a file each junction takes. This is only a first guess at the table's size.
const bytes_per_junction = 16

data Header { width: Side, height: Side, meters_per_cell: Scale }

fn parse_header(line: Line) -> Header? {
  ["town", width, height, scale] = line.text.words().list() else return none
  Header {
    width: try Side.of(try width.to_int()),
    height: try Side.of(try height.to_int()),
    meters_per_cell: try Scale.of(try scale.to_int()),
  }
}

// Returns a street's name, and replaces `cells` with its points.
fn Header.parse_street(self, line: Line, edit cells: List<SmallCell>) -> Str {
  from line
  claim if succeeds { has_no_stops(cells) }

  (label, some(points)) =
    line.text.cut_last(':') else fail line.mistake("expected a street, as in `Oak Lane: 1,2 30,4`")

  name = label.trim()
  if name.cut(':').1 is some(rest) and rest.split(':').any(part => starts_with_point(part)) {
    fail line.mistake("a street's name holds a point, so a line break may be missing")
  }

  if name.is_empty() or name.chars.any(c => c.is_unsafe_to_print()) {
    fail line.mistake("a street needs a name that can be printed")
  }

  cells.clear()
  rest = points[@read_simple_cells(points.bytes, edit cells)..]
  for word in rest.words() {
    cells.push(
      @parse_cell(word) else fail line.mistake(
        "expected a cell from 0,0 to {@width - 1},{@height - 1}, but found `{word}`"
      )
    )
  }

  cells.dedup()
  if cells.size < 2 {
    fail line.mistake("a street needs at least two different points")
  }

  name
}

const digits = ascii_set("0123456789")

fn starts_with_point(text: Str) -> Bool {
  bytes = text.trim_start().bytes
  comma = bytes.skip(0, digits)
  comma > 0 and bytes.get(comma) == ',' and bytes.get(comma + 1) is some(next) and next.is_digit()
}

fn Header.parse_cell(self, word: Str) -> SmallCell? {
  (left, right) = word.cut(',')
  @cell_in_town(try left.to_int(), try (try right).to_int())
}

inline fn Header.cell_in_town(self, x: Int, y: Int) -> SmallCell? {
  if 0 <= x < @width and 0 <= y < @height { SmallCell { x: u16(x), y: u16(y) } } else { none }
}

// Reads cells for as long as they're in town and written in the usual way, as in " 12,345".
// Returns how many bytes those took.
fn Header.read_simple_cells(self, text: [u8], edit cells: List<SmallCell>) -> Size {
  var at: Size = 0
  while text.get(at) == ' ' {
    (x, comma) = short_number(text, at + 1) else break
    if text.get(comma) != ',' { break }
    (y, end) = short_number(text, comma + 1) else break
    if end < text.size and text[end] != ' ' { break }
    cells.push(@cell_in_town(x, y) else break)
    at = end
  }

  at
}

// Reads one to four digits, and returns their value and where they end.
inline fn short_number(text: [u8], start: Size) -> (Int, Size)? {
  var value = 0, at = start
  for _ in 0..4 {
    if at >= text.size or not text[at].is_digit() { break }
    value = 10 * value + Int(text[at] - '0')
    at += 1
  }

  if at == start { none } else { (value, at) }
}
