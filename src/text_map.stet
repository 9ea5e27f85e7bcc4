// Draws a route for the terminal. A character is about twice as tall as it's wide, so each holds
// two square pixels, one above the other.
import ./frame { Frame }
import ./geometry { Point }
import ./route { Part, Route, center }
import ./town { Town }

type Ink = blank | street | way | route | finish | start

type Canvas {
  frame: Frame,
  cells_per_pixel: F64,
  columns: Size,
  rows: Size,  // of characters
  pixels: List<Ink>,
}

fn Canvas.new(frame: Frame, pixels_across: Size) -> Canvas {
  cells_per_pixel = frame.size.max_abs_component() / F64(pixels_across)
  columns = (frame.size.x / cells_per_pixel).ceil().to_int_clamped(1, pixels_across)
  rows = (frame.size.y / cells_per_pixel).ceil().to_int_clamped(1, pixels_across).ceil_div(2)
  Canvas {
    frame,
    cells_per_pixel,
    columns,
    rows,
    pixels: List.filled(2 * rows * columns, Ink.blank),
  }
}

fn Canvas.dot(edit self, spot: Point, ink: Ink) {
  pixel = (spot - @frame.corner).scale(1.0 / @cells_per_pixel)
  x = pixel.x.floor().to_int(0, @columns - 1) else return
  y = pixel.y.floor().to_int(0, 2 * @rows - 1) else return
  @pixels[y * @columns + x] = ink
}

fn Canvas.line(edit self, from: Point, to: Point, ink: Ink) {
  pixels = (to - from).max_abs_component() / @cells_per_pixel
  steps = pixels.ceil().to_int() else panic("a street is finite")
  for step in 0..=steps { @dot(from.mix(to, F64(step) / F64(steps)), ink) }
}

table character(upper: Ink, lower: Ink) -> Str {
  :start  | _       => "S"
  _       | :start  => "S"
  :finish | _       => "F"
  _       | :finish => "F"
  :route  | :route  => "█"
  :route  | _       => "▀"
  _       | :route  => "▄"
  :way    | _       => "░"
  _       | :way    => "░"
  :blank  | :blank  => " "
  _       | _       => "·"
}

fn Canvas.text(self) -> Text {
  var text = ""
  for row in 0..@rows {
    var line = ""
    for column in 0..@columns {
      upper = 2 * row * @columns + column
      line.add(character(@pixels[upper], @pixels[upper + @columns]))
    }

    text.add("{line.trim_end()}\n")
  }

  text
}

// The map's longer side is `pixels_across` columns, or half as many rows.
pub fn draw(town: Town, route: Route, pixels_across: Size) -> Text {
  var canvas = Canvas(Frame.around(route.path()), pixels_across)
  for link in canvas.frame.streets(town) {
    canvas.line(center(link.from), center(link.to), :street)
  }

  // The drawing comes last, so that it covers the ways.
  for (part, ink) in [(Part.out, Ink.way), (:back, :way), (:drawing, :route)] {
    for link in route.links_in(part) { canvas.line(center(link.from), center(link.to), ink) }
  }

  canvas.dot(center(route.finish()), :finish)
  canvas.dot(center(route.start()), :start)

  picture = canvas.text()
  ends = if route.is_loop() {
    "S start and finish"
  } else if picture.contains("F") {
    "S start, F finish"
  } else {
    "S start (the finish is beside it)"
  }

  ways = if picture.contains("░") { "░ way out and back, " } else { "" }
  width = canvas.frame.size.x * F64(town.meters_per_cell)
  legend = "{ends}, █ route, {ways}· streets. North is up. {width.to_fixed(0)} m across."
  "{picture}{legend}\n"
}
