// What town files and doodle files share: lines of text, with `#` starting a comment line.

pub data Line { number: Int, text: Str }

// A mistake in a file. It has no line if it's about the whole file.
pub data Mistake { line: Int?, problem: Text }

pub fn Line.mistake(self, problem: Text) -> Mistake { Mistake { line: @number, problem } }

// Returns the lines that aren't blank or comments.
pub fn of(text: Str) -> List<Line> {
  var lines = List<Line>()
  for index, line in text.trim_prefix("\u{feff}").lines() {
    content = line.trim()
    if not content.is_empty() and not content.starts_with("#") {
      lines.push(Line { number: index + 1, text: content })
    }
  }

  lines
}

expect of("\u{feff}# note\r\n\r\n a b \r\n") == [Line { number: 3, text: "a b" }]
