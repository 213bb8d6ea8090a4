// What recipe files and kitchen files have in common: lines, comments and mistakes.

pub data Mistake { line: Int, message: Text }

// A line that isn't blank, without its indentation or its comment.
pub data Line { number: Int, indent: Int, text: Str }

pub fn Line.mistake(self, message: Str) -> Mistake { Mistake { line: @number, message } }

pub fn lines(file: Str) -> List<Line> {
  var found = List<Line>()
  for index, whole in file.trim_prefix("\u{feff}").lines() {
    content = whole.cut('#').0.trim_end()
    if content.is_empty() { continue }
    text = content.trim_start()
    line = Line { number: index + 1, indent: content.size - text.size, text }
    if content.chars.any(c => c == '\t' or c.is_unsafe_to_print()) {
      fail line.mistake("use spaces here, and no tabs or other control characters")
    }

    found.push(line)
  }

  found
}

expect lines("\u{feff}a\r\n\n  b c # note\n# note")
    .map(line => "{line.number} {line.indent} {line.text}")
  == ["1 0 a", "3 2 b c"]

expect lines(each("a\n\tb", "a\nb\u{1b}[0m")) fails Mistake { line: 2, .. }
