// What the two kinds of input file share: comments, line numbers and the way of refusing one.

pub data Invalid { line_number: Int?, reason: Text }

pub data Line { number: Int, content: Str }

pub fn Line.invalid(self, reason: Str) -> Invalid { Invalid { line_number: @number, reason } }

// Returns the lines without their comments or outer spaces. A line that's only a comment is left
// out, so that it isn't taken for a blank one.
pub fn lines(text: Str) -> List<Line> {
  var kept = List<Line>()
  for index, line in text.trim_prefix("\u{feff}").lines() {
    (content, comment) = line.cut_text("//")
    if comment is none or not content.is_blank() {
      kept.push(Line { number: index + 1, content: content.trim() })
    }
  }

  kept
}

expect lines("\u{feff} a // b\r\n// c\n\nd").map(line => "{line.number}:{line.content}")
  == ["1:a", "3:", "4:d"]
