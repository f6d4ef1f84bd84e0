// What solids, attempts and answers share: comments, line numbers and the way of refusing a file.

pub data Invalid { line_number: Int?, reason: Text }

pub data Line { number: Int, indent: Str, content: Str, has_comment: Bool }

pub fn Line.invalid(self, reason: Str) -> Invalid { Invalid { line_number: @number, reason } }

// An editor may show these as the end of a line, so a comment mustn't carry on past one.
const other_line_endings: List<Text> = ["\r", "\u{b}", "\u{c}", "\u{85}", "\u{2028}", "\u{2029}"]

// Returns the lines without their comments or outer spaces.
pub fn lines(text: Str) -> List<Line> {
  var kept = List<Line>()
  for index, line in text.trim_prefix("\u{feff}").lines() {
    if other_line_endings.any(ending => line.trim_end().contains(ending)) {
      fail Invalid { line_number: index + 1, reason: "expected this line to end with LF or CR LF" }
    }

    (content, comment) = line.cut_text("//")
    kept.push(Line {
      number: index + 1,
      indent: content.trim_suffix(content.trim_start()),
      content: content.trim(),
      has_comment: comment is not none,
    })
  }

  kept
}

expect lines("\u{feff} a // b\r\n// c\n\nd").map(line => "{line.number}:{line.content}")
  == ["1:a", "2:", "3:", "4:d"]
