// The report on a whole class, which has a row for each file.
import csv
import unicode
import ./common_mistakes
import ./drawing { View }
import ./marks { Marks, Score, Verdict }

// A file that was refused has no marks.
pub data Paper { name: Text, marks: Marks? }

pub fn Paper.verdict(self) -> Verdict? { @marks?.verdict() }

table result_word(verdict: Verdict?) -> Str {
  some(:correct)   => "correct"
  some(:not_yet)   => "not yet"
  some(:in_pieces) => "in pieces"
  none             => "refused"
}

// Returns the scores for the front, the top, the side, the hidden lines and the total.
fn Paper.scores(self, given: [View]) -> List<Score?> {
  marks = @marks else return [none, none, none, none, none]
  var scores = List<Score?>()
  for view in View.all {
    scores.push(if given.has(view) { none } else { marks.view_score(view) })
  }

  scores.push(marks.hidden_score())
  scores.push(marks.score())
  scores
}

pub fn as_text(papers: [Paper], given: [View]) -> Text {
  var rows: List<List<Text>> = [["File", "Front", "Top", "Side", "Hidden", "Total", "Result"]]
  for paper in papers {
    var row: List<Text> = [paper.name]
    for score in paper.scores(given) {
      row.push(if score is some(it) { "{it.right}/{it.out_of}" } else { "-" })
    }

    row.push(result_word(paper.verdict()))
    rows.push(row)
  }

  correct = papers.count(paper => paper.verdict() == :correct)
  marked = papers.count(paper => paper.marks is not none)
  "Class results\n\n{unicode.format_table(rows, [])}\nCorrect: {correct} of {marked} marked.\n"
    + list_common_mistakes(papers)
}

const max_listed = 10

fn list_common_mistakes(papers: [Paper]) -> Text {
  lines = common_mistakes.find(papers.filter_map(paper => paper.marks))
  if lines.is_empty() { return "" }

  var text = "\nCommon mistakes\n"
  for line in lines.first_items(max_listed) {
    text.add("{line.students.size} students: {line.kind.describe(line.stroke)}\n")
  }

  if lines.size > max_listed { text.add("And {lines.size - max_listed} more.\n") }
  text
}

const csv_header =
  "file,front,front_of,top,top_of,side,side_of,hidden,hidden_of,total,total_of,result"

// A spreadsheet would run some names as formulas, and may trim their blanks first. With `./` before
// it, one still names its file.
fn spreadsheet_name(name: Str) -> Text {
  if name.get(0) is some('=' | '+' | '-' | '@' | ' ' | '\t' | '\r' | '\n') {
    "./{name}"
  } else {
    name
  }
}

// Each score is two fields, since a spreadsheet takes 8/10 for a date.
pub fn as_csv(papers: [Paper], given: [View]) -> Text {
  // A writer for people would alter some names, which a gradebook has to match.
  var writer = csv.Writer.for_programs(',', line_ending: :lf)
  for paper in papers {
    writer.write_cell(spreadsheet_name(paper.name))
    for score in paper.scores(given) {
      writer.write_cell(score.map(it => "{it.right}") else "")
      writer.write_cell(score.map(it => "{it.out_of}") else "")
    }

    writer.write_cell(result_word(paper.verdict()))
    writer.end_row()
  }

  "{csv_header}\n{writer.take_text()}"
}
