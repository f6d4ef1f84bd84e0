// The command line. Only this module reads files or prints.
import cli
import io
import system
import ./ambiguity
import ./class_results { Paper }
import ./drawing { Drawing, View }
import ./edges { have_same_views }
import ./input
import ./line_file
import ./marking
import ./marks { Marks }
import ./pages
import ./plain_text
import ./projection
import ./shape { changes_between, is_one_piece }
import ./sheet { Layout, Sheet }
import ./solid { Bounds, Solid }
import ./solid_file
import ./svg

// Draws the front, top and side views of a solid made of cubes.
data Options {
  svg: Bool,          // print an SVG page in place of text
  first_angle: Bool,  // lay out the views in first angle, and not third
  command: Command,
}
  where not (svg and command.prints_input_file()), "--svg can't be used with lines or --bare",
    not (svg and command is :class(..)), "--svg can't be used with class"

fn Options.render(self, page: Sheet) -> Text {
  layout: Layout = if @first_angle { :first_angle } else { :third_angle }
  if @svg { svg.render(page, layout) } else { plain_text.render(page, layout) }
}

type Command =
  | views(solid: cli.File)  // draw the three views
  | lines(solid: cli.File)  // list the views' lines, as a correct attempt would
  | worksheet(solid: cli.File, WorksheetOptions)  // make an exercise in drawing the views
  | puzzle(solid: cli.File, PuzzleOptions)  // make an exercise in finding the solid from its views
  | mark(solid: cli.File, attempt: cli.File, MarkOptions)  // mark a student's lines or solid
  // mark many students' files, in one table
  | class(solid: cli.File, files: Files, MarkOptions, ClassOptions)
  | ambiguity(solid: cli.File, AmbiguityOptions)  // look for a second solid with the same views

fn Command.prints_input_file(self) -> Bool {
  self is :lines(_) or (self is :ambiguity(_, search) and search.bare)
}

data WorksheetOptions {
  given: List<View>,  // a view that's already drawn for the student
} where leaves_a_view(given), "--given leaves no view to draw"

data MarkOptions {
  given: List<View>,  // a view that's already drawn for the student
  puzzle: Bool,       // mark a solid that answers the puzzle, in place of lines
  anywhere: Bool,     // mark each view wherever it's drawn on the grid
}
  where leaves_a_view(given), "--given leaves no view to draw",
    not puzzle or given.is_empty(), "--puzzle can't be used with --given",
    not (puzzle and anywhere), "--puzzle can't be used with --anywhere"

fn leaves_a_view(given: [View]) -> Bool { not View.all.all(view => given.has(view)) }

data ClassOptions {
  csv: Bool,  // print only the table, for a gradebook
}

data PuzzleOptions {
  changes: Changes = default_changes,  // warn of a second answer that differs by up to N cubes
}

data AmbiguityOptions {
  changes: Changes = default_changes,  // add or remove up to N cubes
  bare: Bool,                          // print only the second solid, as a solid file
}

type Files = List<cli.File> where it.size > 0
type Changes = Int where it >= 1

const default_changes = 3

Options is cli.Cli { command as "COMMAND" }
WorksheetOptions is cli.Cli { given as "--given" }
MarkOptions is cli.Cli { given as "--given" }
PuzzleOptions is cli.Cli { changes as "--changes N" }
AmbiguityOptions is cli.Cli { changes as "--changes N" }

data Outcome {
  output: Text,
  found_fault: Bool = false,
  warning: Text? = none,
  refusals: List<Refusal> = [],  // why some of a class's files weren't marked
}

// An input that can't be used, with the message for the user.
type Refusal { message: Text }

fn parse_file<T: Owned>(file: cli.File, parse: fn(Str) -> T fails input.Invalid) -> T {
  text = io.read_text(file.path()) catch e { fail Refusal { message: "{e.unquoted()}" } }
  parse(text) catch invalid {
    place = if invalid.line_number is some(number) { "{file}:{number}" } else { "{file}" }
    fail Refusal { message: "{place}: {invalid.reason}" }
  }
}

fn read_solid(file: cli.File) -> Solid { parse_file(file, text => solid_file.parse(text)) }

fn read_attempt(file: cli.File, bounds: Bounds) -> Drawing {
  parse_file(file, text => line_file.parse(text, sheet.grid_size(bounds)))
}

fn read_answer(file: cli.File, bounds: Bounds) -> Solid {
  parse_file(file, text => solid_file.parse_answer(text, bounds))
}

fn second_answer_warning(changes: Changes) -> Text {
  option = if changes > default_changes { " with --changes {changes}" } else { "" }
  "this puzzle has a second answer, which the ambiguity command shows{option}"
}

fn run_puzzle(options: Options, solid: Solid, puzzle: PuzzleOptions) -> Outcome {
  output = options.render(pages.puzzle(solid))
  if ambiguity.second_solid(solid, puzzle.changes) is none { return Outcome { output } }
  Outcome { output, found_fault: true, warning: second_answer_warning(puzzle.changes) }
}

// `views` and `bounds` are those of the teacher's solid.
fn MarkOptions.mark_file(self, file: cli.File, views: Drawing, bounds: Bounds) -> Marks {
  if @puzzle {
    marking.mark_answer(views, read_answer(file, bounds))
  } else if @anywhere {
    marking.mark_anywhere(views, read_attempt(file, bounds), @given)
  } else {
    marking.mark(views, read_attempt(file, bounds), @given)
  }
}

fn run_mark(options: Options, solid: Solid, file: cli.File, method: MarkOptions) -> Outcome {
  marks = method.mark_file(file, projection.project(solid), solid.bounds)
  Outcome {
    output: options.render(pages.corrections(solid, marks)),
    found_fault: marks.verdict() != :correct,
  }
}

fn run_class(
  solid: Solid,
  files: [cli.File],
  method: MarkOptions,
  report: ClassOptions,
) -> Outcome {
  views = projection.project(solid)
  var papers = List<Paper>(), refusals = List<Refusal>()
  for file in files {
    marks: Marks? = method.mark_file(file, views, solid.bounds) catch refused {
      refusals.push(refused)
      none
    }

    papers.push(Paper { name: file.text(), marks })
  }

  Outcome {
    output: if report.csv {
      class_results.as_csv(papers, method.given)
    } else {
      class_results.as_text(papers, method.given)
    },
    found_fault: papers.any(paper => paper.verdict() != :correct),
    refusals,
  }
}

fn run_ambiguity(options: Options, solid: Solid, search: AmbiguityOptions) -> Outcome {
  second = ambiguity.second_solid(solid, search.changes)
  output = if search.bare {
    second.map(found => solid_file.format(found)) else ""
  } else {
    options.render(pages.ambiguity_report(solid, second, search.changes))
  }

  Outcome { output, found_fault: second is not none }
}

spec fn has_second_solid(solid: Solid, changes: Int) -> Bool {
  any other: Solid {
    ambiguity.is_second_solid(solid, other) and changes_between(solid, other) <= changes
  }
}

fn run(options: Options) -> Outcome {
  // `puzzle` warns exactly when `ambiguity` finds a second solid, which is when there is one.
  claim if succeeds {
    any read_solid(_) returned solid {
      match options.command {
        :puzzle(_, puzzle) => result.found_fault == has_second_solid(solid, puzzle.changes)
          and (result.warning is not none) == result.found_fault
        :ambiguity(_, search) => result.found_fault == has_second_solid(solid, search.changes)
        else => true
      }
    }
  }

  // A puzzle's answer passes exactly when it's in one piece and has the puzzle's views.
  claim if succeeds and options.command is :mark(_, _, method) and method.puzzle {
    any read_solid(_) returned solid {
      any read_answer(_, _) returned answer {
        result.found_fault == not (is_one_piece(answer) and have_same_views(solid, answer))
      }
    }
  }

  match options.command {
    :views(file) => Outcome { output: options.render(pages.answer_key(read_solid(file))) }
    :lines(file) => Outcome { output: line_file.format(projection.project(read_solid(file))) }
    :worksheet(file, exercise) => Outcome {
      output: options.render(pages.worksheet(read_solid(file), exercise.given)),
    }
    :puzzle(file, puzzle) => run_puzzle(options, read_solid(file), puzzle)
    :mark(file, attempt, method) => run_mark(options, read_solid(file), attempt, method)
    :class(file, files, method, report) => run_class(read_solid(file), files, method, report)
    :ambiguity(file, search) => run_ambiguity(options, read_solid(file), search)
  }
}

fn complain(message: Str) { Log.line("threeview: {system.unquoted_line(message)}") }

fn main() -> u8 {
  options = cli.read<Options>("threeview") catch e { return cli.report(e) }
  outcome = run(options) catch e {
    complain(e.message)
    return 2
  }

  for refused in outcome.refusals { complain(refused.message) }

  // A file's name in the output needn't be UTF-8.
  io.with_stdout(add => add(system.raw_name_bytes(outcome.output))) catch e {
    return io.report(3, "threeview: the output is incomplete: {e}")
  }

  if outcome.warning is some(warning) { complain(warning) }
  if not outcome.refusals.is_empty() { return 2 }
  if outcome.found_fault { 1 } else { 0 }
}
