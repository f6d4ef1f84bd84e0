// The command line. Only this module reads files or prints.
import cli
import io
import system
import ./input
import ./line_file
import ./projection
import ./solid { Solid }
import ./solid_file

// Draws the three views of a solid made of cubes.
data Options { solid: cli.File }

Options is cli.Cli { solid as "SOLID" }

// An input that can't be used, with the message for the user.
type Refusal { message: Text }

fn read_text(file: cli.File) -> Text {
  io.read_text(file.path()) catch e { fail Refusal { message: "{e.unquoted()}" } }
}

fn refusal(file: cli.File, invalid: input.Invalid) -> Refusal {
  place = if invalid.line_number is some(number) { "{file}:{number}" } else { "{file}" }
  Refusal { message: "{place}: {invalid.reason}" }
}

fn read_solid(file: cli.File) -> Solid {
  text = read_text(file)
  solid_file.parse(text) catch invalid { fail refusal(file, invalid) }
}

fn main() -> u8 {
  options = cli.read<Options>("threeview") catch e { return cli.report(e) }
  solid = read_solid(options.solid) catch e {
    return io.report(2, "threeview: {system.unquoted_line(e.message)}")
  }

  io.with_stdout(add => add(line_file.format(projection.project(solid)))) catch e {
    return io.report(3, "threeview: the output is incomplete: {e}")
  }

  0
}
