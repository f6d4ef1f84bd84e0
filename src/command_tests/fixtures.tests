// The solids, attempts and results that the tests of several commands share.
import server/scenarios { CommandResult, run_command }
import ../samples { with_view_moved }

pub const step = "##\n\n#.\n"
pub const left_facing_step = "##\n\n.#\n"
pub const plate = ".##.\n####\n##..\n"
pub const channel: [u8] = embed "../../examples/channel.solid"

// Its nearest second solid is two changes away.
pub const ambiguous = ".##\n#.#\n\n###\n#..\n\n##.\n...\n"

// Its nearest second solid is four changes away.
pub const far_from_a_twin = "###\n###\n.#.\n##.\n\n.##\n#.#\n.#.\n...\n\n..#\n..#\n.#.\n...\n"

// These two have the same views, but the second is in pieces.
pub const joined = "#.#\n.##\n\n###\n#.#\n\n##.\n...\n"
pub const loose = "#.#\n.##\n\n.##\n#.#\n\n##.\n...\n"

pub const step_lines = """
  front visible 0,0 2,0
  front visible 1,1 2,1
  front visible 0,2 1,2
  front visible 0,0 0,2
  front visible 1,1 1,2
  front visible 2,0 2,1
  top visible 0,0 2,0
  top visible 0,1 2,1
  top visible 0,0 0,1
  top visible 1,0 1,1
  top visible 2,0 2,1
  side visible 0,0 1,0
  side visible 0,1 1,1
  side visible 0,2 1,2
  side visible 0,0 0,2
  side visible 1,0 1,2

  """

// The plate's front view, with solid and dashed the wrong way round.
pub const swapped_front = """
  front hidden 0,0 4,0 4,1 0,1 0,0
  front hidden 2,0 2,1
  front visible 1,0 1,1
  front visible 3,0 3,1

  """

// Returns a correct attempt at the solid in this file.
pub fn lines_of(file: Str) -> Text { run_command("lines {file}").stdout }

// Returns an attempt at the channel with its floor drawn one unit too far to the left.
pub fn with_long_floor(attempt: Str) -> Text {
  attempt.replace("front visible 1,1 2,1", "front visible 0,1 2,1")
}

// Moves the front, the top and the side, each by its own amount.
pub fn scattered(attempt: Str, front: (Int, Int), top: (Int, Int), side: (Int, Int)) -> Text {
  front_moved = with_view_moved(attempt, "front", front.0, front.1)
  top_moved = with_view_moved(front_moved, "top", top.0, top.1)
  with_view_moved(top_moved, "side", side.0, side.1)
}

pub const pieces_line = "Your cubes aren't joined face to face in one piece."

pub fn full_marks(units: Int) -> CommandResult {
  CommandResult { stdout: "Corrections\n\nCorrect: {units} of {units} units of line are right.\n" }
}

pub fn refused(message: Str) -> CommandResult {
  CommandResult { exit_code: 2, stderr: "threeview: {message}\n" }
}

// The result of a mistake in the command line.
pub fn refused_usage(message: Str) -> CommandResult { refused("{message} (see --help)") }
