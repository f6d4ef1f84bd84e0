// The wording and the figures of each kind of sheet.
import ./drawing { View }
import ./marks { Marks }
import ./mistakes
import ./placement { in_place }
import ./projection { project }
import ./sheet { Block, Sheet, SolidFigure, ViewsFigure }
import ./solid { Solid }

const layers_note = "Layer 1 is the bottom. Each is seen from above, with its front edge lowest."

pub fn answer_key(solid: Solid) -> Sheet {
  Sheet {
    title: "Three views",
    blocks: [
      :paragraph(layers_note),
      :solid(SolidFigure { solid }),
      :views(ViewsFigure { grid: solid.bounds, drawing: project(solid) }),
    ],
  }
}

const name_line = "Name: ______________________________"

// The student sees the solid, and draws the views that aren't given.
pub fn worksheet(solid: Solid, given: [View]) -> Sheet {
  Sheet {
    title: "Draw the views",
    blocks: [
      :paragraph(name_line),
      :paragraph(layers_note),
      :solid(SolidFigure { solid }),
      :paragraph("""
        Draw each missing view with its left and bottom edges on the 0 lines.
        Use solid lines for visible edges, and dashes for hidden ones.
        """),
      :views(ViewsFigure {
        grid: sheet.student_grid(solid.bounds),
        drawing: project(solid).only(given),
      }),
    ],
  }
}

// The student sees the views, and works out the solid.
pub fn puzzle(solid: Solid) -> Sheet {
  Sheet {
    title: "Find the solid",
    blocks: [
      :paragraph(name_line),
      :views(ViewsFigure { grid: solid.bounds, drawing: project(solid) }),
      :paragraph(
        "Mark the cubes in each layer. They're joined face to face, in one piece.\n{layers_note}"
      ),
      :solid(SolidFigure { solid: Solid.empty(solid.bounds) }),
    ],
  }
}

pub fn corrections(solid: Solid, marks: Marks) -> Sheet {
  verdict = if marks.verdict() == :correct { "Correct" } else { "Not yet correct" }
  score = marks.score()
  var summary = "{verdict}: {score.right} of {score.out_of} units of line are right."
  for view in View.all {
    origin = marks.origins.get(view)
    if origin != in_place {
      summary.add("\nYour {view.name} view is marked from {origin}, as if that were 0,0.")
    }
  }

  if marks.is_in_pieces {
    summary.add("\nYour cubes aren't joined face to face in one piece.")
  }

  var blocks: List<Block> = [:paragraph(summary)]
  if not marks.mistakes.is_empty() {
    lines =
      mistakes.corrections(marks.mistakes).map(((stroke, mistake)) => mistake.describe(stroke))
    blocks.push(:paragraph(lines.join("\n")))
    blocks.push(
      :paragraph("The correct views follow. M is missing, S is the wrong style and X is extra.")
    )
    blocks.push(:views(sheet.marked_views(solid.bounds, project(solid), marks.mistakes)))
  }

  Sheet { title: "Corrections", blocks }
}

pub fn ambiguity_report(solid: Solid, second: Solid?, max_changes: Int) -> Sheet {
  found = second else {
    limit = max_changes.with_noun("cube", "cubes")
    return Sheet {
      title: "No second solid found",
      blocks: [:paragraph("No solid that differs by up to {limit} has the same three views.")],
    }
  }

  changes = solid.distance(found).with_noun("cube", "cubes")
  Sheet {
    title: "These views are ambiguous",
    blocks: [
      :paragraph("This is the solid that was given.\n{layers_note}"),
      :solid(SolidFigure { solid }),
      :paragraph("This one differs by {changes}: + is added and - is removed."),
      :solid(SolidFigure { solid: found, original: solid }),
      :paragraph("Both have these views."),
      :views(ViewsFigure { grid: solid.bounds, drawing: project(solid) }),
    ],
  }
}
