// Renders a sheet as an SVG page, for printing.
import markup
import ./drawing { Point, Style, View }
import ./graphic { Graphic, Pixel, ink }
import ./mistakes { Mistake }
import ./pictorial
import ./projection
import ./sheet { Layout, Place, Sheet, SolidFigure, ViewsFigure }
import ./solid { Cube }

const unit_pixels = 30  // A multiple of the dashes' period.
const plan_square_pixels = 18
const plans_width = 420
const grid_color = "#cdd9e5"
const number_color = "#66788a"

pub fn render(page: Sheet, layout: Layout) -> Text {
  var pieces: List<Graphic> = [graphic.text(page.title, 24)]
  for block in page.blocks {
    pieces.push(match block {
      :paragraph(words) => graphic.text(words, 14)
      :solid(figure) => solid_graphic(figure)
      :views(figure) => views(figure, layout)
    })
  }

  graphic.tile(pieces, 1, 18).document(page.title, 36)
}

fn titled(title: Str, piece: Graphic) -> Graphic {
  graphic.tile([graphic.text(title, 13), piece], 1, 0)
}

table place_look(place: Place) -> (Str, Str) {
  :cube    => ("#7f9bb8", "")
  :gap     => ("#ffffff", "")
  :added   => ("#6cc58a", "+")
  :removed => ("#fbe0dd", "-")
}

// The picture may hide some cubes, so it never goes without the layers.
fn solid_graphic(figure: SolidFigure) -> Graphic {
  if figure.solid.cubes.is_empty() { return layers(figure) }
  graphic.tile([pictorial.picture(figure.solid), layers(figure)], 2, 40)
}

fn layers(figure: SolidFigure) -> Graphic {
  plans =
    List.filled_by(figure.solid.bounds.height, z => titled(sheet.layer_title(z), plan(figure, z)))
  widest = plans.map(piece => piece.width).max() else panic("a solid has a layer")
  graphic.tile(plans, max(plans_width / (widest + plan_square_pixels), 1), plan_square_pixels)
}

fn plan(figure: SolidFigure, z: Int) -> Graphic {
  bounds = figure.solid.bounds
  var shapes = List<Html>()
  for y in 0..bounds.depth {
    for x in 0..bounds.width {
      (color, sign) = place_look(figure.place(Cube { x, y, z }))
      (left, top) = (x * plan_square_pixels, (bounds.depth - 1 - y) * plan_square_pixels)
      shapes.push(
        "<rect x='{left}' y='{top}' width='{plan_square_pixels}' height='{plan_square_pixels}' fill='{color}' stroke='{number_color}'/>\n"
      )
      if not sign.is_empty() {
        shapes.push(graphic.label(sign, Pixel {
          x: left + plan_square_pixels / 2,
          y: top + plan_square_pixels / 2 + 4,
        }))
      }
    }
  }

  Graphic {
    width: bounds.width * plan_square_pixels,
    height: bounds.depth * plan_square_pixels,
    shapes,
  }
}

fn views(figure: ViewsFigure, layout: Layout) -> Graphic {
  var pieces = List<Graphic>()
  for row in layout.rows() {
    for slot in row {
      pieces.push(
        if slot is some(view) {
          titled(sheet.view_title(view), view_graphic(figure, view))
        } else {
          Graphic { width: 0, height: 0 }
        }
      )
    }
  }

  graphic.tile([graphic.tile(pieces, 2, 24), graphic.text(layout.caption, 11)], 1, 10)
}

// A view's grid, which has room for its numbers at the left and the bottom.
data Grid { lowest: Int, across: Int, up: Int }

fn Grid.pixel(self, point: Point) -> Pixel {
  Pixel { x: 24 + (point.x - @lowest) * unit_pixels, y: 10 + (@up - point.y) * unit_pixels }
}

fn Grid.graphic(self) -> Graphic {
  var shapes = List<Html>()
  for x in @lowest..=@across {
    foot = @pixel(Point { x, y: @lowest })
    shapes.push(graphic.line(foot, @pixel(Point { x, y: @up }), grid_color, 1))
    shapes.push(graphic.label("{x}", Pixel { ..foot, y: foot.y + 18 }, number_color))
  }

  for y in @lowest..=@up {
    left = @pixel(Point { x: @lowest, y })
    shapes.push(graphic.line(left, @pixel(Point { x: @across, y }), grid_color, 1))
    shapes.push(graphic.label("{y}", Pixel { x: left.x - 15, y: left.y + 4 }, number_color))
  }

  corner = @pixel(Point { x: @across, y: @lowest })
  Graphic { width: corner.x + 10, height: corner.y + 22, shapes }
}

table highlight(mistake: Mistake) -> Str {
  :missing_visible or :missing_hidden     => "#9ccbff"
  :should_be_visible or :should_be_hidden => "#ffd36b"
  :extra                                  => "#ff9d94"
}

fn view_graphic(figure: ViewsFigure, view: View) -> Graphic {
  extent = projection.extent(figure.grid, view)
  grid = Grid { lowest: figure.lowest, across: extent.across, up: extent.up }
  var piece = grid.graphic()
  for (stroke, mistake) in mistakes.corrections(figure.mistakes) {
    if stroke.view != view { continue }
    (from, to) = (grid.pixel(stroke.ends().0), grid.pixel(stroke.ends().1))
    piece.shapes.push(graphic.line(from, to, highlight(mistake), 9))

    // The letter tells mistakes apart on a copy that has no color. It's just past the middle of the
    // first unit, so that two lines from one corner both have room for theirs.
    piece.shapes.push(graphic.label(mistake.letter, match stroke.direction {
      :horizontal => Pixel { x: from.x + unit_pixels / 2 + 3, y: from.y - 5 }
      :vertical => Pixel { x: from.x + 10, y: from.y - unit_pixels / 2 + 1 }
    }))
  }

  for style in Style.all {
    for stroke in figure.drawing.strokes(view, style) {
      (from, to) = (grid.pixel(stroke.ends().0), grid.pixel(stroke.ends().1))
      piece.shapes.push(match style {
        :visible => graphic.line(from, to, ink, 3)
        :hidden => graphic.dashed_line(from, to)
      })
    }
  }

  piece
}
