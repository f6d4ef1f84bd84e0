// Pieces of an SVG page, and ways to put them together. Lengths are in pixels, and y runs down.
import markup

pub data Graphic { width: Int, height: Int, shapes: List<Html> = [] }

pub data Pixel { x: Int, y: Int }

pub const ink = "#1b2430"

pub fn Graphic.place(edit self, piece: Graphic, at: Pixel) {
  @shapes.push("<g transform='translate({at.x} {at.y})'>\n{piece.shapes}</g>\n")
  @width = max(@width, at.x + piece.width)
  @height = max(@height, at.y + piece.height)
}

// Lays out pieces in rows of `columns`. Those in one column have their left edges in line.
pub fn tile(pieces: [Graphic], columns: Int, gap: Int) -> Graphic {
  var widths = List.filled(columns, 0)
  for at, piece in pieces {
    widths[at % columns] = max(widths[at % columns], piece.width)
  }

  var whole = Graphic { width: 0, height: 0 }, y = 0
  for row in pieces.chunks(columns) {
    var x = 0
    for column, piece in row {
      whole.place(piece, Pixel { x, y })
      x += widths[column] + gap
    }

    y = whole.height + gap
  }

  whole
}

// `at` is the middle of the text's baseline.
pub fn label(words: Str, at: Pixel, color: Str = ink) -> Html {
  "<text x='{at.x}' y='{at.y}' font-size='11' text-anchor='middle' fill='{color}'>{words}</text>\n"
}

// The width is an estimate, as the reader's program chooses the font.
pub fn text(words: Str, size: Int) -> Graphic {
  var whole = Graphic { width: 0, height: 0 }
  for line in words.lines() {
    whole.shapes.push("<text x='0' y='{whole.height + size}' font-size='{size}'>{line}</text>\n")
    whole.width = max(whole.width, line.size * size * 3 / 5)
    whole.height += size * 3 / 2
  }

  whole
}

pub fn line(from: Pixel, to: Pixel, color: Str, width: Int) -> Html {
  "<line x1='{from.x}' y1='{from.y}' x2='{to.x}' y2='{to.y}' stroke='{color}' stroke-width='{width}' stroke-linecap='round'/>\n"
}

// A dash is centered on every tenth pixel from the start, so that dashed lines meet at corners.
pub fn dashed_line(from: Pixel, to: Pixel) -> Html {
  "<line x1='{from.x}' y1='{from.y}' x2='{to.x}' y2='{to.y}' stroke='{ink}' stroke-width='2' stroke-dasharray='6 4' stroke-dashoffset='3'/>\n"
}

pub fn Graphic.document(self, title: Str, margin: Int) -> Text {
  (width, height) = (@width + 2 * margin, @height + 2 * margin)
  page: Html = """
    <svg xmlns='http://www.w3.org/2000/svg' viewBox='0 0 {width} {height}' font-family='sans-serif' fill='{ink}'>
    <title>{title}</title>
    <rect width='{width}' height='{height}' fill='#ffffff'/>
    <g transform='translate({margin} {margin})'>
    {@shapes}</g>
    </svg>

    """
  page.xml()
}
