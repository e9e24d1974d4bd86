// Draws lines and symbols on the squares of the map. A square is two columns wide and one row tall,
// so that it looks square. Its second column joins it to the square on its east.
import extra/tui { Frame, Style }
import ./grid { Direction, Square }

// The part of the map that's on the screen, in squares.
pub data Viewport { left: Int = -1, top: Int = -1, width: Size = 0, height: Size = 0 }

// Resizes the viewport, and scrolls it as little as it can to show the cursor.
pub fn Viewport.follow(edit self, cursor: Square, columns: Size, rows: Size) {
  (@width, @height) = (columns / 2, rows)
  @left = scrolled(@left, @width, cursor.x)
  @top = scrolled(@top, @height, cursor.y)
}

fn scrolled(start: Int, size: Size, cursor: Int) -> Int {
  if size == 0 { return start }
  margin = min(1, (size - 1) / 2)
  start.clamp(cursor + margin + 1 - size, cursor - margin)
}

pub fn Viewport.shows(self, square: Square) -> Bool {
  @left <= square.x < @left + @width and @top <= square.y < @top + @height
}

// Returns the square's first column and its row.
pub fn Viewport.cell(self, square: Square) -> (Int, Int) {
  (2 * (square.x - @left), square.y - @top)
}

// A line's glyphs, indexed by the sides that it leaves a square through. Each side is one bit, in
// the order of `Direction`.
pub table Line | glyphs: Str {
  thin         | "·╵╶└╷│┌├╴┘─┴┐┤┬┼"
}

pub data Pen { line: Line, style: Style }

pub fn Line.glyph(self, sides: [Direction]) -> Char {
  @glyphs.char_list()[sides.sum(side => 1 << Int(side))]
}

// Draws one square of a line, which leaves it through the given sides.
pub fn draw_square(
  edit frame: Frame,
  viewport: Viewport,
  square: Square,
  sides: [Direction],
  pen: Pen,
) {
  (column, row) = viewport.cell(square)
  frame.put(column, row, "{pen.line.glyph(sides)}", pen.style)
  if sides.has(:east) {
    frame.put(column + 1, row, "{pen.line.glyph([:east, :west])}", pen.style)
  }
}

test "the viewport shows the cursor at any size" (cursor: Square, columns: u8, rows: u8) {
  var viewport = Viewport {}
  viewport.follow(cursor, columns, rows)
  expect viewport.shows(cursor) == (columns >= 2 and rows >= 1)
}
