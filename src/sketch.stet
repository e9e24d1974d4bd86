// Draws lines and symbols on the squares of the map. A square is two columns wide and one row tall,
// so that it looks square. Its second column joins it to the square on its east.
import extra/tui { Color, Frame, Style }
import ./grid { Direction, Square }

// The part of the map that's on the screen, in squares.
pub data Viewport { left: Int = -1, top: Int = -1, width: Size = 0, height: Size = 0 }

// Resizes the viewport, and scrolls it as little as it can to show the cursor.
pub fn Viewport.follow(edit self, cursor: Square, columns: Size, rows: Size) {
  (@width, @height) = (columns / 2, rows)
  @left = scrolled(@left, @width, cursor.x)
  @top = scrolled(@top, @height, cursor.y)
}

fn scrolled(start: Int, size: Size, cursor: Int) -> Int {
  if size == 0 { return start }
  margin = min(1, (size - 1) / 2)
  start.clamp(cursor + margin + 1 - size, cursor - margin)
}

pub fn Viewport.shows(self, square: Square) -> Bool {
  @left <= square.x < @left + @width and @top <= square.y < @top + @height
}

// Returns the square's first column and its row.
fn Viewport.cell(self, square: Square) -> (Int, Int) { (2 * (square.x - @left), square.y - @top) }

// A line's glyphs, indexed by the sides that it leaves a square through. Each side is one bit, in
// the order of `Direction`.
pub table Line | glyphs: Str {
  thin         | "·╵╶└╷│┌├╴┘─┴┐┤┬┼"
  dotted       | "·╵╶└╷┆┌├╴┘┄┴┐┤┬┼"
  crossed      | "××××××××××××××××"
  dashed       | "·╹╺┗╻┇┏┣╸┛╍┻┓┫┳╋"
  thick        | "·╹╺┗╻┃┏┣╸┛━┻┓┫┳╋"
  double       | "·║═╚║║╔╠═╝═╩╗╣╦╬"
}

pub data Pen { line: Line, style: Style }

fn Line.glyph(self, sides: [Direction]) -> Char {
  @glyphs.char_list()[sides.sum(side => 1 << Int(side))]
}

pub fn Line.across(self) -> Text { "{@glyph([:east, :west])}" }

// A picture of the squares in a viewport. Whatever is drawn later covers what was there.
pub type Sketch {
  viewport: Viewport,
  frame: Frame,
  used_cells: Set<(Int, Int)>,  // by column and row, so that labels can keep clear of them
  highlighted_cells: Set<(Int, Int)>,
  route_sides: Map<Square, List<Direction>>,  // so that routes that meet are drawn as a junction
  symbol_colors: Map<Square, Color>,
}

pub fn Sketch.new(viewport: Viewport) -> Sketch {
  Sketch {
    viewport,
    frame: Frame.new((2 * viewport.width, viewport.height)),
    used_cells: Set(),
    highlighted_cells: Set(),
    route_sides: Map(),
    symbol_colors: Map(),
  }
}

pub fn Sketch.show(self, edit frame: Frame) { frame.put_frame(0, 0, @frame) }

fn Sketch.put(edit self, column: Int, row: Int, text: Str, style: Style) {
  @frame.put(column, row, text, style)
  for offset in 0..tui.display_width(text) { @used_cells.add((column + offset, row)) }
}

// Any symbol that's drawn on these squares afterward has this color.
pub fn Sketch.color_symbols(edit self, squares: [Square], color: Color) {
  for square in squares { @symbol_colors[square] = color }
}

pub fn Sketch.draw_symbol(edit self, square: Square, symbol: Str, style: Style) {
  (column, row) = @viewport.cell(square)
  color = @symbol_colors.get(square) else style.color
  if @viewport.shows(square) { @put(column, row, symbol, Style { ..style, color }) }
}

// Draws one square of a line, which leaves it through the given sides.
pub fn Sketch.draw_square(edit self, square: Square, sides: [Direction], pen: Pen) {
  (column, row) = @viewport.cell(square)
  @put(column, row, "{pen.line.glyph(sides)}", pen.style)
  if sides.has(:east) { @put(column + 1, row, pen.line.across(), pen.style) }
}

// Any route that's drawn afterward is in reverse where it overlaps this one.
pub fn Sketch.highlight(edit self, route: [Square]) {
  for i, square in route {
    if not @viewport.shows(square) { continue }
    (column, row) = @viewport.cell(square)
    @highlighted_cells.add((column, row))
    if sides_along(route, i).has(:east) { @highlighted_cells.add((column + 1, row)) }
  }
}

// Returns the sides through which a route leaves the square at this position.
fn sides_along(route: [Square], i: Size) -> List<Direction> {
  neighbors = route[max(i - 1, 0)..min(i + 2, route.size)]
  neighbors.filter_map(neighbor => route[i].direction_to(neighbor))
}

fn Sketch.put_route(edit self, column: Int, row: Int, text: Str, pen: Pen) {
  @put(column, row, text, Style { ..pen.style, reverse: @highlighted_cells.has((column, row)) })
}

pub fn Sketch.draw_route(edit self, route: [Square], pen: Pen) {
  for i, square in route {
    if not @viewport.shows(square) { continue }
    own_sides = sides_along(route, i)
    (column, row) = @viewport.cell(square)
    if own_sides.has(:east) { @put_route(column + 1, row, pen.line.across(), pen) }

    edit sides = @route_sides.get_or_insert(square, [])
    for side in own_sides { sides.push_unique(side) }
    @put_route(column, row, "{pen.line.glyph(sides)}", pen)
  }
}

// Writes a name beside a square. It's shortened if it would hide anything, and left out if there's
// no room at all.
pub fn Sketch.draw_label(edit self, square: Square, name: Str, style: Style) {
  if not @viewport.shows(square) { return }
  (column, row) = @viewport.cell(square)
  for label in [copy name, tui.truncate(name, 4), tui.truncate(name, 2)] {
    width = tui.display_width(label)
    (right, left) = (column + 1, column - width)
    for (x, y) in [(right, row - 1), (left, row - 1), (right, row + 1), (left, row + 1)] {
      if @has_room(x, y, width) { return @put(x, y, label, style) }
    }
  }
}

fn Sketch.has_room(self, column: Int, row: Int, width: Size) -> Bool {
  0 <= column <= @frame.columns - width
    and 0 <= row < @frame.rows
    and every x in column..column + width { not @used_cells.has((x, row)) }
}

test "the viewport shows the cursor at any size" (cursor: Square, columns: u8, rows: u8) {
  var viewport = Viewport {}
  viewport.follow(cursor, columns, rows)
  expect viewport.shows(cursor) == (columns >= 2 and rows >= 1)
}
