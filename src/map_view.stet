// Paints the map.
import extra/tui { Frame, Style }
import ./app { App }
import ./grid { Direction }
import ./sketch { Pen, Viewport }

const road_pen = Pen { line: :thin, style: Style { dim: true } }

pub fn paint(edit frame: Frame, viewport: Viewport, state: App) {
  for square in state.roads {
    if not viewport.shows(square) { continue }
    sides = Direction.all.filter(side => square.step(side) is some(next) and state.roads.has(next))
    sketch.draw_square(edit frame, viewport, square, sides, road_pen)
  }

  (column, row) = viewport.cell(state.cursor)
  frame.put(column, row, "+", Style { reverse: true, bold: true })
}
