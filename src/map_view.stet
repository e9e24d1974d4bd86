// Paints the map.
import extra/tui { Frame, Style }
import ./app { App }
import ./grid { Direction }
import ./sketch { Pen, Sketch }
import ./survey { Marker }

const road_pen = Pen { line: :thin, style: Style { dim: true } }

pub fn paint(edit frame: Frame, state: App) {
  var map = Sketch(state.viewport)
  roads = state.survey.roads
  for square in roads {
    if not state.viewport.shows(square) { continue }
    sides = Direction.all.filter(side => square.step(side) is some(next) and roads.has(next))
    map.draw_square(square, sides, road_pen)
  }

  for square, marker in state.survey.markers {
    map.draw_symbol(square, symbol(marker), Style { bold: true })
  }

  for square, marker in state.survey.markers {
    map.draw_label(square, marker.name, Style { bold: true })
  }

  at_cursor = state.survey.markers.get(state.cursor).map(marker => symbol(marker)) else "+"
  map.draw_symbol(state.cursor, at_cursor, Style { reverse: true, bold: true })
  map.show(edit frame)
}

fn symbol(marker: Marker) -> Text {
  if marker.height is none { "●" } else { "▲" }
}
