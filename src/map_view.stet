// Paints the map.
import extra/tui { Frame, Style }
import ./app { App }
import ./grid { Direction }
import ./looks { Look }
import ./sketch { Pen, Sketch }
import ./survey { Marker }

const road_pen = Pen { line: :thin, style: Style { dim: true } }
const new_run_pen = Pen { line: :thick, style: Style { color: :cyan, bold: true } }

pub fn paint(edit frame: Frame, state: App) {
  var map = Sketch(state.viewport)
  roads = state.survey.roads
  for square in roads {
    if not state.viewport.shows(square) { continue }
    sides = Direction.all.filter(side => square.step(side) is some(next) and roads.has(next))
    map.draw_square(square, sides, road_pen)
  }

  draw_runs(edit map, state)
  if state.selected_suggestion() is some(suggestion) {
    map.draw_route(suggestion.route, new_run_pen)
  }

  if state.tool is :run(drawing) {
    map.draw_route(drawing.whole else drawing.settled, new_run_pen)
  }

  for square, marker in state.survey.markers {
    map.draw_symbol(square, symbol(marker), Style { bold: true })
  }

  for square, marker in state.survey.markers {
    map.draw_label(square, marker.name, Style { bold: true })
  }

  at_cursor = state.survey.markers.get(state.cursor).map(marker => symbol(marker)) else "+"
  map.draw_symbol(state.cursor, at_cursor, Style { reverse: true, bold: true })
  map.show(edit frame)
}

// Where runs share a road, the one that most needs attention is on top, even if another is
// selected.
fn draw_runs(edit map: Sketch, state: App) {
  var run_looks = looks.on_page(state)
  if state.trial is some(tried) {
    for run in tried.blamed { run_looks[run] = :blamed }
  }

  if state.tool is :pointer {
    for run in state.highlighted_runs() { map.highlight(state.survey.runs[run].route) }
  }

  for layer in Look.all {
    for run, look in run_looks {
      if look == layer { map.draw_route(state.survey.runs[run].route, look.pen()) }
    }
  }
}

fn symbol(marker: Marker) -> Text {
  if marker.height is none { "●" } else { "▲" }
}
