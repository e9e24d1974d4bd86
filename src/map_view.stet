// Paints the map.
import extra/tui { Frame, Style }
import ./app { App }
import ./grid { Direction, Square }
import ./looks { Look }
import ./sketch { Pen, Sketch }
import ./survey { Marker }

const road_pen = Pen { line: :thin, style: Style { dim: true } }
const new_run_pen = Pen { line: :thick, style: Style { color: :cyan, bold: true } }

pub fn paint(edit frame: Frame, state: App) {
  var map = Sketch(state.viewport)
  roads = state.survey.roads
  for square in roads {
    if not state.viewport.shows(square) { continue }
    sides = Direction.all.filter(side => square.step(side) is some(next) and roads.has(next))
    map.draw_square(square, sides, road_pen)
  }

  // A new run goes under the others, so that it hides no grade.
  if new_route(state) is some(route) {
    map.highlight(route)
    map.draw_route(route, new_run_pen)
  }

  draw_runs(edit map, state)
  if state.page.shows_results {
    suspected = state.results.verdict.markers().map(marker => state.survey.markers.key_at(marker))
    map.color_symbols(suspected, Look.blamed.color)
  }

  for square, marker in state.survey.markers {
    map.draw_symbol(square, symbol(marker), Style { bold: true })
  }

  for square, marker in state.survey.markers {
    map.draw_label(square, marker.name, Style { bold: true })
  }

  at_cursor = state.survey.markers.get(state.cursor).map(marker => symbol(marker)) else "+"
  map.draw_symbol(state.cursor, at_cursor, Style { reverse: true, bold: true })
  map.show(edit frame)
}

// Returns the run that's being drawn, or else the one that's suggested.
fn new_route(state: App) -> List<Square>? {
  if state.tool is :run(drawing) { return drawing.whole else drawing.settled }
  state.selected_suggestion()?.route
}

// Where runs share a road, the one that most needs attention is on top, even if another is
// selected.
fn draw_runs(edit map: Sketch, state: App) {
  var run_looks = looks.on_page(state)
  if state.trial is some(tried) {
    for run in tried.blamed { run_looks[run] = :blamed }
  }

  if state.tool is :pointer {
    for run in state.highlighted_runs() { map.highlight(state.survey.runs[run].route) }
  }

  for layer in Look.all {
    for run, look in run_looks {
      if look != layer { continue }
      route = state.survey.runs[run].route
      map.draw_route(route, look.pen())

      // Its ends are under markers, so only the squares between them can show.
      between = route[1..route.size - 1]
      if between.all(square => square == state.cursor or state.survey.markers.has(square)) {
        map.color_symbols(route, look.color)
      }
    }
  }
}

fn symbol(marker: Marker) -> Text {
  if marker.height is none { "●" } else { "▲" }
}
