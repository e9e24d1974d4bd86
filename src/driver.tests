// Types at the interface with no terminal, for the tests of other modules.
import extra/term_ui as ui
import extra/tui { Color, Frame, Style }
import ./app { App }
import ./grid { Square }
import ./survey { Survey }
import ./view

pub data Driver { state: App, session: ui.Session }

pub fn Driver.new(take opened: Survey = Survey(), size: (Int, Int) = (80, 24)) -> Driver {
  Driver { state: App(opened, "town.json"), session: ui.Session.new(size) }
}

pub fn Driver.frame(edit self) -> Frame {
  @session.render((edit provider) => with ui.View = edit provider { view.show(edit @state) })
}

// Types the keys, and returns the text on the screen afterward.
pub fn Driver.press(edit self, keys: Str) -> Text {
  @session.send_keys(keys, uses_alt: false)
  @frame().text().replace("\u{a0}", " ")
}

// Returns the color in which this text first appears on the screen.
pub fn Driver.color_of(edit self, text: Str) -> Color? {
  @frame().runs().flat_map(line => line).first_where(run => run.text.contains(text))?.style.color
}

// Types the keys, and returns the words of the first line of the panel that has this text.
pub fn Driver.row_after(edit self, keys: Str, text: Str) -> List<Text> {
  screen = @press(keys)
  panel = screen.lines().map(line => line.split_text("│").last() else "")
  row = panel.first_where(line => line.contains(text)) else return [screen]
  row.words().map(word => copy word)
}

// Types the keys, and returns the words of the panel, so that it doesn't matter where they wrap.
pub fn Driver.panel_after(edit self, keys: Str) -> Text {
  lines = @press(keys)
    .lines()
    .filter(line => line.contains("│"))
    .map(line => line.split_text("│").last() else "")
  lines.flat_map(line => line.words().map(word => copy word)).join(" ")
}

// Returns the style of each square that's on the map now.
pub fn Driver.map_styles(edit self) -> Map<Square, Style> {
  lines = @frame().runs()
  shown = @state.viewport
  var styles = Map<Square, Style>()
  for row in 0..shown.height {
    cells = lines[row + 1].flat_map(run => run.text.char_list().map(_ => run.style))
    for i in 0..shown.width {
      styles[Square { x: shown.left + i, y: shown.top + row }] = cells[2 * i]
    }
  }

  styles
}
