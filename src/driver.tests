// Types at the interface with no terminal, for the tests of other modules.
import extra/term_ui as ui
import extra/tui { Color, Frame, Style }
import ./app { App }
import ./grid { Square }
import ./survey { Survey }
import ./view

pub const title_rows = 1

pub data Driver { state: App, session: ui.Session }

pub fn Driver.new(take opened: Survey = Survey(), size: (Int, Int) = (80, 24)) -> Driver {
  Driver { state: App(opened, "town.json"), session: ui.Session.new(size) }
}

pub fn Driver.frame(edit self) -> Frame {
  @session.render((edit provider) => with ui.View = edit provider { view.show(edit @state) })
}

// Types the keys, and returns the text on the screen afterward.
pub fn Driver.press(edit self, keys: Str) -> Text {
  @session.send_keys(keys, uses_alt: false)
  @frame().text().replace("\u{a0}", " ")
}

// Returns the color in which this text first appears on the screen.
pub fn Driver.color_of(edit self, text: Str) -> Color? {
  @frame().runs().flat_map(line => line).first_where(run => run.text.contains(text))?.style.color
}

// Types the keys, and returns the rows of the panel.
fn Driver.panel_rows_after(edit self, keys: Str) -> List<Text> {
  @press(keys)
    .lines()
    .filter(line => line.contains("│"))
    .map(line => copy (line.split_text("│").last() else "").trim_end())
}

fn words_of(row: Str) -> List<Text> { row.words().map(word => copy word) }

// Types the keys, and returns the words of the first row of the panel that has this text. If none
// has, it returns all of the rows, for the failing test to show.
pub fn Driver.row_after(edit self, keys: Str, text: Str) -> List<Text> {
  rows = @panel_rows_after(keys)
  words_of(rows.first_where(row => row.contains(text)) else return rows)
}

// Types the keys, and returns the words of the panel, so that it doesn't matter where they wrap.
pub fn Driver.panel_after(edit self, keys: Str) -> Text {
  @panel_rows_after(keys).flat_map(row => words_of(row)).join(" ")
}

// The rows of the panel that are above its line, and those that are below it.
pub data PanelParts { list: List<Text>, details: List<Text> }

pub fn Driver.parts_after(edit self, keys: Str) -> PanelParts {
  rows = @panel_rows_after(keys)
  line = rows.find_where(row => row.starts_with("──"))
    else return PanelParts { list: rows, details: [] }
  PanelParts { list: rows[..line], details: rows[line + 1..] }
}

pub fn Driver.details_after(edit self, keys: Str, joiner: Str = " ") -> Text {
  @parts_after(keys).details.join(joiner)
}

// The screen ends with the legend, the notice, and then the prompt or the hints.
fn Driver.notice_row(edit self) -> Size { @frame().rows - 2 }

pub fn Driver.notice_after(edit self, keys: Str) -> Text { @press(keys).lines()[@notice_row()] }
pub fn Driver.legend_after(edit self, keys: Str) -> Text { @press(keys).lines()[@notice_row() - 1] }

pub fn Driver.above_notice(edit self) -> Text { @press("").lines()[..@notice_row()].join("\n") }

// Returns the style of each square that's on the map now.
pub fn Driver.map_styles(edit self) -> Map<Square, Style> {
  lines = @frame().runs()
  shown = @state.viewport
  var styles = Map<Square, Style>()
  for row in 0..shown.height {
    cells = lines[title_rows + row].flat_map(run => run.text.char_list().map(_ => run.style))
    for i in 0..shown.width {
      styles[Square { x: shown.left + i, y: shown.top + row }] = cells[2 * i]
    }
  }

  styles
}
