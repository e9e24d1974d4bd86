// Lays out the screen.
import extra/term_ui as ui
import extra/tui { Style }
import ./app { App, Page, Tool }
import ./help
import ./keys
import ./looks
import ./map_view
import ./not_saved
import ./panel

table key_hints(tool: Tool) -> Str {
  :pointer => "d road  m marker  f fix  r run  Tab select  t try mistake  ? help  q quit"
  :road    => "Move to lay road.  Esc stop"
  :eraser  => "Move to erase road.  Esc stop"
  :run(_)  => "Move along the roads.  Enter ends the run at a marker, or pins it.  Esc stop"
}

const panel_columns = 38
const question_columns = 64

// This runs again after every key or timer.
pub fn show(edit state: App) {
  ui.intercept_keys(event => event is :key(key, mods) and keys.press(edit state, key, mods))
  if ui.is_pressed(:char('q')) { ui.quit() }

  title_bar(state)
  if state.shows_help {
    help.show()
    return ui.label("Press any key to go back.", style: Style { dim: true })
  }

  ui.row(height: :fill, () => {
    map_pane(edit state)
    ui.separator()
    ui.column(width: :fixed(panel_columns), () => panel.show(state))
  })

  ui.with_size(height: :fixed(1), (columns, _) => {
    ui.styled_text(looks.legend(state, columns), wraps: false)
  })

  ui.label(state.notice, style: Style { color: :yellow, bold: true })
  input_line(edit state)
}

fn title_bar(state: App) {
  if state.save_problem is some(problem) { return not_saved.show(problem) }

  ui.row(style: Style { reverse: true }, () => {
    ui.label(" Height Survey Loops")
    ui.spacer()
    for page in Page.all {
      alert = if has_alert(state, page) { "!" } else { "" }
      style = Style {
        bold: page == state.page,
        underline: page == state.page,
        color: if alert == "" { :usual } else { :magenta },
      }

      ui.label(" {Int(page) + 1} {page.title}{alert} ", style: style)
    }
  })
}

fn has_alert(state: App, page: Page) -> Bool {
  match page {
    :loops => state.results.has_loop_over_limit
    :blame => not state.results.verdict.findings.is_empty()
    :runs | :suggest | :heights => false
  }
}

fn map_pane(edit state: App) {
  ui.with_size((columns, rows) => {
    state.viewport.follow(state.cursor, columns, rows)
    ui.canvas((edit frame) => map_view.paint(edit frame, state))
  })
}

fn input_line(edit state: App) {
  edit prompt = state.prompt else return ui.label(key_hints(state.tool), style: Style { dim: true })
  var is_entered = false
  ui.row(gap: 1, () => {
    question = prompt.question.label(state.survey.value)
    ui.label(question, style: Style { bold: true }, width: :at_most(question_columns))
    is_entered = ui.text_input("answer", edit prompt.typed)
  })

  if is_entered { state.answer() }
}
