// The message that a save has failed, which takes the title's place.
import colors { ColorSupport }
import extra/term_ui as ui
import extra/tui { Run, Style }

const style = Style { color: :red, reverse: true, bold: true }

fn message(problem: Str) -> Text { " NOT SAVED: {problem}" }

pub fn show(problem: Str) { ui.label(message(problem), style: style) }

// A key can keep the view busy for minutes. The saving thread then draws the message itself,
// straight on the terminal.
pub locked port Overdraw = OverdrawState { enter_view, leave_view, draw_if_in_view }

pub type OverdrawState { palette: ColorSupport, is_in_view: Bool = false, has_drawn: Bool = false }

pub fn OverdrawState.new(palette: ColorSupport) -> OverdrawState { OverdrawState { palette } }

fn OverdrawState.enter_view(edit self) { @is_in_view = true }

// Returns whether the title was drawn over meanwhile.
fn OverdrawState.leave_view(edit self) -> Bool {
  @is_in_view = false
  replace(edit @has_drawn, false)
}

// Only while the view runs is it sure that nothing else draws, or leaves the screen.
fn OverdrawState.draw_if_in_view(edit self, problem: Str) {
  if not @is_in_view { return }
  line = tui.format_runs([Run { text: message(problem), style }], @palette)

  // This saves the cursor, clears the first row, and puts the cursor back afterward.
  Stdout.write("\x1b7\x1b[H\x1b[2K{line}\x1b8")
  _ = Stdout.flush()
  @has_drawn = true
}
