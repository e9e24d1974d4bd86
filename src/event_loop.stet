// Runs the view on the terminal, with the saving thread beside it.
import screen_io { ScreenIo }
import terminal
import extra/term_ui as ui
import ./app { App }
import ./autosave
import ./backlog { Backlog }
import ./not_saved { Overdraw }
import ./view

// How long the program has to finish after a signal such as SIGTERM.
const time_to_stop = 5s

// Without Alt, Esc and a quick second key are read as two keys.
const screen_options = ui.Options {
  uses_mouse: false,
  uses_alt: false,
  redraw_on: backlog.problem_changed,
}

// Gives the terminal back once the user has quit, or a signal has come.
pub fn take_over_terminal(edit state: App) -> ui.Ending {
  (ending, received) = terminal.full_screen(time_to_stop, screen => {
    (edited, ending) = autosave.keep_saving_during(() => handle_events(copy state, screen))
    state = edited
    ending
  })

  // If a signal stopped the program, it exits by that signal once main has returned.
  if received is some(signal) { Signals.exit_with_signal(signal) }
  ending
}

fn handle_events(take state: App, screen: terminal.Screen) -> (App, ui.Ending) {
  ending = with ScreenIo = screen.io() {
    ui.run(edit state, screen_options, (edit draft, edit provider) => with ui.View = edit provider {
      one_pass(edit draft)
    })
  }

  (state, ending)
}

// Runs the view once, and offers the survey for saving before the screen can show it.
fn one_pass(edit state: App) {
  Overdraw.enter_view()
  state.save_problem = Backlog.problem()
  view.show(edit state)
  Backlog.offer(state.survey, state.revision)
  save_before_suspending()
  if Overdraw.leave_view() { ui.repaint() }
}

// No thread runs while the program is suspended, so this saves at Ctrl-Z, and passes the key on.
fn save_before_suspending() {
  ui.intercept_keys(event => {
    if event is :key(:char('z'), :ctrl) { autosave.try_to_save() }
    false
  })
}
