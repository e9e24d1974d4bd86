// heightloops [--sample] FILE
//
// Plans and adjusts a network of survey runs, on a full screen. FILE is saved as it changes.
import cli
import io
import screen_io { ScreenIo }
import system
import terminal
import extra/term_ui as ui
import ./app { App }
import ./heights_file { HeightsWriter }
import ./sample
import ./survey { Survey }
import ./survey_file { SurveyFile }
import ./view

// **My work isn't lost.** Only two functions write files, and each first looks at what it replaces.
claim never uses files except [files.read, SurveyFile.save, HeightsWriter.write]

// Plans and adjusts a network of survey runs, which is kept in FILE. Press ? in it for help.
data Options {
  file: cli.File,
  sample: Bool,  // start a new FILE as a sample town
}

Options is cli.Cli { file as "FILE" }

// How long the program has to finish after a signal such as SIGTERM.
const time_to_stop = 5s

// This leaves time to write, so that a change is on the disk within half a second.
const save_interval = 400ms

// Without Alt, Esc and a quick second key are read as two keys.
const screen_options = ui.Options { uses_mouse: false, uses_alt: false }

type Failure { message: LogLine }

// `saved_revision` is the App's revision when it was opened or last saved. The sample starts
// unsaved.
type State { app: App, file: SurveyFile, saved_revision: Int? }

fn State.is_saved(self) -> Bool { @saved_revision == @app.revision }

fn State.save(edit self) {
  // A save that failed is never taken for done.
  claim if fails { @saved_revision == old @saved_revision }

  @file.save(@app.survey.value)
  @saved_revision = @app.revision
  @app.save_problem = none
}

// After a failure the work goes on, and the save is tried again.
fn State.try_to_save(edit self) {
  @save() catch e { @app.save_problem = "{e}" }
}

fn autosave(edit state: State) {
  if state.is_saved() { return }
  if ui.every("save", save_interval) { state.try_to_save() }

  // No timer runs while the program is suspended, so this saves first, and passes the key on.
  ui.intercept_keys(event => {
    if event is :key(:char('z'), :ctrl) { state.try_to_save() }
    false
  })
}

fn open(options: Options) -> State {
  path = options.file.path()
  (file, found) = survey_file.open(path) catch e {
    fail Failure {
      message: match e {
        io.Error(problem) => "can't read the survey: {problem}"
        survey_file.Invalid(invalid) =>
          "that file isn't a valid survey: {system.unquoted_line(invalid.reason)}"
      },
    }
  }

  if not options.sample {
    return State { app: App(found else Survey(), path), file, saved_revision: 0 }
  }

  if found is not none {
    fail Failure { message: "that file already exists, so open it without --sample" }
  }

  State { app: App(sample.town(), path), file, saved_revision: none }
}

// Takes over the terminal, runs the view until it ends, and then puts the terminal back.
fn run_on_screen(edit state: State) -> ui.Ending {
  (ending, received) = terminal.full_screen(time_to_stop, screen => with ScreenIo = screen.io() {
    ui.run(edit state, screen_options, (edit draft, edit provider) => with ui.View = edit provider {
      view.show(edit draft.app)
      autosave(edit draft)
    })
  }) catch e {
    fail Failure { message: "can't use the terminal: {e}" }
  }

  // If a signal stopped the program, it exits by that signal once main has returned.
  if received is some(signal) { Signals.exit_with_signal(signal) }
  ending
}

fn run(options: Options) -> ui.Ending {
  var state = open(options)
  ending = run_on_screen(edit state)
  if not state.is_saved() {
    state.save() catch e {
      Console.print(survey_file.encode(state.app.survey.value))
      fail Failure { message: "can't save the survey, so it's printed above: {e}" }
    }
  }

  ending
}

fn main() -> u8 {
  options = cli.read<Options>("heightloops") catch e { return cli.report(e) }
  ending = run(options) catch failure { return io.report(1, "heightloops: {failure.message}") }
  match ending {
    :quit => 0
    :interrupted => 130  // as a shell reports Ctrl-C
  }
}
