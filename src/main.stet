// heightloops [--sample] FILE
//
// Plans and adjusts a network of survey runs, on a full screen. FILE is saved as it changes.
import cli
import io
import screen_io { ScreenIo }
import system
import terminal
import extra/term_ui as ui
import ./app { App }
import ./autosave { Desk, Handover }
import ./heights_file { HeightsWriter }
import ./not_saved { Overdraw, OverdrawState }
import ./sample
import ./survey { Survey }
import ./survey_file { SurveyFile }

// **My work isn't lost.** Only two functions write files, and each first looks at what it replaces.
claim never uses files except [files.read, SurveyFile.save, HeightsWriter.write]

// Plans and adjusts a network of survey runs, which is kept in FILE. Press ? in it for help.
data Options {
  file: cli.File,
  sample: Bool,  // start a new FILE as a sample town
}

Options is cli.Cli { file as "FILE" }

// How long the program has to finish after a signal such as SIGTERM.
const time_to_stop = 5s

// Without Alt, Esc and a quick second key are read as two keys.
const screen_options = ui.Options {
  uses_mouse: false,
  uses_alt: false,
  redraw_on: autosave.problem_changed,
}

type Failure { message: LogLine }

// `saved_revision` is the App's revision that the file has. The sample starts unsaved.
type Opened { app: App, file: SurveyFile, saved_revision: Int? }

fn open(options: Options) -> Opened {
  path = options.file.path()
  (file, found) = survey_file.open(path) catch e {
    fail Failure {
      message: match e {
        io.Error(problem) => "can't read the survey: {problem}"
        survey_file.Invalid(invalid) =>
          "that file isn't a valid survey: {system.unquoted_line(invalid.reason)}"
      },
    }
  }

  if not options.sample {
    return Opened { app: App(found else Survey(), path), file, saved_revision: 0 }
  }

  if found is not none {
    fail Failure { message: "that file already exists, so open it without --sample" }
  }

  Opened { app: App(sample.town(), path), file, saved_revision: none }
}

fn run_view(take state: App, screen: terminal.Screen) -> (App, ui.Ending) {
  ending = with ScreenIo = screen.io() {
    ui.run(edit state, screen_options, (edit draft, edit provider) => with ui.View = edit provider {
      autosave.show(edit draft)
    })
  }

  (state, ending)
}

// Takes over the terminal, runs the view until it ends, and then puts the terminal back.
fn run_on_screen(edit state: App) -> ui.Ending {
  (ending, received) = terminal.full_screen(time_to_stop, screen => {
    (edited, ending) = autosave.alongside(() => run_view(copy state, screen))
    state = edited
    ending
  }) catch e {
    fail Failure { message: "can't use the terminal: {e}" }
  }

  // If a signal stopped the program, it exits by that signal once main has returned.
  if received is some(signal) { Signals.exit_with_signal(signal) }
  ending
}

fn run(options: Options) -> ui.Ending {
  Opened { app, file, saved_revision } = take open(options)
  var state = app
  with Desk = Handover(file, saved_revision), Overdraw = OverdrawState(terminal.palette(:output)) {
    ending = run_on_screen(edit state)
    Desk.offer(state.survey, state.revision)
    autosave.save_now() catch e {
      Console.print(survey_file.encode(state.survey.value))
      fail Failure { message: "can't save the survey, so it's printed above: {e}" }
    }

    ending
  }
}

fn main() -> u8 {
  options = cli.read<Options>("heightloops") catch e { return cli.report(e) }
  ending = run(options) catch failure { return io.report(1, "heightloops: {failure.message}") }
  match ending {
    :quit => 0
    :interrupted => 130  // as a shell reports Ctrl-C
  }
}
