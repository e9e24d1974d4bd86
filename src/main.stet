// heightloops [--sample] FILE
//
// Plans and adjusts a network of survey runs, on a full screen. FILE is saved as it changes.
import cli
import io
import system
import terminal
import extra/term_ui as ui
import ./app { App }
import ./autosave { FileSlot, FileSlotState }
import ./backlog { Backlog, BacklogState }
import ./event_loop
import ./heights_file { HeightsWriter }
import ./not_saved { Overdraw, OverdrawState }
import ./sample
import ./survey { Survey }
import ./survey_file { SurveyFile }

// **My work isn't lost.** Only two functions write files, and each first looks at what it replaces.
claim never uses files except [files.read, SurveyFile.save, HeightsWriter.write]

// Plans and adjusts a network of survey runs, which is kept in FILE. Press ? in it for help.
data Options {
  file: cli.File,
  sample: Bool,  // start a new FILE as a sample town
}

Options is cli.Cli { file as "FILE" }

type Failure { message: LogLine }

// `saved_revision` is the App's revision that the file has. The sample starts unsaved.
type Opened { app: App, file: SurveyFile, saved_revision: Int? }

fn open(options: Options) -> Opened {
  path = options.file.path()
  (file, found) = survey_file.open(path) catch e {
    fail Failure {
      message: match e {
        io.Error(problem) => "can't read the survey: {problem}"
        survey_file.Invalid(invalid) =>
          "that file isn't a valid survey: {system.unquoted_line(invalid.reason)}"
      },
    }
  }

  if not options.sample {
    return Opened { app: App(found else Survey(), path), file, saved_revision: 0 }
  }

  if found is not none {
    fail Failure { message: "that file already exists, so open it without --sample" }
  }

  Opened { app: App(sample.town(), path), file, saved_revision: none }
}

// Opens the survey, lets the user work on it, and saves what's still unsaved at the end.
fn edit_survey(options: Options) -> ui.Ending {
  Opened { app, file, saved_revision } = take open(options)
  var state = app
  with Backlog = BacklogState(saved_revision),
      FileSlot = FileSlotState(file),
      Overdraw = OverdrawState(terminal.palette(:output)) {
    ending = event_loop.take_over_terminal(edit state) catch e {
      fail Failure { message: "can't use the terminal: {e}" }
    }

    Backlog.offer(state.survey, state.revision)
    autosave.save_now() catch e {
      Console.print(survey_file.encode(state.survey.value))
      fail Failure { message: "can't save the survey, so it's printed above: {e}" }
    }

    ending
  }
}

fn main() -> u8 {
  options = cli.read<Options>("heightloops") catch e { return cli.report(e) }
  ending = edit_survey(options) catch failure {
    return io.report(1, "heightloops: {failure.message}")
  }

  match ending {
    :quit => 0
    :interrupted => 130  // as a shell reports Ctrl-C
  }
}
