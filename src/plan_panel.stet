// The pages that show the plan: runs and suggestions.
import extra/term_ui as ui
import ./app { App }
import ./details { Details }
import ./looks { Look }
import ./suggest { Suggestion }
import ./survey { Survey }
import ./tolerance
import ./trial { Trial }
import ./wording

pub const run_columns: List<ui.TableColumn> = [
  ui.TableColumn { title: "Run" },
  ui.TableColumn { title: "Check", width: :fixed(9) },
  ui.TableColumn { title: "Rise, m", width: :fit, align: :right },
]

// What to do while there are no runs, or no markers.
pub fn first_steps(state: App) -> Text {
  if state.survey.roads.size < 2 {
    "Start with the roads. Press d, and move with the arrow keys."
  } else if state.survey.markers.size < 2 {
    "Press m to place markers on the roads, and f to fix those whose heights are known."
  } else {
    "Press r on a marker, move to another, and press Enter to draw a run."
  }
}

pub fn run_cell(state: App, run: Size, column: Size) {
  look = looks.of_grade(state.plan.checks.grade(run))
  match column {
    0 => ui.label(wording.run_title(state.survey.value, run))
    1 => ui.label(look.name, style: look.style())
    else =>
      ui.label(state.survey.runs[run].rise.map(rise => wording.rise(rise)) else "-", align: :right)
  }
}

pub fn run_details(edit details: Details, state: App, run: Size) {
  if state.trial is some(tried) {
    return trial_details(edit details, state.survey.value, tried)
  }

  length = wording.length(state.plan.checks.net.links[run].meters)
  details.add_heading("{wording.run_title(state.survey.value, run)}, {length}")
  if state.results.verdict.blames(run) {
    details.add("Blamed for a mistake.", style: Look.blamed.style())
  } else if state.survey.runs[run].rise is not none {
    details.add(
      "Adjusted by {wording.signed_mm(state.results.fit.adjusted.corrections_mm[run])} mm."
    )
  }

  details.add(grade_meaning(state, run))
}

fn trial_details(edit details: Details, current: Survey, tried: Trial) {
  title = wording.run_title(current, tried.run)
  details.add_heading("If {title} were {tried.mistake_mm} mm off")
  match tried.blamed {
    [] => {
      details.add("It would slip through.", style: Look.unchecked.style())
      if tried.harm_mm > 0.0 {
        details.add("Heights would be wrong by up to {tried.harm_mm} mm.")
      }
    }
    [_] => details.add("It would be caught, and traced to this run.", style: Look.located.style())
    else => details.add(
      "It would be caught, and blamed on {wording.any_of(current, tried.blamed)}.",
      style: Look.caught.style(),
    )
  }
}

fn grade_meaning(state: App, run: Size) -> Text {
  (some(group), some(tested)) = (state.plan.checks.group_of[run], state.plan.test_of(run))
    else return "Any mistake here would slip through. It's in no loop, and on no path between known heights."

  limit = tolerance.tolerance_mm(state.survey.accuracy, tested.loop_meters)
  caught = "A mistake over {limit.to_fixed(1)} mm would be caught"
  others = state.plan.checks.runs_in(Set.of([group])).filter(other => other != run)
  if others.is_empty() {
    return "{caught}, and a clear one would be traced to this run."
  }

  "{caught}, but not told from one in {wording.any_of(state.survey.value, others)}."
}

pub const suggestion_columns: List<ui.TableColumn> = [
  ui.TableColumn { title: "Add" },
  ui.TableColumn { title: "Length", width: :fit, align: :right },
  ui.TableColumn { title: "Gain", width: :fit },
]

pub fn no_suggestions(state: App) -> Text {
  if state.survey.runs.is_empty() {
    "There's nothing to suggest until roads lead from a fixed marker to others, or a run is drawn."
  } else {
    "No short run along these roads would improve the plan."
  }
}

pub fn suggestion_cell(state: App, row: Size, column: Size) {
  Suggestion { route, meters, gain, .. } = state.suggestions[row]
  match column {
    0 => ui.label(wording.route_name(state.survey.value, route))
    1 => ui.label(wording.length(meters), align: :right)
    _ if gain.tied > 0 => ui.label("ties {gain.tied}")
    _ if gain.caught > 0 => ui.label("checks {gain.caught}", style: Look.caught.style())
    _ if gain.located > 0 => ui.label("locates {gain.located}", style: Look.located.style())
    else => ui.label("narrows {gain.narrowed}")
  }
}

pub fn suggestion_details(edit details: Details, state: App, row: Size) {
  Suggestion { route, meters, gain, .. } = state.suggestions[row]
  name = wording.route_name(state.survey.value, route)
  details.add_heading("Enter adds {name}, {wording.length(meters)}")
  if gain.tied > 0 {
    details.add("It ties {gain.tied.with_noun("marker", "markers")} to a known height.")
  }

  if gain.caught > 0 {
    details.add("It checks {gain.caught.with_noun("unchecked run", "unchecked runs")}.")
  }

  if gain.narrowed > 0 {
    details.add("It narrows the blame among {gain.narrowed} runs.")
  }

  if gain.located > 0 {
    details.add("It locates mistakes in {gain.located} of them.")
  }
}
