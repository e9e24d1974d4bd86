// The panel beside the map: a list, and below it the details of the selected row.
import extra/term_ui as ui
import ./app { App }
import ./details { Details }
import ./looks { Look }
import ./results_panel as results
import ./suggest { Suggestion }
import ./survey { Survey }
import ./tolerance
import ./trial { Trial }
import ./wording

// The details get this many rows even if they need fewer, so that the list seldom changes its size.
const usual_detail_rows = 8

// The list's heading, three of its rows and the line below it.
const min_list_rows = 5

const run_columns: List<ui.TableColumn> = [
  ui.TableColumn { title: "Run" },
  ui.TableColumn { title: "Check", width: :fixed(9) },
  ui.TableColumn { title: "Rise, m", width: :fit, align: :right },
]

pub fn show(state: App) {
  match state.page {
    :runs => page(state, run_columns, run_cell, run_details)
    :suggest => page(state, suggestion_columns, suggestion_cell, suggestion_details)
    :loops => page(state, results.loop_columns, results.loop_cell, results.loop_details)
    :blame => page(state, results.finding_columns, results.finding_cell, results.finding_details)
    :heights => page(state, results.height_columns, results.height_cell, results.height_details)
  }
}

fn page(
  state: App,
  columns: [ui.TableColumn],
  cell: fn(App, Size, Size),
  describe: fn(edit Details, App, Size),
) {
  if state.row_count() == 0 { return ui.text(when_empty(state)) }

  var selected = Details()
  describe(edit selected, state, state.selected)
  ui.with_size((width, height) => {
    // The selection belongs to the App, which takes the list's keys first.
    _ = ui.table_list(
      state.page.name,
      columns,
      state.row_count(),
      state.selected,
      takes_focus: false,
      (row, column) => cell(state, row, column),
    )

    ui.separator()
    selected.show(detail_rows(state, selected, width, height))
  })
}

fn detail_rows(state: App, selected: Details, width: Size, height: Size) -> Size {
  is_heights = state.page is :heights
  usual = usual_detail_rows + if is_heights { results.extra_height_rows(state) } else { 0 }
  wanted = max(selected.rows(width), usual)

  // While a loop is over its limit, the heights give way before their first warning does.
  needs_warning = is_heights and state.results.has_loop_over_limit
  least = if needs_warning { selected.first_paragraph_rows(width) } else { 0 }
  max(min(wanted, height - min_list_rows), least)
}

fn when_empty(state: App) -> Text {
  match state.page {
    :runs | :heights => first_steps(state.survey.value)
    :suggest if state.survey.runs.is_empty() => "There's nothing to suggest until roads lead from a fixed marker to others, or a run is drawn."
    :suggest => "No short run along these roads would improve the plan."
    :loops => "No loop is measured yet. On page 1, press Enter to type a run's rise."
    :blame => results.all_clear(state)
  }
}

fn first_steps(current: Survey) -> Str {
  if current.roads.size < 2 {
    "Start with the roads. Press d, and move with the arrow keys."
  } else if current.markers.size < 2 {
    "Press m to place markers on the roads, and f to fix those whose heights are known."
  } else {
    "Press r on a marker, move to another, and press Enter to draw a run."
  }
}

fn run_cell(state: App, run: Size, column: Size) {
  look = looks.of_grade(state.plan.checks.grade(run))
  match column {
    0 => ui.label(wording.run_title(state.survey.value, run))
    1 => ui.label(look.name, style: look.style())
    else =>
      ui.label(state.survey.runs[run].rise.map(rise => wording.rise(rise)) else "-", align: :right)
  }
}

fn run_details(edit details: Details, state: App, run: Size) {
  if state.trial is some(tried) {
    return trial_details(edit details, state.survey.value, tried)
  }

  length = wording.length(state.plan.checks.net.links[run].meters)
  details.add_heading("{wording.run_title(state.survey.value, run)}, {length}")
  if state.results.verdict.blames(run) {
    details.add("Blamed for a mistake.", style: Look.blamed.style())
  } else if state.survey.runs[run].rise is not none {
    details.add(
      "Adjusted by {wording.signed_mm(state.results.fit.adjusted.corrections_mm[run])} mm."
    )
  }

  details.add(grade_meaning(state, run))
}

fn trial_details(edit details: Details, current: Survey, tried: Trial) {
  title = wording.run_title(current, tried.run)
  details.add_heading("If {title} were {tried.mistake_mm} mm off")
  match tried.blamed {
    [] => {
      details.add("It would slip through.", style: Look.unchecked.style())
      if tried.harm_mm > 0.0 {
        details.add("Heights would be wrong by up to {tried.harm_mm} mm.")
      }
    }
    [_] => details.add("It would be caught, and traced to this run.", style: Look.located.style())
    else => details.add(
      "It would be caught, and blamed on {wording.any_of(current, tried.blamed)}.",
      style: Look.caught.style(),
    )
  }
}

fn grade_meaning(state: App, run: Size) -> Text {
  (some(group), some(tested)) = (state.plan.checks.group_of[run], state.plan.test_of(run))
    else return "Any mistake here would slip through. It's in no loop, and on no path between known heights."

  limit = tolerance.tolerance_mm(state.survey.accuracy, tested.loop_meters)
  caught = "A mistake over {limit.to_fixed(1)} mm would be caught"
  others = state.plan.checks.runs_in(Set.of([group])).filter(other => other != run)
  if others.is_empty() {
    return "{caught}, and a clear one would be traced to this run."
  }

  "{caught}, but not told from one in {wording.any_of(state.survey.value, others)}."
}

const suggestion_columns: List<ui.TableColumn> = [
  ui.TableColumn { title: "Add" },
  ui.TableColumn { title: "Length", width: :fit, align: :right },
  ui.TableColumn { title: "Gain", width: :fit },
]

fn suggestion_cell(state: App, row: Size, column: Size) {
  Suggestion { route, meters, gain, .. } = state.suggestions[row]
  match column {
    0 => ui.label(wording.route_name(state.survey.value, route))
    1 => ui.label(wording.length(meters), align: :right)
    _ if gain.tied > 0 => ui.label("ties {gain.tied}")
    _ if gain.caught > 0 => ui.label("checks {gain.caught}", style: Look.caught.style())
    _ if gain.located > 0 => ui.label("locates {gain.located}", style: Look.located.style())
    else => ui.label("narrows {gain.narrowed}")
  }
}

fn suggestion_details(edit details: Details, state: App, row: Size) {
  Suggestion { route, meters, gain, .. } = state.suggestions[row]
  name = wording.route_name(state.survey.value, route)
  details.add_heading("Enter adds {name}, {wording.length(meters)}")
  if gain.tied > 0 {
    details.add("It ties {gain.tied.with_noun("marker", "markers")} to a known height.")
  }

  if gain.caught > 0 {
    details.add("It checks {gain.caught.with_noun("unchecked run", "unchecked runs")}.")
  }

  if gain.narrowed > 0 {
    details.add("It narrows the blame among {gain.narrowed} runs.")
  }

  if gain.located > 0 {
    details.add("It locates mistakes in {gain.located} of them.")
  }
}
