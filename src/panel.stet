// The panel beside the map: a list, and below it the details of the selected row.
import extra/term_ui as ui
import extra/tui { Style }
import ./app { App }
import ./looks
import ./survey { Survey }
import ./wording

const detail_rows = 8

const run_columns = [
  ui.TableColumn { title: "Run" },
  ui.TableColumn { title: "Check", width: :fixed(9) },
  ui.TableColumn { title: "Rise, m", width: :fit, align: :right },
]

pub fn show(state: App) {
  if state.row_count() == 0 { return ui.text(first_steps(state.survey.value)) }

  // The selection belongs to the App, which takes the list's keys first.
  _ = ui.table_list(
    "runs",
    run_columns,
    state.row_count(),
    state.selected,
    takes_focus: false,
    (row, column) => run_cell(state, row, column),
  )

  ui.separator()
  ui.column(height: :fixed(detail_rows), () => run_details(state, state.selected))
}

fn first_steps(current: Survey) -> Str {
  if current.roads.size < 2 {
    "Start with the roads. Press d, and move with the arrow keys."
  } else if current.markers.size < 2 {
    "Press m to place markers on the roads, and f to fix those whose heights are known."
  } else {
    "Press r on a marker, move to another, and press Enter to draw a run."
  }
}

fn run_cell(state: App, run: Size, column: Size) {
  look = looks.of_grade(state.plan.grade(run))
  match column {
    0 => ui.label(wording.run_title(state.survey.value, run))
    1 => ui.label(look.name, style: look.style())
    else =>
      ui.label(state.survey.runs[run].rise.map(rise => wording.rise(rise)) else "-", align: :right)
  }
}

fn run_details(state: App, run: Size) {
  length = wording.length(state.plan.net.links[run].meters)
  ui.label("{wording.run_title(state.survey.value, run)}, {length}", style: Style { bold: true })
  ui.text(grade_meaning(state, run))
}

fn grade_meaning(state: App, run: Size) -> Text {
  group = state.plan.group_of[run]
    else return "Any mistake here would slip through. It's in no loop, and on no path between known heights."
  others = state.plan.runs_in(Set.of([group])).filter(other => other != run)
  if others.is_empty() {
    return "A mistake here would be caught, and traced to this run."
  }

  "A mistake here would be caught, but can't be told from one in {wording.any_of(state.survey.value, others)}."
}
