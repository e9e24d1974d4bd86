// The panel beside the map: a list, and below it the details of the selected row.
import extra/term_ui as ui
import ./app { App }
import ./details { Details }
import ./plan_panel
import ./results_panel

// The list's heading, three of its rows and the line below it.
const min_list_rows = 5

pub fn show(state: App) {
  match state.page {
    :runs => page(
      state, plan_panel.run_columns, plan_panel.run_cell, plan_panel.run_details,
      plan_panel.first_steps,
    )
    :suggest => page(
      state, plan_panel.suggestion_columns, plan_panel.suggestion_cell,
      plan_panel.suggestion_details, plan_panel.no_suggestions,
    )
    :loops => page(
      state, results_panel.loop_columns, results_panel.loop_cell, results_panel.loop_details,
      results_panel.no_loops,
    )
    :blame => page(
      state, results_panel.finding_columns, results_panel.finding_cell,
      results_panel.finding_details, results_panel.all_clear,
    )
    :heights => page(
      state, results_panel.height_columns, results_panel.height_cell, results_panel.height_details,
      plan_panel.first_steps,
    )
  }
}

fn page(
  state: App,
  columns: [ui.TableColumn],
  cell: fn(App, Size, Size),
  describe: fn(edit Details, App, Size),
  when_empty: fn(App) -> Text,
) {
  if state.row_count() == 0 { return ui.text(when_empty(state)) }

  var selected = Details()
  describe(edit selected, state, state.selected)
  ui.with_size((width, height) => {
    // The selection belongs to the App, which takes the list's keys first.
    _ = ui.table_list(
      state.page.name,
      columns,
      state.row_count(),
      state.selected,
      takes_focus: false,
      (row, column) => cell(state, row, column),
    )

    ui.separator()
    selected.show(width, room: height - min_list_rows)
  })
}
