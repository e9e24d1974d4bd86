// The list beside the map, whose selection goes together with the cursor.
part of app

pub fn App.row_count(self) -> Size { @survey.runs.size }

pub fn App.selected_run(self) -> Size? {
  if @selected < @row_count() { @selected } else { none }
}

// The runs that the selected row is about.
pub fn App.highlighted_runs(self) -> List<Size> {
  if @selected_run() is some(run) { [run] } else { [] }
}

// Moves the selection down the list, or up if `rows` is negative, and takes the cursor there.
pub fn App.move_selection(edit self, rows: Int) {
  if @row_count() == 0 { return }
  @selected = (@selected + rows).clamp(0, @row_count() - 1)
  @cursor = middle(@survey.runs[@selected].route)
}

fn middle(route: [Square]) -> Square { route[route.size / 2] }

// Where several runs pass under the cursor, the one that's already selected stays so.
fn App.select_at_cursor(edit self) {
  if @selected_run() is some(run) and @survey.runs[run].route.has(@cursor) { return }
  if @survey.runs.find_where(run => run.route.has(@cursor)) is some(run) { @selected = run }
}
