// The list beside the map, whose selection goes together with the cursor.
part of app

// A page that shows results draws the measured network, and the others draw the planned one.
pub table Page | title: Str | shows_results: Bool {
  runs         | "Runs"     | false
  suggest      | "Suggest"  | false
  loops        | "Loops"    | true
  blame        | "Blame"    | true
  heights      | "Heights"  | true
}

pub fn App.row_count(self) -> Size {
  match @page {
    :runs => @survey.runs.size
    :suggest => @suggestions.size
    :loops => @results.fit.checks.loops.size
    :blame => @results.verdict.findings.size
    :heights => @survey.markers.size
  }
}

// What a row stands for on the map. `new_route` is that of a run that isn't there yet.
data Row { markers: List<Size> = [], runs: List<Size> = [], new_route: List<Square> = [] }

fn App.row(self, index: Size) -> Row {
  match @page {
    :runs => Row { runs: [index] }
    :suggest => Row { new_route: @suggestions[index].route }
    :loops => Row { runs: @results.fit.checks.loops[index].steps.map(step => step.run) }
    :blame => {
      finding = @results.verdict.findings[index]
      Row { markers: finding.markers, runs: finding.runs }
    }
    :heights => Row { markers: [index] }
  }
}

// It stands for nothing if the list is empty.
fn App.selected_row(self) -> Row {
  if @row_count() == 0 { Row {} } else { @row(@selected) }
}

pub fn App.highlighted_runs(self) -> List<Size> { @selected_row().runs }

pub fn App.selected_suggestion(self) -> read Suggestion? {
  if @page is :suggest { @suggestions.get(@selected) } else { none }
}

// Suggestions are slow to find in a large survey, so that's only done while they're shown.
fn App.refresh_suggestions(edit self) {
  @suggestions =
    Frozen.of(if @page is :suggest { suggest.best(@survey.value, @plan.checks) } else { [] })
}

fn App.accept_suggestion(edit self) {
  Suggestion { route, given_meters, .. } = copy (@selected_suggestion() else return)
  is_added = @change(draft => {
    draft.add_run(route)
    draft.set_meters(draft.runs.size - 1, given_meters)
  })

  if not is_added { return }
  @say("Added {wording.run_title(@survey.value, @survey.runs.size - 1)}.")
  if @row_count() > 0 { @select(0) }
}

// Opens a page with its first row selected, and leaves the cursor alone.
fn App.turn_to(edit self, page: Page) {
  @page = page
  @refresh_suggestions()
  @selected = 0
}

// Opens a page as its number key does. Suggestions and mistakes are ranked, so the cursor goes to
// the first. On the other pages it stays, and chooses the row.
pub fn App.open_page(edit self, page: Page) {
  left = @selected_row()
  @turn_to(page)
  match page {
    :runs => @selected = @run_to_open_on(left)
    :suggest | :blame => if @row_count() > 0 { @select(0) }
    :loops | :heights => @select_at_cursor()
  }
}

// Page 1 keeps to the first run of the row that was left, while the cursor is on that run or on one
// of the row's markers. Otherwise a run that's under the cursor comes before it.
fn App.run_to_open_on(self, left: Row) -> Size {
  first = left.runs.first()
  if first is some(run) and (@is_on_run(run) or @is_on_marker(left.markers)) { return run }
  @survey.runs.find_where(run => run.route.has(@cursor)) else first else 0
}

// Opens a page on this row, and takes the cursor there.
fn App.go_to(edit self, page: Page, row: Size) {
  @turn_to(page)
  @select(row)
}

// Moves the selection down the list, or up if `rows` is negative.
pub fn App.move_selection(edit self, rows: Int) {
  if @row_count() == 0 { return }
  @select((@selected + rows).clamp(0, @row_count() - 1))
}

// Selects a row, and takes the cursor to its first marker, or else to the middle of its first run.
fn App.select(edit self, index: Size) {
  @selected = index
  row = @row(index)
  @cursor = if row.markers.first() is some(marker) {
    @survey.markers.key_at(marker)
  } else if row.runs.first() is some(run) {
    middle(@survey.runs[run].route)
  } else {
    middle(row.new_route)
  }
}

fn middle(route: [Square]) -> Square { route[route.size / 2] }

// Where several rows are under the cursor, the one that's already selected stays so.
fn App.select_at_cursor(edit self) {
  if @is_on_row(@selected_row()) { return }
  for index in 0..@row_count() {
    if @is_on_row(@row(index)) {
      @selected = index
      return
    }
  }
}

// A suggestion's route doesn't count, since only the selected one is drawn.
fn App.is_on_row(self, row: Row) -> Bool {
  @is_on_marker(row.markers) or row.runs.any(run => @is_on_run(run))
}

fn App.is_on_run(self, run: Size) -> Bool { @survey.runs[run].route.has(@cursor) }

fn App.is_on_marker(self, markers: [Size]) -> Bool {
  markers.any(marker => @survey.markers.key_at(marker) == @cursor)
}

// Returns the run that a command applies to. From another page, the command only leads to the page
// of runs, so that it never changes a run that the user hasn't seen selected.
fn App.run_to_change(edit self) -> Size? {
  if @page is :runs and @row_count() > 0 { return @selected }
  @open_page(:runs)
  @say("Select a run first.")
  none
}

spec fn App.is_at_run(self, run: Size) -> Bool {
  @page is :runs
    and @selected == run
    and @survey.runs.get(run) is some(opened)
    and opened.route.has(@cursor)
}

// Does the usual thing with the selected row.
pub fn App.activate(edit self) {
  // **Only what it names.** A mistake leads to its first run, or else to its first marker.
  claim if old @page is :blame and old @row_count() > 0 {
    finding = @results.verdict.findings[old @selected]
    if finding.runs.first() is some(run) {
      @is_at_run(run)
    } else if finding.markers.first() is some(marker) {
      @page is :heights and @selected == marker and @survey.markers.keys().get(marker) == @cursor
    }
  }

  claim if old @page is :loops and old @row_count() > 0 {
    any step in @results.fit.checks.loops[old @selected].steps { @is_at_run(step.run) }
  }

  Row { markers, runs, .. } = @selected_row()
  match @page {
    :runs => @enter_rise()
    :suggest => @accept_suggestion()
    :loops | :blame if @row_count() == 0 => @open_page(:runs)
    :loops => @go_to(:runs, runs.first_where(run => @is_on_run(run)) else runs[0])
    :blame => if runs.is_empty() { @go_to(:heights, markers[0]) } else { @go_to(:runs, runs[0]) }
    :heights => {
      if @row_count() > 0 { @select(@selected) }
      @fix_height()
    }
  }
}
