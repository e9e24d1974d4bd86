// The list beside the map, whose selection goes together with the cursor.
part of app

// A page that shows results draws the measured network, and the others draw the planned one.
pub table Page | title: Str | shows_results: Bool {
  runs         | "Runs"     | false
  suggest      | "Suggest"  | false
  loops        | "Loops"    | true
  blame        | "Blame"    | true
  heights      | "Heights"  | true
}

pub fn App.row_count(self) -> Size {
  match @page {
    :runs => @survey.runs.size
    :suggest => @suggestions.size
    :loops => @results.fit.checks.loops.size
    :blame => @results.verdict.findings.size
    :heights => @survey.markers.size
  }
}

// The runs that the selected row is about.
pub fn App.highlighted_runs(self) -> List<Size> {
  if @row_count() == 0 { return [] }
  match @page {
    :runs => [@selected]
    :loops => @results.fit.checks.loops[@selected].steps.map(step => step.run)
    :blame => @results.verdict.findings[@selected].runs
    :suggest | :heights => []
  }
}

// The markers whose known heights the selected row names.
fn App.named_markers(self) -> List<Size> {
  if @page is :blame and @row_count() > 0 {
    @results.verdict.findings[@selected].markers
  } else {
    []
  }
}

pub fn App.selected_suggestion(self) -> read Suggestion? {
  if @page is :suggest { @suggestions.get(@selected) } else { none }
}

// Suggestions are slow to find in a large survey, so that's only done while they're shown.
fn App.refresh_suggestions(edit self) {
  @suggestions =
    Frozen.of(if @page is :suggest { suggest.best(@survey.value, @plan.checks) } else { [] })
}

fn App.accept_suggestion(edit self) {
  Suggestion { route, given_meters, .. } = copy (@selected_suggestion() else return)
  is_added = @change(draft => {
    draft.add_run(route)
    draft.set_meters(draft.runs.size - 1, given_meters)
  })

  if not is_added { return }
  @say("Added {wording.run_title(@survey.value, @survey.runs.size - 1)}.")
  @select(0)
}

// Opens a page with its first row selected, and leaves the cursor alone.
fn App.turn_to(edit self, page: Page) {
  @page = page
  @refresh_suggestions()
  @selected = 0
}

// Opens a page as its number key does. Suggestions and mistakes are ranked, so the cursor goes to
// the first. On the other pages it stays, and chooses the row.
pub fn App.open_page(edit self, page: Page) {
  match page {
    :runs => {
      run = @run_to_open_on()
      @turn_to(page)
      @selected = run
    }
    :suggest | :blame => @go_to(page, 0)
    :loops | :heights => {
      @turn_to(page)
      @select_at_cursor()
    }
  }
}

// That's the selected row's first run, unless the cursor is on some other run, and not on that one
// or on a known height that the row names.
fn App.run_to_open_on(self) -> Size {
  first = @highlighted_runs().first()
  if first is some(run) and (@is_under_cursor(run) or @has_cursor(@named_markers())) { return run }
  @survey.runs.find_where(run => run.route.has(@cursor)) else first else 0
}

// Opens a page on this row, and takes the cursor there.
fn App.go_to(edit self, page: Page, row: Size) {
  @turn_to(page)
  @select(row)
}

// Moves the selection down the list, or up if `rows` is negative.
pub fn App.move_selection(edit self, rows: Int) {
  if @row_count() == 0 { return }
  @select((@selected + rows).clamp(0, @row_count() - 1))
}

// Selects a row, and takes the cursor there. If the list is empty, the cursor stays.
fn App.select(edit self, row: Size) {
  @selected = row
  if @row_count() == 0 { return }
  @cursor = match @page {
    :blame if @named_markers().first() is some(marker) => @survey.markers.key_at(marker)
    :runs | :loops | :blame => middle(@survey.runs[@highlighted_runs()[0]].route)
    :suggest => middle(@suggestions[@selected].route)
    :heights => @survey.markers.key_at(@selected)
  }
}

fn middle(route: [Square]) -> Square { route[route.size / 2] }

// Where several rows pass under the cursor, the one that's already selected stays so.
fn App.select_at_cursor(edit self) {
  if @highlighted_runs().any(run => @is_under_cursor(run)) { return }
  if @has_cursor(@named_markers()) { return }
  found = match @page {
    :runs => @survey.runs.find_where(run => run.route.has(@cursor))
    :suggest => none
    :loops => @results.fit.checks.loops.find_where(
      around => around.steps.any(step => @is_under_cursor(step.run))
    )
    :blame => @results.verdict.findings.find_where(
      finding => @has_cursor(finding.markers) or finding.runs.any(run => @is_under_cursor(run))
    )
    :heights => @survey.markers.position(@cursor)
  }

  if found is some(row) { @selected = row }
}

fn App.is_under_cursor(self, run: Size) -> Bool { @survey.runs[run].route.has(@cursor) }

fn App.has_cursor(self, markers: [Size]) -> Bool {
  markers.any(marker => @survey.markers.key_at(marker) == @cursor)
}

// Returns the run that a command applies to. From another page, the command only leads to the page
// of runs, so that it never changes a run that the user hasn't seen selected.
fn App.run_to_change(edit self) -> Size? {
  if @page is :runs and @row_count() > 0 { return @selected }
  @open_page(:runs)
  @say("Select a run first.")
  none
}

spec fn App.is_at_run(self, run: Size) -> Bool {
  @page is :runs
    and @selected == run
    and @survey.runs.get(run) is some(opened)
    and opened.route.has(@cursor)
}

// Does the usual thing with the selected row.
pub fn App.activate(edit self) {
  // **Only what it names.** A mistake leads to its first run, or else to its first marker.
  claim if old @page is :blame and old @row_count() > 0 {
    finding = @results.verdict.findings[old @selected]
    if finding.runs.first() is some(run) {
      @is_at_run(run)
    } else if finding.markers.first() is some(marker) {
      @page is :heights and @selected == marker and @survey.markers.keys().get(marker) == @cursor
    }
  }

  claim if old @page is :loops and old @row_count() > 0 {
    any step in @results.fit.checks.loops[old @selected].steps { @is_at_run(step.run) }
  }

  match @page {
    :runs => @enter_rise()
    :suggest => @accept_suggestion()
    :loops | :blame if @row_count() == 0 => @open_page(:runs)
    :loops => {
      steps = @results.fit.checks.loops[@selected].steps
      at_cursor = steps.find_where(step => @is_under_cursor(step.run))
      @go_to(:runs, steps[at_cursor else 0].run)
    }
    :blame => {
      Finding { markers, runs, .. } = @results.verdict.findings[@selected]
      if runs.is_empty() { @go_to(:heights, markers[0]) } else { @go_to(:runs, runs[0]) }
    }
    :heights => {
      @select(@selected)
      @fix_height()
    }
  }
}
