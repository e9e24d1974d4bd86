// How a run is drawn. Each look has its own line too, for screens and eyes without color.
import extra/tui { Color, Run, Style }
import ./app { App }
import ./blame { Results }
import ./checks { Checks, Grade }
import ./sketch { Line, Pen }

// These are in order of how much attention they need.
pub table Look | line: Line | color: Color {
  unmeasured   | :dotted    | :blue
  located      | :double    | :green
  caught       | :thick     | :yellow
  unchecked    | :dashed    | :red
  blamed       | :crossed   | :magenta
}

pub fn Look.style(self) -> Style { Style { color: @color } }
pub fn Look.pen(self) -> Pen { Pen { line: @line, style: @style() } }

pub table of_grade(grade: Grade) -> Look {
  :unchecked => :unchecked
  :caught    => :caught
  :located   => :located
}

// Returns a look for each run.
fn of_plan(plan: Checks) -> List<Look> {
  List.filled_by(plan.net.links.size, run => of_grade(plan.grade(run)))
}

// A run is graded here by the measured runs alone, since the others check nothing yet.
pub fn of_results(results: Results) -> List<Look> {
  var run_looks = of_plan(results.fit.checks)
  for run, link in results.fit.checks.net.links {
    if not link.is_used { run_looks[run] = :unmeasured }
  }

  for finding in results.verdict.findings {
    for run in finding.runs { run_looks[run] = :blamed }
  }

  run_looks
}

// Returns the looks of the runs on the open page.
pub fn on_page(state: App) -> List<Look> {
  if state.page.shows_results {
    of_results(state.results.value)
  } else {
    of_plan(state.plan.checks)
  }
}

const in_results: List<Look> = [:unchecked, :caught, :located, :blamed, :unmeasured]
const in_plan: List<Look> = [:unchecked, :caught, :located]

// Shows each look of the open page, with how many runs have it.
pub fn legend(state: App) -> List<Run> {
  run_looks = on_page(state)
  (heading, shown) = if state.page.shows_results {
    ("Measured:", in_results)
  } else {
    ("Plan:", in_plan)
  }

  [Run { text: heading }] + shown.map(look => Run {
    text: " {look.line.across()} {run_looks.count(other => other == look)} {look.name} ",
    style: look.style(),
  })
}
