// How a run is drawn. Each look has its own line too, for screens and eyes without color.
import extra/tui { Color, Run, Style }
import ./app { App }
import ./checks { Checks, Grade }
import ./loops { are_alike, is_on_a_loop }
import ./network { Network }
import ./results { Results }
import ./sketch { Line, Pen }

// These are in order of how much attention they need.
pub table Look | line: Line | color: Color {
  unmeasured   | :dotted    | :blue
  located      | :double    | :green
  caught       | :thick     | :yellow
  unchecked    | :dashed    | :red
  blamed       | :crossed   | :magenta
}

pub fn Look.style(self) -> Style { Style { color: @color } }
pub fn Look.pen(self) -> Pen { Pen { line: @line, style: @style() } }

pub table of_grade(grade: Grade) -> Look {
  :unchecked => :unchecked
  :caught    => :caught
  :located   => :located
}

// Whether the look is the grade that the run has earned in this network.
spec fn is_earned(look: Look, net: Network, run: Int) -> Bool {
  has_twin = any other in 0..net.links.size { other != run and are_alike(net, run, other) }
  look
    == if not is_on_a_loop(net, run) {
      Look.unchecked
    } else if has_twin {
      Look.caught
    } else {
      Look.located
    }
}

// Returns a look for each run.
fn of_plan(plan: Checks) -> List<Look> {
  claim result.size == plan.net.links.size
  claim every run in 0..result.size { is_earned(result[run], plan.net, run) }

  List.filled_by(plan.net.links.size, run => of_grade(plan.grade(run)))
}

// A run is graded here by the measured runs alone, since the others check nothing yet.
pub fn of_results(results: Results) -> List<Look> {
  spec net = results.fit.checks.net
  claim result.size == net.links.size
  claim every run in 0..result.size {
    (result[run] is :blamed) == any finding in results.verdict.findings { finding.runs.has(run) }
  }

  claim every run in 0..result.size {
    if net.links[run].is_used {
      result[run] is :blamed or is_earned(result[run], net, run)
    } else {
      result[run] is :unmeasured
    }
  }

  var run_looks = of_plan(results.fit.checks)
  for run, link in results.fit.checks.net.links {
    if not link.is_used { run_looks[run] = :unmeasured }
  }

  for done, finding in results.verdict.findings {
    invariant every run in 0..run_looks.size {
      (run_looks[run] is :blamed) == any i in 0..done { results.verdict.findings[i].runs.has(run) }
    }

    spec before = run_looks
    for at, blamed in finding.runs {
      invariant every run in 0..run_looks.size {
        run_looks[run] == if finding.runs[..at].has(run) { Look.blamed } else { before[run] }
      }

      run_looks[blamed] = :blamed
    }
  }

  run_looks
}

// Returns the looks of the runs on the open page.
pub fn on_page(state: App) -> List<Look> {
  spec runs = state.survey.runs
  spec measured = state.results.fit.checks.net
  claim result.size == runs.size
  claim every run in 0..runs.size {
    if not state.page.shows_results {
      is_earned(result[run], state.plan.checks.net, run)
    } else if runs[run].rise is none {
      result[run] is :unmeasured
    } else if any finding in state.results.verdict.findings { finding.runs.has(run) } {
      result[run] is :blamed and is_on_a_loop(measured, run)
    } else {
      is_earned(result[run], measured, run)
    }
  }

  // The harm: one run is shown as blamed, and another that could as well be at fault looks clear.
  claim every a in 0..runs.size {
    every b in 0..runs.size {
      if result[a] is :blamed and are_alike(measured, a, b) { result[b] is :blamed }
    }
  }

  if state.page.shows_results {
    of_results(state.results.value)
  } else {
    of_plan(state.plan.checks)
  }
}

const in_results: List<Look> = [:unchecked, :caught, :located, :blamed, :unmeasured]
const in_plan: List<Look> = [:unchecked, :caught, :located]

// Shows each look of the open page, with how many runs have it. If there isn't room, the heading
// and the spacing give way, which leaves 78 columns at most for 20,000 runs.
pub fn legend(state: App, columns: Size) -> List<Run> {
  run_looks = on_page(state)
  (heading, shown) = if state.page.shows_results {
    ("Measured:", in_results)
  } else {
    ("Plan:", in_plan)
  }

  counts = shown.map(look => Run {
    text: "{look.line.across()} {run_looks.count(other => other == look)} {look.name}",
    style: look.style(),
  })

  roomy = [Run { text: heading }] + counts.map(count => Run { ..count, text: " {count.text} " })
  if roomy.sum(part => tui.display_width(part.text)) <= columns { return roomy }
  counts[..1] + counts[1..].map(count => Run { ..count, text: " {count.text}" })
}
