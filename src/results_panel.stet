// The pages that show what the measurements say: loops, blame and heights.
import extra/term_ui as ui
import extra/tui { Style }
import ./app { App }
import ./blame { Finding }
import ./details { Details }
import ./heights
import ./looks { Look }
import ./loops { Loop }
import ./network { Network }
import ./results { Results }
import ./survey { Survey }
import ./tolerance { Closure }
import ./wording

pub const loop_columns: List<ui.TableColumn> = [
  ui.TableColumn { title: "Loop" },
  ui.TableColumn { title: "Off, mm", width: :fit, align: :right },
  ui.TableColumn { title: "Limit", width: :fit, align: :right },
]

pub fn no_loops(_state: App) -> Text {
  "No loop is measured yet. On page 1, press Enter to type a run's rise."
}

// Names the markers in order.
fn loop_name(current: Survey, net: Network, around: Loop) -> Text {
  var name = wording.marker_name(current, net.start_marker(around.steps[0]))
  for step in around.steps {
    name.add("→{wording.marker_name(current, net.end_marker(step))}")
  }

  name
}

pub fn loop_cell(state: App, row: Size, column: Size) {
  checked = state.results.fit.checks
  around = checked.loops[row]
  if column == 0 {
    return ui.label(loop_name(state.survey.value, checked.net, around))
  }

  closure = Closure.of(checked.net, around, state.results.accuracy)
  if column == 2 {
    return ui.label(closure.tolerance_mm.to_fixed(1), align: :right)
  }

  (flag, style) = if closure.is_over() { ("! ", Look.blamed.style()) } else { ("", Style {}) }
  ui.label("{flag}{wording.signed_mm(closure.mismatch_mm)}", style: style, align: :right)
}

pub fn loop_details(edit details: Details, state: App, row: Size) {
  net = state.results.fit.checks.net
  around = state.results.fit.checks.loops[row]
  closure = Closure.of(net, around, state.results.accuracy)
  (start, end) = around.end_markers(net)
  kind = if start == end { "Loop" } else { "Path between known heights" }
  judgment = if closure.is_over() { "more than chance explains" } else { "which chance explains" }
  details.add_heading("{kind}, {wording.length(around.meters(net))}")
  details.add("It's off by {wording.signed_mm(closure.mismatch_mm)} mm, {judgment}.")
  details.add(loop_name(state.survey.value, net, around))
  details.add("Runs " + around.steps.map(step => "#{step.run + 1}").join(" "))
}

pub const finding_columns: List<ui.TableColumn> = [
  ui.TableColumn { title: "Mistake in" },
  ui.TableColumn { title: "Size, mm", width: :fit, align: :right },
]

pub fn finding_cell(state: App, row: Size, column: Size) {
  finding = state.results.verdict.findings[row]
  if column == 0 {
    named = wording.any_of(state.survey.value, finding.runs, finding.markers)
    ui.label(named, style: Look.blamed.style())
  } else {
    ui.label(finding.mistake_mm.abs().to_fixed(1), align: :right)
  }
}

pub fn finding_details(edit details: Details, state: App, row: Size) {
  verdict = state.results.verdict
  if verdict.has_more {
    details.add(
      "There are more than these {verdict.findings.size} mistakes.",
      style: Look.blamed.style(),
    )
  }

  details.add(explanation(state.survey.value, verdict.findings[row]))
  if verdict.findings.size > 1 {
    details.add("With several mistakes, each is less sure.", style: Style { dim: true })
  }
}

fn explanation(current: Survey, finding: Finding) -> Text {
  size = "{finding.mistake_mm.abs().to_fixed(1)} mm"
  named = wording.any_of(current, finding.runs, finding.markers)
  count = finding.markers.size + finding.runs.size
  if count > 1 {
    kind = if finding.markers.is_empty() { "runs" } else { "suspects" }
    return "A mistake of about {size} is in one of {count} {kind} that can't be told apart: {named}."
  }

  direction = if finding.mistake_mm > 0.0 { "high" } else { "low" }
  if finding.markers.is_empty() {
    "The rise of {named} is about {size} too {direction}. Measure it again, or clear it."
  } else {
    "{named} is about {size} too {direction}. Check it, or free it."
  }
}

// What the page of blame says when nothing is blamed.
pub fn all_clear(state: App) -> Text {
  checked = state.results.fit.checks
  if checked.loops.is_empty() { return "No loop is measured yet, so no mistake could show." }

  var sentences: List<Text> = ["No run stands out as a mistake."]
  if state.results.has_loop_over_limit {
    sentences.push("But a loop is over its limit, so the errors may be spread over several runs.")
  }

  unchecked = looks.of_results(state.results.value).count(look => look is :unchecked)
  if unchecked > 0 {
    sentences.push(
      "One could still hide in {unchecked.with_noun("unchecked run", "unchecked runs")}."
    )
  }

  sentences.join(" ")
}

pub const height_columns: List<ui.TableColumn> = [
  ui.TableColumn { title: "Marker" },
  ui.TableColumn { title: "Height, m", width: :fit, align: :right },
  ui.TableColumn { title: "± mm", width: :fit, align: :right },
]

pub fn height_cell(state: App, marker: Size, column: Size) {
  results = state.results.value
  match column {
    0 => ui.label(wording.marker_name(state.survey.value, marker))
    1 => ui.label(heights.height_digits(results, marker) else "-", align: :right)
    _ if heights.status(results, marker) is :fixed => ui.label("fixed", align: :right)
    else => ui.label(heights.error_digits(results, marker) else "", align: :right)
  }
}

fn add_warnings(edit details: Details, results: Results) {
  warnings = heights.warnings(results)
  for i, warning in warnings {
    details.add(warning.text, style: Look.blamed.style())

    // While a loop is over its limit, the heights give way before their first warning does.
    if i == 0 and results.has_loop_over_limit { details.keep_whole() }
  }

  // Below two warnings, an unchecked height takes a row more than is usually reserved. Reserving it
  // for every marker keeps the list from changing its size as the selection moves.
  if warnings.size > 1 { details.reserve_another_row() }
}

pub fn height_details(edit details: Details, state: App, marker: Size) {
  add_warnings(edit details, state.results.value)
  details.add_heading(wording.marker_name(state.survey.value, marker))
  status = heights.status(state.results.value, marker)
  details.add(match status {
    :fixed => "This height is fixed, and adjustment never changes it."
    :no_height => "No measured runs lead here from a known height."
    :unchecked(_) | :adjusted => "Adjusted, with one standard error."
  })

  if status is :unchecked(run) {
    title = wording.run_title(state.survey.value, run)
    details.add("It rests on {title}, which is unchecked.", style: Look.unchecked.style())
  }
}
