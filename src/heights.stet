// What's said of the heights, on page 5 and in their file.
import ./results { Results }
import ./tolerance

// An unchecked height comes with the nearest unchecked run that it rests on.
pub type Status = fixed | no_height | unchecked(Size) | adjusted

pub fn status(results: Results, marker: Size) -> Status {
  net = results.fit.checks.net
  if net.known[marker] is not none { return :fixed }
  if results.fit.adjusted.heights[marker] is none { return :no_height }
  run = results.last_unchecked_runs[net.node(marker)] else return :adjusted
  :unchecked(run)
}

// Returns none if the marker has no height.
pub fn height_digits(results: Results, marker: Size) -> Text? {
  results.fit.adjusted.heights[marker].map(height => height.text())
}

// The standard error in millimeters. Returns none if the marker is fixed, or has no height.
pub fn error_digits(results: Results, marker: Size) -> Text? {
  if status(results, marker) is :fixed | :no_height { return none }
  fit = results.fit
  variance = fit.adjusted.variances.from_ground[fit.checks.net.node(marker)]
  tolerance.standard_error_mm(results.accuracy, variance).to_fixed(1)
}

// Why the heights can't be relied on yet.
pub table Warning  | text: Str {
  blamed_run       | "Blamed runs count in the adjustment until they're corrected or cleared."
  suspected_height | "A suspected known height stays fixed, and counts in the adjustment, until it's changed or freed."
  loop_over_limit  | "A loop is over its limit, so the heights may be worse than their standard errors say."
}

pub fn warnings(results: Results) -> List<Warning> {
  // **Warned.** While a listed loop is over its limit, the heights have a warning.
  claim if tolerance.is_any_loop_over(results.fit.checks, results.accuracy) { result.size > 0 }

  findings = results.verdict.findings
  var found = List<Warning>()
  if findings.any(finding => not finding.runs.is_empty()) { found.push(:blamed_run) }
  if findings.any(finding => not finding.markers.is_empty()) { found.push(:suspected_height) }
  if found.is_empty() and results.has_loop_over_limit { found.push(:loop_over_limit) }
  found
}
