// Names and quantities as they're shown.
import ./grid { Square }
import ./network { Elevation }
import ./survey { Survey }

pub fn marker_name(current: Survey, marker: Size) -> Text { current.markers.value_at(marker).name }

pub fn route_name(current: Survey, route: [Square]) -> Text {
  "{current.markers[route[0]].name}→{current.markers[route[route.size - 1]].name}"
}

pub fn run_name(current: Survey, run: Size) -> Text { route_name(current, current.runs[run].route) }

// A run's name with its number, since two runs may join the same markers.
pub fn run_title(current: Survey, run: Size) -> Text { "#{run + 1} {run_name(current, run)}" }

const max_named = 6
const no_break_space = "\u{a0}"

// Lists the known heights of these markers and then these runs as alternatives, as in "A's known
// height, #1 A→B or #2 B→C".
pub fn any_of(current: Survey, runs: [Size], markers: [Size] = []) -> Text {
  require markers.size + runs.size > 0

  // The first run is always named, since that's where Enter leads.
  max_markers = if runs.is_empty() { max_named } else { max_named - 1 }
  var names =
    markers.first_items(max_markers).map(marker => "{marker_name(current, marker)}'s known height")
  for run in runs.first_items(max_named - names.size) {
    names.push(run_title(current, run).replace(" ", no_break_space))
  }

  unnamed = markers.size + runs.size - names.size
  if unnamed > 0 { names.push(unnamed.with_noun("other", "others")) }

  last = names.pop() else panic("there's at least one suspect")
  if names.is_empty() { last } else { "{names.join(", ")} or {last}" }
}

pub fn length(meters: Int) -> Text {
  if meters < 1000 { "{meters} m" } else { "{(F64(meters) / 1000.0).to_fixed(1)} km" }
}

pub fn rise(value: Elevation) -> Text {
  if value > 0 { "+{value.text()}" } else { value.text() }
}

pub fn signed_mm(mm: F64) -> Text {
  digits = mm.abs().to_fixed(1)
  if digits == "0.0" { digits } else if mm > 0.0 { "+{digits}" } else { "-{digits}" }
}
