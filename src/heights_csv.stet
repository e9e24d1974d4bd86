// The heights that page 5 shows, as CSV.
import csv
import ./checks { Checks }
import ./heights
import ./results { Results }
import ./survey { Survey }
import ./wording

const column_names: List<Text> = ["marker", "height", "error_mm", "status"]

table Status | text: Str {
  fixed      | "fixed"
  no_height  | "no height"
  unchecked  | "unchecked"
  adjusted   | "adjusted"
}

// A marker's line. A number that it doesn't have is blank.
data Line { name: Text, height: Text, error_mm: Text, status: Status }

pub fn encode(current: Survey, results: Results) -> Text {
  proved require current.is_measured_as(results.fit.checks.net)

  var writer = csv.Writer.for_programs(',', line_ending: :lf)
  writer.write_row(column_names)
  for line in lines(current, results) {
    writer.write_row([line.name, line.height, line.error_mm, line.status.text])
  }

  writer.take_text()
}

fn lines(current: Survey, results: Results) -> List<Line> {
  proved require current.is_measured_as(results.fit.checks.net)

  // Every marker has a line, in order, with its own name and page 5's digits.
  claim result.size == current.markers.size and every marker in 0..result.size {
    result[marker].name == current.markers.value_at(marker).name
      and result[marker].height == (heights.height_digits(results, marker) else "")
      and result[marker].error_mm == (heights.error_digits(results, marker) else "")
  }

  // A known height is handed over as it was entered, and no other is called fixed.
  claim every marker in 0..result.size {
    line = result[marker]
    if current.markers.value_at(marker).height is some(entered) {
      line.status is :fixed and line.height == entered.text() and line.error_mm == ""
    } else {
      line.status is not :fixed
    }
  }

  net = results.fit.checks.net
  is_unchecked = rests_on_unchecked_run(results.fit.checks)
  List.filled_by(current.markers.size, marker => Line {
    name: wording.marker_name(current, marker),
    height: heights.height_digits(results, marker) else "",
    error_mm: heights.error_digits(results, marker) else "",
    status: match results.fit.adjusted.heights[marker] {
      none => :no_height
      _ if net.known[marker] is not none => :fixed
      _ if is_unchecked[net.node(marker)] => :unchecked
      else => :adjusted
    },
  })
}

// By node. Page 5 walks back to the root from one marker, which would be slow for them all.
fn rests_on_unchecked_run(checked: Checks) -> List<Bool> {
  var by_node = List.filled(checked.net.node_count(), false)
  for node, arrival in checked.forest.arrivals {
    step = arrival.step else continue
    by_node[node] = by_node[checked.net.start_node(step)] or checked.grade(step.run) is :unchecked
  }

  by_node
}

// Whether a file has nothing that new heights wouldn't make up for, which is true of an empty one.
pub fn has_only_heights(bytes: [u8]) -> Bool {
  // This stops at the first line that's wrong, since a mistyped path may lead to a huge file.
  var rows = csv.reader(bytes.utf8() else return false, ',')
  rows.max_cells = column_names.size
  {
    if rows.next() and rows.row != column_names { return false }
    while rows.next() {
      if not is_markers_line(rows.row) { return false }
    }
  } catch _ {
    return false
  }

  true
}

fn is_markers_line(fields: List<Text>) -> Bool {
  [_, height, error_mm, status] = fields else return false
  is_number_or_blank(height)
    and is_number_or_blank(error_mm)
    and Status.all.any(known => known.text == status)
}

fn is_number_or_blank(field: Str) -> Bool { field.is_empty() or field.to_float() is not none }
