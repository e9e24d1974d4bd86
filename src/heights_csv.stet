// The heights that page 5 shows, as CSV.
import csv
import ./heights { Status }
import ./results { Results }
import ./survey { Survey }
import ./wording

const column_names: List<Text> = ["marker", "height", "error_mm", "status"]

// What the last column can have.
table StatusWord | text: Str {
  fixed          | "fixed"
  no_height      | "no height"
  unchecked      | "unchecked"
  adjusted       | "adjusted"
}

table word_for(status: Status) -> StatusWord {
  :fixed        => :fixed
  :no_height    => :no_height
  :unchecked(_) => :unchecked
  :adjusted     => :adjusted
}

// A marker's line. A number that it doesn't have is blank.
data Line { name: Text, height: Text, error_mm: Text, status: StatusWord }

pub fn encode(current: Survey, results: Results) -> Text {
  proved require current.is_measured_as(results.fit.checks.net)

  var writer = csv.Writer.for_programs(',', line_ending: :lf)
  writer.write_row(column_names)
  for line in lines(current, results) {
    writer.write_row([line.name, line.height, line.error_mm, line.status.text])
  }

  writer.take_text()
}

fn lines(current: Survey, results: Results) -> List<Line> {
  proved require current.is_measured_as(results.fit.checks.net)

  // Every marker has a line, in order, with its own name and page 5's digits.
  claim result.size == current.markers.size and every marker in 0..result.size {
    result[marker].name == current.markers.value_at(marker).name
      and result[marker].height == (heights.height_digits(results, marker) else "")
      and result[marker].error_mm == (heights.error_digits(results, marker) else "")
  }

  // A known height is handed over as it was entered, and no other is called fixed.
  claim every marker in 0..result.size {
    line = result[marker]
    if current.markers.value_at(marker).height is some(entered) {
      line.status is :fixed and line.height == entered.text() and line.error_mm == ""
    } else {
      line.status is not :fixed
    }
  }

  List.filled_by(current.markers.size, marker => Line {
    name: wording.marker_name(current, marker),
    height: heights.height_digits(results, marker) else "",
    error_mm: heights.error_digits(results, marker) else "",
    status: word_for(heights.status(results, marker)),
  })
}

// Whether a file has nothing that new heights wouldn't make up for, which is true of an empty one.
pub fn has_only_heights(bytes: [u8]) -> Bool {
  // This stops at the first line that's wrong, since a mistyped path may lead to a huge file.
  var rows = csv.reader(bytes.utf8() else return false, ',')
  rows.max_cells = column_names.size
  {
    if rows.next() and rows.row != column_names { return false }
    while rows.next() {
      if not is_markers_line(rows.row) { return false }
    }
  } catch _ {
    return false
  }

  true
}

fn is_markers_line(fields: List<Text>) -> Bool {
  [_, height, error_mm, status] = fields else return false
  is_number_or_blank(height)
    and is_number_or_blank(error_mm)
    and StatusWord.all.any(known => known.text == status)
}

fn is_number_or_blank(field: Str) -> Bool { field.is_empty() or field.to_float() is not none }
