// Reads the measurements in a field book, which is a spreadsheet saved as CSV.
import csv
import system
import ./grid { Square }
import ./network { Elevation, Height }
import ./survey { Distance, Survey }

// The lines from one marker to the next, added up. `line` is the last of them.
pub data Measurement { from: Square, to: Square, rise: Height, meters: Distance?, line: Int }

// `message` is a whole sentence for the user.
pub data BadBook { message: Text }

pub fn fault_at(line: Int, problem: Str) -> BadBook {
  BadBook { message: "Line {line}: {problem}" }
}

// If there's a fault, `measurements` has those before it, since one of them may have a fault too.
pub data Book { measurements: List<Measurement>, fault: BadBook? }

pub fn parse(bytes: [u8], current: Survey) -> Book {
  var parser = Parser {
    places: Map.of_pairs(current.markers.map((square, marker) => (marker.name, square))),
  }

  {
    for_each_line(bytes, line => parser.add(line))
    parser.finish()
  } catch fault {
    return Book { measurements: parser.measurements, fault }
  }

  Book { measurements: parser.measurements, fault: none }
}

// A line with something in it. `number` counts every line of the file from 1.
data Line { number: Int, fields: List<Text> }

fn Line.fault(self, problem: Str) -> BadBook { fault_at(@number, problem) }

// This goes a line at a time, so that bad CSV or UTF-8 can't hide a fault in an earlier line.
fn for_each_line(bytes: [u8], handle: fn(Line) fails BadBook) {
  var rows = csv.line_reader_with(csv.Options {
    leniency: csv.Leniency { trim_around_quotes: true },
    max_row_bytes: system.no_limit,
  })

  for text in bytes.split('\n') {
    match rows.add_line(concat([text, "\n"])) {
      :need_input => {}
      :invalid(kind) => fail unreadable(rows, kind)
      :row => if rows.row.any(field => not field.is_blank()) {
        handle(Line { number: rows.line, fields: rows.row.map(field => copy field.trim()) })
      }
    }
  }

  if rows.end() is :invalid(kind) { fail unreadable(rows, kind) }
}

fn unreadable(rows: csv.LineReader, kind: csv.ErrorKind) -> BadBook {
  fault_at(rows.error_line(), "It can't be read, as {kind.message()}.")
}

// Which field of a line has what.
data Columns { count: Size, from: Size, to: Size, rise: RiseColumns, meters: Size? }
type RiseColumns = rise(Size) | sights(back: Size, fore: Size)

fn Columns.of(header: Line) -> Columns {
  (some(from), some(to)) = (header.column("from"), header.column("to"))
    else fail header.fault("A book needs the columns from and to.")
  rise: RiseColumns = match (header.column("rise"), header.column("back"), header.column("fore")) {
    (some(column), none, none) => :rise(column)
    (none, some(back), some(fore)) => :sights(back, fore)
    else => fail header.fault("A book needs either the column rise alone, or both back and fore.")
  }

  Columns { count: header.fields.size, from, to, rise, meters: header.column("meters") }
}

fn Line.column(self, name: Str) -> Size? {
  if @fields.count(field => field.equals_no_case_ascii(name)) > 1 {
    fail @fault("The column {name} comes twice.")
  }

  @fields.find_where(field => field.equals_no_case_ascii(name))
}

fn Line.rise(self, columns: RiseColumns) -> Elevation {
  match columns {
    :rise(column) => @height(column, "Rise")
    :sights(back, fore) => Elevation(@height(back, "Back")) - @height(fore, "Fore")
  }
}

fn Line.height(self, column: Size, name: Str) -> Height {
  if Elevation.read(@fields[column]) is some(number) and Height.of(number) is some(height) {
    return height
  }

  fail @fault("{name} needs at most 4 decimals, from -100000 to 100000 m.")
}

// Meters, to a millimeter.
type Length = Decimal(3)

fn Line.length(self, column: Size?) -> Length? {
  field = @fields[try column]
  if field.is_empty() { return none }
  if Length.read(field) is some(length) and length >= 0 { return length }
  fail @fault("A length needs at most 3 decimals, and can't be negative.")
}

// A measurement, as far as it has been read. `line` is the latest of its lines.
data Section { from: Square, rise: Elevation, length: Length?, line: Int }

type Parser {
  places: Map<Text, Square>,  // the markers, by name
  columns: Columns? = none,
  unfinished: Section? = none,  // what leads to the turning point that the last line ended at
  measurements: List<Measurement> = [],
}

fn Parser.add(edit self, line: Line) {
  columns = @columns else {
    @columns = Columns.of(line)
    return
  }

  if line.fields.size != columns.count {
    fail line.fault("There should be {columns.count} fields, not {line.fields.size}.")
  }

  section = @section_through(line, columns)
  to = line.fields[columns.to]
  if to.is_empty() {
    @unfinished = section
  } else {
    @measurements.push(section.ended_at(@marker(line, to)))
    @unfinished = none
  }
}

fn Parser.section_through(self, line: Line, columns: Columns) -> Section {
  from = line.fields[columns.from]
  (rise, length) = (line.rise(columns.rise), line.length(columns.meters))
  before = @unfinished else {
    if from.is_empty() {
      fail line.fault("From is blank, but no turning point comes before it.")
    }

    return Section { from: @marker(line, from), rise, length, line: line.number }
  }

  if not from.is_empty() {
    fail line.fault("From has to be blank after a turning point.")
  }

  total: Length? = match (before.length, length) {
    (none, none) => none
    (some(so_far), some(more)) => some(so_far.checked_add(more) else fail line.fault(bad_length))
    else => fail line.fault("Either all of a measurement's lines have a length, or none has.")
  }

  Section { from: before.from, rise: before.rise + rise, length: total, line: line.number }
}

const bad_length = "A measurement's length has to be from 1 to 40000000 m."

fn Parser.marker(self, line: Line, name: Str) -> Square {
  @places.get(name) else fail line.fault("No marker is named \"{name}\".")
}

fn Section.ended_at(self, to: Square) -> Measurement {
  if to == @from {
    fail fault_at(@line, "A measurement has to end at another marker.")
  }

  rise = Height.of(@rise)
    else fail fault_at(@line, "A measurement's rise has to be from -100000 to 100000 m.")
  meters = @length.map(
    length => Distance.of(length.to_int(:half_up)) else fail fault_at(@line, bad_length)
  )
  Measurement { from: @from, to, rise, meters, line: @line }
}

fn Parser.finish(self) {
  if @columns is none { fail BadBook { message: "That book is empty." } }
  if @unfinished is some(section) {
    fail fault_at(section.line, "The book ends at a turning point, and not at a marker.")
  }
}
