import ./surveys { street }

// Returns each measurement in words, and then the fault if there is one. The markers are A to C.
fn parsed(bytes: [u8]) -> List<Text> {
  current = street(3, [], [])
  book = parse(bytes, current)
  var found = book.measurements.map(each_one => {
    (from, to) = (current.markers[each_one.from].name, current.markers[each_one.to].name)
    "{from}→{to} {each_one.rise}" + (each_one.meters.map(meters => " {meters} m") else "")
  })

  if book.fault is some(fault) { found.push(fault.message) }
  found
}

fn is_refused_at(line: Int, bytes: [u8]) -> Bool {
  parse(bytes, street(3, [], [])).fault is some(fault)
    and fault.message.starts_with("Line {line}: ")
}

test "columns come in any order and either case, and others are ignored" {
  expect parsed("from,to,rise\nA,B,1.5\nC,B,-.0001") == ["A→B 1.5000", "C→B -0.0001"]
  expect parsed("note,FORE,To,,Note,Back,,fRoM\nx,2,B,,y,0.5,,A\n") == ["A→B -1.5000"]
  expect parsed("from,to,rise") == []
}

test "a book may be written as any spreadsheet would" {
  book = "\u{feff}\"from\", to ,rise,note\r\n \"A\" ,\" B \",\t+1 ,\"6\"\" nail,\r\nbent\"\r\n"
  expect parsed(book) == ["A→B 1.0000"]
  expect parsed("\n , \nfrom,to,rise\n\n,,\n,,,,,\n\"\",\" \"\n  \nA,B,1\n,,") == ["A→B 1.0000"]
  expect parsed("from,to,rise,note\nA,B,1," + "x".repeat(1_100_000)) == ["A→B 1.0000"]
}

test "the columns have to say just once where and how much" {
  header = each(
    "from,to",
    "from,rise",
    "to,rise",
    "from,to,back",
    "from,to,fore",
    "from,to,rise,back",
    "from,to,rise,fore",
    "from,to,rise,back,fore",
    "from,to,rise,Rise",
    "from,to,rise,FROM",
    "from,to,to,rise",
    "from,to,back,fore,back",
    "from,to,back,fore, fore",
    "from;to;rise",
    "from,to,rise,meters,Meters",
  )

  expect is_refused_at(1, header) and is_refused_at(3, "\n,,\n{header}\n")
}

test "a book with nothing in it is refused" {
  expect parsed(each("", "\u{feff}", "\r\n\r\n", " ,,\n")) == ["That book is empty."]
}

test "the lines from one marker to the next add up" {
  book = "from,to,back,fore,meters\nA,,1.523,0.812,80.4\n\n,,1.1045,1.6045,0\n,B,2,0.9765,94.8\n"
  expect parsed(book + "B,,1,2,\n,C,1,2,") == ["A→B 1.2345 175 m", "B→C -2.0000"]
}

test "only the total length is rounded, with halves up" {
  expect parsed("from,to,rise,meters\nA,,0,0.25\n,B,0,0.25\nA,B,0,2.5\nA,B,0,2.499")
    == ["A→B 0.0000 1 m", "A→B 0.0000 3 m", "A→B 0.0000 2 m"]
}

test "totals have the usual limits, and sums along the way have none" {
  header = "from,to,rise,meters\n"
  expect parsed(header + "A,,100000,2e7\n,,100000,2e7\n,B,-100000,0.499")
    == ["A→B 100000.0000 40000000 m"]
  lines = each(
    "A,,100000,\n,B,0.0001,",
    "A,,-100000,\n,B,-0.0001,",
    "A,,0,2e7\n,B,0,20000000.5",
    "A,,0,0.25\n,B,0,0.249",
    "A,,0,9e15\n,B,0,9e15",
  )

  expect is_refused_at(3, header + lines)
  expect is_refused_at(2, "from,to,back,fore\nA,B,100000,-0.0001")
}

test "a line is refused with what's wrong in it" {
  (line, problem) = each(
    ("A,Z,1,", "No marker is named \"Z\"."),
    ("a,B,1,", "No marker is named \"a\"."),
    ("A,A,0,", "has to end at another marker"),
    ("A,B,1.00005,", "Rise needs at most 4 decimals"),
    ("A,B,,", "Rise needs"),
    ("A,B,100000.0001,", "Rise needs"),
    ("A,B,1,0.4", "from 1 to 40000000 m"),
    ("A,B,1,9.0001", "at most 3 decimals"),
    ("A,,1,-1\n,B,1,9", "can't be negative"),
    ("A,B,1,5,7", "4 fields, not 5"),
    ("A,B,1", "4 fields, not 3"),
    ("A,,1,\n\n", "ends at a turning point"),
    (",B,1,", "no turning point comes before"),
    ("A,\"B,1,\nA,B,1,", "a quote isn't closed"),
    ("A,B\",1,", "contains a quote"),
  )

  [first, message] = parsed("from,to,rise,meters\nB,C,1,\n\n" + line) else panic("two things")
  expect first == "B→C 1.0000" and message.starts_with("Line 4: ") and message.contains(problem)
  expect message.size <= 80
}

test "a turning point has to be followed in kind" {
  lines = each(
    "A,,1,\nB,C,1,",
    "A,,1,\nA,B,1,",
    "A,,1,\n,A,1,",
    "A,,1,5\n,B,1,",
    "A,,1,\n,B,1,5",
    "A,,1,0\n,,1,\n,B,1,5",
    "A,,1,\n,,1,",
  )

  expect is_refused_at(3, "from,to,rise,meters\n" + lines)
}

test "a blank sight isn't taken for zero" {
  expect is_refused_at(2, "from,to,back,fore\n" + each("A,B,1,", "A,B,,1"))
}

test "every line of the file counts, and the first fault is the one that's named" {
  start = "\r\nfrom,to,rise,note\r\nA,B,1,\"two\r\nlines\"\r\n,,,\r\n"
  not_utf8 = concat(["A,B,1,caf", [u8(0xe9)], "\n"])
  expect is_refused_at(6, concat([start, not_utf8, "A,Z,1,"]))
  expect is_refused_at(6, concat([start, "A,Z,1,\n", not_utf8]))
  expect is_refused_at(6, start + "A,Z,1,\"two\nlines\"\nA,\"B")
  expect is_refused_at(6, start + "Z,,1,\n,B,x,")
}

// Each leg has a backsight and a foresight in tenths of a millimeter, and a length in millimeters.
data Leg { back: i16, fore: i16, mm: u16 }

test "any legs add up exactly, however the book is quoted" (
  first: Leg,
  others: List<Leg>,
  is_quoted: Bool,
) {
  legs = [first] + others
  var book = "meters,to,fore,back,from\n"
  for i, leg in legs {
    fields = [
      Length.units(leg.mm).text(),
      if i == legs.size - 1 { "A" } else { "" },
      Elevation.units(leg.fore).text(),
      Elevation.units(leg.back).text(),
      if i == 0 { "C" } else { "" },
    ]

    book.add(fields.map(field => if is_quoted { " \"{field}\" " } else { field }).join(",") + "\n")
  }

  rise = Elevation.units(legs.sum(leg => Int(leg.back) - leg.fore))
  meters = (legs.sum(leg => Int(leg.mm)) + 500) / 1000
  if meters == 0 {
    expect is_refused_at(legs.size + 1, book)
  } else {
    expect parsed(book) == ["C→A {rise} {meters} m"]
  }
}
