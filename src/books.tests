// Field books, read by pressing b.
import system { FakeDisk }
import ./driver { Driver }
import ./grid { Square }
import ./keyboard { esc, page_down }
import ./network { Height }
import ./sample
import ./survey { Survey }
import ./surveys { street }

with Fs, Disk, FileInfo, FileControl = FakeDisk.new()

// Saves the book, reads it, and returns the text on the screen afterward.
fn Driver.read(edit self, book: Str) -> Text {
  Fs.files["book.csv"] = copy book.bytes
  @press("bbook.csv\r")
}

fn Driver.rises(self) -> List<Height?> { @state.survey.runs.map(run => run.rise) }

// A is fixed at 100, and the runs between it and B are unmeasured, and 500 m long on the map.
fn two_markers(runs: [(Size, Size, Height?)] = [(0, 1, none)]) -> Survey {
  var made = street(2, [], runs)
  made.square_meters = 250
  made.fix_height(made.markers.key_at(0), 100)
  made
}

test "a book fills in a run that's drawn the other way, and undo takes that back" {
  var planner = Driver(sample.town())
  _ = planner.press(each("1", "2", "3", "4", "5"))
  screen = planner.read("from,to,rise\nK,J,-1.25")
  expect screen.contains("Book read: 1 filled in, 0 added, 0 already there.")
  expect planner.state.page is :runs and planner.state.prompt is none
  expect screen.contains("#14 J→K, 400 m")
    and planner.state.survey.runs[13].route.has(planner.state.cursor)
  expect planner.row_after("", "#14") == ["#14", "J→K", "unchecked", "+1.2500"]
  expect planner.row_after("5{page_down}", "124.3")[..2] == ["K", "124.3101"]

  _ = planner.press("u")
  expect planner.state.survey.value == sample.town()
  _ = planner.press("U")
  expect planner.rises()[13] == 1.25
}

const there_and_back = """
  From,To,Back,Fore,Meters,Note
  A,,1.5230,0.8120,80.4,"curb, north side"
  ,,1.1045,1.6045,75.3,
  ,B,2.0000,0.9765,94.8,
  B,A,0.3000,1.5365,249.4,
  """

test "a book with turning points gives runs their rises and lengths" {
  var planner = Driver(two_markers())
  screen = planner.read(there_and_back)
  expect screen.contains("Book read: 1 filled in, 1 added, 0 already there.")
  expect screen.contains("#1 A→B, 251 m") and planner.press("\t").contains("#2 B→A, 249 m")
  expect planner.row_after("", "#1") == ["#1", "A→B", "caught", "+1.2345"]
  expect planner.row_after("", "#2") == ["#2", "B→A", "caught", "-1.2365"]
  expect planner.row_after("3", "A→") == ["A→B→A", "-2.0", "4.7"]
  expect planner.row_after("5", "101.2")[..2] == ["B", "101.2355"]
}

test "a growing book can be read again" {
  var planner = Driver(two_markers())
  _ = planner.read(there_and_back)
  expect planner.read(there_and_back).contains("Book read: 0 filled in, 0 added, 2 already there.")
  _ = planner.press("u")
  expect planner.state.survey.value == two_markers()

  _ = planner.press("U")
  screen = planner.read(there_and_back + "\nA,B,1.7345,0.5000,,")
  expect screen.contains("Book read: 0 filled in, 1 added, 2 already there.")
  expect screen.contains("#3 A→B, 251 m") and planner.rises() == [1.2345, -1.2365, 1.2345]
  expect planner.row_after("5", "101.2")[..2] == ["B", "101.2352"]
}

test "a reading that changes nothing leaves the page, redo and the saved file alone" {
  var planner = Driver(sample.town())
  _ = planner.press("xu5\t")
  before = planner.state
  screen = planner.read(each("from,to,rise", "from,to,rise,meters\nB,A,2.3172,77"))
  expect screen.contains("Book read: 0 filled in, 0 added, ") and planner.state.prompt is none
  expect planner.state.page is :heights and planner.state.selected == before.selected
  expect planner.state.revision == before.revision and planner.state.survey == before.survey
  expect planner.press("u").contains("nothing to undo")
  _ = planner.press("U")
  expect planner.state.survey.runs.size == 14
}

test "a repeat is added beside the run that it disagrees with, and a new run takes the road" {
  var planner = Driver(sample.town())
  screen = planner.read("from,to,rise\nE,B,5.2651\nB,A,2.3172\nK,J,-1.25\nK,I,-26.0996")
  expect screen.contains("Book read: 1 filled in, 2 added, 1 already there.")
  expect screen.contains("#16 E→B, 500 m") and planner.press("\t").contains("#17 K→I, 1.0 km")

  runs = copy planner.state.survey.runs
  expect runs[15].route == runs[3].route.reversed() and runs[3].rise == -5.2151
  for run in ["#13", "#14", "#17"] { expect planner.row_after("", run)[2] == "caught" }
  expect planner.panel_after("4").contains("The rise of #4 B→E is about 49.5 mm too high")
  expect planner.state.results.verdict.findings.map(finding => finding.runs) == [[3]]
  expect planner.row_after("5{page_down}", "124.3")[..2] == ["K", "124.3135"]

  _ = planner.press("u")
  expect planner.state.survey.value == sample.town()
}

test "a run that's drawn in the book's direction is filled in first, and keeps its length" {
  var drawn = two_markers([(0, 1, none), (1, 0, none), (0, 1, none)])
  drawn.set_meters(1, 700)
  var planner = Driver(drawn)
  expect planner.read("from,to,rise\nB,A,-1.001\nB,A,-1.002").contains("#2 B→A, 700 m")
  expect planner.rises() == [1.002, -1.001, none]
}

test "a bad line changes nothing, and the prompt stays open" {
  var town = sample.town()
  town.add_road(Square { x: 30, y: 30 })
  town.add_marker(Square { x: 30, y: 30 }, "M")
  line = each(
    "A,Z,1,",
    "a,B,1,",
    "A,A,0,",
    "A,B,1.00005,",
    "A,B,,",
    "A,B,1,0.4",
    "A,B,1,5,7",
    "A,,1,",
    ",B,1,",
    "A,M,1,",
  )

  var planner = Driver(town)
  screen = planner.read("from,to,rise,meters\nJ,K,1.25,\n\n{line}\n")
  notice = planner.notice_after("")
  expect notice.starts_with("Line 4: ") and not notice.contains("…")
  expect screen.contains("Field book to read: book.csv")
  expect planner.state.survey.value == town and planner.state.revision == 0

  // Once the book is mended, Enter reads it.
  Fs.files["book.csv"] = copy "from,to,rise\nJ,K,1.25".bytes
  expect planner.press("\r").contains("1 filled in")
}

test "bad columns are refused at line 1, and a book of just good ones is read" {
  var planner = Driver(sample.town())
  header = each("from,to,back", "from,to,rise,back,fore", "from,to,rise,Rise")
  _ = planner.read(header)
  expect planner.notice_after("").starts_with("Line 1: ")
  _ = planner.press(esc)
  expect planner.read("from,to,rise").contains("Book read: 0 filled in, 0 added, 0 already there.")
}

test "what can't be read is refused, with the reason" {
  for name in ["empty.csv", "books/one.csv", "private.csv"] { Fs.files[name] = [] }
  Fs.denied = ["private.csv"]
  (path, reason) = each(
    ("empty.csv", "That book is empty."),
    ("missing.csv", "no such file or folder."),
    ("long/".repeat(20) + "missing.csv", "no such file or folder."),
    ("books", "it's a folder."),
    ("private.csv", "access is denied."),
    ("/dev/null", "a device that can't be used here"),
    (" ", "Type the path"),
  )

  var planner = Driver(sample.town())
  expect planner.press("b{path}\r").contains(reason) and planner.state.prompt is not none
}

test "a book may have a byte order mark, CRLF, and a name with a comma" {
  var drawn = two_markers()
  drawn.rename_marker(drawn.markers.key_at(1), "BM 7, church")
  var planner = Driver(drawn)
  screen = planner.read("\u{feff}rise,to,from\r\n +0.5 ,\"BM 7, church\",A\r\n,,\r\n")
  expect screen.contains("#1 A→BM 7, church, 500 m") and planner.rises() == [0.5]
  expect planner.row_after("5", "100.5")[..4] == ["BM", "7,", "church", "100.5000"]
}

test "a path may lead anywhere, and Esc cancels" {
  Fs.files["/tmp/field books/day 1.csv"] = copy "from,to,rise\nJ,K,1".bytes
  var planner = Driver(sample.town())
  keys = "b" + each(" /tmp/field books/day 1.csv ", "../tmp/field books/day 1.csv")
  expect not planner.press(keys + esc).contains("Field book") and planner.state.revision == 0
  expect planner.press(keys + "\r").contains("1 filled in")
}

test "a book that's read while laying road is a change of its own" {
  var planner = Driver(sample.town())
  _ = planner.press("dk")
  with_road = planner.state.survey
  _ = planner.read("from,to,rise\nJ,K,1")
  _ = planner.press("ku")
  expect planner.state.survey == with_road
}
