// The heights, written by pressing w.
import io
import system { FakeDisk }
import ./driver { Driver }
import ./heights_csv
import ./heights_header { header }
import ./keyboard { clear_line, esc, page_down }
import ./network { Height }
import ./sample
import ./surveys { leveled, street }

with Fs, Disk, FileInfo, FileControl = FakeDisk.new()

// Writes heights.csv, and returns the message.
fn Driver.write(edit self) -> Text { @notice_after("wheights.csv\r").trim() }

fn written() -> Text { io.read_text("heights.csv") }

test "the file follows a correction and its undo, and redo is kept" {
  var planner = Driver(sample.town())
  expect planner.write() == "Wrote 11 heights, but see the warning on page 5."
  expect planner.state.page is :runs and planner.press("u").contains("nothing to undo")
  first = written()
  expect first == heights_csv.encode(sample.town(), planner.state.results.value)

  _ = planner.press("4\r\r{clear_line}-5.2651\r{page_down}\r1.25\r")
  expect planner.write() == "Wrote 12 heights."
  lines = written().lines().map(line => copy line)
  expect lines.size == 13
  expect lines.has("E,104.8983,1.1,adjusted") and lines.has("K,124.3147,2.5,unchecked")

  _ = planner.press("uu")
  expect planner.write().starts_with("Wrote 11 heights, but") and written() == first
  _ = planner.press("U")
  expect planner.state.survey.runs[3].rise == -5.2651
}

test "writing leaves every page as it was, and is no reason to save" {
  var planner = Driver(sample.town())
  _ = planner.press(each("1", "2", "3", "4", "5") + "\t")
  before = planner.above_notice()
  expect planner.write().starts_with("Wrote 11 heights") and planner.above_notice() == before
  expect planner.state.prompt is none and planner.state.revision == 0
}

test "an unchecked height is no warning" {
  var planner = Driver(street(4, [0], [(0, 1, -0.5), (1, 2, 0.5), (2, 3, 1), (3, 2, -1.002)]))
  expect planner.write() == "Wrote 4 heights."
}

test "a loop that's over its limit is a warning, though nothing is blamed" {
  // Each section of a ring is leveled five times, and they all drift the same way.
  runs: List<(Size, Size, Height?)> = List.filled_by(100, run => (run % 20, (run + 1) % 20, 0.0018))
  var planner = Driver(leveled(List.filled_by(20, i => if i == 0 { 0 } else { none }), runs))
  expect planner.press("").contains("3 Loops!  4 Blame ")
  expect planner.write() == "Wrote 20 heights, but see the warning on page 5."
}

test "suspected known heights are a warning, and their names are UTF-8" {
  var current = leveled([100, 101.05], [(0, 1, 1)])
  current.rename_marker(current.markers.key_at(0), "BM 7, church")
  current.rename_marker(current.markers.key_at(1), `Åby "Oak"`)
  var planner = Driver(current)
  expect planner.write() == "Wrote 2 heights, but see the warning on page 5."
  expect Fs.files["heights.csv"] == concat([
    header,
    `"BM 7, church",100.0000,,fixed` + "\n",
    `"Åby ""Oak""",101.0500,,fixed` + "\n",
  ])
}

test "an empty map has no heights, and a fixed marker has one" {
  var planner = Driver()
  expect planner.write() == "Wrote 0 heights." and written() == header
  _ = planner.press("dmf5\r")
  expect planner.write() == "Wrote 1 height." and written() == header + "A,5.0000,,fixed\n"
}

test "after a bad path the prompt stays open, until Esc" {
  io.make_folders("books")
  (path, reason) = each(
    ("", "Type the path of a CSV file."),
    ("town.json", "That's where the survey is kept. Type another path."),
    ("books", "Can't write there: it's a folder."),
    ("missing/heights.csv", "Can't write there: no such file or folder."),
    ("/dev/null", "a device that can't be used here."),
  )

  var planner = Driver(sample.town())
  screen = planner.press("w{path}\r")
  expect screen.contains(reason) and screen.contains("Write the heights to:")
  expect not planner.press(esc).contains("Write the heights to:")
  expect io.list_names(".") == ["books"] and Fs.files.is_empty()
}

test "Esc cancels" {
  var planner = Driver(sample.town())
  _ = planner.press("wheights.csv{esc}")
  expect planner.state.prompt is none and Fs.files.is_empty()
}
