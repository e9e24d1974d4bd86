import file_details
import system { FakeDisk }
import ./heights_header { header }
import ./sample
import ./survey_file

with Fs, Disk, FileInfo, FileControl = FakeDisk.new()

const yesterday = header + "A,1.0000,,fixed\nB,,,no height\nC,,,no height\n"
const today = header + "A,1.0000,,fixed\nB,2.5000,2.0,unchecked\n"

// Writes today's heights in a new session, and returns why they weren't written.
fn refusal(typed: Str) -> Text? {
  var writer = HeightsWriter("town.json")
  writer.write(typed, today) catch e { return e.message }
  none
}

test "new heights replace those of another session, or an empty file" {
  resaved = "\u{feff}" + yesterday.replace("\n", "\r\n").replace("1.0000", "1")
  Fs.files["heights.csv"] = copy each(yesterday, resaved, header, "").bytes
  expect refusal("heights.csv") is none and Fs.files["heights.csv"] == today.bytes
}

test "a file that has anything else is kept" {
  theirs = each(
    copy survey_file.encode(sample.town()).bytes,
    copy "from,to,rise\nK,J,-1.25\n".bytes,
    concat([yesterday, "Checked on Monday\n"]),
    concat([yesterday, "D,1.0000,,ask Bo\n"]),
    concat([yesterday, "D,lost,,no height\n"]),
    concat([yesterday, "D,1.0000,high,adjusted\n"]),
    concat([yesterday, "D,1.0000,,fixed,on the church\n"]),
    concat([yesterday, "\"D"]),
    concat([yesterday, [0xff], ",,,no height\n"]),
    copy yesterday.replace("marker", "point").bytes,
  )

  Fs.files["other"] = theirs
  expect refusal("other") == "That file has something besides heights, so it isn't replaced."
  expect Fs.files["other"] == theirs
}

test "heights that someone has changed during the session are kept, until they're removed" {
  var writer = HeightsWriter("town.json")
  writer.write("heights.csv", yesterday)
  theirs = yesterday.replace("1.0000", "1.0001")
  Fs.files["heights.csv"] = copy theirs.bytes
  for typed in ["heights.csv", "/here/heights.csv"] {
    expect writer.write(typed, today) fails NotWritten {
      message: "That file has changed since you wrote it, so it isn't replaced.",
    }
  }

  expect Fs.files["heights.csv"] == theirs.bytes
  io.remove("heights.csv")
  writer.write("heights.csv", today)
  expect Fs.files["heights.csv"] == today.bytes
}

test "a file that can't be read is kept" {
  Fs.files["heights.csv"] = copy yesterday.bytes
  file_details.chmod("heights.csv", 0o200)
  expect refusal("heights.csv") == "Can't write there: access is denied."
  expect Fs.files["heights.csv"] == yesterday.bytes
}

test "the survey's path is refused however it's spelled, even before its first save" {
  io.make_folders("out")
  file_details.make_symlink("town.json", "link.csv")
  file_details.make_symlink("..", "out/up")
  if each(false, true) { Fs.files["town.json"] = [] }
  before = copy Fs.files
  typed = each(" town.json", "/here/town.json", "out/../town.json", "out/up/town.json", "link.csv")
  expect refusal(typed) == "That's where the survey is kept. Type another path."
  expect Fs.files == before
}

test "so is the file that a new survey's path is a link to" {
  file_details.make_symlink("elsewhere.json", "town.json")
  expect refusal("elsewhere.json") is not none and not io.exists("elsewhere.json")
}

test "a path may lead anywhere, even through a link" {
  io.make_folders("/tmp/for Bo")
  file_details.make_symlink("/tmp/for Bo/h.csv", "link.csv")
  expect refusal(each(" /tmp/for Bo/h.csv ", "../tmp/for Bo/h.csv", "link.csv")) is none
  expect Fs.files["/tmp/for Bo/h.csv"] == today.bytes
}

test "a path that can't be written is refused with the reason, and nothing is made" {
  Fs.files["books/one.csv"] = []
  (typed, reason) = each(
    (" ", "Type the path of a CSV file."),
    ("books", "it's a folder."),
    ("books/", "it's a folder."),
    ("missing/heights.csv", "no such file or folder."),
    ("missing/", "the path or the operation is invalid."),
    ("~/heights.csv", "no such file or folder."),
    ("books/one.csv/heights.csv", "folder."),
    ("/dev/null", "a device that can't be used here."),
  )

  expect (refusal(typed) else "").ends_with(reason)
  expect io.list_names(".") == ["books"] and Fs.files.keys() == ["books/one.csv"]
}

test "a full disk leaves the old heights, and nothing else" {
  Fs.files["heights.csv"] = copy yesterday.bytes
  Fs.free_bytes = each(0, 40)
  expect refusal("heights.csv") is not none and Fs.files["heights.csv"] == yesterday.bytes
  expect Fs.files.size == 1
}

test "a power cut leaves the old heights or the new ones" {
  io.save("heights.csv", yesterday)
  Disk.power_loss_after = each(0..16)
  is_written = refusal("heights.csv") is none
  Disk.restart(each(0..10))
  found = io.read_text("heights.csv")
  expect found == today or (found == yesterday and not is_written)
}

test "a failing disk leaves the old heights or the new ones, and doesn't block the next try" {
  Fs.files["heights.csv"] = copy yesterday.bytes
  var writer = HeightsWriter("town.json")
  simulate(() => {
    for contents in [header, today] {
      writer.write("heights.csv", contents) catch _ {}
    }
  })

  expect [yesterday, header, today].has(io.read_text("heights.csv"))
  writer.write("heights.csv", yesterday)
  expect io.read_text("heights.csv") == yesterday
}
