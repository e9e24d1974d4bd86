import sim
import system { FakeDisk }
import ./surveys

const saved_json = `{"square_meters":50,"accuracy":1.50,"roads":[[0,0],[1,0],[2,0]],`
  + `"markers":[{"name":"A","at":[0,0],"height":10.2500},{"name":"B","at":[2,0]}],`
  + `"runs":[{"route":[[0,0],[1,0],[2,0]],"rise":-0.0001,"meters":97}]}`

test "a file is written as it was read" { expect encode(decode(saved_json)) == saved_json }

test "whatever is entered is read back from the file" (
  seed: u64,
  heights: [Height?; 7],
  measurements: [(Height?, Distance?); 9],
  square_meters: Distance,
  accuracy: Accuracy,
) {
  var entered = surveys.town(seed)
  (entered.square_meters, entered.accuracy) = (square_meters, accuracy)
  for i, square in entered.markers.keys() { entered.fix_height(square, heights[i]) }
  for run in 0..entered.runs.size {
    entered.set_rise(run, measurements[run].0)
    entered.set_meters(run, measurements[run].1)
  }

  read_back = decode(encode(entered))
  expect read_back == entered and read_back.markers.keys() == entered.markers.keys()
}

fn reason_after(from: Str, to: Str) -> Text {
  _ = decode(saved_json.replace(from, to)) catch invalid { return invalid.reason }
  "accepted"
}

test "a file that breaks a rule is refused, with the place" {
  expect reason_after(`"B"`, `"A"`) == "marker 2: Another marker has that name."
  expect reason_after(`"roads":[[0,0],[1,0],`, `"roads":[[0,0],`)
    == "run 1: That has to be on a road."
  expect reason_after(`"route":[[0,0],[1,0],[2,0]]`, `"route":[]`).starts_with("run 1: ")
  expect reason_after(":97", ":0").contains("runs[0].meters")
  expect reason_after("10.2500", "1e9").contains("markers[0].height")
  expect reason_after("rise", "rize").contains("isn't known")
}

test "a failing disk leaves the old survey or a new one, and doesn't block the next save"
    with Fs, Disk, FileInfo, FileControl = FakeDisk.new() {
  Fs.files["town.json"] = copy saved_json.bytes
  (opened, _) = open("town.json")
  var file = opened, current = decode(saved_json)
  simulate(() => {
    for meters in [60, 70] {
      current.square_meters = meters
      file.save(current) catch _ {}
    }
  })

  expect [50, 60, 70].has(decode(Fs.files["town.json"]).square_meters)
  current.square_meters = 80
  file.save(current)
  Disk.restart(Sim.below(9))
  expect decode(Fs.files["town.json"]) == current
}

fn rescaled(meters: Distance) -> Survey {
  var changed = decode(saved_json) catch invalid { panic("{invalid.reason}") }
  changed.square_meters = meters
  changed
}

test "a file that someone else has changed is kept, even if it's back as it was"
    with Fs, Disk, FileInfo, FileControl = FakeDisk.new() {
  Fs.files["town.json"] = copy saved_json.bytes
  (opened, _) = open("town.json")
  var file = opened
  file.save(rescaled(60))

  theirs = each(saved_json, encode(rescaled(99)), "")
  Fs.files["town.json"] = copy theirs.bytes
  for _ in 0..2 {
    expect file.save(rescaled(70)) fails io.Error { reason: :changed, .. }
  }

  expect Fs.files["town.json"] == theirs.bytes
}

test "a file that appears after the start is kept, and once it's gone the save goes through"
    with Fs, Disk, FileInfo, FileControl = FakeDisk.new() {
  (opened, found) = open("town.json")
  var file = opened
  Fs.files["town.json"] = copy saved_json.bytes
  expect found is none
  expect file.save(rescaled(60)) fails io.Error { reason: :changed, .. }
  expect Fs.files["town.json"] == saved_json.bytes

  io.remove("town.json")
  file.save(rescaled(60))
  expect decode(Fs.files["town.json"]) == rescaled(60)
}
