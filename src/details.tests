// How much room the details below the list get.
import random
import ./driver { Driver }
import ./keyboard { clear_line, page_up }
import ./network { Height }
import ./sample
import ./survey { Survey }
import ./surveys { street }

const sizes: List<(Int, Int)> = [(80, 24), (200, 60)]

fn with_names(take current: Survey, names: [Text]) -> Survey {
  for i, square in current.markers.keys() { current.rename_marker(square, names[i]) }
  current
}

// Counts from 1.
fn Driver.row_of_line_after(edit self, keys: Str) -> Int {
  driver.title_rows + @parts_after(keys).list.size + 1
}

test "the details start on the same row of every page, or one higher with two warnings" {
  var planner = Driver(sample.town())
  for page in 1..=5 { expect planner.row_of_line_after("{page}") == 13 }
  expect planner.row_of_line_after("{page_up}\r{clear_line}112.58\r") == 12
  expect planner.details_after("").count("in the adjustment") == 2
}

test "all six suspects are named, though the names are long" {
  names: List<Text> = [
    "BM 7, church steps",
    "Mill bridge",
    "School gate",
    "Post office",
    "BM 12, railway station",
  ]
  heights: List<Height?> = [100, none, none, none, 104.05]
  var current = surveys.leveled(heights, List.filled_by(4, run => (run, run + 1, 1)))
  for run in 0..4 { current.set_meters(run, 200) }

  var planner = Driver(with_names(current, names), each(sizes))
  details = planner.details_after("4")
  expect not details.contains("…")
  for marker in [0, 4] { expect details.contains("{names[marker]}'s known height") }
  for run in 0..4 {
    expect details.contains("#{run + 1} {names[run]}→{names[run + 1]}")
  }
}

test "a long loop's verdict is whole, and so are its markers and runs if there's room" {
  names = List.filled_by(40, i => "BM{101 + i}")
  ring = with_names(street(40, [0], List.filled_by(40, run => (run, (run + 1) % 40, 0))), names)
  size = each(sizes)
  var planner = Driver(ring, size)
  details = planner.details_after("3")
  expect details.contains("It's off by 0.0 mm, which chance explains.")
  if size == (80, 24) { return }

  expect not details.contains("…")
  for run in 1..=40 { expect details.words().has("#{run}") }
  for name in names { expect planner.details_after("", joiner: "").contains(name) }
}

// A measured town with some mistakes, whose markers' names are of any length up to about 150.
fn wordy_town(seed: u64) -> Survey {
  var made = surveys.town(seed), rng = random.new(~seed)
  surveys.scatter_rises(edit made, edit rng, surveys.mostly_level)
  longest = 1 + rng.below(30)
  with_names(
    made,
    List.filled_by(
      made.markers.size,
      i => "M{i}" + (rng.choice([" mill", "山の上"]) else "").repeat(rng.below(longest)),
    ),
  )
}

test "details are whole unless the list is down to three rows, and are only cut at their end" (
  seed: u64,
  tabs: u8,
  extra_rows: u8,
) {
  set_time_limit(120s)
  (current, rows) = (wordy_town(seed), 14 + extra_rows % 20)
  var planner = Driver(current, (80, rows)), roomy = Driver(current, (80, 120))
  for page in ["1", "1t\r", "2", "3", "4", "5"] {
    keys = page[..1] + "\t".repeat(tabs % 12) + page[1..]
    whole = roomy.details_after(keys, joiner: "\n").trim_end().lines()
    expect whole.all(row => not row.contains("…"))

    shown = planner.details_after(keys, joiner: "\n").trim_end().lines()
    if planner.state.row_count() == 0 { continue }
    list = planner.parts_after("").list
    expect list.size >= 4 and planner.has_selection_in_view()
    if shown == whole { continue }

    last = shown.size - 1
    expect list.size == 4 and list.size + 1 + shown.size == rows - 4 and whole.size > shown.size
    expect shown[..last] == whole[..last] and shown[last].ends_with("…")
    expect whole[last].starts_with(shown[last].trim_suffix("…").trim_end())
  }
}

// Below the title, only the selected row of the list is underlined or reversed at the panel's edge.
fn Driver.has_selection_in_view(edit self) -> Bool {
  below_heading = driver.title_rows + 1
  @frame()
    .runs()[below_heading..]
    .any(line => line.last_items(2).any(run => run.style.reverse or run.style.underline))
}
