// Where Enter leads from the pages of loops and blame.
import random
import ./driver { Driver }
import ./keyboard { clear_line, esc, page_down, shift_tab }
import ./network { Height }
import ./sample
import ./survey { Survey }
import ./surveys
import ./wording

test "Enter asks for the blamed rise after a change or an undo on page 4" {
  var planner = Driver(sample.town())
  _ = planner.press("f{clear_line}112.58\r4")
  expect planner.state.row_count() == 2
  _ = planner.press(each("f{clear_line}112.48\r", "u"))
  expect planner.state.row_count() == 1
  expect planner.press("\r\r").contains("Rise of #4 B→E in m")
}

test "Enter opens the blamed run after the cursor has left it" {
  var planner = Driver(sample.town())
  expect planner.press("4H\rx").contains("Removed #4 B→E. Press u to undo.")
}

test "Enter opens a run of the selected loop, though the cursor is on another" {
  var planner = Driver(sample.town())
  expect planner.panel_after("{page_down}\t\t").contains("#13 C→J, ")
  expect planner.panel_after("3").contains("A→D→E→B→A Runs")
  _ = planner.press("\r")
  expect planner.state.page is :runs and [1, 3, 4, 6].has(planner.state.selected + 1)
}

test "Enter opens the loop's run that's under the cursor, or else its first" {
  (tabs, selected, opened) = each((5, "#6 D→E, ", "#6 D→E, "), (12, "#13 C→J, ", "#3 A→D, "))
  var planner = Driver(sample.town())
  expect planner.panel_after("\t".repeat(tabs)).contains(selected)
  expect planner.panel_after("3").ends_with("A→D→E→B→A Runs #3 #6 #4 #1")
  expect planner.panel_after("\r").contains(opened) and planner.state.page is :runs
}

test "once the cursor has left a mistake, 1 goes by the cursor and Enter by the mistake" {
  (key, opened) = each(("1", "#3 A→D, "), ("\r", "#4 B→E, "))
  var planner = Driver(sample.town())
  expect planner.panel_after("4H" + key).contains(opened) and planner.state.page is :runs
}

test "with no loop or mistake to open, Enter opens page 1" {
  var planner = Driver()
  _ = planner.press(each("3", "4") + "\r")
  expect planner.state.page is :runs
}

// A level town whose runs share roads. Some of its rises and known heights are wrong.
fn town_with_mistakes(seed: u64) -> Survey {
  var made = surveys.town(seed), rng = random.new(~seed)
  for square in made.markers.keys() {
    if rng.below(3) == 0 {
      made.fix_height(square, 1 + Height.units(500 * rng.below(2)))
    }
  }

  surveys.scatter_rises(edit made, edit rng, surveys.mostly_level)
  made
}

// Presses Enter on page 3 or 4, and checks where it leads against the details that were shown.
fn Driver.expect_enter_leads_to_named(edit self) {
  details = @details_after("")
  was_loop = @state.page is :loops
  _ = @press("\r")
  (current, row) = (@state.survey.value, @state.selected)
  if details.contains("#") {
    expect @state.page is :runs and current.runs[row].route.has(@state.cursor)
    numbers = details.words().filter(word => word.starts_with("#"))
    expect if was_loop { numbers.has("#{row + 1}") } else { numbers[0] == "#{row + 1}" }
  } else {
    expect @state.page is :heights and @state.cursor == current.markers.key_at(row)
    expect details.contains("'s known height")
      and details.cut_text("'s known height").0.words().last() == wording.marker_name(current, row)
  }
}

const moves: List<Text> = ["h", "j", "k", "l", "H", "J", "K", "L", "\t", shift_tab]
const changes: List<Text> = ["u", "U", "X", "f{clear_line}\r{esc}", "f{clear_line}2\r{esc}"]
const steps = moves + changes

test "wherever the cursor is, and whatever has changed, Enter leads to what the row names" (
  seed: u64,
  choices: List<u8>,
  is_loops: Bool,
) {
  var planner = Driver(town_with_mistakes(seed))
  _ = planner.press(if is_loops { "3" } else { "4" })
  for choice in choices.first_items(12) {
    if planner.state.row_count() == 0 { return }
    var trying = Driver { state: planner.state, session: Driver().session }
    trying.expect_enter_leads_to_named()

    // Without a marker, `f` opens no prompt.
    keys = steps[choice % steps.size]
    if keys.starts_with("f") and not planner.state.survey.markers.has(planner.state.cursor) {
      continue
    }

    _ = planner.press(keys)
  }
}

test "Enter leads to a run that's named, however many known heights come before it" {
  // Each known height has one run to A. Half of them are 50 mm above the others.
  count = 2 * each(1..=6)
  heights: List<Height?> =
    List.filled_by(count + 1, i => if i == 0 { none } else if i % 2 == 0 { 0.05 } else { 0 })
  var planner =
    Driver(surveys.leveled(heights, List.filled_by(count, i => (0, i + 1, 0))), (80, 40))
  _ = planner.press("4")
  planner.expect_enter_leads_to_named()
}
