import random
import ./driver { Driver }
import ./keyboard { clear_line, page_down, page_up, shift_tab }
import ./network { Height }
import ./survey { Survey }
import ./surveys { street }

// Repeats of one run of 1 km, from a known height to B.
fn repeats(rises: [Height]) -> Driver { Driver(street(2, [0], rises.map(rise => (0, 1, rise)))) }

// The limit of 1 km is 3.29 × 2 mm = 6.58 mm.
test "a mismatch is flagged once it's over its limit, whichever its sign" {
  cases: List<(Height, Text, Text)> = [
    (0.0066, "! +6.6 6.6", "+6.6 mm, more than chance explains"),
    (-0.0066, "! -6.6 6.6", "-6.6 mm, more than chance explains"),
    (0.0065, "+6.5 6.6", "+6.5 mm, which chance explains"),
    (-0.0065, "-6.5 6.6", "-6.5 mm, which chance explains"),
  ]

  (rise, row, details) = each(cases)
  var planner = Driver(street(2, [0, 1], [(0, 1, rise)]))
  panel = planner.panel_after("3")
  expect panel.contains("A→B {row}")
  expect panel.contains("Path between known heights, 1.0 km It's off by {details}.")
}

test "a loop's limit goes by the survey's accuracy, and its runs are listed" {
  var planner = repeats([1, 1.01])
  expect planner.panel_after("3").contains("A→B→A ! +10.0 9.3")
  panel = planner.panel_after("c{clear_line}4\r")
  expect panel.contains("A→B→A +10.0 18.6") and panel.contains("Loop, 2.0 km")
  expect panel.contains("Runs #2 #1")
}

test "a blamed rise is called too high or too low" {
  cases: List<(Height, Text)> = [(1.05, "high"), (0.95, "low")]
  (rise, direction) = each(cases)
  var planner = repeats([1, rise, 1])
  panel = planner.panel_after("4")
  expect panel.contains("#2 A→B 50.0")
  expect panel.contains("The rise of #2 A→B is about 50.0 mm too {direction}.")
}

test "too high or too low goes by the way that the run was drawn" {
  var planner = Driver(street(2, [0], [(0, 1, 1), (1, 0, -1.05), (0, 1, 1)]))
  expect planner.panel_after("4").contains("The rise of #2 B→A is about 50.0 mm too low.")
}

test "a long group says how many runs it has, and how many aren't named" {
  ring =
    street(9, [0], List.filled_by(9, run => (run, (run + 1) % 9, if run == 0 { 1 } else { 0 })))
  var planner = Driver(ring)
  panel = planner.panel_after("4")
  expect panel.contains("1000.0 mm is in one of 9 runs that can't be told apart: #1 A→B,")
  expect panel.contains("#6 F→G or 3 others.")

  planner = Driver(surveys.path_with_mistake(9))
  expect planner.panel_after("4").ends_with(
    "one of 11 suspects that can't be told apart: A's known height, J's known height, #1 A→B, #2 B→C, #3 C→D, #4 D→E or 5 others."
  )
}

test "ten mistakes are listed, and the page says if there are more" {
  count = each(1, 10, 11)

  // Each section is leveled three times, and one of those is wrong.
  runs: List<(Size, Size, Height?)> =
    List.filled_by(3 * count, run => (run / 3, run / 3 + 1, if run % 3 == 0 { 1 } else { 0 }))
  var planner = Driver(street(count + 1, [0], runs))
  panel = planner.panel_after("4")
  expect planner.parts_after("").list.count(row => row.contains(" 1000.0")) == min(count, 10)
  expect panel.contains("There are more than these 10 mistakes.") == (count == 11)
  expect panel.contains("each is less sure") == (count > 1)
}

test "with nothing blamed, it still warns of a loop that's over its limit" {
  // The first two runs differ by more than 9.3 mm, but neither is far enough from the others.
  is_over = each(true, false)
  off: Height = if is_over { 0.0047 } else { 0.0046 }
  var planner = repeats([off, -off, 0, 0, 0])
  panel = planner.panel_after("4")
  expect panel.starts_with("No run stands out as a mistake.")
  expect panel.contains("But a loop is over its limit") == is_over
}

test "with nothing blamed, it says where a mistake could still hide" {
  var planner = Driver(street(4, [0], [(0, 1, 0), (1, 2, 0), (2, 3, none), (0, 1, none)]))
  expect planner.panel_after("4") == "No loop is measured yet, so no mistake could show."
  expect planner.panel_after("1{page_down}\r0\r4")
    == "No run stands out as a mistake. One could still hide in 1 unchecked run."
}

test "a height's standard error goes by the survey's accuracy" {
  var planner = Driver(street(6, [0], [(0, 1, 1), (1, 4, 2)]))
  expect planner.panel_after("5").contains("A 0.0000 fixed B 1.0000 2.0 C - D - E 3.0000 4.0 F -")
  expect planner.panel_after("c{clear_line}0.7\r").contains("B 1.0000 0.7 C - D - E 3.0000 1.4 F -")
}

test "a height says whether it's fixed, missing or rests on an unchecked run" {
  var planner = Driver(street(5, [0], [(0, 1, 1), (1, 2, 1), (1, 2, 1), (0, 3, 1), (0, 3, 1)]))
  expect planner.panel_after("5")
    .ends_with("A This height is fixed, and adjustment never changes it.")
  expect planner.panel_after("\t\t").ends_with("It rests on #1 A→B, which is unchecked.")
  expect planner.panel_after("\t").ends_with("D Adjusted, with one standard error.")
  expect planner.panel_after("\t").ends_with("E No measured runs lead here from a known height.")
}

test "the heights warn that blamed runs still count, whichever marker is selected" {
  third: Height = each(1, 1.06)
  var planner = Driver(street(3, [0], [(0, 1, 1), (0, 1, 1), (0, 1, third)]))
  panel = planner.panel_after("5" + "\t".repeat(each(0..3)))
  expect panel.contains(if third == 1 { "B 1.0000" } else { "B 1.0200" })
  expect panel.contains("Blamed runs count in the adjustment until they're corrected or cleared.")
    == (third != 1)
}

test "a fixed height is shown as it was entered, however wrong the runs are" (
  seed: u64,
  fixed: Height,
  rise: Height,
) {
  var current = surveys.town(seed)
  current.fix_height(current.markers.key_at(0), fixed)
  for run in 0..current.runs.size { current.set_rise(run, rise) }

  var planner = Driver(current)
  panel = planner.panel_after("5")
  for _, marker in current.markers {
    if marker.height is some(height) {
      expect panel.contains("{marker.name} {height.text()} fixed")
    }
  }
}

test "each finding has its own row, details and runs, and Enter goes to its first run" {
  // A to B is leveled twice, and C to D three times.
  var planner = Driver(street(4, [0], [(0, 1, 1), (0, 1, 0), (2, 3, -0.05), (2, 3, 0), (2, 3, 0)]))
  panel = planner.panel_after("4")
  expect panel.contains("#1 A→B or #2 A→B 1000.0 #3 C→D 50.0") and panel.contains("one of 2 runs")
  expect planner.state.highlighted_runs() == [0, 1]

  expect planner.panel_after("\t").contains("The rise of #3 C→D is about 50.0 mm too low.")
  expect planner.press("\r\r").contains("Rise of #3 C→D in m")
}

test "each loop has its own row, details and runs" {
  // The path from A to C is 1 m off, and the run from D to E is 50 mm off.
  var planner = Driver(street(5, [0, 2, 3, 4], [(0, 1, 1), (1, 2, 0), (3, 4, -0.05)]))
  panel = planner.panel_after("3")
  expect panel.contains("D→E ! -50.0 6.6 A→B→C ! +1000.0 9.3")
  expect panel.ends_with("A→B→C Runs #1 #2") and planner.state.highlighted_runs() == [0, 1]
  expect planner.panel_after(shift_tab).ends_with("D→E Runs #3")
  expect planner.state.highlighted_runs() == [2]
}

test "the title warns of blame only while there is some" {
  var planner = repeats([1, 1, 1.05])
  expect planner.press("").contains("4 Blame!")
  expect planner.press("4\r\r{clear_line}1\r").contains("4 Blame ")
}

test "Enter fixes the height of the selected marker, wherever the cursor is" {
  var planner = repeats([1])
  _ = planner.press("5\tjj\r7\r")
  expect planner.state.survey.markers.values().map(marker => marker.height) == [0, 7]
}

// A ring from A to T and back, with each section leveled twice. Each rise is off by `drift`.
fn drifting_ring(drift: Height) -> Driver {
  var heights: List<Height?> = [100]
  heights.grow_to(20, none)
  Driver(surveys.leveled(heights, List.filled_by(40, run => {
    level: Height = if run < 20 { 1 } else { -1 }
    (run / 2, (run / 2 + 1) % 20, level + drift)
  })))
}

const loop_warning =
  "A loop is over its limit, so the heights may be worse than their standard errors say."

test "a loop that's over its limit marks the title and the heights, though nothing is blamed" {
  is_over = each(true, false)
  var planner = drifting_ring(if is_over { 0.0045 } else { 0 })
  expect planner.panel_after("3{page_down}{page_down}").contains("! +90.0 29.4") == is_over
  screen = planner.press("")
  expect screen.contains("3 Loops!") == is_over and screen.contains("4 Blame ")
  expect screen.contains("× 0 blamed")

  expect planner.panel_after("5{page_up}{page_up}").contains("{loop_warning} A This height")
    == is_over
  panel = planner.panel_after(page_down)
  expect panel.contains("K 110.0000") and panel.contains("{loop_warning} K Adjusted") == is_over
}

// A ring whose errors are about as large as chance allows, and lean one way. So a loop may be over
// its limit or not, and runs or known heights may be blamed or not.
fn doubtful_ring(seed: u64) -> Survey {
  var rng = random.new(seed), runs = List<(Size, Size, Height?)>()
  (markers, drift) = (3 + rng.below(6), rng.below(101) - 50)
  for from in 0..markers {
    for _ in 0..1 + rng.below(3) {
      runs.push((from, (from + 1) % markers, Height.units(drift + rng.below(41) - 20)))
    }
  }

  heights: List<Height?> =
    List.filled_by(markers, marker => if marker == 0 or rng.below(8) == 0 { 100 } else { none })
  surveys.leveled(heights, runs)
}

test "whenever page 3 flags a loop, so does every title, and no height is without a warning" (
  seed: u64,
  rows: u8,
) {
  current = doubtful_ring(seed)
  var planner = Driver(current, (80, 40))
  loop_list = planner.panel_after("3")
  is_over = loop_list.contains("! +") or loop_list.contains("! -")
  for page in 1..=5 {
    expect planner.press("{page}").contains("3 Loops!") == is_over
  }

  is_blamed = planner.press(page_up).contains("4 Blame!")
  for _ in 0..current.markers.size {
    panel = planner.panel_after("")
    expect panel.contains(loop_warning) == (is_over and not is_blamed)
    expect panel.contains(" in the adjustment") == is_blamed
    _ = planner.press("\t")
  }

  // On a short screen, the heights give way before the warning does.
  var short = Driver(current, (80, rows % 24))
  shown = short.panel_after("5")
  if is_over and shown.contains("100.0000") {
    expect shown.contains(loop_warning) or shown.contains(" in the adjustment")
  }
}
