// What the pages say when a known height may be wrong.
import random
import ./adjustment { Adjustment }
import ./checks { Checks }
import ./driver { Driver }
import ./grid { Square }
import ./keyboard { clear_line }
import ./network { Height }
import ./networks
import ./sample
import ./survey { Survey }
import ./surveys { leveled, three_known }
import ./trial { Trial }

test "a known height that clearly explains the mismatches is named alone" {
  cases: List<(Height, Text)> = [(104.03, "high"), (103.97, "low")]
  (c, direction) = each(cases)
  var planner = Driver(three_known(c))
  expect planner.press("4").contains("× 0 blamed") and planner.state.row_count() == 1
  expect planner.panel_after("").contains("Size, mm C's known height 30.0")
  expect planner.panel_after("")
    .ends_with("C's known height is about 30.0 mm too {direction}. Check it, or free it.")
}

test "a wrong run is still found beside a wrong known height" {
  c: Height = each(104.03, 104)
  var planner = Driver(three_known(c, first_rise: 1.1))
  expect planner.press("4").contains("× 1 blamed")
  expect planner.panel_after("").contains("The rise of #1 A→D is about 100.0 mm too high.")
  expect planner.state.row_count() == if c == 104 { 1 } else { 2 }
  expect planner.panel_after("\t").contains("C's known height is about 30.0 mm too high.")
    == (c != 104)
}

test "known heights and runs that can't be told apart are one mistake, with the heights first" {
  heights: List<Height?> = [100, none, 102.03, 500]
  runs: List<(Size, Size, Height?)> = [(0, 1, 1), (1, 2, 1), (3, 1, none)]

  // D is fixed too, but no measured run joins it to the others.
  extra = each(0, 1)
  var planner = Driver(leveled(heights[..3 + extra], runs[..2 + extra]))
  expect planner.press("4").contains("× 2 blamed") and planner.state.row_count() == 1
  expect planner.panel_after("").ends_with(
    "A mistake of about 30.0 mm is in one of 4 suspects that can't be told apart: A's known height, C's known height, #1 A→B or #2 B→C."
  )
  expect planner.panel_after("5").contains("B 101.0150")
}

test "a mistyped known height in the sample is blamed on no run" {
  var town = sample.town()
  var before = Driver(town)
  expect before.panel_after("4").contains("The rise of #4 B→E is about 48.9 mm too high.")
  expect before.state.row_count() == 1

  town.set_rise(3, -5.2651)
  town.fix_height(town.markers.key_at(0), 112.58)
  var planner = Driver(town)
  expect planner.press("4").contains("× 0 blamed") and planner.state.row_count() == 1
  expect planner.panel_after("").ends_with(
    "99.9 mm is in one of 2 suspects that can't be told apart: A's known height or I's known height."
  )
}

test "a long line that misses its known height is blamed on the heights, though no run stands out" {
  var heights = List<Height?>()
  heights.grow_to(21, none)
  (heights[0], heights[20]) = (100, 120.09)
  var planner = Driver(leveled(heights, List.filled_by(40, run => (run / 2, run / 2 + 1, 1))))
  screen = planner.press("4")
  expect screen.contains("× 0 blamed") and screen.contains("3 Loops!  4 Blame!")
  expect planner.state.row_count() == 1
  expect planner.panel_after("").ends_with(
    "90.0 mm is in one of 2 suspects that can't be told apart: A's known height or U's known height."
  )
}

const c_square = Square { x: 4, y: 0 }

test "a suspected marker has the color of blame on pages 3 to 5, with or without the cursor" {
  page = each(1..=5)
  var planner = Driver(three_known(104.03))
  _ = planner.press("4" + each("", "j") + "{page}")
  blamed = planner.map_styles()
    .filter_map((square, style) => if style.color == :magenta { some(square) } else { none })
  expect blamed == if page >= 3 { [c_square] } else { List<Square>() }
}

test "the cursor and the row of a suspected marker go together" {
  var planner = Driver(three_known(104.03, first_rise: 1.1))
  _ = planner.press("4\t")
  expect planner.state.cursor == c_square

  // #1 passes through C, but C's row stays selected there, even on the way back.
  _ = planner.press("jk")
  expect planner.state.selected == 1

  // Here the wrong run is far from C.
  planner =
    Driver(leveled([100, 100, 100.03], [(0, 1, 0), (0, 1, 0), (0, 1, 1), (2, 0, 0), (2, 1, 0)]))
  expect planner.panel_after("4").contains("The rise of #3 A→B")
  expect planner.panel_after("lll").contains("C's known height is about 30.0 mm too high.")
}

test "Enter on a row with no run opens the heights at its marker, which can then be freed" {
  var planner = Driver(three_known(104.03))
  panel = planner.panel_after("4" + each("", "jh", "hh") + "\r")
  expect planner.state.page is :heights and planner.state.selected == 2
  expect panel.contains("C 104.0300 fixed D 101.0100")

  expect planner.panel_after("\r{clear_line}\r").contains("C 104.0000 1.7 D 101.0000")
  expect planner.panel_after("4").starts_with("No run stands out")
  expect planner.panel_after("u").contains("C's known height is about 30.0 mm too high.")
}

test "a row with known heights and runs leads to its first run, and not to one at the marker" {
  // #1 is a spur from A. #2 and #3 make the path from C to A.
  var planner = Driver(leveled([100, none, 102.03, none], [(0, 3, 0), (1, 2, 1), (0, 1, 1)]))
  _ = planner.press("4")
  expect planner.state.cursor == Square { x: 0, y: 0 }

  key = each("\r", "1", "v", "r")
  _ = planner.press(key)
  expect planner.state.page is :runs and planner.state.selected == 1
  expect planner.state.cursor == Square { x: if key == "\r" { 3 } else { 0 }, y: 0 }
}

test "the heights warn that a suspected one still counts, whichever marker is selected" {
  (c, first_rise): (Height, Height) = (each(104, 104.03), each(1, 1.1))

  // E hangs on an unchecked run, so its details are the longest.
  var current = three_known(c, first_rise)
  for x in 7..=8 { current.add_road(Square { x, y: 0 }) }
  current.add_marker(Square { x: 8, y: 0 }, "E")
  current.add_run(List.filled_by(3, i => Square { x: 6 + i, y: 0 }))
  current.set_rise(6, 0)

  marker = each(0..5)
  var planner = Driver(current)
  panel = planner.panel_after("5" + "\t".repeat(marker))
  expect panel.contains("Blamed runs count in the adjustment") == (first_rise != 1)
  expect panel.contains(
    "A suspected known height stays fixed, and counts in the adjustment, until it's changed or freed."
  ) == (c != 104)
  expect panel.ends_with("It rests on #7 D→E, which is unchecked.") == (marker == 4)
}

// A hilly town with more known heights than usual. It's measured exactly, or not at all in places.
fn exact_town(seed: u64) -> Survey {
  var made = surveys.town(seed), rng = random.new(~seed)
  truth = made.markers.map((_, _) => Height.units(rng.below(1_000_000)))
  for marker, square in made.markers.keys() {
    made.fix_height(square, if rng.below(2) == 0 { truth[marker] } else { none })
  }

  for run, link in made.planned_network().links {
    if rng.below(8) > 0 { made.set_rise(run, truth[link.to] - truth[link.from]) }
  }

  made
}

fn with_mistake(take current: Survey, suspect: Size, mistake: Height) -> Survey {
  if current.runs.get(suspect) is some(run) {
    if run.rise is some(rise) { current.set_rise(suspect, rise + mistake) }
  } else {
    square = current.markers.key_at(suspect - current.runs.size)
    if current.markers[square].height is some(known) { current.fix_height(square, known + mistake) }
  }

  current
}

test "any one wrong entry is named with all that can't be told from it, and nothing else is" (
  seed: u64,
  is_high: Bool,
) {
  exact = exact_town(seed)
  for wrong in 0..exact.runs.size + exact.markers.size {
    current = with_mistake(exact, wrong, if is_high { 10 } else { -10 })
    net = current.measured_network()
    expected = networks.alike(net, wrong)
    var planner = Driver(current)
    panel = planner.panel_after("4")
    expect planner.state.row_count() == min(expected.size, 1)
    expect panel.contains("about 10000.0 mm") == (expected.size > 0)
    expect panel.contains(if is_high { "too high" } else { "too low" }) == (expected.size == 1)
    for run in 0..current.runs.size {
      expect planner.state.results.verdict.blames(run) == expected.has(run)
    }

    styles = planner.map_styles()
    for i, square in current.markers.keys() {
      is_expected = expected.has(current.runs.size + i)
      expect panel.contains("{current.markers[square].name}'s known height") == is_expected
      if is_expected { expect styles[square].color == :magenta }
    }

    // Whatever is suspected still counts in the adjustment, just as it was entered.
    expect planner.state.survey.value == current
    expect planner.state.results.fit.adjusted.heights == Adjustment.of(Checks.of(net)).heights
  }
}

test "a tried mistake takes the known heights as right" (seed: u64) {
  current = exact_town(seed)
  net = current.planned_network()
  for run in 0..current.runs.size {
    expect Trial.of(current, run, 10).blamed.map(blamed => Int(blamed))
      == networks.alike(net, run).filter(suspect => suspect < current.runs.size)
  }
}
