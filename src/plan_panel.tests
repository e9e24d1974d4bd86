import ./driver { Driver }
import ./grid { Square }
import ./keyboard { clear_line, esc, page_up }
import ./sample
import ./survey { Survey }
import ./surveys { street }

// A→B is located, the two of B→C are caught, and C→D is unchecked.
fn every_grade() -> Driver {
  Driver(street(4, [0, 1], [(0, 1, 0), (1, 2, 0.25), (2, 1, -0.254), (2, 3, none)]))
}

test "an empty list says what to do next" {
  roads = "Start with the roads. Press d, and move with the arrow keys."
  markers = "Press m to place markers on the roads, and f to fix those whose heights are known."
  (keys, advice) = each(
    ("1", roads),
    ("5", roads),
    (
      "2",
      "There's nothing to suggest until roads lead from a fixed marker to others, or a run is drawn.",
    ),
    ("dll", markers),
    ("dmll", markers),
    ("dmllm", "Press r on a marker, move to another, and press Enter to draw a run."),
  )

  var planner = Driver()
  expect planner.panel_after(keys) == advice
}

test "each run is listed with its own grade and rise" {
  var planner = every_grade()
  expect planner.panel_after("").contains(
    "#1 A→B located 0.0000 #2 B→C caught +0.2500 #3 C→B caught -0.2540 #4 C→D unchecked -"
  )
}

test "a run's details give its correction, and what its grade means" {
  var planner = every_grade()
  expect planner.panel_after("").ends_with(
    "Adjusted by 0.0 mm. A mistake over 6.6 mm would be caught, and a clear one would be traced to this run."
  )
  expect planner.panel_after("\t").ends_with(
    "Adjusted by +2.0 mm. A mistake over 9.3 mm would be caught, but not told from one in #3 C→B."
  )
  expect planner.panel_after("\t\t").contains("#4 C→D, 1.0 km Any mistake here would slip through.")
}

test "a finer accuracy lowers a run's limit, and each blamed run says that it is" {
  var planner = every_grade()
  expect planner.panel_after("c{clear_line}0.5\r")
    .contains("Adjusted by 0.0 mm. A mistake over 1.6 mm")
  for _ in 0..2 {
    expect planner.panel_after("\t").contains("Blamed for a mistake.")
  }

  expect not planner.panel_after("\t").contains("Blamed")
}

test "a trial names the whole group, and goes by the survey's accuracy" {
  var planner = Driver(surveys.path_with_mistake(8))
  expect planner.panel_after("t\r").ends_with("#6 F→G or 2 others.")
  expect planner.panel_after("c{clear_line}20\rt-80\r").ends_with(
    "If #1 A→B were -80 mm off It would slip through. Heights would be wrong by up to 70 mm."
  )
}

test "a suggestion's row and details say what it would do" {
  var planner = Driver(street(5, [0], [(0, 1, none), (1, 2, none), (3, 4, none)]))
  expect planner.panel_after("2").contains("C→D 1.0 km ties 2 A→B 1.0 km checks 1")
  expect planner.panel_after("")
    .ends_with("Enter adds C→D, 1.0 km It ties 2 markers to a known height.")
  expect planner.panel_after("\t").ends_with("Enter adds A→B, 1.0 km It checks 1 unchecked run.")

  planner = Driver(surveys.path_with_mistake(3))
  expect planner.panel_after("2").contains("A→B 1.0 km locates 1")
  expect planner.panel_after("")
    .ends_with("It narrows the blame among 3 runs. It locates mistakes in 1 of them.")
}

test "Enter adds the selected suggestion, and no other" {
  var planner = Driver(sample.town())
  row = each(0..4)
  _ = planner.press("2" + "\t".repeat(row))
  promised = planner.state.suggestions[row].route
  _ = planner.press("\r")
  expect planner.state.survey.runs == sample.town().runs + [survey.Run { route: promised }]
}

// A street of 100 m squares. A is fixed at 100, and its run to B, 200 m away, is given 5000 m.
fn with_long_run() -> Survey {
  var made = street(2, [], [(0, 1, 1)])
  made.square_meters = 100
  made.fix_height(made.markers.key_at(0), 100)
  made.set_meters(0, 5000)
  made
}

test "a suggested repeat has its run's given length, and so the same weight" {
  var planner = Driver(with_long_run())
  expect planner.panel_after("2").contains("A→B 5.0 km checks 1")
  expect planner.panel_after("\r1\t\r1.012\r5").contains("B 101.0060 3.2")
  _ = planner.press("uu")
  expect planner.state.survey.value == with_long_run()
}

test "a suggestion is ranked by its given length, and gets none if its run has none" {
  // From A, it's two squares west to B and four east to C.
  var planner = Driver()
  _ = planner.press("dmhhmLlm{esc}hhhhf100\rrhh\r{esc}g5000\rllrllll\r{esc}")
  panel = planner.panel_after("2")
  expect panel.contains("A→C 400 m checks 1 A→B 5.0 km checks 1")
  expect planner.press("\r").contains("Added #3 A→C")
  expect planner.state.survey.runs.map(run => run.meters) == [5000, none, none]
}

// Two villages of seven markers on side roads, 3 km apart. Only A1 is fixed. In each, a run joins
// each marker to the next, or else to all of the others.
fn two_villages(joins_all: Bool) -> Survey {
  var made = Survey()
  for x in 0..=52 { made.add_road(Square { x, y: 0 }) }
  for (village, west) in [("A", 0), ("B", 40)] {
    squares = List.filled_by(7, i => Square { x: west + 2 * i, y: 1 })
    for i, square in squares {
      made.add_road(square)
      made.add_marker(square, "{village}{i + 1}")
      for earlier in squares[..i].last_items(if joins_all { 6 } else { 1 }) {
        made.add_run(grid.route(made.roads, earlier, square) else [])
      }
    }
  }

  made.fix_height(made.markers.key_at(0), 100)
  made
}

test "a distant village is offered a tie, so long as a road leads there" {
  joins_all = each(false, true)
  var current = two_villages(joins_all), planner = Driver(current)
  expect planner.panel_after("2").starts_with("Add Length Gain A7→B1 3.0 km ties 7")
  if joins_all { expect planner.state.row_count() == 1 }

  current.remove_road(Square { x: 25, y: 0 })
  planner = Driver(current)
  _ = planner.press("2")
  expect planner.state.suggestions.all(suggestion => suggestion.gain.tied == 0)
}

test "the list grades the whole plan, in color, before anything is measured" {
  var planner = Driver(street(3, [0, 1], [(1, 2, none), (0, 1, none)]))
  expect planner.panel_after("").contains("#1 B→C unchecked - #2 A→B located -")
  expect planner.color_of("unchecked") == :red and planner.color_of("located") == :green
}

test "a command acts on the selected run, and no other" {
  var planner = every_grade()
  expect planner.panel_after("\t\t\tt\r")
    .contains("If #4 C→D were 50 mm off It would slip through.")

  // The selection stays, since the next run already has a rise.
  _ = planner.press("{page_up}\tv{clear_line}3\rg750\r")
  runs = planner.state.survey.runs
  expect runs.map(run => run.rise) == [0, 3, -0.254, none]
  expect runs.map(run => run.meters) == [none, 750, none, none]

  _ = planner.press("x")
  expect planner.state.survey.runs == runs[..1] + runs[2..]
}
