// Where Enter leads from the pages of loops and blame.
import ./driver { Driver }
import ./sample

test "Enter asks for the blamed rise after a change or an undo on page 4" {
  var planner = Driver(sample.town())
  _ = planner.press("f\x15112.58\r4")
  expect planner.state.row_count() == 2
  _ = planner.press(each("f\x15112.48\r", "u"))
  expect planner.state.row_count() == 1
  expect planner.press("\r\r").contains("Rise of #4 B→E in m")
}

test "Enter opens the blamed run after the cursor has left it" {
  var planner = Driver(sample.town())
  expect planner.press("4H\rx").contains("Removed #4 B→E. Press u to undo.")
}

test "Enter opens a run of the selected loop, though the cursor is on another" {
  var planner = Driver(sample.town())
  expect planner.panel_after("\x1b[6~\t\t").contains("#13 C→J, ")
  expect planner.panel_after("3").contains("A→D→E→B→A Runs")
  _ = planner.press("\r")
  expect planner.state.page is :runs and [1, 3, 4, 6].has(planner.state.selected + 1)
}
