import ./driver { Driver }
import ./grid { Square }

test "a road follows the cursor until the tool is put down" {
  var planner = Driver()
  screen = planner.press("dlljj\x1bll")
  expect screen.contains("╶───┐") and screen.contains("╵   +")
  expect planner.state.roads.size == 5
}

test "the eraser removes road" {
  var planner = Driver()
  _ = planner.press("dLeh")
  expect planner.state.roads.size == 4
}

test "the arrows move the cursor, further with Shift, and the map scrolls after it" {
  var planner = Driver()
  expect planner.press("\x1b[C\x1b[1;2B" + "J".repeat(20)).contains("+")
  expect planner.state.cursor == Square { x: 1, y: 105 }
}
