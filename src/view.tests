import ./driver { Driver }
import ./grid { Square }

test "a road follows the cursor until the tool is put down" {
  var planner = Driver()
  screen = planner.press("dlljj\x1bll")
  expect screen.contains("╶───┐") and screen.contains("╵   +")
  expect planner.state.survey.roads.size == 5
}

test "the eraser removes road" {
  var planner = Driver()
  _ = planner.press("dLeh")
  expect planner.state.survey.roads.size == 4
}

test "the arrows move the cursor, further with Shift, and the map scrolls after it" {
  var planner = Driver()
  expect planner.press("\x1b[C\x1b[1;2B" + "J".repeat(20)).contains("+")
  expect planner.state.cursor == Square { x: 1, y: 105 }
}

test "a marker is placed, renamed, fixed, freed and removed" {
  var planner = Driver()
  expect planner.press("m").contains("has to be on a road")
  expect planner.press("dLdhhm").contains("●─")
  expect planner.press("m\x15quay\r").contains("quay") and not planner.session.has_quit()
  expect planner.press("f12.5\r").contains("▲")
  expect planner.press("f").contains("(blank if unknown): 12.5000")
  expect not planner.press("\x15\r").contains("▲")
  expect not planner.press("X").contains("quay")
}

test "a bad answer keeps the prompt open, and Esc drops it" {
  var planner = Driver()
  screen = planner.press("ddmf12,5\r")
  expect screen.contains("at most 4 decimals") and screen.contains("12,5")
  expect not planner.press("\x1b").contains("12,5")
  expect planner.state.survey.markers.values()[0].height is none
}
