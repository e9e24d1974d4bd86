import system { FakeDisk }
import ./driver { Driver }
import ./grid { Square }
import ./keyboard { clear_line, esc, page_down, page_up, right_arrow, shift_down, shift_tab }
import ./sample
import ./suggest
import ./survey { Survey }
import ./survey_file

test "a road follows the cursor until the tool is put down" {
  var planner = Driver()
  screen = planner.press("dlljj{esc}ll")
  expect screen.contains("╶───┐") and screen.contains("╵   +")
  expect planner.state.survey.roads.size == 5
}

test "the eraser removes road" {
  var planner = Driver()
  _ = planner.press("dLeh")
  expect planner.state.survey.roads.size == 4
}

test "the arrows move the cursor, further with Shift, and the map scrolls after it" {
  var planner = Driver()
  expect planner.press("{right_arrow}{shift_down}" + "J".repeat(20)).contains("+")
  expect planner.state.cursor == Square { x: 1, y: 105 }
}

test "a marker is placed, renamed, fixed, freed and removed" {
  var planner = Driver()
  expect planner.press("m").contains("has to be on a road")
  expect planner.press("dLdhhm").contains("●─")
  expect planner.press("m{clear_line}quay\r").contains("quay") and not planner.session.has_quit()
  expect planner.press("f12.5\r").contains("▲")
  expect planner.press("f").contains("(blank if unknown): 12.5000")
  expect not planner.press("{clear_line}\r").contains("▲")
  expect not planner.press("X").contains("quay")
}

test "a bad answer keeps the prompt open, and Esc drops it" {
  var planner = Driver()
  screen = planner.press("ddmf12,5\r")
  expect screen.contains("at most 4 decimals") and screen.contains("12,5")
  expect not planner.press(esc).contains("12,5")
  expect planner.state.survey.markers.values()[0].height is none
}

test "each prompt says what's wrong with a bad answer" {
  (keys, problem) = each(
    ("g{clear_line}0", "Type whole meters, from 1 to 40000000."),
    ("c{clear_line}0", "Type millimeters with at most 2 decimals, from 0.01 to 1000."),
    ("t0.5", "Type whole millimeters, from -100000000 to 100000000."),
    ("m{clear_line}", "A name has to be printable, and not blank."),
  )

  var planner = Driver(sample.town())
  expect planner.press(keys + "\r").contains(problem) and planner.state.prompt is not none
}

test "a command for a marker says so if there's none at the cursor" {
  var planner = Driver(sample.town())
  expect planner.press("l" + each("f", "X")).contains("There's no marker there.")
}

// A square block, with markers A to D clockwise from its top left corner, where the cursor is.
const block = "dmLmJmHmK{esc}"

test "runs are colored by how well they're checked, as they're drawn" {
  var planner = Driver()
  var screen = planner.press(block + "rL\rJ\rH\r{esc}")
  expect screen.contains("●╍╍╍╍╍╍╍╍╍●") and screen.contains("3 unchecked")
  expect planner.color_of("╍") == :red

  screen = planner.press("rK\r{esc}")
  expect screen.contains("4 caught") and planner.color_of("━") == :yellow
  expect screen.contains("A mistake over 9.3 mm")

  screen = planner.press("rL\r{esc}")
  expect screen.contains("3 caught") and screen.contains("2 located")
  expect planner.color_of("═") == :green
}

test "a run takes the shortest road, unless it's pinned to another" {
  var planner = Driver()
  _ = planner.press(block + "rL\rJh\rHlK\r")
  expect planner.state.plan.checks.net.links.map(link => link.meters) == [500, 1500]
}

test "a run is refused without a marker or a road" {
  var planner = Driver()
  expect planner.press(block + "lr").contains("has to start at a marker")
  expect planner.press("hr\r").contains("has to end at another marker")
  expect planner.press("k\r").contains("No road leads there")
  expect planner.press("{esc}x").contains("Select a run first")
}

test "the cursor and the list select runs together" {
  var planner = Driver()
  _ = planner.press(block + "rL\rJ\r{esc}k")
  expect planner.state.selected == 1
  _ = planner.press(shift_tab)
  expect planner.state.selected == 0 and planner.state.cursor == Square { x: 3, y: 0 }
  screen = planner.press("x")
  expect screen.contains("#1 B→C") and screen.contains("Removed #1 A→B")
  expect not planner.press(esc).contains("A→B")
}

test "undo takes back a change or a whole stroke of road, and redo restores it" {
  var planner = Driver()
  expect planner.press("dLddJ{esc}mu").contains("┐") and planner.state.survey.markers.is_empty()
  _ = planner.press("u")
  expect planner.state.survey.roads.size == 6
  expect planner.press("uu").contains("nothing to undo") and planner.state.survey.roads.is_empty()
  expect planner.press("UUU").contains("●")
  expect planner.press("uLdU").contains("nothing to redo")
}

test "undo brings back a marker's runs, and stops the run that's being drawn" {
  var planner = Driver()
  screen = planner.press(block + "rL\rJ\r{esc}KX")
  expect screen.contains("0 unchecked") and screen.contains("Removed the marker and 2 runs")
  expect planner.press("u").contains("2 unchecked")
  expect planner.press("rJu").contains("1 unchecked") and planner.state.tool is :pointer
}

// The block with a run along each side, and the first of them selected.
const ring = block + "rL\rJ\rH\rK\r{esc}{page_up}"

test "rises are typed one run after another, and a blank clears one" {
  var planner = Driver()
  expect planner.press(ring + "\r1.5\r\r-0.25\r").contains("+1.5000")
  expect planner.state.survey.runs.map(run => run.rise) == [1.5, -0.25, none, none]
  _ = planner.press("{page_up}v{clear_line}\r")
  expect planner.state.survey.runs.map(run => run.rise) == [none, -0.25, none, none]
}

test "the map's scale sets a run's length, unless it has its own" {
  var planner = Driver()
  expect planner.press(ring + "s{clear_line}400\r").contains("#1 A→B, 2.0 km")
  expect planner.press("g750\r").contains("#1 A→B, 750 m")
  expect planner.press("g{clear_line}\r").contains("#1 A→B, 2.0 km")
}

// The ring, with A fixed at 100 m, and a mismatch of 8 mm.
const measured_ring = ring + "hhhf100\r" + "\r1\r" + "\r2\r" + "\r-1\r" + "\r-1.992\r"

test "a loop shows its mismatch and its limit, and the heights are adjusted" {
  var planner = Driver()
  expect planner.press(measured_ring).contains("Adjusted by -2.0 mm")
  expect planner.row_after("3", "A→") == ["A→B→C→D→A", "+8.0", "9.3"]
  expect planner.press("4").contains("No run stands out")
  expect planner.row_after("5", "100.0") == ["A", "100.0000", "fixed"]
  expect planner.row_after("", "102.9") == ["C", "102.9960", "1.4"]
}

test "a finer accuracy blames the whole ring, and a repeated run narrows that down" {
  var planner = Driver()
  var screen = planner.press(measured_ring + "c{clear_line}0.5\r4")
  expect screen.contains("× 4 blamed")
    and screen.contains("Blame!")
    and screen.contains("8.0 mm is in one")
  expect planner.color_of("××") == :magenta

  screen = planner.press("5{page_up}rL\r{esc}\r0.992\r4")
  expect screen.contains("× 1 blamed") and screen.contains("The rise of #1 A→B is about 8.0 mm")
}

test "a run that only an unmeasured one would check is still unchecked in the results" {
  var planner = Driver()
  expect planner.press(measured_ring + "\r{clear_line}\r").contains("4 caught")
  expect planner.press("3").contains("No loop is measured yet")
  screen = planner.press("5\t")
  expect screen.contains("3 unchecked") and screen.contains("1 unmeasured")
  expect screen.contains("It rests on #1 A→B")
}

test "a command for a run changes nothing from another page" {
  var planner = Driver()
  expect planner.press(measured_ring + "3x").contains("Select a run first")
  expect planner.state.survey.runs.size == 4 and planner.state.page is :runs
}

test "a suggestion is drawn on the map, and Enter adds it" {
  var planner = Driver()
  expect planner.row_after(block + "rL\rJ\rH\r{esc}2", "checks")
    == ["A→D", "500", "m", "checks", "3"]
  expect planner.color_of("┃") == :cyan
  screen = planner.press("\r")
  expect screen.contains("Added #4 A→D")
    and screen.contains("4 caught")
    and screen.contains("locates 1")
  expect planner.press("u").contains("checks 3")
  expect planner.press("\r".repeat(12)).contains("No short run")
}

test "a run that goes the long way round is repeated by the short way" {
  var planner = Driver()
  expect planner.row_after("dmLmJHK{esc}rJ\rLK\r{esc}2", "checks")
    == ["A→B", "500", "m", "checks", "1"]
  expect planner.state.plan.checks.net.links[0].meters == 1500
}

test "a trial shows whether a mistake would slip through, be caught or be located" {
  var planner = Driver()
  _ = planner.press(measured_ring)
  before = planner.state.survey.value
  var screen = planner.press("{page_up}t8\r")
  expect screen.contains("would slip through") and screen.contains("up to 6 mm")
  screen = planner.press("t\r")
  expect screen.contains("#1 A→B, #2 B→C, #3 C→D or #4 D→A.") and screen.contains("××")
  expect not planner.press("h").contains("××") and planner.state.survey.value == before

  expect planner.press("hhrL\r{esc}t\r").contains("It would be caught, and traced")
  expect planner.press("xxt9000\r").contains("would slip through")
}

test "the help has the keys for books and heights, and still fits" {
  var planner = Driver()
  screen = planner.press("?")
  expect screen.contains("b               Read a field book")
  expect screen.contains("w               Write the heights")
  expect screen.contains("can be traced.")
}

test "help takes one key to close, and that key does nothing else" {
  var planner = Driver()
  expect planner.press("?").contains("Undo. Redo.")
  expect not planner.press("d").contains("Undo") and planner.state.survey.roads.is_empty()
}

test "the sample has runs of every grade, and its mistake is located" {
  var planner = Driver(sample.town())
  expect planner.press("").contains("3 unchecked  ━ 4 caught  ═ 8 located")
  expect planner.row_after("4", "#4")[..2] == ["#4", "B→E"]
  expect planner.state.results.verdict.findings.map(finding => finding.runs) == [[3]]
}

const single_keys: List<Text> = [
  "h", "j", "k", "l", "H", "J", "K", "L", "d", "e", "m", "X", "f", "r", "x", "g", "v", "t", "u",
  "U", "1", "2", "3", "4", "5", "?", "b", "\t", "\r",
]

const named_keys: List<Text> = [shift_tab, page_down, esc, clear_line]

// These are here so that random steps get past the prompts.
const whole_commands: List<Text> = [
  "5\tr",
  "5\tX",
  "2\r",
  "v{clear_line}100000\r",
  "v{clear_line}\r",
  "g{clear_line}1\r",
  "g{clear_line}40000000\r",
  "f{clear_line}\r",
  "f{clear_line}-100000\r",
  "c{clear_line}0.01\r",
  "s{clear_line}40000000\r",
  "t\r",
  "m{clear_line}山 road\r",
  "bbook.csv\r",
]

const commands = single_keys + named_keys + whole_commands

test "no keys crash it at any size, and what's shown is what a reload would show" (
  choices: List<u8>,
  columns: u8,
  rows: u8,
  is_empty: Bool,
) with Fs, Disk, FileInfo, FileControl = FakeDisk.new() {
  Fs.files["book.csv"] = copy "from,to,rise,meters\nB,A,2.3172,\nA,B,1,90".bytes
  var planner = Driver(if is_empty { Survey() } else { sample.town() }, (columns % 100, rows % 30))
  for choice in choices.first_items(40) { _ = planner.press(commands[choice % commands.size]) }

  state = planner.state
  reloaded = App(survey_file.decode(survey_file.encode(state.survey.value)), "town.json")
  expect reloaded.survey == state.survey
  expect reloaded.plan == state.plan and reloaded.results == state.results
  if state.page is :suggest {
    expect state.suggestions.value == suggest.best(reloaded.survey.value, reloaded.plan.checks)
  }
}

test "a long name leaves room to type" {
  var planner = Driver()
  expect planner.press("ddmm" + "x".repeat(100) + "\rf123.45").contains("123.45")
}
