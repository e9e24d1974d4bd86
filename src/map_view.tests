import random
import extra/tui { Color }
import ./driver { Driver }
import ./grid { Square }
import ./keyboard { esc, page_up }
import ./network { Network }
import ./networks
import ./survey { Survey }
import ./surveys

test "a located run doesn't hide an unchecked one on the same road, even if it's selected" {
  var planner = Driver(surveys.street(3, [0, 2], [(0, 1, none), (0, 2, none)]))
  shared_road = Square { x: 1, y: 0 }
  expect planner.map_styles()[shared_road].color == :red

  _ = planner.press("\tj")
  styles = planner.map_styles()
  expect styles[shared_road] == Style { color: :red, reverse: true }
  expect styles[Square { x: 3, y: 0 }] == Style { color: :green, reverse: true }
}

test "an unchecked run shows, even if its markers and the cursor cover it" {
  var planner = Driver()
  _ = planner.press(each("dmjm{esc}rk\r{esc}", "dmjjm{esc}rkk\r{esc}\t"))
  expect planner.map_styles().any((_, style) => style.color == :red)
}

test "a suggestion to repeat an unchecked run highlights it, and doesn't hide it" {
  var planner = Driver(surveys.street(3, [0], [(0, 1, none), (1, 2, none)]))
  expect planner.panel_after("2j").contains("Enter adds A→B")
  styles = planner.map_styles()
  expect styles[Square { x: 1, y: 0 }] == Style { color: :red, reverse: true }
  expect styles[Square { x: 3, y: 0 }] == Style { color: :red }
}

test "every run of a long group is drawn and counted as blamed" {
  var planner = Driver(surveys.path_with_mistake(8), (100, 24))
  expect planner.press(each("3", "4", "5") + "j").contains("× 8 blamed")
  styles = planner.map_styles()
  for run in 0..8 {
    expect styles[Square { x: 2 * run + 1, y: 0 }].color == :magenta
  }
}

test "a trial draws every run of a long group as blamed" {
  var planner = Driver(surveys.path_with_mistake(8), (100, 24))
  expect planner.press("jt\r").contains("▲×××●×××●×××●×××●×××●×××●×××●×××▲")
}

test "just the selected run is highlighted, from end to end" {
  var planner = Driver(surveys.path_with_mistake(3))
  _ = planner.press("\tj")
  street_row = driver.title_rows - planner.state.viewport.top
  row = planner.frame()
    .runs()[street_row]
    .filter(run => run.style.reverse and run.text.contains("━"))
  expect row.map(run => run.text) == ["━━━"]
}

// Unmeasured, located, caught, unchecked and blamed. Each covers those before it.
const colors: List<Color> = [:blue, :green, :yellow, :red, :magenta]

// This model doesn't look for loops. It takes runs away, and counts how many loops are left.
fn color_by_model(net: Network, run: Size) -> Color {
  if not net.links[run].is_used { return :blue }
  all = networks.loop_count(net, [])
  checked = List.filled_by(net.links.size, i => i).filter(i => networks.loop_count(net, [i]) < all)
  if not checked.has(run) { return :red }
  alike = checked.count(other => networks.loop_count(net, [run, other]) == all - 1)
  if alike == 1 { :green } else { :yellow }
}

fn measured_town(seed: u64) -> Survey {
  var made = surveys.town(seed), rng = random.new(seed)
  surveys.scatter_rises(edit made, edit rng, [none, 0.5, 0, 0, 0, 0])
  made
}

test "each road has the color of its most urgent run, on every page" (seed: u64) {
  current = measured_town(seed)
  var planner = Driver(current)
  for page in 1..=5 {
    screen = planner.press("{page}")
    (styles, state) = (planner.map_styles(), planner.state)
    net = if page <= 2 { current.planned_network() } else { current.measured_network() }
    expected = List.filled_by(
      current.runs.size,
      run => if page > 2 and state.results.verdict.blames(run) {
        Color.magenta
      } else {
        color_by_model(net, run)
      },
    )

    expect screen.contains(" {expected.count(color => color == :red)} unchecked ")
    expect screen.contains(" {expected.count(color => color == :yellow)} caught ")
    expect screen.contains(" {expected.count(color => color == :green)} located")

    for square in current.roads {
      is_suggested = state.selected_suggestion()?.route.has(square) else false
      if current.markers.has(square) or square == state.cursor { continue }

      here = List
        .filled_by(current.runs.size, run => run)
        .filter(run => current.runs[run].route.has(square))
      on_top = here.map(run => expected[run]).max_by(color => colors.find(color) else 0)
      expect styles[square].color
        == (on_top else if is_suggested { Color.cyan } else { Color.usual })
      expect styles[square].reverse
        == (is_suggested or here.any(run => state.highlighted_runs().has(run)))
    }
  }
}

test "every run shows on the map, unless more urgent ones cover it" (seed: u64) {
  current = measured_town(seed)

  // The last keys begin a run at the first marker, and draw it around the town.
  var planner = Driver(current)
  for keys in ["1", "\t", "2", "\t", "3", "4", "5{page_up}r", "ll", "jj", "H", "K"] {
    _ = planner.press(keys)
    styles = planner.map_styles()
    for run, look in looks.on_page(planner.state) {
      urgent_enough = colors[(colors.find(look.color) else panic("each look has a color"))..]
      expect current.runs[run].route.any(square => urgent_enough.has(styles[square].color))
    }
  }
}

test "the legend is whole at 80 columns, with counts in the thousands" {
  var current = surveys.street(2, [0], List.filled(2000, (0, 1, none)))
  for run in 0..1000 { current.set_rise(run, 1) }

  var planner = Driver(current)
  legend = planner.legend_after("4")
  for count in ["0 unchecked", "0 caught", "1000 located", "0 blamed", "1000 unmeasured"] {
    expect legend.contains(" {count}")
  }
}

test "the legend has every count and its word, at any width that could hold them" (
  seed: u64,
  spare_columns: u8,
) {
  current = measured_town(seed)
  var wide = Driver(current, (200, 24))
  for page in ["1", "4"] {
    words = wide.legend_after(page).words().map(word => copy word)
    counts = words[1..].join(" ")
    expect words.size == if page == "1" { 10 } else { 16 }

    var narrow = Driver(current, (tui.display_width(counts) + spare_columns % 20, 24))
    expect narrow.legend_after(page).words().list().join(" ").ends_with(counts)
  }
}
