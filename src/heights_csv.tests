import random
import ./app { App }
import ./driver { Driver }
import ./heights_header { header }
import ./keyboard { page_up }
import ./network { Height, Network }
import ./networks
import ./sample
import ./surveys { leveled, street }

// Whatever is written has to be replaceable the next day.
fn csv_of(current: Survey) -> Text {
  text = encode(current, App(current, "town.json").results.value)
  expect has_only_heights(text)
  text
}

test "the sample has a marker of every status" {
  expect csv_of(sample.town()) == """
    marker,height,error_mm,status
    A,112.4800,,fixed
    B,110.1487,1.1,adjusted
    C,115.7997,1.4,adjusted
    D,106.3832,1.1,adjusted
    E,104.9129,1.1,adjusted
    F,107.3198,1.2,adjusted
    G,101.6546,1.4,adjusted
    H,99.8661,1.2,adjusted
    I,98.2150,,fixed
    J,123.0601,2.1,unchecked
    K,,,no height
    L,96.4736,2.1,unchecked

    """
}

test "a loop that hangs from an unchecked run is unchecked, and zero has no sign" {
  var current = street(4, [0], [(0, 1, -0.5), (1, 2, 0.5), (2, 3, 1), (3, 2, -1.002)])
  for run in [2, 3] { current.set_meters(run, 500) }
  expect csv_of(current) == header + """
    A,0.0000,,fixed
    B,-0.5000,2.0,unchecked
    C,0.0000,2.8,unchecked
    D,1.0010,3.0,unchecked

    """
}

test "a height rests on the nearest unchecked run, even across a loop" {
  var current = street(4, [], [(0, 1, 1), (1, 2, 1), (2, 3, 1), (3, 2, -1)])
  current.square_meters = 100
  current.fix_height(current.markers.key_at(0), 100)
  var planner = Driver(current)
  _ = planner.press("5")
  for run in ["#1 A→B", "#2 B→C", "#2 B→C"] {
    expect planner.panel_after("\t").ends_with("It rests on {run}, which is unchecked.")
  }

  expect csv_of(current) == header + """
    A,100.0000,,fixed
    B,101.0000,0.9,unchecked
    C,102.0000,1.3,unchecked
    D,103.0000,1.4,unchecked

    """
}

test "a suspected known height is still fixed" {
  expect csv_of(leveled([100, 101.05], [(0, 1, 1)]))
    == header + "A,100.0000,,fixed\nB,101.0500,,fixed\n"
}

test "a name is quoted only if it needs to be" {
  (name, field) = each(
    ("BM 7, church", `"BM 7, church"`),
    (`Åby "Oak"`, `"Åby ""Oak"""`),
    ("BM 7; church", "BM 7; church"),
    (" by hand ", " by hand "),
    ("#7", "#7"),
    ("=007", "=007"),
    (`\.`, `\.`),
  )

  var current = street(1, [0], [])
  current.rename_marker(current.markers.key_at(0), name)
  expect csv_of(current) == header + "{field},0.0000,,fixed\n"
}

test "an empty map has only the first line" { expect csv_of(Survey()) == header }

// This model doesn't look for loops. It takes each run away, and sees which markers lose their
// heights. Of the runs that this marker needs, the nearest is the one that the fewest others need.
fn nearest_needed_run(net: Network, marker: Size) -> Int? {
  List
    .filled_by(net.links.size, run => run)
    .filter(run => networks.parts(net, [run])[marker] >= 0)
    .min_by(run => networks.parts(net, [run]).count(label => label >= 0))
}

fn status_by_model(net: Network, marker: Size) -> Str {
  if net.known[marker] is not none { return "fixed" }
  if networks.parts(net, [])[marker] >= 0 { return "no height" }
  if nearest_needed_run(net, marker) is none { "adjusted" } else { "unchecked" }
}

test "every line says what page 5 does, and both agree with a model" (seed: u64) {
  var current = surveys.town(seed), rng = random.new(seed)
  current.accuracy = 0.7
  for run in 0..current.runs.size {
    if rng.below(6) > 0 {
      current.set_rise(run, Height.units(rng.below(20_001) - 10_000))
    }
  }

  net = current.measured_network()
  var planner = Driver(current, (80, 40)), expected = copy header
  _ = planner.press("5{page_up}")
  for marker in 0..current.markers.size {
    name = wording.marker_name(current, marker)
    panel = planner.panel_after("")
    words = panel.words().map(word => copy word)
    row = words.find(name) else panic("page 5 doesn't list {name}")
    (numbers, status) = match (words[row + 1][..], words[row + 2][..]) {
      ("-", _) => (copy ",", "no height")
      (height, "fixed") => ("{height},", "fixed")
      (height, mm) => ("{height},{mm}", if words.has("rests") { "unchecked" } else { "adjusted" })
    }

    expected.add("{name},{numbers},{status}\n")
    expect status == status_by_model(net, marker)
    if status == "unchecked" and nearest_needed_run(net, marker) is some(run) {
      expect panel.contains("It rests on #{run + 1} ")
    }

    _ = planner.press("\t")
  }

  expect csv_of(current) == expected
}
