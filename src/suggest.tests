import random
import ./driver { Driver }
import ./network { Height }
import ./networks
import ./survey { Distance }
import ./surveys { street, town }
import ./wording

fn plan_of(current: Survey) -> Checks { Checks.of(current.planned_network()) }

fn tied_markers(plan: Checks) -> Int {
  List
    .filled_by(plan.net.known.size, marker => plan.net.node(marker))
    .count(node => plan.forest.roots[node] == ground)
}

fn size_of_group(plan: Checks, run: Size) -> Int {
  plan.group_of[run].map(group => plan.group_size(group)) else 0
}

test "every suggestion does just what it promises" (seed: u64) {
  current = town(seed)
  before = plan_of(current)
  runs = List.filled_by(current.runs.size, run => run)
  for Suggestion { route, meters, gain, .. } in best(current, before) {
    var extended = copy current
    extended.add_run(route)
    after = plan_of(extended)
    expect meters == after.net.links[runs.size].meters
    expect gain.tied == tied_markers(after) - tied_markers(before)
    expect gain.caught
      == runs.count(run => before.grade(run) is :unchecked and after.grade(run) is not :unchecked)
    expect gain.located
      == runs.count(run => before.grade(run) is not :located and after.grade(run) is :located)
    expect gain.narrowed
      == runs.count(run => size_of_group(after, run) < size_of_group(before, run))
  }
}

test "taking the best suggestion again and again ties every marker and locates every run" (
  seed: u64,
) {
  var current = town(seed)
  for _ in 0..60 {
    suggestions = best(current, plan_of(current))
    current.add_run((suggestions.first() else break).route)
  }

  plan = plan_of(current)
  expect (every run in 0..current.runs.size { plan.grade(run) is :located })
    and tied_markers(plan) == current.markers.size
}

// Villages of up to nine markers, on side roads of one long road that may have a gap. Some have a
// known height, and most markers have a run to the one before.
fn villages(seed: u64) -> Survey {
  var rng = random.new(seed), made = Survey(), x = 0
  for _ in 0..2 + rng.below(3) {
    (is_fixed, west) = (rng.below(3) == 0, x)
    var previous: Square? = none
    for i in 0..9 - rng.below(4) {
      square = Square { x, y: 1 + rng.below(3) }
      for y in 0..=square.y { made.add_road(Square { x, y }) }
      made.add_road(Square { x: x + 1, y: 0 })
      made.add_marker(square, made.unused_name())
      if is_fixed and i == 2 { made.fix_height(square, 0) }
      if previous is some(from) and rng.below(20) > 0 {
        made.add_run(grid.route(made.roads, from, square) else [])
      }

      (previous, x) = (square, x + 2)
    }

    if rng.below(6) == 0 { x += 1 }
    while x < west + 40 + rng.below(10) {
      made.add_road(Square { x, y: 0 })
      x += 1
    }
  }

  made
}

// The squares in the shortest way by road from a tied marker to an untied one, by trying each pair.
fn shortest_tie_size(current: Survey) -> Int? {
  parts = networks.parts(current.planned_network(), [])
  var sizes = List<Int>()
  for a, from in current.markers.keys() {
    for b, to in current.markers.keys() {
      if parts[a] < 0 <= parts[b] and grid.route(current.roads, from, to) is some(route) {
        sizes.push(route.size)
      }
    }
  }

  sizes.min()
}

test "while a road joins a tied marker to an untied one, a tie is offered, and no pair twice" (
  seed: u64,
) {
  var current = villages(seed)
  loop {
    suggestions = best(current, plan_of(current))
    ends = suggestions.map(
      found => [found.route[0], found.route[found.route.size - 1]]
        .map(square => current.marker_number(square))
        .sorted()
    )
    expect suggestions.size <= 20 and Set.of(ends).size == ends.size

    ties = suggestions.filter(suggestion => suggestion.gain.tied > 0)
    shortest = shortest_tie_size(current) else {
      expect ties.is_empty()
      return
    }

    // Only better ties can keep the shortest out of the list.
    expect ties.size == 20 or ties.any(tie => tie.route.size == shortest)
    tied = tied_markers(plan_of(current))
    current.add_run(suggestions[0].route)
    expect tied < tied_markers(plan_of(current)) == tied + suggestions[0].gain.tied
  }
}

test "closing a short gap comes before repeating a run" {
  var current = Survey()
  corners = [(0, 0), (3, 0), (3, 3), (0, 3)].map(((x, y)) => Square { x, y })
  for i in 0..4 {
    for (x, y) in [(i, 0), (i, 3), (0, i), (3, i)] { current.add_road(Square { x, y }) }
  }

  for corner in corners { current.add_marker(corner, current.unused_name()) }
  for i in 0..3 {
    current.add_run(grid.route(current.roads, corners[i], corners[i + 1]) else [])
  }

  suggestions = best(current, plan_of(current))
  expect suggestions.map(suggestion => suggestion.gain.caught) == [3, 1, 1, 1]
  expect suggestions[0].route == grid.route(current.roads, corners[0], corners[3])
}

fn names_of_best(current: Survey) -> List<Text> {
  best(current, plan_of(current)).map(suggestion => wording.route_name(current, suggestion.route))
}

// A town with more runs, which repeat others backward or join their ends by another way. About half
// of all its runs are given a length.
fn town_with_lengths(seed: u64) -> Survey {
  var made = town(seed), rng = random.new(~seed)
  for run in town(seed).runs {
    via = made.roads.key_at(rng.below(made.roads.size))
    (out, back) = (grid.route(made.roads, run.start(), via), grid.route(made.roads, via, run.end()))
    match rng.below(4) {
      0 => made.add_run(run.route.reversed())
      1 => made.add_run((out else []) + (back else [])[1..])
      else => {}
    }
  }

  for run in 0..made.runs.size {
    if rng.below(2) == 0 { made.set_meters(run, 1 + rng.below(3000)) }
  }

  made
}

// The given length of the lowest-numbered run on this very route, in either direction.
fn length_on(current: Survey, route: [Square]) -> Distance? {
  first = try current.runs.first_where(run => run.route == route or run.route.reversed() == route)
  first.meters
}

test "a suggestion is shown and added with the length of the first run on its route" (seed: u64) {
  current = town_with_lengths(seed)
  var planner = Driver(current)
  _ = planner.press("2")
  for row, Suggestion { route, meters, .. } in copy planner.state.suggestions.value {
    given = length_on(current, route)
    expect meters == (given else (100 * (route.size - 1)))
    expect planner.panel_after("2" + "\t".repeat(row))
      .contains("Enter adds {wording.route_name(current, route)}, {wording.length(meters)}")
    _ = planner.press("\r")
    expect planner.state.survey.runs == current.runs + [survey.Run { route, meters: given }]
    _ = planner.press("u")
    expect planner.state.survey.value == current
  }
}

// Adds the run to see what it does. Returns the kind of help, the most needed first, and how much
// of it there is for each meter. Returns none if it doesn't help.
fn worth(current: Survey, route: [Square]) -> (Int, F64)? {
  var extended = copy current
  extended.add_run(copy route)
  (before, after) = (plan_of(current), plan_of(extended))
  var caught = 0.0, bits = 0.0
  for run in 0..current.runs.size {
    (was, now) = (size_of_group(before, run), size_of_group(after, run))
    if was > 0 { bits += (F64(was) / F64(now)).log2() } else if now > 0 { caught += 1.0 }
  }

  amounts = [F64(tied_markers(after) - tied_markers(before)), caught, bits]
  kind = try amounts.find_where(amount => amount > 0.0)
  (kind, amounts[kind] / F64(length_on(current, route) else current.route_meters(route)))
}

test "ties come first and then checks, and each kind goes by its gain for its length" (
  seed: u64,
  has_lengths: Bool,
) {
  current = if has_lengths { town_with_lengths(seed) } else { town(seed) }
  var worths = List<(Int, F64)>()
  for suggestion in best(current, plan_of(current)) {
    worths.push(worth(current, suggestion.route) else panic("a suggestion doesn't help"))
  }

  for i in 1..worths.size {
    ((kind, gain), (next_kind, next_gain)) = (worths[i - 1], worths[i])
    expect kind < next_kind or (kind == next_kind and gain >= next_gain - 1e-11)
  }
}

fn expect_repeats_suggested(current: Survey) {
  routes = best(current, plan_of(current)).map(suggestion => suggestion.route)
  for run in current.runs {
    ends = Set.of([run.start(), run.end()])
    lengths = routes
      .filter(route => Set.of([route[0], route[route.size - 1]]) == ends)
      .map(route => route.size)
    repeat = worth(current, run.route)
    if lengths.is_empty() and routes.size == 20 and repeat is some((kind, gain)) {
      // The list is full, so the repeat may be left out if it's no better than the last one.
      (last_kind, last_gain) = worth(current, routes[19]) else panic("a suggestion doesn't help")
      expect last_kind < kind or (last_kind == kind and last_gain >= gain - 1e-11)
    } else {
      expect lengths == if repeat is none { List<Int>() } else { [run.route.size] }
    }
  }
}

test "a repeat that would help is suggested, by a way that's no longer" (seed: u64) {
  expect_repeats_suggested(town(seed))
}

test "a repeat is only left out of a full list for better runs" {
  expect_repeats_suggested(town(2282134409552453553))
}

test "a long tie comes before a short check, and that before a short run that locates" {
  // A to C is a caught path, C→D is unchecked, and H is a long way beyond D.
  var current = street(8, [0, 2], [(0, 1, none), (1, 2, none), (2, 3, none)])
  for x in [8, 10, 12] { current.remove_marker(Square { x, y: 0 }) }
  expect names_of_best(current) == ["D→H", "C→D", "A→B", "B→C"]
}

test "a marker's six nearest neighbors are tried, and no more" {
  // The markers are at the tips of a comb, so that no road between two of them passes a third.
  var comb = Survey()
  for x in 0..=16 { comb.add_road(Square { x, y: 0 }) }
  for x in 0..=16 by 2 {
    comb.add_road(Square { x, y: 1 })
    comb.add_marker(Square { x, y: 1 }, comb.unused_name())
  }

  comb.fix_height(Square { x: 0, y: 1 }, 0)
  expect names_of_best(comb) == ["A→B", "A→C", "A→D", "A→E", "A→F", "A→G"]
}

test "of many runs that would help, the best 20 are listed" {
  // The last run is the only one that would tie a marker.
  current = street(26, [0], List.filled_by(24, run => (run, run + 1, none)))
  names = names_of_best(current)
  expect names.size == 20 and names[0] == "Y→Z"
}

test "taking one run out of a large group counts for less than its size" {
  // A repeat in the group of eight is three times as long as one in the pair, and it takes away
  // 4.3 bits of doubt against 2.
  long_runs: List<(Size, Size, Height?)> = List.filled_by(8, i => (3 * i, 3 * i + 3, none))
  var current = street(27, [0, 24, 26], long_runs + [(24, 25, none), (25, 26, none)])
  for marker in 0..24 {
    if marker % 3 != 0 { current.remove_marker(Square { x: 2 * marker, y: 0 }) }
  }

  expect names_of_best(current)[..3] == ["Y→Z", "Z→AA", "A→D"]
}
