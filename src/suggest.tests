import ./surveys { town }

fn plan_of(current: Survey) -> Checks { Checks.of(current.planned_network()) }

fn tied_markers(plan: Checks) -> Int {
  List
    .filled_by(plan.net.known.size, marker => plan.net.node(marker))
    .count(node => plan.forest.roots[node] == ground)
}

fn size_of_group(plan: Checks, run: Size) -> Int {
  plan.group_of[run].map(group => plan.group_size(group)) else 0
}

test "every suggestion does just what it promises" (seed: u64) {
  current = town(seed)
  before = plan_of(current)
  runs = List.filled_by(current.runs.size, run => run)
  for Suggestion { route, meters, gain } in best(current, before) {
    var extended = copy current
    extended.add_run(route)
    after = plan_of(extended)
    expect meters == after.net.links[runs.size].meters
    expect gain.tied == tied_markers(after) - tied_markers(before)
    expect gain.caught
      == runs.count(run => before.grade(run) is :unchecked and after.grade(run) is not :unchecked)
    expect gain.located
      == runs.count(run => before.grade(run) is not :located and after.grade(run) is :located)
    expect gain.narrowed
      == runs.count(run => size_of_group(after, run) < size_of_group(before, run))
  }
}

test "taking the best suggestion again and again ties every marker and locates every run" (
  seed: u64,
) {
  var current = town(seed)
  for _ in 0..60 {
    suggestions = best(current, plan_of(current))
    current.add_run((suggestions.first() else break).route)
  }

  plan = plan_of(current)
  expect (every run in 0..current.runs.size { plan.grade(run) is :located })
    and tied_markers(plan) == current.markers.size
}

test "closing a short gap comes before repeating a run" {
  var current = Survey()
  corners = [(0, 0), (3, 0), (3, 3), (0, 3)].map(((x, y)) => Square { x, y })
  for i in 0..4 {
    for (x, y) in [(i, 0), (i, 3), (0, i), (3, i)] { current.add_road(Square { x, y }) }
  }

  for corner in corners { current.add_marker(corner, current.unused_name()) }
  for i in 0..3 {
    current.add_run(grid.route(current.roads, corners[i], corners[i + 1]) else [])
  }

  suggestions = best(current, plan_of(current))
  expect suggestions.map(suggestion => suggestion.gain.caught) == [3, 1, 1, 1]
  expect suggestions[0].route == grid.route(current.roads, corners[0], corners[3])
}
