import ./networks

fn grades(markers: Size, fixed: [Size], runs: [(Size, Size)]) -> List<Grade> {
  checks = Checks.of(networks.of(markers, fixed, runs))
  List.filled_by(runs.size, run => checks.grade(run))
}

test "a spur is unchecked, and so is the only run between two loops" {
  expect grades(2, [0], [(0, 1)]) == [:unchecked]
  expect grades(4, [0], [(0, 1), (1, 0), (1, 2), (2, 3), (3, 2)])
    == [:caught, :caught, :unchecked, :caught, :caught]
}

test "a path between known heights is checked, and a single run there is located" {
  expect grades(3, [0, 2], [(0, 1), (1, 2)]) == [:caught, :caught]
  expect grades(2, [0, 1], [(0, 1)]) == [:located]
}

test "a loop needs no known height" {
  expect grades(3, [], [(0, 1), (1, 2), (2, 0)]) == [:caught, :caught, :caught]
}

test "three ways to a marker locate a mistake in any of them" {
  expect grades(4, [0, 1, 2], [(0, 3), (1, 3), (2, 3)]) == [:located, :located, :located]
}

test "two runs can share a group without touching" {
  checks = Checks.of(networks.of(4, [], [(0, 1), (0, 1), (1, 2), (2, 3), (2, 3), (3, 0)]))
  expect checks.runs_in(Set.of([2])) == [2, 5]
}

// This model doesn't look for loops. It takes runs away, and counts how many loops are left.
test "grades and groups agree with taking runs away" (seed: u64) {
  net = networks.arbitrary(seed)
  checks = Checks.of(net)
  all = networks.loop_count(net, [])
  runs = List.filled_by(net.links.size, run => run)
  checked = runs.filter(run => networks.loop_count(net, [run]) < all)
  for run in runs {
    if not checked.has(run) {
      expect checks.grade(run) == :unchecked
      continue
    }

    alike = checked.filter(other => networks.loop_count(net, [run, other]) == all - 1)
    expect checks.group_of[run] == alike[0] and checks.runs_in(Set.of([alike[0]])) == alike
    expect checks.grade(run) == if alike.size == 1 { Grade.located } else { Grade.caught }
  }
}

test "the groups of known heights and runs agree with taking them away" (seed: u64) {
  net = networks.arbitrary(seed, max_markers: 10, max_runs: 14)
  checks = Checks.of(net)
  found = checks.suspect_groups()
  expect found.runs == checks.group_of and found.known_heights.size == net.known.size
  for suspect, group in found.runs + found.known_heights {
    expect group == networks.alike(net, suspect).first()
  }
}
