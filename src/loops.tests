import ./networks

fn runs_of_loops(net: Network) -> List<List<Size>> {
  find(net, Forest.of(net)).map(found => found.steps.map(step => step.run).sorted())
}

test "a spur has no loop, until both of its ends are known" {
  expect runs_of_loops(networks.of(3, [0], [(0, 1), (1, 2)])).is_empty()
  expect runs_of_loops(networks.of(3, [0, 2], [(0, 1), (1, 2)])) == [[0, 1]]
}

test "a path between known heights starts at one of them" {
  net = networks.of(5, [0, 4], [(0, 1), (1, 2), (2, 3), (3, 4)])
  expect find(net, Forest.of(net))[0].steps.map(step => net.start_marker(step)) == [0, 1, 2, 3]
}

test "a ladder's loops are its squares" {
  rails: List<(Size, Size)> = [(0, 1), (1, 2), (2, 3), (4, 5), (5, 6), (6, 7)]
  ladder = networks.of(8, [0], rails + [(0, 4), (1, 5), (2, 6), (3, 7)])
  expect runs_of_loops(ladder) == [[0, 3, 6, 7], [1, 4, 7, 8], [2, 5, 8, 9]]
}

test "all of the independent loops are found" (seed: u64) {
  net = networks.arbitrary(seed)
  found = runs_of_loops(net)
  expect found.size == networks.loop_count(net, [])
  for i, runs in found {
    expect runs.any(run => found[..i].all(earlier => not earlier.has(run)))
  }
}
