// Checks that the search has missed no loop that matters.
//
// Suppose that two runs are in the same found loops. Give each node a side, which changes along the
// forest at those two runs and nowhere else. If each found loop adds one run to the forest and the
// loops before it, then every run that's used changes sides just if it's one of the two. Any loop
// ends on the side where it began, so it passes through both runs or neither.
part of loops

fn check_complete(net: Network, forest: Forest, all: [Loop]) {
  proved require every found in all { is_closed(net, found.steps) }

  claim is_complete(net, all)

  var is_covered = List.filled(net.links.size, false)
  for node in 0..net.node_count() {
    // A run only counts as covered once it's known to keep the sides.
    invariant every run in 0..is_covered.size {
      if is_covered[run] { keeps_sides(net, forest, all, run) }
    }

    arrival = forest.arrivals[node]
    step = arrival.step else continue
    parent = forest.arrivals[net.start_node(step)]
    if net.end_node(step) != node or not (0 <= parent.meters < arrival.meters) {
      panic("each run of the forest leads away from its root")
    }

    is_covered[step.run] = true
  }

  for found in all {
    invariant every run in 0..is_covered.size {
      if is_covered[run] { keeps_sides(net, forest, all, run) }
    }

    new = found.steps.find_where(step => not is_covered[step.run])
      else panic("each loop has a new run")
    for i, step in found.steps {
      if i != new and not is_covered[step.run] { panic("each loop has just one new run") }
    }

    proof last_run_keeps_sides(net, forest, all, found, new)
    is_covered[found.steps[new].run] = true
  }

  for run, link in net.links {
    if link.is_used and not is_covered[run] { panic("each run is in the forest or in a loop") }
  }

  proof complete_by_sides(net, forest, all)
}

spec fn node_at(net: Network, step: Step, is_end: Bool) -> Int {
  link = net.links.get(step.run) else return ground
  marker = if step.is_forward == is_end { link.to } else { link.from }
  if is_known(net, marker) { ground } else { marker + 1 }
}

spec fn arrival_at(forest: Forest, node: Int) -> paths.Arrival? {
  if 0 <= node <= 1 << 56 { forest.arrivals.get(node) } else { none }
}

spec fn depth(forest: Forest, node: Int) -> Int {
  arrival = arrival_at(forest, node) else return 0
  max(arrival.meters, 0)
}

spec fn side(net: Network, forest: Forest, a: Int, b: Int, node: Int) -> Bool {
  decreases depth(forest, node)

  arrival = arrival_at(forest, node) else return false
  step = arrival.step else return false
  parent = node_at(net, step, false)
  if depth(forest, parent) >= depth(forest, node) { return false }
  side(net, forest, a, b, parent) != ((step.run == a) != (step.run == b))
}

// Whether the run changes sides just if it's one of a and b.
spec fn fits_sides(net: Network, forest: Forest, a: Int, b: Int, run: Size) -> Bool {
  step = Step { run, is_forward: true }
  start = side(net, forest, a, b, node_at(net, step, false))
  end = side(net, forest, a, b, node_at(net, step, true))
  (start != end) == ((run == a) != (run == b))
}

spec fn keeps_sides(net: Network, forest: Forest, all: [Loop], run: Size) -> Bool {
  every a: Int {
    every b: Int {
      if are_in_same_loops(all, a, b) { fits_sides(net, forest, a, b, run) }
    }
  }
}

spec fn all_keep_sides(net: Network, forest: Forest, all: [Loop]) -> Bool {
  every run in 0..net.links.size {
    if net.links[run].is_used { keeps_sides(net, forest, all, run) }
  }
}

spec fn walks_before(steps: [Step], count: Int, run: Int) -> Bool {
  any i in 0..steps.size { i < count and steps[i].run == run }
}

// What the first `count` steps of a loop do to the side, if only the step at `odd` may not fit.
proof fn follow_sides(
  net: Network,
  forest: Forest,
  a: Int,
  b: Int,
  steps: [Step],
  odd: Int,
  count: Int,
) {
  require is_closed(net, steps), 0 <= odd < steps.size, 0 <= count <= steps.size
  require every i in 0..steps.size { i == odd or fits_sides(net, forest, a, b, steps[i].run) }

  spec start = side(net, forest, a, b, node_at(net, steps[0], false))
  spec end =
    side(net, forest, a, b, node_at(net, steps[if count == steps.size { 0 } else { count }], false))
  spec has_misfit = odd < count and not fits_sides(net, forest, a, b, steps[odd].run)
  claim (start != end)
    == ((walks_before(steps, count, a) != walks_before(steps, count, b)) != has_misfit)

  if count > 0 { follow_sides(net, forest, a, b, steps, odd, count - 1) }
}

proof fn round_the_loop(net: Network, forest: Forest, a: Int, b: Int, around: Loop, odd: Int) {
  require is_closed(net, around.steps), 0 <= odd < around.steps.size
  require every i in 0..around.steps.size {
    i == odd or fits_sides(net, forest, a, b, around.steps[i].run)
  }

  claim fits_sides(net, forest, a, b, around.steps[odd].run)
    == (passes(around, a) == passes(around, b))

  follow_sides(net, forest, a, b, around.steps, odd, around.steps.size)
}

proof fn last_run_keeps_sides(net: Network, forest: Forest, all: [Loop], found: Loop, last: Int) {
  require all.has(found), is_closed(net, found.steps), 0 <= last < found.steps.size
  require every i in 0..found.steps.size {
    i == last or keeps_sides(net, forest, all, found.steps[i].run)
  }

  claim keeps_sides(net, forest, all, found.steps[last].run)

  prove every a: Int {
    every b: Int {
      if are_in_same_loops(all, a, b) { fits_sides(net, forest, a, b, found.steps[last].run) }
    }
  } by {
    round_the_loop(net, forest, a, b, found, last)
  }
}

proof fn both_or_neither(net: Network, forest: Forest, all: [Loop], a: Int, b: Int, around: Loop) {
  require all_keep_sides(net, forest, all), are_in_same_loops(all, a, b)
  require is_closed(net, around.steps)

  claim passes(around, a) == passes(around, b)

  // A closed loop only walks runs that are used, so all of them fit the sides.
  prove every i in 0..around.steps.size { keeps_sides(net, forest, all, around.steps[i].run) }

  if around.steps.size > 0 { round_the_loop(net, forest, a, b, around, 0) }
}

proof fn alike_by_sides(net: Network, forest: Forest, all: [Loop], a: Int, b: Int) {
  require all_keep_sides(net, forest, all)
  require every found in all { is_closed(net, found.steps) }

  claim are_alike(net, a, b) == are_in_same_loops(all, a, b)

  if are_in_same_loops(all, a, b) {
    prove every around: Loop {
      if is_closed(net, around.steps) { passes(around, a) == passes(around, b) }
    } by {
      both_or_neither(net, forest, all, a, b, around)
    }
  }
}

proof fn complete_by_sides(net: Network, forest: Forest, all: [Loop]) {
  require all_keep_sides(net, forest, all)
  require every found in all { is_closed(net, found.steps) }

  claim is_complete(net, all)

  // A run is in no loop if it's in the same ones as a run that doesn't exist.
  prove every a: Int {
    is_on_a_loop(net, a) == any found in all { passes(found, a) }
  } by {
    alike_by_sides(net, forest, all, a, -1)
  }

  // Two runs that the found loops don't tell apart are alike in every loop.
  prove every a: Int {
    every b: Int { are_alike(net, a, b) == are_in_same_loops(all, a, b) }
  } by {
    // This is the lemma that says why.
    alike_by_sides(net, forest, all, a, b)
  }
}
