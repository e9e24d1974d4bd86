// Finds the loops that check a network. "Loop" includes a path between known heights.
part completeness

import ./network { Network, Step, ground }
import ./paths { Exits, Forest }

pub data Loop { steps: List<Step> }

pub fn Loop.meters(self, net: Network) -> Int { @steps.sum(step => net.links[step.run].meters) }

// Returns the markers at which it starts and ends. They only differ if both have known heights.
pub fn Loop.end_markers(self, net: Network) -> (Size, Size) {
  (net.start_marker(@steps[0]), net.end_marker(@steps[@steps.size - 1]))
}

// Whether a height that's carried along these steps comes back to be compared. Each step starts at
// the marker where the one before it ended, or else both of those have known heights. No run is
// walked twice, since its error could then cancel itself.
pub spec fn is_closed(net: Network, steps: [Step]) -> Bool {
  walks_each_run_once(steps) and every i in 0..steps.size {
    carries_over(net, steps[i], steps[if i + 1 == steps.size { 0 } else { i + 1 }])
  }
}

pub spec fn walks_each_run_once(steps: [Step]) -> Bool {
  every i in 0..steps.size {
    every j in 0..i { steps[j].run != steps[i].run }
  }
}

spec fn carries_over(net: Network, step: Step, next: Step) -> Bool {
  link = net.links.get(step.run) else return false
  next_link = net.links.get(next.run) else return false
  end = if step.is_forward { link.to } else { link.from }
  start = if next.is_forward { next_link.from } else { next_link.to }
  link.is_used and (end == start or (is_known(net, end) and is_known(net, start)))
}

spec fn is_known(net: Network, marker: Size) -> Bool {
  marker < net.known.size and net.known[marker] is not none
}

pub spec fn passes(found: Loop, run: Int) -> Bool {
  any step in found.steps { step.run == run }
}

pub spec fn are_in_same_loops(all: [Loop], a: Int, b: Int) -> Bool {
  every found in all { passes(found, a) == passes(found, b) }
}

// Whether there's any way round that passes through the run, found or not.
pub spec fn is_on_a_loop(net: Network, run: Int) -> Bool {
  any around: Loop { is_closed(net, around.steps) and passes(around, run) }
}

// Whether no way round passes through one run and not the other, so that nothing tells their errors
// apart.
pub spec fn are_alike(net: Network, a: Int, b: Int) -> Bool {
  every around: Loop {
    if is_closed(net, around.steps) { passes(around, a) == passes(around, b) }
  }
}

// Whether these loops say all that the network's loops could: no other would check one more run, or
// tell two more runs apart.
pub spec fn is_complete(net: Network, all: [Loop]) -> Bool {
  every a: Int {
    (is_on_a_loop(net, a) == any found in all { passes(found, a) })
      and every b: Int { are_alike(net, a, b) == are_in_same_loops(all, a, b) }
  }
}

// The search is only tested, so each loop that it proposes is checked here.
fn checked_loop(net: Network, take steps: List<Step>) -> Loop {
  claim is_closed(net, result.steps)

  var walked = Set<Size>()
  for i, step in steps {
    invariant every k in 0..i {
      walked.has(steps[k].run)
        and carries_over(net, steps[k], steps[if k + 1 == steps.size { 0 } else { k + 1 }])
        and every j in 0..k { steps[j].run != steps[k].run }
    }

    next = steps[if i + 1 == steps.size { 0 } else { i + 1 }]
    is_joined = net.end_node(step) == net.start_node(next)
    if not is_joined or not net.links[step.run].is_used or walked.has(step.run) {
      panic("the search only finds closed loops")
    }

    walked.add(step.run)
  }

  Loop { steps }
}

// Returns independent loops, of which every other loop is a combination.
pub fn find(net: Network, forest: Forest) -> List<Loop> {
  claim every found in result { is_closed(net, found.steps) }
  claim is_complete(net, result)

  var found = List<Loop>()
  for steps in propose(net, forest) { found.push(checked_loop(net, steps)) }
  check_complete(net, forest, found)
  found
}

// Each run outside the forest closes one loop, by the shortest way back over the runs before it.
// Taking them outward from the roots tends to give the small loops that a surveyor would pick.
fn propose(net: Network, forest: Forest) -> List<List<Step>> {
  tree_runs = Set.of(forest.arrivals.filter_map((_, arrival) => arrival.step?.run))
  var exits = Exits(net), closing_runs = List<Size>()
  for run, link in net.links {
    if tree_runs.has(run) { exits.add(net, run) } else if link.is_used { closing_runs.push(run) }
  }

  closing_runs.sort_by(run => {
    (from, to) = net.ends(run)
    forest.arrivals[from].meters + forest.arrivals[to].meters + net.links[run].meters
  })

  var proposed = List<List<Step>>()
  for run in closing_runs {
    (from, to) = net.ends(run)
    way_back = exits.shortest_path(net, to, from) else panic("the forest joins a run's ends")
    proposed.push(from_known_height(net, [Step { run, is_forward: true }] + way_back))
    exits.add(net, run)
  }

  proposed
}

// Rotates a loop to start at a known height, if it has one.
fn from_known_height(net: Network, take steps: List<Step>) -> List<Step> {
  first = steps.find_where(step => net.start_node(step) == ground) else return steps
  steps[first..] + steps[..first]
}
