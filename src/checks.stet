// How well each run is checked. A mistake in a run upsets exactly the loops that pass through it.
// So it's caught if there are any, and it's located if no other run is in just the same loops.
import ./loops {
  Loop, are_alike, are_in_same_loops, is_closed, is_complete, is_on_a_loop, passes,
  walks_each_run_once,
}
import ./network { Network }
import ./paths { Forest }
import ./suspect { BySuspect }

pub type Grade = unchecked | caught | located

// Runs that are in the same loops form a *group*, which is known by its first run. An unchecked run
// has no group.
pub type Checks {
  pub readonly net: Network,
  pub readonly forest: Forest,
  pub readonly loops: List<Loop>,
  pub readonly group_of: List<Size?>,
  group_sizes: Map<Size, Int>,
}
  claim @group_of.size == @net.links.size
  claim every found in @loops { is_closed(@net, found.steps) }
  claim every run in 0..@group_of.size { (@group_of[run] is none) == not is_on_a_loop(@net, run) }
  claim every a in 0..@group_of.size {
    every b in 0..@group_of.size { (@group_of[a] == @group_of[b]) == are_alike(@net, a, b) }
  }
  claim every group: Size {
    (@group_sizes.get(group) else 0) == @group_of.count(other => other == group)
  }

pub fn Checks.of(take net: Network) -> Checks {
  claim result.net == old net

  forest = Forest.of(net)
  found = loops.find(net, forest)
  group_of = groups(loops_by_run(found, net.links.size))
  prove every a in 0..group_of.size {
    every b in 0..group_of.size { (group_of[a] == group_of[b]) == are_alike(net, a, b) }
  } by {
    same_positions(found, a, b)
  }

  var group_sizes = Map<Size, Int>()
  for group in group_of {
    if group is some(first) { group_sizes.increment(first) }
  }

  Checks { net, forest, loops: found, group_of, group_sizes }
}

// The positions of the loops that pass through a run, in order.
spec fn positions(all: [Loop], run: Int) -> [Int] {
  claim every position in result { 0 <= position < all.size }
  claim (result.size == 0) == every found in all { not passes(found, run) }

  last = all.last() else return []
  earlier = positions(all[..all.size - 1], run)
  if passes(last, run) { earlier + [all.size - 1] } else { earlier }
}

proof fn same_positions(all: [Loop], a: Int, b: Int) {
  claim (positions(all, a) == positions(all, b)) == are_in_same_loops(all, a, b)

  if all.size > 0 { same_positions(all[..all.size - 1], a, b) }
}

fn loops_by_run(all: [Loop], run_count: Size) -> List<List<Int>> {
  proved require every found in all { walks_each_run_once(found.steps) }

  claim result.size == run_count
  claim every run in 0..run_count { result[run] == positions(all, run) }

  var by_run = List.filled(run_count, List<Int>())
  for position, found in all {
    // Each run has the loops so far, and this loop adds its position to those that it walks.
    invariant every run in 0..run_count { by_run[run] == positions(all[..position], run) }

    spec before = by_run
    for at, step in found.steps {
      invariant every run in 0..run_count {
        if any i in 0..at { found.steps[i].run == run } {
          by_run[run] == before[run] + [position]
        } else {
          by_run[run] == before[run]
        }
      }

      by_run[step.run].push(position)
    }
  }

  by_run
}

// Returns, for each run, the first one that's in the same loops.
fn groups(by_run: [List<Int>]) -> List<Size?> {
  claim result.size == by_run.size
  claim every run in 0..by_run.size { (result[run] is none) == by_run[run].is_empty() }
  claim every a in 0..by_run.size {
    every b in 0..by_run.size { (result[a] == result[b]) == (by_run[a] == by_run[b]) }
  }

  var first_runs = Map<List<Int>, Size>(), group_of = List<Size?>()
  for run, through in by_run {
    invariant group_of.size == run
    invariant every key, first in first_runs { first < run and by_run[first] == key }
    invariant every done in 0..run {
      (group_of[done] is none) == by_run[done].is_empty()
        and group_of[done] == first_runs.get(by_run[done])
    }

    group_of.push(if through.is_empty() { none } else { first_runs.get_or_insert(through, run) })
  }

  group_of
}

// Returns a group for each suspect. Those of the runs are as in `group_of`. A mistake in a known
// height upsets the paths that lead from it to another, so those are its loops.
pub fn Checks.suspect_groups(self) -> BySuspect<Size?> {
  var by_marker = List.filled(@net.known.size, List<Int>())
  for position, found in @loops {
    (start, end) = found.end_markers(@net)
    if start == end { continue }
    by_marker[start].push(position)
    by_marker[end].push(position)
  }

  var runs = groups(loops_by_run(@loops, @net.links.size) + by_marker)
  known_heights = runs.split_off(@net.links.size)
  BySuspect { runs, known_heights }
}

pub fn Checks.group_size(self, group: Size) -> Int { @group_sizes[group] }

pub fn Checks.grade(self, run: Size) -> Grade {
  // **Unchecked.** A run is marked unchecked if it's on no loop, and only then.
  claim (result is :unchecked) == not is_on_a_loop(@net, run)

  // A run is only promised to be located if some loop tells it from each of the others.
  claim if result is not :unchecked {
    (result is :located)
      == every other in 0..@net.links.size { other == run or not are_alike(@net, run, other) }
  }

  group = @group_of[run] else return :unchecked
  if @group_size(group) == 1 { :located } else { :caught }
}

// Returns, for each node, the last unchecked run on the way to it from its root.
pub fn Checks.last_unchecked_runs(self) -> List<Size?> {
  var by_node = List<Size?>.filled(@net.node_count(), none)
  for node, arrival in @forest.arrivals {
    step = arrival.step else continue
    is_unchecked = @grade(step.run) is :unchecked
    by_node[node] = if is_unchecked { step.run } else { by_node[@net.start_node(step)] }
  }

  by_node
}

// Returns all of the runs in these groups, in order.
pub fn Checks.runs_in(self, wanted: Set<Size>) -> List<Size> {
  claim every run in result { run < @group_of.size }
  claim every run in 0..@group_of.size {
    result.has(run) == (@group_of[run] is some(group) and wanted.has(group))
  }

  var runs = List<Size>()
  for run, group_or_none in @group_of {
    if group_or_none is some(group) and wanted.has(group) { runs.push(run) }
  }

  runs
}
