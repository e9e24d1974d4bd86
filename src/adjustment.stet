// Adjusts the heights to fit the measured rises as well as they can, trusting short runs more.
import ./checks { Checks }
import ./loops { Loop }
import ./network { Elevation, Network, Step, ground }
import ./paths { Forest }
import ./solver { Solver, Variances }

// How much of a measured rise is left once the known heights at its ends are allowed for.
fn unexplained_rise(net: Network, step: Step) -> Elevation {
  link = net.links[step.run]
  rise: Elevation = link.rise + (net.known[link.from] else 0) - (net.known[link.to] else 0)
  if step.is_forward { rise } else { -rise }
}

// How much too high a height comes back, when it's carried around the loop.
pub fn mismatch(net: Network, around: Loop) -> Elevation {
  around.steps.sum(step => unexplained_rise(net, step))
}

pub fn to_mm(value: Elevation) -> F64 { F64(value.units) / 10.0 }

pub type Adjustment {
  pub readonly heights: List<Elevation?>,  // by marker, and none if no known height reaches it
  pub readonly corrections_mm: List<F64>,  // by run: what's added to its rise, or 0 if it's unused
  pub readonly variances: Variances,
  equations: Solver,
}

pub spec fn keeps_fixed_heights(net: Network, adjusted: Adjustment) -> Bool {
  adjusted.heights.size == net.known.size and every marker in 0..net.known.size {
    if net.known[marker] is some(fixed) { adjusted.heights[marker] == fixed }
  }
}

pub fn Adjustment.of(checked: Checks) -> Adjustment {
  // **Fixed heights.** Adjustment never changes one.
  claim keeps_fixed_heights(checked.net, result)

  // Heights are first carried along the forest exactly, so that only small shifts need floats.
  net = checked.net
  carried = carried_heights(net, checked.forest)
  gaps_mm = List.filled_by(net.links.size, run => {
    (from, to) = net.ends(run)
    to_mm(unexplained_rise(net, Step { run, is_forward: true }) + carried[from] - carried[to])
  })

  equations = Solver.of(net)
  shifts_mm = equations.solve(pulls(net, gaps_mm))
  corrections_mm = List.filled_by(net.links.size, run => {
    (from, to) = net.ends(run)
    if net.links[run].is_used { shifts_mm[to] - shifts_mm[from] - gaps_mm[run] } else { 0.0 }
  })

  var heights = List<Elevation?>()
  for marker, known in net.known {
    node = net.node(marker)
    heights.push(match known {
      some(fixed) => fixed
      none if checked.forest.roots[node] == ground => carried[node] + from_mm(shifts_mm[node])
      none => none
    })
  }

  Adjustment { heights, corrections_mm, variances: equations.variances(), equations }
}

fn from_mm(mm: F64) -> Elevation {
  Elevation.units((mm * 10.0).round().to_int() else panic("a shift is at most the sum of the gaps"))
}

fn carried_heights(net: Network, forest: Forest) -> List<Elevation> {
  var carried = List.filled(net.node_count(), Elevation.units(0))
  for node, arrival in forest.arrivals {
    step = arrival.step else continue
    carried[node] = carried[net.start_node(step)] + unexplained_rise(net, step)
  }

  carried
}

// How hard the runs pull each node up, to close their gaps.
fn pulls(net: Network, gaps_mm: [F64]) -> List<F64> {
  var by_node = List.filled(net.node_count(), 0.0)
  for run, link in net.links {
    if not link.is_used { continue }
    (from, to) = net.ends(run)
    by_node[to] += gaps_mm[run] / F64(link.meters)
    by_node[from] -= gaps_mm[run] / F64(link.meters)
  }

  by_node
}

// The part of a mistake in this run that shows in its own correction, from 0 if it's unchecked to 1
// if it joins two known heights. Surveyors call this its redundancy number.
pub fn Adjustment.redundancy(self, net: Network, run: Size) -> F64 {
  (from, to) = net.ends(run)
  1.0 - @variances.between(from, to) / F64(net.links[run].meters)
}

// How much higher a known height is than the measured runs and the other known heights would make
// it, and the length of a single run that would be as good as all of those.
pub data Excess { mm: F64, meters: F64 }

// Returns one for each of these markers, which have known heights. Used runs have to join each to
// another known height. It's the same as freeing each in turn, without adjusting again.
pub fn Adjustment.excesses(self, net: Network, markers: [Size]) -> List<Excess> {
  var ties = List.filled(net.known.size, List<(Size, F64)>())
  var pushes = List.filled(net.known.size, 0.0)
  for run, link in net.links {
    if not link.is_used { continue }
    weight = 1.0 / F64(link.meters)
    ties[link.to].push((net.node(link.from), weight))
    ties[link.from].push((net.node(link.to), weight))
    pushes[link.to] += @corrections_mm[run] * weight
    pushes[link.from] -= @corrections_mm[run] * weight
  }

  // A marker is held by the weight of its runs, less what's lost because their far ends can move.
  losses = @equations.variances_of_sums(markers.map(marker => ties[marker]))
  List.filled_by(markers.size, i => {
    meters = 1.0 / (ties[markers[i]].sum(((_, weight)) => weight) - losses[i])
    Excess { mm: pushes[markers[i]] * meters, meters }
  })
}
