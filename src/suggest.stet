// Suggests short runs to add to a plan.
//
// A new run closes one new loop, whichever way back is taken. That loop checks the unchecked runs
// on it, and splits each group into the runs that are on it and those that aren't. So a candidate
// is judged by one walk through the forest, with no new analysis.
import ./checks { Checks }
import ./grid { Square }
import ./network { ground }
import ./survey { Distance, Run, Survey }

// How many of a marker's neighbors along the roads are tried.
const neighbors_tried = 6

const max_suggestions = 20

// What a new run would do for the markers and runs that are already there.
pub data Gain {
  tied: Size = 0,      // markers that it connects to a known height
  caught: Size = 0,    // runs that are no longer unchecked
  located: Size = 0,   // runs that become located
  narrowed: Size = 0,  // runs whose group gets smaller, including those
  bits: F64 = 0.0,     // how much less doubt there is about the guilty run, over all of them
}

// `meters` is the length that the run would have: `given_meters`, or else its length on the map.
pub data Suggestion { route: List<Square>, given_meters: Distance?, meters: Int, gain: Gain }

// A height that's missing matters most, and then one that's unchecked. Among runs that help in the
// same way, the best does the most for its length.
fn Suggestion.rank(self) -> (Int, F64) {
  (need, amount) = if @gain.tied > 0 {
    (0, F64(@gain.tied))
  } else if @gain.caught > 0 {
    (1, F64(@gain.caught))
  } else {
    (2, @gain.bits)
  }

  (need, -amount / F64(@meters))
}

// Returns the best runs to add next. Each is judged as if it were the only addition.
pub fn best(current: Survey, plan: Checks) -> List<Suggestion> {
  var part_sizes = Map<Size, Int>()
  for root in plan.forest.roots { part_sizes.increment(root) }

  var found = List<Suggestion>()
  for (from, to), run in candidates(current, plan) {
    gain = gain_of(plan, part_sizes, plan.net.node(from), plan.net.node(to))
    if gain.tied + gain.caught + gain.narrowed == 0 { continue }
    found.push(Suggestion {
      route: run.route,
      given_meters: run.meters,
      meters: current.run_meters(run),
      gain,
    })
  }

  found.sort_by(suggestion => suggestion.rank())
  found.truncate(max_suggestions)
  found
}

// Returns a run by the shortest known route for each pair of markers that are neighbors, share a
// run or make the shortest tie. Where runs already take that route, it's the lowest-numbered one.
fn candidates(current: Survey, plan: Checks) -> Map<(Size, Size), Run> {
  var runs = copy current.runs
  for square, _ in current.markers {
    routes = grid.routes_to_nearest(
      current.roads,
      [square],
      neighbors_tried,
      other => other != square and current.markers.has(other),
    )
    for route in take routes { runs.push(Run { route }) }
  }

  if shortest_tie(current, plan) is some(route) { runs.push(Run { route }) }

  // The sort is stable, so a run that's there comes before any later one on its route.
  runs.sort_by(run => run.route.size)
  var by_pair = Map<(Size, Size), Run>()
  for run in take runs {
    (a, b) = (current.marker_number(run.start()), current.marker_number(run.end()))
    _ = by_pair.get_or_insert((min(a, b), max(a, b)), run)
  }

  by_pair
}

// Returns the shortest way by road from any marker that's tied to a known height to any that isn't.
fn shortest_tie(current: Survey, plan: Checks) -> List<Square>? {
  var tied = List<Square>(), untied = Set<Square>()
  for marker, square in current.markers.keys() {
    if plan.forest.roots[plan.net.node(marker)] == ground {
      tied.push(square)
    } else {
      untied.add(square)
    }
  }

  grid.routes_to_nearest(current.roads, tied, 1, square => untied.has(square)).first()
}

fn gain_of(plan: Checks, part_sizes: Map<Size, Int>, from: Size, to: Size) -> Gain {
  (from_root, to_root) = (plan.forest.roots[from], plan.forest.roots[to])
  if from_root != to_root {
    if from_root == ground { return Gain { tied: part_sizes[to_root] } }
    if to_root == ground { return Gain { tied: part_sizes[from_root] } }
    return Gain {}
  }

  var gain = Gain {}, on_loop_by_group = Map<Size, Int>()
  for run in plan.forest.runs_between(plan.net, from, to) {
    if plan.group_of[run] is some(group) {
      on_loop_by_group.increment(group)
    } else {
      gain.caught += 1
    }
  }

  for group, on_loop in on_loop_by_group {
    size = plan.group_size(group)
    if on_loop == size { continue }
    gain.narrowed += size
    gain.located += [on_loop, size - on_loop].count(side => side == 1)
    gain.bits += doubt(size) - doubt(on_loop) - doubt(size - on_loop)
  }

  gain
}

// The bits that it takes to name the guilty run, for a mistake in each of a group's runs.
fn doubt(group_size: Int) -> F64 { F64(group_size) * F64(group_size).log2() }
