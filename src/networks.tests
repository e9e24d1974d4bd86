// Networks for the tests of other modules.
import random
import ./network { Height, Link, Network }

// Returns a level network of 1 km runs, whose known heights are 0.
pub fn of(markers: Size, fixed: [Size], runs: [(Size, Size)]) -> Network {
  Network {
    known: List.filled_by(markers, marker => if fixed.has(marker) {
      some(Height.units(0))
    } else {
      none
    }),
    links: runs.map(((from, to)) => Link { from, to, meters: 1000 }),
  }
}

// Returns a network that may have repeated runs, unused runs, spurs and separate parts. Its
// heights and rises are unrelated to each other.
pub fn arbitrary(seed: u64, max_markers: Size = 8, max_runs: Size = 11) -> Network {
  var rng = random.new(seed), net = Network { known: [], links: [] }
  markers = 2 + rng.below(max_markers - 1)
  for _ in 0..markers {
    net.known.push(if rng.below(4) == 0 { some(Height.units(rng.below(2000))) } else { none })
  }

  for _ in 0..rng.below(max_runs + 1) {
    from = rng.below(markers)
    net.links.push(Link {
      from,
      to: (from + 1 + rng.below(markers - 1)) % markers,
      meters: 100 + 100 * rng.below(30),
      rise: Height.units(rng.below(2000) - 1000),
      is_used: rng.below(8) > 0,
    })
  }

  net
}

// Returns a label for each marker, which it shares with those that a height can be carried to, over
// the used runs that aren't left out.
pub fn parts(net: Network, left_out: [Size]) -> List<Int> {
  var labels = List.filled_by(net.known.size, i => if net.known[i] is none { Int(i) } else { -1 })
  for _ in 0..net.known.size {
    for run, link in net.links {
      if not link.is_used or left_out.has(run) { continue }
      lower = min(labels[link.from], labels[link.to])
      (labels[link.from], labels[link.to]) = (lower, lower)
    }
  }

  labels
}

// Returns how many independent loops there are, by Euler's count.
pub fn loop_count(net: Network, left_out: [Size]) -> Int {
  runs = List
    .filled_by(net.links.size, run => run)
    .count(run => net.links[run].is_used and not left_out.has(run))
  floating_parts = Set.of(parts(net, left_out)).count(label => label >= 0)
  runs - net.known.count(height => height is none) + floating_parts
}

// Returns the network without these suspects. Their runs are unused, and their heights are freed.
// The models number the suspects, with the runs first and then one for each marker.
pub fn without(take net: Network, suspects: [Int]) -> Network {
  for suspect in suspects {
    if suspect < net.links.size {
      net.links[suspect].is_used = false
    } else {
      net.known[suspect - net.links.size] = none
    }
  }

  net
}

// Returns the suspects that no loop tells from this one, or none at all if it's unchecked. It
// doesn't look for loops. It takes runs and known heights away, and counts how many loops are left.
pub fn alike(net: Network, suspect: Int) -> List<Int> {
  all = loop_count(net, [])
  if loop_count(without(net, [suspect]), []) == all { return [] }
  List
    .filled_by(net.links.size + net.known.size, other => Int(other))
    .filter(
      other => loop_count(without(net, [other]), []) < all
        and loop_count(without(net, [suspect, other]), []) == all - 1
    )
}
