import random
import ./network { Link }
import ./networks

fn adjusted(net: Network) -> Adjustment { Adjustment.of(Checks.of(net)) }
fn is_close(a: F64, b: F64) -> Bool { (a - b).abs() <= 1e-6 * max(1.0, b.abs()) }

test "a mismatch is shared out by length, so the short run moves least" {
  net = Network {
    known: [10, none, 12, none],
    links: [
      Link { from: 0, to: 1, meters: 1000, rise: 1.004 },
      Link { from: 2, to: 1, meters: 3000, rise: -1.004 },
    ],
  }

  result = adjusted(net)
  expect mismatch(net, Checks.of(net).loops[0]).abs() == 0.008
  expect result.heights == [10, 11.002, 12, none]
  expect is_close(result.corrections_mm[0], -2.0) and is_close(result.corrections_mm[1], 6.0)
  expect is_close(result.redundancy(net, 0), 0.25)
    and is_close(result.variances.from_ground[2], 750.0)
}

test "a run between known heights takes all of its mismatch" {
  net = Network { known: [5, 6], links: [Link { from: 0, to: 1, meters: 1, rise: 3 }] }
  expect adjusted(net).heights == [5, 6] and adjusted(net).corrections_mm == [-2000.0]
  expect mismatch(net, Checks.of(net).loops[0]) == 2
}

test "the shortest and longest runs keep their precision in one loop" {
  net = Network {
    known: [100_000, none, none],
    links: [
      Link { from: 0, to: 1, meters: 40_000_000, rise: 100_000 },
      Link { from: 1, to: 2, meters: 1, rise: 0.0001 },
      Link { from: 2, to: 0, meters: 39_999_999, rise: -99_999.9999 },
    ],
  }

  expect adjusted(net).heights == [100_000, 199_999.9999, 200_000]
  expect is_close(adjusted(net).redundancy(net, 1) * 80_000_000.0, 1.0)
}

// The textbook way: each free marker moves to the weighted mean of what its runs say, until nothing
// moves. It returns millimeters.
fn relaxed_heights(net: Network) -> List<F64> {
  var heights = net.known.map(known => F64((known else 0).units) / 10.0)
  for _ in 0..100_000 {
    var moved = 0.0
    for marker, known in net.known {
      var total = 0.0, weight = 0.0
      for link in net.links {
        if not link.is_used or (link.from != marker and link.to != marker) { continue }
        rise = F64(link.rise.units) / 10.0
        says = if link.to == marker { heights[link.from] + rise } else { heights[link.to] - rise }
        total += says / F64(link.meters)
        weight += 1.0 / F64(link.meters)
      }

      if known is not none or weight == 0.0 { continue }
      moved += (replace(edit heights[marker], total / weight) - total / weight).abs()
    }

    if moved < 1e-10 { break }
  }

  heights
}

test "heights and corrections agree with the textbook way" (seed: u64) {
  net = networks.arbitrary(seed)
  (result, expected, parts) = (adjusted(net), relaxed_heights(net), networks.parts(net, []))
  for marker, height in result.heights {
    expect (height is none) == (parts[marker] >= 0)
    if height is some(found) {
      expect (F64(found.units) / 10.0 - expected[marker]).abs() <= 0.050001
    }
  }

  for run, link in net.links {
    if not link.is_used { continue }
    correction = expected[link.to] - expected[link.from] - F64(link.rise.units) / 10.0
    expect is_close(result.corrections_mm[run], correction)
  }
}

test "redundancies and variances agree with nudging each run" (seed: u64) {
  net = networks.arbitrary(seed)
  (result, before) = (adjusted(net), relaxed_heights(net))
  var variances = List.filled(net.known.size, 0.0)
  for run, link in net.links {
    if not link.is_used { continue }
    var nudged = copy net
    nudged.links[run].rise += 0.001
    after = relaxed_heights(nudged)
    moves = List.filled_by(after.size, marker => after[marker] - before[marker])
    expect is_close(result.redundancy(net, run), 1.0 - (moves[link.to] - moves[link.from]))
    for marker, move in moves { variances[marker] += move * move * F64(link.meters) }
  }

  for marker, height in result.heights {
    if height is none { continue }
    expect is_close(result.variances.from_ground[net.node(marker)], variances[marker])
  }
}

// This needs no model, so it can try networks that are too large and uneven for the textbook way.
// The fit is the best one just if no free marker is pulled up or down by its runs' corrections.
test "no marker of a large network could move and fit better" (seed: u64) {
  var net = networks.arbitrary(seed, max_markers: 60, max_runs: 150), rng = random.new(seed)
  for edit link in net.links { link.meters = Int(10).pow(rng.below(6)) * (1 + rng.below(9)) }

  result = adjusted(net)
  var pulls_mm = List.filled(net.known.size, 0.0), weights = List.filled(net.known.size, 0.0)
  for run, link in net.links {
    if not link.is_used { continue }
    correction = result.corrections_mm[run]
    for (marker, sign) in [(link.to, 1.0), (link.from, -1.0)] {
      pulls_mm[marker] += sign * correction / F64(link.meters)
      weights[marker] += 1.0 / F64(link.meters)
    }

    // The corrected rise is the difference of the heights, each of which is rounded to 0.1 mm.
    (some(from), some(to)) = (result.heights[link.from], result.heights[link.to]) else continue
    expect (F64((to - from - link.rise).units) / 10.0 - correction).abs() <= 0.100001
  }

  for marker, known in net.known {
    if known is none { expect pulls_mm[marker].abs() <= 1e-6 * weights[marker] }
  }
}

test "a known height's excess agrees with freeing it" (seed: u64) {
  net = networks.arbitrary(seed)
  joined = List
    .filled_by(net.known.size, marker => Size(marker))
    .filter(marker => not networks.alike(net, net.links.size + marker).is_empty())
  for i, excess in adjusted(net).excesses(net, joined) {
    freed = networks.without(net, [net.links.size + joined[i]])
    entered = net.known[joined[i]] else panic("a free marker is never checked")
    expect is_close(excess.mm, to_mm(entered) - relaxed_heights(freed)[joined[i]])
    expect is_close(excess.meters, adjusted(freed).variances.from_ground[freed.node(joined[i])])
  }
}

test "a known height's excess keeps its precision between the shortest and longest runs" {
  net = Network {
    known: [100, none, 0],
    links: [Link { from: 0, to: 1, meters: 1 }, Link { from: 1, to: 2, meters: 39_999_999 }],
  }

  [first, last] = adjusted(net).excesses(net, [0, 2]) else panic("there's one for each marker")
  expect is_close(first.mm, 100_000.0) and is_close(first.meters, 40_000_000.0)
  expect is_close(last.mm, -100_000.0) and is_close(last.meters, 40_000_000.0)
}
