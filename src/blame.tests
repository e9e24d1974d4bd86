import random
import ./adjustment
import ./network { Height, Network }
import ./networks

// Returns the verdict on a level network in which these runs are off by so many meters.
fn verdict_on(take net: Network, mistakes: [(Size, Height)]) -> Verdict {
  for (run, rise) in mistakes { net.links[run].rise = rise }
  Verdict.of(Fit.of(net), 2)
}

fn blamed(take net: Network, mistakes: [(Size, Height)]) -> List<List<Size>> {
  verdict_on(net, mistakes).findings.map(finding => finding.runs)
}

// In the models' numbering.
fn Finding.numbers(self, net: Network) -> List<Size> {
  @runs + @markers.map(marker => net.links.size + marker)
}

fn Finding.suspects(self) -> List<Suspect> {
  @runs.map(run => Suspect.run(run)) + @markers.map(marker => Suspect.known_height(marker))
}

fn repeated(times: Size) -> Network { networks.of(2, [0], List.filled(times, (0, 1))) }

test "a loop's runs are blamed together, once it's over its tolerance" {
  // The tolerance of 4 km is 3.29 × 2 mm × √4 = 13.16 mm.
  square = networks.of(5, [0], [(0, 1), (1, 2), (2, 3), (3, 0), (3, 4)])
  expect blamed(square, [(2, 0.0131), (4, 9)]).is_empty()
  expect blamed(square, [(2, 0.0132)]) == [[0, 1, 2, 3]]
}

test "a located mistake comes with its size and sign" {
  [finding] = verdict_on(repeated(3), [(1, -0.05)]).findings else panic("there's one finding")
  expect finding.runs == [1] and (finding.mistake_mm + 50.0).abs() < 1e-9
}

test "one of three equal runs is located as soon as its mistake shows" {
  // Against the mean of the other two, the tolerance is 3.29 × 2 mm × √1.5 = 8.06 mm.
  expect blamed(repeated(3), [(1, 0.008)]).is_empty()
  expect blamed(repeated(3), [(1, 0.0081)]) == [[1]]
}

test "measurements that point equally to two runs blame both" {
  expect blamed(repeated(3), [(0, -0.006), (2, 0.006)]) == [[0, 2]]
}

test "when three runs all disagree, any two could be the wrong ones" {
  findings = blamed(repeated(3), [(0, -0.05), (2, each(0.05, 0.2))])
  expect findings.map(runs => runs.size) == [2, 2]
  expect Set.of(findings[0] + findings[1]) == Set.of([0, 1, 2])
}

test "when half of the repeats disagree with the other half, all of them are blamed" {
  half = each(2, 3)
  findings = blamed(repeated(2 * half), List.filled_by(half, run => (run, 0.05)))
  expect findings.size == half and Set.of(findings.flat_map(runs => runs)).size == 2 * half
}

test "a ring that's leveled there and back doesn't say which section is wrong both ways" {
  ring = networks.of(3, [0], [(0, 1), (1, 0), (1, 2), (2, 1), (2, 0), (0, 2)])
  there = each(0, 2, 4)
  findings = blamed(ring, [(there, 0.05), (there + 1, -0.051)])
  expect findings.size == 2 and Set.of(findings.flat_map(runs => runs)).size == 6
}

test "two equal mistakes have rivals, even beside a third" {
  findings = blamed(repeated(5), [(0, 0.1), (1, 0.1), (2, each(-0.1, 0.3))])
  expect findings.size == 3 and findings.has([2])
  expect Set.of(findings.flat_map(runs => runs)).size == 5
}

test "equal mistakes have no rivals if more runs are against them" {
  expect blamed(repeated(5), [(0, 0.05), (1, 0.05)]).sorted() == [[0], [1]]
}

test "sizes count as equal as long as chance explains their difference" {
  // Each is sized against the other two runs, so the tolerance is 3.29 × 2 mm × √3 = 11.4 mm.
  expect blamed(repeated(4), [(0, 0.1), (1, 0.111)]).sorted() == [[0, 2, 3], [1, 2, 3]]
  expect blamed(repeated(4), [(0, 0.1), (1, 0.112)]).sorted() == [[0], [1]]
}

test "a mistake of the same size in another place doesn't share their rivals" {
  net = networks.of(3, [0], [(0, 1), (0, 1), (0, 1), (0, 1), (0, 2), (0, 2)])
  expect blamed(net, [(0, 0.05), (1, 0.05), (4, 0.05)]).has([4, 5])
}

test "two mistakes side by side each get their own size" {
  findings = verdict_on(repeated(4), [(0, 0.2), (1, -0.05)]).findings
  expect findings.map(finding => (finding.runs, finding.mistake_mm.round()))
    == [([0], 200.0), ([1], -50.0)]
}

test "a short run between two mistakes isn't blamed for them" {
  // Run 0 joins two markers that each have a wrong run and three right ones to the known height.
  spokes: List<(Size, Size)> = List.filled(4, (0, 1)) + List.filled(4, (0, 2))
  var net = networks.of(3, [0], [(1, 2)] + spokes)
  net.links[0].meters = 10
  (net.links[1].meters, net.links[5].meters) = (100, 100)
  expect blamed(net, [(1, 0.1), (5, -0.1)]).sorted() == [[1], [5]]
}

test "a run that looked worst at first is cleared if other mistakes explain it" {
  // Run 0 joins two markers that each have two wrong runs and four right ones to the known height.
  spokes: List<(Size, Size)> = List.filled(6, (0, 1)) + List.filled(6, (0, 2))
  var net = networks.of(3, [0], [(1, 2)] + spokes)
  net.links[0].meters = 10
  mistakes: List<(Size, Height)> = [(1, 0.1), (2, 0.1), (7, -0.1), (8, -0.1)]
  for (run, rise) in mistakes { net.links[run].rise = rise }

  expect Lineup.of(Fit.of(net)).worst_failure(2)?.suspect == Suspect.run(0)
  expect blamed(net, []).sorted() == [[1], [2], [7], [8]]

  // A larger mistake is found before run 0 is cleared, and is then sized again with its help. That
  // lowers its marker by 4/7 of run 0's rise.
  first = verdict_on(net, [(0, 0.0035), (3, 5)]).findings[0]
  expect first.runs == [3] and first.mistake_mm.round() == 5002.0
}

test "a long run only tells two short ones apart if the mistake is large" {
  var net = repeated(3)
  net.links[2].meters = 100_000
  expect blamed(net, [(0, 0.02)]) == [[0, 1]]
  expect blamed(net, [(0, 0.2)]) == [[0]]
}

test "equal mistakes in separate places are found separately" {
  net = networks.of(3, [0], [(0, 1), (0, 1), (0, 1), (0, 2), (0, 2), (0, 2)])
  expect blamed(net, [(1, 0.05), (5, 0.05)]).sorted() == [[1], [5]]
}

test "the search says so when it stops short" {
  count = each(max_findings, max_findings + 1)
  net = networks.of(count + 1, [0], List.filled_by(3 * count, run => (0, 1 + run / 3)))
  verdict = verdict_on(net, List.filled_by(count, marker => (3 * marker, 1)))
  expect verdict.findings.size == max_findings and verdict.has_more == (count > max_findings)

  // A mistake that's left over isn't taken for a rival of those that are listed.
  expect verdict.findings.all(finding => finding.runs.size == 1)
}

// A free marker, with two runs from each of these known heights.
fn hub(heights: [Height]) -> Network {
  var net =
    networks.of(heights.size + 1, [], List.filled_by(2 * heights.size, i => (i / 2, heights.size)))
  for marker, height in heights { net.known[marker] = height }
  net
}

fn suspected(take net: Network) -> List<List<Size>> {
  verdict_on(net, []).findings.map(finding => finding.markers)
}

test "a known height is named once it's over its tolerance" {
  // The others give it as well as 750 m would, so the tolerance is 3.29 × 2 mm × √0.75 = 5.698 mm.
  expect suspected(hub([0, 0, 0.0056])).is_empty()
  expect suspected(hub([0, 0, 0.0057])) == [[2]]
}

test "when half of the known heights disagree with the other half, all of them are named" {
  net = hub([0, 0, 0.05, 0.05])
  expect blamed(net, []) == [[], []]
  expect Set.of(suspected(net).flat_map(markers => markers)).size == 4
}

test "known heights and runs share the limit on mistakes" {
  count = each(max_findings, max_findings + 1)
  var net = hub(List.filled_by(30, i => Height.units(if i < 5 { 1000 * (i + 1) } else { 0 })))
  for i in 5..count { net.links[2 * i].rise = Height.units(10_000 * i) }
  verdict = verdict_on(net, [])
  expect verdict.findings.size == max_findings and verdict.has_more == (count > max_findings)
  expect verdict.markers().size == max_findings - (count - 5)
}

// The same network on level ground, with no mistakes.
fn flattened(take net: Network) -> Network {
  for edit link in net.links { link.rise = 0 }
  net.known = net.known.map(known => known.map(_ => Height.units(0)))
  net
}

test "one large mistake blames just its group, and nothing if it's unchecked" (seed: u64) {
  net = flattened(networks.arbitrary(seed))
  checked = Checks.of(net)
  for run, group in checked.group_of {
    expected: List<List<Size>> = if group is some(first) {
      [checked.runs_in(Set.of([first]))]
    } else {
      []
    }

    expect blamed(net, [(run, 10)]) == expected
  }
}

// Whether every loop closes exactly without these suspects.
fn is_explained_by(net: Network, wrong: [Int]) -> Bool {
  rest = networks.without(net, wrong)
  Checks.of(rest).loops.all(around => adjustment.mismatch(rest, around) == 0)
}

// This model tries every set of runs and known heights, the smallest first.
fn smallest_explanations(net: Network) -> List<List<Int>> {
  count = net.links.size + net.known.size
  var sets: List<List<Int>> = [[]]
  while not sets.any(wrong => is_explained_by(net, wrong)) {
    sets = sets.flat_map(wrong => List.filled_by(wrong.first() else count, next => [next] + wrong))
  }

  sets.filter(wrong => is_explained_by(net, wrong))
}

fn with_two_mistakes(seed: u64) -> Network {
  var net = flattened(networks.arbitrary(seed, max_markers: 5)), rng = random.new(~seed)
  sizes: List<Height> = [10, -10, 10, -10, 17, -20]
  for _ in 0..2 {
    (marker, size) = (rng.below(net.known.size), sizes[rng.below(sizes.size)])
    if net.links.is_empty() or rng.below(3) == 0 {
      net.known[marker] = size
    } else {
      net.links[rng.below(net.links.size)].rise = size
    }
  }

  net
}

test "two large mistakes blame every suspect of every smallest explanation" (seed: u64) {
  net = with_two_mistakes(seed)
  findings = verdict_on(net, []).findings.map(finding => finding.numbers(net))
  explanations = smallest_explanations(net)
  for suspect in 0..net.links.size + net.known.size {
    is_blamed = findings.any(named => named.has(suspect))
    if explanations.any(wrong => wrong.has(suspect)) {
      expect is_blamed
    } else if findings.size == explanations[0].size {
      // The search doesn't always find the fewest mistakes, but when it does it blames no others.
      expect not is_blamed
    }
  }
}

// Whether nothing fails, once some one suspect of each finding is set aside along with `chosen`.
fn can_explain(all: Lineup, findings: [Finding], chosen: [Suspect]) -> Bool {
  first = findings.first() else return all.without(chosen).worst_failure(2) is none
  first.suspects()
    .any(suspect => not chosen.has(suspect) and can_explain(all, findings[1..], chosen + [suspect]))
}

fn expect_explained(take net: Network) {
  fit = Fit.of(net)
  (verdict, all) = (Verdict.of(fit, 2), Lineup.of(fit))
  expect verdict.findings.is_empty() == (all.worst_failure(2) is none)
  expect verdict.has_more or can_explain(all, verdict.findings, [])
}

test "any number of mistakes ends in a verdict that explains them, or says there are more" (
  seed: u64,
) {
  expect_explained(networks.arbitrary(seed))
}

test "a verdict explains the mismatches, even where its other suspects are needed as evidence" {
  expect_explained(networks.arbitrary(758330796899129182))
}

test "among honest errors, false alarms are rare and the guilty run is seldom cleared" {
  var rng = random.new(1), false_alarms = 0, cleared = 0
  for _ in 0..500 {
    var net = networks.of(4, [0], [(0, 1), (0, 2), (0, 3), (1, 2), (2, 3), (3, 1)])
    for edit link in net.links {
      // Twelve uniform numbers add up to a nearly normal one, here with 2 mm of standard error.
      link.rise = Height.units((List.filled_by(12, _ => rng.below(2001) - 1000).sum()) / 100)
    }

    if not blamed(net, []).is_empty() { false_alarms += 1 }
    net.links[3].rise += 0.012
    verdict = verdict_on(net, [])
    if not verdict.findings.is_empty() and not verdict.blames(3) { cleared += 1 }
  }

  expect false_alarms <= 8 and cleared <= 8
}
