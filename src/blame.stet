// Finds the runs and known heights to blame for mismatches that are too large to be chance, by
// Baarda's data snooping: the group of suspects that best explains them is blamed and set aside,
// and the rest are tested again.
import ./checks { Checks }
import ./fit { Fit, GroupTest }
import ./loops { are_alike }
import ./network { Network }
import ./rivals { Doubt, SignedSuspect }
import ./survey { Accuracy }
import ./suspect { BySuspect, Suspect }
import ./tolerance

// A group whose score is this close to the best can't be ruled out. With this margin, a given rival
// wrongly clears the guilty group less than once in a hundred times.
const rival_margin = 6.0

// Each finding takes two more adjustments, and the more there are, the less sure each is.
pub const max_findings = 10

// The tests of a Fit, and those of its known heights too.
data Lineup {
  net: Network,
  group_of: BySuspect<Size?>,
  is_high: BySuspect<Bool>,     // whether it would be too high, if it were to blame
  tests: Map<Size, GroupTest>,  // by group
}

fn Lineup.of(fit: Fit) -> Lineup {
  net = fit.checks.net
  var lineup = Lineup {
    net,
    group_of: fit.checks.suspect_groups(),
    is_high: BySuspect {
      runs: fit.adjusted.corrections_mm.map(mm => mm < 0.0),
      known_heights: List.filled(net.known.size, false),
    },
    tests: fit.tests,
  }

  var joined = List<Size>(), groups = List<Size>()
  for marker, group_or_none in lineup.group_of.known_heights {
    groups.push(group_or_none else continue)
    joined.push(marker)
  }

  for i, excess in fit.adjusted.excesses(net, joined) {
    lineup.is_high.known_heights[joined[i]] = excess.mm > 0.0

    // A group has one test, which is by its first known height only if it has no run.
    _ = lineup.tests.get_or_insert(groups[i], GroupTest {
      suspect: :known_height(joined[i]),
      loop_meters: excess.meters,
      mistake_mm: excess.mm,
    })
  }

  lineup
}

// Returns none if the suspect is unchecked.
fn Lineup.test_of(self, suspect: Suspect) -> GroupTest? { @tests[try @group_of.at(suspect)] }

// Tests a copy of the network, in which these runs are unused and these known heights are free.
fn Lineup.without(self, left_out: [Suspect]) -> Lineup {
  if left_out.is_empty() { return self }
  var net = copy @net
  for suspect in left_out {
    match suspect {
      :run(run) => net.links[run].is_used = false
      :known_height(marker) => net.known[marker] = none
    }
  }

  Lineup.of(Fit.of(net))
}

// Returns the positions at which `group_of` has one of these groups.
fn members(group_of: [Size?], groups: Set<Size>) -> List<Size> {
  List
    .filled_by(group_of.size, i => Size(i))
    .filter(i => group_of[i] is some(group) and groups.has(group))
}

// One mistake, which is in the known height of one of these markers, or in one of these runs. Its
// sign only means something if there's just one suspect.
pub data Finding { markers: List<Size>, runs: List<Size>, mistake_mm: F64 }

// `has_more` says that the findings leave some mismatch unexplained.
pub data Verdict { findings: List<Finding> = [], has_more: Bool = false }

pub fn Verdict.blames(self, run: Size) -> Bool { @findings.any(finding => finding.runs.has(run)) }

// Returns the markers whose known heights are suspected.
pub fn Verdict.markers(self) -> List<Size> { @findings.flat_map(finding => finding.markers) }

// Whether none of the runs is unchecked, and they include all that are in the same loops as any
// one.
pub spec fn is_fair(checked: Checks, runs: [Size]) -> Bool {
  every a in 0..checked.group_of.size {
    if runs.has(a) {
      checked.group_of[a] is not none and every b in 0..checked.group_of.size {
        if are_alike(checked.net, a, b) { runs.has(b) }
      }
    }
  }
}

// A suspect that's set aside. Any one of `stand_ins` could take its place, with the other mistakes
// left where they are.
data Mistake { signed: SignedSuspect, tested: GroupTest, stand_ins: List<Suspect> }

// Whether chance explains the difference in their sizes.
fn Mistake.has_size_of(self, other: Mistake, accuracy: Accuracy) -> Bool {
  difference_mm = @tested.mistake_mm.abs() - other.tested.mistake_mm.abs()
  difference_mm.abs()
    <= tolerance.tolerance_mm(accuracy, @tested.loop_meters + other.tested.loop_meters)
}

// Returns the sets of mistakes to look for rivals of: any two of one size, and all of one size.
fn equal_sets(mistakes: [Mistake], accuracy: Accuracy) -> List<List<SignedSuspect>> {
  var sets = List<List<SignedSuspect>>()
  for i, mistake in mistakes {
    for earlier in mistakes[..i] {
      if earlier.has_size_of(mistake, accuracy) { sets.push([earlier.signed, mistake.signed]) }
    }

    equal = mistakes.filter(other => other.has_size_of(mistake, accuracy))
    if equal.size > 2 { sets.push_unique(equal.map(other => other.signed)) }
  }

  sets
}

pub fn Verdict.of(fit: Fit, accuracy: Accuracy) -> Verdict {
  // **Together.** Runs whose errors can't be told apart are blamed together.
  claim every finding in result.findings { is_fair(fit.checks, finding.runs) }

  all = Lineup.of(fit)
  var set_aside = List<Suspect>(), rest = copy all
  while set_aside.size < max_findings and worst_failure(rest, accuracy) is some(worst) {
    set_aside.push(worst.suspect)
    rest = all.without(set_aside)
  }

  // Each one is now judged with all of the others set aside. That can merge its group with others,
  // as when two of three runs are wrong and nothing says which two. It never splits a group.
  var mistakes = List<Mistake>()
  while set_aside.get(mistakes.size) is some(suspect) {
    others = set_aside.filter(other => other != suspect)
    alone = all.without(others)
    tested = alone.test_of(suspect) else panic("each was still checked when it was set aside")
    if tested.is_failed(accuracy) {
      mistakes.push(Mistake {
        signed: SignedSuspect { suspect, is_high: alone.is_high.at(suspect) },
        tested,
        stand_ins: stand_ins_for(tested, alone, rest, accuracy),
      })
    } else {
      // The others explain it, so it's cleared, and they're judged again.
      (set_aside, rest) = (others, alone)
      mistakes.clear()
    }
  }

  // Mistakes of one size may also move together, to places where none of them could move alone.
  doubts =
    equal_sets(mistakes, accuracy).map(equal => Doubt.of(all.net, all.group_of, equal, set_aside))
  var findings = List<Finding>()
  for mistake in mistakes {
    var named = copy mistake.stand_ins
    for doubt in doubts {
      if doubt.mistakes.has(mistake.signed.suspect) { named.extend(doubt.rivals) }
    }

    groups = Set.of(named.filter_map(suspect => all.group_of.at(suspect)))
    findings.push(Finding {
      markers: members(all.group_of.known_heights, groups),
      runs: fit.checks.runs_in(groups),
      mistake_mm: mistake.tested.mistake_mm,
    })
  }

  Verdict { findings, has_more: worst_failure(rest, accuracy) is not none }
}

fn worst_failure(lineup: Lineup, accuracy: Accuracy) -> GroupTest? {
  tests = lineup.tests.values()
  worst = try tests.max_by(group => group.score(accuracy))
  if worst.is_failed(accuracy) { worst } else { none }
}

// Returns the suspects of the worst group and of its rivals. A rival explains the mismatches nearly
// as well, and it's the same mismatches, since most of its score goes once the worst is set aside.
fn stand_ins_for(
  worst: GroupTest,
  before: Lineup,
  after: Lineup,
  accuracy: Accuracy,
) -> List<Suspect> {
  var groups = Set<Size>()
  for group, tested in before.tests {
    score = tested.score(accuracy)
    score_after = after.test_of(tested.suspect).map(later => later.score(accuracy)) else 0.0
    if score >= worst.score(accuracy) - rival_margin and score_after < score / 2.0 {
      groups.add(group)
    }
  }

  before.group_of.suspects_where(group => group is some(found) and groups.has(found))
}
