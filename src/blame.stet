// Finds the runs to blame for mismatches that are too large to be chance, by Baarda's data
// snooping: the group of runs that best explains them is blamed and set aside, and the rest are
// tested again.
import ./adjustment { Adjustment, keeps_fixed_heights }
import ./checks { Checks }
import ./loops { are_alike }
import ./network { Network, Step }
import ./rivals { Doubt }
import ./survey { Accuracy }

// Chance exceeds this many standard errors once in a thousand times.
const limit = 3.29

// A group whose score is this close to the best can't be ruled out. With this margin, a given rival
// wrongly clears the guilty group less than once in a hundred times.
const rival_margin = 6.0

// Each finding takes two more adjustments, and the more there are, the less sure each is.
pub const max_findings = 10

pub fn standard_error_mm(accuracy: Accuracy, meters: F64) -> F64 {
  F64(accuracy.units) / 100.0 * (meters / 1000.0).sqrt()
}

// The largest mismatch that chance explains in a loop of this length.
pub fn tolerance_mm(accuracy: Accuracy, meters: F64) -> F64 {
  limit * standard_error_mm(accuracy, meters)
}

// A group is tested as one loop, made of its own runs and the rest of the network. `mistake_mm` is
// how much too high the rise of `run`, its longest, would be if that were to blame.
pub data GroupTest { run: Size, loop_meters: F64, mistake_mm: F64 }

// The square of the mistake in standard errors, which is also how much of the misfit it explains.
fn GroupTest.score(self, accuracy: Accuracy) -> F64 {
  (@mistake_mm / standard_error_mm(accuracy, @loop_meters)).powi(2)
}

fn GroupTest.is_failed(self, accuracy: Accuracy) -> Bool { @score(accuracy) > limit * limit }

// A network with its checks, its adjustment and a test for each group.
pub type Fit {
  pub readonly checks: Checks,
  pub readonly adjusted: Adjustment,
  tests: Map<Size, GroupTest>,
}
  claim keeps_fixed_heights(@checks.net, @adjusted)

pub fn Fit.of(take net: Network) -> Fit {
  claim result.checks.net == old net

  checked = Checks.of(net)
  adjusted = Adjustment.of(checked)
  links = checked.net.links
  var tests = Map<Size, GroupTest>()
  for run, link in links {
    group = checked.group_of[run] else continue
    if tests.get(group) is some(other) and links[other.run].meters >= link.meters { continue }
    redundancy = adjusted.redundancy(checked.net, run)
    tests[group] = GroupTest {
      run,
      loop_meters: F64(link.meters) / redundancy,
      mistake_mm: -adjusted.corrections_mm[run] / redundancy,
    }
  }

  Fit { checks: checked, adjusted, tests }
}

// Returns none if the run is unchecked.
pub fn Fit.test_of(self, run: Size) -> GroupTest? { @tests[try @checks.group_of[run]] }

fn Fit.without(self, runs: [Size]) -> Fit {
  if runs.is_empty() { return self }
  var net = copy @checks.net
  for run in runs { net.links[run].is_used = false }
  Fit.of(net)
}

// One mistake, which is in one of these runs. Its sign only means something if there's just one.
pub data Finding { runs: List<Size>, mistake_mm: F64 }

// `has_more` says that the findings leave some mismatch unexplained.
pub data Verdict { findings: List<Finding> = [], has_more: Bool = false }

pub fn Verdict.blames(self, run: Size) -> Bool { @findings.any(finding => finding.runs.has(run)) }

// Whether none of the runs is unchecked, and they include all that are in the same loops as any
// one.
spec fn is_fair(checked: Checks, runs: [Size]) -> Bool {
  every a in 0..checked.group_of.size {
    if runs.has(a) {
      checked.group_of[a] is not none and every b in 0..checked.group_of.size {
        if are_alike(checked.net, a, b) { runs.has(b) }
      }
    }
  }
}

// A run that's set aside, walked the way that makes it too high. Any one of `suspects` could take
// its place, with the other mistakes left where they are.
data Mistake { step: Step, tested: GroupTest, suspects: List<Size> }

// Whether chance explains the difference in their sizes.
fn Mistake.has_size_of(self, other: Mistake, accuracy: Accuracy) -> Bool {
  difference_mm = @tested.mistake_mm.abs() - other.tested.mistake_mm.abs()
  difference_mm.abs() <= tolerance_mm(accuracy, @tested.loop_meters + other.tested.loop_meters)
}

// Returns the sets of mistakes to look for rivals of: any two of one size, and all of one size.
fn equal_sets(mistakes: [Mistake], accuracy: Accuracy) -> List<List<Step>> {
  var sets = List<List<Step>>()
  for i, mistake in mistakes {
    for earlier in mistakes[..i] {
      if earlier.has_size_of(mistake, accuracy) { sets.push([earlier.step, mistake.step]) }
    }

    equal = mistakes.filter(other => other.has_size_of(mistake, accuracy))
    if equal.size > 2 { sets.push_unique(equal.map(other => other.step)) }
  }

  sets
}

pub fn Verdict.of(all: Fit, accuracy: Accuracy) -> Verdict {
  // **Together.** Runs whose errors can't be told apart are blamed together.
  claim every finding in result.findings { is_fair(all.checks, finding.runs) }

  var set_aside = List<Size>(), rest = copy all
  while set_aside.size < max_findings and worst_failure(rest, accuracy) is some(worst) {
    set_aside.push(worst.run)
    rest = all.without(set_aside)
  }

  // Each one is now judged with all of the others set aside. That can merge its group with others,
  // as when two of three runs are wrong and nothing says which two. It never splits a group.
  var mistakes = List<Mistake>()
  while set_aside.get(mistakes.size) is some(run) {
    others = set_aside.filter(other => other != run)
    alone = all.without(others)
    tested = alone.test_of(run) else panic("each run was still checked when it was set aside")
    if tested.is_failed(accuracy) {
      step = Step { run, is_forward: alone.adjusted.corrections_mm[run] < 0.0 }
      mistakes.push(Mistake { step, tested, suspects: suspects(alone, rest, tested, accuracy) })
    } else {
      // The others explain it, so it's cleared, and they're judged again.
      (set_aside, rest) = (others, alone)
      mistakes.clear()
    }
  }

  // Mistakes of one size may also move together, to runs where none of them could move alone.
  doubts = equal_sets(mistakes, accuracy).map(equal => Doubt.of(all.checks, equal, set_aside))
  var findings = List<Finding>()
  for mistake in mistakes {
    var runs = copy mistake.suspects
    for doubt in doubts {
      if doubt.mistakes.has(mistake.step.run) { runs.extend(doubt.rivals) }
    }

    groups = Set.of(runs.filter_map(suspect => all.checks.group_of[suspect]))
    findings.push(Finding {
      runs: all.checks.runs_in(groups),
      mistake_mm: mistake.tested.mistake_mm,
    })
  }

  Verdict { findings, has_more: worst_failure(rest, accuracy) is not none }
}

fn worst_failure(fit: Fit, accuracy: Accuracy) -> GroupTest? {
  tests = fit.tests.values()
  worst = try tests.max_by(group => group.score(accuracy))
  if worst.is_failed(accuracy) { worst } else { none }
}

// Returns the runs of the worst group and of its rivals. A rival explains the mismatches nearly as
// well, and it's the same mismatches, since most of its score goes once the worst is set aside.
fn suspects(before: Fit, after: Fit, worst: GroupTest, accuracy: Accuracy) -> List<Size> {
  var groups = Set<Size>()
  for group, tested in before.tests {
    score = tested.score(accuracy)
    score_after = after.test_of(tested.run).map(later => later.score(accuracy)) else 0.0
    if score >= worst.score(accuracy) - rival_margin and score_after < score / 2.0 {
      groups.add(group)
    }
  }

  before.checks.runs_in(groups)
}

// All that the measurements say, for runs of a given accuracy.
pub type Results {
  pub readonly fit: Fit,
  pub readonly accuracy: Accuracy,
  pub readonly verdict: Verdict,
}
  claim every finding in @verdict.findings { is_fair(@fit.checks, finding.runs) }

pub fn Results.of(take net: Network, accuracy: Accuracy) -> Results {
  claim result.fit.checks.net == old net and result.accuracy == accuracy

  fit = Fit.of(net)
  Results { verdict: Verdict.of(fit, accuracy), fit, accuracy }
}
