// Finds the runs and known heights to blame for mismatches that are too large to be chance, by
// Baarda's data snooping: the group of suspects that best explains them is blamed and set aside,
// and the rest are tested again.
import ./checks { Checks }
import ./fit { Fit, GroupTest }
import ./lineup { Lineup }
import ./loops { are_alike }
import ./rivals { Doubt, SignedSuspect }
import ./survey { Accuracy }
import ./suspect { Suspect }
import ./tolerance

// Each finding takes two more adjustments, and the more there are, the less sure each is.
pub const max_findings = 10

// One mistake, which is in the known height of one of these markers, or in one of these runs. Its
// sign only means something if there's just one suspect.
pub data Finding { markers: List<Size>, runs: List<Size>, mistake_mm: F64 }

// `has_more` says that the findings leave some mismatch unexplained.
pub data Verdict { findings: List<Finding> = [], has_more: Bool = false }

pub fn Verdict.blames(self, run: Size) -> Bool { @findings.any(finding => finding.runs.has(run)) }

// Returns the markers whose known heights are suspected.
pub fn Verdict.markers(self) -> List<Size> { @findings.flat_map(finding => finding.markers) }

// Whether none of the runs is unchecked, and they include all that are in the same loops as any
// one.
pub spec fn is_fair(checked: Checks, runs: [Size]) -> Bool {
  every a in 0..checked.group_of.size {
    if runs.has(a) {
      checked.group_of[a] is not none and every b in 0..checked.group_of.size {
        if are_alike(checked.net, a, b) { runs.has(b) }
      }
    }
  }
}

pub fn Verdict.of(fit: Fit, accuracy: Accuracy) -> Verdict {
  // **Together.** Runs whose errors can't be told apart are blamed together.
  claim every finding in result.findings { is_fair(fit.checks, finding.runs) }

  all = Lineup.of(fit)
  var search = set_aside_the_worst(all, accuracy)
  mistakes = search.judge_again(all, accuracy)
  doubts = find_doubts(all, mistakes, accuracy)
  Verdict {
    findings: mistakes.map(mistake => mistake.finding(fit.checks, all, doubts)),
    has_more: search.rest.worst_failure(accuracy) is not none,
  }
}

// `rest` is the lineup without the suspects that are set aside.
data Search { set_aside: List<Suspect>, rest: Lineup }

fn set_aside_the_worst(all: Lineup, accuracy: Accuracy) -> Search {
  var set_aside = List<Suspect>(), rest = copy all
  while set_aside.size < max_findings and rest.worst_failure(accuracy) is some(worst) {
    set_aside.push(worst.suspect)
    rest = all.without(set_aside)
  }

  Search { set_aside, rest }
}

// A suspect that stays set aside. Any one of `stand_ins` could take its place, with the other
// mistakes left where they are.
data Mistake { signed: SignedSuspect, tested: GroupTest, stand_ins: List<Suspect> }

// Judges each suspect with all of the others set aside, and puts back any that they explain. That
// can merge its group with others, as when two of three runs are wrong and nothing says which two.
// It never splits a group.
fn Search.judge_again(edit self, all: Lineup, accuracy: Accuracy) -> List<Mistake> {
  var mistakes = List<Mistake>()
  while @set_aside.get(mistakes.size) is some(suspect) {
    others = @set_aside.filter(other => other != suspect)
    alone = all.without(others)
    tested = alone.test_of(suspect) else panic("each was still checked when it was set aside")
    if tested.is_failed(accuracy) {
      mistakes.push(Mistake {
        signed: SignedSuspect { suspect, is_high: alone.is_high.at(suspect) },
        tested,
        stand_ins: alone.stand_ins_for(tested, @rest, accuracy),
      })
    } else {
      // It's cleared, so those before it have to be judged again.
      (@set_aside, @rest) = (others, alone)
      mistakes.clear()
    }
  }

  mistakes
}

// Mistakes of one size may also move together, to places where none of them could move alone.
fn find_doubts(all: Lineup, mistakes: [Mistake], accuracy: Accuracy) -> List<Doubt> {
  set_aside = mistakes.map(mistake => mistake.signed.suspect)
  equal_sets(mistakes, accuracy).map(equal => Doubt.of(all.net, all.group_of, equal, set_aside))
}

// Whether chance explains the difference in their sizes.
fn Mistake.has_size_of(self, other: Mistake, accuracy: Accuracy) -> Bool {
  difference_mm = @tested.mistake_mm.abs() - other.tested.mistake_mm.abs()
  difference_mm.abs()
    <= tolerance.tolerance_mm(accuracy, @tested.loop_meters + other.tested.loop_meters)
}

// Returns the sets of mistakes to look for rivals of: any two of one size, and all of one size.
fn equal_sets(mistakes: [Mistake], accuracy: Accuracy) -> List<List<SignedSuspect>> {
  var sets = List<List<SignedSuspect>>()
  for i, mistake in mistakes {
    for earlier in mistakes[..i] {
      if earlier.has_size_of(mistake, accuracy) { sets.push([earlier.signed, mistake.signed]) }
    }

    equal = mistakes.filter(other => other.has_size_of(mistake, accuracy))
    if equal.size > 2 { sets.push_unique(equal.map(other => other.signed)) }
  }

  sets
}

// Names the whole group of every suspect that the mistake could be in.
fn Mistake.finding(self, checked: Checks, all: Lineup, doubts: [Doubt]) -> Finding {
  claim is_fair(checked, result.runs)

  var named = copy @stand_ins
  for doubt in doubts {
    if doubt.mistakes.has(@signed.suspect) { named.extend(doubt.rivals) }
  }

  groups = Set.of(named.filter_map(suspect => all.group_of.at(suspect)))
  var markers = List<Size>()
  for marker, group in all.group_of.known_heights {
    if group is some(found) and groups.has(found) { markers.push(marker) }
  }

  Finding { markers, runs: checked.runs_in(groups), mistake_mm: @tested.mistake_mm }
}
