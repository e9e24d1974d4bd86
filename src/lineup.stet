// Tests every suspect of a network: the runs as its Fit does, and the known heights too.
import ./fit { Fit, GroupTest }
import ./network { Network }
import ./survey { Accuracy }
import ./suspect { BySuspect, Suspect }

// A group whose score is this close to the best can't be ruled out. With this margin, a given rival
// wrongly clears the guilty group less than once in a hundred times.
const rival_margin = 6.0

pub data Lineup {
  net: Network,
  group_of: BySuspect<Size?>,
  is_high: BySuspect<Bool>,     // whether it would be too high, if it were to blame
  tests: Map<Size, GroupTest>,  // by group
}

pub fn Lineup.of(fit: Fit) -> Lineup {
  net = fit.checks.net
  var lineup = Lineup {
    net,
    group_of: fit.checks.suspect_groups(),
    is_high: BySuspect {
      runs: fit.adjusted.corrections_mm.map(mm => mm < 0.0),
      known_heights: List.filled(net.known.size, false),
    },
    tests: fit.tests,
  }

  var joined = List<Size>(), groups = List<Size>()
  for marker, group_or_none in lineup.group_of.known_heights {
    groups.push(group_or_none else continue)
    joined.push(marker)
  }

  for i, excess in fit.adjusted.excesses(net, joined) {
    lineup.is_high.known_heights[joined[i]] = excess.mm > 0.0

    // A group has one test, which is by its first known height only if it has no run.
    _ = lineup.tests.get_or_insert(groups[i], GroupTest {
      suspect: :known_height(joined[i]),
      loop_meters: excess.meters,
      mistake_mm: excess.mm,
    })
  }

  lineup
}

// Returns none if the suspect is unchecked.
pub fn Lineup.test_of(self, suspect: Suspect) -> GroupTest? { @tests[try @group_of.at(suspect)] }

// Tests a copy of the network, in which these runs are unused and these known heights are free.
pub fn Lineup.without(self, left_out: [Suspect]) -> Lineup {
  if left_out.is_empty() { return self }
  var net = copy @net
  for suspect in left_out {
    match suspect {
      :run(run) => net.links[run].is_used = false
      :known_height(marker) => net.known[marker] = none
    }
  }

  Lineup.of(Fit.of(net))
}

pub fn Lineup.worst_failure(self, accuracy: Accuracy) -> GroupTest? {
  tests = @tests.values()
  worst = try tests.max_by(group => group.score(accuracy))
  if worst.is_failed(accuracy) { worst } else { none }
}

// Returns the suspects of the worst group, and of any that explains the mismatches nearly as well.
// They have to be the same mismatches, so most of its score has to be gone in `after`, which is
// this lineup without the worst.
pub fn Lineup.stand_ins_for(
  self,
  worst: GroupTest,
  after: Lineup,
  accuracy: Accuracy,
) -> List<Suspect> {
  var groups = Set<Size>()
  for group, tested in @tests {
    score = tested.score(accuracy)
    score_after = after.test_of(tested.suspect).map(later => later.score(accuracy)) else 0.0
    if score >= worst.score(accuracy) - rival_margin and score_after < score / 2.0 {
      groups.add(group)
    }
  }

  @group_of.suspects_where(group => group is some(found) and groups.has(found))
}
