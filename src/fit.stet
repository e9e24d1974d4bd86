// Adjusts a network, and tests how well each group of its runs fits.
import ./adjustment { Adjustment, keeps_fixed_heights }
import ./checks { Checks }
import ./network { Network }
import ./survey { Accuracy }
import ./suspect { Suspect }
import ./tolerance

// A group is tested as one loop, made of its own runs and the rest of the network. `suspect` is its
// longest run, or a known height if it has none. `mistake_mm` is how much too high that would be,
// if it were to blame.
pub data GroupTest { suspect: Suspect, loop_meters: F64, mistake_mm: F64 }

// The square of the mistake in standard errors, which is also how much of the misfit it explains.
pub fn GroupTest.score(self, accuracy: Accuracy) -> F64 {
  (@mistake_mm / tolerance.standard_error_mm(accuracy, @loop_meters)).powi(2)
}

pub fn GroupTest.is_failed(self, accuracy: Accuracy) -> Bool {
  @score(accuracy) > tolerance.limit * tolerance.limit
}

// A network with its checks, its adjustment and a test for each group of runs.
pub type Fit {
  pub readonly checks: Checks,
  pub readonly adjusted: Adjustment,
  pub readonly tests: Map<Size, GroupTest>,  // by group
}
  claim keeps_fixed_heights(@checks.net, @adjusted)

pub fn Fit.of(take net: Network) -> Fit {
  claim result.checks.net == old net

  checked = Checks.of(net)
  adjusted = Adjustment.of(checked)
  var tests = Map<Size, GroupTest>()
  for group, longest in longest_runs(checked) {
    run = longest else continue
    redundancy = adjusted.redundancy(checked.net, run)
    tests[group] = GroupTest {
      suspect: :run(run),
      loop_meters: F64(checked.net.links[run].meters) / redundancy,
      mistake_mm: -adjusted.corrections_mm[run] / redundancy,
    }
  }

  Fit { checks: checked, adjusted, tests }
}

// By group, and none for a number that isn't a group's.
fn longest_runs(checked: Checks) -> List<Size?> {
  links = checked.net.links
  var by_group = List<Size?>.filled(links.size, none)
  for run, link in links {
    group = checked.group_of[run] else continue
    if by_group[group] is some(other) and links[other].meters >= link.meters { continue }
    by_group[group] = run
  }

  by_group
}

// Returns none if the run is unchecked.
pub fn Fit.test_of(self, run: Size) -> GroupTest? { @tests[try @checks.group_of[run]] }
