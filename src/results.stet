// All that the measurements say, for runs of a given accuracy.
import ./blame { Verdict, is_fair }
import ./fit { Fit }
import ./network { Network }
import ./survey { Accuracy }
import ./tolerance { is_any_loop_over }

pub type Results {
  pub readonly fit: Fit,
  pub readonly accuracy: Accuracy,
  pub readonly verdict: Verdict,
  pub readonly has_loop_over_limit: Bool,
  pub readonly last_unchecked_runs: List<Size?>,  // by node
}
  claim @has_loop_over_limit == is_any_loop_over(@fit.checks, @accuracy)
  claim every finding in @verdict.findings { is_fair(@fit.checks, finding.runs) }

pub fn Results.of(take net: Network, accuracy: Accuracy) -> Results {
  claim result.fit.checks.net == old net and result.accuracy == accuracy

  fit = Fit.of(net)
  Results {
    verdict: Verdict.of(fit, accuracy),
    has_loop_over_limit: is_any_loop_over(fit.checks, accuracy),
    last_unchecked_runs: fit.checks.last_unchecked_runs(),
    fit,
    accuracy,
  }
}
