// Tries a mistake on a plan, by measuring every other run perfectly and seeing what's blamed.
// No known height explains it better than its own run does, and only the runs are reported.
import ./adjustment
import ./network { Height }
import ./results { Results }
import ./survey { Survey }

// `blamed` is empty if the mistake slips through. `harm_mm` is then the most that it moves a
// height.
pub data Trial { run: Size, mistake_mm: F64, blamed: List<Size>, harm_mm: F64 }

pub fn Trial.of(current: Survey, run: Size, mistake: Height) -> Trial {
  var net = current.planned_network()
  net.links[run].rise = mistake
  results = Results.of(net, current.accuracy)
  errors_mm = results.fit.adjusted.heights.filter_map(
    height => height.map(error => adjustment.to_mm(error).abs())
  )
  Trial {
    run,
    mistake_mm: adjustment.to_mm(mistake),
    blamed: results.verdict.findings.flat_map(finding => finding.runs),
    harm_mm: errors_mm.max_by(error => error) else 0.0,
  }
}
