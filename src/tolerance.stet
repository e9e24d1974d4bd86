// Standard errors, and how large a mismatch chance explains.
import ./adjustment
import ./checks { Checks }
import ./loops { Loop }
import ./network { Network }
import ./survey { Accuracy }

// Chance exceeds this many standard errors once in a thousand times.
pub const limit = 3.29

pub fn standard_error_mm(accuracy: Accuracy, meters: F64) -> F64 {
  F64(accuracy.units) / 100.0 * (meters / 1000.0).sqrt()
}

// The largest mismatch that chance explains in a loop of this length.
pub fn tolerance_mm(accuracy: Accuracy, meters: F64) -> F64 {
  limit * standard_error_mm(accuracy, meters)
}

// How nearly a loop closes.
pub data Closure { mismatch_mm: F64, tolerance_mm: F64 }

pub fn Closure.of(net: Network, around: Loop, accuracy: Accuracy) -> Closure {
  Closure {
    mismatch_mm: adjustment.to_mm(adjustment.mismatch(net, around)),
    tolerance_mm: tolerance_mm(accuracy, F64(around.meters(net))),
  }
}

pub fn Closure.is_over(self) -> Bool { @mismatch_mm.abs() > @tolerance_mm }

pub fn is_any_loop_over(checked: Checks, accuracy: Accuracy) -> Bool {
  checked.loops.any(around => Closure.of(checked.net, around, accuracy).is_over())
}
