// For tests that need limits, and don't care which points gave them.
import ../baselines { Baseline }
import ../limits { Limits }

// Two stand-ins with the same limits can be told apart by their first labels.
pub fn baseline_with(limits: Limits, first_label: Str = "P1") -> Baseline {
  Baseline { limits, first_label, last_label: "P20", count: 20 }
}
