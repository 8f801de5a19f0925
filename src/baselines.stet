// A stretch of good production, and the limits that it gave.
import ./chart { Chart }
import ./feature { Feature }
import ./limits { Limits, Unsuitable }

// Limits from fewer points than this are allowed, with a warning.
pub const advised_count = 20

// The limits are kept as numbers, and are never worked out again. The rest only describes where
// they came from, since those lines may have left the file.
pub data Baseline { limits: Limits, first_label: Text, last_label: Text, count: Size }

// What a stretch of samples would give one feature. A stretch that raises alarms by its own limits
// probably wasn't good production.
pub type Proposal = usable(baseline: Baseline, alarms_inside: Int) | unsuitable(Unsuitable)

// The stretch includes both `first` and `last`, which are samples.
pub fn propose(feature: Feature, first: Size, last: Size) -> Proposal {
  require first <= last

  (start, end) = (feature.points_before(first), feature.points_before(last + 1))
  values = feature.chart.values[start..end]
  found = limits.from_baseline(values) catch why { return :unsuitable(why) }

  var trial = Chart.new()
  trial.set_limits(found)
  for value in values { trial.add(value) }

  baseline = Baseline {
    limits: found,
    first_label: feature.samples[start].label,
    last_label: feature.samples[end - 1].label,
    count: values.size,
  }

  :usable(baseline, trial.alarm_count())
}

pub fn Baseline.describe(self) -> Text { "{@count} points, {@first_label} to {@last_label}" }
