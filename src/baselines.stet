// A stretch of good production, and the limits that it gave.
import ./chart { Chart }
import ./feature { Feature }
import ./limits { Limits, Unsuitable }

// Limits from fewer points than this are allowed, with a warning.
pub const advised_count = 20

// The limits are kept as numbers, and are never worked out again. The rest only describes where
// they came from, since those lines may have left the file.
pub data Baseline { limits: Limits, first_label: Text, last_label: Text, count: Size }

// What a stretch of samples would give one feature. A stretch that raises alarms by its own limits
// probably wasn't good production.
pub type Proposal = usable(baseline: Baseline, alarms_inside: Int) | unsuitable(Unsuitable)

// The stretch includes both `first` and `last`, which are samples.
pub fn propose(feature: Feature, first: Size, last: Size) -> Proposal {
  require first <= last
  claim is_made_of(result, feature, picked_points(feature, first, last))

  (start, end) = (feature.points_before(first), feature.points_before(last + 1))
  values = feature.chart.values[start..end]
  proof picks_are_a_range(feature, first, last, start, end, feature.samples.size)
  prove range_list(start, end).map(point => feature.chart.values[point]) == values
  found = limits.from_baseline(values) catch why { return :unsuitable(why) }

  var trial = Chart.new()
  trial.set_limits(found)
  for value in values { trial.add(value) }

  baseline = Baseline {
    limits: found,
    first_label: feature.samples[start].label,
    last_label: feature.samples[end - 1].label,
    count: values.size,
  }

  :usable(baseline, trial.alarm_count())
}

pub fn Baseline.describe(self) -> Text { "{@count} points, {@first_label} to {@last_label}" }

pub spec fn picked_points(feature: Feature, first: Int, last: Int) -> [Int] {
  range_list(0, feature.samples.size).filter(point => first <= feature.samples[point].index <= last)
}

// The limits are those of just these points, which are refused only if they don't vary.
pub spec fn is_made_of(proposal: Proposal, feature: Feature, points: [Int]) -> Bool {
  require every point in points { 0 <= point < feature.samples.size }

  values = points.map(point => feature.chart.values[point])
  varies = any value in values { value != values[0] }
  :usable(baseline, _) = proposal else return not varies
  varies
    and baseline.limits.are_those_of(values)
    and baseline.count == points.size
    and baseline.first_label == feature.samples[points[0]].label
    and baseline.last_label == feature.samples[points[points.size - 1]].label
}

proof fn picks_are_a_range(
  feature: Feature,
  first: Int,
  last: Int,
  start: Int,
  end: Int,
  count: Int,
) {
  require 0 <= start <= end <= count <= feature.samples.size
  require every point in 0..count {
    (first <= feature.samples[point].index <= last) == (start <= point < end)
  }

  claim range_list(0, count).filter(point => first <= feature.samples[point].index <= last)
    == range_list(start, end)

  if count > 0 {
    picks_are_a_range(feature, first, last, min(start, count - 1), min(end, count - 1), count - 1)
  }
}
