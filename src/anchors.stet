// Names a measurement by what it says and not by where it is, so that a note finds it again after
// lines have been added, removed or mended, and doesn't land on another in a new file.
import ./amounts { Value }
import ./feature { Feature }
import ./gauge_file

pub data Anchor {
  feature: Text,
  label: Text,
  value: Value,
  // A part number or a time of day can come round again, and with the same value. So unless the
  // label has a date and a time, these are the values that came just before.
  preceding: List<Value> = [],
  // How many earlier measurements in the file are the same in all of the above.
  repeat: Size = 0,
}

const preceding_count = 5

fn preceding(feature: Feature, point: Size) -> [Value] {
  is_dated = gauge_file.time_in(feature.samples[point].label) is not none
  feature.chart.values[if is_dated { point } else { max(point - preceding_count, 0) }..point]
}

// Whether the point fits the anchor, leaving aside which repeat it is.
pub fn Anchor.fits(self, feature: Feature, point: Size) -> Bool {
  feature.chart.values[point] == @value
    and feature.samples[point].label == @label
    and feature.name == @feature
    and preceding(feature, point) == @preceding
}

pub fn of_point(feature: Feature, point: Size) -> Anchor {
  require point < feature.samples.size
  claim names(result, feature, point)

  var anchor = Anchor {
    feature: feature.name,
    label: feature.samples[point].label,
    value: feature.chart.values[point],
    preceding: preceding(feature, point),
  }

  var repeat: Size = 0
  for earlier in 0..point {
    invariant repeat == fits_before(anchor, feature, earlier)

    if anchor.fits(feature, earlier) { repeat += 1 }
  }

  Anchor { ..anchor, repeat }
}

pub fn Anchor.find(self, feature: Feature) -> Size? {
  // It finds the measurement if that's there, and never another.
  claim if result is some(found) { names(self, feature, found) }
  claim every point in 0..feature.samples.size {
    if names(self, feature, point) { result == point }
  }

  var repeat: Size = 0
  for point in 0..feature.samples.size {
    invariant repeat == fits_before(self, feature, point) and repeat <= @repeat
    invariant every earlier in 0..point { not names(self, feature, earlier) }

    if not @fits(feature, point) { continue }
    if repeat == @repeat { return point }
    repeat += 1
  }

  none
}

pub spec fn names(anchor: Anchor, feature: Feature, point: Int) -> Bool {
  0 <= point < feature.samples.size
    and anchor.fits(feature, point)
    and anchor.repeat == fits_before(anchor, feature, point)
}

spec fn fits_before(anchor: Anchor, feature: Feature, end: Int) -> Int {
  require 0 <= end <= feature.samples.size

  if end == 0 { return 0 }
  fits_before(anchor, feature, end - 1) + if anchor.fits(feature, end - 1) { 1 } else { 0 }
}

// Whatever lines are added to the file, an anchor goes on naming the measurement that it named.
pub proof fn outlives_growth(anchor: Anchor, before: Feature, after: Feature, point: Int) {
  require has_grown(before, after) and names(anchor, before, point)
  claim names(anchor, after, point)
}

spec fn has_grown(before: Feature, after: Feature) -> Bool {
  count = before.samples.size
  before.name == after.name
    and count <= after.samples.size
    and before.samples == after.samples[..count]
    and before.chart.values == after.chart.values[..count]
}
