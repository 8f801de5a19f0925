// Names a measurement by what it says and not by where it is, so that a note finds it again after
// lines have been added, removed or mended, and doesn't land on another in a new file.
import ./amounts { Value }
import ./feature { Feature }
import ./gauge_file

pub data Anchor {
  feature: Text,
  label: Text,
  value: Value,
  // A part number or a time of day can come round again, and with the same value. So unless the
  // label has a date and a time, these are the values that came just before.
  preceding: List<Value> = [],
  // A feature's first five measurements have too few of those. So on the same condition, these are
  // its first six values, or as many as there were. Notes from before this rule have none.
  opening: List<Value> = [],
  // How many earlier measurements in the file are the same in all of the above.
  repeat: Size = 0,
}

const preceding_count = 5
const opening_count = 6

fn is_dated(feature: Feature, point: Size) -> Bool {
  gauge_file.time_in(feature.samples[point].label) is not none
}

fn preceding(feature: Feature, point: Size) -> [Value] {
  start = if is_dated(feature, point) { point } else { max(point - preceding_count, 0) }
  feature.chart.values[start..point]
}

fn opening(feature: Feature, point: Size) -> [Value] {
  is_needed = point < preceding_count and not is_dated(feature, point)
  feature.chart.values.first_items(if is_needed { opening_count } else { 0 })
}

// Whether the point fits the anchor, leaving aside which repeat it is.
pub fn Anchor.fits(self, feature: Feature, point: Size) -> Bool {
  proved require point < feature.samples.size
  claim result == describes(self, feature, point)

  feature.chart.values[point] == @value
    and feature.samples[point].label == @label
    and feature.name == @feature
    and preceding(feature, point) == @preceding
    and feature.chart.values.first_items(@opening.size) == @opening
}

pub fn of_point(feature: Feature, point: Size) -> Anchor {
  require point < feature.samples.size
  claim names(result, feature, point) and remembers_all(result, feature, point)

  var anchor = Anchor {
    feature: feature.name,
    label: feature.samples[point].label,
    value: feature.chart.values[point],
    preceding: preceding(feature, point),
    opening: opening(feature, point),
  }

  var repeat: Size = 0
  for earlier in 0..point {
    invariant repeat == fits_before(anchor, feature, earlier)

    if anchor.fits(feature, earlier) { repeat += 1 }
  }

  Anchor { ..anchor, repeat }
}

// Adds the opening values that have arrived since the anchor was made for this point.
pub fn Anchor.caught_up(self, feature: Feature, point: Size) -> Anchor {
  require point < feature.samples.size
  claim result == Anchor { ..self, opening: result.opening }
  claim if names(self, feature, point) {
    names(result, feature, point) and remembers_all(result, feature, point)
  }

  Anchor { ..self, opening: opening(feature, point) }
}

pub fn Anchor.find(self, feature: Feature) -> Size? {
  // It finds the measurement if that's there, and never another.
  claim if result is some(found) { names(self, feature, found) }
  claim every point in 0..feature.samples.size {
    if names(self, feature, point) { result == point }
  }

  var repeat: Size = 0
  for point in 0..feature.samples.size {
    invariant repeat == fits_before(self, feature, point) and repeat <= @repeat

    if not @fits(feature, point) { continue }
    if repeat == @repeat { return point }
    repeat += 1
  }

  none
}

// Whether the points from `start` on could complete what it remembers. This reads only those.
pub fn Anchor.may_end_from(self, feature: Feature, start: Size) -> Bool {
  claim every point in 0..feature.samples.size {
    if names(self, feature, point) and last_remembered(self, point) >= start { result }
  }

  if start < @opening.size <= feature.samples.size { return true }
  for point in start..feature.samples.size {
    if @fits(feature, point) { return true }
  }

  false
}

pub spec fn names(anchor: Anchor, feature: Feature, point: Int) -> Bool {
  0 <= point < feature.samples.size
    and describes(anchor, feature, point)
    and anchor.repeat == fits_before(anchor, feature, point)
}

// The last point whose value the anchor remembers, if it names this one.
pub spec fn last_remembered(anchor: Anchor, point: Int) -> Int {
  max(point, anchor.opening.size - 1)
}

// It has just the opening values that a note which is written now has to remember.
pub spec fn remembers_all(anchor: Anchor, feature: Feature, point: Int) -> Bool {
  is_needed = point < 5 and gauge_file.time_in(anchor.label) is none
  anchor.opening.size == if is_needed { min(feature.samples.size, 6) } else { 0 }
}

// This is written apart from `fits`, so that one slip can't change both.
spec fn describes(anchor: Anchor, feature: Feature, point: Int) -> Bool {
  require 0 <= point < feature.samples.size

  values = feature.chart.values
  anchor.feature == feature.name
    and anchor.label == feature.samples[point].label
    and anchor.value == values[point]
    and anchor.opening.is_prefix_of(values)
    and if gauge_file.time_in(anchor.label) is none {
      anchor.preceding == values[max(point - 5, 0)..point]
    } else {
      anchor.preceding.is_empty()
    }
}

spec fn fits_before(anchor: Anchor, feature: Feature, end: Int) -> Int {
  require 0 <= end <= feature.samples.size

  if end == 0 { return 0 }
  fits_before(anchor, feature, end - 1) + if describes(anchor, feature, end - 1) { 1 } else { 0 }
}

// Whatever lines are added to the file, an anchor goes on naming the measurement that it named. It
// only comes to name one that was there already when the last of its opening values arrives.
pub proof fn outlives_growth(anchor: Anchor, before: Feature, after: Feature, point: Int) {
  require after.has_grown_from(before) and point < before.samples.size
  claim names(anchor, before, point)
    == (names(anchor, after, point) and anchor.opening.size <= before.samples.size)
}

// Two names for one measurement differ only in that one remembers more, so there's never a tie.
pub proof fn has_one_name(a: Anchor, b: Anchor, feature: Feature, point: Int) {
  require names(a, feature, point) and names(b, feature, point)
  claim (a == b) == (a.opening.size == b.opening.size)
}

// No two measurements have the same name.
pub proof fn names_one_point(anchor: Anchor, feature: Feature, a: Int, b: Int) {
  require names(anchor, feature, a) and names(anchor, feature, b)
  claim a == b
}
