// Names a measurement by what it says and not by where it is, so that a note finds it again after
// lines have been added, removed or mended, and doesn't land on another in a new file.
import ./amounts { Value }
import ./feature { Feature }
import ./labels

pub data Anchor {
  feature: Text,
  label: Text,
  value: Value,
  // A part number or a time of day can come round again, and with the same value. So unless the
  // label has a date and a time, these are the values that came just before.
  preceding: List<Value> = [],
  // A feature's first five measurements have too few of those. So on the same condition, these are
  // its first six values, or as many as there were. Notes from before this rule have none.
  opening: List<Value> = [],
  // How many earlier measurements in the file are the same in all of the above.
  repeat: Size = 0,
}

const preceding_count = 5
const opening_count = 6

fn is_dated(feature: Feature, point: Size) -> Bool {
  labels.looks_dated(feature.samples[point].label)
}

fn preceding(feature: Feature, point: Size) -> [Value] {
  start = if is_dated(feature, point) { point } else { max(point - preceding_count, 0) }
  feature.chart.values[start..point]
}

fn opening(feature: Feature, point: Size) -> [Value] {
  is_needed = point < preceding_count and not is_dated(feature, point)
  feature.chart.values.first_items(if is_needed { opening_count } else { 0 })
}

// Just what it remembers of its own point and those before, which all that fit it have in common.
fn Anchor.bare(self) -> Anchor { Anchor { ..self, opening: [], repeat: 0 } }

// The one bare anchor that fits this point.
fn bare_anchor(feature: Feature, point: Size) -> Anchor {
  proved require point < feature.samples.size
  claim every anchor: Anchor {
    (anchor.bare() == result) == describes(anchor.bare(), feature, point)
  }

  Anchor {
    feature: feature.name,
    label: feature.samples[point].label,
    value: feature.chart.values[point],
    preceding: preceding(feature, point),
  }
}

// Whether the feature fits what the anchor remembers of it as a whole.
fn Anchor.may_be_in(self, feature: Feature) -> Bool {
  feature.name == @feature and feature.chart.values.first_items(@opening.size) == @opening
}

// Whether the point fits the anchor, leaving aside which repeat it is.
pub fn Anchor.fits(self, feature: Feature, point: Size) -> Bool {
  proved require point < feature.samples.size
  claim result == describes(self, feature, point)

  feature.chart.values[point] == @value
    and feature.samples[point].label == @label
    and preceding(feature, point) == @preceding
    and @may_be_in(feature)
}

pub fn of_point(feature: Feature, point: Size) -> Anchor {
  require point < feature.samples.size
  claim names(result, feature, point) and remembers_all(result, feature, point)

  anchor = Anchor { ..bare_anchor(feature, point), opening: opening(feature, point) }
  var repeat: Size = 0
  for earlier in 0..point {
    invariant repeat == fits_before(anchor, feature, earlier)

    if anchor.fits(feature, earlier) { repeat += 1 }
  }

  Anchor { ..anchor, repeat }
}

// Adds the opening values that have arrived since the anchor was made for this point.
pub fn Anchor.caught_up(self, feature: Feature, point: Size) -> Anchor {
  require point < feature.samples.size
  claim result == Anchor { ..self, opening: result.opening }
  claim if names(self, feature, point) {
    names(result, feature, point) and remembers_all(result, feature, point)
  }

  Anchor { ..self, opening: opening(feature, point) }
}

// Finds the measurements that these anchors name. It reads the points once for them all, since
// there may be thousands of each. Those that were complete before the point `start` may be left
// out.
pub fn find_all(anchors: [Anchor], feature: Feature, start: Size) -> Map<Anchor, Size> {
  // It finds each measurement if that's there, and never another.
  claim every anchor, found in result { names(anchor, feature, found) }
  claim every anchor in anchors {
    every point in 0..feature.samples.size {
      if names(anchor, feature, point) and last_remembered(anchor, point) >= start {
        result.get(anchor) == point
      }
    }
  }

  possible = anchors.filter(anchor => anchor.may_be_in(feature))
  var found = Map<Anchor, Size>()
  if possible.is_empty() or (start > 0 and not may_end_from(possible, feature, start)) {
    return found
  }

  points = fitting_points(possible, feature, 0)
  for at, anchor in possible {
    invariant every done in possible[..at] {
      every point in 0..feature.samples.size {
        if names(done, feature, point) { found.get(done) == point }
      }
    }

    proof counts_repeats(anchor, feature, feature.samples.size)
    if points[anchor.bare()].get(anchor.repeat) is some(point) { found[anchor] = point }
  }

  found
}

// Whether the points from `start` on could complete what any of them remembers. This reads only
// those, as reading every point is too slow to do as each line arrives.
fn may_end_from(anchors: [Anchor], feature: Feature, start: Size) -> Bool {
  claim every anchor in anchors {
    every point in 0..feature.samples.size {
      if names(anchor, feature, point) and last_remembered(anchor, point) >= start { result }
    }
  }

  anchors.any(anchor => start < anchor.opening.size)
    or fitting_points(anchors, feature, start).any((_, points) => not points.is_empty())
}

// The points from `start` on that fit each of these, by its bare form.
fn fitting_points(anchors: [Anchor], feature: Feature, start: Size) -> Map<Anchor, List<Size>> {
  claim every anchor in anchors {
    result.get(anchor.bare()) is some(found)
      and are_fitting(found, anchor.bare(), feature, start, feature.samples.size)
  }

  sought_labels = Set.of(anchors.map(anchor => anchor.label))
  var points = Map.of(anchors, anchor => (anchor.bare(), List<Size>()))
  for point in start..feature.samples.size {
    invariant every anchor in anchors {
      points.get(anchor.bare()) is some(found)
        and are_fitting(found, anchor.bare(), feature, start, point)
    }

    // Most points can be ruled out without making an anchor.
    if not sought_labels.has(feature.samples[point].label) { continue }
    if edit points.get(bare_anchor(feature, point)) is some(found) { found.push(point) }
  }

  points
}

pub spec fn names(anchor: Anchor, feature: Feature, point: Int) -> Bool {
  0 <= point < feature.samples.size
    and describes(anchor, feature, point)
    and anchor.repeat == fits_before(anchor, feature, point)
}

// The last point whose value the anchor remembers, if it names this one.
pub spec fn last_remembered(anchor: Anchor, point: Int) -> Int {
  max(point, anchor.opening.size - 1)
}

// It has just the opening values that a note which is written now has to remember.
pub spec fn remembers_all(anchor: Anchor, feature: Feature, point: Int) -> Bool {
  is_needed = point < 5 and labels.clock_text(anchor.label) is none
  anchor.opening.size == if is_needed { min(feature.samples.size, 6) } else { 0 }
}

// This is written apart from `fits`, so that one slip can't change both.
spec fn describes(anchor: Anchor, feature: Feature, point: Int) -> Bool {
  require 0 <= point < feature.samples.size

  values = feature.chart.values
  anchor.feature == feature.name
    and anchor.label == feature.samples[point].label
    and anchor.value == values[point]
    and anchor.opening.is_prefix_of(values)
    and if labels.clock_text(anchor.label) is none {
      anchor.preceding == values[max(point - 5, 0)..point]
    } else {
      anchor.preceding.is_empty()
    }
}

spec fn fits_before(anchor: Anchor, feature: Feature, end: Int) -> Int {
  require 0 <= end <= feature.samples.size

  if end == 0 { return 0 }
  fits_before(anchor, feature, end - 1) + if describes(anchor, feature, end - 1) { 1 } else { 0 }
}

// These are the points from `start` to `end` that fit. From the feature's first, each is at the
// position that says which repeat it is.
spec fn are_fitting(
  points: [Size],
  anchor: Anchor,
  feature: Feature,
  start: Int,
  end: Int,
) -> Bool {
  require end <= feature.samples.size or end <= start

  if start > 0 {
    return every point in start..end {
      if describes(anchor, feature, point) { not points.is_empty() }
    }
  }

  points.size == fits_before(anchor, feature, max(end, 0))
    and (every repeat, point in points {
      point < end
        and describes(anchor, feature, point)
        and fits_before(anchor, feature, point) == repeat
    })
    and every point in 0..end {
      if describes(anchor, feature, point) {
        points.get(fits_before(anchor, feature, point)) == point
      }
    }
}

proof fn counts_repeats(anchor: Anchor, feature: Feature, end: Int) {
  require anchor.may_be_in(feature) and 0 <= end <= feature.samples.size
  claim every point in 0..=end {
    fits_before(anchor, feature, point) == fits_before(anchor.bare(), feature, point)
  }

  if end > 0 { counts_repeats(anchor, feature, end - 1) }
}

// Whatever lines are added to the file, an anchor goes on naming the measurement that it named. It
// only comes to name one that was there already when the last of its opening values arrives.
pub proof fn outlives_growth(anchor: Anchor, before: Feature, after: Feature, point: Int) {
  require after.has_grown_from(before) and point < before.samples.size
  claim names(anchor, before, point)
    == (names(anchor, after, point) and anchor.opening.size <= before.samples.size)
}

// Two names for one measurement differ only in that one remembers more, so there's never a tie.
pub proof fn has_one_name(a: Anchor, b: Anchor, feature: Feature, point: Int) {
  require names(a, feature, point) and names(b, feature, point)
  claim (a == b) == (a.opening.size == b.opening.size)
}

// No two measurements have the same name.
pub proof fn names_one_point(anchor: Anchor, feature: Feature, a: Int, b: Int) {
  require names(anchor, feature, a) and names(anchor, feature, b)
  claim a == b
}
