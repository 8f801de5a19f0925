// One measured feature, such as a bore: its chart, and the sample that each point came from.
import ./amounts { Amount, Places, Value }
import ./chart { Chart }
import ./limits { Limits }

// One line of measurements. `index` counts the file's samples from 0.
pub data Sample { index: Size, line: Int, label: Text }

// A sample needn't measure every feature, so a point's position isn't its sample's index.
pub type Feature {
  pub readonly name: Text,
  pub readonly samples: List<Frozen<Sample>> = [],
  pub readonly chart: Chart,
  // The most decimal places that any of its values has.
  pub readonly places: Places = 0,
}
  claim @samples.size == @chart.values.size
  // The points are in the file's order, and no sample has two.
  claim every later in 0..@samples.size {
    every earlier in 0..later { @samples[earlier].index < @samples[later].index }
  }

pub fn Feature.new(name: Str) -> Feature { Feature { name, chart: Chart.new() } }

pub fn Feature.add(edit self, sample: Frozen<Sample>, value: Value) {
  proved require every earlier in @samples { earlier.index < sample.index }
  claim @name == old @name and @samples == old @samples + [sample]
  claim @chart.values == old @chart.values + [value]

  @samples.push(sample)
  @chart.add(value)
  @places = max(@places, amounts.places_of(value))
}

// It has all the points that it had, as they were, and perhaps more after them.
pub spec fn Feature.has_grown_from(self, before: Feature) -> Bool {
  count = before.samples.size
  before.name == @name
    and count <= @samples.size
    and before.samples == @samples[..count]
    and before.chart.values == @chart.values[..count]
}

pub fn Feature.set_limits(edit self, limits: Limits) {
  claim @name == old @name and @samples == old @samples
  claim @chart.limits == limits and @chart.values == old @chart.values

  @chart.set_limits(limits)
}

// Returns how many points come before this sample, which is the position of the next one.
pub fn Feature.points_before(self, sample: Int) -> Size {
  claim result <= @samples.size
  claim every point in 0..@samples.size { (point < result) == (@samples[point].index < sample) }

  @samples.partition_point(earlier => earlier.index < sample)
}

// Returns this sample's point, if it measured the feature.
pub fn Feature.point_of(self, sample: Int) -> Size? {
  claim if result is some(found) { found < @samples.size and @samples[found].index == sample }
  claim every point in 0..@samples.size {
    if @samples[point].index == sample { result == point }
  }

  point = @points_before(sample)
  if point < @samples.size and @samples[point].index == sample { point } else { none }
}

// Whether the rules call for an alarm at this sample.
pub spec fn Feature.raises_at(self, sample: Int) -> Bool {
  any point in 0..@samples.size { @samples[point].index == sample and @chart.raises(point) }
}

// The first sample from this one on that raised an alarm.
pub fn Feature.raised_from(self, sample: Int) -> Size? {
  claim if result is some(found) { found >= sample and @raises_at(found) }
  claim every other: Size {
    if other >= sample and @raises_at(other) { result is some(found) and found <= other }
  }

  @samples[try @chart.raised_from(@points_before(sample))].index
}

// The last sample before this one that raised an alarm.
pub fn Feature.raised_until(self, sample: Int) -> Size? {
  claim if result is some(found) { found < sample and @raises_at(found) }
  claim every other: Size {
    if other < sample and @raises_at(other) { result is some(found) and found >= other }
  }

  @samples[try @chart.raised_until(@points_before(sample))].index
}

pub fn Feature.value_text(self, point: Size) -> Text {
  amounts.format(@chart.values[point], @places)
}

// Limits are shown a little more finely than the gauge reads.
pub fn Feature.limit_places(self) -> Places { min(@places + 1, amounts.max_places) }

pub fn Feature.limit_text(self, limit: Amount) -> Text { amounts.format(limit, @limit_places()) }
