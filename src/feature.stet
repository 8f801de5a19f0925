// One measured feature, such as a bore: its chart, and the sample that each point came from.
import ./amounts { Amount, Places, Value }
import ./phased_chart { Cut, PhasedChart }
import ./phases { Span, are_spans }

// One line of measurements. `index` counts the file's samples from 0.
pub data Sample { index: Size, line: Int, label: Text }

// A sample needn't measure every feature, so a point's position isn't its sample's index.
pub type Feature {
  pub readonly name: Text,
  pub readonly samples: List<Frozen<Sample>> = [],
  pub readonly chart: PhasedChart,
  // Its phases, which are known by their positions here.
  pub readonly spans: List<Span>,
  // The most decimal places that any of its values has.
  pub readonly places: Places = 0,
}
  claim @samples.size == @chart.values.size and are_spans(@spans)
  claim every span in @spans {
    if span.start is some(start) { start.feature == @name }
  }
  // The points are in the file's order, and no sample has two.
  claim every later in 0..@samples.size {
    every earlier in 0..later { @samples[earlier].index < @samples[later].index }
  }

pub fn Feature.new(name: Str) -> Feature {
  Feature { name, chart: PhasedChart.new(), spans: [phases.first_span(none)] }
}

// The point may be in the wrong phase until `divide` is called.
pub fn Feature.add(edit self, sample: Frozen<Sample>, value: Value) {
  proved require every earlier in @samples { earlier.index < sample.index }
  claim @name == old @name and @samples == old @samples + [sample]
  claim @chart.values == old @chart.values + [value]

  @samples.push(sample)
  @chart.add(value)
  @places = max(@places, amounts.places_of(value))
}

// It has all the points that it had, as they were, and perhaps more after them.
pub spec fn Feature.has_grown_from(self, before: Feature) -> Bool {
  count = before.samples.size
  before.name == @name
    and count <= @samples.size
    and before.samples == @samples[..count]
    and before.chart.values == @chart.values[..count]
}

// Puts each point in the phase that its sample is in.
pub fn Feature.divide(edit self, take spans: List<Span>) {
  proved require are_spans(spans)
  proved require every span in spans {
    if span.start is some(start) { start.feature == @name }
  }

  claim @name == old @name and @samples == old @samples and @chart.values == old @chart.values
  claim @spans == spans and @is_divided()

  cuts = spans.map(span => Cut { first: @points_before(span.first), limits: span.limits() })

  // Phases that no point has reached are left out, or each new point would move their cuts, and
  // the whole chart would be judged again.
  reached = cuts.partition_point(cut => cut.first < @samples.size)
  @chart.divide(cuts[..max(reached, 1)])
  @spans = spans
}

// The chart has each point in its sample's phase, and judges that by the phase's own limits.
pub spec fn Feature.is_divided(self) -> Bool {
  opaque

  @chart.cuts.size <= @spans.size
    and (every phase, cut in @chart.cuts { cut.limits == @spans[phase].phase.baseline?.limits })
    and every point, sample in @samples {
      every phase in 0..@spans.size { @chart.is_in(point, phase) == @is_in(sample.index, phase) }
    }
}

pub spec fn Feature.is_in(self, sample: Int, phase: Int) -> Bool {
  @spans.get(phase) is some(span)
    and span.first <= sample
    and if @spans.get(phase + 1) is some(next) { sample < next.first }
}

// The phase that a sample is in, whether or not it measured the feature.
pub fn Feature.phase_of_sample(self, sample: Size) -> Size {
  claim result < @spans.size
  claim every phase in 0..@spans.size { (result == phase) == @is_in(sample, phase) }

  @spans.partition_point(span => span.first <= sample) - 1
}

pub fn Feature.span_of_sample(self, sample: Size) -> read Span { @spans[@phase_of_sample(sample)] }

pub fn Feature.point_count_in(self, phase: Size) -> Int {
  end = if @spans.get(phase + 1) is some(next) { @points_before(next.first) } else { @samples.size }
  end - @points_before(@spans[phase].first)
}

pub fn Feature.alarm_count_in(self, phase: Size) -> Int {
  if phase < @chart.cuts.size { @chart.alarm_count_in(phase) } else { 0 }
}

// Returns how many points come before this sample, which is the position of the next one.
pub fn Feature.points_before(self, sample: Int) -> Size {
  claim result <= @samples.size
  claim every point in 0..@samples.size { (point < result) == (@samples[point].index < sample) }

  @samples.partition_point(earlier => earlier.index < sample)
}

// Returns this sample's point, if it measured the feature.
pub fn Feature.point_of(self, sample: Int) -> Size? {
  claim if result is some(found) { found < @samples.size and @samples[found].index == sample }
  claim every point in 0..@samples.size {
    if @samples[point].index == sample { result == point }
  }

  point = @points_before(sample)
  if point < @samples.size and @samples[point].index == sample { point } else { none }
}

// Whether the rules call for an alarm at this sample.
pub spec fn Feature.raises_at(self, sample: Int) -> Bool {
  any point in 0..@samples.size { @samples[point].index == sample and @chart.raises(point) }
}

// The first sample from this one on that raised an alarm.
pub fn Feature.raised_from(self, sample: Int) -> Size? {
  claim if result is some(found) { found >= sample and @raises_at(found) }
  claim every other: Size {
    if other >= sample and @raises_at(other) { result is some(found) and found <= other }
  }

  @samples[try @chart.raised_from(@points_before(sample))].index
}

// The last sample before this one that raised an alarm.
pub fn Feature.raised_until(self, sample: Int) -> Size? {
  claim if result is some(found) { found < sample and @raises_at(found) }
  claim every other: Size {
    if other < sample and @raises_at(other) { result is some(found) and found >= other }
  }

  @samples[try @chart.raised_until(@points_before(sample))].index
}

pub fn Feature.value_text(self, point: Size) -> Text {
  amounts.format(@chart.values[point], @places)
}

// Limits are shown a little more finely than the gauge reads.
pub fn Feature.limit_places(self) -> Places { min(@places + 1, amounts.max_places) }

pub fn Feature.limit_text(self, limit: Amount) -> Text { amounts.format(limit, @limit_places()) }
