// The sample and the feature that are being looked at, and how much is in view.
part of app

// The sample under the cursor, or else the newest.
pub fn App.current_sample(self) -> Size? { @cursor else Size.of(@production.samples.size - 1) }

// There's a feature once there's a sample, since the header comes first.
pub fn App.feature(self) -> read Feature { @production.features[@selected] }

// The phase that the current sample is in, for this feature.
pub fn App.current_span(self, feature: Size) -> read Span {
  @production.features[feature].span_of_sample(@current_sample() else panic("there's a sample"))
}

// The selected feature's point in the current sample, if it was measured there.
pub fn App.current_point(self) -> Size? {
  claim every point: Size {
    (result == point)
      == (@production.features.get(@selected) is some(feature)
        and feature.samples.get(point) is some(measured)
        and measured.index == (@cursor else (@production.samples.size - 1)))
  }

  sample = try @current_sample()
  @feature().point_of(sample)
}

pub fn App.current_alarms(self) -> List<Alarm> {
  point = @current_point() else return []
  @feature().chart.alarms_at(point)
}

// The samples that fit in this many columns, with the cursor in the middle if it can be.
pub fn App.window(self, columns: Int, gutter: Size) -> Window {
  // If there's room for a sample, the current one is among those shown, and they all fit.
  claim if columns - gutter >= @sample_width and @current_sample() is some(sample) {
    result.first <= sample < result.end
      and gutter + (result.end - result.first) * result.sample_width <= columns
  }

  count = @production.samples.size
  span = max(columns - gutter, 0) / @sample_width
  last_start = max(count - span, 0)
  first = if @cursor is some(at) { (at - span / 2).clamp(0, last_start) } else { last_start }
  Window {
    first,
    end: min(first + span, count),
    sample_width: @sample_width,
    gutter,
    cursor: @cursor,
  }
}

// The first step back from following only stops at the newest sample.
pub fn App.move_cursor(edit self, by: Int) {
  count = @production.samples.size
  if count > 0 { @cursor = ((@cursor else count) + by).clamp(0, count - 1) }
}

pub fn App.go_to_start(edit self) { @move_cursor(-@production.samples.size) }

pub fn App.follow(edit self) { @cursor = none }

pub fn App.move_selection(edit self, by: Int) {
  count = @production.features.size
  if count > 0 { @selected = (@selected + by).floor_mod(count) }
}

pub fn App.stretch(edit self, by: Int) {
  @sample_width = (@sample_width + by).clamp(1, max_sample_width)
}
