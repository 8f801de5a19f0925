// The charts, which share one row of sample labels.
//
// A `feature_number` is a position among the features. A `point` and a `phase` are positions among
// one feature's own, and `plotted` is a point as it's passed on for drawing.
import extra/term_ui as ui
import extra/tui { Frame, Style }
import ./amounts { Amount }
import ./anchors
import ./app { App }
import ./explain
import ./feature { Feature }
import ./labels
import ./limits { Limits, distance }
import ./plot { Level, Plot, Point, Window }
import ./production { Place }
import ./rules { Alarm }
import ./styles

// A title and five rows of dots.
const min_chart_rows = 6

pub fn show(app: App) {
  ui.with_size((columns, rows) => {
    window = app.window(columns, gutter(app))
    (first, end) = features_shown(app, rows - 1)
    for feature_number in first..end {
      title(app, feature_number, columns)
      ui.canvas(
        height: :weighted(2),
        (edit frame) => values_plot(app, feature_number, window).draw(edit frame, window),
      )
    }

    if app.is_zoomed {
      ui.label(" moving range: the size of each step", style: styles.muted)
      ui.canvas((edit frame) => range_plot(app, window).draw(edit frame, window))
    }

    ui.canvas(height: :fixed(1), (edit frame) => {
      hidden = app.production.features.size - (end - first)
      if hidden > 0 { frame.put(0, 0, "↑↓ {hidden} more", styles.muted) }
      draw_ruler(edit frame, app, window)
      if app.picked() is some((from, to)) { draw_picked(edit frame, window, from, to) }
    })
  })
}

// The columns for the labels of the longest limits, or with no limits of the latest values. There's
// some to spare, so that the charts don't shift whenever a value gains a digit.
fn gutter(app: App) -> Size {
  var widest = 9
  for feature in app.production.features {
    for span in feature.spans {
      if span.limits() is some(limits) {
        widest = max(widest, feature.limit_text(limits.lower()).size)
        widest = max(widest, feature.limit_text(limits.upper()).size)
      } else if feature.chart.values.last() is some(value) {
        widest = max(widest, feature.limit_text(value).size)
      }
    }
  }

  "UCL ".size + widest + 1
}

// If the features don't all fit, this is the page of them that has the selected one.
fn features_shown(app: App, rows: Int) -> (Int, Int) {
  count = app.production.features.size
  per_page = if app.is_zoomed { 1 } else { (rows / min_chart_rows).clamp(1, count) }
  first = min(app.selected / per_page * per_page, count - per_page)
  (first, first + per_page)
}

// A long name is cut, so that there's room to say where the limits come from.
fn title(app: App, feature_number: Size, columns: Size) {
  feature = app.production.features[feature_number]
  count = feature.samples.size
  latest = if count == 0 { "no measurements" } else { "latest {feature.value_text(count - 1)}" }
  phase = app.current_span(feature_number).phase
  name = if phase.name.is_empty() { "" } else { "  \"{tui.truncate(phase.name, columns / 3)}\"" }
  status = if phase.describe_baseline() is some(source) {
    tui.Run { text: "  {source}", style: styles.muted }
  } else {
    tui.Run { text: "  not checked until it has a baseline (press b)", style: styles.warning }
  }

  runs: List<tui.Run> = [
    tui.Run {
      text: " {feature.name} ",
      style: Style { bold: true, reverse: feature_number == app.selected },
    },
    tui.Run { text: " {latest}{name}" },
    status,
  ]
  ui.styled_text(runs, wraps: false)
}

// The evidence for the alarms under the cursor is marked too.
fn plot_point(
  app: App,
  feature_number: Size,
  point: Size,
  value: Amount,
  alarms: [Alarm],
  inspected: [Alarm],
) -> Point {
  claim result.sample == app.production.features[feature_number].samples[point].index
  claim identical(result.value, F64(value))
  claim is_right_mark(
    result.mark,
    alarms.any(alarm => alarm.raised == point),
    is_noted(app, feature_number, point),
  )
  claim alarms.is_empty() or result.mark is not none

  feature = app.production.features[feature_number]
  sample = feature.samples[point].index
  has_note = app.pinboard.note_at(Place { sample, feature: feature_number }) is not none
  plain = Point { sample, value: F64(value) }
  if alarms.first_where(alarm => alarm.raised == point) is some(alarm) {
    style = if has_note { styles.noted_mark } else { styles.alarm_mark }
    Point { ..plain, mark: explain.letter(alarm.pattern, has_note), style }
  } else if has_note {
    Point { ..plain, mark: "*", style: styles.noted_mark }
  } else if not alarms.is_empty() {
    Point { ..plain, mark: "•", style: styles.alarm }
  } else if inspected.any(alarm => explain.evidence_start(alarm) <= point <= alarm.raised) {
    Point { ..plain, mark: "○", style: styles.warning }
  } else {
    plain
  }
}

fn values_plot(app: App, feature_number: Size, window: Window) -> Plot {
  // Each point in the window is plotted at its value and with its mark, and nothing else is.
  claim every point, sample in app.production.features[feature_number].samples {
    if window.first <= sample.index < window.end {
      result.points.any(plotted => is_plot_of(plotted, app, feature_number, point))
    }
  }

  claim every plotted in result.points {
    any point in 0..app.production.features[feature_number].samples.size {
      is_plot_of(plotted, app, feature_number, point)
    }
  }

  feature = app.production.features[feature_number]
  inspected = if feature_number == app.selected { app.current_alarms() } else { [] }
  var points = List<Point>()
  for point in feature.points_before(window.first)..feature.points_before(window.end) {
    invariant points.size == point - feature.points_before(window.first)
    invariant every done, plotted in points {
      is_plot_of(plotted, app, feature_number, feature.points_before(window.first) + done)
    }

    alarms = feature.chart.alarms_at(point)
    points.push(
      plot_point(app, feature_number, point, feature.chart.values[point], alarms, inspected)
    )
  }

  if points.is_empty() and feature.spans.size == 1 {
    return Plot { points, levels: [], low: 0.0, high: 0.0 }
  }

  with_bands(
    app,
    feature_number,
    window,
    points,
    (limits, values) => values_band(feature, limits, values),
  )
}

// What one phase adds to a chart: its lines, and the room that they and its points need.
data Band { levels: List<Level>, low: F64, high: F64 }

fn values_band(feature: Feature, phase_limits: Limits?, values: [F64]) -> Band? {
  (lowest, highest) = (values.min_by(value => value), values.max_by(value => value))
  limits = phase_limits else {
    (low, high) = (try lowest, try highest)
    levels = [("min", low), ("max", high)].map(((name, value)) => {
      Level { value, label: "{name} {value.to_fixed(feature.places)}", style: styles.muted }
    })

    return Band { levels, low, high }
  }

  (center, spread) = (F64(limits.center), F64(limits.spread))
  Band {
    levels: [
      level(feature, "CL ", limits.center, styles.center_line),
      level(feature, "LCL", limits.lower(), styles.limit_line),
      level(feature, "UCL", limits.upper(), styles.limit_line),
    ],
    low: center - reach(center - (lowest else center), spread),
    high: center + reach((highest else center) - center, spread),
  }
}

// Of the alarms, only jumps are about this chart.
fn range_plot(app: App, window: Window) -> Plot {
  feature = app.feature()
  values = feature.chart.values
  var points = List<Point>()
  for point in feature.points_before(window.first)..feature.points_before(window.end) {
    if feature.chart.is_first_in_phase(point) { continue }
    jumps = feature.chart.alarms_at(point).filter(alarm => alarm.pattern is :jump)
    step = distance(values[point - 1], values[point])
    points.push(plot_point(app, app.selected, point, step, jumps, []))
  }

  with_bands(
    app,
    app.selected,
    window,
    points,
    (limits, steps) => range_band(feature, limits, steps),
  )
}

fn range_band(feature: Feature, phase_limits: Limits?, steps: [F64]) -> Band? {
  highest = steps.max_by(step => step) else 0.0
  zero = level(feature, "   ", 0, styles.muted)
  limits = phase_limits else return Band { levels: [zero], low: 0.0, high: highest }
  Band {
    levels: [zero, level(feature, "UCL", limits.max_range, styles.limit_line)],
    low: 0.0,
    high: reach(highest, F64(limits.max_range)),
  }
}

// Each phase in view has its band over its own samples, and the current one's is labeled.
fn with_bands(
  app: App,
  feature_number: Size,
  window: Window,
  take points: List<Point>,
  band_of: fn(Limits?, [F64]) -> Band?,
) -> Plot {
  claim identical(result.points, points)

  feature = app.production.features[feature_number]
  current = app.current_sample() else panic("charts need a sample")
  var bands = List<Band>(), dividers = List<Int>()

  // The current sample is outside the window if that has no room for any.
  first_phase = feature.phase_of_sample(min(window.first, current))
  last_phase = feature.phase_of_sample(max(window.end - 1, current))
  for phase in first_phase..=last_phase {
    (span, end) = (feature.spans[phase], feature.spans.get(phase + 1)?.first)
    if end == span.first { continue }
    if span.first >= window.first and app.production.has_start_of(span) {
      dividers.push(span.first)
    }

    own = points.filter(plotted => feature.phase_of_sample(plotted.sample) == phase)
    var band = band_of(span.limits(), own.map(plotted => plotted.value)) else continue
    for edit line in band.levels {
      (line.first, line.end) =
        (span.first, if end == app.production.samples.size { none } else { end })
      if phase != feature.phase_of_sample(current) { line.label = none }
    }

    bands.push(band)
  }

  Plot {
    points,
    levels: bands.flat_map(band => band.levels),
    low: bands.min_by(band => band.low)?.low else 0.0,
    high: bands.max_by(band => band.high)?.high else 0.0,
    dividers,
  }
}

// How far the scale goes from the center. There's always room beyond a limit, but a wild point
// isn't allowed to flatten the rest.
fn reach(farthest: F64, spread: F64) -> F64 { farthest.clamp(1.3 * spread, 3.0 * spread) }

fn level(feature: Feature, name: Str, limit: Amount, style: Style) -> Level {
  Level { value: F64(limit), label: "{name} {feature.limit_text(limit)}", style }
}

// Labels are spaced by their samples' indexes, so that they move along with the charts.
fn draw_ruler(edit frame: Frame, app: App, window: Window) {
  samples = app.production.samples[window.first..window.end]
  widest = samples.map(sample => tui.display_width(short_label(sample.label))).max() else return
  spacing = (widest + 3).ceil_div(window.sample_width).round_up(5)
  for sample in samples {
    if sample.index % spacing == 0 {
      frame.put(window.column_of(sample.index), 0, "╵{short_label(sample.label)}", styles.muted)
    }
  }
}

fn draw_picked(edit frame: Frame, window: Window, first: Int, last: Int) {
  start = window.column_of(max(first, window.first))
  for column in start..=window.column_of(min(last, window.end - 1)) {
    frame.put(column, 0, "▀", styles.cursor)
  }
}

// There's no room to repeat the date under the charts.
fn short_label(label: Str) -> Text {
  tui.truncate(if labels.clock_text(label) is some(time) { time } else { label }, 16)
}

// A point that's beyond a limit always has some mark, even if its alarm was raised earlier.
spec fn is_plot_of(plotted: Point, app: App, feature_number: Int, point: Int) -> Bool {
  feature = app.production.features.get(feature_number) else return false
  value = feature.chart.values.get(point) else return false
  is_beyond = feature.chart.limits_at(point) is some(limits)
    and (value.units - limits.center.units).abs() > limits.spread.units
  plotted.sample == feature.samples[point].index
    and identical(plotted.value, F64(value))
    and is_right_mark(
      plotted.mark,
      feature.chart.raises(point),
      is_noted(app, feature_number, point),
    )
    and (plotted.mark is not none or not is_beyond)
}

spec fn is_noted(app: App, feature_number: Int, point: Int) -> Bool {
  feature = app.production.features.get(feature_number) else return false
  app.pinboard.notes().any(note => anchors.names(note.measurement, feature, point))
}

spec fn is_right_mark(mark: Str?, raises: Bool, has_note: Bool) -> Bool {
  (mark is some("L" | "R" | "D" | "J")) == (raises and not has_note)
    and (mark is some("l" | "r" | "d" | "j")) == (raises and has_note)
    and (mark is some("*")) == (has_note and not raises)
}
