// One feature's values, cut into phases. Each phase has a chart of its own that sees no other
// points, so every rule begins afresh there.
import ./amounts { Value }
import ./chart { Chart }
import ./limits { Limits }
import ./rules { Alarm, Pattern }

// A phase's first point, and the limits that it has. It lasts until the next one's first point.
pub data Cut { first: Size, limits: Limits? }

// Points are counted from the feature's first, and phases are positions in `cuts`.
pub type PhasedChart {
  pub readonly values: List<Value> = [],
  pub readonly cuts: List<Cut>,
  charts: List<Chart>,
}
  claim are_cuts(@cuts, @values.size)
  // Each phase's chart has just its own limits and its own values.
  claim are_cuts(@cuts, @values.size) and @charts.size == @cuts.size and every at, cut in @cuts {
    @charts[at].limits == cut.limits
      and @charts[at].values == @values[cut.first..end_of(@cuts, at, @values.size)]
  }

// Every point is in one phase. A phase may have none.
pub spec fn are_cuts(cuts: [Cut], count: Int) -> Bool {
  cuts.size > 0 and cuts[0].first == 0 and every later, cut in cuts {
    cut.first <= count and every earlier in 0..later { cuts[earlier].first <= cut.first }
  }
}

spec fn end_of(cuts: [Cut], phase: Int, count: Int) -> Int {
  if cuts.get(phase + 1) is some(next) { next.first } else { count }
}

pub spec fn PhasedChart.is_in(self, point: Int, phase: Int) -> Bool {
  @cuts.get(phase) is some(cut) and cut.first <= point < end_of(@cuts, phase, @values.size)
}

pub fn PhasedChart.new() -> PhasedChart {
  PhasedChart { cuts: [Cut { first: 0, limits: none }], charts: [Chart.new()] }
}

// The value joins the last phase.
pub fn PhasedChart.add(edit self, value: Value) {
  claim @cuts == old @cuts and @values == old @values + [value]

  @values.push(value)
  @charts[@charts.size - 1].add(value)
}

// Judges every point again, unless these are the cuts that it has.
pub fn PhasedChart.divide(edit self, cuts: [Cut]) {
  proved require are_cuts(cuts, @values.size)
  claim @cuts == cuts and @values == old @values

  if cuts == @cuts { return }
  @cuts = cuts
  @charts = List.filled_by(cuts.size, at => {
    end = cuts.get(at + 1)?.first else @values.size
    chart_of(cuts[at].limits, @values[cuts[at].first..end])
  })
}

fn chart_of(limits: Limits?, values: [Value]) -> Chart {
  claim result.limits == limits and result.values == values

  var chart = Chart.new()
  if limits is some(found) { chart.set_limits(found) }
  for value in values { chart.add(value) }
  chart
}

// A position past the last point is taken to be in the last phase.
pub fn PhasedChart.phase_of_point(self, point: Size) -> Size {
  claim result < @cuts.size
  claim every at, cut in @cuts { (at <= result) == (cut.first <= point) }

  @cuts.partition_point(cut => cut.first <= point) - 1
}

pub fn PhasedChart.limits_at(self, point: Size) -> Limits? {
  claim every phase, cut in @cuts {
    if @is_in(point, phase) { result == cut.limits }
  }

  @cuts[@phase_of_point(point)].limits
}

// The first point of a phase has no moving range.
pub fn PhasedChart.is_first_in_phase(self, point: Size) -> Bool {
  @cuts[@phase_of_point(point)].first == point
}

pub fn PhasedChart.alarm_count(self) -> Int {
  claim result == @onset_count()

  @charts.sum(chart => chart.alarm_count())
}

pub spec fn PhasedChart.onset_count(self) -> Int { @charts.sum(chart => chart.onset_count()) }

pub fn PhasedChart.alarm_count_in(self, phase: Size) -> Int { @charts[phase].alarm_count() }

// Whether the rules call for an alarm of this pattern at this point, in the phase that it's in.
pub spec fn PhasedChart.calls_for(self, pattern: Pattern, point: Int) -> Bool {
  opaque

  claim if result { 0 <= point < @values.size }

  any phase, cut in @cuts { @charts[phase].calls_for(pattern, point - cut.first) }
}

pub fn PhasedChart.all_alarms(self) -> List<Alarm> {
  claim result.size == @onset_count()
  claim result.all_distinct(alarm => (alarm.pattern, alarm.raised))
  claim every alarm in result { @calls_for(alarm.pattern, alarm.raised) }
  claim every pattern: Pattern {
    every point in 0..@values.size {
      if @calls_for(pattern, point) {
        any alarm in result { alarm.pattern == pattern and alarm.raised == point }
      }
    }
  }

  var alarms = List<Alarm>()
  for phase, cut in @cuts {
    invariant every alarm in alarms { alarm.raised < end_of(@cuts, phase - 1, @values.size) }
    invariant every pattern: Pattern {
      every done in 0..phase {
        every point in 0..@values.size {
          if @charts[done].calls_for(pattern, point - @cuts[done].first) {
            any alarm in alarms { alarm.pattern == pattern and alarm.raised == point }
          }
        }
      }
    }

    alarms.append(@charts[phase].all_alarms().map(alarm => moved(alarm, cut.first)))
  }

  alarms
}

// Whether the rules call for an alarm at this point, by just its own phase's values and limits.
pub spec fn PhasedChart.raises(self, point: Int) -> Bool {
  opaque

  claim if result { 0 <= point < @values.size }

  any phase, cut in @cuts { @charts[phase].raises(point - cut.first) }
}

// The alarms that were raised at this point, or before it and are still going on there.
pub fn PhasedChart.alarms_at(self, point: Size) -> List<Alarm> {
  claim result.any(alarm => alarm.raised == point) == @raises(point)
  claim every alarm in result { alarm.raised <= point and @raises(alarm.raised) }

  // No alarm spans two phases.
  claim every alarm in result {
    every at in [alarm.first, alarm.raised, alarm.last] { @is_in(at, @phase_of_point(point)) }
  }

  // No point beyond its own phase's limits is without an alarm.
  claim if @limits_at(point) is some(limits) and @values.get(point) is some(value) {
    (value.units - limits.center.units).abs() <= limits.spread.units or not result.is_empty()
  }

  phase = @phase_of_point(point)
  first = @cuts[phase].first
  @charts[phase].alarms_at(point - first).map(alarm => moved(alarm, first))
}

fn moved(alarm: Alarm, by: Size) -> Alarm {
  Alarm { ..alarm, first: alarm.first + by, raised: alarm.raised + by, last: alarm.last + by }
}

// The first point from this one on that raised an alarm.
pub fn PhasedChart.raised_from(self, point: Size) -> Size? {
  claim if result is some(found) { found >= point and @raises(found) }
  claim every other in point..@values.size {
    if @raises(other) { result is some(found) and found <= other }
  }

  for phase in @phase_of_point(point)..@cuts.size {
    first = @cuts[phase].first
    if @charts[phase].raised_from(point - first) is some(found) { return first + found }
  }

  none
}

// The last point before this one that raised an alarm.
pub fn PhasedChart.raised_until(self, point: Size) -> Size? {
  claim if result is some(found) { found < point and @raises(found) }
  claim every other in 0..point {
    if @raises(other) { result is some(found) and found >= other }
  }

  for phase in reverse 0..@phase_of_point(point) + 1 {
    first = @cuts[phase].first
    if @charts[phase].raised_until(point - first) is some(found) { return first + found }
  }

  none
}
