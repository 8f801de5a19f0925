// One feature's control chart: its values, the limits that they're judged by, and the alarms.
import ./amounts { Value }
import ./limits { Limits }
import ./rules { Alarm, Pattern, Watch }
import ./rules_spec { begins_at, counts_at, onsets, shows_at }

pub type Chart {
  pub readonly values: List<Value> = [],
  pub readonly limits: Limits? = none,
  // There's one for each pattern, once there are limits.
  watches: List<Watch> = [],
}
  claim if @limits is some(limits) {
    @watches.map(watch => watch.pattern) == Pattern.all
      and every watch in @watches { watch.has_judged(limits, @values) }
  } else {
    @watches.is_empty()
  }

pub fn Chart.new() -> Chart { Chart {} }

pub fn Chart.add(edit self, value: Value) {
  // However far the values drift, they never move the limits.
  claim @limits == old @limits and @values == old @values + [value]

  @values.push(value)
  if @limits is some(limits) {
    for edit watch in @watches { watch.judge_last(limits, @values) }
  }
}

// Judges every point again, including those in and before the baseline.
pub fn Chart.set_limits(edit self, limits: Limits) {
  claim @limits == limits and @values == old @values

  @limits = limits
  @watches = Pattern.all.map(pattern => watch_all(pattern, limits, @values))
}

fn watch_all(pattern: Pattern, limits: Limits, values: [Value]) -> Watch {
  claim result.pattern == pattern and result.has_judged(limits, values)

  var watch = Watch.new(pattern)
  for at in 0..values.size { watch.judge_last(limits, values[..at + 1]) }

  watch
}

pub fn Chart.alarm_count(self) -> Int {
  claim result == @onset_count()

  @watches.sum(watch => watch.alarms.size)
}

// How many alarms the rules call for.
pub spec fn Chart.onset_count(self) -> Int {
  if @limits is some(limits) {
    Pattern.all.sum(pattern => onsets(pattern, limits, @values).size)
  } else {
    0
  }
}

// Whether the rules call for an alarm of this pattern at this point.
pub spec fn Chart.calls_for(self, pattern: Pattern, point: Int) -> Bool {
  opaque

  claim if result { 0 <= point < @values.size }

  @limits is some(limits) and begins_at(pattern, limits, @values, point)
}

pub fn Chart.all_alarms(self) -> List<Alarm> {
  claim result.size == @onset_count()
  claim result.all_distinct(alarm => (alarm.pattern, alarm.raised))
  claim every alarm in result { @calls_for(alarm.pattern, alarm.raised) }
  claim every pattern: Pattern {
    every point in 0..@values.size {
      if @calls_for(pattern, point) {
        any alarm in result { alarm.pattern == pattern and alarm.raised == point }
      }
    }
  }

  // Each pattern has its own watch, which has raised all that's called for.
  prove every pattern: Pattern {
    every point in 0..@values.size {
      if @calls_for(pattern, point) {
        @watches[Int(pattern)].pattern == pattern and has_raised(@watches[Int(pattern)], point)
      }
    }
  }

  var alarms = List<Alarm>()
  for at, watch in @watches {
    invariant alarms.size == @watches[..at].sum(done => done.alarms.size)
    invariant alarms.all_distinct(alarm => (alarm.pattern, alarm.raised))
    invariant every alarm in alarms { Int(alarm.pattern) < at }
    invariant every done in @watches[..at] {
      every alarm in done.alarms { alarms.has(alarm) }
    }

    prove Int(watch.pattern) == at
    alarms.extend(watch.alarms)
  }

  alarms
}

// Whether the rules call for an alarm at this point. It's worked out from the values alone.
pub spec fn Chart.raises(self, point: Int) -> Bool {
  opaque

  claim if result { 0 <= point < @values.size }

  @limits is some(limits)
    and any pattern in Pattern.all { begins_at(pattern, limits, @values, point) }
}

// The alarms that were raised at this point, or before it and are still going on there.
pub fn Chart.alarms_at(self, point: Int) -> List<Alarm> {
  claim result.any(alarm => alarm.raised == point) == @raises(point)

  // Each pattern that this point raises or carries on is there.
  claim if @limits is some(limits) {
    every pattern in Pattern.all {
      if counts_at(pattern, limits, @values, point) {
        result.any(alarm => alarm.pattern == pattern)
      }
    }
  }

  // Each alarm's pattern began where it was raised, and has shown ever since.
  claim every alarm in result {
    @limits is some(limits)
      and alarm.first <= alarm.raised <= point <= alarm.last < @values.size
      and begins_at(alarm.pattern, limits, @values, alarm.raised)
      and every at in alarm.raised..=point { shows_at(alarm.pattern, limits, @values, at) }
  }

  // No point beyond a limit is without an alarm.
  claim if @limits is some(limits) and @values.get(point) is some(value) {
    (value.units - limits.center.units).abs() <= limits.spread.units or not result.is_empty()
  }

  proof has_just_the_alarms_called_for(self)

  // A watch's alarm is found at the point that raised it.
  prove every watch in @watches {
    has_raised(watch, point) == (alarm_at(watch, point) is some(alarm) and alarm.raised == point)
  }

  // Each pattern has its own watch, whose alarm covers the points that count toward it.
  prove if @limits is some(limits) {
    every at, pattern in Pattern.all {
      @watches[at].pattern == pattern
        and if counts_at(pattern, limits, @values, point) {
          alarm_at(@watches[at], point)?.pattern == pattern
        }
    }
  }

  @watches.filter_map(watch => alarm_at(watch, point))
}

fn alarm_at(watch: Watch, point: Int) -> Alarm? {
  claim if result is some(found) {
    watch.alarms.has(found) and found.raised <= point <= found.last
  }

  claim every alarm in watch.alarms {
    if alarm.raised <= point <= alarm.last { result == alarm }
  }

  alarm = try watch.alarms.get(watch.alarms.partition_point(earlier => earlier.last < point))
  if alarm.raised <= point { alarm } else { none }
}

// The first point from this one on that raised an alarm.
pub fn Chart.raised_from(self, point: Int) -> Size? {
  claim if result is some(found) { found >= point and @raises(found) }
  claim every other in point..@values.size {
    if @raises(other) { result is some(found) and found <= other }
  }

  proof has_just_the_alarms_called_for(self)
  @watches.filter_map(watch => first_raised_from(watch, point)).min()
}

// The last point before this one that raised an alarm.
pub fn Chart.raised_until(self, point: Int) -> Size? {
  claim if result is some(found) { found < point and @raises(found) }
  claim every other in 0..point {
    if @raises(other) { result is some(found) and found >= other }
  }

  proof has_just_the_alarms_called_for(self)
  @watches.filter_map(watch => last_raised_until(watch, point)).max()
}

fn first_raised_from(watch: Watch, point: Int) -> Size? {
  claim if result is some(found) { found >= point and has_raised(watch, found) }
  claim every alarm in watch.alarms {
    if alarm.raised >= point { result is some(found) and found <= alarm.raised }
  }

  watch.alarms.get(raised_before(watch, point))?.raised
}

fn last_raised_until(watch: Watch, point: Int) -> Size? {
  claim if result is some(found) { found < point and has_raised(watch, found) }
  claim every alarm in watch.alarms {
    if alarm.raised < point { result is some(found) and found >= alarm.raised }
  }

  watch.alarms.get(raised_before(watch, point) - 1)?.raised
}

fn raised_before(watch: Watch, point: Int) -> Size {
  claim result <= watch.alarms.size
  claim every at, alarm in watch.alarms { (at < result) == (alarm.raised < point) }

  watch.alarms.partition_point(alarm => alarm.raised < point)
}

spec fn has_raised(watch: Watch, point: Int) -> Bool {
  any alarm in watch.alarms { alarm.raised == point }
}

proof fn has_just_the_alarms_called_for(chart: Chart) {
  claim every point in 0..chart.values.size {
    chart.raises(point) == any watch in chart.watches { has_raised(watch, point) }
  }

  claim if chart.limits is some(limits) {
    every watch in chart.watches {
      every alarm in watch.alarms { begins_at(alarm.pattern, limits, chart.values, alarm.raised) }
    }
  }
}
