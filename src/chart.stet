// One feature's control chart: its values, the limits that they're judged by, and the alarms.
import ./amounts { Value }
import ./limits { Limits }
import ./rules { Alarm, Pattern, Watch }

pub type Chart {
  pub readonly values: List<Value> = [],
  pub readonly limits: Limits? = none,
  // There's one for each pattern, once there are limits.
  watches: List<Watch> = [],
}
  claim if @limits is some(limits) {
    @watches.map(watch => watch.pattern) == Pattern.all
      and every watch in @watches { watch.has_judged(limits, @values) }
  } else {
    @watches.is_empty()
  }

pub fn Chart.new() -> Chart { Chart {} }

pub fn Chart.add(edit self, value: Value) {
  // However far the values drift, they never move the limits.
  claim @limits == old @limits and @values == old @values + [value]

  @values.push(value)
  if @limits is some(limits) {
    for edit watch in @watches { watch.judge_last(limits, @values) }
  }
}

// Judges every point again, including those in and before the baseline.
pub fn Chart.set_limits(edit self, limits: Limits) {
  claim @limits == limits and @values == old @values

  @limits = limits
  @watches = Pattern.all.map(pattern => watch_all(pattern, limits, @values))
}

fn watch_all(pattern: Pattern, limits: Limits, values: [Value]) -> Watch {
  claim result.pattern == pattern and result.has_judged(limits, values)

  var watch = Watch.new(pattern)
  for at in 0..values.size { watch.judge_last(limits, values[..at + 1]) }

  watch
}

pub fn Chart.alarm_count(self) -> Int { @watches.sum(watch => watch.alarms.size) }

// The alarms that were raised at this point, or before it and are still going on there.
pub fn Chart.alarms_at(self, point: Int) -> List<Alarm> {
  @watches.filter_map(watch => {
    alarm = try watch.alarms.get(watch.alarms.partition_point(earlier => earlier.last < point))
    if alarm.raised <= point { alarm } else { none }
  })
}

// The first point from this one on that raised an alarm.
pub fn Chart.raised_from(self, point: Int) -> Size? {
  @watches.filter_map(watch => watch.alarms.get(raised_before(watch, point))?.raised).min()
}

// The last point before this one that raised an alarm.
pub fn Chart.raised_until(self, point: Int) -> Size? {
  @watches.filter_map(watch => watch.alarms.get(raised_before(watch, point) - 1)?.raised).max()
}

fn raised_before(watch: Watch, point: Int) -> Size {
  watch.alarms.partition_point(alarm => alarm.raised < point)
}
