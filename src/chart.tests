const usual = Limits { center: 0, spread: 10, max_range: 12 }

fn chart_of(values: [Value]) -> Chart {
  var chart = Chart.new()
  chart.set_limits(usual)
  for value in values { chart.add(value) }
  chart
}

// Returns where each alarm of the pattern was raised, and where it was last seen.
fn spans(pattern: Pattern, values: [Value]) -> List<(Int, Int)> {
  alarms = chart_of(values).watches.flat_map(watch => watch.alarms)
  alarms
    .filter(alarm => alarm.pattern == pattern)
    .map(alarm => (Int(alarm.raised), Int(alarm.last)))
}

fn times(count: Size, value: Value) -> List<Value> { List.filled(count, value) }

test "a point on a limit is inside, and points that stay beyond it are one alarm" {
  expect spans(:above_limit, [10, 10.000000001, 11, 10, 11]) == [(1, 2), (4, 4)]
  expect spans(:below_limit, [-10, -11, 11, -11]) == [(1, 1), (3, 3)]
}

test "a run is raised at its ninth point, and only then" {
  expect spans(:run_above, times(8, 1) + times(8, -1) + times(8, 1)).is_empty()
  expect spans(:run_above, times(100, 1)) == [(8, 99)]
  expect spans(:run_below, times(9, -1) + times(1, 1) + times(10, -1)) == [(8, 8), (18, 19)]
}

test "a point on the center line neither counts toward a run nor ends it" {
  expect spans(:run_above, times(30, 0)).is_empty()
  expect spans(:run_above, times(8, 1) + times(2, 0) + times(1, 1)) == [(10, 10)]
  expect spans(:run_above, times(9, 1) + times(1, 0) + times(9, 1)) == [(8, 18)]
}

test "a drift is raised at its sixth point, and a repeated reading doesn't hide it" {
  expect spans(:rising, [1, 2, 3, 4, 5, 4]).is_empty()
  expect spans(:rising, [1, 2, 3, 4, 5, 6, 7, 8, 7]) == [(5, 7)]
  expect spans(:falling, [6, 6, 5, 5, 4, 4, 3, 3, 2, 2, 1, 1]) == [(10, 10)]
}

test "a spike and the step back from it are one jump" {
  expect spans(:jump, [-6, 6, -6]).is_empty()
  expect spans(:jump, [-4, 9, -4, -4]) == [(1, 2)]
}

test "there are no alarms until there are limits" {
  var chart = Chart.new()
  for value in times(20, 50) { chart.add(value) }
  expect chart.alarm_count() == 0 and chart.alarms_at(0).is_empty()
}

// A plain model, which shares nothing with the code. It asks whether the latest points show the
// pattern, once the ties are struck out.
fn shows_pattern(pattern: Pattern, values: [Value]) -> Bool {
  value = values.last() else return false
  previous = values.get(values.size - 2) else value
  off_center = values.filter(other => other != 0)
  var changes = copy values
  changes.dedup()
  match pattern {
    :above_limit => value > 10
    :below_limit => value < -10
    :run_above => off_center.size >= 9 and off_center.last_items(9).all(other => other > 0)
    :run_below => off_center.size >= 9 and off_center.last_items(9).all(other => other < 0)
    :rising => changes.size >= 6 and changes.last_items(6).is_sorted()
    :falling => changes.size >= 6 and changes.last_items(6).reversed().is_sorted()
    :jump => value - previous > 12 or previous - value > 12
  }
}

// Each leg repeats one step, since independent values would seldom make a run or a drift.
fn walk(legs: [(u8, u8)]) -> List<Value> {
  steps = [0, 1, -1, 2, -2, 13, -13]
  var values = List<Value>(), level = 0
  for (step, length) in legs.first_items(12) {
    for _ in 0..=length % 8 {
      level = (level + steps[step % steps.size]).clamp(-14, 14)
      values.push(amounts.Amount(level))
    }
  }

  values
}

test "an alarm is raised wherever the model's pattern first appears" (legs: List<(u8, u8)>) {
  values = walk(legs)
  chart = chart_of(values)
  for at in 0..values.size {
    expected = Pattern.all.filter(pattern => {
      shows_pattern(pattern, values[..at + 1]) and not shows_pattern(pattern, values[..at])
    })

    raised = chart.alarms_at(at).filter(alarm => alarm.raised == at)
    expect raised.map(alarm => alarm.pattern) == expected
    expect chart.alarms_at(at).all(alarm => shows_pattern(alarm.pattern, values[..at + 1]))
  }
}

test "it doesn't matter when the limits were set" (legs: List<(u8, u8)>) {
  var late = Chart.new()
  for value in walk(legs) { late.add(value) }
  late.set_limits(usual)
  expect late == chart_of(walk(legs))
}
