import ./rules { Pattern }

const usual = Limits { center: 0, spread: 10, max_range: 12 }

fn divided(values: [Value], cuts: [Cut]) -> PhasedChart {
  var chart = PhasedChart.new()
  for value in values { chart.add(value) }
  chart.divide(cuts)
  chart
}

// The phases start at these points, and all have the usual limits.
fn cut_at(firsts: [Size]) -> List<Cut> { firsts.map(first => Cut { first, limits: usual }) }

// Each alarm's pattern, where it was raised and where it was last seen.
fn PhasedChart.alarms(self) -> List<(Pattern, Int, Int)> {
  var found = List<(Pattern, Int, Int)>()
  for point in 0..@values.size {
    for alarm in @alarms_at(point) {
      if alarm.raised == point { found.push((alarm.pattern, point, alarm.last)) }
    }
  }

  found
}

test "a run, a drift and a stretch beyond a limit each begin afresh in a phase" {
  ones: List<Value> = List.filled(20, 1)
  expect divided(ones, cut_at([0, 10])).alarms() == [(:run_above, 8, 9), (:run_above, 18, 19)]
  expect divided([1, 2, 3, 4, 5, 6], cut_at([0, each(1..6)])).alarms().is_empty()
  expect divided([11, 11, 11], cut_at([0, 2])).alarms()
    == [(:above_limit, 0, 1), (:above_limit, 2, 2)]
}

test "the step into a phase is no jump" {
  chart = divided([-9, 9, -9], cut_at([0, 1]))
  expect chart.alarms() == [(:jump, 2, 2)]
  expect chart.is_first_in_phase(1) and not chart.is_first_in_phase(2)
}

test "each point has its own phase's limits, if any, and a new one joins the last phase" {
  high = Limits { ..usual, center: 50 }
  var chart = divided(
    [50, 50, 50],
    [
      Cut { first: 0, limits: usual },
      Cut { first: 1, limits: none },
      Cut { first: 2, limits: usual },
      Cut { first: 2, limits: high },
    ],
  )
  chart.add(39)
  expect chart.alarms() == [(:above_limit, 0, 0), (:below_limit, 3, 3)]
  expect [0, 1, 2, 3].map(phase => chart.alarm_count_in(phase)) == [1, 0, 0, 1]
  expect chart.alarm_count() == 2
}

test "the search for an alarm goes through all the phases" {
  chart = divided([11, 0, 0, 0, 0, 11], cut_at([0, 0, 1, 3, 3, 4, 6]))
  expect chart.raised_from(each(1..=5)) == 5 and chart.raised_from(6) is none
  expect chart.raised_until(each(1..=5)) == 0 and chart.raised_until(0) is none
}
