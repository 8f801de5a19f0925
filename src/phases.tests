// A model of phases, written from README.md. A time is a second of one minute.
import ./amounts { Value }
import ./chart { Chart }
import ./production { Production }
import ./testing/stand_ins { baseline_with }

type Second = Int where 0 <= it < 8
type Level = Int where 0 <= it < 4

// Some parts that have one label. Their bores go up by `step`, or weren't measured.
type Lot { second: Second?, size: Level, bore: Level?, step: Level }
type Event = measure(Lot) | set_first(Level) | set_later(Second, Level?) | remove(Second)
type Events = List<Event> where it.size <= 24

type History {
  samples: List<(Second?, Value?)> = [],
  // The center of each phase, by its start. The first phase's is -1.
  centers: Map<Int, Level?> = Map.of_pairs([(-1, none)]),
}

fn baseline_at(center: Level) -> Baseline {
  baseline_with(Limits { center: amounts.Amount(center), spread: 4, max_range: 3 })
}

fn start_at(second: Second) -> Start {
  Start { feature: "bore", time: "2027-01-06 08:00:0{second}" }
}

fn History.play(edit self, edit production: Production, event: Event) {
  match event {
    :measure(lot) => for part in 0..=2 * lot.size {
      label = lot.second.map(second => start_at(second).time) else "retest"
      bore = lot.bore.map(level => level + part * lot.step)
      production.feed("{label},{bore.map(value => "{value}") else ""},1\n")
      @samples.push((lot.second, bore.map(value => Value(amounts.Amount(value)))))
    }
    :set_first(center) => {
      first_baselines: Map<Text, Baseline> = Map.of_pairs([("bore", baseline_at(center))])
      production.set_plan(Plan { ..production.plan, first_baselines })
      @centers[-1] = center
    }
    :set_later(second, center) => {
      phase = Phase { name: "later", baseline: center.map(level => baseline_at(level)) }
      var plan = copy production.plan
      plan.later_phases[start_at(second)] = phase
      production.set_plan(plan)
      @centers[second] = center
    }
    :remove(second) => {
      production.set_plan(production.plan.without(start_at(second)))
      _ = @centers.swap_remove(second)
    }
  }
}

fn History.start_for(self, sample: Int) -> Int {
  above = @samples[..sample + 1].filter_map(other => other.0).max()
  time: Int = above else @samples.filter_map(other => other.0).first() else 99
  @centers.keys().filter(start => start <= time).max() else panic("the first phase is there")
}

// The samples that raise alarms, when each phase is charted as if it were the whole file.
fn History.alarms(self) -> List<Int> {
  var raised = List<Int>(), charts = Map<Int, Chart>()
  for sample, (_, bore) in @samples {
    start = @start_for(sample)
    edit chart = charts.get_or_insert(start, Chart.new())
    chart.add(bore else continue)
    chart.set_limits(baseline_at(@centers[start] else continue).limits)
    point = chart.values.size - 1
    for alarm in chart.alarms_at(point) {
      if alarm.raised == point { raised.push(sample) }
    }
  }

  raised
}

fn Production.alarm_samples(self) -> List<Int> {
  bore = @features[0]
  var raised = List<Int>()
  for point, sample in bore.samples {
    for alarm in bore.chart.alarms_at(point) {
      if alarm.raised == point { raised.push(sample.index) }
    }
  }

  raised
}

test "samples have the phases and the alarms of a plain model" (events: Events) {
  var history = History {}, production = Production.new()
  production.feed("time,bore,length\n")
  for event in events {
    history.play(edit production, event)
    starts = history.centers.keys().sorted()
    for sample in 0..history.samples.size {
      expect starts[production.features[0].phase_of_sample(sample)] == history.start_for(sample)
    }

    expected = history.alarms()
    expect production.alarm_samples() == expected and production.alarm_count() == expected.size
    expect production.features[1].spans.size == 1
  }
}

// This fails by running out of time, if each line has the whole chart judged again.
test "phases that are past or yet to come don't slow each new line of a long file" {
  phase = Phase { name: "later", baseline: baseline_at(1) }
  later_phases = Map.of([1, 7], second => (start_at(second), phase))
  var production = Production.new(Plan { later_phases })
  line = "{start_at(2).time},1\n"
  production.feed("time,bore\n{start_at(0).time},1\n{line.repeat(100_000)}")
  for _ in 0..20_000 { production.feed(line) }
  expect production.features[0].spans.map(span => span.first) == [0, 1, 120_001]
}
