import system { FakeDisk }
import ./baselines
import ./phases { Plan }
import ./production { Production }
import ./rules { Pattern }

with Fs, Disk, FileInfo, FileControl = FakeDisk.new()

const morning = Moment.from_seconds(1_799_222_400)

test "the line carries on from its file, with the seed that's in it" {
  advance("line.csv", 7, morning, 1s)
  for second in 0..20 { advance("line.csv", 99, morning + 1s * second, 1s) }
  expect io.read_text("line.csv") == opening_lines(7, backlog + 20, morning + 20s, 1s)
  expect io.read_text("line.csv").contains("\n2027-01-06 08:00:19,")
}

test "a real gauge's file is never written to" {
  contents = each("", "time,bore\n08:00,12.5\n")
  io.save("line.csv", contents)
  expect advance("line.csv", 7, morning, 1s) fails NotPractice {}
  expect io.read_text("line.csv") == contents
}

// The patterns that stand on the faulty gauge's chart at some time during this shift's fault.
fn patterns_in(production: Production, seed: u32, shift: Int) -> List<Pattern> {
  start = shift * shift_length + fault_start
  fault = incident(seed, start) else panic("it has a fault")
  chart = production.features[Int(fault.gauge)].chart
  alarms =
    List.filled_by(fault_length, age => chart.alarms_at(start + age)).flat_map(found => found)
  alarms.map(alarm => alarm.pattern)
}

test "each fault shows its pattern, against the opening samples as a baseline" {
  seed = u32(each(0..20))
  var production = Production.new()
  production.feed(opening_lines(seed, 5 * shift_length, morning, 1s))
  chosen = Map.of(production.features, feature => {
    :usable(baseline, _) = baselines.propose(feature, 0, backlog - 1) else panic("it varies")
    (feature.name, baseline)
  })

  production.set_plan(Plan { first_baselines: chosen })
  expect patterns_in(production, seed, 1).any(found => found is :above_limit | :below_limit)
  expect patterns_in(production, seed, 2).any(found => found is :run_above | :run_below)
  expect patterns_in(production, seed, 3).any(found => found is :rising | :falling)
  expect production.reader.problems.size == 1
}
