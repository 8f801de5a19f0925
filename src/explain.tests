import ./amounts { Value }
import ./feature { Sample }
import ./phases
import ./testing/stand_ins { baseline_with }

const usual = Limits { center: 0, spread: 10.996, max_range: 12 }

// Explains the alarms that stand at the last value. The samples are labeled P1, P2 and so on.
fn reasons(values: [Value]) -> List<Text> {
  var measured = Feature.new("bore")
  measured.divide([phases.first_span(baseline_with(usual))])
  for index, value in values {
    measured.add(Frozen.of(Sample { index, line: index + 2, label: "P{index + 1}" }), value)
  }

  measured.chart.alarms_at(values.size - 1).map(alarm => reason(measured, usual, alarm))
}

test "a limit is shown finely enough to see that the point is beyond it" {
  expect reasons([12]) == ["12 is above the upper limit, 11.0."]
  expect reasons([-11]) == ["-11 is below the lower limit, -10.996."]
}

test "a run says where it began" {
  expect reasons([1, -1, -2, -1, 0, -1, -2, -1, -2, -1, -2, -1]) == [
    "9 points in a row were below the center line, 0.0, starting at P2. That leaves out 1 point on the line.",
  ]
}

test "a drift says how far it had gone when it was raised" {
  expect reasons([5, -3, -2, -1, 1, 2, 3, 4]) == ["It rose 5 times in a row, from -3 at P2 to 3."]
  expect reasons([3, 2, 2, 2, 1, 0, -1, -2])
    == ["It fell 5 times in a row, from 3 at P1 to -2. That leaves out 2 repeated readings."]
}

test "a jump gives the step" {
  expect reasons([-6, 7])
    == ["The step of 13, from -6 to 7, is above the moving range's limit, 12.0."]
}

test "each pattern has its own letter, which a cause only makes small" {
  expect Pattern.all.map(pattern => Text(letter(pattern, false))).join("") == "LLRRDDJ"
  expect Pattern.all.map(pattern => Text(letter(pattern, true))).join("") == "llrrddj"
}
