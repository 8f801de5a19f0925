fn timeline_of(written: [labels.Time?]) -> Timeline {
  var timeline = Timeline.new()
  for time in written { timeline.add(time) }
  timeline
}

test "a sample has the latest time above it, or else the first below" {
  timeline = timeline_of([none, none, "3", "5", "4", none, "5", "6"])
  expect timeline.times == ["3", "3", "3", "5", "5", "5", "5", "6"]
  expect ["2", "3", "4", "5", "6", "7"].map(start => timeline.first_from(start))
    == [0, 0, 3, 3, 7, 8]
}

test "a file with no times has reached every start" {
  expect timeline_of([none, none]).first_from("9999-12-31 00:00:00") == 0
}
