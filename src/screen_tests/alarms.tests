// Raising alarms, going between them, explaining them and giving their causes.
import ../testing/bench { with_alarms, with_baseline, with_new_insert }
import ../testing/gauge_lines { shifted, steady }
import ../testing/keystrokes { left, to_sample }
import ../testing/screens { drawn_marks }

test "a run is flagged at its ninth point, and w says why" {
  var bench = with_baseline()
  expect bench.press("w").contains("no alarm at this point")
  bench.append(steady(21, 1) + shifted(22, 8))
  expect not bench.press("").contains("ALARM")
  bench.append(shifted(30, 1))
  expect bench.press("").contains("ALARM: run above center\n")
  bench.append(shifted(31, 5))
  screen = bench.press("")
  expect screen.contains("run above center (continued)")
  expect screen.count("○") == 8 and screen.count("•") == 5

  why = bench.press("w")
  expect why.contains("9 points in a row were above the center line, 10.00, starting at P22.")
  expect why.contains("Raised at P30, and the same alarm covers 5 more points, to P35.")
  expect not bench.press("w").contains("9 points in a row")
}

test "a drift is marked D, and d once it has a cause" {
  var bench = with_baseline()
  for step in 1..=5 { bench.append("P{20 + step},10.0{6 - step},40\n") }
  screen = bench.press("")
  expect screen.contains("ALARM: downward drift") and drawn_marks(screen, :bore) == [(24, 'D')]
  expect drawn_marks(bench.press("cworn tool\r"), :bore) == [(24, 'd')]
}

test "w says that limits were carried over" {
  var bench = with_new_insert()
  why = bench.press("{to_sample(31)}w")
  expect why.contains(`The limits of the phase "new insert" are carried over from`)
  expect bench.press("w{to_sample(21)}w").contains("The limits of the first phase come from")
}

const alarm_headings = [
  "length 41.1 at P21", "bore 10.6 at P24", "length 41.1 at P24", "bore 9.4 at P27",
]

test "n and p visit each alarm in order, and go round at the ends" {
  var bench = with_alarms()
  expect bench.press("").contains("4 alarms")
  for heading in alarm_headings { expect bench.press("n").contains(heading) }
  expect bench.press("n").contains("Back at the first alarm.")

  _ = bench.press(each("", "f"))
  for heading in alarm_headings.reversed() { expect bench.press("p").contains(heading) }
}

test "with no alarms, the cursor stays where it is" {
  var bench = with_baseline()
  expect bench.press(each("n", "p")).contains("There are no alarms.") and bench.app.cursor is none
}

test "a cause is typed at an alarm, and u skips the alarms that have one" {
  var bench = with_alarms()
  expect bench.press("nc").contains("Note on length 41.1 at P21")
  screen = bench.press("burr on quill\r")
  expect screen.contains("Note: burr on quill") and screen.contains("4 alarms, 3 without a cause")
  expect not bench.session.has_quit()
  expect bench.press("fu").contains("bore 10.6 at P24")
  expect bench.press("ca\ruwcb\rucc\ru").contains("No alarm is waiting for a cause.")
  expect bench.press("").contains("4 alarms, all explained")
  expect bench.press("w").contains("Cause: c")
}

test "c goes to the point that raised the run, and Enter stays where it is" {
  var bench = with_baseline()
  bench.append(steady(21, 1) + shifted(22, 12))
  _ = bench.press("cnew stock\rf\roffset changed\r")
  expect bench.saved.notes.map(note => note.measurement.label) == ["P30", "P33"]
  expect bench.press(left).contains("Cause: new stock")

  // The run's cause isn't offered for a new alarm inside it.
  bench.append("P34,10.6,40\n")
  expect not bench.press("f").contains("Cause:")
}

test "a note further along a run doesn't count as its cause" {
  var bench = with_baseline()
  bench.append(steady(21, 1) + shifted(22, 12))
  expect bench.press("\roffset changed\r").contains("1 alarm, 1 without a cause")
  expect bench.press("u").contains("bore 10.1 at P30")
  expect bench.press("cnew stock\r").contains("1 alarm, all explained")
}

test "w gives a run's cause from further along it, and not the note that's there" {
  var bench = with_baseline()
  bench.append(steady(21, 1) + shifted(22, 12))
  why = bench.press("cnew stock\rf\roffset changed\rw")
  expect why.contains("Cause: new stock") and not why.contains("Cause: offset changed")
}

test "one cause explains every alarm that its point raised" {
  var bench = with_baseline()
  bench.append("P21,12,40\n")
  expect bench.press("").contains("2 alarms, 2 without a cause")
  expect bench.press("cburr\r").contains("2 alarms, all explained")
}
