// Starting, renaming, listing and removing phases.
import ../testing/bench { Bench, with_new_insert, with_new_limits, with_tool_change }
import ../testing/gauge_lines {
  dated_file, dated_lines, tool_change_bores, tool_change_file, tool_change_lines,
}
import ../testing/keystrokes { down, home, left, page_down, picking, right, starting, to_sample }
import ../testing/screens { dialog_lines, has_all }

test "a phase starts with the limits in force, and its rules begin afresh" {
  expect with_tool_change().alarms() == "l21 L23 J23 R28"
  var bench = with_new_insert()
  if each(false, true) { bench.restart(tool_change_file) }
  screen = bench.press(to_sample(23))
  expect screen.contains(`bore  latest 21  "new insert"  carried over from 20 points`)
  expect screen.contains("length  latest 41  baseline 20 points")
  expect bench.limits(0, 1) == "7.84 to 13.16" and bench.alarms() == "l21 L23 R31"
  earlier = bench.press(to_sample(21))
  expect earlier.contains("Note: chip") and earlier.contains("bore  latest 21  baseline 20 points")
}

test "a drift that a phase cuts short raises no alarm" {
  var bench = with_tool_change()
  drift: List<Text> = ["9", "9.5", "10", "10.4", "11", "11.5", "12"]
  bench.replace_file(dated_file(dated_lines(tool_change_bores[..20] + drift)))
  expect bench.alarms() == "D26"
  _ = bench.press("{starting(24, "new bar")}\r")
  expect bench.alarms() == ""
}

test "a phase for all features renames one that's there, and has no limits if there were none" {
  var bench = Bench.new(tool_change_file)
  _ = bench.press("{picking(1, 20)}o{starting(23, "first try")}o")
  asked = bench.press(starting(23, " new bar "))
  expect asked.contains(`bore: renames "first try"`) and asked.contains("length: has no limits")
  screen = bench.press("\r")
  expect screen.contains(`"new bar"  carried over`) and screen.contains(`"new bar"  not checked`)
  expect bench.saved.plan.later_phases.size == 2
}

test "a phase needs a name, and Escape gives up on it" {
  var bench = with_tool_change()
  expect bench.press("s{each("", "  ", "\u{a0}")}\r").contains("A phase needs a name.")
  _ = bench.press(each("\x1b", "new bar\r\x1b"))
  expect bench.app.mode is :browsing and bench.saved.plan.later_phases.is_empty()
}

test "a phase that can't be saved doesn't start, and can be tried again" {
  var bench = with_tool_change()
  bench.is_disk_full = true
  expect bench.press("{starting(23, "new insert")}o").contains("NOT SAVED: the disk is full")
  expect bench.alarms() == "l21 L23 J23 R28"
  bench.is_disk_full = false
  expect bench.press("o").contains("Phase started for bore.") and bench.alarms() == "l21 L23 R31"
}

test "a phase can't start where an earlier sample would be in it, or there's no time" {
  var bench = Bench.new("")
  expect bench.press("s").contains("no sample")
  bench.append("time,bore\nsetup,1\n2027-01-06 08:01,2\n# a comment\n2027-01-06T08:02Z,\n")
  bench.append("2027-01-06 08:02:00.0,4\n2027-01-06 08:02:00.01,5\n")
  expect bench.press("{to_sample(1)}s").contains("line 2 has no date and time.")
  expect bench.press("{to_sample(2)}s")
    .contains("line 2 counts as having this time or a later one.")
  expect bench.press("{to_sample(4)}s").contains("line 5 counts as having")
  _ = bench.press("{starting(3, "a")}\r{starting(5, "b")}\r")
  expect bench.app.feature().spans.map(span => span.first) == [0, 2, 4]
}

test "a phase keeps its time and its feature, whatever the file does while it's named" {
  var bench = with_tool_change()
  _ = bench.press("{down}{to_sample(31)}snew")
  bench.replace_file(each("", "time,depth\n2027-01-07 08:00,5\n"))
  _ = bench.press(" bar\r")
  bench.replace_file("")
  _ = bench.press("o")
  bench.replace_file(tool_change_file)
  expect bench.press(to_sample(31)).contains(`length  latest 41  "new bar"  carried over`)
  expect not bench.press(left).contains("new bar") and bench.saved.plan.later_phases.size == 1
}

test "a long name or a long list of features hides nothing that matters" {
  names = List.filled_by(30, at => ",f{at}").join("")
  var bench = Bench.new("n{names}\n1{",1".repeat(30)}\n2027-01-06 08:00{",2".repeat(30)}\n")
  bench.append("2027-01-06 08:01{",1".repeat(30)}\n")
  _ = bench.press("b{home}b\r")
  bench.is_disk_full = true
  asked = bench.press("s{"long ".repeat(40)}\r\r{page_down.repeat(9)}")
  expect ["NOT SAVED", "f29: carries over", "only for f0"].all(text => asked.contains(text))
  bench.is_disk_full = false
  expect bench.press("\r").contains("carried over")
}

test "a phase outlasts edits and new files" {
  var bench = with_new_limits()
  (first, second) = each(("2027-01-07 08:00:00", "2027-01-07 08:01:00"), ("1", "2"))
  bench.replace_file(dated_file(["{first},20,40\n{second},14,41\n"]))
  expect bench.alarms() == "L2 J2"
  why = bench.press("w")
  expect why.contains("14 is below the lower limit, 17.8.")
  expect why.contains(`The limits of the phase "new insert" come from 20 points`)

  bench.replace_file(dated_file(tool_change_lines[..22]))
  expect bench.alarms() == "l21"
  bench.replace_file(dated_file(tool_change_lines[..22] + tool_change_lines[23..]))
  expect bench.alarms() == "l21" and bench.press(to_sample(23)).contains(`"new insert"`)
}

test "a sample whose time goes back, or that has none, stays in the phase above it" {
  var bench = with_new_limits()
  bench.append("2027-01-06 08:05:00,20,40\nretest,21,41\n")
  expect bench.alarms() == "l21"
  expect has_all(bench.press("{to_sample(43)}s"), [`"new insert"`, "line 6 counts as having"])
  expect has_all(bench.press("{right}s"), [`"new insert"`, "line 45 has no date and time"])
  expect bench.app.mode is :browsing
}

test "an open dialog follows its points when a file's first time moves them to another phase" {
  var bench = Bench.new(tool_change_file)
  _ = bench.press("{starting(23, "new insert")}o{picking(23, 42)}o")
  bench.replace_file(dated_file(["1,1,40\n2,2,41\n"]))
  is_explaining = each(false, true)
  expect bench.press(if is_explaining { "w" } else { picking(1, 2) }).contains(`phase "new insert"`)
  bench.append(tool_change_lines[0])
  expect bench.press("").contains("the first phase")
  _ = bench.press("\r")
  expect bench.limits(0, 0) == if is_explaining { "none" } else { "-1.16 to 4.16" }
  expect bench.limits(0, 1) == "17.84 to 23.16"
}

test "h lists each phase, oldest first" {
  var bench = with_new_limits()
  if each(false, true) { bench.restart(tool_change_file) }
  expect dialog_lines(bench.press("h")) == [
    "The first phase",
    "center 10.5, limits 7.8 to 13.2",
    "baseline 20 points, 2027-01-06 08:01:00 to 2027-01-06 08:20:00",
    "22 points and 1 alarm in this file",
    `"new insert", from 2027-01-06 08:23:00`,
    "center 20.5, limits 17.8 to 23.2",
    "baseline 20 points, 2027-01-06 08:23:00 to 2027-01-06 08:42:00",
    "20 points and 0 alarms in this file",
    "escape close",
  ]
  expect has_all(bench.press("h{down}h"), ["Phases of length", "42 points and 0 alarms"])
}

test "h lists phases that start between samples, or are outside the file" {
  var bench = with_new_limits()
  (lines, first, second) = each(
    (
      tool_change_lines[..22] + tool_change_lines[23..],
      "22 points and 1 alarm",
      "19 points and 0 alarms",
    ),
    (copy tool_change_lines[..22], "22 points and 1 alarm", "0 points and 0 alarms"),
    (copy tool_change_lines[30..], "0 points and 0 alarms", "12 points and 0 alarms"),
    (List<Text>(), "0 points and 0 alarms", "0 points and 0 alarms"),
  )
  bench.replace_file(dated_file(lines))
  listed = dialog_lines(bench.press("h"))
  expect listed[3] == "{first} in this file" and listed[7] == "{second} in this file"
  expect listed[4] == `"new insert", from 2027-01-06 08:23:00`
}

test "however many phases there are, h can show each" {
  var empty = Bench.new("")
  expect empty.press("h").contains("no feature")
  var bench = Bench.new(tool_change_file)
  for sample in reverse 1..13 { _ = bench.press("{starting(sample, "tool {sample}")}o") }
  var screens: List<Text> = [bench.press("h")]
  for _ in 0..3 { screens.push(bench.press(page_down)) }
  expect screens.all(screen => has_all(screen, ["no baseline", "escape close"]))
  listed = screens.flat_map(screen => dialog_lines(screen)).filter(line => line.contains("tool"))
  expect Set.of(listed.map(line => Text(line.cut(',').0))).keys()
    == List.filled_by(12, at => "\"tool {at + 1}\"")
}

test "phases can be renamed, put between others and removed" {
  var bench = with_new_limits()
  renamed = bench.press("{starting(23, "insert 7")}o")
  expect has_all(renamed, ["Phase renamed for bore.", `"insert 7"  baseline 20 points`])
  expect bench.limits(0, 1) == "17.84 to 23.16" and bench.saved.plan.later_phases.size == 1

  _ = bench.press("{starting(21, "warm-up")}o")
  expect bench.limits(0, 1) == "7.84 to 13.16" and bench.alarms() == "l21"
  listed = dialog_lines(bench.press("h"))
  expect listed[4].contains("warm-up") and listed[8] == "2 points and 1 alarm in this file"

  expect bench.press("h{to_sample(5)}x").contains("The first phase can't be removed.")
  expect dialog_lines(bench.press("{to_sample(22)}x"))[0] == "warm-up"
  expect dialog_lines(bench.press("\r{to_sample(30)}x"))[0] == "insert 7"
  _ = bench.press("\r")
  if each(false, true) { bench.restart(tool_change_file) }
  expect bench.alarms() == "l21 L23 J23 R28"
  var untouched = with_tool_change()
  expect bench.press(to_sample(30)) == untouched.press(to_sample(30))
}

test "a phase stays until its removal is confirmed and saved, and other features keep theirs" {
  var bench = with_tool_change()
  _ = bench.press("{starting(23, "new bar")}\rx\x1b")
  bench.is_disk_full = true
  expect bench.press("x\r").contains("NOT SAVED: the disk is full")
  expect bench.app.production.plan.later_phases.size == 2
  bench.is_disk_full = false
  expect bench.press("\r").contains("Phase removed for bore.")
  expect bench.app.production.plan.later_phases.keys().map(start => start.feature) == ["length"]
}

type PhaseDeed = start | remove | pick(length: u8)
type PhaseDeeds = List<(u8, PhaseDeed)> where it.size <= 8

// What's judged and noted at each of bore's points.
fn Bench.verdicts(self) -> List<Text> {
  chart = @app.feature().chart
  List.filled_by(chart.values.size, point => {
    raised =
      chart.alarms_at(point).filter(alarm => alarm.raised == point).map(alarm => alarm.pattern)
    limits = chart.limits_at(point).map(found => "{found}") else "none"
    "{limits} {raised} {@app.note_at(point) else ""}"
  })
}

test "a change to a phase changes nothing before it, or in later phases" (deeds: PhaseDeeds) {
  var bench = with_new_limits((80, 12))
  for (drawn, deed) in deeds {
    sample = Int(drawn) % 42
    bench.app.go_to_start()
    bench.app.move_cursor(sample)
    (before, spans) = (bench.verdicts(), bench.app.feature().spans.map(span => span.first))
    first = if deed is :start { sample } else { spans.last_where(start => start <= sample) else 0 }
    end = spans.first_where(start => start > sample) else 42
    _ = bench.press(match deed {
      :start => "snext\ro"
      :remove => if bench.app.current_span(0).start is none { "x" } else { "x\r" }
      :pick(length) => "b{right.repeat(length % 6)}bo"
    })

    after = bench.verdicts()
    expect after[..first] == before[..first] and after[end..] == before[end..]
    expect after.count(verdict => verdict.ends_with("chip")) == 1 and after[20].ends_with("chip")
  }

  shown = bench.verdicts()
  bench.restart(tool_change_file)
  expect bench.verdicts() == shown
}
