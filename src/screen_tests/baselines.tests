// Picking a baseline, and which limits it sets.
import ../testing/bench {
  Bench, with_alarms, with_baseline, with_new_insert, with_new_limits, with_tool_change,
}
import ../testing/gauge_lines { dated_file, dated_lines, header, steady, tool_change_file }
import ../testing/keystrokes { end, home, left, page_down, picking, right, starting, to_sample }
import ../testing/machine { screen }
import ../testing/screens { has_all, new_labels, old_labels }

test "a baseline is picked from either end, and shown before it's used" {
  var bench = Bench.new(header + steady(1, 20))
  expect bench.press("").contains("not checked until it has a baseline")
  keys = each("b{home}", "{home}bf")
  expect bench.press(keys).contains("Baseline of 20 samples")
  asked = bench.press("b")
  expect asked.contains("bore: center 10.00, limits 9.47 to 10.53") and not asked.contains("rough")
  done = bench.press("\r")
  expect done.contains("UCL 10.53") and done.contains("baseline 20 points, P1 to P20")
}

test "a baseline has both of its ends, and nothing from outside them" {
  var bench = Bench.new("n,a,b\nP1,90,90\nP2,1,\nP3,,4\nP4,3,8\nP5,8,\nP6,90,90\n")
  _ = bench.press(each("{home}{right}b{right.repeat(3)}b", "{left}{left}b{left.repeat(3)}b"))
  bench.append("P7,90,90\n")
  _ = bench.press("\r")
  expect bench.saved.plan.first_baselines.values().map(baseline => baseline.limits.center) == [4, 6]
  expect bench.saved.plan.first_baselines.values().map(baseline => baseline.describe())
    == ["3 points, P2 to P5", "2 points, P3 to P4"]
}

test "End takes a baseline to the newest sample, and Enter marks it as b does" {
  var bench = with_tool_change(), by_b = with_tool_change()
  rows = bench.press("{to_sample(23)}b{end}").lines()
  expect rows[0].contains("LIVE") and rows[rows.size - 1].contains("Baseline of 20 samples")
  asked = bench.press("\r")
  expect asked.contains("Use this stretch") and asked == by_b.press("{to_sample(23)}b{end}b")
  expect has_all(bench.press("o"), new_labels)
}

test "Escape gives up on a baseline" {
  var bench = Bench.new(header + steady(1, 20))
  _ = bench.press(each("b{home}\x1b", "b{home}b\x1b"))
  expect bench.app.mode is :browsing and bench.app.production.plan.first_baselines.is_empty()
}

test "a doubtful baseline comes with warnings, and a flat feature gets none" {
  var bench = Bench.new("n,a,b\n1,1,5\n2,2,5\n3,3,5\n4,4,5\n5,5,5\n6,6,5\n")
  asked = bench.press("b{home}b")
  expect asked.contains("rough limits") and asked.contains("The stretch itself has 1 alarm.")
  expect asked.contains("b doesn't vary")
  expect bench.press("\r").contains("Limits set for a.")
}

test "a new baseline for one feature leaves the others alone" {
  var bench = with_baseline()
  bench.append("P21,20.1,50\nP22,19.9,51\n")
  screen = bench.press("b{left}bo")
  expect screen.contains("UCL 20.53") and screen.contains("UCL 41.06")
}

test "neither a drift nor a new file moves the limits" {
  var bench = with_baseline()
  for step in 10..99 { bench.append("D{step},10.{step},40\n") }
  expect bench.press("").contains("UCL 10.532")
  bench.replace_file("part,length,bore\nQ1,45,12.5\n")
  expect bench.press("").contains("UCL 10.53")
}

test "a baseline that can't be saved isn't used, and can be tried again" {
  var bench = Bench.new(header + steady(1, 20))
  bench.is_disk_full = true
  expect bench.press("b{home}b\r").contains("NOT SAVED: the disk is full")
  expect bench.app.production.plan.first_baselines.is_empty()
  bench.is_disk_full = false
  expect bench.press("\r").contains("UCL 10.53") and bench.saved.plan.first_baselines.size == 2
}

// Two samples, which differ in each of this many features.
fn with_features(count: Size, size: (Int, Int) = (80, 24)) -> Bench {
  names = List.filled_by(count, at => ",f{at}").join("")
  Bench.new("n{names}\n1{",1".repeat(count)}\n2{",2".repeat(count)}\n", size)
}

test "a long list of limits doesn't hide that they weren't saved" {
  var bench = with_features(12)
  bench.is_disk_full = true
  expect bench.press("b{home}b{page_down}\r").contains("NOT SAVED: the disk is full")
}

test "however many limits there are, each can be read, with the keys and any trouble in view" {
  count = each(1, 2, 5, 6, 7, 30)
  var bench = with_features(count, (80, each(12, 24, 50)))
  bench.is_disk_full = true
  is_refused = each(false, true)
  var screens: List<Text> = [bench.press(if is_refused { "b{home}b\r" } else { "b{home}b" })]
  for _ in 0..count { screens.push(bench.press(page_down)) }

  for screen in screens {
    expect screen.contains("only for f0") and screen.contains("NOT SAVED") == is_refused
  }

  for at in 0..count {
    expect screens.any(screen => screen.contains("f{at}: center"))
  }
}

test "a new baseline moves alarms, and no notes" {
  var bench = with_alarms()
  _ = bench.press("ncburr\r")
  expect not bench.press("b{right.repeat(6)}b\r").contains("ALARM")
  screen = bench.press(left.repeat(8))
  expect screen.contains("length 41.1 at P21") and screen.contains("Note: burr")
}

// Baselines among phases.

test "a baseline sets the limits of just its own phase" {
  var bench = with_new_insert()
  expect bench.press(picking(23, 42)).contains(`for the phase "new insert"`)
  _ = bench.press("o")
  if each(false, true) { bench.restart(tool_change_file) }
  expect bench.alarms() == "l21"
  expect bench.limits(0, 0) == "7.84 to 13.16" and bench.limits(0, 1) == "17.84 to 23.16"
  expect has_all(bench.press(to_sample(22)), old_labels)
  screen = bench.press(right)
  expect has_all(screen, new_labels) and screen.contains(`"new insert"  baseline 20 points`)
}

test "a feature whose points are in several phases is refused, and the others aren't" {
  var bench = with_new_limits()
  bore = bench.app.production.features[0]
  asked = bench.press(picking(11, 30))
  expect asked.contains("bore has points from several phases here. It stays as it is.")
  expect bench.press("\r").contains("Limits set for length.")
  expect bench.app.production.features[0] == bore
  expect bench.saved.plan.first_baselines["length"].first_label == "2027-01-06 08:11:00"
  expect bench.press("{picking(11, 30)}o").contains("No limits were set.")
}

test "samples that didn't measure a feature don't put its baseline in several phases" {
  var bench = Bench.new(dated_file(dated_lines(["1", "", "", "5", "7", ""])))
  _ = bench.press("{starting(3, "a")}o{starting(6, "b")}o{picking(2, 6)}\r")
  expect bench.app.feature().spans.map(span => span.limits()?.center) == [none, 6, none]
  expect bench.limits(1, 0) == "37.94 to 43.26"
}

test "a new baseline for an earlier phase leaves limits that were carried over" {
  var bench = with_new_insert()
  _ = bench.press("{picking(19, 22)}o")
  expect bench.press(to_sample(22)).contains("CL  11.5") and bench.limits(0, 1) == "7.84 to 13.16"
  expect bench.alarms() == "R9 L23 R31" and bench.press(left).contains("Note: chip")
}

test "a baseline from a file with no times is for the newest phase that any copy has started" {
  var bench = with_tool_change()
  bench.saved = with_new_insert().saved
  bench.replace_file(dated_file(["1,1,40\n2,2,41\n"]))
  _ = bench.press("{picking(1, 2)}o")
  expect bench.limits(0, 0) == "7.84 to 13.16" and bench.limits(0, 1) == "-1.16 to 4.16"
}

test "another copy's phase keeps just its own feature from getting a baseline" {
  var bench = with_tool_change()
  bench.saved = with_new_insert().saved
  expect bench.press("{picking(13, 32)}\r")
    .contains("Points are in several phases for bore. Limits set for length.")
  expect bench.limits(0, 0) == "7.84 to 13.16" and bench.limits(0, 1) == "7.84 to 13.16"
  expect bench.saved.plan.first_baselines["length"].first_label == "2027-01-06 08:13:00"
}
