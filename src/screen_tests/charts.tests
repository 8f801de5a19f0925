// What the charts draw, and where.
import ../testing/bench { Bench, with_baseline, with_new_insert, with_new_limits, with_tool_change }
import ../testing/gauge_lines {
  dated_file, dated_lines, header, steady, tool_change_bores, tool_change_lines,
}
import ../testing/keystrokes { down, home, left, picking, right, starting, to_sample }
import ../testing/machine { screen }
import ../testing/screens { has_all, old_labels, position_of }

test "each feature has a chart, which advances as lines arrive" {
  var bench = Bench.new(header + steady(1, 20))
  before = bench.press("")
  expect before.contains("bore  latest 10.1") and before.contains("length  latest 39.8")
  expect before.contains("╵P1 ")

  bench.append(steady(21, 41) + "P62,10.")
  after = bench.press("")
  expect after.contains("bore  latest 9.9") and after.contains("line 63 unfinished")
  expect after.contains("╵P56") and not after.contains("╵P1 ")
}

test "a blank cell is shown as not measured" {
  var bench = Bench.new(header + "P1,,40\n")
  expect bench.press("").contains("bore wasn't measured at P1")
}

test "features that don't fit are a key away" {
  var bench = Bench.new("n,a,b,c,d,e\n1,1,2,3,4,5\n")
  expect bench.press("").contains("2 more") and not bench.press("").contains("latest 5")
  expect bench.press(down.repeat(4)).contains("e  latest 5")
}

test "= stretches the charts just as + does" {
  var equals = with_tool_change(), plus = with_tool_change()
  before = equals.press("f")
  stretched = equals.press("=")
  expect stretched == plus.press("f+") and stretched != before
}

test "a long limit is shown whole" {
  var bench = Bench.new("n,hertz\n1,10000000.001\n2,10000000.003\n")
  expect bench.press("b{home}b\r").contains("UCL 10000000.0073 ")
}

test "z gives one feature the screen, with its moving ranges" {
  var bench = with_baseline()
  bench.append("P21,9.5,40\nP22,10.5,40\n")
  screen = bench.press("z")
  expect screen.contains("moving range") and screen.contains("UCL 0.65") and screen.count("J") == 2
  expect not screen.contains("length") and bench.press("z").contains("length")
}

test "z shows the moving ranges before there's a baseline too" {
  var bench = Bench.new(header + steady(1, 20))
  screen = bench.press("z")
  expect screen.contains("moving range") and not screen.contains("UCL")
}

test "a point is drawn level with the line that has its value, and over its own label" {
  (value, line) = each(("10.532", "UCL 10."), ("10", "CL  10."), ("9.468", "LCL 9."))
  var bench = with_baseline()
  bench.session.resize((80, 60))
  bench.append("P21,{value},40\n")
  screen = bench.press(left)
  expect position_of(screen, "●") == (position_of(screen, line).0, position_of(screen, "╵P21").1)
}

test "a moving range is drawn level with the line that has its size" {
  // The bore was 10.1 at P20, and a step's limit is 0.6534.
  (value, line) = each(("10.1", " 0.00 "), ("9.4466", "UCL 0.6"))
  var bench = with_baseline()
  bench.session.resize((80, 60))
  bench.append("P21,{value},40\n")
  (_, some(ranges)) = bench.press("z{left}").cut_text("moving range") else panic("it's zoomed")
  expect position_of(ranges, "●").0 == position_of(ranges, line).0
}

// Charts that have several phases.

// The rows of one of the two charts on a zoomed screen.
fn chart_rows(screen: Str, has_ranges: Bool) -> List<List<Char>> {
  rows = screen.lines()
  middle = position_of(screen, " moving range").0
  chosen = if has_ranges { rows[middle + 1..rows.size - 5] } else { rows[2..middle] }
  chosen.map(row => row.pad_end(200).char_list())
}

fn row_of(rows: [List<Char>], label: Str) -> Size {
  rows.find_where(row => label.char_list() == row[..label.size]) else panic("no {label}")
}

// The samples, counted from 1, over which a row has anything but the cursor.
fn samples_under(row: [Char]) -> List<Int> {
  List.filled_by(42, at => at + 1).filter(sample => row[14 + (sample - 1) * 2] is not ' ' | '│')
}

fn samples(first: Int, last: Int) -> List<Int> {
  List.filled_by(last - first + 1, at => first + at)
}

test "each phase's limits are over just its own samples, on both kinds of chart" {
  var bench = with_new_insert((120, 60))
  bores =
    tool_change_bores[..22] + List.filled_by(20, at => if at % 2 == 0 { Text("30") } else { "32" })
  bench.replace_file(dated_file(dated_lines(bores)))
  _ = bench.press("{picking(23, 42)}oz")
  (has_ranges, before, after) = each(
    (false, "LCL 7.8", "LCL 25.7"),
    (false, "UCL 13.2", "UCL 36.3"),
    (true, "UCL 3.3", "UCL 6.5"),
  )
  first = chart_rows(bench.press(to_sample(1)), has_ranges)
  second = chart_rows(bench.press(to_sample(42)), has_ranges)

  // A line is found by its label, and looked at while the cursor is in the other phase.
  expect samples_under(second[row_of(first, before)]) == samples(1, 22)
  expect samples_under(first[row_of(second, after)]) == samples(23, 42)
  expect first.all(row => row[57] == '┆')
}

test "a phase's first point has no moving range" {
  var bench = with_new_limits()
  for sample in [22, 23, 24] {
    ranges = chart_rows(bench.press(if sample == 22 { "z{to_sample(22)}" } else { right }), true)
    expect ranges.any(row => row.has('●')) == (sample != 23)
  }
}

test "a divider hides no alarm, at any width and wherever the cursor is" {
  var bench = with_new_insert((200, 24))
  _ = bench.press("{starting(21, "a")}o{starting(22, "b")}o")
  screen = bench.press(each("-", "", "+", "++") + to_sample(each(1, 21, 22, 23)))
  (_, some(below_title)) = screen.cut_text("08:20:00\n") else panic("there's a title")
  chart = below_title.cut_text(" length").0
  expect chart.lines().any(row => row.count("┆") == 3)
  expect chart.count("l") == 1
    and chart.count("R") == 1
    and chart.count("L") == 1 + "UCL CL LCL".count("L")
  expect screen.count("┆") == chart.count("┆")
}

test "a divider marks a start at or between samples, and not one outside the file" {
  var bench = with_new_limits()
  (lines, is_marked) = each(
    (tool_change_lines[22..], true),
    (tool_change_lines[20..22] + tool_change_lines[23..], true),
    (tool_change_lines[23..], false),
    (tool_change_lines[..22], false),
  )
  bench.replace_file(dated_file(lines))
  expect bench.press("").contains("┆") == is_marked
}

test "the labels can all be read when the phases are far apart" {
  var bench = with_new_insert((80, each(16, 24)))
  level = each(-900, 900)
  bench.replace_file(dated_file(dated_lines(tool_change_bores[..22] + ["{level}", "{level + 1}"])))
  _ = bench.press("{picking(23, 24)}o")
  expect has_all(bench.press(to_sample(22)), old_labels)
  expect has_all(
    bench.press(right),
    if level > 0 {
      ["LCL 897.8 ", "CL  900.5 ", "UCL 903.2 "]
    } else {
      ["LCL -902.2 ", "CL  -899.5 ", "UCL -896.8 "]
    },
  )
}

test "a phase that's out of view doesn't stretch the scale" {
  var bench = with_new_limits((40, 24))
  screen = bench.press("")
  expect position_of(screen, "LCL 17.8").0 - position_of(screen, "UCL 23.2").0 >= 5
}
