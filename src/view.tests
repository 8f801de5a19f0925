// What the screen shows, and what each key does.
import ./anchors { Anchor }
import ./testing/bench {
  Bench, with_alarms, with_baseline, with_new_insert, with_new_limits, with_tool_change,
}
import ./testing/gauge_lines {
  dated_file, dated_lines, header, shifted, steady, tool_change_bores, tool_change_lines,
}
import ./testing/keystrokes {
  down, home, left, page_down, page_up, picking, right, starting, to_sample, up,
}
import ./testing/screens { has_all, old_labels, position_of }

test "an empty file shows what's expected" {
  var bench = Bench.new("")
  expect bench.press("").contains("No measurements yet")
}

test "each feature has a chart, which advances as lines arrive" {
  var bench = Bench.new(header + steady(1, 20))
  before = bench.press("")
  expect before.contains("bore  latest 10.1") and before.contains("length  latest 39.8")
  expect before.contains("╵P1 ")

  bench.append(steady(21, 41) + "P62,10.")
  after = bench.press("")
  expect after.contains("bore  latest 9.9") and after.contains("line 63 unfinished")
  expect after.contains("╵P56") and not after.contains("╵P1 ")
}

test "the cursor stays on its sample while lines arrive, until f is pressed" {
  var bench = Bench.new(header + steady(1, 20))
  expect bench.press(left + left).contains("bore 9.9 at P19 (line 20)")
  expect bench.press(left).contains("bore 10.1 at P18 (line 19)")
  bench.append(steady(21, 100))
  later = bench.press(down)
  expect later.contains("REVIEW") and later.contains("length 39.8 at P18")
  expect bench.press(home + left).contains("at P1 ")
  expect bench.press("f").contains("LIVE") and bench.press(right + right).contains("at P120 ")
}

test "the page keys move 25 samples, and the up key goes round the features" {
  var bench = Bench.new("n,a,b,c\n" + List.filled_by(60, part => "P{part},1,2,3\n").join(""))
  expect bench.press(home + page_down + page_down).contains("a 1 at P50 ")
  expect bench.press(page_up + up).contains("c 3 at P25 ")
}

test "a blank cell is shown as not measured" {
  var bench = Bench.new(header + "P1,,40\n")
  expect bench.press("").contains("bore wasn't measured at P1")
}

test "features that don't fit are a key away" {
  var bench = Bench.new("n,a,b,c,d,e\n1,1,2,3,4,5\n")
  expect bench.press("").contains("2 more") and not bench.press("").contains("latest 5")
  expect bench.press(down.repeat(4)).contains("e  latest 5")
}

test "a replaced file starts the charts again" {
  var bench = Bench.new(header + steady(1, 20))
  _ = bench.press(left + down)
  bench.replace_file("n,depth\nQ1,5\n")
  screen = bench.press("")
  expect screen.contains("depth 5 at Q1") and screen.contains("replaced or edited")
}

type Gauged = bore | length | depth
type Header = List<Gauged> where it.size <= 3
type FileEvent = replace(Header) | add(Header) | select_next

test "a feature stays selected until a file has others and not that one" (events: List<FileEvent>) {
  var bench = Bench.new(""), in_file = List<Text>(), selected: Text? = none
  for event in events {
    if event is :replace(columns) | :add(columns) {
      names = Set.of(columns.map(column => Text(column.name))).keys()
      lines = if names.is_empty() {
        ""
      } else {
        "n,{names.join(",")}\nP{",1".repeat(names.size)}\n"
      }

      if event is :replace(_) {
        in_file.clear()
        bench.replace_file(lines)
      } else {
        bench.append(lines)
      }

      for name in names { in_file.push_unique(name) }
    }

    if in_file.is_empty() { continue }
    var at = in_file.find_where(name => name == selected) else 0
    if event is :select_next {
      at = (at + 1) % in_file.size
      bench.app.move_selection(1)
    }

    selected = in_file[at]
    expect bench.app.feature().name == selected
  }
}

test "unreadable lines are counted, and e lists them" {
  var bench = Bench.new(header + "P1,10,40\nP2,ERR,40\n\x1b[2Jgauge reset\n")
  expect bench.press("").contains("2 samples  2 unreadable (e)")
  list = bench.press("e")
  expect list.contains("Line 3: bore isn't a number") and list.contains("P2,ERR,40")
  expect list.contains("Line 4: expected 3 cells") and list.contains("?[2Jgauge reset")
}

test "it says that it's not charting, from an unreadable header until the next good one" {
  var bench = Bench.new(header + "P1,10,40\npart,length,\nP2,41,\n")
  expect bench.press("").contains("NOT CHARTING: the header on line 3 is unreadable")
  bench.append(header + "P3,11,42\n")
  expect bench.press("").contains("bore 11 at P3") and not bench.press("").contains("NOT CHARTING")
}

const two_parts = "t,bore,length\n1,10,40\n2,11,41\n"

fn Bench.charted(self) -> List<Text> {
  @app.production.features.map(feature => {
    values = List.filled_by(feature.samples.size, point => feature.value_text(point))
    "{feature.name} {values.join(" ")}"
  })
}

fn Bench.reported_lines(self) -> List<Int> {
  @app.production.reader.problems.map(problem => problem.line)
}

test "a header with a new first name and a new feature stops the charts, until a good one" {
  var bench = Bench.new(two_parts + "Time,length,depth\n3,42,5\n")
  expect bench.charted() == ["bore 10 11", "length 40 41"] and bench.reported_lines() == [4, 5]
  screen = bench.press("")
  expect screen.contains(" 2 samples") and screen.contains("the header on line 4 is unreadable")

  bench.append("t,length,depth\n4,43,6\n")
  expect bench.charted() == ["bore 10 11", "length 40 41 43", "depth 6"]
  expect not bench.press("").contains("NOT CHARTING")
}

test "a gauge's messages are reported, and charting goes on" {
  var bench = Bench.new(two_parts + "x,ERR,BAD\n7,length,not seated\n")
  bench.append("2027-01-06 08:15:30,length,not seated\nWARNING,length\n3t,bore,length\n8,12,42\n")
  expect bench.charted() == ["bore 10 11 12", "length 40 41 42"]
  expect bench.reported_lines() == [4, 5, 6, 7, 8]
}

test "? shows the keys and the marks" {
  var bench = Bench.new("")
  screen = bench.press("?")
  expect screen.contains("next alarm with no cause") and screen.contains("has a cause recorded.")
}

test "z gives one feature the screen, with its moving ranges" {
  var bench = with_baseline()
  bench.append("P21,9.5,40\nP22,10.5,40\n")
  screen = bench.press("z")
  expect screen.contains("moving range") and screen.contains("UCL 0.65") and screen.count("J") == 2
  expect not screen.contains("length") and bench.press("z").contains("length")
}

test "z shows the moving ranges before there's a baseline too" {
  var bench = Bench.new(header + steady(1, 20))
  screen = bench.press("z")
  expect screen.contains("moving range") and not screen.contains("UCL")
}

test "a point is drawn level with the line that has its value, and over its own label" {
  (value, line) = each(("10.532", "UCL 10."), ("10", "CL  10."), ("9.468", "LCL 9."))
  var bench = with_baseline()
  bench.session.resize((80, 60))
  bench.append("P21,{value},40\n")
  screen = bench.press(left)
  expect position_of(screen, "●") == (position_of(screen, line).0, position_of(screen, "╵P21").1)
}

test "a moving range is drawn level with the line that has its size" {
  // The bore was 10.1 at P20, and a step's limit is 0.6534.
  (value, line) = each(("10.1", " 0.00 "), ("9.4466", "UCL 0.6"))
  var bench = with_baseline()
  bench.session.resize((80, 60))
  bench.append("P21,{value},40\n")
  (_, some(ranges)) = bench.press("z{left}").cut_text("moving range") else panic("it's zoomed")
  expect position_of(ranges, "●").0 == position_of(ranges, line).0
}

const all_keys = "bbb\r\r\rnpucwelzo?f+-xshr\x1b".char_list().map(key => "{key}")
  + [left, right, down, home, "sa\r\r"]

const odd_lines: List<Text> = [
  "A,-999999999.999999999,\nB,999999999.999999999,0\n",
  ",0.000000001,0.000000002\n",
  "part,深さ,bore\n部品,1,2\n",
  "junk\n",
  "half,1",
  "2027-01-06 08:00,10,\n2027-01-06 08:02,11,41\n",
  "2027-01-06 08:01,,40\n2027-01-06 08:03,12,42\n",
  shifted(22, 12),
]

test "no keys, lines or screen size crash it or misplace a note" (
  choices: List<u8>,
  columns: u8,
  rows: u8,
) {
  var bench = with_alarms()
  bench.session.resize((columns % 120, rows % 40))
  for choice in choices.first_items(40) {
    lines = odd_lines[choice % odd_lines.size]
    match choice / 8 % 10 {
      0 | 1 => bench.append(lines)
      2 if choice % 2 == 0 => bench.replace_file(header + lines)
      else => _ = bench.press(all_keys[choice % all_keys.size])
    }
  }

  _ = bench.press("")
  for pin in bench.app.pinboard.pins {
    place = pin.place else continue
    feature = bench.app.production.features[place.feature]
    point = feature.point_of(place.sample) else panic("it's on a measurement")
    whole = anchors.of_point(feature, point)
    opening = whole.opening.first_items(pin.note.measurement.opening.size)
    expect Anchor { ..whole, opening } == pin.note.measurement
  }
}

test "a long limit is shown whole" {
  var bench = Bench.new("n,hertz\n1,10000000.001\n2,10000000.003\n")
  expect bench.press("b{home}b\r").contains("UCL 10000000.0073 ")
}

test "a notice gives way to the list of keys" {
  var bench = with_baseline()
  expect bench.press("").contains("Limits set")
  bench.session.advance(6s)
  expect bench.press("").contains("? help")
}

// The rows of one of the two charts on a zoomed screen.
fn chart_rows(screen: Str, has_ranges: Bool) -> List<List<Char>> {
  rows = screen.lines()
  middle = position_of(screen, " moving range").0
  chosen = if has_ranges { rows[middle + 1..rows.size - 5] } else { rows[2..middle] }
  chosen.map(row => row.pad_end(200).char_list())
}

fn row_of(rows: [List<Char>], label: Str) -> Size {
  rows.find_where(row => label.char_list() == row[..label.size]) else panic("no {label}")
}

// The samples, counted from 1, over which a row has anything but the cursor.
fn samples_under(row: [Char]) -> List<Int> {
  List.filled_by(42, at => at + 1).filter(sample => row[14 + (sample - 1) * 2] is not ' ' | '│')
}

fn samples(first: Int, last: Int) -> List<Int> {
  List.filled_by(last - first + 1, at => first + at)
}

test "each phase's limits are over just its own samples, on both kinds of chart" {
  var bench = with_new_insert((120, 60))
  bores =
    tool_change_bores[..22] + List.filled_by(20, at => if at % 2 == 0 { Text("30") } else { "32" })
  bench.replace_file(dated_file(dated_lines(bores)))
  _ = bench.press("{picking(23, 42)}oz")
  (has_ranges, before, after) = each(
    (false, "LCL 7.8", "LCL 25.7"),
    (false, "UCL 13.2", "UCL 36.3"),
    (true, "UCL 3.3", "UCL 6.5"),
  )
  first = chart_rows(bench.press(to_sample(1)), has_ranges)
  second = chart_rows(bench.press(to_sample(42)), has_ranges)

  // A line is found by its label, and looked at while the cursor is in the other phase.
  expect samples_under(second[row_of(first, before)]) == samples(1, 22)
  expect samples_under(first[row_of(second, after)]) == samples(23, 42)
  expect first.all(row => row[57] == '┆')
}

test "a phase's first point has no moving range" {
  var bench = with_new_limits()
  for sample in [22, 23, 24] {
    ranges = chart_rows(bench.press(if sample == 22 { "z{to_sample(22)}" } else { right }), true)
    expect ranges.any(row => row.has('●')) == (sample != 23)
  }
}

test "a divider hides no alarm, at any width and wherever the cursor is" {
  var bench = with_new_insert((200, 24))
  _ = bench.press("{starting(21, "a")}o{starting(22, "b")}o")
  screen = bench.press(each("-", "", "+", "++") + to_sample(each(1, 21, 22, 23)))
  (_, some(below_title)) = screen.cut_text("08:20:00\n") else panic("there's a title")
  chart = below_title.cut_text(" length").0
  expect chart.lines().any(row => row.count("┆") == 3)
  expect chart.count("l") == 1
    and chart.count("R") == 1
    and chart.count("L") == 1 + "UCL CL LCL".count("L")
  expect screen.count("┆") == chart.count("┆")
}

test "a divider marks a start at or between samples, and not one outside the file" {
  var bench = with_new_limits()
  (lines, is_marked) = each(
    (tool_change_lines[22..], true),
    (tool_change_lines[20..22] + tool_change_lines[23..], true),
    (tool_change_lines[23..], false),
    (tool_change_lines[..22], false),
  )
  bench.replace_file(dated_file(lines))
  expect bench.press("").contains("┆") == is_marked
}

test "the labels can all be read when the phases are far apart" {
  var bench = with_new_insert((80, each(16, 24)))
  level = each(-900, 900)
  bench.replace_file(dated_file(dated_lines(tool_change_bores[..22] + ["{level}", "{level + 1}"])))
  _ = bench.press("{picking(23, 24)}o")
  expect has_all(bench.press(to_sample(22)), old_labels)
  expect has_all(
    bench.press(right),
    if level > 0 {
      ["LCL 897.8 ", "CL  900.5 ", "UCL 903.2 "]
    } else {
      ["LCL -902.2 ", "CL  -899.5 ", "UCL -896.8 "]
    },
  )
}

test "a phase that's out of view doesn't stretch the scale" {
  var bench = with_new_limits((40, 24))
  screen = bench.press("")
  expect position_of(screen, "LCL 17.8").0 - position_of(screen, "UCL 23.2").0 >= 5
}

test "? lists the keys for phases" {
  var bench = Bench.new("")
  expect bench.press("x").contains("no sample")
  expect has_all(bench.press("?"), [
    "s                   start a phase",
    "h      list a feature's phases",
    "x                   remove this phase",
    "┆  the start of a phase",
    "escape close",
  ])
}

test "a header with other columns that's run on from half a line stops the charts" {
  var bench = with_tool_change()
  bench.append("2027-01-06 08:4{each("3:00,2", "", "3:00,20,4")}")
  bench.append("time,length,depth\n2027-01-06 08:44:00,40,5\n")
  expect has_all(bench.press(""), [
    " 42 samples  4 alarms",
    " 2 unreadable",
    "NOT CHARTING: the header on line 44 ",
  ])
}

test "the same header run on from half a line doesn't" {
  var bench = with_tool_change()
  bench.append("2027-01-06 08:43:00,2time,bore,length\n2027-01-06 08:44:00,20,40\n")
  screen = bench.press("")
  expect has_all(screen, [" 43 samples  4 alarms", " 1 unreadable"])
  expect not screen.contains("NOT CHARTING")
}
