// What the screen shows, and what each key does.
import json
import ./anchors { Anchor }
import ./notebook { Note }
import ./testing/bench {
  Bench, with_alarms, with_baseline, with_new_insert, with_new_limits, with_tool_change,
}
import ./testing/gauge_lines {
  alarm_lines, dated_file, dated_lines, header, shifted, steady, tool_change_bores,
  tool_change_lines,
}
import ./testing/keystrokes {
  down, home, left, page_down, page_up, picking, right, starting, to_sample, up,
}
import ./testing/screens { dialog_lines, drawn_marks, has_all, old_labels, position_of }

test "an empty file shows what's expected" {
  var bench = Bench.new("")
  expect bench.press("").contains("No measurements yet")
}

test "each feature has a chart, which advances as lines arrive" {
  var bench = Bench.new(header + steady(1, 20))
  before = bench.press("")
  expect before.contains("bore  latest 10.1") and before.contains("length  latest 39.8")
  expect before.contains("╵P1 ")

  bench.append(steady(21, 41) + "P62,10.")
  after = bench.press("")
  expect after.contains("bore  latest 9.9") and after.contains("line 63 unfinished")
  expect after.contains("╵P56") and not after.contains("╵P1 ")
}

test "the cursor stays on its sample while lines arrive, until f is pressed" {
  var bench = Bench.new(header + steady(1, 20))
  expect bench.press(left + left).contains("bore 9.9 at P19 (line 20)")
  expect bench.press(left).contains("bore 10.1 at P18 (line 19)")
  bench.append(steady(21, 100))
  later = bench.press(down)
  expect later.contains("REVIEW") and later.contains("length 39.8 at P18")
  expect bench.press(home + left).contains("at P1 ")
  expect bench.press("f").contains("LIVE") and bench.press(right + right).contains("at P120 ")
}

test "the page keys move 25 samples, and the up key goes round the features" {
  var bench = Bench.new("n,a,b,c\n" + List.filled_by(60, part => "P{part},1,2,3\n").join(""))
  expect bench.press(home + page_down + page_down).contains("a 1 at P50 ")
  expect bench.press(page_up + up).contains("c 3 at P25 ")
}

test "a blank cell is shown as not measured" {
  var bench = Bench.new(header + "P1,,40\n")
  expect bench.press("").contains("bore wasn't measured at P1")
}

test "features that don't fit are a key away" {
  var bench = Bench.new("n,a,b,c,d,e\n1,1,2,3,4,5\n")
  expect bench.press("").contains("2 more") and not bench.press("").contains("latest 5")
  expect bench.press(down.repeat(4)).contains("e  latest 5")
}

test "a replaced file starts the charts again" {
  var bench = Bench.new(header + steady(1, 20))
  _ = bench.press(left + down)
  bench.replace_file("n,depth\nQ1,5\n")
  screen = bench.press("")
  expect screen.contains("depth 5 at Q1") and screen.contains("replaced or edited")
}

type Gauged = bore | length | depth
type Header = List<Gauged> where it.size <= 3
type FileEvent = replace(Header) | add(Header) | select_next

test "a feature stays selected until a file has others and not that one" (events: List<FileEvent>) {
  var bench = Bench.new(""), in_file = List<Text>(), selected: Text? = none
  for event in events {
    if event is :replace(columns) | :add(columns) {
      names = Set.of(columns.map(column => Text(column.name))).keys()
      lines = if names.is_empty() {
        ""
      } else {
        "n,{names.join(",")}\nP{",1".repeat(names.size)}\n"
      }

      if event is :replace(_) {
        in_file.clear()
        bench.replace_file(lines)
      } else {
        bench.append(lines)
      }

      for name in names { in_file.push_unique(name) }
    }

    if in_file.is_empty() { continue }
    var at = in_file.find_where(name => name == selected) else 0
    if event is :select_next {
      at = (at + 1) % in_file.size
      bench.app.move_selection(1)
    }

    selected = in_file[at]
    expect bench.app.feature().name == selected
  }
}

test "a run is flagged at its ninth point, and w says why" {
  var bench = with_baseline()
  expect bench.press("w").contains("no alarm at this point")
  bench.append(steady(21, 1) + shifted(22, 8))
  expect not bench.press("").contains("ALARM")
  bench.append(shifted(30, 1))
  expect bench.press("").contains("ALARM: run above center\n")
  bench.append(shifted(31, 5))
  screen = bench.press("")
  expect screen.contains("run above center (continued)")
  expect screen.count("○") == 8 and screen.count("•") == 5

  why = bench.press("w")
  expect why.contains("9 points in a row were above the center line, 10.00, starting at P22.")
  expect why.contains("Raised at P30, and the same alarm covers 5 more points, to P35.")
  expect not bench.press("w").contains("9 points in a row")
}

test "a drift is marked D, and d once it has a cause" {
  var bench = with_baseline()
  for step in 1..=5 { bench.append("P{20 + step},10.0{6 - step},40\n") }
  screen = bench.press("")
  expect screen.contains("ALARM: downward drift") and drawn_marks(screen, :bore) == [(24, 'D')]
  expect drawn_marks(bench.press("cworn tool\r"), :bore) == [(24, 'd')]
}

const alarm_headings = [
  "length 41.1 at P21", "bore 10.6 at P24", "length 41.1 at P24", "bore 9.4 at P27",
]

test "n and p visit each alarm in order, and go round at the ends" {
  var bench = with_alarms()
  expect bench.press("").contains("4 alarms")
  for heading in alarm_headings { expect bench.press("n").contains(heading) }
  expect bench.press("n").contains("Back at the first alarm.")

  _ = bench.press(each("", "f"))
  for heading in alarm_headings.reversed() { expect bench.press("p").contains(heading) }
}

test "with no alarms, the cursor stays where it is" {
  var bench = with_baseline()
  expect bench.press(each("n", "p")).contains("There are no alarms.") and bench.app.cursor is none
}

test "a cause is typed at an alarm, and u skips the alarms that have one" {
  var bench = with_alarms()
  expect bench.press("nc").contains("Note on length 41.1 at P21")
  screen = bench.press("burr on quill\r")
  expect screen.contains("Note: burr on quill") and screen.contains("4 alarms, 3 without a cause")
  expect not bench.session.has_quit()
  expect bench.press("fu").contains("bore 10.6 at P24")
  expect bench.press("ca\ruwcb\rucc\ru").contains("No alarm is waiting for a cause.")
  expect bench.press("").contains("4 alarms, all explained")
  expect bench.press("w").contains("Cause: c")
}

test "a note can be changed, left alone or removed" {
  var bench = with_alarms()
  expect bench.press("ncburr\rcs\r").contains("Note: burrs")
  expect bench.press("c, maybe\x1b").contains("Note: burrs\n")
  expect bench.press("c\x15\r").contains("Note removed.") and bench.saved.notes.is_empty()
}

test "c goes to the point that raised the run, and Enter stays where it is" {
  var bench = with_baseline()
  bench.append(steady(21, 1) + shifted(22, 12))
  _ = bench.press("cnew stock\rf\roffset changed\r")
  expect bench.saved.notes.map(note => note.measurement.label) == ["P30", "P33"]
  expect bench.press(left).contains("Cause: new stock")

  // The run's cause isn't offered for a new alarm inside it.
  bench.append("P34,10.6,40\n")
  expect not bench.press("f").contains("Cause:")
}

test "a note further along a run doesn't count as its cause" {
  var bench = with_baseline()
  bench.append(steady(21, 1) + shifted(22, 12))
  expect bench.press("\roffset changed\r").contains("1 alarm, 1 without a cause")
  expect bench.press("u").contains("bore 10.1 at P30")
  expect bench.press("cnew stock\r").contains("1 alarm, all explained")
}

test "w gives a run's cause from further along it, and not the note that's there" {
  var bench = with_baseline()
  bench.append(steady(21, 1) + shifted(22, 12))
  why = bench.press("cnew stock\rf\roffset changed\rw")
  expect why.contains("Cause: new stock") and not why.contains("Cause: offset changed")
}

test "one cause explains every alarm that its point raised" {
  var bench = with_baseline()
  bench.append("P21,12,40\n")
  expect bench.press("").contains("2 alarms, 2 without a cause")
  expect bench.press("cburr\r").contains("2 alarms, all explained")
}

test "a note stays with its measurement, whatever the file does while it's typed" {
  var bench = with_alarms()
  _ = bench.press("\rcoolant")
  bench.append(steady(29, 5))
  _ = bench.press(" was")
  contents = header + "P0,10,40\n" + steady(1, 20) + alarm_lines
  bench.replace_file(each("", contents))
  _ = bench.press(" low\r")
  bench.replace_file(contents)
  screen = bench.press("")
  expect screen.contains("at P28 (line 30)") and screen.contains("Note: coolant was low")
}

test "a note that can't be saved stays open" {
  var bench = with_alarms()
  bench.is_disk_full = true
  screen = bench.press("ncburr\r")
  expect screen.contains("NOT SAVED") and screen.contains("burr") and bench.app.pinboard.pins == []
  bench.is_disk_full = false
  expect bench.press("\r").contains("Note: burr")
}

test "unreadable lines are counted, and e lists them" {
  var bench = Bench.new(header + "P1,10,40\nP2,ERR,40\n\x1b[2Jgauge reset\n")
  expect bench.press("").contains("2 samples  2 unreadable (e)")
  list = bench.press("e")
  expect list.contains("Line 3: bore isn't a number") and list.contains("P2,ERR,40")
  expect list.contains("Line 4: expected 3 cells") and list.contains("?[2Jgauge reset")
}

test "it says that it's not charting, from an unreadable header until the next good one" {
  var bench = Bench.new(header + "P1,10,40\npart,length,\nP2,41,\n")
  expect bench.press("").contains("NOT CHARTING: the header on line 3 is unreadable")
  bench.append(header + "P3,11,42\n")
  expect bench.press("").contains("bore 11 at P3") and not bench.press("").contains("NOT CHARTING")
}

const two_parts = "t,bore,length\n1,10,40\n2,11,41\n"

fn Bench.charted(self) -> List<Text> {
  @app.production.features.map(feature => {
    values = List.filled_by(feature.samples.size, point => feature.value_text(point))
    "{feature.name} {values.join(" ")}"
  })
}

fn Bench.reported_lines(self) -> List<Int> {
  @app.production.reader.problems.map(problem => problem.line)
}

test "a header with a new first name and a new feature stops the charts, until a good one" {
  var bench = Bench.new(two_parts + "Time,length,depth\n3,42,5\n")
  expect bench.charted() == ["bore 10 11", "length 40 41"] and bench.reported_lines() == [4, 5]
  screen = bench.press("")
  expect screen.contains(" 2 samples") and screen.contains("the header on line 4 is unreadable")

  bench.append("t,length,depth\n4,43,6\n")
  expect bench.charted() == ["bore 10 11", "length 40 41 43", "depth 6"]
  expect not bench.press("").contains("NOT CHARTING")
}

test "a gauge's messages are reported, and charting goes on" {
  var bench = Bench.new(two_parts + "x,ERR,BAD\n7,length,not seated\n")
  bench.append("2027-01-06 08:15:30,length,not seated\nWARNING,length\n3t,bore,length\n8,12,42\n")
  expect bench.charted() == ["bore 10 11 12", "length 40 41 42"]
  expect bench.reported_lines() == [4, 5, 6, 7, 8]
}

test "a note whose measurement has gone is on no chart, and l still lists it" {
  var bench = with_alarms()
  expect bench.press("ncburr\rl").contains("length 41.1 at P21 (line 22)")
  bench.replace_file(header + steady(1, 30))
  screen = bench.press("")
  expect screen.contains("1 note elsewhere") and not screen.contains("*")
  list = bench.press("l")
  expect list.contains("length 41.1 at P21 (not in this file)") and list.contains("burr")
}

const first_part = "part,bore\n1,10.5\n"
const yesterday = "{first_part}2,10.6\n3,10.4\n"
const today = "{first_part}2,10.3\n3,10.7\n"

fn ten_parts(first: Int) -> List<Text> { List.filled_by(10, at => "{first + at},10.{at}\n") }

test "yesterday's cause isn't shown on today's first part" {
  var bench = Bench.new(yesterday)
  _ = bench.press("{home}ccold start\r")
  if each(false, true) { bench.restart(today) } else { bench.replace_file(today) }
  screen = bench.press(home)
  expect not screen.contains("cold start") and screen.contains("1 note elsewhere")

  bench.replace_file(yesterday + ten_parts(4).join(""))
  expect bench.press(home).contains("Note: cold start")
}

test "a note on the only part stays there as more arrive" {
  var bench = Bench.new(first_part)
  _ = bench.press("cfirst off\r")
  for line in ten_parts(2) {
    bench.append(line)
    expect bench.press(home).contains("Note: first off")
  }

  bench.restart(first_part + ten_parts(2).join(""))
  expect bench.press(home).contains("Note: first off")
}

test "a note on one of the first five parts needs just the first six values" {
  (noted, changed, is_dated) = (each(0..7), each(0..8), each(false, true))
  labels = List.filled_by(8, at => if is_dated { "2027-01-06 08:0{at}" } else { "{at}" })
  var lines = labels.map(label => "{label},10,\n")
  var bench = Bench.new("{header}no bore,,40\n{lines.join("")}")
  _ = bench.press("{to_sample(noted + 2)}cburr\r")
  lines[changed] = "{labels[changed]},11,\n"
  bench.replace_file(header + lines.join(""))
  is_remembered = changed == noted or (not is_dated and max(noted - 5, 0) <= changed < 6)
  expect bench.press("").contains("1 note elsewhere") == is_remembered
}

test "of two notes that fit, the one that remembers more is shown, and the other is elsewhere" {
  var bench = Bench.new(yesterday)
  _ = bench.press("{home}ccold start\r")
  bench.replace_file(first_part)
  _ = bench.press("cfirst off\r")
  if each(false, true) { bench.saved.notes.reverse() }
  bench.restart(first_part)
  bench.append("2,10.6\n3,10.4\n")
  screen = bench.press(home)
  expect screen.contains("Note: cold start") and screen.contains("1 note elsewhere")
  list = bench.press("l")
  expect position_of(list, "first off").0 == position_of(list, "(not in this file)").0 + 1
  expect bench.press("lc\x15\r").contains("Note: first off")
}

test "a note remembers nothing of a file that took its own file's place while it was typed" {
  var bench = Bench.new(first_part)
  _ = bench.press("ccold start")
  bench.replace_file(today)
  _ = bench.press("{page_up}{home}\r")
  bench.replace_file(yesterday)
  expect bench.press(home).contains("Note: cold start")
}

// This is from before notes remembered a feature's first values.
const early_notes_file = `{"baselines":{},"notes":[{"measurement":{"feature":"bore","label":"1",`
  + `"value":10.500000000,"preceding":[],"repeat":0},"text":"cold start"}]}`

test "a note that remembers no first values is shown without them, even once it's reworded" {
  var bench = Bench.new("")
  bench.saved = json.decode_saved<Notebook>(early_notes_file)
  bench.restart(first_part + ten_parts(2)[..9].join(""))
  expect bench.press(home).contains("Note: cold start")
  _ = bench.press("c again\r")
  bench.restart(today)
  expect bench.press(home).contains("Note: cold start again") and bench.saved.notes.size == 1
}

// This fails by running out of time, as searching the file each time takes many minutes.
test "notes from an earlier file don't slow each new line of a long one" {
  like = Anchor { feature: "bore", label: "P", value: 10, preceding: List.filled(5, 10) }
  unlike = [
    Anchor { ..like, feature: "depth" },
    Anchor { ..like, label: "Q" },
    Anchor { ..like, value: 11 },
    Anchor { ..like, preceding: [10, 10, 10, 10, 11] },
    Anchor { ..like, preceding: [], opening: [10, 11] },
  ]
  notes = List.filled_by(200, repeat => {
    measurement = Anchor { ..unlike[repeat % unlike.size], repeat }
    Note { measurement, text: "burr" }
  })

  var app = App.new("gauge.csv", Notebook { baselines: Map(), notes })
  app.receive(:grown(concat(["part,bore\n", "P,10\n".repeat(100_000)])))
  for _ in 0..5_000 { app.receive(:grown(copy "P,10\n".bytes)) }
  expect app.production.samples.size == 105_000 and app.pinboard.pins.all(pin => pin.place is none)
}

type Labels = dated | numbered | all_alike
type Arrival = at_start | replaced | in_halves | notes_last

fn Labels.of(self, part: Int) -> Text {
  match self {
    :dated => "2027-01-06 08:00:00.{part}"
    :numbered => "P{part}"
    :all_alike => "P"
  }
}

// This fails by running out of time too, if the work is that of the notes times the samples.
test "many notes are soon placed in a long file, however it's labeled and arrives" {
  (labels, arrival, count) = (each(Labels.all), each(Arrival.all), 100_000)

  // Every fifth part has a note, and so do as many that are yet to come.
  parts = List.filled_by(count / 5 * 2, at => at * 5 + 5)
  notes = parts.map(part => {
    measurement = Anchor {
      feature: "bore",
      label: labels.of(part),
      value: 10,
      preceding: List.filled(if labels is :dated { 0 } else { 5 }, 10),
      repeat: if labels is :all_alike { part - 5 } else { 0 },
    }

    Note { measurement, text: "burr" }
  })

  saved = Notebook { baselines: Map(), notes }
  contents = concat(["part,bore\n", List.filled_by(count, at => "{labels.of(at)},10\n").join("")])
  var app = App.new("gauge.csv", if arrival is :notes_last { Notebook.new() } else { saved })
  half = if arrival is :in_halves { contents.size / 2 } else { 0 }
  app.receive(:grown(copy contents[..half]))
  app.receive(
    if arrival is :replaced { :replaced(contents) } else { :grown(copy contents[half..]) }
  )
  if arrival is :notes_last { app.restore(saved) }
  for at, part in parts {
    expect app.pinboard.shown_place(at)?.sample == if part < count { some(part) } else { none }
  }
}

test "? shows the keys and the marks" {
  var bench = Bench.new("")
  screen = bench.press("?")
  expect screen.contains("next alarm with no cause") and screen.contains("has a cause recorded.")
}

test "z gives one feature the screen, with its moving ranges" {
  var bench = with_baseline()
  bench.append("P21,9.5,40\nP22,10.5,40\n")
  screen = bench.press("z")
  expect screen.contains("moving range") and screen.contains("UCL 0.65") and screen.count("J") == 2
  expect not screen.contains("length") and bench.press("z").contains("length")
}

test "z shows the moving ranges before there's a baseline too" {
  var bench = Bench.new(header + steady(1, 20))
  screen = bench.press("z")
  expect screen.contains("moving range") and not screen.contains("UCL")
}

test "a point is drawn level with the line that has its value, and over its own label" {
  (value, line) = each(("10.532", "UCL 10."), ("10", "CL  10."), ("9.468", "LCL 9."))
  var bench = with_baseline()
  bench.session.resize((80, 60))
  bench.append("P21,{value},40\n")
  screen = bench.press(left)
  expect position_of(screen, "●") == (position_of(screen, line).0, position_of(screen, "╵P21").1)
}

test "a moving range is drawn level with the line that has its size" {
  // The bore was 10.1 at P20, and a step's limit is 0.6534.
  (value, line) = each(("10.1", " 0.00 "), ("9.4466", "UCL 0.6"))
  var bench = with_baseline()
  bench.session.resize((80, 60))
  bench.append("P21,{value},40\n")
  (_, some(ranges)) = bench.press("z{left}").cut_text("moving range") else panic("it's zoomed")
  expect position_of(ranges, "●").0 == position_of(ranges, line).0
}

const all_keys = "bbb\r\r\rnpucwelzo?f+-xshr\x1b".char_list().map(key => "{key}")
  + [left, right, down, home, "sa\r\r"]

const odd_lines: List<Text> = [
  "A,-999999999.999999999,\nB,999999999.999999999,0\n",
  ",0.000000001,0.000000002\n",
  "part,深さ,bore\n部品,1,2\n",
  "junk\n",
  "half,1",
  "2027-01-06 08:00,10,\n2027-01-06 08:02,11,41\n",
  "2027-01-06 08:01,,40\n2027-01-06 08:03,12,42\n",
  shifted(22, 12),
]

test "no keys, lines or screen size crash it or misplace a note" (
  choices: List<u8>,
  columns: u8,
  rows: u8,
) {
  var bench = with_alarms()
  bench.session.resize((columns % 120, rows % 40))
  for choice in choices.first_items(40) {
    lines = odd_lines[choice % odd_lines.size]
    match choice / 8 % 10 {
      0 | 1 => bench.append(lines)
      2 if choice % 2 == 0 => bench.replace_file(header + lines)
      else => _ = bench.press(all_keys[choice % all_keys.size])
    }
  }

  _ = bench.press("")
  for pin in bench.app.pinboard.pins {
    place = pin.place else continue
    feature = bench.app.production.features[place.feature]
    point = feature.point_of(place.sample) else panic("it's on a measurement")
    whole = anchors.of_point(feature, point)
    opening = whole.opening.first_items(pin.note.measurement.opening.size)
    expect Anchor { ..whole, opening } == pin.note.measurement
  }
}

test "a long limit is shown whole" {
  var bench = Bench.new("n,hertz\n1,10000000.001\n2,10000000.003\n")
  expect bench.press("b{home}b\r").contains("UCL 10000000.0073 ")
}

test "a notice gives way to the list of keys" {
  var bench = with_baseline()
  expect bench.press("").contains("Limits set")
  bench.session.advance(6s)
  expect bench.press("").contains("? help")
}

test "w says that limits were carried over" {
  var bench = with_new_insert()
  why = bench.press("{to_sample(31)}w")
  expect why.contains(`The limits of the phase "new insert" are carried over from`)
  expect bench.press("w{to_sample(21)}w").contains("The limits of the first phase come from")
}

// The rows of one of the two charts on a zoomed screen.
fn chart_rows(screen: Str, has_ranges: Bool) -> List<List<Char>> {
  rows = screen.lines()
  middle = position_of(screen, " moving range").0
  chosen = if has_ranges { rows[middle + 1..rows.size - 5] } else { rows[2..middle] }
  chosen.map(row => row.pad_end(200).char_list())
}

fn row_of(rows: [List<Char>], label: Str) -> Size {
  rows.find_where(row => label.char_list() == row[..label.size]) else panic("no {label}")
}

// The samples, counted from 1, over which a row has anything but the cursor.
fn samples_under(row: [Char]) -> List<Int> {
  List.filled_by(42, at => at + 1).filter(sample => row[14 + (sample - 1) * 2] is not ' ' | '│')
}

fn samples(first: Int, last: Int) -> List<Int> {
  List.filled_by(last - first + 1, at => first + at)
}

test "each phase's limits are over just its own samples, on both kinds of chart" {
  var bench = with_new_insert((120, 60))
  bores =
    tool_change_bores[..22] + List.filled_by(20, at => if at % 2 == 0 { Text("30") } else { "32" })
  bench.replace_file(dated_file(dated_lines(bores)))
  _ = bench.press("{picking(23, 42)}oz")
  (has_ranges, before, after) = each(
    (false, "LCL 7.8", "LCL 25.7"),
    (false, "UCL 13.2", "UCL 36.3"),
    (true, "UCL 3.3", "UCL 6.5"),
  )
  first = chart_rows(bench.press(to_sample(1)), has_ranges)
  second = chart_rows(bench.press(to_sample(42)), has_ranges)

  // A line is found by its label, and looked at while the cursor is in the other phase.
  expect samples_under(second[row_of(first, before)]) == samples(1, 22)
  expect samples_under(first[row_of(second, after)]) == samples(23, 42)
  expect first.all(row => row[57] == '┆')
}

test "a phase's first point has no moving range" {
  var bench = with_new_limits()
  for sample in [22, 23, 24] {
    ranges = chart_rows(bench.press(if sample == 22 { "z{to_sample(22)}" } else { right }), true)
    expect ranges.any(row => row.has('●')) == (sample != 23)
  }
}

test "a divider hides no alarm, at any width and wherever the cursor is" {
  var bench = with_new_insert((200, 24))
  _ = bench.press("{starting(21, "a")}o{starting(22, "b")}o")
  screen = bench.press(each("-", "", "+", "++") + to_sample(each(1, 21, 22, 23)))
  (_, some(below_title)) = screen.cut_text("08:20:00\n") else panic("there's a title")
  chart = below_title.cut_text(" length").0
  expect chart.lines().any(row => row.count("┆") == 3)
  expect chart.count("l") == 1
    and chart.count("R") == 1
    and chart.count("L") == 1 + "UCL CL LCL".count("L")
  expect screen.count("┆") == chart.count("┆")
}

test "a divider marks a start at or between samples, and not one outside the file" {
  var bench = with_new_limits()
  (lines, is_marked) = each(
    (tool_change_lines[22..], true),
    (tool_change_lines[20..22] + tool_change_lines[23..], true),
    (tool_change_lines[23..], false),
    (tool_change_lines[..22], false),
  )
  bench.replace_file(dated_file(lines))
  expect bench.press("").contains("┆") == is_marked
}

test "the labels can all be read when the phases are far apart" {
  var bench = with_new_insert((80, each(16, 24)))
  level = each(-900, 900)
  bench.replace_file(dated_file(dated_lines(tool_change_bores[..22] + ["{level}", "{level + 1}"])))
  _ = bench.press("{picking(23, 24)}o")
  expect has_all(bench.press(to_sample(22)), old_labels)
  expect has_all(
    bench.press(right),
    if level > 0 {
      ["LCL 897.8 ", "CL  900.5 ", "UCL 903.2 "]
    } else {
      ["LCL -902.2 ", "CL  -899.5 ", "UCL -896.8 "]
    },
  )
}

test "a phase that's out of view doesn't stretch the scale" {
  var bench = with_new_limits((40, 24))
  screen = bench.press("")
  expect position_of(screen, "LCL 17.8").0 - position_of(screen, "UCL 23.2").0 >= 5
}

test "? lists the keys for phases" {
  var bench = Bench.new("")
  expect bench.press("x").contains("no sample")
  expect has_all(bench.press("?"), [
    "s                   start a phase",
    "h      list a feature's phases",
    "x                   remove this phase",
    "┆  the start of a phase",
    "escape close",
  ])
}

test "a header with other columns that's run on from half a line stops the charts" {
  var bench = with_tool_change()
  bench.append("2027-01-06 08:4{each("3:00,2", "", "3:00,20,4")}")
  bench.append("time,length,depth\n2027-01-06 08:44:00,40,5\n")
  expect has_all(bench.press(""), [
    " 42 samples  4 alarms",
    " 2 unreadable",
    "NOT CHARTING: the header on line 44 ",
  ])
}

test "the same header run on from half a line doesn't" {
  var bench = with_tool_change()
  bench.append("2027-01-06 08:43:00,2time,bore,length\n2027-01-06 08:44:00,20,40\n")
  screen = bench.press("")
  expect has_all(screen, [" 43 samples  4 alarms", " 1 unreadable"])
  expect not screen.contains("NOT CHARTING")
}

test "spaces around a report's name are dropped, and a blank one is alarms.csv" {
  (typed, name) = each(("", "alarms.csv"), (" \u{a0}", "alarms.csv"), ("  a q.csv ", "a q.csv"))
  var bench = with_tool_change()
  expect bench.press("rgiven up\x1b").contains("? help") and bench.reports.is_empty()
  expect bench.press("r{typed}\r").contains(" 4 alarms written to {name}")
  expect bench.reports.keys() == [name] and bench.app.mode is :browsing
}

test "a report that can't be written isn't announced, and can be tried again" {
  var bench = with_new_limits()
  _ = bench.press("r\r")
  bench.is_disk_full = true
  failed = bench.press("rlate.csv\r")
  expect failed.contains("NOT SAVED: late.csv: the disk is full") and not failed.contains("written")
  bench.is_disk_full = false
  expect bench.press("\r").contains("1 alarm written to late.csv")
  expect not bench.press("r").contains("NOT SAVED")
}

test "a report's dialog outlasts a new file, and has that one's alarms and causes" {
  var bench = with_tool_change()
  _ = bench.press("rla")
  bench.replace_file(dated_file(dated_lines(tool_change_bores[..20] + ["14.2"])))
  expect has_all(bench.press("te\r"), ["1 alarm written to late", "1 note elsewhere"])
  expect bench.reports["late"].lines()[1..] == ["2027-01-06 08:21:00,bore,14.2,,L,"]
}

test "help, the report's dialog and its notice fit 80 by 24, even with a long name" {
  var bench = Bench.new("")
  expect has_all(bench.press("?"), [
    "Keys and marks",
    "r      write a report of alarms",
    "escape close",
  ])
  bench.is_disk_full = true
  failed = bench.press("?r{"a folder/".repeat(20)}monday.csv\r")
  expect failed.contains("Write the alarms and their causes to a file")
  expect has_all(dialog_lines(failed).join(" "), [
    "the disk is full",
    "Enter writes the report, replacing only an earlier one. Esc cancels.",
  ])
  bench.is_disk_full = false
  expect has_all(bench.press("\r"), ["0 alarms written to …", "a folder/monday.csv"])
}
