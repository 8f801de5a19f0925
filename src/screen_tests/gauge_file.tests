// What the screen does when the gauge's file is replaced, or has lines that can't be read.
import ../testing/bench { Bench, with_tool_change }
import ../testing/gauge_lines { header, steady }
import ../testing/keystrokes { down, left }
import ../testing/machine { screen }
import ../testing/screens { dialog_lines, has_all }

test "an empty file shows what's expected" {
  var bench = Bench.new("")
  expect bench.press("").contains("No measurements yet")
}

test "a replaced file starts the charts again" {
  var bench = Bench.new(header + steady(1, 20))
  _ = bench.press(left + down)
  bench.replace_file("n,depth\nQ1,5\n")
  screen = bench.press("")
  expect screen.contains("depth 5 at Q1") and screen.contains("replaced or edited")
}

type Gauged = bore | length | depth
type Header = List<Gauged> where it.size <= 3
type FileEvent = replace(Header) | add(Header) | select_next

test "a feature stays selected until a file has others and not that one" (events: List<FileEvent>) {
  var bench = Bench.new(""), in_file = List<Text>(), selected: Text? = none
  for event in events {
    if event is :replace(columns) | :add(columns) {
      names = Set.of(columns.map(column => Text(column.name))).keys()
      lines = if names.is_empty() {
        ""
      } else {
        "n,{names.join(",")}\nP{",1".repeat(names.size)}\n"
      }

      if event is :replace(_) {
        in_file.clear()
        bench.replace_file(lines)
      } else {
        bench.append(lines)
      }

      for name in names { in_file.push_unique(name) }
    }

    if in_file.is_empty() { continue }
    var at = in_file.find_where(name => name == selected) else 0
    if event is :select_next {
      at = (at + 1) % in_file.size
      bench.app.move_selection(1)
    }

    selected = in_file[at]
    expect bench.app.feature().name == selected
  }
}

// Unreadable lines and headers.

test "unreadable lines are counted, and e lists them" {
  var bench = Bench.new(header + "P1,10,40\nP2,ERR,40\n\x1b[2Jgauge reset\n")
  expect bench.press("").contains("2 samples  2 unreadable (e)")
  list = bench.press("e")
  expect list.contains("Line 3: bore isn't a number") and list.contains("P2,ERR,40")
  expect list.contains("Line 4: expected 3 cells") and list.contains("?[2Jgauge reset")
}

test "it says that it's not charting, from an unreadable header until the next good one" {
  var bench = Bench.new(header + "P1,10,40\npart,length,\nP2,41,\n")
  expect bench.press("").contains("NOT CHARTING: the header on line 3 is unreadable")
  bench.append(header + "P3,11,42\n")
  expect bench.press("").contains("bore 11 at P3") and not bench.press("").contains("NOT CHARTING")
}

const two_parts = "t,bore,length\n1,10,40\n2,11,41\n"

fn Bench.charted(self) -> List<Text> {
  @app.production.features.map(feature => {
    values = List.filled_by(feature.samples.size, point => feature.value_text(point))
    "{feature.name} {values.join(" ")}"
  })
}

fn Bench.reported_lines(self) -> List<Int> {
  @app.production.reader.problems.map(problem => problem.line)
}

test "a header with a new first name and a new feature stops the charts, until a good one" {
  var bench = Bench.new(two_parts + "Time,length,depth\n3,42,5\n")
  expect bench.charted() == ["bore 10 11", "length 40 41"] and bench.reported_lines() == [4, 5]
  screen = bench.press("")
  expect screen.contains(" 2 samples") and screen.contains("the header on line 4 is unreadable")

  bench.append("t,length,depth\n4,43,6\n")
  expect bench.charted() == ["bore 10 11", "length 40 41 43", "depth 6"]
  expect not bench.press("").contains("NOT CHARTING")
}

test "a gauge's messages are reported, and charting goes on" {
  var bench = Bench.new(two_parts + "x,ERR,BAD\n7,length,not seated\n")
  bench.append("2027-01-06 08:15:30,length,not seated\nWARNING,length\n3t,bore,length\n8,12,42\n")
  expect bench.charted() == ["bore 10 11 12", "length 40 41 42"]
  expect bench.reported_lines() == [4, 5, 6, 7, 8]
}

test "a header with other columns that's run on from half a line stops the charts" {
  var bench = with_tool_change()
  bench.append("2027-01-06 08:4{each("3:00,2", "", "3:00,20,4")}")
  bench.append("time,length,depth\n2027-01-06 08:44:00,40,5\n")
  expect has_all(bench.press(""), [
    " 42 samples  4 alarms",
    " 2 unreadable",
    "NOT CHARTING: the header on line 44 ",
  ])
}

test "the same header run on from half a line doesn't" {
  var bench = with_tool_change()
  bench.append("2027-01-06 08:43:00,2time,bore,length\n2027-01-06 08:44:00,20,40\n")
  screen = bench.press("")
  expect has_all(screen, [" 43 samples  4 alarms", " 1 unreadable"])
  expect not screen.contains("NOT CHARTING")
}

test "each kind of unreadable header stops the charts, and e gives its reason" {
  (line, reason) = each(
    ("Time,length,depth", `it may be a header, but doesn't start with "time"`),
    ("08:43,2time,length,depth", "it ends in a header with other columns"),
    ("time,length,", "expected a header that names each column, such as time,bore,length"),
    ("time,length,length", "the header has two columns with the same name"),
    (`time,length,depth"`, "it has a stray quote"),
  )
  var bench = with_tool_change()
  bench.append("{line}\n2027-01-06 08:44:00,40,5\n")
  expect has_all(bench.press(""), [
    " 42 samples",
    " 2 unreadable",
    "NOT CHARTING: the header on line 44 ",
  ])
  expect has_all(dialog_lines(bench.press("e")).join(" "), [
    "Line 44: {reason}",
    "Line 45: it comes after the unreadable header on line 44",
  ])
}

test "a message that names a feature stops the charts if the first column has no name" {
  lines = "bore,length\n1,10,40\n7,length,not seated\n8,11,41\n"
  var unnamed = Bench.new(",{lines}"), named = Bench.new("part,{lines}")
  expect has_all(unnamed.press(""), [
    " 1 sample ",
    " 2 unreadable",
    "NOT CHARTING: the header on line 3 ",
  ])
  screen = named.press("")
  expect has_all(screen, [" 3 samples", " 1 unreadable"]) and not screen.contains("NOT CHARTING")
}

test "a misread isn't taken for the first header, even if its time is impossible" {
  var bench = Bench.new("2027-01-06 08:61:00,ERR,BAD\n")
  expect bench.reported_lines() == [1] and bench.charted().is_empty()
}
