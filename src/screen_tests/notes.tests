// Writing a note, and which measurement it stays with.
import ../anchors { Anchor }
import ../app { App }
import ../notebook { Note, Notebook }
import ../notebook_file
import ../testing/bench { Bench, with_alarms }
import ../testing/gauge_lines { alarm_lines, header, steady }
import ../testing/keystrokes { home, page_up, to_sample }
import ../testing/machine { screen }
import ../testing/screens { has_all, position_of }

test "a note can be changed, left alone or removed" {
  var bench = with_alarms()
  expect bench.press("ncburr\rcs\r").contains("Note: burrs")
  expect bench.press("c, maybe\x1b").contains("Note: burrs\n")
  expect bench.press("c\x15\r").contains("Note removed.") and bench.saved.notes.is_empty()
}

test "a note that can't be saved stays open" {
  var bench = with_alarms()
  bench.is_disk_full = true
  screen = bench.press("ncburr\r")
  expect screen.contains("NOT SAVED") and screen.contains("burr") and bench.app.pinboard.pins == []
  bench.is_disk_full = false
  expect bench.press("\r").contains("Note: burr")
}

test "a note stays with its measurement, whatever the file does while it's typed" {
  var bench = with_alarms()
  _ = bench.press("\rcoolant")
  bench.append(steady(29, 5))
  _ = bench.press(" was")
  contents = header + "P0,10,40\n" + steady(1, 20) + alarm_lines
  bench.replace_file(each("", contents))
  _ = bench.press(" low\r")
  bench.replace_file(contents)
  screen = bench.press("")
  expect screen.contains("at P28 (line 30)") and screen.contains("Note: coolant was low")
}

test "a note whose measurement has gone is on no chart, and l still lists it" {
  var bench = with_alarms()
  expect bench.press("ncburr\rl").contains("length 41.1 at P21 (line 22)")
  bench.replace_file(header + steady(1, 30))
  screen = bench.press("")
  expect screen.contains("1 note elsewhere") and not screen.contains("*")
  list = bench.press("l")
  expect list.contains("length 41.1 at P21 (not in this file)") and list.contains("burr")
}

// Parts that are numbered, whose labels come round again.

const first_part = "part,bore\n1,10.5\n"
const yesterday = "{first_part}2,10.6\n3,10.4\n"
const today = "{first_part}2,10.3\n3,10.7\n"

fn ten_parts(first: Int) -> List<Text> { List.filled_by(10, at => "{first + at},10.{at}\n") }

test "yesterday's cause isn't shown on today's first part" {
  var bench = Bench.new(yesterday)
  _ = bench.press("{home}ccold start\r")
  if each(false, true) { bench.restart(today) } else { bench.replace_file(today) }
  screen = bench.press(home)
  expect not screen.contains("cold start") and screen.contains("1 note elsewhere")

  bench.replace_file(yesterday + ten_parts(4).join(""))
  expect bench.press(home).contains("Note: cold start")
}

test "a note on the only part stays there as more arrive" {
  var bench = Bench.new(first_part)
  _ = bench.press("cfirst off\r")
  for line in ten_parts(2) {
    bench.append(line)
    expect bench.press(home).contains("Note: first off")
  }

  bench.restart(first_part + ten_parts(2).join(""))
  expect bench.press(home).contains("Note: first off")
}

test "a note on one of the first five parts needs just the first six values" {
  (noted, changed, is_dated) = (each(0..7), each(0..8), each(false, true))
  labels = List.filled_by(8, at => if is_dated { "2027-01-06 08:0{at}" } else { "{at}" })
  var lines = labels.map(label => "{label},10,\n")
  var bench = Bench.new("{header}no bore,,40\n{lines.join("")}")
  _ = bench.press("{to_sample(noted + 2)}cburr\r")
  lines[changed] = "{labels[changed]},11,\n"
  bench.replace_file(header + lines.join(""))
  is_remembered = changed == noted or (not is_dated and max(noted - 5, 0) <= changed < 6)
  expect bench.press("").contains("1 note elsewhere") == is_remembered
}

test "a label with an impossible time starts no phase, but a note counts it as dated" {
  contents = "time,bore\n2027-01-06 08:59:00,10\n2027-01-06 08:61:00,11\nretest,12\n"
  var bench = Bench.new(contents)
  expect bench.press("{to_sample(2)}s")
    .contains("Can't start a phase: line 3 has no date and time.")
  _ = bench.press("cclock\r{to_sample(3)}cagain\r")
  bench.replace_file(contents.replace(",10\n", ",9\n"))
  expect has_all(bench.press(to_sample(2)), ["(line 3)", "Note: clock", " 1 note elsewhere"])
  expect has_all(bench.press("l"), ["bore 12 at retest (not in this file)", "again"])
}

test "of two notes that fit, the one that remembers more is shown, and the other is elsewhere" {
  var bench = Bench.new(yesterday)
  _ = bench.press("{home}ccold start\r")
  bench.replace_file(first_part)
  _ = bench.press("cfirst off\r")
  if each(false, true) { bench.saved.notes.reverse() }
  bench.restart(first_part)
  bench.append("2,10.6\n3,10.4\n")
  screen = bench.press(home)
  expect screen.contains("Note: cold start") and screen.contains("1 note elsewhere")
  list = bench.press("l")
  expect position_of(list, "first off").0 == position_of(list, "(not in this file)").0 + 1
  expect bench.press("lc\x15\r").contains("Note: first off")
}

test "a note remembers nothing of a file that took its own file's place while it was typed" {
  var bench = Bench.new(first_part)
  _ = bench.press("ccold start")
  bench.replace_file(today)
  _ = bench.press("{page_up}{home}\r")
  bench.replace_file(yesterday)
  expect bench.press(home).contains("Note: cold start")
}

// This is from before notes remembered a feature's first values.
const early_notes_file = `{"baselines":{},"notes":[{"measurement":{"feature":"bore","label":"1",`
  + `"value":10.500000000,"preceding":[],"repeat":0},"text":"cold start"}]}`

test "a note that remembers no first values is shown without them, even once it's reworded" {
  var bench = Bench.new("")
  bench.saved = notebook_file.decode("notes.json", early_notes_file)
  bench.restart(first_part + ten_parts(2)[..9].join(""))
  expect bench.press(home).contains("Note: cold start")
  _ = bench.press("c again\r")
  bench.restart(today)
  expect bench.press(home).contains("Note: cold start again") and bench.saved.notes.size == 1
}

// Many notes on a long file.

// This fails by running out of time, as searching the file each time takes many minutes.
test "notes from an earlier file don't slow each new line of a long one" {
  like = Anchor { feature: "bore", label: "P", value: 10, preceding: List.filled(5, 10) }
  unlike = [
    Anchor { ..like, feature: "depth" },
    Anchor { ..like, label: "Q" },
    Anchor { ..like, value: 11 },
    Anchor { ..like, preceding: [10, 10, 10, 10, 11] },
    Anchor { ..like, preceding: [], opening: [10, 11] },
  ]
  notes = List.filled_by(200, repeat => {
    measurement = Anchor { ..unlike[repeat % unlike.size], repeat }
    Note { measurement, text: "burr" }
  })

  var app = App.new("gauge.csv", Notebook { notes })
  app.receive(:grown(concat(["part,bore\n", "P,10\n".repeat(100_000)])))
  for _ in 0..5_000 { app.receive(:grown(copy "P,10\n".bytes)) }
  expect app.production.samples.size == 105_000 and app.pinboard.pins.all(pin => pin.place is none)
}

type Labels = dated | numbered | all_alike
type Arrival = at_start | replaced | in_halves | notes_last

fn Labels.of(self, part: Int) -> Text {
  match self {
    :dated => "2027-01-06 08:00:00.{part}"
    :numbered => "P{part}"
    :all_alike => "P"
  }
}

// This fails by running out of time too, if the work is that of the notes times the samples.
test "many notes are soon placed in a long file, however it's labeled and arrives" {
  (labels, arrival, count) = (each(Labels.all), each(Arrival.all), 100_000)

  // Every fifth part has a note, and so do as many that are yet to come.
  parts = List.filled_by(count / 5 * 2, at => at * 5 + 5)
  notes = parts.map(part => {
    measurement = Anchor {
      feature: "bore",
      label: labels.of(part),
      value: 10,
      preceding: List.filled(if labels is :dated { 0 } else { 5 }, 10),
      repeat: if labels is :all_alike { part - 5 } else { 0 },
    }

    Note { measurement, text: "burr" }
  })

  saved = Notebook { notes }
  contents = concat(["part,bore\n", List.filled_by(count, at => "{labels.of(at)},10\n").join("")])
  var app = App.new("gauge.csv", if arrival is :notes_last { Notebook.new() } else { saved })
  half = if arrival is :in_halves { contents.size / 2 } else { 0 }
  app.receive(:grown(copy contents[..half]))
  app.receive(
    if arrival is :replaced { :replaced(contents) } else { :grown(copy contents[half..]) }
  )
  if arrival is :notes_last { app.restore(saved) }
  for at, part in parts {
    expect app.pinboard.shown_place(at)?.sample == if part < count { some(part) } else { none }
  }
}
