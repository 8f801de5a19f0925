// These tests run the real main on a simulated machine, where waiting takes no time.
import server/scenarios { HostProcess, becomes_true, run_command, write_file }
import ./testing/gauge_lines { tool_change_file }
import ./testing/keystrokes { down, home, picking, starting, to_sample }
import ./testing/machine {
  all_files, link, notes_file, press, saved_notes, screen, shows, start, take_away,
}

// As a baseline, this gives limits of 9.468 and 10.532.
const good_production = "part,bore\nP1,10.1\nP2,9.9\nP3,10.1\nP4,9.9\n"

// Leaves a baseline, and a note on the last sample.
fn work_a_shift() {
  write_file("gauge.csv", good_production)
  watcher = start("gauge.csv")
  watcher.type_text("b{home}b\rcchipped tool\rq")
  expect watcher.wait_for_exit(5s) == 0
}

fn write_thirty_parts() {
  lines = List.filled_by(30, at => "P{at + 1},10.{at % 2}\n")
  write_file("gauge.csv", "part,bore\n{lines.join("")}")
}

// The program saved this before there were phases. Samples 1 to 20 are each feature's baseline, and
// "chip" is the note on bore's sample 21.
const notes_without_phases = """
  \{"baselines":\{"bore":\{"limits":\{"center":10.500000000,"spread":2.660000000,
  "max_range":3.267000000},"first_label":"2027-01-06 08:01:00",
  "last_label":"2027-01-06 08:20:00","count":20},"length":\{"limits":\{"center":40.500000000,
  "spread":2.660000000,"max_range":3.267000000},"first_label":"2027-01-06 08:01:00",
  "last_label":"2027-01-06 08:20:00","count":20}},"notes":[\{"measurement":\{"feature":"bore",
  "label":"2027-01-06 08:21:00","value":14.000000000,"preceding":[],"opening":[],
  "repeat":0},"text":"chip"}],"edits":[\{"subject":\{"baseline":"bore"},
  "at":"2027-01-06T10:43:53.409683Z","id":3513111750},\{"subject":\{"baseline":"length"},
  "at":"2027-01-06T10:43:53.409689Z","id":245770476},\{"subject":\{"note":\{"feature":"bore",
  "label":"2027-01-06 08:21:00","value":14.000000000,"preceding":[],"opening":[],
  "repeat":0}},"at":"2027-01-06T10:43:53.721717Z","id":4033811902}]}
  """

fn write_tool_change() {
  write_file("gauge.csv", tool_change_file)
  write_file(notes_file, notes_without_phases)
}

fn write_note(process: HostProcess, sample: Int, text: Str) {
  press(process, "{to_sample(sample)}\r\x15{text}\r")
}

fn pick_baseline(process: HostProcess, last: Int) { press(process, "{picking(1, last)}\r") }

fn start_new_insert(process: HostProcess) { press(process, "{starting(23, "new insert")}o") }

fn pick_new_limits(process: HostProcess) { press(process, "{picking(23, 42)}o") }

// The notes on the first three samples, when there are none elsewhere.
fn first_notes(process: HostProcess) -> List<Text> {
  List.filled_by(3, at => {
    press(process, to_sample(at + 1))
    shown = screen(process)
    expect not shown.contains("elsewhere")
    Text((shown.cut_text("Note: ").1 else "").cut('\n').0.trim())
  })
}

// The selected feature's limits in each phase, as `h` lists them.
fn listed_limits(process: HostProcess) -> List<Text> {
  press(process, "h")
  listed = screen(process)
    .lines()
    .filter_map(row => { Text((try row.cut_text(", limits ").1).cut_text("  ").0) })

  press(process, "h")
  listed
}

fn is_refused_as_one_file(arguments: Str) -> Bool {
  outcome = run_command(arguments)
  outcome.exit_code == 1 and outcome.stderr.contains("the notes need a file of their own")
}

const report_header = "sample,feature,value,phase,alarm,cause\n"

const tool_change_report = report_header
  + "2027-01-06 08:21:00,bore,14,,L,chip\n"
  + "2027-01-06 08:23:00,bore,20,,L,\n"
  + "2027-01-06 08:23:00,bore,20,,J,\n"
  + "2027-01-06 08:28:00,bore,21,,R,\n"

test "README.md's first session goes as it says" with scenarios {
  scenarios.run(main, autostart: false, () => {
    lines = List.filled_by(6, at => "2027-01-06 08:0{at + 1},{10 + at % 2}\n").join("")
    write_file("tmp/gauge.csv", "time,bore\n{lines}")
    watcher = start("tmp/gauge.csv")
    press(watcher, "b{home}b")
    expect shows(watcher, "limits 7.8 to 13.2") and shows(watcher, "Fewer than 20 points")
    press(watcher, "\r")
    write_file("tmp/gauge.csv", "time,bore\n{lines}2027-01-06 08:07,14\n")
    expect shows(watcher, "1 alarm, 1 without a cause")
    press(watcher, "w")
    expect shows(watcher, "14 is above the upper limit, 13.2.")
    press(watcher, "cchip\r")
    expect shows(watcher, "1 alarm, all explained")
    press(watcher, "r\rq")
    expect watcher.wait_for_exit(1s) == 0
    expect scenarios.read_file("tmp/alarms.csv")
      == "{report_header}2027-01-06 08:07,bore,14,,L,chip\n"
  })
}

// Following the file, and stopping.

test "it waits for the file, and follows it as it grows" with scenarios {
  scenarios.run(main, autostart: false, () => {
    watcher = start("gauge.csv")
    expect shows(watcher, "Waiting for gauge.csv: no such file")
    write_file("gauge.csv", "part,bore\n1,10.5\n")
    expect shows(watcher, "latest 10.5") and not screen(watcher).contains("Waiting")
    write_file("gauge.csv", "part,bore\n1,10.5\n2,10.6\n")
    expect shows(watcher, "latest 10.6")
    watcher.type_text("q")
    expect watcher.wait_for_exit(1s) == 0
  })
}

test "the selected feature stays selected and zoomed when the file is replaced" with scenarios {
  scenarios.run(main, autostart: false, () => {
    write_tool_change()
    lines = "{tool_change_file}2027-01-06 08:43:00,20,50\n"
    write_file("gauge.csv", lines)
    watcher = start("gauge.csv")
    press(watcher, "{down}z")
    trimmed = lines.replace("2027-01-06 08:01:00,10,40\n", "")
    write_file("gauge.csv", "{trimmed}2027-01-06 08:44:00,21,50\n")
    expect shows(watcher, "length 50 at 2027-01-06 08:44:00") and shows(watcher, "moving range")
    press(watcher, "cburr\rr\r")
    expect scenarios.read_file("alarms.csv")
      == tool_change_report
        + "2027-01-06 08:43:00,length,50,,L,burr\n"
        + "2027-01-06 08:43:00,length,50,,J,burr\n"

    _ = take_away("gauge.csv")
    expect shows(watcher, "Waiting for gauge.csv")
    if each(false, true) {
      write_file("gauge.csv", "")
      expect shows(watcher, "No measurements yet")
    }

    write_file("gauge.csv", "time,depth,bore,length\n2027-01-06 09:00:00,5,20,40\n")
    expect shows(watcher, "length 40 at 2027-01-06 09:00:00") and shows(watcher, "moving range")
    write_file("gauge.csv", "time,depth,bore\n2027-01-06 09:01:00,6,20\n")
    expect shows(watcher, "depth 6 at 2027-01-06 09:01:00")
  })
}

test "it says so if there's no terminal" with scenarios {
  scenarios.run(main, autostart: false, () => {
    outcome = run_command("gauge.csv")
    expect outcome.exit_code == 1 and outcome.stderr.contains("can't use the terminal")
  })
}

test "Ctrl-C isn't a success" with scenarios {
  scenarios.run(main, autostart: false, () => {
    watcher = start("gauge.csv")
    expect shows(watcher, "gauge.csv")
    watcher.type_text("\x03")
    expect watcher.wait_for_exit(1s) == 130
  })
}

test "a note that's interrupted is printed" with scenarios {
  scenarios.run(main, autostart: false, () => {
    write_file("gauge.csv", good_production)
    watcher = start("gauge.csv")
    watcher.type_text("chalf a thought")
    expect shows(watcher, "half a thought")
    watcher.signal(:term)
    expect shows(watcher, "This note wasn't saved. bore 9.9 at P4: half a thought")
  })
}

test "Ctrl-C prints the note that's being typed, and doesn't save it" with scenarios {
  scenarios.run(main, autostart: false, () => {
    write_tool_change()
    watcher = start("gauge.csv")
    press(watcher, "{to_sample(23)}cworn\x03")
    expect watcher.wait_for_exit(1s) == 130 and saved_notes() == notes_without_phases
    expect shows(watcher, "This note wasn't saved. bore 20 at 2027-01-06 08:23:00: worn")
  })
}

test "Alt-Enter doesn't throw away the note that's being typed" with scenarios {
  scenarios.run(main, autostart: false, () => {
    write_file("gauge.csv", good_production)
    watcher = start("gauge.csv")
    watcher.type_text("cchipped tool\x1b\rchanged it\r")
    expect shows(watcher, "Note: chipped tool changed it")
  })
}

// Where the notes are kept.

test "--notes is where the notes are saved and read, and nothing else is written" with scenarios {
  scenarios.run(main, autostart: false, () => {
    write_file("gauge.csv", good_production)
    first = start("gauge.csv --notes mine.json")
    first.type_text("b{home}b\rcchipped tool\rq")
    expect first.wait_for_exit(5s) == 0
    expect scenarios.read_file(notes_file) is none
    expect scenarios.read_file("gauge.csv") == good_production

    second = start("gauge.csv --notes mine.json")
    expect shows(second, "Note: chipped tool") and shows(second, "UCL 10.53")
  })
}

test "it won't start with a notes file that it can't read" with scenarios {
  scenarios.run(main, autostart: false, () => {
    write_file("other.csv", good_production)
    outcome = run_command("gauge.csv --notes other.csv")
    expect outcome.exit_code == 1 and outcome.stderr.contains("other.csv isn't a notes file")
    expect scenarios.read_file("other.csv") == good_production
  })
}

test "it won't start with the notes under the name of a gauge file that's missing" with scenarios {
  options = each("--notes g.csv", "--notes ./g.csv", "--practice --notes g.csv")
  scenarios.run(main, autostart: false, () => {
    expect is_refused_as_one_file("{options} g.csv") and all_files().is_empty()
  })
}

test "it won't start if the notes' name is a link to a missing gauge's file" with scenarios {
  scenarios.run(main, autostart: false, () => {
    link("g.csv.notes.json", "g.csv")
    expect is_refused_as_one_file("{each("", "--practice ")}g.csv") and all_files().is_empty()
  })
}

const spellings = ["g.csv", "./g.csv", "/here/g.csv", "/here//g.csv", "sub/../g.csv"]

test "one file is refused for both jobs, however it's spelled and whatever it holds"
    with scenarios {
  arguments = "{each("", "--practice ")}--notes {each(spellings)} {each(spellings)}"
  contents: Str? = each(none, good_production, `{"baselines":{},"notes":[]}`)
  scenarios.run(main, autostart: false, () => {
    write_file("sub/other", "")
    if contents is some(text) { write_file("g.csv", text) }
    before = all_files()
    expect is_refused_as_one_file(arguments) and all_files() == before
  })
}

test "two files are accepted, even if they look alike or the gauge's can't be reached"
    with scenarios {
  gauge = each("g.csv", "sub", "sub/other/g.csv", "gone/../g.csv")
  scenarios.run(main, autostart: false, () => {
    write_file("sub/other", "")
    expect shows(start("--notes sub/g.csv {gauge}"), "Waiting for {gauge}")
  })
}

test "a note isn't saved if its path has come to lead to the gauge's file" with scenarios {
  scenarios.run(main, autostart: false, () => {
    write_file("g.csv", good_production)
    watcher = start("--notes late/../g.csv g.csv")
    expect shows(watcher, "4 samples")
    _ = take_away("g.csv")
    write_file("late/other", "")
    watcher.type_text("cchipped tool\r")
    expect shows(watcher, "NOT SAVED") and scenarios.read_file("g.csv") is none
  })
}

// Restarts, and files that go missing.

test "the limits outlive a power cut, and a file that no longer has their baseline" with scenarios {
  scenarios.run(main, autostart: false, () => {
    write_file("gauge.csv", good_production)
    first = start("gauge.csv")
    first.type_text("b{home}b\r")
    expect shows(first, "Limits set for bore")
    scenarios.power_loss()

    write_file("gauge.csv", "part,bore\nP1,10.6\nP2,10.7\n")
    second = start("gauge.csv")
    expect shows(second, "UCL 10.53") and shows(second, "ALARM: above the upper limit")
  })
}

test "a note is on its measurement after a power cut and an edit of the file" with scenarios {
  scenarios.run(main, autostart: false, () => {
    noted = "2027-01-06 08:01,10.7\n"
    write_file("gauge.csv", "time,bore\n2027-01-06 08:00,10.7\n{noted}")
    first = start("gauge.csv")
    first.type_text("cchipped tool\r")
    expect shows(first, "Note saved.")
    scenarios.power_loss()

    // Another measurement with the same value now has its line.
    edited = "time,bore\n{noted}2027-01-06 08:02,10.7\n"
    write_file("gauge.csv", edited)
    second = start("gauge.csv")
    expect shows(second, "08:02 (line 3)") and not screen(second).contains("chipped")
    second.type_text(home)
    expect shows(second, "08:01 (line 2)") and shows(second, "Note: chipped tool")
    expect scenarios.read_file("gauge.csv") == edited
  })
}

test "a notes file from before phases opens with the same alarms, and takes one" with scenarios {
  scenarios.run(main, autostart: false, () => {
    write_tool_change()
    first = start("gauge.csv")
    expect shows(first, "4 alarms, 3 without a cause") and not screen(first).contains("┆")
    start_new_insert(first)
    expect shows(first, "3 alarms, 2 without a cause") and shows(first, "carried over")
    for sample in ["21", "23", "31"] {
      press(first, if sample == "21" { "fn" } else { "n" })
      expect shows(first, "08:{sample}:00 (line")
    }

    pick_new_limits(first)
    scenarios.power_loss()
    second = start("gauge.csv")
    expect shows(second, "1 alarm, all explained") and shows(second, `"new insert"  baseline`)
  })
}

test "a notes file that goes missing is written again with all that it had" with scenarios {
  scenarios.run(main, autostart: false, () => {
    write_file("gauge.csv", good_production)
    first = start("gauge.csv")
    first.type_text("b{home}b\rcchipped tool\r")
    expect shows(first, "Note saved.")
    _ = take_away(notes_file)
    first.type_text("{home}ccold start\rq")
    expect first.wait_for_exit(5s) == 0

    second = start("gauge.csv")
    expect shows(second, "Note: chipped tool") and shows(second, "UCL 10.53")
    second.type_text(home)
    expect shows(second, "Note: cold start")
  })
}

test "the limits come back with a share that was down at the start" with scenarios {
  scenarios.run(main, autostart: false, () => {
    work_a_shift()
    (lines, notes) = (take_away("gauge.csv"), take_away(notes_file))
    watcher = start("gauge.csv")
    expect shows(watcher, "Waiting for gauge.csv")

    write_file(notes_file, notes)
    write_file("gauge.csv", "{lines}P5,19\n")
    expect shows(watcher, "ALARM: above the upper limit")
  })
}

test "whichever file is back first, the screen is as it is after an ordinary restart"
    with scenarios {
  gauge = "gauge.csv"
  away: List<Text> = each([gauge], [notes_file], [gauge, notes_file], [notes_file, gauge])
  is_copied_slowly = each(false, true)
  scenarios.run(main, autostart: false, () => {
    work_a_shift()
    ordinary = start(gauge)
    expect shows(ordinary, "Note: chipped tool") and shows(ordinary, "UCL 10.53")
    expected = screen(ordinary)

    held = away.map(path => take_away(path))
    watcher = start(gauge)
    for at, path in away {
      scenarios.wait(1s)
      if is_copied_slowly {
        write_file(path, held[at].first_bytes(20))
        if path == notes_file { expect shows(watcher, "isn't a notes file") }
        scenarios.wait(1s)
      }

      write_file(path, held[at])
    }

    expect becomes_true(3s, () => screen(watcher) == expected)
  })
}

test "a phase with no limits is taken up from a notes file that appears, and then stays"
    with scenarios {
  scenarios.run(main, autostart: false, () => {
    write_tool_change()
    _ = take_away(notes_file)
    (first, second) = (start("gauge.csv"), start("gauge.csv"))
    start_new_insert(first)
    expect shows(second, `"new insert"  not checked`)
    press(first, "x\r")
    expect not screen(first).contains("new insert") and screen(second).contains("new insert")
  })
}

// Backups that are put back.

test "a backup that's put back while it runs loses no newer note" with scenarios {
  scenarios.run(main, autostart: false, () => {
    write_thirty_parts()
    watcher = start("gauge.csv")
    write_note(watcher, 1, "one")
    backup = saved_notes()
    write_note(watcher, 2, "two")
    write_file(notes_file, backup)
    write_note(watcher, 3, "three")
    expect first_notes(watcher) == ["one", "two", "three"]
    expect first_notes(start("gauge.csv")) == ["one", "two", "three"]
  })
}

test "a backup that's put back undoes no rewording, removal or baseline" with scenarios {
  scenarios.run(main, autostart: false, () => {
    write_thirty_parts()
    first = start("gauge.csv")
    pick_baseline(first, 20)
    write_note(first, 1, "chip")
    write_note(first, 2, "burr")
    backup = saved_notes()
    write_note(first, 1, "chip in the chuck")
    write_note(first, 2, "")
    pick_baseline(first, 30)
    write_file(notes_file, backup)
    write_note(first, 3, "coolant")

    second = start("gauge.csv")
    expect first_notes(second) == ["chip in the chuck", "", "coolant"]
    expect shows(second, "baseline 30 points, P1 to P30")
  })
}

test "the only note stays removed, though the program is then looking for notes" with scenarios {
  is_away_first = each(false, true)
  scenarios.run(main, autostart: false, () => {
    write_thirty_parts()
    watcher = start("gauge.csv")
    write_note(watcher, 1, "chip")
    backup = saved_notes()
    write_note(watcher, 1, "")
    if is_away_first { _ = take_away(notes_file) }
    scenarios.wait(1s)
    write_file(notes_file, backup)
    scenarios.wait(1s)
    write_note(watcher, 3, "coolant")
    expect first_notes(start("gauge.csv")) == ["", "", "coolant"]
  })
}

test "a backup and a second copy lose no phase, limits or note" with scenarios {
  scenarios.run(main, autostart: false, () => {
    write_tool_change()
    (first, second) = (start("gauge.csv"), start("gauge.csv"))
    start_new_insert(first)
    pick_new_limits(first)
    write_file(notes_file, notes_without_phases)
    write_note(first, 3, "coolant")
    press(second, "{down}{starting(31, "new bar")}o")

    third = start("gauge.csv")
    expect shows(third, `bore  latest 21  "new insert"  baseline 20 points, 2027-01-06 08:23:00`)
    expect shows(third, "LCL 17.8") and shows(third, "UCL 23.2")
    expect shows(third, `length  latest 41  "new bar"  carried over`)
    expect first_notes(third) == ["", "", "coolant"]
    press(third, to_sample(21))
    expect shows(third, "Note: chip")
  })
}

test "a backup undoes no renaming or removal of a phase" with scenarios {
  scenarios.run(main, autostart: false, () => {
    write_tool_change()
    first = start("gauge.csv")
    press(first, "{starting(23, "new insert")}\r")
    backup = saved_notes()
    press(first, "sinsert 7\ro{down}x\r")
    write_file(notes_file, backup)
    write_note(first, 3, "coolant")

    second = start("gauge.csv")
    expect shows(second, `bore  latest 21  "insert 7"`)
    expect shows(second, "length  latest 41  baseline 20 points")
  })
}

// Copies that share a notes file.

test "what another copy has reworded or removed still stands" with scenarios {
  scenarios.run(main, autostart: false, () => {
    write_thirty_parts()
    first = start("gauge.csv")
    write_note(first, 1, "chip")
    write_note(first, 2, "burr")
    second = start("gauge.csv")
    write_note(second, 1, "swarf")
    write_note(second, 2, "")
    write_note(first, 3, "coolant")
    expect first_notes(start("gauge.csv")) == ["swarf", "", "coolant"]
  })
}

test "two inspectors at once lose none of each other's notes" with scenarios {
  scenarios.run(main, autostart: false, () => {
    write_file("gauge.csv", good_production)
    (first, second) = (start("gauge.csv"), start("gauge.csv"))
    first.type_text("cfrom Ann\r{home}cAnn again\rq")
    second.type_text("cfrom Bob\rq")
    expect first.wait_for_exit(5s) == 0 and second.wait_for_exit(5s) == 0
    saved = saved_notes()
    expect ["from Ann", "Ann again", "from Bob"].all(text => saved.contains(text))
  })
}

test "a baseline brings back a phase that another copy has removed" with scenarios {
  scenarios.run(main, autostart: false, () => {
    write_tool_change()
    first = start("gauge.csv")
    start_new_insert(first)
    press(start("gauge.csv"), "x\r")
    expect shows(start("gauge.csv"), "4 alarms")
    pick_new_limits(first)
    expect shows(start("gauge.csv"), `"new insert"  baseline 20 points, 2027-01-06 08:23:00`)
  })
}

test "a baseline is for the phase that another copy has started" with scenarios {
  scenarios.run(main, autostart: false, () => {
    write_tool_change()
    (first, second) = (start("gauge.csv"), start("gauge.csv"))
    start_new_insert(first)
    pick_new_limits(second)
    for watcher in [second, start("gauge.csv")] {
      expect listed_limits(watcher) == ["7.8 to 13.2", "17.8 to 23.2"]
      expect shows(watcher, " 1 alarm, all explained") and shows(watcher, `"new insert"  baseline`)
    }
  })
}

test "a baseline across another copy's new phase sets no limits, and says why" with scenarios {
  scenarios.run(main, autostart: false, () => {
    write_tool_change()
    (first, second) = (start("gauge.csv"), start("gauge.csv"))
    start_new_insert(first)
    press(second, "{picking(13, 32)}o")
    expect shows(second, "Points are in several phases for bore. No limits were set.")
    for watcher in [second, start("gauge.csv")] {
      expect listed_limits(watcher) == ["7.8 to 13.2", "7.8 to 13.2"]
    }
  })
}

test "a new phase carries over the limits that another copy has set" with scenarios {
  scenarios.run(main, autostart: false, () => {
    write_tool_change()
    (first, second) = (start("gauge.csv"), start("gauge.csv"))
    pick_new_limits(first)
    press(second, "{starting(31, "new bar")}o")
    for watcher in [second, start("gauge.csv")] {
      expect listed_limits(watcher) == ["17.8 to 23.2", "17.8 to 23.2"]
      expect shows(watcher, `"new bar"  carried over`)
    }
  })
}

test "a phase and a baseline that are saved at once end as if one had come first" with scenarios {
  scenarios.run(main, autostart: false, () => {
    write_tool_change()
    copies = [start("gauge.csv"), start("gauge.csv")]
    press(copies[0], starting(23, "new insert"))
    press(copies[1], picking(23, 42))
    for at in each([0, 1], [1, 0]) { copies[at].type_text("oq") }
    for process in copies { expect process.wait_for_exit(10s) == 0 }

    // If the baseline came first, the phase has a copy of it.
    watcher = start("gauge.csv")
    expect shows(watcher, `"new insert"`)
    earlier = if screen(watcher).contains("carried over") { "17.8 to 23.2" } else { "7.8 to 13.2" }
    expect listed_limits(watcher) == [earlier, "17.8 to 23.2"]
  })
}

test "inspectors who start phases at once lose none of each other's" with scenarios {
  scenarios.run(main, autostart: false, () => {
    write_tool_change()
    copies = [start("gauge.csv"), start("gauge.csv"), start("gauge.csv")]
    for at, process in copies { process.type_text("{starting(30 + at, "tool {at}")}\rq") }
    for process in copies { expect process.wait_for_exit(10s) == 0 }
    watcher = start("gauge.csv")
    for at in 0..copies.size {
      press(watcher, to_sample(30 + at))
      expect screen(watcher).count("\"tool {at}\"") == 2
    }
  })
}

// Reports.

test "r and Enter write alarms.csv beside the measurements, and it outlives a power cut"
    with scenarios {
  folder = each("line", "/data/line 2")
  scenarios.run(main, autostart: false, () => {
    write_tool_change()
    for name in ["gauge.csv", notes_file] { write_file("{folder}/{name}", take_away(name)) }
    watcher = start("'{folder}/gauge.csv'")
    press(watcher, "r\r")
    expect shows(watcher, "4 alarms written to {folder}/alarms.csv")
    scenarios.power_loss()
    expect scenarios.read_file("{folder}/alarms.csv") == tool_change_report
    expect all_files().size == 3
  })
}

test "a note is the cause of each alarm that its point raised, and of no other" with scenarios {
  scenarios.run(main, autostart: false, () => {
    write_tool_change()
    watcher = start("gauge.csv")
    write_note(watcher, 23, `Ø12 insert, type "B"`)
    write_note(watcher, 3, "coolant")
    write_note(watcher, 24, "still high")
    press(watcher, "rearly shift.csv\r")
    expect scenarios.read_file("early shift.csv")
      == report_header
        + "2027-01-06 08:21:00,bore,14,,L,chip\n"
        + "2027-01-06 08:23:00,bore,20,,L,\"Ø12 insert, type \"\"B\"\"\"\n"
        + "2027-01-06 08:23:00,bore,20,,J,\"Ø12 insert, type \"\"B\"\"\"\n"
        + "2027-01-06 08:28:00,bore,21,,R,\n"
  })
}

test "a long cause of several lines is written whole" with scenarios {
  scenarios.run(main, autostart: false, () => {
    write_tool_change()
    watcher = start("gauge.csv")
    long = "worn ".repeat(40)
    write_note(watcher, 21, "{long}\x1b\rchanged")
    press(watcher, "r\r")
    expect scenarios.read_file("alarms.csv")
      == tool_change_report.replace("chip", "\"{long}\nchanged\"")
  })
}

test "a later report replaces the earlier without asking, and names the phases" with scenarios {
  scenarios.run(main, autostart: false, () => {
    write_tool_change()
    watcher = start("gauge.csv")
    press(watcher, "r\r")
    start_new_insert(watcher)
    press(watcher, "r\r")
    expect shows(watcher, "3 alarms written to alarms.csv")
    expect scenarios.read_file("alarms.csv")
      == report_header
        + "2027-01-06 08:21:00,bore,14,,L,chip\n"
        + "2027-01-06 08:23:00,bore,20,new insert,L,\n"
        + "2027-01-06 08:31:00,bore,20,new insert,R,\n"
  })
}

test "a report has another copy's cause once this copy has saved a note" with scenarios {
  scenarios.run(main, autostart: false, () => {
    write_tool_change()
    (first, second) = (start("gauge.csv"), start("gauge.csv"))
    write_note(first, 23, "new insert")
    press(second, "r\r")
    expect scenarios.read_file("alarms.csv") == tool_change_report
    write_note(second, 23, "offset")
    expect shows(second, "Someone else had written here, so their text was kept.")
    press(second, "r\r")
    expect scenarios.read_file("alarms.csv")
      == report_header
        + "2027-01-06 08:21:00,bore,14,,L,chip\n"
        + "2027-01-06 08:23:00,bore,20,,L,new insert / offset\n"
        + "2027-01-06 08:23:00,bore,20,,J,new insert / offset\n"
        + "2027-01-06 08:28:00,bore,21,,R,\n"
  })
}

test "a report has the alarms that were raised while its dialog was open" with scenarios {
  scenarios.run(main, autostart: false, () => {
    write_tool_change()
    watcher = start("gauge.csv")
    press(watcher, "r")
    write_file(
      "gauge.csv",
      "{tool_change_file}2027-01-06 08:43:00,20,50\n2027-01-06 08:44:00,30,30\n",
    )
    expect shows(watcher, "8 alarms, 7 without a cause")
    press(watcher, "\r")
    expect scenarios.read_file("alarms.csv")
      == tool_change_report
        + "2027-01-06 08:43:00,length,50,,L,\n"
        + "2027-01-06 08:43:00,length,50,,J,\n"
        + "2027-01-06 08:44:00,bore,30,,J,\n"
        + "2027-01-06 08:44:00,length,30,,L,\n"
  })
}

test "with no baseline, a report is the header alone" with scenarios {
  scenarios.run(main, autostart: false, () => {
    write_tool_change()
    _ = take_away(notes_file)
    watcher = start("gauge.csv")
    write_note(watcher, 21, "chip")
    press(watcher, "r\r")
    expect shows(watcher, " 0 alarms written")
      and scenarios.read_file("alarms.csv") == report_header
  })
}

test "a report makes no folder, and its dialog stays open with the reason" with scenarios {
  scenarios.run(main, autostart: false, () => {
    write_tool_change()
    before = all_files()
    watcher = start("gauge.csv")
    press(watcher, "rweek 2/monday.csv\r")
    expect shows(watcher, "NOT SAVED: week 2/monday.csv: no such file or folder")
    press(watcher, "\x1b")
    expect not screen(watcher).contains("monday") and all_files() == before
    scenarios.main_host().edit_disk(disk => { expect not disk.is_folder("week 2") })
  })
}

test "a report replaces neither the measurements nor the notes, even under its usual name"
    with scenarios {
  (arguments, why) = each(
    ("alarms.csv", "is the gauge's file"),
    ("gauge.csv --notes alarms.csv", "is the notes file"),
  )
  scenarios.run(main, autostart: false, () => {
    write_file(arguments.cut(' ').0, good_production)
    watcher = start(arguments)
    write_note(watcher, 1, "chip")
    before = all_files()
    press(watcher, "r\r")
    expect shows(watcher, "NOT SAVED: alarms.csv {why}") and all_files() == before
  })
}

test "a report is refused over a file that isn't a report, which stays as it was" with scenarios {
  name = each("other.csv", "cut.json", "empty.csv")
  scenarios.run(main, autostart: false, () => {
    write_tool_change()
    write_file("other.csv", tool_change_file)
    write_file("cut.json", saved_notes().first_bytes(200))
    write_file("empty.csv", "")
    before = all_files()
    watcher = start("gauge.csv")
    press(watcher, "r{name}\r")
    expect all_files() == before and shows(watcher, "NOT SAVED: {name} isn't an earlier report")
  })
}

test "a report is refused over other notes, a folder and a link that leads nowhere" with scenarios {
  (name, reason) = each(
    ("other.json", "other.json is a notes file"),
    ("week", "week isn't a file"),
    ("late.csv", "late.csv is a link to a missing file"),
    ("loop.csv", "loop.csv: "),  // The system words this one.
  )
  scenarios.run(main, autostart: false, () => {
    write_tool_change()
    write_file("other.json", saved_notes())
    write_file("week/monday.csv", "")
    link("late.csv", "gone.csv")
    link("loop.csv", "loop.csv")
    before = all_files()
    watcher = start("gauge.csv")
    press(watcher, "r{name}\r")
    expect shows(watcher, "NOT SAVED: {reason}") and all_files() == before
  })
}

test "a report replaces one that a spreadsheet has saved again" with scenarios {
  scenarios.run(main, autostart: false, () => {
    write_tool_change()
    watcher = start("gauge.csv")
    press(watcher, "r\rr\r")
    expect shows(watcher, "4 alarms written to alarms.csv")
    write_file("alarms.csv", "\u{feff}{tool_change_report.replace("\n", "\r\n")}")
    press(watcher, "r\r")
    expect scenarios.read_file("alarms.csv") == tool_change_report
  })
}

test "a report doesn't become a missing gauge's file, whose name is a link" with scenarios {
  scenarios.run(main, autostart: false, () => {
    link("gauge.csv", "today.csv")
    watcher = start("gauge.csv")
    press(watcher, "rtoday.csv\r")
    expect all_files().is_empty() and shows(watcher, "NOT SAVED: today.csv is the gauge's file")
  })
}

test "a report doesn't become a missing notes file, whose name is a link" with scenarios {
  scenarios.run(main, autostart: false, () => {
    write_file("gauge.csv", good_production)
    link(notes_file, "alarms.csv")
    watcher = start("gauge.csv")
    press(watcher, "r\r")
    expect all_files().size == 1 and shows(watcher, "NOT SAVED: alarms.csv is the notes file")
  })
}

// The practice line.

test "the practice line runs, raises an alarm and carries on after a restart" with scenarios {
  scenarios.run(main, autostart: false, () => {
    first = start("--practice line.csv --every 2s")
    expect shows(first, "30 samples")
    first.type_text("b{home}b\r")
    scenarios.wait(40s)
    expect shows(first, "50 samples") and shows(first, "without a cause")
    first.type_text("q")
    expect first.wait_for_exit(1s) == 0
    expect shows(start("--practice line.csv"), "52 samples")
  })
}

test "the practice line won't start on a real gauge's file" with scenarios {
  scenarios.run(main, autostart: false, () => {
    write_file("gauge.csv", good_production)
    outcome = run_command("--practice gauge.csv", has_terminal: true)
    expect outcome.exit_code == 1 and scenarios.read_file("gauge.csv") == good_production
  })
}

test "the practice line's period is from 10ms to 24h" with scenarios {
  period = each("9ms", "25h")
  scenarios.run(main, autostart: false, () => {
    outcome = run_command("--practice p.csv --every {period}")
    expect outcome.exit_code == 2 and outcome.stderr.contains("must be from 10ms to 24h")
    expect all_files().is_empty()
  })
}

test "without --practice, even a practice file is only read" with scenarios {
  scenarios.run(main, autostart: false, () => {
    contents = "# chartwatch practice line, seed 7\n{good_production}"
    write_file("gauge.csv", contents)
    watcher = start("gauge.csv --every 1s")
    watcher.type_text("b{home}b\rcchipped tool\r")
    expect shows(watcher, "Note saved.")
    scenarios.wait(5s)
    expect scenarios.read_file("gauge.csv") == contents
  })
}
