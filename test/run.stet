// Types into the built program, PROGRAM, on a terminal of its own, as it follows real files of a
// million samples. Each trial sets up both the gauge's file and the notes, so it can run alone.
import exec
import io
import net
import settings
import tasks
import time
import extra/tui

const notes_file: Path = "gauge.csv.notes.json"

fn main() {
  try_limits_and_a_note()
  try_phases()
  try_report()
  try_many_notes()
}

// The second session finds the limits and the note that the first saved.
fn try_limits_and_a_note() {
  var lines = "part,bore,length\n"
  for part in 0..1_000_000 {
    lines.add(if part % 2 == 0 { "P{part},10.1,39.8\n" } else { "P{part},9.9,40.2\n" })
  }

  io.save("gauge.csv", lines)
  io.remove(notes_file)
  run_session([
    ("", "", "1,000,000 samples"),
    ("", "b\x1b[Hb\r", "UCL 10.53"),
    ("late,10.5", "", "line 1000002 unfinished"),
    ("5,40\n", "", "bore 10.55 at late"),
    ("", "w", "10.55 is above the upper limit, 10.532."),
    ("", "cchipped tool\r", "1 alarm, all explained"),
  ])
  run_session([
    ("", "", "UCL 10.532"),
    ("later,10,40\n", "", "bore 10.00 at later"),
    ("", "p", "Note: chipped tool"),
  ])
}

// The last 25 bores are 10 larger.
fn try_phases() {
  var lines = "time,bore,length\n"
  for part in 0..1_000_000 {
    label = time.format(Moment.from_ms(1_800_000_000_000 + part * 250))
    lines.add("{label},{part % 2 + if part < 999_975 { 10 } else { 20 }},{40 + part % 2}\n")
  }

  io.save("gauge.csv", lines)
  io.remove(notes_file)
  run_session([
    ("", "", "1,000,000 samples"),
    ("", "b\x1b[Hb\r", "3 alarms"),
    ("", "\x1b[5~snew insert\r\r", "2 alarms"),
    ("", "bfbo", "UCL 23.2"),
    ("retest,30,40\n", "", "bore 30 at retest"),
  ])
  run_session([
    ("", "h", "999,975 points and 0 alarms"),
    ("", "", "26 points and 2 alarms"),
    ("", "hx\r", "4 alarms"),
  ])
}

// Bore's limits are 7.84 and 13.16, and a step of over 3.267 is a jump.
const notes_with_limits = `{"baselines":{"bore":{"limits":{"center":10.5,"spread":2.66,`
  + `"max_range":3.267},"first_label":"P1","last_label":"P20","count":20}},"notes":[]}`

// Each part is beyond a limit, and the next is beyond the other one.
fn try_report() {
  var lines = "part,bore\n", expected = "sample,feature,value,phase,alarm,cause\n"
  for part in 0..1_000_000 {
    (value, cause) = (part % 2 * 20, if part == 999_999 { "loose probe" } else { "" })
    lines.add("P{part},{value}\n")
    expected.add("P{part},bore,{value},,L,{cause}\n")
    if part == 1 { expected.add("P1,bore,20,,J,\n") }
  }

  io.save("gauge.csv", lines)
  io.save(notes_file, notes_with_limits)
  run_session([
    ("", "", "1,000,001 alarms"),
    ("", "r\r", "1,000,001 alarms written to alarms.csv"),
    ("", "cloose probe\r", "Note saved."),
    ("", "r./gauge.csv\r", "is the gauge's file"),
    ("", "\x15\r", "1,000,001 alarms written to alarms.csv"),
  ])
  if io.read_text("alarms.csv") != expected { panic("the report is wrong") }
  if io.read_text("gauge.csv") != lines { panic("the gauge's file was changed") }
}

// Every hundredth sample has a note, which is its number.
fn try_many_notes() {
  notes = List.filled_by(10_000, at => {
    sample = (at + 1) * 100
    measurement = `{"feature":"bore","label":"` + label_of(sample) + `","value":10}`
    `{"measurement":` + measurement + `,"text":"` + "sample {sample}." + `"}`
  })

  io.save(notes_file, `{"baselines":{},"notes":[` + notes.join(",") + "]}")
  save_million_from(1)
  with_program((terminal, edit screen) => {
    wait_briefly_for(terminal, edit screen, "Note: sample 1000000.")
    wait_for(terminal, edit screen, "1,000,000 samples  gauge.csv")

    save_million_from(2)
    wait_briefly_for(terminal, edit screen, "bore 11 at {label_of(1_000_001)}")
    terminal.add("\x1b[H{"\x1b[C".repeat(98)}".bytes)
    wait_briefly_for(terminal, edit screen, "Note: sample 100.")
    wait_for(terminal, edit screen, "bore 10 at {label_of(100)} (line 100)")
    wait_for(terminal, edit screen, "1,000,000 samples  gauge.csv")

    save_million_from(3_000_000)
    wait_briefly_for(terminal, edit screen, "10,000 notes elsewhere")
  })
}

fn label_of(sample: Int) -> Text {
  time.format(Moment.from_ms(1_800_000_000_000 + sample * 15_000))
}

fn save_million_from(first: Int) {
  lines = List.filled_by(1_000_000, at => "{label_of(first + at)},{10 + (first + at) % 2}\n")
  io.save("gauge.csv", "time,bore\n{lines.join("")}")
}

// Each step is what the gauge adds, the keys to type, and the text that should then appear.
fn run_session(steps: [(Str, Str, Str)]) {
  with_program((terminal, edit screen) => {
    for (added, keys, expected) in steps {
      if not added.is_empty() { io.open_to_write("gauge.csv").add(added) }
      terminal.add(keys.bytes)
      wait_for(terminal, edit screen, expected)
    }
  })
}

fn with_program<E>(play: fn(net.Conn, edit tui.Pane) fails E) {
  program = settings.program("PROGRAM") else panic("PROGRAM isn't set")
  options = exec.Start {
    input: :terminal,
    output: :terminal,
    rows: 24,
    columns: 80,
    input_permit: exec.any_input(),
  }

  :started(child) = exec.start("{program} gauge.csv", options) else panic("it didn't start")
  terminal = Exec.stream(child, :input) else panic("it has no terminal")
  var screen = tui.Pane.new(80, 24, 0)
  play(terminal, edit screen)

  // Read to the end, since it can't end while the terminal's buffer is full.
  terminal.add("q".bytes)
  while tasks.limit_waits(60s, () => terminal.next()) is not none {}
  if not exec.wait_for_end(child) is :exited(0) { panic("it didn't end cleanly") }
}

// Plays the program's output on `screen`, which is a terminal emulator, until that shows `text`.
fn wait_for(terminal: net.Conn, edit screen: tui.Pane, text: Str) {
  while not screen.frame(0).text().contains(text) {
    output = tasks.limit_waits(60s, () => terminal.next()) catch _ { none }
    _ = screen.push(output else panic("it didn't show {text}, but {screen.frame(0).text()}"))
  }
}

// Each of these takes about a second, and the rest of the limit is for a slow or busy machine.
fn wait_briefly_for(terminal: net.Conn, edit screen: tui.Pane, text: Str) {
  began = Clock.monotonic()
  wait_for(terminal, edit screen, text)
  taken = Clock.monotonic() - began
  if taken > 15s { panic("it took {taken} to show {text}") }
}
