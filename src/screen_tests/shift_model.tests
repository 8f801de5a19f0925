// A model of a shift, written from README.md. It knows only what's in the file and what was typed,
// and is compared with what's drawn. A part is on center or else above the limit, and there are too
// few for a run or a drift.
import ../testing/bench { Bench, with_baseline }
import ../testing/gauge_lines { header }
import ../testing/keystrokes { down, to_sample }
import ../testing/screens { Column, drawn_marks }

type Minute = Int where 0 <= it < 6
type Part { minute: Minute, is_bore_high: Bool, is_length_high: Bool }
type Cause = burr | chip | withdrawn

type Event =
  | measure(Part)
  | delete_line(u8)
  | reverse_lines
  | write(line: u8, Column, Cause)
  | fail_to_write(line: u8, Column)
  | restart

// A note goes by its part's time, its column and whether that was high.
type Shift { parts: List<Part>, notes: Map<(Minute, Column, Bool), Text> = Map() }

fn Part.is_high(self, column: Column) -> Bool {
  if column is :bore { @is_bore_high } else { @is_length_high }
}

fn Part.key(self, column: Column) -> (Minute, Column, Bool) { (@minute, column, @is_high(column)) }

fn Part.line(self) -> Text {
  bore = if @is_bore_high { "10.6" } else { "10" }
  "2027-01-06 08:0{@minute},{bore},{if @is_length_high { "41.1" } else { "40" }}\n"
}

fn Shift.contents(self) -> Text { header + @parts.map(part => part.line()).join("") }

fn Shift.marks(self, column: Column) -> List<(Int, Char)> {
  var marks = List<(Int, Char)>()
  for line, part in @parts {
    is_raised = part.is_high(column) and (line == 0 or not @parts[line - 1].is_high(column))
    has_note = @notes.has(part.key(column))
    if is_raised {
      marks.push((line, if has_note { 'l' } else { 'L' }))
    } else if has_note or part.is_high(column) {
      marks.push((line, if has_note { '*' } else { '•' }))
    }
  }

  marks
}

fn Bench.visit(edit self, line: Int, column: Column) -> Text {
  @press(to_sample(line + 1) + if @app.selected == Int(column) { "" } else { down })
}

fn Bench.play(edit self, edit shift: Shift, event: Event) {
  match event {
    :measure(part) => if shift.parts.all(other => other.minute != part.minute) {
      shift.parts.push(part)
      @append(part.line())
    }
    :delete_line(line) => if shift.parts.size > 1 {
      _ = shift.parts.remove(line % shift.parts.size)
      @replace_file(shift.contents())
    }
    :reverse_lines => {
      shift.parts.reverse()
      @replace_file(shift.contents())
    }
    :write(line, column, cause) => {
      key = shift.parts[line % shift.parts.size].key(column)
      _ = @visit(line % shift.parts.size, column)
      _ = @press("\r\x15{if cause is :withdrawn { "" } else { cause.name }}\r")
      if cause is :withdrawn {
        _ = shift.notes.swap_remove(key)
      } else {
        shift.notes[key] = cause.name
      }
    }
    :fail_to_write(line, column) => {
      @is_disk_full = true
      _ = @visit(line % shift.parts.size, column)
      expect @press("\rlost\r").contains("NOT SAVED")
      _ = @press("\x1b")
      @is_disk_full = false
    }
    :restart => @restart(shift.contents())
  }
}

type Events = List<Event> where it.size <= 24

test "the screen has the marks, counts and notes of a plain model" (first: Part, events: Events) {
  var bench = with_baseline(), shift = Shift { parts: [first] }
  bench.replace_file(shift.contents())
  for event in events {
    bench.play(edit shift, event)
    screen = bench.press("")
    for column in Column.all { expect drawn_marks(screen, column) == shift.marks(column) }

    marks = (shift.marks(:bore) + shift.marks(:length)).map(mark => mark.1)
    (open, explained) = (marks.count(mark => mark == 'L'), marks.count(mark => mark == 'l'))
    loose = shift.notes.size - explained - marks.count(mark => mark == '*')
    alarms = (open + explained).with_noun("alarm", "alarms")
    expect screen.contains(" {alarms}, {open} without a cause") == (open > 0)
    expect screen.contains(" {alarms}, all explained") == (open == 0 and explained > 0)
    expect screen.contains(" {loose.with_noun("note", "notes")} elsewhere") == (loose > 0)
  }

  for line, part in shift.parts {
    for column in Column.all {
      shown = bench.visit(line, column)
        .lines()
        .filter_map(row => row.trim().strip_prefix("Note: ").map(text => Text(text)))
      expect shown.first() == shift.notes.get(part.key(column))
    }
  }
}
