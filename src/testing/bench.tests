// Runs the view with no terminal and no files, and sets up the situations that tests start from.
import extra/term_ui as ui
import ../amounts
import ../app { App }
import ../explain
import ../notebook { Notebook, Saved }
import ../production { Place }
import ../trouble { Trouble }
import ../view
import ./gauge_lines { alarm_lines, header, steady, tool_change_file }
import ./keystrokes { home, picking, starting, to_sample }

pub data Bench {
  app: App,
  session: ui.Session,
  saved: Notebook,
  reports: Map<Text, Text> = Map(),
  is_disk_full: Bool = false,
}

pub fn Bench.new(contents: Str, size: (Int, Int) = (80, 24)) -> Bench {
  saved = Notebook.new()
  var bench = Bench { app: App.new("gauge.csv", saved), session: ui.Session.new(size), saved }
  bench.append(contents)
  bench
}

pub fn Bench.append(edit self, lines: Str) { @app.receive(:grown(copy lines.bytes)) }

pub fn Bench.replace_file(edit self, contents: Str) { @app.receive(:replaced(copy contents.bytes)) }

pub fn Bench.restart(edit self, contents: Str) {
  @app = App.new("gauge.csv", @saved)
  @append(contents)
}

// Types the keys, and returns the text on the screen.
pub fn Bench.press(edit self, keys: Str) -> Text {
  @session.send_keys(keys)
  frame = @session.render((edit provider) => with ui.View = edit provider {
    view.show(
      edit @app,
      change => {
        if @is_disk_full { fail Trouble { message: "the disk is full" } }
        changed = @saved.apply(change)
        Saved { notebook: @saved, changed }
      },
      (name, text) => {
        if @is_disk_full { fail Trouble { message: "{name}: the disk is full" } }
        @reports[name] = text
        name
      },
    )
  })

  frame.text()
}

// Each alarm as its letter and its sample, such as "l21 L23". The letter is small if it has a
// cause.
pub fn Bench.alarms(self) -> Text {
  var found = List<Text>()
  for at, feature in @app.production.features {
    for point, sample in feature.samples {
      has_note = @app.pinboard.note_at(Place { sample: sample.index, feature: at }) is not none
      for alarm in feature.chart.alarms_at(point) {
        if alarm.raised == point {
          found.push("{explain.letter(alarm.pattern, has_note)}{sample.index + 1}")
        }
      }
    }
  }

  found.join(" ")
}

// Whole readings get one decimal place on the screen, so this gives a phase's limits in full.
pub fn Bench.limits(self, feature: Size, phase: Size) -> Text {
  limits = @app.production.features[feature].spans[phase].limits() else return "none"
  "{amounts.format(limits.lower(), 2)} to {amounts.format(limits.upper(), 2)}"
}

// Twenty good samples, which have been made the baseline. The bore's limits are 9.468 and 10.532.
pub fn with_baseline() -> Bench {
  var bench = Bench.new(header + steady(1, 20))
  _ = bench.press("b{home}b\r")
  bench
}

pub fn with_alarms() -> Bench {
  var bench = with_baseline()
  bench.append(alarm_lines)
  bench
}

// There are no phases yet. Samples 1 to 20 are the baseline, and "chip" is the note on bore's 21.
pub fn with_tool_change(size: (Int, Int) = (80, 24)) -> Bench {
  var bench = Bench.new(tool_change_file, size)
  _ = bench.press("{picking(1, 20)}\r{to_sample(21)}cchip\r")
  bench
}

// Bore's phase "new insert" then starts at sample 23, with the limits carried over.
pub fn with_new_insert(size: (Int, Int) = (80, 24)) -> Bench {
  var bench = with_tool_change(size)
  _ = bench.press("{starting(23, "new insert")}o")
  bench
}

// That phase then has its own samples as its baseline.
pub fn with_new_limits(size: (Int, Int) = (80, 24)) -> Bench {
  var bench = with_new_insert(size)
  _ = bench.press("{picking(23, 42)}o")
  bench
}
