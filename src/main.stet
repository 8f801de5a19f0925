// chartwatch FILE
//
// Follows a gauge's measurement file on control charts, until the inspector quits.
import cli
import io
import screen_io { ScreenIo }
import system
import terminal
import extra/term_ui as ui
import ./app { App }
import ./file_names
import ./follower { Follower }
import ./notebook { Notebook }
import ./notebook_file
import ./practice
import ./report_file
import ./view

// Follows the measurements in FILE on control charts.
data Options {
  file: cli.File,
  notes: cli.File?,    // where to keep baselines and notes, in place of FILE.notes.json
  practice: Bool,      // have a simulated production line write FILE
  every: Period = 1s,  // the time between its samples
}

type Period = Duration where 10ms <= it <= 24h, "must be from 10ms to 24h"

Options is cli.Cli { file as "FILE", notes as "--notes NOTES" }

// Only the notebook, a report and the practice line write to any file.
claim never uses files except [files.read, notebook_file.save, report_file.save, practice.advance]

const poll_interval = 250ms

// How long the program has to finish after a signal such as SIGTERM.
const time_to_stop = 5s

// A file that can't be read may come back, as when the gauge starts later or a share reconnects.
fn read_news(edit app: App, edit follower: Follower, path: Path) {
  app.receive(follower.poll(path)) catch e { app.file_trouble = "Waiting for {e.unquoted()}" }
}

// Notes that were missing at the start may come back too.
fn look_for_notes(edit app: App, edit saved: Notebook, path: Path) {
  if not app.has_no_notebook() { return }
  saved = notebook_file.load(path, saved) catch trouble {
    app.file_trouble = "Waiting for the notes: {trouble.message}"
    return
  }

  app.restore(saved)
}

fn advance_practice(path: Path, period: Duration) {
  practice.advance(path, u32(Random.below(1_000_000)), Clock.now(), period)
}

// Takes over the terminal, runs the view until it ends, and then puts the terminal back.
fn watch(
  edit app: App,
  path: Path,
  notes_path: Path,
  take saved: Notebook,
  practice_period: Duration?,
) -> ui.Ending {
  var follower = Follower.new()
  read_news(edit app, edit follower, path)

  // `ui.run` would copy every measurement at each key.
  (ending, received) = terminal.full_screen(time_to_stop, screen => with ScreenIo = screen.io() {
    ui.run_without_undo(ui.Options { uses_mouse: false }, (edit provider) => {
      with ui.View = edit provider {
        if practice_period is some(period) and ui.every("practice", period) {
          advance_practice(path, period) catch e { app.notice = "The practice line is stuck: {e}" }
        }

        if ui.every("poll", poll_interval) {
          read_news(edit app, edit follower, path)
          look_for_notes(edit app, edit saved, notes_path)
        }

        view.show(
          edit app,
          change => {
            notebook_file.check_own_file(notes_path, path)
            outcome = notebook_file.save(notes_path, change, saved)
            saved = copy outcome.notebook
            outcome
          },
          (name, text) => {
            report_path = file_names.beside(path, name)
            report_file.save(report_path, text, path, notes_path)
            report_path.display()
          },
        )
      }
    })
  })

  // If a signal stopped the program, it exits by that signal once main has returned.
  if received is some(signal) { Signals.exit_with_signal(signal) }
  ending
}

fn main() -> u8 {
  options = cli.read<Options>("chartwatch") catch e { return cli.report(e) }
  path = options.file.path()
  notes_path: Path = if options.notes is some(file) { file.path() } else { "{path}.notes.json" }
  notebook_file.check_own_file(notes_path, path) catch trouble {
    return io.report(1, "chartwatch: {system.unquoted_line(trouble.message)}")
  }

  saved = notebook_file.load(notes_path) catch trouble {
    return io.report(1, "chartwatch: can't read the notes: {system.unquoted_line(trouble.message)}")
  }

  practice_period: Duration? = if options.practice { options.every } else { none }
  if practice_period is some(period) {
    advance_practice(path, period) catch e { return io.report(1, "chartwatch: {e}") }
  }

  var app = App.new(options.file.text(), saved)
  ending = watch(edit app, path, notes_path, saved, practice_period) catch e {
    return io.report(1, "chartwatch: can't use the terminal: {e}")
  }

  if app.unsaved_note() is some(note) { io.print_error("This note wasn't saved. {note}") }
  match ending {
    :quit => 0
    :interrupted => 130  // as a shell reports Ctrl-C
  }
}
