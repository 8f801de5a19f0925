// What the screen shows, and what each key does.
import extra/term_ui as ui
import extra/tui { Run, Style }
import ./app { App }
import ./chart_view

const warning = Style { color: :yellow, bold: true }

// This runs again after every key or timer, so the state only changes inside a handler.
pub fn show(edit app: App) {
  top_line(app)
  if app.file_trouble is some(trouble) { ui.label(" {trouble}", style: warning) }
  if app.production.samples.is_empty() { empty_screen() } else { chart_view.show(app) }
  if ui.is_pressed(:char('q'), help: "quit") { ui.quit() }
  ui.key_help()
}

// The file's name comes last, since a long one would push the rest off the screen.
fn top_line(app: App) {
  reader = app.production.reader
  var runs: List<Run> = [
    Run { text: " {app.production.samples.size.with_noun("sample", "samples")}" },
  ]
  if reader.is_mid_line() {
    runs.push(Run { text: "  line {reader.line_count + 1} unfinished" })
  }

  runs.push(Run { text: "  {app.file_name}", style: Style { dim: true } })
  ui.styled_text(runs, wraps: false)
}

fn empty_screen() {
  ui.column(height: :fill, gap: 1, padding: (1, 1), () => {
    ui.text("No measurements yet. The file needs a header, and then a line for each sample:")
    ui.text("time,bore,length\n2027-01-06 08:15:30,12.503,40.02", style: Style { dim: true })
  })
}
