// What the screen shows, and what each key does.
import extra/term_ui as ui
import extra/tui { Color, Key, Run, Style }
import ./app { App, Save, WriteReport }
import ./chart_view
import ./dialogs
import ./explain
import ./styles

const page_samples = 25
const notice_time = 5s

// This runs again after every key or timer, so the state only changes inside a handler.
pub fn show(edit app: App, save: Save, write_report: WriteReport) {
  top_line(app)
  if app.file_trouble is some(trouble) { ui.label(" {trouble}", style: styles.warning) }
  if app.production.reader.bad_header_line is some(line) {
    ui.label(" NOT CHARTING: the header on line {line} is unreadable (e)", style: styles.alarm)
  }

  if app.current_sample() is some(sample) {
    chart_view.show(app)
    ui.column(height: :fixed(3), padding: (1, 0), () => details(app, sample))
  } else {
    empty_screen()
  }

  bottom_line(app)

  // The timer is named after the notice, so a new notice gets its full time.
  if not app.notice.is_empty() and ui.after(app.notice, notice_time) { app.notice.clear() }
  ui.on_event(event => {
    :key(key, :plain) = event else return false
    app.notice.clear()
    handle_key(edit app, key)
    true
  })

  dialogs.show(edit app, save, write_report)
}

fn handle_key(edit app: App, key: Key) {
  match key {
    :left => app.move_cursor(-1)
    :right => app.move_cursor(1)
    :page_up => app.move_cursor(-page_samples)
    :page_down => app.move_cursor(page_samples)
    :home => app.go_to_start()
    :end | :char('f') => app.follow()
    :up => app.move_selection(-1)
    :down => app.move_selection(1)
    :char('+') | :char('=') => app.stretch(1)
    :char('-') => app.stretch(-1)
    :char('z') => app.is_zoomed = not app.is_zoomed
    :char('n') => app.next_alarm()
    :char('p') => app.previous_alarm()
    :char('u') => app.next_open_alarm()
    :char('c') => app.open_cause()
    :char('w') => app.explain()
    :char('b') => app.mark_baseline()
    :char('s') => app.open_new_phase()
    :char('x') => app.open_removal()
    :char('r') => app.open_report()
    :enter if app.mode is :picking(_) => app.mark_baseline()
    :enter => app.open_note()
    :char('e') => app.open_page(:problems)
    :char('l') => app.open_page(:notes)
    :char('h') => app.open_page(:phases)
    :char('?') => app.open_page(:help)
    :escape => app.close()
    :char('q') => ui.quit()
    else => {}
  }
}

// The file's name comes last, since a long one would push the rest off the screen.
fn top_line(app: App) {
  reader = app.production.reader
  (mode, color) = if app.cursor is none { ("LIVE", Color.green) } else { ("REVIEW", Color.cyan) }
  var runs: List<Run> = [
    Run { text: " {mode} ", style: Style { color, bold: true, reverse: true } },
    Run { text: " {app.production.samples.size.with_noun("sample", "samples")}" },
  ]
  alarm_count = app.production.alarm_count()
  open_count = alarm_count - app.pinboard.explained_count(app.production)
  alarms = alarm_count.with_noun("alarm", "alarms")
  if open_count > 0 {
    runs.push(Run {
      text: "  {alarms}, {open_count.with_commas()} without a cause",
      style: styles.alarm,
    })
  } else if alarm_count > 0 {
    runs.push(Run { text: "  {alarms}, all explained", style: styles.noted })
  }

  if not reader.problems.is_empty() {
    runs.push(Run { text: "  {reader.problems.size} unreadable (e)", style: styles.warning })
  }

  loose_count = app.pinboard.elsewhere_count()
  if loose_count > 0 {
    runs.push(Run { text: "  {loose_count.with_noun("note", "notes")} elsewhere (l)" })
  }

  if reader.is_mid_line() {
    runs.push(Run { text: "  line {reader.line_count + 1} unfinished" })
  }

  runs.push(Run { text: "  {app.file_name}", style: styles.muted })
  ui.styled_text(runs, wraps: false)
}

// Describes the selected feature's measurement in this sample.
fn details(app: App, index: Size) {
  feature = app.feature()
  sample = app.production.samples[index]
  point = feature.point_of(index)
  value = if point is some(measured) { feature.value_text(measured) } else { "wasn't measured" }
  heading = "{feature.name} {value} at {sample.label} (line {sample.line})"
  ui.label(heading, style: styles.strong)

  alarms = app.current_alarms().map(alarm => {
    title = explain.title(alarm.pattern)
    if alarm.raised == point { title } else { "{title} (continued)" }
  })

  if not alarms.is_empty() { ui.label("ALARM: {alarms.join(", ")}", style: styles.alarm) }

  if app.note_at(point else return) is some(note) {
    ui.label("Note: {note.replace("\n", " ")}", style: styles.noted)
  } else if app.note_at(app.cause_point() else return) is some(cause) {
    ui.label("Cause: {cause.replace("\n", " ")}", style: styles.noted)
  }
}

fn bottom_line(app: App) {
  if not app.notice.is_empty() { return ui.label(" {app.notice}", style: styles.warning) }
  if app.picked() is some((first, last)) {
    picked = (last - first + 1).with_noun("sample", "samples")
    help = "move to the other end, then press b. Esc cancels."
    return ui.label(" Baseline of {picked}: {help}", style: styles.cursor)
  }

  ui.label(
    " ←→↑↓ move  n/p alarm  w why  c cause  b baseline  f follow  ? help  q quit",
    style: styles.muted,
  )
}

fn empty_screen() {
  ui.column(height: :fill, gap: 1, padding: (1, 1), () => {
    ui.text("No measurements yet. The file needs a header, and then a line for each sample:")
    ui.text("time,bore,length\n2027-01-06 08:15:30,12.503,40.02", style: styles.muted)
  })
}
