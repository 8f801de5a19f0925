// The boxes that open over the charts.
import extra/term_ui as ui
import ./amounts
import ./app { App, NewPhase, Save, WriteReport, default_report_name }
import ./baselines { Proposal }
import ./explain
import ./feature { Feature }
import ./limits { Limits }
import ./phases { Start }
import ./picks
import ./styles

const width = ui.Length.fixed(76)

pub fn show(edit app: App, save: Save, write_report: WriteReport) {
  match copy app.mode {
    :browsing | :picking(_) => {}
    :confirming(first, last, proposals) => confirm_baseline(edit app, first, last, proposals, save)
    :explaining => why(edit app)
    :noting(_, _, title) => edit_note(edit app, title, save)
    :naming(new) => name_phase(edit app, new)
    :scoping(new) => confirm_phase(edit app, new, save)
    :removing(start) => confirm_removal(edit app, start, save)
    :reporting => name_report(edit app, write_report)
    :reading(:help) => help(edit app)
    :reading(:problems) => problems(edit app)
    :reading(:notes) => notes(edit app)
    :reading(:phases) => list_phases(edit app)
  }
}

fn confirm_baseline(edit app: App, first: Size, last: Size, proposals: [Proposal], save: Save) {
  ui.dialog("baseline", "Use this stretch as the baseline?", width: width, gap: 1, () => {
    save_trouble(app)
    ui.scroll("proposals", height: :fit, children: () => {
      for at, proposal in proposals {
        describe_proposal(app.production.features[at], first, last, proposal)
      }
    })

    only = "only for {app.feature().name}"
    if ui.is_pressed(:enter, help: "use it") { app.accept_baseline(:all_features, save) }
    if ui.is_pressed(:char('o'), help: only) { app.accept_baseline(:selected_feature, save) }
    if ui.is_pressed(:escape, help: "cancel") { app.close() }
    ui.key_help()
  })
}

fn save_trouble(app: App) {
  if app.save_trouble is some(why) { ui.text("NOT SAVED: {why}", style: styles.alarm) }
}

fn describe_proposal(feature: Feature, first: Size, last: Size, proposal: Proposal) {
  match proposal {
    :unsuitable(why) => {
      ui.text("{feature.name} {why.message}. It stays as it is.", style: styles.warning)
    }
    :usable(baseline, alarms_inside) => {
      phase = picks.charted_phase(feature, first, last) else {
        why = "has points from several phases here"
        return ui.text("{feature.name} {why}. It stays as it is.", style: styles.warning)
      }

      span = feature.spans[phase]
      ui.text("{feature.name}: {describe_limits(feature, baseline.limits)}", style: styles.strong)
      ui.text("  from {baseline.describe()}")
      if feature.spans.size > 1 { ui.text("  for {span.describe()}") }
      if span.limits() is not none { ui.text("  This replaces the limits that it has now.") }
      if baseline.count < baselines.advised_count {
        ui.text(
          "  Fewer than {baselines.advised_count} points give rough limits.",
          style: styles.warning,
        )
      }

      if alarms_inside > 0 {
        alarms = alarms_inside.with_noun("alarm", "alarms")
        ui.text("  The stretch itself has {alarms}. Was it good production?", style: styles.warning)
      }
    }
  }
}

fn describe_limits(feature: Feature, limits: Limits) -> Text {
  (lower, upper) = (feature.limit_text(limits.lower()), feature.limit_text(limits.upper()))
  "center {feature.limit_text(limits.center)}, limits {lower} to {upper}"
}

fn name_phase(edit app: App, new: NewPhase) {
  ui.dialog("phase name", "Phase starting at {new.time}", width: width, gap: 1, () => {
    if ui.text_input("name", edit app.draft, placeholder: "Its name, such as new insert") {
      app.accept_name()
    }

    if ui.is_pressed(:escape) { app.close() }
    ui.label("Enter goes on to choose the features, and Esc cancels.", style: styles.muted)
  })
}

fn confirm_phase(edit app: App, new: NewPhase, save: Save) {
  ui.dialog("phase", "Phase starting at {new.time}", width: width, gap: 1, () => {
    save_trouble(app)
    ui.label("Name: {app.draft}", style: styles.strong)
    ui.scroll("features", height: :fit, children: () => {
      for start in new.starts(:all_features) {
        effect = if app.production.plan.later_phases.get(start) is some(there) {
          "renames \"{there.name}\", which starts here"
        } else if app.production.plan.in_force(start) is some(baseline) {
          "carries over the limits from {baseline.describe()}"
        } else {
          "has no limits to carry over"
        }

        ui.text("{start.feature}: {effect}")
      }
    })

    only = "only for {new.selected}"
    if ui.is_pressed(:enter, help: "all features") { app.start_phase(:all_features, save) }
    if ui.is_pressed(:char('o'), help: only) { app.start_phase(:selected_feature, save) }
    if ui.is_pressed(:escape, help: "cancel") { app.close() }
    ui.key_help()
  })
}

fn confirm_removal(edit app: App, start: Start, save: Save) {
  ui.dialog("removal", "Remove this phase of {start.feature}?", width: width, gap: 1, () => {
    save_trouble(app)
    ui.column(() => {
      ui.label(app.production.plan.later_phases[start].name, style: styles.strong)
      ui.label("from {start.time}")
    })

    ui.text("Its points will join the phase before, and take that one's limits.")
    if ui.is_pressed(:enter, help: "remove it") { app.remove_phase(save) }
    if ui.is_pressed(:escape, help: "cancel") { app.close() }
    ui.key_help()
  })
}

fn why(edit app: App) {
  ui.dialog("why", "Why {app.feature().name} raised an alarm", width: width, gap: 1, () => {
    feature = app.feature()
    span = app.current_span(app.selected)

    // A file's first time can move the point to another phase while this is open.
    baseline = span.phase.baseline else {
      ui.text("This point is now in {span.describe()}, which has no limits.")
      return close_keys(edit app, 'w')
    }

    for alarm in app.current_alarms() {
      ui.column(() => {
        ui.label("ALARM: {explain.title(alarm.pattern)}", style: styles.alarm)
        ui.text(explain.reason(feature, baseline.limits, alarm))
        ui.text(explain.extent(feature, alarm))
        if app.note_at(alarm.raised) is some(cause) {
          ui.text("Cause: {cause}", style: styles.noted)
        } else {
          ui.text("No cause has been recorded.", style: styles.warning)
        }
      })
    }

    whose = if feature.spans.size > 1 { " of {span.describe()}" } else { "" }
    source = if span.phase.is_carried_over { "are carried over from" } else { "come from" }
    ui.text("The limits{whose} {source} {baseline.describe()}.", style: styles.muted)
    if ui.is_pressed(:char('c'), help: "cause") { app.open_cause() }
    close_keys(edit app, 'w')
  })
}

fn edit_note(edit app: App, title: Str, save: Save) {
  ui.dialog("note", "Note on {title}", width: width, gap: 1, () => {
    save_trouble(app)
    if ui.text_input("text", edit app.draft, placeholder: "What caused it?", max_rows: 6) {
      app.save_note(save)
    }

    if ui.is_pressed(:escape) { app.close() }
    ui.label("Enter saves, and Esc cancels. An empty note is removed.", style: styles.muted)
  })
}

fn name_report(edit app: App, write: WriteReport) {
  ui.dialog("report", "Write the alarms and their causes to a file", width: width, gap: 1, () => {
    save_trouble(app)
    if ui.text_input("file name", edit app.draft, placeholder: default_report_name) {
      app.write_report(write)
    }

    if ui.is_pressed(:escape) { app.close() }
    ui.text(report_help, style: styles.muted)
  })
}

const report_help = """
  A relative name starts from the measurements' folder.
  Enter writes the report, replacing only an earlier one. Esc cancels.
  """

fn problems(edit app: App) {
  ui.dialog("problems", "Unreadable lines", width: width, height: :percent(80), () => {
    all = app.production.reader.problems
    if all.is_empty() { ui.text("Every line has been read.") }
    ui.scroll_list("list", all.size, follows_end: true, item: at => {
      ui.text("Line {all[at].line}: {all[at].reason}", style: styles.warning)
      ui.label("  {all[at].text.first_bytes(400)}")
    })

    close_keys(edit app, 'e')
  })
}

// This is the only place that shows a note whose measurement has left the file.
fn notes(edit app: App) {
  ui.dialog("notes", "All notes", width: width, height: :percent(80), () => {
    pins = app.pinboard.pins
    if pins.is_empty() { ui.text("There are no notes yet.") }
    ui.scroll_list("list", pins.size, follows_end: true, item: at => {
      measurement = pins[at].note.measurement
      value = amounts.format(measurement.value, amounts.places_of(measurement.value))
      place = if app.pinboard.shown_place(at) is some(found) {
        "line {app.production.samples[found.sample].line}"
      } else {
        "not in this file"
      }

      ui.text(
        "{measurement.feature} {value} at {measurement.label} ({place})",
        style: styles.strong,
      )
      ui.column(padding: (2, 0), () => ui.text(pins[at].note.text))
    })

    close_keys(edit app, 'l')
  })
}

fn list_phases(edit app: App) {
  ui.dialog("phases", "Phases of {app.feature().name}", width: width, height: :percent(80), () => {
    feature = app.feature()
    ui.scroll_list("list", feature.spans.size, item: at => describe_phase(feature, at))
    close_keys(edit app, 'h')
  })
}

fn describe_phase(feature: Feature, at: Size) {
  span = feature.spans[at]
  heading = if span.start is some(start) {
    "\"{span.phase.name}\", from {start.time}"
  } else {
    "The first phase"
  }

  ui.text(heading, style: styles.strong)
  ui.column(padding: (2, 0), () => {
    if span.limits() is some(limits) { ui.text(describe_limits(feature, limits)) }
    ui.text(span.phase.describe_baseline() else "no baseline, so it isn't checked")
    points = feature.point_count_in(at).with_noun("point", "points")
    ui.text("{points} and {feature.alarm_count_in(at).with_noun("alarm", "alarms")} in this file")
  })
}

const help_text = """
  ← → PgUp PgDn Home  move the cursor    n p    next, previous alarm
  f End               follow the gauge   u      next alarm with no cause
  ↑ ↓                 choose a feature   w      why this alarm fired
  + -                 stretch, squeeze   c      note the alarm's cause
  b                   mark a baseline    Enter  note this very point
  s                   start a phase      h      list a feature's phases
  x                   remove this phase  r      write a report of alarms
  e                   unreadable lines   l      list all notes
  z                   zoom, with ranges  q      quit
  """

const legend = """
  L  beyond a limit                R  9 points in a row on one side
  J  a step that's too large       D  6 points in a row rising or falling
  •  the same alarm, continuing    ○  the points that led to this alarm
  *  a note                        A small letter has a cause recorded.
  ┆  the start of a phase
  """

fn help(edit app: App) {
  ui.dialog("help", "Keys and marks", width: width, gap: 1, () => {
    ui.text(help_text)
    ui.text(legend)
    close_keys(edit app, '?')
  })
}

// The key that opened a dialog closes it too.
fn close_keys(edit app: App, opener: Char) {
  if ui.is_pressed(:escape, help: "close")
      or ui.is_pressed(:enter)
      or ui.is_pressed(:char(opener)) {
    app.close()
  }

  ui.key_help()
}
