// Opening a note on the right measurement, and saving it.
part of app

fn App.place_of(self, point: Size) -> Place {
  Place { sample: @feature().samples[point].index, feature: @selected }
}

// The note on one of the selected feature's points.
pub fn App.note_at(self, point: Size) -> Str? {
  claim every anchor: Anchor {
    if @is_best_name(anchor, point) and text_on(@pinboard.notes(), anchor) is some(text) {
      result == text
    }
  }

  claim (result is none)
    == every note in @pinboard.notes() { not names(note.measurement, @feature(), point) }

  (try @pinboard.note_at(@place_of(point))).text
}

// It names this point of the selected feature, and no note on that point remembers more.
spec fn App.is_best_name(self, anchor: Anchor, point: Int) -> Bool {
  @production.features.get(@selected) is some(feature)
    and names(anchor, feature, point)
    and every note in @pinboard.notes() {
      if names(note.measurement, feature, point) {
        note.measurement.opening.size <= anchor.opening.size
      }
    }
}

// An alarm's cause goes on the point that raised it, wherever in its run the cursor is. Where
// alarms overlap, this is the point that raised the latest.
pub fn App.cause_point(self) -> Size? { @current_alarms().map(alarm => alarm.raised).max() }

pub fn App.open_cause(edit self) {
  claim if old @cause_point() is some(raised) {
    @is_noting(raised) and @feature().chart.raises(raised)
  }

  // At a point that raised an alarm, the cause is for that one.
  claim if old @current_point() is some(point) and @feature().chart.raises(point) {
    @is_noting(point)
  }

  if @cause_point() is some(raised) { @cursor = @feature().samples[raised].index }
  @open_note()
}

// The open note is for this point of the selected feature, and starts from the text that it has.
spec fn App.is_noting(self, point: Int) -> Bool {
  @mode is :noting(measurement, was, _)
    and @is_best_name(measurement, point)
    and was == (text_on(@pinboard.notes(), measurement) else "")
    and @draft == was
}

pub fn App.open_note(edit self) {
  claim if old @current_point() is some(point) {
    @is_noting(point) and @draft == (old @note_at(point) else "")
  }

  point = @current_point() else {
    @notice = notices.nothing_to_note
    return
  }

  feature = @feature()
  sample = feature.samples[point]
  title = "{feature.name} {feature.value_text(point)} at {sample.label}"
  was = Text(@note_at(point) else "")

  // A note that's reworded remembers just what it did when it was first written.
  measurement =
    @pinboard.note_at(@place_of(point))?.measurement else anchors.of_point(feature, point)
  (@mode, @draft, @cursor) = (:noting(measurement, was, title), was, sample.index)
}

// A new note remembers the values that arrived while it was typed, unless the file was replaced,
// which takes the cursor off its measurement.
fn App.caught_up(self, opened: Anchor) -> Anchor {
  if @cursor is none { return opened }
  opened.caught_up(@feature(), @current_point() else return opened)
}

// The dialog stays open, with its text, until the note is on the disk.
pub fn App.save_note(edit self, save: Save) {
  // What's saved is what was typed, on the measurement that the dialog was opened for.
  claim before commit(change, _) {
    old @mode is :noting(opened, seen, _)
      and change is :write_note(noted, replaced, typed)
      and noted == Anchor { ..opened, opening: noted.opening }
      and if not seen.is_empty() or old @cursor is none {
        noted == opened
      } else if old @current_point() is some(point) and names(opened, old @feature(), point) {
        names(noted, old @feature(), point) and remembers_all(noted, old @feature(), point)
      }
      and replaced == seen
      and typed == (old @draft).trim()
  }

  claim if old @mode is :noting(_, seen, _) and (old @draft).trim() != seen { commit called }
  claim if commit failed _ {
    @mode == old @mode and @draft == old @draft and @pinboard.notes() == old @pinboard.notes()
  }

  claim every commit(_, _) returned saved { @pinboard.notes() == saved.notebook.notes }

  // The inspector is only told that it's saved if it is.
  claim if @notice != old @notice and @notice == "Note saved." {
    any commit(change, _) returned saved {
      change is :write_note(noted, _, _)
        and text_on(saved.notebook.notes, noted) == (old @draft).trim()
    }
  }

  :noting(anchor, was, _) = @mode else panic("a note is saved from its dialog")
  text = Text(@draft.trim())
  if text == was and @save_trouble is none { return @close() }

  measurement = if was.is_empty() { @caught_up(anchor) } else { anchor }
  saved = commit(:write_note(measurement, was, text), save) catch trouble {
    @save_trouble = trouble.message
    return
  }

  kept = saved.notebook.text_of(measurement)
  @pinboard.set_notes(saved.notebook.notes, @production)
  @close()
  @notice = notices.note_saved(text, kept)
}

// Describes a note that has been typed and not saved.
pub fn App.unsaved_note(self) -> Text? {
  :noting(_, was, title) = @mode else return none
  if @draft == was { none } else { "{title}: {@draft}" }
}
