// What the inspector has decided and written, which is kept in a file of its own.
import io
import json { Json }
import ./anchors { Anchor }
import ./baselines { Baseline }

pub data Note { measurement: Anchor, text: Text }

// The baselines go by their features' names.
pub data Notebook { baselines: Map<Text, Baseline>, notes: List<Note> }

pub Notebook is Json { is_saved = true }

pub type Change =
  | set_baselines(Map<Text, Baseline>)
  // `was` is the text that the writer started from. An empty text stands for no note.
  | write_note(measurement: Anchor, was: Text, text: Text)

pub data Trouble { message: Text }

// The screen is frozen while a save waits for another copy of the program to finish its own.
const max_wait = 2s

pub fn Notebook.new() -> Notebook { Notebook { baselines: Map(), notes: [] } }

pub fn Notebook.apply(edit self, change: Change) {
  // Choosing baselines sets just those, and changes no note.
  claim if change is :set_baselines(chosen) {
    @notes == old @notes and every name: Text {
      @baselines.get(name) == (chosen.get(name) else (old @baselines).get(name))
    }
  }

  // Writing a note changes no baseline, and no note on another measurement comes or goes.
  claim if change is :write_note(_, _, _) { identical(@baselines, old @baselines) }
  claim every note in old @notes {
    @notes.has(note)
      or (change is :write_note(measurement, _, _) and note.measurement == measurement)
  }

  claim every note in @notes {
    (old @notes).has(note)
      or (change is :write_note(measurement, _, _) and note.measurement == measurement)
  }

  // What was written is then the note. If someone else has written there since, it's the end of the
  // note, unless the writer changed nothing.
  claim if change is :write_note(measurement, was, text) and not text.is_empty() {
    before = text_on(old @notes, measurement)
    after = text_on(@notes, measurement)
    if before is none or before == was {
      after == text
    } else {
      text == was or after is some(both) and both.ends_with(text)
    }
  }

  // A text that the writer hadn't seen is never lost.
  claim if change is :write_note(measurement, was, _)
      and text_on(old @notes, measurement) is some(unseen)
      and unseen != was {
    text_on(@notes, measurement) is some(kept) and kept.starts_with(unseen)
  }

  // A measurement never gets a second note, and an empty text removes the one that was seen.
  claim if has_one_note_each(old @notes) { has_one_note_each(@notes) }
  claim if change is :write_note(measurement, was, text)
      and text.is_empty()
      and has_one_note_each(old @notes)
      and (text_on(old @notes, measurement) else was) == was {
    text_on(@notes, measurement) is none
  }

  match change {
    :set_baselines(chosen) => for name, baseline in chosen { @baselines[name] = baseline }
    :write_note(measurement, was, text) => write_note(edit @notes, measurement, was, text)
  }
}

// If someone else has written there since `was` was read, both texts are kept.
fn write_note(edit notes: List<Note>, measurement: Anchor, was: Str, text: Str) {
  at = notes.find_where(note => note.measurement == measurement) else {
    if not text.is_empty() { notes.push(Note { measurement, text }) }
    return
  }

  if notes[at].text == was {
    if text.is_empty() { _ = notes.remove(at) } else { notes[at].text = text }
  } else if notes[at].text != text and text != was and not text.is_empty() {
    notes[at].text.add(" / {text}")
  }
}

// Fails if both paths lead to one file, which needn't exist. A path that can't be followed just now
// passes, so check again before each save.
pub fn check_own_file(path: Path, gauge_path: Path) {
  if path.display() == gauge_path.display() or (is_one_file(path, gauge_path) catch _ { false }) {
    fail Trouble { message: "the notes need a file of their own, and not the gauge's" }
  }
}

fn is_one_file(a: Path, b: Path) -> Bool {
  io.is_same_file(a, b) or (io.is_within(a, b) and io.is_within(b, a))
}

pub fn load(path: Path) -> Notebook {
  contents = io.read(path) catch e {
    if e.reason is :missing { return Notebook.new() }
    fail Trouble { message: "{e.unquoted()}" }
  }

  decode(path, contents)
}

// Makes the change to what the file holds now, since another inspector may be using it too, and
// returns the result once it's safely on the disk. If the file has gone, `last_known` stands in for
// it, as that may be the only copy left.
pub fn save(path: Path, change: Change, last_known: Notebook) -> Notebook {
  claim if succeeds {
    any io.update(updated, _, _, _) returned _ { updated == path }
  }

  claim never uses files except [io.update]

  var notebook = Notebook.new()
  io.update(path, wait: max_wait, f: contents => {
    notebook = if contents is some(saved) { decode(path, saved) } else { last_known }
    notebook.apply(change)
    "{json.pretty(json.encode(notebook))}\n".into_bytes()
  }) catch io.Error(e) {
    fail Trouble { message: "{e.unquoted()}" }
  }

  notebook
}

// A damaged file is never taken for an empty one, or the next save would erase it.
fn decode(path: Path, contents: [u8]) -> Notebook {
  json.decode_saved<Notebook>(contents) catch e {
    fail Trouble { message: "{path.display()} isn't a notes file: {e}" }
  }
}

// If a file that was edited by hand has several notes on one measurement, the first counts.
pub spec fn text_on(notes: [Note], measurement: Anchor) -> Text? {
  notes[try notes.find_where(note => note.measurement == measurement)].text
}

spec fn has_one_note_each(notes: [Note]) -> Bool { notes.all_distinct(note => note.measurement) }
