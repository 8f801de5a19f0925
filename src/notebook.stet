// What the inspector has decided and written, which is kept in a file of its own.
import io
import json { Json }
import ./anchors { Anchor }
import ./baselines { Baseline }

pub data Note { measurement: Anchor, text: Text }

// The baselines go by their features' names.
pub data Notebook { baselines: Map<Text, Baseline>, notes: List<Note> }

pub Notebook is Json { is_saved = true }

pub type Change =
  | set_baselines(Map<Text, Baseline>)
  // `was` is the text that the writer started from. An empty text stands for no note.
  | write_note(measurement: Anchor, was: Text, text: Text)

pub data Trouble { message: Text }

// The screen is frozen while a save waits for another copy of the program to finish its own.
const max_wait = 2s

pub fn Notebook.new() -> Notebook { Notebook { baselines: Map(), notes: [] } }

pub fn Notebook.apply(edit self, change: Change) {
  // Only choosing a baseline changes any limits, and only writing a note changes any note.
  claim if change is :write_note(_, _, _) { identical(@baselines, old @baselines) }
  claim every note in old @notes {
    @notes.has(note)
      or (change is :write_note(measurement, _, _) and note.measurement == measurement)
  }

  match change {
    :set_baselines(chosen) => for name, baseline in chosen { @baselines[name] = baseline }
    :write_note(measurement, was, text) => write_note(edit @notes, measurement, was, text)
  }
}

// If someone else has written there since `was` was read, both texts are kept.
fn write_note(edit notes: List<Note>, measurement: Anchor, was: Str, text: Str) {
  at = notes.find_where(note => note.measurement == measurement) else {
    if not text.is_empty() { notes.push(Note { measurement, text }) }
    return
  }

  if notes[at].text == was {
    if text.is_empty() { _ = notes.remove(at) } else { notes[at].text = text }
  } else if notes[at].text != text and text != was and not text.is_empty() {
    notes[at].text.add(" / {text}")
  }
}

pub fn load(path: Path) -> Notebook {
  contents = io.read(path) catch e {
    if e.reason is :missing { return Notebook.new() }
    fail Trouble { message: "{e.unquoted()}" }
  }

  decode(path, contents)
}

// Makes the change to what the file holds now, since another inspector may be using it too, and
// returns the result once it's safely on the disk.
pub fn save(path: Path, change: Change) -> Notebook {
  var notebook = Notebook.new()
  io.update(path, wait: max_wait, f: contents => {
    notebook = if contents is some(saved) { decode(path, saved) } else { Notebook.new() }
    notebook.apply(change)
    "{json.pretty(json.encode(notebook))}\n".into_bytes()
  }) catch io.Error(e) {
    fail Trouble { message: "{e.unquoted()}" }
  }

  notebook
}

// A damaged file is never taken for an empty one, or the next save would erase it.
fn decode(path: Path, contents: [u8]) -> Notebook {
  json.decode_saved<Notebook>(contents) catch e {
    fail Trouble { message: "{path.display()} isn't a notes file: {e}" }
  }
}
