// Loads and saves the notes file, which other copies of the program may be using too.
import io
import json { Json }
import ./baselines { Baseline }
import ./file_names
import ./history { Edit, Subject }
import ./merging
import ./notebook { Change, Note, Notebook, Saved }
import ./phases { Phases, Plan }
import ./trouble { Trouble }

// A notebook as the file lays it out. These names are the file's format.
data Stored {
  baselines: Map<Text, Baseline>,
  phases: Phases = Map(),
  notes: List<Note>,
  edits: List<Edit> = [],
}

// `phases` is left out while it's empty, so that copies from before phases can share the file.
Stored is Json {
  is_saved = true
  omits_defaults = true
}

// The screen is frozen while a save waits for another copy of the program to finish its own.
const max_wait = 2s

// Returns what the file holds, with whatever it lacks of the notebook that was last read or saved.
pub fn load(path: Path, last_known: Notebook = Notebook.new()) -> Notebook {
  contents = io.read(path) catch e {
    if e.reason is :missing { return last_known }
    fail Trouble { message: "{e.unquoted()}" }
  }

  var notebook = decode(path, contents)
  merging.merge(edit notebook, last_known)
  notebook
}

// Makes the change to what the file holds now, since another inspector may be using it too, and
// returns the result once it's safely on the disk. If the file has gone or is an older one, what
// it lacks is taken from `last_known`, as that may be the only copy left.
pub fn save(path: Path, change: Change, last_known: Notebook) -> Saved {
  claim if succeeds {
    any io.update(updated, _, _, _) returned _ { updated == path }
  }

  claim never uses files except [io.update]

  (at, id) = (Clock.now(), u32(Random.below(1 << 32)))
  var notebook = Notebook.new(), changed = List<Subject>()
  io.update(path, wait: max_wait, f: contents => {
    notebook = if contents is some(saved) { decode(path, saved) } else { last_known }
    merging.merge(edit notebook, last_known)
    changed = notebook.apply(change)
    notebook.edits.append(changed.map(subject => Edit { subject, at, id }))
    encode(notebook).into_bytes()
  }) catch io.Error(e) {
    fail Trouble { message: "{e.unquoted()}" }
  }

  Saved { notebook, changed }
}

pub fn encode(notebook: Notebook) -> Text {
  stored = Stored {
    baselines: notebook.plan.first_baselines,
    phases: notebook.plan.later_phases,
    notes: notebook.notes,
    edits: notebook.edits,
  }

  "{json.pretty(json.encode(stored))}\n"
}

// A damaged file is never taken for an empty one, or the next save would erase it.
pub fn decode(path: Path, contents: [u8]) -> Notebook {
  stored = json.decode_saved<Stored>(contents) catch e {
    fail Trouble { message: "{path.display()} isn't a notes file: {e}" }
  }

  Stored { baselines, phases, notes, edits } = take stored
  var notebook = Notebook {
    plan: Plan { first_baselines: baselines, later_phases: phases },
    notes,
    edits,
  }

  notebook.edits.append(unrecorded_edits(notebook))
  notebook
}

// Nothing records what was added by hand, or saved before notebooks had edits.
fn unrecorded_edits(notebook: Notebook) -> List<Edit> {
  recorded = Set.of(notebook.edits.map(made => made.subject))
  var found = notebook.notes.map(note => Edit.found(:note(note.measurement), note.text))
  for name, baseline in notebook.plan.first_baselines {
    found.push(Edit.found(:baseline(name), "{baseline}"))
  }

  for start, phase in notebook.plan.later_phases {
    if not recorded.has(:phase_baseline(start)) {
      found.push(Edit.found(:phase_name(start), "{phase}"))
    }
  }

  found.filter(made => not recorded.has(made.subject))
}

pub fn is_notes_file(contents: [u8]) -> Bool {
  _ = json.decode_saved<Stored>(contents) catch _ { return false }
  true
}

// Fails if both paths lead to one file, which needn't exist. A path that can't be followed just now
// passes, so check again before each save.
pub fn check_own_file(path: Path, gauge_path: Path) {
  if (file_names.is_one_file(path, gauge_path) catch _ { false }) {
    fail Trouble { message: "the notes need a file of their own, and not the gauge's" }
  }
}
