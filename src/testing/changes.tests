// Changes to a notebook, for tests that save them in notes.json.
import ../anchors { Anchor }
import ../baselines { Baseline }
import ../limits { Limits }
import ../notebook { Change, Notebook }
import ../notebook_file { load, save }
import ../phases { Phase, Start }
import ../picks { Pick, Picks }
import ./stand_ins { baseline_with }

pub const shift_start = "2027-01-06 08:00:00"
pub const tool_change = Start { feature: "bore", time: "2027-01-06 08:23:00" }

pub fn part(number: Int) -> Anchor { Anchor { feature: "bore", label: "P{number}", value: 10.5 } }

// Saves the change as a copy that knew this notebook would, and returns what it then knows.
pub fn commit(change: Change, known: Notebook = Notebook.new()) -> Notebook {
  save("notes.json", change, known).notebook
}

pub fn write(number: Int, was: Str, text: Str) -> Notebook {
  commit(:write_note(part(number), was, text))
}

pub fn saved_texts() -> List<Text> { load("notes.json").notes.map(note => note.text) }

// A baseline is known by its first label.
pub fn baseline_from(label: Str) -> Baseline {
  baseline_with(Limits { center: 10, spread: 1, max_range: 2 }, label)
}

// A baseline whose points all have this time.
pub fn pick_at(time: Str, feature: Str, baseline: Baseline) -> Picks {
  Map.of_pairs([(Text(feature), Pick { baseline, from: time, to: time })])
}

pub fn bore_from(label: Str) -> Change {
  :set_baselines(pick_at(shift_start, "bore", baseline_from(label)), Map())
}

pub fn phase_from(name: Str, label: Str?, is_carried_over: Bool) -> Phase {
  Phase { name, baseline: label.map(first => baseline_from(first)), is_carried_over }
}

// This and `new_limits` come from a copy that shows the phase.
pub fn new_name(name: Str, carried: Str?) -> Change {
  shown = Map.of_pairs([(tool_change, phase_from("shown", carried, carried is not none))])
  :name_phases([tool_change], name, shown)
}

pub fn new_limits(name: Str, label: Str) -> Change {
  shown = Map.of_pairs([(tool_change, phase_from(name, none, false))])
  :set_baselines(pick_at(tool_change.time, "bore", baseline_from(label)), shown)
}
