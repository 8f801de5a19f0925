// What the inspector has decided and written, and the changes that can be made to it.
import ./anchors { Anchor }
import ./history { Edit, Subject }
import ./phases { Phase, Phases, Plan, Start, is_in_force }
import ./picks { Picks }

pub data Note { measurement: Anchor, text: Text }

// `edits` has every change that led here, even removals.
pub data Notebook { plan: Plan = Plan {}, notes: List<Note> = [], edits: List<Edit> = [] }

// `shown` is the phases as the inspector has them, in case another copy has since removed one.
pub type Change =
  | set_baselines(Picks, shown: Phases)
  // Starts these phases, or renames those that are there.
  | name_phases(List<Start>, name: Text, shown: Phases)
  | remove_phase(Start)
  // `was` is the text that the writer started from. An empty text stands for no note.
  | write_note(measurement: Anchor, was: Text, text: Text)

// The notebook once a change has been saved, and the subjects that the change affected.
pub data Saved { notebook: Notebook, changed: List<Subject> }

pub fn Notebook.new() -> Notebook { Notebook {} }

// Returns the subjects of the change, for the record of edits.
pub fn Notebook.apply(edit self, change: Change) -> List<Subject> {
  // Choosing baselines sets just those, and no other change sets any.
  claim if change is :set_baselines(chosen, _) {
    every name: Text {
      picks.is_first_set(
        (old @plan.first_baselines).get(name),
        @plan.first_baselines.get(name),
        name,
        chosen,
        @plan.later_phases,
      )
    }
  } else {
    identical(@plan.first_baselines, old @plan.first_baselines)
  }

  claim every start: Start {
    is_changed_phase(old self, @plan.later_phases, change, start)
  }

  // Only writing a note changes any, and no note on another measurement comes or goes.
  claim change is :write_note(_, _, _) or @notes == old @notes
  claim every note in old @notes {
    @notes.has(note)
      or (change is :write_note(measurement, _, _) and note.measurement == measurement)
  }

  claim every note in @notes {
    (old @notes).has(note)
      or (change is :write_note(measurement, _, _) and note.measurement == measurement)
  }

  // What was written is then the note. If someone else has written there since, it's the end of the
  // note, unless the writer changed nothing.
  claim if change is :write_note(measurement, was, text) and not text.is_empty() {
    before = text_on(old @notes, measurement)
    after = text_on(@notes, measurement)
    if before is none or before == was {
      after == text
    } else {
      text == was or after is some(both) and both.ends_with(text)
    }
  }

  // A text that the writer hadn't seen is never lost.
  claim if change is :write_note(measurement, was, _)
      and text_on(old @notes, measurement) is some(unseen)
      and unseen != was {
    text_on(@notes, measurement) is some(kept) and kept.starts_with(unseen)
  }

  // A measurement never gets a second note, and an empty text removes the one that was seen.
  claim if has_one_note_each(old @notes) { has_one_note_each(@notes) }
  claim if change is :write_note(measurement, was, text)
      and text.is_empty()
      and has_one_note_each(old @notes)
      and (text_on(old @notes, measurement) else was) == was {
    text_on(@notes, measurement) is none
  }

  match change {
    :set_baselines(chosen, shown) => picks.apply(chosen, shown, edit @plan)
    :name_phases(starts, name, shown) => {
      name_phases(edit @plan, starts, name, shown)
      starts.map(start => Subject.phase_name(start))
    }
    :remove_phase(start) => {
      _ = @plan.later_phases.swap_remove(start)
      [Subject.phase_name(start), Subject.phase_baseline(start)]
    }
    :write_note(measurement, was, text) => {
      write_note(edit @notes, measurement, was, text)
      [Subject.note(measurement)]
    }
  }
}

fn name_phases(edit plan: Plan, starts: [Start], name: Str, shown: Phases) {
  claim identical(plan.first_baselines, old plan.first_baselines)
  claim every start: Start {
    if starts.has(start) {
      plan.later_phases.get(start) is some(phase) and is_named(phase, old plan, start, name, shown)
    } else {
      plan.later_phases.get(start) == (old plan.later_phases).get(start)
    }
  }

  named = Map.of(starts, start => (start, named_phase(plan, start, name, shown)))
  for start, phase in named { plan.later_phases[start] = phase }
}

// The phase that starts here once it's given this name.
fn named_phase(plan: Plan, start: Start, name: Str, shown: Phases) -> Phase {
  claim is_named(result, plan, start, name, shown)

  asked = if shown.get(start) is some(seen) {
    Phase { ..seen, name }
  } else {
    baseline = plan.in_force(start)
    Phase { name, baseline, is_carried_over: baseline is not none }
  }

  if plan.later_phases.get(start) is some(there) { there.renamed_as(asked) } else { asked }
}

// If someone else has written there since `was` was read, both texts are kept.
pub fn write_note(edit notes: List<Note>, measurement: Anchor, was: Str, text: Str) {
  claim every other: Anchor {
    other == measurement or text_on(notes, other) == text_on(old notes, other)
  }

  at = notes.find_where(note => note.measurement == measurement) else {
    if not text.is_empty() { notes.push(Note { measurement, text }) }
    return
  }

  if notes[at].text == was {
    if text.is_empty() { _ = notes.remove(at) } else { notes[at].text = text }
  } else if notes[at].text != text and text != was and not text.is_empty() {
    notes[at].text.add(" / {text}")
  }
}

// This is empty if there's no note.
pub fn Notebook.text_of(self, measurement: Anchor) -> Text {
  @notes.first_where(note => note.measurement == measurement)?.text else ""
}

// If a file that was edited by hand has several notes on one measurement, the first counts.
pub spec fn text_on(notes: [Note], measurement: Anchor) -> Text? {
  notes[try notes.find_where(note => note.measurement == measurement)].text
}

pub spec fn has_one_note_each(notes: [Note]) -> Bool {
  notes.all_distinct(note => note.measurement)
}

// A change does just this to a phase. So only its removal loses it, and only that or a new baseline
// loses its limits.
spec fn is_changed_phase(
  notebook: Notebook,
  changed: Phases,
  change: Change,
  start: Start,
) -> Bool {
  (before, after) = (notebook.plan.later_phases.get(start), changed.get(start))
  if change == :remove_phase(start) { return after is none }
  if change is :set_baselines(chosen, shown) {
    return picks.is_later_set(before, start, chosen, shown, changed)
  }

  if change is :name_phases(starts, name, shown) and starts.has(start) {
    return after is some(phase) and is_named(phase, notebook.plan, start, name, shown)
  }

  after == before
}

// A phase that's saved with limits is only renamed, and otherwise so is one that was shown. A new
// one has the limits that are in force there, as they're saved.
spec fn is_named(phase: Phase, saved: Plan, start: Start, name: Str, shown: Phases) -> Bool {
  if saved.later_phases.get(start) is some(there) and there.baseline is not none {
    return phase == Phase { ..there, name }
  }

  if shown.get(start) is some(seen) { return phase == Phase { ..seen, name } }
  phase.name == name
    and phase.is_carried_over == (phase.baseline is not none)
    and is_in_force(phase.baseline, start, saved)
}
