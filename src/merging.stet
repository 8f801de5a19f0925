// Merges the notebook in the notes file with the one that the program knew, when either may have
// changes that the other lacks. "Theirs" is the file's side, and "ours" the program's.
import ./anchors { Anchor }
import ./baselines { Baseline }
import ./history { Edit, Subject, has_news }
import ./notebook { Note, Notebook, has_one_note_each, text_on, write_note }
import ./phases { Phase, Phases, Start }

// What one side has changed that the other hasn't seen, each with the time of its latest change.
type News = Map<Subject, Moment>

// Adds the changes that `known` has and `file` lacks, as it does if it's from a backup.
pub fn merge(edit file: Notebook, known: Notebook) {
  claim every measurement: Anchor { is_merged_note(old file, known, file.notes, measurement) }
  claim every name: Text {
    is_merged_baseline(old file, known, file.plan.first_baselines.get(name), name)
  }

  claim every start: Start {
    is_merged_phase(
      (old file.plan.later_phases).get(start),
      known.plan.later_phases.get(start),
      file.plan.later_phases.get(start),
      has_phase_news(old file.edits, known.edits, start),
      has_phase_news(known.edits, old file.edits, start),
    )
  }

  claim every made: Edit {
    file.edits.has(made) == ((old file.edits).has(made) or known.edits.has(made))
  }

  (their_news, our_news) =
    (history.news(file.edits, known.edits), history.news(known.edits, file.edits))
  file.plan.later_phases =
    merge_phases(file.plan.later_phases, their_news, known.plan.later_phases, our_news)
  for subject, changed_at in our_news {
    invariant if has_one_note_each(old file.notes) { has_one_note_each(file.notes) }
    invariant every on: Anchor {
      if _rest.has(:note(on)) {
        text_on(file.notes, on) == text_on(old file.notes, on)
      } else {
        is_merged_note(old file, known, file.notes, on)
      }
    }

    invariant every name: Text {
      if _rest.has(:baseline(name)) {
        file.plan.first_baselines.get(name) == (old file.plan.first_baselines).get(name)
      } else {
        is_merged_baseline(old file, known, file.plan.first_baselines.get(name), name)
      }
    }

    match subject {
      :note(measurement) => {
        was = if their_news.has(subject) { "" } else { file.text_of(measurement) }
        write_note(edit file.notes, measurement, was, known.text_of(measurement))
      }
      :baseline(name) => {
        if their_news.get(subject) is some(at) and at > changed_at { continue }
        if known.plan.first_baselines.get(name) is some(baseline) {
          file.plan.first_baselines[name] = baseline
        }
      }
      :phase_name(_) | :phase_baseline(_) => {}
    }
  }

  file.edits = Set.of(file.edits + known.edits).keys()
}

fn merge_phases(theirs: Phases, their_news: News, ours: Phases, our_news: News) -> Phases {
  claim every start: Start {
    is_merged_phase(
      theirs.get(start),
      ours.get(start),
      result.get(start),
      has_news_of(their_news, start),
      has_news_of(our_news, start),
    )
  }

  var merged = copy theirs
  for subject, _ in our_news {
    invariant every start: Start {
      is_done = [Subject.phase_name(start), Subject.phase_baseline(start)].any(
        part => our_news.has(part) and not _rest.has(part)
      )
      is_merged_phase(
        theirs.get(start),
        ours.get(start),
        merged.get(start),
        has_news_of(their_news, start),
        is_done,
      )
    }

    (:phase_name(start) | :phase_baseline(start)) = subject else continue
    if merge_phase(version_of(start, theirs, their_news), version_of(start, ours, our_news))
        is some(phase) {
      merged[start] = phase
    } else {
      _ = merged.swap_remove(start)
    }
  }

  merged
}

// This is for a phase of which we have news. Where both sides do, it ends as it would have if the
// changes had been saved in turn.
fn merge_phase(theirs: Version, ours: Version) -> Phase? {
  if theirs.changed_at() is none { return ours.phase }
  (some(their_phase), some(our_phase)) = (theirs.phase, ours.phase) else {
    return if is_later(theirs.changed_at(), ours.changed_at()) { theirs.phase } else { ours.phase }
  }

  has_their_name = is_later(theirs.named_at, ours.named_at)

  // If each side started it and neither picked a baseline, the second start only renames it.
  has_their_limits = if theirs.baseline_at is none and ours.baseline_at is none {
    not has_their_name
  } else {
    is_later(theirs.baseline_at, ours.baseline_at)
  }

  kept = if has_their_limits {
    their_phase.renamed_as(our_phase)
  } else {
    our_phase.renamed_as(their_phase)
  }

  Phase { ..kept, name: if has_their_name { their_phase.name } else { our_phase.name } }
}

// A phase as one side has it, with the times of that side's news of it.
data Version { phase: Phase?, named_at: Moment?, baseline_at: Moment? }

fn version_of(start: Start, phases: Phases, news: News) -> Version {
  Version {
    phase: phases.get(start),
    named_at: news.get(:phase_name(start)),
    baseline_at: news.get(:phase_baseline(start)),
  }
}

fn Version.changed_at(self) -> Moment? {
  if is_later(@named_at, @baseline_at) { @named_at } else { @baseline_at }
}

// No change counts as the earliest.
fn is_later(a: Moment?, b: Moment?) -> Bool {
  first = a else return false
  first > (b else return true)
}

// A note that just one side has changed is as that side has it. If both have, both texts are kept.
spec fn is_merged_note(file: Notebook, known: Notebook, notes: [Note], on: Anchor) -> Bool {
  (theirs, ours, merged) = (text_on(file.notes, on), text_on(known.notes, on), text_on(notes, on))
  if not has_news(known.edits, file.edits, :note(on)) {
    merged == theirs
  } else if has_news(file.edits, known.edits, :note(on)) {
    (merged else "").starts_with(theirs else "") and (merged else "").ends_with(ours else "")
  } else if ours is some(text) and not text.is_empty() {
    merged == text
  } else {
    merged is none or not has_one_note_each(file.notes)
  }
}

// Likewise for a baseline, except that if both have changed it, it's one of the two.
spec fn is_merged_baseline(file: Notebook, known: Notebook, merged: Baseline?, name: Text) -> Bool {
  theirs = file.plan.first_baselines.get(name)
  ours = known.plan.first_baselines.get(name) else return merged == theirs
  if not has_news(known.edits, file.edits, :baseline(name)) { return merged == theirs }
  merged == ours or (merged == theirs and has_news(file.edits, known.edits, :baseline(name)))
}

// A phase that just one side has changed is as that side has it. If both have, it's only lost if
// one removed it, and it only lacks limits if both sides do.
spec fn is_merged_phase(
  theirs: Phase?,
  ours: Phase?,
  merged: Phase?,
  have_they_changed: Bool,
  have_we_changed: Bool,
) -> Bool {
  if not have_we_changed { return merged == theirs }
  if not have_they_changed { return merged == ours }
  (some(their_phase), some(our_phase)) =
    (theirs, ours) else return merged == theirs or merged == ours
  phase = merged else return false
  (phase.name == their_phase.name or phase.name == our_phase.name)
    and (phase == Phase { ..their_phase, name: phase.name }
      or phase == Phase { ..our_phase, name: phase.name })
    and (phase.baseline is none) == (their_phase.baseline is none and our_phase.baseline is none)
}

spec fn has_phase_news(edits: [Edit], other: [Edit], start: Start) -> Bool {
  has_news(edits, other, :phase_name(start)) or has_news(edits, other, :phase_baseline(start))
}

spec fn has_news_of(news: News, start: Start) -> Bool {
  news.has(:phase_name(start)) or news.has(:phase_baseline(start))
}
