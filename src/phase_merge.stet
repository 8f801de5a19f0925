// Merges the phases in a notes file with those that the program knew, when either may have changes
// that the other lacks.
import ./history { Subject }
import ./phases { Phase, Phases, Start }

// What one side has changed that the other hasn't seen, each with the time of its latest change.
type News = Map<Subject, Moment>

// A phase as one side has it, with the times of that side's news of it.
data Version { phase: Phase?, named_at: Moment?, baseline_at: Moment? }

fn version_of(start: Start, phases: Phases, news: News) -> Version {
  Version {
    phase: phases.get(start),
    named_at: news.get(:phase_name(start)),
    baseline_at: news.get(:phase_baseline(start)),
  }
}

fn Version.changed_at(self) -> Moment? {
  if is_later(@named_at, @baseline_at) { @named_at } else { @baseline_at }
}

// No change counts as the earliest.
fn is_later(a: Moment?, b: Moment?) -> Bool {
  first = a else return false
  first > (b else return true)
}

pub fn merge(theirs: Phases, their_news: News, ours: Phases, our_news: News) -> Phases {
  claim every start: Start {
    is_merged(
      theirs.get(start),
      ours.get(start),
      result.get(start),
      has_news_of(their_news, start),
      has_news_of(our_news, start),
    )
  }

  var merged = copy theirs
  for subject, _ in our_news {
    invariant every start: Start {
      is_done = [Subject.phase_name(start), Subject.phase_baseline(start)].any(
        part => our_news.has(part) and not _rest.has(part)
      )
      is_merged(
        theirs.get(start),
        ours.get(start),
        merged.get(start),
        has_news_of(their_news, start),
        is_done,
      )
    }

    (:phase_name(start) | :phase_baseline(start)) = subject else continue
    if merge_one(version_of(start, theirs, their_news), version_of(start, ours, our_news))
        is some(phase) {
      merged[start] = phase
    } else {
      _ = merged.swap_remove(start)
    }
  }

  merged
}

// This is for a phase of which we have news. Where both sides do, it ends as it would have if the
// changes had been saved in turn.
fn merge_one(theirs: Version, ours: Version) -> Phase? {
  if theirs.changed_at() is none { return ours.phase }
  (some(their_phase), some(our_phase)) = (theirs.phase, ours.phase) else {
    return if is_later(theirs.changed_at(), ours.changed_at()) { theirs.phase } else { ours.phase }
  }

  has_their_name = is_later(theirs.named_at, ours.named_at)

  // If each side started it and neither picked a baseline, the second start only renames it.
  has_their_limits = if theirs.baseline_at is none and ours.baseline_at is none {
    not has_their_name
  } else {
    is_later(theirs.baseline_at, ours.baseline_at)
  }

  kept = if has_their_limits {
    their_phase.renamed_as(our_phase)
  } else {
    our_phase.renamed_as(their_phase)
  }

  Phase { ..kept, name: if has_their_name { their_phase.name } else { our_phase.name } }
}

pub spec fn has_news_of(news: News, start: Start) -> Bool {
  news.has(:phase_name(start)) or news.has(:phase_baseline(start))
}

// A phase that just one side has changed is as that side has it. If both have, it's only lost if
// one removed it, and it only lacks limits if both sides do.
pub spec fn is_merged(
  theirs: Phase?,
  ours: Phase?,
  merged: Phase?,
  have_they_changed: Bool,
  have_we_changed: Bool,
) -> Bool {
  if not have_we_changed { return merged == theirs }
  if not have_they_changed { return merged == ours }
  (some(their_phase), some(our_phase)) =
    (theirs, ours) else return merged == theirs or merged == ours
  phase = merged else return false
  (phase.name == their_phase.name or phase.name == our_phase.name)
    and (phase == Phase { ..their_phase, name: phase.name }
      or phase == Phase { ..our_phase, name: phase.name })
    and (phase.baseline is none) == (their_phase.baseline is none and our_phase.baseline is none)
}
