// A record of each change to a notebook, which tells an older copy of a note, a baseline or a phase
// from a newer one. A count of saves wouldn't, since a backup that's put back can then be added to.
import crc
import ./anchors { Anchor }
import ./phases { Start }

// A phase's name and its baseline are changed apart, so that one change can't undo the other.
// Starting a phase names it, and removing it changes both.
pub type Subject =
  | note(Anchor)
  | baseline(feature: Text)
  | phase_name(Start)
  | phase_baseline(Start)

pub fn Subject.feature(self) -> Text {
  match self {
    :note(measurement) => measurement.feature
    :baseline(feature) => feature
    :phase_name(start) | :phase_baseline(start) => start.feature
  }
}

// `id` tells apart the edits that have the same time.
pub data Edit { subject: Subject, at: Moment, id: u32 }

// Stands in for an edit that wasn't recorded. It's the same for all who read the same contents.
pub fn Edit.found(take subject: Subject, contents: Str) -> Edit {
  Edit { subject, at: Moment.epoch(), id: crc.crc32(0, contents) }
}

pub spec fn has_news(edits: [Edit], other: [Edit], subject: Subject) -> Bool {
  any made in edits { made.subject == subject and not other.has(made) }
}

// The subjects of the edits that `other` lacks, each with the time of its latest.
pub fn news(edits: [Edit], other: [Edit]) -> Map<Subject, Moment> {
  claim every subject: Subject { result.has(subject) == has_news(edits, other, subject) }

  shared = Set.of(other)
  var latest = Map<Subject, Moment>()
  for made in edits {
    if shared.has(made) { continue }
    latest[made.subject] = max(made.at, latest.get(made.subject) else made.at)
  }

  latest
}
