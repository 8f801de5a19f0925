// What the bottom line says has just happened.
import unicode
import ./production { NoStart }

// What a notice has room for on the usual screen.
const columns = 79

pub const file_replaced = "The file was replaced or edited, so it has been read again."

pub const no_alarms = "There are no alarms."
pub const no_alarm_here = "There's no alarm at this point."
pub const no_open_alarms = "No alarm is waiting for a cause."
pub const back_at_first_alarm = "Back at the first alarm."
pub const back_at_last_alarm = "Back at the last alarm."

// `split` has the features whose points were in several phases. They come first, since a long list
// of the others would push them off the screen.
pub fn limits_set(set: [Text], split: [Text]) -> Text {
  done = if set.is_empty() { "No limits were set." } else { "Limits set for {set.join(", ")}." }
  if split.is_empty() {
    done
  } else {
    "Points are in several phases for {split.join(", ")}. {done}"
  }
}

pub const no_feature_to_list = "There's no feature to list the phases of."
pub const no_sample_to_start_at = "There's no sample to start a phase at."
pub const no_sample_to_remove_at = "There's no sample to remove a phase at."
pub const phase_needs_name = "A phase needs a name."
pub const first_phase_stays = "The first phase can't be removed."

pub fn phase_refused(why: NoStart) -> Text {
  match why {
    :has_no_time(line) => "Can't start a phase: line {line} has no date and time."
    :already_reached(line) =>
      "Can't start a phase: line {line} counts as having this time or a later one."
  }
}

pub fn phase_named(features: [Text], is_renamed: Bool) -> Text {
  "Phase {if is_renamed { "renamed" } else { "started" }} for {features.join(", ")}."
}

pub fn phase_removed(feature: Str) -> Text { "Phase removed for {feature}." }

pub const nothing_to_note = "There's no measurement here to put a note on."

// `kept` is the text that the notes file now has there.
pub fn note_saved(typed: Str, kept: Str) -> Text {
  if kept != typed {
    "Someone else had written here, so their text was kept."
  } else if typed.is_empty() {
    "Note removed."
  } else {
    "Note saved."
  }
}

// A path that's too long loses its start, so that the file's name still shows.
pub fn report_written(alarm_count: Int, path: Str) -> Text {
  start = "{alarm_count.with_noun("alarm", "alarms")} written to "
  start + unicode.truncate_start(path, columns - start.size)
}
