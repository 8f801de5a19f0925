// The date and time in a sample's label. There are two questions to ask of it, and they differ on a
// label such as 2027-01-06 08:61:00.
//
// `looks_dated` goes by its shape, and accepts that. Such a label is still a part's and not a
// header's, and doesn't come round again as a part number does. Saved notes depend on the answer,
// so making it stricter would part them from their measurements.
//
// `time_of` needs a time that can be put in order with others, to find a phase, and refuses it.
import time

pub fn looks_dated(label: Str) -> Bool { clock_text(label) is not none }

// What follows the date in a label that looks dated, as it's written.
pub fn clock_text(label: Str) -> Str? {
  _ = try time.Date.parse(label.first_bytes(10))
  rest = label[10..]
  time_of_day = try (rest.strip_prefix(" ") else rest.strip_prefix("T"))
  if time_of_day.get(2) == ':' { time_of_day } else { none }
}

// A date and a time, spelled one way so that they compare as text, however long the fraction is.
// It's like 2027-01-06 08:15:30 or 2027-01-06 08:15:30.25, whose fraction never ends in 0.
pub type Time = Text

const digits = ascii_set("0123456789")

// Reads the date and time that a label starts with. What follows them, such as a zone, is ignored.
pub fn time_of(label: Str) -> Time? {
  clock = try clock_text(label)
  has_seconds = clock.get(5) == ':'
  is_time = is_field(clock, 0, 24)
    and is_field(clock, 3, 59)
    and (not has_seconds or is_field(clock, 6, 60))
  if not is_time { return none }
  if not has_seconds { return "{label[..10]} {clock[..5]}:00" }

  var time = "{label[..10]} {clock[..8]}"
  if clock.get(8) is some('.' | ',') {
    var end = clock.skip(9, digits)
    while end > 9 and clock[end - 1] == '0' { end -= 1 }
    if end > 9 { time.add(".{clock[9..end]}") }
  }

  time
}

// Whether there are just two digits here, which make no more than `highest`.
fn is_field(clock: Str, at: Size, highest: Int) -> Bool {
  at + 2 <= clock.size
    and clock.skip(at, digits) == at + 2
    and clock[at..at + 2].parse_digits(10) is some(number)
    and number <= highest
}
