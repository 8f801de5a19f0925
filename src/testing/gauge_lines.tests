// Measurement files that several tests share.

pub const header = "part,bore,length\n"

// Good production, in which the bore is 10.0 ± 0.1 and the length 40.0 ± 0.2.
pub fn steady(first: Int, count: Int) -> Text {
  var lines = ""
  for part in first..first + count {
    lines.add(if part % 2 == 0 { "P{part},10.1,39.8\n" } else { "P{part},9.9,40.2\n" })
  }

  lines
}

// The bore is above center for this many samples, without drifting.
pub fn shifted(first: Int, count: Int) -> Text {
  var lines = ""
  for part in first..first + count {
    lines.add(if part % 2 == 0 { "P{part},10.1,39.8\n" } else { "P{part},10.2,40.2\n" })
  }

  lines
}

// The length is too high at P21, both features are at P24, and the bore is too low at P27. None of
// the steps is large enough to be a jump.
pub const alarm_lines =
  "P21,9.9,41.1\nP22,10,40\nP23,10,40\nP24,10.6,41.1\nP25,10,40\nP26,10,40\nP27,9.4,40\nP28,10,40\n"

// Sample 1 is at 08:01, and each is a minute after the last. Length goes 40, 41, 40, 41.
pub fn dated_lines(bores: [Text]) -> List<Text> {
  List.filled_by(
    bores.size,
    at => "2027-01-06 08:{(at + 1).zero_pad(2)}:00,{bores[at]},{40 + at % 2}\n",
  )
}

pub fn dated_file(lines: [Text]) -> Text { "time,bore,length\n{lines.join("")}" }

// Bore goes 10, 11, 10, 11, with a spike to 14 at sample 21. A new tool then makes it 10 larger,
// from sample 23 to 42.
pub const tool_change_bores: List<Text> = List.filled_by(42, at => {
  if at == 20 { "14" } else { "{at % 2 + if at < 22 { 10 } else { 20 }}" }
})

pub const tool_change_lines = dated_lines(tool_change_bores)
pub const tool_change_file = dated_file(tool_change_lines)
