// Measurement files that several tests share.

// Sample 1 is at 08:01, and each is a minute after the last. Length goes 40, 41, 40, 41.
pub fn dated_lines(bores: [Text]) -> List<Text> {
  List.filled_by(
    bores.size,
    at => "2027-01-06 08:{(at + 1).zero_pad(2)}:00,{bores[at]},{40 + at % 2}\n",
  )
}

pub fn dated_file(lines: [Text]) -> Text { "time,bore,length\n{lines.join("")}" }

// Bore goes 10, 11, 10, 11, with a spike to 14 at sample 21. A new tool then makes it 10 larger,
// from sample 23 to 42.
pub const tool_change_bores: List<Text> = List.filled_by(42, at => {
  if at == 20 { "14" } else { "{at % 2 + if at < 22 { 10 } else { 20 }}" }
})

pub const tool_change_lines = dated_lines(tool_change_bores)
pub const tool_change_file = dated_file(tool_change_lines)
