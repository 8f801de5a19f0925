// What an inspector types, as a terminal sends it. Samples are counted from 1.

pub const left = "\x1b[D"
pub const right = "\x1b[C"
pub const down = "\x1b[B"
pub const up = "\x1b[A"
pub const page_up = "\x1b[5~"
pub const page_down = "\x1b[6~"
pub const home = "\x1b[H"
pub const end = "\x1b[F"

pub fn to_sample(sample: Int) -> Text { home + right.repeat(sample - 1) }

// These two leave a dialog open, where Enter chooses all features and `o` the selected one.
pub fn picking(first: Int, last: Int) -> Text { "{to_sample(first)}b{to_sample(last)}b" }

pub fn starting(sample: Int, name: Str) -> Text { "{to_sample(sample)}s{name}\r" }
