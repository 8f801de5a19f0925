// A simulated production line. It adds to a real file, as a gauge would, and carries on from
// whatever it finds there.
import io
import random
import time

// A practice file starts with this and its seed. No other file is ever written to.
const marker = "# chartwatch practice line, seed "

// There are this many samples at the start, so that there's a baseline to pick.
const backlog = 30

// The first shift is good production, and each later one has a fault.
const shift_length = 40
const fault_start = 5
const fault_length = 14

table Gauge | title: Str | nominal: F64 | deviation: F64 | places: Int {
  bore      | "bore"     | 12.5         | 0.01           | 3
  length    | "length"   | 40.0         | 0.05           | 2
  weight    | "weight"   | 85.0         | 0.4            | 1
}

table Fault | cause: Str {
  spike     | "a chip was caught under one part"
  offset    | "a new batch of stock has moved the average"
  wear      | "the tool is wearing, until it's changed"
  misread   | "the gauge lost contact, and wrote an error"
}

data Incident { fault: Fault, gauge: Gauge, direction: F64, age: Int }

pub data NotPractice {}

pub NotPractice is Shown {
  fn text(self) -> LogLine { "that isn't a practice file, so give --practice a new name" }
}

// The fault that's affecting this sample. `age` is how many samples ago it began.
fn incident(seed: u32, sample: Int) -> Incident? {
  shift = sample / shift_length
  age = sample % shift_length - fault_start
  if shift == 0 or not 0 <= age < fault_length { return none }

  var rng = random.stream(seed, 2 * shift + 1)
  Incident {
    fault: Fault.all[(shift - 1) % Fault.all.size],
    gauge: Gauge.all[rng.below(Gauge.all.size)],
    direction: if rng.chance(0.5) { 1.0 } else { -1.0 },
    age,
  }
}

// Returns the reading, in standard deviations from nominal, or none if the gauge fails. The noise
// is quieter during a fault, so that each fault shows its own pattern.
fn disturb(noise: F64, incident: Incident) -> F64? {
  match incident.fault {
    :spike if incident.age == 0 => 6.0 * incident.direction
    :misread if incident.age == 0 => none
    :spike | :misread => noise
    :offset => 1.5 * incident.direction + 0.3 * noise
    :wear => 0.35 * F64(incident.age) * incident.direction + 0.06 * noise
  }
}

// A comment gives each fault's cause, for the trainee to check their notes against.
fn sample_lines(seed: u32, sample: Int, at: Moment) -> Text {
  current = incident(seed, sample)
  var lines = "", rng = random.stream(seed, 2 * sample)
  if current is some(begun) and begun.age == 0 {
    lines.add("# {begun.gauge.title}: {begun.fault.cause}\n")
  }

  lines.add("{time.date(at)} {time.time_of_day(at).text().first_bytes("08:15:30".size)}")
  for gauge in Gauge.all {
    // This has a bell-like shape but no tails, so false alarms are rarer than on a real line.
    noise = (rng.float() - rng.float()) * 6.0.sqrt()
    reading = if current is some(fault) and fault.gauge == gauge {
      disturb(noise, fault)
    } else {
      noise
    }

    cell = reading.map(
      deviations => (gauge.nominal + deviations * gauge.deviation).to_fixed(gauge.places)
    )
    lines.add(",{cell else "ERR"}")
  }

  lines + "\n"
}

fn opening_lines(seed: u32, count: Int, now: Moment, period: Duration) -> Text {
  var lines = "{marker}{seed}\ntime,{Gauge.all.map(gauge => gauge.title).join(",")}\n"
  for sample in 0..count {
    lines.add(sample_lines(seed, sample, now - period * (count - sample)))
  }

  lines
}

// Adds the next sample, or starts the file with this seed if it's missing.
pub fn advance(path: Path, new_seed: u32, now: Moment, period: Duration) {
  // It replaces no file, and only adds to one that it has just found to start with its marker.
  claim never uses files except [files.read, io.save_new, io.append_lines]
  claim before io.append_lines(added_to, _, _) {
    any io.read(from, _) returned found {
      from == added_to
        and found.utf8_lossy().lines().first() is some(first)
        and first.starts_with(marker)
    }
  }

  if not io.exists(path) {
    return io.save_new(path, opening_lines(new_seed, backlog, now, period))
  }

  contents = io.read(path).utf8_lossy()
  lines = contents.lines()
  seed = seed_in(lines.first() else "") else fail NotPractice {}
  header_count = 1
  sample = max(lines.count(line => not line.starts_with("#")) - header_count, 0)
  io.append_lines(path, sample_lines(seed, sample, now), wait: 1s)
}

fn seed_in(first_line: Str) -> u32? {
  digits = try first_line.strip_prefix(marker)
  u32.of(try digits.to_int())
}
