// The time that each sample counts as having, which says what phase it's in.
import ./labels { Time }

pub type Timeline {
  pub readonly sample_count: Size = 0,
  // This is empty until some sample has a time, and then it has one for each.
  pub readonly times: List<Time> = [],
}
  claim @times.is_empty() or @times.size == @sample_count
  // Time never goes back, so a phase's samples are all together.
  claim every later in 0..@times.size {
    every earlier in 0..later { @times[earlier] <= @times[later] }
  }

pub fn Timeline.new() -> Timeline { Timeline {} }

// Adds a sample, whose label may have given it a time.
pub fn Timeline.add(edit self, take written: Time?) {
  claim @sample_count == old @sample_count + 1

  // It has the latest time so far, and those above the first that has one have that.
  claim if (old @times).last() is some(latest) {
    @times == old @times + [if written is some(time) and time > latest { time } else { latest }]
  } else {
    @times.is_empty() == (written is none) and every time in @times { time == written }
  }

  if @times.last() is some(latest) {
    @times.push(if take written is some(time) and time > latest { time } else { latest })
  } else if written is some(first) {
    @times = List.filled(@sample_count + 1, first)
  }

  @sample_count += 1
}

// Whether the sample counts as having this time or a later one. In a file with no times they all
// do, which puts them in the newest phase.
pub spec fn Timeline.has_reached(self, sample: Int, start: Time) -> Bool {
  time = @times.get(sample) else return true
  start <= time
}

// The first sample that has reached this time, or the count of samples if none has.
pub fn Timeline.first_from(self, start: Time) -> Size {
  claim result <= @sample_count
  claim every sample in 0..@sample_count { (sample >= result) == @has_reached(sample, start) }

  @times.partition_point(time => time < start)
}

pub proof fn Timeline.keeps_order(self, earlier: Time, later: Time) {
  require earlier <= later
  claim @first_from(earlier) <= @first_from(later)
}
