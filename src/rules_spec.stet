// What the alarms have to be, for the proofs. It's written apart from rules.stet, and calls nothing
// of it, so that one slip can't change both.
import ./amounts { Value }
import ./limits { Limits }
import ./rules { Pattern }

// How many of the latest points have counted toward the pattern, since one last went against it.
pub spec fn streak(pattern: Pattern, limits: Limits, values: [Value]) -> Int {
  claim result >= 0

  if values.is_empty() { return 0 }
  earlier = values[..values.size - 1]
  value = values[earlier.size].units
  offset = value - limits.center.units
  step = if earlier.is_empty() { 0 } else { value - earlier[earlier.size - 1].units }
  (counts, is_tie) = match pattern {
    :above_limit => (offset > limits.spread.units, false)
    :below_limit => (-offset > limits.spread.units, false)
    :run_above => (offset > 0, offset == 0)
    :run_below => (offset < 0, offset == 0)
    :rising => (step > 0, step == 0)
    :falling => (step < 0, step == 0)
    :jump => (max(step, -step) > limits.max_range.units, false)
  }

  so_far = streak(pattern, limits, earlier)
  if counts { so_far + 1 } else if is_tie { so_far } else { 0 }
}

// Whether the points justify an alarm, as they stand at the last of them.
pub spec fn shows(pattern: Pattern, limits: Limits, values: [Value]) -> Bool {
  length = streak(pattern, limits, values)
  match pattern {
    :above_limit | :below_limit | :jump => length >= 1
    :run_above | :run_below => length >= 9
    :rising | :falling => length >= 5
  }
}

pub spec fn shows_at(pattern: Pattern, limits: Limits, values: [Value], at: Int) -> Bool {
  0 <= at < values.size and shows(pattern, limits, values[..at + 1])
}

pub spec fn begins_at(pattern: Pattern, limits: Limits, values: [Value], at: Int) -> Bool {
  shows_at(pattern, limits, values, at) and not shows_at(pattern, limits, values, at - 1)
}

// The pattern shows at this point, which is no tie.
pub spec fn counts_at(pattern: Pattern, limits: Limits, values: [Value], at: Int) -> Bool {
  shows_at(pattern, limits, values, at)
    and streak(pattern, limits, values[..at + 1]) > streak(pattern, limits, values[..at])
}

// The points at which the pattern shows, and didn't just before.
pub spec fn onsets(pattern: Pattern, limits: Limits, values: [Value]) -> [Int] {
  claim every at in result { 0 <= at < values.size }
  claim every at in 0..values.size { result.has(at) == begins_at(pattern, limits, values, at) }

  if values.is_empty() { return [] }
  earlier = values[..values.size - 1]
  is_onset = shows(pattern, limits, values) and not shows(pattern, limits, earlier)
  onsets(pattern, limits, earlier) + if is_onset { [earlier.size] } else { [] }
}

// The rest is about the harm that the rules are there to prevent, with no streaks in its terms.

spec fn is_run_or_drift(pattern: Pattern) -> Bool {
  pattern is :run_above | :run_below | :rising | :falling
}

// This is positive if the point goes the way of the run or the drift, and negative if it goes
// against it.
spec fn lean(pattern: Pattern, limits: Limits, values: [Value], at: Int) -> Int {
  require 0 <= at < values.size

  reference = if pattern is :run_above | :run_below {
    limits.center
  } else {
    values[max(at - 1, 0)]
  }

  difference = values[at].units - reference.units
  if pattern is :run_above | :rising { difference } else { -difference }
}

// An alarm has been raised, and no point has gone against it since.
spec fn has_standing_alarm(pattern: Pattern, limits: Limits, values: [Value]) -> Bool {
  onsets(pattern, limits, values).last() is some(raised)
    and every at in raised..values.size { lean(pattern, limits, values, at) >= 0 }
}

// Whatever came before, nine points on one side or five steps one way never go by without an alarm.
pub proof fn none_is_missed(pattern: Pattern, limits: Limits, values: [Value], length: Int) {
  require is_run_or_drift(pattern) and length <= values.size
  require length == if pattern is :run_above | :run_below { 9 } else { 5 }
  require every at in values.size - length..values.size { lean(pattern, limits, values, at) > 0 }
  claim has_standing_alarm(pattern, limits, values)

  shows_while_standing(pattern, limits, values)
}

// A run or a drift that has an alarm doesn't get another, however long it goes on.
pub proof fn none_is_repeated(pattern: Pattern, limits: Limits, values: [Value], next: Value) {
  require is_run_or_drift(pattern) and has_standing_alarm(pattern, limits, values)
  claim onsets(pattern, limits, values + [next]) == onsets(pattern, limits, values)

  shows_while_standing(pattern, limits, values)
}

proof fn shows_while_standing(pattern: Pattern, limits: Limits, values: [Value]) {
  require is_run_or_drift(pattern)
  claim shows(pattern, limits, values) == has_standing_alarm(pattern, limits, values)

  if values.size > 0 {
    shows_while_standing(pattern, limits, values[..values.size - 1])
  }
}
