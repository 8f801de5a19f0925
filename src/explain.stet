// Puts an alarm into words.
import ./amounts { Amount }
import ./feature { Feature }
import ./limits { Limits, distance }
import ./rules { Alarm, Pattern }

// The letter that marks the alarm on a chart. It's a capital until the alarm has a cause.
pub table letter(pattern: Pattern, has_cause: Bool) -> Str {
  :above_limit or :below_limit | false => "L"
  :above_limit or :below_limit | true  => "l"
  :run_above or :run_below     | false => "R"
  :run_above or :run_below     | true  => "r"
  :rising or :falling          | false => "D"
  :rising or :falling          | true  => "d"
  :jump                        | false => "J"
  :jump                        | true  => "j"
}

pub table title(pattern: Pattern) -> Str {
  :above_limit => "above the upper limit"
  :below_limit => "below the lower limit"
  :run_above   => "run above center"
  :run_below   => "run below center"
  :rising      => "upward drift"
  :falling     => "downward drift"
  :jump        => "jump"
}

// The first point that's part of the evidence. A step starts at the point before the one it's at.
pub fn evidence_start(alarm: Alarm) -> Size {
  if alarm.pattern is :rising | :falling | :jump { alarm.first - 1 } else { alarm.first }
}

// Says what had been measured when the alarm was raised.
pub fn reason(feature: Feature, limits: Limits, alarm: Alarm) -> Text {
  values = feature.chart.values
  start = evidence_start(alarm)
  (from, to) = (feature.value_text(start), feature.value_text(alarm.raised))
  since = feature.samples[start].label
  needed = alarm.pattern.needed
  match alarm.pattern {
    :above_limit =>
      "{to} is above the upper limit, {apart(feature, limits.upper(), values[start..=start])}."
    :below_limit =>
      "{to} is below the lower limit, {apart(feature, limits.lower(), values[start..=start])}."
    :run_above | :run_below => {
      side = if alarm.pattern is :run_above { "above" } else { "below" }
      center = apart(feature, limits.center, values[start..=alarm.raised])
      "{needed} points in a row were {side} the center line, {center}, starting at {since}.{ties(alarm)}"
    }
    :rising | :falling => {
      moved = if alarm.pattern is :rising { "rose" } else { "fell" }
      "It {moved} {needed} times in a row, from {from} at {since} to {to}.{ties(alarm)}"
    }
    :jump => {
      step = distance(values[start], values[alarm.raised])
      size = amounts.format(step, feature.places)
      limit = apart(feature, limits.max_range, [step])
      "The step of {size}, from {from} to {to}, is above the moving range's limit, {limit}."
    }
  }
}

fn ties(alarm: Alarm) -> Text {
  count = alarm.raised - alarm.first + 1 - alarm.pattern.needed
  if count == 0 { return "" }
  noun = if alarm.pattern is :rising | :falling { "repeated reading" } else { "point on the line" }
  plural = if alarm.pattern is :rising | :falling {
    "repeated readings"
  } else {
    "points on the line"
  }

  " That leaves out {count.with_noun(noun, plural)}."
}

// Shows a limit with enough places to tell it from the values, or an explanation could say that
// 10.5 is above 10.50.
fn apart(feature: Feature, limit: Amount, values: [Amount]) -> Text {
  for places in feature.limit_places()..amounts.max_places {
    rounded = limit.round(places, :half_even)
    if rounded == limit or values.all(value => rounded != value) {
      return amounts.format(limit, places)
    }
  }

  amounts.format(limit, amounts.max_places)
}

// Says how long the alarm has lasted since it was raised.
pub fn extent(feature: Feature, alarm: Alarm) -> Text {
  raised = "Raised at {feature.samples[alarm.raised].label}"
  if alarm.last == alarm.raised { return "{raised}." }
  more = (alarm.last - alarm.raised).with_noun("more point", "more points")
  "{raised}, and the same alarm covers {more}, to {feature.samples[alarm.last].label}."
}
