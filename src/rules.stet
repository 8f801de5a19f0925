// The patterns that raise an alarm, and the search for one of them as measurements arrive.
//
// Every pattern is a streak. Each point counts toward it, ends it, or is a tie that does neither,
// and the alarm is raised at the point that brings the count to what the pattern needs.
import ./amounts { Value }
import ./limits { Limits, distance }
import ./rules_spec { counts_at, onsets, shows_at, streak }

// A drift's count is of steps, so its five make six points. A report lists a point's alarms in this
// order.
pub table Pattern | needed: Int {
  above_limit     | 1
  below_limit     | 1
  run_above       | 9
  run_below       | 9
  rising          | 5
  falling         | 5
  jump            | 1
}

type Effect = counts | ties | ends

// Ties are common with a coarse gauge. If one ended a streak, a slow drift could hide behind its
// repeated readings, and a run that touched the center line would be raised a second time.
fn effect(pattern: Pattern, limits: Limits, previous: Value?, value: Value) -> Effect {
  match pattern {
    :above_limit => counts_if(value > limits.upper())
    :below_limit => counts_if(value < limits.lower())
    :run_above => counts_if_above(value, limits.center)
    :run_below => counts_if_above(limits.center, value)
    :rising => counts_if_above(value, previous else return :ends)
    :falling => counts_if_above(previous else return :ends, value)
    :jump => counts_if(distance(previous else return :ends, value) > limits.max_range)
  }
}

fn counts_if(condition: Bool) -> Effect {
  if condition { :counts } else { :ends }
}

fn counts_if_above(a: Value, b: Value) -> Effect {
  if a == b { :ties } else { counts_if(a > b) }
}

// These are positions among one feature's points. `first` and `last` are the first and the latest
// that counted toward the streak.
pub data Alarm { pattern: Pattern, first: Size, raised: Size, last: Size }

pub type Watch {
  pub readonly pattern: Pattern,
  pub readonly alarms: List<Alarm> = [],
  // The streak that's under way: how many points have counted, and where the first one is.
  count: Size = 0,
  first: Size = 0,
}
  // The alarms are in order and don't overlap, so a binary search can find them.
  claim every alarm in @alarms {
    alarm.pattern == @pattern and alarm.first <= alarm.raised <= alarm.last
  }
  claim every later in 0..@alarms.size {
    every earlier in 0..later { @alarms[earlier].last < @alarms[later].raised }
  }

// The watch has one alarm for each time that its pattern has appeared in these values, raised at
// the first point that showed it, and no others.
pub spec fn Watch.has_judged(self, limits: Limits, values: [Value]) -> Bool {
  @count == streak(@pattern, limits, values)
    and @first <= values.size
    and @alarms.map(alarm => Int(alarm.raised)) == onsets(@pattern, limits, values)
    and @has_right_extents(limits, values)
}

// An alarm covers each point that carries its pattern on, and none at which that doesn't show.
spec fn Watch.has_right_extents(self, limits: Limits, values: [Value]) -> Bool {
  (every alarm in @alarms {
    alarm.last < values.size
      and every at in alarm.raised..=alarm.last { shows_at(@pattern, limits, values, at) }
  })
    and (every at in 0..values.size {
      if counts_at(@pattern, limits, values, at) {
        any alarm in @alarms { alarm.raised <= at <= alarm.last }
      }
    })
    and if @count >= @pattern.needed {
      @alarms.last() is some(standing)
        and every at in standing.raised..values.size { shows_at(@pattern, limits, values, at) }
    }
}

pub fn Watch.new(pattern: Pattern) -> Watch { Watch { pattern } }

// Judges the last of `values`. The others have been judged already.
pub fn Watch.judge_last(edit self, limits: Limits, values: [Value]) {
  proved require values.size > 0 and @has_judged(limits, values[..values.size - 1])
  claim @has_judged(limits, values) and @pattern == old @pattern

  at = values.size - 1
  prove every earlier in 0..at {
    shows_at(@pattern, limits, values, earlier) == shows_at(@pattern, limits, values[..at], earlier)
      and counts_at(@pattern, limits, values, earlier)
        == counts_at(@pattern, limits, values[..at], earlier)
  }

  match effect(@pattern, limits, values.get(at - 1), values[at]) {
    :ties => {}
    :ends => @count = 0
    :counts => {
      if @count == 0 { @first = at }
      @count += 1
      if @count == @pattern.needed {
        @alarms.push(Alarm { pattern: @pattern, first: @first, raised: at, last: at })
      } else if @count > @pattern.needed {
        @alarms[@alarms.size - 1].last = at
      }
    }
  }
}
