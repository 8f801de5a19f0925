// Going from one alarm to another, and asking why one fired.
part of app

// This stops the cursor, so that the explanation doesn't change while it's being read.
pub fn App.explain(edit self) {
  if @current_alarms().is_empty() {
    @notice = notices.no_alarm_here
  } else {
    (@mode, @cursor) = (:explaining, @current_sample())
  }
}

fn App.place(self) -> Place? { Place { sample: try @cursor, feature: @selected } }

// Past the last alarm, this goes round to the first.
pub fn App.next_alarm(edit self) {
  // It stops at an alarm, if there is one, and passes over none on the way.
  claim every alarm: Place {
    if @production.raises(alarm) {
      @place() is some(to) and @production.raises(to) and not passes_over(alarm, old @place(), to)
    }
  }

  @jump(
    @production.alarm_after(@place()),
    @production.alarm_after(none),
    notices.back_at_first_alarm,
  )
}

pub fn App.previous_alarm(edit self) {
  claim every alarm: Place {
    if @production.raises(alarm) {
      @place() is some(to)
        and @production.raises(to)
        and not passes_back_over(alarm, old @place(), to)
    }
  }

  @jump(
    @production.alarm_before(@place()),
    @production.alarm_before(none),
    notices.back_at_last_alarm,
  )
}

// Whether going forward from one place to another, and round if need be, goes past this one.
spec fn passes_over(place: Place, from: Place?, to: Place) -> Bool {
  if is_after(to, from) {
    is_after(place, from) and is_before(place, to)
  } else {
    is_after(place, from) or is_before(place, to)
  }
}

spec fn passes_back_over(place: Place, from: Place?, to: Place) -> Bool {
  if is_before(to, from) {
    is_before(place, from) and is_after(place, to)
  } else {
    is_before(place, from) or is_after(place, to)
  }
}

fn App.jump(edit self, target: Place?, wrapped: Place?, wrap_notice: Str) {
  proved require if (target else wrapped) is some(place) { @production.raises(place) }

  place = target else wrapped else {
    @notice = notices.no_alarms
    return
  }

  if target is none { @notice = wrap_notice }
  (@cursor, @selected) = (place.sample, place.feature)
}

// Goes to the next alarm that has no cause yet, or else round to the first such.
pub fn App.next_open_alarm(edit self) {
  claim every alarm: Place {
    if @is_open(alarm) {
      @place() is some(to) and @is_open(to) and not passes_over(alarm, old @place(), to)
    }
  }

  place = @open_alarm_after(@place()) else @open_alarm_after(none) else {
    @notice = notices.no_open_alarms
    return
  }

  (@cursor, @selected) = (place.sample, place.feature)
}

fn App.open_alarm_after(self, start: Place?) -> Place? {
  claim if result is some(next) { @is_open(next) and is_after(next, start) }
  claim every other: Place {
    if @is_open(other) and is_after(other, start) {
      result is some(next) and not is_after(next, other)
    }
  }

  var place = try @production.alarm_after(start)
  while @pinboard.note_at(place) is not none {
    invariant every other: Place {
      if @is_open(other) and is_after(other, start) { not is_after(place, other) }
    }

    place = try @production.alarm_after(place)
  }

  place
}

// An alarm is raised here, and no note gives its cause.
spec fn App.is_open(self, place: Place) -> Bool {
  @production.raises(place) and not @pinboard.pins.any(pin => pin.place == place)
}
