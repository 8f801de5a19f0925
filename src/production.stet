// All that the measurement file has said so far, judged by the phases and baselines that were
// chosen.
import ./amounts { Value }
import ./feature { Feature, Sample }
import ./gauge_file { Reader, Row }
import ./labels { Time }
import ./phases { Plan, Span, is_layout }
import ./rules { Pattern }
import ./timeline { Timeline }

// A place on the charts. Places go in the file's order, by sample and then by feature.
pub data Place { sample: Size, feature: Size }

Place is Ordered

// None stands for the start of the file.
pub spec fn is_after(place: Place, start: Place?) -> Bool {
  other = start else return true
  place.sample > other.sample or (place.sample == other.sample and place.feature > other.feature)
}

// None stands for the end of the file.
pub spec fn is_before(place: Place, end: Place?) -> Bool {
  other = end else return true
  is_after(other, place)
}

// An alarm, at the place that raised it.
pub data Raised { place: Place, pattern: Pattern }

pub type Production {
  pub readonly reader: Reader,
  pub readonly samples: List<Frozen<Sample>> = [],
  pub readonly features: List<Feature> = [],
  pub readonly timeline: Timeline = Timeline.new(),
  pub readonly plan: Plan,
}
  claim @timeline.sample_count == @samples.size
  // The features are the reader's, and there's a sample for each of its rows so far.
  claim @features.size <= @reader.feature_names.size
    and every at, feature in @features { feature.name == @reader.feature_names[at] }
  claim @samples.size <= @reader.rows.size and every at, sample in @samples {
    sample.index == at
      and sample.line == @reader.rows[at].line
      and sample.label == @reader.rows[at].label
      and @reader.rows[at].is_sound(@features.size)
  }
  // Each reading is on its own feature's chart, once, at its own sample, and nothing else is.
  claim @samples.size <= @reader.rows.size and every at, feature in @features {
    feature.chart.values == readings_of(at, @reader.rows[..@samples.size])
  }
  claim @samples.size <= @reader.rows.size and every at, feature in @features {
    every point, sample in feature.samples {
      sample.index < @samples.size
        and sample == @samples[sample.index]
        and @reader.rows[sample.index].value_of(at) == feature.chart.values[point]
    }
  }

spec fn readings_of(feature: Int, rows: [Row]) -> [Value] {
  last = rows.last() else return []
  readings_of(feature, rows[..rows.size - 1])
    + if last.value_of(feature) is some(value) { [value] } else { [] }
}

// No row that has been read is waiting to be charted, and each point is judged in its own phase, by
// the baseline that was chosen for that. It's only false in the middle of a method.
pub spec fn Production.is_up_to_date(self) -> Bool {
  @samples.size == @reader.rows.size and @is_divided()
}

spec fn Production.is_divided(self) -> Bool {
  every feature in @features {
    feature.is_divided() and is_layout(feature.spans, feature.name, @plan, @timeline)
  }
}

// Every measurement is where it was, and any new ones are in later samples.
pub spec fn Production.has_grown_from(self, before: Production) -> Bool {
  before.features.size <= @features.size
    and before.samples.size <= @samples.size
    and (every at, earlier in before.features { @features[at].has_grown_from(earlier) })
    and every at, feature in @features {
      every point in before.point_count(at)..feature.samples.size {
        feature.samples[point].index >= before.samples.size
      }
    }
}

spec fn Production.point_count(self, feature: Int) -> Int {
  if @features.get(feature) is some(found) { found.samples.size } else { 0 }
}

// A long file is read in pieces, so that its rows aren't all in memory at once.
const piece_bytes = 1 << 16

pub fn Production.new(take plan: Plan = Plan {}) -> Production {
  claim identical(result.plan, plan) and result.is_up_to_date()

  Production { reader: Reader.new(), plan }
}

pub fn Production.feed(edit self, bytes: [u8]) {
  proved require @is_up_to_date()
  claim @is_up_to_date() and @has_grown_from(old self)

  // Nothing that the gauge writes changes a baseline or a phase.
  claim identical(@plan, old @plan)

  for piece in bytes.chunks(piece_bytes) {
    rows = @reader.feed(piece)
    while @features.size < @reader.feature_names.size { @add_feature() }

    for at, row in rows {
      invariant @samples.size + rows.size - at == @reader.rows.size

      @add(row)
    }
  }

  @divide()
}

pub fn Production.set_plan(edit self, take plan: Plan) {
  claim @has_grown_from(old self) and @samples == old @samples and identical(@reader, old @reader)
  claim @is_divided() and identical(@plan, plan)

  @plan = plan
  @divide()
}

fn Production.divide(edit self) {
  claim identical(self, Production { ..old self, features: @features })
  claim @has_grown_from(old self) and @is_divided()

  for edit feature in @features {
    feature.divide(phases.lay_out(feature.name, @plan, @timeline))
  }
}

// Whether a phase that has samples started in this file, and not before its first sample.
pub fn Production.has_start_of(self, span: Span) -> Bool {
  span.start is some(start) and (span.first > 0 or @timeline.times.first() == start.time)
}

// Why a phase can't start at a sample, with the first line that's in the way.
pub type NoStart = has_no_time(line: Int) | already_reached(line: Int)

// The time at which a phase would start, if this sample would then be its first.
pub fn Production.start_time(self, sample: Size) -> Time {
  require sample < @samples.size
  claim succeeds
    == (labels.time_of(@samples[sample].label) is some(time)
      and every earlier in 0..sample { not @timeline.has_reached(earlier, time) })
  claim if succeeds { labels.time_of(@samples[sample].label) == result }

  time = labels.time_of(@samples[sample].label) else fail NoStart.has_no_time(@samples[sample].line)
  first = @timeline.first_from(time)
  if first < sample { fail NoStart.already_reached(@samples[first].line) }
  time
}

pub fn Production.alarm_count(self) -> Int { @features.sum(feature => feature.chart.alarm_count()) }

// Whether the rules call for this alarm.
pub spec fn Production.calls_for(self, alarm: Raised) -> Bool {
  @features.get(alarm.place.feature) is some(feature) and is_called_for(alarm, feature)
}

spec fn is_called_for(alarm: Raised, feature: Feature) -> Bool {
  any point, sample in feature.samples {
    sample.index == alarm.place.sample and feature.chart.calls_for(alarm.pattern, point)
  }
}

// Every alarm, in the order of their places and then of their patterns.
pub fn Production.all_alarms(self) -> List<Raised> {
  // It has each alarm once and no others, and they're as many as the top of the screen counts.
  claim every alarm: Raised { result.has(alarm) == @calls_for(alarm) }
  claim result.all_distinct(alarm => alarm) and result.size == @alarm_count()
  claim every at, later in result {
    every earlier in result[..at] {
      is_after(later.place, earlier.place)
        or (later.place == earlier.place and Int(later.pattern) > Int(earlier.pattern))
    }
  }

  var alarms = List<Raised>()
  for at, feature in @features {
    invariant alarms.size == @features[..at].sum(done => done.chart.onset_count())
    invariant alarms.all_distinct(alarm => alarm)
    invariant every alarm: Raised {
      alarms.has(alarm) == (alarm.place.feature < at and @calls_for(alarm))
    }

    alarms.append(alarms_of(feature, at))
  }

  alarms.sort_by(alarm => (alarm.place, Int(alarm.pattern)))
  alarms
}

fn alarms_of(feature: Feature, at: Size) -> List<Raised> {
  claim every alarm: Raised {
    result.has(alarm) == (alarm.place.feature == at and is_called_for(alarm, feature))
  }

  claim result.all_distinct(alarm => alarm) and result.size == feature.chart.onset_count()

  feature.chart.all_alarms().map(alarm => Raised {
    place: Place { sample: feature.samples[alarm.raised].index, feature: at },
    pattern: alarm.pattern,
  })
}

// Whether the rules call for an alarm at this place.
pub spec fn Production.raises(self, place: Place) -> Bool {
  @features.get(place.feature) is some(feature) and feature.raises_at(place.sample)
}

// The next place that raised an alarm. After none, that's the first.
pub fn Production.alarm_after(self, place: Place?) -> Place? {
  claim if result is some(next) { @raises(next) and is_after(next, place) }
  claim every other: Place {
    if @raises(other) and is_after(other, place) {
      result is some(next) and not is_after(next, other)
    }
  }

  var found = List<Place>()
  for at, feature in @features {
    invariant every next in found { @raises(next) and is_after(next, place) }
    invariant every other: Place {
      if other.feature < at and @raises(other) and is_after(other, place) {
        any next in found { not is_after(next, other) }
      }
    }

    from = if place is some(start) {
      start.sample + if at > start.feature { 0 } else { 1 }
    } else {
      0
    }

    if feature.raised_from(from) is some(sample) { found.push(Place { sample, feature: at }) }
  }

  found.min()
}

// The previous place that raised an alarm. Before none, that's the last.
pub fn Production.alarm_before(self, place: Place?) -> Place? {
  claim if result is some(previous) { @raises(previous) and is_before(previous, place) }
  claim every other: Place {
    if @raises(other) and is_before(other, place) {
      result is some(previous) and not is_before(previous, other)
    }
  }

  start = place else Place { sample: @samples.size, feature: 0 }
  var found = List<Place>()
  for at, feature in @features {
    invariant every previous in found { @raises(previous) and is_before(previous, place) }
    invariant every other: Place {
      if other.feature < at and @raises(other) and is_before(other, place) {
        any previous in found { not is_before(previous, other) }
      }
    }

    until = start.sample + if at < start.feature { 1 } else { 0 }
    if feature.raised_until(until) is some(sample) { found.push(Place { sample, feature: at }) }
  }

  found.max()
}

fn Production.add_feature(edit self) {
  proved require @features.size < @reader.feature_names.size
  claim @has_grown_from(old self)

  name = @reader.feature_names[@features.size]
  proof none_before_its_header(@features.size, @reader.rows[..@samples.size])
  @features.push(Feature.new(name))
}

fn Production.add(edit self, row: Row) {
  proved require @reader.rows.get(@samples.size) == row and row.is_sound(@features.size)
  claim @samples.size == old @samples.size + 1 and @features.size == old @features.size
  claim @has_grown_from(old self)

  sample = Frozen.of(Sample { index: @samples.size, line: row.line, label: row.label })
  add_readings(edit @features, sample, row)
  @samples.push(sample)
  @timeline.add(labels.time_of(row.label))
}

fn add_readings(edit features: List<Feature>, sample: Frozen<Sample>, row: Row) {
  proved require row.is_sound(features.size)
  proved require every feature in features {
    every earlier in feature.samples { earlier.index < sample.index }
  }

  claim features.size == old features.size
  claim every at, feature in features {
    has_added((old features)[at], feature, sample, row.value_of(at))
  }

  for done, reading in row.readings {
    invariant every at, feature in features {
      has_added(
        (old features)[at],
        feature,
        sample,
        if row.readings[..done].any(earlier => earlier.feature == at) {
          row.value_of(at)
        } else {
          none
        },
      )
    }

    features[reading.feature].add(sample, reading.value)
  }
}

spec fn has_added(
  before: Feature,
  after: Feature,
  sample: Frozen<Sample>,
  reading: Value?,
) -> Bool {
  value = reading else return identical(after, before)
  after.name == before.name
    and after.samples == before.samples + [sample]
    and after.chart.values == before.chart.values + [value]
}

proof fn none_before_its_header(feature: Int, rows: [Row]) {
  require every row in rows { row.is_sound(feature) }
  claim readings_of(feature, rows).is_empty()
}
