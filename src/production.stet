// All that the measurement file has said so far, judged by the baselines that were chosen.
import ./baselines { Baseline }
import ./feature { Feature, Sample }
import ./gauge_file { Reader, Row }

// A place on the charts. Places go in the file's order, by sample and then by feature.
pub data Place { sample: Size, feature: Size }

Place is Ordered

pub type Production {
  pub readonly reader: Reader,
  pub readonly samples: List<Frozen<Sample>> = [],
  pub readonly features: List<Feature> = [],
  // These go by the feature's name, and may include features that this file doesn't have.
  pub readonly baselines: Map<Text, Baseline>,
}
  // Each chart's limits are those of the baseline that was chosen for it.
  claim every feature in @features { feature.chart.limits == @baselines.get(feature.name)?.limits }

// A long file is read in pieces, so that its rows aren't all in memory at once.
const piece_bytes = 1 << 16

pub fn Production.new(take baselines: Map<Text, Baseline>) -> Production {
  claim identical(result.baselines, baselines)

  Production { reader: Reader.new(), baselines }
}

pub fn Production.feed(edit self, bytes: [u8]) {
  // Nothing that the gauge writes changes a baseline.
  claim identical(@baselines, old @baselines)

  for piece in bytes.chunks(piece_bytes) {
    rows = @reader.feed(piece)
    for at in @features.size..@reader.feature_names.size { @add_feature(@reader.feature_names[at]) }
    for row in rows { @add(row) }
  }
}

pub fn Production.set_baseline(edit self, name: Str, baseline: Baseline) {
  claim @baselines.get(name) == baseline
  claim every other: Text {
    other == name or @baselines.get(other) == (old @baselines).get(other)
  }

  @baselines[name] = baseline
  for edit feature in @features {
    if feature.name == name { feature.set_limits(baseline.limits) }
  }
}

pub fn Production.alarm_count(self) -> Int { @features.sum(feature => feature.chart.alarm_count()) }

// The next place that raised an alarm. After none, that's the first.
pub fn Production.alarm_after(self, place: Place?) -> Place? {
  var found = List<Place>()
  for at, feature in @features {
    from = if place is some(start) {
      start.sample + if at > start.feature { 0 } else { 1 }
    } else {
      0
    }

    if feature.chart.raised_from(feature.points_before(from)) is some(point) {
      found.push(Place { sample: feature.samples[point].index, feature: at })
    }
  }

  found.min()
}

// The previous place that raised an alarm. Before none, that's the last.
pub fn Production.alarm_before(self, place: Place?) -> Place? {
  start = place else Place { sample: @samples.size, feature: 0 }
  var found = List<Place>()
  for at, feature in @features {
    until = start.sample + if at < start.feature { 1 } else { 0 }
    if feature.chart.raised_until(feature.points_before(until)) is some(point) {
      found.push(Place { sample: feature.samples[point].index, feature: at })
    }
  }

  found.max()
}

fn Production.add_feature(edit self, name: Str) {
  var feature = Feature.new(name)
  if @baselines.get(name) is some(baseline) { feature.set_limits(baseline.limits) }
  @features.push(feature)
}

fn Production.add(edit self, row: Row) {
  sample = Frozen.of(Sample { index: @samples.size, line: row.line, label: row.label })
  for reading in row.readings { @features[reading.feature].add(sample, reading.value) }
  @samples.push(sample)
}

test "a blank cell leaves a gap in just that feature" {
  var production = Production.new(Map())
  production.feed("n,a,b\n1,1.25,\n2,,5\n3,3,6\n")
  expect production.features[0].chart.values == [1.25, 3]
  expect production.features[0].value_text(1) == "3.00"
  expect production.features[1].samples.map(sample => sample.line) == [3, 4]
  expect production.features[0].points_before(2) == 1
}
