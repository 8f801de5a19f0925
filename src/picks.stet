// Which phase a baseline is for. That's asked twice, since another copy of the program may start or
// remove a phase while the dialog is open.
//
// 1. The dialog asks `charted_phase`, which looks at where the points are on this copy's chart.
// 2. Accepting the baseline makes a `Pick`, which keeps just the times of its first and last
//    points.
// 3. The save calls `apply`, which finds its phase by those times among the phases that are saved
//    by then, and says which phases got limits. That's what the inspector is told.
//
// `lies_where_charted` proves that the chart and the times give one answer for the same phases.
import ./baselines { Baseline }
import ./feature { Feature }
import ./history { Subject }
import ./labels { Time }
import ./phases { Phase, Phases, Plan, Start }
import ./production { Production }
import ./timeline { Timeline }

// `from` and `to` are the times that its first and last points count as having, if the file has
// any.
pub data Pick { baseline: Baseline, from: Time?, to: Time? }

// They go by their features' names.
pub type Picks = Map<Text, Pick>

type Target = first | later(Start) | several

// The phase that a stretch would be the baseline of, if its points are all in one.
pub fn charted_phase(feature: Feature, first: Size, last: Size) -> Size? {
  claim every phase: Size { (result == phase) == is_all_in(feature, first, last, phase) }

  (start, end) = (feature.points_before(first), feature.points_before(last + 1))
  if start >= end { return none }
  phase = feature.phase_of_sample(feature.samples[start].index)
  if feature.phase_of_sample(feature.samples[end - 1].index) == phase { phase } else { none }
}

// This is none if the feature has no points from the sample `first` to `last`.
pub fn Pick.of(
  baseline: Baseline,
  feature: Feature,
  first: Size,
  last: Size,
  timeline: Timeline,
) -> Pick? {
  claim if result is some(pick) { pick.baseline == baseline }

  (start, end) = (feature.points_before(first), feature.points_before(last + 1))
  if start >= end { return none }
  Pick {
    baseline,
    from: timeline.times.get(feature.samples[start].index),
    to: timeline.times.get(feature.samples[end - 1].index),
  }
}

// A file with no times is all in the newest phase.
fn has_reached(time: Time?, start: Start) -> Bool { start.time <= (time else return true) }

// The feature's phase that has all of the points.
fn Pick.phase_in(self, feature: Str, phases: Phases) -> Target {
  claim (result is :first) == @lies_in(feature, none, phases)
  claim every start: Start {
    (result == :later(start)) == (phases.has(start) and @lies_in(feature, start, phases))
  }

  reached = phases.keys().filter(start => start.feature == feature and has_reached(@to, start))
  latest = reached.max_by(start => start.time) else return :first
  if has_reached(@from, latest) { :later(latest) } else { :several }
}

// It goes by the saved phases, except that it brings back one that another copy has removed, if the
// inspector was shown the points in that one and no saved phase has taken them.
fn Pick.target(self, feature: Str, saved: Phases, shown: Phases) -> Target {
  // It's the latest phase that could get it, if any could.
  claim if result is :later(own) { @could_set(feature, own, saved, shown) }
  claim every start: Start {
    if @could_set(feature, start, saved, shown) { result is :later(own) and start.time <= own.time }
  }

  claim result is :later(_) or (result is :first) == @lies_in(feature, none, saved)

  found = @phase_in(feature, saved)
  :later(seen) = @phase_in(feature, shown) else return found
  match found {
    :first => :later(seen)
    :later(start) => :later(if start.time < seen.time { seen } else { start })
    :several => :several
  }
}

// The part of the plan that these picks replace.
fn assign(picks: Picks, saved: Phases, shown: Phases) -> Plan {
  claim every feature: Text {
    result.first_baselines.get(feature)
      == if picks.get(feature) is some(pick) and pick.target(feature, saved, shown) is :first {
        some(pick.baseline)
      } else {
        none
      }
  }

  claim every start: Start {
    if picks.get(start.feature) is some(pick)
        and pick.target(start.feature, saved, shown) == :later(start) {
      (saved.get(start) else shown.get(start)) is some(there)
        and result.later_phases.get(start) == Phase { name: there.name, baseline: pick.baseline }
    } else {
      not result.later_phases.has(start)
    }
  }

  var assigned = Plan {}
  for feature, pick in picks {
    invariant every start: Start {
      if not _rest.has(start.feature) and is_assigned(picks, start, saved, shown) {
        picks.get(start.feature) is some(done)
          and (saved.get(start) else shown.get(start)) is some(there)
          and assigned.later_phases.get(start)
            == Phase { name: there.name, baseline: done.baseline }
      } else {
        not assigned.later_phases.has(start)
      }
    }

    match pick.target(feature, saved, shown) {
      :first => assigned.first_baselines[feature] = pick.baseline
      :later(start) => {
        name = (saved.get(start) else shown[start]).name
        assigned.later_phases[start] = Phase { name, baseline: pick.baseline }
      }
      :several => {}
    }
  }

  assigned
}

// Gives each baseline to its phase, and returns the phases that got one.
pub fn apply(picks: Picks, shown: Phases, edit plan: Plan) -> List<Subject> {
  claim every feature: Text {
    is_first_set(
      (old plan.first_baselines).get(feature),
      plan.first_baselines.get(feature),
      feature,
      picks,
      plan.later_phases,
    )
  }

  claim every start: Start {
    is_later_set((old plan.later_phases).get(start), start, picks, shown, plan.later_phases)
  }

  assigned = assign(picks, plan.later_phases, shown)
  for feature, baseline in assigned.first_baselines { plan.first_baselines[feature] = baseline }
  for start, phase in assigned.later_phases { plan.later_phases[start] = phase }
  prove every feature: Text {
    plan.first_baselines.get(feature)
      == (assigned.first_baselines.get(feature) else (old plan.first_baselines).get(feature))
  }

  prove every start: Start {
    plan.later_phases.get(start)
      == (assigned.later_phases.get(start) else (old plan.later_phases).get(start))
  }

  prove every feature: Text {
    if picks.get(feature) is some(pick) {
      assigned.first_baselines.has(feature) == pick.lies_in(feature, none, plan.later_phases)
    }
  } by {
    if picks.get(feature) is some(pick) {
      pick.lies_in_target(feature, old plan.later_phases, shown, plan.later_phases)
    }
  }

  prove every start: Start {
    if picks.get(start.feature) is some(pick) {
      assigned.later_phases.has(start)
        == (pick.lies_in(start.feature, start, plan.later_phases)
          and ((old plan.later_phases).has(start)
            or (shown.has(start) and pick.lies_in(start.feature, start, shown))))
    }
  } by {
    if picks.get(start.feature) is some(pick) {
      pick.lies_in_target(start.feature, old plan.later_phases, shown, plan.later_phases)
    }
  }

  assigned.first_baselines.keys().map(feature => Subject.baseline(feature))
    + assigned.later_phases.keys().map(start => Subject.phase_baseline(start))
}

// A first phase gets a baseline just if it has all of the points, by the phases that are then
// saved.
pub spec fn is_first_set(
  before: Baseline?,
  after: Baseline?,
  feature: Text,
  picks: Picks,
  saved: Phases,
) -> Bool {
  if picks.get(feature) is some(pick) and pick.lies_in(feature, none, saved) {
    after == pick.baseline
  } else {
    after == before
  }
}

// So does a later one, which keeps its name. One that was removed comes back if it was shown to
// have them too.
pub spec fn is_later_set(
  before: Phase?,
  start: Start,
  picks: Picks,
  shown: Phases,
  saved: Phases,
) -> Bool {
  after = saved.get(start)
  if picks.get(start.feature) is some(pick) and pick.lies_in(start.feature, start, saved) {
    if before is some(there) {
      return after == Phase { name: there.name, baseline: pick.baseline }
    }

    if shown.get(start) is some(removed) and pick.lies_in(start.feature, start, shown) {
      return after == Phase { name: removed.name, baseline: pick.baseline }
    }
  }

  after == before
}

spec fn is_assigned(picks: Picks, start: Start, saved: Phases, shown: Phases) -> Bool {
  picks.get(start.feature) is some(pick)
    and pick.target(start.feature, saved, shown) == :later(start)
}

pub spec fn is_all_in(feature: Feature, first: Int, last: Int, phase: Int) -> Bool {
  (any sample in feature.samples { first <= sample.index <= last })
    and every sample in feature.samples {
      if first <= sample.index <= last { feature.is_in(sample.index, phase) }
    }
}

// All of the points have reached this start, and none has reached a later one of the feature's.
pub spec fn Pick.lies_in(self, feature: Str, start: Start?, phases: Phases) -> Bool {
  opaque

  (if start is some(own) {
    own.feature == feature and has_reached(@from, own) and has_reached(@to, own)
  })
    and every other, _ in phases {
      if other.feature == feature and has_reached(@to, other) {
        start is some(own) and other.time <= own.time
      }
    }
}

spec fn Pick.could_set(self, feature: Str, start: Start, saved: Phases, shown: Phases) -> Bool {
  @lies_in(feature, start, saved)
    and (saved.has(start) or (shown.has(start) and @lies_in(feature, start, shown)))
}

// Once it's saved, a pick lies in its target, and in no other phase that could have got it.
proof fn Pick.lies_in_target(self, feature: Str, saved: Phases, shown: Phases, after: Phases) {
  require every start: Start {
    if start.feature == feature {
      after.has(start) == (saved.has(start) or @target(feature, saved, shown) == :later(start))
    }
  }

  claim (@target(feature, saved, shown) is :first) == @lies_in(feature, none, after)
  claim every start: Start {
    (@target(feature, saved, shown) == :later(start))
      == (@lies_in(feature, start, after)
        and (saved.has(start) or (shown.has(start) and @lies_in(feature, start, shown))))
  }
}

// Whatever the phases turn out to be, a pick lies in just the one that its points are charted in.
// So it ties the claim of `charted_phase` to those of `apply`.
pub proof fn lies_where_charted(
  production: Production,
  at: Size,
  baseline: Baseline,
  first: Size,
  last: Size,
  phase: Size,
) {
  require production.is_up_to_date()
  require at < production.features.size and phase < production.features[at].spans.size

  spec feature = production.features[at]
  claim is_all_in(feature, first, last, phase)
    == (Pick.of(baseline, feature, first, last, production.timeline) is some(pick)
      and pick.lies_in(feature.name, feature.spans[phase].start, production.plan.later_phases))

  if Pick.of(baseline, feature, first, last, production.timeline) is some(pick) {
    spec from = feature.samples[feature.points_before(first)].index
    spec to = feature.samples[feature.points_before(last + 1) - 1].index
    prove every later in 1..feature.spans.size {
      feature.spans[later].start is some(start)
        and start.feature == feature.name
        and production.plan.later_phases.has(start)
        and has_reached(pick.from, start) == (feature.spans[later].first <= from)
        and has_reached(pick.to, start) == (feature.spans[later].first <= to)
    }

    prove pick.lies_in(feature.name, feature.spans[phase].start, production.plan.later_phases)
      == (feature.is_in(from, phase) and feature.is_in(to, phase))
  }
}
