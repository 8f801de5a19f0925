// The phases of a feature's history, and where they fall in a file.
import ./baselines { Baseline }
import ./labels { Time }
import ./limits { Limits }
import ./timeline { Timeline }

// Says which phase is meant. A feature's first phase has no start, and goes by the feature's name.
pub data Start { feature: Text, time: Time }

// A baseline that's carried over is a copy of the one that was in force where the phase started.
pub data Phase { name: Text, baseline: Baseline?, is_carried_over: Bool = false }

// It takes the other's name, and keeps its own limits if it has any.
pub fn Phase.renamed_as(self, other: Phase) -> Phase {
  if @baseline is none { other } else { Phase { ..self, name: other.name } }
}

pub fn Phase.describe_baseline(self) -> Text? {
  "{if @is_carried_over { "carried over from" } else { "baseline" }} {(try @baseline).describe()}"
}

// Every feature's phases after its first.
pub type Phases = Map<Start, Phase>

// All the phases and limits that have been chosen, even for features that the file doesn't have. A
// first phase has only a baseline, which goes by its feature's name.
pub data Plan { first_baselines: Map<Text, Baseline> = Map(), later_phases: Phases = Map() }

pub fn Plan.is_empty(self) -> Bool { @first_baselines.is_empty() and @later_phases.is_empty() }

pub fn Plan.without(self, start: Start) -> Plan {
  claim identical(result.first_baselines, @first_baselines)
  claim every other: Start {
    result.later_phases.get(other) == if other == start { none } else { @later_phases.get(other) }
  }

  var plan = copy self
  _ = plan.later_phases.swap_remove(start)
  plan
}

// A phase as it falls in the file, from the sample `first` up to the next phase's. The first phase
// has no start, and its name is empty.
pub data Span { start: Start?, phase: Phase, first: Size }

pub fn Span.limits(self) -> Limits? { @phase.baseline?.limits }

pub fn Span.describe(self) -> Text {
  if @start is none { "the first phase" } else { "the phase \"{@phase.name}\"" }
}

pub fn first_span(take baseline: Baseline?) -> Span {
  Span { start: none, phase: Phase { name: "", baseline }, first: 0 }
}

// The limits that a new phase would carry over.
pub fn Plan.in_force(self, start: Start) -> Baseline? {
  claim is_in_force(result, start, self)

  earlier =
    @later_phases.keys().filter(other => other.feature == start.feature and other.time < start.time)
  last = earlier.max_by(other => other.time) else return @first_baselines.get(start.feature)
  @later_phases[last].baseline
}

// They're the limits of the last phase that starts before this one.
pub spec fn is_in_force(limits: Baseline?, start: Start, plan: Plan) -> Bool {
  (first, phases) = (plan.first_baselines.get(start.feature), plan.later_phases)
  (if not phases.any((other, _) => comes_before(other, start)) { limits == first })
    and every last, before in phases {
      if comes_before(last, start)
          and not phases.any(
            (other, _) => comes_before(last, other) and comes_before(other, start)
          ) {
        limits == before.baseline
      }
    }
}

spec fn comes_before(a: Start, b: Start) -> Bool { a.feature == b.feature and a.time < b.time }

// All of one feature's phases, oldest first, whether or not they have any samples.
pub fn lay_out(feature: Str, plan: Plan, timeline: Timeline) -> List<Span> {
  claim are_spans(result) and is_layout(result, feature, plan, timeline)
  claim every span in result {
    if span.start is some(start) { start.feature == feature }
  }

  starts = starts_of(feature, plan.later_phases)
  spans = List.filled_by(starts.size + 1, at => {
    start = starts.get(at - 1) else return first_span(plan.first_baselines.get(feature))
    Span { start, phase: plan.later_phases[start], first: timeline.first_from(start.time) }
  })

  prove every later in 1..spans.size {
    every earlier in 1..later { spans[earlier].first <= spans[later].first }
  } by {
    timeline.keeps_order(starts[earlier - 1].time, starts[later - 1].time)
  }

  spans
}

fn starts_of(feature: Str, phases: Phases) -> List<Start> {
  claim every start: Start {
    result.has(start) == (start.feature == feature and phases.has(start))
  }

  claim every later in 0..result.size {
    every earlier in 0..later { result[earlier].time < result[later].time }
  }

  phases.keys().filter(start => start.feature == feature).sorted_by(start => start.time)
}

// Every sample is in one span.
pub spec fn are_spans(spans: [Span]) -> Bool {
  spans.size > 0 and spans[0].first == 0 and every later, span in spans {
    every earlier in 0..later { spans[earlier].first <= span.first }
  }
}

// These are just the feature's phases, in order, and each begins at the first sample that has
// reached its start. So a sample is in the last that starts at or before its time.
pub spec fn is_layout(spans: [Span], feature: Str, plan: Plan, timeline: Timeline) -> Bool {
  opaque

  spans.first() is some(oldest)
    and oldest.start is none
    and oldest.phase.baseline == plan.first_baselines.get(feature)
    and (every start: Start {
      if start.feature == feature and plan.later_phases.has(start) {
        any span in spans { span.start == start }
      }
    })
    and every at in 1..spans.size {
      spans[at].start is some(start)
        and start.feature == feature
        and plan.later_phases.get(start) == spans[at].phase
        and (if spans[at - 1].start is some(earlier) { earlier.time < start.time })
        and every sample in 0..timeline.sample_count {
          (sample >= spans[at].first) == timeline.has_reached(sample, start.time)
        }
    }
}
