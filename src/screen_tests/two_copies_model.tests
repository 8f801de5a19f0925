// A model of copies that share their notes, written from README.md. It has bore's phases by the
// sample that each starts at, or 0 for the first, and knows a baseline by its samples.
import ../testing/bench { Bench }
import ../testing/gauge_lines { dated_file, tool_change_lines }
import ../testing/keystrokes { picking, starting, to_sample }

data Stage { name: Text = "", baseline: (Int, Int)? = none, is_carried_over: Bool = false }
type Stages = Map<Int, Stage>
type SampleNumber = Int where 1 <= it <= 8
type SharedDeed = start | remove | pick(to: SampleNumber)
type SharedDeeds = List<(Bool, SampleNumber, SharedDeed)> where 6 <= it.size <= 14

fn stage_at(stages: Stages, sample: Int) -> Int {
  stages.keys().filter(start => start <= sample).max() else panic("there's a first")
}

fn start_stage(edit saved: Stages, shown: Stages, sample: Int, name: Str) {
  in_force = saved[stage_at(saved, sample - 1)].baseline
  fresh = Stage { baseline: in_force, is_carried_over: in_force is not none }
  kept = if saved.get(sample)?.baseline is none {
    shown.get(sample) else fresh
  } else {
    saved[sample]
  }

  saved[sample] = Stage { ..kept, name }
}

// Returns false if the samples are in several phases.
fn pick_stage(edit saved: Stages, shown: Stages, first: Int, last: Int) -> Bool {
  var start = stage_at(saved, last)
  if start > first { return false }
  if stage_at(shown, last) <= first { start = max(start, stage_at(shown, last)) }
  saved[start] = Stage { name: (saved.get(start) else shown[start]).name, baseline: (first, last) }
  true
}

fn minute_of(label: Str) -> Int { label[14..16].to_int() else panic("it has a time") }

fn Bench.stages(self) -> Stages {
  Map.of(@app.feature().spans, span => {
    baseline =
      span.phase.baseline.map(used => (minute_of(used.first_label), minute_of(used.last_label)))
    stage = Stage { name: span.phase.name, baseline, is_carried_over: span.phase.is_carried_over }
    (span.start.map(start => minute_of(start.time)) else 0, stage)
  })
}

test "two copies set limits and start phases by what's saved" (deeds: SharedDeeds) {
  contents = dated_file(tool_change_lines[..9])
  var benches = [Bench.new(contents, (80, 12)), Bench.new(contents, (80, 12))]
  var restarted = Bench.new(""), saved: Stages = Map.of_pairs([(0, Stage {})])
  for number, (is_second, sample, deed) in deeds {
    edit bench = benches[if is_second { 1 } else { 0 }]
    bench.saved = restarted.saved
    var shown = bench.stages()
    match deed {
      :start => {
        _ = bench.press("{starting(sample, "tool {number}")}o")
        start_stage(edit saved, shown, sample, "tool {number}")
      }
      :pick(to) => {
        (first, last) = (min(sample, to), max(sample, to) + 1)
        is_set = pick_stage(edit saved, shown, first, last)
        screen = bench.press("{picking(first, last)}o")
        expect screen.contains(if is_set { "Limits set for bore." } else { "several phases" })
      }
      :remove => {
        start = stage_at(shown, sample)
        if start == 0 { continue }
        _ = bench.press("{to_sample(sample)}x\r")
        _ = (saved.swap_remove(start), shown.swap_remove(start))
      }
    }

    expect bench.stages() == if deed is :remove { shown } else { saved }
    restarted.saved = bench.saved
    restarted.restart(contents)
    expect restarted.stages() == saved and restarted.limits(1, 0) == "none"
  }
}
