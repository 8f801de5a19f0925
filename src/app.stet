// The state of the interface, and what the inspector can do to it. There are no ports here.
import ./baselines { Baseline, Proposal }
import ./feature { Feature }
import ./follower { Update }
import ./notebook { Change, Notebook, Trouble }
import ./plot { Window }
import ./production { Place, Production }
import ./rules { Alarm }

const max_sample_width = 4

pub type Mode =
  | browsing
  // One end of a baseline has been marked, and the current sample is the other.
  | picking(from: Size)
  // There's a proposal for each feature.
  | confirming(proposals: List<Proposal>)
  | explaining

pub type Scope = all_features | selected_feature

pub type App {
  pub readonly file_name: Text,
  pub readonly production: Production,
  pub readonly mode: Mode = :browsing,
  // The feature that the keys act on.
  pub readonly selected: Size = 0,
  // The sample that's being looked at, or none while the charts follow the newest one.
  pub readonly cursor: Size? = none,
  sample_width: Int = 2,
  // Why the measurement file can't be read just now.
  pub file_trouble: Text? = none,
  // Why what's in the open dialog couldn't be saved.
  pub readonly save_trouble: Text? = none,
  // What has just happened. It's shown until the next key.
  pub notice: Text = "",
}

pub fn App.new(file_name: Str, saved: Notebook) -> App {
  App { file_name, production: Production.new(saved.baselines) }
}

pub fn App.receive(edit self, update: Update) {
  @file_trouble = none
  match update {
    :unchanged => {}
    :grown(added) => @production.feed(added)
    :replaced(contents) => {
      // No position in the old file means anything in the new one.
      @close()
      (@selected, @cursor) = (0, none)
      @production = Production.new(@production.baselines)
      @production.feed(contents)
      @notice = "The file was replaced or edited, so it has been read again."
    }
  }
}

// The sample under the cursor, or else the newest.
pub fn App.current_sample(self) -> Size? { @cursor else Size.of(@production.samples.size - 1) }

// There's a feature once there's a sample, since the header comes first.
pub fn App.feature(self) -> read Feature { @production.features[@selected] }

// The selected feature's point in the current sample, if it was measured there.
pub fn App.current_point(self) -> Size? {
  sample = try @current_sample()
  @feature().point_of(sample)
}

pub fn App.current_alarms(self) -> List<Alarm> {
  point = @current_point() else return []
  @feature().chart.alarms_at(point)
}

// The samples that fit in this many columns, with the cursor in the middle if it can be.
pub fn App.window(self, columns: Int) -> Window {
  count = @production.samples.size
  span = columns / @sample_width
  last_start = max(count - span, 0)
  first = if @cursor is some(at) { (at - span / 2).clamp(0, last_start) } else { last_start }
  Window { first, end: min(first + span, count), sample_width: @sample_width, cursor: @cursor }
}

// The first step back from following only stops at the newest sample.
pub fn App.move_cursor(edit self, by: Int) {
  count = @production.samples.size
  if count > 0 { @cursor = ((@cursor else count) + by).clamp(0, count - 1) }
}

pub fn App.go_to_start(edit self) { @move_cursor(-@production.samples.size) }

pub fn App.follow(edit self) { @cursor = none }

pub fn App.move_selection(edit self, by: Int) {
  count = @production.features.size
  if count > 0 { @selected = (@selected + by).floor_mod(count) }
}

pub fn App.stretch(edit self, by: Int) {
  @sample_width = (@sample_width + by).clamp(1, max_sample_width)
}

pub fn App.close(edit self) { (@mode, @save_trouble) = (:browsing, none) }

// The first and the last sample of the baseline that's being picked.
pub fn App.picked(self) -> (Size, Size)? {
  :picking(from) = @mode else return none
  to = try @current_sample()
  (min(from, to), max(from, to))
}

// Marks one end of a baseline, or the other.
pub fn App.mark_baseline(edit self) {
  if @picked() is some((first, last)) {
    @mode =
      :confirming(@production.features.map(feature => baselines.propose(feature, first, last)))
  } else if @current_sample() is some(sample) {
    (@mode, @cursor) = (:picking(sample), sample)
  }
}

// Limits aren't used until they're saved, so a restart can't bring back older ones.
pub fn App.accept_baseline(edit self, scope: Scope, save: fn(Change) -> Notebook fails Trouble) {
  chosen = @usable_baselines(scope)
  if chosen.is_empty() {
    @notice = "No limits were set."
    return @close()
  }

  _ = save(:set_baselines(chosen)) catch trouble {
    @save_trouble = trouble.message
    return
  }

  for name, baseline in chosen { @production.set_baseline(name, baseline) }
  @close()
  @follow()
  @notice = "Limits set for {chosen.keys().join(", ")}."
}

fn App.usable_baselines(self, scope: Scope) -> Map<Text, Baseline> {
  :confirming(proposals) = @mode else panic("a baseline is accepted from its dialog")
  var chosen = Map<Text, Baseline>()
  for at, proposal in proposals {
    if proposal is :usable(baseline, _) and (scope is :all_features or at == @selected) {
      chosen[@production.features[at].name] = baseline
    }
  }

  chosen
}

// This stops the cursor, so that the explanation doesn't change while it's being read.
pub fn App.explain(edit self) {
  if @current_alarms().is_empty() {
    @notice = "There's no alarm at this point."
  } else {
    (@mode, @cursor) = (:explaining, @current_sample())
  }
}

fn App.place(self) -> Place? { Place { sample: try @cursor, feature: @selected } }

// Past the last alarm, this goes round to the first.
pub fn App.next_alarm(edit self) {
  @jump(
    @production.alarm_after(@place()),
    @production.alarm_after(none),
    "Back at the first alarm.",
  )
}

pub fn App.previous_alarm(edit self) {
  @jump(
    @production.alarm_before(@place()),
    @production.alarm_before(none),
    "Back at the last alarm.",
  )
}

fn App.jump(edit self, target: Place?, wrapped: Place?, wrap_notice: Str) {
  place = target else wrapped else {
    @notice = "There are no alarms."
    return
  }

  if target is none { @notice = wrap_notice }
  (@cursor, @selected) = (place.sample, place.feature)
}
