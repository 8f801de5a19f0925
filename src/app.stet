// The state of the interface, and what the inspector can do to it. There are no ports here.
import unicode
import ./anchors { Anchor, names, remembers_all }
import ./baselines { Proposal, is_made_of, picked_points }
import ./feature { Feature }
import ./follower { Update }
import ./labels { Time }
import ./notebook { Change, Notebook, Saved, text_on }
import ./notices
import ./phases { Plan, Span, Start }
import ./picks { Pick, Picks }
import ./pinboard { Pinboard }
import ./plot { Window }
import ./production { Place, Production, is_after, is_before }
import ./report { Report }
import ./rules { Alarm }
import ./trouble { Trouble }

pub const default_report_name = "alarms.csv"

const max_sample_width = 4

type SampleWidth = Int where 1 <= it <= max_sample_width

pub type Mode =
  | browsing
  // One end of a baseline has been marked, and the current sample is the other.
  | picking(from: Size)
  // There's a proposal for each feature, from these samples. Which phase it's for isn't kept, since
  // a file's first time, or another copy's save, can change that while the dialog is open.
  | confirming(first: Size, last: Size, proposals: List<Proposal>)
  | explaining
  // The note's text is in the App's `draft`. `was` is what had been saved when it was opened.
  | noting(measurement: Anchor, was: Text, title: Text)
  // The phase's name is typed into `draft`, and then its features are chosen.
  | naming(NewPhase)
  | scoping(NewPhase)
  | removing(Start)
  // The report's file name is typed into `draft`.
  | reporting
  | reading(Page)

// This has no position in the file, so it still holds if that's replaced.
pub data NewPhase { time: Time, features: List<Text>, selected: Text }

pub type Page = help | problems | notes | phases

pub type Scope = all_features | selected_feature

// Saves a change in the notes file.
pub type Save = fn(Change) -> Saved fails Trouble

// Takes the name that was typed and the report's text, and returns where it put that.
pub type WriteReport = fn(Str, Str) -> Text fails Trouble

pub type App {
  pub readonly file_name: Text,
  pub readonly production: Production,
  pub readonly pinboard: Pinboard,
  pub readonly mode: Mode = :browsing,
  // The feature that the keys act on.
  pub readonly selected: Size = 0,
  // The feature to select again, once a file that has been replaced names its features.
  reselect: Text? = none,
  // The sample that's being looked at, or none while the charts follow the newest one.
  pub readonly cursor: Size? = none,
  sample_width: SampleWidth = 2,
  // Whether the selected feature has the screen to itself, along with its moving range chart.
  pub is_zoomed: Bool = false,
  // Why the measurement file or the notes can't be read just now.
  pub file_trouble: Text? = none,
  pub draft: Text = "",
  // Why what's in the open dialog couldn't be saved.
  pub readonly save_trouble: Text? = none,
  // What has just happened. It's shown for a few seconds, or until the next key.
  pub notice: Text = "",
}
  claim @production.is_up_to_date()
  claim if @cursor is some(at) { at < @production.samples.size }
  // A note is on the measurement that it names whenever that's in the file, and never on another.
  claim @pinboard.matches(@production)
  // Nothing moves any limits but accepting a baseline or starting a phase, which take up those that
  // are saved. `restore` is only for when there are none.
  claim every method except [accept_baseline, start_phase, restore] {
    identical(@production.plan.first_baselines, old @production.plan.first_baselines)
  }
  // Nor does anything change a later phase, but those or removing it.
  claim every method except [accept_baseline, start_phase, remove_phase, restore] {
    identical(@production.plan.later_phases, old @production.plan.later_phases)
  }
  // Nothing adds, changes or drops a note but saving one.
  claim every method except [save_note, restore] { @pinboard.notes() == old @pinboard.notes() }

pub fn App.new(file_name: Str, saved: Notebook) -> App {
  claim identical(result.production.plan, saved.plan)
  claim result.pinboard.notes() == saved.notes

  production = Production.new(saved.plan)
  var app = App { file_name, production, pinboard: Pinboard.new() }
  app.pinboard.set_notes(saved.notes, app.production)
  app
}

pub fn App.has_no_notebook(self) -> Bool {
  @production.plan.is_empty() and @pinboard.pins.is_empty()
}

// Takes up a notebook that wasn't there at the start.
pub fn App.restore(edit self, saved: Notebook) {
  // So it can't move any limits, or drop a note.
  proved require @production.plan.first_baselines.is_empty()
    and @production.plan.later_phases.is_empty()
    and @pinboard.notes().is_empty()
  claim @goes_by(saved)
  claim @pinboard.notes() == saved.notes

  @production.set_plan(saved.plan)
  @pinboard.set_notes(saved.notes, @production)
}

pub fn App.receive(edit self, update: Update) {
  // New lines move nothing that the cursor or a dialog refers to.
  claim if update is not :replaced(_) {
    @production.has_grown_from(old @production)
      and @mode == old @mode
      and (@selected == old @selected or (old @production.features).is_empty())
      and @cursor == old @cursor
  }

  // A new file closes every dialog but a note, a new phase or a report, which stay as they are.
  claim if update is :replaced(_) {
    @mode
      == if old @mode is :noting(_, _, _) | :naming(_) | :scoping(_) | :reporting {
        old @mode
      } else {
        :browsing
      }
  }

  // Whatever the file does, the selected feature stays selected so long as the file has it.
  // That's remembered while it has none.
  claim if old @selected_name() is some(name)
      and (@production.features.is_empty()
        or @production.features.any(feature => feature.name == name)) {
    @selected_name() == name
  }

  claim @draft == old @draft and @is_zoomed == old @is_zoomed

  @file_trouble = none
  match update {
    :unchanged => {}
    :grown(added) => @feed(added)
    :replaced(contents) => {
      // No position in the old file means anything in the new one. These dialogs have none.
      if @mode is not :noting(_, _, _) | :naming(_) | :scoping(_) | :reporting { @close() }
      (@reselect, @cursor) = (@selected_name(), none)
      @production = Production.new(@production.plan)
      @pinboard.unpin_all()
      @feed(contents)
      @notice = notices.file_replaced
    }
  }
}

fn App.feed(edit self, bytes: [u8]) {
  (first_new, had_features) = (@production.samples.size, not @production.features.is_empty())
  spec before = @production
  @production.feed(bytes)
  proof @pinboard.outlives_growth(before, @production)
  @pinboard.search(@production, first_new)
  if not had_features {
    @selected = @production.features.find_where(feature => feature.name == @reselect) else 0
  }
}

fn App.selected_name(self) -> Text? {
  if @production.features.is_empty() {
    @reselect
  } else {
    @production.features.get(@selected)?.name
  }
}

// The sample under the cursor, or else the newest.
pub fn App.current_sample(self) -> Size? { @cursor else Size.of(@production.samples.size - 1) }

// There's a feature once there's a sample, since the header comes first.
pub fn App.feature(self) -> read Feature { @production.features[@selected] }

// The phase that the current sample is in, for this feature.
pub fn App.current_span(self, feature: Size) -> read Span {
  @production.features[feature].span_of_sample(@current_sample() else panic("there's a sample"))
}

// The selected feature's point in the current sample, if it was measured there.
pub fn App.current_point(self) -> Size? {
  claim every point: Size {
    (result == point)
      == (@production.features.get(@selected) is some(feature)
        and feature.samples.get(point) is some(measured)
        and measured.index == (@cursor else (@production.samples.size - 1)))
  }

  sample = try @current_sample()
  @feature().point_of(sample)
}

pub fn App.current_alarms(self) -> List<Alarm> {
  point = @current_point() else return []
  @feature().chart.alarms_at(point)
}

// The samples that fit in this many columns, with the cursor in the middle if it can be.
pub fn App.window(self, columns: Int, gutter: Size) -> Window {
  // If there's room for a sample, the current one is among those shown, and they all fit.
  claim if columns - gutter >= @sample_width and @current_sample() is some(sample) {
    result.first <= sample < result.end
      and gutter + (result.end - result.first) * result.sample_width <= columns
  }

  count = @production.samples.size
  span = max(columns - gutter, 0) / @sample_width
  last_start = max(count - span, 0)
  first = if @cursor is some(at) { (at - span / 2).clamp(0, last_start) } else { last_start }
  Window {
    first,
    end: min(first + span, count),
    sample_width: @sample_width,
    gutter,
    cursor: @cursor,
  }
}

// The first step back from following only stops at the newest sample.
pub fn App.move_cursor(edit self, by: Int) {
  count = @production.samples.size
  if count > 0 { @cursor = ((@cursor else count) + by).clamp(0, count - 1) }
}

pub fn App.go_to_start(edit self) { @move_cursor(-@production.samples.size) }

pub fn App.follow(edit self) { @cursor = none }

pub fn App.move_selection(edit self, by: Int) {
  count = @production.features.size
  if count > 0 { @selected = (@selected + by).floor_mod(count) }
}

pub fn App.stretch(edit self, by: Int) {
  @sample_width = (@sample_width + by).clamp(1, max_sample_width)
}

pub fn App.close(edit self) { (@mode, @save_trouble) = (:browsing, none) }

pub fn App.open_page(edit self, page: Page) {
  if page is :phases and @production.features.is_empty() {
    @notice = notices.no_feature_to_list
  } else {
    @mode = :reading(page)
  }
}

// The first and the last sample of the baseline that's being picked.
pub fn App.picked(self) -> (Size, Size)? {
  :picking(from) = @mode else return none
  to = try @current_sample()
  (min(from, to), max(from, to))
}

// Marks one end of a baseline, or the other.
pub fn App.mark_baseline(edit self) {
  // Each feature is offered the limits of its points from one end to the other, both included.
  claim if old @mode is :picking(from) and old @current_sample() is some(to) {
    @mode is :confirming(first, last, proposals)
      and (first, last) == (min(from, to), max(from, to))
      and proposals.size == @production.features.size
      and every at, feature in @production.features {
        is_made_of(proposals[at], feature, picked_points(feature, first, last))
      }
  }

  claim if old @mode is :browsing and old @current_sample() is some(here) {
    @mode is :picking(from) and from == here
  }

  if @picked() is some((first, last)) {
    proposals = @production.features.map(feature => baselines.propose(feature, first, last))
    @mode = :confirming(first, last, proposals)
  } else if @current_sample() is some(sample) {
    (@mode, @cursor) = (:picking(sample), sample)
  }
}

// Limits aren't used until they're saved, so a restart can't bring back older ones.
pub fn App.accept_baseline(edit self, scope: Scope, save: Save) {
  // What's passed on to be saved is what was offered, for each feature that's chosen and no other.
  claim before commit(change, _) {
    change is :set_baselines(chosen, shown)
      and identical(shown, old @production.plan.later_phases)
      and every name: Text { chosen.get(name) == old @offer(scope, name) }
  }

  claim every name: Text {
    if old @offer(scope, name) is not none { commit called }
  }

  claim (@mode is :browsing) == (commit never failed)

  // The phases and limits are then just those that are saved. If nothing was, they don't change.
  claim every commit(_, _) returned saved { @goes_by(saved.notebook) }
  claim commit returned _ or identical(@production, old @production)

  chosen = @picks(scope)
  if chosen.is_empty() {
    @notice = notices.limits_set([], [])
    return @close()
  }

  saved = commit(:set_baselines(chosen, @production.plan.later_phases), save) catch trouble {
    @save_trouble = trouble.message
    return
  }

  judge_by(saved.notebook.plan, edit @production, @pinboard)
  @close()
  changed = Set.of(saved.changed.map(subject => subject.feature()))
  set = chosen.keys().filter(name => changed.has(name))
  split = chosen.keys().filter(name => not changed.has(name))
  if not set.is_empty() { @follow() }
  @notice = notices.limits_set(set, split)
}

// Changes the phases and limits, which moves no measurement, and so no note. It isn't a method, so
// that App's claims can list just the actions that may do this.
fn judge_by(take plan: Plan, edit production: Production, pinboard: Pinboard) {
  proved require production.is_up_to_date() and pinboard.matches(production)
  claim production.is_up_to_date() and pinboard.matches(production)
  claim identical(production.plan, plan) and production.samples == old production.samples

  spec before = production
  production.set_plan(plan)
  proof pinboard.outlives_growth(before, production)
}

spec fn App.goes_by(self, saved: Notebook) -> Bool { identical(@production.plan, saved.plan) }

fn App.picks(self, scope: Scope) -> Picks {
  claim every name: Text { result.get(name) == @offer(scope, name) }

  :confirming(first, last, proposals) = @mode else panic("a baseline is accepted from its dialog")
  var chosen: Picks = Map()
  for at, proposal in proposals {
    :usable(baseline, _) = proposal else continue
    if scope is :selected_feature and at != @selected { continue }
    feature = @production.features[at]
    chosen[feature.name] =
      Pick.of(baseline, feature, first, last, @production.timeline) else continue
  }

  chosen
}

// The baseline that the open dialog offers this feature.
spec fn App.offer(self, scope: Scope, name: Str) -> Pick? {
  :confirming(first, last, proposals) = @mode else return none
  at = try @production.features.find_where(feature => feature.name == name)
  if scope is :selected_feature and at != @selected { return none }
  :usable(baseline, _) = try proposals.get(at) else return none
  Pick.of(baseline, @production.features[at], first, last, @production.timeline)
}

// Opens the dialog that starts a phase at the current sample, or says why none can start there.
pub fn App.open_new_phase(edit self) {
  claim if old @current_sample() is some(here) and @production.start_time(here) returns allowed {
    @mode is :naming(new)
      and new.time == allowed
      and new.selected == @feature().name
      and new.features == @production.features.map(feature => feature.name)
  } else {
    @mode == old @mode
  }

  sample = @current_sample() else {
    @notice = notices.no_sample_to_start_at
    return
  }

  time = @production.start_time(sample) catch why {
    @notice = notices.phase_refused(why)
    return
  }

  features = @production.features.map(feature => feature.name)
  @mode = :naming(NewPhase { time, features, selected: @feature().name })
  (@draft, @cursor) = ("", sample)
}

pub fn App.accept_name(edit self) {
  :naming(new) = @mode else panic("a name is accepted from its dialog")
  @draft = Text(unicode.trim(@draft))
  if @draft.is_empty() {
    @notice = notices.phase_needs_name
  } else {
    (@mode, @notice) = (:scoping(new), "")
  }
}

pub fn NewPhase.starts(self, scope: Scope) -> List<Start> {
  // There's one for each feature that's chosen, and no other.
  claim every start: Start {
    result.has(start)
      == (start.time == @time
        and @features.has(start.feature)
        and (scope is :all_features or start.feature == @selected))
  }

  chosen = @features.filter(feature => scope is :all_features or feature == @selected)
  chosen.map(feature => Start { feature, time: @time })
}

pub fn App.start_phase(edit self, scope: Scope, save: Save) {
  claim before commit(change, _) {
    old @mode is :scoping(asked)
      and change is :name_phases(named, name, shown)
      and named == asked.starts(scope)
      and name == old @draft
      and identical(shown, old @production.plan.later_phases)
  }

  // The phases and limits are then just those that are saved. If it wasn't, nothing changes.
  claim commit called
  claim every commit(_, _) returned saved { @goes_by(saved.notebook) }
  claim if commit failed _ {
    identical(@production, old @production) and @mode == old @mode
  }

  :scoping(new) = @mode else panic("a phase is started from its dialog")
  starts = new.starts(scope)
  saved = commit(:name_phases(starts, @draft, @production.plan.later_phases), save) catch trouble {
    @save_trouble = trouble.message
    return
  }

  is_renamed = starts.all(start => @production.plan.later_phases.has(start))
  judge_by(saved.notebook.plan, edit @production, @pinboard)
  @close()
  @notice = notices.phase_named(starts.map(start => start.feature), is_renamed)
}

// Asks whether to remove the selected feature's phase at the current sample.
pub fn App.open_removal(edit self) {
  claim if old @current_sample() is not none and @current_span(@selected).start is some(start) {
    @mode == :removing(start)
  } else {
    @mode == old @mode
  }

  sample = @current_sample() else {
    @notice = notices.no_sample_to_remove_at
    return
  }

  start = @feature().span_of_sample(sample).start else {
    @notice = notices.first_phase_stays
    return
  }

  (@mode, @cursor) = (:removing(start), sample)
}

pub fn App.remove_phase(edit self, save: Save) {
  claim before commit(change, _) {
    old @mode is :removing(asked) and change == :remove_phase(asked)
  }

  // Just that phase goes, and only once that has been saved.
  claim (@mode is :browsing) == (commit never failed) and commit called
  claim every other: Start {
    is_removed = @mode is :browsing and old @mode == :removing(other)
    @production.plan.later_phases.get(other)
      == if is_removed { none } else { (old @production.plan.later_phases).get(other) }
  }

  :removing(start) = copy @mode else panic("a phase is removed from its dialog")
  _ = commit(:remove_phase(start), save) catch trouble {
    @save_trouble = trouble.message
    return
  }

  judge_by(@production.plan.without(start), edit @production, @pinboard)
  @close()
  @notice = notices.phase_removed(start.feature)
}

// Claims can name this function's calls, and not those of a parameter.
fn commit(change: Change, save: Save) -> Saved { save(change) }

// This stops the cursor, so that the explanation doesn't change while it's being read.
pub fn App.explain(edit self) {
  if @current_alarms().is_empty() {
    @notice = notices.no_alarm_here
  } else {
    (@mode, @cursor) = (:explaining, @current_sample())
  }
}

fn App.place(self) -> Place? { Place { sample: try @cursor, feature: @selected } }

// Past the last alarm, this goes round to the first.
pub fn App.next_alarm(edit self) {
  // It stops at an alarm, if there is one, and passes over none on the way.
  claim every alarm: Place {
    if @production.raises(alarm) {
      @place() is some(to) and @production.raises(to) and not passes_over(alarm, old @place(), to)
    }
  }

  @jump(
    @production.alarm_after(@place()),
    @production.alarm_after(none),
    notices.back_at_first_alarm,
  )
}

pub fn App.previous_alarm(edit self) {
  claim every alarm: Place {
    if @production.raises(alarm) {
      @place() is some(to)
        and @production.raises(to)
        and not passes_back_over(alarm, old @place(), to)
    }
  }

  @jump(
    @production.alarm_before(@place()),
    @production.alarm_before(none),
    notices.back_at_last_alarm,
  )
}

// Whether going forward from one place to another, and round if need be, goes past this one.
spec fn passes_over(place: Place, from: Place?, to: Place) -> Bool {
  if is_after(to, from) {
    is_after(place, from) and is_before(place, to)
  } else {
    is_after(place, from) or is_before(place, to)
  }
}

spec fn passes_back_over(place: Place, from: Place?, to: Place) -> Bool {
  if is_before(to, from) {
    is_before(place, from) and is_after(place, to)
  } else {
    is_before(place, from) or is_after(place, to)
  }
}

fn App.jump(edit self, target: Place?, wrapped: Place?, wrap_notice: Str) {
  proved require if (target else wrapped) is some(place) { @production.raises(place) }

  place = target else wrapped else {
    @notice = notices.no_alarms
    return
  }

  if target is none { @notice = wrap_notice }
  (@cursor, @selected) = (place.sample, place.feature)
}

// Goes to the next alarm that has no cause yet, or else round to the first such.
pub fn App.next_open_alarm(edit self) {
  claim every alarm: Place {
    if @is_open(alarm) {
      @place() is some(to) and @is_open(to) and not passes_over(alarm, old @place(), to)
    }
  }

  place = @open_alarm_after(@place()) else @open_alarm_after(none) else {
    @notice = notices.no_open_alarms
    return
  }

  (@cursor, @selected) = (place.sample, place.feature)
}

fn App.open_alarm_after(self, start: Place?) -> Place? {
  claim if result is some(next) { @is_open(next) and is_after(next, start) }
  claim every other: Place {
    if @is_open(other) and is_after(other, start) {
      result is some(next) and not is_after(next, other)
    }
  }

  var place = try @production.alarm_after(start)
  while @pinboard.note_at(place) is not none {
    invariant every other: Place {
      if @is_open(other) and is_after(other, start) { not is_after(place, other) }
    }

    place = try @production.alarm_after(place)
  }

  place
}

// An alarm is raised here, and no note gives its cause.
spec fn App.is_open(self, place: Place) -> Bool {
  @production.raises(place) and not @pinboard.pins.any(pin => pin.place == place)
}

fn App.place_of(self, point: Size) -> Place {
  Place { sample: @feature().samples[point].index, feature: @selected }
}

// The note on one of the selected feature's points.
pub fn App.note_at(self, point: Size) -> Str? {
  claim every anchor: Anchor {
    if @is_best_name(anchor, point) and text_on(@pinboard.notes(), anchor) is some(text) {
      result == text
    }
  }

  claim (result is none)
    == every note in @pinboard.notes() { not names(note.measurement, @feature(), point) }

  (try @pinboard.note_at(@place_of(point))).text
}

// It names this point of the selected feature, and no note on that point remembers more.
spec fn App.is_best_name(self, anchor: Anchor, point: Int) -> Bool {
  @production.features.get(@selected) is some(feature)
    and names(anchor, feature, point)
    and every note in @pinboard.notes() {
      if names(note.measurement, feature, point) {
        note.measurement.opening.size <= anchor.opening.size
      }
    }
}

// An alarm's cause goes on the point that raised it, wherever in its run the cursor is. Where
// alarms overlap, this is the point that raised the latest.
pub fn App.cause_point(self) -> Size? { @current_alarms().map(alarm => alarm.raised).max() }

pub fn App.open_cause(edit self) {
  claim if old @cause_point() is some(raised) {
    @is_noting(raised) and @feature().chart.raises(raised)
  }

  // At a point that raised an alarm, the cause is for that one.
  claim if old @current_point() is some(point) and @feature().chart.raises(point) {
    @is_noting(point)
  }

  if @cause_point() is some(raised) { @cursor = @feature().samples[raised].index }
  @open_note()
}

// The open note is for this point of the selected feature, and starts from the text that it has.
spec fn App.is_noting(self, point: Int) -> Bool {
  @mode is :noting(measurement, was, _)
    and @is_best_name(measurement, point)
    and was == (text_on(@pinboard.notes(), measurement) else "")
    and @draft == was
}

pub fn App.open_note(edit self) {
  claim if old @current_point() is some(point) {
    @is_noting(point) and @draft == (old @note_at(point) else "")
  }

  point = @current_point() else {
    @notice = notices.nothing_to_note
    return
  }

  feature = @feature()
  sample = feature.samples[point]
  title = "{feature.name} {feature.value_text(point)} at {sample.label}"
  was = Text(@note_at(point) else "")

  // A note that's reworded remembers just what it did when it was first written.
  measurement =
    @pinboard.note_at(@place_of(point))?.measurement else anchors.of_point(feature, point)
  (@mode, @draft, @cursor) = (:noting(measurement, was, title), was, sample.index)
}

// A new note remembers the values that arrived while it was typed, unless the file was replaced,
// which takes the cursor off its measurement.
fn App.caught_up(self, opened: Anchor) -> Anchor {
  if @cursor is none { return opened }
  opened.caught_up(@feature(), @current_point() else return opened)
}

// The dialog stays open, with its text, until the note is on the disk.
pub fn App.save_note(edit self, save: Save) {
  // What's saved is what was typed, on the measurement that the dialog was opened for.
  claim before commit(change, _) {
    old @mode is :noting(opened, seen, _)
      and change is :write_note(noted, replaced, typed)
      and noted == Anchor { ..opened, opening: noted.opening }
      and if not seen.is_empty() or old @cursor is none {
        noted == opened
      } else if old @current_point() is some(point) and names(opened, old @feature(), point) {
        names(noted, old @feature(), point) and remembers_all(noted, old @feature(), point)
      }
      and replaced == seen
      and typed == (old @draft).trim()
  }

  claim if old @mode is :noting(_, seen, _) and (old @draft).trim() != seen { commit called }
  claim if commit failed _ {
    @mode == old @mode and @draft == old @draft and @pinboard.notes() == old @pinboard.notes()
  }

  claim every commit(_, _) returned saved { @pinboard.notes() == saved.notebook.notes }

  // The inspector is only told that it's saved if it is.
  claim if @notice != old @notice and @notice == "Note saved." {
    any commit(change, _) returned saved {
      change is :write_note(noted, _, _)
        and text_on(saved.notebook.notes, noted) == (old @draft).trim()
    }
  }

  :noting(anchor, was, _) = @mode else panic("a note is saved from its dialog")
  text = Text(@draft.trim())
  if text == was and @save_trouble is none { return @close() }

  measurement = if was.is_empty() { @caught_up(anchor) } else { anchor }
  saved = commit(:write_note(measurement, was, text), save) catch trouble {
    @save_trouble = trouble.message
    return
  }

  kept = saved.notebook.text_of(measurement)
  @pinboard.set_notes(saved.notebook.notes, @production)
  @close()
  @notice = notices.note_saved(text, kept)
}

// Describes a note that has been typed and not saved.
pub fn App.unsaved_note(self) -> Text? {
  :noting(_, was, title) = @mode else return none
  if @draft == was { none } else { "{title}: {@draft}" }
}

pub fn App.open_report(edit self) { (@mode, @draft) = (:reporting, "") }

pub fn App.write_report(edit self, write: WriteReport) {
  claim before deliver(_, text, _) { text == Report.of(old @production, old @pinboard).text }

  // The inspector is only told that it's written if it is. Otherwise the dialog stays open.
  claim if deliver returned _ {
    @mode is :browsing
  } else {
    @save_trouble is not none and identical(self, App { ..old self, save_trouble: @save_trouble })
  }

  claim every deliver(_, _, _) returned written {
    @notice == notices.report_written(@production.alarm_count(), written)
  }

  typed = unicode.trim(@draft)
  name = if typed.is_empty() { default_report_name } else { typed }
  report = Report.of(@production, @pinboard)
  path = deliver(name, report.text, write) catch trouble {
    @save_trouble = trouble.message
    return
  }

  @close()
  @notice = notices.report_written(report.alarm_count, path)
}

// Like `commit`, this is here for claims to name.
fn deliver(name: Str, text: Str, write: WriteReport) -> Text { write(name, text) }
