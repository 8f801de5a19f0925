// Starting, renaming and removing phases.
part of app

// This has no position in the file, so it still holds if that's replaced.
pub data NewPhase { time: Time, features: List<Text>, selected: Text }

// Opens the dialog that starts a phase at the current sample, or says why none can start there.
pub fn App.open_new_phase(edit self) {
  claim if old @current_sample() is some(here) and @production.start_time(here) returns allowed {
    @mode is :naming(new)
      and new.time == allowed
      and new.selected == @feature().name
      and new.features == @production.features.map(feature => feature.name)
  } else {
    @mode == old @mode
  }

  sample = @current_sample() else {
    @notice = notices.no_sample_to_start_at
    return
  }

  time = @production.start_time(sample) catch why {
    @notice = notices.phase_refused(why)
    return
  }

  features = @production.features.map(feature => feature.name)
  @mode = :naming(NewPhase { time, features, selected: @feature().name })
  (@draft, @cursor) = ("", sample)
}

pub fn App.accept_name(edit self) {
  :naming(new) = @mode else panic("a name is accepted from its dialog")
  @draft = Text(unicode.trim(@draft))
  if @draft.is_empty() {
    @notice = notices.phase_needs_name
  } else {
    (@mode, @notice) = (:scoping(new), "")
  }
}

pub fn NewPhase.starts(self, scope: Scope) -> List<Start> {
  // There's one for each feature that's chosen, and no other.
  claim every start: Start {
    result.has(start)
      == (start.time == @time
        and @features.has(start.feature)
        and (scope is :all_features or start.feature == @selected))
  }

  chosen = @features.filter(feature => scope is :all_features or feature == @selected)
  chosen.map(feature => Start { feature, time: @time })
}

pub fn App.start_phase(edit self, scope: Scope, save: Save) {
  claim before commit(change, _) {
    old @mode is :scoping(asked)
      and change is :name_phases(named, name, shown)
      and named == asked.starts(scope)
      and name == old @draft
      and identical(shown, old @production.plan.later_phases)
  }

  // The phases and limits are then just those that are saved. If it wasn't, nothing changes.
  claim commit called
  claim every commit(_, _) returned saved { @goes_by(saved.notebook) }
  claim if commit failed _ {
    identical(@production, old @production) and @mode == old @mode
  }

  :scoping(new) = @mode else panic("a phase is started from its dialog")
  starts = new.starts(scope)
  saved = commit(:name_phases(starts, @draft, @production.plan.later_phases), save) catch trouble {
    @save_trouble = trouble.message
    return
  }

  is_renamed = starts.all(start => @production.plan.later_phases.has(start))
  judge_by(saved.notebook.plan, edit @production, @pinboard)
  @close()
  @notice = notices.phase_named(starts.map(start => start.feature), is_renamed)
}

// Asks whether to remove the selected feature's phase at the current sample.
pub fn App.open_removal(edit self) {
  claim if old @current_sample() is not none and @current_span(@selected).start is some(start) {
    @mode == :removing(start)
  } else {
    @mode == old @mode
  }

  sample = @current_sample() else {
    @notice = notices.no_sample_to_remove_at
    return
  }

  start = @feature().span_of_sample(sample).start else {
    @notice = notices.first_phase_stays
    return
  }

  (@mode, @cursor) = (:removing(start), sample)
}

pub fn App.remove_phase(edit self, save: Save) {
  claim before commit(change, _) {
    old @mode is :removing(asked) and change == :remove_phase(asked)
  }

  // Just that phase goes, and only once that has been saved.
  claim (@mode is :browsing) == (commit never failed) and commit called
  claim every other: Start {
    is_removed = @mode is :browsing and old @mode == :removing(other)
    @production.plan.later_phases.get(other)
      == if is_removed { none } else { (old @production.plan.later_phases).get(other) }
  }

  :removing(start) = copy @mode else panic("a phase is removed from its dialog")
  _ = commit(:remove_phase(start), save) catch trouble {
    @save_trouble = trouble.message
    return
  }

  judge_by(@production.plan.without(start), edit @production, @pinboard)
  @close()
  @notice = notices.phase_removed(start.feature)
}
