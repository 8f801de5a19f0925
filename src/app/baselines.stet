// Picking a baseline and accepting it. picks.stet says which phase it's for.
part of app

// The first and the last sample of the baseline that's being picked.
pub fn App.picked(self) -> (Size, Size)? {
  :picking(from) = @mode else return none
  to = try @current_sample()
  (min(from, to), max(from, to))
}

// Marks one end of a baseline, or the other.
pub fn App.mark_baseline(edit self) {
  // Each feature is offered the limits of its points from one end to the other, both included.
  claim if old @mode is :picking(from) and old @current_sample() is some(to) {
    @mode is :confirming(first, last, proposals)
      and (first, last) == (min(from, to), max(from, to))
      and proposals.size == @production.features.size
      and every at, feature in @production.features {
        is_made_of(proposals[at], feature, picked_points(feature, first, last))
      }
  }

  claim if old @mode is :browsing and old @current_sample() is some(here) {
    @mode is :picking(from) and from == here
  }

  if @picked() is some((first, last)) {
    proposals = @production.features.map(feature => baselines.propose(feature, first, last))
    @mode = :confirming(first, last, proposals)
  } else if @current_sample() is some(sample) {
    (@mode, @cursor) = (:picking(sample), sample)
  }
}

// Limits aren't used until they're saved, so a restart can't bring back older ones.
pub fn App.accept_baseline(edit self, scope: Scope, save: Save) {
  // What's passed on to be saved is what was offered, for each feature that's chosen and no other.
  claim before commit(change, _) {
    change is :set_baselines(chosen, shown)
      and identical(shown, old @production.plan.later_phases)
      and every name: Text { chosen.get(name) == old @offer(scope, name) }
  }

  claim every name: Text {
    if old @offer(scope, name) is not none { commit called }
  }

  claim (@mode is :browsing) == (commit never failed)

  // The phases and limits are then just those that are saved. If nothing was, they don't change.
  claim every commit(_, _) returned saved { @goes_by(saved.notebook) }
  claim commit returned _ or identical(@production, old @production)

  chosen = @picks(scope)
  if chosen.is_empty() {
    @notice = notices.limits_set([], [])
    return @close()
  }

  saved = commit(:set_baselines(chosen, @production.plan.later_phases), save) catch trouble {
    @save_trouble = trouble.message
    return
  }

  judge_by(saved.notebook.plan, edit @production, @pinboard)
  @close()
  changed = Set.of(saved.changed.map(subject => subject.feature()))
  set = chosen.keys().filter(name => changed.has(name))
  split = chosen.keys().filter(name => not changed.has(name))
  if not set.is_empty() { @follow() }
  @notice = notices.limits_set(set, split)
}

fn App.picks(self, scope: Scope) -> Picks {
  claim every name: Text { result.get(name) == @offer(scope, name) }

  :confirming(first, last, proposals) = @mode else panic("a baseline is accepted from its dialog")
  var chosen: Picks = Map()
  for at, proposal in proposals {
    :usable(baseline, _) = proposal else continue
    if scope is :selected_feature and at != @selected { continue }
    feature = @production.features[at]
    chosen[feature.name] =
      Pick.of(baseline, feature, first, last, @production.timeline) else continue
  }

  chosen
}

// The baseline that the open dialog offers this feature.
spec fn App.offer(self, scope: Scope, name: Str) -> Pick? {
  :confirming(first, last, proposals) = @mode else return none
  at = try @production.features.find_where(feature => feature.name == name)
  if scope is :selected_feature and at != @selected { return none }
  :usable(baseline, _) = try proposals.get(at) else return none
  Pick.of(baseline, @production.features[at], first, last, @production.timeline)
}
