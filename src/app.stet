// The state of the interface, and what the inspector can do to it. There are no ports here.
//
// This file has the state, and what the gauge's file does to it. Each kind of action is in a part,
// so that App's fields stay private, and its claims about every method cover them all.
part app/alarms, app/baselines, app/cursor, app/notes, app/phases, app/reports

import unicode
import ./anchors { Anchor, names, remembers_all }
import ./baselines { Proposal, is_made_of, picked_points }
import ./feature { Feature }
import ./follower { Update }
import ./labels { Time }
import ./notebook { Change, Notebook, Saved, text_on }
import ./notices
import ./phases { Plan, Span, Start }
import ./picks { Pick, Picks }
import ./pinboard { Pinboard }
import ./plot { Window }
import ./production { Place, Production, is_after, is_before }
import ./report { Report }
import ./rules { Alarm }
import ./trouble { Trouble }

const max_sample_width = 4
type SampleWidth = Int where 1 <= it <= max_sample_width

pub type Mode =
  | browsing
  // One end of a baseline has been marked, and the current sample is the other.
  | picking(from: Size)
  // There's a proposal for each feature, from these samples. Which phase it's for isn't kept, since
  // a file's first time, or another copy's save, can change that while the dialog is open.
  | confirming(first: Size, last: Size, proposals: List<Proposal>)
  | explaining
  // The note's text is in the App's `draft`. `was` is what had been saved when it was opened.
  | noting(measurement: Anchor, was: Text, title: Text)
  // The phase's name is typed into `draft`, and then its features are chosen.
  | naming(NewPhase)
  | scoping(NewPhase)
  | removing(Start)
  // The report's file name is typed into `draft`.
  | reporting
  | reading(Page)

pub type Page = help | problems | notes | phases
pub type Scope = all_features | selected_feature

// Saves a change in the notes file.
pub type Save = fn(Change) -> Saved fails Trouble

// Takes the name that was typed and the report's text, and returns where it put that.
pub type WriteReport = fn(Str, Str) -> Text fails Trouble

pub type App {
  pub readonly file_name: Text,
  pub readonly production: Production,
  pub readonly pinboard: Pinboard,
  pub readonly mode: Mode = :browsing,
  // The feature that the keys act on.
  pub readonly selected: Size = 0,
  // The feature to select again, once a file that has been replaced names its features.
  reselect: Text? = none,
  // The sample that's being looked at, or none while the charts follow the newest one.
  pub readonly cursor: Size? = none,
  sample_width: SampleWidth = 2,
  // Whether the selected feature has the screen to itself, along with its moving range chart.
  pub is_zoomed: Bool = false,
  // Why the measurement file or the notes can't be read just now.
  pub file_trouble: Text? = none,
  pub draft: Text = "",
  // Why what's in the open dialog couldn't be saved.
  pub readonly save_trouble: Text? = none,
  // What has just happened. It's shown for a few seconds, or until the next key.
  pub notice: Text = "",
}
  claim @production.is_up_to_date()
  claim if @cursor is some(at) { at < @production.samples.size }
  // A note is on the measurement that it names whenever that's in the file, and never on another.
  claim @pinboard.matches(@production)
  // Nothing moves any limits but accepting a baseline or starting a phase, which take up those that
  // are saved. `restore` is only for when there are none.
  claim every method except [accept_baseline, start_phase, restore] {
    identical(@production.plan.first_baselines, old @production.plan.first_baselines)
  }
  // Nor does anything change a later phase, but those or removing it.
  claim every method except [accept_baseline, start_phase, remove_phase, restore] {
    identical(@production.plan.later_phases, old @production.plan.later_phases)
  }
  // Nothing adds, changes or drops a note but saving one.
  claim every method except [save_note, restore] { @pinboard.notes() == old @pinboard.notes() }

pub fn App.new(file_name: Str, saved: Notebook) -> App {
  claim identical(result.production.plan, saved.plan)
  claim result.pinboard.notes() == saved.notes

  production = Production.new(saved.plan)
  var app = App { file_name, production, pinboard: Pinboard.new() }
  app.pinboard.set_notes(saved.notes, app.production)
  app
}

pub fn App.has_no_notebook(self) -> Bool {
  @production.plan.is_empty() and @pinboard.pins.is_empty()
}

// Takes up a notebook that wasn't there at the start.
pub fn App.restore(edit self, saved: Notebook) {
  // So it can't move any limits, or drop a note.
  proved require @production.plan.first_baselines.is_empty()
    and @production.plan.later_phases.is_empty()
    and @pinboard.notes().is_empty()
  claim @goes_by(saved)
  claim @pinboard.notes() == saved.notes

  @production.set_plan(saved.plan)
  @pinboard.set_notes(saved.notes, @production)
}

pub fn App.receive(edit self, update: Update) {
  // New lines move nothing that the cursor or a dialog refers to.
  claim if update is not :replaced(_) {
    @production.has_grown_from(old @production)
      and @mode == old @mode
      and (@selected == old @selected or (old @production.features).is_empty())
      and @cursor == old @cursor
  }

  // A new file closes every dialog but a note, a new phase or a report, which stay as they are.
  claim if update is :replaced(_) {
    @mode
      == if old @mode is :noting(_, _, _) | :naming(_) | :scoping(_) | :reporting {
        old @mode
      } else {
        :browsing
      }
  }

  // Whatever the file does, the selected feature stays selected so long as the file has it.
  // That's remembered while it has none.
  claim if old @selected_name() is some(name)
      and (@production.features.is_empty()
        or @production.features.any(feature => feature.name == name)) {
    @selected_name() == name
  }

  claim @draft == old @draft and @is_zoomed == old @is_zoomed

  @file_trouble = none
  match update {
    :unchanged => {}
    :grown(added) => @feed(added)
    :replaced(contents) => {
      // No position in the old file means anything in the new one. These dialogs have none.
      if @mode is not :noting(_, _, _) | :naming(_) | :scoping(_) | :reporting { @close() }
      (@reselect, @cursor) = (@selected_name(), none)
      @production = Production.new(@production.plan)
      @pinboard.unpin_all()
      @feed(contents)
      @notice = notices.file_replaced
    }
  }
}

fn App.feed(edit self, bytes: [u8]) {
  (first_new, had_features) = (@production.samples.size, not @production.features.is_empty())
  spec before = @production
  @production.feed(bytes)
  proof @pinboard.outlives_growth(before, @production)
  @pinboard.search(@production, first_new)
  if not had_features {
    @selected = @production.features.find_where(feature => feature.name == @reselect) else 0
  }
}

fn App.selected_name(self) -> Text? {
  if @production.features.is_empty() {
    @reselect
  } else {
    @production.features.get(@selected)?.name
  }
}

pub fn App.close(edit self) { (@mode, @save_trouble) = (:browsing, none) }

pub fn App.open_page(edit self, page: Page) {
  if page is :phases and @production.features.is_empty() {
    @notice = notices.no_feature_to_list
  } else {
    @mode = :reading(page)
  }
}

// Claims can name this function's calls, and not those of a parameter.
fn commit(change: Change, save: Save) -> Saved { save(change) }

// Changes the phases and limits, which moves no measurement, and so no note. It isn't a method, so
// that App's claims can list just the actions that may do this.
fn judge_by(take plan: Plan, edit production: Production, pinboard: Pinboard) {
  proved require production.is_up_to_date() and pinboard.matches(production)
  claim production.is_up_to_date() and pinboard.matches(production)
  claim identical(production.plan, plan) and production.samples == old production.samples

  spec before = production
  production.set_plan(plan)
  proof pinboard.outlives_growth(before, production)
}

spec fn App.goes_by(self, saved: Notebook) -> Bool { identical(@production.plan, saved.plan) }
