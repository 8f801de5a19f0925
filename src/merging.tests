// Backups that are put back, and copies that save in turn.
import io
import system { FakeDisk }
import tasks
import ./notebook { Change }
import ./notebook_file { encode, load }
import ./phases { Plan }
import ./testing/changes {
  bore_from, commit, new_limits, new_name, part, phase_from, saved_texts, tool_change, write,
}

with Fs, Disk, FileInfo, FileControl = FakeDisk.new()

// Writes a file as the program did before it recorded edits.
fn save_without_edits(changes: [Change]) {
  var notebook = Notebook.new()
  for change in changes { _ = notebook.apply(change) }
  io.save("notes.json", encode(notebook))
  expect not io.read_text("notes.json").contains("edits")
}

test "a backup that has no record of edits undoes nothing that was changed since" {
  early = [bore_from("P1"), :write_note(part(1), "", "chip"), :write_note(part(2), "", "burr")]
  save_without_edits(early)
  var known = commit(:write_note(part(1), "chip", "swarf"), load("notes.json"))
  known = commit(:write_note(part(2), "burr", ""), known)
  known = commit(bore_from("P2"), known)
  save_without_edits(early)
  known = commit(:write_note(part(3), "", "coolant"), known)
  expect saved_texts() == ["swarf", "coolant"] and Topic.limits.text_in(known) == "P2"
}

test "if neither file has a record of edits, all texts and the baseline in use are kept" {
  save_without_edits([
    bore_from("P2"),
    :write_note(part(1), "", "swarf"),
    :write_note(part(2), "", "burr"),
  ])
  known = load("notes.json")
  save_without_edits([bore_from("P1"), :write_note(part(1), "", "chip")])
  saved = commit(:write_note(part(3), "", "coolant"), known)
  expect saved_texts() == ["chip / swarf", "burr", "coolant"]
    and Topic.limits.text_in(saved) == "P2"
}

test "a text that was removed stands if another copy writes it afresh on a backup" {
  _ = write(2, "", "burr")
  backup = io.read("notes.json")
  known = commit(:write_note(part(1), "chip", ""), write(1, "", "chip"))
  io.save("notes.json", backup)
  _ = write(1, "", "chip")
  _ = commit(bore_from("P1"), known)
  expect saved_texts() == ["burr", "chip"]
}

test "a note that's reworded by hand in the file stays so" {
  known = write(1, "", "chip")
  io.save("notes.json", io.read_text("notes.json").replace("chip", "swarf"))
  _ = commit(bore_from("P1"), known)
  expect saved_texts() == ["swarf"]
}

test "a phase that was added by hand outlives a backup" {
  phases = Map.of_pairs([(tool_change, phase_from("a", "P1", false))])
  io.save("notes.json", encode(Notebook { plan: Plan { later_phases: phases } }))
  known = load("notes.json")
  save_without_edits([])
  expect commit(bore_from("P1"), known).plan.later_phases == phases
}

// Each change comes a second later, from a copy that had the file as it was at the start. If
// `is_hidden`, that is put back after the first change, whose copy then saves last.
fn after_both(first: Change, second: Change, is_hidden: Bool) -> Phase? {
  known = commit(bore_from("P1"), load("notes.json"))
  backup = io.read("notes.json")
  _ = tasks.sleep(1s)
  first_knows = commit(first, known)
  if is_hidden { io.save("notes.json", backup) }
  _ = tasks.sleep(1s)
  _ = commit(second, known)
  _ = commit(:write_note(part(1), "", "chip"), first_knows)
  load("notes.json").plan.later_phases.get(tool_change)
}

test "two copies' changes to a phase both count, whether or not a backup hid the first" {
  removal = Change.remove_phase(tool_change)
  (first, second, expected) = each<(Change, Change, Phase?)>(
    (new_limits("a", "P2"), new_name("b", "P1"), phase_from("b", "P2", false)),
    (new_name("b", "P1"), new_limits("a", "P2"), phase_from("b", "P2", false)),
    (new_name("b", "P1"), new_name("c", "P1"), phase_from("c", "P1", true)),
    (new_limits("a", "P2"), new_limits("a", "P3"), phase_from("a", "P3", false)),
    (removal, new_limits("a", "P2"), phase_from("a", "P2", false)),
    (removal, new_name("b", "P1"), phase_from("b", "P1", true)),
    (new_limits("a", "P2"), removal, none),
    (new_name("b", "P1"), removal, none),
  )
  _ = commit(new_name("a", "P1"))
  expect after_both(first, second, each(false, true)) == expected
}

test "a second copy that starts the same phase only renames it, unless it had no limits" {
  (first, second): (Str?, Str?) = (each(none, "P1"), each(none, "P2"))
  kept = first else second
  expect after_both(new_name("a", first), new_name("b", second), each(false, true))
    == phase_from("b", kept, kept is not none)
}

// The rest is a model of who knows of which change, as copies of the program share a file that's
// also backed up and put back. Changes are numbered, and a text or a baseline is its number.

type Inspector = ann | bob | cy
type Topic = first_note | second_note | limits
type Action = change(Inspector, Topic) | clear(Inspector) | restart(Inspector) | put_back(u8) | lose
type Actions = List<Action> where 8 <= it.size <= 20

// `seen` is the changes that its maker knew of, and `was` the text that they started from.
data Made { topic: Topic, was: Text, text: Text, seen: Set<Int> }

data Holder { notebook: Notebook, knows: Set<Int> = Set() }

fn Topic.text_in(self, notebook: Notebook) -> Text {
  if self is :limits {
    return notebook.plan.first_baselines.get("bore")?.first_label else ""
  }

  notebook.notes.first_where(note => note.measurement == part(Int(self)))?.text else ""
}

fn Holder.expect_all_it_knows(self, changes: [Made], topic: Topic) {
  numbers = @knows.filter(number => changes[number].topic == topic).keys().sorted()
  text = topic.text_in(@notebook)
  latest = numbers.last() else {
    expect text.is_empty()
    return
  }

  // The latest change stands alone, unless it's to a note on which some writer missed another.
  took_turns = numbers.all(later => {
    numbers.all(other => other >= later or changes[later].seen.has(other))
  })

  if topic is :limits or took_turns {
    expect text == changes[latest].text
    return
  }

  // Then a text is only gone if someone had it in front of them, and changed it.
  for number in numbers {
    written = changes[number].text
    expect text.contains(written) or numbers.any(other => changes[other].was.contains(written))
  }
}

test "a save keeps all that the file or the program knew" (actions: Actions) {
  var copies = List.filled(Inspector.all.size, Holder { notebook: Notebook.new() })
  var changes = List<Made>(), file_knows = Set<Int>(), backups = List<(Text, Set<Int>)>()
  for action in actions {
    _ = tasks.sleep(1s)
    (who, topic, text) = match action {
      :change(who, topic) => (who, topic, "<{changes.size}>")
      :clear(who) => (who, Topic.first_note, Text(""))
      :restart(who) => {
        copies[Int(who)] = Holder { notebook: load("notes.json"), knows: file_knows }
        continue
      }
      :put_back(at) if not backups.is_empty() => {
        io.save("notes.json", backups[at % backups.size].0)
        file_knows = backups[at % backups.size].1
        continue
      }
      :put_back(_) | :lose => {
        io.remove("notes.json")
        file_knows = Set()
        continue
      }
    }

    edit mine = copies[Int(who)]
    was = topic.text_in(mine.notebook)
    change = if topic is :limits {
      bore_from(text)
    } else {
      :write_note(part(Int(topic)), was, text)
    }

    file_knows.add_all(mine.knows)
    file_knows.add(changes.size)
    changes.push(Made { topic, was, text, seen: mine.knows })
    mine = Holder { notebook: commit(change, mine.notebook), knows: file_knows }
    backups.push((io.read_text("notes.json"), file_knows))

    expect load("notes.json") == mine.notebook
    for checked in Topic.all { mine.expect_all_it_knows(changes, checked) }
  }
}

// The same for a phase, whose name or baseline is the number of the change that gave it.

type Deed = name | pick | remove
type PhaseAction = change(Inspector, Deed) | restart(Inspector) | put_back(u8)
type PhaseActions = List<PhaseAction> where 8 <= it.size <= 20

fn Holder.expect_the_latest(self, deeds: [Deed]) {
  numbers = @knows.keys().sorted()
  phase = @notebook.plan.later_phases.get(tool_change)
  expect (phase is none) == (deeds[numbers[numbers.size - 1]] is :remove)
  if numbers.last_where(number => deeds[number] is not :pick) is some(latest)
      and deeds[latest] is :name {
    expect phase?.name == "{latest}"
  }

  if numbers.last_where(number => deeds[number] is not :name) is some(latest)
      and deeds[latest] is :pick {
    expect phase?.baseline?.first_label == "{latest}" and phase?.is_carried_over == false
  }
}

test "a save keeps the latest name, baseline or removal of a phase" (actions: PhaseActions) {
  var copies = List.filled(Inspector.all.size, Holder { notebook: Notebook.new() })
  var deeds = List<Deed>(), file_knows = Set<Int>(), backups = List<(Text, Set<Int>)>()
  for action in actions {
    _ = tasks.sleep(1s)
    match action {
      :restart(who) => copies[Int(who)] = Holder { notebook: load("notes.json"), knows: file_knows }
      :put_back(at) => if not backups.is_empty() {
        io.save("notes.json", backups[at % backups.size].0)
        file_knows = backups[at % backups.size].1
      }
      :change(who, deed) => {
        edit mine = copies[Int(who)]
        change = match deed {
          :name => new_name("{deeds.size}", "carried")
          :pick => new_limits("stale", "{deeds.size}")
          :remove => :remove_phase(tool_change)
        }

        file_knows.add_all(mine.knows)
        file_knows.add(deeds.size)
        deeds.push(deed)
        mine = Holder { notebook: commit(change, mine.notebook), knows: file_knows }
        backups.push((io.read_text("notes.json"), file_knows))
        expect load("notes.json") == mine.notebook
        mine.expect_the_latest(deeds)
      }
    }
  }
}
