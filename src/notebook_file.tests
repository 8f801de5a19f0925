import sim
import system { FakeDisk }
import tasks
import ./limits { Limits }
import ./testing/changes {
  baseline_from, bore_from, commit, pick_at, saved_texts, shift_start, write,
}
import ./testing/link_chains { Name, link_as_another_user, loose_names, make_links }
import ./testing/stand_ins { baseline_with }

with Fs, Disk, FileInfo, FileControl = FakeDisk.new()

test "limits read back exactly, and a baseline leaves the others alone" (limits: Limits) {
  baseline = baseline_with(limits)
  for name in ["bore", "length"] {
    _ = commit(:set_baselines(pick_at(shift_start, name, baseline), Map()))
  }

  expect load("notes.json").plan.first_baselines.values() == [baseline, baseline]
}

test "a file that isn't a notebook is left alone" {
  contents = each("", "\{}", "part,bore\n1,10.5\n", `{"baselines":{},"notes":[`)
  io.save("notes.json", contents)
  expect load("notes.json") fails Trouble { .. }
  expect write(1, "", "worn tool") fails Trouble { .. }
  expect io.read_text("notes.json") == contents
}

test "a notes file that can't be opened isn't taken for a missing one" {
  _ = write(1, "", "worn tool")
  Fs.denied = ["notes.json"]
  expect load("notes.json") fails Trouble { .. }
  expect write(2, "", "cold start") fails Trouble { .. }
  Fs.denied = []
  expect saved_texts() == ["worn tool"]
}

test "a note that was saved outlives other writers, disk faults and a power cut" {
  outcomes = simulate(() => tasks.map([1, 2, 3], number => {
    _ = write(number, "", "note {number}") catch _ { return none }
    some("note {number}")
  }))

  Disk.restart(Sim.below(9))
  for outcome in outcomes {
    if outcome is some(text) { expect saved_texts().has(text) }
  }
}

test "a save that's cut short at any point harms nothing that was saved before" {
  _ = commit(bore_from("P1"))
  _ = write(1, "", "worn tool")

  Disk.power_loss_after = each(0..12)
  is_saved = {
    _ = write(2, "", "cold start")
    true
  } catch _ {
    false
  }

  Disk.restart(each(0..10))

  expect load("notes.json").plan.first_baselines.values() == [baseline_from("P1")]
  expect saved_texts() == ["worn tool", "cold start"]
    or (not is_saved and saved_texts() == ["worn tool"])
}

test "whatever the links, the notes are refused just if they would be the gauge's file" (
  targets: [Name; 4],
  gauge_at: Name,
  notes_at: Name,
) {
  ends = make_links(targets)
  is_refused = {
    check_own_file(loose_names[notes_at], loose_names[gauge_at])
    false
  } catch _ {
    true
  }

  expect is_refused == (ends[notes_at] == ends[gauge_at])
}

test "the notes are refused where another user's link to the gauge's file leads" {
  link_as_another_user()
  expect check_own_file("drop/today.csv", "drop/g.csv") fails Trouble { .. }
}

test "a file has nothing about phases until there is one" {
  _ = commit(bore_from("P1"), write(1, "", "chip"))
  expect not io.read_text("notes.json").contains("phase")
}
