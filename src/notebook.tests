import sim
import system { FakeDisk }
import tasks
import ./limits { Limits }

with Fs, Disk, FileInfo, FileControl = FakeDisk.new()

fn part(number: Int) -> Anchor { Anchor { feature: "bore", label: "P{number}", value: 10.5 } }

fn write(number: Int, was: Str, text: Str) -> Notebook {
  save("notes.json", :write_note(part(number), was, text), Notebook.new())
}

fn saved_texts() -> List<Text> { load("notes.json").notes.map(note => note.text) }

test "a note can be written, changed and removed" {
  expect saved_texts().is_empty()
  _ = write(1, "", "worn tool")
  _ = write(2, "", "new \"bar\" stock, Ø20")
  _ = write(1, "worn tool", "chipped tool")
  expect saved_texts() == ["chipped tool", "new \"bar\" stock, Ø20"]
  _ = write(2, "new \"bar\" stock, Ø20", "")
  expect saved_texts() == ["chipped tool"]
}

test "a note that the writer hadn't seen is never overwritten" {
  _ = write(1, "", "worn tool")
  _ = write(1, "", each("", "worn tool"))
  expect saved_texts() == ["worn tool"]
  _ = write(1, "", "cold start")
  expect saved_texts() == ["worn tool / cold start"]
}

test "a text that wasn't changed isn't added to someone else's newer one" {
  _ = write(1, "", "worn tool")
  _ = write(1, "worn tool", "chipped tool")
  _ = write(1, "worn tool", "worn tool")
  expect saved_texts() == ["chipped tool"]
}

test "limits read back exactly, and a baseline leaves the others alone" (limits: Limits) {
  baseline = Baseline { limits, first_label: "P1", last_label: "P20", count: 20 }
  for name in ["bore", "length"] {
    _ = save("notes.json", :set_baselines(Map.of_pairs([(Text(name), baseline)])), Notebook.new())
  }

  expect load("notes.json").baselines.values() == [baseline, baseline]
}

test "a file that isn't a notebook is left alone" {
  contents = each("", "\{}", "part,bore\n1,10.5\n", `{"baselines":{},"notes":[`)
  io.save("notes.json", contents)
  expect load("notes.json") fails Trouble { .. }
  expect write(1, "", "worn tool") fails Trouble { .. }
  expect io.read_text("notes.json") == contents
}

test "a notes file that can't be opened isn't taken for a missing one" {
  _ = write(1, "", "worn tool")
  Fs.denied = ["notes.json"]
  expect load("notes.json") fails Trouble { .. }
  expect write(2, "", "cold start") fails Trouble { .. }
  Fs.denied = []
  expect saved_texts() == ["worn tool"]
}

test "a note that was saved outlives other writers, disk faults and a power cut" {
  outcomes = simulate(() => tasks.map([1, 2, 3], number => {
    _ = write(number, "", "note {number}") catch _ { return none }
    some("note {number}")
  }))

  Disk.restart(Sim.below(9))
  for outcome in outcomes {
    if outcome is some(text) { expect saved_texts().has(text) }
  }
}

test "a save that's cut short at any point harms nothing that was saved before" {
  limits = Limits { center: 10, spread: 1, max_range: 2 }
  baseline = Baseline { limits, first_label: "P1", last_label: "P20", count: 20 }
  _ = save("notes.json", :set_baselines(Map.of_pairs([("bore", baseline)])), Notebook.new())
  _ = write(1, "", "worn tool")

  Disk.power_loss_after = each(0..12)
  is_saved = {
    _ = write(2, "", "cold start")
    true
  } catch _ {
    false
  }

  Disk.restart(each(0..10))

  expect load("notes.json").baselines.values() == [baseline]
  expect saved_texts() == ["worn tool", "cold start"]
    or (not is_saved and saved_texts() == ["worn tool"])
}
