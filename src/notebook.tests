// What each change does, as it's saved.
import system { FakeDisk }
import ./history
import ./picks { Pick }
import ./testing/changes {
  baseline_from, bore_from, commit, new_name, phase_from, saved_texts, shift_start, tool_change,
  write,
}

with Fs, Disk, FileInfo, FileControl = FakeDisk.new()

test "a note can be written, changed and removed" {
  expect saved_texts().is_empty()
  _ = write(1, "", "worn tool")
  _ = write(2, "", "new \"bar\" stock, Ø20")
  _ = write(1, "worn tool", "chipped tool")
  expect saved_texts() == ["chipped tool", "new \"bar\" stock, Ø20"]
  _ = write(2, "new \"bar\" stock, Ø20", "")
  expect saved_texts() == ["chipped tool"]
}

test "a note that the writer hadn't seen is never overwritten" {
  _ = write(1, "", "worn tool")
  _ = write(1, "", each("", "worn tool"))
  expect saved_texts() == ["worn tool"]
  _ = write(1, "", "cold start")
  expect saved_texts() == ["worn tool / cold start"]
}

test "a text that wasn't changed isn't added to someone else's newer one" {
  _ = write(1, "", "worn tool")
  _ = write(1, "worn tool", "chipped tool")
  _ = write(1, "worn tool", "worn tool")
  expect saved_texts() == ["chipped tool"]
}

test "a phase with no limits gets those in force if it's started again, and not if it's renamed" {
  _ = commit(new_name("a", none))
  _ = commit(bore_from("P1"))
  (change, expected) = each(
    (Change.name_phases([tool_change], "b", Map()), phase_from("b", "P1", true)),
    (new_name("b", none), phase_from("b", none, false)),
  )
  expect commit(change).plan.later_phases.values() == [expected]
}

test "a baseline is recorded as a change to just the phase that gets it" {
  known = commit(new_name("a", "P1"))
  baseline = baseline_from("P2")
  (from, expected) = each<(Text, List<Subject>)>(
    (tool_change.time, [:phase_baseline(tool_change)]),
    (shift_start, []),
  )
  chosen: Picks = Map.of_pairs([("bore", Pick { baseline, from, to: tool_change.time })])
  saved = commit(:set_baselines(chosen, Map()))
  expect history.news(saved.edits, known.edits).keys() == expected
}
