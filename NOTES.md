# Notes

## Open questions about the spec
None.

## Rules that must always hold
1. A phase's limits come from the baseline that I picked for it, or until then are a copy of those in
   force where it started, as they were saved then. Nothing moves them until an inspector picks another:
   not new measurements, not a restart, and not a new measurement file.
2. Each phase is judged alone, by its own limits, and no alarm spans two. Within one, no point beyond the
   limits, long run or steady drift goes by without an alarm, and one continuing run is one alarm, raised
   at the first point that justifies it.
3. A baseline sets the limits of only the phase that its points are in, whichever copy started that phase.
   Neither that nor starting or removing a phase moves a note. Before the phase and in later ones, the
   limits and the alarms raised stay the same, apart from what another copy had already saved.
4. Each reading is charted once, on its own feature. A line that's half written or unreadable is never
   charted as a measurement, and I'm told of it.
5. Every alarm is marked on its chart, and the keys that go between alarms skip none.
6. A note is shown on the measurement that I wrote it for, after a restart too, unless one that
   remembers more is. It's shown only on a measurement that fits all that it remembers.
7. A note that I was told is saved is never lost. No save loses a note, a baseline, a phase or a
   phase's limits that the program knew, unless an inspector changed or removed it.
8. The gauge's file is never changed, notes are never written under its name, and a report replaces
   nothing but an earlier report. Even while files are missing, no link lets notes become the gauge's
   file, or a report become either.
9. A report has each alarm once, with its own cause, and no others. I'm told that it was written only if
   all of it was.
10. Reading the file again never changes the selected feature, so long as the file has it.

## Other rules

**The gauge's file**
- Lines may end in LF, CR LF or CR.
- A blank or unreadable cell doesn't end a run or a drift, and the line's other cells are still charted. A
  line with too few or too many cells, or a stray quote, isn't charted at all.
- A line that starts with # is reported if it has a comma, and no space after the #.
- A header that's run on from half a line is taken to begin as early as it can, after the line's last
  number. So `2time,cycle time,bore` repeats the columns `cycle time,bore`, and charting goes on. If the
  first name is blank, such a header may begin at any comma, so `7,length,not seated` stops the charts.

**Limits and alarms**
- Every point is judged, including those in and before the baseline, so a new baseline works its phase's
  alarms out again.
- A point exactly on a limit is inside it.
- One point can raise several alarms, and its note is the cause of them all.
- A baseline of under 20 points, or with alarms of its own, is allowed after a warning.
- A feature that doesn't vary in the baseline keeps the limits that it had, if any.
- Only a feature's own points say which phase a baseline is for, and not samples that left it blank.

**Dialogs**
- For a phase, "all features" means those that the file had named when `s` was pressed. A feature that turns
  up later doesn't get the phase.
- A note, a phase's name or a report's name that's being typed stays open if the file is replaced. The phase
  keeps its time and its features.
- A report's name starts blank each time.
- A note is first written when it's saved, so it remembers first values that arrived while it was typed,
  unless the file was replaced meanwhile. Rewording it doesn't change what it remembers.
- A baseline, a note or a change to a phase that can't be saved doesn't take effect, and its dialog
  stays open with the reason.
- A note that's being typed at Ctrl-C or a signal isn't saved, but is printed.

**The notes file**
- One that can't be read stops the program from starting, and is never overwritten.
- One that's missing at the start is looked for until there's a baseline, a phase or a note, and is taken up
  if it appears, as when a share reconnects. If it can't be read then, the screen says so.
- One that goes missing while the program runs is written again at the next save, with all that it had when
  it was last read or saved. To start afresh, quit first.

**Copies that share a notes file**
- Each sees the others' notes when it next saves one, and their baselines and phases when it accepts a
  baseline, or starts or renames a phase. It sees them all when it restarts, or at once if it has none yet.
- If two write on one measurement, both texts are kept: joined by " / ", or as two notes if one remembers
  more.
- Renaming a phase keeps the limits that another copy gave it, and picking its baseline keeps the name.
  Starting one where another copy has only renames it, and gives it limits if it had none.
- Renaming a phase that another copy has removed brings it back. So does picking its baseline, if the points
  are then all in that phase, and not in one that has started since.
- If a backup hid one copy's change from another, and both changed the same thing, the next save by the
  first keeps both texts, a text over a removal, and the baseline that was picked later by their clocks.
  For a phase, that's the later name and the later baseline, and a removal stands if it came last.

**The charts**
- The limits' labels have one more decimal place than the readings, up to nine.
- A chart's scale stops at three times the limits' distance, for the phases in view that reach highest
  and lowest, and a point beyond that is drawn at the edge.
- A phase that started before the file's first sample has no divider. No line joins points across one.
- The moving range chart has a zero line and an upper limit for each phase, and no center line.

**The practice line**
- Started on a file that it began, it carries on from there. Its times are in UTC.
