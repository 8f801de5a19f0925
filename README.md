# chartwatch

Follows a gauge's growing measurement file on control charts in the terminal. It flags points beyond
the limits, long runs and steady drifts, and keeps your note of each alarm's cause.

    stet build                        # writes tmp/main
    tmp/main --practice practice.csv  # watch a simulated production line
    tmp/main gauge.csv                # watch a real one

First pick a baseline: press `b` at one end of a stretch of good production, move to the other end,
and press `b` again. For everything so far, that's `b`, Home, `b`, and Enter to accept the limits.

The practice line starts with 30 good samples, and adds one a second, or as often as `--every 200ms`
says. In turn it has a spike, a shift, tool wear and a misread. Comments in its file give the causes.

| Key | What it does |
|-|-|
| ← → PgUp PgDn Home | Move the cursor. `f` or End goes back to following the gauge |
| ↑ ↓ | Choose a feature |
| `n` `p` `u` | Go to the next alarm, the previous one, or the next with no cause |
| `w` | Show why the alarm fired |
| `c` | Write the alarm's cause, on the point that raised it. Enter puts a note on the very point at the cursor |
| `b` | Mark each end of a baseline, for all features or just one |
| `s` `h` `x` | Start or rename a phase, list the feature's phases, remove the one at the cursor |
| `r` | Write the alarms and their causes to a report, for a spreadsheet |
| `z` `+` `-` | Show one feature with its moving range chart; stretch or squeeze the charts |
| `e` `l` `?` `q` | List unreadable lines, list all notes, help, quit |

## The file

    # Comments and blank lines are skipped.
    time,bore,length
    2027-01-06 08:15:30,12.503,40.02
    2027-01-06 08:15:45,12.498,

The first column labels the sample, best with a date and time as here, or else with a part number.
Each other column is a feature, and a blank cell means that it wasn't measured. Values are under a
billion, and are read to nine decimal places. A label that starts with # needs quotes. A line is
read once its line ending has arrived. Unreadable lines are counted at the top of the screen, and `e`
gives each one's number and reason.

Each line is one part, so there are no subgroups. A file that changes other than by growing counts as
replaced, and so does one that drops its oldest line as it adds another. It's read again, the cursor
goes back to following, and a baseline that's being picked is canceled. The selected feature stays
selected by name, and zoomed if it was, even if the file is missing or empty in between. If the new file
has features but not that one, its first is selected.

A line whose first cell is a number, or a date and time, is never the file's first header. It's reported.
A later header can change the columns, if it starts with an earlier header's first name, or names a
known feature for each column. A line such as `Time,length,depth` may be one too, so it counts as an
unreadable header. That's any other line for which all of these hold:
- It has as many cells as the header in force.
- No cell is a number, and the first isn't a date and time.
- A cell after the first is exactly a known feature's name.
- The cells after the first aren't just the columns in force, in order.

So a message such as `WARNING,length,not seated` counts too.

A gauge that stops in mid-line may run its next header on from that, as in `08:43,2time,length,depth`. So
an unreadable line also counts as an unreadable header, and adds no sample, if it ends in an earlier
header's first name, a comma and further cells, where:
- None of those cells is a number.
- One is exactly a known feature's name.
- They aren't just the columns in force, in order.

But a line that starts with # stays a comment, even with a header run on from it. That header is missed,
and the old columns still apply.

After an unreadable header the screen says NOT CHARTING, and lines are only reported. To get going
again, mend that line: give a header the first name that the file began with, or put `# ` before a
message. The lines after it are then charted. Or add a good header at the end of the file, to chart from
there on. A header with only new names can't be told from a misread, so it's reported and the old
columns still apply.

Baselines, phases and notes are saved as you make them, in gauge.csv.notes.json beside the file, or where
`--notes NOTES` says. If that's the gauge's file, whether or not it exists, the program won't start,
and exits with 1. It checks again before each save, and follows symbolic links, even to a missing file.
While the file is missing, a difference only in upper and lower case gets round this, on a disk that
ignores case.

The notes file also records that each change was made, though not the old text. So if an older copy is
put back while the program runs, the next save keeps all that the program knew: newer notes,
rewordings, removals, baselines and phases. What another running copy has since written, reworded or
removed still stands. There are limits:
- What the backup lacks is only in the program's memory until that save. A backup that's put back while
  nothing runs, or with no save before the program quits, is taken as it is.
- Edits by hand aren't recorded, so a backup can undo one.
- Nor were changes made by versions that kept no record. If a backup is from before such a change, a
  note that was removed comes back, and one that was reworded gets both texts. Those versions can't
  read a notes file that this one has saved, so update all the copies that share one.
- Versions from before phases can't read a notes file once a phase has been saved in it, even if that
  has since been removed.

## Phases

After a tool change, start a phase, so that new limits don't judge the earlier parts again. Go to its
first sample, press `s`, type a name and press Enter. Then press Enter for all features, or `o` for just
the selected one. The phase gets a copy of the limits in force there, if any, and its title says
"carried over" until you pick a baseline in it. Where a phase already starts, `s` only renames it.

A baseline sets the limits of just the phase that its points are in, and a feature whose picked points
are in several keeps the limits that it has. Every rule begins afresh in each phase, whose first point
has no moving range. A `┆` marks each start. The title, the limits' labels and `w` are those of the
current sample's phase.

If copies of the program share a notes file, accepting a baseline or starting a phase goes by the phases
and limits as they're saved at that moment, and the screen shows those from then on. The bottom line names
any feature whose picked points turn out to be in several phases.

`h` lists the selected feature's phases, even those outside this file. `x` removes the one at the cursor,
and its points join the phase before. A feature's first phase has no start, and can't be removed.

A phase starts at its sample's date and time, so it outlasts edits and new files. A sample is in the last
phase that starts at or before its time.
- A date and time is like `2027-01-06 08:15`, on a 24-hour clock, perhaps with seconds and a fraction of
  any length. Times compare as written. A `T` is like the space, no seconds means :00, and whatever
  follows is ignored, such as a zone or PM. One that can't be a time, such as 08:61, counts as none.
- A sample with no date and time, or whose time goes back, counts as having the latest time above it. If
  there's none above, it has the first below.
- A file with no dates and times is all in the newest phase.

So there are limits to where a phase can start. `s` is refused, and names the first line in the way:
- on a sample with no date and time, which rules out a file that has only part numbers
- if an earlier sample counts as having that time or a later one. That happens on all but the first of
  several samples with one time, in the hour that's repeated when clocks go back, and on the first
  dated sample if there are others above it. It also happens after a line whose date is wrongly far
  ahead, until that's mended.

## Reports

Press `r`, type a file name and press Enter. A blank name means `alarms.csv`, and a relative one starts
from the measurements' folder. No folder is made. An earlier report is replaced without asking: that's a
file whose first line is the header below, perhaps with a byte order mark or CR LF. The bottom line then
says how many alarms were written, and where, leaving out the start of a long path.

    sample,feature,value,phase,alarm,cause
    2027-01-06 08:21:00,bore,14,,L,chip
    2027-01-06 08:23:00,bore,20,new insert,L,"Ø12 insert, type ""B"""

There's a line for each alarm that the top line counts when you press Enter, by sample, then by feature,
and then L, R, D, J. It's UTF-8 with LF line endings, and only a cell with a comma, a quote or a line
break is quoted. Cells are otherwise unaltered, so import the causes as text if one could pass for a
formula, as `-2 offset` could.

If the report can't be written, the dialog stays open with the reason, and an earlier report stays whole.
If the disk fails at the very last step, the whole new one may be there instead. A report is refused under
the name of the gauge's file or the notes file, and over anything but an earlier report, even an empty
file or a link to nothing. It's also refused where a symbolic link from one of those two names leads, even
while nothing is there. While one is missing, a difference only in case gets round that, on a disk that
ignores case.

## Where a note is shown

A note remembers its measurement's feature, label and value, and among exact repeats, which one it was.
Part numbers come round again, so unless the label has a date and a time, it also remembers:
- the five values before it
- on one of a feature's first five measurements, that feature's first six values, or as many as there
  were when the note was first written. Notes that were saved before there was this rule don't.

It's shown only while the file fits all of that, and otherwise counts as "elsewhere". If two notes fit
one measurement, the one that remembers more is shown, and the other is elsewhere. A file that repeats
all that a note remembers can't be told apart, nor can identical lines once one is deleted. So dated
labels are safest.

## The charts and the rules

Each feature has an individuals chart and a moving range chart. The center is the baseline's mean,
and the limits are 2.66 mean moving ranges from it.

| Mark | The alarm is raised at |
|-|-|
| L | a point beyond a limit |
| R | the ninth point in a row on one side of center |
| D | the sixth point in a row that's rising, or falling |
| J | a jump from the point before, of over 3.267 mean moving ranges |

Points that carry the pattern on are marked • and belong to the same alarm. A point exactly on the
center line neither counts toward a run nor ends it, and likewise a repeated reading in a drift. A
mark turns green and lower case once it has a cause.

## What's proved, and what's tested

Each part says what's proved for any input, and then what's only tested. Three limits apply to them all:
- That the program doesn't crash or hang is only tested.
- That a save puts your change in the notes file, and that a restart reads it back, is only tested. The
  tests have power cuts, disk faults, a notes file that goes missing and two inspectors at once.
- The proofs of what's shown and reported are about the notes, baselines and phases that one running copy
  knows. Another copy may have saved newer ones.

**Readings.** Nothing after the last line ending is read. Each number in a row goes to its column's
feature, by the last header that was recognized. A row with a cell that's neither blank nor a number is
reported. Each reading is then on its feature's chart once, at its own sample, and nothing else is. The
first header doesn't start with a number, or with what's taken for a date and time. Only tested: following
the file, that each line is read or reported, splitting a line into cells and numbers, and recognizing a
header, whole or damaged. A header that's missed puts readings on the wrong charts, as one that's run on
from a comment can.

**Limits.** The baseline that's offered is made of just the points from one marked end to the other, and
gives limits whenever they vary. Its center is their mean. The limits are 2.66 mean moving ranges from
that, and a jump's limit is 3.267 of them, both rounded up in the ninth place. Accepting it passes on what
was offered, for just the features that you chose. Of the phases that it's saved among, it's set in the one
that has all of a feature's picked points, and in no other. Once the save has succeeded, the limits in use
are just those that were saved. They stay put until you next accept a baseline or change a phase, even with
a new file. Only tested: that a save uses the phases that are in the notes file at that moment, the warnings
about a doubtful baseline, and what you're told afterward.

**Phases.** Each point is in the last phase that starts at or before its sample's time, and is judged by
just that phase's limits and points. No alarm spans two phases. A phase can start at a sample just if its
label's time is later than every earlier sample's. A new phase gets the saved limits of the one before it,
and starting one where there's one with limits only renames it. Starting or removing a phase changes no
note, and no other phase's saved name or limits. If it can't be saved, it changes nothing. Only tested:
giving each sample the time in its label, the line that a refusal names, that a name isn't blank, that the
alarms raised before a changed phase and in later ones stay the same, and the counts that `h` gives.

**Alarms.** A phase with limits has one alarm for each run, drift, jump or stretch beyond a limit, raised
at the first point that justifies it, and no others. No run or drift is missed, or raised again while it
goes on. Going to the next or the previous alarm, or the next with no cause, stops at one if there is
one, and passes over none. Only tested: which later points are shown as part of the same alarm, the words
that explain an alarm, and the counts on the top line.

**Notes.** A note is opened for the measurement under the cursor, and a cause for a point that raised an
alarm. A note is on the measurement that fits all that it remembers, if that's in the file, and never on
another. That holds from the start, and as the file grows or is replaced. Of several notes on one
measurement, the one that remembers most is shown. What you type is what's passed on to be saved, and
"Note saved." appears only if the save succeeded with that text. Writing a note keeps any text there that
you hadn't seen, and changes no other note and no baseline. Setting a baseline or a phase changes no note,
and no other baseline or phase. Only tested: which alarm `c` goes back to from further along a run,
telling whether a label has a date and a time, and counting the notes that are elsewhere.

**Backups.** The notes file and the program may each have recorded changes that the other lacks. When
they're merged, a note, a baseline or a phase that only one has changed is as that one has it. If both
have changed it, a note keeps both texts, and a baseline is one of the two. Such a phase is kept unless
one removed it, with limits if either has any. Only tested: that each change is recorded, that each save
merges, that the later baseline, name or removal is the one kept, and files that have no record.

**The screen.** Each point in view on an individuals chart is passed on for drawing with its own value.
It's given a letter if it raised an alarm and not otherwise, in lower case if it has a note. Any other
point with a note is given a `*`, and every point beyond a limit has some mark. The current sample is in
view if there's room for one. Reading the file keeps the selected feature and the zoom, unless the file has
others and not that one. Only tested: that its first is selected then, which letter a point gets, drawing
the points, limits, dividers and labels, the scale, the moving range chart, the dialogs, and which key does
what.

**Reports.** A report is made from each alarm that the rules call for, once, and no others, by sample and
then by feature. They're as many as are counted for the top line. Each is given its own point's label,
feature, value and phase. Its cause is a note on that very measurement, and is blank if there's none.
Saving succeeds only once all of the text that it was given is on the disk. You're told that the report
was written only after a success, and otherwise the dialog stays open. It's saved only once its name has
been found to be free, or to be an earlier report's. Another program could still put a file there while
it's being written. Only tested:
- turning each alarm into a line: the value's digits, the letters and their order, the columns, the
  quoting, and that nothing is left out or cut short
- which of several notes on one measurement is given
- knowing a report by its first line
- the file's name, which other names are refused, and passing the text and any failure between the dialog
  and the save
- that an earlier report stays whole, with power cuts, disk faults and two writers at once

**Files.** Nothing writes to a file but saving the notes file, saving a report, and the practice line.
Saving the notes file fails if writing it does. The practice line replaces no file, and adds only to one
whose first line marks it as a practice file. Only tested: that the gauge's file isn't the one that's
written, and the rest of the practice line.

Plain models check the alarms, the phases, the reader, the follower, and what's drawn over a shift with
edits and restarts. test/run.stet runs the built program on a million samples, with and without phases,
writes a report of a million alarms, and times a million samples with 10,000 notes.

## The code

| In src/ | |
|-|-|
| follower, gauge_file, amounts | From the file's bytes to rows of exact numbers |
| limits, baselines, rules, chart | Limits and alarms. rules_spec says what the alarms have to be |
| timeline, phases, phased_chart | Each sample's time, the phase that it's in, and a chart for each phase |
| feature, production | All that the file has said |
| anchors, pinboard | Naming a measurement, and finding each note's place |
| picks | Which phase a baseline is for, once it's saved |
| notebook, history, phase_merge | Saving notes, baselines and phases, and telling older ones from newer |
| report, report_file | A report's text, and saving it |
| app, view, chart_view, plot, dialogs, explain, styles | The interface |
| practice | The simulated line |
