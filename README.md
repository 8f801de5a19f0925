# chartwatch

chartwatch is for an inspector on a factory floor, where a gauge keeps adding measurements to a text file.
It follows that file on control charts in the terminal. You pick a stretch of good production as the
baseline, which fixes the limits. It then raises an alarm at each point beyond them, long run or steady
drift, keeps your note of each alarm's cause, and writes the alarms to a report for a spreadsheet.

The rules for limits, alarms and where a note belongs are proved for any input. Following the file, saving
and drawing are mostly only tested. [What's proved](#whats-proved-and-whats-only-tested) has the details.

## A first session

Build the program, make a small file of good parts, and open it. Run these from the project's folder:

```sh
stet build
cat > tmp/gauge.csv <<'END'
time,bore
2027-01-06 08:01,10
2027-01-06 08:02,11
2027-01-06 08:03,10
2027-01-06 08:04,11
2027-01-06 08:05,10
2027-01-06 08:06,11
END
tmp/main tmp/gauge.csv
```

1. Pick the baseline. Press `b` to mark the newest sample, Home to go to the first, and `b` again. A dialog
   offers limits of 7.8 to 13.2, and warns that fewer than 20 points give rough limits. Press Enter.
2. Play the gauge. In a second terminal, add a part that's too large:

   ```sh
   echo '2027-01-06 08:07,14' >> tmp/gauge.csv
   ```

   The chart marks it with an `L`, and the top line says "1 alarm, 1 without a cause".
3. Press `w` to see why. It says "14 is above the upper limit, 13.2."
4. Press `c`, type `chip` as the cause, and press Enter. The top line says "1 alarm, all explained".
5. Press `r` and Enter to write the report, and `q` to quit. `cat tmp/alarms.csv` then prints:

   ```
   sample,feature,value,phase,alarm,cause
   2027-01-06 08:07,bore,14,,L,chip
   ```

The baseline and the note were saved in tmp/gauge.csv.notes.json, so they're there when you start again.

To practice on a simulated production line, run `tmp/main --practice tmp/practice.csv`. It starts with 30
good samples and adds one a second. An option such as `--every 200ms` sets another period, from 10ms to 24h.
In turn the line has a spike, a shift, tool wear and a misread, and comments in its file give the causes.

## Everyday use

### The keys

| Key | What it does |
|-|-|
| ← → PgUp PgDn Home | Move the cursor. `f` or End goes back to following the gauge |
| ↑ ↓ | Choose a feature |
| `n` `p` `u` | Go to the next alarm, the previous one, or the next with no cause |
| `w` | Show why the alarm fired |
| `c` | Write the alarm's cause, on the point that raised it. Enter puts a note on the very point at the cursor |
| `b` | Mark each end of a baseline, for all features or just one. Enter also marks the second end |
| `s` `h` `x` | Start or rename a phase, list the feature's phases, remove the one at the cursor |
| `r` | Write the alarms and their causes to a report |
| `z` | Show one feature with its moving range chart |
| `+` (or `=`) `-` | Stretch or squeeze the charts |
| `e` `l` `?` `q` | List unreadable lines, list all notes, help, quit |

### The gauge's file

    # Comments and blank lines are skipped.
    time,bore,length
    2027-01-06 08:15:30,12.503,40.02
    2027-01-06 08:15:45,12.498,

Each line is one part, called a sample, so there are no subgroups. The first column labels it, best with a
date and time as here, or else with a part number. A label that starts with # needs quotes. Each other
column is a feature, and a blank cell means that it wasn't measured. Values are under a billion, and are
read to nine decimal places.

A line is read once its line ending has arrived. Unreadable lines are counted at the top of the screen, and
`e` gives each one's number and reason. If the file is missing or can't be read, the program waits for it.

### The charts and the alarms

Each feature has an individuals chart and a moving range chart. A moving range is the step from one point
to the next. The center is the baseline's mean, and the limits are 2.66 mean moving ranges from it. Until
there are limits, points are charted but raise no alarms, and the chart's title says so.

| Mark | The alarm is raised at |
|-|-|
| L | a point beyond a limit |
| R | the ninth point in a row on one side of center |
| D | the sixth point in a row that's rising, or falling |
| J | a jump from the point before, of over 3.267 mean moving ranges |

Points that carry the pattern on are marked • and belong to the same alarm. A point exactly on the
center line neither counts toward a run nor ends it, and likewise a repeated reading in a drift. A
mark turns green and lower case once it has a cause.

### Notes

Baselines, phases and notes are saved as you make them. They go beside the gauge's file, under its name with
.notes.json added, or where `--notes NOTES` says. A note stays with its measurement, and not with a line
number. If that measurement leaves the file, the note is kept and counted as "elsewhere", and `l` lists it.

### Phases

After a tool change, start a phase, so that new limits don't judge the earlier parts again. Go to its
first sample, press `s`, type a name and press Enter. Then press Enter for all features, or `o` for just
the selected one. The phase gets a copy of the limits in force there, if any, and its title says
"carried over" until you pick a baseline in it. Where a phase already starts, `s` only renames it.

A baseline sets the limits of just the phase that its points are in, and a feature whose picked points
are in several keeps the limits that it has. Every rule begins afresh in each phase, whose first point
has no moving range. A `┆` marks each start. The title, the limits' labels and `w` are those of the
current sample's phase.

`h` lists the selected feature's phases, even those outside this file. `x` removes the one at the cursor,
and its points join the phase before. A feature's first phase has no start, and can't be removed.

### Reports

Press `r`, type a file name and press Enter. A blank name means `alarms.csv`, and a relative one starts
from the measurements' folder. No folder is made. An earlier report is replaced without asking, and no other
file is. The bottom line then says how many alarms were written, and where, leaving out the start of a long
path. If the report can't be written, the dialog stays open with the reason.

    sample,feature,value,phase,alarm,cause
    2027-01-06 08:21:00,bore,14,,L,chip
    2027-01-06 08:23:00,bore,20,new insert,L,"Ø12 insert, type ""B"""

There's a line for each alarm that the top line counts when you press Enter, by sample, then by feature,
and then L, R, D, J. It's UTF-8 with LF line endings, and only a cell with a comma, a quote or a line
break (LF or CR) is quoted. Cells are otherwise unaltered, so import the causes as text if one could pass
for a formula, as `-2 offset` could.

## Less common cases

### When the gauge's file is edited or replaced

A file that changes other than by growing counts as replaced, and so does one that drops its oldest line as
it adds another. It's read again, the cursor goes back to following, and a baseline that's being picked is
canceled. The selected feature stays selected by name, and zoomed if it was, even if the file is missing or
empty in between. If the new file has features but not that one, its first is selected.

### When the screen says NOT CHARTING

The program has met a line that may be a header, but that it can't read as one. It can't tell which column
is which, so from then on lines are only reported. To get going again, mend that line: give a header the
first name that the file began with, or put `# ` before a message. The lines after it are then charted. Or
add a good header at the end of the file, to chart from there on.

A line whose first cell is a number, or looks like a date and time, is never the file's first header. It's
reported. A later header can change the columns of the lines after it, if it starts with an earlier header's
first name, or names a known feature for each column. Such a header is unreadable if it has a stray quote,
or a feature's name is blank, a number or repeated.

A line such as `Time,length,depth` may be a header too, so it counts as an unreadable one, as does a message
such as `WARNING,length,not seated`. That's any other line for which all of these hold:
- It has as many cells as the header in force.
- No cell is a number, and the first doesn't look like a date and time.
- A cell after the first is exactly a known feature's name.
- The cells after the first aren't just the columns in force, in order.

A gauge that stops in mid-line may run its next header on from that, as in `08:43,2time,length,depth`. So
an unreadable line also counts as an unreadable header, and adds no sample, if it ends in an earlier
header's first name, a comma and further cells, where:
- None of those cells is a number.
- One is exactly a known feature's name.
- They aren't just the columns in force, in order.

### Where a phase can start

A phase starts at its sample's date and time, so it outlasts edits and new files. A sample is in the last
phase that starts at or before its time.
- A date and time is like `2027-01-06 08:15`, on a 24-hour clock, perhaps with seconds and a fraction of
  any length. Times compare as written. A `T` is like the space, no seconds means :00, and whatever
  follows is ignored, such as a zone or PM. One that can't be a time, such as 08:61, counts as none here,
  though for headers and notes it still looks like a date and time.
- A sample with no date and time, or whose time goes back, counts as having the latest time above it. If
  there's none above, it has the first below.
- A file with no dates and times is all in the newest phase.

So `s` is refused in two cases, and names the first line in the way:
- The sample has no date and time. That rules out a file that has only part numbers.
- An earlier sample counts as having that time or a later one. That happens on all but the first of
  several samples with one time, in the hour that's repeated when clocks go back, and on the first
  dated sample if there are others above it. It also happens after a line whose date is wrongly far
  ahead, until that's mended.

### Where a note is shown

A note remembers its measurement's feature, label and value, and among exact repeats, which one it was.
Part numbers come round again, so unless the label looks like a date and time, it also remembers the five
values before it. On one of a feature's first five measurements, such a note also remembers that feature's
first six values, or as many as there were when it was first written. Notes that were saved before there was
this rule don't.

A note is shown only while the file fits all that it remembers. If two notes fit one measurement, the one
that remembers more is shown, and the other is elsewhere.

### Several copies, and backups

Copies of the program may share a notes file. Accepting a baseline or starting a phase goes by the phases
and limits as they're saved at that moment, and the screen shows those from then on. The bottom line names
any feature whose picked points turn out to be in several phases.

The notes file also records that each change was made, though not the old text. So if an older copy is
put back while the program runs, the next save keeps all that the program knew: newer notes,
rewordings, removals, baselines and phases. What another running copy has since written, reworded or
removed still stands.

### Names that are refused

If the notes' name is that of the gauge's file, whether or not it exists, the program won't start, and exits
with 1. It checks again before each save, and follows symbolic links, even to a missing file.

A report is refused under the name of the gauge's file or the notes file, and where a symbolic link from
one of those names leads, even while nothing is there. It's also refused over anything but an earlier report,
even an empty file or a link to nothing. An earlier report is a file whose first line is the report's header,
perhaps with a byte order mark or CR LF. If writing fails, the earlier report stays whole, though a disk
that fails at the very last step may leave the whole new one instead.

## Known limits

**Reading the file**
- An edit that keeps the file's size and modification time isn't noticed until the file next changes.
- The file is read as UTF-8. In another encoding, two features can be charted as one.
- At 80 columns, other warnings on the top line can hide "line N unfinished".
- A message such as `part,not seated,retry` is taken for a header if the first column is `part`. Later
  readings then go on new features, which have no limits.
- A header with only new names can't be told from a misread, so it's reported and the old columns still
  apply. Capitals count, so `Time,Length,Bore` isn't taken for a header under `time,bore,length`.
- A line that starts with # stays a comment, even with a header run on from it. That header is missed too.

**Phases**
- Ignoring PM, a wrong clock, or `8:01:00` for `08:01:00` can put samples in another phase, and so bring in
  that phase's limits.
- A phase with no samples can't be removed or renamed.

**Notes**
- Trimming the file can move an alarm off its noted point, which leaves the alarm without a cause.
- A file that repeats all that a note remembers can't be told apart, nor can identical readings once one is
  deleted. So a note on a file's only part can show on a later file's equal part. Dated labels are safest.
- A link to the gauge's file has a notes file of its own, since that's named after the path that you give.

**Several copies**
- A report lacks another copy's cause until this copy saves a note or restarts.
- A dialog describes the phases that its copy last saw. So the baseline dialog can say that a feature "stays
  as it is" and then set its limits, if another copy has removed a phase.

**Backups and older versions**
- What a backup lacks is only in the program's memory until the next save. A backup that's put back while
  nothing runs, or with no save before the program quits, is taken as it is.
- Edits by hand aren't recorded, so a backup can undo one.
- Nor were changes made by versions that kept no record. If a backup is from before such a change, a
  note that was removed comes back, and one that was reworded gets both texts. Those versions can't
  read a notes file that this one has saved, so update all the copies that share one.
- Versions from before phases can't read a notes file once a phase has been saved in it, even if that
  has since been removed.

**Refused names**
- On a disk that ignores case, a name that differs only in case gets round the refusals while the gauge's
  file or the notes file is missing.
- A report's name is checked just before it's written, so a file that appears in that moment is replaced.

## What's proved, and what's only tested

The first paragraph on each subject is proved for any input, and the second says what's only tested. Three
limits apply to them all:
- That the program doesn't crash or hang is only tested.
- That a save puts your change in the notes file, and that a restart reads it back, is only tested. The
  tests have power cuts, disk faults, a notes file that goes missing and two inspectors at once.
- The proofs of what's shown and reported are about the notes, baselines and phases that one running copy
  knows. Another copy may have saved newer ones.

**Readings.** Nothing after the last line ending is read. Each number in a row goes to its column's
feature, by the last header that was recognized. A row with a cell that's neither blank nor a number is
reported. Each reading is then on its feature's chart once, at its own sample, and nothing else is. The
first header doesn't start with a number, or with what looks like a date and time.

Following the file, splitting a line into cells and numbers, and recognizing a header, whole or damaged, are
only tested. So is the rule that each line is read or reported. A header that's missed puts readings on the
wrong charts.

**Limits.** The baseline that's offered is made of just the points from one marked end to the other, and
gives limits whenever they vary. Its center is their mean. The limits are 2.66 mean moving ranges from
that, and a jump's limit is 3.267 of them, both rounded up in the ninth place. Accepting it passes on what
was offered, for just the features that you chose. Of the phases that it's saved among, it's set in the one
that has all of a feature's picked points, and in no other. Once the save has succeeded, the limits in use
are just those that were saved. They stay put until you next accept a baseline or change a phase, even with
a new file.

It's only tested that a save uses the phases that are in the notes file at that moment. The warnings about a
doubtful baseline, and what you're told afterward, are only tested too.

**Phases.** Each point is in the last phase that starts at or before its sample's time, and is judged by
just that phase's limits and points. No alarm spans two phases. A phase can start at a sample just if its
label's time is later than every earlier sample's. A new phase gets the saved limits of the one before it,
and starting one where there's one with limits only renames it. Starting or removing a phase changes no
note, and no other phase's saved name or limits. If it can't be saved, it changes nothing.

Giving each sample the time in its label, the line that a refusal names and the counts that `h` gives are
only tested. So are the rules that a name isn't blank, and that the alarms raised before a changed phase and
in later ones stay the same.

**Alarms.** A phase with limits has one alarm for each run, drift, jump or stretch beyond a limit, raised
at the first point that justifies it, and no others. No run or drift is missed, or raised again while it
goes on. Going to the next or the previous alarm, or the next with no cause, stops at one if there is
one, and passes over none.

It's only tested which later points are shown as part of the same alarm. The words that explain an alarm,
and the counts on the top line, are only tested too.

**Notes.** A note is opened for the measurement under the cursor, and a cause for a point that raised an
alarm. A note is on the measurement that fits all that it remembers, if that's in the file, and never on
another. That holds from the start, and as the file grows or is replaced. Of several notes on one
measurement, the one that remembers most is shown. What you type is what's passed on to be saved, and
"Note saved." appears only if the save succeeded with that text. Writing a note keeps any text there that
you hadn't seen, and changes no other note and no baseline. Setting a baseline or a phase changes no note,
and no other baseline or phase.

It's only tested which alarm `c` goes back to from further along a run. Telling whether a label looks like
a date and time, and counting the notes that are elsewhere, are only tested too.

**Backups.** The notes file and the program may each have recorded changes that the other lacks. When
they're merged, a note, a baseline or a phase that only one has changed is as that one has it. If both
have changed it, a note keeps both texts, and a baseline is one of the two. Such a phase is kept unless
one removed it, with limits if either has any.

It's only tested that each change is recorded, that each save merges, and that the later baseline, name or
removal is the one kept. Files that have no record are only tested too.

**The screen.** Each point in view on an individuals chart is passed on for drawing with its own value.
It's given a letter if it raised an alarm and not otherwise, in lower case if it has a note. Any other
point with a note is given a `*`, and every point beyond a limit has some mark. The current sample is in
view if there's room for one. Reading the file keeps the selected feature and the zoom, unless the file has
others and not that one.

It's only tested that the first feature is selected then, which letter a point gets, and which key does what.
The drawing of the points, limits, dividers and labels is only tested too, as are the scale, the moving
range chart and the dialogs.

**Reports.** A report is made from each alarm that the rules call for, once, and no others, by sample and
then by feature. They're as many as are counted for the top line. Each is given its own point's label,
feature, value and phase. Its cause is a note on that very measurement, and is blank if there's none.
Saving succeeds only once all of the text that it was given is on the disk. You're told that the report
was written only after a success, and otherwise the dialog stays open. It's saved only once its name has
been found to be free, or to be an earlier report's.

Turning each alarm into a line is only tested. That covers the value's digits, the letters and their order,
the columns, the quoting, which of several notes on one measurement is given, and that nothing is left out
or cut short. Knowing a report by its first line, the file's name, which other names are refused, and passing
the text and any failure between the dialog and the save are only tested too. So is the rule that an earlier
report stays whole, which is tried with power cuts, disk faults and two writers at once.

**Files.** Nothing writes to a file but saving the notes file, saving a report, and the practice line.
Saving the notes file fails if writing it does. The practice line replaces no file, and adds only to one
whose first line marks it as a practice file.

It's only tested that the gauge's file isn't the one that's written. The rest of the practice line is only
tested too.

## For programmers

`stet prove --thorough` checks the proofs, and `stet test --thorough --scripts` runs all of the tests.
NOTES.md has the rules that must always hold, and the small ones that aren't given here.

| In src/ | What it's for |
|-|-|
| main | The options, and the loop that joins the files to the screen |
| follower, gauge_file, line_kinds, amounts | From the file's bytes to rows of exact numbers. line_kinds tells headers from samples |
| limits, baselines, rules, chart | Limits and alarms. rules_spec says what the alarms have to be |
| labels, timeline, phases, phased_chart | Each sample's time, the phase that it's in, and a chart for each phase |
| feature, production | All that the file has said |
| anchors, pinboard | Naming a measurement, and finding each note's place |
| picks | Which phase a baseline is for, in the dialog and as it's saved |
| notebook, history, merging | Changes to notes, baselines and phases, and telling older ones from newer |
| notebook_file, report, report_file | The notes file, a report's text, and saving that |
| file_names, trouble | Where a name leads, and why a file couldn't be used |
| app, app/, notices | The interface's state, what each action does, and what it then says |
| view, chart_view, plot, dialogs, explain, styles | The keys and the drawing |
| practice | The simulated line |

A module's tests are beside it. src/screen_tests/ types keys into the view and reads the screen, by subject,
and src/main.tests runs the whole program on a simulated machine. Their helpers are in src/testing/. Plain
models check the alarms, the phases, the reader, the follower, merging, and what's drawn over a shift with
edits and restarts. test/run.stet runs the built program on a million samples, with and without phases,
writes a report of a million alarms, and times a million samples with 10,000 notes.
