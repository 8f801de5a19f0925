# chartwatch

Follows a gauge's growing measurement file on control charts in the terminal. It flags points beyond
the limits, long runs and steady drifts, and keeps your note of each alarm's cause.

    stet build                        # writes tmp/main
    tmp/main --practice practice.csv  # watch a simulated production line
    tmp/main gauge.csv                # watch a real one

First pick a baseline: press `b` at one end of a stretch of good production, move to the other end,
and press `b` again. For everything so far, that's `b`, Home, `b`, and Enter to accept the limits.

The practice line starts with 30 good samples, and adds one a second, or as often as `--every 200ms`
says. In turn it has a spike, a shift, tool wear and a misread. Comments in its file give the causes.

| Key | What it does |
|-|-|
| ← → PgUp PgDn Home | Move the cursor. `f` or End goes back to following the gauge |
| ↑ ↓ | Choose a feature |
| `n` `p` `u` | Go to the next alarm, the previous one, or the next with no cause |
| `w` | Show why the alarm fired |
| `c` | Write the alarm's cause, on the point that raised it. Enter puts a note on the very point at the cursor |
| `b` | Mark each end of a baseline, for all features or just one |
| `z` `+` `-` | Show one feature with its moving range chart; stretch or squeeze the charts |
| `e` `l` `?` `q` | List unreadable lines, list all notes, help, quit |

## The file

    # Comments and blank lines are skipped.
    time,bore,length
    2027-01-06 08:15:30,12.503,40.02
    2027-01-06 08:15:45,12.498,

The first column labels the sample, best with a date and time as here, or else with a part number.
Each other column is a feature, and a blank cell means that it wasn't measured. Values are under a
billion, and are read to nine decimal places. A line is read once its line ending has arrived.
Unreadable lines are counted at the top of the screen, and `e` gives each one's number and reason.

Baselines and notes are saved as you make them, in gauge.csv.notes.json beside the file, or wherever
`--notes NOTES` says.

## The charts and the rules

Each feature has an individuals chart and a moving range chart. The center is the baseline's mean,
and the limits are 2.66 mean moving ranges from it.

| Mark | The alarm is raised at |
|-|-|
| L | a point beyond a limit |
| R | the ninth point in a row on one side of center |
| D | the sixth point in a row that's rising, or falling |
| J | a jump from the point before, of over 3.267 mean moving ranges |

Points that carry the pattern on are marked • and belong to the same alarm. A point exactly on the
center line neither counts toward a run nor ends it, and likewise a repeated reading in a drift. A
mark turns green and lower case once it has a cause.

## What's proved, and what's tested

Proved, for any measurements:
- A chart has one alarm for each run, drift, jump or stretch beyond a limit, raised at the first point
  that justifies it, and no others. No run or drift is missed, or raised again while it goes on.
- A chart's limits are its baseline's, and nothing that's added to the file, nor a new file, changes them.
- A baseline's center is its mean, and it's refused only if it doesn't vary.
- Looking up the measurement that a note describes finds it if it's there, and never one that differs
  from that description. Points that are added to the chart don't change which one it is.
- A change to the notebook keeps the notes on all other measurements, and a note changes no baseline.

Only tested: reading and following the file, picking out a baseline's points, the width of the limits,
how far an alarm extends, saving and loading (with power cuts, disk faults and two inspectors at once),
the practice line, and all of the screen, including putting alarms and notes on it. test/run.stet runs
the built program on a million samples.

## The code

| In src/ | |
|-|-|
| follower, gauge_file, amounts | From the file's bytes to rows of exact numbers |
| limits, baselines, rules, chart | Limits and alarms. rules_spec says what the alarms have to be |
| feature, production | All that the file has said |
| anchors, notebook, pinboard | Naming a measurement, saving notes, and finding their places |
| app, view, chart_view, plot, dialogs, explain, styles | The interface |
| practice | The simulated line |
