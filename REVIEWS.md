# Reviews

Each review describes the program as it was then. Bugs 1 to 4 have since been mended, except for a header
that's run on from a comment. So have these gaps: a report that destroys data, a link to a missing file, and
a second copy's old limits. The owner has decided to leave a cause such as `=1+1` as it is.

## 2027-01-06, at b13a5d0

I ran the built program in a terminal, and found three bugs. These showed nothing else wrong:
- 100 random sessions of baselines, phases, notes and restarts, whose reports (3,979 alarms) matched a
  separate model, and 80 of random keys, lines and screen sizes down to 1 by 1, with no crash
- reports over links, folders, a pipe and a device, under odd names, and with pasted tabs and line breaks
- odd numbers and labels, four alarms on one point, and files cut, removed or replaced while in use
- a million samples, 50 features with 700 phases each, and 200 features with 250

Below, "the usual file" has the header `time,bore,length` and 42 samples, a minute apart from
`2027-01-06 08:01:00`. Bore is 10, 11, 10, 11 up to sample 20, then 14 and 11, and then 20, 21, 20, 21.
Length is 40, 41, 40, 41. Samples 1 to 20 are the baseline, which gives four alarms.

### Bugs, worst first

**1. After a half-written line and a new header, lengths are charted as bores.**
- Input: the usual file. The gauge stops at `2027-01-06 08:43:00,2`, with no line ending. It restarts,
  and adds the lines `time,length,depth` and `2027-01-06 08:44:00,40,5`.
- Right: 40 isn't on bore's chart, nor 5 on length's (NOTES.md, rule 8). After an unreadable header the
  screen says NOT CHARTING, as it does here if the header is `time,length,bore`.
- Seen: it says "1 unreadable" and goes on charting, with 40 as a bore and 5 as a length, and likewise
  for later lines. The report gains three false alarms: `bore,40,,J`, `length,5,,L` and `length,5,,J`.
  The same happens if the gauge stops at `2027-01-06 08:4` or `2027-01-06 08:43:00,20,4`. If it stops
  in the comment `# gauge restarting`, even `time,length,bore` is missed, and nothing is reported.

**2. With two copies running, a baseline picked in a new phase replaces the earlier phase's limits.**
- Input: the usual file, open in copies A and B. In A, start "new insert" at sample 23, for bore only.
  In B, pick samples 23 to 42 as the baseline, for bore only. Restart, and press `h`.
- Right: "new insert" has 17.8 to 23.2, or else B's pick is refused. The first phase keeps 7.8 to 13.2.
  README.md says that a baseline sets the limits of just the phase that its points are in, and rule 11
  that the earlier limits and alarms stay. NOTES.md lets B learn of the phase late, but makes no
  exception to either.
- Seen: B says "Limits set for bore." The first phase, samples 1 to 22, now has 17.8 to 23.2, from
  points that are all outside it, so its good parts are beyond the limits. "new insert" has 7.8 to 13.2.

**3. With a long file and many notes, each start or edit of the file freezes the screen for a minute or so.**
- Input: `time,bore` with a million dated samples, and a generated notes file with a note on every
  hundredth. Start the program. Then replace the file with one that drops its oldest line and adds one.
- Right: a few seconds. With no notes, each takes under a second.
- Seen: 49 s to start, and 53 s before a key is answered after the change. If the 10,000 notes are from
  an earlier file, it's 104 s and 86 s. With 100,000 samples and 1,000 notes, each is under a second.

### Known gaps that could hurt, for the owner to decide

I tried the gaps that README.md and NOTES.md name, and saw these.
- **A report can destroy data.** Given the name of another gauge's file, it replaces that without
  asking. It also replaces another notes file that's cut short, which neither document says.
- **A report can lack a saved cause.** A cause that's written in one copy is blank in another's report,
  until that copy saves a note or restarts. Nothing warns of it.
- **PM is ignored.** After a phase started at `11:23:00 AM`, a new file from `02:00:00 PM` that day was
  judged by the old phase's limits. Twenty parts below the new lower limit raised no alarm.
- **A header in other capitals has "only new names".** After `Time,Length,Bore`, lengths are charted as
  bores, and the only warning is "1 unreadable".
- **Editing or trimming the file can part a cause from its alarm.** With part numbers, mending a misread
  two parts earlier sent a cause "elsewhere". Dropping a run's first line moved its alarm off the noted
  point. Both were then blank in the report. And of two parts with the same minute and bore, deleting the
  first gave its cause to the second, though their lengths differed.
- **A backup can lose notes.** If it's put back and the program quits without another save, the newer
  notes are gone, though they were on the screen until then.
- **A link to a missing file gets round the refusals.** With the notes' name linked to a missing gauge
  file, the notes were saved as that file. With it linked to a missing `alarms.csv`, the report became
  the notes file, and the program wouldn't start again.
- **A cause such as `=1+1` isn't escaped,** so a spreadsheet may take it for a formula. I didn't open one.

Not in either document: the gauge's file is read as UTF-8. In Windows-1251, `время,длина,вылет` is
reported as unreadable, and nothing is charted.

## 2027-01-06, again, at 8cf262d

The code is the same, so the bugs above stand. I ran the built program where that review didn't look, and
found four more, all smaller. "The usual file" is as above. These showed nothing wrong:
- 40 random sessions of three copies writing, rewording and removing notes on the same points, while
  backups were put back and the notes file was deleted. No text was lost
- a save with no room, a notes file cut short while in use, and signals while a note was typed
- keys typed ahead, long dialogs at 80 by 24, escape codes in a label, and 18-digit values over a restart
- a pipe, a folder and `-` as the gauge's file, and folders with odd names, one of them not UTF-8
- the practice line restarted, and run by two copies at once at 10ms
- a million unreadable lines, a 5 MB label, and 2,000 features with 5,000 samples (12 s to start)

### Bugs, worst first

**4. When the file is replaced, the selection jumps to the first feature, so a cause can go on the wrong alarm.**
- Input: the usual file, plus `2027-01-06 08:43:00,20,50`. Press `p` and `w`, to read why length raised an
  alarm. The gauge then drops its oldest sample and adds `2027-01-06 08:44:00,21,50`. Press `c`, type a
  cause and press Enter.
- Right: length is still selected, so the cause goes on its alarm at 08:43:00, which is still going on.
  README.md says that the cursor goes back to following, but not that another feature is chosen.
- Seen: `w` closes and bore is selected. The cause is saved on bore's R at 08:28:00, as the note's title
  does say, and length's alarms are blank in the report. A zoomed chart of length turns into bore's too.
  So with a gauge that drops a line as it adds one, only the first feature can be watched zoomed.

**5. An edit that keeps the file's size and modification time isn't noticed.**
- Input: the usual file, open. In a copy, change sample 30's length from 41 to 91. Then run
  `touch -r gauge.csv copy.csv; cp -p copy.csv gauge.csv`, as an editor that keeps timestamps would.
- Right: six alarms, with L and J on that length. NOTES.md says that an edited file is read again.
- Seen: ten seconds later the screen and the report still have four, with no warning. The other two only
  appear when the gauge adds another line.

**6. In a file that isn't UTF-8, two features can be charted as one.**
- Input: in Windows-1251, the header `time,длина`, and a baseline of 20 samples that go 40, 41, 40, 41.
  The gauge then adds `time,вылет` and `2027-01-06 08:21:00,5`.
- Right: 5 is on a chart of its own, with no alarm, as it is in UTF-8 (rule 8). Or else the headers are
  reported as unreadable (rule 6).
- Seen: 5 is on the first feature's chart, whose name is five `�`, and raises a false L and J. Nothing is
  reported as unreadable.

**7. At 80 columns, the warning of a half-written line can be off the screen.**
- Input: the usual file, with a note on bore's sample 3. Change that bore to `ERR`, and add
  `2027-01-06 08:43:00,99,40` with no line ending.
- Right: the screen says "line 44 unfinished", as it does at 120 columns (rule 6).
- Seen: the top line stops at `1 unreadable (e)  1 note elsewh…`, and `e` lists only line 4. Nothing says
  that the last part, which is far out of limits, hasn't been charted.

### More known gaps that could hurt, for the owner to decide

- **A gauge's message can stop the alarms.** Under the header `part,bore,length`, the line
  `part,not seated,retry` was taken for a header. Five parts at 99 then went on two new features with no
  limits, and raised nothing. The top line had no warning.
- **A phase that's started in a second copy gets that copy's old limits.** A changed bore's to 17.8 to 23.2,
  and B's new phase then got 7.8 to 13.2, though rule 1 says those in force. Where B had a note but hadn't
  seen the first baseline, its phase got no limits, and three of the four alarms were gone after a restart.
- **A wrong clock or another spelling of the time brings in another phase's limits.** With "new insert" at
  17.8 to 23.2, a new file dated `2000-01-01` was judged by the first phase, and 20 bores of 10 or 11 raised
  no alarm. With `08:01:00` rewritten as `8:01:00` and so on, as a spreadsheet may do, the whole file was in
  "new insert". The earlier good parts raised alarms, and the note went elsewhere.
- **A phase with no samples can't be removed or renamed.** I started one on a line misdated 2072, and then
  mended the date. `h` still lists it, but `x` and `s` need a sample in it.
- **Yesterday's cause can explain today's alarm.** I noted part 1 while it was the file's only line. In a new
  file whose part 1 had the same value, that alarm was "explained". Writing its real cause erased the first.
- **A link to the gauge's file has other notes.** Opened as `current.csv`, a link to it, the file had no
  baseline and no notes.
