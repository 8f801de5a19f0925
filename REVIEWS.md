# Reviews

## 2027-01-06, at b13a5d0

I ran the built program in a terminal, and found three bugs. These showed nothing else wrong:
- 100 random sessions of baselines, phases, notes and restarts, whose reports (3,979 alarms) matched a
  separate model, and 80 of random keys, lines and screen sizes down to 1 by 1, with no crash
- reports over links, folders, a pipe and a device, under odd names, and with pasted tabs and line breaks
- odd numbers and labels, four alarms on one point, and files cut, removed or replaced while in use
- a million samples, 50 features with 700 phases each, and 200 features with 250

Below, "the usual file" has the header `time,bore,length` and 42 samples, a minute apart from
`2027-01-06 08:01:00`. Bore is 10, 11, 10, 11 up to sample 20, then 14 and 11, and then 20, 21, 20, 21.
Length is 40, 41, 40, 41. Samples 1 to 20 are the baseline, which gives four alarms.

### Bugs, worst first

**1. After a half-written line and a new header, lengths are charted as bores.**
- Input: the usual file. The gauge stops at `2027-01-06 08:43:00,2`, with no line ending. It restarts,
  and adds the lines `time,length,depth` and `2027-01-06 08:44:00,40,5`.
- Right: 40 isn't on bore's chart, nor 5 on length's (NOTES.md, rule 8). After an unreadable header the
  screen says NOT CHARTING, as it does here if the header is `time,length,bore`.
- Seen: it says "1 unreadable" and goes on charting, with 40 as a bore and 5 as a length, and likewise
  for later lines. The report gains three false alarms: `bore,40,,J`, `length,5,,L` and `length,5,,J`.
  The same happens if the gauge stops at `2027-01-06 08:4` or `2027-01-06 08:43:00,20,4`. If it stops
  in the comment `# gauge restarting`, even `time,length,bore` is missed, and nothing is reported.

**2. With two copies running, a baseline picked in a new phase replaces the earlier phase's limits.**
- Input: the usual file, open in copies A and B. In A, start "new insert" at sample 23, for bore only.
  In B, pick samples 23 to 42 as the baseline, for bore only. Restart, and press `h`.
- Right: "new insert" has 17.8 to 23.2, or else B's pick is refused. The first phase keeps 7.8 to 13.2.
  README.md says that a baseline sets the limits of just the phase that its points are in, and rule 11
  that the earlier limits and alarms stay. NOTES.md lets B learn of the phase late, but makes no
  exception to either.
- Seen: B says "Limits set for bore." The first phase, samples 1 to 22, now has 17.8 to 23.2, from
  points that are all outside it, so its good parts are beyond the limits. "new insert" has 7.8 to 13.2.

**3. With a long file and many notes, each start or edit of the file freezes the screen for a minute or so.**
- Input: `time,bore` with a million dated samples, and a generated notes file with a note on every
  hundredth. Start the program. Then replace the file with one that drops its oldest line and adds one.
- Right: a few seconds. With no notes, each takes under a second.
- Seen: 49 s to start, and 53 s before a key is answered after the change. If the 10,000 notes are from
  an earlier file, it's 104 s and 86 s. With 100,000 samples and 1,000 notes, each is under a second.

### Known gaps that could hurt, for the owner to decide

I tried the gaps that README.md and NOTES.md name, and saw these.
- **A report can destroy data.** Given the name of another gauge's file, it replaces that without
  asking. It also replaces another notes file that's cut short, which neither document says.
- **A report can lack a saved cause.** A cause that's written in one copy is blank in another's report,
  until that copy saves a note or restarts. Nothing warns of it.
- **PM is ignored.** After a phase started at `11:23:00 AM`, a new file from `02:00:00 PM` that day was
  judged by the old phase's limits. Twenty parts below the new lower limit raised no alarm.
- **A header in other capitals has "only new names".** After `Time,Length,Bore`, lengths are charted as
  bores, and the only warning is "1 unreadable".
- **Editing or trimming the file can part a cause from its alarm.** With part numbers, mending a misread
  two parts earlier sent a cause "elsewhere". Dropping a run's first line moved its alarm off the noted
  point. Both were then blank in the report. And of two parts with the same minute and bore, deleting the
  first gave its cause to the second, though their lengths differed.
- **A backup can lose notes.** If it's put back and the program quits without another save, the newer
  notes are gone, though they were on the screen until then.
- **A link to a missing file gets round the refusals.** With the notes' name linked to a missing gauge
  file, the notes were saved as that file. With it linked to a missing `alarms.csv`, the report became
  the notes file, and the program wouldn't start again.
- **A cause such as `=1+1` isn't escaped,** so a spreadsheet may take it for a formula. I didn't open one.

Not in either document: the gauge's file is read as UTF-8. In Windows-1251, `время,длина,вылет` is
reported as unreadable, and nothing is charted.
