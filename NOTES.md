# Notes

## Rules that must always hold
1. My limits come from the baseline that I picked, and nothing moves them until I pick another: not
   new measurements, not a restart, and not a new measurement file.
2. No point beyond the limits, long run or steady drift goes by without an alarm.
3. One continuing run is one alarm, raised at the first point that justifies it.
4. A note is shown on the measurement that I wrote it for, after a restart too, and never on another.
5. A note that I was told is saved is never lost.
6. A line that's half written or unreadable is never charted as a measurement, and I'm told of it.
7. The gauge's file is never changed.
