# Reviews

## 2027-01-07, at 57bf9ea
**No bug found.**

### What I tried
All of it ran the built program against stand-in servers. Runs that needed another date used a
scratch build that differs only in taking the time from a setting.
- 6,400 runs in 800 random histories, against a model written in Python from README.md and NOTES.md.
  They had corrections, withdrawals, changing zeros, tables and sensors, ties, and times on each
  rule's edge. Half had a moving clock, which also went back. flows.csv, revised.csv and `faults`
  matched every time.
- 26 odd station names, 32 odd levels, and 16 odd times, out to both ends of the calendar.
- Answers that were cut off, empty, compressed, redirected, deeply nested or errors. A stalled
  rating server ends the run after 4 minutes, with nothing saved.
- 300 rounds of one or three runs at once, with one sent a signal at a random moment. flows.csv was
  always whole, and at the end revised.csv accounted for every change.
- Folders from the last two releases. A folder behind a link, inside another, or replaced during a
  run, and one with an emptied state.bin or a flows.csv that can't be written.
- Size: ten years at one station with 16,001 points in a table or with 20,000 tables, 5,000
  stations, two days of one-second readings sent newest first, and a 16 MB page. No run took 5 s.

### For the owner to decide
I saw each of these. They follow README.md or NOTES.md, or fail with a message, but could hurt a
user. Unless it says otherwise, the station is the ticket's `obidos`, and the run exits with 0.
1. **A clock that's set back empties flows.csv.** With two days published, one run dated 1970 left
   only the header. Each day is listed as removed and again when it's back, and those lines stay for
   good. The next update also accepted an empty list of stations, and brought both days back as
   `no_zero`. Should a run refuse a date that's before the last run's?
2. **A listed station with an empty rating loses its flows.** One answer of
   `{"zeros": [], "tables": []}` turned `500.000,fair` into `no_zero`, and left two lines for the
   day in revised.csv once it was mended. That's the harm that a short list is now refused for.
3. **A flood above a sensor's `highest` gives a low flow, and no flag.** With `highest` 9, and a
   level of 8 each hour but 12 at noon and 13:00, the day is `800.000,screened_good`, though the
   river was above its table. Only the label and `faults` hint at it.
4. **The upgrade lists held days,** though the ticket says that a run adds no line for them. A row
   for today from the last release is listed as removed, and again after midnight. This is the open
   question in NOTES.md.
5. **Restoring state.bin alone isn't always noticed.** Back it up, publish the 2nd as `500.000`, put
   it back, and correct the 2nd to 7. The row becomes `700.000` with no line in revised.csv. It's
   only refused if the list would lose or change a line.
6. **One slip by the observer can blank a sensor's whole record.** After 28 days at 5 with no check,
   a hand reading of 6 on the last day revised all 28. Nothing limits how far back that reaches.
7. **flows.csv can't be a link to another folder,** such as a web server's. The run saves state.bin
   and revised.csv, then exits with 3 and leaves the old flows. README.md doesn't mention links.

These limits, which the owner has already accepted, are still as README.md says: a change that's
left out of a page, a feed restored under its old name, a restored folder, a misspelt `until`, a
name with two spellings, and an unreadable change. A misspelt `sensors` is ignored in the same way.
