# Notes

## Open questions
SPEC.md is a brief, so these were decided without the team. Each one changes what users get.

- **What do the two servers really send?** No API is given, so the program defines one. It takes a
  reading to be named by its station, time and source, and gauge zeros to come with the tables.
- **When does a day begin?** At midnight Amazon Time (UTC-4), for every station. Stations in Acre or
  Pará keep other clocks.
- **Should a day with one reading beyond its table still get a flow?** It gets none. A mean of the
  other readings would understate a flood, so one bad spike blanks the day until it's withdrawn.
- **What makes a day good, fair or poor?** Its longest gap without a reading: up to 3 hours, up to
  12 hours, or more. So hand readings at 07:00 and 17:00 make a fair day.
- **Should one unreadable change or table stop every station?** It does, until its server mends it.
  A skipped change could be a withdrawal, and a skipped table would leave stale flows in place.

## Rules that must always hold
1. Each reading uses the gauge zero and the table that were in force when it was taken.
2. A height beyond its table's range is flagged, and its day never gets an ordinary flow.
3. Updating from corrections gives exactly the same rows as rebuilding from scratch.
4. A withdrawn or corrected reading no longer counts, and no other reading is lost.
5. Only the days that a correction affects are recomputed.
6. Every published day that changes or disappears is on the list of revised days, and a day that
   stayed the same isn't.
7. A run that fails or is killed never publishes half an update, or loses a revision.
