# Notes

## Open questions
None.

## Rules that must always hold
1. Each reading uses the gauge zero and the table that were in force when it was taken.
2. A height beyond its table's range is flagged unless it's set aside, and a reading that's set
   aside never enters a flow. In neither case is its day ever plain `good`, `fair` or `poor`.
3. A reading is set aside only if it's automatic, and is out of its sensor's range or next to one of
   that sensor's failed checks. `faults` shows the cause.
4. A number with extra decimal places gives just what its rounded value would give.
5. A withdrawn or corrected reading no longer counts. No other reading is lost, even while its day
   is held back.
6. No run publishes a row for a day that hasn't ended. Once it has ended, its row is the one that
   all of its readings give.
7. Updating from corrections gives exactly the same rows and faults as rebuilding from scratch,
   however far a correction reaches.
8. A day is recomputed only if there's a change in its readings, in their zero or table, or in which
   of them are set aside. A change of sensor isn't enough by itself.
9. Every published day that changes or disappears is on the list of revised days, and a day that
   stayed the same isn't.
10. Half an update is never published: flows.csv always holds one whole update, and a run that fails
    on either server changes no file. A run that's cut short never leaves half a file, or loses a
    revision. It may leave revised.csv ahead of flows.csv until the next run, but never behind.
11. An update never changes a published row because its station is missing from the list, or has
    lost all of its zeros or all of its tables.
12. An update never succeeds on a date before that of the last saved run.
13. A feed with no changes never removes a published row.
14. `faults` needs no server or setting, and creates and changes nothing.

## Other rules
### Readings and rows
- If a hand reading and an automatic one have the same time, the mean uses the hand reading. Either
  one can still flag the day, unless it's set aside.
- A day's flow uses only its own readings. The time from midnight to its first, and from its last to
  midnight, count as gaps.
- An automatic reading with no zero can still be out of range, since a range is one of levels.
- A level can be any size, and a wild one is flagged or set aside. `faults` shows one that's too
  large to keep as 9223372036854775.807, or -9223372036854775.808.
- `faults` shows a fraction of a second if a reading's time has one.
- A station name that a spreadsheet would run as a formula is published with a `'` before it.

### The servers
- Withdrawing a reading that isn't there does nothing. To correct a reading's time, the feed
  withdraws it and sends a new one.
- A length or a flow may be sent in quotes if it has no exponent, and is rounded in the same way.
- Only the first unreadable change is reported. If its number can't be read, the message gives that
  of the change before it. A page that isn't JSON in UTF-8 is reported as a whole, though a NaN is
  traced to its change.
- A rating is refused if it has an elevation beyond 10,000 m either way, or a flow that's negative
  or over 10,000,000 m³/s.
- One rating that can't be used stops every station, until its server mends it.
- `"sensors": null` is the same as leaving it out.
- A station with a published row has to keep some zeros and tables while it has a reading on any
  day, even another one or a held one.
- If the list lacks stations with published flows, the message counts just those, even if others
  have lost their zeros or tables too.
- A 404 from either server is a failure.
- A request that gets 429 has 250 s in all, apart from its wait behind others that got one. If
  Retry-After asks for longer than is left, the run fails at once.

### The folder and the clock
- A second run on the same folder waits for the first. `faults` doesn't wait.
- A run reads the clock once, when it has the folder and before it asks the servers. If midnight
  passes while it runs, the next run publishes that day, and `revised_on` is the date when it began.
- A run that was cut short after it saved state.bin counts as having published. So `faults` shows
  its faults, and an update can finish a rebuild that retired a station.
- If state.bin is damaged, or is missing beside a revised.csv, `update` and `rebuild` refuse to
  run, since starting again would erase the list of revised days.
- Nothing is saved if it would remove or change a line of revised.csv, as when state.bin alone
  comes from a backup, or the list was edited. A list that's missing or cut short is written again.
