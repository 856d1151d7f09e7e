# Notes

## Open questions
None.

## Rules that must always hold
1. Each reading uses the gauge zero and the table that were in force when it was taken.
2. A height beyond its table's range is flagged unless it's set aside. Either way, its day never
   gets an ordinary flow, which is one that's plain `good`, `fair` or `poor`.
3. Updating from corrections gives exactly the same rows and faults as rebuilding from scratch,
   however far a correction reaches.
4. A withdrawn or corrected reading no longer counts, and no other reading is lost.
5. A day is recomputed only if there's a change in its readings, in their zero, table or sensor, or
   in which of them are set aside.
6. Every published day that changes or disappears is on the list of revised days, and a day that
   stayed the same isn't.
7. Half an update is never published: flows.csv always holds one whole update, and a run that fails
   on either server changes no file. A run that's cut short never leaves half a file, or loses a
   revision. It may leave revised.csv ahead of flows.csv until the next run, but never behind.
8. A number with extra decimal places gives just what its rounded value would give.
9. An update never blanks a published flow because its station is missing from the list.
10. A reading that's set aside never enters a flow, and its day is never plain `good`, `fair` or
    `poor`.
11. A reading is set aside only if it's automatic, and is out of its sensor's range or next to one
    of that sensor's failed checks. `faults` shows the cause.
12. `faults` needs no server or setting, and creates and changes nothing.
13. No run publishes a row for a day that hasn't ended.
14. Holding a day back loses none of its readings. Once it has ended, its row is the one that they
    all give.
15. An update never changes a published row because its station has lost all of its zeros or all of
    its tables.
16. An update never succeeds on a date before that of the last saved run.
17. A feed with no changes never removes a published row.

## Other rules
- If a hand reading and an automatic one have the same time, the mean uses the hand reading. Either
  one can still flag the day, unless it's set aside.
- A day with several flags shows the first of `above_table`, `below_table`, `no_zero`, `no_table`.
- A day's flow uses only its own readings. The time from midnight to its first, and from its last to
  midnight, count as gaps.
- An automatic reading with no zero can still be out of range, since a range is one of levels. It's
  never compared, but a failed check sets it aside like any other, and it then doesn't flag its day.
- Each entry in `sensors` is a sensor of its own, even if the next has the same numbers. A hand
  reading is only compared with an automatic one that was taken under the same entry.
- A change of sensor only recomputes the days on which it sets a reading aside or brings one back.
- A run reads the clock once, when it has the folder and before it asks the servers. If midnight
  passes while it runs, the next run publishes that day, and `revised_on` is the date when it began.
- A held day that had been published, by an earlier release or before a rebuild on an earlier date,
  is listed as removed, and again when it's back.
- A day is filled in late if its station has already published that date or a later one, even one
  that has since been removed. A date that's held back doesn't count.
- Withdrawing a reading that isn't there does nothing. To correct a reading's time, the feed
  withdraws it and sends a new one.
- A station with a published row has to keep some zeros and tables while it has a reading on any
  day, even another one or a held one. A held row isn't published. A run that was cut short after it
  saved state.bin counts as having published, so an update can finish a rebuild that retired a
  station.
- If the list lacks stations with published flows, the message counts just those, even if others
  have lost their zeros or tables too.
- A 404 from either server is a failure.
- A request that gets 429 has 250 s in all, apart from its wait behind others that got one. If
  Retry-After asks for longer than is left, the run fails at once.
- Only the first unreadable change is reported. If its number can't be read, the message gives that
  of the change before it. A page that isn't JSON in UTF-8 is reported as a whole, though a NaN is
  traced to its change.
- One rating that can't be used stops every station, until its server mends it.
- A rating is refused if it has an elevation beyond 10,000 m either way, or a flow that's negative or
  over 10,000,000 m³/s. A level can be any size, and a wild one is flagged or set aside.
- `"sensors": null` is the same as leaving it out.
- A length or a flow may be sent in quotes if it has no exponent, and is rounded in the same way.
- If state.bin is damaged, or is missing beside a revised.csv, `update` and `rebuild` refuse to
  run, since starting again would erase the list of revised days.
- Nothing is saved if it would remove or change a line of revised.csv, as when state.bin alone
  comes from a backup, or the list was edited. A list that's missing or cut short is written again.
- A second run on the same folder waits for the first. `faults` doesn't wait, and goes by state.bin,
  even if the run that saved it was then cut short.
- `faults` shows a fraction of a second if a reading's time has one. A level that's too large to
  keep is shown as 9223372036854775.807, or -9223372036854775.808.
- A station name that a spreadsheet would run as a formula is published with a `'` before it.
