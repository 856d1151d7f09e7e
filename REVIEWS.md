# Reviews

## 2027-01-07, at 57bf9ea
**No bug found.**

### What I tried
All of it ran the built program against stand-in servers. Runs that needed another date used a
scratch build that differs only in taking the time from a setting.
- 6,400 runs in 800 random histories, against a model written in Python from README.md and NOTES.md.
  They had corrections, withdrawals, changing zeros, tables and sensors, ties, and times on each
  rule's edge. Half had a moving clock, which also went back. flows.csv, revised.csv and `faults`
  matched every time.
- 26 odd station names, 32 odd levels, and 16 odd times, out to both ends of the calendar.
- Answers that were cut off, empty, compressed, redirected, deeply nested or errors. A stalled
  rating server ends the run after 4 minutes, with nothing saved.
- 300 rounds of one or three runs at once, with one sent a signal at a random moment. flows.csv was
  always whole, and at the end revised.csv accounted for every change.
- Folders from the last two releases. A folder behind a link, inside another, or replaced during a
  run, and one with an emptied state.bin or a flows.csv that can't be written.
- Size: ten years at one station with 16,001 points in a table or with 20,000 tables, 5,000
  stations, two days of one-second readings sent newest first, and a 16 MB page. No run took 5 s.

### For the owner to decide
I saw each of these. They follow README.md or NOTES.md, or fail with a message, but could hurt a
user. Unless it says otherwise, the station is the ticket's `obidos`, and the run exits with 0.
1. **A clock that's set back empties flows.csv.** With two days published, one run dated 1970 left
   only the header. Each day is listed as removed and again when it's back, and those lines stay for
   good. The next update also accepted an empty list of stations, and brought both days back as
   `no_zero`. Should a run refuse a date that's before the last run's?
2. **A listed station with an empty rating loses its flows.** One answer of
   `{"zeros": [], "tables": []}` turned `500.000,fair` into `no_zero`, and left two lines for the
   day in revised.csv once it was mended. That's the harm that a short list is now refused for.
3. **A flood above a sensor's `highest` gives a low flow, and no flag.** With `highest` 9, and a
   level of 8 each hour but 12 at noon and 13:00, the day is `800.000,screened_good`, though the
   river was above its table. Only the label and `faults` hint at it.
4. **The upgrade lists held days,** though the ticket says that a run adds no line for them. A row
   for today from the last release is listed as removed, and again after midnight. This is the open
   question in NOTES.md.
5. **Restoring state.bin alone isn't always noticed.** Back it up, publish the 2nd as `500.000`, put
   it back, and correct the 2nd to 7. The row becomes `700.000` with no line in revised.csv. It's
   only refused if the list would lose or change a line.
6. **One slip by the observer can blank a sensor's whole record.** After 28 days at 5 with no check,
   a hand reading of 6 on the last day revised all 28. Nothing limits how far back that reaches.
7. **flows.csv can't be a link to another folder,** such as a web server's. The run saves state.bin
   and revised.csv, then exits with 3 and leaves the old flows. README.md doesn't mention links.

These limits, which the owner has already accepted, are still as README.md says: a change that's
left out of a page, a feed restored under its old name, a restored folder, a misspelt `until`, a
name with two spellings, and an unreadable change. A misspelt `sensors` is ignored in the same way.

## 2027-01-07, at a04087a
**No bug found.** This second review looked where the one above didn't.

### What I tried
All of it ran the program as it's committed, against stand-in servers and by the real clock.
- 200,000 random ways to write a level, against Python's exact decimals, and 50,000 times in random
  offsets, from 1898 to 2026. Every level, time and date matched.
- 15,000 pages and ratings with fields repeated, dropped, reordered, escaped or of the wrong type.
  There was no panic, no refused run saved a file, and every saved state could be read back.
- 1,946 station names made of quotes, separators, line breaks and signs. Each got its own rating,
  and read back from flows.csv and `faults`.
- Addresses with a path or a key, HTTPS with a trusted and an untrusted certificate, chunked
  answers, dropped keep-alive connections, and 429s and 503s. Ratings that run to the year 9999.
- Odd folder names, a write that fails at each of 59 sizes, closed standard streams, and a 75 s wait
  for the folder. After each failed write, flows.csv was whole and the next run finished the job.
- 300 random histories that began under the first release. After every run, both CSV files matched
  those of a folder that this release had kept from the start.
- README.md's 14 million readings, with rebuilds, and with every reading out of range. No run needed
  more than 620 MB.

### For the owner to decide
I saw each of these. None breaks SPEC.md, README.md or NOTES.md, but each could hurt a user. Unless
it says otherwise, the station is the ticket's `obidos`, and the run exits with 0.
1. **A sensor may never be checked, and nothing says so.** For a week, it's stuck at 5 every three
   hours from midnight, and the observer reads 9 at 07:00 and 17:00. No two are within 30 minutes,
   so every day is `550.000,good,mixed`, where the observer's level gives 900. `faults` is empty.
2. **A rating server with a rate limit can stop every run.** With 40 stations, and a server that
   allows 2 ratings a second and answers the rest with 429 and `Retry-After: 1`, ten runs out of ten
   exited with 1 and published nothing. So did five of ten at 5 a second, and all ten at 10 a second
   with no `Retry-After`. No setting slows the requests down. Does the real server have a limit?
3. **With a fine table, one new check costs more than recomputing every day.** At 40 stations for 10
   years, I added a hand reading that agrees at each, so 40 days were recomputed. With a point each
   centimeter for 16 m, that took 10 s, against 6 s for all 146,000 days. With one each millimeter,
   it took 88 s, against 53 s. With 17 points, or with automatic readings alone, it's under 2 s.
4. **Widening a sensor's range from some date clears its fault.** It reads 5 on the 1st to the 7th,
   and fails a check on the 2nd. Give it a second entry from the 3rd, with `highest` 16, and five
   `sensor_fault` days become `500.000,fair`, though it hasn't passed a check.
5. **One run against another feed of the same name spoils the folder until a rebuild.** With the 1st
   and the 2nd published, I pointed LEVELS_URL at a test server that's also called `main`, and then
   back. Its `900.000` for the 3rd stayed, and the real reading for the 4th was never fetched.
6. **`rebuild` accepts an empty feed, and `update` tells you to run it.** A feed came back under a
   new name with no changes yet. `update` exited with 1 and said to rebuild, which emptied flows.csv
   and listed every day as removed, for good. A feed that has dropped its oldest changes loses those
   days in the same way.
7. **A short list still wipes a station that has only flags.** One empty list turned `above_table`
   and `sensor_fault` into `no_zero`, emptied `faults`, and left two lines for each day in
   revised.csv once the list was back.

Two more limits are as README.md says. The last release calls this one's folder damaged, and its
message suggests starting a new one. A folder with only flows.csv is begun again, so a flow in it
can change without being listed.
