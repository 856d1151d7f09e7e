# riverflow

Turns revised river gauge readings into daily flows. It follows a feed of levels, converts each one
with the gauge zero and rating table that were in force when it was taken, checks each sensor
against the observer, and recomputes only the days that corrections affect.

## Running it
Build it with `stet build`, which writes tmp/main. To try it on made-up readings:

    python3 test/servers.py 8080 & sleep 1
    export LEVELS_URL=http://127.0.0.1:8080 RATINGS_URL=http://127.0.0.1:8080
    tmp/main update tmp/flows     # days: 6, recomputed: 6, revised: 0
    tmp/main update tmp/flows     # days: 6, recomputed: 0, revised: 0
    tmp/main rebuild tmp/flows    # days: 6, recomputed: 6, revised: 0
    tmp/main faults tmp/flows     # station,time,fault,sensor_level,hand_level
    cat tmp/flows/flows.csv

`update` reads what's new, and suits a scheduled job. `rebuild` reads the whole feed and computes
every day again. Both keep the list of revised days. The exit code is 1 if a server fails or sends
something unusable, 2 for a wrong argument, setting or clock, and 3 for a problem with the folder.

In the summary, `days` counts the published rows, and `recomputed` includes days that are held back.

The whole record is held in memory. With 14 million readings (40 stations for 10 years), an update
took 2 s, or 3 s with a sensor at each station and two checks a day. No run needed more than 700 MB.

## When a run refuses, or waits
A refused run changes no file, so nothing is listed as revised once the cause is mended.

- **A station has lost its zeros or its tables.** `update` exits with 1 if a station has a published
  row, with or without a flow, still has a reading, and now has no zeros where the last saved run
  had some, or no tables where it had some. A station that's off the list has neither. Mend the
  server, or run `rebuild`, which accepts any list and any empty rating. That's the way to retire a
  station. Its days are then flagged `no_zero`, like those of any other station that isn't listed.
- **The clock has gone back.** `update` exits with 2, before it asks either server, if today's date
  in UTC-4 is before that of the last saved run. An earlier hour of the same date is fine, and so is
  a folder from a release that saved no date. Mend the clock, or run `rebuild` if the saved date is
  the wrong one.
- **The feed is empty.** `rebuild` exits with 1 if the feed has no changes at all and the folder has
  a published row. So does `update`.

**A rate limit makes a run slower,** and doesn't alter what it publishes. After a 429, the run waits
a second, or longer if `Retry-After` says so, and asks again. That gets it through either server at
2 requests a second. If a request still gets 429 after about four minutes, the run exits with 1.

## What it publishes
**A day appears once it has ended,** at midnight in Amazon Time (UTC-4) by the machine's clock. The
first `update` or `rebuild` after that publishes it, even if the servers have nothing new. That's
news, and only a change after that is a revision. Today and any later day are held back, with or
without a flow. They have no row, aren't listed as revised, and make no earlier day late. Their
readings are kept and take part in checks at once, so they can revise earlier days, and `faults`
shows them.

**flows.csv** has a line for each station and ended day that has readings: `station`, `date`,
`flow_m3s`, `quality` and `source` (`automatic`, `manual` or `mixed`). The flow is the mean of the
readings' flows, each weighted by the part of the day that's nearest to it.

| Quality | Meaning | Has a flow |
|-|-|-|
| `good` | No gap without a reading is over 3 hours | yes |
| `fair` | No gap is over 12 hours | yes |
| `poor` | There's a longer gap | yes |
| `screened_good`, `screened_fair`, `screened_poor` | The same, after some readings were set aside | yes |
| `sensor_fault` | Every reading was set aside | no |
| `above_table`, `below_table` | A height was beyond the table's range | no |
| `no_zero`, `no_table` | A reading had no gauge zero, or no table, in force | no |

**revised.csv** lists each published day that changed or was removed, and each day that was filled
in late, with its old and new values. It only grows. Each run that revises something gets the next
`revision` number, so a user can pick up from the last one that they saw. Edit only a copy, since a
run refuses to overwrite lines that it didn't write.

**state.bin** is the program's own, and needn't be published. Back up and restore the whole
folder together. A folder from an earlier release carries on without a rebuild. If that release had
published a day that still hasn't ended, the first run takes it out and lists it as removed, and
it's listed again when it's back.

## Checking the sensors
If a station's rating lists sensors, each is judged alone, by the readings that were taken while it
was in force. A reading with no sensor in force always counts.

1. An automatic reading whose level is below `lowest` or above `highest` is out of range, and is set
   aside.
2. A hand reading is a **check** if there's an automatic reading in range at most 30 minutes from
   it, even on another day. It's compared with the nearest, or the earlier on a tie. Readings with
   no zero take no part in checks.
3. The check fails if the two heights, each by its own zero, differ by more than `tolerance`. Its
   time is the hand reading's.
4. An automatic reading is set aside if the last check at or before its time failed, or the first at
   or after its time did. This reaches across any number of days, but never to another sensor. It
   doesn't alter which readings the checks compare. It applies to a reading with no zero too.

Hand readings are never set aside. **So an observer's slip sets a sound sensor aside, until it's
corrected or withdrawn.**

A reading that's set aside plays no part in its day's flow, gaps, flags or source, even if it's
beyond the table. A `sensor_fault` day's source is `automatic`. A correction, a withdrawal or a
changed rating can set readings aside or bring them back, on other days too, and every row that
changes is listed as revised.

`faults FOLDER` prints each failed check and each reading out of range, as of the folder's last
saved run. Lines go by station, time and then fault, and times are in UTC-4.

    station,time,fault,sensor_level,hand_level
    obidos,2026-03-01T13:00:00-04:00,out_of_range,-9999.000,
    obidos,2026-03-04T12:00:00-04:00,disagrees,5.000,6.000

It needs no server or setting, and creates and changes nothing. It exits with 0, faults or none, or
with 3 if the folder has no saved run or a damaged one. If its output can't be written, it exits
with 101, or with 141 for a closed pipe.

## What the servers send
Times are RFC 3339, with an offset. Lengths are in meters and flows in m³/s. Each is rounded to
three decimal places by its digits as sent, with halves away from zero. From then on the rounded
number is the number: for a table's range, for the checks on a rating, and for whether anything
changed. A response may be up to 16 MB.

`GET $LEVELS_URL/changes?after=0` gives a page of the changes after that number, in rising order.
Numbers are 1 or more, and may have gaps. `latest` is the number of the feed's last change. If its
history is ever rewritten or restored from a backup, `feed` has to change, and `update` then asks
for a rebuild. That removes the days which the feed no longer has.

    {"feed": "main", "latest": 2, "changes": [
      {"sequence": 1, "type": "reading", "station": "obidos", "time": "2026-03-01T07:00:00-04:00",
       "source": "manual", "level": 5.25},
      {"sequence": 2, "type": "withdrawal", "station": "obidos", "time": "2026-03-01T07:00:00-04:00",
       "source": "manual"}]}

A reading with the same station, time and source as an earlier one corrects it.

An unreadable change stops every run until the feed mends it. The message gives the field at fault,
and the change's number and station if they can be read, as in
`change 58 (station obidos): level must be a number`.

`GET $RATINGS_URL/stations` gives `{"stations": ["obidos"]}`, and
`GET $RATINGS_URL/rating?station=obidos` gives all of that station's zeros, tables and sensors:

    {"zeros": [
      {"from": "2020-01-01T00:00:00-04:00", "until": "2026-03-10T12:00:00-04:00", "elevation": 10},
      {"from": "2026-03-10T12:00:00-04:00", "elevation": 8}],
     "tables": [
      {"from": "2020-01-01T00:00:00-04:00",
       "points": [{"height": 10, "flow": 0}, {"height": 20, "flow": 1000}]}],
     "sensors": [
      {"from": "2020-01-01T00:00:00-04:00", "lowest": -1, "highest": 15, "tolerance": 0.1}]}

Each is in force from `from` until just before `until`, and periods can't overlap. A reading's height
is its level plus the zero's elevation, and its flow is interpolated in a straight line between two
points. A table needs two points or more, with heights that rise and flows that never fall.

`sensors` may be left out. A sensor needs all three of its numbers, and none may be beyond 10,000
either way. `lowest` can't exceed `highest`, and `tolerance` can't be negative.

## Limits
- **The feed has to keep its promises.** It numbers its changes from 1, sends them in rising order,
  and takes a new name if it's restored. If it doesn't, these go unnoticed:
  - A change that's left out of a page, or that turns up after a higher number has been read, is
    never asked for again.
  - If the feed is restored under its old name, and is back at the number that the last run reached
    before the next one begins, updates keep the lost changes and miss their replacements.
  - A change that's numbered 0 is never asked for. It's refused if it's sent anyway.

  In the first two cases, updates differ from a rebuild with no warning, until you run `rebuild`.
- **Unknown fields are ignored,** and so is a misspelt `until`. A last zero, table or sensor with
  `to` in its place stays in force forever. A misspelt `sensors` leaves the station unchecked.
- **A sensor is trusted until a check fails.** One that sticks after its last check gives plain
  flows until the next, which revises them.
- **A sensor's range has to cover the river's.** A real flood above `highest` is set aside and not
  flagged, so its day's screened flow comes from the lower readings alone.
- **Any other change to a rating is believed,** even one that leaves days uncovered or drops every
  sensor. So is an empty rating for a station with no published row, whose days are then flagged.
- **A feed with any change is believed.** If it's only partly restored, or has dropped its oldest
  changes, `rebuild` removes the days that it lacks, and lists them.
- **The machine's clock is otherwise trusted.** One that's ahead publishes a day early, and once
  it's put right, `update` refuses until that date or a `rebuild`. A rebuild believes any clock, and
  so does the first update of a folder with no saved date. One that's set back then takes published
  days out again. They're listed as removed, and when they're back.
- **The refusals go by state.bin.** They don't protect a flows.csv that's alone in its folder, or
  the rows that were published since state.bin was backed up.
- **Earlier releases can't read a folder that this one has saved,** and call it damaged. To go back,
  restore the folder too.
- **A station's name needs one spelling,** on both servers, since names are compared byte by byte.
  "Ó" as one character and as an O with an accent make two stations, and a withdrawal under one
  does nothing to a reading under the other.
- **After the folder is restored or begun again, users must load flows.csv afresh,** and nothing
  tells them so. Revision numbers since the backup may be used again, and a day that was first
  published since then can change without being listed.

## What's proved, and what's tested
The proofs begin with the servers' answers, once they've been read and their numbers rounded. They
end with the rows, revised days and faults that a run works out. **Reading the JSON and writing the
CSV are only tested,** so it isn't proved that a file shows just what was worked out. The proofs
don't rule out a panic or running out of memory.

Proved, for every input:
- **Converting.** A reading is converted with the zero and table in force when it was taken, to the
  nearest liter a second. It's flagged `no_zero` exactly when no zero is in force, and `no_table`
  exactly when only the table is missing.
- **Setting readings aside.** Checks are made, and readings set aside, exactly as the four rules in
  "Checking the sensors" say. A day's row comes from the readings that are kept. If any was set
  aside, its flow has a screened label, and if all were, it's `sensor_fault`. No other day gets
  those labels.
- **Flags.** A day is never plain `good`, `fair` or `poor` if any of its readings was set aside or
  was beyond its table. If a reading that's kept is flagged, its day has no flow, and shows the flag
  that comes first in the table of qualities. Any other day with a kept reading has a flow.
- **The daily flow** is the time-weighted mean of the kept readings, to the nearest liter a second,
  and is never outside their least and greatest flows. Its quality and source are as described.
- **Faults.** A station's faults are just its failed checks and its readings out of range. Each
  reading that's set aside is a fault itself, or its sensor has a failed check. `faults` takes them
  from state.bin, uses no network and only reads files.
- **The feed.** Each change on a page is applied once, in order and as it was sent, and changes just
  the reading that it names. A run that succeeds has reached a `latest` that the feed gave it, and
  hasn't mixed the pages of feeds with different names. It saves that place and name.
- **Updating gives the same rows and faults as rebuilding,** at the same place in the feed, with the
  same ratings and on the same date. Both give just what the feed's readings and those ratings give,
  and state.bin reads back as it was saved. This assumes two things:
  - The feed keeps its history, and leaves no change out of a page.
  - The folder was begun or rebuilt by this release, from that feed. Updates keep the rows that an
    earlier release worked out, so an older folder is only covered after one `rebuild`.
- **Holding back.** No run publishes a row for a day that hasn't ended. Every ended day that has
  readings is published, with the row that all of them give, on the same two assumptions. A held day
  is only listed as revised if it had been published.
- **Lost zeros and tables.** An update only succeeds if each station that has a published row, and
  still has a reading, has some zeros if it had some, and some tables if it had some. So it never
  changes a published row because its station has lost all of either. Nor does it blank a published
  flow because its station is off the list. Rows that a rebuild has held back again don't count as
  published.
- **The clock.** Each run saves its date, and no update succeeds on a date before the saved one. If
  the folder has a saved date, an update never takes out a published day that still has a row. The
  clock is refused for no other reason, and then no server is asked and nothing is saved.
- **An empty feed.** If the folder has a published row, and the feed says that it has no changes,
  neither command saves anything.
- **Recomputing.** A day's row is only worked out again if a change altered its readings, or one of
  them has another zero or table, or was set aside or brought back. That happens at most once in a
  run, and `recomputed` counts just that work. It's only tested that an update reads just the new
  changes, and doesn't begin the feed again.
- **Revised days.** `update` and `rebuild` keep the earlier revisions. They add each published day
  that changed or disappeared and each late day, once and with its true old and new values, and no
  other. A day that appears is late if its station had already published that date, or a later one
  that has ended. So a day that was removed is listed again when it's back.
- **Publishing.** Nothing is saved unless both servers were read, and a run that fails on either
  changes no file. The state is saved first, then the revised days, and then all of the flows at
  once. A failed save stops the rest, and a run that succeeds has saved all three.

Where these speak of what had been published, they go by state.bin. That's ahead of flows.csv if the
last run was cut short, and behind it if state.bin came from a backup.

Only tested, by examples, a plain model and simulated failures:
- that the right addresses are requested, that their JSON is read correctly, and that a good answer
  is accepted, even with a level that's too large to keep, a list that lacks only stations that
  needn't be on it, or an empty rating or feed that may be empty;
- that a run gets through a rate limit, and ends within five minutes if it gets nothing but 429;
- that each number is rounded as described, so that extra decimal places give just what the rounded
  value gives;
- that a day begins at midnight in Amazon Time, and that the run's time comes from the clock, both
  for a revision's date and for which days have ended;
- that flows.csv, revised.csv and `faults` show every line once, in order and with the right cells,
  including a blank flow for a flagged or `sensor_fault` day;
- that a folder from an earlier release carries on;
- the files' names, the summary line, the exit codes, and what a message says;
- that a crash, a power cut or a second run at the same time loses nothing, and leaves flows.csv
  with one whole update.

Checked on every run: the feed's order and name, that its `latest` isn't behind the saved place, the
rules for zeros, tables and sensors above, the state's checksum, and that revised.csv keeps every
line that it had. "Limits" says what a feed can still get wrong unnoticed.
