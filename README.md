# riverflow

An Amazon monitoring team measures how high its rivers are, but its users need to know how much
water flows past. riverflow turns the team's gauge readings into a flow for each station and day.
When a reading is corrected or withdrawn, it recomputes only the days that are affected, and lists
those that changed.

A reading is a **level** on a gauge, taken by an automatic sensor or by hand by an observer. Two
things turn it into a flow:
- The **gauge zero** is the elevation of the gauge's 0 mark. Adding it to the level gives the
  river's **height**. A station gets a new zero when its gauge is moved.
- The **rating table** says how much water flows at each of several heights. A station gets a new
  table when its riverbed shifts.

The readings come from one server, the **feed**, and the zeros and tables from another, the **rating
server**. Each reading uses the zero and the table that were in force when it was taken.

## Try it
In this folder, build the program, and start a stand-in for both servers, which stops after ten
minutes. You need Stet, Python 3 and curl.

```sh
stet build
python3 test/servers.py 8080 & sleep 1
export LEVELS_URL=http://127.0.0.1:8080 RATINGS_URL=http://127.0.0.1:8080
```

The stand-in has one station, whose zero is at 10 m, and whose table goes from no flow at 10 m to
1,000 m³/s at 20 m. Publish its flows in a new folder:

```sh
tmp/main update tmp/flows
cat tmp/flows/flows.csv
```
```text
days: 3, recomputed: 3, revised: 0
station,date,flow_m3s,quality,source
obidos,2026-03-01,500.000,fair,automatic
obidos,2026-03-02,600.000,fair,manual
obidos,2026-03-03,,above_table,automatic
```

The level on March 1 was 5 m, so the height was 15 m, which is halfway up the table. On March 3 it
was 12 m, which is beyond the table, so that day is flagged and has no flow. Now correct that
reading to 7 m, and update again. Your `revised_on` will be today's date.

```sh
curl -s $LEVELS_URL/changes -d '{"type": "reading", "station": "obidos",
  "time": "2026-03-03T12:00:00-04:00", "source": "automatic", "level": 7}'
tmp/main update tmp/flows
cat tmp/flows/revised.csv
```
```text
days: 3, recomputed: 1, revised: 1
revision,revised_on,station,date,old_flow_m3s,old_quality,old_source,flow_m3s,quality,source
1,2027-01-07,obidos,2026-03-03,,above_table,automatic,700.000,fair,automatic
```

## What's proved, and what's only tested
Stet's compiler proves these for every input. The proofs begin once the servers' answers have been
read and rounded, and end with the rows that a run works out. They don't rule out a panic, or
running out of memory.

- Each reading is converted with the zero and the table that were in force, or is flagged if one is
  missing. A day with a height beyond its table is never plain `good`, `fair` or `poor`.
- Each day's flow, quality and source are as "What it publishes" says. Readings are set aside, and
  faults are found, exactly as "Checking the sensors" says.
- Each change is applied once and in order, and alters only the reading that it names. A run that
  succeeds has reached the feed's `latest`.
- **Updating gives the same rows and faults as rebuilding,** from the same changes and ratings on
  the same date, and every ended day with readings is published. This assumes that the feed keeps
  its history and skips no change, and that this release began or rebuilt the folder from that feed.
- No day is published before it has ended.
- An update only recomputes a day if its readings changed, or one of them has another zero or table,
  or was set aside or brought back. `recomputed` counts just those days.
- A run keeps the earlier revised days, and adds just those that changed, disappeared or came late,
  with their true old and new values.
- A run saves nothing if either server fails, or in the three cases under "When a run refuses". It
  saves the state first, then the revised days, and the flows last.

These are only tested, by examples, a slow model and simulated failures:
- **The servers' JSON is read correctly,** from the right addresses. Its numbers are rounded as
  described, and a good answer is accepted.
- **The CSV files and `faults` show just what was worked out,** in order. The files' names, the
  summary line, the messages and the exit codes are right.
- A day begins at midnight in Amazon Time, and a run's date comes from the machine's clock.
- An update asks only for new changes, and a run gets through a rate limit.
- A folder from an earlier release carries on.
- A crash, a power cut or a second run at the same time loses nothing, and leaves flows.csv whole.

Every run checks the feed's name and order, the rules for a rating and the state's checksum, and
that revised.csv keeps every line that it had.

## Commands
| Command | What it does |
|-|-|
| `update FOLDER` | It reads what's new, and suits a scheduled job. |
| `rebuild FOLDER` | It reads the whole feed, and computes every day again. |
| `faults FOLDER` | It prints the sensors' faults as of the last saved run, and needs no server. |

In the summary line, `days` counts the published rows, and `recomputed` includes days that are held
back. The exit code is 1 if a server fails or sends something unusable, 2 for a wrong argument,
setting or clock, and 3 for a problem with the folder. `faults` exits with 0 whether or not there
are faults, with 3 if there's no saved run, and with 101 if it can't print, or 141 for a closed
pipe.

## What it publishes
**flows.csv** has a row for each station and day with readings. The flow is the mean of the
readings' flows, each weighted by the part of the day that's nearest to it, to the nearest liter a
second. The source is `automatic`, `manual` or `mixed`.

| Quality | Meaning | Has a flow |
|-|-|-|
| `good` | No gap without a reading is over 3 hours | yes |
| `fair` | No gap is over 12 hours | yes |
| `poor` | There's a longer gap | yes |
| `screened_good`, `screened_fair`, `screened_poor` | The same, after some readings were set aside | yes |
| `sensor_fault` | Every reading was set aside | no |
| `above_table`, `below_table` | A height was beyond the table's range | no |
| `no_zero`, `no_table` | A reading had no gauge zero, or no table, in force | no |

The last four are flags, and a day with several shows the one that comes first here.

A day is **held back** until it has ended, at midnight in Amazon Time (UTC-4). The first run after
that publishes it, even if the servers have nothing new, and that isn't a revision. A held day's
readings take part in checks at once, so they can revise earlier days, and `faults` shows them.

**revised.csv** lists each published day that changed or was removed, and each that was filled in
late. A day is late if its station had already published that date, or a later one that has ended,
even one that has since been removed. The list only grows. Each run that revises something gets the
next `revision` number, so a user can pick up from the last one that they saw. Edit only a copy.

**state.bin** is the program's own, and needn't be published. Back up and restore the whole folder
together. A folder from an earlier release needs no rebuild, though a day that it published early is
listed as removed, and again once it has ended.

## Checking the sensors
If the rating server lists sensors for a station, each is judged alone, by the readings that were
taken while it was in force. A reading with no sensor in force always counts.

1. An automatic reading whose level is below `lowest` or above `highest` is out of range, and is set
   aside.
2. A hand reading is a **check** if there's an automatic reading in range at most 30 minutes from
   it, even on another day. It's compared with the nearest, or the earlier on a tie. Readings with
   no zero take no part in checks.
3. The check fails if the two heights, each by its own zero, differ by more than `tolerance`. Its
   time is the hand reading's.
4. An automatic reading is set aside if the last check at or before its time failed, or the first at
   or after its time did. This reaches across any number of days, but never to another sensor. It
   doesn't alter which readings the checks compare. It applies to a reading with no zero too.

A reading that's set aside plays no part in its day's flow, gaps, flags or source, and a
`sensor_fault` day's source is `automatic`. Hand readings are never set aside, so an observer's slip
sets a sound sensor aside until it's corrected or withdrawn.

`faults` prints each failed check and each reading out of range, by station, time and then fault.

    station,time,fault,sensor_level,hand_level
    obidos,2026-03-01T13:00:00-04:00,out_of_range,-9999.000,
    obidos,2026-03-04T12:00:00-04:00,disagrees,5.000,6.000

## When a run refuses
A refused run changes no file, so nothing is listed as revised once the cause is mended.

- **A station has lost all of its zeros or all of its tables,** or is off the rating server's list
  and so has lost both. `update` exits with 1 if that station has a published row, with or without a
  flow, and still has a reading. To retire a station, run `rebuild`, which accepts the loss. An
  unlisted station's days are flagged `no_zero`.
- **The clock has gone back** to a date before the last saved run's. `update` exits with 2 before it
  asks either server. Mend the clock, or run `rebuild` if the saved date is the wrong one.
- **The feed has no changes at all,** and the folder has a published row. Both commands exit with 1.

## What the servers send
Times are RFC 3339, with an offset. Lengths are in meters and flows in m³/s. Each is rounded to
three decimal places by its digits as sent, with halves away from zero, before it's checked,
compared or used. A response may be up to 16 MB.

After a 429, a run waits a second, or longer if `Retry-After` says so, and asks again. That gets it
through a limit of 2 requests a second. It gives up on a request after about four minutes.

`GET $LEVELS_URL/changes?after=0` gives a page of the changes after that number, in rising order.
Numbers are 1 or more, and may have gaps. `latest` is the number of the feed's last change.

    {"feed": "main", "latest": 2, "changes": [
      {"sequence": 1, "type": "reading", "station": "obidos", "time": "2026-03-01T07:00:00-04:00",
       "source": "manual", "level": 5.25},
      {"sequence": 2, "type": "withdrawal", "station": "obidos", "time": "2026-03-01T07:00:00-04:00",
       "source": "manual"}]}

A reading with the same station, time and source as an earlier one corrects it. If the feed's
history is ever rewritten or restored, `feed` has to change. `update` then asks for a rebuild, as it
does if `latest` is behind the last change that it read. An unreadable change stops every run until
it's mended, with a message such as `change 58 (station obidos): level must be a number`.

`GET $RATINGS_URL/stations` gives `{"stations": ["obidos"]}`, and
`GET $RATINGS_URL/rating?station=obidos` gives that station's **rating**, which is all of its zeros,
tables and sensors:

    {"zeros": [
      {"from": "2020-01-01T00:00:00-04:00", "until": "2026-03-10T12:00:00-04:00", "elevation": 10},
      {"from": "2026-03-10T12:00:00-04:00", "elevation": 8}],
     "tables": [
      {"from": "2020-01-01T00:00:00-04:00",
       "points": [{"height": 10, "flow": 0}, {"height": 20, "flow": 1000}]}],
     "sensors": [
      {"from": "2020-01-01T00:00:00-04:00", "lowest": -1, "highest": 15, "tolerance": 0.1}]}

Each is in force from `from` until just before `until`, and periods can't overlap. A table needs two
points or more, with heights that rise and flows that never fall. A flow is read from the straight
line between two points, to the nearest liter a second.

`sensors` may be left out. A sensor needs all three of its numbers, and none may be beyond 10,000
either way. `lowest` can't exceed `highest`, and `tolerance` can't be negative.

## Limits
### Sensors
- A sensor is trusted until a check fails. One that sticks after its last check gives plain flows
  until the next, which revises them.
- A sensor that never reads within 30 minutes of the observer is never checked, and nothing says so.
- A failed check with no check before it reaches back over that sensor's whole record.
- Each entry in `sensors` is a sensor of its own. So a new entry clears a fault from then on, even
  if it only widens the range, or has the same numbers.
- A real flood above `highest` is set aside and not flagged, so its day's screened flow comes from
  the lower readings alone.

### Servers
- A change that's left out of a page, or turns up after a higher number, is never asked for again.
  Nor is a feed that's restored under its old name noticed, once it's back at the number that the
  last run reached. In both cases, updates differ from a rebuild with no warning, until you run one.
- One run against another feed of the same name can spoil the folder until a rebuild.
- A change that's numbered 0 is never asked for, and is refused if it's sent.
- If a feed is only partly restored, or has dropped its oldest changes, `rebuild` removes the days
  that it lacks.
- A rating is believed even if it leaves days uncovered or drops every sensor.
- Unknown fields are ignored. So a misspelt `until` leaves the last zero, table or sensor in force
  forever, and a misspelt `sensors` leaves the station unchecked.
- Station names are compared byte by byte, so "Ó" as one character and as an O with an accent make
  two stations.

### The folder and the machine
- What counts as published goes by state.bin, in the proofs too. So the refusals don't protect a
  flows.csv that's alone in its folder, or rows that are newer than a restored state.bin.
- Restoring state.bin alone can change a row with no line in revised.csv.
- After the folder is restored or begun again, users must load flows.csv afresh, and nothing tells
  them so. Revision numbers may be used again, and days since the backup can change unlisted.
- flows.csv can't be a link to another folder. A run then exits with 3, and leaves the old flows.
- Releases from before days were held back call this one's folder damaged. To go back to one,
  restore the folder too.
- A clock that's ahead publishes a day early, and once it's put right, `update` refuses until that
  date or a rebuild. A rebuild believes any clock, and so does the first update of a folder from a
  release that saved no date. A clock that's behind then holds published days back again, and
  they're listed as they go and as they return.
- The whole record is held in memory. With 14 million readings (40 stations for 10 years), an update
  took 2 s, or 3 s with two checks a day at each station. No run needed more than 700 MB.
- With a table of thousands of points, one new check can cost as much as recomputing its station.

## Working on it
Start at `run` in src/runner.stet, which is one whole update. `stet prove` proves the claims, and
`stet test --scripts` runs the tests. A module's own tests are beside it. Those in src/scenes/ run
the whole program against fake servers, with a file for each subject, and their shared helpers and
the slow model are in src/scenes/support/. The scripts in test/ run the built program.
