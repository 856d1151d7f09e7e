# riverflow

Turns revised river gauge readings into daily flows. It follows a feed of levels, converts each one
with the gauge zero and rating table that were in force when it was taken, and recomputes only the
days that corrections affect.

## Running it
Build it with `stet build`, which writes tmp/main. To try it on made-up readings:

    python3 test/servers.py 8080 & sleep 1
    export LEVELS_URL=http://127.0.0.1:8080 RATINGS_URL=http://127.0.0.1:8080
    tmp/main update tmp/flows     # days: 6, recomputed: 6, revised: 0
    tmp/main update tmp/flows     # days: 6, recomputed: 0, revised: 0
    tmp/main rebuild tmp/flows    # days: 6, recomputed: 6, revised: 0
    cat tmp/flows/flows.csv

`update` reads what's new, and suits a scheduled job. `rebuild` reads the whole feed and computes
every day again. Both keep the list of revised days. The exit code is 1 if a server fails or sends
something unusable, 2 for a wrong argument or setting, and 3 for a problem with the folder.

The whole record is held in memory. With 14 million readings (40 stations for 10 years), an update
took 2.5 s, and no run needed more than 600 MB.

## What it publishes
**flows.csv** has a line for each station and day that has readings: `station`, `date`, `flow_m3s`,
`quality` and `source` (`automatic`, `manual` or `mixed`). Days are in Amazon Time (UTC-4). The flow
is the mean of the readings' flows, each weighted by the part of the day that's nearest to it.

| Quality | Meaning | Has a flow |
|-|-|-|
| `good` | No gap without a reading is over 3 hours | yes |
| `fair` | No gap is over 12 hours | yes |
| `poor` | There's a longer gap | yes |
| `above_table`, `below_table` | A height was beyond the table's range | no |
| `no_zero`, `no_table` | A reading had no gauge zero, or no table, in force | no |

**revised.csv** lists each published day that changed or was removed, and each day that was filled
in late, with its old and new values. It only grows. Each run that revises something gets the next
`revision` number, so a user can pick up from the last one that they saw.

**state.bin** is the program's own, and needn't be published. Back it up with the rest of the folder.

## What the servers send
Times are RFC 3339, with an offset. Lengths are in meters and flows in m³/s, with at most three
decimal places. A response may be up to 16 MB.

`GET $LEVELS_URL/changes?after=0` gives a page of the changes after that number, in rising order.
`latest` is the number of the feed's last change. If its history is ever rewritten or restored from
a backup, `feed` has to change, and `update` then asks for a rebuild.

    {"feed": "main", "latest": 2, "changes": [
      {"sequence": 1, "type": "reading", "station": "obidos", "time": "2026-03-01T07:00:00-04:00",
       "source": "manual", "level": 5.25},
      {"sequence": 2, "type": "withdrawal", "station": "obidos", "time": "2026-03-01T07:00:00-04:00",
       "source": "manual"}]}

A reading with the same station, time and source as an earlier one corrects it.

`GET $RATINGS_URL/stations` gives `{"stations": ["obidos"]}`, and
`GET $RATINGS_URL/rating?station=obidos` gives all of that station's zeros and tables:

    {"zeros": [
      {"from": "2020-01-01T00:00:00-04:00", "until": "2026-03-10T12:00:00-04:00", "elevation": 10},
      {"from": "2026-03-10T12:00:00-04:00", "elevation": 8}],
     "tables": [
      {"from": "2020-01-01T00:00:00-04:00",
       "points": [{"height": 10, "flow": 0}, {"height": 20, "flow": 1000}]}]}

Each is in force from `from` until just before `until`, and periods can't overlap. A reading's height
is its level plus the zero's elevation, and its flow is interpolated in a straight line between two
points. A table needs two points or more, with heights that rise and flows that never fall.

## What's proved, and what's tested
Proved, for every input:
- A reading is converted with the zero and table in force when it was taken, to the nearest liter a
  second. If either is missing, it's flagged.
- A day with a height beyond its table has no flow, and a day whose readings all convert has one.
- A correction or a withdrawal changes just the reading that it names, and leaves other days' rows
  in place.
- After corrections and new ratings, every row is the one that its readings and the latest rating
  give from scratch, and the readings don't depend on when updates were run. So updating gives the
  same rows as rebuilding. This takes it that the state is read back as it was saved, and that the
  feed delivers the same changes. Those two are only tested.
- Given the rows before and after a run, the list of revised days gets every published day that
  changed or disappeared, with its true old and new values, and no day that stayed the same. Earlier
  revisions are kept. That the command passes it the right rows, and keeps it in a rebuild, is only
  tested.

Only tested, by examples, a plain model and simulated failures: the daily mean and the labels
`good`, `fair` and `poor`; where a day begins; that no more days are recomputed than need to be; the
listing of late days; reading the servers and writing the CSV; and that a failed server, a crash, a
power cut or a second run at the same time loses nothing.

Checked on every run: the order of the feed, the rules for zeros and tables above, and the state's
checksum.
