// Every station's readings and rows. An update and a rebuild both go through here, and differ only
// in whether they begin with the saved ledger or an empty one.
import bytes { Bytes }
import time { Date }
import ./calendar { LocalTime }
import ./daily { Row }
import ./rating { Meters, Rating }
import ./readings { Reading, Source, is_in_order, is_only_change }
import ./screening { Fault }
import ./station { Station }

// One entry of the feed. It adds or corrects a reading, or withdraws it if there's no level.
pub data Change { station: Text, when: LocalTime, source: Source, level: Meters? }

// By station and date.
pub type Rows = Map<(Text, Date), Row>

pub type Ledger { stations: Map<Text, Station> }
  claim every method {
    if (old self).is_sound() { @is_sound() }
  }

pub Ledger is Bytes

pub spec fn Ledger.is_sound(self) -> Bool {
  every _, each in @stations { each.is_sound() }
}

pub spec fn Ledger.has_station(self, id: Text) -> Bool { @stations.has(id) }

pub spec fn Ledger.readings_on(self, id: Text, date: Date) -> [Reading] {
  claim is_in_order(result)

  if @stations.get(id) is some(found) { found.readings_on(date) } else { [] }
}

pub spec fn Ledger.row_on(self, id: Text, date: Date) -> Row? {
  if @stations.get(id) is some(found) { found.row_on(date) } else { none }
}

pub spec fn Ledger.has_flow_on(self, id: Text, date: Date) -> Bool {
  @row_on(id, date)?.outcome is some(:flow(_, _))
}

// The rating that a station's rows were worked out with.
pub spec fn Ledger.rating_for(self, id: Text) -> Rating {
  @stations.get(id)?.rating else Rating.empty()
}

pub spec fn Ledger.has_fault(self, id: Text, fault: Fault) -> Bool {
  @stations.get(id) is some(found) and found.has_fault(fault)
}

// Whether each row and check is what its readings and these ratings give, whatever happened before.
pub spec fn Ledger.is_settled(self, ratings: Map<Text, Rating>) -> Bool {
  every id, each in @stations { each.is_settled_with(rating_of(ratings, id)) }
}

pub fn Ledger.new() -> Ledger {
  claim result.is_sound()
  claim every id: Text, date: Date { result.readings_on(id, date).is_empty() }

  Ledger { stations: Map() }
}

pub fn Ledger.station_ids(self) -> List<Text> {
  claim every id: Text { result.has(id) == @has_station(id) }

  @stations.keys()
}

// The rating that a station was last settled with. Changes from the feed leave it alone.
pub fn Ledger.last_rating(self, id: Text) -> Rating {
  claim result == @rating_for(id)

  if @stations.get(id) is some(found) { found.rating } else { Rating.empty() }
}

pub fn Ledger.has_readings(self, id: Text) -> Bool {
  claim result == any date: Date { not @readings_on(id, date).is_empty() }

  @stations.get(id) is some(found) and found.has_readings()
}

// Whether the reading that the change names is as it says, and all the others are as they were.
pub spec fn is_applied(was: Ledger, now: Ledger, change: Change) -> Bool {
  every id: Text, date: Date {
    if id == change.station and date == change.when.date {
      is_only_change(
        was.readings_on(id, date),
        now.readings_on(id, date),
        change.when.since_midnight,
        change.source,
        change.level,
      )
    } else {
      now.readings_on(id, date) == was.readings_on(id, date)
    }
  }
}

pub fn Ledger.apply(edit self, change: Change) {
  claim is_applied(old self, self, change)
  claim have_same_ratings(old self, self)
  claim every id: Text, date: Date {
    if id != change.station or date != change.when.date {
      @row_on(id, date) == (old self).row_on(id, date)
    }
  }

  // A change that changes nothing leaves its own day's row in place too.
  claim if @readings_on(change.station, change.when.date)
      == (old self).readings_on(change.station, change.when.date) {
    @row_on(change.station, change.when.date) == (old self).row_on(change.station, change.when.date)
  }

  edit found = @stations.get_or_insert(change.station, Station.new())
  found.set_reading(change.when, change.source, change.level)
}

// Brings every row up to date with these ratings, and returns how many days it recomputed.
pub fn Ledger.settle(edit self, ratings: Map<Text, Rating>) -> Int {
  claim if (old self).is_sound() { @is_settled(ratings) }
  claim every id: Text { @has_station(id) == (old self).has_station(id) }
  claim every id: Text {
    if @has_station(id) { @rating_for(id) == rating_of(ratings, id) }
  }

  claim every id: Text, date: Date { @readings_on(id, date) == (old self).readings_on(id, date) }
  claim every id: Text, date: Date {
    @row_on(id, date) is none or not @readings_on(id, date).is_empty()
  }

  // A day is only recomputed if a correction made it stale, its zero or table has changed, or
  // there's a change in which of its readings are set aside.
  claim before Station.refresh(found) {
    any id, was in (old self).stations {
      every date: Date {
        found.readings_on(date) == was.readings_on(date)
          and if found.is_stale(date) {
            was.is_stale(date) or was.is_changed_by(rating_of(ratings, id), found.checks, date)
          }
      }
    }
  }

  claim result == daily.row.calls.size

  var recomputed = 0
  for id, edit each in @stations {
    invariant every other, done in @stations {
      if not _rest.has(other) {
        every date: Date {
          done.row_on(date) is none or not done.readings_on(date).is_empty()
        }
      }
    }

    spec was = each
    each.set_rating_and_recheck(rating_of(ratings, id))
    recomputed += each.refresh()
    proof station.same_readings_give_same_observations(was, each)
    prove if (old self).is_sound() { each.is_settled_with(rating_of(ratings, id)) }
  }

  recomputed
}

// A station may send readings before anyone has surveyed it.
pub fn rating_of(ratings: Map<Text, Rating>, id: Str) -> Rating {
  ratings.get(id) else Rating.empty()
}

pub fn Ledger.rows(self) -> Rows {
  claim every id: Text, date: Date { result.get((id, date)) == @row_on(id, date) }

  var rows = Rows()
  for id, each in @stations {
    invariant every other: Text, date: Date {
      rows.get((other, date)) == if _rest.has(other) { none } else { @row_on(other, date) }
    }

    add_rows(edit rows, id, each)
  }

  rows
}

fn add_rows(edit rows: Rows, id: Text, from: Station) {
  claim every other: Text, date: Date {
    rows.get((other, date))
      == if other == id and from.row_on(date) is some(row) {
        row
      } else {
        (old rows).get((other, date))
      }
  }

  for date, day in from.days {
    invariant every other: Text, done: Date {
      rows.get((other, done))
        == if other == id and not _rest.has(done) and from.row_on(done) is some(row) {
          row
        } else {
          (old rows).get((other, done))
        }
    }

    if day.row is some(row) { rows[(id, date)] = row }
  }
}

pub fn Ledger.faults_of(self, id: Text) -> List<Fault> {
  claim every fault: Fault { result.has(fault) == @has_fault(id, fault) }

  if @stations.get(id) is some(found) { found.faults() } else { [] }
}

pub spec fn have_same_ratings(a: Ledger, b: Ledger) -> Bool {
  every id: Text { a.rating_for(id) == b.rating_for(id) }
}

pub spec fn have_same_readings(a: Ledger, b: Ledger) -> Bool {
  every id: Text, date: Date { a.readings_on(id, date) == b.readings_on(id, date) }
}

pub proof fn same_readings_give_same_rows(a: Ledger, b: Ledger, ratings: Map<Text, Rating>) {
  require have_same_readings(a, b), a.is_settled(ratings), b.is_settled(ratings)
  claim every id: Text, date: Date { a.row_on(id, date) == b.row_on(id, date) }
  claim every id: Text, fault: Fault { a.has_fault(id, fault) == b.has_fault(id, fault) }

  prove every id: Text {
    (every date: Date { a.row_on(id, date) == b.row_on(id, date) })
      and every fault: Fault { a.has_fault(id, fault) == b.has_fault(id, fault) }
  } by {
    rating = rating_of(ratings, id)
    match (a.stations.get(id), b.stations.get(id)) {
      (some(one), some(other)) => station.settled_stations_agree(one, other, rating)
      (some(only), none) | (none, some(only)) => station.no_readings_give_nothing(only, rating)
      (none, none) => {}
    }
  }
}

// The ratings of stations that have sent nothing don't matter, so they needn't be fetched.
pub proof fn other_ratings_are_ignored(
  ledger: Ledger,
  fetched: Map<Text, Rating>,
  served: Map<Text, Rating>,
) {
  require ledger.is_settled(fetched)
  require every id: Text {
    if ledger.has_station(id) { fetched.get(id) == served.get(id) }
  }

  claim ledger.is_settled(served)
}
