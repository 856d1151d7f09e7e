// One station's days. Each keeps its row until a correction makes it stale.
import bytes { Bytes }
import time { Date }
import ./calendar { LocalTime }
import ./daily { Row }
import ./rating { Meters, Rating, have_same_in_force }
import ./readings { Reading, Readings, Source, is_in_order, is_only_change }
import ./screening { Check, Fault, Observation, are_checks_of, is_chronological }

// `row` is none while the day is waiting to be recomputed.
pub data Day { readings: Readings, row: Row? }

// This isn't a plain claim on the type, since loading a station would then recompute every row.
pub type Station {
  pub readonly rating: Rating,
  pub readonly days: Map<Date, Day>,
  // The checks that the rows go by. They're found again by `set_rating_and_recheck`.
  pub readonly checks: List<Check> = [],
}
  claim every method {
    if (old self).is_sound() { @is_sound() }
  }

pub Station is Bytes

// Whether every row that's kept is the one that would be worked out from scratch.
pub spec fn Station.is_sound(self) -> Bool {
  opaque
  every date, day in @days {
    day.row is none or day.row == daily.row(date, day.readings.list, @rating, @checks)
  }
}

// Whether the checks are those that this rating gives, and every day has the row that both give it.
pub spec fn Station.is_settled_with(self, rating: Rating) -> Bool {
  opaque
  @rating == rating and @is_checked() and every date, day in @days {
    day.row is not none and day.row == daily.row(date, day.readings.list, rating, @checks)
  }
}

// Whether the checks are just those that the readings and the rating give.
pub spec fn Station.is_checked(self) -> Bool { are_checks_of(@checks, @observations(), @rating) }

pub spec fn Station.observations(self) -> [Observation] {
  opaque

  claim is_chronological(result)
  claim every taken: Observation {
    result.has(taken) == any date: Date {
      any reading in @readings_on(date) { taken == screening.observation(date, reading) }
    }
  }

  @observations_on(@days.keys().sorted())
}

spec fn Station.observations_on(self, dates: [Date]) -> [Observation] {
  claim every taken: Observation {
    result.has(taken) == any date in dates {
      any reading in @readings_on(date) { taken == screening.observation(date, reading) }
    }
  }

  claim if do_dates_rise(dates) { is_chronological(result) }

  last = dates.last() else return []
  @observations_on(dates[..dates.size - 1])
    + @readings_on(last).map(reading => screening.observation(last, reading))
}

spec fn do_dates_rise(dates: [Date]) -> Bool {
  every i in 0..dates.size {
    every j in 0..i { dates[j] < dates[i] }
  }
}

pub spec fn Station.has_fault(self, fault: Fault) -> Bool {
  screening.is_fault(fault, @observations(), @rating, @checks)
}

pub spec fn Station.readings_on(self, date: Date) -> [Reading] {
  claim is_in_order(result)

  if @days.get(date) is some(day) { day.readings.list } else { [] }
}

pub spec fn Station.row_on(self, date: Date) -> Row? { @days.get(date)?.row }

// Whether a day has readings, and is waiting for its row.
pub spec fn Station.is_stale(self, date: Date) -> Bool {
  not @readings_on(date).is_empty() and @row_on(date) is none
}

// Whether this rating and these checks would put one of a day's readings under another zero or
// table, set one aside or bring one back.
pub spec fn Station.is_changed_by(self, rating: Rating, checks: [Check], date: Date) -> Bool {
  any reading in @readings_on(date) {
    is_changed(screening.observation(date, reading), @rating, @checks, rating, checks)
  }
}

spec fn is_changed(
  taken: Observation,
  before: Rating,
  checks_before: [Check],
  after: Rating,
  checks_after: [Check],
) -> Bool {
  not have_same_in_force(before, after, taken.time)
    or screening.is_set_aside(taken, before, checks_before)
      != screening.is_set_aside(taken, after, checks_after)
}

pub fn Station.new() -> Station {
  claim result.is_sound() and result.days.is_empty()

  Station { rating: Rating.empty(), days: Map() }
}

// A day whose last reading was withdrawn is still there until the next refresh.
pub fn Station.has_readings(self) -> Bool {
  claim result == any date: Date { not @readings_on(date).is_empty() }

  @days.any((_, day) => not day.readings.list.is_empty())
}

// Adds or corrects a reading, or withdraws it if there's no level.
pub fn Station.set_reading(edit self, when: LocalTime, source: Source, level: Meters?) {
  claim is_only_change(
    (old self).readings_on(when.date),
    @readings_on(when.date),
    when.since_midnight,
    source,
    level,
  )

  // No other day is touched, and a change that changes nothing doesn't make its own day stale.
  claim every date: Date {
    date == when.date or @days.get(date) == (old self).days.get(date)
  }

  claim if @readings_on(when.date) == (old self).readings_on(when.date) {
    @row_on(when.date) == (old self).row_on(when.date)
  }

  claim @rating == old @rating and @checks == old @checks

  edit day = @days.get_or_insert(when.date, Day { readings: Readings.empty(), row: none })
  if day.readings.set(when.since_midnight, source, level) { day.row = none }
}

// Checks this rating's sensors against the readings as they now stand. The rating and the checks
// change together, so that a day is only made stale by what they do between them.
pub fn Station.set_rating_and_recheck(edit self, rating: Rating) {
  claim @rating == rating and are_checks_of(@checks, (old self).observations(), rating)
  claim every date: Date { @readings_on(date) == (old self).readings_on(date) }

  // A day keeps its row unless one of its readings falls under another zero or table, is set aside
  // or is brought back.
  claim every date: Date {
    (old self).is_changed_by(rating, @checks, date) or @row_on(date) == (old self).row_on(date)
  }

  checks = if rating.sensors.is_empty() {
    []
  } else {
    screening.checks(@list_observations(), rating)
  }

  if rating == @rating and checks == @checks { return }
  for date, edit day in @days {
    invariant if (old self).is_sound() {
      every other, each in @days {
        if each.row is not none {
          if _rest.has(other) {
            each.row == daily.row(other, each.readings.list, @rating, @checks)
          } else {
            each.row == daily.row(other, each.readings.list, rating, checks)
          }
        }
      }
    }

    if is_affected(date, day.readings.list, @rating, @checks, rating, checks) { day.row = none }
  }

  @rating = rating
  @checks = checks
}

pub fn Station.faults(self) -> List<Fault> {
  claim every fault: Fault { result.has(fault) == @has_fault(fault) }

  screening.faults(@list_observations(), @rating, @checks)
}

// All of the readings, in order of time.
fn Station.list_observations(self) -> List<Observation> {
  claim result == @observations()

  dates = @days.keys().sorted()
  var listed = List<Observation>()
  for at, date in dates {
    invariant listed == @observations_on(dates[..at])

    listed.append(@days[date].readings.list.map(reading => screening.observation(date, reading)))
  }

  listed
}

fn is_affected(
  date: Date,
  list: [Reading],
  before: Rating,
  checks_before: [Check],
  after: Rating,
  checks_after: [Check],
) -> Bool {
  claim result == any reading in list {
    is_changed(screening.observation(date, reading), before, checks_before, after, checks_after)
  }

  claim if not result {
    daily.row(date, list, before, checks_before) == daily.row(date, list, after, checks_after)
  } by {
    daily.rows_agree(date, list, before, checks_before, after, checks_after)
  }

  list.any(reading => {
    taken = screening.observation(date, reading)
    not before.agrees_with(after, taken.time)
      or screening.is_set_aside(taken, before, checks_before)
        != screening.is_set_aside(taken, after, checks_after)
  })
}

// Recomputes the stale days, drops those with no readings left, and returns how many it recomputed.
pub fn Station.refresh(edit self) -> Size {
  claim if (old self).is_sound() {
    every date: Date {
      @row_on(date) == daily.row(date, @readings_on(date), @rating, @checks)
    }
  }

  claim every date: Date { @readings_on(date) == (old self).readings_on(date) }
  claim every date: Date { @row_on(date) is none or not @readings_on(date).is_empty() }
  claim every _, day in @days { day.row is not none }
  claim @rating == old @rating and @checks == old @checks

  // Only stale days are worked out, once each, and the count is the work that was really done.
  claim before daily.row(date, _, _, _) {
    (old self).is_stale(date) and daily.row(date) never called
  }

  claim result == daily.row.calls.size

  @days.retain((_, day) => not day.readings.list.is_empty())
  var recomputed: Size = 0
  for date, edit day in @days {
    invariant every daily.row(done, _, _, _) returned _ { not _rest.has(done) }

    if day.row is none {
      day.row = daily.row(date, day.readings.list, @rating, @checks)
      recomputed += 1
    }
  }

  recomputed
}

pub proof fn same_readings_give_same_observations(a: Station, b: Station) {
  require every date: Date { a.readings_on(date) == b.readings_on(date) }
  claim a.observations() == b.observations()

  screening.same_members_are_equal(a.observations(), b.observations())
}

// Whatever a station has been through, its readings and its rating decide its rows and its faults.
pub proof fn settled_stations_agree(a: Station, b: Station, rating: Rating) {
  require every date: Date { a.readings_on(date) == b.readings_on(date) }
  require a.is_settled_with(rating), b.is_settled_with(rating)
  claim every date: Date { a.row_on(date) == b.row_on(date) }
  claim every fault: Fault { a.has_fault(fault) == b.has_fault(fault) }

  same_readings_give_same_observations(a, b)
  screening.checks_are_unique(a.checks, b.checks, a.observations(), rating)
}

pub proof fn no_readings_give_nothing(station: Station, rating: Rating) {
  require every date: Date { station.readings_on(date).is_empty() }
  require station.is_settled_with(rating)
  claim every date: Date { station.row_on(date) is none }
  claim every fault: Fault { not station.has_fault(fault) }
}
