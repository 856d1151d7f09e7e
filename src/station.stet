// One station's days. Each keeps its row until a correction makes it stale.
import bytes { Bytes }
import time { Date }
import ./calendar { LocalTime }
import ./daily { Row }
import ./rating { Meters, Rating, have_same_in_force }
import ./readings { Reading, Readings, Source, is_in_order, is_revision }
import ./screening { Check, Fault, Observation }

// `row` is none while the day is waiting to be recomputed.
pub data Day { readings: Readings, row: Row? }

// This isn't a plain claim on the type, since loading a station would then recompute every row.
pub type Station {
  pub readonly rating: Rating,
  pub readonly days: Map<Date, Day>,
  // The checks that the rows go by. They're found again by `set_rating`.
  pub readonly checks: List<Check> = [],
}
  claim every method {
    if (old self).is_sound() { @is_sound() }
  }

pub Station is Bytes

// Whether every row that's kept is the one that would be worked out from scratch.
pub spec fn Station.is_sound(self) -> Bool {
  opaque
  every date, day in @days {
    day.row is none or day.row == daily.row(date, day.readings.list, @rating, @checks)
  }
}

// Whether every day has the row that this rating gives it.
pub spec fn Station.is_settled_with(self, rating: Rating) -> Bool {
  opaque
  every date, day in @days {
    day.row is not none and day.row == daily.row(date, day.readings.list, rating, @checks)
  }
}

pub spec fn Station.readings_on(self, date: Date) -> [Reading] {
  claim is_in_order(result)

  if @days.get(date) is some(day) { day.readings.list } else { [] }
}

pub spec fn Station.row_on(self, date: Date) -> Row? { @days.get(date)?.row }

// Whether a day has readings, and is waiting for its row.
pub spec fn Station.is_stale(self, date: Date) -> Bool {
  not @readings_on(date).is_empty() and @row_on(date) is none
}

// Whether this rating would put one of a day's readings under another zero or table.
pub spec fn Station.is_changed_by(self, rating: Rating, date: Date) -> Bool {
  any reading in @readings_on(date) {
    not have_same_in_force(@rating, rating, calendar.moment(date, reading.time))
  }
}

pub fn Station.new() -> Station {
  claim result.is_sound() and result.days.is_empty()

  Station { rating: Rating.empty(), days: Map() }
}

pub fn Station.has_flows(self) -> Bool {
  claim result == any date: Date { @row_on(date)?.outcome is some(:flow(_, _)) }

  @days.any((_, day) => day.row?.outcome is some(:flow(_, _)))
}

// A day whose last reading was withdrawn is still there until the next refresh.
pub fn Station.has_readings(self) -> Bool {
  claim result == any date: Date { not @readings_on(date).is_empty() }

  @days.any((_, day) => not day.readings.list.is_empty())
}

// Adds or corrects a reading, or withdraws it if there's no level.
pub fn Station.set_reading(edit self, when: LocalTime, source: Source, level: Meters?) {
  claim is_revision(
    (old self).readings_on(when.date),
    @readings_on(when.date),
    when.since_midnight,
    source,
    level,
  )

  // No other day is touched, and a change that changes nothing doesn't make its own day stale.
  claim every date: Date {
    date == when.date or @days.get(date) == (old self).days.get(date)
  }

  claim if @readings_on(when.date) == (old self).readings_on(when.date) {
    @row_on(when.date) == (old self).row_on(when.date)
  }

  claim @rating == old @rating

  edit day = @days.get_or_insert(when.date, Day { readings: Readings.empty(), row: none })
  if day.readings.set(when.since_midnight, source, level) { day.row = none }
}

// Checks this rating's sensors against the readings as they now stand. The rating and the checks
// change together, so that a day is only made stale by what they do between them.
pub fn Station.set_rating(edit self, rating: Rating) {
  claim @rating == rating
  claim every date: Date { @readings_on(date) == (old self).readings_on(date) }

  // A day keeps its row unless one of its readings falls under another zero or table.
  claim every date: Date {
    (old self).is_changed_by(rating, date) or @row_on(date) == (old self).row_on(date)
  }

  checks = if rating.sensors.is_empty() { [] } else { screening.checks(@record(), rating) }
  if rating == @rating and checks == @checks { return }
  for date, edit day in @days {
    if is_affected(date, day.readings.list, @rating, @checks, rating, checks) { day.row = none }
  }

  @rating = rating
  @checks = checks
}

pub fn Station.faults(self) -> List<Fault> { screening.faults(@record(), @rating, @checks) }

// All of the readings, in order of time.
fn Station.record(self) -> List<Observation> {
  @days.keys().sorted().flat_map(date => {
    @days[date].readings.list.map(reading => screening.observation(date, reading))
  })
}

fn is_affected(
  date: Date,
  list: [Reading],
  before: Rating,
  checks_before: [Check],
  after: Rating,
  checks_after: [Check],
) -> Bool {
  claim result == any reading in list {
    not have_same_in_force(before, after, calendar.moment(date, reading.time))
  }

  claim if not result {
    daily.row(date, list, before, checks_before) == daily.row(date, list, after, checks_after)
  }

  list.any(reading => {
    taken = screening.observation(date, reading)
    not before.agrees_with(after, taken.time)
      or screening.is_set_aside(taken, before, checks_before)
        != screening.is_set_aside(taken, after, checks_after)
  })
}

// Recomputes the stale days, drops those with no readings left, and returns how many it recomputed.
pub fn Station.refresh(edit self) -> Size {
  claim if (old self).is_sound() {
    every date: Date {
      @row_on(date) == daily.row(date, @readings_on(date), @rating, @checks)
    }
  }

  claim every date: Date { @readings_on(date) == (old self).readings_on(date) }
  claim every date: Date { @row_on(date) is none or not @readings_on(date).is_empty() }
  claim @rating == old @rating

  // Only stale days are worked out, once each, and the count is the work that was really done.
  claim before daily.row(date, _, _, _) {
    (old self).is_stale(date) and daily.row(date) never called
  }

  claim result == daily.row.calls.size

  @days.retain((_, day) => not day.readings.list.is_empty())
  var recomputed: Size = 0
  for date, edit day in @days {
    invariant every daily.row(done, _, _, _) returned _ { not _rest.has(done) }

    if day.row is none {
      day.row = daily.row(date, day.readings.list, @rating, @checks)
      recomputed += 1
    }
  }

  recomputed
}
