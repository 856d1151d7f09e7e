// Which day a moment belongs to. Days run from midnight to midnight in Amazon Time.
import time { Date }

const utc_offset: Duration = -4h

pub type SinceMidnight = Duration where 0s <= it < 24h

pub data LocalTime { date: Date, since_midnight: SinceMidnight }

pub fn moment(date: Date, since_midnight: SinceMidnight) -> Moment {
  Moment.epoch() + 24h * date.day_number() + since_midnight - utc_offset
}

// Whether the midnight that ends this day has come.
pub spec fn has_ended(date: Date, now: Moment) -> Bool { moment(date, 0s) + 24h <= now }

pub fn date_of(instant: Moment) -> Date {
  // The earlier days are just those that have ended, though no date comes after the year 9999.
  claim every date: Date {
    if date < result { has_ended(date, instant) }
  }

  claim every date: Date {
    if has_ended(date, instant) and date.year < 9999 { date < result }
  }

  time.date(instant + utc_offset)
}

// Whether a run holds this day back, since it hasn't ended. The releases that saved no date held
// nothing back.
pub fn is_held(date: Date, run_date: Date?) -> Bool { run_date is some(today) and date >= today }

// RFC 3339 in Amazon Time. It's shifted first, since the calendar's last hours are beyond it in
// UTC.
pub fn format(instant: Moment) -> Text {
  "{time.Timestamp.of(instant + utc_offset)}".replace("Z", "-04:00")
}

// Returns none if the day is outside the years 0 to 9999.
pub fn local_time(instant: Moment) -> LocalTime? {
  // Filing a reading under its day doesn't change when it was taken.
  claim if result is some(local) { moment(local.date, local.since_midnight) == instant }

  since_epoch = instant - Moment.epoch() + utc_offset
  days = since_epoch.micros().floor_div(24h.micros())
  date = Date.from_day_number(try time.DayNumber.of(days))
  LocalTime { date, since_midnight: since_epoch - 24h * days }
}

// No moment is on two days, or at two times of one day.
pub proof fn moments_differ(
  date: Date,
  since_midnight: SinceMidnight,
  other_date: Date,
  other_time: SinceMidnight,
) {
  claim (moment(date, since_midnight) == moment(other_date, other_time))
    == (date == other_date and since_midnight == other_time)
}
