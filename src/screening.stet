// Checks each sensor against the observer, and says which automatic readings are set aside.
import time { Date }
import ./calendar
import ./rating { Elevation, Meters, Rating, Sensor }
import ./readings { Reading, Source }

const max_check_distance: Duration = 30m

// A reading with its whole time, which can be compared with one from another day.
pub data Observation { time: Moment, source: Source, level: Meters }

// A hand reading, and the level of the automatic reading that it was compared with.
pub data Check { time: Moment, sensor_level: Meters, hand_level: Meters, has_failed: Bool }

pub type Problem = disagrees(sensor_level: Meters, hand_level: Meters) | out_of_range(Meters)
pub data Fault { time: Moment, problem: Problem }

pub fn observation(date: Date, reading: Reading) -> Observation {
  time = calendar.moment(date, reading.time)
  Observation { time, source: reading.source, level: reading.level }
}

// Finds the checks of all of a station's sensors. Its readings have to be in order of time, and the
// checks are too.
pub fn checks(record: [Observation], rating: Rating) -> List<Check> {
  sensed = record.filter(taken => can_be_checked(taken, rating))
  record.filter_map(taken => if taken.source == :manual {
    check(taken, sensed, rating)
  } else {
    none
  })
}

fn can_be_checked(taken: Observation, rating: Rating) -> Bool {
  sensor = rating.sensor_at(taken.time) else return false
  taken.source == :automatic
    and sensor.can_read(taken.level)
    and rating.zero_at(taken.time) is not none
}

fn check(by_hand: Observation, sensed: [Observation], rating: Rating) -> Check? {
  sensor = try rating.sensor_at(by_hand.time)
  hand_zero = try rating.zero_at(by_hand.time)
  other = try nearest(sensed, sensor, by_hand.time)
  other_zero = rating.zero_at(other.time) else panic("a reading that can be checked has a zero")
  difference = height(other_zero, other.level) - height(hand_zero, by_hand.level)
  Check {
    time: by_hand.time,
    sensor_level: other.level,
    hand_level: by_hand.level,
    has_failed: difference.abs() > sensor.tolerance.units,
  }
}

// In millimeters. A hand reading can be so wild that its height doesn't fit in an Int.
fn height(zero: Elevation, level: Meters) -> i128 { i128(zero.units) + level.units }

// This sensor's nearest reading, or the earlier of two, if it's near enough to be checked.
fn nearest(sensed: [Observation], sensor: Sensor, time: Moment) -> Observation? {
  at = sensed.partition_point(taken => taken.time < time)
  earlier = if sensed.get(at - 1) is some(taken) and is_near(taken, sensor, time) {
    taken
  } else {
    none
  }

  later = if sensed.get(at) is some(taken) and is_near(taken, sensor, time) { taken } else { none }
  if earlier is some(first) and later is some(second) and second.time - time < time - first.time {
    return second
  }

  earlier else later
}

fn is_near(taken: Observation, sensor: Sensor, time: Moment) -> Bool {
  sensor.covers(taken.time) and -max_check_distance <= taken.time - time <= max_check_distance
}

pub fn is_set_aside(taken: Observation, rating: Rating, checks: [Check]) -> Bool {
  if taken.source == :manual { return false }
  sensor = rating.sensor_at(taken.time) else return false
  if not sensor.can_read(taken.level) { return true }

  // A check at the reading's own time is both the last and the next.
  next = checks.partition_point(each => each.time < taken.time)
  last = if checks.get(next)?.time == taken.time { next } else { next - 1 }
  [last, next].any(
    at => checks.get(at) is some(found) and found.has_failed and sensor.covers(found.time)
  )
}

// Those of a day's readings that aren't set aside.
pub fn kept(date: Date, readings: [Reading], rating: Rating, checks: [Check]) -> List<Reading> {
  readings.filter(reading => not is_set_aside(observation(date, reading), rating, checks))
}

// In order of time, with a failed check before a reading that's out of range at the same moment.
pub fn faults(record: [Observation], rating: Rating, checks: [Check]) -> List<Fault> {
  failed = checks.filter(each => each.has_failed).map(each => {
    Fault { time: each.time, problem: :disagrees(each.sensor_level, each.hand_level) }
  })

  wild = record.filter(taken => is_out_of_range(taken, rating)).map(taken => {
    Fault { time: taken.time, problem: :out_of_range(taken.level) }
  })

  (failed + wild).sorted_by(fault => fault.time)
}

fn is_out_of_range(taken: Observation, rating: Rating) -> Bool {
  sensor = rating.sensor_at(taken.time) else return false
  taken.source == :automatic and not sensor.can_read(taken.level)
}
