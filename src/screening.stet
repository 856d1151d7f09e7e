// Checks each sensor against the observer, and says which automatic readings are set aside.
import time { Date }
import ./calendar
import ./rating { Elevation, Meters, Rating, Sensor, is_in_force }
import ./readings { Reading, Source, is_in_order }

const max_check_distance: Duration = 30m

// A reading with its whole time, which can be compared with one from another day.
pub data Observation { time: Moment, source: Source, level: Meters }

// A hand reading, and the level of the automatic reading that it was compared with.
pub data Check { time: Moment, sensor_level: Meters, hand_level: Meters, has_failed: Bool }

pub type Problem = disagrees(sensor_level: Meters, hand_level: Meters) | out_of_range(Meters)
pub data Fault { time: Moment, problem: Problem }

pub fn observation(date: Date, reading: Reading) -> Observation {
  claim result.time == calendar.moment(date, reading.time)
  claim result.source == reading.source and result.level == reading.level

  time = calendar.moment(date, reading.time)
  Observation { time, source: reading.source, level: reading.level }
}

// Finds the checks of all of a station's sensors. Its readings have to be in order of time, and the
// checks are too.
pub fn checks(record: [Observation], rating: Rating) -> List<Check> {
  claim if is_chronological(record) { are_checks_of(result, record, rating) }

  sensed = record.filter(taken => can_be_checked(taken, rating))
  prove if is_chronological(record) { is_chronological(sensed) }
  var made = List<Check>()
  for at, taken in record {
    invariant every found in made {
      any i in 0..at { record[i].source == :manual and record[i].time == found.time }
    }

    invariant if is_chronological(record) {
      every found: Check {
        made.has(found) == any i in 0..at { is_check(found, record[i], sensed, rating) }
      }
    }

    if check(taken, sensed, rating) is some(found) { made.push(found) }
  }

  made
}

fn can_be_checked(taken: Observation, rating: Rating) -> Bool {
  claim result == is_comparable(taken, rating)

  sensor = rating.sensor_at(taken.time) else return false
  taken.source == :automatic
    and sensor.can_read(taken.level)
    and rating.zero_at(taken.time) is not none
}

fn check(by_hand: Observation, sensed: [Observation], rating: Rating) -> Check? {
  claim if result is some(found) { by_hand.source == :manual and found.time == by_hand.time }
  claim if is_chronological(sensed) and every taken in sensed { is_comparable(taken, rating) } {
    every found: Check {
      (result == found) == is_check(found, by_hand, sensed, rating)
    }
  }

  if by_hand.source != :manual { return none }
  sensor = try rating.sensor_at(by_hand.time)
  hand_zero = try rating.zero_at(by_hand.time)
  other = try nearest(sensed, sensor, by_hand.time)
  other_zero = rating.zero_at(other.time) else panic("a reading that can be checked has a zero")
  difference = height(other_zero, other.level) - height(hand_zero, by_hand.level)
  Check {
    time: by_hand.time,
    sensor_level: other.level,
    hand_level: by_hand.level,
    has_failed: difference.abs() > sensor.tolerance.units,
  }
}

// In millimeters. A hand reading can be so wild that its height doesn't fit in an Int.
fn height(zero: Elevation, level: Meters) -> i128 { i128(zero.units) + level.units }

// This sensor's nearest reading, or the earlier of two, if it's near enough to be checked.
fn nearest(sensed: [Observation], sensor: Sensor, time: Moment) -> Observation? {
  require sensor.covers(time)
  claim if is_chronological(sensed) and every taken in sensed { taken.source == :automatic } {
    every taken: Observation { (result == taken) == is_nearest(taken, sensed, sensor, time) }
  }

  at = sensed.partition_point(taken => taken.time < time)
  earlier = if sensed.get(at - 1) is some(taken) and is_near(taken, sensor, time) {
    taken
  } else {
    none
  }

  later = if sensed.get(at) is some(taken) and is_near(taken, sensor, time) { taken } else { none }
  if earlier is some(first) and later is some(second) and second.time - time < time - first.time {
    return second
  }

  earlier else later
}

fn is_near(taken: Observation, sensor: Sensor, time: Moment) -> Bool {
  sensor.covers(taken.time) and -max_check_distance <= taken.time - time <= max_check_distance
}

pub fn is_set_aside(taken: Observation, rating: Rating, checks: [Check]) -> Bool {
  claim if do_times_rise(checks) { result == must_be_set_aside(taken, rating, checks) }

  // Whatever the checks are, no hand reading is lost, and nor is one that had no sensor.
  claim if result {
    taken.source == :automatic and rating.sensor_at(taken.time) is not none
  }

  if taken.source == :manual { return false }
  sensor = rating.sensor_at(taken.time) else return false
  if not sensor.can_read(taken.level) { return true }

  // A check at the reading's own time is both the last and the next.
  next = checks.partition_point(each => each.time < taken.time)
  last = if checks.get(next)?.time == taken.time { next } else { next - 1 }
  [last, next].any(
    at => checks.get(at) is some(found) and found.has_failed and sensor.covers(found.time)
  )
}

// Those of a day's readings that aren't set aside.
pub fn kept(date: Date, readings: [Reading], rating: Rating, checks: [Check]) -> List<Reading> {
  claim every reading: Reading {
    result.has(reading)
      == (readings.has(reading) and not is_set_aside(observation(date, reading), rating, checks))
  }

  claim if is_in_order(readings) { is_in_order(result) }

  // This only repeats the code, for `same_are_kept`.
  claim result
    == readings.filter(reading => not is_set_aside(observation(date, reading), rating, checks))

  readings.filter(reading => not is_set_aside(observation(date, reading), rating, checks))
}

// In order of time, with a failed check before a reading that's out of range at the same moment.
pub fn faults(record: [Observation], rating: Rating, checks: [Check]) -> List<Fault> {
  claim every fault: Fault { result.has(fault) == is_fault(fault, record, rating, checks) }

  // Nothing is set aside without a line that shows why.
  claim every taken in record {
    if is_set_aside(taken, rating, checks) {
      any fault in result { explains(fault, taken, rating) }
    }
  }

  failed = checks.filter(each => each.has_failed).map(each => {
    Fault { time: each.time, problem: :disagrees(each.sensor_level, each.hand_level) }
  })

  wild = record.filter(taken => is_out_of_range(taken, rating)).map(taken => {
    Fault { time: taken.time, problem: :out_of_range(taken.level) }
  })

  (failed + wild).sorted_by(fault => fault.time)
}

fn is_out_of_range(taken: Observation, rating: Rating) -> Bool {
  sensor = rating.sensor_at(taken.time) else return false
  taken.source == :automatic and not sensor.can_read(taken.level)
}

// ## What the rules mean
// These go by which readings and checks there are, and not by where they come in a list.

// Whether times rise, and two readings share one only if a hand reading follows an automatic one.
pub spec fn is_chronological(record: [Observation]) -> Bool {
  every i in 0..record.size {
    every j in 0..i {
      record[j].time < record[i].time
        or (record[j].time == record[i].time
          and record[j].source == :automatic
          and record[i].source == :manual)
    }
  }
}

pub spec fn do_times_rise(checks: [Check]) -> Bool {
  every i in 0..checks.size {
    every j in 0..i { checks[j].time < checks[i].time }
  }
}

// Whether these are all of the checks that the readings give, in order of time, and no others.
pub spec fn are_checks_of(checks: [Check], record: [Observation], rating: Rating) -> Bool {
  opaque
  do_times_rise(checks) and every found: Check {
    checks.has(found) == any by_hand in record {
      is_check(found, by_hand, record.filter(taken => is_comparable(taken, rating)), rating)
    }
  }
}

// Whether a reading is automatic, is in its sensor's range and has a zero.
spec fn is_comparable(taken: Observation, rating: Rating) -> Bool {
  taken.source == :automatic
    and rating.sensor_at(taken.time) is some(sensor)
    and sensor.lowest <= taken.level <= sensor.highest
    and rating.zero_at(taken.time) is not none
}

// Whether this is what comes of comparing a hand reading with the nearest that it can be compared
// with.
spec fn is_check(
  found: Check,
  by_hand: Observation,
  comparable: [Observation],
  rating: Rating,
) -> Bool {
  opaque
  sensor = rating.sensor_at(by_hand.time) else return false
  hand_zero = rating.zero_at(by_hand.time) else return false
  by_hand.source == :manual
    and found.time == by_hand.time
    and found.hand_level == by_hand.level
    and any other in comparable {
      is_nearest(other, comparable, sensor, by_hand.time)
        and found.sensor_level == other.level
        and rating.zero_at(other.time) is some(zero)
        and found.has_failed
          == (distance(zero.units + other.level.units, hand_zero.units + by_hand.level.units)
            > sensor.tolerance.units)
    }
}

// Whether this reading is the sensor's, is within 30 minutes, and is nearer than the sensor's other
// readings, or as near and earlier.
spec fn is_nearest(taken: Observation, among: [Observation], sensor: Sensor, time: Moment) -> Bool {
  among.has(taken)
    and is_in_force(sensor.from, sensor.until, taken.time)
    and micros_between(taken.time, time) <= 30m.micros()
    and every other in among {
      if is_in_force(sensor.from, sensor.until, other.time) {
        micros_between(taken.time, time) < micros_between(other.time, time)
          or (micros_between(taken.time, time) == micros_between(other.time, time)
            and taken.time <= other.time)
      }
    }
}

spec fn distance(a: Int, b: Int) -> Int { max(a - b, b - a) }

spec fn micros_between(a: Moment, b: Moment) -> Int { distance(a.micros(), b.micros()) }

spec fn is_beyond_range(taken: Observation, rating: Rating) -> Bool {
  taken.source == :automatic
    and rating.sensor_at(taken.time) is some(sensor)
    and (taken.level < sensor.lowest or taken.level > sensor.highest)
}

// Whether a reading is out of range, or is automatic and has a failed check of its own sensor for
// the last at or before it, or the first at or after it.
spec fn must_be_set_aside(taken: Observation, rating: Rating, checks: [Check]) -> Bool {
  sensor = rating.sensor_at(taken.time) else return false
  is_beyond_range(taken, rating)
    or (taken.source == :automatic and any failed in checks {
      failed.has_failed
        and is_in_force(sensor.from, sensor.until, failed.time)
        and not any other in checks {
          is_in_force(sensor.from, sensor.until, other.time)
            and (failed.time < other.time <= taken.time or taken.time <= other.time < failed.time)
        }
    })
}

pub spec fn is_fault(fault: Fault, record: [Observation], rating: Rating, checks: [Check]) -> Bool {
  match fault.problem {
    :disagrees(sensor_level, hand_level) =>
      checks.has(Check { time: fault.time, sensor_level, hand_level, has_failed: true })
    :out_of_range(level) => any taken in record {
      taken.time == fault.time and taken.level == level and is_beyond_range(taken, rating)
    }
  }
}

// Whether the fault is this reading's own, or is a disagreement with the sensor that took it.
pub spec fn explains(fault: Fault, taken: Observation, rating: Rating) -> Bool {
  match fault.problem {
    :disagrees(_, _) => rating.sensor_at(fault.time) == rating.sensor_at(taken.time)
    :out_of_range(level) => fault.time == taken.time and level == taken.level
  }
}

// A set of readings has only one order.
pub proof fn same_members_are_equal(a: [Observation], b: [Observation]) {
  require is_chronological(a), is_chronological(b)
  require every taken: Observation { a.has(taken) == b.has(taken) }
  claim a == b
}

// The readings and the rating leave no choice of checks.
pub proof fn checks_are_unique(a: [Check], b: [Check], record: [Observation], rating: Rating) {
  require are_checks_of(a, record, rating), are_checks_of(b, record, rating)
  claim a == b
}

pub proof fn same_are_kept(
  date: Date,
  readings: [Reading],
  a: Rating,
  a_checks: [Check],
  b: Rating,
  b_checks: [Check],
) {
  require every reading in readings {
    is_set_aside(observation(date, reading), a, a_checks)
      == is_set_aside(observation(date, reading), b, b_checks)
  }

  claim kept(date, readings, a, a_checks) == kept(date, readings, b, b_checks)
}
