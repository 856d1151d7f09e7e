// Which automatic readings are set aside, because their sensor can't be trusted.
import time { Date }
import ./calendar
import ./rating { Meters, Rating }
import ./readings { Reading, Source }

// A reading with its whole time, which can be compared with one from another day.
pub data Observation { time: Moment, source: Source, level: Meters }

pub fn observation(date: Date, reading: Reading) -> Observation {
  time = calendar.moment(date, reading.time)
  Observation { time, source: reading.source, level: reading.level }
}

pub fn is_set_aside(taken: Observation, rating: Rating) -> Bool {
  sensor = rating.sensor_at(taken.time) else return false
  taken.source == :automatic and not sensor.lowest <= taken.level <= sensor.highest
}

// Those of a day's readings that aren't set aside.
pub fn kept(date: Date, readings: [Reading], rating: Rating) -> List<Reading> {
  readings.filter(reading => not is_set_aside(observation(date, reading), rating))
}
