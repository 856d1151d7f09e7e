// Turns one day's readings into the row that's published for it.
import time { Date }
import ./calendar { SinceMidnight }
import ./rating { Conversion, CubicMetersPerSecond, Flag, Flow, Rating, is_beyond_table }
import ./readings { Reading, Source }

// How well a day's readings cover it.
pub type Coverage = good | fair | poor

// A flagged day has nowhere to put a flow.
pub type Outcome = flow(Flow, Coverage) | flagged(Flag)

pub type Sources = automatic | manual | mixed

pub data Row { outcome: Outcome, sources: Sources }

// A reading after its conversion.
pub data Converted { time: SinceMidnight, source: Source, conversion: Conversion }

data Sample { time: SinceMidnight, flow: Flow }

// Returns none for a day with no readings. They have to be in the order that `Readings` keeps.
pub fn row(date: Date, readings: [Reading], rating: Rating) -> Row? {
  claim (result is none) == readings.is_empty()

  // Nobody is given a flow for a day on which the river was beyond its table.
  claim if result is some(found) and found.outcome is :flow(_, _) {
    every reading in readings {
      not is_beyond_table(rating, calendar.moment(date, reading.time), reading.level)
    }
  }

  // A day has a flow exactly when every one of its readings has one.
  claim if result is some(found) {
    (found.outcome is :flow(_, _))
      == every reading in readings { convert(date, reading, rating).conversion is :flow(_) }
  }

  // A flag is one that a reading really has, and it never hides one that matters more.
  claim if result is some(found) and found.outcome is :flagged(flag) {
    any reading in readings { convert(date, reading, rating).conversion == :flagged(flag) }
  }

  claim if result is some(found) and found.outcome is :flagged(flag) {
    every reading in readings { not hides(flag, convert(date, reading, rating).conversion) }
  }

  summarize(readings.map(reading => convert(date, reading, rating)))
}

pub fn convert(date: Date, reading: Reading, rating: Rating) -> Converted {
  claim result.conversion == rating.convert(calendar.moment(date, reading.time), reading.level)

  conversion = rating.convert(calendar.moment(date, reading.time), reading.level)
  Converted { time: reading.time, source: reading.source, conversion }
}

fn summarize(day: [Converted]) -> Row? {
  if day.is_empty() { return none }
  Row { outcome: outcome(day), sources: sources(day) }
}

fn sources(day: [Converted]) -> Sources {
  if day.all(each => each.source == :automatic) { return :automatic }
  if day.all(each => each.source == :manual) { :manual } else { :mixed }
}

// A height beyond the table matters most, so it wins if a day has several flags.
table priority(flag: Flag) -> Int {
  :above_table => 0
  :below_table => 1
  :no_zero     => 2
  :no_table    => 3
}

// Whether showing this flag would hide one that matters more. It doesn't use `priority`, so that
// it can catch a slip there.
pub spec fn hides(shown: Flag, conversion: Conversion) -> Bool {
  match shown {
    :above_table => false
    :below_table => conversion is :flagged(:above_table)
    :no_zero => conversion is :flagged(:above_table | :below_table)
    :no_table => conversion is :flagged(:above_table | :below_table | :no_zero)
  }
}

fn outcome(day: [Converted]) -> Outcome {
  require not day.is_empty()
  claim (result is :flow(_, _)) == every each in day { each.conversion is :flow(_) }
  claim if result is :flagged(flag) {
    any each in day { each.conversion == :flagged(flag) }
  }

  claim if result is :flagged(flag) {
    every each in day { not hides(flag, each.conversion) }
  }

  var samples = List<Sample>(), flags = List<Flag>()
  for at, each in day {
    invariant every flag: Flag {
      flags.has(flag) == any done in day[..at] { done.conversion == :flagged(flag) }
    }

    match each.conversion {
      :flagged(flag) => flags.push(flag)
      :flow(flow) => {
        // A hand reading replaces the automatic one that was taken at the same moment.
        if samples.last()?.time == each.time { _ = samples.pop() }
        samples.push(Sample { time: each.time, flow })
      }
    }
  }

  if flags.min_by(priority) is some(flag) { return :flagged(flag) }
  :flow(mean_flow(samples), coverage(longest_gap(samples)))
}

// Each sample stands for the part of the day that's nearer to it than to any other, so a burst of
// readings doesn't outweigh the rest of the day. The mean is rounded to the nearest liter a second.
fn mean_flow(samples: [Sample]) -> Flow {
  require not samples.is_empty()

  // Times are doubled, so that the point halfway between two of them is exact.
  var volume: i128 = 0, begin = 0s
  for i, sample in samples {
    end = if samples.get(i + 1) is some(next) { sample.time + next.time } else { 2 * 24h }
    volume += i128(sample.flow.units) * (end - begin).micros()
    begin = end
  }

  CubicMetersPerSecond.units(Int((volume + 24h.micros()) / (2 * 24h.micros())))
}

// The time before the first sample and the time after the last count as gaps too.
fn longest_gap(samples: [Sample]) -> Duration {
  var longest = 0s, previous = 0s
  for sample in samples {
    longest = max(longest, sample.time - previous)
    previous = sample.time
  }

  max(longest, 24h - previous)
}

fn coverage(gap: Duration) -> Coverage {
  if gap <= 3h { :good } else if gap <= 12h { :fair } else { :poor }
}
