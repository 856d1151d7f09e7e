// Turns one day's readings into the row that's published for it.
import time { Date }
import ./calendar { SinceMidnight }
import ./rating {
  Conversion, CubicMetersPerSecond, Flag, Flow, Rating, have_same_in_force, is_beyond_table,
}
import ./readings { Reading, Source, is_in_order }
import ./screening { Check }

// How well a day's readings cover it, which goes by the longest gap between them.
pub type Coverage = good | fair | poor

// The label that a flow is published and saved with. A screened day had some readings set aside.
pub table Quality | coverage: Coverage {
  good            | :good
  fair            | :fair
  poor            | :poor
  screened_good   | :good
  screened_fair   | :fair
  screened_poor   | :poor
}

// A flagged day has nowhere to put a flow, and nor has one whose readings were all set aside.
pub type Outcome = flow(Flow, Quality) | flagged(Flag) | sensor_fault

pub type Sources = automatic | manual | mixed

pub data Row { outcome: Outcome, sources: Sources }

// A reading after its conversion.
pub data Converted { time: SinceMidnight, source: Source, conversion: Conversion }

data Sample { time: SinceMidnight, flow: Flow }

// Returns none for a day with no readings. They have to be in the order that `Readings` keeps.
pub fn row(date: Date, readings: [Reading], rating: Rating, checks: [Check]) -> Row? {
  claim (result is none) == readings.is_empty()

  // The readings that are kept give the row, as if the others had never been taken.
  claim if plain_row(date, screening.kept(date, readings, rating, checks), rating) is some(plain) {
    result is some(found)
      and found.sources == plain.sources
      and is_labeled(found.outcome, plain.outcome, is_any_set_aside(date, readings, rating, checks))
  }

  claim if result is some(found) {
    (found.outcome == :sensor_fault) == every reading in readings {
      screening.is_set_aside(screening.observation(date, reading), rating, checks)
    }
  }

  claim if result is some(found) and found.outcome == :sensor_fault { found.sources == :automatic }

  // Nobody is given an ordinary flow for a day on which a reading was set aside, or on which any
  // reading was beyond its table.
  claim if result is some(found) and found.outcome is :flow(_, :good | :fair | :poor) {
    not is_any_set_aside(date, readings, rating, checks) and every reading in readings {
      not is_beyond_table(rating, calendar.moment(date, reading.time), reading.level)
    }
  }

  kept = screening.kept(date, readings, rating, checks)
  plain = plain_row(date, kept, rating)
  if kept.size == readings.size { return plain }
  found = plain else return Row { outcome: :sensor_fault, sources: :automatic }
  :flow(flow, label) = found.outcome else return found
  Row { ..found, outcome: :flow(flow, quality(label.coverage, is_screened: true)) }
}

table quality(coverage: Coverage, is_screened: Bool) -> Quality {
  :good | false => :good
  :fair | false => :fair
  :poor | false => :poor
  :good | true  => :screened_good
  :fair | true  => :screened_fair
  :poor | true  => :screened_poor
}

// The row that these readings give if they all count.
fn plain_row(date: Date, readings: [Reading], rating: Rating) -> Row? {
  claim (result is none) == readings.is_empty()

  claim if result is some(found) {
    found.outcome is :flow(_, :good | :fair | :poor) | :flagged(_)
  }

  // Nobody is given a flow for a day on which the river was beyond its table.
  claim if result is some(found) and found.outcome is :flow(_, _) {
    every reading in readings {
      not is_beyond_table(rating, calendar.moment(date, reading.time), reading.level)
    }
  }

  // A day has a flow exactly when every one of its readings has one.
  claim if result is some(found) {
    (found.outcome is :flow(_, _))
      == every reading in readings { convert(date, reading, rating).conversion is :flow(_) }
  }

  // A flag is one that a reading really has, and it never hides one that matters more.
  claim if result is some(found) and found.outcome is :flagged(flag) {
    any reading in readings { convert(date, reading, rating).conversion == :flagged(flag) }
  }

  claim if result is some(found) and found.outcome is :flagged(flag) {
    every reading in readings { not hides(flag, convert(date, reading, rating).conversion) }
  }

  // The flow is the day's mean, and the label says how long its longest gap is.
  claim if is_in_order(readings) and result is some(found) and found.outcome is :flow(flow, label) {
    is_summary(flow, label, readings.map(reading => convert(date, reading, rating)))
  }

  // Whatever the weights are, nobody is given less or more than the river was seen to carry.
  claim if is_in_order(readings) and result is some(found) and found.outcome is :flow(flow, _) {
    is_within_flows(flow, readings.map(reading => convert(date, reading, rating)))
  }

  claim if result is some(found) {
    (found.sources == :automatic) == (every reading in readings { reading.source == :automatic })
      and (found.sources == :manual) == (every reading in readings { reading.source == :manual })
  }

  summarize(readings.map(reading => convert(date, reading, rating)))
}

pub fn convert(date: Date, reading: Reading, rating: Rating) -> Converted {
  claim result.conversion == rating.convert(calendar.moment(date, reading.time), reading.level)
  claim result.time == reading.time and result.source == reading.source

  conversion = rating.convert(calendar.moment(date, reading.time), reading.level)
  Converted { time: reading.time, source: reading.source, conversion }
}

fn summarize(day: [Converted]) -> Row? {
  if day.is_empty() { return none }
  Row { outcome: outcome(day), sources: sources(day) }
}

fn sources(day: [Converted]) -> Sources {
  if day.all(each => each.source == :automatic) { return :automatic }
  if day.all(each => each.source == :manual) { :manual } else { :mixed }
}

// A height beyond the table matters most, so it wins if a day has several flags.
table priority(flag: Flag) -> Int {
  :above_table => 0
  :below_table => 1
  :no_zero     => 2
  :no_table    => 3
}

// Whether showing this flag would hide one that matters more. It doesn't use `priority`, so that
// it can catch a slip there.
pub spec fn hides(shown: Flag, conversion: Conversion) -> Bool {
  match shown {
    :above_table => false
    :below_table => conversion is :flagged(:above_table)
    :no_zero => conversion is :flagged(:above_table | :below_table)
    :no_table => conversion is :flagged(:above_table | :below_table | :no_zero)
  }
}

fn outcome(day: [Converted]) -> Outcome {
  require not day.is_empty()
  claim result is :flow(_, :good | :fair | :poor) | :flagged(_)
  claim (result is :flow(_, _)) == every each in day { each.conversion is :flow(_) }
  claim if result is :flagged(flag) {
    any each in day { each.conversion == :flagged(flag) }
  }

  claim if result is :flagged(flag) {
    every each in day { not hides(flag, each.conversion) }
  }

  claim if is_day_in_order(day) and result is :flow(flow, label) {
    is_summary(flow, label, day) and is_within_flows(flow, day)
  }

  if flags_of(day).min_by(priority) is some(flag) { return :flagged(flag) }
  samples = samples_of(day)
  :flow(mean_flow(samples), quality(coverage_of(longest_gap(samples)), is_screened: false))
}

fn flags_of(day: [Converted]) -> List<Flag> {
  claim every flag: Flag {
    result.has(flag) == any each in day { each.conversion == :flagged(flag) }
  }

  day.filter_map(each => if each.conversion is :flagged(flag) { flag } else { none })
}

fn samples_of(day: [Converted]) -> List<Sample> {
  require day.all(each => each.conversion is :flow(_))
  claim if is_day_in_order(day) { are_samples_of(result, day) }
  claim result.is_empty() == day.is_empty()

  var samples = List<Sample>()
  for each in day {
    :flow(flow) = each.conversion else panic("no reading is flagged")

    // A hand reading replaces the automatic one that was taken at the same moment.
    if samples.last()?.time == each.time { _ = samples.pop() }
    samples.push(Sample { time: each.time, flow })
  }

  samples
}

// Each sample stands for the part of the day that's nearer to it than to any other, so a burst of
// readings doesn't outweigh the rest of the day. The mean is rounded to the nearest liter a second.
fn mean_flow(samples: [Sample]) -> Flow {
  require not samples.is_empty()
  claim if do_times_rise(samples) { is_mean(result, samples) }
  claim if do_times_rise(samples) {
    (any sample in samples { sample.flow <= result })
      and any sample in samples { result <= sample.flow }
  }

  spec least = samples.min_by(sample => sample.flow)?.flow else 0
  spec greatest = samples.max_by(sample => sample.flow)?.flow else 0

  // Times are doubled, so that the point halfway between two of them is exact.
  var volume: i128 = 0, begin = 0s
  for i, sample in samples {
    invariant if i == 0 {
      volume == 0 and begin == 0s
    } else {
      previous = samples[i - 1]
      begin.micros()
          == (if i < samples.size {
            previous.time.micros() + samples[i].time.micros()
          } else {
            2 * 24h.micros()
          })
        and volume
          == doubled_volume(samples, i - 1)
            + previous.flow.units * (begin.micros() - 2 * previous.time.micros())
    }

    invariant if do_times_rise(samples) {
      least.units * begin.micros() <= volume <= greatest.units * begin.micros()
    }

    end = if samples.get(i + 1) is some(next) { sample.time + next.time } else { 2 * 24h }
    volume += i128(sample.flow.units) * (end - begin).micros()
    begin = end
  }

  CubicMetersPerSecond.units(Int((volume + 24h.micros()) / (2 * 24h.micros())))
}

// The time before the first sample and the time after the last count as gaps too.
fn longest_gap(samples: [Sample]) -> Duration {
  require not samples.is_empty()
  claim every limit: Duration { (result <= limit) == has_no_gap_over(limit, samples) }

  var longest = 0s, previous = 0s
  for at, sample in samples {
    invariant previous == if at == 0 { 0s } else { samples[at - 1].time }
    invariant if at == 0 { longest == 0s }
    invariant every limit: Duration {
      if at > 0 {
        (longest <= limit)
          == (samples[0].time <= limit
            and every i in 1..at { samples[i].time - samples[i - 1].time <= limit })
      }
    }

    longest = max(longest, sample.time - previous)
    previous = sample.time
  }

  max(longest, 24h - previous)
}

fn coverage_of(gap: Duration) -> Coverage {
  if gap <= 3h { :good } else if gap <= 12h { :fair } else { :poor }
}

// ## What a day's flow and label mean

spec fn is_any_set_aside(date: Date, readings: [Reading], rating: Rating, checks: [Check]) -> Bool {
  any reading in readings {
    screening.is_set_aside(screening.observation(date, reading), rating, checks)
  }
}

// Whether the outcome is the plain one, but with a screened day's label if it's one that has a
// flow.
spec fn is_labeled(shown: Outcome, plain: Outcome, is_screened: Bool) -> Bool {
  match plain {
    :flow(flow, :good) if is_screened => shown == :flow(flow, :screened_good)
    :flow(flow, :fair) if is_screened => shown == :flow(flow, :screened_fair)
    :flow(flow, :poor) if is_screened => shown == :flow(flow, :screened_poor)
    else => shown == plain
  }
}

spec fn is_day_in_order(day: [Converted]) -> Bool {
  every i in 0..day.size {
    every j in 0..i { day[j].time < day[i].time or replaces(day[i], day[j]) }
  }
}

spec fn replaces(by_hand: Converted, other: Converted) -> Bool {
  by_hand.time == other.time and by_hand.source == :manual and other.source == :automatic
}

spec fn is_summary(flow: Flow, label: Quality, day: [Converted]) -> Bool {
  any samples: List<Sample> {
    are_samples_of(samples, day) and is_mean(flow, samples) and label == plain_label(samples)
  }
}

// Whether these are the day's flows in order of time, without any that a hand reading replaces.
spec fn are_samples_of(samples: [Sample], day: [Converted]) -> Bool {
  do_times_rise(samples) and every sample: Sample {
    samples.has(sample) == any each in day {
      each.time == sample.time
        and each.conversion == :flow(sample.flow)
        and not any other in day { replaces(other, each) }
    }
  }
}

spec fn do_times_rise(samples: [Sample]) -> Bool {
  every i in 0..samples.size {
    every j in 0..i { samples[j].time < samples[i].time }
  }
}

// Whether the flow would carry the day's volume, to the nearest liter a second. This adds up
// trapezoids, where `mean_flow` weights each sample, so the two don't share a slip.
spec fn is_mean(flow: Flow, samples: [Sample]) -> Bool {
  day = 24h.micros()
  last = samples.last() else return false
  volume =
    doubled_volume(samples, samples.size - 1) + 2 * last.flow.units * (day - last.time.micros())
  -day < 2 * day * flow.units - volume <= day
}

// Twice what flows past from midnight until one sample. The flow is steady before the first sample,
// and changes in a straight line from each to the next.
spec fn doubled_volume(samples: [Sample], until: Int) -> Int {
  decreases until

  sample = samples.get(until) else return 0
  if until == 0 { return 2 * sample.flow.units * sample.time.micros() }
  previous = samples[until - 1]
  doubled_volume(samples, until - 1)
    + (previous.flow.units + sample.flow.units) * (sample.time.micros() - previous.time.micros())
}

spec fn plain_label(samples: [Sample]) -> Quality {
  if has_no_gap_over(3h, samples) { return :good }
  if has_no_gap_over(12h, samples) { :fair } else { :poor }
}

spec fn has_no_gap_over(limit: Duration, samples: [Sample]) -> Bool {
  samples.size > 0
    and samples[0].time <= limit
    and 24h - samples[samples.size - 1].time <= limit
    and every i in 1..samples.size { samples[i].time - samples[i - 1].time <= limit }
}

spec fn is_within_flows(flow: Flow, day: [Converted]) -> Bool {
  (any each in day { each.conversion is :flow(least) and least <= flow })
    and any each in day { each.conversion is :flow(greatest) and flow <= greatest }
}

// A row depends on the rating and the checks only through each reading's zero and table, and
// whether it's set aside.
pub proof fn rows_agree(
  date: Date,
  readings: [Reading],
  a: Rating,
  a_checks: [Check],
  b: Rating,
  b_checks: [Check],
) {
  require every reading in readings {
    taken = screening.observation(date, reading)
    have_same_in_force(a, b, taken.time)
      and screening.is_set_aside(taken, a, a_checks) == screening.is_set_aside(taken, b, b_checks)
  }

  claim row(date, readings, a, a_checks) == row(date, readings, b, b_checks)

  kept = screening.kept(date, readings, a, a_checks)
  screening.same_are_kept(date, readings, a, a_checks, b, b_checks)
  plain_rows_agree(date, kept, a, b)
}

proof fn plain_rows_agree(date: Date, readings: [Reading], a: Rating, b: Rating) {
  require every reading in readings { a.agrees_with(b, calendar.moment(date, reading.time)) }
  claim plain_row(date, readings, a) == plain_row(date, readings, b)

  prove readings.map(reading => convert(date, reading, a))
    == readings.map(reading => convert(date, reading, b))
}
