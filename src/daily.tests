import ./helpers { march, sample_rating }
import ./rating { Meters }

fn automatic(since_midnight: SinceMidnight, level: Meters) -> Reading {
  Reading { time: since_midnight, source: :automatic, level }
}

fn manual(since_midnight: SinceMidnight, level: Meters) -> Reading {
  Reading { time: since_midnight, source: :manual, level }
}

fn outcome_on(day: Int, list: [Reading]) -> Outcome? {
  row(march(day), list, sample_rating(), [])?.outcome
}

test "a day with no readings has no row" { expect outcome_on(1, []) is none }

test "each reading stands for the part of the day that's nearest to it" {
  expect outcome_on(1, [manual(7h, 4), manual(17h, 6)]) == :flow(500, :fair)

  // The burst at dawn covers 12 hours in all, however many readings it has.
  burst = [automatic(5h, 4), automatic(330m, 4), automatic(6h, 4), manual(18h, 6)]
  expect outcome_on(1, burst) == :flow(500, :fair)
  expect outcome_on(1, [manual(0h, 1), manual(16h, 2)]) == :flow(166.667, :poor)
}

test "a mean that's halfway between two liters a second is rounded up" {
  expect mean_flow([Sample { time: 6h, flow: 1 }, Sample { time: 18h, flow: 1.001 }]) == 1.001
  expect mean_flow([Sample { time: 6h, flow: 1 }, Sample { time: 18h + 1us, flow: 1.001 }]) == 1
}

test "flows are averaged, and not levels" {
  // The mean level is 10 m, which would give 1000.
  expect outcome_on(1, [manual(7h, 7), manual(17h, 13)]) == :flow(1350, :fair)
}

test "on the day that a gauge is moved, each reading uses its own zero" {
  expect outcome_on(10, [manual(7h, 5), manual(17h, 7)]) == :flow(500, :fair)
}

test "a hand reading replaces an automatic one at the same moment, but not its flag" {
  expect row(march(1), [automatic(12h, 9), manual(12h, 5)], sample_rating(), [])
    == Row { outcome: :flow(500, :fair), sources: :mixed }
  expect outcome_on(1, [automatic(12h, 99), manual(12h, 5)]) == :flagged(:above_table)
}

test "one height beyond the table leaves the day without a flow" {
  expect outcome_on(1, [manual(7h, 5), manual(17h, 13.001)]) == :flagged(:above_table)
  expect outcome_on(1, [manual(7h, -1), manual(17h, 5)]) == :flagged(:below_table)
  expect outcome_on(1, [manual(7h, -1), manual(17h, 14)]) == :flagged(:above_table)
}

test "of any two flags, in either order, a day shows the one that matters more" {
  flags = [Flag.above_table, :below_table, :no_zero, :no_table]
  (first, second) = (each(0..4), each(0..4))
  day = [
    Converted { time: 7h, source: :manual, conversion: :flagged(flags[first]) },
    Converted { time: 12h, source: :manual, conversion: :flow(500) },
    Converted { time: 17h, source: :manual, conversion: :flagged(flags[second]) },
  ]
  expect outcome(day) == :flagged(flags[min(first, second)])
}

test "the longest gap decides the label" {
  var list = List.filled_by(7, i => automatic(3h * (i + 1), 5))
  expect outcome_on(1, list) == :flow(500, :good)
  list[3].time += 1s
  expect outcome_on(1, list) == :flow(500, :fair)

  expect outcome_on(1, [manual(12h, 5)]) == :flow(500, :fair)
  expect outcome_on(1, [manual(12h + 1s, 5)]) == :flow(500, :poor)
  expect outcome_on(1, [manual(12h - 1s, 5)]) == :flow(500, :poor)
}

test "a row says where its readings came from" {
  expect row(march(1), [automatic(7h, 5)], sample_rating(), [])?.sources == :automatic
  expect row(march(1), [manual(7h, 5)], sample_rating(), [])?.sources == :manual
}

test "a mean is never outside the flows that it's made from" (first: Sample, others: List<Sample>) {
  samples = (others + [first]).sorted_by(sample => sample.time)
  mean = mean_flow(samples)
  expect samples.any(sample => sample.flow <= mean) and samples.any(sample => sample.flow >= mean)
}
