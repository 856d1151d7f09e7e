import ./helpers { at, march, sample_rating }

fn Station.read_by_hand(edit self, local_time: Str, level: Meters?) {
  @set_reading(calendar.local_time(at(local_time)) else panic("it's in 2026"), :manual, level)
}

fn Station.outcome_on(self, day: Int) -> daily.Outcome? { @days.get(march(day))?.row?.outcome }

// The gauge reads 5 m at 07:00 on every day of March.
fn station_in_march() -> Station {
  var station = Station.new()
  station.set_rating_and_recheck(sample_rating())
  for day in 1..=31 { station.read_by_hand("03-{day.zero_pad(2)}T07:00", 5) }
  expect station.refresh() == 31
  station
}

test "a correction recomputes its own day, and a repeat recomputes nothing" {
  var station = station_in_march()
  station.read_by_hand("03-02T07:00", 6)
  station.read_by_hand("03-03T07:00", 5)
  station.read_by_hand("03-04T08:00", none)
  station.set_rating_and_recheck(sample_rating())
  expect station.refresh() == 1
  expect station.outcome_on(2) == :flow(600, :poor)
  expect station.refresh() == 0
}

test "a day that nothing affects is never worked out again" {
  // No reading gives this row, so it's only still there if its day was left alone.
  planted = Row { outcome: :flow(7, :good), sources: :mixed }
  var station = station_in_march(), revised = sample_rating()
  for _, edit day in station.days { day.row = planted }

  station.read_by_hand("03-02T07:00", 6)
  station.read_by_hand("03-03T07:00", 5)
  revised.tables[1].until = at("03-31T00:00")
  station.set_rating_and_recheck(revised)
  expect station.refresh() == 2
  expect station.days.filter((_, day) => day.row != planted).keys() == [march(2), march(31)]
}

test "a day disappears with its last reading" {
  var station = station_in_march()
  station.read_by_hand("03-02T07:00", none)
  station.read_by_hand("05-02T07:00", none)
  expect station.refresh() == 0
  expect station.days.size == 30 and not station.days.has(march(2))
}

test "a revised table recomputes only the days that it covers" {
  var station = station_in_march(), revised = sample_rating()
  revised.tables[1].points[1].flow = 3000
  station.set_rating_and_recheck(revised)
  expect station.refresh() == 12
  expect station.outcome_on(19) == :flow(300, :poor) and station.outcome_on(20) == :flow(900, :poor)
}

test "moving the time of a relocation recomputes only the days whose readings change sides" {
  var station = station_in_march(), revised = sample_rating()
  revised.zeros[1].until = at("03-09T06:00")
  revised.zeros[0].from = at("03-09T06:00")
  station.set_rating_and_recheck(revised)
  expect station.refresh() == 2
  expect station.outcome_on(8) == :flow(500, :poor) and station.outcome_on(9) == :flow(300, :poor)
}

test "a withdrawn table leaves its days flagged" {
  var station = station_in_march(), revised = sample_rating()
  revised.tables.truncate(1)
  station.set_rating_and_recheck(revised)
  expect station.refresh() == 12
  expect station.outcome_on(20) == :flagged(:no_table)
}
