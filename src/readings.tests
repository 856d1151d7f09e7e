test "a reading is added, corrected and withdrawn, and a repeat changes nothing" {
  var readings = Readings.empty()
  expect readings.set(7h, :manual, 5)
  expect not readings.set(7h, :manual, 5)
  expect readings.set(7h, :manual, 6)
  expect readings.list == [Reading { time: 7h, source: :manual, level: 6 }]

  expect not readings.set(7h, :automatic, none)
  expect readings.set(7h, :manual, none)
  expect not readings.set(7h, :manual, none)
  expect readings.list.is_empty()
}

test "readings are kept in order, however they arrive" {
  var readings = Readings.empty()
  _ = readings.set(17h, :automatic, 3)
  _ = readings.set(7h, :manual, 2)
  _ = readings.set(7h, :automatic, 1)
  expect readings.list.map(reading => reading.level) == [1, 2, 3]
}
