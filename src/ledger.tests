import ./helpers { at, march, sample_rating }

fn hand_reading(id: Str, local_time: Str, level: Meters?) -> Change {
  when = calendar.local_time(at(local_time)) else panic("it's in 2026")
  Change { station: id, when, source: :manual, level }
}

test "each station uses its own rating, and one that has none is flagged" {
  var ledger = Ledger.new()
  for id in ["obidos", "tefe"] { ledger.apply(hand_reading(id, "03-01T12:00", 5)) }
  expect ledger.settle(Map.of_pairs([("obidos", sample_rating())])) == 2
  expect ledger.rows().get(("obidos", march(1)))?.outcome == :flow(500, :fair)
  expect ledger.rows().get(("tefe", march(1)))?.outcome == :flagged(:no_zero)

  expect ledger.settle(Map.of_pairs([("tefe", sample_rating())])) == 2
  expect ledger.rows().get(("obidos", march(1)))?.outcome == :flagged(:no_zero)
  expect ledger.rows().get(("tefe", march(1)))?.outcome == :flow(500, :fair)
}
