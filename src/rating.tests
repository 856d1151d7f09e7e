import ./helpers { at, sample_rating, sample_rating_json }

fn convert_sample(local_time: Str, level: Meters) -> Conversion {
  sample_rating().convert(at(local_time), level)
}

test "a flow is interpolated, and rounded to the nearest liter a second" {
  expect convert_sample("03-01T07:00", 5) == :flow(500)
  expect convert_sample("03-01T07:00", 10) == :flow(1000)
  expect convert_sample("03-01T07:00", 11) == :flow(1333.333)
  expect convert_sample("03-01T07:00", 12) == :flow(1666.667)
}

test "a table's ends are in its range, and a millimeter more is flagged" {
  expect convert_sample("03-01T07:00", 0) == :flow(0)
  expect convert_sample("03-01T07:00", 13) == :flow(2000)
  expect convert_sample("03-01T07:00", -0.001) == :flagged(:below_table)
  expect convert_sample("03-01T07:00", 13.001) == :flagged(:above_table)
}

test "the wildest levels are flagged" {
  expect convert_sample("03-01T07:00", Meters.units(Int.max_value())) == :flagged(:above_table)
  expect convert_sample("03-01T07:00", Meters.units(Int.min_value())) == :flagged(:below_table)
}

test "a new zero or table applies from its first moment" {
  expect convert_sample("03-10T11:59", 5) == :flow(500)
  expect convert_sample("03-10T12:00", 5) == :flow(300)
  expect convert_sample("03-19T23:59", 5) == :flow(300)
  expect convert_sample("03-20T00:00", 5) == :flow(600)
}

test "a time with no zero or no table is flagged" {
  expect convert_sample("04-01T00:00", 5) == :flagged(:no_table)
  expect sample_rating().convert(at("01-01T00:00") - 1s, 5) == :flagged(:no_zero)
  expect Rating.empty().convert(at("03-01T07:00"), 5) == :flagged(:no_zero)
}

// Returns why the sample is refused after this edit.
fn refusal(original: Str, replacement: Str) -> Text {
  _ = json.decode<Rating>(sample_rating_json.replace(original, replacement)) catch e {
    return "{e}"
  }

  "accepted"
}

test "a rating that's ambiguous or impossible is refused" {
  expect refusal(`"until": "2026-03-10T12`, `"until": "2026-03-10T13`).contains("zeros overlap")
  expect refusal(`"until": "2026-03-20T00:00:00-04:00",`, "").contains("tables overlap")
  expect refusal("2026-04-01", "2026-03-20").contains("must begin before it ends")
  expect refusal(`"height": 23`, `"height": 20`).contains("heights must rise")
  expect refusal(`"flow": 1000`, `"flow": 2001`).contains("flows can't fall")
  expect refusal(`, {"height": 20, "flow": 2000}`, "").contains("at least two points")
  expect refusal(`"flow": 0`, `"flow": -1`).contains("tables[0].points[0].flow")
}
