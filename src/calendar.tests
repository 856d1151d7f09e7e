fn describe(utc: Str) -> Text {
  local = local_time(time.parse(utc) else panic("that's a time")) else return "none"
  "{local.date} + {local.since_midnight.seconds()}"
}

test describe {
  "2026-03-01T03:59:59Z"      => "2026-02-28 + 86399"
  "2026-03-01T04:00:00Z"      => "2026-03-01 + 0"
  "2026-03-01T00:30:00-03:00" => "2026-02-28 + 84600"
  "1902-09-15T11:00:00Z"      => "1902-09-15 + 25200"
  "9999-12-31T23:59:59Z"      => "9999-12-31 + 71999"
  "0000-01-01T03:59:59Z"      => "none"
}

test "a revision is dated by the same clock as a reading" {
  midnight = time.parse("2026-03-01T04:00:00Z") else panic("that's a time")
  expect "{date_of(midnight - 1us)}" == "2026-02-28" and "{date_of(midnight)}" == "2026-03-01"
}

test "a time is written in Amazon Time, with any fraction of a second" {
  written = each(
    "2026-03-01T23:00:00-04:00",
    "2026-03-01T00:00:00.000001-04:00",
    "2026-03-01T12:00:10.5-04:00",
    "0000-01-01T00:00:00-04:00",
  )
  expect format(time.parse(written) else panic("that's a time")) == written
}

test "the calendar's last hours are written in full" {
  last_day = Date.of(9999, 12, 31) else panic("that's a date")
  expect format(moment(last_day, 24h - 1s)) == "9999-12-31T23:59:59-04:00"
}
