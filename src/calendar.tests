fn describe(utc: Str) -> Text {
  local = local_time(time.parse(utc) else panic("that's a time")) else return "none"
  "{local.date} + {local.since_midnight.seconds()}"
}

test describe {
  "2026-03-01T03:59:59Z"      => "2026-02-28 + 86399"
  "2026-03-01T04:00:00Z"      => "2026-03-01 + 0"
  "2026-03-01T00:30:00-03:00" => "2026-02-28 + 84600"
  "1902-09-15T11:00:00Z"      => "1902-09-15 + 25200"
  "9999-12-31T23:59:59Z"      => "9999-12-31 + 71999"
  "0000-01-01T03:59:59Z"      => "none"
}

test "a revision is dated by the same clock as a reading" {
  midnight = time.parse("2026-03-01T04:00:00Z") else panic("that's a time")
  expect "{date_of(midnight - 1us)}" == "2026-02-28" and "{date_of(midnight)}" == "2026-03-01"
}
