// Checks of a sensor against the observer, and what a failed one sets aside.
import server/scenarios { Peers, run_command }
import /src/rating
import ./support/levels { read_by_hand, read_by_sensor }
import ./support/ratings { list_sensor, sensor_json, straight_rating_json, with_sensors }
import ./support/runs { listed_faults, published_rows, summary, with_servers }
import ./support/servers { FakeServers }
import ./support/setups {
  checked_day, faulty_day, publish_failed_check, sound_day, sound_week, week_with_failed_check,
}

with scenarios, Peers = FakeServers.new()

// The gauge moves to a zero of this elevation as March 2 begins.
fn list_moved_gauge(elevation: Str) {
  midnight = `"2026-03-02T00:00:00-04:00"`
  moved = straight_rating_json.replace(
    `"elevation": 10`,
    "\"until\": {midnight}, \"elevation\": 10}, \{\"from\": {midnight}, \"elevation\": {elevation}",
  )
  Peers.set_rating("obidos", with_sensors("[{sensor_json}]", moved))
}

test "a hand reading is compared with the nearest automatic one that's in range" {
  with_servers(() => {
    list_sensor()
    read_by_hand("03-01T12:00", 5)
    (sensed, row, faults): (List<(Str, rating.Meters)>, Str, List<Str>) = each(
      ([("12:00", 5.1)], "500.000,fair,mixed", []),
      ([("12:00", 5.101)], "500.000,screened_fair,manual", ["disagrees,5.101,5.000"]),
      ([("12:30", 7)], "500.000,screened_fair,manual", ["disagrees,7.000,5.000"]),
      ([("12:31", 7)], "597.847,fair,mixed", []),
      ([("11:45", 5), ("12:15", 7)], "598.958,fair,mixed", []),
      (
        [("12:00", -9999), ("12:15", 12)],
        "500.000,screened_fair,manual",
        ["disagrees,12.000,5.000", "out_of_range,-9999.000,"],
      ),
    )
    for (time, level) in sensed { read_by_sensor("03-01T{time}", level) }
    expect run_command("update out") == summary(1, 1, 0)
    expect published_rows() == [row]
    expect listed_faults() == faults.map(fault => "obidos,2026-03-01T12:00:00-04:00,{fault}")
  })
}

test "a failed check reaches to the checks on either side, until it's corrected" {
  with_servers(() => {
    publish_failed_check()
    read_by_hand("03-06T12:00", none)
    expect run_command("update out") == summary(7, 2, 2)
    expect published_rows() == week_with_failed_check[..5] + [faulty_day, faulty_day]

    read_by_hand("03-04T12:00", 5)
    expect run_command("update out") == summary(7, 5, 5)
    expect published_rows()
      == [sound_day, checked_day, sound_day, checked_day, sound_day, sound_day, sound_day]
    expect listed_faults().is_empty()
    expect run_command("rebuild out") == summary(7, 7, 0)
  })
}

test "a failed check doesn't reach another sensor, or outlast its own" {
  with_servers(() => {
    publish_failed_check()
    first = sensor_json.replace(`"lowest"`, `"until": "2026-03-05T00:00:00-04:00", "lowest"`)
    list_sensor("{first}, {sensor_json.replace("2020-01-01", "2026-03-05")}")
    expect run_command("update out") == summary(7, 1, 1)
    expect published_rows() == week_with_failed_check[..4] + sound_week[4..]

    Peers.set_rating("obidos", straight_rating_json)
    expect run_command("update out") == summary(7, 2, 2)
    expect published_rows() == sound_week[..3] + ["600.000,fair,mixed"] + sound_week[4..]
    expect listed_faults().is_empty()
  })
}

test "a hand reading isn't compared with another sensor's reading, however near it is" {
  with_servers(() => {
    first = sensor_json.replace(`"lowest"`, `"until": "2026-03-01T12:00:00-04:00", "lowest"`)
    list_sensor("{first}, {sensor_json.replace("2020-01-01T00", "2026-03-01T12")}")
    read_by_sensor("03-01T11:59", 9)
    read_by_hand("03-01T12:00", 5)
    expect run_command("update out").exit_code == 0
    expect listed_faults().is_empty()

    read_by_sensor("03-01T12:30", 7)
    expect run_command("update out").exit_code == 0
    expect listed_faults() == ["obidos,2026-03-01T12:00:00-04:00,disagrees,7.000,5.000"]
  })
}

test "a reading with no zero is never compared, but a failed check sets it aside" {
  with_servers(() => {
    surveyed_at_noon = straight_rating_json.replace(
      `"2020-01-01T00:00:00-04:00", "elevation"`,
      `"2026-03-01T12:00:00-04:00", "elevation"`,
    )
    Peers.set_rating("obidos", with_sensors("[{sensor_json}]", surveyed_at_noon))
    read_by_sensor("03-01T11:59", 9)
    read_by_hand("03-01T12:00", 5)
    read_by_sensor("03-01T12:20", 5)
    expect run_command("update out").exit_code == 0
    expect published_rows() == [",no_zero,mixed"] and listed_faults().is_empty()

    read_by_sensor("03-01T12:20", 7)
    expect run_command("update out").exit_code == 0
    expect published_rows() == ["500.000,screened_fair,manual"]
  })
}

test "a check compares heights, each by its own zero, even across midnight" {
  with_servers(() => {
    list_moved_gauge("8")
    read_by_sensor("03-01T23:50", 5)
    read_by_hand("03-02T00:10", 7)
    expect run_command("update out") == summary(2, 2, 0)
    expect published_rows() == ["500.000,poor,automatic", "500.000,poor,manual"]

    list_moved_gauge("8.5")
    expect run_command("update out") == summary(2, 2, 2)
    expect published_rows() == [faulty_day, "550.000,poor,manual"]
    expect listed_faults() == ["obidos,2026-03-02T00:10:00-04:00,disagrees,5.000,7.000"]
  })
}

test "the wildest hand reading fails its check, and flags its day" {
  with_servers(() => {
    list_sensor()
    read_by_sensor("03-01T12:00", 5)
    read_by_sensor("03-02T12:00", 5)
    (level, flag, shown) = each(
      (Int.max_value(), "above_table", "9223372036854775.807"),
      (Int.min_value(), "below_table", "-9223372036854775.808"),
    )
    read_by_hand("03-01T12:00", rating.Meters.units(level))
    expect run_command("update out") == summary(2, 2, 0)
    expect published_rows() == [",{flag},manual", faulty_day]
    expect listed_faults() == ["obidos,2026-03-01T12:00:00-04:00,disagrees,5.000,{shown}"]
  })
}

// ## Limits that README.md gives

test "a sensor that never reads within 30 minutes of the observer is never checked" {
  with_servers(() => {
    list_sensor()
    for hour in 0..24 by 3 { read_by_sensor("03-01T{hour.zero_pad(2)}:00", 5) }
    for time in ["07:00", "17:00"] { read_by_hand("03-01T{time}", 9) }
    expect run_command("update out") == summary(1, 1, 0)
    expect published_rows() == ["550.000,good,mixed"] and listed_faults().is_empty()
  })
}

test "a failed check with no check before it reaches back over its sensor's whole record" {
  with_servers(() => {
    list_sensor()
    for day in 1..=28 { read_by_sensor("03-{day.zero_pad(2)}T12:00", 5) }
    expect run_command("update out") == summary(28, 28, 0)

    read_by_hand("03-28T12:00", 6)
    expect run_command("update out") == summary(28, 28, 28)
    expect published_rows() == List.filled(27, faulty_day) + ["600.000,screened_fair,manual"]
  })
}

test "a new entry in `sensors` clears a fault from then on, even if it only widens the range" {
  with_servers(() => {
    list_sensor()
    for day in 1..=7 { read_by_sensor("03-0{day}T12:00", 5) }
    read_by_hand("03-02T12:00", 6)
    expect run_command("update out") == summary(7, 7, 0)

    first = sensor_json.replace(`"lowest"`, `"until": "2026-03-03T00:00:00-04:00", "lowest"`)
    wider = sensor_json.replace("2020-01-01", "2026-03-03").replace("15", "16")
    list_sensor("{first}, {wider}")
    expect run_command("update out") == summary(7, 5, 5)
    expect published_rows()
      == [faulty_day, "600.000,screened_fair,manual"] + List.filled(5, sound_day)
  })
}
