// Stations that are off the rating server's list, or have lost all of their zeros or tables.
import server/scenarios { Peers, run_command }
import /src/helpers { at }
import ./support/levels { read_by_sensor }
import ./support/ratings {
  empty_rating_json, list_both_stations, list_sensor, sensor_json, straight_rating_json,
  with_sensors, without,
}
import ./support/runs {
  lines_of, listed_faults, published_rows, refusal, run_at, set_clock, summary, with_servers,
}
import ./support/servers { FakeServers }
import ./support/setups { faulty_day, hold_the_third, publish_two_days, sound_day }

with scenarios, Peers = FakeServers.new()

fn publish_both_stations() {
  list_both_stations()
  for id in ["manaus", "obidos"] { read_by_sensor("03-01T12:00", 5, id) }
  expect run_command("update out") == summary(2, 2, 0)
}

fn list_sensor_without(lists: [Str]) {
  Peers.set_rating("obidos", without(lists, with_sensors("[{sensor_json}]")))
}

// ## Stations that are off the list

test "an empty list stops an update, and leaves no trace once the list is back" {
  with_servers(() => {
    publish_both_stations()
    read_by_sensor("03-02T12:00", 6, id: "manaus")
    for id in ["manaus", "obidos"] { Peers.drop_rating(id) }
    message = refusal("update", 1)
    expect ["manaus", "2 stations", "rebuild"].all(words => message.contains(words))

    list_both_stations()
    expect run_command("update out") == summary(3, 1, 0)
    expect lines_of("out/revised.csv").is_empty()
  })
}

test "only a rebuild retires a station" {
  with_servers(() => {
    publish_both_stations()
    Peers.drop_rating("obidos")
    message = refusal("update", 1)
    expect message.contains("obidos") and message.contains("1 station ")

    expect run_command("rebuild out") == summary(2, 2, 1)
    expect lines_of("out/flows.csv").last() == "obidos,2026-03-01,,no_zero,automatic"
    expect run_command("update out") == summary(2, 0, 0)
  })
}

test "a station needn't be listed if it's new, or has no reading left" {
  with_servers(() => {
    publish_both_stations()
    read_by_sensor("03-01T12:00", none)
    read_by_sensor("03-01T12:00", 5, id: "tefe")
    Peers.drop_rating("obidos")
    expect run_command("update out") == summary(2, 1, 1)
    expect lines_of("out/flows.csv")
      == ["manaus,2026-03-01,500.000,fair,automatic", "tefe,2026-03-01,,no_zero,automatic"]
  })
}

test "a station has to be listed even if its published day is corrected, or gives way to another" {
  with_servers(() => {
    publish_both_stations()
    read_by_sensor("03-01T12:00", none)
    read_by_sensor(each("03-01T12:00", "03-02T12:00"), 6)
    Peers.drop_rating("obidos")
    _ = refusal("update", 1)
  })
}

test "a station that has only flags has to be listed too" {
  with_servers(() => {
    list_sensor()
    read_by_sensor("03-01T12:00", 12)
    read_by_sensor("03-02T12:00", 99)
    expect run_command("update out") == summary(2, 2, 0)
    expect published_rows() == [",above_table,automatic", faulty_day]

    Peers.drop_rating("obidos")
    expect refusal("update", 1).contains(`"obidos", which it doesn't list`)
    expect listed_faults() == ["obidos,2026-03-02T12:00:00-04:00,out_of_range,99.000,"]

    list_sensor()
    expect run_command("update out") == summary(2, 0, 0)
  })
}

test "a station whose only flow is screened has to be listed" {
  with_servers(() => {
    list_sensor()
    read_by_sensor("03-01T12:00", 5)
    read_by_sensor("03-01T13:00", -9999)
    expect run_command("update out").exit_code == 0
    Peers.drop_rating("obidos")
    _ = refusal("update", 1)
    expect published_rows() == ["500.000,screened_fair,automatic"]
  })
}

test "a station needn't be listed until one of its flows has been published" {
  with_servers(() => {
    list_sensor()
    read_by_sensor("03-03T12:00", 5)
    expect run_at("03-03T13:00") == summary(0, 1, 0)
    Peers.drop_rating("obidos")
    (now, days) = each(("03-03T14:00", 0), ("03-04T00:00", 1))
    expect run_at(now) == summary(days, 1, 0)

    list_sensor()
    expect run_at("03-04T01:00") == summary(1, 1, days)
    Peers.drop_rating("obidos")
    set_clock(at("03-04T02:00"))
    _ = refusal("update", 1)
    expect published_rows() == [sound_day]
  })
}

test "a station with published flows has to be listed even if its only reading is held" {
  with_servers(() => {
    hold_the_third()
    for day in [1, 2] { read_by_sensor("03-0{day}T12:00", none) }
    Peers.drop_rating("obidos")
    set_clock(at("03-03T14:00"))
    _ = refusal("update", 1)
  })
}

// ## Ratings that have been emptied

test "a listed station that has no zeros is flagged, once a rebuild has accepted that" {
  with_servers(() => {
    publish_both_stations()
    Peers.set_rating("obidos", empty_rating_json)
    expect refusal("update", 1).contains(`1 station with published rows, such as "obidos": mend`)
    expect run_command("rebuild out") == summary(2, 2, 1)
    expect lines_of("out/flows.csv").last() == "obidos,2026-03-01,,no_zero,automatic"
  })
}

test "an empty rating stops an update, and leaves no trace once the rating is back" {
  with_servers(() => {
    publish_two_days()
    read_by_sensor("03-03T12:00", 7)
    Peers.set_rating("obidos", empty_rating_json)
    message = refusal("update", 1)
    expect ["obidos", "mend the server", "`rebuild`"].all(words => message.contains(words))

    for list in ["zeros", "tables"] {
      list_sensor_without([list])
      expect refusal("update", 1).contains("obidos")
    }

    list_sensor()
    expect run_command("update out") == summary(3, 1, 0)
    expect lines_of("out/revised.csv").is_empty()
  })
}

test "a rebuild accepts the loss of the tables, and the zeros are still needed after it" {
  with_servers(() => {
    publish_two_days()
    list_sensor_without(["tables"])
    expect run_command("rebuild out") == summary(2, 2, 2)
    expect published_rows() == [",no_table,automatic", ",no_table,automatic"]
    expect run_command("update out") == summary(2, 0, 0)

    list_sensor_without(["zeros", "tables"])
    expect refusal("update", 1).contains("obidos")
  })
}

test "a zero may leave days uncovered, and a station that never had one needn't be listed" {
  with_servers(() => {
    publish_two_days()
    ended = straight_rating_json.replace(
      `"elevation"`,
      `"until": "2026-03-02T00:00:00-04:00", "elevation"`,
    )
    Peers.set_rating("obidos", with_sensors("[{sensor_json}]", ended))
    expect run_command("update out") == summary(2, 1, 1)
    expect published_rows() == [sound_day, ",no_zero,automatic"]

    Peers.set_rating("manaus", empty_rating_json)
    read_by_sensor("03-01T12:00", 5, id: "manaus")
    expect run_command("update out") == summary(3, 1, 0)
    Peers.drop_rating("manaus")
    expect run_command("update out") == summary(3, 0, 0)
  })
}

test "a rating may be emptied if its station has no published row, or no reading left" {
  with_servers(() => {
    list_sensor()
    read_by_sensor("03-03T12:00", 5)
    expect run_at("03-03T13:00") == summary(0, 1, 0)
    Peers.set_rating("obidos", empty_rating_json)
    expect run_at("03-03T14:00") == summary(0, 1, 0)

    list_sensor()
    expect run_at("03-04T00:00") == summary(1, 1, 0)
    Peers.set_rating("obidos", empty_rating_json)
    read_by_sensor("03-03T12:00", 6)
    expect refusal("update", 1).contains("obidos")
    read_by_sensor("03-03T12:00", none)
    expect run_command("update out") == summary(0, 0, 1)
  })
}

// ## Both at once

test "the message counts just the unlisted stations with flows, or else all that lost a rating" {
  with_servers(() => {
    for id in ["manaus", "obidos", "tefe"] {
      Peers.set_rating(id, with_sensors("[{sensor_json}]"))
      read_by_sensor("03-01T12:00", if id == "tefe" { 12 } else { 5 }, id)
    }

    expect run_command("update out") == summary(3, 3, 0)

    Peers.set_rating("manaus", without(["tables"], with_sensors("[{sensor_json}]")))
    for id in ["obidos", "tefe"] { Peers.drop_rating(id) }
    expect refusal("update", 1)
      == "riverflow: the rating server's list lacks 1 station with published flows, such as "
        + "obidos: mend the server, or run `rebuild`, which accepts it and blanks those flows\n"

    list_sensor()
    expect refusal("update", 1)
      == "riverflow: the rating server has lost all of the zeros or all of the tables of "
        + "2 stations with published rows, such as \"manaus\": mend the server, or run `rebuild`, "
        + "which accepts it and changes those rows\n"
  })
}
