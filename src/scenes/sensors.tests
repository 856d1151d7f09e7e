// Which sensors a rating may list, and readings that are out of a sensor's range.
import server/scenarios { Peers, run_command }
import ./support/levels { read_by_hand, read_by_sensor }
import ./support/ratings { list_sensor, sensor_json, with_sensors }
import ./support/runs { lines_of, listed_faults, published_rows, refusal, summary, with_servers }
import ./support/servers { FakeServers }
import ./support/setups { failed_check, publish_failed_check }

with scenarios, Peers = FakeServers.new()

test "a rating's sensors may be empty or null" {
  with_servers(() => {
    read_by_sensor("03-01T12:00", 5)
    Peers.set_rating("obidos", with_sensors(each("[]", "null")))
    expect run_command("update out").exit_code == 0
    expect lines_of("out/flows.csv") == ["obidos,2026-03-01,500.000,fair,automatic"]
  })
}

test "the rules for a sensor apply to its rounded numbers" {
  with_servers(() => {
    read_by_sensor("03-01T12:00", 5)
    (original, within, beyond) = each(
      (`"lowest": -1`, `"lowest": -10000.0004`, `"lowest": -10000.0005`),
      (`"lowest": -1`, `"lowest": 15.0004`, `"lowest": 15.0005`),
      (`"highest": 15`, `"highest": 10000.0004`, `"highest": 10000.0005`),
      (`"tolerance": 0.1`, `"tolerance": -0.0004`, `"tolerance": -0.0005`),
      (`"tolerance": 0.1`, `"tolerance": 10000.0004`, `"tolerance": 10000.0005`),
    )
    list_sensor(sensor_json.replace(original, within))
    expect run_command("update out").exit_code == 0
    list_sensor(sensor_json.replace(original, beyond))
    expect refusal("update", 1).contains("station obidos")
  })
}

test "a sensor that's incomplete, impossible or overlaps another stops an update" {
  with_servers(() => {
    publish_failed_check()

    (original, replacement, fault) = each(
      ("0.1", "-0.1", "tolerance"),
      (`, "tolerance": 0.1`, "", "tolerance"),
      (`"lowest": -1, `, "", "lowest"),
      (`"highest": 15, `, "", "highest"),
      (`"lowest": -1`, `"lowest": 16`, "lowest can't exceed highest"),
      (`"lowest"`, `"until": "2020-01-01T00:00:00-04:00", "lowest"`, "must begin before it ends"),
      ("}", "}, {sensor_json.replace("2020", "2025")}", "two sensors overlap"),
    )
    list_sensor(sensor_json.replace(original, replacement))
    message = refusal("update", 1)
    expect message.contains("obidos") and message.contains(fault)
    expect listed_faults() == [failed_check]
  })
}

test "an automatic reading that's out of range is set aside, and a hand reading never is" {
  with_servers(() => {
    list_sensor()
    for hour in 0..24 by 3 { read_by_sensor("03-01T{hour.zero_pad(2)}:00", 5) }
    read_by_sensor("03-01T13:00", -9999)
    read_by_sensor("03-02T12:00", 15.001)
    read_by_sensor("03-03T12:00", 15)
    read_by_hand("03-04T12:00", -9999)
    expect run_command("update out") == summary(4, 4, 0)
    expect published_rows() == [
      "500.000,screened_good,automatic",
      ",sensor_fault,automatic",
      ",above_table,automatic",
      ",below_table,manual",
    ]
    expect run_command("faults out").stdout == """
      station,time,fault,sensor_level,hand_level
      obidos,2026-03-01T13:00:00-04:00,out_of_range,-9999.000,
      obidos,2026-03-02T12:00:00-04:00,out_of_range,15.001,

      """
  })
}

test "a reading that's set aside leaves a gap, and only a new range brings it back" {
  with_servers(() => {
    list_sensor()
    read_by_sensor("03-01T06:00", 5)
    read_by_sensor("03-01T18:00", -1.001)
    read_by_sensor("03-02T12:00", 5)
    expect run_command("update out") == summary(2, 2, 0)
    expect published_rows() == ["500.000,screened_poor,automatic", "500.000,fair,automatic"]

    list_sensor(sensor_json.replace(`"lowest": -1`, `"lowest": -1.0004`))
    expect run_command("update out") == summary(2, 0, 0)
    list_sensor(sensor_json.replace(`"lowest": -1`, `"lowest": -1.0005`))
    expect run_command("update out") == summary(2, 1, 1)
    expect published_rows() == [",below_table,automatic", "500.000,fair,automatic"]
  })
}

test "a flagged day isn't revised by setting aside a reading that didn't flag it" {
  with_servers(() => {
    list_sensor()
    read_by_sensor("03-01T12:00", 12)
    expect run_command("update out") == summary(1, 1, 0)
    read_by_sensor("03-01T13:00", -9999)
    expect run_command("update out") == summary(1, 1, 0)
    expect published_rows() == [",above_table,automatic"]
  })
}
