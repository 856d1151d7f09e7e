// The `faults` command.
import server/scenarios { Peers, checkpoint, run_command }
import /src/main
import ./support/levels { read_by_hand, read_by_sensor }
import ./support/old_folders { folder_before_sensors, restore }
import ./support/ratings { sensor_json, with_sensors }
import ./support/runs { listed_faults, saved_files, with_servers }
import ./support/servers { FakeServers }
import ./support/setups { failed_check, publish_failed_check }

with scenarios, Peers = FakeServers.new()

test "faults go by station and time, whatever order they arrive in" {
  with_servers(() => {
    for id in ["tefe, \"porto\"", "=1+1", "obidos"] {
      Peers.set_rating(id, with_sensors("[{sensor_json}]"))
      read_by_sensor("03-02T12:00", 5, id)
      read_by_hand("03-02T12:00", -0.5, id)
      read_by_sensor("03-01T23:00", 16, id)
    }

    expect run_command("update out").exit_code == 0
    expect listed_faults() == [`"'=1+1"`, "obidos", `"tefe, ""porto"""`].flat_map(name => [
      "{name},2026-03-01T23:00:00-04:00,out_of_range,16.000,",
      "{name},2026-03-02T12:00:00-04:00,disagrees,5.000,-0.500",
    ])
  })
}

test "listing the faults asks no server, and changes no file" {
  with_servers(() => {
    publish_failed_check()
    read_by_hand("03-04T12:00", 5)
    (saved, since) = (saved_files(), checkpoint())
    expect listed_faults() == [failed_check]
    expect saved_files() == saved and since.outgoing_calls("GET /changes").is_empty()
  })
}

test "listing the faults needs a saved run, and no setting" {
  scenarios.run(main.main, autostart: false, () => {
    run = run_command("faults out")
    expect run.exit_code == 3 and run.stdout.is_empty() and run.stderr.contains("no saved run")

    restore(folder_before_sensors)
    expect listed_faults().is_empty()
  })
}
