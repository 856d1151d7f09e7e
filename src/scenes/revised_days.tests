// Which days revised.csv lists.
import server/scenarios { Peers, read_file, run_command, wait }
import /src/helpers { at }
import ./support/levels { read_by_hand }
import ./support/runs { lines_of, summary, with_servers }
import ./support/servers { FakeServers }
import ./support/setups { send_three_days }

with scenarios, Peers = FakeServers.new()

test "changed, removed and late days are listed, and new or unchanged ones aren't" {
  with_servers(() => {
    send_three_days()
    expect run_command("update out").exit_code == 0
    expect lines_of("out/revised.csv").is_empty()

    read_by_hand("03-22T12:00", 5)
    read_by_hand("03-21T12:00", 11)
    read_by_hand("03-11T12:00", none)
    read_by_hand("03-05T12:00", 5)

    // These two corrections cancel out.
    read_by_hand("03-01T07:00", 3)
    read_by_hand("03-01T17:00", 7)
    expect run_command(each("update out", "rebuild out")) == summary(4, 4, 3)
    expect read_file("out/revised.csv") == """
      revision,revised_on,station,date,old_flow_m3s,old_quality,old_source,flow_m3s,quality,source
      1,2027-03-01,obidos,2026-03-05,,,,500.000,fair,manual
      1,2027-03-01,obidos,2026-03-11,300.000,fair,manual,,,
      1,2027-03-01,obidos,2026-03-21,600.000,fair,manual,1800.000,fair,manual

      """
  })
}

test "the list is kept from run to run, and shows a removed day coming back" {
  with_servers(() => {
    send_three_days()
    expect run_command("update out").exit_code == 0
    read_by_hand("03-21T12:00", none)
    expect run_command("update out").exit_code == 0
    (command, recomputed) = each(("update out", 0), ("rebuild out", 2))
    expect run_command(command) == summary(2, recomputed, 0)

    wait(24h)
    read_by_hand("03-21T12:00", 12.001)
    expect run_command("update out").exit_code == 0
    expect lines_of("out/revised.csv") == [
      "1,2027-03-01,obidos,2026-03-21,600.000,fair,manual,,,",
      "2,2027-03-02,obidos,2026-03-21,,,,,above_table,manual",
    ]
  })
}

test "a reading with a mistyped year doesn't make new days count as revised" {
  with_servers(() => {
    send_three_days()
    mistyped = at("03-22T12:00") + 24h * 365 * 36
    Peers.send("obidos", mistyped, "manual", 5)
    expect run_command("update out").exit_code == 0
    Peers.send("obidos", mistyped, "manual", none)
    expect run_command("update out").exit_code == 0

    read_by_hand("03-22T12:00", 5)
    read_by_hand("03-05T12:00", 5)
    expect run_command(each("update out", "rebuild out")).exit_code == 0
    expect lines_of("out/revised.csv") == ["1,2027-03-01,obidos,2026-03-05,,,,500.000,fair,manual"]
  })
}
