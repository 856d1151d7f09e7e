// Crashes, power cuts and runs that overlap.
import server/scenarios { Peers, check_concurrent, read_file, run_command }
import /src/helpers { at }
import ./support/levels { read_by_hand, read_by_sensor }
import ./support/runs { lines_of, published_rows, saved_files, set_clock, with_servers }
import ./support/servers { FakeServers }
import ./support/setups {
  corrected_flows, corrections, hold_the_third, publish_and_correct, publish_failed_check,
  send_three_days, sound_day,
}

with scenarios, Peers = FakeServers.new()

test "whatever fails, the flows are all old or all new, and each revision is listed once" {
  set_time_limit(120s)
  with_servers(() => {
    publish_and_correct()
    (published, saved) = (read_file("out/flows.csv"), saved_files())
    command = each("update out", "rebuild out")
    run = simulate(() => run_command(command))
    expect run.exit_code != 1 or saved_files() == saved
    if run.exit_code == 0 or read_file("out/flows.csv") != published {
      expect lines_of("out/flows.csv") == corrected_flows
      expect lines_of("out/revised.csv") == corrections
    }

    expect run_command("update out").exit_code == 0
    expect lines_of("out/flows.csv") == corrected_flows
    expect lines_of("out/revised.csv") == corrections
  })
}

test "whatever fails in the first run, the next one finishes it" {
  set_time_limit(120s)
  with_servers(() => {
    send_three_days()
    _ = simulate(() => run_command("update out"))
    expect run_command("update out").exit_code == 0
    expect lines_of("out/flows.csv").size == 3 and lines_of("out/revised.csv").is_empty()
  })
}

test "whatever fails in the first run after a day ends, the next one publishes it as news" {
  set_time_limit(120s)
  with_servers(() => {
    hold_the_third()
    read_by_sensor("03-03T18:00", 7)
    set_clock(at("03-04T01:00"))
    _ = simulate(() => run_command("update out"))
    expect run_command("update out").exit_code == 0
    expect published_rows() == [sound_day, sound_day, "575.000,fair,automatic"]
    expect lines_of("out/revised.csv").is_empty()
  })
}

test "two runs at once act as if one ran after the other" {
  set_time_limit(120s)
  with_servers(() => {
    publish_and_correct()
    check_concurrent("update out", each("update out", "rebuild out"))
  })
}

test "faults that are listed during an update are those from before it or after it" {
  set_time_limit(120s)
  with_servers(() => {
    publish_failed_check()
    read_by_hand("03-04T12:00", 7)
    check_concurrent("update out", "faults out")
  })
}
