// What an update reads and recomputes, and what happens if the feed is replaced or empty.
import server/scenarios { Peers, checkpoint, run_command }
import /src/helpers { sample_rating_json }
import ./support/levels { read_by_hand, read_by_sensor }
import ./support/runs { lines_of, refusal, summary, with_servers }
import ./support/servers { FakeServers }
import ./support/setups { publish_two_days, send_three_days, sound_day }

with scenarios, Peers = FakeServers.new()

test "an update reads only what's new, and recomputes only the days that it affects" {
  with_servers(() => {
    send_three_days()
    expect run_command("update out") == summary(3, 3, 0)
    expect run_command("update out") == summary(3, 0, 0)

    since = checkpoint()
    read_by_hand("03-01T17:00", none)
    expect run_command("update out") == summary(3, 1, 1)
    expect since.outgoing_calls("GET /changes").size == 1

    Peers.set_rating("obidos", sample_rating_json.replace(`"elevation": 8`, `"elevation": 9`))
    expect run_command("update out") == summary(3, 2, 2)
    expect lines_of("out/flows.csv") == [
      "obidos,2026-03-01,400.000,poor,manual",
      "obidos,2026-03-11,400.000,fair,manual",
      "obidos,2026-03-21,800.000,fair,manual",
    ]
  })
}

test "a feed that has been replaced needs a rebuild" {
  with_servers(() => {
    send_three_days()
    expect run_command("update out").exit_code == 0

    Peers.replace_feed("restored")
    for hour in 0..5 { read_by_hand("03-02T0{hour}:00", 5) }
    expect refusal("update", 1).contains("run a rebuild")
    expect run_command("rebuild out").exit_code == 0
    expect run_command("update out").exit_code == 0
    expect lines_of("out/flows.csv") == ["obidos,2026-03-02,500.000,poor,manual"]
  })
}

test "a rebuild refuses a feed with no changes, unless there's no published row to remove" {
  with_servers(() => {
    publish_two_days()
    Peers.replace_feed(each("new", "main"))
    warning = refusal("update", 1)
    expect refusal("rebuild", 1).contains("the feed has no changes")
    expect warning.contains("days which the feed no longer has will be removed")
    expect run_command("rebuild fresh") == summary(0, 0, 0)

    read_by_sensor("03-01T12:00", 5)
    expect run_command("rebuild out") == summary(1, 1, 1)
    expect lines_of("out/revised.csv") == ["1,2027-03-01,obidos,2026-03-02,{sound_day},,,"]
  })
}

test "a feed with any change is believed, even one that leaves no reading" {
  with_servers(() => {
    publish_two_days()
    Peers.replace_feed("new")
    read_by_sensor("03-09T12:00", none)
    expect run_command("rebuild out") == summary(0, 0, 2)

    Peers.replace_feed("newer")
    expect run_command("rebuild out") == summary(0, 0, 0)
  })
}
