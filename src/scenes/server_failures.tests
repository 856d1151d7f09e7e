// A server that fails, or sends something that can't be used.
import server/scenarios { Behavior, Peers, read_file, run_command, set_peer, set_peer_behavior }
import /src/helpers { sample_rating_json }
import ./support/levels { noon_reading_json, read_by_hand, read_by_sensor, send_level_as_written }
import ./support/ratings { list_both_stations }
import ./support/runs { refusal, with_servers }
import ./support/servers { FakeServers, serve_page }
import ./support/setups { publish_and_correct, send_three_days }

with scenarios, Peers = FakeServers.new()

test "a server that fails changes no file" {
  with_servers(() => {
    send_three_days()
    expect run_command("rebuild out").exit_code == 0

    read_by_hand("03-01T07:00", 9)
    set_peer(each("levels", "ratings"), each(:status(404), :status(503), :drop))
    _ = refusal(each("update", "rebuild"), 1)
  })
}

test "a server that fails after some good answers changes no file" {
  with_servers(() => {
    publish_and_correct()
    if each(true, false) {
      send_level_as_written(2, "null")
    } else {
      read_by_sensor("03-02T12:00", 5, id: "tefe")
      Peers.set_rating("tefe", "<html>")
    }

    _ = refusal(each("update", "rebuild"), 1)
  })
}

test "an unreadable change is reported with its number, its station and the field at fault" {
  with_servers(() => {
    list_both_stations()
    serve_page(41, [noon_reading_json(41, "manaus", 1, "5")])
    expect run_command("update out").exit_code == 0

    (field, unreadable) = each(
      ("level", noon_reading_json(58, "obidos", 2, "null")),
      ("time", noon_reading_json(58, "obidos", 2, "5").replace("-04:00", "")),
    )
    serve_page(58, [noon_reading_json(57, "manaus", 2, "6"), unreadable])
    message = refusal("update", 1)
    expect ["58", "obidos", field].all(word => message.contains(word))
    expect not ["57", "manaus", "changes["].any(word => message.contains(word))
  })
}

test "a rating that's missing or can't be used is reported with its station" {
  with_servers(() => {
    send_three_days()
    Peers.set_rating("obidos", sample_rating_json.replace(`"height": 23`, `"height": 20`))
    message = refusal("rebuild", 1)
    expect message.contains("station obidos") and message.contains("heights must rise")

    set_peer_behavior("ratings", Behavior { path: "/rating", response: :status(404) })
    _ = refusal("rebuild", 1)
    expect read_file("out/flows.csv") is none
  })
}
