// What flows.csv shows for each day.
import server/scenarios { Peers, read_file, run_command }
import /src/helpers { at, sample_rating_json }
import ./support/levels { read_by_hand, read_by_sensor }
import ./support/runs { lines_of, summary, with_servers }
import ./support/servers { FakeServers }
import ./support/setups { send_three_days }

with scenarios, Peers = FakeServers.new()

test "it publishes each day's flow and label, by station and date" {
  with_servers(() => {
    read_by_hand("03-01T07:00", 5, id: "tefe")
    read_by_hand("04-01T07:00", 5)
    send_three_days()
    for hour in 0..24 {
      Peers.send("obidos", at("03-02T00:00") + 1h * hour, "automatic", 11)
    }

    read_by_hand("03-03T07:00", 13.001)
    read_by_hand("03-04T07:00", 1)
    Peers.send("obidos", at("03-04T08:00"), "automatic", -9999)
    read_by_hand("03-05T07:00", 5)
    read_by_hand("03-05T07:00", none)

    expect run_command("rebuild out") == summary(8, 8, 0)
    expect read_file("out/flows.csv") == """
      station,date,flow_m3s,quality,source
      obidos,2026-03-01,500.000,fair,manual
      obidos,2026-03-02,1333.333,good,automatic
      obidos,2026-03-03,,above_table,manual
      obidos,2026-03-04,,below_table,mixed
      obidos,2026-03-11,300.000,fair,manual
      obidos,2026-03-21,600.000,fair,manual
      obidos,2026-04-01,,no_table,manual
      tefe,2026-03-01,,no_zero,manual

      """
  })
}

test "a station's name can be any text" {
  with_servers(() => {
    for id in ["Óbidos, porto & cais", "..", "=1+1"] {
      Peers.set_rating(id, sample_rating_json)
      read_by_hand("03-01T12:00", 5, id)
    }

    expect run_command("rebuild out").exit_code == 0
    expect lines_of("out/flows.csv") == [
      "..,2026-03-01,500.000,fair,manual",
      "'=1+1,2026-03-01,500.000,fair,manual",
      "Óbidos, porto & cais,2026-03-01,500.000,fair,manual",
    ]
  })
}

test "a broken sensor's level is flagged until it's withdrawn, and holds nothing up" {
  with_servers(() => {
    Peers.set_rating("obidos", sample_rating_json)
    Peers.send_json(`
      {"sequence": 1, "type": "reading", "station": "obidos", "time": "2026-03-01T07:00:00-04:00",
       "source": "automatic", "level": -3.4028235e+38}
      `)
    read_by_hand("03-02T12:00", 5)
    expect run_command("update out") == summary(2, 2, 0)
    expect lines_of("out/flows.csv")
      == ["obidos,2026-03-01,,below_table,automatic", "obidos,2026-03-02,500.000,fair,manual"]

    read_by_sensor("03-01T07:00", none)
    expect run_command(each("update out", "rebuild out")).exit_code == 0
    expect lines_of("out/flows.csv") == ["obidos,2026-03-02,500.000,fair,manual"]
  })
}
