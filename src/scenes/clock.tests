// A clock that's set back to a date before the last run's.
import time
import server/scenarios { Peers, checkpoint, run_command }
import /src/helpers { at }
import ./support/levels { read_by_sensor }
import ./support/ratings { list_sensor }
import ./support/runs {
  lines_of, published_rows, refusal, run_at, set_clock, summary, with_servers,
}
import ./support/servers { FakeServers }
import ./support/setups { hold_the_third, sound_day }

with scenarios, Peers = FakeServers.new()

test "an update is refused on a date before the last run's, and asks no server" {
  with_servers(() => {
    hold_the_third()
    since = checkpoint()
    set_clock(at("03-03T00:00") - 1s)
    message = refusal("update", 2)
    expect ["2026-03-02", "2026-03-03", "mend the clock", "`rebuild`"].all(
      words => message.contains(words)
    )

    set_clock(Moment.epoch() + 36h)
    expect refusal("update", 2).contains("1970-01-02")
    expect since.outgoing_calls("GET /").is_empty()

    expect run_at("03-03T00:00") == summary(2, 0, 0)
    expect since.outgoing_calls("GET /").size == 3
  })
}

test "a rebuild accepts the clock, if it was the saved date that was wrong" {
  with_servers(() => {
    list_sensor()
    for day in 1..=3 { read_by_sensor("03-0{day}T12:00", 5) }
    set_clock(time.parse("2062-03-03T13:00:00-04:00") else panic("that's a time"))
    expect run_command("update out") == summary(3, 3, 0)

    set_clock(at("03-03T13:00"))
    expect refusal("update", 2).contains("2062-03-03")
    expect run_command("rebuild out") == summary(2, 3, 1)
    expect lines_of("out/revised.csv") == ["1,2026-03-03,obidos,2026-03-03,{sound_day},,,"]
    expect run_at("03-04T00:00") == summary(3, 0, 1)
  })
}

test "a rebuild on an earlier date holds published days again, and they're listed both ways" {
  with_servers(() => {
    hold_the_third()
    expect run_at("03-04T00:00") == summary(3, 0, 0)
    expect run_at("03-02T12:00", "rebuild") == summary(1, 3, 2) and published_rows() == [sound_day]
    expect run_at("03-04T01:00") == summary(3, 0, 2)
    expect lines_of("out/revised.csv") == [
      "1,2026-03-02,obidos,2026-03-02,{sound_day},,,",
      "1,2026-03-02,obidos,2026-03-03,{sound_day},,,",
      "2,2026-03-04,obidos,2026-03-02,,,,{sound_day}",
      "2,2026-03-04,obidos,2026-03-03,,,,{sound_day}",
    ]
  })
}
