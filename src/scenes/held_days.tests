// Holding a day back until it has ended.
import server/scenarios { Peers, read_file, run_command, set_peer }
import /src/helpers { at }
import /src/rating
import ./support/levels { read_by_hand, read_by_sensor, read_in_2062 }
import ./support/ratings { list_sensor }
import ./support/runs {
  lines_of, listed_faults, published_rows, run_at, set_clock, summary, with_servers,
}
import ./support/servers { FakeServers }
import ./support/setups { faulty_day, hold_the_third, sound_day }

with scenarios, Peers = FakeServers.new()

test "a day is news at midnight in Amazon Time, and only a change after that is a revision" {
  with_servers(() => {
    hold_the_third()
    (flows, revised) = (read_file("out/flows.csv"), read_file("out/revised.csv"))
    read_by_sensor("03-03T18:00", 7)
    set_clock(at("03-04T00:00") - 1s)
    expect run_command("update out") == summary(2, 1, 0)
    expect read_file("out/flows.csv") == flows and read_file("out/revised.csv") == revised

    (command, recomputed) = each(("update", 0), ("rebuild", 3))
    expect run_at("03-04T00:00", command) == summary(3, recomputed, 0)
    expect published_rows() == [sound_day, sound_day, "575.000,fair,automatic"]
    expect lines_of("out/revised.csv").is_empty()

    read_by_sensor("03-03T18:00", 5)
    expect run_at("03-04T01:00") == summary(3, 1, 1)
    expect lines_of("out/revised.csv")
      == ["1,2026-03-04,obidos,2026-03-03,575.000,fair,automatic,{sound_day}"]
  })
}

test "a held day's check revises earlier days at once, and its fault is listed" {
  with_servers(() => {
    hold_the_third()
    read_by_hand("03-03T12:00", 6)
    expect run_at("03-03T14:00") == summary(2, 3, 2)
    expect published_rows() == [faulty_day, faulty_day]
    expect lines_of("out/revised.csv")
      == [1, 2].map(day => "1,2026-03-03,obidos,2026-03-0{day},{sound_day},{faulty_day}")
    expect listed_faults() == ["obidos,2026-03-03T12:00:00-04:00,disagrees,5.000,6.000"]

    expect run_at("03-04T01:00") == summary(3, 0, 0)
    expect published_rows() == [faulty_day, faulty_day, "600.000,screened_fair,manual"]
  })
}

test "a day in the future is held back too, and withdrawing it isn't a revision" {
  with_servers(() => {
    list_sensor()
    read_by_sensor("03-03T12:00", 5)
    read_in_2062(5)
    for command in ["update", "rebuild"] {
      expect run_at("03-03T13:00", command) == summary(0, 2, 0)
      expect lines_of("out/flows.csv").is_empty() and lines_of("out/revised.csv").is_empty()
    }

    read_in_2062(none)
    expect run_at("03-03T14:00") == summary(0, 0, 0)
  })
}

test "a day with no flow is held back like any other" {
  with_servers(() => {
    list_sensor()
    (level, row): (rating.Meters, Text) = each((12, ",above_table,automatic"), (16, faulty_day))
    read_by_sensor("03-03T12:00", level)
    expect run_at("03-03T13:00") == summary(0, 1, 0) and published_rows().is_empty()
    expect run_at("03-04T13:00") == summary(1, 0, 0) and published_rows() == [row]
  })
}

test "a held day doesn't make an earlier one late, even in the run that publishes it" {
  with_servers(() => {
    list_sensor()
    for day in [1, 3] { read_by_sensor("03-0{day}T12:00", 5) }
    expect run_at("03-03T13:00") == summary(1, 2, 0)

    read_by_sensor("03-02T12:00", 5)
    (now, days) = each(("03-03T14:00", 2), ("03-04T14:00", 3))
    expect run_at(now) == summary(days, 1, 0)
  })
}

test "a week of hourly runs with no correction revises nothing" {
  with_servers(() => {
    list_sensor()
    for hour in 0..=7 * 24 {
      taken = at("03-01T00:00") + 1h * hour
      Peers.send("obidos", taken, "automatic", 5)
      set_clock(taken + 30m)
      expect run_command("update out") == summary(hour / 24, 1, 0)
    }

    expect lines_of("out/flows.csv")
      == [1, 2, 3, 4, 5, 6, 7].map(day => "obidos,2026-03-0{day},500.000,good,automatic")
    expect lines_of("out/revised.csv").is_empty()
  })
}

test "a run that reads the feed before midnight leaves that day to the next one" {
  with_servers(() => {
    hold_the_third()
    set_peer("ratings", :slow(2s))
    set_clock(at("03-04T00:00") - 1s)
    expect run_command("update out") == summary(2, 0, 0)
    expect Clock.now() > at("03-04T00:00")
    expect run_command("update out") == summary(3, 0, 0)
  })
}
