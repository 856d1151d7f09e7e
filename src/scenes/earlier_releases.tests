// Folders that an earlier release saved.
import time
import server/scenarios { Peers, read_file, run_command }
import ./support/levels { read_by_hand, read_by_sensor, read_in_2062 }
import ./support/old_folders {
  folder_before_holding_back, folder_before_sensors, folder_with_run_date, restore,
}
import ./support/ratings { list_sensor, straight_rating_json }
import ./support/runs {
  lines_of, listed_faults, published_rows, run_at, saved_files, set_clock, summary, with_servers,
}
import ./support/servers { FakeServers }
import ./support/setups { faulty_day, send_sound_week, sound_day, week_with_failed_check }

with scenarios, Peers = FakeServers.new()

// Restores that folder, and gives the servers what they had when it was saved.
fn resume_from_before_holding_back() {
  restore(folder_before_holding_back)
  list_sensor()
  for day in [1, 3] { read_by_sensor("03-0{day}T12:00", 5) }
  read_in_2062(5)
}

// ## From before there were sensors

test "an earlier release's folder carries on without a rebuild, and keeps its revised days" {
  with_servers(() => {
    restore(folder_before_sensors)
    (flows, revised) = (read_file("out/flows.csv"), read_file("out/revised.csv"))
    Peers.set_rating("obidos", straight_rating_json)
    send_sound_week()
    read_by_hand("03-04T12:00", 6)

    expect listed_faults().is_empty()
    expect run_command("update out") == summary(7, 0, 0)
    expect read_file("out/flows.csv") == flows
    expect read_file("out/revised.csv") == revised

    list_sensor()
    expect run_command("update out") == summary(7, 3, 3)
    expect published_rows() == week_with_failed_check
    expect lines_of("out/revised.csv") == [
      "1,2027-01-07,obidos,2026-03-04,500.000,fair,automatic,600.000,fair,mixed",
      "2,2027-03-01,obidos,2026-03-03,500.000,fair,automatic,,sensor_fault,automatic",
      "2,2027-03-01,obidos,2026-03-04,600.000,fair,mixed,600.000,screened_fair,manual",
      "2,2027-03-01,obidos,2026-03-05,500.000,fair,automatic,,sensor_fault,automatic",
    ]
  })
}

// ## From before days were held back

test "a held day that an earlier release published is listed as it goes, and as it comes back" {
  with_servers(() => {
    resume_from_before_holding_back()
    (command, recomputed) = each(("update", 0), ("rebuild", 3))
    expect run_at("03-03T14:00", command) == summary(1, recomputed, 2)
    expect lines_of("out/flows.csv") == ["obidos,2026-03-01,{sound_day}"]

    // While they're held, their changes aren't listed and they make no earlier day late.
    read_by_sensor("03-02T12:00", 5)
    read_by_sensor("03-03T18:00", 7)
    read_in_2062(none)
    expect run_at("03-03T19:00") == summary(2, 2, 0)

    expect run_at("03-04T00:00") == summary(3, 0, 1)
    expect lines_of("out/revised.csv") == [
      "1,2026-03-03,obidos,2026-03-03,{sound_day},,,",
      "1,2026-03-03,obidos,2062-03-03,{sound_day},,,",
      "2,2026-03-04,obidos,2026-03-03,,,,575.000,fair,automatic",
    ]
  })
}

test "a day that an earlier release published in part is revised if it has ended since" {
  with_servers(() => {
    resume_from_before_holding_back()
    read_by_sensor("03-03T18:00", 7)
    expect run_at("03-04T00:00") == summary(2, 1, 2)
    expect lines_of("out/revised.csv") == [
      "1,2026-03-04,obidos,2026-03-03,{sound_day},575.000,fair,automatic",
      "1,2026-03-04,obidos,2062-03-03,{sound_day},,,",
    ]
  })
}

test "a folder from a release that saved no date is updated on any date" {
  with_servers(() => {
    resume_from_before_holding_back()
    expect run_at("03-02T12:00") == summary(1, 0, 2)
  })
}

// ## From since the run's date has been saved

test "a folder with a failed check and a held day is saved as it was, and carries on" {
  with_servers(() => {
    restore(folder_with_run_date)
    saved = saved_files()
    list_sensor()
    for day in 1..=3 { read_by_sensor("03-0{day}T12:00", 5) }
    read_in_2062(5)
    read_by_hand("03-02T12:00", 6)

    set_clock(time.parse("2027-01-07T19:00:00-04:00") else panic("that's a time"))
    expect run_command("update out") == summary(3, 0, 0)
    expect saved_files() == saved
    expect listed_faults() == ["obidos,2026-03-02T12:00:00-04:00,disagrees,5.000,6.000"]

    read_by_hand("03-02T12:00", none)
    expect run_command("update out") == summary(3, 4, 3)
    expect published_rows() == [sound_day, sound_day, sound_day]
    expect lines_of("out/revised.csv")[3..] == [
      "2,2027-01-07,obidos,2026-03-01,{faulty_day},{sound_day}",
      "2,2027-01-07,obidos,2026-03-02,600.000,screened_fair,manual,{sound_day}",
      "2,2027-01-07,obidos,2026-03-03,{faulty_day},{sound_day}",
    ]
  })
}
