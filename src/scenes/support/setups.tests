// Starting points that scenes in several files share, and the rows that they give.
import server/scenarios { Peers, run_command }
import /src/helpers { sample_rating_json }
import ./levels { read_by_hand, read_by_sensor }
import ./ratings { list_sensor }
import ./runs { lines_of, listed_faults, published_rows, run_at, summary }
import ./servers { FakeServers }

with Peers = FakeServers.new()

// ## Three days of hand readings

// Three days at one station, on either side of the gauge's move and the riverbed's shift.
pub fn send_three_days() {
  Peers.set_rating("obidos", sample_rating_json)
  read_by_hand("03-01T07:00", 4)
  read_by_hand("03-01T17:00", 6)
  read_by_hand("03-11T12:00", 5)
  read_by_hand("03-21T12:00", 5)
}

// Publishes three days, and then sends corrections that revise two of them.
pub fn publish_and_correct() {
  send_three_days()
  expect run_command("update out").exit_code == 0
  read_by_hand("03-01T17:00", 9)
  read_by_hand("03-01T07:00", none)
  read_by_hand("03-01T17:00", 8)
  read_by_hand("03-11T12:00", none)
}

pub const corrected_flows: List<Text> = [
  "obidos,2026-03-01,800.000,poor,manual",
  "obidos,2026-03-21,600.000,fair,manual",
]

pub const corrections: List<Text> = [
  "1,2027-03-01,obidos,2026-03-01,500.000,fair,manual,800.000,poor,manual",
  "1,2027-03-01,obidos,2026-03-11,300.000,fair,manual,,,",
]

// ## A sensor that reads 5 at noon

pub const sound_day: Text = "500.000,fair,automatic"

pub const checked_day: Text = "500.000,fair,mixed"

pub const faulty_day: Text = ",sensor_fault,automatic"

pub fn publish_two_days() {
  list_sensor()
  for day in [1, 2] { read_by_sensor("03-0{day}T12:00", 5) }
  expect run_command("update out") == summary(2, 2, 0)
  expect published_rows() == [sound_day, sound_day]
}

// The sensor reads 5 on each of three days, and a run at 13:00 on the third holds that one back.
pub fn hold_the_third() {
  list_sensor()
  for day in 1..=3 { read_by_sensor("03-0{day}T12:00", 5) }
  expect run_at("03-03T13:00") == summary(2, 3, 0)
  expect lines_of("out/flows.csv")
    == ["obidos,2026-03-01,{sound_day}", "obidos,2026-03-02,{sound_day}"]
}

// ## A week with checks

pub const sound_week: List<Text> = [
  sound_day,
  checked_day,
  sound_day,
  sound_day,
  sound_day,
  checked_day,
  sound_day,
]

pub const week_with_failed_check: List<Text> = [
  sound_day,
  checked_day,
  faulty_day,
  "600.000,screened_fair,manual",
  faulty_day,
  checked_day,
  sound_day,
]

pub const failed_check: Text = "obidos,2026-03-04T12:00:00-04:00,disagrees,5.000,6.000"

pub fn send_sound_week() {
  for day in 1..=7 { read_by_sensor("03-0{day}T12:00", 5) }
  for day in [2, 6] { read_by_hand("03-0{day}T12:00", 5) }
}

// Publishes a week in which two checks pass, and then revises it with one that fails between them.
pub fn publish_failed_check() {
  list_sensor()
  send_sound_week()
  expect run_command("update out") == summary(7, 7, 0)
  expect published_rows() == sound_week

  read_by_hand("03-04T12:00", 6)
  expect run_command("update out") == summary(7, 3, 3)
  expect published_rows() == week_with_failed_check
  expect listed_faults() == [failed_check]
}
