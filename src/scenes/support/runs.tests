// Runs the real main on a simulated machine, and reads what it leaves in the folder "out".
import csv
import server/scenarios {
  CommandResult, move_clock, peer_address, read_file, read_file_bytes, run_command,
}
import /src/helpers { at }
import /src/main

// ## Running a command

// The scene begins on 2027-03-01, with an empty disk and nothing on either server.
pub fn with_servers(scene: fn()) {
  variables: [Str] = [
    "LEVELS_URL={peer_address("levels")}",
    "RATINGS_URL={peer_address("ratings")}",
  ]
  scenarios.run(main.main, autostart: false, settings: variables, scene)
}

pub fn set_clock(now: Moment) { move_clock(now - Clock.now()) }

pub fn run_at(local_time: Str, command: Str = "update") -> CommandResult {
  set_clock(at(local_time))
  run_command("{command} out")
}

// All that a run gives if it succeeds.
pub fn summary(days: Int, recomputed: Int, revised: Int) -> CommandResult {
  CommandResult { stdout: "days: {days}, recomputed: {recomputed}, revised: {revised}\n" }
}

// Runs a command that has to exit with this code and change no file, and returns its message.
pub fn refusal(command: Str, exit_code: Int) -> Text {
  saved = saved_files()
  run = run_command("{command} out")
  expect run.exit_code == exit_code and run.stdout.is_empty()
  expect saved_files() == saved
  run.stderr
}

// ## Reading the results

// The lines of a published file, without its header or its quotes.
pub fn lines_of(path: Str) -> List<Text> {
  text = read_file(path) else panic("{path} is missing")
  rows = csv.rows(text, ',') catch e { panic("{path} isn't CSV: {e}") }
  rows[1..].map(cells => cells.join(","))
}

// The last three cells of each row of a station whose name has no comma.
pub fn published_rows() -> List<Text> {
  lines_of("out/flows.csv").map(line => line.split(',').list()[2..].join(","))
}

// The lines that `faults` prints after its header.
pub fn listed_faults(folder_name: Str = "out") -> List<Text> {
  run = run_command("faults {folder_name}")
  lines = run.stdout.lines().map(line => "{line}")
  expect run.exit_code == 0 and run.stderr.is_empty() and run.stdout.ends_with("\n")
  expect lines[0] == "station,time,fault,sensor_level,hand_level"
  lines[1..]
}

// The bytes of each file that a run keeps.
pub fn saved_files() -> List<List<u8>?> {
  ["state.bin", "revised.csv", "flows.csv"].map(name => read_file_bytes("out/{name}"))
}
