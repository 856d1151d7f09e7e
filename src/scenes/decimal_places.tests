// Numbers that either server sends with extra decimal places.
import server/scenarios { CommandResult, Peers, remove_file, run_command }
import /src/helpers { Noise }
import /src/rating
import ./support/levels { read_by_sensor, send_level_as_written }
import ./support/ratings { list_both_stations, list_sensor, straight_rating_json }
import ./support/runs { lines_of, published_rows, refusal, saved_files, summary, with_servers }
import ./support/servers { FakeServers }

with scenarios, Peers = FakeServers.new()

// In thousandths. Some of these put a level beyond its table, or make a rating unusable.
type Amount = Int where -1000 <= it <= 30_000

// Runs a new feed of one level, with this elevation and this height and flow at the table's top.
fn outcome_of_numbers(numbers: [Text]) -> (CommandResult, List<List<u8>?>) {
  [level, elevation, height, flow] = numbers else panic("there are four")
  for name in ["state.bin", "revised.csv", "flows.csv"] { remove_file("out/{name}") }
  Peers.replace_feed("main")
  send_level_as_written(1, level)
  Peers.set_rating(
    "obidos",
    straight_rating_json
      .replace(`"elevation": 10`, "\"elevation\": {elevation}")
      .replace(`"height": 10`, `"height": -0.5`)
      .replace(`"height": 20, "flow": 1000`, "\"height\": {height}, \"flow\": {flow}"),
  )
  (run_command("update out"), saved_files())
}

test "a level with float noise is its rounded value, so correcting it to that changes nothing" {
  with_servers(() => {
    list_both_stations()
    send_level_as_written(1, "5.1000000000000005")
    expect run_command("update out") == summary(1, 1, 0)
    expect lines_of("out/flows.csv") == ["obidos,2026-03-01,510.000,fair,automatic"]

    read_by_sensor("03-01T12:00", 5.1)
    expect run_command("update out") == summary(1, 0, 0)
  })
}

test "a level is rounded by its digits, with halves away from zero, before it meets the table" {
  with_servers(() => {
    list_both_stations()
    levels = [
      "5.0005", "5.00049999999999999999999", "10.0004", "10.0005", "-0.0004", "-0.0005", "1e-400",
      "-3.4028235e38",
    ]
    for index, level in levels { send_level_as_written(index + 1, level) }

    expect run_command("update out").exit_code == 0
    expect lines_of("out/flows.csv") == [
      "obidos,2026-03-01,500.100,fair,automatic",
      "obidos,2026-03-02,500.000,fair,automatic",
      "obidos,2026-03-03,1000.000,fair,automatic",
      "obidos,2026-03-04,,above_table,automatic",
      "obidos,2026-03-05,0.000,fair,automatic",
      "obidos,2026-03-06,,below_table,automatic",
      "obidos,2026-03-07,0.000,fair,automatic",
      "obidos,2026-03-08,,below_table,automatic",
    ]
  })
}

test "a rating is rounded before it's used, compared or checked" {
  with_servers(() => {
    list_both_stations()
    read_by_sensor("03-01T12:00", 10)
    noisy = straight_rating_json
      .replace(`"elevation": 10`, `"elevation": 10.000000000000002`)
      .replace(`"height": 20, "flow": 1000`, `"height": 19.9996, "flow": 999.9995`)
    Peers.set_rating("obidos", noisy)
    expect run_command("update out").exit_code == 0
    expect lines_of("out/flows.csv") == ["obidos,2026-03-01,1000.000,fair,automatic"]

    list_both_stations()
    expect run_command("update out") == summary(1, 0, 0)

    Peers.set_rating(
      "obidos",
      noisy.replace(`"height": 10`, `"height": 10.0001`).replace("19.9996", "10.0004"),
    )
    message = refusal("update", 1)
    expect message.contains("obidos") and message.contains("heights must rise")
  })
}

test "a rating's limits apply to its rounded numbers" {
  with_servers(() => {
    read_by_sensor("03-01T12:00", 5)
    (original, within, beyond) = each(
      (`"elevation": 10`, `"elevation": -10000.0004`, `"elevation": -10000.0005`),
      (`"height": 20`, `"height": 10000.0004`, `"height": 3.4e38`),
      (`"flow": 0`, `"flow": -0.0004`, `"flow": -0.0005`),
      (`"flow": 0`, `"flow": 1000.0004`, `"flow": 1000.0005`),
      (`"flow": 1000`, `"flow": 10000000.0004`, `"flow": 10000000.0005`),
    )
    Peers.set_rating("obidos", straight_rating_json.replace(original, within))
    expect run_command("update out").exit_code == 0
    Peers.set_rating("obidos", straight_rating_json.replace(original, beyond))
    expect refusal("update", 1).contains("station obidos")
  })
}

test "rounding a rating leaves the rest of it as it was sent" {
  with_servers(() => {
    read_by_sensor("03-01T12:00", 5)
    field = each(`"until": null`, `"until": "9999-12-31T23:59:59-04:00"`, `"to": [1.0001]`)
    Peers.set_rating("obidos", straight_rating_json.replace(`"from"`, "{field}, \"from\""))
    expect run_command("update out").exit_code == 0
    expect lines_of("out/flows.csv") == ["obidos,2026-03-01,500.000,fair,automatic"]
  })
}

test "a number with extra decimal places gives just what its rounded value gives" (
  numbers: [(Amount, Noise); 4],
) {
  with_servers(() => {
    noisy = outcome_of_numbers(numbers.map(((amount, noise)) => noise.around(amount)))
    expect noisy
      == outcome_of_numbers(numbers.map(((amount, _)) => "{rating.Meters.units(amount)}"))
  })
}

test "a level in quotes is rounded in the same way, but can't have an exponent" {
  with_servers(() => {
    list_sensor()
    send_level_as_written(1, `"5.0005"`)
    expect run_command("update out") == summary(1, 1, 0)
    expect published_rows() == ["500.100,fair,automatic"]

    send_level_as_written(2, `"5e0"`)
    expect refusal("update", 1)
      == "riverflow: can't read the feed: change 2 (station obidos): level must be a number\n"
  })
}
