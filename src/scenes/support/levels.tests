// Adds changes to the fake feed. Times are in 2026 and UTC-4, and a level of none is a withdrawal.
import time
import server/scenarios { Peers }
import /src/helpers { at }
import /src/rating
import ./servers { FakeServers }

with Peers = FakeServers.new()

pub fn read_by_sensor(local_time: Str, level: rating.Meters?, id: Str = "obidos") {
  Peers.send(id, at(local_time), "automatic", level)
}

pub fn read_by_hand(local_time: Str, level: rating.Meters?, id: Str = "obidos") {
  Peers.send(id, at(local_time), "manual", level)
}

pub fn read_in_2062(level: rating.Meters?) {
  mistyped = time.parse("2062-03-03T12:00:00-04:00") else panic("that's a time")
  Peers.send("obidos", mistyped, "automatic", level)
}

// Only for testing how a level is written. It's the sensor's at Obidos, at noon on a day of March.
pub fn send_level_as_written(day: Int, level_json: Str) {
  Peers.send_json(noon_reading_json(Peers.changes.size + 1, "obidos", day, level_json))
}

pub fn noon_reading_json(sequence: Int, id: Str, day: Int, level_json: Str) -> Text {
  "\{\"sequence\": {sequence}, \"type\": \"reading\", \"station\": \"{id}\", "
    + "\"time\": \"2026-03-{day.zero_pad(2)}T12:00:00-04:00\", \"source\": \"automatic\", "
    + "\"level\": {level_json}}"
}
