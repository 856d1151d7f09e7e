// Ratings as JSON, and ways to put them on the fake rating server's list.
import server/scenarios { Peers }
import ./servers { FakeServers }

with Peers = FakeServers.new()

// From 2020 on, the zero is at 10 m, and the flow rises from 0 at 10 m to 1,000 at 20 m.
pub const straight_rating_json = `
  {
    "zeros": [{"from": "2020-01-01T00:00:00-04:00", "elevation": 10}],
    "tables": [{
      "from": "2020-01-01T00:00:00-04:00",
      "points": [{"height": 10, "flow": 0}, {"height": 20, "flow": 1000}]
    }]
  }
  `

pub const empty_rating_json = `{"zeros": [], "tables": []}`

pub const sensor_json =
  `{"from": "2020-01-01T00:00:00-04:00", "lowest": -1, "highest": 15, "tolerance": 0.1}`

pub fn with_sensors(sensors: Str, rating_json: Str = straight_rating_json) -> Text {
  rating_json.replace(`"tables"`, "\"sensors\": {sensors}, \"tables\"")
}

// Empties these lists, by moving what's in them to fields that are ignored.
pub fn without(lists: [Str], rating_json: Str) -> Text {
  var emptied: Text = rating_json
  for name in lists {
    emptied = emptied.replace("\"{name}\":", "\"{name}\": [], \"old_{name}\":")
  }

  emptied
}

// Gives Obidos the straight rating, with this sensor.
pub fn list_sensor(sensor: Str = sensor_json) {
  Peers.set_rating("obidos", with_sensors("[{sensor}]"))
}

// Gives Manaus and Obidos the straight rating, with no sensor.
pub fn list_both_stations() {
  for id in ["manaus", "obidos"] { Peers.set_rating(id, straight_rating_json) }
}
