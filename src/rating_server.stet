// The second server: each station's gauge zeros, rating tables and sensors.
import error
import json { Json }
import tasks
import ./rating { Rating }
import ./rounding { Rounded }
import ./service { Service }

const max_calls_at_once = 8

pub type RatingServer { api: Service }

data Index is Json { stations: List<Text> }

// A Rating as it's sent. Reading one only rounds its numbers, and leaves the checks to Rating.
data SentRating is Json {
  zeros: List<SentZero>,
  tables: List<SentTable>,
  sensors: List<SentSensor> = [],
}

data SentZero { from: json.RawJson, until: json.RawJson?, elevation: Rounded }
data SentTable { from: json.RawJson, until: json.RawJson?, points: List<SentPoint> }
data SentPoint { height: Rounded, flow: Rounded }

data SentSensor {
  from: json.RawJson,
  until: json.RawJson?,
  lowest: Rounded,
  highest: Rounded,
  tolerance: Rounded,
}

pub fn at(url: Url) -> RatingServer { RatingServer { api: service.at(url) } }

// Fetches the ratings of those of the stations that have one. Only the server's index can say that
// a station has none. If a 404 could, a mistyped address would blank every published flow.
pub fn RatingServer.ratings(self, ids: [Text]) -> Map<Text, Rating> {
  claim every served: Map<Text, Rating> {
    if succeeds and was_served(served) {
      every id in ids { result.get(id) == served.get(id) }
    }
  }

  listed = Set.of(@fetch_index())
  wanted = ids.filter(id => listed.has(id))
  prove every served: Map<Text, Rating> {
    if was_served(served) {
      every id in ids { wanted.has(id) == served.has(id) }
    }
  }

  fetched = tasks.map(wanted, max_tasks: max_calls_at_once, id => (id, @fetch_rating(id)))
  prove every i, id in wanted { fetched[i].0 == id }
  prove every pair in fetched {
    any RatingServer.fetch_rating(_, id) returned found { id == pair.0 and found == pair.1 }
  }

  Map.of_pairs(fetched)
}

fn RatingServer.fetch_index(self) -> List<Text> {
  @api.get("/stations").parse_json<Index>().stations
}

fn RatingServer.fetch_rating(self, id: Text) -> Rating {
  {
    sent = @api.get("/rating?station={id}").parse_json<SentRating>()
    json.decode<Rating>(json.encode(sent))
  } catch e {
    fail error.other("station {id}: {e}")
  }
}

// Whether all that the server has said so far agrees with these ratings.
pub spec fn was_served(ratings: Map<Text, Rating>) -> Bool {
  (every RatingServer.fetch_index(_) returned listed {
    every id: Text { listed.has(id) == ratings.has(id) }
  }) and every RatingServer.fetch_rating(_, id) returned found { ratings.get(id) == found }
}
