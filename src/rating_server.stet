// The second server: each station's gauge zeros and rating tables.
import error
import json { Json }
import tasks
import web
import ./rating { Rating }

const max_calls_at_once = 8

pub type RatingServer { api: web.Client }

data Index is Json { stations: List<Text> }

pub fn at(url: Url) -> RatingServer {
  RatingServer { api: web.Client { site: web.site(url), timeout: 60s, retry: web.Retry {} } }
}

// Fetches the ratings of those of the stations that have one. Only the server's index can say that
// a station has none. If a 404 could, a mistyped address would blank every published flow.
pub fn RatingServer.ratings(self, ids: [Text]) -> Map<Text, Rating> {
  listed = Set.of(@api.get_json<Index>("/stations").stations)
  fetched = tasks.map(ids.filter(id => listed.has(id)), max_tasks: max_calls_at_once, id => {
    found = @api.get_json<Rating>("/rating?station={id}") catch e {
      fail error.other("station {id}: {e}")
    }

    (id, found)
  })

  Map.of_pairs(fetched)
}
