// The fake feed, which is the peer "levels", and the fake rating server, which is "ratings".
import json
import server/scenarios { Behavior, FakeResponse, PeerRequest, Peers, set_peer_behavior }
import /src/rating

// One server gives at most `count` answers in any `period`, and answers the rest with 429.
pub data RateLimit {
  peer: Text,
  count: Int = 2,
  period: Duration = 1s,
  retry_after: Text? = none,
  counts_refusals: Bool = false,
  counts_list: Bool = false,
}

pub shared type FakeServers {
  feed_name: Text = "main",
  pub readonly changes: List<Text> = [],
  ratings: Map<Text, Text> = Map(),
  page_size: Size = 3,
  limit: RateLimit? = none,
  counted: List<Moment> = [],
  delay_ms: Int = 0,
}

pub fn FakeServers.new() -> FakeServers { FakeServers {} }

pub FakeServers is Peers {
  fn respond(edit self, request: PeerRequest) -> FakeResponse {
    if @over_limit(request) is some(refused) { return refused }

    body = match (request.peer[..], request.route[..]) {
      ("levels", ["GET", "changes"]) => {
        after = request.query.get("after")?.to_int() else return FakeResponse { status: 400 }
        page = @changes[min(after, @changes.size)..].first_items(@page_size)
        json.object()
          .put("feed", @feed_name)
          .put("latest", @changes.size)
          .raw_list("changes", page)
          .finish()
      }
      ("ratings", ["GET", "stations"]) => json.object().put("stations", @ratings.keys()).finish()
      ("ratings", ["GET", "rating"]) => @ratings[request.query["station"]]
      else => return FakeResponse { status: 404 }
    }

    FakeResponse { body, delay_ms: @delay_ms }
  }
}

fn FakeServers.over_limit(edit self, request: PeerRequest) -> FakeResponse? {
  limit = try @limit
  if request.peer != limit.peer { return none }
  if request.route == ["GET", "stations"] and not limit.counts_list { return none }
  @counted.retain(earlier => request.at - earlier < limit.period)
  is_allowed = @counted.size < limit.count
  if is_allowed or limit.counts_refusals { @counted.push(request.at) }
  if is_allowed { return none }

  var refused = FakeResponse { status: 429, delay_ms: @delay_ms }
  if limit.retry_after is some(value) { refused.headers.push(("retry-after", value)) }
  refused
}

// The feed then sends one change to a page.
pub fn FakeServers.set_limit(edit self, limit: RateLimit) {
  @limit = limit
  @page_size = 1
}

pub fn FakeServers.set_delay(edit self, delay: Duration) { @delay_ms = delay.ms() }

// Adds a reading to the feed, or a withdrawal if there's no level.
pub fn FakeServers.send(edit self, id: Str, time: Moment, source: Str, level: rating.Meters?) {
  entry = json.object()
    .put("sequence", @changes.size + 1)
    .put("station", id)
    .put("time", "{time}")
    .put("source", source)
  @changes.push(
    if level is some(meters) {
      entry.put("type", "reading").put("level", meters).finish()
    } else {
      entry.put("type", "withdrawal").finish()
    }
  )
}

pub fn FakeServers.send_json(edit self, change: Str) { @changes.push(change) }

pub fn FakeServers.replace_feed(edit self, name: Str) {
  @feed_name = name
  @changes.clear()
}

pub fn FakeServers.set_rating(edit self, id: Str, body: Str) { @ratings[id] = body }

pub fn FakeServers.drop_rating(edit self, id: Str) { _ = @ratings.swap_remove(id) }

// Has the feed answer every request with this page.
pub fn serve_page(latest: Int, changes: [Text]) {
  body =
    json.object().put("feed", "main").put("latest", latest).raw_list("changes", changes).finish()
  set_peer_behavior("levels", Behavior { body })
}
