// A server that answers 429, and how long a run waits.
import server/scenarios {
  Behavior, Peers, checkpoint, read_file, run_command, set_peer, set_peer_behavior,
}
import ./support/levels { read_by_hand, read_by_sensor }
import ./support/ratings { sensor_json, with_sensors }
import ./support/runs { listed_faults, published_rows, refusal, summary, with_servers }
import ./support/servers { FakeServers, RateLimit }
import ./support/setups { publish_and_correct, sound_day }

with scenarios, Peers = FakeServers.new()

type Peer = levels | ratings
type StationCount = Int where 1 <= it <= 30
type Latency = Int where 0 <= it <= 1500  // In milliseconds.
type SlowSeconds = Int where 0 <= it <= 59

// Ways to allow 2 requests a second.
table Window | count: Int | period: Duration {
  even       | 1          | 500ms
  second     | 2          | 1s
  burst      | 10         | 5s
}

table Hint   | retry_after: Str? {
  absent     | none
  zero       | "0"
  one        | "1"
  generous   | "60"
  past       | "Wed, 21 Oct 2015 07:28:00 GMT"
  unreadable | "soon"
}

fn send_stations(count: Int) {
  for number in 0..count {
    Peers.set_rating("station-{number}", with_sensors("[{sensor_json}]"))
    read_by_sensor("03-01T12:00", 5, id: "station-{number}")
  }
}

test "a run gets through either server at 2 requests a second" {
  with_servers(() => {
    count = each(10, 40)
    send_stations(count)
    retry_after: Text? = if each(true, false) { "1" } else { none }
    Peers.set_limit(RateLimit { peer: each("ratings", "levels"), retry_after })
    expect run_command("update out") == summary(count, count, 0)
    expect published_rows() == List.filled(count, sound_day)
  })
}

test "a run saves nothing if every request for a rating gets 429" {
  with_servers(() => {
    send_stations(10)
    Peers.set_limit(RateLimit { peer: "ratings", count: 0, retry_after: "1" })
    expect refusal("update", 1).contains("429")
  })
}

test "however a server keeps to 2 requests a second, a run publishes what it would with no limit" (
  peer: Peer,
  window: Window,
  hint: Hint,
  counts_refusals: Bool,
  stations: StationCount,
  latency: Latency,
) {
  set_time_limit(120s)
  with_servers(() => {
    send_stations(stations)
    for number in 0..stations by 3 { read_by_hand("03-01T12:00", 6, id: "station-{number}") }
    unlimited = run_command("update free")
    expect unlimited == summary(stations, stations, 0)

    Peers.set_delay(1ms * latency)
    Peers.set_limit(RateLimit {
      peer: peer.name,
      count: window.count,
      period: window.period,
      retry_after: hint.retry_after,
      counts_refusals,
      counts_list: true,
    })

    expect run_command("update out") == unlimited
    expect read_file("out/flows.csv") == read_file("free/flows.csv")
    expect read_file("out/revised.csv") == read_file("free/revised.csv")
    expect listed_faults() == listed_faults("free")
  })
}

test "a run gets through a limit even if that takes over five minutes" {
  set_time_limit(120s)
  with_servers(() => {
    send_stations(700)

    // At half a second an answer, one request after another could keep all the others out.
    (count, period, delay) = each((1, 500ms, 500ms), (2, 1s, 0s), (120, 1m, 0s))
    Peers.set_delay(delay)
    Peers.set_limit(RateLimit { peer: each("ratings", "levels"), count, period })
    expect run_command("update out") == summary(700, 700, 0)
  })
}

test "a server that answers nothing but 429 ends the run within five minutes" (
  peer: Peer,
  retry_after: u16?,
  seconds_to_answer: SlowSeconds,
) {
  set_time_limit(120s)
  with_servers(() => {
    publish_and_correct()
    headers: List<(Text, Text)> = if retry_after is some(n) { [("retry-after", "{n}")] } else { [] }
    path = if peer is :ratings { each("/", "/rating") } else { "/" }
    delay = 1s * seconds_to_answer
    set_peer_behavior(peer.name, Behavior { response: :status(429), path, headers, delay })

    began = Clock.now()
    expect refusal("update", 1).contains("429")
    expect Clock.now() - began < 5m
  })
}

test "Retry-After is obeyed, unless it asks for longer than a run would wait" {
  with_servers(() => {
    send_stations(2)
    (retry_after, exit_code, wait) = each(("200", 0, 200s), ("3600", 1, 0s))
    Peers.set_limit(RateLimit { peer: each("ratings", "levels"), count: 1, retry_after })
    began = Clock.now()
    expect run_command("update out").exit_code == exit_code
    expect wait <= Clock.now() - began < wait + 1s
  })
}

test "a run that meets no limit waits for nothing but answers, eight ratings at a time" {
  with_servers(() => {
    send_stations(24)
    Peers.set_delay(1s)
    began = Clock.now()
    expect run_command("update out") == summary(24, 24, 0)

    // That's eight pages, the list, and three rounds of ratings.
    expect 12s <= Clock.now() - began < 12.5s
  })
}

test "any other failure still ends a run after four quick tries" {
  with_servers(() => {
    set_peer("levels", each(:status(502), :status(503), :status(504)))
    (began, since) = (Clock.now(), checkpoint())
    _ = refusal("update", 1)
    expect since.outgoing_calls("GET /changes").size == 4 and Clock.now() - began < 1s
  })
}
