// These tests run the real main against two fake servers, on a simulated machine. Each one begins
// on 2027-03-01.
import server/scenarios {
  Behavior, CommandResult, Peers, check_concurrent, checkpoint, peer_address, read_file,
  read_file_bytes, remove_file, run_command, set_peer, set_peer_behavior, write_file,
}
import /src/helpers { at, sample_rating_json }
import /src/model { Lag, Level, Model, Part, Shift, Site, Slot, Survey, Tick, Today }
import /src/rating
import ./scenes/support/levels {
  noon_reading_json, read_by_hand, read_by_sensor, send_level_as_written,
}
import ./scenes/support/ratings { list_both_stations, sensor_json, with_sensors, without }
import ./scenes/support/runs {
  lines_of, listed_faults, published_rows, refusal, saved_files, set_clock, summary, with_servers,
}
import ./scenes/support/servers { FakeServers, RateLimit, serve_page }
import ./scenes/support/setups {
  corrected_flows, corrections, hold_the_third, publish_and_correct, publish_failed_check,
  send_three_days, sound_day,
}

with scenarios, Peers = FakeServers.new()

// ## Failures

test "losing the state doesn't erase the list of revised days" {
  with_servers(() => {
    send_three_days()
    expect run_command("update out").exit_code == 0
    remove_file("out/state.bin")
    expect refusal(each("update", "rebuild"), 3).contains("is missing")
  })
}

test "a state from an older backup doesn't erase the revisions since" {
  with_servers(() => {
    send_three_days()
    expect run_command("update out").exit_code == 0
    backup = read_file_bytes("out/state.bin") else panic("it was saved")
    read_by_hand("03-11T12:00", 6)
    expect run_command("update out") == summary(3, 1, 1)

    write_file("out/state.bin", backup)
    read_by_hand("03-11T12:00", 5)
    expect refusal(each("update", "rebuild"), 3).contains("has lines that state.bin doesn't")
  })
}

test "a list that's missing or cut short is written again" (position: u8, is_missing: Bool) {
  with_servers(() => {
    publish_and_correct()
    expect run_command("update out").exit_code == 0
    revised = read_file("out/revised.csv") else panic("it was published")
    write_file("out/revised.csv", revised.first_bytes(Int(position)))
    if is_missing { remove_file("out/revised.csv") }

    expect run_command("update out").exit_code == 0
    expect read_file("out/revised.csv") == revised
  })
}

test "a damaged state is reported, and isn't overwritten" (position: u16, is_cut: Bool) {
  with_servers(() => {
    send_three_days()
    expect run_command("update out").exit_code == 0
    var saved = read_file_bytes("out/state.bin") else panic("it was saved")
    index = Int(position) % saved.size
    if is_cut { saved.truncate(index) } else { saved[index] ^= 1 }
    write_file("out/state.bin", saved)

    for command in ["update", "rebuild", "faults"] {
      expect refusal(command, 3).contains("is damaged")
    }
  })
}

test "a server that fails changes no file" {
  with_servers(() => {
    send_three_days()
    expect run_command("rebuild out").exit_code == 0

    read_by_hand("03-01T07:00", 9)
    set_peer(each("levels", "ratings"), each(:status(404), :status(503), :drop))
    _ = refusal(each("update", "rebuild"), 1)
  })
}

test "a server that fails after some good answers changes no file" {
  with_servers(() => {
    publish_and_correct()
    if each(true, false) {
      send_level_as_written(2, "null")
    } else {
      read_by_sensor("03-02T12:00", 5, id: "tefe")
      Peers.set_rating("tefe", "<html>")
    }

    _ = refusal(each("update", "rebuild"), 1)
  })
}

test "an unreadable change is reported with its number, its station and the field at fault" {
  with_servers(() => {
    list_both_stations()
    serve_page(41, [noon_reading_json(41, "manaus", 1, "5")])
    expect run_command("update out").exit_code == 0

    (field, unreadable) = each(
      ("level", noon_reading_json(58, "obidos", 2, "null")),
      ("time", noon_reading_json(58, "obidos", 2, "5").replace("-04:00", "")),
    )
    serve_page(58, [noon_reading_json(57, "manaus", 2, "6"), unreadable])
    message = refusal("update", 1)
    expect ["58", "obidos", field].all(word => message.contains(word))
    expect not ["57", "manaus", "changes["].any(word => message.contains(word))
  })
}

test "a rating that's missing or can't be used is reported with its station" {
  with_servers(() => {
    send_three_days()
    Peers.set_rating("obidos", sample_rating_json.replace(`"height": 23`, `"height": 20`))
    message = refusal("rebuild", 1)
    expect message.contains("station obidos") and message.contains("heights must rise")

    set_peer_behavior("ratings", Behavior { path: "/rating", response: :status(404) })
    _ = refusal("rebuild", 1)
    expect read_file("out/flows.csv") is none
  })
}

test "both addresses have to be set" {
  scenarios.run(main, autostart: false, () => {
    expect run_command("rebuild out")
      == CommandResult { exit_code: 2, stderr: "riverflow: LEVELS_URL isn't set\n" }
  })
}

test "the rating server's address isn't optional" {
  variables: [Str] = ["LEVELS_URL={peer_address("levels")}"]
  scenarios.run(main, autostart: false, settings: variables, () => {
    expect run_command("update out")
      == CommandResult { exit_code: 2, stderr: "riverflow: RATINGS_URL isn't set\n" }
  })
}

test "a wrong argument is refused" {
  with_servers(() => {
    expect run_command(each("update", "refresh out")).exit_code == 2
  })
}

// ## Rate limits

fn send_stations(count: Int) {
  for number in 0..count {
    Peers.set_rating("station-{number}", with_sensors("[{sensor_json}]"))
    read_by_sensor("03-01T12:00", 5, id: "station-{number}")
  }
}

test "a run gets through either server at 2 requests a second" {
  with_servers(() => {
    count = each(10, 40)
    send_stations(count)
    retry_after: Text? = if each(true, false) { "1" } else { none }
    Peers.set_limit(RateLimit { peer: each("ratings", "levels"), retry_after })
    expect run_command("update out") == summary(count, count, 0)
    expect published_rows() == List.filled(count, sound_day)
  })
}

test "a run saves nothing if every request for a rating gets 429" {
  with_servers(() => {
    send_stations(10)
    Peers.set_limit(RateLimit { peer: "ratings", count: 0, retry_after: "1" })
    expect refusal("update", 1).contains("429")
  })
}

type Peer = levels | ratings
type StationCount = Int where 1 <= it <= 30
type Latency = Int where 0 <= it <= 1500  // In milliseconds.

// Ways to allow 2 requests a second.
table Window | count: Int | period: Duration {
  even       | 1          | 500ms
  second     | 2          | 1s
  burst      | 10         | 5s
}

table Hint   | retry_after: Str? {
  absent     | none
  zero       | "0"
  one        | "1"
  generous   | "60"
  past       | "Wed, 21 Oct 2015 07:28:00 GMT"
  unreadable | "soon"
}

test "however a server keeps to 2 requests a second, a run publishes what it would with no limit" (
  peer: Peer,
  window: Window,
  hint: Hint,
  counts_refusals: Bool,
  stations: StationCount,
  latency: Latency,
) {
  set_time_limit(120s)
  with_servers(() => {
    send_stations(stations)
    for number in 0..stations by 3 { read_by_hand("03-01T12:00", 6, id: "station-{number}") }
    unlimited = run_command("update free")
    expect unlimited == summary(stations, stations, 0)

    Peers.set_delay(1ms * latency)
    Peers.set_limit(RateLimit {
      peer: peer.name,
      count: window.count,
      period: window.period,
      retry_after: hint.retry_after,
      counts_refusals,
      counts_list: true,
    })

    expect run_command("update out") == unlimited
    expect read_file("out/flows.csv") == read_file("free/flows.csv")
    expect read_file("out/revised.csv") == read_file("free/revised.csv")
    expect listed_faults() == listed_faults("free")
  })
}

test "a run gets through a limit even if that takes over five minutes" {
  set_time_limit(120s)
  with_servers(() => {
    send_stations(700)

    // At half a second an answer, one request after another could keep all the others out.
    (count, period, delay) = each((1, 500ms, 500ms), (2, 1s, 0s), (120, 1m, 0s))
    Peers.set_delay(delay)
    Peers.set_limit(RateLimit { peer: each("ratings", "levels"), count, period })
    expect run_command("update out") == summary(700, 700, 0)
  })
}

type SlowSeconds = Int where 0 <= it <= 59

test "a server that answers nothing but 429 ends the run within five minutes" (
  peer: Peer,
  retry_after: u16?,
  seconds_to_answer: SlowSeconds,
) {
  set_time_limit(120s)
  with_servers(() => {
    publish_and_correct()
    headers: List<(Text, Text)> = if retry_after is some(n) { [("retry-after", "{n}")] } else { [] }
    path = if peer is :ratings { each("/", "/rating") } else { "/" }
    delay = 1s * seconds_to_answer
    set_peer_behavior(peer.name, Behavior { response: :status(429), path, headers, delay })

    began = Clock.now()
    expect refusal("update", 1).contains("429")
    expect Clock.now() - began < 5m
  })
}

test "Retry-After is obeyed, unless it asks for longer than a run would wait" {
  with_servers(() => {
    send_stations(2)
    (retry_after, exit_code, wait) = each(("200", 0, 200s), ("3600", 1, 0s))
    Peers.set_limit(RateLimit { peer: each("ratings", "levels"), count: 1, retry_after })
    began = Clock.now()
    expect run_command("update out").exit_code == exit_code
    expect wait <= Clock.now() - began < wait + 1s
  })
}

test "a run that meets no limit waits for nothing but answers, eight ratings at a time" {
  with_servers(() => {
    send_stations(24)
    Peers.set_delay(1s)
    began = Clock.now()
    expect run_command("update out") == summary(24, 24, 0)

    // That's eight pages, the list, and three rounds of ratings.
    expect 12s <= Clock.now() - began < 12.5s
  })
}

test "any other failure still ends a run after four quick tries" {
  with_servers(() => {
    set_peer("levels", each(:status(502), :status(503), :status(504)))
    (began, since) = (Clock.now(), checkpoint())
    _ = refusal("update", 1)
    expect since.outgoing_calls("GET /changes").size == 4 and Clock.now() - began < 1s
  })
}

// ## Crashes, and runs that overlap

test "whatever fails, the flows are all old or all new, and each revision is listed once" {
  set_time_limit(120s)
  with_servers(() => {
    publish_and_correct()
    (published, saved) = (read_file("out/flows.csv"), saved_files())
    command = each("update out", "rebuild out")
    run = simulate(() => run_command(command))
    expect run.exit_code != 1 or saved_files() == saved
    if run.exit_code == 0 or read_file("out/flows.csv") != published {
      expect lines_of("out/flows.csv") == corrected_flows
      expect lines_of("out/revised.csv") == corrections
    }

    expect run_command("update out").exit_code == 0
    expect lines_of("out/flows.csv") == corrected_flows
    expect lines_of("out/revised.csv") == corrections
  })
}

test "whatever fails in the first run, the next one finishes it" {
  set_time_limit(120s)
  with_servers(() => {
    send_three_days()
    _ = simulate(() => run_command("update out"))
    expect run_command("update out").exit_code == 0
    expect lines_of("out/flows.csv").size == 3 and lines_of("out/revised.csv").is_empty()
  })
}

test "whatever fails in the first run after a day ends, the next one publishes it as news" {
  set_time_limit(120s)
  with_servers(() => {
    hold_the_third()
    read_by_sensor("03-03T18:00", 7)
    set_clock(at("03-04T01:00"))
    _ = simulate(() => run_command("update out"))
    expect run_command("update out").exit_code == 0
    expect published_rows() == [sound_day, sound_day, "575.000,fair,automatic"]
    expect lines_of("out/revised.csv").is_empty()
  })
}

test "two runs at once act as if one ran after the other" {
  set_time_limit(120s)
  with_servers(() => {
    publish_and_correct()
    check_concurrent("update out", each("update out", "rebuild out"))
  })
}

test "faults that are listed during an update are those from before it or after it" {
  set_time_limit(120s)
  with_servers(() => {
    publish_failed_check()
    read_by_hand("03-04T12:00", 7)
    check_concurrent("update out", "faults out")
  })
}

// ## Against the model

// `correct` and `read_again` pick one of the readings that stand, since a random slot would seldom
// have one. `read_again` takes another reading at the same moment, in the other way, and
// `read_nearby` does so in the same tick or the next one either way, so that it's often a check.
// `next_day` updates on both sides of a midnight, and `set_day` may put the clock back.
type Step =
  | read(Slot, Level)
  | read_all_day(Site, Level, List<Lag>)
  | read_again(pick: u8, Level)
  | read_nearby(pick: u8, Shift, Lag, Level)
  | correct(pick: u8, Level?)
  | survey(Site, Survey?)
  | empty(Site, Part)
  | lose_feed
  | next_day
  | set_day(Today)
  | update
  | rebuild

// What the servers hold now and held at the last update, and what the updates have published.
data World {
  now: Model = Model {},
  updated: Model = Model { today: 1 },
  corrected_days: Set<Text> = Set(),
  published_days: Set<Text> = Set(),
  revision_count: Int = 0,
  revised: List<Text> = [],
}

fn World.send_level(edit self, slot: Slot, level: Level?) {
  source = if slot.is_manual { "manual" } else { "automatic" }
  meters = level.map(found => rating.Meters.units(found.total()))
  Peers.send(slot.site.name, model.moment(slot.time()), source, meters)
  if @now.levels.get(slot) != level { _ = @corrected_days.add(slot.day()) }
  if level is some(n) { @now.levels[slot] = n } else { _ = @now.levels.swap_remove(slot) }
}

fn World.send_survey(edit self, site: Site, survey: Survey?) {
  for part in Part.all { _ = @now.emptied.swap_remove((site, part)) }
  if survey is some(found) {
    @now.surveys[site] = found
    Peers.set_rating(site.name, found.json())
  } else {
    _ = @now.surveys.swap_remove(site)
    Peers.drop_rating(site.name)
  }
}

// The list stays empty until the station's next survey.
fn World.empty(edit self, site: Site, part: Part) {
  survey = @now.surveys.get(site) else return
  _ = @now.emptied.add((site, part))
  lists = Part.all.filter(each => @now.emptied.has((site, each))).map(each => each.name)
  Peers.set_rating(site.name, without(lists, survey.json()))
}

fn World.set_day(edit self, today: Today) {
  @now.today = today
  set_clock(at("03-0{today}T00:00"))
}

fn World.standing(self, pick: u8) -> Slot? {
  if @now.levels.is_empty() { none } else { @now.levels.keys()[Int(pick) % @now.levels.size] }
}

// Returns whether the update was accepted.
fn World.update_and_compare(edit self) -> Bool {
  if @now.today < @updated.today {
    message = refusal("update", 2)
    expect [@now.today, @updated.today].all(day => message.contains("2026-03-0{day}"))
    return false
  }

  missing = @now.missing_from_list(@updated)
  at_fault = if missing.is_empty() { @now.emptied_sites(@updated) } else { missing }
  if at_fault.is_empty() {
    @run_and_compare("update out", @now.affected_days(@updated, @corrected_days).size)
    return true
  }

  message = refusal("update", 1)
  expect at_fault.any(site => message.contains(site.name))
  expect message.contains(" {at_fault.size} station") and message.contains("mend the server")
  false
}

fn World.rebuild_and_compare(edit self) { @run_and_compare("rebuild out", @now.rows().size) }

// For a while, the feed has a new name and no changes.
fn World.lose_feed(edit self) {
  set_peer_behavior("levels", Behavior { body: `{"feed": "new", "latest": 0, "changes": []}` })
  _ = refusal("update", if @now.today < @updated.today { 2 } else { 1 })
  if not @updated.published_rows().is_empty() {
    _ = refusal("rebuild", 1)
    set_peer("levels", :ok)
    return
  }

  levels = replace(edit @now.levels, Map())
  @rebuild_and_compare()
  @now.levels = levels
  set_peer("levels", :ok)
  @rebuild_and_compare()
}

fn World.run_and_compare(edit self, command: Str, recomputed: Int) {
  rows = @now.published_rows()
  lines = @now.revised(@updated, @published_days)
  if not lines.is_empty() { @revision_count += 1 }
  for line in lines {
    @revised.push("{@revision_count},2026-03-0{@now.today},{line}")
  }

  expect run_command(command) == summary(rows.size, recomputed, lines.size)
  expect lines_of("out/flows.csv") == rows.map((day, row) => "{day},{row}")
  expect lines_of("out/revised.csv") == @revised
  expect listed_faults() == @now.faults()

  @updated = @now
  @corrected_days.clear()
  @published_days.extend(rows.keys())
}

test "every update matches the model, and the last matches a rebuild" (
  first_survey: Survey,
  steps: List<Step>,
) {
  set_time_limit(120s)
  with_servers(() => {
    var world = World {}
    world.set_day(each(1, 4))
    expect world.update_and_compare()
    for site in Site.all { world.send_survey(site, first_survey) }

    for step in steps {
      match step {
        :read(slot, level) => world.send_level(slot, level)
        :read_all_day(site, level, lags) => for tick in 12..24 {
          lag = lags.get(tick - 12) else Lag.prompt
          world.send_level(Slot { site, tick, lag, is_manual: false }, level)
        }
        :read_again(pick, level) => if world.standing(pick) is some(slot) {
          world.send_level(Slot { ..slot, is_manual: not slot.is_manual }, level)
        }
        :read_nearby(pick, shift, lag, level) => if world.standing(pick) is some(slot) {
          tick = Tick.of(slot.tick + shift - 1) else slot.tick
          world.send_level(Slot { ..slot, tick, lag, is_manual: not slot.is_manual }, level)
        }
        :correct(pick, level) => if world.standing(pick) is some(slot) {
          world.send_level(slot, level)
        }
        :survey(site, survey) => world.send_survey(site, survey)
        :empty(site, part) => world.empty(site, part)
        :lose_feed => world.lose_feed()
        :next_day => if Today.of(world.now.today + 1) is some(tomorrow) {
          _ = world.update_and_compare()
          world.set_day(tomorrow)
          _ = world.update_and_compare()
        }
        :set_day(today) => world.set_day(today)
        :update => { _ = world.update_and_compare() }
        :rebuild => world.rebuild_and_compare()
      }
    }

    // It takes a rebuild to retire a station or go back a day. The update after it is accepted.
    if not world.update_and_compare() {
      world.rebuild_and_compare()
      expect world.update_and_compare()
    }

    expect run_command("rebuild fresh").exit_code == 0
    expect read_file("fresh/flows.csv") == read_file("out/flows.csv")
    expect listed_faults("fresh") == listed_faults()
    expect run_command("rebuild out")
      == summary(world.now.published_rows().size, world.now.rows().size, 0)

    // Whatever is still held back comes out in full.
    world.set_day(4)
    expect world.update_and_compare()
  })
}
