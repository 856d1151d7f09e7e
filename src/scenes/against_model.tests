// Runs generated histories through the program and the slow model, and compares every answer.
import server/scenarios { Behavior, Peers, read_file, run_command, set_peer, set_peer_behavior }
import /src/helpers { at }
import /src/rating
import ./support/model { Lag, Level, Model, Part, Shift, Site, Slot, Survey, Tick, Today }
import ./support/ratings { without }
import ./support/runs { lines_of, listed_faults, refusal, set_clock, summary, with_servers }
import ./support/servers { FakeServers }

with scenarios, Peers = FakeServers.new()

// `correct` and `read_again` pick one of the readings that stand, since a random slot would seldom
// have one. `read_again` takes another reading at the same moment, in the other way, and
// `read_nearby` does so in the same tick or the next one either way, so that it's often a check.
// `next_day` updates on both sides of a midnight, and `set_day` may put the clock back.
type Step =
  | read(Slot, Level)
  | read_all_day(Site, Level, List<Lag>)
  | read_again(pick: u8, Level)
  | read_nearby(pick: u8, Shift, Lag, Level)
  | correct(pick: u8, Level?)
  | survey(Site, Survey?)
  | empty(Site, Part)
  | lose_feed
  | next_day
  | set_day(Today)
  | update
  | rebuild

// What the servers hold now and held at the last update, and what the updates have published.
data World {
  now: Model = Model {},
  updated: Model = Model { today: 1 },
  corrected_days: Set<Text> = Set(),
  published_days: Set<Text> = Set(),
  revision_count: Int = 0,
  revised: List<Text> = [],
}

fn World.send_level(edit self, slot: Slot, level: Level?) {
  source = if slot.is_manual { "manual" } else { "automatic" }
  meters = level.map(found => rating.Meters.units(found.total()))
  Peers.send(slot.site.name, model.moment(slot.time()), source, meters)
  if @now.levels.get(slot) != level { _ = @corrected_days.add(slot.day()) }
  if level is some(n) { @now.levels[slot] = n } else { _ = @now.levels.swap_remove(slot) }
}

fn World.send_survey(edit self, site: Site, survey: Survey?) {
  for part in Part.all { _ = @now.emptied.swap_remove((site, part)) }
  if survey is some(found) {
    @now.surveys[site] = found
    Peers.set_rating(site.name, found.json())
  } else {
    _ = @now.surveys.swap_remove(site)
    Peers.drop_rating(site.name)
  }
}

// The list stays empty until the station's next survey.
fn World.empty(edit self, site: Site, part: Part) {
  survey = @now.surveys.get(site) else return
  _ = @now.emptied.add((site, part))
  lists = Part.all.filter(each => @now.emptied.has((site, each))).map(each => each.name)
  Peers.set_rating(site.name, without(lists, survey.json()))
}

fn World.set_day(edit self, today: Today) {
  @now.today = today
  set_clock(at("03-0{today}T00:00"))
}

fn World.standing(self, pick: u8) -> Slot? {
  if @now.levels.is_empty() { none } else { @now.levels.keys()[Int(pick) % @now.levels.size] }
}

// Returns whether the update was accepted.
fn World.update_and_compare(edit self) -> Bool {
  if @now.today < @updated.today {
    message = refusal("update", 2)
    expect [@now.today, @updated.today].all(day => message.contains("2026-03-0{day}"))
    return false
  }

  missing = @now.missing_from_list(@updated)
  at_fault = if missing.is_empty() { @now.emptied_sites(@updated) } else { missing }
  if at_fault.is_empty() {
    @run_and_compare("update out", @now.affected_days(@updated, @corrected_days).size)
    return true
  }

  message = refusal("update", 1)
  expect at_fault.any(site => message.contains(site.name))
  expect message.contains(" {at_fault.size} station") and message.contains("mend the server")
  false
}

fn World.rebuild_and_compare(edit self) { @run_and_compare("rebuild out", @now.rows().size) }

// For a while, the feed has a new name and no changes.
fn World.lose_feed(edit self) {
  set_peer_behavior("levels", Behavior { body: `{"feed": "new", "latest": 0, "changes": []}` })
  _ = refusal("update", if @now.today < @updated.today { 2 } else { 1 })
  if not @updated.published_rows().is_empty() {
    _ = refusal("rebuild", 1)
    set_peer("levels", :ok)
    return
  }

  levels = replace(edit @now.levels, Map())
  @rebuild_and_compare()
  @now.levels = levels
  set_peer("levels", :ok)
  @rebuild_and_compare()
}

fn World.run_and_compare(edit self, command: Str, recomputed: Int) {
  rows = @now.published_rows()
  lines = @now.revised(@updated, @published_days)
  if not lines.is_empty() { @revision_count += 1 }
  for line in lines {
    @revised.push("{@revision_count},2026-03-0{@now.today},{line}")
  }

  expect run_command(command) == summary(rows.size, recomputed, lines.size)
  expect lines_of("out/flows.csv") == rows.map((day, row) => "{day},{row}")
  expect lines_of("out/revised.csv") == @revised
  expect listed_faults() == @now.faults()

  @updated = @now
  @corrected_days.clear()
  @published_days.extend(rows.keys())
}

test "every update matches the model, and the last matches a rebuild" (
  first_survey: Survey,
  steps: List<Step>,
) {
  set_time_limit(120s)
  with_servers(() => {
    var world = World {}
    world.set_day(each(1, 4))
    expect world.update_and_compare()
    for site in Site.all { world.send_survey(site, first_survey) }

    for step in steps {
      match step {
        :read(slot, level) => world.send_level(slot, level)
        :read_all_day(site, level, lags) => for tick in 12..24 {
          lag = lags.get(tick - 12) else Lag.prompt
          world.send_level(Slot { site, tick, lag, is_manual: false }, level)
        }
        :read_again(pick, level) => if world.standing(pick) is some(slot) {
          world.send_level(Slot { ..slot, is_manual: not slot.is_manual }, level)
        }
        :read_nearby(pick, shift, lag, level) => if world.standing(pick) is some(slot) {
          tick = Tick.of(slot.tick + shift - 1) else slot.tick
          world.send_level(Slot { ..slot, tick, lag, is_manual: not slot.is_manual }, level)
        }
        :correct(pick, level) => if world.standing(pick) is some(slot) {
          world.send_level(slot, level)
        }
        :survey(site, survey) => world.send_survey(site, survey)
        :empty(site, part) => world.empty(site, part)
        :lose_feed => world.lose_feed()
        :next_day => if Today.of(world.now.today + 1) is some(tomorrow) {
          _ = world.update_and_compare()
          world.set_day(tomorrow)
          _ = world.update_and_compare()
        }
        :set_day(today) => world.set_day(today)
        :update => { _ = world.update_and_compare() }
        :rebuild => world.rebuild_and_compare()
      }
    }

    // It takes a rebuild to retire a station or go back a day. The update after it is accepted.
    if not world.update_and_compare() {
      world.rebuild_and_compare()
      expect world.update_and_compare()
    }

    expect run_command("rebuild fresh").exit_code == 0
    expect read_file("fresh/flows.csv") == read_file("out/flows.csv")
    expect listed_faults("fresh") == listed_faults()
    expect run_command("rebuild out")
      == summary(world.now.published_rows().size, world.now.rows().size, 0)

    // Whatever is still held back comes out in full.
    world.set_day(4)
    expect world.update_and_compare()
  })
}
