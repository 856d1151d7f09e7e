// What a run of `update` or `rebuild` does. runner_rules.stet defines the terms in its claims.
part runner_rules

import error
import settings
import time { Date }
import ./calendar
import ./daily
import ./failures { Failure }
import ./feed
import ./folder { State }
import ./history { History, is_recorded }
import ./ledger { Ledger, Rows, rating_of }
import ./lost_ratings
import ./rating { Rating, is_emptied }
import ./rating_server
import ./rebuilding { is_up_to_date, were_served }
import ./station

pub type Mode = update | rebuild

data Servers { levels: feed.Feed, ratings: rating_server.RatingServer }

// Loads the folder's state, catches up with both servers, lists the days that this revises, and
// publishes those that have ended.
pub fn run(mode: Mode, path: Path) {
  // The folder.
  claim before folder.load(loaded) { folder.lock(loaded) returned _ }
  claim before folder.publish(_, _) { has_done_every_step() }
  claim if fails Failure.server(_) { folder.publish never called }
  claim if succeeds { folder.publish returned _ }  // So it finishes a run that was cut short.
  claim never uses files except [folder.lock, folder.load, folder.publish]

  // The clock.
  claim before calendar.date_of(_) { folder.lock returned _ and feed.Feed.follow never called }
  claim if fails Failure.clock(_) { was_stopped_by_earlier_date(mode) }
  claim before folder.publish(_, state) { is_dated_in_order(mode, state) }
  claim before folder.publish(_, state) { publishes_only_ended_days(state) }
  claim before folder.publish(_, state) { publishes_every_ended_day(state) }
  claim before folder.publish(_, state) { holds_no_published_day_back(mode, state) }

  // The servers.
  claim before feed.Feed.follow(_, start, _) { mode is :rebuild or is_saved_position(start) }
  claim before folder.publish(_, state) { is_reached_position(state.position) }
  claim before folder.publish(_, state) { matches_the_servers(mode, state) }
  claim never uses Ledger.apply except [feed.Feed.read_page]  // Readings only come from the feed.

  // The rows that had been published.
  claim before folder.publish(_, state) { lists_every_revision(state) }
  claim before folder.publish(_, state) { mode is :rebuild or keeps_zeros_and_tables(state) }
  claim before folder.publish(_, state) { mode is :rebuild or blanks_no_unlisted_flow(state) }
  claim before folder.publish(_, _) { loses_no_row_to_an_empty_feed() }

  // Recomputing. No day is worked out anywhere else, so the count that's printed is all that work.
  claim before catch_up(_, state, _) { mode is :rebuild or is_saved_state(state) }
  claim never uses rating.Rating.convert except [daily.row]
  claim never uses daily.row except [station.Station.refresh]
  claim never uses station.Station.refresh except [Ledger.settle]
  claim Ledger.settle.calls.size <= 1

  servers = configured_servers() catch e { fail Failure.bad_setting("{e}") }
  _lock = folder.lock(path) catch e { fail Failure.folder("{e}") }
  var state = folder.load(path) catch e { fail Failure.folder("{e}") }

  // This comes after the wait for the lock, and before the feed is read. So a day is only published
  // from what the feed held once it had ended.
  today = calendar.date_of(Clock.now())
  if mode is :update and state.run_date is some(last_run) and today < last_run {
    fail failures.clock_set_back(today, last_run)
  }

  before = state.published_rows()
  recomputed = match mode {
    :update => catch_up(servers, edit state, before)
    :rebuild => {
      // It begins with no rows, so it accepts any list and any rating.
      state = State { ..State.new(), history: state.history }
      catch_up(servers, edit state, state.published_rows())
    }
  }

  is_feed_empty = state.position.is_at_start()
  if is_feed_empty and not before.is_empty() { fail failures.empty_feed() }

  state.run_date = today
  after = state.published_rows()
  revised = state.history.record(before, after, today)

  folder.publish(path, state) catch e { fail Failure.folder("{e}") }
  Console.print("days: {after.size}, recomputed: {recomputed}, revised: {revised}")
}

fn configured_servers() -> Servers {
  levels = settings.url("LEVELS_URL") else fail error.other("LEVELS_URL isn't set")
  ratings = settings.url("RATINGS_URL") else fail error.other("RATINGS_URL isn't set")
  Servers { levels: feed.at(levels), ratings: rating_server.at(ratings) }
}

// Applies all that's new on both servers, and returns how many days that recomputed. It's given the
// rows that the state had published, since a change clears its day's row.
fn catch_up(servers: Servers, edit state: State, published: Rows) -> Int {
  proved require state.publishes(published)

  claim every log: List<feed.Entry>, served: Map<Text, Rating> {
    if succeeds and were_served(log, served) and (old state).follows(log) {
      is_up_to_date(state, log, served)
    }
  }

  claim identical(state.history, (old state).history)
  claim if succeeds { result == daily.row.calls.size }

  // It only succeeds if each station that had published a flow, and still has a reading, is listed.
  claim every served: Map<Text, Rating>, id: Text {
    if succeeds and rating_server.was_served(served) and must_be_listed(old state, state, id) {
      served.has(id)
    }
  }

  // It only succeeds if no station that had published a row, and still has a reading, has lost all
  // of its zeros or all of its tables.
  claim every id: Text {
    if succeeds and is_in_use(old state, state, id) {
      not is_emptied((old state).ledger.rating_for(id), state.ledger.rating_for(id))
    }
  }

  // Once both servers have been read, nothing else stops it.
  claim if fails and rating_server.RatingServer.ratings returned _ {
    any rating_server.RatingServer.ratings(_, _) returned listed {
      (any id: Text { must_be_listed(old state, state, id) and not listed.has(id) })
        or any id: Text {
          is_in_use(old state, state, id)
            and is_emptied((old state).ledger.rating_for(id), rating_of(listed, id))
        }
    }
  }

  state.position = servers.levels.follow(state.position, edit state.ledger) catch e {
    fail match e {
      feed.Replaced(_) => failures.replaced_feed()
      error.Error(reason) => Failure.server("can't read the feed: {reason}")
    }
  }

  ratings = servers.ratings.ratings(state.ledger.station_ids()) catch e {
    fail Failure.server("can't get the ratings: {e}")
  }

  lost = lost_ratings.find(published, state.ledger, ratings)
  proof published_rows_show_stations(old state, published)
  if not lost.is_empty() { fail failures.ratings_lost(lost) }

  recomputed = state.ledger.settle(ratings)
  prove every served: Map<Text, Rating> {
    if rating_server.was_served(served) and (old state).ledger.is_sound() {
      state.ledger.is_settled(served)
    }
  } by {
    ledger.other_ratings_are_ignored(state.ledger, ratings, served)
  }

  recomputed
}
