// What a run of `update` or `rebuild` does.
import error
import settings
import time { Date }
import ./calendar
import ./daily
import ./failures { Failure }
import ./feed
import ./folder { State }
import ./history { History, is_recorded }
import ./ledger { Ledger, Rows, rating_of }
import ./lost_ratings
import ./rating { Rating, is_emptied }
import ./rating_server
import ./rebuilding { is_up_to_date, were_served }
import ./station

pub type Mode = update | rebuild

data Servers { levels: feed.Feed, ratings: rating_server.RatingServer }

pub fn run(mode: Mode, path: Path) {
  // Nothing is published unless both servers were read in full and the revisions were recorded.
  claim before folder.publish(_, _) {
    feed.Feed.follow returned _
      and rating_server.RatingServer.ratings returned _
      and Ledger.settle returned _
      and History.record returned _
  }

  // A run that fails on either server changes no file.
  claim if fails Failure.server(_) { folder.publish never called }

  // The clock is only refused if it's behind the saved date, and then no server is asked and no
  // file changes.
  claim if fails Failure.clock(_) {
    mode is :update
      and (last folder.load returned saved
        and last calendar.date_of returned today
        and saved.run_date is some(last_run)
        and today < last_run)
      and catch_up never called
      and folder.publish never called
  }

  // A run that succeeds has published, even with nothing new, so it finishes one that was cut
  // short.
  claim if succeeds { folder.publish returned _ }

  // The state is only read once the folder is locked.
  claim before folder.load(loaded) { folder.lock(loaded) returned _ }

  // The feed is followed from the saved position, and the one that it reaches is what's saved.
  claim before feed.Feed.follow(_, start, _) {
    mode is :rebuild or (last folder.load returned saved and start == saved.position)
  }

  claim before folder.publish(_, state) {
    last feed.Feed.follow returned reached and state.position == reached
  }

  // What's published depends only on what the servers hold, whether it's an update or a rebuild.
  claim before folder.publish(_, state) {
    last folder.load returned saved and every log: List<feed.Entry>, served: Map<Text, Rating> {
      if were_served(log, served) and (mode is :rebuild or saved.follows(log)) {
        is_up_to_date(state, log, served)
      }
    }
  }

  // No row is published for a day that hasn't ended.
  claim before folder.publish(_, state) {
    last calendar.date_of(now) returned _
      and every key, _ in state.published_rows() { calendar.has_ended(key.1, now) }
  }

  // Every day before today is published, with the row that all of its readings give.
  claim before folder.publish(_, state) {
    last calendar.date_of returned today and every id: Text, date: Date {
      if date < today {
        state.published_rows().get((id, date)) == state.ledger.row_on(id, date)
      }
    }
  }

  // Each run saves its date, and no update succeeds on a date before the saved one.
  claim before folder.publish(_, state) {
    last folder.load returned saved
      and last calendar.date_of returned today
      and state.run_date == today
      and if mode is :update and saved.run_date is some(last_run) { last_run <= today }
  }

  // An update never takes out a published day that still has a row, unless it was published by a
  // release that held nothing back.
  claim before folder.publish(_, state) {
    last folder.load returned saved
      and if mode is :update and saved.run_date is not none {
        every key, _ in saved.published_rows() {
          state.published_rows().get(key) == state.ledger.row_on(key.0, key.1)
        }
      }
  }

  // The clock is read once the folder is locked, and before the feed.
  claim before calendar.date_of(_) { folder.lock returned _ and feed.Feed.follow never called }

  // The list of revised days is kept, and gets the changes from the saved rows to the new ones.
  claim before folder.publish(_, state) {
    last folder.load returned saved
      and last calendar.date_of returned today
      and is_recorded(
        saved.history,
        state.history,
        saved.published_rows(),
        state.published_rows(),
        today,
      )
  }

  // An update never changes a published row because its station has lost all of its zeros or all
  // of its tables. If a published station has any row at all afterward, it has lost neither.
  claim before folder.publish(_, state) {
    mode is :rebuild
      or (last folder.load returned saved and every key, _ in saved.published_rows() {
        if any date: Date { state.ledger.row_on(key.0, date) is not none } {
          not is_emptied(saved.ledger.rating_for(key.0), state.ledger.rating_for(key.0))
        }
      })
  }

  // An update never blanks a published flow because its station is missing from the list.
  claim before folder.publish(_, state) {
    mode is :rebuild
      or (last folder.load returned saved and every served: Map<Text, Rating> {
        if rating_server.was_served(served) {
          every id: Text, date: Date {
            if saved.has_published_flow(id, date) and state.ledger.row_on(id, date) is not none {
              served.has(id)
            }
          }
        }
      })
  }

  // A feed with no changes never removes a published row, whichever command reads it.
  claim before folder.publish(_, _) {
    last folder.load returned saved and if feed.was_empty() { saved.published_rows().is_empty() }
  }

  // An update carries on from the saved rows, and never starts again.
  claim before catch_up(_, state) {
    mode is :rebuild or (last folder.load returned saved and identical(state, saved))
  }

  claim never uses files except [folder.lock, folder.load, folder.publish]

  // No day is worked out anywhere else, so the count that's printed is all of that work.
  claim never uses rating.Rating.convert except [daily.row]
  claim never uses daily.row except [station.Station.refresh]
  claim never uses station.Station.refresh except [Ledger.settle]
  claim Ledger.settle.calls.size <= 1

  // Readings only ever come from the feed.
  claim never uses Ledger.apply except [feed.Feed.read_page]

  servers = configured_servers() catch e { fail Failure.bad_setting("{e}") }
  _lock = folder.lock(path) catch e { fail Failure.folder("{e}") }
  var state = folder.load(path) catch e { fail Failure.folder("{e}") }

  // This comes after the wait for the lock, and before the feed is read. So a day is only published
  // from what the feed held once it had ended.
  today = calendar.date_of(Clock.now())
  if mode is :update and state.run_date is some(last_run) and today < last_run {
    fail failures.clock_set_back(today, last_run)
  }

  before = state.published_rows()
  recomputed = match mode {
    :update => catch_up(servers, edit state, before)
    :rebuild => {
      // It begins with no rows, so it accepts any list and any rating.
      state = State { ..State.new(), history: state.history }
      catch_up(servers, edit state, state.published_rows())
    }
  }

  is_feed_empty = state.position.is_at_start()
  if is_feed_empty and not before.is_empty() { fail failures.empty_feed() }

  state.run_date = today
  after = state.published_rows()
  revised = state.history.record(before, after, today)

  folder.publish(path, state) catch e { fail Failure.folder("{e}") }
  Console.print("days: {after.size}, recomputed: {recomputed}, revised: {revised}")
}

fn configured_servers() -> Servers {
  levels = settings.url("LEVELS_URL") else fail error.other("LEVELS_URL isn't set")
  ratings = settings.url("RATINGS_URL") else fail error.other("RATINGS_URL isn't set")
  Servers { levels: feed.at(levels), ratings: rating_server.at(ratings) }
}

// Applies all that's new on both servers, and returns how many days that recomputed. It's given the
// rows that the state had published, since a change clears its day's row.
fn catch_up(servers: Servers, edit state: State, published: Rows) -> Int {
  proved require published == state.published_rows()

  claim every log: List<feed.Entry>, served: Map<Text, Rating> {
    if succeeds and were_served(log, served) and (old state).follows(log) {
      is_up_to_date(state, log, served)
    }
  }

  claim identical(state.history, (old state).history)
  claim if succeeds { result == daily.row.calls.size }

  // It only succeeds if each station that had published a flow, and still has a reading, is listed.
  claim every served: Map<Text, Rating>, id: Text {
    if succeeds and rating_server.was_served(served) and must_be_listed(old state, state, id) {
      served.has(id)
    }
  }

  // It only succeeds if no station that had published a row, and still has a reading, has lost all
  // of its zeros or all of its tables.
  claim every id: Text {
    if succeeds and is_in_use(old state, state, id) {
      not is_emptied((old state).ledger.rating_for(id), state.ledger.rating_for(id))
    }
  }

  // Once both servers have been read, nothing else stops it.
  claim if fails and rating_server.RatingServer.ratings returned _ {
    any rating_server.RatingServer.ratings(_, _) returned listed {
      (any id: Text { must_be_listed(old state, state, id) and not listed.has(id) })
        or any id: Text {
          is_in_use(old state, state, id)
            and is_emptied((old state).ledger.rating_for(id), rating_of(listed, id))
        }
    }
  }

  state.position = servers.levels.follow(state.position, edit state.ledger) catch e {
    fail match e {
      feed.Replaced(_) => failures.replaced_feed()
      error.Error(reason) => Failure.server("can't read the feed: {reason}")
    }
  }

  ratings = servers.ratings.ratings(state.ledger.station_ids()) catch e {
    fail Failure.server("can't get the ratings: {e}")
  }

  lost = lost_ratings.find(published, state.ledger, ratings)
  if not lost.is_empty() { fail failures.ratings_lost(lost) }

  recomputed = state.ledger.settle(ratings)
  prove every served: Map<Text, Rating> {
    if rating_server.was_served(served) and (old state).ledger.is_sound() {
      state.ledger.is_settled(served)
    }
  } by {
    ledger.other_ratings_are_ignored(state.ledger, ratings, served)
  }

  recomputed
}

spec fn must_be_listed(was: State, now: State, id: Text) -> Bool {
  (any date: Date { was.has_published_flow(id, date) })
    and any date: Date { not now.ledger.readings_on(id, date).is_empty() }
}

spec fn is_in_use(was: State, now: State, id: Text) -> Bool {
  (any date: Date { was.has_published_row(id, date) })
    and any date: Date { not now.ledger.readings_on(id, date).is_empty() }
}
