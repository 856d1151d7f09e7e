// What a run promises. These are the terms that its claims use, and none of them is ever run.
part of runner

// ## The folder

// Nothing is published unless both servers were read in full and the revisions were recorded.
spec fn has_done_every_step() -> Bool {
  feed.Feed.follow returned _
    and rating_server.RatingServer.ratings returned _
    and Ledger.settle returned _
    and History.record returned _
}

// ## The clock

// The clock is only refused if it's behind the saved date, and then no server is asked and no file
// changes.
spec fn was_stopped_by_earlier_date(mode: Mode) -> Bool {
  mode is :update
    and (last folder.load returned saved
      and last calendar.date_of returned today
      and saved.run_date is some(last_run)
      and today < last_run)
    and catch_up never called
    and folder.publish never called
}

// Each run saves its date, and no update succeeds on a date before the saved one.
spec fn is_dated_in_order(mode: Mode, state: State) -> Bool {
  last folder.load returned saved
    and last calendar.date_of returned today
    and state.run_date == today
    and if mode is :update and saved.run_date is some(last_run) { last_run <= today }
}

spec fn publishes_only_ended_days(state: State) -> Bool {
  last calendar.date_of(now) returned _
    and every key, _ in state.published_rows() { calendar.has_ended(key.1, now) }
}

// Every day before today is published, with the row that all of its readings give.
spec fn publishes_every_ended_day(state: State) -> Bool {
  last calendar.date_of returned today and every id: Text, date: Date {
    if date < today {
      state.published_rows().get((id, date)) == state.ledger.row_on(id, date)
    }
  }
}

// An update never takes out a published day that still has a row, unless it was published by a
// release that held nothing back.
spec fn holds_no_published_day_back(mode: Mode, state: State) -> Bool {
  last folder.load returned saved
    and if mode is :update and saved.run_date is not none {
      every key, _ in saved.published_rows() {
        state.published_rows().get(key) == state.ledger.row_on(key.0, key.1)
      }
    }
}

// ## The servers

spec fn is_saved_position(position: feed.Position) -> Bool {
  last folder.load returned saved and position == saved.position
}

spec fn is_reached_position(position: feed.Position) -> Bool {
  last feed.Feed.follow returned reached and position == reached
}

// What's published depends only on what the servers hold, whether it's an update or a rebuild.
spec fn matches_the_servers(mode: Mode, state: State) -> Bool {
  last folder.load returned saved and every log: List<feed.Entry>, served: Map<Text, Rating> {
    if were_served(log, served) and (mode is :rebuild or saved.follows(log)) {
      is_up_to_date(state, log, served)
    }
  }
}

// ## The rows that had been published

// The list of revised days is kept, and gets the changes from the saved rows to the new ones.
spec fn lists_every_revision(state: State) -> Bool {
  last folder.load returned saved
    and last calendar.date_of returned today
    and is_recorded(
      saved.history,
      state.history,
      saved.published_rows(),
      state.published_rows(),
      today,
    )
}

// No published row changes because its station has lost all of its zeros or all of its tables. If a
// published station has any row at all afterward, it has lost neither.
spec fn keeps_zeros_and_tables(state: State) -> Bool {
  last folder.load returned saved and every key, _ in saved.published_rows() {
    if any date: Date { state.ledger.row_on(key.0, date) is not none } {
      not is_emptied(saved.ledger.rating_for(key.0), state.ledger.rating_for(key.0))
    }
  }
}

// No published flow is blanked because its station is missing from the list.
spec fn blanks_no_unlisted_flow(state: State) -> Bool {
  last folder.load returned saved and every served: Map<Text, Rating> {
    if rating_server.was_served(served) {
      every id: Text, date: Date {
        if saved.has_published_flow(id, date) and state.ledger.row_on(id, date) is not none {
          served.has(id)
        }
      }
    }
  }
}

spec fn loses_no_row_to_an_empty_feed() -> Bool {
  last folder.load returned saved and if feed.was_empty() { saved.published_rows().is_empty() }
}

// Whether a station had published a flow, and still has a reading.
spec fn must_be_listed(was: State, now: State, id: Text) -> Bool {
  (any date: Date { was.has_published_flow(id, date) })
    and any date: Date { not now.ledger.readings_on(id, date).is_empty() }
}

// The same for a row, with or without a flow.
spec fn is_in_use(was: State, now: State, id: Text) -> Bool {
  (any date: Date { was.has_published_row(id, date) })
    and any date: Date { not now.ledger.readings_on(id, date).is_empty() }
}

// `lost_ratings.find` goes by the published rows, and the two terms above by the state.
proof fn published_rows_show_stations(state: State, rows: Rows) {
  require state.publishes(rows)
  claim every id: Text {
    lost_ratings.has_row(rows, id) == any date: Date { state.has_published_row(id, date) }
  }

  claim every id: Text {
    lost_ratings.has_flow(rows, id) == any date: Date { state.has_published_flow(id, date) }
  }
}

// ## Recomputing

// An update carries on from the saved rows, and never starts again.
spec fn is_saved_state(state: State) -> Bool {
  last folder.load returned saved and identical(state, saved)
}
