// Finds the published stations that have lost their rating, which an update refuses to believe. A
// station that's off the list has an empty rating, so one rule covers it and one that was emptied.
import time { Date }
import ./ledger { Ledger, Rows, rating_of }
import ./rating { Rating, is_emptied }

// Any of these stops an update. They're only told apart for its message.
pub type Loss = unlisted_with_flows | unlisted | emptied

// The stations that have a row in `published`, still have a reading, and have lost their rating.
// The ledger mustn't have been settled with these ratings yet, since it holds the old ones.
pub fn find(published: Rows, ledger: Ledger, ratings: Map<Text, Rating>) -> Map<Text, Loss> {
  claim every id: Text {
    result.has(id)
      == (has_row(published, id)
        and (any date: Date { not ledger.readings_on(id, date).is_empty() })
        and (is_emptied(ledger.rating_for(id), rating_of(ratings, id))
          or (has_flow(published, id) and not ratings.has(id))))
  }

  var lost = Map<Text, Loss>()
  for id, had_flow in stations_in(published) {
    loss = loss_of(ledger.last_rating(id), ratings.get(id), had_flow) else continue
    if ledger.has_readings(id) { lost[id] = loss }
  }

  lost
}

// `listed` is none for a station that's off the list.
fn loss_of(last: Rating, listed: Rating?, had_flow: Bool) -> Loss? {
  // Its flow took a zero and a table, so it has lost both.
  if listed is none and had_flow { return :unlisted_with_flows }
  if (listed else Rating.empty()).keeps_some_of_each(last) { return none }
  if listed is none { :unlisted } else { :emptied }
}

// Each station that has a row, and whether any of its rows has a flow.
fn stations_in(rows: Rows) -> Map<Text, Bool> {
  claim every id: Text { result.has(id) == has_row(rows, id) }
  claim every id: Text { (result.get(id) == true) == has_flow(rows, id) }

  var stations = Map<Text, Bool>()
  for (id, _), row in rows {
    invariant every other: Text {
      stations.has(other) == any key, _ in rows { not _rest.has(key) and key.0 == other }
    }

    invariant every other: Text {
      (stations.get(other) == true) == any key, done in rows {
        not _rest.has(key) and key.0 == other and done.outcome is :flow(_, _)
      }
    }

    edit any_flow = stations.get_or_insert(id, false)
    if row.outcome is :flow(_, _) { any_flow = true }
  }

  stations
}

pub spec fn has_row(rows: Rows, id: Text) -> Bool {
  any key, _ in rows { key.0 == id }
}

pub spec fn has_flow(rows: Rows, id: Text) -> Bool {
  any key, row in rows { key.0 == id and row.outcome is :flow(_, _) }
}
