// The list of revised days. It only grows, so a user who skips some runs misses nothing.
import bytes { Bytes }
import time { Date }
import ./daily { Row }
import ./ledger { Rows }

// `before` is none for a day that was filled in late, and `after` for one that was removed.
pub data RevisedDay { station: Text, date: Date, before: Row?, after: Row? }

// The days that one run revised.
pub data Revision { made_on: Date, days: List<RevisedDay> }

pub type History {
  pub readonly revisions: List<Revision>,
  // The last date that each station has ever published. A day after it is news, and not a revision.
  published_through: Map<Text, Date>,
}

pub History is Bytes

pub fn History.new() -> History { History { revisions: [], published_through: Map() } }

// Adds a revision if going from one set of rows to the other revises any day, and returns how many
// days it revises.
pub fn History.record(edit self, before: Rows, after: Rows, today: Date) -> Size {
  claim if result == 0 {
    @revisions == old @revisions and lists_changes([], before, after)
  } else {
    @revisions.size == (old @revisions).size + 1
      and @revisions[..@revisions.size - 1] == old @revisions
      and lists_changes(@revisions[@revisions.size - 1].days, before, after)
  }

  days = revised_days(before, after, @published_through)
  for (id, date), _ in after {
    edit last = @published_through.get_or_insert(id, date)
    last = max(last, date)
  }

  if not days.is_empty() { @revisions.push(Revision { made_on: today, days }) }
  days.size
}

// Whether the list has every published day that changed or disappeared, and only true changes.
pub spec fn lists_changes(days: [RevisedDay], before: Rows, after: Rows) -> Bool {
  is_complete = every key, row in before {
    after.get(key) == row or any day in days { (day.station, day.date) == key }
  }

  is_truthful = every day in days {
    day.before == before.get((day.station, day.date))
      and day.after == after.get((day.station, day.date))
      and day.before != day.after
  }

  is_complete and is_truthful
}

fn revised_days(before: Rows, after: Rows, published_through: Map<Text, Date>) -> List<RevisedDay> {
  claim lists_changes(result, before, after)

  var days = List<RevisedDay>()
  for key, row in before {
    if after.get(key) != row {
      days.push(RevisedDay { station: key.0, date: key.1, before: row, after: after.get(key) })
    }
  }

  for key, row in after {
    if not before.has(key) and published_through.get(key.0) is some(last) and key.1 <= last {
      days.push(RevisedDay { station: key.0, date: key.1, before: none, after: row })
    }
  }

  days
}
