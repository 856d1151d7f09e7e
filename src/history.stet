// The list of revised days. It only grows, so a user who skips some runs misses nothing.
import bytes { Bytes }
import time { Date }
import ./calendar { is_held }
import ./daily { Row }
import ./ledger { Rows }

// `before` is none for a day that was filled in late, and `after` for one that was removed.
pub data RevisedDay { station: Text, date: Date, before: Row?, after: Row? }

// The days that one run revised.
pub data Revision { made_on: Date, days: List<RevisedDay> }

// How far each station has got: the latest date that it has published and that isn't held back. A
// day that appears on or before that date is late, and one after it is news.
type Progress = Map<Text, Date>

pub type History {
  pub readonly revisions: List<Revision>,
  // How far each station had got when this was saved. A date here may now be held back, if the
  // clock has gone back or an earlier release published it early.
  published_through: Map<Text, Date>,
}

pub History is Bytes

pub fn History.new() -> History { History { revisions: [], published_through: Map() } }

// Adds a revision if going from one set of rows to the other revises any day, and returns how many
// days it revises.
pub fn History.record(edit self, before: Rows, after: Rows, today: Date) -> Size {
  claim is_recorded(old self, self, before, after, today)
  claim result
    == if @revisions == old @revisions { 0 } else { @revisions[@revisions.size - 1].days.size }

  // A day that's held back is only listed if it had been published, and one that was listed as
  // removed never comes back unseen.
  claim if result > 0 {
    every day in @revisions[@revisions.size - 1].days {
      day.date < today or before.has((day.station, day.date))
    }
  }

  claim every key, _ in after {
    if key.1 < today and not before.has(key) and was_removed(old @revisions, key) {
      result > 0 and is_on(@revisions[@revisions.size - 1].days, key)
    }
  }

  var progress = @progress(before, today)
  days = changed_days(before, after) + late_days(before, after, progress)
  if not days.is_empty() { @revisions.push(Revision { made_on: today, days }) }

  advance_by_rows(edit progress, after, today)
  save_progress(edit @published_through, progress)
  days.size
}

fn changed_days(before: Rows, after: Rows) -> List<RevisedDay> {
  claim has_no_repeats(result)
  claim every key, row in before { after.get(key) == row or is_on(result, key) }
  claim every day in result {
    is_true_change(day, before, after) and day.before is not none
  }

  var days = List<RevisedDay>()
  for key, row in before {
    invariant every day in days { not _rest.has((day.station, day.date)) }

    if after.get(key) != row {
      days.push(RevisedDay { station: key.0, date: key.1, before: row, after: after.get(key) })
    }
  }

  days
}

fn late_days(before: Rows, after: Rows, progress: Progress) -> List<RevisedDay> {
  claim has_no_repeats(result)
  claim every key, _ in after {
    if not before.has(key) and has_got_to(progress, key.0, key.1) { is_on(result, key) }
  }

  claim every day in result {
    is_true_change(day, before, after)
      and day.before is none
      and has_got_to(progress, day.station, day.date)
  }

  var days = List<RevisedDay>()
  for key, row in after {
    invariant every day in days { not _rest.has((day.station, day.date)) }

    if not before.has(key) and progress.get(key.0) is some(last) and key.1 <= last {
      days.push(RevisedDay { station: key.0, date: key.1, before: none, after: row })
    }
  }

  days
}

// ## How far each station has got

// How far each station had got before this run, whose old rows are `published`.
fn History.progress(self, published: Rows, today: Date) -> Progress {
  claim every id: Text, date: Date {
    has_got_to(result, id, date) == is_late(self, published, today, id, date)
  }

  var progress = Progress()
  for id, date in @published_through {
    invariant every other: Text, day: Date {
      has_got_to(progress, other, day)
        == (not _rest.has(other) and is_reached(@published_through, today, other, day))
    }

    advance(edit progress, id, date, today)
  }

  // That's usually the answer. But only one date is saved for a station, which may now be held
  // back, and a later one that was held back then may have ended since. So look at every day that
  // has been published, each of which is either still there or was listed as removed.
  advance_by_rows(edit progress, removed_rows(@revisions), today)
  advance_by_rows(edit progress, published, today)
  progress
}

// This only ever moves a station forward. A held date doesn't count, or one reading with a mistyped
// year would make every new day late.
fn advance(edit progress: Progress, id: Text, date: Date, today: Date) {
  claim every other: Text, day: Date {
    has_got_to(progress, other, day)
      == (has_got_to(old progress, other, day) or (other == id and day <= date < today))
  }

  if is_held(date, today) { return }
  edit last = progress.get_or_insert(id, date)
  if last < date { last = date }
}

fn advance_by_rows(edit progress: Progress, rows: Rows, today: Date) {
  claim every id: Text, date: Date {
    has_got_to(progress, id, date)
      == (has_got_to(old progress, id, date) or reaches(rows, today, id, date))
  }

  for (id, date), _ in rows {
    invariant every other: Text, day: Date {
      has_got_to(progress, other, day)
        == (has_got_to(old progress, other, day) or any key, _ in rows {
          not _rest.has(key) and key.0 == other and day <= key.1 < today
        })
    }

    advance(edit progress, id, date, today)
  }
}

// A saved date can move backward here, but only if it's held back. It then gives way to one that
// counts, and `progress` finds it again among the published or removed days once it has ended.
fn save_progress(edit saved: Map<Text, Date>, progress: Progress) {
  claim every id: Text { saved.get(id) == (progress.get(id) else (old saved).get(id)) }

  for id, last in progress { saved[id] = last }
}

fn removed_rows(revisions: [Revision]) -> Rows {
  claim every key: (Text, Date) { result.has(key) == was_removed(revisions, key) }

  var rows = Rows()
  for revision in revisions {
    for day in revision.days {
      if day.after is none and day.before is some(row) { rows[(day.station, day.date)] = row }
    }
  }

  rows
}

// ## What the list means
// These compare dates themselves, and don't call `is_held`, so that they can catch a slip there.

// Whether going from one history to the other records just this change of rows, and forgets
// nothing.
pub spec fn is_recorded(
  was: History,
  now: History,
  before: Rows,
  after: Rows,
  today: Date,
) -> Bool {
  is_listed = if now.revisions == was.revisions {
    lists_changes([], before, after, was, today)
  } else {
    now.revisions.size == was.revisions.size + 1
      and now.revisions[..was.revisions.size] == was.revisions
      and not now.revisions[was.revisions.size].days.is_empty()
      and lists_changes(now.revisions[was.revisions.size].days, before, after, was, today)
  }

  is_advanced = every id: Text, date: Date {
    is_reached(now.published_through, today, id, date)
      == (is_late(was, before, today, id, date) or reaches(after, today, id, date))
  }

  is_listed and is_advanced
}

spec fn has_got_to(progress: Progress, id: Text, date: Date) -> Bool {
  progress.get(id) is some(last) and date <= last
}

spec fn is_reached(published_through: Map<Text, Date>, today: Date, id: Text, date: Date) -> Bool {
  published_through.get(id) is some(last) and date <= last < today
}

spec fn reaches(rows: Rows, today: Date, id: Text, date: Date) -> Bool {
  any key, _ in rows { key.0 == id and date <= key.1 < today }
}

// Whether the station has published this date or a later one that has ended, either in these rows
// or before them.
spec fn is_late(history: History, rows: Rows, today: Date, id: Text, date: Date) -> Bool {
  is_reached(history.published_through, today, id, date)
    or reaches(rows, today, id, date)
    or any later: Date {
      date <= later < today and was_removed(history.revisions, (id, later))
    }
}

spec fn was_removed(revisions: [Revision], key: (Text, Date)) -> Bool {
  any revision in revisions {
    any day in revision.days { is_removal(day, key) }
  }
}

spec fn is_removal(day: RevisedDay, key: (Text, Date)) -> Bool {
  (day.station, day.date) == key and day.before is not none and day.after is none
}

// Whether the list has every published day that changed or disappeared and every late one, once
// each and with their true values, and has no other day.
spec fn lists_changes(
  days: [RevisedDay],
  before: Rows,
  after: Rows,
  history: History,
  today: Date,
) -> Bool {
  is_complete = every key, row in before { after.get(key) == row or is_on(days, key) }

  has_late_days = every key, _ in after {
    if not before.has(key) and is_late(history, before, today, key.0, key.1) { is_on(days, key) }
  }

  is_truthful = every day in days {
    is_true_change(day, before, after)
      and (day.before is not none or is_late(history, before, today, day.station, day.date))
  }

  is_complete and has_late_days and is_truthful and has_no_repeats(days)
}

spec fn is_true_change(day: RevisedDay, before: Rows, after: Rows) -> Bool {
  day.before == before.get((day.station, day.date))
    and day.after == after.get((day.station, day.date))
    and day.before != day.after
}

spec fn is_on(days: [RevisedDay], key: (Text, Date)) -> Bool {
  any day in days { (day.station, day.date) == key }
}

spec fn has_no_repeats(days: [RevisedDay]) -> Bool {
  every i in 0..days.size {
    every j in 0..i {
      days[i].station != days[j].station or days[i].date != days[j].date
    }
  }
}
