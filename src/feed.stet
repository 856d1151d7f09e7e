// The first server: a numbered feed of readings, corrections and withdrawals.
import error
import json { Json }
import system
import time { Date }
import ./calendar
import ./ledger { Change, Ledger, have_same_ratings, have_same_readings, is_applied }
import ./rating { Meters }
import ./readings { Reading, Source, same_members_are_equal }
import ./rounding { Rounded }
import ./service { Service }

pub type Feed { api: Service }

pub type Sequence = Int where it >= 0

// How far a feed has been read. Its name is none until it has answered once.
pub data Position { feed: Text? = none, sequence: Sequence = 0 }

// Changes are numbered from 1, so only an empty feed is still here once it has been followed.
pub fn Position.is_at_start(self) -> Bool { @sequence == 0 }

// The feed isn't the one that the position refers to, so its numbers can't be trusted.
pub data Replaced {}

pub type StationId = Text where not it.is_empty(), "can't be empty"

data Page is Json { feed: Text, latest: Sequence, changes: List<Entry> }

pub type Entry = reading(ReadingEntry) | withdrawal(WithdrawalEntry)
Entry is Json { tag = :member("type") }

pub data ReadingEntry {
  sequence: Sequence,
  station: StationId,
  time: Moment,
  source: Source,
  level: Rounded,
}

pub data WithdrawalEntry { sequence: Sequence, station: StationId, time: Moment, source: Source }

pub fn at(url: Url) -> Feed { Feed { api: service.at(url) } }

// Applies each change after `start` in order, and returns the position that it reached. It stops at
// what was the latest change when it began, so that a busy feed can't keep it going forever.
pub fn Feed.follow(self, start: Position, edit ledger: Ledger) -> Position {
  // If the ledger had the feed's readings up to the old position, it has them up to the new one.
  claim every log: List<Entry> {
    if succeeds and was_served(log) and has_readings_of(old ledger, log, start.sequence) {
      has_readings_of(ledger, log, result.sequence)
    }
  }

  // It doesn't stop short, or mix the pages of two feeds.
  claim if succeeds {
    any Feed.fetch(_, _) returned page { page.latest <= result.sequence }
  }

  claim if succeeds {
    every Feed.fetch(_, _) returned page { result.feed == page.feed }
  }

  claim if succeeds { start.feed is none or result.feed == start.feed }
  claim if succeeds { (result.sequence == 0) == was_empty() }

  claim if (old ledger).is_sound() { ledger.is_sound() }
  claim have_same_ratings(old ledger, ledger)

  var position = start
  goal = @read_page(edit position, edit ledger)
  while position.sequence < goal {
    invariant if goal == 0 { position.sequence == 0 and was_empty() } else { not was_empty() }

    // The ledger and the position move together, a page at a time.
    invariant every log: List<Entry> {
      if was_served(log) and has_readings_of(old ledger, log, start.sequence) {
        has_readings_of(ledger, log, position.sequence)
      }
    }

    if @read_page(edit position, edit ledger) < goal { fail Replaced {} }
  }

  position
}

// Moves the position past one page, and returns the number of the feed's latest change.
fn Feed.read_page(self, edit position: Position, edit ledger: Ledger) -> Sequence {
  claim before Page.apply(page, _, _) { last Feed.fetch returned fetched and page == fetched }
  claim Page.apply.calls.size <= 1
  claim never uses Ledger.apply except [Page.apply]

  after = position.sequence
  page = @fetch(after)
  if position.feed is some(name) and name != page.feed { fail Replaced {} }
  if page.latest < after { fail Replaced {} }
  if page.changes.is_empty() and after < page.latest {
    fail error.other("it has changes up to {page.latest}, but sent none after {after}")
  }

  position = Position { feed: page.feed, sequence: page.apply(after, edit ledger) }
  page.latest
}

fn Feed.fetch(self, after: Sequence) -> Page {
  response = @api.get("/changes?after={after}")
  response.parse_json<Page>() catch e { fail first_unreadable(response.body, after) else e }
}

// Describes the first change that can't be read on a page that was refused, or returns none if the
// fault isn't in a change. It's lenient, so that a NaN or a repeated field is traced too.
fn first_unreadable(body: [u8], after: Sequence) -> error.Error? {
  options = json.Options { allow_duplicates: true }
  page = json.parse_with(json.make_strict(body, :null), options) catch _ { return none }
  var previous: Int = after
  for change in try page.at("changes").as_list() {
    sequence: Int? = change.at("sequence").decode<Int>() catch _ { none }
    if json.find_read_error<Entry>(change.json()) is some(fault) {
      field = system.unquoted_line(if fault.path.is_empty() { "it" } else { fault.path })
      station = change.at("station").as_text()
      name: LogLine = match sequence {
        some(number) => "change {number}"
        none => "the change after {previous}"
      }

      return unreadable(name, station, "{field} {fault.reason}")
    }

    previous = sequence else panic("a change that can be read has a number")
  }

  none
}

fn unreadable(change: LogLine, station: Str?, fault: LogLine) -> error.Error {
  if station is some(id) and not id.is_empty() {
    return error.other("{change} (station {id}): {fault}")
  }

  error.other("{change}: {fault}")
}

// Applies the page's changes, which have to follow `after`, and returns the number of the last.
fn Page.apply(self, after: Sequence, edit ledger: Ledger) -> Sequence {
  // Each change is applied once, in order, and as it was sent.
  claim before Ledger.apply(_, change) {
    @changes.get(Ledger.apply.calls.size) is some(entry) and is_sent_as(entry, change)
  }

  claim if succeeds { Ledger.apply.calls.size == @changes.size }
  claim if succeeds { result == after or after < result <= @latest }

  claim every log: List<Entry> {
    if succeeds and is_page_of(log, after, self) and has_readings_of(old ledger, log, after) {
      has_readings_of(ledger, log, result)
    }
  }

  claim if (old ledger).is_sound() { ledger.is_sound() }
  claim have_same_ratings(old ledger, ledger)

  var last = after
  for at, entry in @changes {
    invariant Ledger.apply.calls.size == at
    invariant last == if at == 0 { after } else { @changes[at - 1].sequence() }
    invariant every log: List<Entry> {
      if is_page_of(log, after, self) and has_readings_of(old ledger, log, after) {
        has_readings_of(ledger, log, last)
      }
    }

    (sequence, change) = entry.numbered_change()
    if not last < sequence <= @latest { fail error.other("change {sequence} is out of order") }
    spec was = ledger
    ledger.apply(change)
    prove every log: List<Entry> {
      if is_next(log, last, entry) and has_readings_of(was, log, last) {
        has_readings_of(ledger, log, sequence)
      }
    } by {
      one_more_change(log, last, entry, change, was, ledger)
    }

    last = sequence
  }

  last
}

fn Entry.numbered_change(self) -> (Sequence, Change) {
  claim if succeeds { result.0 == @sequence() and is_sent_as(self, result.1) }

  (sequence, station, time, source) = match self {
    :reading(sent) => (sent.sequence, sent.station, sent.time, sent.source)
    :withdrawal(sent) => (sent.sequence, sent.station, sent.time, sent.source)
  }

  level: Meters? = if self is :reading(sent) { Meters.units(sent.level.thousandths) } else { none }

  when = calendar.local_time(time) else {
    end: LogLine = if time < Moment.epoch() { "before the year 0" } else { "after the year 9999" }
    fail unreadable("change {sequence}", station, "time is {end}")
  }

  (sequence, Change { station, when, source, level })
}

// ## What following a feed means
// A log is all of the changes that a feed will ever have. The program never holds one.

// Whether every page that has been fetched so far came from this log.
pub spec fn was_served(log: [Entry]) -> Bool {
  every Feed.fetch(_, after) returned page { is_page_of(log, after, page) }
}

// Whether every page that has been fetched so far says that the feed has no changes at all.
pub spec fn was_empty() -> Bool {
  every Feed.fetch(_, _) returned page { page.latest == 0 }
}

// Whether the page has the log's next changes, with none left out. It may be any size.
spec fn is_page_of(log: [Entry], after: Int, page: Page) -> Bool {
  every i, entry in page.changes {
    is_next(log, if i == 0 { after } else { page.changes[i - 1].sequence() }, entry)
  }
}

spec fn is_next(log: [Entry], after: Int, entry: Entry) -> Bool {
  log.has(entry) and every other in log {
    other == entry or not after < other.sequence() <= entry.sequence()
  }
}

// Whether the ledger has the readings that stand after the log's changes up to this one, and no
// others.
pub spec fn has_readings_of(ledger: Ledger, log: [Entry], through: Int) -> Bool {
  opaque
  every id: Text, date: Date, reading: Reading {
    ledger.readings_on(id, date).has(reading) == stands(
      log,
      through,
      id,
      calendar.moment(date, reading.time),
      reading.source,
      reading.level,
    )
  }
}

// Whether the feed has sent this reading, and hasn't corrected or withdrawn it since.
spec fn stands(
  log: [Entry],
  through: Int,
  id: Text,
  time: Moment,
  source: Source,
  level: Meters,
) -> Bool {
  any entry in log {
    0 < entry.sequence() <= through
      and entry.names(id, time, source)
      and entry.level() == level
      and not any later in log {
        entry.sequence() < later.sequence() <= through and later.names(id, time, source)
      }
  }
}

spec fn is_sent_as(entry: Entry, change: Change) -> Bool {
  entry.names(
    change.station,
    calendar.moment(change.when.date, change.when.since_midnight),
    change.source,
  ) and entry.level() == change.level
}

spec fn Entry.names(self, id: Text, time: Moment, source: Source) -> Bool {
  match self {
    :reading(sent) => sent.station == id and sent.time == time and sent.source == source
    :withdrawal(sent) => sent.station == id and sent.time == time and sent.source == source
  }
}

spec fn Entry.sequence(self) -> Int {
  match self {
    :reading(sent) => sent.sequence
    :withdrawal(sent) => sent.sequence
  }
}

spec fn Entry.level(self) -> Meters? {
  match self {
    :reading(sent) => Meters.units(sent.level.thousandths)
    :withdrawal(_) => none
  }
}

// How a ledger got to a place in the log makes no difference to its readings.
pub proof fn same_log_gives_same_readings(a: Ledger, b: Ledger, log: [Entry], through: Int) {
  require has_readings_of(a, log, through), has_readings_of(b, log, through)
  claim have_same_readings(a, b)

  prove every id: Text, date: Date { a.readings_on(id, date) == b.readings_on(id, date) } by {
    same_members_are_equal(a.readings_on(id, date), b.readings_on(id, date))
  }
}

// `was_served` asks no more than README.md does: any run of a log's next changes is a page of it.
pub proof fn honest_pages_are_accepted(log: [Entry], after: Int, first: Size, page: Page) {
  require every i in 0..log.size {
    every j in 0..i { log[j].sequence() < log[i].sequence() }
  }

  require first <= log.size, every i, entry in log { (entry.sequence() > after) == (i >= first) }
  require page.changes.is_prefix_of(log[first..])
  claim is_page_of(log, after, page)
}

proof fn one_more_change(
  log: [Entry],
  last: Int,
  entry: Entry,
  change: Change,
  was: Ledger,
  now: Ledger,
) {
  require 0 <= last < entry.sequence(), is_next(log, last, entry), is_sent_as(entry, change)
  require has_readings_of(was, log, last), is_applied(was, now, change)
  claim has_readings_of(now, log, entry.sequence())

  prove every id: Text, date: Date, reading: Reading {
    now.readings_on(id, date).has(reading) == stands(
      log,
      entry.sequence(),
      id,
      calendar.moment(date, reading.time),
      reading.source,
      reading.level,
    )
  }
}
