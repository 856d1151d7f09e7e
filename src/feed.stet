// The first server: a numbered feed of readings, corrections and withdrawals.
import error
import json { Json }
import web
import ./calendar
import ./ledger { Change }
import ./rating { Meters }
import ./readings { Source }

pub type Feed { api: web.Client }

pub type Sequence = Int where it >= 0

// How far a feed has been read. Its name is none until it has answered once.
pub data Position { feed: Text? = none, sequence: Sequence = 0 }

// The feed isn't the one that the position refers to, so its numbers can't be trusted.
pub data Replaced {}

type StationId = Text where not it.is_empty(), "can't be empty"

data Page is Json { feed: Text, latest: Sequence, changes: List<Entry> }

type Entry = reading(ReadingEntry) | withdrawal(WithdrawalEntry)
Entry is Json { tag = :member("type") }

data ReadingEntry {
  sequence: Sequence,
  station: StationId,
  time: Moment,
  source: Source,
  level: Meters,
}

data WithdrawalEntry { sequence: Sequence, station: StationId, time: Moment, source: Source }

pub fn at(url: Url) -> Feed {
  Feed { api: web.Client { site: web.site(url), timeout: 60s, retry: web.Retry {} } }
}

// Passes on each change after `start` in order, and returns the position that it reached. It stops
// at what was the latest change when it began, so that a busy feed can't keep it going forever.
pub fn Feed.follow(self, start: Position, apply: fn(Change)) -> Position {
  var position = start
  goal = @read_page(edit position, apply)
  while position.sequence < goal {
    if @read_page(edit position, apply) < goal { fail Replaced {} }
  }

  position
}

// Moves the position past one page, and returns the number of the feed's latest change.
fn Feed.read_page(self, edit position: Position, apply: fn(Change)) -> Sequence {
  after = position.sequence
  page = @api.get_json<Page>("/changes?after={after}")
  if position.feed is some(name) and name != page.feed { fail Replaced {} }
  if page.latest < after { fail Replaced {} }
  if page.changes.is_empty() and after < page.latest {
    fail error.other("it has changes up to {page.latest}, but sent none after {after}")
  }

  position.feed = page.feed
  for entry in page.changes {
    (sequence, change) = entry.numbered_change()
    if not position.sequence < sequence <= page.latest {
      fail error.other("change {sequence} is out of order")
    }

    apply(change)
    position.sequence = sequence
  }

  page.latest
}

fn Entry.numbered_change(self) -> (Sequence, Change) {
  (sequence, station, time, source) = match self {
    :reading(sent) => (sent.sequence, sent.station, sent.time, sent.source)
    :withdrawal(sent) => (sent.sequence, sent.station, sent.time, sent.source)
  }

  level: Meters? = if self is :reading(sent) { sent.level } else { none }

  when = calendar.local_time(time) else fail error.other("change {sequence} is before the year 0")
  (sequence, Change { station, when, source, level })
}
