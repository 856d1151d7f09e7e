// The folder that a run keeps its state in and publishes to.
import bytes { Bytes }
import crc
import error
import io
import time { Date }
import ./calendar
import ./feed
import ./history { History }
import ./ledger { Ledger, Rows }
import ./report

// This is all in one file, so a crash can't leave the rows at one place in the feed and the
// position at another. The published files are only ever written from it.
pub data State {
  position: feed.Position,
  ledger: Ledger,
  history: History,
  // The date of the run that saved this, or none if its release saved no date. The ledger's rows
  // from this date on are held back, and no update may run on an earlier one.
  run_date: Date? = none,
}

pub State is Bytes {
  is_saved = true
  run_date as "held_from"  // This is its name in state.bin.
}

// Whether it has the log's readings up to its position, and no row that they wouldn't give.
pub spec fn State.follows(self, log: [feed.Entry]) -> Bool {
  @ledger.is_sound() and feed.has_readings_of(@ledger, log, @position.sequence)
}

pub fn State.new() -> State {
  claim every log: List<feed.Entry> { result.follows(log) }

  State { position: feed.Position {}, ledger: Ledger.new(), history: History.new() }
}

pub spec fn State.has_published_row(self, id: Text, date: Date) -> Bool {
  not calendar.is_held(date, @run_date) and @ledger.row_on(id, date) is not none
}

pub spec fn State.has_published_flow(self, id: Text, date: Date) -> Bool {
  not calendar.is_held(date, @run_date) and @ledger.has_flow_on(id, date)
}

// Whether these are all of the ledger's rows that aren't held back, and no others.
pub spec fn State.publishes(self, rows: Rows) -> Bool {
  every id: Text, date: Date {
    rows.get((id, date))
      == if calendar.is_held(date, @run_date) { none } else { @ledger.row_on(id, date) }
  }
}

// No other code decides which rows are published.
pub fn State.published_rows(self) -> Rows {
  claim @publishes(result)

  var rows = @ledger.rows()
  rows.retain((key, _) => not calendar.is_held(key.1, @run_date))
  rows
}

const checksum_size = 4

// Waits for any other run to finish with the folder.
pub fn lock(folder: Path) -> io.Lock {
  claim never uses files except [io.make_folders, io.lock]

  io.make_folders(folder)
  io.lock("{folder}/")
}

pub fn load(folder: Path) -> State {
  // It only starts afresh if neither the state nor the list of revised days is there.
  claim if succeeds {
    (any io.read(_, _) returned saved { decode(saved) is some(state) and identical(result, state) })
      or (io.read failed io.Error { reason: :missing, .. }
        and io.exists returned false
        and identical(result, State.new()))
  }

  claim never uses files except [io.read, io.exists]

  path: Path = "{folder}/state.bin"
  saved = io.read(path) catch io.Error { reason: :missing, .. } {
    // Starting again here would erase the list of revised days.
    if io.exists("{folder}/revised.csv") {
      fail error.other("{path} is missing: restore the folder, or start a new one")
    }

    return State.new()
  }

  decode(saved) else fail damaged(path)
}

// Unlike `load`, this never starts afresh. It needs no lock, since the state is saved all at once.
pub fn last_saved(folder: Path) -> State {
  claim if succeeds {
    any io.read(_, _) returned saved { decode(saved) is some(state) and identical(result, state) }
  }

  path: Path = "{folder}/state.bin"
  saved = io.read(path) catch io.Error { reason: :missing, .. } {
    fail error.other("{folder} has no saved run")
  }

  decode(saved) else fail damaged(path)
}

fn damaged(path: Path) -> error.Error {
  error.other("{path} is damaged: restore the folder, or start a new one")
}

// The state goes first, so a run that's cut short after it is finished by the next one. The flows
// go last, so nobody sees a changed flow that isn't on the list yet.
pub fn publish(folder: Path, state: State) {
  claim before io.save(_, contents, _) {
    io.save never failed and match io.save.calls.size {
      0 => contents == encode(state)
      1 => contents == report.revised(state.history.revisions).bytes
      else => contents == report.flows(state.published_rows()).bytes
    }
  }

  // Whatever the state holds, no line that's been published in the list is lost or changed.
  claim before io.save(_, _, _) {
    io.read failed io.Error { reason: :missing, .. }
      or (last io.read returned listed
        and report.revised(state.history.revisions).bytes.starts_with(listed))
  }

  claim if succeeds { io.save.calls.size == 3 and io.save never failed }
  claim never uses files except [io.read, io.save]

  path: Path = "{folder}/revised.csv"
  revised = report.revised(state.history.revisions)
  published = io.read(path) catch io.Error { reason: :missing, .. } { [] }
  if not revised.bytes.starts_with(published) {
    fail error.other(
      "{path} has lines that state.bin doesn't: restore the whole folder, or move that file away"
    )
  }

  io.save("{folder}/state.bin", encode(state))
  io.save(path, revised)
  io.save("{folder}/flows.csv", report.flows(state.published_rows()))
}

// Saved rows are trusted and not recomputed, so a checksum has to catch any damage to them.
fn encode(state: State) -> List<u8> {
  var saved = bytes.encode(state)
  saved.put_le32(crc.crc32(0, saved))
  saved
}

fn decode(saved: [u8]) -> State? {
  body = try saved.slice(0, saved.size - checksum_size)
  if saved.le32(body.size) != crc.crc32(0, body) { return none }
  bytes.try_decode<State>(body)
}

// The next run begins with just the state that this one saved.
pub proof fn state_reads_back(state: State) {
  claim if encode(state) returns saved {
    if decode(saved) returns found { found is some(loaded) and identical(loaded, state) }
  }

  maps_go_by_entries()
}
