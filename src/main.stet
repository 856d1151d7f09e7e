// riverflow update FOLDER
// riverflow rebuild FOLDER
//
// Turns river gauge readings into daily flows. LEVELS_URL and RATINGS_URL say where the feed and
// the rating tables are.
import cli
import error
import io
import settings
import ./calendar
import ./daily
import ./feed
import ./folder { State }
import ./history { History }
import ./ledger { Ledger }
import ./rating
import ./rating_server
import ./station

// Publishes daily river flows, from the levels at LEVELS_URL and the tables at RATINGS_URL.
data Options { command: Command }

type Command =
  | update(folder: cli.File)   // read what's new, and recompute the days that it affects
  | rebuild(folder: cli.File)  // read the whole feed, and compute every day

Options is cli.Cli { command as "COMMAND" }

// The ways that a run can fail. Each one holds the message for the user.
type Failure = server(LogLine) | bad_setting(LogLine) | folder(LogLine)

table exit_code(failure: Failure) -> u8 {
  :server(_)      => 1
  :bad_setting(_) => 2
  :folder(_)      => 3
}

data Servers { levels: feed.Feed, ratings: rating_server.RatingServer }

fn configured_servers() -> Servers {
  levels = settings.url("LEVELS_URL") else fail error.other("LEVELS_URL isn't set")
  ratings = settings.url("RATINGS_URL") else fail error.other("RATINGS_URL isn't set")
  Servers { levels: feed.at(levels), ratings: rating_server.at(ratings) }
}

// Applies all that's new on both servers, and returns how many days that recomputed.
fn catch_up(servers: Servers, edit state: State) -> Int {
  state.position = servers.levels.follow(state.position, edit state.ledger) catch e {
    fail match e {
      feed.Replaced(_) => Failure.server("the feed was replaced or rewound, so run a rebuild")
      error.Error(reason) => Failure.server("can't read the feed: {reason}")
    }
  }

  ratings = servers.ratings.ratings(state.ledger.station_ids()) catch e {
    fail Failure.server("can't get the ratings: {e}")
  }

  state.ledger.settle(ratings)
}

fn run(command: Command) {
  // Nothing is published unless both servers were read in full and the revisions were recorded.
  claim before folder.publish(_, _) {
    feed.Feed.follow returned _
      and rating_server.RatingServer.ratings returned _
      and Ledger.settle returned _
      and History.record returned _
  }

  claim never uses files except [folder.lock, folder.load, folder.publish]

  // No day is worked out anywhere else, so the count that's printed is all of that work.
  claim never uses rating.Rating.convert except [daily.row]
  claim never uses daily.row except [station.Station.refresh]
  claim never uses station.Station.refresh except [Ledger.settle]

  servers = configured_servers() catch e { fail Failure.bad_setting("{e}") }
  path = match command {
    :update(named) | :rebuild(named) => named.path()
  }

  _lock = folder.lock(path) catch e { fail Failure.folder("{e}") }
  var state = folder.load(path) catch e { fail Failure.folder("{e}") }

  before = state.ledger.rows()
  if command is :rebuild(_) { state = State { ..State.new(), history: state.history } }
  recomputed = catch_up(servers, edit state)
  after = state.ledger.rows()
  revised = state.history.record(before, after, calendar.date_of(Clock.now()))

  folder.publish(path, state) catch e { fail Failure.folder("{e}") }
  Console.print("days: {after.size}, recomputed: {recomputed}, revised: {revised}")
}

fn main() -> u8 {
  options = cli.read<Options>("riverflow") catch e { return cli.report(e) }
  run(options.command) catch failure {
    message = match failure {
      :server(line) | :bad_setting(line) | :folder(line) => line
    }

    return io.report(exit_code(failure), "riverflow: {message}")
  }

  0
}
