// riverflow rebuild FOLDER
//
// Turns river gauge readings into daily flows. LEVELS_URL and RATINGS_URL say where the feed and
// the rating tables are.
import cli
import error
import io
import settings
import ./feed
import ./ledger { Ledger }
import ./rating_server
import ./report

// Publishes daily river flows, from the levels at LEVELS_URL and the tables at RATINGS_URL.
data Options { command: Command }

type Command =
  | rebuild(folder: cli.File)  // read the whole feed, and compute every day

Options is cli.Cli { command as "COMMAND" }

// The ways that a run can fail. Each one holds the message for the user.
type Failure = server(LogLine) | bad_setting(LogLine) | folder(LogLine)

table exit_code(failure: Failure) -> u8 {
  :server(_)      => 1
  :bad_setting(_) => 2
  :folder(_)      => 3
}

data Servers { levels: feed.Feed, ratings: rating_server.RatingServer }

fn configured_servers() -> Servers {
  levels = settings.url("LEVELS_URL") else fail error.other("LEVELS_URL isn't set")
  ratings = settings.url("RATINGS_URL") else fail error.other("RATINGS_URL isn't set")
  Servers { levels: feed.at(levels), ratings: rating_server.at(ratings) }
}

// Applies all that's new on both servers, and returns how many days that recomputed.
fn catch_up(servers: Servers, edit records: Ledger, edit position: feed.Position) -> Int {
  position = servers.levels.follow(position, change => records.apply(change)) catch e {
    fail match e {
      feed.Replaced(_) => Failure.server("the feed was replaced or rewound, so run a rebuild")
      error.Error(reason) => Failure.server("can't read the feed: {reason}")
    }
  }

  ratings = servers.ratings.ratings(records.station_ids()) catch e {
    fail Failure.server("can't get the ratings: {e}")
  }

  records.settle(ratings)
}

fn run(path: Path) {
  servers = configured_servers() catch e { fail Failure.bad_setting("{e}") }
  var records = Ledger.new(), position = feed.Position {}
  recomputed = catch_up(servers, edit records, edit position)
  rows = records.rows()
  {
    io.make_folders(path)
    io.save("{path}/flows.csv", report.flows(rows))
  } catch e {
    fail Failure.folder("{e}")
  }

  Console.print("days: {rows.size}, recomputed: {recomputed}")
}

fn main() -> u8 {
  options = cli.read<Options>("riverflow") catch e { return cli.report(e) }
  :rebuild(folder) = options.command
  run(folder.path()) catch failure {
    message = match failure {
      :server(line) | :bad_setting(line) | :folder(line) => line
    }

    return io.report(exit_code(failure), "riverflow: {message}")
  }

  0
}
