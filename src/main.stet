// riverflow update FOLDER
// riverflow rebuild FOLDER
// riverflow faults FOLDER
//
// Turns river gauge readings into daily flows. LEVELS_URL and RATINGS_URL say where the feed and
// the rating tables are.
import cli
import io
import ./failures { Failure }
import ./folder
import ./report
import ./runner
import ./screening { Fault }

// Publishes daily river flows, from the levels at LEVELS_URL and the tables at RATINGS_URL.
data Options { command: Command }

type Command =
  | update(folder: cli.File)   // read what's new, and recompute the days that it affects
  | rebuild(folder: cli.File)  // read the whole feed, and compute every day
  | faults(folder: cli.File)   // print the sensors' faults, as of the last saved run

Options is cli.Cli { command as "COMMAND" }

fn print_faults(path: Path) {
  // It asks no server, and creates and changes nothing.
  claim never uses network
  claim never uses files except [io.read]

  // What it lists for a station is that station's faults in the saved state.
  claim before report.faults(id, list) {
    last folder.last_saved returned saved
      and every fault: Fault { list.has(fault) == saved.ledger.has_fault(id, fault) }
  }

  state = folder.last_saved(path) catch e { fail Failure.folder("{e}") }

  // A station at a time, since years of readings can all be out of range.
  io.with_stdout(add => {
    add(report.faults_header)
    for id in state.ledger.station_ids().sorted() {
      add(report.faults(id, state.ledger.faults_of(id)))
    }
  }) catch e {
    fail Failure.output("can't print the faults: {e}")
  }
}

fn carry_out(command: Command) {
  match command {
    :update(named) => runner.run(:update, named.path())
    :rebuild(named) => runner.run(:rebuild, named.path())
    :faults(named) => print_faults(named.path())
  }
}

fn main() -> u8 {
  options = cli.read<Options>("riverflow") catch e { return cli.report(e) }
  carry_out(options.command) catch failure {
    return io.report(failures.exit_code(failure), "riverflow: {failure.message()}")
  }

  0
}
