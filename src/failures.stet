// The ways that a command can fail, with their exit codes and the wording of each refusal.
import system
import time { Date }
import ./lost_ratings { Loss }

// Each case holds the message for the user.
pub type Failure =
  | server(LogLine)
  | bad_setting(LogLine)
  | clock(LogLine)
  | folder(LogLine)
  | output(LogLine)

pub table exit_code(failure: Failure) -> u8 {
  :server(_)      => 1
  :bad_setting(_) => 2
  :clock(_)       => 2
  :folder(_)      => 3
  :output(_)      => 101  // As for any other output that's lost.
}

pub fn Failure.message(self) -> LogLine {
  match self {
    :server(line) | :bad_setting(line) | :clock(line) | :folder(line) | :output(line) => line
  }
}

pub fn clock_set_back(today: Date, last_run: Date) -> Failure {
  problem: LogLine = "today is {today} in UTC-4, but the last saved run was on {last_run}"
  :clock("{problem}: mend the clock, or run `rebuild` if the saved date is the wrong one")
}

pub fn replaced_feed() -> Failure {
  warning: LogLine = "days which the feed no longer has will be removed"
  :server("the feed was replaced or rewound, so run a rebuild, but note that {warning}")
}

pub fn empty_feed() -> Failure {
  :server("the feed has no changes, which would remove every published day: mend the feed")
}

// If any unlisted station has published flows, the message counts just those. Otherwise it counts
// every station that has lost its rating.
pub fn ratings_lost(lost: Map<Text, Loss>) -> Failure {
  require not lost.is_empty()

  missing = lost.keys().filter(id => lost[id] is :unlisted_with_flows)
  if missing.is_empty() { emptied_ratings(lost) } else { short_list(missing) }
}

fn short_list(missing: [Text]) -> Failure {
  require not missing.is_empty()

  count = system.unquoted_line(missing.size.with_noun("station"))
  problem: LogLine =
    "the rating server's list lacks {count} with published flows, such as {missing[0]}"
  :server("{problem}: mend the server, or run `rebuild`, which accepts it and blanks those flows")
}

fn emptied_ratings(lost: Map<Text, Loss>) -> Failure {
  require not lost.is_empty()

  id = lost.keys()[0]
  count = system.unquoted_line(lost.size.with_noun("station"))
  problem: LogLine = "the rating server has lost all of the zeros or all of the tables of {count}"
  example: LogLine = if lost[id] is :emptied { "{id}" } else { "{id}, which it doesn't list" }
  advice: LogLine = "mend the server, or run `rebuild`, which accepts it and changes those rows"
  :server("{problem} with published rows, such as {example}: {advice}")
}
