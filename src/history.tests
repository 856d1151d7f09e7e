import ./helpers { march }

const steady = Row { outcome: :flow(500, :good), sources: :manual }

// Records going from one set of days at Obidos to another, and returns those that it lists.
fn History.listed(edit self, before: [Date], after: [Date], today: Date = march(31)) -> List<Date> {
  station: Text = "obidos"
  rows_before = Map.of(before, date => ((station, date), steady))
  rows_after = Map.of(after, date => ((station, date), steady))
  if @record(rows_before, rows_after, today) == 0 { return [] }
  @revisions[@revisions.size - 1].days.map(day => day.date)
}

test "a day is late if its own station has reached it, in whatever order the rows come" {
  var history = History.new()
  expect history.record(Map(), Map.of_pairs([(("tefe", march(20)), steady)]), march(31)) == 0
  expect history.listed([], [march(5), march(1)]).is_empty()
  expect history.listed([march(5), march(1)], [march(6), march(5), march(4), march(1)])
    == [march(4)]
}

test "a day far in the future is listed when it's withdrawn, and makes no new day late" {
  future = Date.of(2999, 1, 1) else panic("that's a date")
  var history = History.new()
  expect history.listed([], [future]).is_empty()
  expect history.listed([future], []) == [future]
  expect history.listed([], [march(1)]).is_empty()
}

test "a published day makes earlier ones late once it has ended" {
  var history = History.new()
  expect history.listed([], [march(10)], today: march(8)).is_empty()
  expect history.listed([march(10)], [march(8), march(10)], today: march(9)).is_empty()
  expect history.listed([march(8), march(10)], [march(8), march(9), march(10)], today: march(11))
    == [march(9)]
}

test "a day that was published early, and then removed, is listed when it's back" {
  var history = History.new()
  expect history.listed([], [march(10)], today: march(9)).is_empty()
  expect history.listed([march(10)], [], today: march(each(9, 10, 11))) == [march(10)]
  expect history.listed([], [march(10)], today: march(11)) == [march(10)]
}

test "a future date that an earlier release saved gives way to the days that are published" {
  future = Date.of(2999, 1, 1) else panic("that's a date")
  var history = History { revisions: [], published_through: Map.of_pairs([("obidos", future)]) }
  expect history.listed([march(5)], [march(4), march(5), march(6)]) == [march(4)]
  expect history.published_through.get("obidos") == march(6)
}

type DayOfMarch = Int where 1 <= it <= 31
type Year = Int where 2026 <= it <= 9999

// What one run on March 31 publishes: some real days, and some in April or later.
data Run { days: Set<DayOfMarch>, future_years: Set<Year> }

test "days that are still to come make no difference to which others are listed" (runs: List<Run>) {
  var plain = History.new(), with_future = History.new()
  var real_before = List<Date>(), all_before = List<Date>()
  for run in runs {
    real = run.days.map(day => march(day))
    all = real + run.future_years.map(year => Date.of(year, 4, 1) else panic("that's a date"))
    expect with_future.listed(all_before, all).filter(date => date <= march(31))
      == plain.listed(real_before, real)
    real_before = real
    all_before = all
  }
}
