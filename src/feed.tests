import web
import ./daily
import ./helpers { march, sample_rating }

const slot = `"station": "obidos", "time": "2026-03-01T11:00:00Z", "source": "manual"`

// How a message refers to the first change.
const named = "change 1 (station obidos)"

fn reading(sequence: Int) -> Text {
  "\{\"type\": \"reading\", \"sequence\": {sequence}, {slot}, \"level\": 5.25}"
}

fn withdrawal(sequence: Int) -> Text {
  "\{\"type\": \"withdrawal\", \"sequence\": {sequence}, {slot}}"
}

fn page(latest: Int, entries: [Text], name: Str = "main") -> Text {
  json.object().put("feed", name).put("latest", latest).raw_list("changes", entries).finish()
}

fn follow_pages(start: Position, pages: [Text]) -> (Position, Ledger) {
  var http = web.FakeHttp { replies: pages.map(body => web.reply(200, body)) }
  var followed = Ledger.new()
  with Http = edit http {
    position = at("https://levels.example").follow(start, edit followed)
    (position, followed)
  }
}

fn ledger_after(changes: [Change]) -> Ledger {
  var expected = Ledger.new()
  for change in changes { expected.apply(change) }
  expected
}

fn refusal(pages: [Text]) -> Text {
  _ = follow_pages(Position {}, pages) catch e {
    return match e {
      Replaced(_) => "replaced"
      error.Error(reason) => reason.operator_message()
    }
  }

  "accepted"
}

test "readings and withdrawals come in order, across pages and gaps in the numbers" {
  (position, followed) =
    follow_pages(Position {}, [page(7, [reading(1)]), page(7, [withdrawal(7)])])
  when = calendar.LocalTime { date: march(1), since_midnight: 7h }
  added = Change { station: "obidos", when, source: :manual, level: 5.25 }
  expect followed == ledger_after([added, Change { ..added, level: none }])
  expect position == Position { feed: "main", sequence: 7 }

  (_, restored) = follow_pages(Position {}, [page(7, [withdrawal(1)]), page(7, [reading(7)])])
  expect restored == ledger_after([added]) and restored != followed
}

test "a page is asked for just as any other JSON is" {
  var http = web.FakeHttp { replies: List.filled(2, web.reply(200, page(0, []))) }
  with Http = edit http {
    plain = web.Client { site: web.site("https://levels.example"), timeout: 60s }
    expect at("https://levels.example").fetch(0) == plain.get_json<Page>("/changes?after=0")
  }

  expect http.sent[0] == http.sent[1]
}

test "a feed that keeps growing is read only as far as it first reached" {
  (position, _) = follow_pages(Position {}, [page(2, [reading(1)]), page(9, [reading(2)])])
  expect position.sequence == 2
}

test "a feed that was renamed or rewound is noticed" {
  start = Position { feed: "main", sequence: 5 }
  expect follow_pages(start, [page(5, [])]) succeeds
  expect follow_pages(start, [page(4, [])]) fails Replaced {}
  expect follow_pages(start, [page(6, [reading(6)], name: "other")]) fails Replaced {}
  expect refusal([page(9, [reading(1)]), page(1, [])]) == "replaced"
}

test "a feed that repeats itself, runs backward or stops short is refused" {
  expect refusal([page(2, [reading(1)]), page(2, [reading(1)])]).contains("1 is out of order")
  expect refusal([page(2, [reading(2), reading(1)])]).contains("1 is out of order")
  expect refusal([page(2, [reading(3)])]).contains("3 is out of order")
  expect refusal([page(2, [reading(1)]), page(2, [])]).contains("sent none after 1")
}

test "a change that can't be read is never skipped or guessed at" {
  good = page(1, [reading(1)])
  expect refusal([good.replace("5.25", "null")]).contains("{named}: level ")
  expect refusal([good.replace("manual", "radar")]).contains("{named}: source ")
  expect refusal([good.replace("obidos", "")]).contains("change 1: station ")
  expect refusal([good.replace("reading", "note")]).contains("{named}: type ")
  expect refusal([good.replace("00Z", "00")]).contains("{named}: time ")
  expect refusal([good.replace("2026-03-01T11", "0000-01-01T00")]).contains("before the year 0")
}

test "an unreadable withdrawal is reported in the same way" {
  entries = [reading(1), withdrawal(7).replace("manual", "radar")]
  expect refusal([page(7, entries)]).starts_with("change 7 (station obidos): source ")
}

test "a change with no number is placed after the last one that has one" {
  expect refusal([page(9, [reading(4), "null", reading(9)])]) == "the change after 4: it is null"
}

test "a fault that isn't in a change isn't blamed on one" {
  good = page(1, [reading(1)])
  expect refusal([good.replace("latest", "last")]).starts_with("latest: ")
  expect refusal([each(good[..good.size - 1], "<html>", "[]", "")]).contains("the response isn't")
}

test "a time after the year 9999 is refused as that" {
  late = page(1, [reading(1)]).replace("2026-03-01T11:00:00Z", "9999-12-31T23:00:00-12:00")
  expect refusal([late]) == "{named}: time is after the year 9999"
}

test "at either end of the calendar and any offset, a time is accepted or refused for its reason" {
  hours = each(-23..=23)
  offset = "{if hours < 0 { "-" } else { "+" }}{hours.abs().zero_pad(2)}:00"
  good = page(1, [reading(1)])
  expect refusal([good.replace("2026-03-01T11:00:00Z", "0000-01-01T00:00:00{offset}")])
    == if hours <= -4 { "accepted" } else { "{named}: time is before the year 0" }
  expect refusal([good.replace("2026-03-01T11:00:00Z", "9999-12-31T23:59:59{offset}")])
    == if hours >= -4 { "accepted" } else { "{named}: time is after the year 9999" }
}

type Field = sequence | type | station | time | source | level
type Damage = missing | null | wrong_type | wrong_value | not_a_number | repeated
type Gap = Int where 1 <= it <= 1000
type Gaps = List<Gap> where 1 <= it.size <= 8

// A value that the field may have, and one of the right form that it may not.
fn Field.values(self, sequence: Int) -> (Text, Text) {
  match self {
    :sequence => ("{sequence}", "0.5")
    :type => (`"reading"`, `"note"`)
    :station => ("\"gauge-{sequence}\"", `""`)
    :time => (`"2026-03-01T11:00:00Z"`, `"0000-01-01T00:00:00Z"`)
    :source => (`"manual"`, `"radar"`)
    :level => ("5.25", `"high"`)
  }
}

fn damaged_reading(sequence: Int, at_fault: Field, damage: Damage) -> Text {
  members = Field.all.flat_map(field => {
    (good, wrong) = field.values(sequence)
    values: List<Text> = match damage {
      _ if field != at_fault => [good]
      :missing => []
      :null => ["null"]
      :wrong_type => ["[1]"]
      :wrong_value => [wrong]
      :not_a_number => ["NaN"]
      :repeated => [good, good]
    }

    values.map(value => "\"{field.name}\": {value}")
  })

  "\{{members.join(", ")}}"
}

test "any unreadable change is reported by its field, and by its number and station if it has them" (
  gaps: Gaps,
  pick: u8,
) {
  (field, damage) = (each(Field.all), each(Damage.all))
  numbers = List.filled_by(gaps.size + 1, count => 1 + gaps[..count].sum())
  bad = 1 + Int(pick) % gaps.size
  (previous, number) = (numbers[bad - 1], numbers[bad])
  entries = numbers[1..].map(each => if each == number { "@" } else { reading(each) })
  latest = numbers[gaps.size]
  second =
    "\{\"feed\": \"main\", \"latest\": {latest}, \"changes\": [{entries.join(", ")}]}".replace(
      "@",
      damaged_reading(number, field, damage),
    )

  lost = if damage == :repeated { none } else { some(field) }
  change = if lost == :sequence { "the change after {previous}" } else { "change {number}" }
  station = if lost == :station { "" } else { " (station gauge-{number})" }
  expect refusal([page(latest, [reading(1)]), second])
    .starts_with("{change}{station}: {field.name} ")
}

// Reads a level that's written like this, and converts it. The table runs from 0 m to 13 m.
fn outcome_of(level: Str) -> daily.Outcome? {
  var followed = follow_pages(Position {}, [page(1, [reading(1).replace("5.25", level)])]).1
  _ = followed.settle(Map.of_pairs([("obidos", sample_rating())]))
  followed.rows().get(("obidos", march(1)))?.outcome
}

type Digit = Int where 1 <= it <= 9
type Exponent = Int where 2 <= it <= 400

test "a wild level of any size is flagged on its own side of the table" (
  digit: Digit,
  exponent: Exponent,
  is_negative: Bool,
) {
  sign = if is_negative { "-" } else { "" }
  size = each("{digit}.25e{exponent}", "{digit}E+{exponent}", "{digit}{"9".repeat(exponent)}.999")
  expect outcome_of("{sign}{size}")
    == :flagged(if is_negative { :below_table } else { :above_table })
}

test "a level at the edge of what can be kept exactly is flagged too" {
  digits = each("807", "808", "809")
  expect outcome_of("9223372036854775.{digits}") == :flagged(:above_table)
  expect outcome_of("-9223372036854775.{digits}") == :flagged(:below_table)
}

test "a level that's only too fine is never taken for a wild one" {
  expect outcome_of(each("1e-400", "-1e-7")) == :flow(0, :poor)
  expect outcome_of("5.2501") == :flow(525, :poor)
  expect outcome_of("-5.2501") == :flagged(:below_table)
}

test "a level that isn't a number is never taken for a wild one" {
  level = each("true", "[1e40]", `"high"`)
  expect refusal([page(1, [reading(1).replace("5.25", level)])]).contains("{named}: level ")
}
