// A slow and obvious version of the whole program, for a world of two stations and three days.
// Times are seconds after the midnight that begins 2026-03-01, lengths are millimeters, and flows
// are liters a second. It calls none of the real code.
import json
import ../../helpers { at }

const seconds_a_day = 86_400

pub type Site = obidos | tefe
pub type Tick = Int where 0 <= it < 36  // Two hours each.
pub type Shift = Int where 0 <= it <= 2

// How long after a tick a reading is taken. There are few, so that times tie and gaps fall on both
// sides of each limit.
pub table Lag | seconds: Int {
  prompt      | 0
  one_second  | 1
  half_hour   | 1800
  uneven      | 2233
  one_hour    | 3600
  last        | 7199
}

pub data Slot { site: Site, tick: Tick, lag: Lag, is_manual: Bool }

pub type WholeMeters = Int where 0 <= it <= 9
pub type Millimeters = Int where 0 <= it <= 999
pub data Level { meters: WholeMeters, millimeters: Millimeters }

pub type Curve = first | second | second_revised

// Each sensor's range and tolerance. They fall among the levels that are drawn.
pub table Make | lowest: Int | highest: Int | tolerance: Int {
  strict       | 0           | 9999         | 0
  narrow       | 1000        | 7000         | 1000
  lenient      | -1000       | 9000         | 4000
}

// The first sensor is in force until it's removed, and the next may be fitted only some ticks
// later.
pub data Sensors { first: Make?, removed_at: Tick?, missing_for: Shift, next: Make? }

// The gauge's zero is 0 m until it's moved, and the new one may be surveyed only some ticks later.
// The first table holds until the riverbed shifts.
pub data Survey {
  moved_at: Tick,
  unsurveyed_for: Shift,
  new_zero: Shift,
  zero_millimeters: Millimeters,
  shifted_at: Tick,
  next_curve: Curve?,
  sensors: Sensors,
}

// The lists that the rating server can empty.
pub type Part = zeros | tables

// The day of March on the machine's clock. By the 4th, all three days have ended.
pub type Today = Int where 1 <= it <= 4

pub data Model {
  levels: Map<Slot, Level> = Map(),
  surveys: Map<Site, Survey> = Map(),
  emptied: Set<(Site, Part)> = Set(),
  today: Today = 4,
}

pub fn Slot.time(self) -> Int { 7200 * @tick + @lag.seconds }

// The station and date, as they're published.
pub fn Slot.day(self) -> Text { "{@site.name},2026-03-0{@time() / seconds_a_day + 1}" }

pub fn Level.total(self) -> Int { 1000 * @meters + @millimeters }

pub fn moment(time: Int) -> Moment { at("03-01T00:00") + 1s * time }

fn thousandths(number: Int) -> Text {
  if number < 0 { return "-{thousandths(-number)}" }
  "{number / 1000}.{(number % 1000).zero_pad(3)}"
}

// Each point's height and flow.
fn Curve.points(self) -> List<(Int, Int)> {
  match self {
    :first => [(1000, 100_000), (2500, 180_500), (6125, 700_001), (9000, 900_000)]
    :second => [(0, 0), (2, 1), (3000, 450_000), (5000, 450_000), (8000, 2_400_000)]
    :second_revised => [(0, 0), (2, 1), (3000, 450_000), (5000, 450_000), (11_000, 250_000_007)]
  }
}

fn Curve.json(self) -> Text {
  points = @points().map(((height, flow)) => {
    "\{\"height\": {thousandths(height)}, \"flow\": {thousandths(flow)}}"
  })

  "\"points\": [{points.join(", ")}]"
}

fn Make.json(self) -> Text {
  "\"lowest\": {thousandths(@lowest)}, \"highest\": {thousandths(@highest)}, "
    + "\"tolerance\": {thousandths(@tolerance)}"
}

// The later sensor is listed first.
fn Sensors.json(self) -> List<Text> {
  var listed = List<Text>()
  var period: Text = `"from": "2020-01-01T00:00:00Z"`
  if @removed_at is some(tick) {
    period += ", \"until\": \"{moment(7200 * tick)}\""
    if @next is some(make) {
      listed.push("\{\"from\": \"{moment(7200 * (tick + @missing_for))}\", {make.json()}}")
    }
  }

  if @first is some(make) { listed.push("\{{period}, {make.json()}}") }
  listed
}

fn Survey.moved_zero(self) -> Int { 1000 * @new_zero + @zero_millimeters }

pub fn Survey.json(self) -> Text {
  from = `"from": "2020-01-01T00:00:00Z"`
  surveyed = moment(7200 * (@moved_at + @unsurveyed_for))
  zeros = [
    "\{{from}, \"until\": \"{moment(7200 * @moved_at)}\", \"elevation\": 0}",
    "\{\"from\": \"{surveyed}\", \"elevation\": {thousandths(@moved_zero())}}",
  ]
  shifted = moment(7200 * @shifted_at)
  var tables: List<Text> = ["\{{from}, \"until\": \"{shifted}\", {Curve.first.json()}}"]
  if @next_curve is some(curve) { tables.push("\{\"from\": \"{shifted}\", {curve.json()}}") }
  json.object()
    .raw_list("zeros", zeros)
    .raw_list("tables", tables)
    .raw_list("sensors", @sensors.json())
    .finish()
}

// A station that's off the list has no zeros and no tables.
fn Model.has_any(self, site: Site, part: Part) -> Bool {
  @surveys.has(site) and not @emptied.has((site, part))
}

fn Model.zero(self, slot: Slot) -> Int? {
  if not @has_any(slot.site, :zeros) { return none }
  survey = try @surveys.get(slot.site)
  if slot.tick < survey.moved_at { return 0 }
  if slot.tick < survey.moved_at + survey.unsurveyed_for { none } else { survey.moved_zero() }
}

fn Model.curve(self, slot: Slot) -> Curve? {
  if not @has_any(slot.site, :tables) { return none }
  survey = try @surveys.get(slot.site)
  if slot.tick < survey.shifted_at { Curve.first } else { survey.next_curve }
}

data Sensor { site: Site, is_first: Bool, make: Make }

fn Model.sensor(self, slot: Slot) -> Sensor? {
  sensors = (try @surveys.get(slot.site)).sensors
  if sensors.removed_at is some(tick) and slot.tick >= tick {
    if slot.tick < tick + sensors.missing_for { return none }
    return Sensor { site: slot.site, is_first: false, make: try sensors.next }
  }

  Sensor { site: slot.site, is_first: true, make: try sensors.first }
}

fn Model.is_out_of_range(self, slot: Slot) -> Bool {
  sensor = @sensor(slot) else return false
  level = @levels[slot].total()
  not slot.is_manual and (level < sensor.make.lowest or level > sensor.make.highest)
}

fn Model.height(self, slot: Slot) -> Int? { (try @zero(slot)) + @levels[slot].total() }

data Check { by_hand: Slot, sensed: Slot, has_failed: Bool }

fn Model.check(self, by_hand: Slot) -> Check? {
  if not by_hand.is_manual { return none }
  sensor = try @sensor(by_hand)
  near = @levels.keys().filter(slot => {
    not slot.is_manual
      and (slot.time() - by_hand.time()).abs() <= 30 * 60
      and @sensor(slot) == sensor
      and not @is_out_of_range(slot)
      and @zero(slot) is not none
  })

  sensed = try near.min_by(slot => ((slot.time() - by_hand.time()).abs(), slot.time()))
  difference = (try @height(sensed)) - (try @height(by_hand))
  Check { by_hand, sensed, has_failed: difference.abs() > sensor.make.tolerance }
}

fn Model.checks(self) -> List<Check> { @levels.keys().filter_map(slot => @check(slot)) }

fn Model.set_aside(self) -> List<Slot> {
  checks = @checks()
  @levels.keys().filter(slot => {
    own = checks.filter(check => @sensor(check.by_hand) == @sensor(slot))
    earlier = own.filter(check => check.by_hand.time() <= slot.time())
    later = own.filter(check => check.by_hand.time() >= slot.time())
    not slot.is_manual
      and (@is_out_of_range(slot)
        or earlier.max_by(check => check.by_hand.time())?.has_failed == true
        or later.min_by(check => check.by_hand.time())?.has_failed == true)
  })
}

fn Slot.station_and_time(self) -> Text {
  clock = [@time() / 3600 % 24, @time() / 60 % 60, @time() % 60].map(part => part.zero_pad(2))
  "{@day()}T{clock.join(":")}-04:00"
}

fn Model.level_text(self, slot: Slot) -> Text { thousandths(@levels[slot].total()) }

// The lines that `faults` prints after its header.
pub fn Model.faults(self) -> List<Text> {
  disagreements = @checks().filter(check => check.has_failed).map(check => {
    levels = "{@level_text(check.sensed)},{@level_text(check.by_hand)}"
    "{check.by_hand.station_and_time()},disagrees,{levels}"
  })

  out_of_range = @levels.keys().filter(slot => @is_out_of_range(slot)).map(slot => {
    "{slot.station_and_time()},out_of_range,{@level_text(slot)},"
  })

  (disagreements + out_of_range).sorted()
}

type Answer = flow(Int) | flag(Text)

fn rounded(amount: Int, divisor: Int) -> Int {
  amount / divisor + if 2 * (amount % divisor) >= divisor { 1 } else { 0 }
}

fn Model.answer(self, slot: Slot) -> Answer {
  zero = @zero(slot) else return :flag("no_zero")
  curve = @curve(slot) else return :flag("no_table")
  height = zero + @levels[slot].total()
  points = curve.points()
  (high, high_flow) =
    points.first_where(point => point.0 >= height) else return :flag("above_table")
  (low, low_flow) = points.last_where(point => point.0 <= height) else return :flag("below_table")
  if low == high { return :flow(low_flow) }
  :flow(rounded(low_flow * (high - height) + high_flow * (height - low), high - low))
}

fn Model.flow_and_quality(self, day: Int, slots: [Slot], prefix: Str) -> Text {
  for flag in ["above_table", "below_table", "no_zero", "no_table"] {
    if slots.any(slot => @answer(slot) == :flag(flag)) { return ",{flag}" }
  }

  (begin, end) = (seconds_a_day * day, seconds_a_day * (day + 1))
  times = (slots.map(slot => slot.time()) + [begin, end]).sorted()
  var doubled_volume = 0, quality = "good"
  for i in 1..times.size {
    gap = times[i] - times[i - 1]
    if gap > 3 * 3600 and quality == "good" { quality = "fair" }
    if gap > 12 * 3600 { quality = "poor" }

    // Each half of a gap takes the flow of the reading that's nearest to its middle.
    for quadrupled in [4 * times[i - 1] + gap, 4 * times[i] - gap] {
      nearest = slots.min_by(slot => ((4 * slot.time() - quadrupled).abs(), not slot.is_manual))
      :flow(flow) =
        @answer(nearest else panic("the day has readings")) else panic("none is flagged")
      doubled_volume += flow * gap
    }
  }

  "{thousandths(rounded(doubled_volume, 2 * seconds_a_day))},{prefix}{quality}"
}

// The flow, quality and source of each day that has readings, by its station and date.
pub fn Model.rows(self) -> Map<Text, Text> {
  set_aside = @set_aside()
  var rows = Map<Text, Text>()
  for site in Site.all {
    for day in 0..3 {
      taken = @levels.keys().filter(slot => slot.site == site and slot.tick / 12 == day)
      if taken.is_empty() { continue }
      slots = taken.filter(slot => not set_aside.has(slot))
      if slots.is_empty() {
        rows[taken[0].day()] = ",sensor_fault,automatic"
        continue
      }

      prefix = if slots.size < taken.size { "screened_" } else { "" }
      by_hand = slots.count(slot => slot.is_manual)
      source = if by_hand == 0 {
        "automatic"
      } else if by_hand == slots.size {
        "manual"
      } else {
        "mixed"
      }

      rows[slots[0].day()] = "{@flow_and_quality(day, slots, prefix)},{source}"
    }
  }

  rows
}

fn Model.has_ended(self, day: Str) -> Bool { day.last_bytes(2) < @today.zero_pad(2) }

pub fn Model.published_rows(self) -> Map<Text, Text> {
  Map.of_pairs(@rows().map((day, row) => (day, row)).filter(((day, _)) => @has_ended(day)))
}

// The stations that had a flow in `published`, still have a reading, and aren't on the list.
pub fn Model.missing_from_list(self, published: Model) -> List<Site> {
  Site.all.filter(site => {
    published.published_rows()
        .any((day, row) => day.starts_with(site.name) and not row.starts_with(","))
      and @levels.keys().any(slot => slot.site == site)
      and not @surveys.has(site)
  })
}

// The stations that had a row in `published`, still have a reading, and have no zeros where they
// had some, or no tables where they had some.
pub fn Model.emptied_sites(self, published: Model) -> List<Site> {
  Site.all.filter(site => {
    published.published_rows().any((day, _) => day.starts_with(site.name))
      and @levels.keys().any(slot => slot.site == site)
      and Part.all.any(part => published.has_any(site, part) and not @has_any(site, part))
  })
}

// The days that have been corrected, or that have a reading under another zero or table than
// they had before, or one that has been set aside or brought back.
pub fn Model.affected_days(self, before: Model, corrected: Set<Text>) -> Set<Text> {
  (was_set_aside, set_aside) = (before.set_aside(), @set_aside())
  affected = @levels.keys().filter(slot => {
    corrected.has(slot.day())
      or @zero(slot) != before.zero(slot)
      or @curve(slot) != before.curve(slot)
      or set_aside.has(slot) != was_set_aside.has(slot)
  })

  Set.of(affected.map(slot => slot.day()))
}

// The lines that going from `before` to these rows adds to the list of revised days, without their
// number and date. `published` has each day that has ever been published.
pub fn Model.revised(self, before: Model, published: Set<Text>) -> List<Text> {
  (was, now) = (before.published_rows(), @published_rows())
  var lines = List<Text>()
  for site in Site.all {
    for number in 1..=3 {
      day = "{site.name},2026-03-0{number}"
      is_reached = published.any(other => {
        other.starts_with(site.name) and other >= day and @has_ended(other)
      })

      if (was.has(day) or is_reached) and was.get(day) != now.get(day) {
        lines.push("{day},{was.get(day) else ",,"},{now.get(day) else ",,"}")
      }
    }
  }

  lines
}
