// A slow and obvious version of the whole program, for a world of two stations and three days.
// Times are even hours after the midnight that begins 2026-03-01. It calls none of the real code.
import json
import ./helpers { at }

pub type Site = obidos | tefe
pub type Tick = Int where 0 <= it < 36  // Two hours each.
pub type Level = Int where 0 <= it <= 9
pub type Shift = Int where 0 <= it <= 2

pub data Slot { site: Site, tick: Tick, is_manual: Bool }

// The gauge's zero is 0 m until it's moved. A table gives 100 m3/s for each meter from 1 m to 9 m,
// until the next one gives 300 for each meter from 0 m to 8 m.
pub data Survey { moved_at: Tick, new_zero: Shift, shifted_at: Tick, has_second_table: Bool }

pub data Model { levels: Map<Slot, Level> = Map(), surveys: Map<Site, Survey> = Map() }

pub fn moment(tick: Int) -> Moment { at("03-01T00:00") + 2h * tick }

pub fn Survey.json(self) -> Text {
  from = `"from": "2020-01-01T00:00:00Z"`
  zeros = [
    "\{{from}, \"until\": \"{moment(@moved_at)}\", \"elevation\": 0}",
    "\{\"from\": \"{moment(@moved_at)}\", \"elevation\": {@new_zero}}",
  ]
  first = `"points": [{"height": 1, "flow": 100}, {"height": 9, "flow": 900}]`
  second = `"points": [{"height": 0, "flow": 0}, {"height": 8, "flow": 2400}]`
  var tables: List<Text> = ["\{{from}, \"until\": \"{moment(@shifted_at)}\", {first}}"]
  if @has_second_table {
    tables.push("\{\"from\": \"{moment(@shifted_at)}\", {second}}")
  }

  json.object().raw_list("zeros", zeros).raw_list("tables", tables).finish()
}

type Answer = flow(Int) | flag(Text)

fn Model.answer(self, slot: Slot) -> Answer {
  survey = @surveys.get(slot.site) else return :flag("no_zero")
  height = @levels[slot] + if slot.tick >= survey.moved_at { survey.new_zero } else { 0 }
  is_second = slot.tick >= survey.shifted_at
  if is_second and not survey.has_second_table { return :flag("no_table") }

  (low, high, slope) = if is_second { (0, 8, 300) } else { (1, 9, 100) }
  if height > high { return :flag("above_table") }
  if height < low { :flag("below_table") } else { :flow(height * slope) }
}

fn Model.flow_and_quality(self, day: Int, slots: [Slot]) -> Text {
  for flag in ["above_table", "below_table", "no_zero", "no_table"] {
    if slots.any(slot => @answer(slot) == :flag(flag)) { return ",{flag}" }
  }

  // Each hour takes the flow of the reading that's nearest to its middle.
  var total = 0
  for hour in 24 * day..24 * day + 24 {
    nearest = slots.min_by(slot => ((4 * slot.tick - (2 * hour + 1)).abs(), not slot.is_manual))
    :flow(flow) = @answer(nearest else panic("the day has readings")) else panic("none is flagged")
    total += flow
  }

  hours = (slots.map(slot => 2 * slot.tick) + [24 * day, 24 * day + 24]).sorted()
  var quality = "good"
  for i in 1..hours.size {
    if hours[i] - hours[i - 1] > 3 and quality == "good" { quality = "fair" }
    if hours[i] - hours[i - 1] > 12 { quality = "poor" }
  }

  "{(F64(total) / 24.0).to_fixed(3)},{quality}"
}

// The flow, quality and source of each day that has readings, by its station and date.
pub fn Model.rows(self) -> Map<Text, Text> {
  var rows = Map<Text, Text>()
  for site in Site.all {
    for day in 0..3 {
      slots = @levels.keys().filter(slot => slot.site == site and slot.tick / 12 == day)
      if slots.is_empty() { continue }
      by_hand = slots.count(slot => slot.is_manual)
      source = if by_hand == 0 {
        "automatic"
      } else if by_hand == slots.size {
        "manual"
      } else {
        "mixed"
      }

      rows["{site.name},2026-03-0{day + 1}"] = "{@flow_and_quality(day, slots)},{source}"
    }
  }

  rows
}
