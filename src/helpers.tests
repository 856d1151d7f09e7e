// Sample data that several modules' tests share.
import json
import time
import ./rating { Rating }

// Reads a time in 2026, such as "03-01T07:00", on the stations' clock.
pub fn at(local_time: Str) -> Moment {
  time.parse("2026-{local_time}:00-04:00") else panic("{local_time} isn't a time")
}

// The gauge is moved 2 m down at noon on March 10. The riverbed shifts on March 20, and flows
// double. No table covers April.
pub const sample_rating_json = `
  {
    "zeros": [
      {"from": "2026-03-10T12:00:00-04:00", "elevation": 8},
      {"from": "2026-01-01T00:00:00-04:00", "until": "2026-03-10T12:00:00-04:00", "elevation": 10}
    ],
    "tables": [
      {
        "from": "2025-01-01T00:00:00-04:00", "until": "2026-03-20T00:00:00-04:00",
        "points": [
          {"height": 10, "flow": 0}, {"height": 20, "flow": 1000}, {"height": 23, "flow": 2000}
        ]
      },
      {
        "from": "2026-03-20T00:00:00-04:00", "until": "2026-04-01T00:00:00-04:00",
        "points": [{"height": 10, "flow": 0}, {"height": 20, "flow": 2000}]
      }
    ]
  }
  `

pub fn sample_rating() -> Rating {
  json.try_decode<Rating>(sample_rating_json) else panic("the sample is valid")
}

pub fn march(day: Int) -> time.Date { time.Date.of(2026, 3, day) else panic("no March {day}") }

pub type Digit = Int where 0 <= it <= 9
pub type PointShift = Int where -25 <= it <= 25
pub type Notation = plain | quoted | exponent(PointShift)

// One of the ways to write a number that's within half a thousandth of a given one.
pub data Noise { fourth_place: Digit, later_places: List<Digit>, notation: Notation }

// Writes a JSON number that rounds to this many thousandths. It's built from the answer, so it does
// no rounding of its own.
pub fn Noise.around(self, thousandths: Int) -> Text {
  if thousandths == 0 and @fourth_place >= 5 {
    return Noise { ..self, fourth_place: @fourth_place - 5 }.around(0)
  }

  kept = i128(thousandths).abs() - if @fourth_place >= 5 { 1 } else { 0 }
  extra = ([@fourth_place] + @later_places).map(digit => "{digit}").join("")
  shift = if @notation is :exponent(places) { places } else { 0 }
  padding = "0".repeat(30)
  digits = "{padding}{kept}{extra}{"0".repeat(max(-shift, 0))}"
  point = padding.size + "{kept}".size - 3 - shift
  whole = digits[min(digits.skip(0, "0"), point - 1)..point]
  number = "{if thousandths < 0 { "-" } else { "" }}{whole}.{digits[point..]}"
  match @notation {
    :plain => number
    :quoted => "\"{number}\""
    :exponent(_) => "{number}e{shift}"
  }
}
