// How a number from either server is read: to three decimal places, however many it was sent with.
import decimal
import json

type ThreePlaces = Decimal(3)

// A broken sensor can send a number that's too large to keep, such as 3.4e38. It's kept as the
// largest of its sign, which is beyond every table and every limit on a rating.
pub data Rounded { thousandths: Int }

pub Rounded is StandIn {
  rejection = "must be a number"

  fn stand_in(self) -> json.RawJson { json.encode_raw(ThreePlaces.units(@thousandths)) }

  fn from_stand_in(take sent: json.RawJson) -> Rounded? {
    // Most numbers need no rounding, and this is the quick way to read those.
    if json.try_decode<ThreePlaces>(sent.text()) is some(exact) {
      return Rounded { thousandths: exact.units }
    }

    number = try number_in(sent)
    Rounded { thousandths: nearest_thousandths(try decimal.split(number.source)) }
  }
}

// As with any Decimal in JSON, a number that has no exponent may be in quotes.
fn number_in(sent: json.RawJson) -> json.Number? {
  quoted = json.unquote(sent.text()) else return json.Number.of(sent.text())
  if quoted.has('e') or quoted.has('E') { none } else { json.Number.of(quoted) }
}

const max_int_digits = 19

// Halves go away from zero. This works on the digits, since a float would already have been rounded
// once, and would turn 5.00049999999999999999999 into a half.
fn nearest_thousandths(number: decimal.Written) -> Int {
  (digits, scale) = number.significant()
  largest = if number.is_negative { Int.min_value() } else { Int.max_value() }

  // How many digits there are down to the thousandths, with any zeros that aren't written.
  kept = digits.size + scale + 3
  if kept < 0 { return 0 }
  if kept > max_int_digits { return largest }

  var size: i128 = 0
  for at in 0..kept { size = 10 * size + digit_at(digits, at) }
  if digit_at(digits, kept) >= 5 { size += 1 }
  Int.of(if number.is_negative { -size } else { size }) else largest
}

// A number's digits go on as zeros.
fn digit_at(digits: Str, at: Size) -> u8 {
  if at < digits.size { digits[at] - '0' } else { 0 }
}
