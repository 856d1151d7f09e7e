import ./helpers { Noise }

fn read(sent: Str) -> Int? { json.try_decode<Rounded>(sent)?.thousandths }

test "any digits that are within half a thousandth are rounded away" (
  thousandths: Int,
  noise: Noise,
) {
  expect read(noise.around(thousandths)) == thousandths
}

test "rounding can carry through every digit" {
  expect read("999.9995") == 1_000_000
  expect read("-0.9999") == -1000
  expect read("5e-4") == 1
  expect read("9e-5") == 0
}

test "a number may have any count of digits, and any exponent" {
  expect read("5.0004{"9".repeat(100_000)}") == 5000
  expect read("0.{"0".repeat(100_000)}50005e100001") == 5001
  expect read("50005{"0".repeat(100_000)}E-100004") == 5001
  expect read(each("1e-", "-1e-", "0e", "-0.0e+") + "9".repeat(30)) == 0
  expect read("1e{"9".repeat(30)}") == Int.max_value()
}

test "a number that's too large to keep becomes the largest of its sign" {
  expect read("9223372036854775.8064") == Int.max_value() - 1
  expect read("-9223372036854775.8074") == Int.min_value() + 1
  size = each("9223372036854775.8075", "9223372036854775.8085", "9999999999999999.9999", "1e16")
  expect read(size) == Int.max_value()
  expect read("-{size}") == Int.min_value()
}

test "nothing else is taken for a number" {
  sent = each("null", "true", "[1.0001]", `""`, `"NaN"`, `"1e-7"`, `"+1.0001"`, `".0001"`, `"5,1"`)
  expect read(sent) is none
}
