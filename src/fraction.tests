import big { Nat }

fn seconds(digits: Str, unit: SecondsInUnit) -> Text {
  (whole, rest) =
    Fraction { digits: digits.bytes.map(digit => Digit(digit - '0')) }.in_seconds(unit)
  "{whole}.{rest}"
}

test seconds {
  "5", 3600                       => "1800.0"
  "1", 60                         => "6.0"
  "001", 3600                     => "3.600"
  "123", 1                        => "0.123"
  "333333333333333", 3600         => "1199.999999999998800"
  "99999999999999999999999", 60   => "59.99999999999999999999940"
  "00000000000000000000001", 3600 => "0.00000000000000000003600"
}

fn number(digits: Str) -> Nat {
  Nat.parse_decimal(digits, max_digits: digits.size) else panic("those are digits")
}

test "it agrees with multiplying big integers" (fraction: Fraction, unit: SecondsInUnit) {
  (whole, rest) = fraction.in_seconds(unit)
  expect number("{whole}{rest}") == number("0{fraction}").mul(Nat.from_u64(u64(unit)))
}

test "it agrees with adding and subtracting big integers" (a: Fraction, b: Fraction, spare: u8) {
  places = max(a.digits.size, b.digits.size) + spare
  (a_digits, b_digits) = ("{a}".pad_end(places, '0'), "{b}".pad_end(places, '0'))

  (carry, sum) = a.plus(1, b, places)
  expect number("{carry}{sum}") == number("0{a_digits}").add(number("0{b_digits}"))

  // Both sides have 1 added, so that neither is negative.
  (borrow, difference) = a.plus(-1, b, places)
  expect number("{1 + borrow}{difference}").add(number("0{b_digits}")) == number("1{a_digits}")
}

test "a long run of zeros keeps its length" {
  expect seconds("0".repeat(5000), 1) == "0.{"0".repeat(5000)}"
}
