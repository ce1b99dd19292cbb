import big { Nat }

fn seconds(digits: Str, unit: SecondsInUnit) -> Text {
  (whole, rest) =
    Fraction { digits: digits.bytes.map(digit => Digit(digit - '0')) }.in_seconds(unit)
  "{whole}.{rest}"
}

test seconds {
  "5", 3600                       => "1800.0"
  "1", 60                         => "6.0"
  "001", 3600                     => "3.600"
  "123", 1                        => "0.123"
  "333333333333333", 3600         => "1199.999999999998800"
  "99999999999999999999999", 60   => "59.99999999999999999999940"
  "00000000000000000000001", 3600 => "0.00000000000000000003600"
}

fn number(digits: Str) -> Nat {
  Nat.parse_decimal(digits, max_digits: digits.size) else panic("those are digits")
}

test "it agrees with multiplying big integers" (fraction: Fraction, unit: SecondsInUnit) {
  (whole, rest) = fraction.in_seconds(unit)
  expect number("{whole}{rest}") == number("0{fraction}").mul(Nat.from_u64(u64(unit)))
}

test "a long run of zeros keeps its length" {
  expect seconds("0".repeat(5000), 1) == "0.{"0".repeat(5000)}"
}
