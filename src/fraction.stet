// Decimal fractions of any length. Multiplying one by a whole number never needs more decimal
// places than it had, so a fraction of an hour or a minute can be turned into seconds exactly.

pub type Digit = Int where 0 <= it <= 9
internal type SecondsInUnit = Int where 1 <= it <= 3600

// The digits after a decimal point, including any zeros at the end.
pub data Fraction { digits: List<Digit> = [] }

// Shows just the digits.
Fraction is Shown {
  fn text(self) -> Text {
    var text = ""
    for digit in @digits { text.add_int(digit) }
    text
  }
}

pub fn Fraction.is_zero(self) -> Bool { @digits.all(digit => digit == 0) }

// Converts a fraction of some unit to whole seconds and a fraction of a second.
internal fn Fraction.in_seconds(self, unit: SecondsInUnit) -> (Int, Fraction) {
  spec places = @digits.size
  claim 0 <= result.0 < unit and result.1.digits.size == places
  claim result.0 * ten_to(places) + numerator(result.1.digits) == numerator(@digits) * unit

  // This is long multiplication, and what's carried out of the first digit is the whole seconds.
  var digits = copy @digits, carry = 0
  for at in reverse 0..digits.size {
    invariant 0 <= carry < unit and digits.size == places
    invariant carry * ten_to(places - at) + numerator(digits[at..])
      == numerator(@digits[at..]) * unit

    product = @digits[at] * unit + carry
    digits[at] = product % 10
    carry = product / 10
  }

  (carry, Fraction { digits })
}

// The number that the digits spell. A fraction's value is this, divided by 10 for each digit.
pub spec fn numerator(digits: [Digit]) -> Int {
  first = digits.first() else return 0
  first * ten_to(digits.size - 1) + numerator(digits[1..])
}

pub spec fn ten_to(power: Int) -> Int {
  claim result >= 1

  if power <= 0 { 1 } else { 10 * ten_to(power - 1) }
}
