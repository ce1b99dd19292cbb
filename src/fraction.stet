// Decimal fractions of any length. Multiplying one by a whole number never needs more decimal
// places than it had, so a fraction of an hour or a minute can be turned into seconds exactly.

pub type Digit = u8 where it <= 9
internal type SecondsInUnit = Int where 1 <= it <= 3600
internal type Sign = Int where it == 1 or it == -1

// The digits after a decimal point, including any zeros at the end.
pub data Fraction { digits: List<Digit> = [] }

// Shows just the digits.
Fraction is Shown {
  fn text(self) -> Text {
    var text = ""
    for digit in @digits { text.add_int(digit) }
    text
  }
}

pub fn Fraction.is_zero(self) -> Bool { @digits.all(digit => digit == 0) }

// Compares by value, so that neither of .5 and .50 is less than the other.
pub fn Fraction.is_less_than(self, other: Fraction) -> Bool {
  claim result == is_less(@digits, other.digits)

  for at in 0..max(@digits.size, other.digits.size) {
    invariant is_less(@digits, other.digits)
      == is_less(digits_from(@digits, at), digits_from(other.digits, at))

    proof first_digits_decide(digits_from(@digits, at), digits_from(other.digits, at))

    if @digit(at) != other.digit(at) { return @digit(at) < other.digit(at) }
  }

  false
}

// The first six digits as a number, which rounds down.
pub fn Fraction.millionths(self) -> Int {
  claim 0 <= result < 1_000_000
  claim result == whole_millionths(@digits)

  var millionths = 0
  for at in 0..6 {
    invariant millionths * ten_to(digits_from(@digits, at).size)
        + numerator(digits_from(@digits, at))
      == numerator(@digits) * ten_to(at - @digits.size)

    millionths = millionths * 10 + @digit(at)
  }

  millionths
}

// A fraction goes on with zeros after the digits that were written.
fn Fraction.digit(self, at: Size) -> Digit { @digits.get(at) else 0 }

// Converts a fraction of some unit to whole seconds and a fraction of a second.
internal fn Fraction.in_seconds(self, unit: SecondsInUnit) -> (Int, Fraction) {
  spec places = @digits.size
  claim 0 <= result.0 < unit and result.1.digits.size == places
  claim result.0 * ten_to(places) + numerator(result.1.digits) == numerator(@digits) * unit

  // This is long multiplication, and what's carried out of the first digit is the whole seconds.
  var digits = copy @digits, carry = 0
  for at in reverse 0..digits.size {
    invariant carry * ten_to(places - at) + numerator(digits[at..])
      == numerator(@digits[at..]) * unit

    product = Int(@digits[at]) * unit + carry
    digits[at] = u8(product % 10)
    carry = product / 10
  }

  (carry, Fraction { digits })
}

// Adds the other fraction, or with the sign -1 subtracts it. Returns a whole number, which is -1, 0
// or 1, and a fraction with this many places.
internal fn Fraction.plus(self, sign: Sign, other: Fraction, places: Size) -> (Int, Fraction) {
  proved require places >= @digits.size and places >= other.digits.size
  claim -1 <= result.0 <= 1 and result.1.digits.size == places
  claim result.0 * ten_to(places) + numerator(result.1.digits)
    == scaled(@digits, places) + sign * scaled(other.digits, places)

  var digits = List.filled(places, Digit(0)), carry = 0
  for at in reverse 0..places {
    invariant -1 <= carry <= 1 and sign * carry >= 0
    invariant carry * ten_to(places - at) + numerator(digits[at..])
      == scaled(digits_from(@digits, at), places - at)
        + sign * scaled(digits_from(other.digits, at), places - at)

    proof scaled_by_first_digit(@digits, at, places)
    proof scaled_by_first_digit(other.digits, at, places)

    sum = Int(@digit(at)) + sign * other.digit(at) + carry
    digits[at] = u8(sum.floor_mod(10))
    carry = sum.floor_div(10)
  }

  (carry, Fraction { digits })
}

internal fn Fraction.without_trailing_zeros(self) -> Fraction {
  claim result.digits.last() != 0 and result.digits.size <= @digits.size
  claim scaled(result.digits, @digits.size) == numerator(@digits) by {
    zeros_add_nothing(@digits, result.digits.size)
  }

  last = @digits.find_last_where(digit => digit != 0) else return Fraction {}
  Fraction { digits: @digits[..last + 1] }
}

// The number that the digits spell. A fraction's value is this, divided by 10 for each digit.
pub spec fn numerator(digits: [Digit]) -> Int {
  claim 0 <= result < ten_to(digits.size)

  first = digits.first() else return 0
  first * ten_to(digits.size - 1) + numerator(digits[1..])
}

pub spec fn ten_to(power: Int) -> Int {
  claim result >= 1

  if power <= 0 { 1 } else { 10 * ten_to(power - 1) }
}

// The fraction, multiplied by 10 for each of these places. It mustn't have more digits than that.
pub spec fn scaled(digits: [Digit], places: Int) -> Int {
  claim if places >= digits.size { 0 <= result < ten_to(places) } by {
    powers_multiply(digits.size, places - digits.size)
  }

  numerator(digits) * ten_to(places - digits.size)
}

pub spec fn whole_millionths(digits: [Digit]) -> Int {
  numerator(digits) * 1_000_000 / ten_to(digits.size)
}

// Compares two fractions by bringing them to the same denominator.
pub spec fn is_less(a: [Digit], b: [Digit]) -> Bool {
  numerator(a) * ten_to(b.size) < numerator(b) * ten_to(a.size)
}

spec fn digits_from(digits: [Digit], at: Int) -> [Digit] { digits[at.clamp(0, digits.size)..] }

proof fn first_digits_decide(a: [Digit], b: [Digit]) {
  spec first_a = a.first() else 0
  spec first_b = b.first() else 0
  claim is_less(a, b)
    == if first_a != first_b {
      first_a < first_b
    } else {
      is_less(digits_from(a, 1), digits_from(b, 1))
    }
}

pub proof fn rounding_keeps_order(a: [Digit], b: [Digit]) {
  claim if whole_millionths(a) < whole_millionths(b) { is_less(a, b) }

  smaller_quotient(
    numerator(a) * 1_000_000,
    ten_to(a.size),
    numerator(b) * 1_000_000,
    ten_to(b.size),
  )
}

proof fn smaller_quotient(a: Int, a_divisor: Int, b: Int, b_divisor: Int) {
  require a >= 0, b >= 0, a_divisor > 0, b_divisor > 0
  claim if a / a_divisor < b / b_divisor { a * b_divisor < b * a_divisor }

  quotient = b / b_divisor
  if a / a_divisor < quotient {
    prove a < quotient * a_divisor
    prove quotient * b_divisor <= b
  }
}

proof fn powers_multiply(a: Int, b: Int) {
  require a >= 0, b >= 0
  claim ten_to(a) * ten_to(b) == ten_to(a + b)

  if a > 0 { powers_multiply(a - 1, b) }
}

proof fn scaled_by_first_digit(digits: [Digit], at: Int, places: Int) {
  require 0 <= at < places, digits.size <= places
  claim scaled(digits_from(digits, at), places - at)
    == (digits.get(at) else 0) * ten_to(places - at - 1)
      + scaled(digits_from(digits, at + 1), places - at - 1)

  if at < digits.size { powers_multiply(digits.size - at - 1, places - digits.size) }
}

proof fn zeros_add_nothing(digits: [Digit], kept: Int) {
  require 0 <= kept <= digits.size, every at in kept..digits.size { digits[at] == 0 }
  claim scaled(digits[..kept], digits.size) == numerator(digits)

  if digits.size > 0 {
    zeros_add_nothing(digits[1..], max(kept - 1, 0))
    scaled_by_first_digit(digits[..kept], 0, digits.size)
  }
}

pub proof fn scaling_keeps_order(a: [Digit], b: [Digit], places: Int) {
  require a.size <= places, b.size <= places
  decreases places
  claim is_less(a, b) == (scaled(a, places) < scaled(b, places))

  if places > 0 {
    first_digits_decide(a, b)
    scaled_by_first_digit(a, 0, places)
    scaled_by_first_digit(b, 0, places)
    scaling_keeps_order(digits_from(a, 1), digits_from(b, 1), places - 1)
  }
}

// With no zeros at their ends, two fractions of the same value have the same digits.
pub proof fn value_decides_digits(a: [Digit], b: [Digit], places: Int) {
  require a.size <= places, b.size <= places, a.last() != 0, b.last() != 0
  require scaled(a, places) == scaled(b, places)
  decreases places
  claim a == b

  if places > 0 {
    scaled_by_first_digit(a, 0, places)
    scaled_by_first_digit(b, 0, places)
    prove (a.first() else 0) == (b.first() else 0)
    value_decides_digits(digits_from(a, 1), digits_from(b, 1), places - 1)
  }
}
