// Takes a duration's text apart. Whether its numbers are in range is decided later, since that's
// only asked of a text that's well formed.

import ./duration_spelling {
  is_part_writable, part_spelling, spells_amount, spells_date_parts, spells_duration,
  spells_time_parts,
}
import ./fraction { Fraction }
import ./problem { Problem }
import ./syntax { Decimals, Unit, decimal_marks, read_decimals, split_before }

// The number before a unit's letter. Its whole part is kept as text, which may be of any length.
pub data Amount { whole: List<u8>, decimals: Decimals? }
  where whole.size > 0 and every byte in whole { byte.is_digit() }

pub data DateParts { years: Amount?, months: Amount?, weeks: Amount?, days: Amount? }
pub data TimeParts { hours: Amount?, minutes: Amount?, seconds: Amount? }

// It has a time if it has a T.
pub data WrittenDuration { date: DateParts, time: TimeParts? }

pub fn TimeParts.last_unit(self) -> Unit {
  if @seconds is not none { :second } else if @minutes is not none { :minute } else { :hour }
}

// Only the last part can have these.
pub fn TimeParts.decimals(self) -> Decimals? {
  match @last_unit() {
    :hour => @hours?.decimals
    :minute => @minutes?.decimals
    :second => @seconds?.decimals
  }
}

pub fn TimeParts.fraction(self) -> Fraction { @decimals()?.fraction else Fraction {} }

pub fn WrittenDuration.decimal_places(self) -> Size {
  @time?.decimals()?.fraction.digits.size else 0
}

pub fn is_duration(text: [u8]) -> Bool { text is ['P', ..] }

pub fn read_duration(text: [u8]) -> WrittenDuration fails Problem {
  claim if succeeds { spells_duration(text, result) } else { fails :malformed_duration }
  claim every written: WrittenDuration {
    if spells_duration(text, written) { succeeds and result == written }
  }

  if not is_duration(text) or text.size == 1 { fail :malformed_duration }

  (date_text, after_t) = text[1..].cut('T')
  date = read_date_parts(date_text)
  time_text = after_t else return WrittenDuration { date, time: none }
  if date.weeks is not none { fail :malformed_duration }
  WrittenDuration { date, time: read_time_parts(time_text) }
}

fn read_date_parts(text: [u8]) -> DateParts fails Problem {
  claim if succeeds { spells_date_parts(text, result) } else { fails :malformed_duration }
  claim every date: DateParts {
    if spells_date_parts(text, date) { succeeds and result == date }
  }

  (years, after_years) = read_part(text, 'Y')
  (months, after_months) = read_part(after_years, 'M')
  (weeks, after_weeks) = read_part(after_months, 'W')
  (days, rest) = read_part(after_weeks, 'D')
  if not rest.is_empty()
      or (weeks is not none and (years, months, days) is not (none, none, none))
      or not (is_whole(years) and is_whole(months) and is_whole(weeks) and is_whole(days)) {
    fail :malformed_duration
  }

  DateParts { years, months, weeks, days }
}

fn read_time_parts(text: [u8]) -> TimeParts fails Problem {
  claim if succeeds { spells_time_parts(text, result) } else { fails :malformed_duration }
  claim every time: TimeParts {
    if spells_time_parts(text, time) { succeeds and result == time }
  }

  (hours, after_hours) = read_part(text, 'H')
  (minutes, after_minutes) = read_part(after_hours, 'M')
  (seconds, rest) = read_part(after_minutes, 'S')
  if text.is_empty() or not rest.is_empty() { fail :malformed_duration }

  // Nothing may follow a fraction.
  if not is_whole(hours) and not after_hours.is_empty() { fail :malformed_duration }
  if not is_whole(minutes) and not after_minutes.is_empty() { fail :malformed_duration }
  TimeParts { hours, minutes, seconds }
}

// If the text has this letter, all that's before it has to be an amount. Also returns what's left.
fn read_part(text: [u8], letter: u8) -> (Amount?, [u8]) fails Problem {
  proved require letter is 'A'..='Z'
  claim if succeeds {
    is_part_writable(result.0, true) and text == part_spelling(result.0, letter) + result.1
  } else {
    fails :malformed_duration
  }

  claim if not text.has(letter) { succeeds and result.0 is none }
  claim every amount: Amount {
    if is_part_writable(amount, true) and part_spelling(amount, letter).is_prefix_of(text) {
      succeeds and result.0 == amount
    }
  }

  (before, after) = text.cut(letter)
  rest = after else return (none, text)
  (read_amount(before), rest)
}

fn read_amount(text: [u8]) -> Amount fails Problem {
  claim if succeeds { spells_amount(text, result) } else { fails :malformed_duration }
  claim every amount: Amount {
    if spells_amount(text, amount) { succeeds and result == amount }
  }

  (whole, decimals_text) = split_before(text, decimal_marks)
  if whole.is_empty() or not whole.all(byte => byte.is_digit()) { fail :malformed_duration }

  decimals = read_decimals(decimals_text) catch _ { fail :malformed_duration }
  Amount { whole, decimals }
}

fn is_whole(amount: Amount?) -> Bool { amount?.decimals is none }
