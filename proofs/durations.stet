// Shows which bytes a duration can have, so that the laws about written ends can set it aside, and
// how long an interval with a duration is.

part of proved

spec fn has_only_duration_bytes(text: [u8]) -> Bool {
  every byte in text {
    byte is '0'..='9' | '.' | ',' | 'P' | 'Y' | 'M' | 'W' | 'D' | 'T' | 'H' | 'S'
  }
}

proof fn bytes_of_duration(text: [u8], written: WrittenDuration) {
  require spells_duration(text, written)
  claim begins_with_p(text) and has_only_duration_bytes(text)
  claim shows_its_fraction(text, written)
}

proof fn bytes_of_any_duration(text: [u8]) {
  claim every written: WrittenDuration {
    if spells_duration(text, written) {
      has_only_duration_bytes(text) and shows_its_fraction(text, written)
    }
  } by {
    // This ties the text's bytes to the fields whose forms were checked.
    bytes_of_duration(text, written)
  }
}

spec fn shows_its_fraction(text: [u8], written: WrittenDuration) -> Bool {
  if not text.has('.') and not text.has(',') { return true }

  written.time is some(time)
    and time.decimals() is some(decimals)
    and (decimals.mark == ',' or not text.has(','))
    and (time.last_unit(), text) is (:hour, [.., 'H']) | (:minute, [.., 'M']) | (:second, [.., 'S'])
}

proof fn length_of_worked_out_interval(
  text: Str,
  permitted: Profile,
  ends: Interval,
  span: Duration,
) {
  require parse_interval(text, permitted) returns parsed and parsed == ends
  require parse_duration(duration_side(text), permitted) returns alone and alone == span
  claim every given: Written {
    every written: WrittenDuration {
      if spells_with_duration(text, given, written) and span.months == 0 {
        is_as_long(ends.length(), span)
      }
    }
  } by {
    prove duration.resolve(written) == span
    if begins_with_p(text.cut('/').0) {
      counting_gives_length(ends.end, :backwards, span, written, ends.start, ends.length())
    } else {
      counting_gives_length(ends.start, :forwards, span, written, ends.end, ends.length())
    }
  }
}
