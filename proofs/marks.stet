// Shows that each mark in either end of an interval belongs to a form that's found in that end.

part of proved

proof fn bytes_of_sides(before: Str, after: Str, permitted: Profile) {
  claim every end: Written {
    if spells(after, end) and is_permitted(end, permitted) { are_bytes_permitted(after, permitted) }
  }

  claim every start: Written {
    every end: Written {
      if spells_end(after, start, end) and is_permitted(end, permitted) {
        are_bytes_permitted(after, permitted)
      }
    }
  } by {
    bytes_of_end(after, start, end, permitted)
  }

  claim every start: Written {
    if spells(before, start) and is_permitted(start, permitted) {
      are_bytes_permitted(before, permitted)
    }
  }
}

proof fn bytes_of_end(text: [u8], start: Written, end: Written, permitted: Profile) {
  require spells_end(text, start, end), is_permitted(end, permitted)
  claim are_bytes_permitted(text, permitted)

  if end.time is some(time) {
    separator_at = text.find_where(byte => byte is 'T' | 't' | ' ')
    time_text = if separator_at is some(at) { text[at + 1..] } else { text }

    prove every given: WrittenTime {
      if spells_time(time_text, given) { has_only_marks_of(time_text, given) }
    } by {
      bytes_of_time(time_text, given)
    }

    prove has_only_marks_of(time_text, time)
    prove are_bytes_permitted(time_text, permitted)
    if separator_at is some(at) {
      prove are_bytes_permitted(text[..at], permitted)
      prove is_byte_permitted(text[at], permitted)
    }
  }
}

proof fn bytes_of_time(text: [u8], time: WrittenTime) {
  claim if spells_time(text, time) { has_only_marks_of(text, time) }
}

spec fn has_only_marks_of(text: [u8], time: WrittenTime) -> Bool {
  has_colon = time.clock.style is :punctuated or time.offset?.size?.style == :punctuated
  every byte in text {
    byte.is_digit()
      or (byte == ':' and has_colon)
      or time.decimals?.mark == byte
      or time.offset?.mark == byte
  }
}
