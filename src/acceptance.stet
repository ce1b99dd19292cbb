// The terms in which timestamps.stet claims which texts are accepted, and what they give.

import ./duration
import ./duration_spelling { spells_with_duration }
import ./duration_syntax { WrittenDuration }
import ./end_spelling { has_duration, spells_interval }
import ./interval { Interval }
import ./profile { Profile, is_duration_permitted, is_permitted, is_worked_out_permitted }
import ./syntax { Written }
import ./timestamp { Direction, Timestamp, can_count, count_from, is_counted }

pub spec fn is_acceptable(written: Written, permitted: Profile) -> Bool {
  timestamp.is_real(written) and is_permitted(written, permitted)
}

// Whether the text is a well-formed interval, both of whose ends exist.
pub spec fn has_real_ends(text: [u8]) -> Bool {
  if has_duration(text) {
    any given: Written {
      any written: WrittenDuration {
        spells_with_duration(text, given, written)
          and missing_end_exists(given, direction_of(text), written)
      }
    }
  } else {
    any start: Written {
      any end: Written {
        spells_interval(text, start, end) and timestamp.is_real(start) and timestamp.is_real(end)
      }
    }
  }
}

// Which way an interval's duration is counted from its timestamp.
pub spec fn direction_of(text: [u8]) -> Direction {
  if text.cut('/').0 is ['P', ..] { :backwards } else { :forwards }
}

// Whether both sides exist, and so does the end that they lead to.
pub spec fn missing_end_exists(
  given: Written,
  direction: Direction,
  written: WrittenDuration,
) -> Bool {
  timestamp.resolve(given) returns stamp
    and duration.resolve(written) returns span
    and can_count(stamp, direction, span, written)
}

// Whether both sides and the end that they lead to exist, and the profile permits all three.
pub spec fn is_acceptable_with_duration(
  given: Written,
  direction: Direction,
  written: WrittenDuration,
  permitted: Profile,
) -> Bool {
  timestamp.resolve(given) returns stamp
    and duration.resolve(written) returns span
    and count_from(stamp, direction, span, written) returns other
    and is_permitted(given, permitted)
    and is_duration_permitted(written, permitted)
    and is_worked_out_permitted(other, permitted)
}

// Whether one of the ends is the given timestamp, and the other is counted from it.
pub spec fn is_worked_out(
  given: Written,
  direction: Direction,
  written: WrittenDuration,
  ends: Interval,
) -> Bool {
  (stamp, other) = if direction is :forwards {
    (ends.start, ends.end)
  } else {
    (ends.end, ends.start)
  }

  timestamp.means(given, stamp)
    and duration.resolve(written) returns span
    and is_counted(stamp, direction, span, written, other)
}

pub spec fn are_in_order(start: Timestamp, end: Timestamp) -> Bool {
  not interval.has_offset_on_one_time(start, end) and not timestamp.is_earlier(end, start)
}

// Whether a Z or a sign comes anywhere after the mark that starts the time.
pub spec fn gives_offset(text: [u8]) -> Bool {
  any i in 0..text.size {
    text[i] is 'T' | 't' | ' ' and any j in i + 1..text.size { text[j] is 'Z' | 'z' | '+' | '-' }
  }
}
