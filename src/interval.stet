// A pair of timestamps that are in order.

import time { Offset }
import ./duration { Duration }
import ./problem { Problem }
import ./timestamp { Timestamp, is_earlier, is_time_between, starts_before, time_between }

// Each end keeps its own precision. An end with no time has no offset, and is compared with the
// other end as that was written.
pub type Interval { pub readonly start: Timestamp, pub readonly end: Timestamp }
  claim not is_earlier(@end, @start)
  claim not has_offset_on_one_time(@start, @end)

Interval is Equal

Interval is Shown {
  fn text(self) -> Text { "{@start}/{@end}" }
}

// The seconds from where the start begins to where the end begins, with no months or days. Offsets
// count only if both ends have one. All of a leap second counts as the start of the next minute.
pub fn Interval.length(self) -> Duration {
  claim is_time_between(@start, @end, result)

  time_between(@start, @end)
}

// Moves each end as `Timestamp.at_offset` does, and keeps the length. If just one end has an
// offset, it would move without the other, so a move to any other offset is refused.
pub fn Interval.at_offset(self, offset: Offset) -> Interval fails Problem {
  claim if (@start.offset is none) != (@end.offset is none) {
    if @start.offset == offset or @end.offset == offset {
      succeeds and result == self
    } else {
      fails :offset_on_one_end
    }
  } else if @start.at_offset(offset) returns start and @end.at_offset(offset) returns end {
    succeeds and result.start == start and result.end == end
  } else {
    fails :out_of_range(:year)
  }

  if (@start.offset, @end.offset) is (some(only), none) | (none, some(only)) and only != offset {
    fail :offset_on_one_end
  }

  Interval { start: @start.at_offset(offset), end: @end.at_offset(offset) }
}

pub fn between(start: Timestamp, end: Timestamp) -> Interval fails Problem {
  claim fails == (has_offset_on_one_time(start, end) or is_earlier(end, start))
  claim if succeeds { result.start == start and result.end == end }

  // Putting these in order would take a guess at the missing offset.
  if start.time is not none and end.time is not none and start.is_before(end) is none {
    fail :offset_on_one_end
  }

  if starts_before(end, start) { fail :ends_before_start }
  Interval { start, end }
}

pub spec fn has_offset_on_one_time(a: Timestamp, b: Timestamp) -> Bool {
  a.time is not none and b.time is not none and (a.offset is none) != (b.offset is none)
}
