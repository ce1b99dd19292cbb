// Gives a timestamp at another offset.

part of timestamp

// The same instant, on a clock that's this many minutes ahead of universal time. An hour becomes a
// minute unless the offsets differ by whole hours. A timestamp with no offset comes back as it is.
pub fn Timestamp.at_offset(self, offset: Offset) -> Timestamp fails Problem {
  claim if can_move(self, offset) {
    succeeds and is_moved(self, offset, result)
  } else {
    fails :out_of_range(:year)
  }

  (some(clock), some(first_offset)) = (@time, @offset) else return self
  shift = offset - first_offset
  minutes = clock.hour * 60 + clock.minute + shift
  date = @date.plus_days(minutes.floor_div(minutes_in_day)) else fail :out_of_range(:year)
  minute_of_day = minutes.floor_mod(minutes_in_day)

  Timestamp {
    date,
    time: TimeOfDay { ..clock, hour: minute_of_day / 60, minute: minute_of_day % 60 },
    offset,
    precision: if @precision is :hour and shift % 60 != 0 { :minute } else { @precision },
  }
}

spec fn can_move(stamp: Timestamp, offset: Offset) -> Bool {
  first_offset = stamp.offset else return true
  is_in_calendar((minutes_since_1970(stamp, first_offset) + offset) * 60, 1)
}

spec fn is_moved(stamp: Timestamp, offset: Offset, moved: Timestamp) -> Bool {
  first_offset = stamp.offset else return moved == stamp
  keeps_precision =
    stamp.precision is not :hour or offset.floor_mod(60) == first_offset.floor_mod(60)

  moved.offset == offset
    and minutes_since_1970(moved, offset) == minutes_since_1970(stamp, first_offset)
    and moved.time?.second == stamp.time?.second
    and fraction_digits(moved) == fraction_digits(stamp)
    and moved.precision == if keeps_precision { stamp.precision } else { :minute }
}
