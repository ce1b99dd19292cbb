// Gives a timestamp at another offset.

part of timestamp

const minutes_in_day = 24 * 60

// The same instant, on a clock that's this many minutes ahead of universal time. An hour becomes a
// minute unless the offsets differ by whole hours. A timestamp with no offset comes back as it is.
pub fn Timestamp.at_offset(self, offset: Offset) -> Timestamp fails Problem {
  (some(clock), some(first_offset)) = (@time, @offset) else return self
  shift = offset - first_offset
  minutes = clock.hour * 60 + clock.minute + shift
  date = @date.plus_days(minutes.floor_div(minutes_in_day)) else fail :out_of_range(:year)
  minute_of_day = minutes.floor_mod(minutes_in_day)

  Timestamp {
    date,
    time: TimeOfDay { ..clock, hour: minute_of_day / 60, minute: minute_of_day % 60 },
    offset,
    precision: if @precision is :hour and shift % 60 != 0 { :minute } else { @precision },
  }
}
