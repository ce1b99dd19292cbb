// Shows what the bytes of an interval's end rule out for the fields that it's read as.

part of proved

proof fn offset_of_unmarked_end(text: [u8]) {
  claim every start: Written {
    every end: Written {
      if spells_end(text, start, end)
          and end.time is some(time)
          and (every byte in text { byte is not ('Z' | 'z' | '+' | '-') }) {
        time.offset == start.time?.offset
      }
    }
  }
}

proof fn sides_of_date_shaped_end(text: Str) {
  require text.cut('/').1 is some(end_text) and has_date_shape(end_text.trim_prefix(" "))
  claim every given: Written {
    every written: WrittenDuration {
      if spells_with_duration(text, given, written) {
        begins_with_p(text.cut('/').0) and given.time is none
      }
    }
  }

  claim every start: Written {
    every end: Written {
      if spells_interval(text, start, end) and end.time is not none {
        start.time?.offset?.mark == '-' and start.time?.offset?.size?.last == :hour
      }
    }
  } by {
    // This spares the prover a long search through ends that start with a space.
    end_without_space(text.cut('/').1 else "", start, end)
  }
}

proof fn side_is_read_as_alone(text: Str, permitted: Profile) {
  claim if parse(text, permitted) returns stamp {
    read_timestamp_side(text) returns side and side.stamp == stamp
  }
}

proof fn date_shaped_end_is_refused(start_text: Str, end_text: Str) {
  claim if read_timestamp_side(start_text) returns start
      and start.stamp.time is not none
      and start_text.bytes is not [.., '-', _, _]
      and has_date_shape(end_text) {
    read_end_side(end_text, start) fails :ambiguous_end
  }

  prove if read_timestamp_side(start_text) returns start
      and start.written.time?.offset is some(offset)
      and offset.mark == '-'
      and offset.size?.last == :hour {
    start_text.bytes is [.., '-', _, _]
  }
}

proof fn whole_end_is_read_as_alone(start_text: Str, end_text: Str) {
  claim if read_timestamp_side(start_text) returns start
      and read_end_side(end_text, start) returns end
      and read_timestamp_side(end_text) returns alone
      and alone.stamp.precision is not (:year | :month) {
    end.written.date == alone.written.date
      and end.written.time?.clock == alone.written.time?.clock
      and end.written.time?.decimals == alone.written.time?.decimals
      and (alone.written.time?.offset is none
        or end.written.time?.offset == alone.written.time?.offset)
  }
}
