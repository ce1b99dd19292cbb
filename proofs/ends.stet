// Shows what the bytes of an interval's end rule out for the fields that it's read as.

part of proved

proof fn offset_of_unmarked_end(text: [u8]) {
  claim every start: Written {
    every end: Written {
      if spells_end(text, start, end)
          and end.time is some(time)
          and (every byte in text { byte is not ('Z' | 'z' | '+' | '-') }) {
        time.offset == start.time?.offset
      }
    }
  }
}

proof fn sides_of_date_shaped_end(text: Str) {
  require text.cut('/').1 is some(end_text) and has_date_shape(end_text.trim_prefix(" "))
  claim every given: Written {
    every written: WrittenDuration {
      if spells_with_duration(text, given, written) {
        begins_with_p(text.cut('/').0) and given.time is none
      }
    }
  }

  claim every start: Written {
    every end: Written {
      if spells_interval(text, start, end) and end.time is not none {
        start.time?.offset?.mark == '-' and start.time?.offset?.size?.last == :hour
      }
    }
  } by {
    // This spares the prover a long search through ends that start with a space.
    end_without_space(text.cut('/').1 else "", start, end)
  }
}

proof fn bytes_of_hour_offset(text: [u8]) {
  claim every start: Written {
    if spells(text, start)
        and start.time?.offset?.mark == '-'
        and start.time?.offset?.size?.last == :hour {
      text is [.., '-', _, _]
    }
  }
}
