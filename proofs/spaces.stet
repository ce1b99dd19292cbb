// Shows that an end that starts with a space stands for the same fields without it.

part of proved

proof fn interval_without_space(spaced: Str, plain: Str, permitted: Profile) {
  require has_extra_space(spaced, plain)
  claim every given: Written {
    every written: WrittenDuration { not spells_with_duration(spaced, given, written) }
  }

  claim if parse_interval(spaced, permitted) succeeds { not has_duration(spaced) }
  claim every start: Written {
    every end: Written {
      if spells_interval(spaced, start, end) and is_real(end) and is_permitted(end, permitted) {
        spells_interval(plain, start, with_t(end))
          and is_real(with_t(end))
          and is_permitted(with_t(end), permitted)
          and resolve(with_t(end)) == resolve(end)
          and are_in_one_style(start, with_t(end)) == are_in_one_style(start, end)
          and not has_duration(plain)
      }
    }
  } by {
    end_without_space(spaced.cut('/').1 else "", start, end)
    t_changes_nothing(end, permitted)
    no_written_end_is_a_duration(plain)
  }
}

spec fn with_t(written: Written) -> Written {
  time = written.time else return written
  Written { ..written, time: WrittenTime { ..time, separator: 'T' } }
}

proof fn end_without_space(text: [u8], start: Written, end: Written) {
  claim if text is [' ', ..] and spells_end(text, start, end) {
    spells_end(text[1..], start, with_t(end))
  }
}

proof fn t_changes_nothing(written: Written, permitted: Profile) {
  claim is_real(with_t(written)) == is_real(written)
  claim if is_real(written) { resolve(with_t(written)) == resolve(written) }
  claim if is_permitted(written, permitted) { is_permitted(with_t(written), permitted) }
}
