// Shows that an end that starts with a space stands for the same fields without it.

part of proved

spec fn with_t(written: Written) -> Written {
  time = written.time else return written
  Written { ..written, time: WrittenTime { ..time, separator: 'T' } }
}

proof fn end_without_space(text: [u8], start: Written, end: Written) {
  claim if text is [' ', ..] and spells_end(text, start, end) {
    spells_end(text[1..], start, with_t(end))
  }
}

proof fn t_changes_nothing(written: Written, permitted: Profile) {
  claim is_real(with_t(written)) == is_real(written)
  claim if is_real(written) { resolve(with_t(written)) == resolve(written) }
  claim if is_permitted(written, permitted) { is_permitted(with_t(written), permitted) }
}
