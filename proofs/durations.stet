// Shows which bytes a duration can have, so that the laws about written ends can set it aside.

part of proved

spec fn has_only_duration_bytes(text: [u8]) -> Bool {
  every byte in text {
    byte is '0'..='9' | '.' | ',' | 'P' | 'Y' | 'M' | 'W' | 'D' | 'T' | 'H' | 'S'
  }
}

proof fn bytes_of_duration(text: [u8], written: WrittenDuration) {
  require spells_duration(text, written)
  claim text is ['P', ..] and has_only_duration_bytes(text)
  claim shows_its_fraction(text, written)
}

spec fn shows_its_fraction(text: [u8], written: WrittenDuration) -> Bool {
  if not text.has('.') and not text.has(',') { return true }

  written.time is some(time)
    and time.decimals() is some(decimals)
    and (decimals.mark == ',' or not text.has(','))
    and (time.last_unit(), text) is (:hour, [.., 'H']) | (:minute, [.., 'M']) | (:second, [.., 'S'])
}
