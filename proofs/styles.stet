// Shows that a text that's plainly in one style has a part that's read as being in that style.

part of proved

proof fn style_of_timestamp(text: [u8], written: Written) {
  require spells(text, written)
  claim if starts_compact(text) { not fits_style(written, :punctuated) }
  claim if shows_punctuation(text) { not fits_style(written, :compact) }
}

proof fn style_of_end(text: [u8], start: Written, end: Written) {
  require spells_end(text, start, end)
  claim if starts_compact(text) { not fits_style(end, :punctuated) }
  claim if shows_punctuation(text) { not fits_style(end, :compact) }
}
