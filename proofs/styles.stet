// Shows that a text that's plainly in one style has a part that's read as being in that style.

part of proved

proof fn styles_of_sides(text: Str, permitted: Profile) {
  spec before = text.cut('/').0
  spec after = text.cut('/').1 else ""
  spec is_mixed = shows_both_styles(text)
  claim every start: Written {
    every end: Written {
      if is_mixed and spells_interval(text, start, end) { not are_in_one_style(start, end) }
    }
  } by {
    style_of_timestamp(before, start)
    style_of_end(after, start, end)
  }

  claim every given: Written {
    every written: WrittenDuration {
      if is_mixed
          and spells_with_duration(text, given, written)
          and is_permitted(given, permitted) {
        permitted.permits(:mixed_styles)
      }
    }
  } by {
    style_of_timestamp(if begins_with_p(before) { after } else { before }, given)
    bytes_of_duration(if begins_with_p(before) { before } else { after }, written)
  }
}

proof fn style_of_timestamp(text: [u8], written: Written) {
  require spells(text, written)
  claim if starts_compact(text) { not fits_style(written, :punctuated) }
  claim if shows_punctuation(text) { not fits_style(written, :compact) }
}

proof fn style_of_end(text: [u8], start: Written, end: Written) {
  require spells_end(text, start, end)
  claim if starts_compact(text) { not fits_style(end, :punctuated) }
  claim if shows_punctuation(text) { not fits_style(end, :compact) }
}
