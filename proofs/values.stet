// Shows that a value needs no form beyond those of the fields that it was read from.

part of proved

proof fn forms_cover_values(permitted: Profile) {
  claim every written: Written {
    every stamp: Timestamp {
      if means(written, stamp) and is_permitted(written, permitted) {
        is_value_permitted(stamp, permitted)
      }
    }
  }
}
