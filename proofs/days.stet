// Shows that fields that name a day are read as that day, and that std's weeks are the package's.

part of proved

proof fn day_is_read(text: Str, date: Date, fields: DateFields, style: Style) {
  spec written = Written { date: WrittenDate { fields, style }, time: none }
  claim if spells(text, written) and fields.names(date) { parse(text).date == date }
}

proof fn std_has_the_same_weeks(date: Date) {
  spec year = date.iso_week().0
  spec week = date.iso_week().1
  claim year <= 9999 and 1 <= week <= 53
  claim if year >= 0 { DateFields.week_day(year, week, date.weekday()).names(date) }
}
