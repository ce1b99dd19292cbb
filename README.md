# timestamps

A Stet package that reads calendar, week and day-of-year timestamps, and intervals between them.
