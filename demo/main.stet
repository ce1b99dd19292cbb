// Says what each of its arguments means, or with no arguments, what some samples do.

import timestamps { Problem, Timestamp }

const samples: List<Text> = [
  "2025-W01-1",
  "2024-065T09.5",
  "20240305T093015,25+0100",
  "2024-03-05T09:00Z/11:30",
  "PT1,5H",
  "2024-01-31/P1M",
  "2024-03-05T22:00/02:00",
  "2023-366",
]

fn describe(text: Str) -> Text fails Problem {
  if not text.has('/') {
    if text.starts_with("P") { return "the duration {timestamps.parse_duration(text)}" }
    return describe_timestamp(timestamps.parse(text))
  }

  interval = timestamps.parse_interval(text)
  "from {describe_timestamp(interval.start)}\n  to {describe_timestamp(interval.end)}"
}

fn describe_timestamp(stamp: Timestamp) -> Text {
  places = stamp.decimal_places()
  decimals = if places > 0 {
    " and {places.with_noun("decimal place", "decimal places")}"
  } else {
    ""
  }

  instant = if stamp.moment() is some(moment) { "which is {moment}" } else { "with no offset" }
  "{stamp}, to the {stamp.precision}{decimals}, {instant}"
}

fn main() {
  arguments = Env.args().map(argument => "{argument}")
  for text in if arguments.is_empty() { samples } else { arguments } {
    meaning = describe(text) catch problem { "refused: {problem}" }
    Console.print("{text}\n  {meaning}")
  }
}
