import timestamps { Problem, parse, parse_interval }

fn message(text: Str) -> Text {
  "{parse(text)}" catch problem { "{problem}" }
}

test message {
  "2024-3-5"        => "expected a date such as 2024-03-05, 2024-W10-2 or 2024-065"
  "2024-03-05T9"    => "expected a time such as 09, 09:30, 09:30:15.25 or 093015"
  "2024-03-05T09+1" => "expected an offset such as Z, +01, +01:00 or -0530"
  "2024-03T09"      => "a time needs a date that names a day"
}

test "a reversed interval's problem says what's wrong" {
  expect parse_interval("2024-03-06/05") fails problem
    and "{problem}" == "the interval ends before it starts"
}

// Each of these texts has several faults.
fn first_problem(text: Str) -> Problem? {
  _ = parse(text) catch problem { return problem }
  none
}

test first_problem {
  "2024-13-45T25:61"          => :out_of_range(:month)
  "2024-W54-8"                => :out_of_range(:week)
  "2024-03T25"                => :time_without_day
  "2024-03-05T25:61+24:00"    => :out_of_range(:hour)
  "2024-03-05T09:30:60+24:00" => :out_of_range(:offset)
}
