test describe {
  "2025-W01-1"    => "2024-12-30, to the day, with no offset"
  "2024-065T09.5" => "2024-03-05T09:30:00.0, to the hour and 1 decimal place, with no offset"
  "PT1,5H"        => "the duration PT1H30M"
}

test "both ends of an interval are described" {
  expect describe("2024-03-05T09:00+01/11:30").lines() == [
    "from 2024-03-05T09:00+01:00, to the minute, which is 2024-03-05T08:00:00.000Z",
    "  to 2024-03-05T11:30+01:00, to the minute, which is 2024-03-05T10:30:00.000Z",
  ]
}
