import timestamps { parse, parse_interval }

test "the default profile refuses an offset that no place keeps" {
  text = each(
    "2024-03-05 09:00-17:00",
    "20240305T0900-1700",
    "2024-03-05T09-13",
    "2024-03-05T09:00-12:01",
    "2024-03-05T09:00+14:01",
  )
  expect parse(text) fails :not_permitted(_)
}

test "the default profile refuses such an offset in either end of an interval" {
  text = each(
    "2025-01-27T17-05/02-21",
    "2024-03-05T09-05/12-20",
    "2024-03-05T09Z/12-2024",
    "2024-03-05T09:00-17:00/PT1H",
    "PT1H/2024-03-05T09:00+15:00",
  )
  expect parse_interval(text) fails :not_permitted(_)
}
