import ./syntax { read_timestamp }

// Both styles are already in this start, so no profile can show which one its end was given.
test "an end that leaves out the hour isn't given the style of the start's clock" {
  expect read_end("11:30", read_timestamp("2024-03-05T090000")).time?.clock.style == :punctuated
}
