import ./tests/helpers

test "the longest duration is the language's own" {
  expect longest_duration.micros() == max_micros and longest_duration == helpers.longest_duration
  expect Duration.checked_from_micros(max_micros + 1) is none
}
