test "a delay is rounded to a tick, and a long pause is cut short" {
  expect [0ms, 59ms, 61ms, 400ms, 2h].map(ticks_in) == [1, 1, 2, 10, 26]
  expect Note { step: 10 }.wait() == 400ms
}
