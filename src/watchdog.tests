test "a gap in which the tester was held up counts for 100 ms" {
  start = Clock.monotonic()
  var watchdog = Watchdog { last_look: start }
  expect watchdog.look(start + 2ms, busy_until: start) == 2ms
  expect watchdog.look(start + 1h, busy_until: start) == 102ms
  expect watchdog.look(start + 1h + 2ms, busy_until: start) == 104ms
  expect watchdog.look(start + 2h, busy_until: start) == 204ms
}

test "the count starts again when a pause ends" {
  start = Clock.monotonic()
  var watchdog = Watchdog { last_look: start, idle: 5s }
  expect watchdog.look(start + 2ms, busy_until: start + 10ms) == -8ms
  expect watchdog.look(start + 13ms, busy_until: start + 10ms) == 3ms
  expect watchdog.look(start + 15ms, busy_until: start + 10ms) == 5ms
}

test "a stream that doesn't answer puts off a hang, but not for good" {
  expect patience(1s, input_is_spent: true, has_seen_output: true) == 1s
  expect patience(1s, input_is_spent: true, has_seen_output: false) == 1.25s
  expect patience(1s, input_is_spent: false, has_seen_output: each(true, false)) == 2.25s
}
