import sim

fn Record.polls_in(edit self, waits: Size, has_paid: Bool) -> Int {
  var polls = 0
  for _ in 0..waits {
    if not @should_poll() { continue }
    @note(has_paid)
    polls += 1
  }

  polls
}

test "polling stops where it doesn't pay, and starts again when it does" {
  var record = Record.new()
  expect record.polls_in(100, has_paid: true) == 100
  expect record.polls_in(16 + 512, has_paid: false) == 16 + 2
  expect record.polls_in(255 + 100, has_paid: true) == 100
}

test "a poll ends even if the clock stands still" {
  sim.set_max_delay(0ms)
  expect not poll_until(Clock.monotonic() + 1s)
}

test "a sleep ends at its time, or on the simulated clock's next millisecond" {
  sim.set_max_delay(0ms)
  (time, expected) = each((-1ms, 0s), (0s, 0s), (30us, 1ms), (1030us, 2ms), (5ms, 5ms))
  start = Clock.monotonic()
  sleep_until(start + time)
  expect Clock.monotonic() - start == expected
}

test "a cancel ends a sleep" {
  sim.set_max_delay(0ms)
  start = Clock.monotonic()
  tasks.limit_waits(2ms, () => sleep_until(start + 1s))
  expect Clock.monotonic() - start == 2ms
}
