// Waking a thread that has gone to sleep takes tens of microseconds, which is much of a quick
// request. So a short wait polls instead, while there's a core to spare.

import tasks

// A real clock moves long before this many polls. A simulated one would never reach the end.
const most_polls_in_a_tick = 64

// Keeps this core awake until `end`, while its other tasks run. Returns whether it was canceled.
pub fn poll_until(end: MonotonicTime) -> Bool {
  var now = Clock.monotonic(), polls = 0
  while now < end and polls < most_polls_in_a_tick {
    if tasks.sleep(0s) is not :woke { return true }
    before = replace(edit now, Clock.monotonic())
    polls = if now == before { polls + 1 } else { 0 }
  }

  false
}

// Linux lets a timer run about this late.
const timer_slack = 55us

// Waits until `end` or a cancel. The timer is set early, and a poll makes up any difference.
pub fn sleep_until(end: MonotonicTime) {
  early = end - timer_slack - Clock.monotonic()
  if early > 0s and Timer.sleep(early) is not :woke { return }
  if poll_until(end) { return }
  left = end - Clock.monotonic()
  if left > 0s { _ = Timer.sleep(left) }
}

// A poll pays only if the wake comes while it lasts. Where most don't, as when the requests are
// long or the threads have no cores of their own, this stops the polling but for a rare retry.
pub type Record { credit: Credit = max_credit, skipped: Size = 0 }

const max_credit = 16
const skips_per_retry = 256

type Credit = Int where 0 <= it <= max_credit

pub fn Record.new() -> Record { Record {} }

pub fn Record.should_poll(edit self) -> Bool {
  if @credit > 0 { return true }
  @skipped = (@skipped + 1) % skips_per_retry
  @skipped == 0
}

pub fn Record.note(edit self, has_paid: Bool) {
  @credit = if has_paid { min(@credit + 1, max_credit) } else { max(@credit - 1, 0) }
}
