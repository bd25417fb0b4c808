// When a caller polls for its reply.

import sim
import ../tests/jobs { Begun, Job, Jobs, Journal, ask, pool, process, stamps }
import ../tests/serving { run }

with Begun = Journal.new()

test "a reply that ends a caller's poll isn't taken for a cancel" with Jobs = pool([]) {
  sim.set_max_delay(0ms)
  outcome = run(Jobs, 2, process, () => {
    _ = tasks.sleep(1ms)  // The threads fall asleep, so the caller polls.
    tasks.within(1s, () => call(Jobs, Job { name: 1, slice_time: each(0s, 10ms) }, 2).parts)
  })

  expect outcome == :whole(stamps(1, 2))
}

// Returns how long the caller of a new request may poll.
fn Pool.poll_time_for(edit self, take job: Job) -> Duration? {
  Receipt { id, wakes, poll_end, .. } =
    @submit(Frozen.of(job), Terms { slices: 1 }, cut_short: false, answered: tasks.Notify.new())
  wakes.ring()
  poll_end.map(end => end - @requests[id].arrived)
}

fn idle_pool(take rows: List<Ages>, threads: Size) -> Pool<Int, Int> {
  var idle = Pool<Int, Int>.new(Table { rows })
  for _ in 0..threads {
    (thread, _) = idle.enlist()
    (:sleep(_, _), wakes) = idle.report(thread) else panic("there's no work")
    wakes.ring()
  }

  idle
}

test "only a lone caller polls, while a thread sleeps on and until a helper is due" {
  var roomy = idle_pool([], 4), tight = idle_pool([], 1), eager = idle_pool([[40us]], 4)
  expect roomy.poll_time_for(1) == 250us
  expect roomy.poll_time_for(2) is none
  expect tight.poll_time_for(1) is none
  expect eager.poll_time_for(1) == 40us
}

test "a caller doesn't poll during a pause" {
  var roomy = idle_pool([], 4)
  roomy.pause()
  expect roomy.poll_time_for(1) is none
}

test "callers stop polling where replies come too late for it" with Jobs = pool([]) {
  sim.set_max_delay(0ms)
  run(Jobs, 2, process, () => {
    for name in 0..40 {
      _ = tasks.sleep(1ms)
      _ = ask(name, 1)
    }
  })

  expect Jobs.collect.calls.count(call => call.args.has_poll_paid is not none) == 16
}
