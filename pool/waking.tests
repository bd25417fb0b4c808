// That a pause wakes no thread for nothing.

import sim
import ../tests/jobs { Begun, Jobs, Journal, ask, pool, process }
import ../tests/serving { run }

with Begun = Journal.new()

test "idle threads sleep through a pause, though a helper's age has passed"
    with Jobs = pool([[5ms], [5ms]]) {
  sim.set_max_delay(0ms)
  _ = run(
    Jobs,
    3,
    process,
    () => tasks.all(
      () => ask(1, 2, 1s),
      () => {
        _ = tasks.sleep(1ms)
        Jobs.pause()
        ask(2, 1, patience: 1h)
      },
      () => {
        _ = tasks.sleep(6ms)  // The alarm that was set before the pause has rung.
        reports = Jobs.report.calls.size
        _ = tasks.sleep(1m)
        expect Jobs.report.calls.size == reports
        Jobs.resume()
      },
    ),
  )
}

test "an expiry wakes no thread of an open pool that's paused, with nothing running"
    with Jobs = pool([]) {
  Jobs.set_wait_limit(5ms)
  Jobs.pause()
  run(Jobs, 3, process, () => {
    for name in 0..20 { expect ask(name, 1) fails :expired }
    expect Jobs.report.calls.size == 3
  })
}
