// What the pool holds after a panic or a limit has stopped a caller or a thread.

import sim
import ../tests/jobs { Begun, Job, Jobs, Journal, ask, pool, process, stamps }
import ../tests/serving { run, run_each, stop_after }

with Begun = Journal.new()

fn ask_and_panic(name: Int) {
  _ = tasks.all(
    () => ask(name, 2),
    () => {
      _ = tasks.sleep(1ms)
      if name >= 0 { panic("the caller has a bug") }
    },
  )
}

fn panic_in_isolation(name: Int) {
  tasks.isolated(() => ask_and_panic(name)) catch tasks.StopReport(_) {}
}

test "replies to callers that panicked don't pile up" with Jobs = pool([]) {
  sim.set_max_delay(0ms)
  sim.allow_panics(30)
  run(Jobs, 1, process, () => {
    for name in 0..30 {
      panic_in_isolation(name)
      _ = tasks.sleep(1s)
    }
  })

  expect Begun.all().size == 60 and Jobs.held_count() == 0
}

test "replies to a burst of callers that panicked are freed, and later calls are answered"
    with Jobs = pool([]) {
  sim.set_max_delay(0ms)
  sim.allow_panics(20)
  run(Jobs, 1, process, () => {
    tasks.each_index(20, name => panic_in_isolation(name))
    _ = tasks.sleep(1s)  // Every request has ended.
    expect Jobs.held_count() == 0
    for name in 0..500 { _ = ask(name, 1) }
  })

  expect Jobs.held_count() == 0
}

// Whether each of some callers, who come at once, panics.
type Burst = List<Bool> where it.size <= 12

test "any bursts of callers that panic leave no reply held, with or without later calls" (
  bursts: [Burst; 3],
) with Jobs = pool([]) {
  sim.set_max_delay(0ms)
  sim.allow_panics(bursts.sum(burst => burst.count(panics => panics)))
  run(Jobs, 1, process, () => {
    for burst in bursts {
      tasks.each_index(burst.size, name => {
        if burst[name] { panic_in_isolation(name) } else { _ = ask(name, 1) }
      })
    }

    _ = tasks.sleep(1s)  // Every request has ended.
    expect Jobs.held_count() == 0
    for name in 0..=bursts.sum(burst => burst.size) { _ = ask(name, 1) }
  })

  expect Jobs.held_count() == 0
}

test "a stopped caller's reply is freed, though no other call comes" with Jobs = pool([]) {
  sim.set_max_delay(0ms)
  sim.allow_panics(1)
  run(Jobs, 1, process, () => {
    expect stop_after(15ms, () => {
      _ = ask(1, 3) catch _ { return }
    })

    _ = tasks.sleep(115ms)
    expect Begun.all() == stamps(1, 3) and Jobs.held_count() == 0
  })
}

// Makes a request, and is stopped after `delay` without having collected it, even if it has ended.
fn submit_and_be_stopped(name: Int, slices: SliceCount, delay: Duration) {
  job = Frozen.of(Job { name, slice_time: 10ms })
  expect stop_after(delay, () => {
    Receipt { wakes, .. } = Jobs.submit(
      job,
      Terms { slices },
      cut_short: false,
      answered: tasks.Notify.new(),
    ) catch _ {
      panic("the pool is open, and has no load limit")
    }

    wakes.ring()
    _ = tasks.sleep(forever)
  })
}

// Times are counted in ticks of 10 ms, which is also how long a slice takes.
type Ticks = Int where 1 <= it <= 20
data Doomed { comes: Ticks, slices: Ticks, lasts: Ticks }

// Reads nothing from the pool but what it holds, which changes nothing.
fn watch_what_is_held(callers: [Doomed; 3]) {
  var ends = [Int.max_value(); 3]
  _ = tasks.sleep(5ms)
  for tick in 0..100 {
    var may_hold = 0
    for name, caller in callers {
      if Begun.all().has((name, caller.slices - 1)) { ends[name] = min(ends[name], tick + 1) }
      may_hold += Int(
        caller.comes <= tick and tick - 10 < max(ends[name], caller.comes + caller.lasts)
      )
    }

    expect Jobs.held_count() <= may_hold
    _ = tasks.sleep(10ms)
  }
}

test "whenever callers are stopped, their requests run in full, and are freed within 100 ms" (
  more_threads: Few,
  callers: [Doomed; 3],
) with Jobs = pool([[0s], [20ms]]) {
  sim.set_max_delay(0ms)
  sim.allow_panics(callers.size)
  _ = run(
    Jobs,
    1 + more_threads,
    process,
    () => tasks.all(
      () => watch_what_is_held(callers),
      () => tasks.each_index(callers.size, name => {
        _ = tasks.sleep(10ms * callers[name].comes)
        submit_and_be_stopped(name, callers[name].slices, 10ms * callers[name].lasts + 1ms)
      }),
    ),
  )

  expect Begun.all().sorted()
    == List.filled_by(3, name => stamps(name, callers[name].slices)).flatten()
  expect Jobs.held_count() == 0
}

test "a request that has expired is freed when its caller is stopped" with Jobs = pool([]) {
  sim.set_max_delay(0ms)
  sim.allow_panics(1)
  Jobs.set_wait_limit(5ms)
  run(Jobs, 1, process, () => {
    _ = tasks.all(
      () => ask(1, 1),
      () => {
        _ = tasks.sleep(1ms)
        submit_and_be_stopped(2, 1, 50ms)
      },
    )

    _ = tasks.sleep(100ms)
    expect Begun.all() == stamps(1, 1) and Jobs.held_count() == 0
  })
}

test "an expired request is freed, even if its caller was stopped" with Jobs = pool([]) {
  sim.set_max_delay(0ms)
  sim.allow_panics(1)
  Jobs.set_wait_limit(5ms)
  expect ask(1, 1) fails :expired
  panic_in_isolation(2)
  _ = tasks.sleep(1s)
  expect Jobs.load() == 0 and Jobs.held_count() == 0
}

test "a request outlives a caller that panicked" with Jobs = pool([]) {
  sim.set_max_delay(0ms)
  sim.allow_panics(5)
  run(Jobs, 1, process, () => {
    for name in 0..5 { panic_in_isolation(name) }
  })

  expect Begun.all() == List.filled_by(5, name => stamps(name, 2)).flatten()
}

// A limit that's passed under the pool's lock stops the caller just afterward, before it has rung
// any bell. A request this large takes 10 KB there, so some of these limits fall at that moment.
test "a caller that's stopped as it submits still wakes a thread" with Jobs = pool([]) {
  sim.set_max_delay(0ms)
  sim.allow_panics(1)
  memory = 1024 * each(1..=12)
  run(Jobs, 1, process, () => {
    _ = tasks.sleep(1s)  // The thread falls asleep.
    tasks.isolated(limits: tasks.Limits { memory }, () => {
      _ = call(Jobs, Job { name: 1, slice_time: 0s }, 4096)
    }) catch tasks.StopReport(_) {}

    _ = tasks.sleep(1s)
    expect Jobs.load() == 0
    if memory == 8192 { expect Begun.all().size == 4096 }  // The request did get in.
  })
}

test "a thread that starts again takes the place of the one that was stopped" with Jobs = pool([]) {
  sim.allow_panics(40)
  run_each(
    Jobs,
    2,
    _ => {
      for _ in 0..20 { _ = stop_after(1s, () => serve(Jobs, process)) }
    },
    () => { _ = tasks.sleep(1m) },
  )

  expect Jobs.enlist.calls.size == 40
    and Jobs.enlist.calls.all(call => call.result is some((0 | 1, _)))
}

// Asks for a request whose thread is stopped 15 ms in, and returns why it had no reply.
fn refusal_after_stop(patience: Duration) -> Unanswered? {
  run_each(
    Jobs,
    1,
    _ => { _ = stop_after(15ms, () => serve(Jobs, process)) },
    () => {
      why = refusal(1, 5, 0s, patience)
      _ = tasks.sleep(1s)
      why
    },
  )
}

test "a stopped request is freed, whether or not its caller waits" with Jobs = pool([]) {
  sim.set_max_delay(0ms)
  sim.allow_panics(1)
  (patience, why) = each((1s, Unanswered.stopped), (5ms, Unanswered.abandoned))
  expect refusal_after_stop(patience) == why
  expect Jobs.load() == 0 and Jobs.held_count() == 0
}

test "a thread that was stopped doesn't count as left, though nobody has noticed"
    with Jobs = pool([]) {
  sim.allow_panics(1)
  Jobs.pause()
  _ = tasks.all(
    () => {
      expect stop_after(20ms, () => serve(Jobs, process))
      Jobs.close()
      Jobs.turn_away_if_unserved()
    },
    () => { expect refusal(1, 1, 0s, 1s) == :closed },
  )
}
