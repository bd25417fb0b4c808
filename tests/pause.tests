// What callers get from a pool that's paused. Times count from the start of a test.

import few_to_many { Unanswered, measure, serve }
import sim
import tasks
import ./jobs { Begun, Bug, Job, Jobs, Journal, ask, pool, process, stamps }
import ./serving { run, run_each, stop_after }
import ./timeline { Call, answer_to, answers, load_at, resume_at, sleep_until }

with Begun = Journal.new()

fn pause_at(time: Duration) {
  sleep_until(time)
  Jobs.pause()
}

fn running_at(time: Duration) -> Int {
  sleep_until(time)
  Jobs.running_count()
}

test "a pause lets a started request end, and keeps the others waiting" with Jobs = pool([]) {
  calls = [
    Call { name: 'A', comes: 0ms, slices: 3 },
    Call { name: 'B', comes: 5ms },
    Call { name: 'C', comes: 50ms },
  ]

  told = answers(1, calls, () => {
    pause_at(15ms)
    expect load_at(20ms) == 2 and running_at(20ms) == 1
    expect load_at(60ms) == 2 and running_at(60ms) == 0
    resume_at(100ms)
  })

  expect told == [:replied(30ms, 0ms), :replied(110ms, 95ms), :replied(120ms, 60ms)]
}

test "only pausing and resuming change whether a pool is paused" with Jobs = pool([]) {
  expect not Jobs.is_paused()
  Jobs.resume()
  expect not Jobs.is_paused()
  Jobs.pause()
  Jobs.pause()
  Jobs.close()
  expect Jobs.is_paused()
  Jobs.resume()
  expect not Jobs.is_paused()
  Jobs.pause()
  expect Jobs.is_paused()
}

test "a request that has started gains helpers during a pause" with Jobs = pool([[25ms, 25ms]]) {
  sim.set_max_delay(0ms)
  (reply, _) = run(Jobs, 3, process, () => tasks.all(() => ask('A', 20), () => pause_at(5ms)))
  expect reply.most_threads == 3
  expect Begun.elapsed() == 85ms and Jobs.is_paused()
}

// A has begun 6 slices when B comes, and its first thread does the other 14.
test "a running request has no helpers while a pause keeps a new one waiting"
    with Jobs = pool([[0ms, 0ms], [0ms, 0ms]]) {
  calls = [Call { name: 'A', comes: 0ms, slices: 20 }, Call { name: 'B', comes: 15ms }]
  told = answers(3, calls, () => {
    pause_at(5ms)
    resume_at(200ms)
  })

  expect told == [:replied(160ms, 0ms), :replied(210ms, 185ms)]
}

test "one resume ends two pauses, and starts requests on every free thread" with Jobs = pool([]) {
  calls = [
    Call { name: 'A', comes: 10ms },
    Call { name: 'B', comes: 20ms },
    Call { name: 'C', comes: 30ms },
    Call { name: 'D', comes: 40ms },
    Call { name: 'E', comes: 45ms, slices: 0 },
  ]

  told = answers(3, calls, () => {
    pause_at(0ms)
    pause_at(5ms)
    resume_at(50ms)
  })

  expect told == [
    :replied(60ms, 40ms),
    :replied(60ms, 30ms),
    :replied(60ms, 20ms),
    :replied(70ms, 20ms),
    :replied(45ms, 0ms),
  ]
}

test "both limits apply during a pause" with Jobs = pool([]) {
  Jobs.set_load_limit(2)
  Jobs.set_wait_limit(50ms)
  calls = [
    Call { name: 'A', comes: 10ms },
    Call { name: 'B', comes: 40ms },
    Call { name: 'C', comes: 45ms },
  ]

  told = answers(1, calls, () => {
    pause_at(0ms)
    resume_at(70ms)
  })

  expect told == [:failed(60ms, :expired), :replied(80ms, 30ms), :failed(45ms, :full)]
}

test "a pause that comes straight after a resume still holds the queue" with Jobs = pool([]) {
  told = answers(2, [Call { name: 'A', comes: 10ms }], () => {
    pause_at(0ms)
    resume_at(20ms)
    Jobs.pause()  // A thread is on its way, and hasn't yet reported.
    resume_at(50ms)
  })

  expect told == [:replied(60ms, 40ms)]
}

test "measure waits for a pause to end, and doesn't time it" with Jobs = pool([]) {
  sim.set_max_delay(0ms)
  Jobs.pause()
  job = Job { name: 'M', slice_time: 125ms }
  (demand, _) = run(
    Jobs,
    2,
    process,
    () => tasks.all(
      () => measure(Jobs, 2, [job], _ => 4),
      () => {
        sleep_until(1s)
        expect Begun.of('M').is_empty()
        Jobs.resume()
      },
    ),
  )

  expect demand.durations == [500ms] and demand.speedups == [2.0]
}

test "a swap whose task is stopped leaves the pool paused" with Jobs = pool([]) {
  sim.allow_panics(1)
  calls = [Call { name: 'A', comes: 0ms, slices: 3 }, Call { name: 'B', comes: 40ms }]
  told = answers(1, calls, () => {
    sleep_until(5ms)
    expect stop_after(10ms, () => {
      Jobs.pause()
      while Jobs.running_count() > 0 and tasks.sleep(1ms) is :woke {}
      Jobs.resume()
    })

    expect Begun.elapsed() == 15ms
    expect load_at(100ms) == 1 and running_at(100ms) == 0 and Jobs.is_paused()
    Jobs.resume()
  })

  expect told == [:replied(30ms, 0ms), :replied(110ms, 60ms)]
}

const abandoned = Call { name: 'A', comes: 0ms, slices: 5, gives_up: 15ms }

test "a request counts as running until it ends, though its caller has gone" with Jobs = pool([]) {
  (cut_short, ends) = each((false, 50ms), (true, 20ms))
  told = answers(1, [Call { ..abandoned, cut_short }], () => {
    pause_at(5ms)
    expect running_at(ends - 1ms) == 1 and running_at(ends + 1ms) == 0
  })

  expect told == [:failed(15ms, :abandoned)]
}

fn serve_until_slice_2_panics() {
  tasks.isolated(() => serve(Jobs, (job, slice) => {
    process(Job { ..job, bug: Bug { slice: 2, after: 5ms } }, slice)
  })) catch tasks.StopReport(_) {}
}

test "a stopped request no longer counts as running, though nobody is left to notice the stop"
    with Jobs = pool([]) {
  sim.set_max_delay(0ms)
  sim.allow_panics(1)
  _ = run_each(
    Jobs,
    1,
    _ => serve_until_slice_2_panics(),
    () => tasks.all(
      () => answer_to(abandoned),
      () => {
        pause_at(5ms)
        expect running_at(24ms) == 1 and running_at(130ms) == 0
      },
    ),
  )

  expect Begun.of('A') == stamps('A', 3) and sim.panic_count() == 1
}

test "a stopped request counts as running while another thread is in its slice"
    with Jobs = pool([[0ms]]) {
  sim.set_max_delay(0ms)
  sim.allow_panics(1)
  stopped = each(0, 1)
  (told, _) = run_each(
    Jobs,
    2,
    thread => {
      _ = stop_after(if thread == stopped { 20ms } else { forever }, () => serve(Jobs, process))
    },
    () => tasks.all(
      () => answer_to(Call { name: 'A', comes: 0ms, slices: 5, slice_time: 1s }),
      () => {
        pause_at(5ms)
        expect running_at(999ms) == 1 and running_at(1001ms) == 0
      },
    ),
  )

  expect told == :failed(1s, :stopped)
}

// Two threads serve a pool that's paused at 0 and closed at 20 ms. Returns what `meanwhile` does,
// and when each thread returned.
fn returns_after_close<R: Owned>(meanwhile: concurrent fn() -> R) -> (R, List<Duration>) {
  sim.set_max_delay(0ms)
  Jobs.pause()
  (result, returns, _) = tasks.all(
    meanwhile,
    () => tasks.map_index(2, _ => {
      tasks.limit_waits(1m, () => serve(Jobs, process))
      Begun.elapsed()
    }),
    () => {
      sleep_until(20ms)
      Jobs.close()
      expect answer_to(Call { name: 'B', comes: 30ms }) == :failed(30ms, :closed)
    },
  )

  (result, returns)
}

test "a closed pool keeps its threads for a request that a pause holds" with Jobs = pool([]) {
  ((told, _), returns) = returns_after_close(
    () => tasks.all(() => answer_to(Call { name: 'A', comes: 10ms }), () => resume_at(50ms))
  )
  expect told == :replied(60ms, 40ms) and returns == [60ms, 60ms]
}

test "a closed, paused pool's threads return when its last request is withdrawn"
    with Jobs = pool([]) {
  expect returns_after_close(() => answer_to(Call { name: 'A', comes: 10ms, gives_up: 40ms }))
    == (:failed(40ms, :withdrawn), [40ms, 40ms])
  expect Jobs.is_paused()
}

test "a closed, paused pool's threads return when its last request expires" with Jobs = pool([]) {
  Jobs.set_wait_limit(30ms)
  expect returns_after_close(() => answer_to(Call { name: 'A', comes: 10ms }))
    == (:failed(40ms, :expired), [40ms, 40ms])
}

// No caller is then left to notice when this request reaches its wait limit.
fn ask_and_be_stopped(order: Call) {
  expect stop_after(order.comes + 1ms, () => { _ = answer_to(order) })
}

test "a closed, paused pool's threads return when the requests of stopped callers expire"
    with Jobs = pool([]) {
  sim.allow_panics(2)
  Jobs.set_wait_limit(30ms)
  calls = [Call { name: 'A', comes: 5ms }, Call { name: 'C', comes: 10ms }]
  (_, returns) = returns_after_close(() => tasks.each_index(2, at => ask_and_be_stopped(calls[at])))
  expect returns == [40ms, 40ms]
}

// A has begun 9 slices by 45 ms, and three threads share the other 12.
const held_up = Call { name: 'A', comes: 0ms, slices: 21 }

test "helpers come back once nothing waits, though the pause goes on"
    with Jobs = pool([[0ms, 0ms]]) {
  (wait_limit, why) = each((1s, Unanswered.withdrawn), (30ms, Unanswered.expired))
  Jobs.set_wait_limit(wait_limit)
  waiter = Call { name: 'B', comes: 15ms, gives_up: if why is :withdrawn { 45ms } else { 1m } }
  expect answers(3, [held_up, waiter], () => pause_at(5ms))
    == [:replied(90ms, 0ms), :failed(45ms, why)]
}

test "helpers come back in a pause at a wait limit that no caller is left to notice"
    with Jobs = pool([[20ms, 20ms]]) {
  sim.allow_panics(1)
  Jobs.set_wait_limit(30ms)
  long_slices = Call { name: 'A', comes: 0ms, slices: 3, slice_time: 1s }
  told = answers(3, [long_slices], () => {
    pause_at(5ms)
    ask_and_be_stopped(Call { name: 'B', comes: 15ms })
  })

  expect told == [:replied(1045ms, 0ms)]
}

test "a canceled thread doesn't end a pause, and the other serves after it" with Jobs = pool([]) {
  sim.set_max_delay(0ms)
  Jobs.pause()
  _ = tasks.all(
    () => {
      tasks.cancel_when(() => serve(Jobs, process), () => sleep_until(20ms))
      expect Begun.elapsed() == 20ms and Jobs.is_paused()
      resume_at(50ms)
    },
    () => serve(Jobs, process),
    () => {
      expect answer_to(Call { name: 'A', comes: 10ms }) == :replied(60ms, 40ms)
    },
  )
}
