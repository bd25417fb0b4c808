// What requests get when a thread's service ends. Each thread serves inside `tasks.isolated`.

import few_to_many { Reply, measure, serve }
import sim
import tasks
import ./jobs { Begun, Bug, Job, Jobs, Journal, Stamp, ask, pool, process, stamps }
import ./serving { run_each, serve_and_restart, stop_after }
import ./timeline { Call, answer_to, sleep_until }

with Begun = Journal.new()

// Serves until the pool is closed. If `is_stopped`, a panic ends that for good after `delay`.
fn serve_unless(is_stopped: Bool, delay: Duration) {
  _ = stop_after(if is_stopped { delay } else { forever }, () => serve(Jobs, process))
}

// Returns whether the thread was stopped.
fn serve_once() -> Bool {
  tasks.isolated(() => serve(Jobs, process)) catch tasks.StopReport(_) { return true }
  false
}

// Runs `body` while some threads serve, and start again after each stop.
fn run<R: Owned, E>(threads: Int, body: concurrent fn() -> R fails E) -> R fails E {
  run_each(Jobs, threads, _ => serve_and_restart(Jobs, process), body)
}

// Returns how long a call took to fail `stopped`.
fn time_to_stop(slices: Size, slice_time: Duration, bug: Bug) -> Duration {
  start = Clock.monotonic()
  expect ask('A', slices, slice_time, bug) fails :stopped
  Clock.monotonic() - start
}

fn expect_all_three_threads() {
  reply = ask('B', 600, 1ms)
  expect reply.most_threads == 3 and reply.run_time == 201ms and Jobs.load() == 0
}

test "a panic in a slice fails its call, and slows no later one" with Jobs = pool([[1ms, 1ms]]) {
  sim.set_max_delay(0ms)
  sim.allow_panics(1)
  run(3, () => {
    expect ask('A', 8, 100us, Bug { slice: 3 }) fails :stopped
    expect Begun.all() == stamps('A', 4) and Jobs.load() == 0
    expect_all_three_threads()
  })
}

test "a stopped request fails once its other slices have ended" with Jobs = pool([[0ms]]) {
  sim.set_max_delay(0ms)
  sim.allow_panics(1)
  bug = each(Bug { slice: 1 }, Bug { slice: 0, after: 10ms })
  expect 1s <= run(2, () => time_to_stop(100, 1s, bug)) <= 1100ms
  expect Begun.all() == stamps('A', 2)
}

test "a request fails when the only thread is stopped, and the next one waits"
    with Jobs = pool([]) {
  sim.set_max_delay(0ms)
  sim.allow_panics(1)
  run_each(
    Jobs,
    1,
    _ => {
      expect serve_once()
      _ = tasks.sleep(990ms)
      expect Begun.all() == stamps('A', 1) and Jobs.load() == 1
      expect not serve_once()
    },
    () => {
      (time, reply) = tasks.all(
        () => time_to_stop(1, 0s, Bug { slice: 0, after: 10ms }),
        () => {
          _ = tasks.sleep(5ms)
          ask('B', 2, 1ms)
        },
      )

      expect time <= 110ms and reply.queue_time == 995ms
    },
  )
}

fn abandon_a_bad_scan() {
  expect ask('A', 1, 0s, Bug { slice: 0, after: 50ms }, patience: 10ms) fails :abandoned
}

test "a stopped request whose caller gave up costs no helpers" with Jobs = pool([[1ms, 1ms]]) {
  sim.set_max_delay(0ms)
  sim.allow_panics(1)
  run(3, () => {
    abandon_a_bad_scan()
    _ = tasks.sleep(990ms)
    expect_all_three_threads()
  })
}

test "a stopped request leaves the load, even if no caller or thread is left" with Jobs = pool([]) {
  sim.set_max_delay(0ms)
  sim.allow_panics(1)
  run_each(
    Jobs,
    1,
    _ => { expect serve_once() },
    () => {
      abandon_a_bad_scan()
      _ = tasks.sleep(140ms)
      expect Jobs.load() == 0
    },
  )
}

test "a stopped request's other thread begins no more of it, though nobody else sees the stop"
    with Jobs = pool([[0ms]]) {
  sim.set_max_delay(0ms)
  sim.allow_panics(1)
  bug = Bug { slice: each(0, 1), after: 50ms }
  run_each(
    Jobs,
    2,
    _ => { _ = serve_once() },
    () => {
      expect ask('A', 9, 200ms, bug, patience: 10ms) fails :abandoned
    },
  )

  expect Begun.all() == stamps('A', 2)
}

// These limits run from too little to start a thread to enough for both requests. The second is
// waiting when the thread hands in the first.
test "a thread's memory limit that one request passes doesn't fail the next" with Jobs = pool([]) {
  sim.set_max_delay(0ms)
  sim.allow_panics(1)
  limits = tasks.Limits { memory: 64 * each(48..=128) }
  run_each(
    Jobs,
    1,
    _ => serve_within(limits),
    () => {
      _ = tasks.all(
        () => {
          _ = ask('A', 128, 1ms) catch :stopped { return }
        },
        () => {
          _ = tasks.sleep(500us)
          ask('B', 1, 0s)
        },
      )
    },
  )
}

// After a stop, it starts again with no limit.
fn serve_within(limits: tasks.Limits) {
  tasks.isolated(limits: limits, () => serve(Jobs, process)) catch tasks.StopReport(_) {
    serve(Jobs, process)
  }
}

test "a stop and a close in one pool leave another pool alone" {
  sim.set_max_delay(0ms)
  sim.allow_panics(1)
  calls = [Call { name: 'B', comes: 0ms, slices: 3 }, Call { name: 'C', comes: 25ms }]
  (_, told) = tasks.all(
    () => with Jobs = pool([]) {
      run(1, () => {
        expect ask('A', 2, bug: Bug { slice: 0, after: 5ms }) fails :stopped
        expect Begun.elapsed() == 5ms
        sleep_until(20ms)
      })
    },
    () => with Jobs = pool([]) { run(1, () => tasks.map(calls, answer_to)) },
  )

  expect told == [:replied(30ms, 0ms), :replied(40ms, 5ms)]
}

test "measure passes a stop on" with Jobs = pool([]) {
  sim.allow_panics(1)
  job = Job { name: 'M', slice_time: 1ms, bug: Bug { slice: 1 } }
  expect run(2, () => tasks.limit_waits(3s, () => measure(Jobs, 2, [job], _ => 4))) fails :stopped
}

test "a thread that's stopped in its sleep holds up no start" with Jobs = pool([]) {
  sim.set_max_delay(0ms)
  sim.allow_panics(1)
  stopped = each(0, 1)
  replies = run_each(
    Jobs,
    2,
    thread => serve_unless(thread == stopped, 10ms),
    () => {
      _ = tasks.sleep(210ms)
      List.filled_by(2, _ => ask('A', 1, 1ms))
    },
  )

  expect replies.map(reply => reply.queue_time) == [0s, 0s]
}

test "a thread that's stopped in its sleep holds up no helper" with Jobs = pool([[200ms]]) {
  sim.set_max_delay(0ms)
  sim.allow_panics(1)
  stopped = each(1, 2)
  reply = run_each(
    Jobs,
    3,
    thread => {
      _ = tasks.sleep(1ms * thread)  // Thread 0 starts the request, and thread 1 sets the alarm.
      serve_unless(thread == stopped, 50ms - 1ms * thread)
    },
    () => ask('A', 2, 1s),
  )

  expect reply.run_time == 1200ms
}

// Has three threads take a request of 600 slices, and calls again at 10 ms, when the pool should be
// closed. Returns the first reply, and when each thread's `serve_as` returned.
fn reply_while_closing(
  serve_as: concurrent fn(Int),
  at_5ms: concurrent fn(),
) -> (Reply<Stamp>, List<Duration>) {
  start = Clock.monotonic()
  (returns, reply, _) = tasks.all(
    () => tasks.map_index(3, thread => {
      _ = tasks.sleep(1ms * thread)  // Thread 0 starts the request, and thread 1 sets the alarm.
      tasks.isolated(() => serve_as(thread))
      Clock.monotonic() - start
    }),
    () => ask('A', 600, 1ms),
    () => {
      _ = tasks.sleep(5ms)
      at_5ms()
      _ = tasks.sleep(5ms)
      expect ask('B', 1, 1ms) fails :closed
    },
  )

  (reply, returns)
}

test "a closed pool keeps its threads until its last request ends"
    with Jobs = pool([[20ms, 20ms]]) {
  sim.set_max_delay(0ms)
  (reply, returns) = reply_while_closing(_ => serve(Jobs, process), () => Jobs.close())
  expect reply.most_threads == 3 and reply.run_time == 214ms
  expect returns == [214ms, 214ms, 214ms]
}

test "a canceled thread returns at once, and the others carry on" with Jobs = pool([[20ms, 20ms]]) {
  sim.set_max_delay(0ms)
  canceled = each(1, 2)
  (reply, returns) = reply_while_closing(
    thread => tasks.cancel_when(
      () => serve(Jobs, process),
      () => {
        _ = tasks.sleep(if thread == canceled { 5ms - 1ms * thread } else { forever })
      },
    ),
    () => {},
  )

  expect reply.most_threads == 2 and reply.run_time == 310ms
  expect returns == List.filled_by(3, thread => if thread == canceled { 5ms } else { 310ms })
}
