// The pool's main calls. The tests of the module's parts are beside those, and share these helpers.

import sim
import ./tests/jobs { Begun, Jobs, Journal, ask, pool, process, stamps }
import ./tests/serving { run }

with Begun = Journal.new()

type Few = Int where 0 <= it <= 4

// Returns why a request that arrives after `delay` had no reply within `patience`.
fn refusal(name: Int, slices: Size, delay: Duration, patience: Duration) -> Unanswered? {
  _ = tasks.sleep(delay)
  _ = ask(name, slices, patience: patience) catch why { return why }
  none
}

test "a quick request stays on one thread" with Jobs = pool([[50ms, 50ms]]) {
  sim.set_max_delay(0ms)
  reply = run(Jobs, 4, process, () => ask(7, 4))
  expect reply == Reply {
    parts: stamps(7, 4),
    queue_time: 0s,
    run_time: 40ms,
    thread_time: 40ms,
    most_threads: 1,
  }
}

test "a helper joins on time, even in the middle of a long slice" with Jobs = pool([[5ms, 20ms]]) {
  sim.set_max_delay(0ms)
  replies = run(Jobs, 4, process, () => [ask(1, 2, 1s), ask(2, 3, 1s), ask(3, 4, 1s)])
  expect replies.map(reply => reply.run_time) == [1005ms, 1020ms, 2s]
  expect replies.map(reply => reply.most_threads) == [2, 3, 3]
}

test "a newcomer waits for one slice at most" with Jobs = pool([[0s], [0s]]) {
  sim.set_max_delay(0ms)
  (long, quick) = run(
    Jobs,
    2,
    process,
    () => tasks.all(
      () => ask(1, 100),
      () => {
        _ = tasks.sleep(33ms)
        ask(2, 1)
      },
    ),
  )

  expect quick.queue_time == 7ms and quick.parts == stamps(2, 1)
  expect long.run_time == 510ms and long.parts == stamps(1, 100)
}

test "a request gains helpers when the load falls" with Jobs = pool([[0s, 0s, 0s], []]) {
  sim.set_max_delay(0ms)
  (long, _) = run(Jobs, 4, process, () => tasks.all(() => ask(1, 5, 100ms), () => ask(2, 1, 50ms)))
  expect long.run_time == 200ms and long.most_threads == 4
}

test "a request of no slices has an empty reply" with Jobs = pool([]) {
  expect run(Jobs, 1, process, () => ask(1, 0)).parts.is_empty()
}

test "a closed pool finishes its requests, and takes no more" with Jobs = pool([]) {
  sim.set_max_delay(0ms)
  (running, waiting, _) = run(
    Jobs,
    1,
    process,
    () => tasks.all(
      () => ask(1, 3),
      () => ask(2, 3),
      () => {
        _ = tasks.sleep(5ms)
        Jobs.close()
        expect ask(3, each(0, 1)) fails :closed
      },
    ),
  )

  expect running.parts == stamps(1, 3) and waiting.parts == stamps(2, 3)
}

data Oops {}

test "the threads stop if their caller fails" with Jobs = pool([]) {
  expect run(Jobs, 2, process, () => {
    if ask(1, 1).parts.size == 1 { fail Oops {} }
  }) fails Oops {}

  expect ask(1, 1) fails :closed
}

test "a request whose caller gives up is processed in full or not at all" with Jobs = pool([]) {
  sim.set_max_delay(0ms)
  refusals = run(
    Jobs,
    1,
    process,
    () => tasks.all(
      () => refusal(1, 5, 0s, 15ms),
      () => refusal(2, 5, 1ms, 15ms),
      () => refusal(3, 2, 2ms, 1s),
      () => refusal(4, 1, 1s, 0s),
    ),
  )

  expect refusals == (:abandoned, :withdrawn, none, :withdrawn)
  expect Begun.all() == stamps(1, 5) + stamps(3, 2)
  expect Jobs.held_count() == 0
}

test "the threads finish an abandoned request before they stop" with Jobs = pool([[0s]]) {
  sim.set_max_delay(0ms)
  expect run(Jobs, 2, process, () => refusal(1, 9, 0s, 15ms)) == :abandoned
  expect Begun.all() == stamps(1, 9) and Jobs.load() == 0
}

test "a deadline on the threads closes the pool" with Jobs = pool([[0s]]) {
  sim.set_max_delay(0ms)
  expect tasks.limit_waits(15ms, () => run(Jobs, 3, process, () => ask(1, 9))) fails :abandoned
  expect Begun.all() == stamps(1, 9) and Jobs.held_count() == 0
}

test "a deadline closes a pool whose thread is never idle" with Jobs = pool([]) {
  sim.set_max_delay(0ms)
  (_, refusals) = tasks.all(
    () => tasks.limit_waits(
      15ms,
      () => serve(Jobs, (job, slice) => as_cleanup(() => process(job, slice))),
    ),
    () => tasks.map_index(6, name => refusal(name, 1, 6ms * name, 1s)),
  )

  expect refusals == [none, none, none, none, :closed, :closed]
}

test "a new table applies to a request that's running" with Jobs = pool([]) {
  sim.set_max_delay(0ms)
  (reply, _) = run(
    Jobs,
    2,
    process,
    () => tasks.all(
      () => ask(1, 2, 1s),
      () => {
        _ = tasks.sleep(30ms)
        Jobs.set_table(Table { rows: [[40ms]] })
      },
    ),
  )

  expect reply.run_time == 1040ms
}

test "a new table that allows no helpers takes them away when their slices end"
    with Jobs = pool([[0ms, 0ms]]) {
  sim.set_max_delay(0ms)
  (reply, _) = run(
    Jobs,
    3,
    process,
    () => tasks.all(
      () => ask(1, 12),
      () => {
        _ = tasks.sleep(15ms)
        Jobs.set_table(Table { rows: [] })
      },
    ),
  )

  expect reply == Reply {
    parts: stamps(1, 12),
    queue_time: 0s,
    run_time: 80ms,
    thread_time: 120ms,
    most_threads: 3,
  }
}

test "each of a call's failures prints as a sentence" {
  expect Unanswered.all.map(why => "{why.name}: {why}") == [
    "closed: the pool is closed",
    "withdrawn: the caller gave up before the request started",
    "abandoned: the caller gave up after the request started",
    "stopped: a panic or a limit stopped a thread that was on the request",
    "full: the pool is at its load limit",
    "expired: the request reached its wait limit before it started",
  ]
}
