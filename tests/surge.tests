// What callers get from a pool that has limits, or that cuts requests short. Times count from the
// start of a test.

import few_to_many { Unanswered, WaitLimit, measure, serve }
import sim
import tasks
import ./jobs { Begun, Bug, Job, Jobs, Journal, ask, pool, process, stamps }
import ./serving { run, run_each, serve_and_restart, stop_after }
import ./timeline { Answer, Call, answer_to, answers, load_at, sleep_until }

with Begun = Journal.new()

test "a call that would pass the load limit fails at once" with Jobs = pool([]) {
  Jobs.set_load_limit(2)
  calls = [
    Call { name: 'A', comes: 0ms, slice_time: 100ms },
    Call { name: 'B', comes: 10ms, slice_time: 100ms },
    Call { name: 'C', comes: 20ms, slice_time: 100ms },
    Call { name: 'D', comes: 30ms, slices: 0 },
    Call { name: 'E', comes: 110ms, slice_time: 100ms },
    Call { name: 'F', comes: 130ms },
  ]

  told = answers(1, calls, () => {
    sleep_until(120ms)
    Jobs.close()
  })

  expect told == [
    :replied(100ms, 0ms),
    :replied(200ms, 90ms),
    :failed(20ms, :full),
    :replied(30ms, 0ms),
    :replied(300ms, 90ms),
    :failed(130ms, :closed),
  ]
}

const long_and_two_short = [
  Call { name: 'A', comes: 0ms, slices: 30 },
  Call { name: 'B', comes: 15ms },
  Call { name: 'C', comes: 55ms },
]

test "a call that's refused costs nobody a helper" with Jobs = pool([[0ms, 0ms]]) {
  Jobs.set_load_limit(1)
  expect answers(3, long_and_two_short, () => {})
    == [:replied(100ms, 0ms), :failed(15ms, :full), :failed(55ms, :full)]
}

test "with no load limit, short calls are answered and cost a long one its helpers"
    with Jobs = pool([[0ms, 0ms]]) {
  expect Jobs.load_limit() is none
  expect answers(3, long_and_two_short, () => {})
    == [:replied(120ms, 0ms), :replied(30ms, 5ms), :replied(70ms, 5ms)]
}

test "a request fails once it has waited for the wait limit" with Jobs = pool([]) {
  Jobs.set_wait_limit(50ms)
  calls = [
    Call { name: 'A', comes: 0ms, slice_time: 100ms },
    Call { name: 'B', comes: 10ms },
    Call { name: 'C', comes: 50ms },
    Call { name: 'D', comes: 65ms },
  ]

  expect answers(1, calls, () => { expect load_at(70ms) == 3 }) == [
    :replied(100ms, 0ms),
    :failed(60ms, :expired),
    :failed(100ms, :expired),
    :replied(110ms, 35ms),
  ]
}

test "a change of limits applies only to later calls" with Jobs = pool([]) {
  calls = [
    Call { name: 'A', comes: 0ms, slice_time: 100ms },
    Call { name: 'B', comes: 10ms },
    Call { name: 'C', comes: 20ms },
    Call { name: 'D', comes: 40ms },
    Call { name: 'E', comes: 60ms },
  ]

  told = answers(1, calls, () => {
    sleep_until(30ms)
    expect Jobs.load_limit() is none and Jobs.wait_limit() is none
    Jobs.set_load_limit(1)
    Jobs.set_wait_limit(5ms)
    expect Jobs.load_limit() == 1 and Jobs.wait_limit() == 5ms
    sleep_until(50ms)
    Jobs.set_load_limit(none)
    expect Jobs.load_limit() is none and Jobs.wait_limit() == 5ms
  })

  expect told == [
    :replied(100ms, 0ms),
    :replied(110ms, 90ms),
    :replied(120ms, 90ms),
    :failed(40ms, :full),
    :failed(65ms, :expired),
  ]
}

test "a request keeps its wait limit when that's raised or removed" with Jobs = pool([]) {
  Jobs.set_wait_limit(50ms)
  calls = [
    Call { name: 'A', comes: 0ms, slice_time: 100ms },
    Call { name: 'B', comes: 10ms },
    Call { name: 'C', comes: 30ms },
  ]

  later: WaitLimit? = each(none, some(1s), some(forever))
  told = answers(1, calls, () => {
    sleep_until(20ms)
    Jobs.set_wait_limit(later)
  })

  expect told == [:replied(100ms, 0ms), :failed(60ms, :expired), :replied(110ms, 70ms)]
}

test "a request expires in a closed pool that no thread serves" with Jobs = pool([]) {
  Jobs.set_wait_limit(50ms)
  told = answers(0, [Call { name: 'A', comes: 0ms }], () => {
    sleep_until(10ms)
    Jobs.close()
  })

  expect told == [:failed(50ms, :expired)]
}

test "a request whose caller was stopped doesn't start late" with Jobs = pool([]) {
  sim.allow_panics(1)
  Jobs.set_wait_limit(50ms)
  told = answers(1, [Call { name: 'A', comes: 0ms, slice_time: 100ms }], () => {
    expect stop_after(20ms, () => { _ = answer_to(Call { name: 'B', comes: 10ms }) })
    expect load_at(30ms) == 2 and load_at(101ms) == 0
  })

  expect told == [:replied(100ms, 0ms)] and Begun.of('B').is_empty()
}

test "only a caller that gives up before its wait limit gets withdrawn" with Jobs = pool([]) {
  Jobs.set_wait_limit(50ms)
  (gives_up, expected) = each(
    (59ms, Answer.failed(59ms, :withdrawn)),
    (60ms, Answer.failed(60ms, :expired)),
    (61ms, Answer.failed(60ms, :expired)),
  )

  calls = [
    Call { name: 'A', comes: 0ms, slice_time: each(60ms, 100ms) },
    Call { name: 'B', comes: 10ms, gives_up },
  ]

  expect answers(1, calls, () => {})[1] == expected
}

test "a request that has started never expires, though its caller polled" with Jobs = pool([]) {
  Jobs.set_wait_limit(each(1us, 5ms))
  calls = [
    Call { name: 'A', comes: 10ms, slices: 3 },
    Call { name: 'B', comes: 100ms, slices: 3, gives_up: 115ms },
  ]

  expect answers(2, calls, () => {}) == [:replied(40ms, 0ms), :failed(115ms, :abandoned)]
  expect Begun.of('B') == stamps('B', 3)
}

test "a call that comes just as another expires gets its place" with Jobs = pool([]) {
  Jobs.set_load_limit(2)
  Jobs.set_wait_limit(50ms)
  calls = [
    Call { name: 'A', comes: 0ms, slice_time: 100ms },
    Call { name: 'B', comes: 10ms },
    Call { name: 'C', comes: 60ms },
  ]

  expect answers(1, calls, () => {})
    == [:replied(100ms, 0ms), :failed(60ms, :expired), :replied(110ms, 40ms)]
}

test "a request is out of the load at its wait limit, even if its caller doesn't wake"
    with Jobs = pool([]) {
  sim.set_max_delay(0ms)
  sim.allow_panics(1)
  Jobs.set_wait_limit(50ms)
  expect stop_after(20ms, () => { _ = answer_to(Call { name: 'A', comes: 10ms }) })
  expect load_at(59ms) == 1 and load_at(60ms) == 0
}

test "a stopped request that nobody has noticed doesn't fill the pool" with Jobs = pool([]) {
  sim.set_max_delay(0ms)
  sim.allow_panics(1)
  Jobs.set_load_limit(1)
  calls = [
    Call { name: 'A', comes: 0ms, slice_time: 100ms, gives_up: 10ms },
    Call { name: 'B', comes: 200ms },
  ]

  told = run_each(
    Jobs,
    1,
    _ => {
      expect stop_after(50ms, () => serve(Jobs, process))
      sleep_until(300ms)
      serve(Jobs, process)
    },
    () => tasks.map(calls, answer_to),
  )

  expect told == [:failed(10ms, :abandoned), :replied(310ms, 100ms)]
}

// Returns why a measurement that begins at 10 ms failed, while the only thread is busy until 100
// ms.
fn refusal_of_measure() -> Unanswered? {
  sim.set_max_delay(0ms)
  busy = Call { name: 'A', comes: 0ms, slice_time: 100ms }
  (_, refusal) = run(
    Jobs,
    1,
    process,
    () => tasks.all(
      () => answer_to(busy),
      () => {
        sleep_until(10ms)
        _ = measure(Jobs, 1, [Job { name: 'M', slice_time: 1ms }], _ => 1) catch why {
          return some(why)
        }

        none
      },
    ),
  )

  refusal
}

test "measure goes by the load limit" with Jobs = pool([]) {
  Jobs.set_load_limit(1)
  expect refusal_of_measure() == :full and Begun.of('M').is_empty()
}

test "measure goes by the wait limit" with Jobs = pool([]) {
  Jobs.set_wait_limit(50ms)
  expect refusal_of_measure() == :expired and Begun.of('M').is_empty()
}

test "a load limit of 1 leaves room for measure's own jobs" with Jobs = pool([]) {
  sim.set_max_delay(0ms)
  Jobs.set_load_limit(1)
  job = Job { name: 'M', slice_time: 125ms }
  expect run(Jobs, 2, process, () => measure(Jobs, 2, [job], _ => 4)).speedups == [2.0]
}

const large_view = Call { name: 'A', comes: 0ms, slices: 300, gives_up: 25ms, cut_short: true }

test "a request that's cut short ends with the slices that are under way"
    with Jobs = pool([[0ms, 0ms]]) {
  told = answers(3, [large_view], () => { expect load_at(27ms) == 1 and load_at(31ms) == 0 })
  expect told == [:failed(25ms, :abandoned)] and Begun.of('A') == stamps('A', 9)
}

test "an abandoned request that didn't ask to be cut short runs to its end"
    with Jobs = pool([[0ms, 0ms]]) {
  export = Call { ..large_view, cut_short: false }
  told = answers(3, [export], () => { expect load_at(999ms) == 1 and load_at(1001ms) == 0 })
  expect told == [:failed(25ms, :abandoned)] and Begun.of('A') == stamps('A', 300)
}

test "a call that asks to be cut short, and doesn't give up, gets its whole reply"
    with Jobs = pool([[0ms, 0ms]]) {
  expect answers(3, [Call { ..large_view, gives_up: 1m }], () => {}) == [:replied(1s, 0ms)]
}

test "a caller that's stopped hasn't given up, so its request isn't cut short"
    with Jobs = pool([[0ms, 0ms]]) {
  sim.allow_panics(1)
  _ = answers(3, [], () => {
    expect stop_after(15ms, () => { _ = answer_to(large_view) })
  })

  expect Begun.of('A') == stamps('A', 300)
}

test "a caller that's canceled has given up, so its request is cut short"
    with Jobs = pool([[0ms, 0ms]]) {
  _ = answers(3, [], () => {
    told = tasks.cancel_when(() => answer_to(large_view), () => sleep_until(15ms))
    expect told == :failed(15ms, :abandoned)
  })

  expect Begun.of('A') == stamps('A', 6)
}

test "a request that's cut short makes room once its slice has ended" with Jobs = pool([]) {
  Jobs.set_load_limit(2)
  Jobs.set_wait_limit(50ms)
  (cut_short, next) =
    each((true, Answer.replied(40ms, 25ms)), (false, Answer.failed(55ms, :expired)))
  calls = [
    Call { name: 'A', comes: 0ms, slices: 100, gives_up: 25ms, cut_short },
    Call { name: 'B', comes: 5ms },
    Call { name: 'C', comes: 27ms },
  ]

  expect answers(1, calls, () => {}) == [:failed(25ms, :abandoned), next, :failed(27ms, :full)]
  expect Begun.of('A') == stamps('A', if cut_short { 3 } else { 100 })
}

test "a request that's cut short gains no helper, and may still be stopped"
    with Jobs = pool([[40ms]]) {
  sim.set_max_delay(0ms)
  sim.allow_panics(1)
  bug = Bug { slice: 0, after: 60ms }
  run_each(
    Jobs,
    2,
    _ => serve_and_restart(Jobs, process),
    () => {
      expect ask('A', 10, 100ms, bug, patience: 25ms, cut_short: true) fails :abandoned
      sleep_until(200ms)
      reply = ask('B', 10, 100ms)
      expect reply.most_threads == 2 and reply.run_time == 540ms
      expect Jobs.load() == 0
    },
  )

  expect Begun.of('A') == stamps('A', 1) and sim.panic_count() == 1
}
