// What callers get from a pool that's paused. Times count from the start of a test.

import few_to_many { call, measure }
import sim
import tasks
import ./serving { run }
import ./timeline { Begun, Call, Job, Jobs, Journal, answers, numbers, pool, process, sleep_until }

with Begun = Journal.new()

fn pause_at(time: Duration) {
  sleep_until(time)
  Jobs.pause()
}

fn resume_at(time: Duration) {
  sleep_until(time)
  Jobs.resume()
}

test "only pausing and resuming change whether a pool is paused" with Jobs = pool([]) {
  expect not Jobs.is_paused()
  Jobs.resume()
  expect not Jobs.is_paused()
  Jobs.pause()
  Jobs.pause()
  Jobs.close()
  expect Jobs.is_paused()
  Jobs.resume()
  expect not Jobs.is_paused()
  Jobs.pause()
  expect Jobs.is_paused()
}

test "a request that has started gains helpers during a pause" with Jobs = pool([[25ms, 25ms]]) {
  sim.set_max_delay(0ms)
  job = Job { name: 'A', slice_time: 10ms }
  (reply, _) =
    run(Jobs, 3, process, () => tasks.all(() => call(Jobs, job, 20), () => pause_at(5ms)))
  expect reply.parts == numbers(20) and reply.most_threads == 3
  expect Begun.elapsed() == 85ms and Jobs.is_paused()
}

// A has begun 6 slices when B comes, and its first thread does the other 14.
test "but it has none while a new request lacks its first thread"
    with Jobs = pool([[0ms, 0ms], [0ms, 0ms]]) {
  calls = [Call { name: 'A', comes: 0ms, slices: 20 }, Call { name: 'B', comes: 15ms }]
  told = answers(3, calls, () => {
    pause_at(5ms)
    resume_at(200ms)
  })

  expect told == [:replied(160ms, 0ms), :replied(210ms, 185ms)]
}

test "one resume ends two pauses, and starts requests on every free thread" with Jobs = pool([]) {
  calls = [
    Call { name: 'A', comes: 10ms },
    Call { name: 'B', comes: 20ms },
    Call { name: 'C', comes: 30ms },
    Call { name: 'D', comes: 40ms },
    Call { name: 'E', comes: 45ms, slices: 0 },
  ]

  told = answers(3, calls, () => {
    pause_at(0ms)
    pause_at(5ms)
    resume_at(50ms)
  })

  expect told == [
    :replied(60ms, 40ms),
    :replied(60ms, 30ms),
    :replied(60ms, 20ms),
    :replied(70ms, 20ms),
    :replied(45ms, 0ms),
  ]
}

test "both limits apply during a pause" with Jobs = pool([]) {
  Jobs.set_load_limit(2)
  Jobs.set_wait_limit(50ms)
  calls = [
    Call { name: 'A', comes: 10ms },
    Call { name: 'B', comes: 40ms },
    Call { name: 'C', comes: 45ms },
  ]

  told = answers(1, calls, () => {
    pause_at(0ms)
    resume_at(70ms)
  })

  expect told == [:failed(60ms, :expired), :replied(80ms, 30ms), :failed(45ms, :full)]
}

test "a pause that comes straight after a resume still holds the queue" with Jobs = pool([]) {
  told = answers(2, [Call { name: 'A', comes: 10ms }], () => {
    pause_at(0ms)
    resume_at(20ms)
    Jobs.pause()  // A thread is on its way, and hasn't yet reported.
    resume_at(50ms)
  })

  expect told == [:replied(60ms, 40ms)]
}

test "measure waits for a pause to end, and doesn't time it" with Jobs = pool([]) {
  sim.set_max_delay(0ms)
  Jobs.pause()
  job = Job { name: 'M', slice_time: 125ms }
  (demand, _) = run(
    Jobs,
    2,
    process,
    () => tasks.all(
      () => measure(Jobs, 2, [job], _ => 4),
      () => {
        sleep_until(1s)
        expect Begun.of('M').is_empty()
        Jobs.resume()
      },
    ),
  )

  expect demand.durations == [500ms] and demand.speedups == [2.0]
}
