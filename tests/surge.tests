// What callers get from a pool that has limits. Times count from the start of a test.

import few_to_many { Ages, Pool, Table, Unanswered, call, measure }
import sim
import tasks
import ./serving { run }

// Each slice sleeps for `slice_time`, and returns its own number.
data Job { name: Char, slice_time: Duration }

locked port Jobs = Pool<Job, Int>

// Lists each slice as it begins.
locked port Begun = Journal { add, of, elapsed }

type Journal { start: MonotonicTime, slices: List<(Char, Int)> = [] }

fn Journal.add(edit self, name: Char, slice: Int) { @slices.push((name, slice)) }

fn Journal.of(self, name: Char) -> List<Int> {
  @slices.filter(begun => begun.0 == name).map(begun => begun.1).sorted()
}

fn Journal.elapsed(self) -> Duration { Clock.monotonic() - @start }

with Begun = Journal { start: Clock.monotonic() }

fn pool(take rows: List<Ages>) -> Pool<Job, Int> { Pool.new(Table { rows }) }

fn process(job: Job, slice: Int) -> Int {
  Begun.add(job.name, slice)
  _ = tasks.sleep(job.slice_time)
  slice
}

fn numbers(size: Size) -> List<Int> { List.filled_by(size, slice => slice) }

fn sleep_until(time: Duration) {
  if time > Begun.elapsed() { _ = tasks.sleep(time - Begun.elapsed()) }
}

// Unless a test sets it, `gives_up` just turns a hang into a failure.
data Call {
  name: Char,
  comes: Duration,
  slices: Size = 1,
  slice_time: Duration = 10ms,
  gives_up: Duration = 1m,
}

// When a call ended, and its queue time or why it had no reply.
type Answer = replied(Duration, Duration) | failed(Duration, Unanswered)

fn ask(order: Call) -> Answer {
  sleep_until(order.comes)
  job = Job { name: order.name, slice_time: order.slice_time }
  reply = tasks.limit_waits(
    order.gives_up - order.comes,
    () => call(Jobs, job, order.slices),
  ) catch why {
    return :failed(Begun.elapsed(), why)
  }

  expect reply.parts == numbers(order.slices) and Begun.of(order.name) == reply.parts
  :replied(Begun.elapsed(), reply.queue_time)
}

// Makes the calls while some threads serve and `meanwhile` runs, and then drains the pool.
fn answers(threads: Int, calls: [Call], meanwhile: concurrent fn()) -> List<Answer> {
  sim.set_max_delay(0ms)
  (told, _) = run(Jobs, threads, process, () => tasks.all(() => tasks.map(calls, ask), meanwhile))
  for at, answer in told {
    if answer is :failed(_, why) and why is not :abandoned {
      expect Begun.of(calls[at].name).is_empty()
    }
  }

  expect Jobs.load() == 0
  told
}

test "a call that would pass the load limit fails at once" with Jobs = pool([]) {
  Jobs.set_load_limit(2)
  calls = [
    Call { name: 'A', comes: 0ms, slice_time: 100ms },
    Call { name: 'B', comes: 10ms, slice_time: 100ms },
    Call { name: 'C', comes: 20ms, slice_time: 100ms },
    Call { name: 'D', comes: 30ms, slices: 0 },
    Call { name: 'E', comes: 110ms, slice_time: 100ms },
    Call { name: 'F', comes: 130ms },
  ]

  told = answers(1, calls, () => {
    sleep_until(120ms)
    Jobs.close()
  })

  expect told == [
    :replied(100ms, 0ms),
    :replied(200ms, 90ms),
    :failed(20ms, :full),
    :replied(30ms, 0ms),
    :replied(300ms, 90ms),
    :failed(130ms, :closed),
  ]
}

const long_and_two_short = [
  Call { name: 'A', comes: 0ms, slices: 30 },
  Call { name: 'B', comes: 15ms },
  Call { name: 'C', comes: 55ms },
]

test "a call that's refused costs nobody a helper" with Jobs = pool([[0ms, 0ms]]) {
  Jobs.set_load_limit(1)
  expect answers(3, long_and_two_short, () => {})
    == [:replied(100ms, 0ms), :failed(15ms, :full), :failed(55ms, :full)]
}

test "with no limit, the same calls are answered and do cost one" with Jobs = pool([[0ms, 0ms]]) {
  expect Jobs.load_limit() is none
  expect answers(3, long_and_two_short, () => {})
    == [:replied(120ms, 0ms), :replied(30ms, 5ms), :replied(70ms, 5ms)]
}

// Returns why a measurement that begins at 10 ms failed, while the only thread is busy until 100
// ms.
fn refusal_of_measure() -> Unanswered? {
  sim.set_max_delay(0ms)
  busy = Call { name: 'A', comes: 0ms, slice_time: 100ms }
  (_, refusal) = run(
    Jobs,
    1,
    process,
    () => tasks.all(
      () => ask(busy),
      () => {
        sleep_until(10ms)
        _ = measure(Jobs, 1, [Job { name: 'M', slice_time: 1ms }], _ => 1) catch why {
          return some(why)
        }

        none
      },
    ),
  )

  refusal
}

test "measure goes by the load limit" with Jobs = pool([]) {
  Jobs.set_load_limit(1)
  expect refusal_of_measure() == :full and Begun.of('M').is_empty()
}

test "a load limit of 1 leaves room for measure's own jobs" with Jobs = pool([]) {
  sim.set_max_delay(0ms)
  Jobs.set_load_limit(1)
  job = Job { name: 'M', slice_time: 125ms }
  expect run(Jobs, 2, process, () => measure(Jobs, 2, [job], _ => 4)).speedups == [2.0]
}
