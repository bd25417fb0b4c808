// Makes calls at set times, and says how each ended. Times count from the start of a test.

import few_to_many { Ages, Pool, Table, Unanswered, call }
import sim
import tasks
import ./serving { run }

// Each slice sleeps for `slice_time`, and returns its own number, unless it panics first.
pub data Job { name: Char, slice_time: Duration, panics_after: Duration? = none }

pub locked port Jobs = Pool<Job, Int>

// Lists each slice as it begins.
pub locked port Begun = Journal { add, of, elapsed }

pub type Journal { start: MonotonicTime, slices: List<(Char, Int)> = [] }

pub fn Journal.new() -> Journal { Journal { start: Clock.monotonic() } }

pub fn Journal.add(edit self, name: Char, slice: Int) { @slices.push((name, slice)) }

pub fn Journal.of(self, name: Char) -> List<Int> {
  @slices.filter(begun => begun.0 == name).map(begun => begun.1).sorted()
}

pub fn Journal.elapsed(self) -> Duration { Clock.monotonic() - @start }

pub fn pool(take rows: List<Ages>) -> Pool<Job, Int> { Pool.new(Table { rows }) }

pub fn process(job: Job, slice: Int) -> Int {
  Begun.add(job.name, slice)
  _ = tasks.sleep(job.panics_after else job.slice_time)
  if job.panics_after is not none { panic("a bad scan") }
  slice
}

pub fn numbers(size: Size) -> List<Int> { List.filled_by(size, slice => slice) }

pub fn sleep_until(time: Duration) {
  if time > Begun.elapsed() { _ = tasks.sleep(time - Begun.elapsed()) }
}

// Unless a test sets it, `gives_up` just turns a hang into a failure.
pub data Call {
  name: Char,
  comes: Duration,
  slices: Size = 1,
  slice_time: Duration = 10ms,
  gives_up: Duration = 1m,
  cut_short: Bool = false,
}

// When a call ended, and its queue time or why it had no reply.
pub type Answer = replied(Duration, Duration) | failed(Duration, Unanswered)

pub fn ask(order: Call) -> Answer {
  sleep_until(order.comes)
  job = Job { name: order.name, slice_time: order.slice_time }
  reply = tasks.limit_waits(
    order.gives_up - order.comes,
    () => call(Jobs, job, order.slices, cut_short: order.cut_short),
  ) catch why {
    return :failed(Begun.elapsed(), why)
  }

  expect reply.parts == numbers(order.slices) and Begun.of(order.name) == reply.parts
  :replied(Begun.elapsed(), reply.queue_time)
}

// Makes the calls while some threads serve and `meanwhile` runs, and then drains the pool.
pub fn answers(threads: Int, calls: [Call], meanwhile: concurrent fn()) -> List<Answer> {
  sim.set_max_delay(0ms)
  (told, _) = run(Jobs, threads, process, () => tasks.all(() => tasks.map(calls, ask), meanwhile))
  for at, answer in told {
    if answer is :failed(_, why) and why is not :abandoned {
      expect Begun.of(calls[at].name).is_empty()
    }
  }

  expect Jobs.load() == 0
  told
}

pub fn load_at(time: Duration) -> Int {
  sleep_until(time)
  Jobs.load()
}
