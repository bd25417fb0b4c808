// Makes calls at set times, and says how each ended. Times count from the start of a test.

import few_to_many { Unanswered }
import sim
import tasks
import ./jobs { Begun, Jobs, ask, process }
import ./serving { run }

pub fn sleep_until(time: Duration) {
  if time > Begun.elapsed() { _ = tasks.sleep(time - Begun.elapsed()) }
}

// Unless a test sets it, `gives_up` just turns a hang into a failure.
pub data Call {
  name: Int,
  comes: Duration,
  slices: Size = 1,
  slice_time: Duration = 10ms,
  gives_up: Duration = 1m,
  cut_short: Bool = false,
}

// When a call ended, and its queue time or why it had no reply.
pub type Answer = replied(Duration, Duration) | failed(Duration, Unanswered)

pub fn answer_to(order: Call) -> Answer {
  Call { name, comes, slices, slice_time, gives_up, cut_short } = order
  sleep_until(comes)
  reply = ask(
    name,
    slices,
    slice_time,
    patience: gives_up - comes,
    cut_short: cut_short,
  ) catch why {
    return :failed(Begun.elapsed(), why)
  }

  expect Begun.of(name) == reply.parts
  :replied(Begun.elapsed(), reply.queue_time)
}

// Makes the calls while some threads serve and `meanwhile` runs, and then drains the pool.
pub fn answers(threads: Int, calls: [Call], meanwhile: concurrent fn()) -> List<Answer> {
  sim.set_max_delay(0ms)
  (told, _) =
    run(Jobs, threads, process, () => tasks.all(() => tasks.map(calls, answer_to), meanwhile))
  for at, answer in told {
    if answer is :failed(_, why) and why is not :abandoned {
      expect Begun.of(calls[at].name).is_empty()
    }
  }

  expect Jobs.load() == 0
  told
}

pub fn load_at(time: Duration) -> Int {
  sleep_until(time)
  Jobs.load()
}

pub fn resume_at(time: Duration) {
  sleep_until(time)
  Jobs.resume()
}
