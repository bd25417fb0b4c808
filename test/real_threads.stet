// Runs the pool on real threads, where a lost wake or a race would show as a hang or a wrong count.

import cores
import few_to_many { Pool, Table, ThreadCount, Unanswered, serve }
import random
import tasks
import ./checks { ensure }

data Job { id: Int, label: Text }

// Counts how often each job's slices were processed.
type Tally { counts: Map<(Int, Int), Int> = Map() }

fn Tally.add(edit self, id: Int, slice: Int) { @counts.increment((id, slice)) }

fn Tally.of(self, id: Int, slice: Int) -> Int { @counts.get((id, slice)) else 0 }

// What one core may have to wait for, or check, of another.
type Event = thread_stopped | core_done | slice_began | slice_ended

type EventCounts { counts: Map<Event, Int> = Map() }

fn EventCounts.add(edit self, event: Event) { @counts.increment(event) }

fn EventCounts.of(self, event: Event) -> Int { @counts.get(event) else 0 }

locked port Processed = Tally { add, of }
locked port Events = EventCounts { add, of }
locked port Jobs = Pool<Job, Text>

// What a caller was told, and so how often each of its slices should have been processed.
data Expected { id: Int, slices: Size, times: Int }

fn main() {
  for (threads, callers) in [(1, 8), (4, 1), (4, 3), (4, 200), (255, 20)] {
    crowd(threads, callers, first_helper: 0s)
  }

  // A caller that's alone polls for its reply until a helper is due.
  for callers in [1, 2] { crowd(4, callers, first_helper: 20us) }
  callers_stopped_by_a_limit()
  for isolates_threads in [false, true] {
    for isolates_caller in [false, true] { one_large_request(isolates_threads, isolates_caller) }
  }

  helper_joins_a_busy_thread()
  cancel_closes_a_busy_pool()
  for callers in [1, 20] { threads_stopped_in_a_crowd(callers) }
  threads_stopped_by_a_limit()
  for stopped in 1..=3 { helper_comes_after_a_stop_and_a_close(stopped) }
  for threads in [1, 3] { surge(threads) }
  many_requests_expire()
  large_request_is_cut_short()
  pauses_in_a_crowd()
  many_requests_wait_through_a_pause()
}

// Runs `body` while some threads each call `serve_as`, and then closes the pool and waits for them.
fn run<R: Owned, E>(
  threads: ThreadCount,
  serve_as: concurrent fn(),
  body: concurrent fn() -> R fails E,
) -> R fails E {
  (_, result) = tasks.all(
    () => cores.each(threads + 1, core => if core > 0 { serve_as() }),
    () => {
      value = body()
      Jobs.close()
      value
    },
  )

  result
}

fn process(job: Job, slice: Int) -> Text {
  Processed.add(job.id, slice)
  spin(1us * (job.id % 7 * 3))
  "{job.label}/{slice}"
}

fn spin(time: Duration) {
  end = Clock.monotonic() + time
  while Clock.monotonic() < end {}
}

fn crowd(threads: ThreadCount, callers: Size, first_helper: Duration) {
  table = Table { rows: [[first_helper, 20us, 100us], [50us, 50us], [100us]] }
  each_sends = 4000 / callers
  with Jobs = Pool<Job, Text>.new(table), Processed = Tally {} {
    told = run(
      threads,
      () => serve(Jobs, process),
      () => tasks.map_index(callers, caller => {
        var rng = random.new(u64(caller))
        List.filled_by(each_sends, turn => send(caller * each_sends + turn, edit rng))
      }),
    )

    for Expected { id, slices, times } in told.flatten() {
      for slice in 0..slices {
        ensure(Processed.of(id, slice) == times, "each slice runs once")
      }
    }

    ensure(Jobs.load() == 0, "the pool drains")
  }
}

// One caller in ten is impatient. Each is a unit of work with its own heap, as a server's request
// is.
fn send(id: Int, edit rng: random.Rng) -> Expected {
  slices = rng.between(1, 24)
  is_impatient = rng.below(10) == 0
  times = tasks.isolated(() => tasks.limit_waits(if is_impatient { 100us } else { 60s }, () => {
    reply = few_to_many.call(Jobs, Job { id, label: "job {id}" }, slices) catch why {
      ensure(is_impatient, "a patient caller gets a reply")
      return if why is :withdrawn { 0 } else { 1 }
    }

    ensure(reply.parts == List.filled_by(slices, slice => "job {id}/{slice}"), "the reply is whole")
    ensure(reply.most_threads <= 4, "the table limits the helpers")
    1
  }))

  Expected { id, slices, times }
}

// A limit stops a caller in the middle of a call, and the pool has to serve the next one. Nearly
// all are stopped as they wait: this can't aim at the moment between a request and its wake.
fn callers_stopped_by_a_limit() {
  job = Job { id: 0, label: "" }
  with Jobs = Pool<Job, Text>.new(Table { rows: [] }) {
    run(
      1,
      () => serve(Jobs, (_, _) => ""),
      () => {
        for _ in 0..100 {
          tasks.isolated(limits: tasks.Limits { cpu: :total(2ms) }, () => {
            loop { _ = few_to_many.call(Jobs, job, 1) }
          }) catch tasks.StopReport(_) {}

          reply = tasks.limit_waits(30s, () => few_to_many.call(Jobs, job, 1))
          ensure(reply.parts.size == 1, "a stopped caller leaves no thread asleep")
        }
      },
    )
  }
}

// A unit of work copies whatever it passes to the pool or gets from it. At this size, any cost that
// grows faster than the slices takes hours.
fn one_large_request(isolates_threads: Bool, isolates_caller: Bool) {
  with Jobs = Pool<Job, Text>.new(Table { rows: [[1ms, 2ms, 3ms]] }) {
    cores.each(5, core => if core > 0 {
      isolate_if(isolates_threads, () => serve(Jobs, (_, slice) => "{slice}"))
    } else {
      isolate_if(isolates_caller, send_large_request)
      Jobs.close()
    })
  }
}

fn send_large_request() {
  job = Job { id: 0, label: "" }
  reply = tasks.limit_waits(60s, () => few_to_many.call(Jobs, job, 1_000_000)) catch _ {
    panic("broken: a request's time grows in step with its slices")
  }

  ensure(reply.parts == List.filled_by(1_000_000, slice => "{slice}"), "the reply is whole")
}

fn isolate_if(is_isolated: Bool, body: concurrent fn()) {
  if is_isolated { tasks.isolated(body) } else { body() }
}

// The first slice doesn't end until the second has begun, so only a sleeper's alarm can finish
// this.
fn helper_joins_a_busy_thread() {
  with Jobs = Pool<Job, Text>.new(Table { rows: [[20ms]] }), Processed = Tally {} {
    reply = run(
      3,
      () => serve(Jobs, wait_for_second_slice),
      () => {
        _ = tasks.sleep(50ms)  // The threads all fall asleep.
        few_to_many.call(Jobs, Job { id: 0, label: "" }, 2)
      },
    )

    ensure(reply.most_threads == 2 and reply.run_time >= 20ms, "the helper comes at its age")
  }
}

fn wait_for_second_slice(job: Job, slice: Int) -> Text {
  Processed.add(job.id, slice)
  deadline = Clock.monotonic() + 30s
  while Processed.of(job.id, 1) == 0 {
    ensure(Clock.monotonic() < deadline, "a helper joins in the middle of a slice")
    spin(100us)
  }

  ""
}

// The callers aren't canceled, and there are enough of them that no thread is ever idle.
fn cancel_closes_a_busy_pool() {
  deadline = Clock.monotonic() + 30s
  with Jobs = Pool<Job, Text>.new(Table { rows: [] }) {
    _ = tasks.all(
      () => tasks.cancel_when(
        () => cores.each(3, core => if core > 0 { serve(Jobs, slow_slice) }),
        () => { _ = tasks.sleep(50ms) },
      ),
      () => tasks.each_index(200, id => {
        loop {
          _ = few_to_many.call(Jobs, Job { id, label: "" }, 1) catch :closed { return }
          ensure(Clock.monotonic() < deadline, "a cancel closes a busy pool")
        }
      }),
    )
  }
}

fn slow_slice(_job: Job, _slice: Int) -> Text {
  spin(1ms)
  ""
}

fn serve_and_restart(limits: tasks.Limits, process_slice: concurrent fn(Job, Int) -> Text) {
  few_to_many.serve_restarting(Jobs, process_slice, work => tasks.uncanceled(forever, work), limits)
}

// Returns whether the reply came, or false if the request was stopped.
fn is_answered(job: Job, slices: Size) -> Bool {
  reply = tasks.limit_waits(30s, () => few_to_many.call(Jobs, job, slices)) catch why {
    ensure(why is :stopped, "a stopped thread leaves nobody waiting")
    return false
  }

  ensure(
    reply.parts == List.filled_by(slices, slice => "{job.label}/{slice}"),
    "the reply is whole",
  )
  true
}

fn has_bug(job: Job) -> Bool { job.id % 50 == 0 }

fn process_with_bugs(job: Job, slice: Int) -> Text {
  part = process(job, slice)
  if has_bug(job) and slice == job.id % 24 { panic("a bad scan, on purpose") }
  part
}

fn threads_stopped_in_a_crowd(callers: Size) {
  table = Table { rows: [[0s, 20us, 100us], [50us, 50us], [100us]] }
  with Jobs = Pool<Job, Text>.new(table), Processed = Tally {} {
    run(
      4,
      () => serve_and_restart(tasks.Limits {}, process_with_bugs),
      () => tasks.each_index(2000, max_tasks: callers, id => {
        job = Job { id, label: "job {id}" }
        ensure(is_answered(job, 24) != has_bug(job), "only a stopped thread's request fails")
      }),
    )

    ensure(Jobs.load() == 0, "the pool drains")
    ensure_none_ran_twice(2000, 24)
  }
}

// A limit can stop a thread anywhere, even between a call of the pool and the wakes that it owes.
fn threads_stopped_by_a_limit() {
  with Jobs = Pool<Job, Text>.new(Table { rows: [[0s, 20us], [50us]] }), Processed = Tally {} {
    answers = run(
      3,
      () => serve_and_restart(tasks.Limits { cpu: :total(2ms) }, process),
      () => tasks.map_index(20_000, max_tasks: 2, id => is_answered(Job { id, label: "" }, 4)),
    )

    ensure(answers.has(false) and Jobs.load() == 0, "requests are stopped, and the pool drains")
    ensure_none_ran_twice(20_000, 4)
  }
}

fn ensure_none_ran_twice(jobs: Size, slices: Size) {
  for id in 0..jobs {
    for slice in 0..slices {
      ensure(Processed.of(id, slice) <= 1, "no slice is begun twice")
    }
  }
}

// One of three threads is stopped in its sleep, and the pool is closed before the helper is due.
// The first slice doesn't end until that helper has come.
fn helper_comes_after_a_stop_and_a_close(stopped: Int) {
  with Jobs = Pool<Job, Text>.new(Table { rows: [[50ms]] }),
      Processed = Tally {},
      Events = EventCounts {} {
    cores.each(4, core => if core == stopped {
      tasks.isolated(serve_beside_a_bug) catch tasks.StopReport(_) { Events.add(:thread_stopped) }
    } else if core > 0 {
      serve(Jobs, wait_for_second_slice)
    } else {
      while Events.of(:thread_stopped) == 0 and tasks.sleep(1ms) is :woke {}
      (reply, _) = tasks.all(
        () => tasks.limit_waits(30s, () => few_to_many.call(Jobs, Job { id: 0, label: "" }, 2)),
        () => {
          while Processed.of(0, 0) == 0 and tasks.sleep(1ms) is :woke {}
          Jobs.close()
        },
      )

      ensure(reply.most_threads == 2, "a stop and a close cost a request no helper")
    })
  }
}

fn serve_beside_a_bug() {
  tasks.cancel_when(
    () => serve(Jobs, wait_for_second_slice),
    () => {
      _ = tasks.sleep(20ms)
      panic("a neighbor has a bug, on purpose")
    },
  )
}

// How a call ended, and whether it had asked to be cut short.
data Told { refusal: Unanswered?, cut_short: Bool }

const surge_slices = 12

// Callers on two cores send far more than the threads can do, and each is a unit of work.
fn surge(threads: ThreadCount) {
  with Jobs = Pool<Job, Text>.new(Table { rows: [[0s, 20us], [50us]] }),
      Processed = Tally {},
      Events = EventCounts {} {
    Jobs.set_load_limit(12)
    Jobs.set_wait_limit(1ms)
    cores.each(threads + 3, core => if core > 2 {
      serve(Jobs, process)
    } else if core > 0 {
      ids = List.filled_by(4000, turn => 2 * turn + core - 1)
      told = tasks.map(ids, max_tasks: 10, id => tasks.isolated(() => send_in_surge(id)))
      Events.add(:core_done)
      while (Events.of(:core_done) < 2 or Jobs.load() > 0) and tasks.sleep(1ms) is :woke {}
      for at, id in ids { ensure_slices_match(id, told[at]) }
      Jobs.close()
    })
  }
}

fn send_in_surge(id: Int) -> Told {
  (is_impatient, cut_short) = (id % 3 == 0, id % 5 < 3)
  patience = if is_impatient { 50us * (id % 32) } else { 60s }
  job = Job { id, label: "job {id}" }
  reply = tasks.limit_waits(
    patience,
    () => few_to_many.call(Jobs, job, surge_slices, cut_short),
  ) catch why {
    ensure(is_impatient or why is :full | :expired, "only a limit fails a patient caller")
    if why is :full { _ = tasks.sleep(200us) }
    return Told { refusal: why, cut_short }
  }

  ensure(
    reply.parts == List.filled_by(surge_slices, slice => "job {id}/{slice}"),
    "the reply is whole",
  )
  ensure(reply.queue_time < 1ms, "no request starts late")
  ensure(Jobs.load() <= 12, "the load stays within its limit")
  Told { refusal: none, cut_short }
}

fn ensure_slices_match(id: Int, told: Told) {
  for slice in 0..surge_slices {
    times = Processed.of(id, slice)
    match told.refusal {
      some(:abandoned) if told.cut_short => ensure(times <= 1, "no slice is begun twice")
      none | some(:abandoned) => ensure(times == 1, "each slice runs once")
      some(_) => ensure(times == 0, "a request that didn't start has no slice begun")
    }
  }
}

// No thread serves, and they all expire behind a request that has no wait limit. At this size, any
// cost that grows with the queue takes minutes.
fn many_requests_expire() {
  job = Job { id: 0, label: "" }
  with Jobs = Pool<Job, Text>.new(Table { rows: [] }) {
    tasks.cancel_when(
      () => {
        while Jobs.load() == 0 and tasks.sleep(1ms) is :woke {}
        Jobs.set_wait_limit(200ms)
        tasks.limit_waits(30s, () => tasks.each_index(200_000, max_tasks: 20_000, _ => {
          _ = few_to_many.call(Jobs, job, 1) catch :expired { return }
          panic("broken: a request that no thread serves expires")
        }))

        ensure(Jobs.load() == 1, "an expired request leaves the load")
      },
      () => {
        _ = few_to_many.call(Jobs, job, 1) catch _ { return }
      },
    )
  }
}

// In full, this request would take years. The threads return only once it has ended.
fn large_request_is_cut_short() {
  job = Job { id: 0, label: "" }
  with Jobs = Pool<Job, Text>.new(Table { rows: [[0s, 0s]] }), Processed = Tally {} {
    run(
      3,
      () => serve(Jobs, process),
      () => tasks.cancel_when(
        () => {
          _ = few_to_many.call(Jobs, job, 1 << 48, cut_short: true) catch :abandoned { return }
        },
        () => {
          while Processed.of(0, 10_000) == 0 and tasks.sleep(1ms) is :woke {}
        },
      ),
    )

    ensure(Jobs.load() == 0, "a request that's cut short leaves the load")
  }
}

fn counted_slice(job: Job, slice: Int) -> Text {
  Events.add(:slice_began)
  part = process(job, slice)
  Events.add(:slice_ended)
  part
}

// The callers have a core of their own, so that their calls race with the pauses.
fn pauses_in_a_crowd() {
  table = Table { rows: List.filled(16, [0s, 20us]) }
  with Jobs = Pool<Job, Text>.new(table), Processed = Tally {}, Events = EventCounts {} {
    cores.each(6, core => if core > 1 {
      serve(Jobs, counted_slice)
    } else if core == 1 {
      tasks.each_index(16, caller => send_until_done(caller))
      Jobs.close()
    } else {
      for _ in 0..200 { pause_for_a_swap() }
      Events.add(:core_done)
    })
  }
}

fn send_until_done(caller: Int) {
  var rng = random.new(u64(caller)), id = caller
  while Events.of(:core_done) == 0 {
    slices = rng.between(1, 8)
    ensure(is_answered(Job { id, label: "job {id}" }, slices), "a pause loses no request")
    for slice in 0..slices { ensure(Processed.of(id, slice) == 1, "each slice runs once") }
    id += 16
  }
}

// Returns once the pool has taken up its work again.
fn pause_for_a_swap() {
  Jobs.pause()
  wait_until("a paused pool's running requests end", () => Jobs.running_count() == 0)
  ended = Events.of(:slice_ended)
  _ = tasks.sleep(1ms)
  ensure(Events.of(:slice_began) == ended, "no slice is under way during a swap")
  Jobs.resume()
  wait_until("a resumed pool serves again", () => Events.of(:slice_began) > ended)
}

// It polls, so as to act at the earliest moment that a user could.
fn wait_until(rule: Str, holds: fn() -> Bool) {
  deadline = Clock.monotonic() + 30s
  while not holds() {
    ensure(Clock.monotonic() < deadline, rule)
    _ = tasks.sleep(0s)
  }
}

// Half of the callers give up during the pause, and the pool is closed meanwhile. At this size, any
// cost that grows with the queue takes minutes.
fn many_requests_wait_through_a_pause() {
  callers = 40_000
  with Jobs = Pool<Job, Text>.new(Table { rows: [] }),
      Processed = Tally {},
      Events = EventCounts {} {
    Jobs.set_wait_limit(forever)
    Jobs.pause()
    _ = run(
      3,
      () => serve(Jobs, counted_slice),
      () => tasks.all(
        () => tasks.each_index(callers / 2, id => {
          ensure(is_answered(Job { id, label: "" }, 1), "a pause loses no request")
        }),
        () => {
          tasks.cancel_when(
            () => tasks.each_index(callers / 2, id => {
              _ = few_to_many.call(Jobs, Job { id, label: "" }, 1) catch :withdrawn { return }
              panic("broken: no request starts during a pause")
            }),
            () => {
              wait_until("a paused pool takes calls", () => Jobs.load() == callers)
              Jobs.close()
            },
          )

          ensure(Events.of(:slice_began) == 0, "no request starts during a pause")
          Jobs.resume()
        },
      ),
    )

    ensure(Events.of(:slice_began) == callers / 2, "no withdrawn request starts")
  }
}
