import sim
import ./tests/jobs { Begun, Job, Jobs, Journal, Stamp, ask, pool, process, stamps }
import ./tests/serving { run, run_each, stop_after }

with Begun = Journal.new()

test "a quick request stays on one thread" with Jobs = pool([[50ms, 50ms]]) {
  sim.set_max_delay(0ms)
  reply = run(Jobs, 4, process, () => ask(7, 4))
  expect reply == Reply {
    parts: stamps(7, 4),
    queue_time: 0s,
    run_time: 40ms,
    thread_time: 40ms,
    most_threads: 1,
  }
}

test "a helper joins on time, even in the middle of a long slice" with Jobs = pool([[5ms, 20ms]]) {
  sim.set_max_delay(0ms)
  replies = run(Jobs, 4, process, () => [ask(1, 2, 1s), ask(2, 3, 1s), ask(3, 4, 1s)])
  expect replies.map(reply => reply.run_time) == [1005ms, 1020ms, 2s]
  expect replies.map(reply => reply.most_threads) == [2, 3, 3]
}

test "a newcomer waits for one slice at most" with Jobs = pool([[0s], [0s]]) {
  sim.set_max_delay(0ms)
  (long, quick) = run(
    Jobs,
    2,
    process,
    () => tasks.all(
      () => ask(1, 100),
      () => {
        _ = tasks.sleep(33ms)
        ask(2, 1)
      },
    ),
  )

  expect quick.queue_time == 7ms and quick.parts == stamps(2, 1)
  expect long.run_time == 510ms and long.parts == stamps(1, 100)
}

test "a request gains helpers when the load falls" with Jobs = pool([[0s, 0s, 0s], []]) {
  sim.set_max_delay(0ms)
  (long, _) = run(Jobs, 4, process, () => tasks.all(() => ask(1, 5, 100ms), () => ask(2, 1, 50ms)))
  expect long.run_time == 200ms and long.most_threads == 4
}

test "a reply that ends a caller's poll isn't taken for a cancel" with Jobs = pool([]) {
  sim.set_max_delay(0ms)
  outcome = run(Jobs, 2, process, () => {
    _ = tasks.sleep(1ms)  // The threads fall asleep, so the caller polls.
    tasks.within(1s, () => call(Jobs, Job { name: 1, slice_time: each(0s, 10ms) }, 2).parts)
  })

  expect outcome == :whole(stamps(1, 2))
}

// Returns how long the caller of a new request may poll.
fn Pool.poll_time_for(edit self, take job: Job) -> Duration? {
  Receipt { id, wakes, poll_end, .. } =
    @submit(Frozen.of(job), Terms { slices: 1 }, cut_short: false, answered: tasks.Notify.new())
  wakes.ring()
  poll_end.map(end => end - @requests[id].arrived)
}

fn idle_pool(take rows: List<Ages>, threads: Size) -> Pool<Int, Int> {
  var idle = Pool<Int, Int>.new(Table { rows })
  for _ in 0..threads {
    (thread, _) = idle.enlist()
    (:sleep(_, _), wakes) = idle.report(thread) else panic("there's no work")
    wakes.ring()
  }

  idle
}

test "only a lone caller polls, while a thread sleeps on and until a helper is due" {
  var roomy = idle_pool([], 4), tight = idle_pool([], 1), eager = idle_pool([[40us]], 4)
  expect roomy.poll_time_for(1) == 250us
  expect roomy.poll_time_for(2) is none
  expect tight.poll_time_for(1) is none
  expect eager.poll_time_for(1) == 40us
}

test "a caller doesn't poll during a pause" {
  var roomy = idle_pool([], 4)
  roomy.pause()
  expect roomy.poll_time_for(1) is none
}

test "idle threads sleep through a pause, though a helper's age has passed"
    with Jobs = pool([[5ms], [5ms]]) {
  sim.set_max_delay(0ms)
  _ = run(
    Jobs,
    3,
    process,
    () => tasks.all(
      () => ask(1, 2, 1s),
      () => {
        _ = tasks.sleep(1ms)
        Jobs.pause()
        ask(2, 1, patience: 1h)
      },
      () => {
        _ = tasks.sleep(6ms)  // The alarm that was set before the pause has rung.
        reports = Jobs.report.calls.size
        _ = tasks.sleep(1m)
        expect Jobs.report.calls.size == reports
        Jobs.resume()
      },
    ),
  )
}

test "an expiry wakes no thread of an open pool that's paused, with nothing running"
    with Jobs = pool([]) {
  Jobs.set_wait_limit(5ms)
  Jobs.pause()
  run(Jobs, 3, process, () => {
    for name in 0..20 { expect ask(name, 1) fails :expired }
    expect Jobs.report.calls.size == 3
  })
}

test "callers stop polling where replies come too late for it" with Jobs = pool([]) {
  sim.set_max_delay(0ms)
  run(Jobs, 2, process, () => {
    for name in 0..40 {
      _ = tasks.sleep(1ms)
      _ = ask(name, 1)
    }
  })

  expect Jobs.collect.calls.count(call => call.args.has_poll_paid is not none) == 16
}

test "a lone thread takes all of a request's slices in one turn" with Jobs = pool([]) {
  job = Frozen.of(Job { name: 1, slice_time: 0s })
  Receipt { wakes, .. } =
    Jobs.submit(job, Terms { slices: 5 }, cut_short: false, answered: tasks.Notify.new())
  wakes.ring()
  (thread, _) = Jobs.enlist()
  (:process(given), at_start) = Jobs.report(thread) else panic("a request is waiting")
  at_start.ring()
  var lookout = Lookout.new()
  work = take_turn(Jobs, given, process, edit lookout)
  expect Begun.all() == stamps(1, 5)
  (:sleep(_, _), at_end) = Jobs.hand_in(work) else panic("no work is left")
  at_end.ring()
}

test "a request of no slices has an empty reply" with Jobs = pool([]) {
  expect run(Jobs, 1, process, () => ask(1, 0)).parts.is_empty()
}

test "a closed pool finishes its requests, and takes no more" with Jobs = pool([]) {
  sim.set_max_delay(0ms)
  (running, waiting, _) = run(
    Jobs,
    1,
    process,
    () => tasks.all(
      () => ask(1, 3),
      () => ask(2, 3),
      () => {
        _ = tasks.sleep(5ms)
        Jobs.close()
        expect ask(3, each(0, 1)) fails :closed
      },
    ),
  )

  expect running.parts == stamps(1, 3) and waiting.parts == stamps(2, 3)
}

data Oops {}

test "the threads stop if their caller fails" with Jobs = pool([]) {
  expect run(Jobs, 2, process, () => {
    if ask(1, 1).parts.size == 1 { fail Oops {} }
  }) fails Oops {}

  expect ask(1, 1) fails :closed
}

// Returns why a request that arrives after `delay` had no reply within `patience`.
fn refusal(name: Int, slices: Size, delay: Duration, patience: Duration) -> Unanswered? {
  _ = tasks.sleep(delay)
  _ = ask(name, slices, patience: patience) catch why { return why }
  none
}

test "a request whose caller gives up is processed in full or not at all" with Jobs = pool([]) {
  sim.set_max_delay(0ms)
  refusals = run(
    Jobs,
    1,
    process,
    () => tasks.all(
      () => refusal(1, 5, 0s, 15ms),
      () => refusal(2, 5, 1ms, 15ms),
      () => refusal(3, 2, 2ms, 1s),
      () => refusal(4, 1, 1s, 0s),
    ),
  )

  expect refusals == (:abandoned, :withdrawn, none, :withdrawn)
  expect Begun.all() == stamps(1, 5) + stamps(3, 2)
  expect Jobs.held_count() == 0
}

test "the threads finish an abandoned request before they stop" with Jobs = pool([[0s]]) {
  sim.set_max_delay(0ms)
  expect run(Jobs, 2, process, () => refusal(1, 9, 0s, 15ms)) == :abandoned
  expect Begun.all() == stamps(1, 9) and Jobs.load() == 0
}

test "a deadline on the threads closes the pool" with Jobs = pool([[0s]]) {
  sim.set_max_delay(0ms)
  expect tasks.limit_waits(15ms, () => run(Jobs, 3, process, () => ask(1, 9))) fails :abandoned
  expect Begun.all() == stamps(1, 9) and Jobs.held_count() == 0
}

test "a deadline closes a pool whose thread is never idle" with Jobs = pool([]) {
  sim.set_max_delay(0ms)
  (_, refusals) = tasks.all(
    () => tasks.limit_waits(
      15ms,
      () => serve(Jobs, (job, slice) => as_cleanup(() => process(job, slice))),
    ),
    () => tasks.map_index(6, name => refusal(name, 1, 6ms * name, 1s)),
  )

  expect refusals == [none, none, none, none, :closed, :closed]
}

fn ask_and_panic(name: Int) {
  _ = tasks.all(
    () => ask(name, 2),
    () => {
      _ = tasks.sleep(1ms)
      if name >= 0 { panic("the caller has a bug") }
    },
  )
}

test "replies to callers that panicked don't pile up" with Jobs = pool([]) {
  sim.set_max_delay(0ms)
  sim.allow_panics(30)
  run(Jobs, 1, process, () => {
    for name in 0..30 {
      panic_in_isolation(name)
      _ = tasks.sleep(1s)
    }
  })

  expect Begun.all().size == 60 and Jobs.held_count() == 0
}

fn panic_in_isolation(name: Int) {
  tasks.isolated(() => ask_and_panic(name)) catch tasks.StopReport(_) {}
}

test "replies to a burst of callers that panicked are freed later" with Jobs = pool([]) {
  sim.set_max_delay(0ms)
  sim.allow_panics(20)
  run(Jobs, 1, process, () => {
    tasks.each_index(20, name => panic_in_isolation(name))
    for name in 0..500 { _ = ask(name, 1) }
  })

  expect Jobs.held_count() == 0
}

// Whether each of some callers, who come at once, panics.
type Burst = List<Bool> where it.size <= 12

test "after any bursts, as many requests again free all that they left" (bursts: [Burst; 3])
    with Jobs = pool([]) {
  sim.set_max_delay(0ms)
  sim.allow_panics(bursts.sum(burst => burst.count(panics => panics)))
  run(Jobs, 1, process, () => {
    for burst in bursts {
      tasks.each_index(burst.size, name => {
        if burst[name] { panic_in_isolation(name) } else { _ = ask(name, 1) }
      })
    }

    _ = tasks.sleep(1s)  // Every reply is ready.
    for name in 0..=bursts.sum(burst => burst.size) { _ = ask(name, 1) }
  })

  expect Jobs.held_count() == 0
}

test "a stopped caller's reply is freed, though no other call comes" with Jobs = pool([]) {
  sim.set_max_delay(0ms)
  sim.allow_panics(1)
  run(Jobs, 1, process, () => {
    expect stop_after(15ms, () => {
      _ = ask(1, 3) catch _ { return }
    })

    _ = tasks.sleep(115ms)
    expect Begun.all() == stamps(1, 3) and Jobs.held_count() == 0
  })
}

// Makes a request, and is stopped after `delay` without having collected it, even if it has ended.
fn submit_and_be_stopped(name: Int, slices: SliceCount, delay: Duration) {
  job = Frozen.of(Job { name, slice_time: 10ms })
  expect stop_after(delay, () => {
    Receipt { wakes, .. } = Jobs.submit(
      job,
      Terms { slices },
      cut_short: false,
      answered: tasks.Notify.new(),
    ) catch _ {
      panic("the pool is open, and has no load limit")
    }

    wakes.ring()
    _ = tasks.sleep(forever)
  })
}

// Times are counted in ticks of 10 ms, which is also how long a slice takes.
type Ticks = Int where 1 <= it <= 20
data Doomed { comes: Ticks, slices: Ticks, lasts: Ticks }

// Reads nothing from the pool but what it holds, which changes nothing.
fn watch_what_is_held(callers: [Doomed; 3]) {
  var ends = [Int.max_value(); 3]
  _ = tasks.sleep(5ms)
  for tick in 0..100 {
    var may_hold = 0
    for name, caller in callers {
      if Begun.all().has((name, caller.slices - 1)) { ends[name] = min(ends[name], tick + 1) }
      may_hold += Int(
        caller.comes <= tick and tick - 10 < max(ends[name], caller.comes + caller.lasts)
      )
    }

    expect Jobs.held_count() <= may_hold
    _ = tasks.sleep(10ms)
  }
}

test "whenever callers are stopped, their requests run in full, and are freed within 100 ms" (
  more_threads: Few,
  callers: [Doomed; 3],
) with Jobs = pool([[0s], [20ms]]) {
  sim.set_max_delay(0ms)
  sim.allow_panics(callers.size)
  _ = run(
    Jobs,
    1 + more_threads,
    process,
    () => tasks.all(
      () => watch_what_is_held(callers),
      () => tasks.each_index(callers.size, name => {
        _ = tasks.sleep(10ms * callers[name].comes)
        submit_and_be_stopped(name, callers[name].slices, 10ms * callers[name].lasts + 1ms)
      }),
    ),
  )

  expect Begun.all().sorted()
    == List.filled_by(3, name => stamps(name, callers[name].slices)).flatten()
  expect Jobs.held_count() == 0
}

test "a request that has expired is freed when its caller is stopped" with Jobs = pool([]) {
  sim.set_max_delay(0ms)
  sim.allow_panics(1)
  Jobs.set_wait_limit(5ms)
  run(Jobs, 1, process, () => {
    _ = tasks.all(
      () => ask(1, 1),
      () => {
        _ = tasks.sleep(1ms)
        submit_and_be_stopped(2, 1, 50ms)
      },
    )

    _ = tasks.sleep(100ms)
    expect Begun.all() == stamps(1, 1) and Jobs.held_count() == 0
  })
}

test "a request outlives a caller that panicked" with Jobs = pool([]) {
  sim.set_max_delay(0ms)
  sim.allow_panics(5)
  run(Jobs, 1, process, () => {
    for name in 0..5 { panic_in_isolation(name) }
  })

  expect Begun.all() == List.filled_by(5, name => stamps(name, 2)).flatten()
}

// A limit that's passed under the pool's lock stops the caller just afterward, before it has rung
// any bell. A request this large takes 10 KB there, so some of these limits fall at that moment.
test "a caller that's stopped as it submits still wakes a thread" with Jobs = pool([]) {
  sim.set_max_delay(0ms)
  sim.allow_panics(1)
  memory = 1024 * each(1..=12)
  run(Jobs, 1, process, () => {
    _ = tasks.sleep(1s)  // The thread falls asleep.
    tasks.isolated(limits: tasks.Limits { memory }, () => {
      _ = call(Jobs, Job { name: 1, slice_time: 0s }, 4096)
    }) catch tasks.StopReport(_) {}

    _ = tasks.sleep(1s)
    expect Jobs.load() == 0
    if memory == 8192 { expect Begun.all().size == 4096 }  // The request did get in.
  })
}

test "a thread that starts again takes the place of the one that was stopped" with Jobs = pool([]) {
  sim.allow_panics(40)
  run_each(
    Jobs,
    2,
    _ => {
      for _ in 0..20 { _ = stop_after(1s, () => serve(Jobs, process)) }
    },
    () => { _ = tasks.sleep(1m) },
  )

  expect Jobs.enlist.calls.size == 40
    and Jobs.enlist.calls.all(call => call.result is some((0 | 1, _)))
}

// Asks for a request whose thread is stopped 15 ms in, and returns why it had no reply.
fn refusal_after_stop(patience: Duration) -> Unanswered? {
  run_each(
    Jobs,
    1,
    _ => { _ = stop_after(15ms, () => serve(Jobs, process)) },
    () => {
      why = refusal(1, 5, 0s, patience)
      _ = tasks.sleep(1s)
      why
    },
  )
}

test "a stopped request is freed, whether or not its caller waits" with Jobs = pool([]) {
  sim.set_max_delay(0ms)
  sim.allow_panics(1)
  (patience, why) = each((1s, Unanswered.stopped), (5ms, Unanswered.abandoned))
  expect refusal_after_stop(patience) == why
  expect Jobs.load() == 0 and Jobs.held_count() == 0
}

test "a request that's cut short is freed when its slices have ended" with Jobs = pool([[0s]]) {
  sim.set_max_delay(0ms)
  run(Jobs, 2, process, () => {
    expect ask(1, 9, patience: 15ms, cut_short: true) fails :abandoned
    expect Jobs.held_count() == 1
    _ = tasks.sleep(6ms)
    expect Jobs.held_count() == 0
  })
}

test "an expired request is freed, even if its caller was stopped" with Jobs = pool([]) {
  sim.set_max_delay(0ms)
  sim.allow_panics(1)
  Jobs.set_wait_limit(5ms)
  expect ask(1, 1) fails :expired
  panic_in_isolation(2)
  _ = tasks.sleep(1s)
  expect Jobs.load() == 0 and Jobs.held_count() == 0
}

test "a reply is dropped if its caller gives up just after it's ready" {
  var jobs = pool([])
  job = Frozen.of(Job { name: 1, slice_time: 0s })
  Receipt { id, wakes, .. } =
    jobs.submit(job, Terms { slices: 1 }, cut_short: false, answered: tasks.Notify.new())
  wakes.ring()
  (thread, _) = jobs.enlist()
  (:process(given), at_start) = jobs.report(thread) else panic("a request is waiting")
  at_start.ring()
  var work = given
  work.process_slice(process)
  (:sleep(_, _), at_end) = jobs.hand_in(work) else panic("no work is left")
  at_end.ring()
  expect jobs.give_up(id) == :abandoned and jobs.held_count() == 0
}

test "a thread that was stopped doesn't count as left, though nobody has noticed"
    with Jobs = pool([]) {
  sim.allow_panics(1)
  Jobs.pause()
  _ = tasks.all(
    () => {
      expect stop_after(20ms, () => serve(Jobs, process))
      Jobs.close()
      Jobs.turn_away_if_unserved()
    },
    () => { expect refusal(1, 1, 0s, 1s) == :closed },
  )
}

test "a new table applies to a request that's running" with Jobs = pool([]) {
  sim.set_max_delay(0ms)
  (reply, _) = run(
    Jobs,
    2,
    process,
    () => tasks.all(
      () => ask(1, 2, 1s),
      () => {
        _ = tasks.sleep(30ms)
        Jobs.set_table(Table { rows: [[40ms]] })
      },
    ),
  )

  expect reply.run_time == 1040ms
}

test "a new table that allows no helpers takes them away when their slices end"
    with Jobs = pool([[0ms, 0ms]]) {
  sim.set_max_delay(0ms)
  (reply, _) = run(
    Jobs,
    3,
    process,
    () => tasks.all(
      () => ask(1, 12),
      () => {
        _ = tasks.sleep(15ms)
        Jobs.set_table(Table { rows: [] })
      },
    ),
  )

  expect reply == Reply {
    parts: stamps(1, 12),
    queue_time: 0s,
    run_time: 80ms,
    thread_time: 120ms,
    most_threads: 3,
  }
}

test "each of a call's failures prints as a sentence" {
  expect Unanswered.all.map(why => "{why.name}: {why}") == [
    "closed: the pool is closed",
    "withdrawn: the caller gave up before the request started",
    "abandoned: the caller gave up after the request started",
    "stopped: a panic or a limit stopped a thread that was on the request",
    "full: the pool is at its load limit",
    "expired: the request reached its wait limit before it started",
  ]
}

// These jobs have as many slices as their name says.
fn measure_jobs(threads: ThreadCount, names: [Size]) -> Demand {
  measure(Jobs, threads, names.map(name => Job { name, slice_time: 125ms }), job => job.name)
}

test "measure finds durations, and the slowest job's speedups" with Jobs = pool([[7ms]]) {
  sim.set_max_delay(0ms)
  demand = run(Jobs, 4, process, () => measure_jobs(4, [1, 6, 2]))
  expect demand == Demand { durations: [125ms, 750ms, 250ms], speedups: [2.0, 3.0, 3.0] }
  expect Jobs.table().rows == [[7ms]]
}

test "measure runs the slowest job three times on each number of threads" with Jobs = pool([]) {
  _ = run(Jobs, 2, process, () => measure_jobs(2, [1, 6, 2]))
  expect [1, 6, 2].map(name => Begun.all().count(stamp => stamp == (name, 0))) == [1, 6, 1]
}

test "measure puts the table back if it's cut short" with Jobs = pool([[7ms]]) {
  expect run(Jobs, 2, process, () => tasks.limit_waits(200ms, () => measure_jobs(2, [
    6,
  ]))) fails :abandoned
  expect Jobs.table().rows == [[7ms]]
}

test "the table outlives a caller of measure that panics" with Jobs = pool([[7ms]]) {
  sim.allow_panics(1)
  jobs = [Job { name: 1, slice_time: 1ms }, Job { name: 2, slice_time: 1ms }]
  run(Jobs, 2, process, () => {
    tasks.isolated(() => {
      _ = measure(Jobs, 2, jobs, job => if job.name == 1 { 4 } else { panic("a bad sample") })
    }) catch tasks.StopReport(_) {}
  })

  expect Jobs.table().rows == [[7ms]]
}

test "the table outlives two measurements that overlap" with Jobs = pool([[7ms]]) {
  samples: List<List<Size>> = each([[1], [1, 1, 1]], [[1, 1, 1], [1]])
  _ = run(Jobs, 2, process, () => tasks.map(samples, names => measure_jobs(2, names)))
  expect Jobs.table().rows == [[7ms]]
}

test "a table that's set during a measurement stays" with Jobs = pool([[7ms]]) {
  _ = run(
    Jobs,
    2,
    process,
    () => tasks.all(
      () => measure_jobs(2, [6]),
      () => {
        _ = tasks.sleep(200ms)
        Jobs.set_table(Table { rows: [[9ms]] })
      },
    ),
  )

  expect Jobs.table().rows == [[9ms]]
}

test "a request that comes during a measurement goes by the table" with Jobs = pool([]) {
  sim.set_max_delay(0ms)
  (_, reply) = run(
    Jobs,
    4,
    process,
    () => tasks.all(() => measure_jobs(4, [2]), () => ask(9, 500, patience: 1m)),
  )
  expect reply.most_threads == 1
}

test "jobs that take no time have no speedups" with Jobs = pool([]) {
  run(Jobs, 2, process, () => {
    expect measure_jobs(2, [0]) == Demand { durations: [0s], speedups: [] }
    expect measure_jobs(2, []) == Demand { durations: [], speedups: [] }
  })
}

type Few = Int where 0 <= it <= 4

type Move =
  | admit(Few, Bool)
  | give_up(Few)
  | wake(Few)
  | work(Few)
  | leave_early(Few)
  | new_table(Few)
  | stop(Few)
  | limit_load(Few)
  | limit_wait(Few)
  | wait
  | check_wait(Few)
  | pause
  | resume
  | clear_up

// Takes a thread through one slice, and on to the next or out of its request.
fn Scene.work(edit self, at: Size, asks_for_more: Bool) {
  @process_slice(at)
  if asks_for_more { @next_slice(at) }
  if not @works[at].has_slice { @hand_in(at) }
}

// Stops the thread that has this work, and returns the request that it was on.
fn Scene.stop_work(edit self, at: Size) -> RequestId {
  var work = @stop(@works[at].thread) else panic("that thread has a work")
  var parts = Batch<Label>.new()
  work.process_slice(label)
  (turn, _) = work.finish(edit parts)
  scheduler.lose(turn).request
}

// The proofs of a Scene are about calls that return, so this shows that they do, with a reply.
test "after any moves, each caller that waited gets its reply, unless it was stopped or expired" (
  moves: List<Move>,
  is_canceled: Bool,
) {
  var scene = Scene.new(Table { rows: [[0s, 0s], [0s]] }), waiting = List<RequestId>()
  var stopped = Set<RequestId>(), may_expire = Set<RequestId>()
  for job, move in moves {
    match move {
      :admit(more, cut_short) => {
        scene.expire_front()
        id = scene.admit(job, 1 + 20 * more, cut_short: cut_short) catch why {
          expect why is :full
            and scene.pool.load_limit() is some(limit)
            and scene.pool.load() >= limit
          continue
        }

        waiting.push(id)
        if scene.pool.wait_limit() is not none { may_expire.add(id) }
      }
      :limit_load(limit) => scene.set_load_limit(Load.of(limit))
      :limit_wait(limit) => scene.set_wait_limit(WaitLimit.of(1ms * limit))
      :pause => scene.pause()
      :resume => scene.resume()
      :clear_up => scene.drop_unwanted_replies()
      :wait => _ = tasks.sleep(1ms)
      :check_wait(at) => if at < waiting.size { scene.expire_if_overdue(waiting[at]) }
      :give_up(at) => if at < waiting.size { _ = scene.give_up(waiting.remove(at)) }
      :wake(more) => for _ in 0..=more { scene.report(scene.enlist()) }
      :work(at) => if at < scene.works.size { scene.work(at, asks_for_more: true) }
      :leave_early(at) => if at < scene.works.size { scene.work(at, asks_for_more: false) }
      :stop(at) => if at < scene.works.size { stopped.add(scene.stop_work(at)) }
      :new_table(helpers) =>
        scene.set_table(Table { rows: List.filled(3, List.filled(helpers, 0s)) })
    }
  }

  if is_canceled { scene.note_cancel(scene.enlist()) } else { scene.close() }
  scene.resume()
  scene.report(scene.enlist())
  while not scene.works.is_empty() { scene.work(0, asks_for_more: true) }
  for id in waiting {
    Asked { job, slices, .. } = copy scene.asked[id]
    parts = scene.collect(id, none) catch why {
      expect if stopped.has(id) { why is :stopped } else { why is :expired and may_expire.has(id) }
      continue
    }

    expect parts == stamps(job, slices) and not stopped.has(id)
  }

  expect scene.pool.load() == 0 and scene.pool.held_count() == 0
  Scene { works, .. } = take scene
  for _work in take works { panic("none is left") }
}

// No caller here wakes for its own wait limit.
test "of the requests that are turned away, one that's overdue expires instead" {
  sim.set_max_delay(0ms)
  var scene = Scene.new(Table { rows: [] })
  for limit in [0ms, 10ms, 11ms] {
    scene.set_wait_limit(WaitLimit.of(limit))
    _ = scene.admit(0, 1) catch _ { panic("the pool is open") }
  }

  _ = tasks.sleep(10ms)
  scene.turn_away_all()
  gives_up = each(false, true)
  for id, why in [Unanswered.closed, :expired, :closed] {
    expect why == if gives_up { scene.give_up(id) } else { scene.refusal_of(id) }
  }

  expect scene.pool.load() == 0 and scene.pool.held_count() == 0
  Scene { works, .. } = take scene
  for _work in take works { panic("there's no thread") }
}

fn Scene.refusal_of(edit self, id: RequestId) -> Unanswered {
  _ = @collect(id, none) catch why { return why }
  panic("it has no reply")
}
