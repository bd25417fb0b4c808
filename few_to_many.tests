import sim

// Each slice of a job sleeps for `slice_time`, and returns the job's name and its own number.
data Nap { name: Int, slice_time: Duration }
type Stamp = (Int, Int)

locked port Naps = Pool<Nap, Stamp>

fn pool(threads: ThreadCount, take rows: List<Ages>) -> Pool<Nap, Stamp> {
  Pool.new(threads, Table { rows })
}

fn nap(job: Nap, slice: Int) -> Stamp {
  _ = tasks.sleep(job.slice_time)
  (job.name, slice)
}

fn ask(name: Int, slices: Size, slice_time: Duration = 10ms) -> Reply<Stamp> {
  call(Naps, Nap { name, slice_time }, slices)
}

fn stamps(name: Int, slices: Size) -> List<Stamp> { List.filled_by(slices, slice => (name, slice)) }

test "a quick request stays on one thread" with Naps = pool(4, [[50ms, 50ms]]) {
  sim.set_max_delay(0ms)
  reply = run(Naps, nap, () => ask(7, 4))
  expect reply == Reply {
    parts: stamps(7, 4),
    queue_time: 0s,
    run_time: 40ms,
    thread_time: 40ms,
    most_threads: 1,
  }
}

test "a helper joins on time, even in the middle of a long slice"
    with Naps = pool(4, [[5ms, 20ms]]) {
  sim.set_max_delay(0ms)
  replies = run(Naps, nap, () => [ask(1, 2, 1s), ask(2, 3, 1s), ask(3, 4, 1s)])
  expect replies.map(reply => reply.run_time) == [1005ms, 1020ms, 2s]
  expect replies.map(reply => reply.most_threads) == [2, 3, 3]
}

test "a newcomer waits for one slice at most" with Naps = pool(2, [[0s], [0s]]) {
  sim.set_max_delay(0ms)
  (long, quick) = run(
    Naps,
    nap,
    () => tasks.all(
      () => ask(1, 100),
      () => {
        _ = tasks.sleep(33ms)
        ask(2, 1)
      },
    ),
  )

  expect quick.queue_time == 7ms and quick.parts == stamps(2, 1)
  expect long.run_time == 510ms and long.parts == stamps(1, 100)
}

test "a request gains helpers when the load falls" with Naps = pool(4, [[0s, 0s, 0s], []]) {
  sim.set_max_delay(0ms)
  (long, _) = run(Naps, nap, () => tasks.all(() => ask(1, 5, 100ms), () => ask(2, 1, 50ms)))
  expect long.run_time == 200ms and long.most_threads == 4
}

test "a request of no slices has an empty reply" with Naps = pool(1, []) {
  expect run(Naps, nap, () => ask(1, 0)).parts.is_empty()
}

test "a pool only takes requests while it runs, and can run again" with Naps = pool(2, []) {
  for _ in 0..2 {
    expect ask(1, 1) fails :not_running
    expect run(Naps, nap, () => ask(1, 2)).parts == stamps(1, 2)
  }
}

data Oops {}

test "run stops its threads if its body fails" with Naps = pool(2, []) {
  expect run(Naps, nap, () => {
    if ask(1, 1).parts.size == 1 { fail Oops {} }
  }) fails Oops {}

  expect ask(1, 1) fails :not_running
}
