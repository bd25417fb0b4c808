// What callers get when threads are canceled. Times count from the start of a test.

import few_to_many { Ages, Load, WaitLimit, measure, serve }
import sim
import tasks
import ./jobs { Begun, Job, Jobs, Journal, Stamp, ask, pool, process }
import ./serving { serve_and_restart, stop_after }
import ./timeline { Answer, Call, answer_to, load_at, resume_at, sleep_until }

with Begun = Journal.new()

// The second slice of a job with this name panics as it begins.
const bad_scan: Int = '!'

fn process_whole(job: Job, slice: Int) -> Stamp {
  if job.name == bad_scan and slice == 1 { panic("a bad scan") }
  began = Clock.monotonic()
  part = process(job, slice)
  if Clock.monotonic() - began == job.slice_time { part } else { (job.name, -1) }
}

fn serve_restarting() { serve_and_restart(Jobs, process_whole) }

// Makes the calls while `meanwhile` runs, and some threads serve until they're canceled at these
// times. Returns the answers, and when each thread returned.
fn shut_down(
  serve_as: concurrent fn(),
  cancels: [Duration],
  calls: [Call],
  meanwhile: concurrent fn(),
) -> (List<Answer>, List<Duration>) {
  sim.set_max_delay(0ms)
  (told, returns, _) = tasks.all(
    () => tasks.map(calls, answer_to),
    () => tasks.map(cancels, time => {
      tasks.cancel_when(serve_as, () => sleep_until(time))
      Begun.elapsed()
    }),
    meanwhile,
  )

  expect Jobs.load() == 0
  (told, returns)
}

test "canceling restarting threads cuts no slice short" with Jobs = pool([]) {
  cancels = each([15ms, 1m, 1m], [15ms, 15ms, 15ms])
  calls = "ABCDEF".bytes.map(name => Call { name, comes: 0ms, slices: 4 })
  late = Call { name: 'G', comes: 50ms }
  (told, returns) = shut_down(serve_restarting, cancels, calls + [late], () => {})
  expect told[..3].all(answer => answer == :replied(40ms, 0ms))
  expect told[3..6].all(answer => answer == :replied(80ms, 40ms))
  expect told[6] == :failed(50ms, :closed) and returns == [80ms, 80ms, 80ms]
}

test "a bad scan after the cancel strands no request behind it" with Jobs = pool([]) {
  sim.allow_panics(1)
  calls = ['A', bad_scan, 'C'].map(name => Call { name, comes: 0ms, slices: 2 })
  expect shut_down(serve_restarting, [5ms], calls, () => {})
    == ([:replied(20ms, 0ms), :failed(30ms, :stopped), :replied(50ms, 30ms)], [50ms])
}

test "canceled restarting threads stay for a request that a pause holds" with Jobs = pool([]) {
  Jobs.pause()
  calls = [Call { name: 'A', comes: 10ms }]
  expect shut_down(serve_restarting, [20ms, 20ms, 20ms], calls, () => resume_at(50ms))
    == ([:replied(60ms, 40ms)], [60ms, 60ms, 60ms])
}

test "a deadline on restarting threads closes the pool, and costs a request no helper"
    with Jobs = pool([[20ms]]) {
  sim.set_max_delay(0ms)
  (returns, reply, late) = tasks.all(
    () => tasks.map_index(2, _ => {
      tasks.limit_waits(15ms, serve_restarting)
      Begun.elapsed()
    }),
    () => ask('A', 6),
    () => answer_to(Call { name: 'B', comes: 17ms }),
  )

  expect reply.queue_time == 0s and reply.run_time == 40ms
  expect reply.most_threads == 2 and reply.thread_time == 60ms
  expect returns == [40ms, 40ms] and late == :failed(17ms, :closed)
}

// Times are counted in ticks of 10 ms. A long request takes over 5 s and 1,000 waits, after which
// the runtime stops a unit of work that ignores a cancel.
type Ticks = Int where 0 <= it <= 8
type Length = short(Ticks) | long | bad
data Visit { comes: Ticks, length: Length, gives_up_after: Ticks?, cut_short: Bool }

// The first thread is always canceled, and the others may be, then or later.
type LaterCancels = List<Ticks?> where it.size <= 2

data Shutdown {
  begins: Ticks,
  later_cancels: LaterCancels,
  pause: (Ticks, Ticks)?,
  load_limit: Ticks,
  wait_limit: Ticks,
}

// Each call comes at its own millisecond of a tick, and the shutdown at the next.
fn call_for(at: Int, visit: Visit) -> Call {
  comes = 10ms * visit.comes + 1ms * at
  Call {
    name: if visit.length is :bad { bad_scan } else { 'A' + at },
    comes,
    slices: match visit.length {
      :short(more) => 1 + more
      :long => 1100
      :bad => 3
    },
    gives_up: visit.gives_up_after.map(ticks => comes + 10ms * ticks + 9ms) else 10m,
    cut_short: visit.cut_short,
  }
}

fn Shutdown.time(self) -> Duration { 10ms * @begins + 4ms }

fn Shutdown.cancels(self) -> List<Duration> {
  [@time()] + @later_cancels.map(later => later.map(ticks => @time() + 10ms * ticks) else 1h)
}

fn Shutdown.set_limits_and_pause(self) {
  Jobs.set_load_limit(Load.of(@load_limit))
  Jobs.set_wait_limit(WaitLimit.of(25ms * @wait_limit))
  (begins, lasts) = @pause else return
  sleep_until(10ms * begins + 6ms)
  Jobs.pause()
  resume_at(10ms * (begins + lasts) + 7ms)
}

test "canceling restarting threads, one or all, gives each call the answer that closing would" (
  visits: [Visit; 4],
  shutdown: Shutdown,
) {
  sim.allow_panics(4 * visits.size)
  calls = List.filled_by(visits.size, at => call_for(at, visits[at]))
  cancels = shutdown.cancels()
  rows: List<Ages> = [[15ms, 35ms], [25ms]]
  after_close = with Jobs = pool(rows), Begun = Journal.new() {
    shut_down(serve_restarting, cancels.map(_ => 1h), calls, () => {
      _ = tasks.all(
        () => shutdown.set_limits_and_pause(),
        () => {
          sleep_until(shutdown.time())
          Jobs.close()
        },
      )
    })
  }

  after_cancel = with Jobs = pool(rows), Begun = Journal.new() {
    shut_down(serve_restarting, cancels, calls, () => shutdown.set_limits_and_pause())
  }

  expect after_cancel == after_close
}

fn serve_directly() { serve(Jobs, process) }

const held_calls = [Call { name: 'A', comes: 10ms }, Call { name: 'B', comes: 10ms }]

test "the last direct thread to return fails the calls that a pause holds" with Jobs = pool([]) {
  Jobs.pause()
  (told, returns) = shut_down(serve_directly, [20ms, 30ms], held_calls, () => {
    expect load_at(25ms) == 2 and load_at(31ms) == 0 and Jobs.is_paused()
    resume_at(50ms)
    serve_directly()
  })

  expect told == [:failed(30ms, :closed), :failed(30ms, :closed)] and returns == [20ms, 30ms]
  expect Begun.of('A').is_empty() and Begun.of('B').is_empty()
}

test "the calls that a pause holds go on waiting while a direct thread is left"
    with Jobs = pool([]) {
  Jobs.pause()
  expect shut_down(serve_directly, [20ms, 1m], held_calls, () => resume_at(50ms))
    == ([:replied(60ms, 40ms), :replied(70ms, 50ms)], [20ms, 70ms])
}

test "a canceled restarting thread serves a held call that a canceled direct one leaves"
    with Jobs = pool([]) {
  Jobs.pause()
  (direct_return, restarting) = tasks.all(
    () => {
      tasks.cancel_when(serve_directly, () => sleep_until(20ms))
      Begun.elapsed()
    },
    () => shut_down(
      serve_restarting,
      [20ms],
      [Call { name: 'A', comes: 10ms }],
      () => resume_at(50ms),
    ),
  )

  expect direct_return == 20ms and restarting == ([:replied(60ms, 40ms)], [60ms])
}

test "a pool that's closed twice before it's used keeps no thread and takes no job"
    with Jobs = pool([]) {
  sim.set_max_delay(0ms)
  Jobs.close()
  Jobs.close()
  serve_directly()
  serve_restarting()
  expect measure(Jobs, 1, [Job { name: 'M', slice_time: 10ms }], _ => 1) fails :closed
  expect Begun.elapsed() == 0s and Jobs.load() == 0
}

// A direct thread is canceled or stopped for good, each at its own millisecond of a tick.
data Exit { after: Ticks, is_stopped: Bool }
type Exits = List<Exit> where 1 <= it.size <= 3
data Waiter { comes: Ticks, slices: Ticks, wait_limit: Ticks }

// Returns when the thread went, and whether it returned.
fn serve_to_exit(thread: Int, exit: Exit) -> (Duration, Bool) {
  time = 10ms * exit.after + 1ms * (thread + 4)
  is_stopped = stop_after(if exit.is_stopped { time } else { forever }, () => {
    tasks.cancel_when(serve_directly, () => sleep_until(if exit.is_stopped { 1h } else { time }))
  })

  (Begun.elapsed(), not is_stopped)
}

test "however direct threads go, the last to return leaves no call waiting" (
  exits: Exits,
  waiters: [Waiter; 4],
  pauses_after: Ticks,
) with Jobs = pool([[15ms]]) {
  sim.set_max_delay(0ms)
  sim.allow_panics(exits.size)
  calls = List.filled_by(waiters.size, at => Call {
    name: 'A' + at,
    comes: 10ms * waiters[at].comes + 1ms * at,
    slices: 1 + waiters[at].slices,
  })

  (told, gone, _) = tasks.all(
    () => tasks.map_index(calls.size, at => {
      sleep_until(calls[at].comes)
      Jobs.set_wait_limit(WaitLimit.of(10ms * waiters[at].wait_limit))
      answer_to(calls[at])
    }),
    () => tasks.map_index(exits.size, thread => serve_to_exit(thread, exits[thread])),
    () => {
      sleep_until(10ms * pauses_after + 8ms)
      Jobs.pause()
    },
  )

  (last_went, has_returned) = gone.max() else panic("there's a thread")
  for at, answer in told {
    (Call { name, comes, .. }, wait_limit) = (calls[at], 10ms * waiters[at].wait_limit)
    :failed(time, why) = answer else continue
    if has_returned { expect time <= max(comes, last_went) }
    if why is :closed | :expired { expect Begun.of(name).is_empty() }
    if why is :expired { expect time == comes + wait_limit }

    // A request that got in is turned away only then, and only if it could still have started.
    if why is :closed and time > comes {
      expect has_returned and time == last_went and (wait_limit == 0s or time < comes + wait_limit)
    }
  }

  expect Jobs.load() == 0 and Jobs.is_paused()
}

test "a restarting thread that a cancel gets through to leaves no call waiting"
    with Jobs = pool([]) {
  sim.allow_panics(1)
  calls = [Call { name: bad_scan, comes: 0ms, slices: 2 }, Call { name: 'B', comes: 0ms }]
  expect shut_down(
    () => few_to_many.serve_restarting(Jobs, process_whole, work => work()),
    [5ms],
    calls,
    () => {},
  ) == ([:failed(5ms, :stopped), :failed(5ms, :closed)], [5ms])
}
