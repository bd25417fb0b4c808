// Cancels real threads, with a queue of requests still to serve. Most restart as README.md shows.

import cores
import few_to_many { Pool, Table, Unanswered }
import tasks
import ./checks { ensure }

// A part says whether its slice ran its course.
data Job { slices: Size, manner: Manner, bad_slice: Int? = none }
type Manner = waits | yields | computes

locked port Jobs = Pool<Job, Bool>

const all_three = [20ms, 20ms, 20ms]

fn main() {
  shut_down([20ms, forever, forever], List.filled(100, Job { slices: 64, manner: :waits }))
  shut_down(all_three, List.filled_by(200, id => {
    Job { slices: 64, manner: :computes, bad_slice: if id % 20 == 0 { 5 } else { none } }
  }))

  shut_down([20ms], [Job { slices: 1000, manner: :computes, bad_slice: 500 }])

  // These take over 5 s, after which the runtime stops a unit of work that ignores a cancel.
  shut_down(all_three, List.filled(3000, Job { slices: 64, manner: :yields }))
  shut_down([20ms], [Job { slices: 60_000, manner: :yields }])
  cancel_in_a_long_request()
  cancel_direct_threads_in_a_pause()
}

fn serve_and_restart() {
  few_to_many.serve_restarting(Jobs, process, work => tasks.uncanceled(forever, work))
}

fn process(job: Job, slice: Int) -> Bool {
  if job.bad_slice == slice { panic("a bad scan, on purpose") }
  if job.manner is :waits { return tasks.sleep(1ms) is :woke }
  is_whole = job.manner is :computes or tasks.yield_now()
  end = Clock.monotonic() + 100us
  while Clock.monotonic() < end {}

  is_whole
}

// The threads start once all of the requests are in, and are canceled after these times.
fn shut_down(cancels: [Duration], jobs: [Job]) {
  with Jobs = Pool<Job, Bool>.new(Table { rows: [] }) {
    _ = tasks.all(
      () => {
        while Jobs.load() < jobs.size and tasks.sleep(1ms) is :woke {}
        cores.each(cancels.size + 1, core => if core > 0 {
          tasks.cancel_when(serve_and_restart, () => { _ = tasks.sleep(cancels[core - 1]) })
        })
      },
      () => tasks.each_index(jobs.size, at => {
        expected = if jobs[at].bad_slice is none { none } else { Unanswered.stopped }
        ensure(refusal_of(jobs[at]) == expected, "a cancel costs no request its reply")
      }),
    )

    ensure(refusal_of(jobs[0]) == :closed and Jobs.load() == 0, "a cancel closes the pool")
  }
}

// The only thread never waits, and its request would take years if it weren't cut short.
fn cancel_in_a_long_request() {
  job = Job { slices: 1 << 48, manner: :computes }
  with Jobs = Pool<Job, Bool>.new(Table { rows: [] }) {
    _ = tasks.all(
      () => tasks.cancel_when(
        () => cores.each(2, core => if core > 0 { serve_and_restart() }),
        () => {
          while Jobs.running_count() == 0 and tasks.sleep(1ms) is :woke {}
        },
      ),
      () => tasks.cancel_when(wait_until_closed, () => {
        _ = few_to_many.call(Jobs, job, job.slices, cut_short: true) catch _ { return }
      }),
    )
  }
}

fn wait_until_closed() {
  deadline = Clock.monotonic() + 30s
  while refusal_of(Job { slices: 0, manner: :computes }) != :closed {
    ensure(Clock.monotonic() < deadline, "a cancel closes the pool in the middle of a request")
    _ = tasks.sleep(1ms)
  }
}

// At this size, any cost that grows with the queue takes minutes.
fn cancel_direct_threads_in_a_pause() {
  callers = 40_000
  job = Job { slices: 1, manner: :computes, bad_slice: 0 }
  with Jobs = Pool<Job, Bool>.new(Table { rows: [] }) {
    Jobs.pause()
    _ = tasks.all(
      () => tasks.cancel_when(
        () => cores.each(4, core => if core > 0 { few_to_many.serve(Jobs, process) }),
        () => {
          while Jobs.load() < callers and tasks.sleep(1ms) is :woke {}
        },
      ),
      () => tasks.each_index(callers, _ => {
        ensure(refusal_of(job) == :closed, "the last thread leaves no call waiting")
      }),
    )

    ensure(Jobs.load() == 0 and Jobs.is_paused(), "they leave the load, and the pause goes on")
  }
}

fn refusal_of(job: Job) -> Unanswered? {
  reply = tasks.limit_waits(60s, () => few_to_many.call(Jobs, job, job.slices)) catch why {
    return why
  }

  ensure(reply.parts == List.filled(job.slices, true), "the reply is whole")
  none
}
