// What requests get when a thread's service ends. Each thread serves inside `tasks.isolated`.

import few_to_many { Ages, Pool, Reply, Table, call, serve }
import sim
import tasks
import ./serving { run_each, stop_after }

// Each slice sleeps for `slice_time`, and returns its own number.
data Job { slice_time: Duration }

locked port Jobs = Pool<Job, Int>

fn pool(take rows: List<Ages>) -> Pool<Job, Int> { Pool.new(Table { rows }) }

fn process(job: Job, slice: Int) -> Int {
  _ = tasks.sleep(job.slice_time)
  slice
}

// The deadline turns a hang into a failure.
fn ask(slices: Size, job: Job, patience: Duration = 3s) -> Reply<Int> {
  reply = tasks.limit_waits(patience, () => call(Jobs, job, slices))
  expect reply.parts == numbers(slices)
  reply
}

fn numbers(size: Size) -> List<Int> { List.filled_by(size, slice => slice) }

// Serves until the pool is closed, or for good if `is_stopped` after `delay`.
fn serve_unless(is_stopped: Bool, delay: Duration) {
  _ = stop_after(delay, () => is_stopped, () => serve(Jobs, process))
}

test "a thread that's stopped in its sleep holds up no start" with Jobs = pool([]) {
  sim.set_max_delay(0ms)
  sim.allow_panics(1)
  stopped = each(0, 1)
  replies = run_each(
    Jobs,
    2,
    thread => serve_unless(thread == stopped, 10ms),
    () => {
      _ = tasks.sleep(210ms)
      List.filled_by(2, _ => ask(1, Job { slice_time: 1ms }))
    },
  )

  expect replies.map(reply => reply.queue_time) == [0s, 0s]
}

test "a thread that's stopped in its sleep holds up no helper" with Jobs = pool([[200ms]]) {
  sim.set_max_delay(0ms)
  sim.allow_panics(1)
  stopped = each(1, 2)
  reply = run_each(
    Jobs,
    3,
    thread => {
      _ = tasks.sleep(1ms * thread)  // Thread 0 starts the request, and thread 1 sets the alarm.
      serve_unless(thread == stopped, 50ms - 1ms * thread)
    },
    () => ask(2, Job { slice_time: 1s }),
  )

  expect reply.run_time == 1200ms
}
