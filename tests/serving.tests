import cores
import few_to_many { Pool, serve }
import tasks

// Runs `body` while some threads serve a pool, and then closes the pool and waits for them.
pub fn run<Job: Owned, Part: Owned, R: Owned, E>(
  pool: port Pool<Job, Part>,
  threads: Int,
  process: concurrent fn(Job, Int) -> Part,
  body: concurrent fn() -> R fails E,
) -> R fails E {
  run_each(pool, threads, _ => serve(pool, process), body)
}

// The same, where each thread serves in its own way. They're numbered from 0.
pub fn run_each<Job: Owned, Part: Owned, R: Owned, E>(
  pool: port Pool<Job, Part>,
  threads: Int,
  serve_as: concurrent fn(Int),
  body: concurrent fn() -> R fails E,
) -> R fails E {
  (_, result) = tasks.all(
    () => cores.each(threads + 1, core => if core > 0 { serve_as(core - 1) }),
    () => {
      value = body()
      pool.close()
      value
    },
  )

  result
}

// Serves as README.md shows, and so starts again after each stop.
pub fn serve_and_restart<Job: Owned, Part: Owned>(
  pool: port Pool<Job, Part>,
  process: concurrent fn(Job, Int) -> Part,
) {
  few_to_many.serve_restarting(pool, process, work => tasks.uncanceled(forever, work))
}

// Runs `work` in a unit of work, where a neighboring task panics after `delay`. Returns whether the
// unit was stopped before `work` returned.
pub fn stop_after(delay: Duration, work: concurrent fn()) -> Bool {
  tasks.isolated(() => tasks.cancel_when(work, () => {
    if tasks.sleep(delay) is :woke { panic("a neighbor has a bug") }
  })) catch tasks.StopReport(_) {
    return true
  }

  false
}
