import cores
import few_to_many { Pool, serve }
import tasks

// Runs `body` while some threads serve a pool, and then closes the pool and waits for them.
pub fn run<Job: Owned, Part: Owned, R: Owned, E>(
  pool: port Pool<Job, Part>,
  threads: Int,
  process: concurrent fn(Job, Int) -> Part,
  body: concurrent fn() -> R fails E,
) -> R fails E {
  (_, result) = tasks.all(
    () => cores.each(threads + 1, core => if core > 0 { serve(pool, process) }),
    () => {
      value = body()
      pool.close()
      value
    },
  )

  result
}
