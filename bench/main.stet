// Times the pool's own overhead, with slices that do nothing, and the planner on a large input.

import cores
import few_to_many { Demand, Pool, Table, ThreadCount }
import random
import tasks

locked port Jobs = Pool<Int, Int>

fn main() {
  time_pool("one request, one thread", threads: 1, callers: 1, requests: 1, slices: 5_000_000)
  time_pool("one request, three threads", threads: 3, callers: 1, requests: 1, slices: 5_000_000)
  time_pool("one caller in a loop", threads: 3, callers: 1, requests: 100_000, slices: 1)
  time_pool("64 callers in loops", threads: 3, callers: 64, requests: 10_000, slices: 1)
  time_pool("10,000 callers at once", threads: 3, callers: 10_000, requests: 10, slices: 10)
  time_pool("255 threads", threads: 255, callers: 64, requests: 100, slices: 100)
  time_planner(samples: 1_000_000, threads: 8)
  time_planner(samples: 1_000_000, threads: 255)
}

fn time_pool(name: Str, threads: ThreadCount, callers: Size, requests: Size, slices: Size) {
  table = Table { rows: List.filled(threads, List.filled(threads - 1, 250us)) }
  with Jobs = Pool<Int, Int>.new(table) {
    cores.each(threads + 1, core => {
      if core > 0 { return few_to_many.serve(Jobs, (job, slice) => job + slice) }
      start = Clock.monotonic()
      tasks.each_index(callers, caller => {
        for _ in 0..requests { _ = few_to_many.call(Jobs, caller, slices) }
      })

      nanoseconds = (Clock.monotonic() - start).micros() * 1000
      Console.print("{name}: {nanoseconds / (callers * requests * slices)} ns a slice")
      Jobs.close()
    })
  }
}

// Each helper adds less than the last, so that every team size is a step to plan.
fn time_planner(samples: Size, threads: ThreadCount) {
  var rng = random.new(1)
  demand = Demand {
    durations: List.filled_by(samples, _ => 1us * (1 << rng.between(8, 18)) + 1us * rng.below(256)),
    speedups: List.filled_by(threads - 1, at => F64(at + 2).pow(0.8)),
  }

  start = Clock.monotonic()
  rows = few_to_many.plan(demand, threads).rows.size
  Console.print("{rows} rows from {samples.with_commas()} samples: {Clock.monotonic() - start}")
}
