// What `measure` finds, and that it leaves the table and other requests alone.

import few_to_many { Demand, Table, ThreadCount, measure }
import sim
import tasks
import ./jobs { Begun, Job, Jobs, Journal, ask, pool, process }
import ./serving { run }

with Begun = Journal.new()

// These jobs have as many slices as their name says.
fn measure_jobs(threads: ThreadCount, names: [Size]) -> Demand {
  measure(Jobs, threads, names.map(name => Job { name, slice_time: 125ms }), job => job.name)
}

test "measure finds durations, and the slowest job's speedups" with Jobs = pool([[7ms]]) {
  sim.set_max_delay(0ms)
  demand = run(Jobs, 4, process, () => measure_jobs(4, [1, 6, 2]))
  expect demand == Demand { durations: [125ms, 750ms, 250ms], speedups: [2.0, 3.0, 3.0] }
  expect Jobs.table().rows == [[7ms]]
}

test "measure runs the slowest job three times on each number of threads" with Jobs = pool([]) {
  _ = run(Jobs, 2, process, () => measure_jobs(2, [1, 6, 2]))
  expect [1, 6, 2].map(name => Begun.all().count(stamp => stamp == (name, 0))) == [1, 6, 1]
}

test "measure fails abandoned at its caller's deadline, and leaves the table alone"
    with Jobs = pool([[7ms]]) {
  expect run(Jobs, 2, process, () => tasks.limit_waits(200ms, () => measure_jobs(2, [
    6,
  ]))) fails :abandoned
  expect Jobs.table().rows == [[7ms]]
}

test "the table outlives a caller of measure that panics" with Jobs = pool([[7ms]]) {
  sim.allow_panics(1)
  jobs = [Job { name: 1, slice_time: 1ms }, Job { name: 2, slice_time: 1ms }]
  run(Jobs, 2, process, () => {
    tasks.isolated(() => {
      _ = measure(Jobs, 2, jobs, job => if job.name == 1 { 4 } else { panic("a bad sample") })
    }) catch tasks.StopReport(_) {}
  })

  expect Jobs.table().rows == [[7ms]]
}

test "the table outlives two measurements that overlap" with Jobs = pool([[7ms]]) {
  samples: List<List<Size>> = each([[1], [1, 1, 1]], [[1, 1, 1], [1]])
  _ = run(Jobs, 2, process, () => tasks.map(samples, names => measure_jobs(2, names)))
  expect Jobs.table().rows == [[7ms]]
}

test "a table that's set during a measurement stays" with Jobs = pool([[7ms]]) {
  _ = run(
    Jobs,
    2,
    process,
    () => tasks.all(
      () => measure_jobs(2, [6]),
      () => {
        _ = tasks.sleep(200ms)
        Jobs.set_table(Table { rows: [[9ms]] })
      },
    ),
  )

  expect Jobs.table().rows == [[9ms]]
}

test "a request that comes during a measurement goes by the table" with Jobs = pool([]) {
  sim.set_max_delay(0ms)
  (_, reply) = run(
    Jobs,
    4,
    process,
    () => tasks.all(() => measure_jobs(4, [2]), () => ask(9, 500, patience: 1m)),
  )
  expect reply.most_threads == 1
}

test "measure finds no speedups for jobs that take no time" with Jobs = pool([]) {
  run(Jobs, 2, process, () => {
    expect measure_jobs(2, [0]) == Demand { durations: [0s], speedups: [] }
    expect measure_jobs(2, []) == Demand { durations: [], speedups: [] }
  })
}
