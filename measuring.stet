// Gathers what the planner needs, by timing sample jobs.

import ./helper_table { ThreadCount }
import ./planner { Demand }

// Other work on the machine only ever slows a run down, so a speedup uses the best of a few.
const tries = 3

// `time_job(job, helpers)` runs one of the jobs, by its position, and returns how long it took.
pub fn measure<E>(
  jobs: Size,
  threads: ThreadCount,
  time_job: fn(Size, Size) -> Duration fails E,
) -> Demand fails E {
  durations = List.filled_by(jobs, job => time_job(job, 0))

  // Only long requests gain helpers, so it's their speedups that count.
  by_duration = List<Size>.filled_by(jobs, job => job).sorted_by(job => durations[job])
  slowest = by_duration.last_items(jobs.ceil_div(10))
  times = List.filled_by(threads, helpers => best_total(slowest, helpers, durations, time_job))

  // Jobs that are too quick for the clock have no speedup to measure.
  if times.has(0s) { return Demand { durations, speedups: [] } }
  Demand {
    durations,
    speedups: times[1..].map(time => times[0].float_seconds() / time.float_seconds()),
  }
}

fn best_total<E>(
  jobs: [Size],
  helpers: Size,
  durations: [Duration],
  time_job: fn(Size, Size) -> Duration fails E,
) -> Duration fails E {
  var total = 0s
  for job in jobs {
    // Every job has had its first try alone already.
    var best = if helpers == 0 { durations[job] } else { time_job(job, helpers) }
    for _ in 1..tries { best = min(best, time_job(job, helpers)) }
    total += best
  }

  total
}
