import random
import ./tests/plain_planner

fn times(milliseconds: [Int]) -> List<Duration> { milliseconds.map(ms => 1ms * ms) }

// Of 100 requests, 90 take 1 ms, 9 take 10 ms and one takes 100 ms.
fn skewed() -> List<Duration> { times(List.filled(90, 1) + List.filled(9, 10) + [100]) }

test "helpers come later, and fewer, as the load rises" {
  table = plan(Demand { durations: skewed(), speedups: [1.8, 2.4, 2.8] }, 4, Goal {})
  expect table.rows.map(row => row.size) == [3, 2, 1]
  expect table.rows[0] == [250us, 250us, 250us]
  expect table.rows[0][0] < table.rows[1][0] < table.rows[2][0]
}

// At a load of 3, a request can average 4/3 threads, so it spends 2/3 of its time alone. Those 60
// ms and 30 ms at twice the speed make 120 ms of work.
test "equal requests gain a helper at the age that just uses the budget" {
  table = plan(Demand { durations: times([120, 120]), speedups: [2.0] }, 4, Goal {})
  expect table.rows[2] == [60ms]
}

test "helpers that don't speed a request up are left out" {
  expect plan(Demand { durations: skewed(), speedups: [0.9, 1.0] }, 3, Goal {}).rows == [[], []]
  expect plan(Demand { durations: skewed(), speedups: [1.5, 1.4] }, 3, Goal {}).rows[0].size == 1
  expect plan(Demand { durations: skewed(), speedups: [] }, 2, Goal {}).rows == [[]]
  expect plan(Demand { durations: skewed(), speedups: [2.0] }, 1, Goal {}).rows.is_empty()
}

test "with no budget to spare, only a request that outlasts the samples gains helpers" {
  table = plan(Demand { durations: skewed(), speedups: [2.0] }, 2, Goal { busy: 0.25 })
  expect table.rows == [[100ms]]
}

test "bad samples are refused" {
  expect plan(Demand { durations: [], speedups: [] }, 2, Goal {}) fails :no_durations
  expect plan(Demand { durations: [0s, -1us], speedups: [] }, 2, Goal {}) fails :negative_duration(
    1
  )
  speedups: List<F64> = [1.5, each(0.0, -1.0, 0.0 / 0.0, F64.infinity())]
  expect plan(Demand { durations: [1s], speedups }, 2, Goal {}) fails :bad_speedup(1)
}

test "each of a plan's failures prints as a sentence" {
  expect "{BadDemand.no_durations}" == "there are no sample durations"
  expect "{BadDemand.negative_duration(1)}" == "duration 1 is negative"
  expect "{BadDemand.bad_speedup(0)}" == "speedup 0 isn't a finite number above zero"
}

// The plain version runs each sample through a row, one helper at a time.
data Forecast { tail_time: F64, mean_threads: F64 }

fn forecast(demand: Demand, ages: [Duration], slowest: Size) -> Forecast {
  var run_times = List<F64>(), thread_time = 0.0
  for duration in demand.durations {
    var left = F64(duration.micros()), age = 0.0
    for helpers in 0..=ages.size {
      speed = if helpers == 0 { 1.0 } else { demand.speedups[helpers - 1] }
      until = if helpers < ages.size { F64(ages[helpers].micros()) } else { F64.infinity() }
      is_last = left / speed <= until - age
      time = if is_last { left / speed } else { until - age }
      thread_time += time * F64(helpers + 1)
      (left, age) = (left - time * speed, age + time)
      if is_last { break }
    }

    run_times.push(age)
  }

  tail_time = run_times.sorted_by(time => time).last_items(slowest).sum() / F64(slowest)
  Forecast { tail_time, mean_threads: thread_time / run_times.sum() }
}

// Returns every row of up to `size` helpers whose ages are whole milliseconds from 1 to 12.
fn all_rows(size: Int) -> List<List<Duration>> {
  var rows: List<List<Duration>> = [[]], next = 0
  while next < rows.size {
    row = copy rows[next]
    next += 1
    if row.size == size { continue }
    for ms in (row.last() else 1ms).ms()..=12 { rows.push(row + [1ms * ms]) }
  }

  rows
}

type Milliseconds = Int where 1 <= it <= 14
type Tenths = Int where 5 <= it <= 45

test "no row that a search finds is better than the planned one, which keeps the budget" (
  durations: [Milliseconds; 4],
  speedups: [Tenths; 3],
  has_long_tail: Bool,
  is_sparing: Bool,
) {
  demand = Demand { durations: times(durations), speedups: speedups.map(n => F64(n) / 10.0) }
  slowest = if has_long_tail { 2 } else { 1 }
  budget = if is_sparing { 3.5 } else { 4.0 }
  table = plan(demand, 4, Goal { tail: F64(slowest) / 4.0, busy: budget / 4.0, earliest: 1ms })
  for at, ages in table.rows {
    load = at + 1
    planned = forecast(demand, ages, slowest)
    expect ages.size <= 4 - load and ages.all(age => age >= 1ms)
    expect F64(load) * planned.mean_threads <= budget + 1e-9
    for other in all_rows(4 - load) {
      rival = forecast(demand, other, slowest)

      // Each of the three ages may have been rounded up by a microsecond.
      if F64(load) * rival.mean_threads <= budget {
        expect planned.tail_time <= rival.tail_time + 3.0
      }
    }
  }
}

type FewThreads = Int where 1 <= it <= 9

test "any samples give a table within the budget, or are refused" (
  durations: List<Duration>,
  speedups: List<F64>,
  threads: FewThreads,
  goal: Goal,
) {
  demand = Demand {
    durations: durations.map(time => time.abs()),
    speedups: speedups.map(x => x.abs()),
  }

  table = plan(demand, threads, goal) catch _ {
    expect durations.is_empty() or speedups.any(x => x == 0.0 or not x.is_finite())
    return
  }

  if durations.all(time => time == 0s) { return }
  for at, ages in table.rows {
    busy = F64(at + 1) * forecast(demand, ages, 1).mean_threads
    expect busy <= max(goal.busy * F64(threads), F64(at + 1)) + 1e-6
  }
}

fn expect_plain_table(demand: Demand, threads: ThreadCount, goal: Goal) {
  expected = plain_planner.plan(demand, threads, goal) catch why {
    _ = plan(demand, threads, goal) catch other {
      expect other == why
      return
    }

    panic("the plain planner refuses this")
  }

  expect plan(demand, threads, goal) == expected
}

test "any input gives the plain planner's table or refusal" (
  demand: Demand,
  threads: FewThreads,
  goal: Goal,
) {
  expect_plain_table(demand, threads, goal)
}

// Some of these samples are short enough to be counted, and the largest have sums that round.
test "long-tailed samples give the plain planner's table" (seed: u16, threads: FewThreads) {
  var rng = random.new(seed)
  most_bits = [3, 6, 12, 60][rng.below(4)]
  demand = Demand {
    durations: List.filled_by(
      rng.between(1, 800),
      _ => 1us * rng.below(1 << rng.below(most_bits + 1)),
    ),
    speedups: List.filled_by(8, at => F64(at + 2).pow(0.6 + 0.4 * rng.float())),
  }

  goal = Goal {
    tail: [0.01, 0.3, 1.0][rng.below(3)],
    busy: [0.4, 0.8, 1.0][rng.below(3)],
    earliest: 1us * rng.below(8),
  }

  expect_plain_table(demand, threads, goal)
}

test "a busy service's samples give the plain planner's table" {
  set_time_limit(120s)
  var rng = random.new(1)
  durations = List.filled_by(20_000, _ => match rng.below(100) {
    0..=84 => 1us * rng.between(20, 240)
    85..=98 => 1us * rng.between(150, 2000)
    else => 1us * rng.between(5000, 80_000)
  })

  speedups = List.filled_by(23, at => F64(at + 2).pow(0.8))
  expect_plain_table(Demand { durations, speedups }, 24, Goal {})
}
