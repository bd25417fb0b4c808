// Answers the planner's questions about the sample durations, as if they were sorted. Work is time
// on one thread, in microseconds, and a mark is an amount of it.
//
// Most of a large set of samples are short, and repeat the same few values. So those are only
// counted, and just the rest are copied and sorted.

import sorted/numbers

// The short samples' sums stay exact as floats, and their counts stay in the cache.
const most_counted_values = 1 << 16

// The long samples have a running total for each group of this many.
const group_size = 8

pub type Samples {
  pub readonly size: Size,
  // `under[work]` tallies the samples that are less than `work`. The last is of all the short ones.
  under: List<Tally>,
  // The others, in rising order.
  long: List<Int>,
  // `totals[group]` adds up every sample before that group of the long ones.
  totals: List<F64>,
}

data Tally { count: Size, total: F64 }

// Returns none if a duration is negative.
pub fn Samples.of(durations: [Duration]) -> Samples? {
  values = min(durations.size / 16, most_counted_values)
  var under = List.filled(values + 1, Tally { count: 0, total: 0.0 }), long = List<Int>()
  for duration in durations {
    work = duration.micros()
    if 0 <= work < values { under[work].count += 1 } else { long.push(work) }
  }

  numbers.sort_ints(edit long)
  if long.first() is some(least) and least < 0 { return none }

  var count = 0, total = 0.0
  for work, edit tally in under {
    here = replace(edit tally, Tally { count, total }).count
    count += here
    total += F64(here * work)
  }

  var totals = List<F64>()
  totals.reserve_exact(long.size / group_size + 1)
  totals.push(total)
  for at, work in long {
    total += F64(work)
    if (at + 1) % group_size == 0 { totals.push(total) }
  }

  Samples { size: durations.size, under, long, totals }
}

pub fn Samples.longest(self) -> F64 { @work_at(@size - 1) }

// Returns the work that all of the samples do before they reach a mark.
pub fn Samples.work_before(self, mark: F64) -> F64 {
  shorter = @tally_under(mark)
  shorter.total + mark * F64(@size - shorter.count)
}

// Returns the earliest mark that at most `count` samples go past.
pub fn Samples.mark_passed_by(self, count: F64) -> F64 {
  if count >= F64(@size) { return 0.0 }
  @work_at(@size - 1 - (count.floor().to_int() else panic("the count is under the size")))
}

fn Samples.short_count(self) -> Int { @size - @long.size }

// Returns the sample that has this position in rising order.
fn Samples.work_at(self, rank: Int) -> F64 {
  if rank >= @short_count() { return F64(@long[rank - @short_count()]) }
  F64(@under.partition_point(tally => tally.count <= rank) - 1)
}

fn Samples.tally_under(self, mark: F64) -> Tally {
  if mark <= F64(@under.size - 1) {
    return @under[mark.ceil().to_int() else panic("a mark is a number")]
  }

  end = @long.partition_point(work => F64(work) < mark)
  var total = @totals[end / group_size]
  for work in @long[end - end % group_size..end] { total += F64(work) }
  Tally { count: @short_count() + end, total }
}
