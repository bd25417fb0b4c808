type Work = Int where 0 <= it <= 12

// There are enough copies of each sample for some values to be counted, and some sorted.
test "samples give the answers that a sorted list of them would" (
  distinct: [Work; 6],
  copies: Work,
  quarters: u8,
) {
  work = List.filled(2 * copies + 1, copy distinct[..]).flatten().sorted()
  samples = Samples.of(work.reversed().map(micros => 1us * micros)) else panic("none is negative")
  mark = F64(quarters) / 4.0
  expect samples.longest() == F64(work[work.size - 1])
  expect samples.work_before(mark) == work.map(micros => min(F64(micros), mark)).sum()
  for count, micros in work.reversed() {
    expect samples.mark_passed_by(F64(count) + 0.5) == F64(micros)
  }
}

test "a negative duration is refused, among many or few" {
  expect Samples.of(List.filled(each(0, 100), 1us) + [-1us]) is none
}
