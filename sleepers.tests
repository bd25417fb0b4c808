fn at(time: Duration) -> MonotonicTime { MonotonicTime.distant_past() + time }

fn Sleepers.all_to_wake(edit self, openings: Int, due: MonotonicTime) -> List<Thread> {
  var threads = List<Thread>()
  while @next_to_wake(openings, due) is some(thread) { threads.push(thread) }
  threads
}

fn three_asleep() -> Sleepers {
  var sleepers = Sleepers.new()
  for thread in 0..3 { _ = sleepers.lie_down(thread, no_alarm) }
  sleepers
}

test "one thread is woken for each opening, and only once" {
  var sleepers = three_asleep()
  expect sleepers.all_to_wake(0, no_alarm).is_empty()
  expect sleepers.all_to_wake(2, no_alarm) == [2, 1]
  expect sleepers.all_to_wake(2, no_alarm).is_empty()
  expect sleepers.all_to_wake(9, no_alarm) == [0]
}

test "a thread is woken to set an alarm, unless an earlier one is set" {
  var sleepers = three_asleep()
  expect sleepers.all_to_wake(0, at(5ms)) == [2]
  sleepers.get_up(2)
  expect sleepers.lie_down(2, at(5ms)) == at(5ms)
  expect sleepers.all_to_wake(0, at(6ms)).is_empty()
  expect sleepers.all_to_wake(0, at(4ms)) == [1]
}

test "only one thread sets an alarm for the same time" {
  var sleepers = Sleepers.new()
  expect sleepers.lie_down(0, at(5ms)) == at(5ms)
  expect sleepers.lie_down(1, at(5ms)) == no_alarm
}

test "when a thread that had the alarm gets up, another takes it over" {
  var sleepers = three_asleep()
  _ = sleepers.lie_down(3, at(5ms))
  sleepers.get_up(3)
  expect sleepers.all_to_wake(0, at(9ms)) == [2]
}
