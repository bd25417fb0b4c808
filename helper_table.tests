fn sample() -> Table { Table { rows: [[1ms, 1ms, 5ms], [], [20ms]] } }

fn allowed(load: Load, age: Duration) -> Size { sample().helpers_allowed(load, age) }

test allowed {
  1, 999us => 0
  1, 1ms   => 2
  1, 5ms   => 3
  1, 24h   => 3
  2, 24h   => 0
  3, 19ms  => 0
  3, 20ms  => 1
  4, 24h   => 0
}

test "the next helper is due at the first age that allows one more" (
  load: u8,
  helpers: u8,
  age: Duration,
) {
  few = Int(helpers) % 5
  some_load = Int(load) % 5 + 1
  is_due = sample().next_helper_age(some_load, few) is some(due) and due <= age
  expect is_due == (allowed(some_load, age) > few)
}

test "a row's ages can't be negative or out of order" {
  expect Ages.of([2ms, 1ms]) is none
  expect Ages.of([-1us]) is none
  expect Ages.of([0s, 0s]) is not none
}

test "a table prints a line for each load" {
  expect "{sample()}".lines() == [
    "load 1: helpers at 1ms, 1ms, 5ms",
    "load 2: no helpers",
    "load 3: helpers at 20ms",
    "load 4 or more: no helpers",
  ]
}

test "a table with no rows prints that no load has helpers" {
  expect "{Table { rows: [] }}" == "load 1 or more: no helpers"
}
