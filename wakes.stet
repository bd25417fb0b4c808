// The bells that a method of the pool leaves its caller to ring, once the lock is free. A thread
// that's woken often takes the core of the one that woke it, and if that one held the lock, all
// would wait.

import tasks

// The only way to be rid of these is to ring them.
pub unique type Wakes { pub readonly bells: List<tasks.Notify> } must finish

pub fn Wakes.new() -> Wakes { Wakes { bells: [] } }

pub fn Wakes.add(edit self, bell: tasks.Notify) { @bells.push(bell) }

// Call this straight after the method that returned these. A limit then can't stop the caller
// before the cleanup is in place.
pub fn Wakes.ring(take self) {
  Wakes { bells } = take self
  if bells.is_empty() { return }
  owed = OwedWakes { bells }
  _ = take owed
}

// For a method that has no caller of ours to leave them to.
pub fn Wakes.ring_under_lock(take self) {
  Wakes { bells } = take self
  ring_all(bells)
}

// As a cleanup, a bell is rung even if a limit stops the caller just after its change.
unique type OwedWakes { bells: List<tasks.Notify> } cleanup ring_all(bells)

fn ring_all(bells: [tasks.Notify]) {
  for bell in bells { bell.wake_all() }
}
