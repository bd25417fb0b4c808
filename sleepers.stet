// Keeps track of the threads that have nothing to do, and decides which of them to wake.
//
// A helper falls due by the clock alone, while its request's threads may be deep in a long slice.
// So one sleeper sets an alarm for that time, and the others sleep until they're woken. While a
// pause keeps a request waiting, what's due is that request's wait limit instead.

pub type Thread = Size

// The alarm of a thread that sleeps until it's woken.
pub const no_alarm = MonotonicTime.distant_future()

type Sleeper { thread: Thread, alarm: MonotonicTime }

// The threads in `woken` are on their way, and haven't asked for a slice yet.
pub type Sleepers { asleep: List<Sleeper> = [], pub readonly woken: List<Thread> = [] }

pub fn Sleepers.new() -> Sleepers { Sleepers {} }

pub fn Sleepers.is_empty(self) -> Bool { @asleep.is_empty() }

// Puts a thread to sleep while the next helper is due at `due`, and returns the alarm to set.
pub fn Sleepers.lie_down(edit self, thread: Thread, due: MonotonicTime) -> MonotonicTime {
  // Some sleeper then has an alarm for that time or sooner, and it's this one only if none had.
  claim @asleep == old @asleep + [Sleeper { thread, alarm: result }] and @woken == old @woken
  claim @has_alarm_by(due)
  claim result == if (old self).has_alarm_by(due) { no_alarm } else { due }

  alarm = if @is_watched(due) { no_alarm } else { due }
  @asleep.push(Sleeper { thread, alarm })
  alarm
}

// Records that a thread is awake, whatever woke it.
pub fn Sleepers.get_up(edit self, thread: Thread) {
  claim @asleep == (old @asleep).filter(sleeper => sleeper.thread != thread)
  claim @woken == (old @woken).filter(other => other != thread)

  @asleep.retain(sleeper => sleeper.thread != thread)
  @woken.retain(other => other != thread)
}

// Returns a thread to wake, if one is needed to fill an opening or to set an alarm for `due`. Call
// it until it returns none.
pub fn Sleepers.next_to_wake(edit self, openings: Int, due: MonotonicTime) -> Thread? {
  // It stops only when nobody is left asleep, or no more threads are needed.
  claim (result is none) == (old self).are_enough_awake(openings, due)
  claim if result is none { self == old self }

  // A thread that it returns was asleep, and is now on its way. The others sleep on.
  claim if result is some(thread) {
    @woken == old @woken + [thread] and any at, sleeper in old @asleep {
      sleeper.thread == thread and @asleep == (old @asleep).without(at)
    }
  }

  // A thread that's on its way will set the alarm itself, or wake another to.
  if @woken.size >= openings and (not @woken.is_empty() or @is_watched(due)) { return none }

  // The latest to lie down has the warmest cache, but one that has an alarm is better left to it.
  if @asleep.is_empty() { return none }
  at = @asleep.find_last_where(sleeper => sleeper.alarm == no_alarm) else (@asleep.size - 1)
  thread = @asleep.remove(at).thread
  @woken.push(thread)
  thread
}

fn Sleepers.is_watched(self, due: MonotonicTime) -> Bool {
  due == no_alarm or @asleep.any(sleeper => sleeper.alarm <= due)
}

// Whether some sleeper's alarm rings by this time, if it ever comes.
pub spec fn Sleepers.has_alarm_by(self, time: MonotonicTime) -> Bool {
  time == no_alarm or any sleeper in @asleep { sleeper.alarm <= time }
}

// Whether a thread is down as on its way, or as asleep.
pub spec fn Sleepers.counts_on(self, thread: Thread) -> Bool {
  @woken.has(thread) or any sleeper in @asleep { sleeper.thread == thread }
}

pub spec fn Sleepers.sleeps_until(self, thread: Thread, alarm: MonotonicTime) -> Bool {
  @asleep.has(Sleeper { thread, alarm })
}

// Whether nobody sleeps, or else a thread is on its way to each opening and someone will see to the
// helper that's `due`.
pub spec fn Sleepers.are_enough_awake(self, openings: Int, due: MonotonicTime) -> Bool {
  @asleep.is_empty() or (@woken.size >= openings and (@woken.size > 0 or @has_alarm_by(due)))
}
