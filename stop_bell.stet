// Tells a pool, and those who use it, that a thread or a caller may have been stopped.
//
// A unit of work that a panic or a limit stops can't tell the pool so, since only cleanups run
// then, and none can name a port that was passed in. So the runtime rings a bell for it, and
// whoever is left has the pool look for it.

import tasks

// A pool is made without using a port, so these are made when the first unit of work is watched.
pub type StopBell { notify: tasks.Notify? = none, lookout: Lookout? = none }

pub fn StopBell.new() -> StopBell { StopBell {} }

// Has a stop of the unit of work that calls this ring the bell, until the result is canceled.
pub fn StopBell.watch(edit self) -> tasks.EndWake { @bell().wake_one_at_end() }

// Returns what an idle thread waits on. Each stop wakes one of them.
pub fn StopBell.bell(edit self) -> tasks.Notify {
  if @notify is some(bell) { return bell }
  bell = tasks.Notify.new()
  @notify = bell
  @lookout = Lookout.new()
  bell
}

// Whether it may have rung since the last call.
pub fn StopBell.has_news(edit self) -> Bool {
  edit lookout = @lookout else return false
  lookout.has_news()
}

// Says, without the pool's lock, when it's worth looking for stopped threads and callers.
pub type Lookout { stops_seen: Int }

pub fn Lookout.new() -> Lookout { Lookout { stops_seen: tasks.end_wake_count() } }

// Whether a thread or a caller may have been stopped since this was made or last asked.
pub fn Lookout.has_news(edit self) -> Bool {
  before = replace(edit @stops_seen, tasks.end_wake_count())
  @stops_seen != before
}
