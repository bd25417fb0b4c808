// Keeps track of the threads that serve a pool, and of which have been stopped.
//
// A thread that a panic or a limit stops can't tell the pool so, since only cleanups run then, and
// none can name a port that was passed in. So the runtime rings a bell for it, and whoever is left
// has the pool look for it.

import tasks
import ./sleepers { Thread }

pub type Crew {
  // By each thread's number, which is used again once that thread has gone.
  members: List<Member?> = [],
  // A stop wakes one of the threads that sleep on this. The first thread to join makes it.
  stop_bell: tasks.Notify? = none,
}

type Member { unit: tasks.UnitId, at_stop: tasks.EndWake }

pub fn Crew.new() -> Crew { Crew {} }

// Takes in the thread that calls it, and returns its number and the bell that a stop rings.
pub fn Crew.join(edit self) -> (Thread, tasks.Notify) {
  stop_bell = @stop_bell else tasks.Notify.new()
  @stop_bell = stop_bell
  thread = @members.find_where(member => member is none) else @members.size
  if thread == @members.size { @members.push(none) }
  @members[thread] = Member { unit: tasks.current_unit(), at_stop: stop_bell.wake_one_at_end() }
  (thread, stop_bell)
}

pub fn Crew.remove(edit self, thread: Thread) {
  if @members[thread].take() is some(member) { member.at_stop.cancel() }
}

pub fn Crew.is_stopped(self, thread: Thread) -> Bool {
  @members[thread] is some(member) and member.unit.has_ended()
}

// Says, without the pool's lock, when it's worth looking for stopped threads.
pub type Lookout { stops_seen: Int }

pub fn Lookout.new() -> Lookout { Lookout { stops_seen: tasks.end_wake_count() } }

// Whether a thread may have been stopped since the last call.
pub fn Lookout.has_news(edit self) -> Bool {
  before = replace(edit @stops_seen, tasks.end_wake_count())
  @stops_seen != before
}
