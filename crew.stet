// Keeps track of the threads that serve a pool: what each is on, and which have been stopped.
//
// A thread that a panic or a limit stops can't tell the pool so, since only cleanups run then, and
// none can name a port that was passed in. So the runtime rings a bell for it, and whoever is left
// has the pool look for it. A caller that's stopped has the same bell rung.

import tasks
import ./scheduler { Place }
import ./sleepers { Thread }

pub type Crew {
  // By each thread's number, which is used again once that thread has gone.
  members: List<Member?> = [],
  // A stop wakes one of the threads that sleep on this. It's made when it's first needed.
  stop_bell: tasks.Notify? = none,
}

type Member {
  unit: tasks.UnitId,
  at_stop: tasks.EndWake,
  post: Post? = none,
  is_canceled: Bool = false,
}

// Where a thread is on a request, and the wake that its stop would give that request's caller.
type Post { place: Place, at_stop: tasks.EndWake }

pub fn Crew.new() -> Crew { Crew {} }

// Takes in the thread that calls it, and returns its number and the bell that a stop rings.
pub fn Crew.join(edit self) -> (Thread, tasks.Notify) {
  stop_bell = @bell_for_stops()
  thread = @members.find_where(member => member is none) else @members.size
  if thread == @members.size { @members.push(none) }
  @members[thread] = Member { unit: tasks.current_unit(), at_stop: stop_bell.wake_one_at_end() }
  (thread, stop_bell)
}

// Has a stop of the unit of work that calls this wake a thread, until the result is canceled.
pub fn Crew.watch_caller(edit self) -> tasks.EndWake { @bell_for_stops().wake_one_at_end() }

fn Crew.bell_for_stops(edit self) -> tasks.Notify {
  bell = @stop_bell else tasks.Notify.new()
  @stop_bell = bell
  bell
}

pub fn Crew.remove(edit self, thread: Thread) {
  @end_turn(thread)
  @member(thread).at_stop.cancel()
  @members[thread] = none
}

// The thread itself has to call this. If it's stopped before `end_turn`, `caller` is rung, since
// there may be no other thread to see it.
pub fn Crew.begin_turn(edit self, thread: Thread, place: Place, caller: tasks.Notify) {
  proved require @place(thread) is none

  @member(thread).post = Post { place, at_stop: caller.wake_one_at_end() }
}

pub fn Crew.end_turn(edit self, thread: Thread) {
  if @member(thread).post.take() is some(post) { post.at_stop.cancel() }
}

pub fn Crew.is_empty(self) -> Bool { @members.all(member => member is none) }

pub fn Crew.place(self, thread: Thread) -> Place? {
  if @members.get(thread) is some(some(member)) { member.post?.place } else { none }
}

pub fn Crew.note_cancel(edit self, thread: Thread) { @member(thread).is_canceled = true }

pub fn Crew.is_canceled(self, thread: Thread) -> Bool {
  @members.get(thread) is some(some(member)) and member.is_canceled
}

pub fn Crew.is_stopped(self, thread: Thread) -> Bool {
  @members[thread] is some(member) and member.unit.has_ended()
}

fn Crew.member(self, thread: Thread) -> edit Member {
  @members[thread] else panic("a thread is in the crew until it's stopped or told to stop")
}

// Says, without the pool's lock, when it's worth looking for stopped threads and callers.
pub type Lookout { stops_seen: Int? }

pub fn Lookout.new() -> Lookout { Lookout { stops_seen: tasks.end_wake_count() } }

// This one uses no port until it's first asked, and so has news then.
pub fn Lookout.blank() -> Lookout { Lookout { stops_seen: none } }

// Whether a thread or a caller may have been stopped since the last call.
pub fn Lookout.has_news(edit self) -> Bool {
  before = replace(edit @stops_seen, tasks.end_wake_count())
  @stops_seen != before
}
