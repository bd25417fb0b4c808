// Keeps track of the threads that serve a pool: what each is on, and which have been stopped.

import tasks
import ./scheduler { Place }
import ./sleepers { Thread }

// By each thread's number, which is used again once that thread has gone.
pub type Crew { members: List<Member?> = [] }

type Member {
  unit: tasks.UnitId,
  at_stop: tasks.EndWake,
  post: Post? = none,
  is_canceled: Bool = false,
}

// Where a thread is on a request, and the wake that its stop would give that request's caller.
type Post { place: Place, at_stop: tasks.EndWake }

pub fn Crew.new() -> Crew { Crew {} }

// Takes in the thread that calls it, and returns its number. `at_stop` is canceled when it leaves.
pub fn Crew.join(edit self, take at_stop: tasks.EndWake) -> Thread {
  thread = @members.find_where(member => member is none) else @members.size
  if thread == @members.size { @members.push(none) }
  @members[thread] = Member { unit: tasks.current_unit(), at_stop }
  thread
}

pub fn Crew.remove(edit self, thread: Thread) {
  @end_turn(thread)
  @member(thread).at_stop.cancel()
  @members[thread] = none
}

// The thread itself has to call this. If it's stopped before `end_turn`, `caller` is rung, since
// there may be no other thread to see it.
pub fn Crew.begin_turn(edit self, thread: Thread, place: Place, caller: tasks.Notify) {
  proved require @place(thread) is none

  @member(thread).post = Post { place, at_stop: caller.wake_one_at_end() }
}

pub fn Crew.end_turn(edit self, thread: Thread) {
  if @member(thread).post.take() is some(post) { post.at_stop.cancel() }
}

pub fn Crew.is_empty(self) -> Bool { @members.all(member => member is none) }

pub fn Crew.place(self, thread: Thread) -> Place? {
  if @members.get(thread) is some(some(member)) { member.post?.place } else { none }
}

pub fn Crew.note_cancel(edit self, thread: Thread) { @member(thread).is_canceled = true }

pub fn Crew.is_canceled(self, thread: Thread) -> Bool {
  @members.get(thread) is some(some(member)) and member.is_canceled
}

pub fn Crew.is_stopped(self, thread: Thread) -> Bool {
  @members[thread] is some(member) and member.unit.has_ended()
}

fn Crew.member(self, thread: Thread) -> edit Member {
  @members[thread] else panic("a thread is in the crew until it's stopped or told to stop")
}
