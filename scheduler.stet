// Decides which slice a free thread takes next. It has no threads, clock or payloads of its own, so
// a test can drive it through any order of events.

import ./helper_table { Table }

pub type RequestId = Int
pub type SliceCount = Size where it >= 1

// A request's first thread stays until every slice is claimed. A helper leaves after each slice,
// and has to be admitted again for the next, which is what lets a newcomer in.
pub type Role = first | helper

// One thread's hold on one slice.
pub data Turn { request: RequestId, slice: Size, role: Role, began: MonotonicTime }

// How a request was run. `thread_time` adds up the time that its slices took.
pub data Run { started: MonotonicTime, thread_time: Duration, most_threads: Size }

// What a thread does once it has finished a slice. With `completes`, it's free too.
pub type After = continues(Turn) | leaves | completes(Run)

type Running { id: RequestId, slices: SliceCount, claimed: Size, threads: Size, run: Run }

pub type Scheduler {
  pub table: Table,
  // The newest ids, up to `next_id`. A withdrawn request leaves a `none`, so that an id always
  // gives a position. The front is never one.
  queue: Deque<SliceCount?> = Deque(),
  waiting: Size = 0,
  next_id: RequestId = 0,
  // Oldest first. Each has a thread on it, so there are few, and a scan beats an index.
  running: List<Running> = [],
}

pub fn Scheduler.new(take table: Table) -> Scheduler { Scheduler { table } }

pub fn Scheduler.load(self) -> Int { @waiting + @running.size }

pub fn Scheduler.add(edit self, slices: SliceCount) -> RequestId {
  @queue.push_back(slices)
  @waiting += 1
  @next_id += 1
  @next_id - 1
}

// Removes a request that hasn't started, and returns whether there was one.
pub fn Scheduler.withdraw(edit self, id: RequestId) -> Bool {
  edit place = @queue.get(id - @front_id()) else return false
  if place.take() is none { return false }
  @waiting -= 1
  @trim_queue()
  true
}

// Gives a free thread a slice. A newcomer comes first, and then the oldest request that may gain a
// helper, since that's the one on its way to the slowest response.
pub fn Scheduler.assign(edit self, now: MonotonicTime) -> Turn? {
  if not @queue.is_empty() { return @start_next(now) }
  at = try @running.find_where(request => @open_places(request, now) > 0)
  edit request = @running[at]
  request.threads += 1
  request.run.most_threads = max(request.run.most_threads, request.threads)
  request.claim_slice(:helper, now)
}

// Records that a turn's slice is done. Each turn has to be handed back exactly once.
pub fn Scheduler.finish(edit self, turn: Turn, now: MonotonicTime) -> After {
  at = @running.find_where(request => request.id == turn.request)
    else panic("a request runs until all of its turns are handed back")
  edit request = @running[at]
  request.run.thread_time += now - turn.began
  if turn.role is :first and request.claimed < request.slices {
    return :continues(request.claim_slice(:first, now))
  }

  request.threads -= 1
  if request.threads > 0 { :leaves } else { :completes(@running.remove(at).run) }
}

// Returns how many free threads `assign` would find a slice for, if each newcomer took only one.
pub fn Scheduler.openings(self, now: MonotonicTime) -> Int {
  @waiting + @running.sum(request => @open_places(request, now))
}

// Returns when a running request may next gain a helper, unless something changes first. That's the
// distant future if none ever may.
pub fn Scheduler.next_helper_time(self) -> MonotonicTime {
  var soonest = MonotonicTime.distant_future()
  for request in @running {
    if request.claimed == request.slices { continue }
    age = @table.next_helper_age(@load(), request.threads - 1) else continue
    soonest = min(soonest, request.run.started + age)
  }

  soonest
}

// Returns how many more helpers a request may have now, and has slices for.
fn Scheduler.open_places(self, request: Running, now: MonotonicTime) -> Int {
  allowed = @table.helpers_allowed(@load(), now - request.run.started)
  max(min(allowed - (request.threads - 1), request.slices - request.claimed), 0)
}

fn Scheduler.start_next(edit self, now: MonotonicTime) -> Turn {
  id = @front_id()
  some(some(slices)) = @queue.pop_front() else panic("the front of the queue is a waiting request")
  @waiting -= 1
  @trim_queue()
  run = Run { started: now, thread_time: 0s, most_threads: 1 }
  @running.push(Running { id, slices, claimed: 1, threads: 1, run })
  Turn { request: id, slice: 0, role: :first, began: now }
}

fn Scheduler.front_id(self) -> RequestId { @next_id - @queue.size }

fn Scheduler.trim_queue(edit self) {
  while @queue.first() is some(none) { @queue.pop_front() }
}

fn Running.claim_slice(edit self, role: Role, now: MonotonicTime) -> Turn {
  @claimed += 1
  Turn { request: @id, slice: @claimed - 1, role, began: now }
}
