// Decides which slice a free thread takes next. It has no threads, clock or payloads of its own, so
// a test can drive it through any order of events.

import ./helper_table { Table }

pub type RequestId = Int
pub type SliceCount = Size where it >= 1

// A request's first thread stays until every slice is claimed. A helper leaves after each slice,
// and has to be admitted again for the next, which is what lets a newcomer in.
pub type Role = first | helper

// One thread's hold on one slice.
pub data Turn { request: RequestId, slice: Size, role: Role, began: MonotonicTime }

// How a request was run. `thread_time` adds up the time that its slices took.
pub data Run { started: MonotonicTime, thread_time: Duration, most_threads: Size }

// What a thread does once it has finished a slice. With `completes`, it's free too.
pub type After = continues(Turn) | leaves | completes(Run)

type Running { id: RequestId, slices: SliceCount, claimed: Size, threads: Size, run: Run }
  claim @threads >= 1 and @claimed <= @slices

pub type Scheduler {
  pub table: Table,
  // The newest ids, up to `next_id`. A withdrawn request leaves a `none`, so that an id always
  // gives a position. The front is never one.
  queue: Deque<SliceCount?> = Deque(),
  waiting: Size = 0,
  next_id: RequestId = 0,
  // Oldest first. Each has a thread on it, so there are few, and a scan beats an index.
  running: List<Running> = [],
}
  claim @waiting == @queue.count(place => place is not none)

pub fn Scheduler.new(take table: Table) -> Scheduler { Scheduler { table } }

pub fn Scheduler.load(self) -> Int { @waiting + @running.size }

pub fn Scheduler.add(edit self, slices: SliceCount) -> RequestId {
  @queue.push_back(slices)
  @waiting += 1
  @next_id += 1
  @next_id - 1
}

// Removes a request that hasn't started, and returns whether there was one.
pub fn Scheduler.withdraw(edit self, id: RequestId) -> Bool {
  edit place = @queue.get(id - @front_id()) else return false
  if place.take() is none { return false }
  @waiting -= 1
  @trim_queue()
  true
}

// Gives a free thread a slice. A newcomer comes first, and then the oldest request that may gain a
// helper, since that's the one on its way to the slowest response.
pub fn Scheduler.assign(edit self, now: MonotonicTime) -> Turn? {
  // While anyone waits, the front of the queue starts, on one thread, and nobody else gains one.
  claim if old @waiting > 0 {
    result == Turn { request: old @next_id - old @queue.size, slice: 0, role: :first, began: now }
      and @running.size == old @running.size + 1
      and @running[..old @running.size] == old @running
      and @running[old @running.size].threads == 1
  }

  // Otherwise a thread is turned away only if no request may gain a helper.
  claim if result is none {
    @running == old @running and every request in @running { not @may_gain_helper(request, now) }
  }

  // And it joins only a request that may, to take that request's next slice.
  claim if old @waiting == 0 and result is some(turn) {
    turn.role is :helper and any at, before in old @running {
      before.id == turn.request
        and (old self).may_gain_helper(before, now)
        and turn.slice == before.claimed
        and @running[at].claimed == before.claimed + 1
        and @running[at].threads == before.threads + 1
    }
  }

  if not @queue.is_empty() { return @start_next(now) }
  at = try @running.find_where(request => @open_places(request, now) > 0)
  edit request = @running[at]
  request.threads += 1
  request.run.most_threads = max(request.run.most_threads, request.threads)
  request.claim_slice(:helper, now)
}

// Records that a turn's slice is done. Each turn has to be handed back exactly once.
pub fn Scheduler.finish(edit self, turn: Turn, now: MonotonicTime) -> After {
  // Only `assign` adds a thread to a request, and a helper never goes on without asking it.
  claim @running.all(
    after => (old @running).any(before => before.id == after.id and before.threads >= after.threads)
  )
  claim if turn.role is :helper { result is not :continues(_) }

  // A first thread goes on to the next slice while there is one, and the last thread out completes.
  claim any at, before in old @running {
    before.id == turn.request
      and match result {
        :continues(next) => next.slice == before.claimed < before.slices
          and @running[at].claimed == before.claimed + 1
        :leaves => before.threads > 1 and @running[at].threads == before.threads - 1
        :completes(_) => before.threads == 1
      }
      and (turn.role is :helper or before.claimed == before.slices or result is :continues(_))
  }

  at = @running.find_where(request => request.id == turn.request)
    else panic("a request runs until all of its turns are handed back")
  edit request = @running[at]
  request.run.thread_time += now - turn.began
  if turn.role is :first and request.claimed < request.slices {
    return :continues(request.claim_slice(:first, now))
  }

  if request.threads == 1 { return :completes(@running.remove(at).run) }
  request.threads -= 1
  :leaves
}

// Returns how many free threads `assign` would find a slice for, if each newcomer took only one.
pub fn Scheduler.openings(self, now: MonotonicTime) -> Int {
  @waiting + @running.sum(request => @open_places(request, now))
}

// Returns when a running request may next gain a helper, unless something changes first. That's the
// distant future if none ever may.
pub fn Scheduler.next_helper_time(self) -> MonotonicTime {
  var soonest = MonotonicTime.distant_future()
  for request in @running {
    if request.claimed == request.slices { continue }
    age = @table.next_helper_age(@load(), request.threads - 1) else continue
    soonest = min(soonest, request.run.started + age)
  }

  soonest
}

// Returns how many more helpers a request may have now, and has slices for.
fn Scheduler.open_places(self, request: Running, now: MonotonicTime) -> Int {
  allowed = @table.helpers_allowed(@load(), now - request.run.started)
  max(min(allowed - (request.threads - 1), request.slices - request.claimed), 0)
}

fn Scheduler.start_next(edit self, now: MonotonicTime) -> Turn {
  id = @front_id()
  some(some(slices)) = @queue.pop_front() else panic("the front of the queue is a waiting request")
  @waiting -= 1
  @trim_queue()
  run = Run { started: now, thread_time: 0s, most_threads: 1 }
  @running.push(Running { id, slices, claimed: 1, threads: 1, run })
  Turn { request: id, slice: 0, role: :first, began: now }
}

fn Scheduler.front_id(self) -> RequestId { @next_id - @queue.size }

fn Scheduler.trim_queue(edit self) {
  while @queue.first() is some(none) { @queue.pop_front() }
}

fn Running.claim_slice(edit self, role: Role, now: MonotonicTime) -> Turn {
  require @claimed < @slices

  @claimed += 1
  Turn { request: @id, slice: @claimed - 1, role, began: now }
}

// The claims' own account of the table's rule. With one more helper, a request has as many helpers
// as it has threads now.
spec fn Scheduler.may_gain_helper(self, request: Running, now: MonotonicTime) -> Bool {
  load = @queue.count(place => place is not none) + @running.size
  request.claimed < request.slices
    and @table.allows(load, now - request.run.started, request.threads)
}
