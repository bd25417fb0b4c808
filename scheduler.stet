// Decides which slice a free thread takes next. It has no threads, clock or payloads of its own, so
// a test can drive it through any order of events.

import ./helper_table { Table }

pub type RequestId = Int
pub type SliceCount = Size where it >= 1

// Where the scheduler keeps a running request. It's used again once that request completes.
pub type Seat = Size

// A request's first thread stays until every slice is claimed. A helper has to be admitted again
// for each slice, which is what lets a newcomer in.
pub type Role = first | helper

// One thread's stay on a request, which begins with `slice`.
pub data Turn { request: RequestId, seat: Seat, slice: Size, role: Role, began: MonotonicTime }

// How a request was run. `thread_time` adds up the time that its turns took.
pub data Run { started: MonotonicTime, thread_time: Duration, most_threads: Size }

// Each slice writes to `claimed`, so the padding keeps two requests out of one cache line.
type Running {
  id: RequestId,
  slices: SliceCount,
  claimed: Size,
  threads: Size,
  run: Run,
  padding: [Int; 9] = [0; 9],
}
  claim @threads >= 1 and @claimed <= @slices

pub type Scheduler {
  pub table: Table,
  // The newest ids, up to `next_id`. A withdrawn request leaves a `none`, so that an id always
  // gives a position. The front is never one.
  queue: Deque<SliceCount?> = Deque(),
  waiting: Size = 0,
  next_id: RequestId = 0,
  seats: List<Running> = [],
  // The seats that are taken, oldest first. Each has a thread on it, so there are few.
  running: List<Seat> = [],
  vacant: List<Seat> = [],
}
  claim @waiting == @queue.count(place => place is not none)
  claim every at, seat in @running { seat < @seats.size and not @running[..at].has(seat) }
  claim every at, seat in @vacant {
    seat < @seats.size and not @running.has(seat) and not @vacant[..at].has(seat)
  }

pub fn Scheduler.new(take table: Table) -> Scheduler { Scheduler { table } }

pub fn Scheduler.load(self) -> Int { @waiting + @running.size }

pub fn Scheduler.add(edit self, slices: SliceCount) -> RequestId {
  @queue.push_back(slices)
  @waiting += 1
  @next_id += 1
  @next_id - 1
}

pub fn Scheduler.is_waiting(self, id: RequestId) -> Bool {
  @queue.get(id - @front_id()) is some(some(_))
}

// Removes a request that hasn't started, and returns whether there was one.
pub fn Scheduler.withdraw(edit self, id: RequestId) -> Bool {
  edit place = @queue.get(id - @front_id()) else return false
  if place.take() is none { return false }
  @waiting -= 1
  @trim_queue()
  true
}

// Gives a free thread a slice. A newcomer comes first, and then the oldest request that may gain a
// helper, since that's the one on its way to the slowest response.
pub fn Scheduler.assign(edit self, now: MonotonicTime) -> Turn? {
  // While anyone waits, the front of the queue starts, on one thread, and nobody else gains one.
  claim if old @waiting > 0 {
    result is some(turn)
      and turn == Turn {
        request: old @next_id - old @queue.size,
        seat: turn.seat,
        slice: 0,
        role: :first,
        began: now,
      }
      and @running == old @running + [turn.seat]
      and @seats[turn.seat].threads == 1
      and every seat in old @running { @seats[seat] == old @seats[seat] }
  }

  // Otherwise a thread is turned away only if no request may gain a helper.
  claim if result is none {
    @running == old @running and @seats == old @seats and every seat in @running {
      not @may_have_helper(@seats[seat], @seats[seat].threads, now)
    }
  }

  // And it joins only a request that may, to take that request's next slice.
  claim if old @waiting == 0 and result is some(turn) {
    before = old @seats[turn.seat]
    turn.role is :helper
      and (old @running).has(turn.seat)
      and before.id == turn.request
      and (old self).may_have_helper(before, before.threads, now)
      and turn.slice == before.claimed
      and @seats[turn.seat].claimed == before.claimed + 1
      and @seats[turn.seat].threads == before.threads + 1
  }

  if not @queue.is_empty() { return @start_next(now) }
  at = try @running.find_where(seat => @open_places(@seats[seat], now) > 0)
  seat = @running[at]
  edit request = @seats[seat]
  request.threads += 1
  request.run.most_threads = max(request.run.most_threads, request.threads)
  request.claimed += 1
  Turn { request: request.id, seat, slice: request.claimed - 1, role: :helper, began: now }
}

// Gives a request's first thread its next slice, while there is one.
pub fn Scheduler.next_slice(edit self, seat: Seat) -> Size? {
  claim (result is none) == (old @seats[seat].claimed == old @seats[seat].slices)
  claim @dealt(old self, seat, result)

  edit request = @seats[seat]
  if request.claimed == request.slices { return none }
  request.claimed += 1
  request.claimed - 1
}

// Gives a helper its request's next slice, if that's what it would get by leaving and asking again.
pub fn Scheduler.next_helper_slice(edit self, seat: Seat, now: MonotonicTime) -> Size? {
  // A helper goes on only while nobody waits, and the table allows all of the request's helpers.
  claim if result is not none {
    helpers = old @seats[seat].threads - 1
    old @waiting == 0 and (old self).may_have_helper(old @seats[seat], helpers, now)
  }

  claim @dealt(old self, seat, result)

  if @waiting > 0 { return none }
  if not (1 <= @seats[seat].threads - 1 <= @helpers_allowed(@seats[seat], now)) { return none }
  for older in @running {
    if older == seat { break }
    if @open_places(@seats[older], now) > 0 { return none }
  }

  @next_slice(seat)
}

// Ends a turn whose slices are done, and returns how the request ran if that completes it. Each
// turn has to be ended exactly once.
pub fn Scheduler.leave(edit self, turn: Turn, now: MonotonicTime) -> Run? {
  // A first thread stays until every slice is claimed.
  require turn.role is :helper or @seats[turn.seat].claimed == @seats[turn.seat].slices

  // The last thread out completes the request, and nobody gains a thread.
  claim (result is not none) == (old @seats[turn.seat].threads == 1)
  claim if result is none {
    @seats[turn.seat].threads == old @seats[turn.seat].threads - 1
  }

  claim every seat, before in old @seats { @seats[seat].threads <= before.threads }

  edit request = @seats[turn.seat]
  request.run.thread_time += now - turn.began
  if request.threads > 1 {
    request.threads -= 1
    return none
  }

  at = @running.find(turn.seat) else panic("a request runs until all of its turns have ended")
  @vacant.push(@running.remove(at))
  request.run
}

// Returns how many free threads `assign` would find a slice for, if each newcomer took only one.
pub fn Scheduler.openings(self, now: MonotonicTime) -> Int {
  @waiting + @running.sum(seat => @open_places(@seats[seat], now))
}

// Returns when a running request may next gain a helper, unless something changes first. That's the
// distant future if none ever may.
pub fn Scheduler.next_helper_time(self) -> MonotonicTime {
  var soonest = MonotonicTime.distant_future()
  for seat in @running {
    request = @seats[seat]
    if request.claimed == request.slices { continue }
    age = @table.next_helper_age(@load(), request.threads - 1) else continue
    soonest = min(soonest, request.run.started + age)
  }

  soonest
}

// Returns how many more helpers a request may have now, and has slices for.
fn Scheduler.open_places(self, request: Running, now: MonotonicTime) -> Int {
  allowed = @helpers_allowed(request, now)
  max(min(allowed - (request.threads - 1), request.slices - request.claimed), 0)
}

fn Scheduler.helpers_allowed(self, request: Running, now: MonotonicTime) -> Size {
  @table.helpers_allowed(@load(), now - request.run.started)
}

fn Scheduler.start_next(edit self, now: MonotonicTime) -> Turn {
  id = @front_id()
  some(some(slices)) = @queue.pop_front() else panic("the front of the queue is a waiting request")
  @waiting -= 1
  @trim_queue()
  run = Run { started: now, thread_time: 0s, most_threads: 1 }
  request = Running { id, slices, claimed: 1, threads: 1, run }
  seat = @vacant.pop() else @seats.size
  if seat == @seats.size { @seats.push(request) } else { @seats[seat] = request }
  @running.push(seat)
  Turn { request: id, seat, slice: 0, role: :first, began: now }
}

fn Scheduler.front_id(self) -> RequestId { @next_id - @queue.size }

fn Scheduler.trim_queue(edit self) {
  while @queue.first() is some(none) { @queue.pop_front() }
}

// The claims' own account of the table's rule: whether a request has a slice left for a helper, and
// may have this many helpers.
spec fn Scheduler.may_have_helper(
  self,
  request: Running,
  helpers: Int,
  now: MonotonicTime,
) -> Bool {
  load = @queue.count(place => place is not none) + @running.size
  request.claimed < request.slices and @table.allows(load, now - request.run.started, helpers)
}

// Whether the only change since `before` is that `slice`, if there is one, was claimed as the next
// slice of the request in `seat`.
spec fn Scheduler.dealt(self, before: Scheduler, seat: Seat, slice: Size?) -> Bool {
  @running == before.running
    and @seats.size == before.seats.size
    and (slice is none or slice == before.seats[seat].claimed)
    and every at, request in before.seats {
      @seats[at].threads == request.threads
        and @seats[at].claimed == request.claimed + Int(at == seat and slice is not none)
    }
}
