// Decides which slice a free thread takes next. It has no threads, clock or payloads of its own, so
// a test can drive it through any order of events.

import ./allowance { Allowance }
import ./helper_table { Table }

pub type RequestId = Int
pub type SliceCount = Size where it >= 1

// What a request brings to the queue.
pub data Terms { slices: SliceCount, allowance: Allowance = :by_table }

// A request that's in the queue. It may start only before it `expires`.
pub data Waiting { terms: Terms, expires: MonotonicTime? }

// Where the scheduler keeps a running request. It's used again once that request completes.
pub type Seat = Size

// A request's first thread stays until every slice is claimed. A helper has to be admitted again
// for each slice, which is what lets a newcomer in.
pub type Role = first | helper

// One thread's stay on a request, and the slice that it's at. Only the scheduler can make a turn or
// end one, and none can be copied or dropped. So a thread can't change its role, leave twice, or go
// off without leaving.
pub unique type Turn {
  pub readonly request: RequestId,
  pub readonly seat: Seat,
  pub readonly slice: Size,
  pub readonly role: Role,
  began: MonotonicTime,
  // Every slice that this turn has been given, ending with `slice`.
  pub readonly dealt: ProofOnly<List<Size>>,
} must finish

fn Turn.new(request: RequestId, seat: Seat, slice: Size, role: Role, began: MonotonicTime) -> Turn {
  Turn { request, seat, slice, role, began, dealt: proof_only([slice]) }
}

// What's left to know of a turn once its thread has been stopped, and the turn lost with it.
pub data Place { request: RequestId, seat: Seat, role: Role }

pub fn Turn.place(self) -> Place { Place { request: @request, seat: @seat, role: @role } }

// A slice that has been claimed for a turn. The only way to be rid of it is to move on to it.
pub unique type NextSlice { pub readonly slice: Size } must finish

pub fn Turn.move_to(edit self, take next: NextSlice) {
  NextSlice { slice } = take next
  @slice = slice
  @dealt = proof_only(@dealt + [slice])
}

pub spec fn Turn.times_given(self, slice: Int) -> Int { @dealt.count(given => given == slice) }

// What becomes of a thread when its turn ends.
pub type Exit = continues(Turn) | leaves | completes(Run)

// How a request was run. `thread_time` adds up the time that its turns took.
pub data Run { started: MonotonicTime, thread_time: Duration, most_threads: Size }

// Each slice writes to `claimed`, so the padding keeps two requests out of one cache line.
pub type Running {
  pub readonly id: RequestId,
  pub readonly slices: SliceCount,
  allowance: Allowance,
  pub readonly claimed: Size,
  pub readonly has_first: Bool,
  pub readonly helpers: Size,
  run: Run,
  padding: [Int; 8] = [0; 8],
}
  claim 1 <= @claimed <= @slices
  // A request has its first thread for as long as a slice is unclaimed.
  claim @has_first or @claimed == @slices

spec fn Running.terms(self) -> Terms { Terms { slices: @slices, allowance: @allowance } }

spec fn Running.threads(self) -> Int { Int(@has_first) + @helpers }

pub type Scheduler {
  pub table: Table,
  // While this is set, no request starts.
  pub is_paused: Bool = false,
  // The newest ids, up to `next_id`. A withdrawn request leaves a `none`, so that an id always
  // gives a position. The front is never one.
  queue: Deque<Waiting?> = Deque(),
  pub readonly waiting: Size = 0,
  pub readonly next_id: RequestId = 0,
  pub readonly seats: List<Running> = [],
  // The seats that are taken, oldest first. Each has a thread on it, so there are few.
  pub readonly running: List<Seat> = [],
  vacant: List<Seat> = [],
}
  claim @waiting == @queue.count(place => place is not none)
  claim @queue.first() is not some(none)
  claim every at, seat in @running { seat < @seats.size and not @running[..at].has(seat) }
  claim every seat, request in @seats { @running.has(seat) == (request.threads() > 0) }
  claim every at, seat in @vacant {
    seat < @seats.size and not @running.has(seat) and not @vacant[..at].has(seat)
  }
  // Requests started in the order that they came, so no two have the same id.
  claim every at, seat in @running {
    @seats[seat].id < @next_id - @queue.size
      and every older in @running[..at] { @seats[older].id < @seats[seat].id }
  }

pub fn Scheduler.new(take table: Table) -> Scheduler { Scheduler { table } }

pub fn Scheduler.load(self) -> Int {
  claim result == @request_count()

  @waiting + @running.size
}

pub fn Scheduler.add(edit self, terms: Terms, expires: MonotonicTime? = none) -> RequestId {
  // It waits behind all the others, under an id that's never been used.
  claim result == old @next_id and @next_id == result + 1
  claim every id: RequestId {
    @queued(id) == if id == result { Waiting { terms, expires } } else { (old self).queued(id) }
  }

  claim @running == old @running and @seats == old @seats and @has_same_settings(old self)

  @queue.push_back(Waiting { terms, expires })
  @waiting += 1
  @next_id += 1
  @next_id - 1
}

pub fn Scheduler.is_waiting(self, id: RequestId) -> Bool {
  claim result == (@queued(id) is not none)

  @queue.get(id - @front_id()) is some(some(_))
}

// Whether a pause is keeping a request waiting. A free thread then has nothing to do, since nobody
// gains a helper while a request lacks its first thread.
pub fn Scheduler.is_held(self) -> Bool { @is_paused and @waiting > 0 }

// Whether a request is waiting, and has reached its wait limit.
pub fn Scheduler.is_overdue(self, id: RequestId, now: MonotonicTime) -> Bool {
  claim result == @is_too_late_for(id, now)

  @queue.get(id - @front_id()) is some(some(request))
    and request.expires is some(end)
    and end <= now
}

// Returns the earliest request that's waiting.
pub fn Scheduler.front(self) -> RequestId? {
  claim if result is some(id) { @queued(id) is not none } else { @waiting == 0 }

  if @queue.is_empty() { none } else { @front_id() }
}

// Returns the earliest request that's waiting, if it's too late for it to start.
pub fn Scheduler.overdue_front(self, now: MonotonicTime) -> RequestId? {
  if @is_overdue(@front_id(), now) { @front_id() } else { none }
}

// Returns when the earliest request that's waiting reaches its wait limit, if it has one.
pub fn Scheduler.front_expiry(self) -> MonotonicTime? {
  claim every now: MonotonicTime {
    @front_may_start(now) == not (result is some(end) and end <= now)
  }

  if @queue.first() is some(some(request)) { request.expires } else { none }
}

// Removes a request that hasn't started, and returns whether there was one.
pub fn Scheduler.withdraw(edit self, id: RequestId) -> Bool {
  claim result == ((old self).queued(id) is not none)
  claim @has_same_queue_but(id, old self) and @waiting == old @waiting - Int(result)
  claim @running == old @running and @seats == old @seats

  if not @is_waiting(id) { return false }
  at = id - @front_id()
  @queue[at] = none
  @waiting -= 1

  // Without this step, the count takes a long search to prove.
  prove @queue.items() == (old @queue).items().with_item_at(at, none)
  trim(edit @queue)
  true
}

// Gives a free thread a slice. A newcomer comes first, and then the oldest request that may gain a
// helper, since that's the one on its way to the slowest response.
pub fn Scheduler.assign(edit self, now: MonotonicTime) -> Turn? {
  proved require @front_may_start(now)

  // While anyone waits in a pause, nobody starts or gains a thread.
  claim if old @waiting > 0 and old @is_paused { result is none }

  // While anyone waits otherwise, the earliest of them starts, and nobody else gains a thread.
  claim if old @waiting > 0 and not old @is_paused {
    result is some(turn)
      and turn.role is :first
      and (every id: RequestId { id >= turn.request or (old self).queued(id) is none })
      and @has_same_queue_but(turn.request, old self)
      and @running == old @running + [turn.seat]
      and every seat in old @running { @seats[seat] == old @seats[seat] }
  }

  // Its seat has its id and its slice count, one thread at its first slice, and an age of zero. It
  // hadn't reached its wait limit.
  claim if old @waiting > 0 and result is some(turn) {
    request = @seats[turn.seat]
    request.id == turn.request
      and (old self).queued(turn.request) is some(was)
      and was.terms == request.terms()
      and was.may_start(now)
      and request.has_first
      and request.helpers == 0
      and turn.slice == 0
      and turn.dealt == [0]
      and request.claimed == 1
      and request.run.started == now
  }

  // If nobody waits, a thread is turned away only if no request may gain a helper.
  claim if result is none {
    identical(self, old self) and (@waiting > 0 or not @wants_helper(now))
  }

  // And it joins the oldest request that may, to take that request's next slice.
  claim if old @waiting == 0 and result is some(turn) {
    turn.role is :helper
      and (old @running).has(turn.seat)
      and (old self).may_gain_helper(turn.seat, now)
      and turn.is_on(turn.seat, old @seats[turn.seat])
      and every seat in old @running {
        (old @seats)[seat].id >= turn.request or not (old self).may_gain_helper(seat, now)
      }
  }

  // That request gains one helper, and nothing else changes.
  claim if old @waiting == 0 and result is some(turn) {
    before = old @seats[turn.seat]
    after = @seats[turn.seat]
    after.is_same_request(before)
      and after.claimed == before.claimed + 1
      and after.has_first
      and after.helpers == before.helpers + 1
      and @has_same_queue(old self)
      and @running == old @running
      and @has_same_seats_but(turn.seat, old self)
  }

  if @is_held() { return none }
  if not @queue.is_empty() { return @start_next(now) }
  at = try @running.find_where(seat => @open_places(@seats[seat], now) > 0)
  seat = @running[at]
  edit request = @seats[seat]
  request.helpers += 1
  request.run.most_threads = max(request.run.most_threads, request.helpers + 1)
  request.claimed += 1
  Turn.new(request.id, seat, request.claimed - 1, :helper, now)
}

// Claims a first thread's next slice, if its request has one left.
pub fn Scheduler.next_slice(edit self, turn: Turn) -> NextSlice? {
  // This applies no table, so no helper may call it.
  proved require turn.role is :first
  spec before = old @seats[turn.seat]

  claim (result is not none) == (before.claimed < before.slices)
  claim @has_dealt(result, turn.seat, old self)

  @deal(turn.seat)
}

// Claims a helper's next slice, if that's what it would get by leaving and asking again.
pub fn Scheduler.next_helper_slice(edit self, turn: Turn, now: MonotonicTime) -> NextSlice? {
  spec before = old @seats[turn.seat]

  // A helper goes on only while nobody waits, and the table allows all of the request's helpers.
  claim if result is not none {
    old @waiting == 0 and (old self).may_have_helper(before, before.helpers, now)
  }

  claim @has_dealt(result, turn.seat, old self)

  request = @seats[turn.seat]
  if @waiting > 0 or not (1 <= request.helpers <= @helpers_allowed(request, now)) { return none }
  for older in @running {
    if older == turn.seat { break }
    if @open_places(@seats[older], now) > 0 { return none }
  }

  @deal(turn.seat)
}

fn Scheduler.deal(edit self, seat: Seat) -> NextSlice? {
  edit request = @seats[seat]
  if request.claimed == request.slices { return none }
  request.claimed += 1
  NextSlice { slice: request.claimed - 1 }
}

// Ends a turn whose slices are done. A first thread that asks too soon is given another.
pub fn Scheduler.leave(edit self, take turn: Turn, now: MonotonicTime) -> Exit {
  require @is_under_way(turn.place())
  spec before = old @seats[turn.seat]

  // A first thread leaves only when no slice is left. Until then it takes the next.
  claim (result is :continues(_)) == (turn.role is :first and before.claimed < before.slices)
  claim if result is :continues(next) {
    next.is_on(turn.seat, before) and next.role is :first and next.began == now
  }

  // The last thread out completes the request, and by then every slice has been claimed.
  claim (result is :completes(_)) == (before.threads() == 1 and result is not :continues(_))
  claim if result is :completes(run) {
    before.claimed == before.slices and run.started == before.run.started
  }

  // The seat keeps its request and its claimed slices, and loses only this thread.
  claim {
    after = @seats[turn.seat]
    has_left = result is not :continues(_)
    after.is_same_request(before)
      and after.claimed == before.claimed + Int(not has_left)
      and after.has_first == (before.has_first and not (has_left and turn.role is :first))
      and after.helpers == before.helpers - Int(turn.role is :helper)
  }

  // It's freed only when that request completes, and no other request is touched.
  claim @running
    == if result is :completes(_) {
      (old @running).filter(other => other != turn.seat)
    } else {
      old @running
    }

  claim @has_same_queue(old self) and @has_same_seats_but(turn.seat, old self)

  Turn { seat, role, began, .. } = take turn
  edit request = @seats[seat]
  request.run.thread_time += now - began
  if role is :first and request.claimed < request.slices {
    request.claimed += 1
    return :continues(Turn.new(request.id, seat, request.claimed - 1, role, now))
  }

  if @remove_thread(seat, role) is some(run) { :completes(run) } else { :leaves }
}

// Ends the turn of a thread that was stopped. It claims all of the request's slices that are left,
// so that nobody is given another. Returns how the request ran, if no other thread is on it.
pub fn Scheduler.lose_thread(edit self, place: Place) -> Run? {
  require @is_under_way(place)
  spec before = old @seats[place.seat]

  // The request loses only this thread, and has no slice left to give out.
  claim {
    after = @seats[place.seat]
    after.is_same_request(before)
      and after.claimed == after.slices
      and after.has_first == (before.has_first and place.role is :helper)
      and after.helpers == before.helpers - Int(place.role is :helper)
  }

  // Its seat is freed only if that was its last thread, and no other request is touched.
  claim (result is not none) == (before.threads() == 1)
  claim @running
    == if result is none {
      old @running
    } else {
      (old @running).filter(other => other != place.seat)
    }

  claim @has_same_queue(old self) and @has_same_seats_but(place.seat, old self)

  edit request = @seats[place.seat]
  request.claimed = request.slices
  @remove_thread(place.seat, place.role)
}

// Claims all of a running request's slices that are left, so that nobody is given another. Its
// threads leave as they end the slices that they're in.
pub fn Scheduler.cut_short(edit self, id: RequestId) {
  claim @running == old @running and @has_same_queue(old self) and @seats.size == old @seats.size
  claim every seat in @running {
    before = (old @seats)[seat]
    @seats[seat]
      == if before.id == id { Running { ..before, claimed: before.slices } } else { before }
  }

  at = @running.find_where(seat => @seats[seat].id == id) else panic("that request is running")
  edit request = @seats[@running[at]]
  request.claimed = request.slices
}

// The last thread out frees the seat, and gets the request's run.
fn Scheduler.remove_thread(edit self, seat: Seat, role: Role) -> Run? {
  proved require @running.has(seat)
    and if role is :helper {
      @seats[seat].helpers > 0
    } else {
      @seats[seat].claimed == @seats[seat].slices
    }

  edit request = @seats[seat]
  if role is :helper { request.helpers -= 1 } else { request.has_first = false }
  if request.has_first or request.helpers > 0 { return none }
  at = @running.find(seat) else panic("a request runs until all of its turns have ended")
  @vacant.push(@running.remove(at))
  request.run
}

// Whether a request is in this seat, and has a thread in this role.
fn Scheduler.is_under_way(self, place: Place) -> Bool {
  request = @seats.get(place.seat) else return false
  request.id == place.request
    and if place.role is :first { request.has_first } else { request.helpers > 0 }
}

// Returns how many free threads `assign` would find a slice for, if each newcomer took only one.
pub fn Scheduler.openings(self, now: MonotonicTime) -> Int {
  claim if @is_paused and @waiting > 0 {
    result == 0
  } else {
    result == @waiting + @running.sum(seat => @places_for_helpers(@seats[seat], now))
      and result >= @waiting
  }

  if @is_held() { return 0 }
  @waiting + @running.sum(seat => @open_places(@seats[seat], now))
}

// Returns when the table next allows a running request a helper, unless something changes first.
// That's the distant future if it never does.
pub fn Scheduler.next_helper_time(self) -> MonotonicTime {
  claim every now: MonotonicTime {
    if now < MonotonicTime.distant_future() { (result <= now) == @wants_helper(now) }
  }

  var soonest = MonotonicTime.distant_future()
  for seat in @running {
    request = @seats[seat]
    if request.claimed == request.slices { continue }
    age = request.allowance.next_helper_age(@table, @load(), request.helpers) else continue
    soonest = min(soonest, request.run.started + age)
  }

  soonest
}

// Returns how many more helpers a request may have now, and has slices for.
fn Scheduler.open_places(self, request: Running, now: MonotonicTime) -> Int {
  claim result == @places_for_helpers(request, now)

  allowed = @helpers_allowed(request, now)
  prove every others in 0..request.slices - request.claimed {
    @may_have_helper(request, request.helpers + others + 1, now)
      == (others < allowed - request.helpers)
  }

  proof count_below(request.slices - request.claimed, allowed - request.helpers)

  max(min(allowed - request.helpers, request.slices - request.claimed), 0)
}

fn Scheduler.helpers_allowed(self, request: Running, now: MonotonicTime) -> Size {
  request.allowance.helpers_allowed(@table, @load(), now - request.run.started)
}

fn Scheduler.start_next(edit self, now: MonotonicTime) -> Turn {
  id = @front_id()
  some(some(front)) = @queue.pop_front() else panic("the front of the queue is a waiting request")
  Terms { slices, allowance } = front.terms
  @waiting -= 1
  trim(edit @queue)
  run = Run { started: now, thread_time: 0s, most_threads: 1 }
  request = Running { id, slices, allowance, claimed: 1, has_first: true, helpers: 0, run }
  seat = @vacant.pop() else @seats.size
  if seat == @seats.size { @seats.push(request) } else { @seats[seat] = request }
  @running.push(seat)
  Turn.new(id, seat, 0, :first, now)
}

fn Scheduler.front_id(self) -> RequestId { @next_id - @queue.size }

// Drops the gaps that withdrawn requests have left at the front.
fn trim(edit queue: Deque<Waiting?>) {
  claim queue.count(place => place is not none) == (old queue).count(place => place is not none)

  while queue.first() is some(none) { queue.pop_front() }
}

spec fn Waiting.may_start(self, now: MonotonicTime) -> Bool {
  if @expires is some(end) { now < end } else { true }
}

pub spec fn Scheduler.is_too_late_for(self, id: RequestId, now: MonotonicTime) -> Bool {
  @queued(id) is some(request) and not request.may_start(now)
}

// Whether the earliest request that's waiting, if there is one, may still start.
pub spec fn Scheduler.front_may_start(self, now: MonotonicTime) -> Bool {
  not @is_too_late_for(@next_id - @queue.size, now)
}

// The request that has this id, if it's waiting.
pub spec fn Scheduler.queued(self, id: RequestId) -> Waiting? {
  at = id - (@next_id - @queue.size)
  if 0 <= at < @queue.size { @queue.items()[at] } else { none }
}

// Whether each request that's running already was `before`.
pub spec fn Scheduler.has_started_none_since(self, before: Scheduler) -> Bool {
  every seat in @running {
    before.running.has(seat) and @seats[seat].id == before.seats[seat].id
  }
}

pub spec fn Scheduler.is_same_but_for_pause(self, before: Scheduler) -> Bool {
  identical(self, Scheduler { ..before, is_paused: @is_paused })
}

// The load, counted afresh.
spec fn Scheduler.request_count(self) -> Int {
  @queue.count(place => place is not none) + @running.size
}

// The claims' own account of the table's rule: whether a request has a slice left for a helper, and
// may have this many helpers.
spec fn Scheduler.may_have_helper(
  self,
  request: Running,
  helpers: Int,
  now: MonotonicTime,
) -> Bool {
  request.claimed < request.slices
    and request.allowance.allows(@table, @request_count(), now - request.run.started, helpers)
}

spec fn Scheduler.may_gain_helper(self, seat: Seat, now: MonotonicTime) -> Bool {
  @may_have_helper(@seats[seat], @seats[seat].helpers + 1, now)
}

// Whether some running request may gain a helper at this time, unless something changes first.
pub spec fn Scheduler.wants_helper(self, time: MonotonicTime) -> Bool {
  any seat in @running { @may_gain_helper(seat, time) }
}

// How many of a request's unclaimed slices could each go to a new helper.
spec fn Scheduler.places_for_helpers(self, request: Running, now: MonotonicTime) -> Int {
  range_list(0, request.slices - request.claimed)
    .count(others => @may_have_helper(request, request.helpers + others + 1, now))
}

// Whether the only change since `before` is that `next`, if there is one, has claimed the next
// slice of the request in `seat`.
spec fn Scheduler.has_dealt(self, next: NextSlice?, seat: Seat, before: Scheduler) -> Bool {
  request = @seats[seat]
  earlier = before.seats[seat]
  @has_same_queue(before)
    and @running == before.running
    and @has_same_seats_but(seat, before)
    and request.is_same_request(earlier)
    and request.claimed == earlier.claimed + Int(next is not none)
    and (request.has_first, request.helpers) == (earlier.has_first, earlier.helpers)
    and if next is some(dealt) { dealt.slice == earlier.claimed } else { true }
}

// Whether the thread at `place` has left since `before`, and freed the seat if it was the last.
// Apart from that, only the seat's claimed slices and timings may have changed.
pub spec fn Scheduler.has_lost_thread(self, place: Place, before: Scheduler) -> Bool {
  if not before.running.has(place.seat) or @seats.size != before.seats.size { return false }
  request = @seats[place.seat]
  earlier = before.seats[place.seat]
  @has_same_queue(before)
    and @has_same_seats_but(place.seat, before)
    and earlier.id == place.request
    and request.is_same_request(earlier)
    and Int(request.has_first) == Int(earlier.has_first) - Int(place.role is :first)
    and request.helpers == earlier.helpers - Int(place.role is :helper)
    and every seat: Seat {
      @running.has(seat)
        == (before.running.has(seat) and (seat != place.seat or earlier.threads() > 1))
    }
}

// Whether this turn begins with the next slice of the request in `seat`, which was `before`.
spec fn Turn.is_on(self, seat: Seat, before: Running) -> Bool {
  @seat == seat and @request == before.id and @slice == before.claimed and @dealt == [@slice]
}

// Whether what's fixed when a request starts is the same in both.
spec fn Running.is_same_request(self, other: Running) -> Bool {
  @id == other.id and @terms() == other.terms() and @run.started == other.run.started
}

// Whether the queue, its ids, the table and the pause are as they were `before`.
spec fn Scheduler.has_same_queue(self, before: Scheduler) -> Bool {
  identical(@queue, before.queue) and @next_id == before.next_id and @has_same_settings(before)
}

// The same, except that the request with the id `gone` isn't waiting.
spec fn Scheduler.has_same_queue_but(self, gone: RequestId, before: Scheduler) -> Bool {
  @next_id == before.next_id and @has_same_settings(before) and every id: RequestId {
    @queued(id) == if id == gone { none } else { before.queued(id) }
  }
}

spec fn Scheduler.has_same_settings(self, before: Scheduler) -> Bool {
  @table == before.table and @is_paused == before.is_paused
}

spec fn Scheduler.has_same_seats_but(self, changed: Seat, before: Scheduler) -> Bool {
  @seats.size == before.seats.size
    and every seat, request in before.seats { seat == changed or @seats[seat] == request }
}

proof fn count_below(size: Int, limit: Int) {
  require size >= 0
  claim range_list(0, size).count(n => n < limit) == max(min(limit, size), 0)

  if size > 0 { count_below(size - 1, limit) }
}
