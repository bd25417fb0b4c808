import random
import ./helper_table { Ages }

fn at(time: Duration) -> MonotonicTime { MonotonicTime.distant_past() + 24h + time }

fn Scheduler.must_assign(edit self, time: Duration) -> Turn {
  @assign(at(time)) else panic("there should be a slice to take")
}

// A turn can't be copied or compared, so the tests look at this.
data Seen { request: RequestId, seat: Seat, slice: Size, role: Role, began: MonotonicTime }

fn Turn.seen(self) -> Seen {
  Seen { request: @request, seat: @seat, slice: @slice, role: @role, began: @began }
}

// Leaves a turn under way for good.
fn Turn.forget(take self) -> Seen {
  Turn { request, seat, slice, role, began, .. } = take self
  Seen { request, seat, slice, role, began }
}

fn Scheduler.assign_for_good(edit self, time: Duration) -> Seen? {
  match @assign(at(time)) {
    some(turn) => turn.forget()
    none => none
  }
}

// Returns whether the turn got another slice.
fn Scheduler.move_on(edit self, edit turn: Turn, now: MonotonicTime) -> Bool {
  next = if turn.role is :first { @next_slice(turn) } else { @next_helper_slice(turn, now) }
  turn.move_to(next else return false)
  true
}

// Returns how the request ran, if this completes it.
fn Scheduler.must_leave(edit self, take turn: Turn, now: MonotonicTime) -> Run? {
  match @leave(turn, now) {
    :continues(_next) => panic("this thread should be free to leave")
    :leaves => none
    :completes(run) => run
  }
}

test "a request gains a helper at the age that the table gives" {
  var scheduler = Scheduler.new(Table { rows: [[5ms, 9ms]] })
  id = scheduler.add(Terms { slices: 10 })
  expect scheduler.assign_for_good(100ms)
    == Seen { request: id, seat: 0, slice: 0, role: :first, began: at(100ms) }
  expect scheduler.next_helper_time() == at(105ms)
  expect scheduler.assign_for_good(104999us) is none
  expect scheduler.assign_for_good(105ms) is some(Seen { slice: 1, role: :helper, .. })
  expect scheduler.assign_for_good(105ms) is none
  expect scheduler.next_helper_time() == at(109ms)
}

test "a helper leaves for a newcomer, and the first thread stays" {
  var scheduler = Scheduler.new(Table { rows: [[0s], [0s]] })
  _ = scheduler.add(Terms { slices: 10 })
  var first = scheduler.must_assign(0s), helper = scheduler.must_assign(0s)
  expect scheduler.move_on(edit helper, at(1ms)) and helper.slice == 2
  newcomer = scheduler.add(Terms { slices: 1 })
  expect scheduler.move_on(edit first, at(1ms))
  expect first.forget().slice == 3
  expect not scheduler.move_on(edit helper, at(1ms))
  expect scheduler.must_leave(helper, at(1ms)) is none
  expect scheduler.assign_for_good(1ms)?.request == newcomer
}

test "a trial has its own number of helpers while it's alone, and otherwise none" {
  var scheduler = Scheduler.new(Table { rows: [[], [0s, 0s]] })
  _ = scheduler.add(Terms { slices: 10, allowance: :trial(1) })
  _ = scheduler.assign_for_good(0s)
  expect scheduler.next_helper_time() == at(0s)
  var helper = scheduler.must_assign(0s)
  expect scheduler.assign_for_good(1s) is none

  _ = scheduler.add(Terms { slices: 1 })
  _ = scheduler.assign_for_good(1s)
  expect not scheduler.move_on(edit helper, at(1s))
  expect scheduler.must_leave(helper, at(1s)) is none
  expect scheduler.next_helper_time() == MonotonicTime.distant_future()
}

test "a request completes only when its last helper does" {
  var scheduler = Scheduler.new(Table { rows: [[0s]] })
  _ = scheduler.add(Terms { slices: 2 })
  var first = scheduler.must_assign(0s)
  helper = scheduler.must_assign(1ms)
  expect not scheduler.move_on(edit first, at(1ms))
  expect scheduler.must_leave(first, at(2ms)) is none
  expect scheduler.must_leave(helper, at(5ms))
    == Run { started: at(0s), thread_time: 6ms, most_threads: 2 }
  expect scheduler.load() == 0
}

test "a first thread that asks to leave too soon is given the next slice" {
  var scheduler = Scheduler.new(Table { rows: [] })
  _ = scheduler.add(Terms { slices: 2 })
  first = scheduler.must_assign(0s)
  :continues(next) = scheduler.leave(first, at(2ms)) else panic("a slice is left")
  expect next.slice == 1 and next.role is :first
  expect scheduler.must_leave(next, at(5ms))
    == Run { started: at(0s), thread_time: 5ms, most_threads: 1 }
}

test "a request is overdue from its wait limit on, unless it has started" {
  var scheduler = Scheduler.new(Table { rows: [] })
  first = scheduler.add(Terms { slices: 1 }, expires: at(9ms))
  second = scheduler.add(Terms { slices: 1 }, expires: at(5ms))
  expect not scheduler.is_overdue(second, at(4999us)) and scheduler.is_overdue(second, at(5ms))
  expect scheduler.overdue_front(at(5ms)) is none and scheduler.front_expiry() == at(9ms)
  expect scheduler.assign_for_good(8999us)?.request == first
  expect not scheduler.is_overdue(first, at(1s)) and scheduler.overdue_front(at(1s)) == second
}

test "a pause starts no request, and gives helpers only while none is waiting" {
  var scheduler = Scheduler.new(Table { rows: [[0s, 0s], [0s, 0s]] })
  _ = scheduler.add(Terms { slices: 10 })
  _ = scheduler.assign_for_good(0s)
  scheduler.is_paused = true
  expect scheduler.assign_for_good(0s)?.role == :helper

  newcomer = scheduler.add(Terms { slices: 1 })
  expect scheduler.openings(at(1s)) == 0 and scheduler.assign_for_good(1s) is none
  scheduler.is_paused = false
  expect scheduler.assign_for_good(1s)?.request == newcomer
}

// The plain version, written from the spec. It keeps every request for good, and counts everything
// afresh from the turns that threads hold. Its helpers leave after every slice.
type PlainRequest {
  slices: Size,
  arrived: MonotonicTime,
  wait_limit: Duration?,
  seat: Seat = 0,
  started: MonotonicTime? = none,
  claimed: Size = 0,
  done: Size = 0,
  is_withdrawn: Bool = false,
  is_stopped: Bool = false,
  is_cut_short: Bool = false,
}

type Plain {
  rows: List<List<Duration>>,
  requests: List<PlainRequest> = [],
  held: List<Seen> = [],
  is_paused: Bool = false,
}

fn PlainRequest.is_waiting(self) -> Bool { @started is none and not @is_withdrawn }

fn PlainRequest.has_waited_too_long(self, now: MonotonicTime) -> Bool {
  @is_waiting() and @wait_limit is some(limit) and now - @arrived >= limit
}

// A request that's stopped or cut short ends with the slices that it had given out.
fn PlainRequest.slices_to_run(self) -> Size {
  if @is_stopped or @is_cut_short { @claimed } else { @slices }
}

fn PlainRequest.has_ended(self) -> Bool { @done == @slices_to_run() }

fn Plain.load(self) -> Int {
  @requests.count(request => not request.is_withdrawn and not request.has_ended())
}

fn Plain.places(self, id: RequestId, now: MonotonicTime) -> Int {
  request = @requests[id]
  started = request.started else return 0
  row = @rows.get(@load() - 1) else return 0
  helpers = @held.count(turn => turn.request == id and turn.role is :helper)
  left = request.slices_to_run() - request.claimed
  max(0, min(row.count(age => started + age <= now) - helpers, left))
}

fn Plain.all_places(self, now: MonotonicTime) -> Int {
  List.filled_by(@requests.size, id => @places(id, now)).sum()
}

fn Plain.hold(edit self, id: RequestId, role: Role, now: MonotonicTime) -> Seen {
  request = copy @requests[id]
  turn = Seen { request: id, seat: request.seat, slice: request.claimed, role, began: now }
  @requests[id].claimed += 1
  @held.push(turn)
  turn
}

// A newcomer gets `seat`. Any will do, if no running request has it.
fn Plain.assign(edit self, now: MonotonicTime, seat: Seat) -> Seen? {
  if @requests.find_where(request => request.is_waiting()) is some(id) {
    if @is_paused { return none }
    expect not @held.any(turn => turn.seat == seat)
    @requests[id].started = now
    @requests[id].seat = seat
    return @hold(id, :first, now)
  }

  for id in 0..@requests.size {
    if @places(id, now) > 0 { return @hold(id, :helper, now) }
  }

  none
}

type Small = Int where 0 <= it <= 5

type Step =
  | add(Small, Small?)
  | withdraw(Small)
  | assign
  | finish(Small)
  | stop(Small)
  | cut_short(Small)
  | set_paused(Bool)
  | wait
  | new_table(List<List<Small>>)

fn ages_of(rows: [List<Small>]) -> List<List<Duration>> {
  rows.map(row => row.sorted().map(age => 1ms * age))
}

fn table_of(rows: [List<Small>]) -> Table { Table { rows: ages_of(rows).map(row => Ages(row)) } }

fn compare(rows: [List<Small>], steps: [Step]) {
  var scheduler = Scheduler.new(table_of(rows)), plain = Plain { rows: ages_of(rows) }, now = at(0s)
  var turns = List<Turn>()
  for step in steps {
    match step {
      :add(more, patience) => {
        wait_limit = patience.map(ticks => 1ms * (ticks + 1))
        expires = wait_limit.map(limit => now + limit)
        expect scheduler.add(Terms { slices: more + 1 }, expires) == plain.requests.size
        plain.requests.push(PlainRequest { slices: more + 1, arrived: now, wait_limit })
      }
      :withdraw(back) => {
        id = plain.requests.size - back
        can_withdraw = plain.requests.get(id) is some(request) and request.is_waiting()
        expect scheduler.is_waiting(id) == can_withdraw
        expect scheduler.withdraw(id) == can_withdraw
        if can_withdraw { plain.requests[id].is_withdrawn = true }
      }
      :assign => {
        compare_expiry(edit scheduler, edit plain, now)
        match scheduler.assign(now) {
          some(turn) => {
            expect turn.seen() == plain.assign(now, turn.seat)
            turns.push(turn)
          }
          none => expect plain.assign(now, 0) is none
        }
      }
      :finish(pick) => if not plain.held.is_empty() {
        compare_finish(edit scheduler, edit turns, edit plain, pick % plain.held.size, now)
      }
      :stop(pick) => if not plain.held.is_empty() {
        compare_stop(edit scheduler, edit turns, edit plain, pick % plain.held.size)
      }
      :cut_short(pick) => if not plain.held.is_empty() {
        id = plain.held[pick % plain.held.size].request
        scheduler.cut_short(id)
        plain.requests[id].is_cut_short = true
      }
      :set_paused(is_paused) => {
        scheduler.is_paused = is_paused
        plain.is_paused = is_paused
      }
      :wait => now += 1ms
      :new_table(new_rows) => {
        scheduler.table = table_of(new_rows)
        plain.rows = ages_of(new_rows)
      }
    }

    expect scheduler.load() == plain.load()
    waiting = plain.requests.count(request => request.is_waiting())
    has_work = not plain.is_paused or waiting == 0
    expect scheduler.openings(now) == if has_work { waiting + plain.all_places(now) } else { 0 }
    due = scheduler.next_helper_time()
    expect plain.all_places(due - 1us) == 0
    expect due == MonotonicTime.distant_future() or plain.all_places(due) > 0
  }

  for turn in take turns { _ = turn.forget() }
}

// Removes the requests that a free thread would come to too late.
fn compare_expiry(edit scheduler: Scheduler, edit plain: Plain, now: MonotonicTime) {
  for id in 0..plain.requests.size {
    expect scheduler.is_overdue(id, now) == plain.requests[id].has_waited_too_long(now)
  }

  while plain.requests.find_where(request => request.is_waiting()) is some(id)
      and plain.requests[id].has_waited_too_long(now) {
    expect scheduler.overdue_front(now) == id and scheduler.withdraw(id)
    plain.requests[id].is_withdrawn = true
  }

  expect scheduler.overdue_front(now) is none
}

fn compare_finish(
  edit scheduler: Scheduler,
  edit turns: List<Turn>,
  edit plain: Plain,
  pick: Size,
  now: MonotonicTime,
) {
  var turn = turns.remove(pick)
  Seen { request: id, role, .. } = plain.held.remove(pick)
  plain.requests[id].done += 1
  request = copy plain.requests[id]
  if role is :first {
    has_next = scheduler.move_on(edit turn, now)
    if request.claimed < request.slices_to_run() {
      expect has_next and turn.slice == plain.hold(id, :first, now).slice
      return turns.push(turn)
    }

    expect not has_next
  } else {
    has_next = scheduler.move_on(edit turn, now)
    var trial = copy plain
    if trial.assign(now, Size.largest()) is some(again) and again.request == id {
      expect has_next and turn.slice == again.slice
      plain = trial
      return turns.push(turn)
    }

    expect not has_next
  }

  run = scheduler.must_leave(turn, now)
  expect run?.started == if request.has_ended() { request.started } else { none }
}

fn compare_stop(edit scheduler: Scheduler, edit turns: List<Turn>, edit plain: Plain, pick: Size) {
  edit request = plain.requests[plain.held.remove(pick).request]
  request.is_stopped = true
  request.done += 1
  run = scheduler.lose_thread(lose(turns.remove(pick)))
  expect run?.started == if request.has_ended() { request.started } else { none }
}

test "the scheduler agrees with the plain version" (rows: List<List<Small>>, steps: List<Step>) {
  compare(rows, steps)
}

// Generated lists are short and seldom drain, so this one keeps the load within the table's rows.
test "the scheduler agrees with the plain version on a long, steady run" (seed: u8) {
  var rng = random.new(seed)
  steps = List<Step>.filled_by(400, _ => match rng.below(23) {
    0 => :add(rng.below(6), none)
    1 => :add(rng.below(6), rng.below(6))
    2 => :withdraw(rng.below(6))
    3..=9 => :assign
    10..=15 => :finish(rng.below(6))
    16 => :stop(rng.below(6))
    17 => :cut_short(rng.below(6))
    18 => :set_paused(rng.below(3) == 0)
    else => :wait
  })

  compare([[0, 1, 1], [1, 3], [2, 2, 4], [5]], steps)
}
