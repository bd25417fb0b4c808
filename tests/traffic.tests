// Runs many callers at once against the pool, as a user would, and checks the rules against a
// record of when each slice ran.

import few_to_many { Pool, Reply, Table, Unanswered, call }
import sim
import tasks
import ./serving { run, run_each, stop_after }

// Times are counted in ticks of 10 ms.
type Ticks = Int where 1 <= it <= 8
data Order { arrives: Ticks, slices: Ticks, slice_time: Ticks }
type Orders = List<Order> where it.size <= 6
type Threads = Int where 1 <= it <= 5

data Job { name: Int, slice_time: Duration }
data Span { name: Int, slice: Int, began: MonotonicTime, ended: MonotonicTime }

type Journal {
  spans: List<Span> = [],
  // The slice that each busy thread is in.
  under_way: Map<Int, Span> = Map(),
  // The slices that were cut short by a stop. They're among the spans too.
  cut: List<Span> = [],
  // When threads were stopped for good, or returned after a cancel.
  departures: List<MonotonicTime> = [],
  // When the others returned.
  returns: List<MonotonicTime> = [],
  last_slice_ends: Map<Int, MonotonicTime> = Map(),
  // The counts of running requests that were read, and when.
  readings: List<(MonotonicTime, Int)> = [],
}

fn Journal.add(edit self, span: Span) { @spans.push(span) }

fn Journal.all(self) -> List<Span> { @spans }

fn Journal.begin(edit self, thread: Int, name: Int, slice: Int) {
  now = Clock.monotonic()
  @under_way[thread] = Span { name, slice, began: now, ended: now }
}

fn Journal.end(edit self, thread: Int) {
  _ = @under_way.swap_remove(thread)
  @last_slice_ends[thread] = Clock.monotonic()
}

fn Journal.begun_count(self, name: Int) -> Int {
  @spans.count(span => span.name == name) + @under_way.count((_, span) => span.name == name)
}

fn Journal.last_slice_end(self, thread: Int) -> MonotonicTime {
  @last_slice_ends.get(thread) else MonotonicTime.distant_past()
}

fn Journal.stop(edit self, thread: Int) {
  begun = @under_way.swap_remove(thread) else return
  span = Span { ..begun, ended: Clock.monotonic() }
  @spans.push(span)
  @cut.push(span)
}

// Returns when a thread that was on this request was first stopped, if one was.
fn Journal.stop_of(self, name: Int) -> MonotonicTime? {
  @cut.first_where(span => span.name == name)?.ended
}

fn Journal.depart(edit self) { @departures.push(Clock.monotonic()) }

fn Journal.departed_by(self, time: MonotonicTime) -> Int { @departures.count(left => left <= time) }

fn Journal.note_return(edit self) { @returns.push(Clock.monotonic()) }

fn Journal.all_returns(self) -> List<MonotonicTime> { @returns }

fn Journal.note_reading(edit self, running: Int) { @readings.push((Clock.monotonic(), running)) }

fn Journal.all_readings(self) -> List<(MonotonicTime, Int)> { @readings }

locked port Jobs = Pool<Job, Span>

locked port Record = Journal {
  add,
  all,
  begin,
  end,
  begun_count,
  last_slice_end,
  stop,
  stop_of,
  depart,
  departed_by,
  note_return,
  all_returns,
  note_reading,
  all_readings,
}

with Record = Journal {}

// No row allows more than the one before, so a lower bound on the load gives an upper one on
// helpers.
const rows: List<List<Int>> = [[0, 1, 3, 6], [2, 2, 9], [5]]

fn new_pool() -> Pool<Job, Span> {
  Pool.new(Table { rows: rows.map(row => few_to_many.Ages(row.map(age => 10ms * age))) })
}

fn allowed(load: Int, age: Duration) -> Int {
  row = rows.get(load - 1) else return 0
  row.count(ticks => 10ms * ticks <= age)
}

fn process(job: Job, slice: Int) -> Span {
  began = Clock.monotonic()
  _ = tasks.sleep(job.slice_time)
  span = Span { name: job.name, slice, began, ended: Clock.monotonic() }
  Record.add(span)
  span
}

fn send(name: Int, order: Order, cut_short: Bool = false) -> Reply<Span> {
  _ = tasks.sleep(10ms * order.arrives)
  reply = call(Jobs, Job { name, slice_time: 10ms * order.slice_time }, order.slices, cut_short)
  expect reply.parts == spans_of(name)
  expect reply.parts.map(span => span.slice) == List.filled_by(order.slices, slice => slice)
  reply
}

fn spans_of(name: Int) -> List<Span> {
  Record.all().filter(span => span.name == name).sorted_by(span => span.slice)
}

// A request's life, as its caller and its slices saw it.
data Life {
  arrived: MonotonicTime,
  started: MonotonicTime,
  ended: MonotonicTime,
  spans: List<Span>,
}

fn life_of(name: Int, arrived: MonotonicTime) -> Life {
  spans = spans_of(name)
  last = spans.max_by(span => span.ended) else panic("a request has a slice")
  Life { arrived, started: spans[0].began, ended: last.ended, spans }
}

fn Life.threads_at(self, time: MonotonicTime) -> Int {
  @spans.count(span => span.began <= time < span.ended)
}

// The first thread goes from one slice to the next, so any other slice that begins is a helper's.
fn Life.gains_helper_at(self, time: MonotonicTime) -> Bool {
  may_be_first = time == @started or @spans.any(span => span.ended == time)
  @spans.count(span => span.began == time) > Int(may_be_first)
}

// Events at one tick come in any order, so this counts only the requests that span it.
fn check_helpers(lives: [Life], time: MonotonicTime) {
  for life in lives {
    if not life.gains_helper_at(time) { continue }
    expect not lives.any(other => other.arrived < time < other.started)
    load = lives.count(other => other == life or other.arrived < time < other.ended)
    expect life.threads_at(time) - 1 <= allowed(load, time - life.started)
  }
}

fn check_nobody_oversleeps(
  lives: [Life],
  threads: Int,
  time: MonotonicTime,
  is_paused: Bool = false,
) {
  busy = lives.sum(life => life.threads_at(time))
  expect busy <= threads
  if busy == threads { return }
  present = lives.filter(life => life.arrived <= time < life.ended)

  // A request that a pause holds can't start, and no other may have a helper meanwhile.
  if is_paused and present.any(life => life.started > time) { return }
  for life in present {
    expect life.started <= time
    if life.spans.any(span => span.began > time) {
      expect life.threads_at(time) - 1 >= allowed(present.size, time - life.started)
    }
  }
}

test "helpers come when the table says, and never ahead of a newcomer" (
  threads: Threads,
  orders: Orders,
) {
  sim.set_max_delay(0ms)
  start = Clock.monotonic()
  with Jobs = new_pool() {
    _ = run(
      Jobs,
      threads,
      process,
      () => tasks.map_index(orders.size, name => send(name, orders[name])),
    )
  }

  lives = List.filled_by(orders.size, name => life_of(name, start + 10ms * orders[name].arrives))
  for tick in 0..=(Clock.monotonic() - start) / 10ms {
    check_helpers(lives, start + 10ms * tick)
    check_nobody_oversleeps(lives, threads, start + 10ms * tick)
  }

  expect lives.all(a => lives.all(b => a.arrived >= b.arrived or a.started <= b.started))
}

// What befalls a thread, and after how many ticks.
type Ending = stopped | stopped_for_good | canceled
type Later = Int where 0 <= it <= 20
data Fate { ending: Ending, after: Later }
type Fates = List<Fate> where 1 <= it.size <= 4

// Each thread meets its fate at its own millisecond of a tick, so that nothing else happens just
// then. The first is always stopped and starts again, so that every request is served.
fn serve_to_fate(thread: Int, fate: Fate) {
  delay = 10ms * fate.after + 1ms * (thread + 1)
  ending = if thread == 0 { Ending.stopped } else { fate.ending }
  if ending is :canceled { return serve_until_canceled(thread, delay) }
  if stop_after(delay, () => serve_as(thread)) {
    Record.stop(thread)
    if ending is :stopped_for_good { return Record.depart() }
    serve_as(thread)
  }

  Record.note_return()
}

// A canceled thread returns as soon as it's idle.
fn serve_until_canceled(thread: Int, delay: Duration) {
  canceled = Clock.monotonic() + delay
  tasks.cancel_when(() => serve_as(thread), () => { _ = tasks.sleep(delay) })
  if Clock.monotonic() < canceled { return Record.note_return() }
  expect Clock.monotonic() == max(canceled, Record.last_slice_end(thread))
  Record.depart()
}

fn serve_as(thread: Int) {
  few_to_many.serve(Jobs, (job, slice) => {
    Record.begin(thread, job.name, slice)
    span = as_cleanup(() => process(job, slice))
    Record.end(thread)
    span
  })
}

// What a caller was told, when, and how many of its slices had begun by then.
data Answer { refusal: Unanswered?, time: MonotonicTime, slices_begun: Int }

fn Answer.new(name: Int, refusal: Unanswered?) -> Answer {
  Answer { refusal, time: Clock.monotonic(), slices_begun: Record.begun_count(name) }
}

// A caller may give up after so many ticks, just before the next.
data Caller { gives_up_after: Later? = none, cut_short: Bool = false }

fn answer_to(name: Int, order: Order, caller: Caller) -> Answer {
  patience = caller.gives_up_after.map(ticks => 10ms * (order.arrives + ticks) + 9ms) else 10s
  _ = tasks.limit_waits(patience, () => send(name, order, caller.cut_short)) catch Unanswered(why) {
    expect caller.gives_up_after is not none or why is not (:withdrawn | :abandoned)
    return Answer.new(name, why)
  }

  Answer.new(name, none)
}

// A stop ends the request that its thread was on, and so does giving up one that asked to be cut
// short. Any other is processed in full or not at all.
fn check_slices(name: Int, order: Order, caller: Caller, answer: Answer) {
  (spans, refusal) = (spans_of(name), answer.refusal)
  expect spans.map(span => span.slice) == List.filled_by(spans.size, slice => slice)
  is_cut_short = caller.cut_short and refusal == :abandoned
  if is_cut_short { expect spans.size > 0 and spans.size == answer.slices_begun }

  if Record.stop_of(name) is some(time) {
    expect refusal is some(:stopped | :abandoned) and spans.all(span => span.began <= time)
  } else {
    expect refusal != :stopped
    has_started = refusal is none or refusal == :abandoned
    expect is_cut_short or spans.size == if has_started { order.slices } else { 0 }
  }
}

type FewRequests = Int where 1 <= it <= 4
data Limits { load: FewRequests? = none, wait: Ticks? = none }

// The limits change in the middle of a tick.
data Policy { before: Limits = Limits {}, changes_after: Ticks = 1, after: Limits = Limits {} }

fn Policy.limits_for(self, order: Order) -> Limits {
  if order.arrives <= @changes_after { @before } else { @after }
}

fn Policy.follow(self) {
  for limits in [@before, @after] {
    Jobs.set_load_limit(limits.load)
    Jobs.set_wait_limit(limits.wait.map(ticks => few_to_many.WaitLimit(10ms * ticks)))
    _ = tasks.sleep(10ms * @changes_after + 5ms)
  }
}

// A request that ends at the tick when another comes may or may not leave it room.
fn check_load_limit(lives: [Life], limits: Limits, arrived: MonotonicTime, is_refused: Bool) {
  limit = limits.load else {
    expect not is_refused
    return
  }

  if is_refused {
    expect lives.count(life => life.arrived <= arrived <= life.ended) >= limit
  } else {
    expect lives.count(life => life.arrived <= arrived < life.ended) <= limit
  }
}

fn check_wait_limit(life: Life, limits: Limits, has_expired: Bool) {
  limit = 10ms * (limits.wait else {
    expect not has_expired
    return
  })

  waited = life.started - life.arrived
  expect if has_expired { waited == limit } else { waited < limit }
}

test "however threads end or the pool closes, other requests go on by the table" (
  fates: Fates,
  orders: Orders,
  is_patient: [Bool; 6],
  closes_after: Later?,
) {
  callers = is_patient.map(waits => Caller { gives_up_after: if waits { none } else { 0 } })
  check_traffic(fates, orders, callers, closes_after, Policy {})
}

test "requests go on by the table among others that are refused, expire or are cut short" (
  fates: Fates,
  orders: [Order; 8],
  callers: [Caller; 8],
  closes_after: Later?,
  policy: Policy,
) {
  check_traffic(fates, orders, callers, closes_after, policy)
}

// A pause begins so many ticks after the last one ended.
type Gap = Int where 0 <= it <= 5
data Pause { after: Gap, lasts: Ticks }

// When each pause begins and ends. No slice begins or ends just as one begins, or 1 ms before it
// ends.
fn times_of(pauses: [Pause], start: MonotonicTime) -> List<(MonotonicTime, MonotonicTime)> {
  var times = List<(MonotonicTime, MonotonicTime)>(), tick = start
  for Pause { after, lasts } in pauses {
    times.push((tick + 10ms * after + 6ms, tick + 10ms * (after + lasts - 1) + 8ms))
    tick += 10ms * (after + lasts)
  }

  times
}

// It reads the count only near a pause's end, since that also looks for stopped threads.
fn pause_between(times: [(MonotonicTime, MonotonicTime)]) {
  for (from, to) in times {
    if tasks.sleep(from - Clock.monotonic()) is not :woke { return }
    Jobs.pause()
    if tasks.sleep(to - 1ms - Clock.monotonic()) is not :woke { return }
    Record.note_reading(Jobs.running_count())
    if tasks.sleep(1ms) is not :woke { return }
    expect Jobs.is_paused() and Clock.monotonic() == to
    Jobs.resume()
  }
}

test "requests go on by the table around pauses, and none starts in one" (
  fates: Fates,
  orders: [Order; 6],
  callers: [Caller; 6],
  closes_after: Later?,
  policy: Policy,
  pauses: [Pause; 3],
) {
  check_traffic(fates, orders, callers, closes_after, policy, pauses)
}

fn check_traffic(
  fates: [Fate],
  orders: [Order],
  callers: [Caller],
  closes_after: Later?,
  policy: Policy,
  pauses: [Pause] = [],
) {
  sim.set_max_delay(0ms)
  sim.allow_panics(fates.size)
  start = Clock.monotonic()
  pause_times = times_of(pauses, start)
  answers = with Jobs = new_pool() {
    run_each(
      Jobs,
      fates.size,
      thread => serve_to_fate(thread, fates[thread]),
      () => tasks.cancel_when(
        () => tasks.map_index(orders.size, name => answer_to(name, orders[name], callers[name])),
        () => {
          _ = tasks.all(
            () => policy.follow(),
            () => close_after(closes_after),
            () => pause_between(pause_times),
          )
          _ = tasks.sleep(forever)
        },
      ),
    )
  }

  var lives = List<Life>()
  for name, Answer { refusal, time, .. } in answers {
    check_slices(name, orders[name], callers[name], answers[name])
    arrived = start + 10ms * orders[name].arrives
    is_late = closes_after is some(ticks) and ticks < orders[name].arrives
    if is_late or refusal == :closed {
      expect refusal == :closed
      expect is_late
        or fates.any(fate => fate.ending is :canceled and fate.after < orders[name].arrives)
    } else if refusal == :full {
      expect time == arrived
    } else {
      life = if refusal is some(:withdrawn | :expired) {
        Life { arrived, started: time, ended: time, spans: [] }
      } else {
        life_of(name, arrived)
      }

      expect refusal == :abandoned or time == life.ended
      check_wait_limit(life, policy.limits_for(orders[name]), refusal == :expired)
      lives.push(life)
    }
  }

  for name, Answer { refusal, .. } in answers {
    if refusal == :closed { continue }
    arrived = start + 10ms * orders[name].arrives
    check_load_limit(lives, policy.limits_for(orders[name]), arrived, refusal == :full)
  }

  begun = lives.filter(life => not life.spans.is_empty())
  expect begun.all(a => begun.all(b => a.arrived >= b.arrived or a.started <= b.started))
  for (from, to) in pause_times { expect not begun.any(life => from < life.started < to) }

  for (time, running) in Record.all_readings() {
    expect running == begun.count(life => life.started < time < life.ended)
  }

  // The threads that are left return together, once the pool is closed and its last request ends.
  returns = Record.all_returns()
  latest = (lives.map(life => life.ended) + answers.map(answer => answer.time)).max() else start
  expect returns.all(time => lives.all(life => life.ended <= time))
  expect returns.all(time => time <= latest and time == returns[0])

  for millisecond in 0..=(Clock.monotonic() - start) / 1ms {
    time = start + 1ms * millisecond
    check_helpers(lives, time)
    is_paused = pause_times.any(((from, to)) => from <= time < to)
    check_nobody_oversleeps(lives, fates.size - Record.departed_by(time), time, is_paused)
  }
}

fn close_after(delay: Later?) {
  if delay is some(ticks) and tasks.sleep(10ms * ticks + 7ms) is :woke { Jobs.close() }
}

test "a measurement changes no table, and wins no other request a helper" (
  threads: Threads,
  sample: Order,
  orders: Orders,
) {
  with Jobs = Pool<Job, Span>.new(Table { rows: [] }) {
    (_, replies) = run(
      Jobs,
      threads,
      process,
      () => tasks.all(
        () => measure_one(threads, sample),
        () => tasks.map_index(orders.size, name => send(name, orders[name])),
      ),
    )

    expect replies.all(reply => reply.most_threads == 1) and Jobs.table().rows.is_empty()
  }
}

fn measure_one(threads: Threads, sample: Order) -> few_to_many.Demand {
  _ = tasks.sleep(10ms * sample.arrives)
  job = Job { name: -1, slice_time: 1ms * sample.slice_time }
  few_to_many.measure(Jobs, threads, [job], _ => sample.slices)
}

test "a canceled thread closes the pool by the end of its request, however busy it is" (
  orders: Orders,
  lasts: Ticks,
  is_deadline: Bool,
) {
  sim.set_max_delay(0ms)
  time = 10ms * lasts
  longest = orders.map(order => 1ms * order.slices * order.slice_time).max() else 0s
  closed_by = Clock.monotonic() + time + longest
  with Jobs = new_pool() {
    _ = tasks.all(
      () => serve_for(time, is_deadline),
      () => tasks.each_index(orders.size, name => send_until_closed(name, orders[name], closed_by)),
    )
  }
}

fn serve_for(time: Duration, is_deadline: Bool) {
  if is_deadline {
    tasks.limit_waits(time, serve_whole_slices)
  } else {
    tasks.cancel_when(serve_whole_slices, () => { _ = tasks.sleep(time) })
  }
}

// A cancel doesn't shorten these slices, as it wouldn't if they were computing.
fn serve_whole_slices() {
  few_to_many.serve(Jobs, (job, slice) => as_cleanup(() => process(job, slice)))
}

fn send_until_closed(name: Int, order: Order, closed_by: MonotonicTime) {
  loop {
    sent = Clock.monotonic()
    reply = call(Jobs, Job { name, slice_time: 1ms * order.slice_time }, order.slices) catch why {
      expect why is :closed
      return
    }

    expect sent <= closed_by and reply.parts.size == order.slices
  }
}

const crowd: List<Order> = [
  Order { arrives: 1, slices: 8, slice_time: 2 },
  Order { arrives: 1, slices: 1, slice_time: 1 },
  Order { arrives: 3, slices: 3, slice_time: 1 },
  Order { arrives: 3, slices: 2, slice_time: 4 },
]

test "in any order of threads, each caller gets its own slices, once" with Jobs = new_pool() {
  replies = simulate(
    only: [],
    () => run(Jobs, 3, process, () => tasks.map_index(crowd.size, name => send(name, crowd[name]))),
  )

  expect replies.size == crowd.size and Record.all().size == 14
}

test "whenever callers give up, no request is half processed" with Jobs = new_pool() {
  refusals = simulate(
    only: [],
    () => run(Jobs, 2, process, () => tasks.map_index(crowd.size, name => {
      _ = tasks.limit_waits(
        1ms * Sim.below(150),
        () => send(name, crowd[name]),
      ) catch Unanswered(why) {
        return some(why)
      }

      none
    })),
  )

  for name, refusal in refusals {
    expect refusal != :closed
    slices = if refusal == :withdrawn { 0 } else { crowd[name].slices }
    expect spans_of(name).map(span => span.slice) == List.filled_by(slices, slice => slice)
  }

  expect Jobs.load() == 0
}

test "in any order of threads and stops, each caller gets its reply or is told"
    with Jobs = new_pool() {
  sim.allow_panics(3)
  answers = simulate(
    only: [],
    () => run_each(
      Jobs,
      3,
      thread => serve_to_fate(thread, Fate { ending: :stopped, after: Later(Sim.below(12)) }),
      () => tasks.map_index(crowd.size, name => answer_to(name, crowd[name], Caller {})),
    ),
  )

  for name, answer in answers {
    slices = spans_of(name).map(span => span.slice)
    expect Set.of(slices).size == slices.size
    expect Record.stop_of(name) is none or answer.refusal == :stopped
    expect answer.refusal is none or answer.refusal == :stopped
  }

  expect answers.count(answer => answer.refusal == :stopped) <= sim.panic_count()
  expect Jobs.load() == 0
}

test "in any order of threads, only a call that asked and gave up is half processed"
    with Jobs = new_pool() {
  Jobs.set_load_limit(3)
  Jobs.set_wait_limit(20ms)
  told = simulate(only: [], () => run(Jobs, 2, process, () => tasks.map_index(crowd.size, name => {
    caller = Caller { gives_up_after: Later(Sim.below(12)), cut_short: Sim.below(2) == 0 }
    (caller, answer_to(name, crowd[name], caller).refusal)
  })))

  for name, (caller, refusal) in told {
    slices = spans_of(name).map(span => span.slice)
    expect slices == List.filled_by(slices.size, slice => slice)
    match refusal {
      some(:abandoned) if caller.cut_short => expect slices.size > 0
      none | some(:abandoned) => expect slices.size == crowd[name].slices
      some(why) => expect why is :withdrawn | :full | :expired and slices.is_empty()
    }
  }

  expect Jobs.load() == 0
}

// Pauses the pool until none is running, and for a while after that.
fn swap_in_a_pause() {
  _ = tasks.sleep(1ms * Sim.below(40))
  Jobs.pause()
  while Jobs.running_count() > 0 { _ = tasks.sleep(1ms) }
  done = Record.all().size
  _ = tasks.sleep(50ms)
  expect Record.all().size == done and Jobs.running_count() == 0
  Jobs.resume()
}

test "in any order of threads, no slice runs during a swap, and no request is lost"
    with Jobs = new_pool() {
  (replies, _) = simulate(
    only: [],
    () => run(
      Jobs,
      3,
      process,
      () => tasks.all(
        () => tasks.map_index(crowd.size, name => send(name, crowd[name])),
        () => for _ in 0..3 { swap_in_a_pause() },
      ),
    ),
  )

  expect replies.size == crowd.size and Record.all().size == 14
}
