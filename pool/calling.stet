// What a caller does between its calls of the pool, outside the lock.

part of few_to_many

// How long a caller polls for its reply, and how soon its request has to start for it to go on.
const poll_time = 250us
const start_time = 25us

fn send<Job: Owned, Part: Owned>(
  pool: port Pool<Job, Part>,
  take job: Job,
  slices: Size,
  allowance: Allowance,
  cut_short: Bool,
) -> Reply<Part> fails Unanswered {
  if slices == 0 {
    if not pool.accepts_requests() { fail :closed }
    return Reply { parts: [], queue_time: 0s, run_time: 0s, thread_time: 0s, most_threads: 0 }
  }

  if not tasks.may_wait() { fail :withdrawn }
  var lookout = Lookout.new()
  answered = tasks.Notify.new()
  terms = Terms { slices, allowance }
  Receipt { id, wakes, poll_end, expires } = pool.submit(Frozen.of(job), terms, cut_short, answered)
  wakes.ring()
  var has_poll_paid: Bool? = none, alarm = expires
  if poll_end is some(end) {
    has_poll_paid = poll_for_reply(pool, id, answered, end, alarm)
  } else {
    wait_for(answered, alarm)
  }

  loop {
    // The request has started by its wait limit, or it never will, so one look is enough.
    if alarm is some(time) and time <= Clock.monotonic() {
      pool.expire_if_overdue(id)
      alarm = none
    }

    if tasks.is_canceled() { fail pool.give_up(id) }
    look_for_stops(pool, edit lookout)
    match take pool.collect(id, has_poll_paid.take()) {
      some(request) => return reply_to(request)
      none => wait_for(answered, alarm)
    }
  }
}

// A Timer would be more exact, but every function that calls `call` would then use that port.
fn wait_for(answered: tasks.Notify, alarm: MonotonicTime?) {
  _ = answered.wait(if alarm is some(time) { time - Clock.monotonic() } else { forever })
}

// Waits for `answered` or the alarm, and returns whether it was answered while still polling.
fn poll_for_reply<Job: Owned, Part: Owned>(
  pool: port Pool<Job, Part>,
  id: RequestId,
  answered: tasks.Notify,
  end: MonotonicTime,
  alarm: MonotonicTime?,
) -> Bool {
  tasks.cancel_on_wake(answered, () => {
    if polling.poll_until(min(Clock.monotonic() + start_time, end)) { return true }

    // If the request is still waiting, its thread may be waiting for this very core.
    if not pool.is_waiting(id) and polling.poll_until(end) { return true }
    wait_for(answered, alarm)
    false
  })
}
