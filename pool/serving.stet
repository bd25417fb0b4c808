// What a thread does between its calls of the pool, outside the lock.

part of few_to_many

fn serve_through_stops<Job: Owned, Part: Owned>(
  pool: port Pool<Job, Part>,
  process: concurrent fn(Job, Int) -> Part,
  limits: tasks.Limits,
) {
  // If a cancel does get through, no unit of work can start.
  while not tasks.is_canceled() {
    tasks.isolated(limits: limits, () => serve(pool, (job, slice) => {
      // The task that closes the pool shares this core, and mustn't wait for a whole request.
      _ = tasks.yield_now()
      process(job, slice)
    })) catch tasks.StopReport(_) {
      // If the pool holds too much memory, no unit of work can get in to free it.
      pool.clear_up_after_stops()
      continue
    }

    return
  }

  pool.close()
  pool.turn_away_if_unserved()
}

// Processes slices of one request for as long as the pool gives this thread another.
fn take_turn<Job: Owned, Part: Owned>(
  pool: port Pool<Job, Part>,
  take work: Work<Job, Part>,
  process: fn(Job, Int) -> Part,
  edit lookout: Lookout,
) -> Work<Job, Part> {
  // It leaves no slice that it was given unprocessed.
  claim not result.has_slice

  while work.has_slice {
    work.process_slice(process)
    if work.is_at_last_slice() { break }
    look_for_stops(pool, edit lookout)
    work.move_to(pool.next_slice(work.turn) else break)
  }

  work
}

fn sleep(bell: tasks.Notify, alarm: MonotonicTime) {
  if alarm == no_alarm {
    _ = bell.wait()
  } else {
    // `bell.wait` would round the time up to a millisecond, which is longer than many requests.
    tasks.cancel_on_wake(bell, () => polling.sleep_until(alarm))
  }
}
