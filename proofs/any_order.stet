// Facts about the threads' works, for the claims in any_order.stet.

part of few_to_many

proof fn any_work_may_be_last(pool: LabelPool, works: [LabelWork], at: Int) {
  require 0 <= at < works.size and pool.agrees_with(works)
  claim pool.agrees_with(works.without(at) + [works[at]])

  spec moved = works.without(at) + [works[at]]
  prove every seat: Int {
    every slice: Int {
      times_held(moved, seat, slice) == times_held(works, seat, slice)
    }
  }

  prove every seat: Int {
    every role: scheduler.Role {
      threads_in(moved, seat, role) == threads_in(works, seat, role)
    }
  }
}

proof fn one_more_thread<Job: Owned, Part: Owned>(
  works: [Work<Job, Part>],
  work: Work<Job, Part>,
  seat: Int,
  role: scheduler.Role,
) {
  about threads_in(works + [work], seat, role)
  claim threads_in(works + [work], seat, role)
    == threads_in(works, seat, role) + Int(work.turn.seat == seat and work.turn.role == role)
}

proof fn more_slices_held<Job: Owned, Part: Owned>(
  works: [Work<Job, Part>],
  work: Work<Job, Part>,
  seat: Int,
  slice: Int,
) {
  about times_held(works + [work], seat, slice)
  claim times_held(works + [work], seat, slice)
    == times_held(works, seat, slice)
      + if work.turn.seat == seat { work.turn.times_given(slice) } else { 0 }
}

// The only thread on a request has all of the slices that haven't been handed in.
proof fn only_thread<Job: Owned, Part: Owned>(
  pool: Pool<Job, Part>,
  works: [Work<Job, Part>],
  work: Work<Job, Part>,
) {
  about pool.agrees_with(works + [work])

  require pool.agrees_with(works + [work])

  spec seat = work.turn.seat
  claim pool.scheduler.running.has(seat) and pool.scheduler.seats[seat].id == work.turn.request
  claim every other in pool.scheduler.running {
    other == seat or pool.scheduler.seats[other].id != work.turn.request
  }

  claim if Int(pool.scheduler.seats[seat].has_first) + pool.scheduler.seats[seat].helpers == 1 {
    (every other in works {
      other.turn.seat != seat and other.turn.request != work.turn.request
    })
      and (pool.requests[work.turn.request].is_cut_off() or every slice: Int {
        pool.requests[work.turn.request].done.count(slice) + work.turn.times_given(slice)
          == Int(0 <= slice < pool.scheduler.seats[seat].claimed)
      })
  }

  // This work counts as one of the seat's threads, whichever role it has.
  prove threads_in(works + [work], seat, :first) + threads_in(works + [work], seat, :helper)
    == threads_in(works, seat, :first) + threads_in(works, seat, :helper) + 1
}

// Handing in a work that has its own request's labels gives no request anybody else's.
proof fn labels_stay(before: LabelPool, after: LabelPool, work: LabelWork) {
  require after.has_parts_of(work, before)
  require before.requests.has(work.turn.request)
  require has_labels_of(before.requests[work.turn.request].job.value, work.batch)
  require every _, was in before.requests {
    was.is_stopped() or has_labels_of(was.job.value, was.done)
  }

  claim every _, request in after.requests {
    request.is_stopped() or has_labels_of(request.job.value, request.done)
  }
}
