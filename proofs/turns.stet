// Facts about a thread that leaves a request, for the claims of `end_turn` and `stop_request`.

part of few_to_many

// Whether this work's parts have been added to its request since `before`, and nothing else has.
spec fn Pool.has_taken_parts(self, work: Work<Job, Part>, before: Pool<Job, Part>) -> Bool {
  @has_same_requests_but(work.turn.request, before)
    and @requests.get(work.turn.request) is some(request)
    and before.requests.get(work.turn.request) is some(was)
    and identical(request, Request { ..was, done: request.done })
    and every slice: Int {
      request.done.count(slice) == was.done.count(slice) + work.turn.times_given(slice)
    }
}

// Whether this request has begun to stop since `before`, and no other has changed.
spec fn Pool.has_begun_to_stop(self, id: RequestId, before: Pool<Job, Part>) -> Bool {
  @has_same_requests_but(id, before)
    and @requests.get(id) is some(request)
    and before.requests.get(id) is some(was)
    and identical(request, Request { ..was, state: :stopping })
}

// Whether no request is forgotten that wasn't `before`, apart from one that has just lost its seat.
spec fn Pool.forgets_none_but_at(self, place: Place, before: Pool<Job, Part>) -> Bool {
  if before.forgets_no_request() {
    @forgets_no_request_but(if @scheduler.running.has(place.seat) { none } else { place.request })
  }
}

// When a thread leaves, every other request is still running.
proof fn others_run_on<Job: Owned, Part: Owned>(
  before: Pool<Job, Part>,
  after: Pool<Job, Part>,
  place: Place,
) {
  require after.scheduler.has_lost_thread(place, before.scheduler)
  require after.has_same_requests_but(place.request, before)
  claim after.forgets_none_but_at(place, before)
}

// A thread that hands in its parts and leaves takes no slice with it. If it was the last, the
// request has them all.
proof fn handing_in_loses_nothing<Job: Owned, Part: Owned>(
  before: Pool<Job, Part>,
  after: Pool<Job, Part>,
  work: Work<Job, Part>,
) {
  spec seat = work.turn.seat

  require after.has_taken_parts(work, before)
  require after.scheduler.has_lost_thread(work.turn.place(), before.scheduler)
  require after.scheduler.seats[seat].claimed == before.scheduler.seats[seat].claimed

  claim after.forgets_none_but_at(work.turn.place(), before) by {
    others_run_on(before, after, work.turn.place())
  }

  claim every works: List<Work<Job, Part>> {
    if before.agrees_with(works + [work]) {
      after.agrees_with(works)
        and (after.scheduler.running.has(seat) or after.has_run(work.turn.request))
    }
  } by {
    if before.agrees_with(works + [work]) {
      only_thread(before, works, work)

      // In one piece, the account comes near the prover's limit.
      prove after.has_waiting_requests()
      prove after.has_whole_replies()
      prove after.has_running_requests(works)
      prove after.knows_threads(works)
    }
  }
}

// A thread that's stopped takes its slices with it, but its request no longer needs them.
proof fn stopping_loses_nothing<Job: Owned, Part: Owned>(
  before: Pool<Job, Part>,
  after: Pool<Job, Part>,
  place: Place,
) {
  require after.has_begun_to_stop(place.request, before)
  require after.scheduler.has_lost_thread(place, before.scheduler)
  require after.scheduler.seats[place.seat].claimed == after.scheduler.seats[place.seat].slices
  claim after.forgets_none_but_at(place, before) by { others_run_on(before, after, place) }
  claim every works: List<Work<Job, Part>> {
    every work: Work<Job, Part> {
      if place == work.turn.place() and before.agrees_with(works + [work]) {
        after.agrees_with(works)
          and (after.scheduler.running.has(place.seat) or after.has_left_load(place.request))
      }
    }
  } by {
    if place == work.turn.place() and before.agrees_with(works + [work]) {
      // In one piece, the account comes near the prover's limit.
      prove after.has_waiting_requests()
      prove after.has_whole_replies()
      prove after.has_running_requests(works)
      prove after.knows_threads(works)
    }
  }
}
