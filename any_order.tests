import sim
import ./tests/jobs { stamps }

type Move =
  | admit(Few, Bool)
  | give_up(Few)
  | wake(Few)
  | work(Few)
  | leave_early(Few)
  | new_table(Few)
  | stop(Few)
  | limit_load(Few)
  | limit_wait(Few)
  | wait
  | check_wait(Few)
  | pause
  | resume
  | clear_up

// Takes a thread through one slice, and on to the next or out of its request.
fn Scene.work(edit self, at: Size, asks_for_more: Bool) {
  @process_slice(at)
  if asks_for_more { @next_slice(at) }
  if not @works[at].has_slice { @hand_in(at) }
}

// Stops the thread that has this work, and returns the request that it was on.
fn Scene.stop_work(edit self, at: Size) -> RequestId {
  var work = @stop(@works[at].thread) else panic("that thread has a work")
  var parts = Batch<Label>.new()
  work.process_slice(label)
  (turn, _) = work.finish(edit parts)
  scheduler.lose(turn).request
}

// The proofs of a Scene are about calls that return, so this shows that they do, with a reply.
test "after any moves, each caller that waited gets its reply, unless it was stopped or expired" (
  moves: List<Move>,
  is_canceled: Bool,
) {
  var scene = Scene.new(Table { rows: [[0s, 0s], [0s]] }), waiting = List<RequestId>()
  var stopped = Set<RequestId>(), may_expire = Set<RequestId>()
  for job, move in moves {
    match move {
      :admit(more, cut_short) => {
        scene.expire_front()
        id = scene.admit(job, 1 + 20 * more, cut_short: cut_short) catch why {
          expect why is :full
            and scene.pool.load_limit() is some(limit)
            and scene.pool.load() >= limit
          continue
        }

        waiting.push(id)
        if scene.pool.wait_limit() is not none { may_expire.add(id) }
      }
      :limit_load(limit) => scene.set_load_limit(Load.of(limit))
      :limit_wait(limit) => scene.set_wait_limit(WaitLimit.of(1ms * limit))
      :pause => scene.pause()
      :resume => scene.resume()
      :clear_up => scene.drop_unwanted_replies()
      :wait => _ = tasks.sleep(1ms)
      :check_wait(at) => if at < waiting.size { scene.expire_if_overdue(waiting[at]) }
      :give_up(at) => if at < waiting.size { _ = scene.give_up(waiting.remove(at)) }
      :wake(more) => for _ in 0..=more { scene.report(scene.enlist()) }
      :work(at) => if at < scene.works.size { scene.work(at, asks_for_more: true) }
      :leave_early(at) => if at < scene.works.size { scene.work(at, asks_for_more: false) }
      :stop(at) => if at < scene.works.size { stopped.add(scene.stop_work(at)) }
      :new_table(helpers) =>
        scene.set_table(Table { rows: List.filled(3, List.filled(helpers, 0s)) })
    }
  }

  if is_canceled { scene.note_cancel(scene.enlist()) } else { scene.close() }
  scene.resume()
  scene.report(scene.enlist())
  while not scene.works.is_empty() { scene.work(0, asks_for_more: true) }
  for id in waiting {
    Asked { job, slices, .. } = copy scene.asked[id]
    parts = scene.collect(id, none) catch why {
      expect if stopped.has(id) { why is :stopped } else { why is :expired and may_expire.has(id) }
      continue
    }

    expect parts == stamps(job, slices) and not stopped.has(id)
  }

  expect scene.pool.load() == 0 and scene.pool.held_count() == 0
  Scene { works, .. } = take scene
  for _work in take works { panic("none is left") }
}

// No caller here wakes for its own wait limit.
test "of the requests that are turned away, one that's overdue expires instead" {
  sim.set_max_delay(0ms)
  var scene = Scene.new(Table { rows: [] })
  for limit in [0ms, 10ms, 11ms] {
    scene.set_wait_limit(WaitLimit.of(limit))
    _ = scene.admit(0, 1) catch _ { panic("the pool is open") }
  }

  _ = tasks.sleep(10ms)
  scene.turn_away_all()
  gives_up = each(false, true)
  for id, why in [Unanswered.closed, :expired, :closed] {
    expect why == if gives_up { scene.give_up(id) } else { scene.refusal_of(id) }
  }

  expect scene.pool.load() == 0 and scene.pool.held_count() == 0
  Scene { works, .. } = take scene
  for _work in take works { panic("there's no thread") }
}

fn Scene.refusal_of(edit self, id: RequestId) -> Unanswered {
  _ = @collect(id, none) catch why { return why }
  panic("it has no reply")
}
