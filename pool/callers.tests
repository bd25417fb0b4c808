// What the pool holds after a caller has given up.

import sim
import ../tests/jobs { Begun, Job, Jobs, Journal, ask, pool, process }
import ../tests/serving { run }

with Begun = Journal.new()

test "a request that's cut short is freed when its slices have ended" with Jobs = pool([[0s]]) {
  sim.set_max_delay(0ms)
  run(Jobs, 2, process, () => {
    expect ask(1, 9, patience: 15ms, cut_short: true) fails :abandoned
    expect Jobs.held_count() == 1
    _ = tasks.sleep(6ms)
    expect Jobs.held_count() == 0
  })
}

test "a reply is dropped if its caller gives up just after it's ready" {
  var jobs = pool([])
  job = Frozen.of(Job { name: 1, slice_time: 0s })
  Receipt { id, wakes, .. } =
    jobs.submit(job, Terms { slices: 1 }, cut_short: false, answered: tasks.Notify.new())
  wakes.ring()
  (thread, _) = jobs.enlist()
  (:process(given), at_start) = jobs.report(thread) else panic("a request is waiting")
  at_start.ring()
  var work = given
  work.process_slice(process)
  (:sleep(_, _), at_end) = jobs.hand_in(work) else panic("no work is left")
  at_end.ring()
  expect jobs.give_up(id) == :abandoned and jobs.held_count() == 0
}
