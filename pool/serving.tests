import ../tests/jobs { Begun, Job, Jobs, Journal, pool, process, stamps }

with Begun = Journal.new()

test "a lone thread takes all of a request's slices in one turn" with Jobs = pool([]) {
  job = Frozen.of(Job { name: 1, slice_time: 0s })
  Receipt { wakes, .. } =
    Jobs.submit(job, Terms { slices: 5 }, cut_short: false, answered: tasks.Notify.new())
  wakes.ring()
  (thread, _) = Jobs.enlist()
  (:process(given), at_start) = Jobs.report(thread) else panic("a request is waiting")
  at_start.ring()
  var lookout = Lookout.new()
  work = take_turn(Jobs, given, process, edit lookout)
  expect Begun.all() == stamps(1, 5)
  (:sleep(_, _), at_end) = Jobs.hand_in(work) else panic("no work is left")
  at_end.ring()
}
