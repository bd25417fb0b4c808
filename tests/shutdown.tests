// What callers get when threads are canceled. Times count from the start of a test.

import sim
import tasks
import ./serving { serve_and_restart }
import ./timeline { Answer, Begun, Call, Job, Jobs, Journal, ask, pool, process, sleep_until }

with Begun = Journal.new()

// The second slice of a job with this name panics as it begins.
const bad_scan = '!'

fn process_whole(job: Job, slice: Int) -> Int {
  if job.name == bad_scan and slice == 1 { panic("a bad scan") }
  began = Clock.monotonic()
  part = process(job, slice)
  if Clock.monotonic() - began == job.slice_time { part } else { -1 }
}

fn serve_restarting() { serve_and_restart(Jobs, process_whole) }

// Makes the calls while `meanwhile` runs, and some threads serve until they're canceled at these
// times. Returns the answers, and when each thread returned.
fn shut_down(
  serve_as: concurrent fn(),
  cancels: [Duration],
  calls: [Call],
  meanwhile: concurrent fn(),
) -> (List<Answer>, List<Duration>) {
  sim.set_max_delay(0ms)
  (told, returns, _) = tasks.all(
    () => tasks.map(calls, ask),
    () => tasks.map(cancels, time => {
      tasks.cancel_when(serve_as, () => sleep_until(time))
      Begun.elapsed()
    }),
    meanwhile,
  )

  expect Jobs.load() == 0
  (told, returns)
}

fn resume_at(time: Duration) {
  sleep_until(time)
  Jobs.resume()
}

test "canceling restarting threads cuts no slice short" with Jobs = pool([]) {
  cancels = each([15ms, 1m, 1m], [15ms, 15ms, 15ms])
  calls = "ABCDEF".char_list().map(name => Call { name, comes: 0ms, slices: 4 })
  late = Call { name: 'G', comes: 50ms }
  (told, returns) = shut_down(serve_restarting, cancels, calls + [late], () => {})
  expect told[..3].all(answer => answer == :replied(40ms, 0ms))
  expect told[3..6].all(answer => answer == :replied(80ms, 40ms))
  expect told[6] == :failed(50ms, :closed) and returns == [80ms, 80ms, 80ms]
}

test "a bad scan after the cancel strands no request behind it" with Jobs = pool([]) {
  sim.allow_panics(1)
  calls = ['A', bad_scan, 'C'].map(name => Call { name, comes: 0ms, slices: 2 })
  expect shut_down(serve_restarting, [5ms], calls, () => {})
    == ([:replied(20ms, 0ms), :failed(30ms, :stopped), :replied(50ms, 30ms)], [50ms])
}

test "canceled restarting threads stay for a request that a pause holds" with Jobs = pool([]) {
  Jobs.pause()
  calls = [Call { name: 'A', comes: 10ms }]
  expect shut_down(serve_restarting, [20ms, 20ms, 20ms], calls, () => resume_at(50ms))
    == ([:replied(60ms, 40ms)], [60ms, 60ms, 60ms])
}
