// A pool of jobs that sleep, for the tests that run in simulated time.

// It's imported by its path, so that the package's own tests can call its internal operations.
import tasks
import ../few_to_many { Ages, Pool, Reply, Table, call }

// Each slice sleeps for `slice_time`, unless it's the one with the bug, which panics instead.
pub data Job { name: Int, slice_time: Duration = 10ms, bug: Bug? = none }
pub data Bug { slice: Int, after: Duration = 0s }

// A slice's part is its job's name and its own number.
pub type Stamp = (Int, Int)

pub locked port Jobs = Pool<Job, Stamp>

// Lists each slice as it begins, and tells the time since the start of the test.
pub locked port Begun = Journal { add, all, of, elapsed }

pub type Journal { start: MonotonicTime, stamps: List<Stamp> = [] }

pub fn Journal.new() -> Journal { Journal { start: Clock.monotonic() } }

pub fn Journal.add(edit self, stamp: Stamp) { @stamps.push(stamp) }

pub fn Journal.all(self) -> List<Stamp> { @stamps }

pub fn Journal.of(self, name: Int) -> List<Stamp> {
  @stamps.filter(stamp => stamp.0 == name).sorted()
}

pub fn Journal.elapsed(self) -> Duration { Clock.monotonic() - @start }

pub fn pool(take rows: List<Ages>) -> Pool<Job, Stamp> { Pool.new(Table { rows }) }

pub fn process(job: Job, slice: Int) -> Stamp {
  Begun.add((job.name, slice))
  if job.bug is some(bug) and bug.slice == slice {
    if bug.after > 0s { _ = tasks.sleep(bug.after) }
    panic("a bad scan")
  }

  _ = tasks.sleep(job.slice_time)
  (job.name, slice)
}

pub fn stamps(name: Int, slices: Size) -> List<Stamp> {
  List.filled_by(slices, slice => (name, slice))
}

// Makes a call, and checks that any reply is whole. Unless a test sets it, `patience` just turns a
// hang into a failure.
pub fn ask(
  name: Int,
  slices: Size,
  slice_time: Duration = 10ms,
  bug: Bug? = none,
  patience: Duration = 3s,
  cut_short: Bool = false,
) -> Reply<Stamp> {
  job = Job { name, slice_time, bug }
  reply = tasks.limit_waits(patience, () => call(Jobs, job, slices, cut_short))
  expect reply.parts == stamps(name, slices)
  reply
}
