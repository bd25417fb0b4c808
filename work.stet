// What a thread carries while it's on a request. A pool's port tells its callers nothing of what an
// operation did, so the rule that ties a turn to its parts is kept in the type that crosses it.

import ./batches { Batch }
import ./scheduler { NextSlice, SliceCount, Turn }
import ./sleepers { Thread }

pub unique type Work<Job: Owned, Part: Owned> {
  pub readonly thread: Thread,
  pub readonly turn: Turn,
  pub readonly job: Frozen<Job>,
  slices: SliceCount,
  pub readonly batch: Batch<Part>,
  // Whether the turn's latest slice has yet to be processed.
  pub readonly has_slice: Bool,
} must finish
  // Apart from that one, there's a part for each slice that the turn was given, and for no other.
  claim every slice: Int {
    @batch.count(slice) + Int(@has_slice and slice == @turn.slice) == @turn.times_given(slice)
  }

// The batch is an empty one, which may have room left from the thread's last turn.
pub fn Work.new(
  thread: Thread,
  take turn: Turn,
  take job: Frozen<Job>,
  slices: SliceCount,
  take batch: Batch<Part>,
) -> Work<Job, Part> {
  proved require turn.dealt == [turn.slice] and batch.is_empty()

  Work { thread, turn, job, slices, batch, has_slice: true }
}

pub fn Work.is_at_last_slice(self) -> Bool { @turn.slice + 1 == @slices }

pub fn Work.process_slice(edit self, process: fn(Job, Int) -> Part) {
  proved require @has_slice

  // It calls `process` once, for this job and this slice, and keeps the part under that slice.
  claim if succeeds { call_process.calls.size == 1 and not @has_slice }
  claim before Batch<Part>.add(_, slice, part) {
    slice == old @turn.slice and any call_process<Job, Part>(job, at, _) returned made {
      identical(job, old @job.value) and at == slice and identical(made, part)
    }
  }

  @batch.add(@turn.slice, call_process(@job.value, @turn.slice, process))
  @has_slice = false
}

// A claim can't name the calls of a function that's passed in, so they go through this one.
fn call_process<Job: Owned, Part: Owned>(
  job: Job,
  slice: Size,
  process: fn(Job, Int) -> Part,
) -> Part {
  process(job, slice)
}

pub fn Work.move_to(edit self, take next: NextSlice) {
  proved require not @has_slice

  @turn.move_to(next)
  @has_slice = true
}

// Moves the parts to those that are `done`, and gives back the turn and the emptied batch.
pub fn Work.finish(take self, edit done: Batch<Part>) -> (Turn, Batch<Part>) {
  require not @has_slice
  claim every slice: Int {
    done.count(slice) == (old done).count(slice) + @turn.times_given(slice)
  }

  Work { turn, batch: parts, .. } = take self
  var batch = parts
  done.absorb(edit batch)
  (turn, batch)
}
