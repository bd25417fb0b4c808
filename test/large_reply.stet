// Has the memory limit stop a caller whose reply is too large, and then makes small calls.

import cores
import few_to_many { Pool, Table }
import tasks
import ./checks { ensure }

// A job is the size of each of its parts.
locked port Jobs = Pool<Size, List<u8>>

const large_part = 65_536

fn main() {
  tasks.set_process_memory_limit(512 << 20)
  for slices in [8000, 12_000] { reply_is_too_large(slices) }
  memory_runs_out_before_a_reply_is_collected()
}

fn make_part(size: Size, _slice: Int) -> List<u8> { List.filled(size, u8(1)) }

fn reply_is_too_large(slices: Size) {
  with Jobs = Pool<Size, List<u8>>.new(Table { rows: [] }) {
    cores.each(4, core => {
      if core > 0 { return few_to_many.serve(Jobs, make_part) }
      ensure(not is_answered(large_part, slices), "the limit stops the large call")
      make_small_calls(1000)
      Jobs.close()
    })
  }
}

// The reply and a new scan each fit, but not both. The limit then stops the threads too, whenever
// they call the pool.
fn memory_runs_out_before_a_reply_is_collected() {
  with Jobs = Pool<Size, List<u8>>.new(Table { rows: [] }) {
    Jobs.pause()
    cores.each(4, core => if core > 0 {
      few_to_many.serve_restarting(Jobs, make_part, work => tasks.uncanceled(forever, work))
    } else {
      (scan, has_reply) = tasks.all(load_a_scan, () => is_answered(large_part, 3000))
      ensure(not has_reply, "the limit stops the large call")
      make_small_calls(100)
      ensure(scan.all(row => row.size == large_part), "the scan is kept")
      Jobs.close()
    })
  }
}

// It holds the caller's core from before the request starts until the scan is loaded.
fn load_a_scan() -> List<List<u8>> {
  while Jobs.load() == 0 and tasks.sleep(1ms) is :woke {}
  Jobs.resume()
  while Jobs.load() > 0 {}

  List.filled_by(5000, row => make_part(large_part, row))
}

fn make_small_calls(count: Size) {
  _ = tasks.sleep(500ms)
  for _ in 0..count {
    ensure(is_answered(16, 1), "a stopped caller's reply is freed")
    _ = tasks.sleep(3ms)
  }
}

// Makes a call in a unit of work, as a server's request would. Returns false if that's stopped.
fn is_answered(size: Size, slices: Size) -> Bool {
  tasks.isolated(
    () => few_to_many.call(Jobs, size, slices).parts.size == slices
  ) catch tasks.StopReport(_) {
    false
  }
}
