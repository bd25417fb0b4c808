// Has the memory limit stop a caller whose reply is too large, and then makes small calls.

import cores
import few_to_many { Pool, Table }
import tasks

// A job is the size of each of its parts.
locked port Jobs = Pool<Size, List<u8>>

fn main() {
  tasks.set_process_memory_limit(512 << 20)
  for slices in [8000, 12_000] {
    with Jobs = Pool<Size, List<u8>>.new(Table { rows: [] }) {
      cores.each(4, core => {
        if core > 0 {
          return few_to_many.serve(Jobs, (size, _) => List.filled(size, u8(1)))
        }

        if is_answered(65_536, slices) { panic("broken: the limit stops the large call") }
        _ = tasks.sleep(500ms)
        for _ in 0..1000 {
          if not is_answered(16, 1) { panic("broken: a stopped caller's reply is freed") }
          _ = tasks.sleep(3ms)
        }

        Jobs.close()
      })
    }
  }
}

// Makes a call in a unit of work, as a server's request would. Returns false if that's stopped.
fn is_answered(size: Size, slices: Size) -> Bool {
  tasks.isolated(
    () => few_to_many.call(Jobs, size, slices).parts.size == slices
  ) catch tasks.StopReport(_) {
    false
  }
}
