import random
import sim
import tasks

type Worker = Int where 0 <= it <= 4

// `makers` says which thread made each slice, and `turn` which of them leaves first.
fn expect_order(makers: [Worker], turn: u8) {
  var all = Batch<Text>.for_request(makers.size), batch = Batch<Text>.new()
  for offset in 0..5 {
    worker = (turn + offset) % 5
    if not makers.has(worker) { continue }
    for slice, maker in makers {
      if maker == worker { batch.add(slice, "{slice}") }
    }

    all.absorb(edit batch)
  }

  expect all.into_parts(makers.size) == List.filled_by(makers.size, slice => "{slice}")
}

test "parts come back in order, however the slices were shared" (makers: List<Worker>, turn: u8) {
  expect_order(makers, turn)
}

test "parts that fill many pieces come back in order" (slices: u8, last_worker: Worker, turn: u8) {
  var rng = random.new(turn)
  expect_order(List.filled_by(slices, _ => rng.between(0, last_worker)), turn)
}

test "parts come back in order when a request is larger than the room kept for it" {
  expect_order(List.filled_by(20_000, slice => slice % 7 / 6), 1)
}

test "parts that one thread adds in any order come back in order" (slices: u8, seed: u8) {
  var order = List<Size>.filled_by(slices, slice => slice), batch = Batch<Size>.new()
  var rng = random.new(seed)
  rng.shuffle(edit order)
  for slice in order { batch.add(slice, slice) }
  expect batch.into_parts(slices) == order.sorted()
}

fn parts_of(added: [Size], slices: Size) -> List<Size> {
  var batch = Batch<Size>.new()
  for slice in added { batch.add(slice, slice) }
  batch.into_parts(slices)
}

test "a batch that has the right number of parts, for the wrong slices, panics" {
  sim.allow_panics(1)
  added: List<Size> = each([1], [64], [0, 0], [1, 2])
  expect tasks.isolated(() => parts_of(added, added.size)) fails tasks.StopReport { .. }
}
