type Worker = Int where 0 <= it <= 4

// `makers` says which thread made each slice.
test "parts come back in order, however the slices were shared" (makers: List<Worker>, turn: u8) {
  var batches = List<Batch<Text>>()
  for offset in 0..5 {
    worker = (turn + offset) % 5
    first = makers.find(worker) else continue
    var batch = Batch<Text>.new(first, 2)
    for slice, maker in makers {
      if maker == worker { batch.add(slice, "{slice}") }
    }

    batches.push(batch)
  }

  expect in_order(batches, makers.size) == List.filled_by(makers.size, slice => "{slice}")
}
