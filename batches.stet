// A thread keeps its parts to itself until it leaves a request, so that they needn't pass through
// the pool's lock one at a time. The caller then puts the threads' batches in order.

// The parts that one thread made in one turn. They're of the slices in `streaks`, which rise.
pub type Batch<Part: Owned> { parts: List<Part>, streaks: List<Streak>, last: Streak }

data Streak { start: Size, end: Size }

pub fn Batch.new(first_slice: Size, room: Size) -> Batch<Part> {
  var parts = List<Part>()
  parts.reserve_exact(room)
  Batch { parts, streaks: [], last: Streak { start: first_slice, end: first_slice } }
}

pub fn Batch.add(edit self, slice: Size, take part: Part) {
  if slice != @last.end {
    @streaks.push(@last)
    @last.start = slice
  }

  @last.end = slice + 1
  @parts.push(part)
}

// Returns the parts in order. Between them, the batches have to hold each of the slices once.
pub fn in_order<Part: Owned>(take batches: List<Batch<Part>>, slices: Size) -> List<Part> {
  if batches.size == 1 { return batches.remove(0).parts }
  var owners = List<Size>.filled(slices, batches.size)
  for at, edit batch in batches {
    for streak in batch.streaks { owners[streak.start..streak.end].fill(at) }
    owners[batch.last.start..batch.last.end].fill(at)
    batch.parts.reverse()
  }

  owners.map(at => batches[at].parts.pop() else panic("every slice has its part"))
}
