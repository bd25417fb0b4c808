// A thread keeps its parts to itself until it leaves a request, so that they needn't pass through
// the pool's lock one at a time. The caller then puts them all in order.

part proofs/batches

// The parts of some of a request's slices. They're kept in small pieces, since the caller's thread
// frees them, and the allocator holds on to megabytes of large blocks that another thread made.
pub type Batch<Part: Owned> { pieces: List<Piece<Part>> }
  claim every piece in @pieces { piece.is_valid() }

// A window is a run of this many slices, one for each bit of a u64.
const window_size = 64

// A batch holds room in advance for no more pieces than this.
const most_spare_pieces = 256

// One thread's parts from one window, in order. The bits of `slices` say which they are.
type Piece<Part: Owned> { window: Size, slices: u64, parts: List<Part> }

// How many parts a batch has for a slice.
pub spec fn Batch.count(self, slice: Size) -> Int { @pieces.count(piece => piece.has(slice)) }

// Whether a batch has this part for this slice.
pub spec fn Batch.holds(self, slice: Size, part: Part) -> Bool {
  any piece in @pieces { piece.holds(slice, part) }
}

pub spec fn Batch.is_empty(self) -> Bool { @pieces.is_empty() }

spec fn Piece.is_valid(self) -> Bool { @parts.size == bits_below(@slices, window_size) }

spec fn Piece.has(self, slice: Size) -> Bool {
  slice / window_size == @window and has_bit(@slices, slice % window_size)
}

spec fn Piece.holds(self, slice: Size, part: Part) -> Bool {
  at = bits_below(@slices, slice % window_size)
  @has(slice) and at < @parts.size and identical(@parts[at], part)
}

pub fn Batch.new() -> Batch<Part> {
  claim result.is_empty()

  Batch { pieces: [] }
}

// Has room for what a few threads would hand in, so that they seldom have to make it.
pub fn Batch.for_request(slices: Size) -> Batch<Part> {
  claim result.is_empty()

  var pieces = List<Piece<Part>>()
  pieces.reserve_exact(min(slices.ceil_div(window_size / 4), most_spare_pieces))
  Batch { pieces }
}

// Slices that are added in rising order share pieces.
pub fn Batch.add(edit self, slice: Size, take part: Part) {
  claim every other: Size {
    @count(other) == (old self).count(other) + Int(other == slice)
  }

  claim every other: Size {
    every held: Part {
      @holds(other, held)
        == ((old self).holds(other, held) or (other == slice and identical(held, part)))
    }
  }

  (window, offset) = (slice / window_size, slice % window_size)
  if not (@pieces.last() is some(last) and last.window == window and last.slices >> offset == 0) {
    var parts = List<Part>()
    parts.reserve_exact(16)
    proof no_bits_from(0, 0, window_size)
    @pieces.push(Piece { window, slices: 0, parts })
  }

  @pieces[@pieces.size - 1].push(slice, part)
}

fn Piece.push(edit self, slice: Size, take part: Part) {
  proved require @is_valid() and @window == slice / window_size
  proved require @slices >> (slice % window_size) == 0
  claim @is_valid()
  claim every other: Size { @has(other) == ((old self).has(other) or other == slice) }
  claim every other: Size {
    every held: Part {
      @holds(other, held)
        == ((old self).holds(other, held) or (other == slice and identical(held, part)))
    }
  }

  proof add_top_bit(@slices, slice % window_size)
  @slices |= u64(1) << (slice % window_size)
  @parts.push(part)
}

// Moves another batch's parts here. It keeps its room for the next turn, unless that's large.
pub fn Batch.absorb(edit self, edit other: Batch<Part>) {
  claim other.is_empty()
  claim every slice: Size {
    @count(slice) == (old self).count(slice) + (old other).count(slice)
  }

  claim every slice: Size {
    every part: Part {
      @holds(slice, part) == ((old self).holds(slice, part) or (old other).holds(slice, part))
    }
  }

  if other.pieces.size > most_spare_pieces { return @pieces.append(other.pieces.take()) }
  other.pieces.reverse()
  loop {
    invariant identical(@pieces + other.pieces.reversed(), old @pieces + old other.pieces)

    @pieces.push(other.pieces.pop() else return)
  }
}

// Returns the parts in order. The batch has to hold each of a request's slices once.
pub fn Batch.into_parts(take self, slices: Size) -> List<Part> {
  var pieces = take @pieces
  if pieces.size == 1 and pieces[0].parts.size == slices { return pieces.remove(0).parts }
  pieces.sort_by(piece => piece.window)
  var parts = List<Part>(), start = 0
  parts.reserve_exact(slices)
  while parts.size < slices {
    var end = start + 1
    while pieces.get(end)?.window == pieces[start].window { end += 1 }
    merge(edit pieces[start..end], min(slices - parts.size, window_size), edit parts)
    start = end
  }

  parts
}

// Moves the parts of one window, which has `size` slices, out of its pieces.
fn merge<Part: Owned>(edit pieces: [Piece<Part>], size: Size, edit parts: List<Part>) {
  if pieces[0].parts.size == size { return parts.append(pieces[0].parts.take()) }
  var owners = [pieces.size; window_size]
  for at, edit piece in pieces {
    var left = piece.slices
    while left != 0 {
      owners[left.trailing_zeros()] = at
      left &= left - 1
    }

    piece.parts.reverse()
  }

  for at in owners[..size] {
    parts.push(pieces[at].parts.pop() else panic("every slice has its part"))
  }
}
