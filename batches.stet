// A thread keeps its parts to itself until it leaves a request, so that they needn't pass through
// the pool's lock one at a time. The caller then puts them all in order.

part proofs/batches

// The parts of some of a request's slices. They're kept in small pieces, since the caller's thread
// frees them, and the allocator holds on to megabytes of large blocks that another thread made.
pub type Batch<Part: Owned> { pieces: List<Piece<Part>> }
  claim every piece in @pieces { piece.is_valid() }

// A window is a run of this many slices, one for each bit of a u64.
const window_size = 64

// A batch holds room in advance for no more pieces than this.
const most_spare_pieces = 256

// One thread's parts from one window, in order. The bits of `slices` say which they are.
type Piece<Part: Owned> { window: Size, slices: u64, parts: List<Part> }

// How many parts a batch has for a slice.
pub spec fn Batch.count(self, slice: Int) -> Int { @pieces.count(piece => piece.has(slice)) }

// Whether a batch has this part for this slice.
pub spec fn Batch.holds(self, slice: Int, part: Part) -> Bool {
  any piece in @pieces { piece.holds(slice, part) }
}

pub spec fn Batch.is_empty(self) -> Bool { @pieces.is_empty() }

spec fn Piece.is_valid(self) -> Bool { @parts.size == bits_below(@slices, window_size) }

spec fn Piece.has(self, slice: Int) -> Bool {
  slice / window_size == @window and has_bit(@slices, slice % window_size)
}

spec fn Piece.holds(self, slice: Int, part: Part) -> Bool {
  at = bits_below(@slices, slice % window_size)
  @has(slice) and at < @parts.size and identical(@parts[at], part)
}

pub fn Batch.new() -> Batch<Part> {
  claim result.is_empty()

  Batch { pieces: [] }
}

// Has room for what a few threads would hand in, so that they seldom have to make it.
pub fn Batch.for_request(slices: Size) -> Batch<Part> {
  claim result.is_empty()

  var pieces = List<Piece<Part>>()
  pieces.reserve_exact(min(slices.ceil_div(window_size / 4), most_spare_pieces))
  Batch { pieces }
}

// Slices that are added in rising order share pieces.
pub fn Batch.add(edit self, slice: Size, take part: Part) {
  claim every other: Int {
    @count(other) == (old self).count(other) + Int(other == slice)
  }

  claim every other: Int {
    every held: Part {
      @holds(other, held)
        == ((old self).holds(other, held) or (other == slice and identical(held, part)))
    }
  }

  (window, offset) = (slice / window_size, slice % window_size)
  if not (@pieces.last() is some(last) and last.window == window and last.slices >> offset == 0) {
    var parts = List<Part>()
    parts.reserve_exact(16)
    @pieces.push(Piece { window, slices: 0, parts })
  }

  @pieces[@pieces.size - 1].push(slice, part)
}

fn Piece.push(edit self, slice: Size, take part: Part) {
  proved require @is_valid() and @window == slice / window_size
  proved require @slices >> (slice % window_size) == 0
  claim @is_valid()
  claim every other: Int { @has(other) == ((old self).has(other) or other == slice) }
  claim every other: Int {
    every held: Part {
      @holds(other, held)
        == ((old self).holds(other, held) or (other == slice and identical(held, part)))
    }
  }

  proof add_top_bit(@slices, slice % window_size)
  @slices |= u64(1) << (slice % window_size)
  @parts.push(part)
}

// Moves another batch's parts here. It keeps its room for the next turn, unless that's large.
pub fn Batch.absorb(edit self, edit other: Batch<Part>) {
  claim other.is_empty()
  claim every slice: Int {
    @count(slice) == (old self).count(slice) + (old other).count(slice)
  }

  claim every slice: Int {
    every part: Part {
      @holds(slice, part) == ((old self).holds(slice, part) or (old other).holds(slice, part))
    }
  }

  if other.pieces.size > most_spare_pieces { return @pieces.append(other.pieces.take()) }
  other.pieces.reverse()
  loop {
    invariant identical(@pieces + other.pieces.reversed(), old @pieces + old other.pieces)

    @pieces.push(other.pieces.pop() else return)
  }
}

// Returns the parts in order. It panics if a slice has no part.
pub fn Batch.into_parts(take self, slices: Size) -> List<Part> {
  claim result.size == slices
  claim every slice, part in result { @holds(slice, part) }

  var pieces = take @pieces
  if pieces.size == 1 and pieces[0].is_whole(0, slices) { return pieces.remove(0).parts }
  pieces.sort_by(piece => piece.window)
  spec sorted = pieces
  var parts = List<Part>(), start = 0
  parts.reserve_exact(slices)
  while parts.size < slices {
    invariant 0 <= start <= pieces.size == sorted.size
      and identical(pieces[start..], sorted[start..])
    invariant parts.size == slices or (parts.size < slices and parts.size % window_size == 0)

    window = parts.size / window_size
    var end = start
    while pieces.get(end)?.window == window { end += 1 }

    merge(edit pieces[start..end], min(slices - parts.size, window_size), edit parts)
    start = end
  }

  parts
}

// Whether a piece has all of a window that has `size` slices.
fn Piece.is_whole(self, window: Size, size: Size) -> Bool {
  proved require @is_valid()
  claim if result {
    @parts.size == size and every at, part in @parts { @holds(window * window_size + at, part) }
  }

  if not (@window == window and 1 <= size <= window_size) { return false }
  proof all_low_bits(@slices, size)
  @slices == u64.max_value() >> (window_size - size)
}

// Moves the parts of the next window, which has `size` slices, out of its pieces.
fn merge<Part: Owned>(edit pieces: [Piece<Part>], size: Size, edit parts: List<Part>) {
  proved require parts.size % window_size == 0 and size <= window_size
  proved require every piece in pieces {
    piece.is_valid() and piece.window == parts.size / window_size
  }

  claim parts.size == old parts.size + size and identical(parts[..old parts.size], old parts)
  claim every slice in old parts.size..parts.size {
    any piece in old pieces { piece.holds(slice, parts[slice]) }
  }

  if pieces[0].is_whole(parts.size / window_size, size) {
    return parts.append(pieces[0].parts.take())
  }

  owners = owners_of(pieces)
  for edit piece in pieces { piece.parts.reverse() }
  prove every at in 0..pieces.size {
    identical(pieces[at].parts, (old pieces)[at].parts.reversed())
  }

  for offset in 0..size {
    // Each part so far is the one that some piece had for that slice.
    invariant every slice in old parts.size..parts.size {
      any piece in old pieces { piece.holds(slice, parts[slice]) }
    }

    // The slices come in rising order, so the next part of any piece is the last that it has left.
    invariant every at, piece in old pieces { piece.has_left(pieces[at].parts, offset) }

    owner = owners[offset]
    parts.push(pieces[owner].parts.pop() else panic("every slice has its part"))
  }
}

// Whether `left` is this piece's parts from `offset` on, last first.
spec fn Piece.has_left(self, left: [Part], offset: Int) -> Bool {
  left.size == @parts.size - bits_below(@slices, offset)
    and every at, part in left { identical(part, @parts[@parts.size - 1 - at]) }
}

// Returns which of a window's pieces has each of its slices, or `pieces.size` if none has.
fn owners_of<Part: Owned>(pieces: [Piece<Part>]) -> [Int; window_size] {
  claim every offset in 0..window_size {
    every at, piece in pieces { has_bit(piece.slices, offset) == (result[offset] == at) }
  }

  var owners = [pieces.size; window_size]
  for at, piece in pieces {
    invariant every offset in 0..window_size {
      (owners[offset] < at or owners[offset] == pieces.size) and every other in 0..at {
        has_bit(pieces[other].slices, offset) == (owners[offset] == other)
      }
    }

    spec before = owners
    var left = piece.slices
    while left != 0 {
      invariant every offset in 0..window_size {
        if has_bit(piece.slices, offset) and not has_bit(left, offset) {
          owners[offset] == at and before[offset] == pieces.size
        } else {
          owners[offset] == before[offset]
        }
      }

      invariant every offset in 0..window_size {
        not has_bit(left, offset) or has_bit(piece.slices, offset)
      }

      offset = left.trailing_zeros()
      if owners[offset] != pieces.size { panic("no slice has two parts") }
      owners[offset] = at
      proof drop_lowest_bit(left)
      left &= left - 1
    }
  }

  owners
}
