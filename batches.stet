// A thread keeps its parts to itself until it leaves a request, so that they needn't pass through
// the pool's lock one at a time. The caller then puts them all in order.

// The parts of some of a request's slices. They're kept in small pieces, since the caller's thread
// frees them, and the allocator holds on to megabytes of large blocks that another thread made.
pub type Batch<Part: Owned> { pieces: List<Piece<Part>> }

// A window is a run of this many slices, one for each bit of a u64.
const window_size = 64

// A batch holds room in advance for no more pieces than this.
const most_spare_pieces = 256

// One thread's parts from one window, in order. The bits of `slices` say which they are.
type Piece<Part: Owned> { window: Size, slices: u64, parts: List<Part> }

pub fn Batch.new() -> Batch<Part> { Batch { pieces: [] } }

// Has room for what a few threads would hand in, so that they seldom have to make it.
pub fn Batch.for_request(slices: Size) -> Batch<Part> {
  var pieces = List<Piece<Part>>()
  pieces.reserve_exact(min(slices.ceil_div(window_size / 4), most_spare_pieces))
  Batch { pieces }
}

// A batch's slices have to be added in rising order.
pub fn Batch.add(edit self, slice: Size, take part: Part) {
  window = slice / window_size
  if @pieces.last()?.window != window {
    var parts = List<Part>()
    parts.reserve_exact(16)
    @pieces.push(Piece { window, slices: 0, parts })
  }

  edit piece = @pieces[@pieces.size - 1]
  piece.slices |= u64(1) << (slice % window_size)
  piece.parts.push(part)
}

// Moves another batch's parts here. It keeps its room for the next turn, unless that's large.
pub fn Batch.absorb(edit self, edit other: Batch<Part>) {
  if other.pieces.size > most_spare_pieces { return @pieces.append(other.pieces.take()) }
  other.pieces.reverse()
  loop { @pieces.push(other.pieces.pop() else return) }
}

// Returns the parts in order. The batch has to hold each of a request's slices once.
pub fn Batch.into_parts(take self, slices: Size) -> List<Part> {
  var pieces = take @pieces
  if pieces.size == 1 and pieces[0].parts.size == slices { return pieces.remove(0).parts }
  pieces.sort_by(piece => piece.window)
  var parts = List<Part>(), start = 0
  parts.reserve_exact(slices)
  while parts.size < slices {
    var end = start + 1
    while pieces.get(end)?.window == pieces[start].window { end += 1 }
    merge(edit pieces[start..end], min(slices - parts.size, window_size), edit parts)
    start = end
  }

  parts
}

// Moves the parts of one window, which has `size` slices, out of its pieces.
fn merge<Part: Owned>(edit pieces: [Piece<Part>], size: Size, edit parts: List<Part>) {
  if pieces[0].parts.size == size { return parts.append(pieces[0].parts.take()) }
  var owners = [pieces.size; window_size]
  for at, edit piece in pieces {
    var left = piece.slices
    while left != 0 {
      owners[left.trailing_zeros()] = at
      left &= left - 1
    }

    piece.parts.reverse()
  }

  for at in owners[..size] {
    parts.push(pieces[at].parts.pop() else panic("every slice has its part"))
  }
}
