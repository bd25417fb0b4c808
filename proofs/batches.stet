// Facts about a piece's bits, for the claims in batches.stet.

part of batches

spec fn has_bit(bits: u64, at: Int) -> Bool { 0 <= at < window_size and (bits >> at) & 1 == 1 }

// How many of the bits before `end` are set, which is where that slice's part is in its piece.
spec fn bits_below(bits: u64, end: Int) -> Int {
  claim 0 <= result

  if end <= 0 { 0 } else { bits_below(bits, end - 1) + Int(has_bit(bits, end - 1)) }
}

proof fn no_bits_from(bits: u64, from: Int, end: Int) {
  require 0 <= from <= end and every at in from..end { not has_bit(bits, at) }
  claim bits_below(bits, end) == bits_below(bits, from)

  if end > from { no_bits_from(bits, from, end - 1) }
}

proof fn set_bit_is_counted(bits: u64, at: Int, end: Int) {
  require has_bit(bits, at) and at < end
  claim bits_below(bits, at) < bits_below(bits, end)

  if end > at + 1 { set_bit_is_counted(bits, at, end - 1) }
}

// A bit that's set above all the others comes last, and moves none of them.
proof fn add_top_bit(bits: u64, top: Int) {
  require 0 <= top < window_size and bits >> top == 0

  spec more = bits | (u64(1) << top)
  claim every at in 0..window_size { has_bit(more, at) == (has_bit(bits, at) or at == top) }
  claim every at in top..window_size { not has_bit(bits, at) }
  claim every at in 0..=top { bits_below(more, at) == bits_below(bits, at) }
  claim every at in 0..top {
    if has_bit(bits, at) { bits_below(bits, at) < bits_below(bits, top) }
  }

  claim bits_below(bits, window_size) == bits_below(bits, top)
  claim bits_below(more, window_size) == bits_below(bits, top) + 1

  prove every at in 0..top {
    if has_bit(bits, at) { bits_below(bits, at) < bits_below(bits, top) }
  } by {
    set_bit_is_counted(bits, at, top)
  }

  no_bits_from(bits, top, window_size)
  no_bits_from(more, top + 1, window_size)
}

proof fn all_low_bits(bits: u64, size: Int) {
  require 1 <= size <= window_size
  claim if bits == u64.max_value() >> (window_size - size) {
    bits_below(bits, window_size) == size
      and every at in 0..size { has_bit(bits, at) and bits_below(bits, at) == at }
  }
}

proof fn drop_lowest_bit(bits: u64) {
  require bits != 0
  claim has_bit(bits, bits.trailing_zeros()) by bits
  claim every at in 0..64 {
    has_bit(bits & (bits - 1), at) == (has_bit(bits, at) and at != bits.trailing_zeros())
  } by bits
}
