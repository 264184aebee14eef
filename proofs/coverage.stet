// Why the spans that a page is split into cover exactly its watched bytes, and are counted right.

part of coverage

// Whether these are all of a block's span starts from the first of them on.
spec fn are_last_starts(watched: u64, starts: u64) -> Bool {
  every i in 0..64 {
    has_bit(starts, i) == (i >= starts.trailing_zeros() and has_bit(span_starts(watched), i))
  }
}

proof fn first_span(watched: u64) {
  claim are_last_starts(watched, span_starts(watched))
  claim every i in 0..64 {
    if i < span_starts(watched).trailing_zeros() { not has_bit(watched, i) }
  }
}

// A span has all the watched bytes from its start up to the next span's, and no others.
proof fn next_span(watched: u64, starts: u64) {
  require starts != 0, are_last_starts(watched, starts)

  spec rest = starts & (starts -% 1)
  spec start = starts.trailing_zeros()
  spec next = rest.trailing_zeros()
  spec end = start + span_size(watched, start)
  claim are_last_starts(watched, rest)
  claim rest.count_ones() == starts.count_ones() - 1
  claim end <= next
  claim every i in start..next { has_bit(watched, i) == (i < end) }

  drop_lowest_bit(starts)
  span_is_whole(watched, start)
  prove every i in start..next {
    if has_bit(watched, i) { i < end }
  } by {
    no_byte_is_left_out(watched, start, i)
  }
}

proof fn drop_lowest_bit(bits: u64) {
  require bits != 0

  spec rest = bits & (bits -% 1)
  claim rest.count_ones() == bits.count_ones() - 1
  claim bits.trailing_zeros() < rest.trailing_zeros() and has_bit(bits, bits.trailing_zeros())
  claim rest == 0 or has_bit(rest, rest.trailing_zeros())
  claim every i in 0..64 {
    has_bit(rest, i) == (i != bits.trailing_zeros() and has_bit(bits, i))
  }

  claim every i in 0..64 { i >= rest.trailing_zeros() or not has_bit(rest, i) }
}

// All of a span's bytes are watched, and no other span starts inside it.
proof fn span_is_whole(watched: u64, start: Int) {
  require 0 <= start < 64, has_bit(span_starts(watched), start)
  claim start + span_size(watched, start) <= 64
  claim every i in 0..64 {
    if start <= i < start + span_size(watched, start) {
      has_bit(watched, i) and (i == start or not has_bit(span_starts(watched), i))
    }
  }
}

// A watched byte is in the last span that starts at or before it.
proof fn no_byte_is_left_out(watched: u64, start: Int, at: Int) {
  require 0 <= start <= at < 64, has_bit(span_starts(watched), start), has_bit(watched, at)
  require every i in 0..64 {
    if start < i <= at { not has_bit(span_starts(watched), i) }
  }

  claim at < start + span_size(watched, start)
}

proof fn one_block_changes(before: [u8], after: [u8], block: Int, first: Int, end: Int) {
  require first <= end
  require every other in first..end {
    other == block or spans_in_block(after, other) == spans_in_block(before, other)
  }

  decreases end - first

  spec gain = spans_in_block(after, block) - spans_in_block(before, block)
  claim spans_in(after, first, end)
    == spans_in(before, first, end) + if first <= block < end { gain } else { 0 }

  if first < end { one_block_changes(before, after, block, first, end - 1) }
}

// A page with a watched byte needs at least one register.
proof fn has_a_span(coverage: Coverage, address: Int) {
  require coverage.is_watched(address), address / page_size < coverage.span_counts.size
  claim coverage.span_counts[address / page_size] > 0

  spec block = address / block_size
  spec first = address / page_size * blocks_per_page
  spec watched = coverage.bits.load_le64(block * 8)
  prove watched != 0
  first_span(watched)
  prove span_starts(watched) != 0 by bits
  prove spans_in_block(coverage.bits, block) > 0
  counts_add_up(coverage.bits, block, first, first + blocks_per_page)
}

proof fn counts_add_up(bits: [u8], block: Int, first: Int, end: Int) {
  require first <= end
  decreases end - first
  claim spans_in(bits, first, end)
    >= if first <= block < end { spans_in_block(bits, block) } else { 0 }

  if first < end { counts_add_up(bits, block, first, end - 1) }
}
