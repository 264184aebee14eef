// Which bytes of memory are watched, as a bit for each. It tells a needless trap from a hit with
// one load, however many watches there are. It also splits the watched bytes into the fewest spans
// that cover exactly them, so watches that touch or overlap share their spans.

import ./hardware { MemorySize, PageNumber, Range, SmallRange, Span, page_size }

// The bits are mostly handled a u64 at a time. The 64 bytes of memory that one covers are a block.
const block_size = 64
const blocks_per_page = page_size / block_size

pub type Coverage { bits: List<u8>, span_counts: List<u16> }

pub fn Coverage.new(memory_size: MemorySize) -> Coverage {
  claim every address: Int { not result.is_watched(address) }

  pages = hardware.page_count(memory_size)
  Coverage {
    // The extra byte lets has_any load two at the very end of memory.
    bits: List.filled(pages * page_size / 8 + 1, u8(0)),
    span_counts: List.filled(pages, u16(0)),
  }
}

spec fn Coverage.is_watched(self, address: Int) -> Bool {
  0 <= address < 8 * @bits.size and ((@bits[address / 8] >> (address % 8)) & 1) == 1
}

// Whether any of these bytes is watched.
pub fn Coverage.has_any(self, range: SmallRange) -> Bool {
  claim result == any i in 0..8 { i < range.size() and @is_watched(range.start + i) }

  (at, offset) = (range.start / 8, range.start % 8)
  window = u64(@bits.load_le16(at))
  has_any_bit(window, offset, range.size())
}

fn has_any_bit(bits: u64, offset: Int, size: Int) -> Bool {
  require 0 <= offset < 8, 1 <= size <= 8
  claim result == any i in 0..8 { i < size and has_bit(bits, offset + i) }

  (bits & bit_run(offset, size)) != 0
}

pub fn Coverage.set(edit self, range: Range, is_watched: Bool) {
  claim every address: Int {
    @is_watched(address)
      == if range.has(address) { is_watched } else { (old self).is_watched(address) }
  }

  var at: MemorySize = range.start
  while at < range.end {
    (block, offset) = (at / block_size, at % block_size)
    size = min(range.end - at, block_size - offset)
    @set_in_block(block, offset, size, is_watched)
    at += size
  }
}

fn Coverage.set_in_block(edit self, block: Int, offset: Int, size: Int, is_watched: Bool) {
  require 0 <= offset < 64, 1 <= size <= 64 - offset
  claim every address: Int {
    @is_watched(address)
      == if offset <= address - block * block_size < offset + size {
        is_watched
      } else {
        (old self).is_watched(address)
      }
  }

  before = @load_block(block)
  after = with_run(before, offset, size, is_watched)
  @bits.store_le64(block * 8, after)
  prove @load_block(block) == after
  edit count = @span_counts[block / blocks_per_page]
  count = u16(Int(count) + span_starts(after).count_ones() - span_starts(before).count_ones())
}

fn Coverage.load_block(self, block: Int) -> u64 {
  claim every address in block * block_size..(block + 1) * block_size {
    has_bit(result, address - block * block_size) == @is_watched(address)
  }

  bits = @bits.load_le64(block * 8)
  prove every i in 0..8 { u8.wrap(bits >> (8 * i)) == @bits[block * 8 + i] }

  bits
}

fn with_run(bits: u64, offset: Int, size: Int, value: Bool) -> u64 {
  require 0 <= offset < 64, 1 <= size <= 64 - offset
  claim every i in 0..64 {
    has_bit(result, i) == if offset <= i < offset + size { value } else { has_bit(bits, i) }
  }

  if value { bits | bit_run(offset, size) } else { bits & ~bit_run(offset, size) }
}

// How many watch registers it would take to cover a page's watched bytes.
pub fn Coverage.span_count(self, page: PageNumber) -> Int { @span_counts[page] }

// Visits those spans, in order.
pub fn Coverage.each_span(self, page: PageNumber, visit: fn(Span)) {
  for block in page * blocks_per_page..(page + 1) * blocks_per_page {
    watched = @load_block(block)
    if watched == 0 { continue }
    var starts = span_starts(watched)
    while starts != 0 {
      offset = starts.trailing_zeros()
      start = block * block_size + offset
      visit(Range { start, end: start + span_size(watched, offset) })
      starts &= starts - 1
    }
  }
}

// For a block, the offsets at which an aligned 2, 4 or 8 bytes are all watched.
data FullSpans { twos: u64, fours: u64, eights: u64 }

fn full_spans(watched: u64) -> FullSpans {
  twos = watched & (watched >> 1) & 0x5555_5555_5555_5555
  fours = twos & (twos >> 2) & 0x1111_1111_1111_1111
  FullSpans { twos, fours, eights: fours & (fours >> 4) & 0x0101_0101_0101_0101 }
}

// Returns the offsets at which a block's spans start. Every watched byte starts one, unless it
// starts the second half of a larger one.
fn span_starts(watched: u64) -> u64 {
  full = full_spans(watched)
  watched & ~((full.twos << 1) | (full.fours << 2) | (full.eights << 4))
}

// Returns the size of the span that starts at this offset.
fn span_size(watched: u64, offset: Int) -> Int {
  require 0 <= offset < block_size

  full = full_spans(watched)
  if has_bit(full.eights, offset) { return 8 }
  if has_bit(full.fours, offset) { return 4 }
  if has_bit(full.twos, offset) { 2 } else { 1 }
}

// Whether the span that starts at `start`, if there is one, has the byte at `offset`.
fn is_in_span(watched: u64, start: Int, offset: Int) -> Bool {
  require 0 <= start < 64, 0 <= offset < 64

  has_bit(span_starts(watched), start) and start <= offset < start + span_size(watched, start)
}

pub proof fn spans_are_exact(watched: u64, offset: Int, start: Int, other_start: Int) {
  require 0 <= offset < 64, 0 <= start < 64, 0 <= other_start < 64

  // Each span is one that a register can hold.
  claim span_size(watched, start) is 1 | 2 | 4 | 8
  claim (start & (span_size(watched, start) - 1)) == 0

  // A watched byte is in a span, a neighbor is in none, and no byte is in two.
  claim if has_bit(watched, offset) {
    any first in 0..64 { is_in_span(watched, first, offset) }
  }

  claim if is_in_span(watched, start, offset) { has_bit(watched, offset) }
  claim if is_in_span(watched, start, offset) and is_in_span(watched, other_start, offset) {
    start == other_start
  }
}

fn has_bit(bits: u64, offset: Int) -> Bool {
  require 0 <= offset < 64

  ((bits >> offset) & 1) == 1
}

// Returns `size` ones, starting at bit `offset`.
fn bit_run(offset: Int, size: Int) -> u64 {
  require 0 <= offset < 64, 1 <= size <= 64 - offset

  (u64.max_value() >> (64 - size)) << offset
}
