// Which bytes of memory are watched, as a bit for each. It tells a needless trap from a hit with
// one load, however many watches there are. It also splits the watched bytes into the fewest spans
// that cover exactly them, so watches that touch or overlap share their spans.

part proofs/coverage

import ./hardware { Address, MemorySize, PageNumber, Range, SmallRange, Span, page_size }

// The bits are mostly handled a u64 at a time. The 64 bytes of memory that one covers are a block.
const block_size = 64
const blocks_per_page = page_size / block_size

pub type Coverage { bits: List<u8>, span_counts: List<u16> }
  claim @bits.size == @span_counts.size * (page_size / 8) + 1, @bits[@bits.size - 1] == 0
  claim every page, count in @span_counts {
    count == spans_in(@bits, page * blocks_per_page, (page + 1) * blocks_per_page)
  }

// How many spans there are in a run of blocks.
spec fn spans_in(bits: [u8], first: Int, end: Int) -> Int {
  range_list(first, end).sum(block => spans_in_block(bits, block))
}

spec fn spans_in_block(bits: [u8], block: Int) -> Int {
  if 0 <= block * 8 <= bits.size - 8 {
    span_starts(bits.load_le64(block * 8)).count_ones()
  } else {
    0
  }
}

pub fn Coverage.new(memory_size: MemorySize) -> Coverage {
  claim every address: Int { not result.is_watched(address) }
  claim every page: PageNumber { result.spans_on(page) == 0 }

  pages = hardware.page_count(memory_size)
  Coverage {
    // The extra byte lets has_any load two at the very end of memory.
    bits: List.filled(pages * page_size / 8 + 1, u8(0)),
    span_counts: List.filled(pages, u16(0)),
  }
}

pub spec fn Coverage.is_watched(self, address: Int) -> Bool {
  0 <= address < 8 * @bits.size and ((@bits[address / 8] >> (address % 8)) & 1) == 1
}

pub spec fn Coverage.spans_on(self, page: PageNumber) -> Int {
  if page < @span_counts.size { @span_counts[page] } else { 0 }
}

pub fn Coverage.page_count(self) -> Size {
  claim every address: Int {
    if @is_watched(address) { address / page_size < result }
  }

  @span_counts.size
}

// Whether any of these bytes is watched.
pub fn Coverage.has_any(self, range: SmallRange) -> Bool {
  claim result == any i in 0..8 { i < range.size() and @is_watched(range.start + i) }

  (at, offset) = (range.start / 8, range.start % 8)
  window = u64(@bits.load_le16(at))
  has_any_bit(window, offset, range.size())
}

fn has_any_bit(bits: u64, offset: Int, size: Int) -> Bool {
  require 0 <= offset < 8, 1 <= size <= 8
  claim result == any i in 0..8 { i < size and has_bit(bits, offset + i) }

  (bits & bit_run(offset, size)) != 0
}

pub fn Coverage.set(edit self, range: Range, is_watched: Bool) {
  claim every address: Int {
    @is_watched(address)
      == if range.has(address) { is_watched } else { (old self).is_watched(address) }
  }

  claim every page: PageNumber {
    range.reaches(page) or @spans_on(page) == (old self).spans_on(page)
  }

  var at: MemorySize = range.start
  while at < range.end {
    (block, offset) = (at / block_size, at % block_size)
    size = min(range.end - at, block_size - offset)
    @set_in_block(block, offset, size, is_watched)
    at += size
  }
}

fn Coverage.set_in_block(edit self, block: Int, offset: Int, size: Int, is_watched: Bool) {
  require 0 <= offset < 64, 1 <= size <= 64 - offset
  claim every address: Int {
    @is_watched(address)
      == if offset <= address - block * block_size < offset + size {
        is_watched
      } else {
        (old self).is_watched(address)
      }
  }

  claim every page: PageNumber {
    page == block / blocks_per_page or @spans_on(page) == (old self).spans_on(page)
  }

  before = @load_block(block)
  after = with_run(before, offset, size, is_watched)
  spec old_bits = @bits
  page = block / blocks_per_page
  @bits.store_le64(block * 8, after)
  edit count = @span_counts[page]
  count = u16(Int(count) + span_starts(after).count_ones() - span_starts(before).count_ones())
  prove every other: Int {
    other == block or spans_in_block(@bits, other) == spans_in_block(old_bits, other)
  }

  prove every p in 0..@span_counts.size {
    spans_in(@bits, p * 64, (p + 1) * 64)
      == spans_in(old_bits, p * 64, (p + 1) * 64)
        + if p == page {
          spans_in_block(@bits, block) - spans_in_block(old_bits, block)
        } else {
          0
        }
  } by {
    one_block_changes(old_bits, @bits, block, p * 64, (p + 1) * 64)
  }

  prove @load_block(block) == after
}

fn Coverage.load_block(self, block: Int) -> u64 {
  claim every address in block * block_size..(block + 1) * block_size {
    has_bit(result, address - block * block_size) == @is_watched(address)
  }

  bits = @bits.load_le64(block * 8)
  prove every i in 0..8 { u8.wrap(bits >> (8 * i)) == @bits[block * 8 + i] }

  bits
}

fn with_run(bits: u64, offset: Int, size: Int, value: Bool) -> u64 {
  require 0 <= offset < 64, 1 <= size <= 64 - offset
  claim every i in 0..64 {
    has_bit(result, i) == if offset <= i < offset + size { value } else { has_bit(bits, i) }
  }

  if value { bits | bit_run(offset, size) } else { bits & ~bit_run(offset, size) }
}

// How many watch registers it would take to cover a page's watched bytes.
pub fn Coverage.span_count(self, page: PageNumber) -> Int {
  claim result == @spans_on(page)
  claim every address in page * page_size..(page + 1) * page_size {
    if @is_watched(address) { result > 0 }
  }

  count = @span_counts[page]
  prove every address in page * page_size..(page + 1) * page_size {
    if @is_watched(address) { count > 0 }
  } by {
    has_a_span(self, address)
  }

  count
}

// Adds those spans to a list, in order. They have each of the page's watched bytes once, and no
// other byte.
pub fn Coverage.add_spans(self, page: PageNumber, edit spans: List<Span>) {
  claim spans.size == old spans.size + @spans_on(page)
  claim every address: Int {
    times_covered(spans, address)
      == times_covered(old spans, address)
        + Int(address / page_size == page and @is_watched(address))
  }

  first = page * blocks_per_page
  for block in first..first + blocks_per_page {
    invariant block == first or page < @span_counts.size
    invariant spans.size == old spans.size + spans_in(@bits, first, block)
    invariant every address: Int {
      times_covered(spans, address)
        == times_covered(old spans, address)
          + Int(first * block_size <= address < block * block_size and @is_watched(address))
    }

    watched = @load_block(block)
    if watched != 0 { add_block_spans(watched, block * block_size, edit spans) }
  }
}

pub spec fn times_covered(spans: [Span], address: Int) -> Int {
  spans.count(span => span.has(address))
}

fn add_block_spans(watched: u64, base: Address, edit spans: List<Span>) {
  claim spans.size == old spans.size + span_starts(watched).count_ones()
  claim every address: Int {
    times_covered(spans, address)
      == times_covered(old spans, address)
        + Int(0 <= address - base < 64 and has_bit(watched, address - base))
  }

  var starts = span_starts(watched)
  proof first_span(watched)
  while starts != 0 {
    // The spans so far have just the watched bytes before the next start.
    invariant spans.size + starts.count_ones() == old spans.size + span_starts(watched).count_ones()
    invariant every address: Int {
      times_covered(spans, address)
        == times_covered(old spans, address)
          + Int(0 <= address - base < starts.trailing_zeros() and has_bit(watched, address - base))
    }

    proof next_span(watched, starts)
    offset = starts.trailing_zeros()
    spans.push(Range { start: base + offset, end: base + offset + span_size(watched, offset) })
    starts &= starts - 1
  }
}

// For a block, the offsets at which an aligned 2, 4 or 8 bytes are all watched.
data FullSpans { twos: u64, fours: u64, eights: u64 }

fn full_spans(watched: u64) -> FullSpans {
  twos = watched & (watched >> 1) & 0x5555_5555_5555_5555
  fours = twos & (twos >> 2) & 0x1111_1111_1111_1111
  FullSpans { twos, fours, eights: fours & (fours >> 4) & 0x0101_0101_0101_0101 }
}

// Returns the offsets at which a block's spans start. Every watched byte starts one, unless it
// starts the second half of a larger one.
fn span_starts(watched: u64) -> u64 {
  full = full_spans(watched)
  watched & ~((full.twos << 1) | (full.fours << 2) | (full.eights << 4))
}

// Returns the size of the span that starts at this offset.
fn span_size(watched: u64, offset: Int) -> Int {
  require 0 <= offset < block_size

  full = full_spans(watched)
  if has_bit(full.eights, offset) { return 8 }
  if has_bit(full.fours, offset) { return 4 }
  if has_bit(full.twos, offset) { 2 } else { 1 }
}

fn has_bit(bits: u64, offset: Int) -> Bool {
  require 0 <= offset < 64

  ((bits >> offset) & 1) == 1
}

// Returns `size` ones, starting at bit `offset`.
fn bit_run(offset: Int, size: Int) -> u64 {
  require 0 <= offset < 64, 1 <= size <= 64 - offset

  (u64.max_value() >> (64 - size)) << offset
}
