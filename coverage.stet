// Which bytes of memory are watched, as a bit for each. It tells a needless trap from a hit with
// one load, however many watches there are.

import ./hardware { MemorySize, Range, SmallRange, page_size }

// The bits are mostly handled a u64 at a time. The 64 bytes of memory that one covers are a block.
const block_size = 64

pub type Coverage { bits: List<u8> }

pub fn Coverage.new(memory_size: MemorySize) -> Coverage {
  // The extra byte lets has_any load two at the very end of memory.
  Coverage { bits: List.filled(hardware.page_count(memory_size) * page_size / 8 + 1, u8(0)) }
}

// Whether any of these bytes is watched.
pub fn Coverage.has_any(self, range: SmallRange) -> Bool {
  (u64(@bits.load_le16(range.start / 8)) & bit_run(range.start % 8, range.size())) != 0
}

pub fn Coverage.set(edit self, range: Range, is_watched: Bool) {
  var at: MemorySize = range.start
  while at < range.end {
    (block, offset) = (at / block_size, at % block_size)
    size = min(range.end - at, block_size - offset)
    before = @bits.load_le64(block * 8)
    after = if is_watched {
      before | bit_run(offset, size)
    } else {
      before & ~bit_run(offset, size)
    }

    @bits.store_le64(block * 8, after)
    at += size
  }
}

// Returns `size` ones, starting at bit `offset`.
fn bit_run(offset: Int, size: Int) -> u64 {
  require 0 <= offset < 64, 1 <= size <= 64 - offset

  (u64.max_value() >> (64 - size)) << offset
}
