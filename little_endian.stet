// Cuts bytes out of a little-endian number, and splices them into one.

// Returns `size` bytes of a little-endian number, starting at byte `offset`.
pub fn bytes_of(value: u64, offset: Int, size: Int) -> u64 {
  require 0 <= offset < 8, 1 <= size <= 8 - offset
  claim is_part(result, value, offset, size)

  (value >> (8 * offset)) & (u64.max_value() >> (64 - 8 * size))
}

// Returns a little-endian number with `size` of its bytes replaced, starting at byte `offset`.
pub fn with_bytes(value: u64, offset: Int, size: Int, part: u64) -> u64 {
  require 0 <= offset < 8, 1 <= size <= 8 - offset
  claim is_spliced(result, value, offset, size, part)

  mask = (u64.max_value() >> (64 - 8 * size)) <<% (8 * offset)
  (value & ~mask) | ((part <<% (8 * offset)) & mask)
}

// Whether `part` is `size` bytes of a value, starting at byte `offset`.
pub spec fn is_part(part: u64, value: u64, offset: Int, size: Int) -> Bool {
  0 <= offset < 8 and 1 <= size <= 8 - offset and every i in 0..8 {
    u8.wrap(part >> (8 * i)) == if i < size { u8.wrap(value >> (8 * (offset + i))) } else { 0 }
  }
}

// Whether `spliced` is a value with the low `size` bytes of `part` put in at byte `offset`.
pub spec fn is_spliced(spliced: u64, value: u64, offset: Int, size: Int, part: u64) -> Bool {
  0 <= offset and every i in 0..8 {
    u8.wrap(spliced >> (8 * i))
      == if offset <= i < offset + size {
        u8.wrap(part >> (8 * (i - offset)))
      } else {
        u8.wrap(value >> (8 * i))
      }
  }
}
