// What a write has to do for a watch to count it.

pub module

import ./hardware { word_size }

// A write has to meet each part that's set, so `Condition {}` is no condition at all.
pub data Condition { changes_only: Bool = false, comparison: Comparison? = none }

// The watch's whole value after the write is on the left, and the number is on the right.
pub data Comparison { relation: Relation, number: Number }

pub type Relation = equal | not_equal | less | greater

// This also says how the whole value is read. Signed is two's complement at the watch's own size.
pub type Number = unsigned(u64) | signed(Int)

// The size of a watch that has a whole value.
pub type WholeSize = Int where 1 <= it <= word_size

// Whether a watch of this size can hold the number.
pub fn Number.fits(self, size: WholeSize) -> Bool {
  unused_bits = 64 - 8 * size
  match self {
    :unsigned(n) => n <= u64.max_value() >> unused_bits
    :signed(n) => Int.min_value() >> unused_bits <= n <= Int.max_value() >> unused_bits
  }
}

pub fn Comparison.is_met_by(self, whole: u64, size: WholeSize) -> Bool {
  (value, number) = match @number {
    :unsigned(n) => (i128(whole), i128(n))
    :signed(n) => (i128(sign_extend(whole, size)), i128(n))
  }

  match @relation {
    :equal => value == number
    :not_equal => value != number
    :less => value < number
    :greater => value > number
  }
}

fn sign_extend(whole: u64, size: WholeSize) -> Int {
  unused_bits = 64 - 8 * size
  Int.wrap(whole <<% unused_bits) >> unused_bits
}
