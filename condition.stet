// What a write has to do for a watch to count it.

pub module

import ./hardware { word_size }

// A write has to meet each part that's set, so `Condition {}` is no condition at all.
pub data Condition { changes_only: Bool = false, comparison: Comparison? = none }

// The watch's whole value after the write is on the left, and the number is on the right.
pub data Comparison { relation: Relation, number: Number }

pub type Relation = equal | not_equal | less | greater

// This also says how the whole value is read. Signed is two's complement at the watch's own size.
pub type Number = unsigned(u64) | signed(Int)

// The size of a watch that has a whole value.
pub type WholeSize = Int where 1 <= it <= word_size

// How many different values this many bytes can hold, for up to 8 bytes.
pub spec fn value_count(size: Int) -> Int {
  match size {
    1 => 1 << 8
    2 => 1 << 16
    3 => 1 << 24
    4 => 1 << 32
    5 => 1 << 40
    6 => 1 << 48
    7 => 1 << 56
    else => 1 << 64
  }
}

pub spec fn Number.is_in_range(self, size: Int) -> Bool {
  match self {
    :unsigned(n) => n < value_count(size)
    :signed(n) => -value_count(size) <= 2 * n < value_count(size)
  }
}

// Whether a watch of this size can have the condition.
pub spec fn Condition.suits(self, size: Int) -> Bool {
  if @comparison is some(comparison) { size <= 8 and comparison.number.is_in_range(size) }
}

// Whether the comparison is true of a watch of this size, whose bytes are `whole` when unsigned.
pub spec fn Comparison.is_true_of(self, whole: Int, size: Int) -> Bool {
  difference = match @number {
    :unsigned(n) => whole - n
    :signed(n) => if 2 * whole < value_count(size) {
      whole - n
    } else {
      whole - value_count(size) - n
    }
  }

  match @relation {
    :equal => difference == 0
    :not_equal => difference != 0
    :less => difference < 0
    :greater => difference > 0
  }
}

// Whether a watch of this size can hold the number.
pub fn Number.fits(self, size: WholeSize) -> Bool {
  claim result == @is_in_range(size)

  unused_bits = 64 - 8 * size
  match self {
    :unsigned(n) => n <= u64.max_value() >> unused_bits
    :signed(n) => Int.min_value() >> unused_bits <= n <= Int.max_value() >> unused_bits
  }
}

pub fn Comparison.is_met_by(self, whole: u64, size: WholeSize) -> Bool {
  claim if whole < value_count(size) { result == @is_true_of(whole, size) }

  (value, number) = match @number {
    :unsigned(n) => (i128(whole), i128(n))
    :signed(n) => (i128(sign_extend(whole, size)), i128(n))
  }

  match @relation {
    :equal => value == number
    :not_equal => value != number
    :less => value < number
    :greater => value > number
  }
}

fn sign_extend(whole: u64, size: WholeSize) -> Int {
  unused_bits = 64 - 8 * size
  Int.wrap(whole <<% unused_bits) >> unused_bits
}
