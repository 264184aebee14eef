// What the machine's debugging hardware can do, and the kinds of address range that it deals in.

pub module

pub const address_space = 1 << 32
pub const page_size = 4096
pub const register_count = 4

// The most bytes that a watch register covers, or that one instruction writes.
pub const word_size = 8

pub type Address = Int where 0 <= it < address_space
pub type MemorySize = Int where 0 <= it <= address_space
pub type PageNumber = Int where 0 <= it < address_space / page_size

// The bytes from start up to, but not including, end. It's never empty.
pub data Range { start: Address, end: MemorySize } where start < end

// A range whose contents fit in a u64, at any alignment.
pub type SmallRange = Range where it.end - it.start <= word_size

// What one watch register covers: 1, 2, 4 or 8 bytes, starting at a multiple of that size.
pub type Span = Range where is_span(it.start, it.end - it.start)

fn is_span(start: Int, size: Int) -> Bool {
  size == 1
    or (size == 2 and start % 2 == 0)
    or (size == 4 and start % 4 == 0)
    or (size == 8 and start % 8 == 0)
}

Range is Shown {
  fn text(self) -> Text { "0x{@start.hex(1)}..0x{@end.hex(1)}" }
}

pub fn Range.size(self) -> Int { @end - @start }

pub fn Range.first_page(self) -> PageNumber { @start / page_size }

pub fn Range.last_page(self) -> PageNumber { (@end - 1) / page_size }

pub fn Range.overlaps(self, other: Range) -> Bool { @start < other.end and other.start < @end }

// Returns the bytes that are in both ranges.
pub fn Range.intersection(self, other: Range) -> Range {
  require @overlaps(other)

  Range { start: max(@start, other.start), end: min(@end, other.end) }
}

// Why a program can't go on. The instruction that faults has no effect.
pub type Fault = bad_address(u64) | no_instruction(Int)

// Why the machine stopped running.
pub type Event = halted | faulted(Fault) | out_of_steps
