// What the machine's debugging hardware can do, and the kinds of address range that it deals in.

pub module

pub const address_space = 1 << 32
pub const page_size = 4096
pub const register_count = 4

// The most bytes that a watch register covers, or that one instruction writes.
pub const word_size = 8

pub type Address = Int where 0 <= it < address_space
pub type MemorySize = Int where 0 <= it <= address_space
pub type PageNumber = Int where 0 <= it < address_space / page_size
pub type WatchRegister = Int where 0 <= it < register_count

// The bytes from start up to, but not including, end. It's never empty.
pub data Range { start: Address, end: MemorySize } where start < end

// A range whose contents fit in a u64, at any alignment.
pub type SmallRange = Range where it.end - it.start <= word_size

// What one watch register covers: 1, 2, 4 or 8 bytes, starting at a multiple of that size.
pub type Span = Range where is_span(it.start, it.end - it.start)

fn is_span(start: Int, size: Int) -> Bool {
  size == 1
    or (size == 2 and start % 2 == 0)
    or (size == 4 and start % 4 == 0)
    or (size == 8 and start % 8 == 0)
}

Range is Shown {
  fn text(self) -> Text { "0x{@start.hex(1)}..0x{@end.hex(1)}" }
}

// The last page may be only partly in memory.
pub fn page_count(memory_size: MemorySize) -> Size { memory_size.ceil_div(page_size) }

pub fn Range.size(self) -> Int { @end - @start }

pub fn Range.first_page(self) -> PageNumber { @start / page_size }

pub fn Range.last_page(self) -> PageNumber { (@end - 1) / page_size }

pub spec fn Range.has(self, address: Int) -> Bool { @start <= address < @end }

pub fn Range.overlaps(self, other: Range) -> Bool {
  claim result == any address: Int { @has(address) and other.has(address) }

  spec first = max(@start, other.start)
  prove if @start < other.end and other.start < @end { @has(first) and other.has(first) }

  // With `and`, the first test would be a branch that's hard to predict.
  (@start < other.end) & (other.start < @end)
}

// Returns the bytes that are in both ranges.
pub fn Range.intersection(self, other: Range) -> Range {
  require @overlaps(other)
  claim every address: Int {
    result.has(address) == (@has(address) and other.has(address))
  }

  Range { start: max(@start, other.start), end: min(@end, other.end) }
}

// Why a program can't go on. The instruction that faults has no effect.
pub type Fault = bad_address(u64) | no_instruction(Int)

// A write that's about to happen, and the address of the instruction that makes it.
pub data Write { instruction: Int, range: SmallRange }

// Why the machine stopped running. A trap doesn't say whether a register or a page caused it.
pub type Event = trapped(Write) | halted | faulted(Fault) | out_of_steps

// All that the watcher needs of a machine. machine.Machine is one, and your emulator can be
// another. It has to begin with its watch registers empty and no page trapped.
pub trait Target {
  // This never changes.
  memory_size(self) -> MemorySize

  // How many instructions have completed.
  step_count(self) -> Int

  // Returns the little-endian number in these bytes, which are in memory.
  peek(self, range: SmallRange) -> u64

  set_watch_register(edit self, index: WatchRegister, span: Span?)
  set_page_trap(edit self, page: PageNumber, is_trapped: Bool)

  // Runs until the program stops, or until the step count reaches the limit. A write that's wholly
  // in memory traps, before it changes anything, if any of its bytes is in a watch register's span
  // or on a trapped page.
  resume(edit self, step_limit: Int) -> Event

  // Completes the instruction that just trapped, without trapping again.
  step_over(edit self)
}
