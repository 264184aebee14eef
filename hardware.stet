// What the machine's debugging hardware can do, and the kinds of address range that it deals in.

pub module

pub const address_space = 1 << 32
pub const page_size = 4096
pub const register_count = 4

// The most bytes that a watch register covers, or that one write stores.
pub const word_size = 8

pub type Address = Int where 0 <= it < address_space
pub type MemorySize = Int where 0 <= it <= address_space
pub type PageNumber = Int where 0 <= it < address_space / page_size
pub type WatchRegister = Int where 0 <= it < register_count

// The bytes from start up to, but not including, end. It's never empty.
pub data Range { start: Address, end: MemorySize } where start < end

// A range whose contents fit in a u64, at any alignment.
pub type SmallRange = Range where it.end - it.start <= word_size

// What one watch register covers: 1, 2, 4 or 8 bytes, starting at a multiple of that size.
pub type Span = Range where is_span(it.start, it.end - it.start)

fn is_span(start: Int, size: Int) -> Bool {
  size == 1
    or (size == 2 and start % 2 == 0)
    or (size == 4 and start % 4 == 0)
    or (size == 8 and start % 8 == 0)
}

Range is Shown {
  fn text(self) -> Text { "0x{@start.hex(1)}..0x{@end.hex(1)}" }
}

// The last page may be only partly in memory.
pub fn page_count(memory_size: MemorySize) -> Size { memory_size.ceil_div(page_size) }

pub fn Range.size(self) -> Int { @end - @start }

pub fn Range.first_page(self) -> PageNumber { @start / page_size }

pub fn Range.last_page(self) -> PageNumber { (@end - 1) / page_size }

pub spec fn Range.has(self, address: Int) -> Bool { @start <= address < @end }

pub spec fn Range.reaches(self, page: Int) -> Bool {
  @start < (page + 1) * page_size and page * page_size < @end
}

pub fn Range.contains(self, other: Range) -> Bool { @start <= other.start and other.end <= @end }

pub fn Range.overlaps(self, other: Range) -> Bool {
  claim result == any address: Int { @has(address) and other.has(address) }

  spec first = max(@start, other.start)
  prove if @start < other.end and other.start < @end { @has(first) and other.has(first) }

  // With `and`, the first test would be a branch that's hard to predict.
  (@start < other.end) & (other.start < @end)
}

// Returns the bytes that are in both ranges.
pub fn Range.intersection(self, other: Range) -> Range {
  require @overlaps(other)
  claim every address: Int {
    result.has(address) == (@has(address) and other.has(address))
  }

  Range { start: max(@start, other.start), end: min(@end, other.end) }
}

// Why a program can't go on. The read or write that faults has no effect.
pub type Fault = bad_address(u64) | no_instruction(Int)

// A write that's about to happen, and the address of the instruction that makes it.
pub data Write { instruction: Int, range: SmallRange }

// Why the machine stopped running. A trap doesn't say whether a register or a page caused it.
pub type Event = trapped(Write) | halted | faulted(Fault) | out_of_steps

// All that the watcher needs of a machine. machine.Machine is one, and your emulator can be
// another. An instruction may make any number of writes, and each traps separately.
//
// The watcher's proofs rest on the claims here. They only bind a Target that sets `is_proved` and
// gives the spec members, as Machine does. Any other can leave all of those out.
pub trait Target {
  const is_proved: Bool = false

  spec byte_at(self, _address: Int) -> u8 { 0 }
  spec traps_page(self, _page: Int) -> Bool { false }
  spec watch_register(self, _index: WatchRegister) -> Span? { none }

  // The writes that the program has made, oldest first, and the one that it's about to make.
  spec writes(self) -> [Write] { [] }
  spec next_write(self) -> Write? { none }

  // The halt or the fault that the program has come to, if it can't go on.
  spec ending(self) -> Event? { none }

  // This never changes.
  memory_size(self) -> MemorySize

  // How many instructions have completed. It never goes down during a run.
  step_count(self) -> Int

  // Returns the little-endian number in these bytes, which are in memory.
  peek(self, range: SmallRange) -> u64
    claim if Self.is_proved { @holds(range, result) }

  set_watch_register(edit self, index: WatchRegister, span: Span?)
    claim if Self.is_proved {
      @has_same_data(old self) and @has_same_pages(old self) and every i in 0..register_count {
        @watch_register(i) == if i == index { span } else { (old self).watch_register(i) }
      }
    }

  set_page_trap(edit self, page: PageNumber, is_trapped: Bool)
    claim if Self.is_proved {
      @has_same_data(old self) and @has_same_registers(old self) and every other: Int {
        @traps_page(other) == if other == page { is_trapped } else { (old self).traps_page(other) }
      }
    }

  // Runs until the program stops, or until the step count reaches the limit. A write that's wholly
  // in memory traps, before it changes anything, if any of its bytes is in a watch register's span
  // or on a trapped page.
  resume(edit self, step_limit: Int) -> Event
    claim if Self.is_proved {
      @has_same_pages(old self)
        and @has_same_registers(old self)
        and (old self).writes().is_prefix_of(@writes())
        and every address: Int {
          if (old self).traps_byte(address) { @has_left_alone(address, old self) }
        }
    }
    claim if Self.is_proved and result is :trapped(write) { @next_write() == write }
    claim if Self.is_proved and result is :halted | :faulted(_) { @ending() == result }
    claim if Self.is_proved and result is :out_of_steps { @step_count() >= step_limit }

  // Makes the write that just trapped, without trapping again. If its instruction has more writes,
  // they wait for the next `resume`.
  step_over(edit self)
    claim if Self.is_proved and (old self).next_write() is some(write) {
      @has_same_pages(old self) and @has_same_registers(old self) and @has_made(write, old self)
    }
}

// Whether a write to this byte traps.
pub spec fn Target.traps_byte(self, address: Int) -> Bool {
  (address >= 0 and @traps_page(address / page_size))
    or any index in 0..register_count { @watch_register(index) is some(span) and span.has(address) }
}

// Whether `value` is the little-endian number in these bytes.
pub spec fn Target.holds(self, range: SmallRange, value: u64) -> Bool {
  every i in 0..8 {
    u8.wrap(value >> (8 * i)) == if i < range.size() { @byte_at(range.start + i) } else { 0 }
  }
}

// Whether a byte is as it was, and no write since then has touched it, even to store the same
// value.
pub spec fn Target.has_left_alone(self, address: Int, before: Self) -> Bool {
  @byte_at(address) == before.byte_at(address)
    and every i in before.writes().size..@writes().size { not @writes()[i].range.has(address) }
}

// Whether this is the only write since then.
pub spec fn Target.has_made(self, write: Write, before: Self) -> Bool {
  @writes() == before.writes() + [write] and every address: Int {
    write.range.has(address) or @byte_at(address) == before.byte_at(address)
  }
}

pub spec fn Target.has_same_data(self, other: Self) -> Bool {
  @writes() == other.writes() and every address: Int { @byte_at(address) == other.byte_at(address) }
}

pub spec fn Target.has_same_pages(self, other: Self) -> Bool {
  every page: Int { @traps_page(page) == other.traps_page(page) }
}

pub spec fn Target.has_same_registers(self, other: Self) -> Bool {
  every index in 0..register_count { @watch_register(index) == other.watch_register(index) }
}
