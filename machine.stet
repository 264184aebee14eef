// The invented machine: a small little-endian processor with sixteen registers and flat memory.
// Its program is kept apart from its memory, so an instruction's address is its place in a list.

pub module

import ./hardware {
  Event, MemorySize, PageNumber, Range, SmallRange, Span, Target, WatchRegister, Write,
}

// One of the sixteen general registers, which have nothing to do with the four watch registers.
pub type Register = u8 where it < 16

pub table Width | size: Int {
  one           | 1
  two           | 2
  four          | 4
  eight         | 8
}

// The memory at a register's value plus an offset. It needn't be aligned.
pub data Operand { width: Width, base: Register, offset: i32 = 0 }

// The destination comes first, as in `:add(sum, a, b)`. Arithmetic wraps, comparisons are unsigned,
// and a store keeps the low bytes of its register.
pub type Instruction =
  | set(Register, u64)
  | add(Register, Register, Register)
  | add_constant(Register, Register, Int)
  | multiply(Register, Register, Register)
  | bit_and(Register, Register, Register)
  | bit_xor(Register, Register, Register)
  | shift_right(Register, Register, Shift)
  | load(Register, Operand)
  | store(Operand, Register)
  | jump(Size)
  | jump_if_less(Size, Register, Register)
  | halt

pub type Shift = u8 where it < 64

const trap_flag: u8 = 1 << hardware.register_count

pub type Machine {
  pub readonly program: List<Instruction>,
  pub readonly memory: List<u8>,
  pub registers: [u64; 16] = [0; 16],

  // The address of the next instruction.
  pub pc: Size = 0,

  // How many instructions have completed. A halt never completes.
  steps: Int = 0,
  pub readonly watch_registers: [Span?; hardware.register_count] = [none; hardware.register_count],

  // A byte for each page, so that most stores need just one test. Bit n is set if watch register n
  // is on the page, and trap_flag is set if the whole page is trapped.
  page_flags: List<u8>,

  // Every store that has completed.
  history: ProofOnly<List<Write>> = proof_only([]),
} where memory.size <= hardware.address_space
  // A page whose flags are 0 has no register on it, so a store there needs no other test.
  claim every index in 0..hardware.register_count {
    if @watch_registers[index] is some(span) {
      span.first_page() < @page_flags.size
        and (@page_flags[span.first_page()] & (u8(1) << index)) != 0
    }
  }

// Makes a machine whose memory and registers are all zero.
pub fn Machine.new(take program: List<Instruction>, memory_size: MemorySize) -> Machine {
  Machine {
    program,
    memory: List.filled(memory_size, u8(0)),
    page_flags: List.filled(hardware.page_count(memory_size), u8(0)),
  }
}

// Stores the low bytes of a value from outside the program, as a loader or a debugger does. This
// never traps.
pub fn Machine.poke(edit self, range: SmallRange, value: u64) {
  require range.end <= @memory.size
  claim identical(self, Machine { ..old self, memory: @memory }), @memory.size == old @memory.size
  claim every i in 0..8 {
    i >= range.size() or @byte_at(range.start + i) == u8.wrap(value >> (8 * i))
  }

  claim every address: Int {
    range.has(address) or @byte_at(address) == (old self).byte_at(address)
  }

  match range.size() {
    8 => @memory.store_le64(range.start, value)
    4 => @memory.store_le32(range.start, u32.wrap(value))
    else => for i in 0..range.size() { @memory[range.start + i] = u8.wrap(value >> (8 * i)) }
  }
}

pub fn Machine.is_page_trapped(self, page: PageNumber) -> Bool {
  (@page_flags[page] & trap_flag) != 0
}

pub Machine is Target {
  is_proved = true

  spec fn byte_at(self, address: Int) -> u8 { @memory.get(address) else 0 }

  spec fn traps_page(self, page: Int) -> Bool {
    0 <= page < @page_flags.size and (@page_flags[page] & trap_flag) != 0
  }

  spec fn watch_register(self, index: WatchRegister) -> Span? { @watch_registers[index] }

  spec fn writes(self) -> [Write] { @history }

  spec fn next_write(self) -> Write? {
    :store(to, _) = try @program.get(@pc) else return none
    Write { instruction: @pc, range: try @locate(to) }
  }

  spec fn ending(self) -> Event? {
    instruction = @program.get(@pc) else return :faulted(:no_instruction(@pc))
    match instruction {
      :halt => :halted
      :load(_, operand) | :store(operand, _) if @locate(operand) is none =>
        :faulted(:bad_address(@address_of(operand)))
      else => none
    }
  }

  fn memory_size(self) -> MemorySize { @memory.size }

  fn step_count(self) -> Int { @steps }

  fn peek(self, range: SmallRange) -> u64 {
    match range.size() {
      8 => @memory.load_le64(range.start)
      4 => @memory.load_le32(range.start)
      else => @memory[range.start..range.end].load_le64_padded()
    }
  }

  fn set_watch_register(edit self, index: WatchRegister, span: Span?) {
    flag = u8(1) << index
    if @watch_registers[index] is some(before) { @page_flags[before.first_page()] &= ~flag }
    if span is some(after) { @page_flags[after.first_page()] |= flag }
    @watch_registers[index] = span
  }

  fn set_page_trap(edit self, page: PageNumber, is_trapped: Bool) {
    if is_trapped { @page_flags[page] |= trap_flag } else { @page_flags[page] &= ~trap_flag }
  }

  fn resume(edit self, step_limit: Int) -> Event { @execute(step_limit, may_trap: true) }

  fn step_over(edit self) { _ = @execute(@steps + 1, may_trap: false) }
}

// Whether a store to these bytes traps.
fn Machine.traps(self, range: SmallRange) -> Bool {
  claim result
    == (@is_page_trapped(range.first_page())
      or @is_page_trapped(range.last_page())
      or any index in 0..hardware.register_count {
        @watch_registers[index] is some(span) and span.overlaps(range)
      })

  flags = @page_flags[range.first_page()] | @page_flags[range.last_page()]
  if flags == 0 { return false }
  (flags & trap_flag) != 0
    or @watch_registers.any(register => register is some(span) and span.overlaps(range))
}

inline fn Machine.execute(edit self, step_limit: Int, may_trap: Bool) -> Event {
  spec start = old self
  claim @page_flags == start.page_flags, @watch_registers == start.watch_registers
  claim start.history.is_prefix_of(@history)
  claim if may_trap {
    every address: Int {
      if start.traps_byte(address) { @has_left_alone(address, start) }
    }
  }

  claim if result is :trapped(write) { @next_write() == write }
  claim if result is :halted | :faulted(_) { @ending() == result }
  claim if result is :out_of_steps { @steps >= step_limit }
  claim if not may_trap and step_limit == start.steps + 1 and start.next_write() is some(write) {
    @has_made(write, start)
  }

  while @steps < step_limit {
    invariant @steps >= start.steps and (@steps > start.steps or identical(self, start))

    instruction = @program.get(@pc) else return :faulted(:no_instruction(@pc))
    var next_pc: Size = @pc + 1
    match instruction {
      :set(to, value) => @registers[to] = value
      :add(to, a, b) => @registers[to] = @registers[a] +% @registers[b]
      :add_constant(to, a, n) => @registers[to] = @registers[a] +% u64.wrap(n)
      :multiply(to, a, b) => @registers[to] = @registers[a] *% @registers[b]
      :bit_and(to, a, b) => @registers[to] = @registers[a] & @registers[b]
      :bit_xor(to, a, b) => @registers[to] = @registers[a] ^ @registers[b]
      :shift_right(to, a, bits) => @registers[to] = @registers[a] >> bits
      :load(to, from) => {
        range = @locate(from) else return :faulted(:bad_address(@address_of(from)))
        @registers[to] = @peek(range)
      }
      :store(to, from) => {
        range = @locate(to) else return :faulted(:bad_address(@address_of(to)))
        if may_trap and @traps(range) { return :trapped(Write { instruction: @pc, range }) }
        @poke(range, @registers[from])
        @history = proof_only(@history + [Write { instruction: @pc, range }])
      }
      :jump(to) => next_pc = to
      :jump_if_less(to, a, b) => if @registers[a] < @registers[b] { next_pc = to }
      :halt => return :halted
    }

    @pc = next_pc
    @steps += 1
  }

  :out_of_steps
}

fn Machine.address_of(self, operand: Operand) -> u64 {
  @registers[operand.base] +% u64.wrap(operand.offset)
}

// Returns an operand's bytes, or none unless they're all in memory.
fn Machine.locate(self, operand: Operand) -> SmallRange? {
  claim (result is none) == (@address_of(operand) + operand.width.size > @memory.size)
  claim if result is some(range) {
    range.start == @address_of(operand) and range.size() == operand.width.size
  }

  address = @address_of(operand)
  if address >= u64(@memory.size) { return none }
  end = Int(address) + operand.width.size
  if end > @memory.size { return none }
  Range { start: Int(address), end }
}
