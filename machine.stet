// The invented machine: a small little-endian processor with sixteen registers and flat memory.
// Its program is kept apart from its memory, so an instruction's address is its place in a list.

pub module

import ./hardware { Event, MemorySize, Range, SmallRange }

// One of the sixteen general registers, which have nothing to do with the four watch registers.
pub type Register = u8 where it < 16

pub table Width | size: Int {
  one           | 1
  two           | 2
  four          | 4
  eight         | 8
}

// The memory at a register's value plus an offset. It needn't be aligned.
pub data Operand { width: Width, base: Register, offset: i32 = 0 }

// The destination comes first, as in `:add(sum, a, b)`. Arithmetic wraps, comparisons are unsigned,
// and a store keeps the low bytes of its register.
pub type Instruction =
  | set(Register, u64)
  | add(Register, Register, Register)
  | add_constant(Register, Register, Int)
  | multiply(Register, Register, Register)
  | bit_and(Register, Register, Register)
  | bit_xor(Register, Register, Register)
  | shift_right(Register, Register, Shift)
  | load(Register, Operand)
  | store(Operand, Register)
  | jump(Size)
  | jump_if_less(Size, Register, Register)
  | halt

pub type Shift = u8 where it < 64

pub type Machine {
  pub readonly program: List<Instruction>,
  pub readonly memory: List<u8>,
  pub registers: [u64; 16] = [0; 16],

  // The address of the next instruction.
  pub pc: Size = 0,

  // How many instructions have completed. A halt never completes.
  pub readonly steps: Int = 0,
} where memory.size <= hardware.address_space

// Makes a machine whose memory and registers are all zero.
pub fn Machine.new(take program: List<Instruction>, memory_size: MemorySize) -> Machine {
  Machine { program, memory: List.filled(memory_size, u8(0)) }
}

// Returns the little-endian number in these bytes.
pub fn Machine.peek(self, range: SmallRange) -> u64 {
  require range.end <= @memory.size

  match range.size() {
    8 => @memory.load_le64(range.start)
    4 => @memory.load_le32(range.start)
    else => @memory[range.start..range.end].load_le64_padded()
  }
}

// Stores the low bytes of a value from outside the program, as a loader or a debugger does.
pub fn Machine.poke(edit self, range: SmallRange, value: u64) {
  require range.end <= @memory.size

  match range.size() {
    8 => @memory.store_le64(range.start, value)
    4 => @memory.store_le32(range.start, u32.wrap(value))
    else => for i in 0..range.size() { @memory[range.start + i] = u8.wrap(value >> (8 * i)) }
  }
}

// Runs until the program stops, or until `steps` reaches the limit.
pub fn Machine.resume(edit self, step_limit: Int) -> Event {
  while @steps < step_limit {
    instruction = @program.get(@pc) else return :faulted(:no_instruction(@pc))
    var next_pc: Size = @pc + 1
    match instruction {
      :set(to, value) => @registers[to] = value
      :add(to, a, b) => @registers[to] = @registers[a] +% @registers[b]
      :add_constant(to, a, n) => @registers[to] = @registers[a] +% u64.wrap(n)
      :multiply(to, a, b) => @registers[to] = @registers[a] *% @registers[b]
      :bit_and(to, a, b) => @registers[to] = @registers[a] & @registers[b]
      :bit_xor(to, a, b) => @registers[to] = @registers[a] ^ @registers[b]
      :shift_right(to, a, bits) => @registers[to] = @registers[a] >> bits
      :load(to, from) => {
        range = @locate(from) else return :faulted(:bad_address(@address_of(from)))
        @registers[to] = @peek(range)
      }
      :store(to, from) => {
        range = @locate(to) else return :faulted(:bad_address(@address_of(to)))
        @poke(range, @registers[from])
      }
      :jump(to) => next_pc = to
      :jump_if_less(to, a, b) => if @registers[a] < @registers[b] { next_pc = to }
      :halt => return :halted
    }

    @pc = next_pc
    @steps += 1
  }

  :out_of_steps
}

fn Machine.address_of(self, operand: Operand) -> u64 {
  @registers[operand.base] +% u64.wrap(operand.offset)
}

// Returns an operand's bytes, or none unless they're all in memory.
fn Machine.locate(self, operand: Operand) -> SmallRange? {
  address = @address_of(operand)
  if address >= u64(@memory.size) { return none }
  end = Int(address) + operand.width.size
  if end > @memory.size { return none }
  Range { start: Int(address), end }
}
