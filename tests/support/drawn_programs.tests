// Draws programs for the package's machine, and ranges to watch in them.

import random
import watchpoints/machine { Instruction, Machine, Operand, Width }

// The last page is only partly in memory.
pub const memory_size = 8 * 4096 + 20

// Most of the action is near the edges of pages, so that writes and watches often meet.
pub fn random_address(edit rng: random.Rng) -> Int {
  max(rng.below(9) * 4096 + rng.below(24) - 12, 0)
}

// Makes a machine that loops forever over some stores, with a new value for each.
pub fn random_machine(edit rng: random.Rng) -> Machine {
  var program: List<Instruction> = [:set(2, rng.next() | 1)]
  for _ in 0..1 + rng.below(40) {
    width = Width.all[rng.below(4)]
    program.push(:add(1, 1, 2))
    program.push(:store(Operand { width, base: 0, offset: i32(random_address(edit rng)) }, 1))
  }

  program.push(:jump(1))
  Machine.new(program, memory_size)
}

// Makes a program that goes round a loop a few times, and then halts or runs off its end. What it
// loads decides what it stores, where, and which instructions it skips. Some addresses fault.
pub fn computing_machine(edit rng: random.Rng) -> Machine {
  (zero, value, factor, address, mask, loaded) = (u8(0), u8(1), u8(2), u8(3), u8(4), u8(5))
  passes = u8(15)

  // The mask picks one of eight pages, and one of its first 16 bytes.
  var program: List<Instruction> = [
    :set(factor, rng.next() | 1),
    :set(mask, 0x700f),
    :set(passes, u64(1 + rng.below(8))),
  ]
  top = program.size
  for _ in 0..1 + rng.below(20) {
    width = Width.all[rng.below(4)]
    fixed = Operand { width, base: zero, offset: i32(random_address(edit rng)) }
    offset = if rng.chance(0.9) { 4096 - rng.below(16) } else { rng.below(4120) - 4096 }
    computed = Operand { width, base: address, offset: i32(offset) }
    operand = if rng.chance(0.3) { fixed } else { computed }
    program.append(match rng.below(8) {
      0 => [:load(loaded, operand), :bit_xor(value, value, loaded)]
      1 => [:load(address, operand), :bit_and(address, address, mask), :store(computed, value)]
      2 => [:jump_if_less(program.size + 2, loaded, value), :store(operand, address)]
      3 => [:add(value, value, factor), :store(operand, value)]
      else => [
        :add_constant(value, value, rng.below(200) - 100),
        :multiply(value, value, factor),
        :shift_right(address, value, u8(rng.below(50))),
        :bit_and(address, address, mask),
        :store(operand, value),
      ]
    })
  }

  program.push(:add_constant(passes, passes, -1))
  program.push(:jump_if_less(top, zero, passes))
  if rng.chance(0.8) { program.push(:halt) }
  Machine.new(program, memory_size)
}

// Returns a start and a size. Many are a single span, so that their pages can have registers.
pub fn random_range(edit rng: random.Rng) -> (Int, Int) {
  start = random_address(edit rng)
  match rng.below(20) {
    0 => (start, 1 + rng.below(memory_size - start))
    1..=7 => (start, 1 + rng.below(9))
    else => {
      size = 1 << rng.below(4)
      (start - start % size, size)
    }
  }
}
