// Builds programs for the package's machine. This isn't a .tests file, so that the scripts in test/
// can import it too.

import watchpoints { Watcher }
import watchpoints/hardware { MemorySize }
import watchpoints/machine { Instruction, Machine, Operand, Width }

// Stores each value at its address, and then halts. Store n is instruction 2n + 1.
pub fn store_program(width: Width, stores: [(Int, u64)]) -> List<Instruction> {
  var program = List<Instruction>()
  for (address, value) in stores {
    program.push(:set(1, value))
    program.push(:store(Operand { width, base: 0, offset: i32(address) }, 1))
  }

  program + [:halt]
}

// Makes a watcher for that program.
pub fn storing(
  width: Width,
  stores: [(Int, u64)],
  memory_size: MemorySize = 8192,
) -> Watcher<Machine> {
  Watcher.new(Machine.new(store_program(width, stores), memory_size))
}
