// Helpers for tests whose program is a list of stores.

import watchpoints { Hit, WatchId, Watcher, WholeValue }
import watchpoints/condition { Comparison, Condition, Number, Relation }
import watchpoints/hardware { MemorySize, Range }
import watchpoints/machine { Instruction, Machine, Operand, Width }

// Makes a watcher for stores of a value at an address, in which store n is instruction 2n + 1.
pub fn storing(
  width: Width,
  stores: [(Int, u64)],
  memory_size: MemorySize = 8192,
) -> Watcher<Machine> {
  var program = List<Instruction>()
  for (address, value) in stores {
    program.push(:set(1, value))
    program.push(:store(Operand { width, base: 0, offset: i32(address) }, 1))
  }

  program.push(:halt)
  Watcher.new(Machine.new(program, memory_size))
}

pub fn bytes(start: Int, size: Int) -> Range { Range { start, end: start + size } }

// The hit of a write to all of a watch's bytes.
pub fn full_hit(
  watch: WatchId,
  instruction: Int,
  range: Range,
  old_value: u64,
  new_value: u64,
) -> Hit {
  whole = WholeValue { old_value, new_value }
  Hit { watch, instruction, range, old_value, new_value, whole }
}

pub fn comparing(relation: Relation, number: Number) -> Condition {
  Condition { comparison: Comparison { relation, number } }
}
