// Builds the programs that tests run, and watchers for them. This isn't a .tests file, so that the
// scripts in test/ can import it too.

import watchpoints { Watcher }
import watchpoints/hardware { MemorySize, Target }
import watchpoints/machine { Instruction, Machine, Operand, Width }

// Stores each value at its address, and then halts. Store n is instruction 2n + 1.
pub fn store_program(width: Width, stores: [(Int, u64)]) -> List<Instruction> {
  var program = List<Instruction>()
  for (address, value) in stores {
    program.push(:set(1, value))
    program.push(:store(Operand { width, base: 0, offset: i32(address) }, 1))
  }

  program + [:halt]
}

// Makes a watcher for that program.
pub fn storing(
  width: Width,
  stores: [(Int, u64)],
  memory_size: MemorySize = 8192,
) -> Watcher<Machine> {
  Watcher.new(Machine.new(store_program(width, stores), memory_size))
}

// A loop. Each pass stores to an unwatched byte of these pages, and then counts down from `pause`.
pub data Phase { pages: List<Int>, passes: Int, pause: Int }

// Goes through the phases `repeats` times, and then halts.
pub fn phased_program(phases: [Phase], repeats: Int) -> List<Instruction> {
  (zero, repeats_left, passes_left, pause_left) = (u8(0), u8(1), u8(2), u8(3))
  var program: List<Instruction> = [:set(repeats_left, u64(repeats))]
  for phase in phases {
    program.push(:set(passes_left, u64(phase.passes)))
    top = program.size
    for page in phase.pages {
      program.push(:store(Operand { width: :one, base: zero, offset: i32(page * 4096 + 2000) }, 0))
    }

    program.push(:set(pause_left, u64(phase.pause)))
    program.append(count_down(pause_left, program.size))
    program.append(count_down(passes_left, top))
  }

  program + count_down(repeats_left, 1) + [:halt]
}

// Takes 1 from a register, and goes back to `top` unless that leaves 0.
fn count_down(register: u8, top: Size) -> List<Instruction> {
  [:add_constant(register, register, -1), :jump_if_less(top, 0, register)]
}

// Makes a watcher whose page n has needs[n] watches, each of one span. With up to five to a page,
// they leave its first 16 bytes unwatched, and all from byte 88 on.
pub fn watching_pages<T: Target + Owned>(take target: T, needs: [Int]) -> Watcher<T> {
  var watcher = Watcher.new(target)
  for page, need in needs {
    for i in 1..=need { _ = watcher.watch(page * 4096 + 16 * i, 8) }
  }

  watcher
}
