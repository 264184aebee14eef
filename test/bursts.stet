// Runs a program whose page 1 has a fifteenth of the writes, in two short runs. It takes over a
// billion steps, which is too many for a test.

import watchpoints { Watcher }
import watchpoints/machine { Instruction, Machine, Operand }

// Each is an address, a number of stores to it, and the pause after each.
const loops: List<(Int, Int, Int)> = [
  (2000, 5000, 1000),
  (6096, 300, 1000),
  (2000, 400, 1),
  (6096, 300, 1),
  (2000, 3000, 100),
]

// Takes 1 from a register, and goes back to `top` unless that leaves 0.
fn count_down(register: u8, top: Size) -> List<Instruction> {
  [:add_constant(register, register, -1), :jump_if_less(top, 0, register)]
}

fn main() {
  (zero, repeats_left, stores_left, pause_left) = (u8(0), u8(1), u8(2), u8(3))
  var program: List<Instruction> = [:set(repeats_left, 100)]
  for (address, stores, pause) in loops {
    program.push(:set(stores_left, u64(stores)))
    top = program.size
    program.push(:store(Operand { width: :one, base: zero, offset: i32(address) }, zero))
    program.push(:set(pause_left, u64(pause)))
    program.append(count_down(pause_left, program.size))
    program.append(count_down(stores_left, top))
  }

  var watcher = Watcher.new(Machine.new(program + count_down(repeats_left, 1) + [:halt], 8192))
  for page in 0..2 { _ = watcher.watch(page * 4096, 32) }
  if watcher.run() != :halted { panic("the run didn't halt without a hit") }

  // With the registers always on page 0, there would be 60,000.
  Console.print("{watcher.stats.needless_traps} needless traps")
  if watcher.stats.needless_traps > 180_000 { panic("there are too many needless traps") }
}
