// Tests where the registers go in programs that alternate between fast and slow loops.

import watchpoints { Watcher }
import watchpoints/machine { Instruction, Machine, Operand }

// A loop. Each pass stores to an unwatched byte of these pages, and then counts down from `pause`.
data Phase { pages: List<Int>, passes: Int, pause: Int }

// A program that goes through its phases several times. Page n has needs[n] watches, each of one
// span.
data Scene { needs: List<Int>, phases: List<Phase> }

const repeats = 10

fn Scene.program(self) -> List<Instruction> {
  (zero, repeats_left, passes_left, pause_left) = (u8(0), u8(1), u8(2), u8(3))
  var program: List<Instruction> = [:set(repeats_left, repeats)]
  for phase in @phases {
    program.push(:set(passes_left, u64(phase.passes)))
    top = program.size
    for page in phase.pages {
      program.push(:store(Operand { width: :one, base: zero, offset: i32(page * 4096 + 2000) }, 0))
    }

    program.push(:set(pause_left, u64(phase.pause)))
    program.append(count_down(pause_left, program.size))
    program.append(count_down(passes_left, top))
  }

  program + count_down(repeats_left, 1) + [:halt]
}

// Takes 1 from a register, and goes back to `top` unless that leaves 0.
fn count_down(register: u8, top: Size) -> List<Instruction> {
  [:add_constant(register, register, -1), :jump_if_less(top, 0, register)]
}

fn Scene.actual_traps(self) -> Int {
  var watcher = Watcher.new(Machine.new(@program(), @needs.size * 4096))
  for page, need in @needs {
    for i in 0..need { _ = watcher.watch(page * 4096 + 16 * i, 8) }
  }

  expect watcher.run() == :halted
  watcher.stats.needless_traps
}

test "a short burst doesn't keep the registers from a slower page with far more writes" {
  burst = Phase { pages: [0], passes: 600, pause: 1 }
  steady = Phase { pages: [1], passes: 10_000, pause: 100 }

  // With the registers always on page 1, just the bursts would trap.
  expect Scene { needs: [4, 4], phases: [burst, steady] }.actual_traps() <= 2 * repeats * 600
}
