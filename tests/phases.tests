// Tests where the registers go in programs that alternate between fast and slow loops.

import random
import watchpoints { Watcher }
import watchpoints/machine { Instruction, Machine, Operand }

// A loop. Each pass stores to an unwatched byte of these pages, and then counts down from `pause`.
data Phase { pages: List<Int>, passes: Int, pause: Int }

// A program that goes through its phases several times. Page n has needs[n] watches, each of one
// span.
data Scene { needs: List<Int>, phases: List<Phase> }

const repeats = 10

fn Scene.program(self) -> List<Instruction> {
  (zero, repeats_left, passes_left, pause_left) = (u8(0), u8(1), u8(2), u8(3))
  var program: List<Instruction> = [:set(repeats_left, repeats)]
  for phase in @phases {
    program.push(:set(passes_left, u64(phase.passes)))
    top = program.size
    for page in phase.pages {
      program.push(:store(Operand { width: :one, base: zero, offset: i32(page * 4096 + 2000) }, 0))
    }

    program.push(:set(pause_left, u64(phase.pause)))
    program.append(count_down(pause_left, program.size))
    program.append(count_down(passes_left, top))
  }

  program + count_down(repeats_left, 1) + [:halt]
}

// Takes 1 from a register, and goes back to `top` unless that leaves 0.
fn count_down(register: u8, top: Size) -> List<Instruction> {
  [:add_constant(register, register, -1), :jump_if_less(top, 0, register)]
}

fn Scene.actual_traps(self) -> Int {
  var watcher = Watcher.new(Machine.new(@program(), @needs.size * 4096))
  for page, need in @needs {
    for i in 0..need { _ = watcher.watch(page * 4096 + 16 * i, 8) }
  }

  expect watcher.run() == :halted
  watcher.stats.needless_traps
}

// Tries every fixed set of pages that fits in the registers.
fn Scene.fewest_traps(self) -> Int {
  var fewest = Int.max_value()
  for set in 0..1 << @needs.size {
    var registers = 0, traps = 0
    for page, need in @needs {
      if ((set >> page) & 1) == 1 { registers += need } else { traps += @stores_to(page) }
    }

    if registers <= 4 { fewest = min(fewest, traps) }
  }

  fewest
}

fn Scene.stores_to(self, page: Int) -> Int {
  repeats * @phases.sum(phase => phase.passes * phase.pages.count(each => each == page))
}

// The phases differ widely both in length and in speed.
fn random_scene(seed: Int) -> Scene {
  var rng = random.new(seed), phases = List<Phase>()
  needs = List.filled_by(2 + rng.below(3), _ => 2 + rng.below(3))
  for _ in 0..2 + rng.below(3) {
    pages = List.filled_by(1 + rng.below(2), _ => rng.below(needs.size))
    passes = (100 + rng.below(100)) << rng.below(7)
    phases.push(Phase { pages, passes, pause: 1 << rng.below(9) })
  }

  Scene { needs, phases }
}

test "drawn programs with phases have at most three times the best fixed placement's traps" {
  set_time_limit(120s)

  // The registers start on pages that may be the wrong ones, and take a round or two to leave them.
  while_settling = 2 * 256
  var total_actual = 0, total_fewest = 0
  for seed in 0..200 {
    scene = random_scene(seed)
    (actual, fewest) = (scene.actual_traps(), scene.fewest_traps())
    expect actual <= 3 * fewest + while_settling
    (total_actual, total_fewest) = (total_actual + actual, total_fewest + fewest)
  }

  // On the whole, following the phases should beat staying put.
  expect total_actual <= total_fewest
}

test "a short burst doesn't keep the registers from a slower page with far more writes" {
  burst = Phase { pages: [0], passes: 600, pause: 1 }
  steady = Phase { pages: [1], passes: 10_000, pause: 100 }

  // With the registers always on page 1, just the bursts would trap.
  expect Scene { needs: [4, 4], phases: [burst, steady] }.actual_traps() <= 2 * repeats * 600
}

test "a page's next burst isn't taken as a sign that it was busy all along" {
  phases = [
    Phase { pages: [1, 1], passes: 167, pause: 32 },
    Phase { pages: [0], passes: 302, pause: 2 },
    Phase { pages: [1], passes: 2512, pause: 256 },
  ]
  scene = Scene { needs: [3, 2], phases }
  expect scene.actual_traps() <= 3 * scene.fewest_traps()
}

test "nor is taking turns with an equally busy page during a burst" {
  burst = Phase { pages: [0, 1], passes: 1416, pause: 8 }
  steady = Phase { pages: [0], passes: 10_304, pause: 128 }
  scene = Scene { needs: [3, 2], phases: [steady, burst] }
  expect scene.actual_traps() <= 3 * scene.fewest_traps()
}
