// Tests where the registers go in programs that alternate between fast and slow loops.

import random
import watchpoints/machine { Machine }
import ../support/programs { Phase, phased_program }
import ../support/scenes { Scene, expect_near_best, two_rounds, writes_to }

const repeats = 10

fn in_phases(needs: [Int], phases: [Phase]) -> Scene<Machine> {
  Scene {
    target: Machine.new(phased_program(phases, repeats), needs.size * 4096),
    needs: copy needs,
    writes: phases.flat_map(
      phase => phase.pages.map(page => writes_to(page, repeats * phase.passes))
    ),
  }
}

// The phases differ widely both in length and in speed.
fn random_scene(seed: Int) -> Scene<Machine> {
  var rng = random.new(seed), phases = List<Phase>()
  needs = List.filled_by(2 + rng.below(3), _ => 2 + rng.below(3))
  for _ in 0..2 + rng.below(3) {
    pages = List.filled_by(1 + rng.below(2), _ => rng.below(needs.size))
    passes = (100 + rng.below(100)) << rng.below(7)
    phases.push(Phase { pages, passes, pause: 1 << rng.below(9) })
  }

  in_phases(needs, phases)
}

test "drawn programs with phases have at most three times the best fixed placement's traps" {
  set_time_limit(120s)

  // On the whole, following the phases should beat staying put.
  scenes = List.filled_by(200, seed => random_scene(seed))
  expect_near_best(scenes, each_within: 200, total_within: 0, extra_traps: two_rounds)
}

test "a short burst doesn't keep the registers from a slower page with far more writes" {
  burst = Phase { pages: [0], passes: 600, pause: 1 }
  steady = Phase { pages: [1], passes: 10_000, pause: 100 }

  // With the registers always on page 1, just the bursts would trap.
  expect in_phases([4, 4], [burst, steady]).actual_traps() <= 2 * repeats * 600
}

test "a page's next burst isn't taken as a sign that it was busy all along" {
  phases = [
    Phase { pages: [1, 1], passes: 167, pause: 32 },
    Phase { pages: [0], passes: 302, pause: 2 },
    Phase { pages: [1], passes: 2512, pause: 256 },
  ]
  scene = in_phases([3, 2], phases)
  expect scene.actual_traps() <= 3 * scene.fewest_traps()
}

test "taking turns with another page in a burst isn't taken as a sign of being busy all along" {
  burst = Phase { pages: [0, 1], passes: 1416, pause: 8 }
  steady = Phase { pages: [0], passes: 10_304, pause: 128 }
  scene = in_phases([3, 2], [steady, burst])
  expect scene.actual_traps() <= 3 * scene.fewest_traps()
}
