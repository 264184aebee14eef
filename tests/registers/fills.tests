// Tests where the registers go in loops whose instructions each make several writes.

import random
import ../support/blocks { Blocks, fill }
import ../support/scenes { Scene, expect_near_best, writes_to }

// An instruction that writes to this many unwatched bytes of a page.
data Fill { page: Int, writes: Int }

// Loops over the fills. About 20,000 writes are counted, once the watcher has had as many to
// settle.
fn filling_loop(needs: [Int], fills: [Fill]) -> Scene<Blocks> {
  passes = 20_000.ceil_div(fills.sum(each => each.writes))
  program = fills.map(each => fill(each.page * 4096 + 100, each.writes))
  Scene {
    target: Blocks.new(program, needs.size, 2 * passes),
    needs: copy needs,
    settling_steps: passes * fills.size,
    writes: fills.map(each => writes_to(each.page, passes * each.writes)),
  }
}

// An instruction has up to 2 to the power of `bits` writes.
fn random_scene(seed: Int, bits: Int) -> Scene<Blocks> {
  var rng = random.new(seed)
  needs = List.filled_by(2 + rng.below(4), _ => 2 + rng.below(3))
  fills = List.filled_by(2 + rng.below(8), _ => Fill {
    page: rng.below(needs.size),
    writes: 1 + rng.below(1 << rng.below(bits + 1)),
  })

  filling_loop(needs, fills)
}

test "the registers go to the pages with the most writes, and not the most instructions" {
  set_time_limit(120s)
  scenes = List.filled_by(100, seed => random_scene(seed, bits: 5))
  expect_near_best(scenes, each_within: 50, total_within: 10)
}

test "the registers go to the pages with the most writes when an instruction lasts several rounds" {
  set_time_limit(120s)
  scenes = List.filled_by(100, seed => random_scene(seed, bits: 11))
  expect_near_best(scenes, each_within: 200, total_within: 15)
}
