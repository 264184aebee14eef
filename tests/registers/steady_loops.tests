// Tests where the registers go in loops that never change their pace.

import random
import watchpoints/machine { Instruction, Machine, Operand }
import ../support/scenes { Scene, Writes, expect_near_best }

// A store to unwatched bytes, which is either within a page or across two.
data Store { first_page: Int, last_page: Int }

const passes = 1500

// Loops over the stores. That many passes are counted, once the watcher has had 500 to settle.
fn steady_loop(needs: [Int], stores: [Store]) -> Scene<Machine> {
  var program = stores.map(store => {
    offset = store.first_page * 4096 + if store.first_page == store.last_page { 2000 } else { 4095 }
    Instruction.store(Operand { width: :two, base: 0, offset: i32(offset) }, 0)
  })

  program.push(:jump(0))
  Scene {
    target: Machine.new(program, needs.size * 4096),
    needs: copy needs,
    settling_steps: 500 * program.size,
    counted_steps: passes * program.size,
    writes: stores.map(store => Writes {
      first_page: store.first_page,
      last_page: store.last_page,
      count: passes,
    }),
  }
}

// Some pages have no watches and some have too many, and their stores differ widely in number.
fn random_scene(seed: Int, crossing_chance: F64) -> Scene<Machine> {
  var rng = random.new(seed), stores = List<Store>()
  needs = List.filled_by(2 + rng.below(7), _ => rng.below(6))
  for page in 0..needs.size {
    stores.grow_by(rng.below(1 << rng.below(6)), Store { first_page: page, last_page: page })
    if page > 0 and rng.chance(crossing_chance) {
      stores.grow_by(rng.below(1 << rng.below(6)), Store { first_page: page - 1, last_page: page })
    }
  }

  rng.shuffle(edit stores)
  steady_loop(needs, stores)
}

test "drawn loops have nearly as few needless traps as the best placement gives" {
  scenes = List.filled_by(100, seed => random_scene(seed, crossing_chance: 0.0))
  expect_near_best(scenes, each_within: 25, total_within: 5)
}

test "a write within a page counts no more than one that reaches into it" {
  stores = List.filled(2, Store { first_page: 0, last_page: 0 })
    + List.filled(3, Store { first_page: 1, last_page: 2 })
  scene = steady_loop([4, 0, 4], stores)
  expect 100 * scene.actual_traps() <= 125 * scene.fewest_traps()
}

test "drawn loops whose writes cross pages have nearly as few traps as the best placement gives" {
  // Such a write counts against both pages, so a pair of them can look busier than it is. The
  // worst of these scenes, seed 76, is 48% over for that reason.
  scenes = List.filled_by(100, seed => random_scene(seed, crossing_chance: 0.3))
  expect_near_best(scenes, each_within: 50, total_within: 5)
}

test "a write that would trap wherever the registers were doesn't earn a page any" {
  // Page 1 has too many spans, or too many to be covered along with page 0.
  stores = List.filled(10, Store { first_page: 0, last_page: 1 })
    + List.filled(5, Store { first_page: 2, last_page: 2 })
  scene = steady_loop([4, each(5, 1), 4], stores)
  expect scene.actual_traps() == scene.fewest_traps()
}
