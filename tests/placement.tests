// Compares a program's needless traps with the fewest that any fixed placement of the registers
// would give. The watcher can't match that, since it has to trap a page to measure it.

import random
import watchpoints { Watcher }
import watchpoints/machine { Instruction, Machine, Operand }

// A store to unwatched bytes, which is either within a page or across two.
data Store { first_page: Int, last_page: Int }

// A loop over some stores. Page n has needs[n] watches, each of one span.
data Scene { needs: List<Int>, stores: List<Store> }

const passes = 1500

// Returns the needless traps of that many passes, once the watcher has had time to settle.
fn Scene.actual_traps(self) -> Int {
  var program = @stores.map(store => {
    offset = store.first_page * 4096 + if store.first_page == store.last_page { 2000 } else { 4095 }
    Instruction.store(Operand { width: :two, base: 0, offset: i32(offset) }, 0)
  })

  program.push(:jump(0))
  var watcher = Watcher.new(Machine.new(program, @needs.size * 4096))
  for page, need in @needs {
    for i in 1..=need { _ = watcher.watch(page * 4096 + 16 * i, 8) }
  }

  expect watcher.run(500 * program.size) == :out_of_steps
  while_settling = watcher.stats.needless_traps
  expect watcher.run(passes * program.size) == :out_of_steps
  watcher.stats.needless_traps - while_settling
}

// Tries every set of pages that fits in the registers.
fn Scene.fewest_traps(self) -> Int {
  var fewest = @stores.size
  for set in 0..1 << @needs.size {
    var trapped = List<Int>(), registers = 0
    for page, need in @needs {
      if ((set >> page) & 1) == 1 { registers += need } else if need > 0 { trapped.push(page) }
    }

    traps = @stores.count(store => trapped.has(store.first_page) or trapped.has(store.last_page))
    if registers <= 4 { fewest = min(fewest, traps) }
  }

  fewest * passes
}

// Some pages have no watches and some have too many, and their stores differ widely in number.
fn random_scene(seed: Int, crossing_chance: F64) -> Scene {
  var rng = random.new(seed), stores = List<Store>()
  needs = List.filled_by(2 + rng.below(7), _ => rng.below(6))
  for page in 0..needs.size {
    stores.grow_by(rng.below(1 << rng.below(6)), Store { first_page: page, last_page: page })
    if page > 0 and rng.chance(crossing_chance) {
      stores.grow_by(rng.below(1 << rng.below(6)), Store { first_page: page - 1, last_page: page })
    }
  }

  rng.shuffle(edit stores)
  Scene { needs, stores }
}

// Expects each of 100 scenes, and their total, to be within these percentages of the best.
fn expect_near_best(crossing_chance: F64, each_within: Int, total_within: Int) {
  var total_actual = 0, total_fewest = 0
  for seed in 0..100 {
    scene = random_scene(seed, crossing_chance)
    (actual, fewest) = (scene.actual_traps(), scene.fewest_traps())
    expect 100 * actual <= (100 + each_within) * fewest
    (total_actual, total_fewest) = (total_actual + actual, total_fewest + fewest)
  }

  expect 100 * total_actual <= (100 + total_within) * total_fewest
}

test "drawn programs have nearly as few needless traps as the best placement gives" {
  expect_near_best(crossing_chance: 0.0, each_within: 25, total_within: 5)
}

test "a write within a page counts no more than one that reaches into it" {
  scene = Scene {
    needs: [4, 0, 4],
    stores: List.filled(2, Store { first_page: 0, last_page: 0 })
      + List.filled(3, Store { first_page: 1, last_page: 2 }),
  }

  expect 100 * scene.actual_traps() <= 125 * scene.fewest_traps()
}

test "so do drawn programs whose writes cross from page to page" {
  // Such a write counts against both pages, so a pair of them can look busier than it is. The
  // worst of these scenes, seed 76, is 48% over for that reason.
  expect_near_best(crossing_chance: 0.3, each_within: 50, total_within: 5)
}

test "a write that would trap wherever the registers were doesn't earn a page any" {
  // Page 1 has too many spans, or too many to be covered along with page 0.
  scene = Scene {
    needs: [4, each(5, 1), 4],
    stores: List.filled(10, Store { first_page: 0, last_page: 1 })
      + List.filled(5, Store { first_page: 2, last_page: 2 }),
  }

  expect scene.actual_traps() == scene.fewest_traps()
}
