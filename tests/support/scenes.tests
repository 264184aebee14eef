// Compares a program's needless traps with the fewest that any fixed placement of the registers
// would give. The watcher can't match that, since it has to trap a page to measure it.

import watchpoints/hardware { Target }
import ./programs { watching_pages }

// Some writes to unwatched bytes, each of which is within a page or across two.
pub data Writes { first_page: Int, last_page: Int, count: Int }

pub fn writes_to(page: Int, count: Int) -> Writes {
  Writes { first_page: page, last_page: page, count }
}

// A program whose needless traps are to be measured.
pub data Scene<T: Target + Owned + Copy> {
  target: T,

  // How many registers each page's watches need.
  needs: List<Int>,

  // Traps aren't counted for this many steps, while the watcher settles.
  settling_steps: Int = 0,

  // They're then counted for this many, or if it's none, until the program halts.
  counted_steps: Int? = none,

  // What the program writes while they're counted.
  writes: List<Writes>,
}

pub fn Scene.actual_traps(self) -> Int {
  var watcher = watching_pages(@target, @needs)
  if @settling_steps > 0 { expect watcher.run(@settling_steps) == :out_of_steps }
  while_settling = watcher.stats.needless_traps
  if @counted_steps is some(steps) {
    expect watcher.run(steps) == :out_of_steps
  } else {
    expect watcher.run() == :halted
  }

  watcher.stats.needless_traps - while_settling
}

// Tries every fixed set of pages that fits in the registers.
pub fn Scene.fewest_traps(self) -> Int {
  var fewest = Int.max_value()
  for set in 0..1 << @needs.size {
    var trapped = List<Int>(), registers = 0
    for page, need in @needs {
      if ((set >> page) & 1) == 1 { registers += need } else if need > 0 { trapped.push(page) }
    }

    traps = @writes.filter(each => trapped.has(each.first_page) or trapped.has(each.last_page))
    if registers <= 4 { fewest = min(fewest, traps.sum(each => each.count)) }
  }

  fewest
}

// The registers start on pages that may be the wrong ones, and take a round or two to leave them.
pub const two_rounds = 2 * 256

// Expects each scene, and their total, to be over the best by at most these percentages. Each scene
// may also have `extra_traps` more.
pub fn expect_near_best<T: Target + Owned + Copy>(
  scenes: [Scene<T>],
  each_within: Int,
  total_within: Int? = none,
  extra_traps: Int = 0,
) {
  var total_actual = 0, total_fewest = 0
  for scene in scenes {
    (actual, fewest) = (scene.actual_traps(), scene.fewest_traps())
    expect 100 * (actual - extra_traps) <= (100 + each_within) * fewest
    (total_actual, total_fewest) = (total_actual + actual, total_fewest + fewest)
  }

  if total_within is some(percent) { expect 100 * total_actual <= (100 + percent) * total_fewest }
}
