// Tests which pages have the registers after a watch is moved.

import random
import watchpoints { Stats, Watcher }
import watchpoints/machine { Machine, Operand }
import ../support/drawn_programs { random_machine, random_range }
import ../support/expected_traps { expect_fair_losses, expect_tight_traps }
import ../support/model { Watch }
import ../support/programs { storing }

const memory_size = 16_384

test "a move to the bytes that a watch has leaves it its register" {
  var watcher = storing(:one, [], memory_size)
  id = watcher.watch(0, 32)
  _ = watcher.watch(5000, 8)
  machine = watcher.target
  watcher.move_watch(id, 0, 32)
  expect watcher.target.watch_registers == machine.watch_registers
}

test "a page keeps its registers when its watch moves within it, though another is waiting" {
  var watcher = storing(:one, [(0, 1), (2000, 1)], memory_size)
  id = watcher.watch(0, 32)
  _ = watcher.watch(5000, 8)
  watcher.move_watch(id, each(8, 64), 32)
  expect watcher.run() == :halted and watcher.stats == Stats {}
}

test "a watch can bring its register to a page that has the rest" {
  var watcher = storing(:one, [], memory_size)
  id = watcher.watch(0, 8)
  _ = watcher.watch(4096, 24)
  _ = watcher.watch(8192, 8)
  watcher.move_watch(id, 5000, 8)
  expect not watcher.target.is_page_trapped(1) and watcher.target.is_page_trapped(2)
}

test "the page that a watch leaves gets the registers that removing it would give" {
  var watcher = storing(:one, [(64, 1)], memory_size)
  _ = watcher.watch(4096, 8)
  id = watcher.watch(64, 40)
  _ = watcher.watch(0, 24)
  watcher.move_watch(id, each(5000, 9000), 8)
  expect watcher.run() == :halted and watcher.stats.traps == 0
}

// Makes a watcher whose program keeps storing to an unwatched byte of page 1.
fn busy_on_page_1() -> Watcher<Machine> {
  store = Operand { width: :one, base: 0, offset: 6000 }
  Watcher.new(Machine.new([:store(store, 1), :jump(0)], memory_size))
}

test "a page keeps its registers when its watch shrinks off the next page" {
  var watcher = busy_on_page_1()
  ids = [(4096, 24), (8184, 16), (0, 8), (9000, 8)].map(((at, size)) => watcher.watch(at, size))
  expect watcher.run(10_000) == :out_of_steps and watcher.stats.traps == 0
  watcher.move_watch(ids[1], 8184, 8)
  expect watcher.run(10_000) == :out_of_steps and watcher.stats.traps == 0
}

test "a page keeps its registers when its watch slides back and forth over its edge" {
  var watcher = busy_on_page_1()
  _ = watcher.watch(0, 16)
  id = watcher.watch(8184, 24)
  expect watcher.run(10_000) == :out_of_steps and watcher.stats.traps == 0
  for move in 0..=200 {
    watcher.move_watch(id, if move % 2 == 0 { 8176 } else { 8184 }, 24)
    expect watcher.run(10_000) == :out_of_steps and watcher.stats.traps == 0
  }
}

fn pages_of(watch: Watch) -> List<Int> {
  (first, last) = (watch.start / 4096, (watch.start + watch.size - 1) / 4096)
  List.filled_by(last - first + 1, i => first + i)
}

// Moves one watch. Expects each page that it leaves altogether to get any registers that removing
// it would give, and no other page to come before those that had some.
fn expect_fair_move(
  edit watcher: Watcher<Machine>,
  edit watches: List<Watch>,
  at: Int,
  to: (Int, Int),
) {
  (start, size) = to
  (was, before) = (watches[at], watcher.target.watch_registers)
  var removing = copy watcher
  removing.unwatch(was.id)
  watcher.move_watch(was.id, start, size)
  watches[at] = Watch { ..was, start, size }

  freed = pages_of(was).filter(
    page => not pages_of(watches[at]).has(page) and not removing.target.is_page_trapped(page)
  )
  for page in freed { expect not watcher.target.is_page_trapped(page) }

  expect watcher.stats == removing.stats
  expect_tight_traps(watcher.target, watches)
  expect_fair_losses(before, watcher.target, watches, left: freed)
}

test "a move is as good as a removal for the pages that it leaves, and fair to the rest" (
  seed: u32,
) {
  var rng = random.new(seed)
  var watcher = Watcher.new(random_machine(edit rng), 5)
  var watches = List.filled_by(2 + rng.below(10), _ => {
    (start, size) = random_range(edit rng)
    Watch { id: watcher.watch(start, size), start, size }
  })

  for _ in 0..100 {
    _ = watcher.run(30)
    at = rng.below(watches.size)
    expect_fair_move(edit watcher, edit watches, at, random_range(edit rng))
  }
}

// Returns an address that's at most three spans from where two of these pages meet.
fn near_an_edge(edit rng: random.Rng, pages: Int) -> Int {
  (1 + rng.below(pages - 1)) * 4096 + 8 * (rng.below(7) - 3)
}

test "a move near the edges of pages is fair to them, however many pages it keeps" (seed: u32) {
  var rng = random.new(seed)
  pages = 2 + rng.below(2 << rng.below(5))
  var watcher = Watcher.new(Machine.new([], pages * 4096))
  var watches = List.filled_by(2 + rng.below(8), _ => {
    (start, size) = (near_an_edge(edit rng, pages), 8 + 8 * rng.below(3))
    Watch { id: watcher.watch(start, size), start, size }
  })

  for _ in 0..200 {
    // The first watch may reach over the others. Each of its ends stays, slides or jumps.
    was = watches[0]
    ends = [was.start, was.start + was.size].map(end => match rng.below(3) {
      0 => end
      1 => (end + 8 * (rng.below(5) - 2)).clamp(0, pages * 4096)
      else => near_an_edge(edit rng, pages)
    })

    if ends[0] < ends[1] {
      expect_fair_move(edit watcher, edit watches, 0, (ends[0], ends[1] - ends[0]))
    }

    if rng.chance(0.3) {
      at = 1 + rng.below(watches.size - 1)
      small = (near_an_edge(edit rng, pages), 8 + 8 * rng.below(3))
      expect_fair_move(edit watcher, edit watches, at, small)
    }
  }
}
