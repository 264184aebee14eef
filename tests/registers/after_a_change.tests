// Tests which pages have the registers after a watch is added, removed or switched.

import random
import watchpoints { WatchId, Watcher }
import watchpoints/machine { Instruction, Machine, Operand }
import ../support/drawn_programs { memory_size, random_machine, random_range }
import ../support/expected_traps { expect_fair_losses }
import ../support/model { Watch }
import ../support/programs { storing }

const pages = 16

fn trapped_pages(watcher: Watcher<Machine>) -> List<Int> {
  List.filled_by(pages, page => page).filter(page => watcher.target.is_page_trapped(page))
}

test "watches that fit in the registers cause no needless traps" {
  var watcher = storing(:one, [(0, 1), (8, 1), (4096, 1), (4104, 1)], pages * 4096)
  _ = watcher.watch(1, 7)  // This takes three registers.
  _ = watcher.watch(4100, 4)
  expect watcher.run() == :halted and watcher.stats.traps == 0
}

test "a page is trapped if its watches don't fit, until enough registers are free" {
  var watcher = storing(:one, [(4096, 1)], pages * 4096)
  first = watcher.watch(1, 7)
  _ = watcher.watch(4104, 16)
  expect trapped_pages(watcher) == [1]
  expect watcher.run() == :halted and watcher.stats.needless_traps == 1
  watcher.unwatch(first)
  expect trapped_pages(watcher) == []
}

test "when a large watch is removed, the pages nearest its ends get the idle registers" {
  var watcher = storing(:one, [], pages * 4096)
  large = watcher.watch(0, pages * 4096)
  for (page, size) in [(1, 16), (8, 8), (14, 16)] { _ = watcher.watch(page * 4096, size) }
  watcher.unwatch(large)
  expect trapped_pages(watcher) == [8]
}

test "a page that outgrows the registers gives them all up" {
  var watcher = storing(:one, [], pages * 4096)
  _ = watcher.watch(0, 32)
  _ = watcher.watch(4096, 8)
  expect trapped_pages(watcher) == [1]
  _ = watcher.watch(100, 1)
  expect trapped_pages(watcher) == [0]
}

test "traps and registers treat switching a watch just as removing or adding it" (seed: u32) {
  var rng = random.new(seed)
  machine = random_machine(edit rng)
  var switching = Watcher.new(machine, 5), removing = Watcher.new(machine, 5)

  // Each of these has the id that it was last given in `removing`.
  var watches = List.filled_by(10, _ => {
    (start, size) = random_range(edit rng)
    _ = switching.watch(start, size)
    Watch { id: removing.watch(start, size), start, size }
  })

  for _ in 0..100 {
    (at, is_on) = (rng.below(watches.size), rng.chance(0.5))
    edit watch = watches[at]
    switching.set_on(WatchId(at + 1), is_on)
    if is_on and not watch.is_on { watch.id = removing.watch(watch.start, watch.size) }
    if not is_on { removing.unwatch(watch.id) }
    watch.is_on = is_on

    _ = switching.run(30)
    _ = removing.run(30)
    expect switching.stats == removing.stats
    expect switching.target.watch_registers == removing.target.watch_registers
  }
}

test "a change of watches only takes a page's registers if it no longer fits" (seed: u32) {
  // The program keeps the first two pages busy, so that they win the registers whenever they can.
  store = Instruction.store(Operand { width: :one, base: 0, offset: 2000 }, 0)
  other_store = Instruction.store(Operand { width: :one, base: 0, offset: 6000 }, 0)
  var watcher = Watcher.new(Machine.new([store, other_store, :jump(0)], memory_size), 4)

  // The rest are always ready to take any that come free.
  for page in 2..8 { _ = watcher.watch(page * 4096, 8) }

  // The watches are crowded where the two pages meet, so that they fill and open each other's gaps.
  var rng = random.new(seed), watches = List<Watch>()
  for _ in 0..100 {
    expect watcher.run(30) == :out_of_steps
    before = watcher.target.watch_registers
    if rng.below(5) >= watches.size {
      size = 1 << rng.below(6)
      start = 4096 + (rng.below(64) - 32) / size * size - if rng.chance(0.3) { size / 2 } else { 0 }
      watches.push(Watch { id: watcher.watch(start, size), start, size })
    } else {
      expect watcher.unwatch(watches.remove(rng.below(watches.size)).id)
    }

    expect_fair_losses(before, watcher.target, watches)
  }
}
