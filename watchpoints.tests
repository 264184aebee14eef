import ./machine { Operand }
import ./tests/support/programs { storing }
import ./tests/support/values { bytes, hit }

const memory_size = 16 * 4096

test "a hit has the instruction, the old value and the new value" {
  var watcher = storing(:four, [(64, 7), (64, 900)], memory_size)
  id = watcher.watch(64, 4)
  expect watcher.run() == :hits([hit(id, 1, bytes(64, 4), (0, 7), whole: (0, 7))])
  expect watcher.run() == :hits([hit(id, 3, bytes(64, 4), (7, 900), whole: (7, 900))])
  expect watcher.run() == :halted
}

test "one shared byte at either end is a hit, and the bytes next door aren't" {
  value: u64 = 0x8877_6655_4433_2211
  var watcher = storing(:eight, [92, 110, 93, 109].map(address => (address, value)), memory_size)
  id = watcher.watch(100, 10)
  expect watcher.run() == :hits([hit(id, 5, bytes(100, 1), (0, 0x88))])
  expect watcher.run() == :hits([hit(id, 7, bytes(109, 1), (0, 0x11))])
  expect watcher.run() == :halted
}

test "a write across two pages and several spans is one hit" {
  var watcher = storing(:eight, [(4092, 0x8877_6655_4433_2211)], memory_size)
  id = watcher.watch(4093, 6)
  expect watcher.run()
    == :hits([hit(id, 1, bytes(4093, 6), (0, 0x7766_5544_3322), whole: (0, 0x7766_5544_3322))])
  expect watcher.run() == :halted
}

test "a hit has the whole value of a watch of 8 bytes, but not of one of 9" {
  var watcher = storing(:two, [(4099, 0xaaff)], memory_size)
  poke(edit watcher, 4092, 8, 0x8877_6655_4433_2211)
  (small, large) = (watcher.watch(4092, 8), watcher.watch(4091, 9))
  expect watcher.run() == :hits([
    hit(
      small,
      1,
      bytes(4099, 1),
      (0x88, 0xff),
      whole: (0x8877_6655_4433_2211, 0xff77_6655_4433_2211),
    ),
    hit(large, 1, bytes(4099, 1), (0x88, 0xff)),
  ])
}

test "each watch that a write overlaps gets a hit, in the order that they were added" {
  var watcher = storing(:four, [(8, 0x4433_2211)], memory_size)
  (high, wide, twin) = (watcher.watch(11, 1), watcher.watch(0, 10), watcher.watch(11, 1))
  expect watcher.run() == :hits([
    hit(high, 1, bytes(11, 1), (0, 0x44), whole: (0, 0x44)),
    hit(wide, 1, bytes(8, 2), (0, 0x2211)),
    hit(twin, 1, bytes(11, 1), (0, 0x44), whole: (0, 0x44)),
  ])
}

test "a debugger's own write isn't a hit, and storing the same value again is" {
  var watcher = storing(:one, [(5, 9)], memory_size)
  id = watcher.watch(5, 1)
  poke(edit watcher, 5, 1, 9)
  expect watcher.run() == :hits([hit(id, 1, bytes(5, 1), (9, 9), whole: (9, 9))])
}

test "removing a watch keeps the bytes that another one shares with it" {
  var watcher = storing(:one, [(1, 1), (6, 1)], memory_size)
  (removed, kept) = (watcher.watch(0, 8), watcher.watch(6, 8))
  expect watcher.unwatch(removed)
  expect not watcher.unwatch(removed) and watcher.range_of(removed) is none
  expect watcher.range_of(kept) == Range { start: 6, end: 14 }
  expect watcher.run() == :hits([hit(kept, 3, bytes(6, 1), (0, 1), whole: (0, 1))])
  expect watcher.watch(0, 8) != removed
}

test "a range has to have bytes, and be in memory" {
  var watcher = storing(:one, [], memory_size)
  expect watcher.watch(0, each(0, -1, Int.min_value())) fails :empty
  expect watcher.watch(each(-1, 65_536, Int.max_value(), Int.min_value()), 1) fails :outside_memory
  expect watcher.watch(1, each(65_536, Int.max_value())) fails :outside_memory
  expect watcher.watch(0, 65_536) == WatchId(1)
  expect "{BadRange.empty}" == "a watch needs at least one byte"
}

test "a write that faults isn't a hit" {
  var watcher = storing(:two, [(65_535, 1)], memory_size)
  _ = watcher.watch(65_535, 1)
  expect watcher.run() == :faulted(:bad_address(65_535))
}

test "a store that faults can be tried again at a better address" {
  store = Operand { width: :four, base: 2 }
  var watcher = Watcher.new(Machine.new([:store(store, 1), :halt], 100))
  set_register(edit watcher, 1, 7)
  set_register(edit watcher, 2, 98)
  id = watcher.watch(96, 4)
  for _ in 0..2 { expect watcher.run() == :faulted(:bad_address(98)) }
  expect watcher.state_of(id).count == 0

  set_register(edit watcher, 2, 96)
  expect watcher.run() == :hits([hit(id, 0, bytes(96, 4), (0, 7), whole: (0, 7))])
  expect watcher.run() == :halted and watcher.state_of(id).count == 1
}

test "a machine with no memory can't be watched, poked or stored to" {
  var watcher = Watcher.new(Machine.new([:store(Operand { width: :one, base: 0 }, 0)], 0))
  expect watcher.watch(0, 1) fails :outside_memory
  expect poke(edit watcher, 0, 1, 0) fails :outside_memory
  expect watcher.run() == :faulted(:bad_address(0)) and watcher.target.step_count() == 0
}

test "a run needs a step to reach a halt, though the halt is never counted as one" {
  var watcher = Watcher.new(Machine.new([:halt], memory_size))
  for steps in [0, -1, Int.min_value()] { expect watcher.run(steps) == :out_of_steps }
  for _ in 0..2 { expect watcher.run(1) == :halted }
  expect watcher.target.step_count() == 0
}

test "a run takes no more steps than it's given, and reports a hit on the last one" {
  var watcher = storing(:one, [(1, 1), (0, 1)], memory_size)
  _ = watcher.watch(0, 1)
  expect watcher.run(0) == :out_of_steps and watcher.target.step_count() == 0
  expect watcher.run(3) == :out_of_steps and watcher.target.step_count() == 3
  expect watcher.run(1) is :hits([_])
}

test "a machine that's taken from another watcher leaves that one's traps behind" {
  var first = storing(:one, [(2000, 1), (4096, 1)], memory_size)
  _ = first.watch(0, 100)
  _ = first.watch(4096, 8)
  var second = Watcher.new(first.target)
  expect second.run() == :halted and second.stats.traps == 0
}

test "a copy of a watcher is a snapshot that can be run again" {
  var watcher = storing(:one, [(2000, 1), (5, 9)], memory_size)
  id = watcher.watch(5, 1)
  snapshot = watcher
  expect watcher.run() == :hits([hit(id, 3, bytes(5, 1), (0, 9), whole: (0, 9))])
  watcher.unwatch(id)

  watcher = copy snapshot
  expect watcher.run() == :hits([hit(id, 3, bytes(5, 1), (0, 9), whole: (0, 9))])
}
