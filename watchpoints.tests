import ./machine { Instruction, Machine, Operand, Width }

data Store { address: i32, value: u64 = 1, width: Width = :one }

// Makes a watcher for a program of stores, in which store n is instruction 2n + 1.
fn watcher_for(stores: [Store]) -> Watcher<Machine> {
  var program = List<Instruction>()
  for store in stores {
    program.push(:set(1, store.value))
    program.push(:store(Operand { width: store.width, base: 0, offset: store.address }, 1))
  }

  program.push(:halt)
  Watcher.new(Machine.new(program, 16 * 4096))
}

fn hit(watch: WatchId, instruction: Int, start: Int, size: Int, values: (u64, u64)) -> Hit {
  range = Range { start, end: start + size }
  Hit { watch, instruction, range, old_value: values.0, new_value: values.1 }
}

fn Hit.with_whole(self, old_value: u64, new_value: u64) -> Hit {
  Hit { ..self, whole: WholeValue { old_value, new_value } }
}

test "a hit has the instruction, the old value and the new value" {
  var watcher = watcher_for([
    Store { address: 64, value: 7, width: :four },
    Store { address: 64, value: 900, width: :four },
  ])
  id = watcher.watch(64, 4)
  expect watcher.run() == :hits([hit(id, 1, 64, 4, (0, 7)).with_whole(0, 7)])
  expect watcher.run() == :hits([hit(id, 3, 64, 4, (7, 900)).with_whole(7, 900)])
  expect watcher.run() == :halted
}

test "one shared byte at either end is a hit, and the bytes next door aren't" {
  value: u64 = 0x8877_6655_4433_2211
  var watcher = watcher_for([92, 110, 93, 109].map(address => Store {
    address: i32(address),
    value,
    width: :eight,
  }))

  id = watcher.watch(100, 10)
  expect watcher.run() == :hits([hit(id, 5, 100, 1, (0, 0x88))])
  expect watcher.run() == :hits([hit(id, 7, 109, 1, (0, 0x11))])
  expect watcher.run() == :halted
}

test "a write across two pages and several spans is one hit" {
  var watcher = watcher_for([Store { address: 4092, value: 0x8877_6655_4433_2211, width: :eight }])
  id = watcher.watch(4093, 6)
  expect watcher.run()
    == :hits([hit(id, 1, 4093, 6, (0, 0x7766_5544_3322)).with_whole(0, 0x7766_5544_3322)])
  expect watcher.run() == :halted
}

test "a hit has the whole value of a watch of 8 bytes, but not of one of 9" {
  var watcher = watcher_for([Store { address: 4099, value: 0xaaff, width: :two }])
  poke(edit watcher, 4092, 8, 0x8877_6655_4433_2211)
  (small, large) = (watcher.watch(4092, 8), watcher.watch(4091, 9))
  expect watcher.run() == :hits([
    hit(small, 1, 4099, 1, (0x88, 0xff)).with_whole(0x8877_6655_4433_2211, 0xff77_6655_4433_2211),
    hit(large, 1, 4099, 1, (0x88, 0xff)),
  ])
}

test "each watch that a write overlaps gets a hit, in the order that they were added" {
  var watcher = watcher_for([Store { address: 8, value: 0x4433_2211, width: :four }])
  (high, wide, twin) = (watcher.watch(11, 1), watcher.watch(0, 10), watcher.watch(11, 1))
  expect watcher.run() == :hits([
    hit(high, 1, 11, 1, (0, 0x44)).with_whole(0, 0x44),
    hit(wide, 1, 8, 2, (0, 0x2211)),
    hit(twin, 1, 11, 1, (0, 0x44)).with_whole(0, 0x44),
  ])
}

test "a debugger's own write isn't a hit, and storing the same value again is" {
  var watcher = watcher_for([Store { address: 5, value: 9 }])
  id = watcher.watch(5, 1)
  poke(edit watcher, 5, 1, 9)
  expect watcher.run() == :hits([hit(id, 1, 5, 1, (9, 9)).with_whole(9, 9)])
}

test "removing a watch keeps the bytes that another one shares with it" {
  var watcher = watcher_for([Store { address: 1 }, Store { address: 6 }])
  (removed, kept) = (watcher.watch(0, 8), watcher.watch(6, 8))
  expect watcher.unwatch(removed)
  expect not watcher.unwatch(removed) and watcher.range_of(removed) is none
  expect watcher.range_of(kept) == Range { start: 6, end: 14 }
  expect watcher.run() == :hits([hit(kept, 3, 6, 1, (0, 1)).with_whole(0, 1)])
  expect watcher.watch(0, 8) != removed
}

test "a range has to have bytes, and be in memory" {
  var watcher = watcher_for([])
  expect watcher.watch(0, each(0, -1, Int.min_value())) fails :empty
  expect watcher.watch(each(-1, 65_536, Int.max_value(), Int.min_value()), 1) fails :outside_memory
  expect watcher.watch(1, each(65_536, Int.max_value())) fails :outside_memory
  expect watcher.watch(0, 65_536) == WatchId(1)
  expect "{BadRange.empty}" == "a watch needs at least one byte"
}

test "a write that faults isn't a hit" {
  var watcher = watcher_for([Store { address: 65_535, width: :two }])
  _ = watcher.watch(65_535, 1)
  expect watcher.run() == :faulted(:bad_address(65_535))
}

test "a run takes no more steps than it's given, and reports a hit on the last one" {
  var watcher = watcher_for([Store { address: 1 }, Store { address: 0 }])
  _ = watcher.watch(0, 1)
  expect watcher.run(0) == :out_of_steps and watcher.target.step_count() == 0
  expect watcher.run(3) == :out_of_steps and watcher.target.step_count() == 3
  expect watcher.run(1) is :hits([_])
}

fn trapped_pages(watcher: Watcher<Machine>) -> List<Int> {
  List.filled_by(16, page => page).filter(page => watcher.target.is_page_trapped(page))
}

test "watches that fit in the registers cause no needless traps" {
  var watcher = watcher_for([0, 8, 4096, 4104].map(address => Store { address: i32(address) }))
  _ = watcher.watch(1, 7)  // This takes three registers.
  _ = watcher.watch(4100, 4)
  expect watcher.run() == :halted and watcher.stats.traps == 0
}

test "a page is trapped if its watches don't fit, until enough registers are free" {
  var watcher = watcher_for([Store { address: 4096 }])
  first = watcher.watch(1, 7)
  _ = watcher.watch(4104, 16)
  expect trapped_pages(watcher) == [1]
  expect watcher.run() == :halted and watcher.stats.needless_traps == 1
  watcher.unwatch(first)
  expect trapped_pages(watcher) == []
}

test "when a large watch is removed, the pages nearest its ends get the idle registers" {
  var watcher = watcher_for([])
  large = watcher.watch(0, 16 * 4096)
  for (page, size) in [(1, 16), (8, 8), (14, 16)] { _ = watcher.watch(page * 4096, size) }
  watcher.unwatch(large)
  expect trapped_pages(watcher) == [8]
}

test "a page that outgrows the registers gives them all up" {
  var watcher = watcher_for([])
  _ = watcher.watch(0, 32)
  _ = watcher.watch(4096, 8)
  expect trapped_pages(watcher) == [1]
  _ = watcher.watch(100, 1)
  expect trapped_pages(watcher) == [0]
}

test "a machine that's taken from another watcher leaves that one's traps behind" {
  var first = watcher_for([Store { address: 2000 }, Store { address: 4096 }])
  _ = first.watch(0, 100)
  _ = first.watch(4096, 8)
  var second = Watcher.new(first.target)
  expect second.run() == :halted and second.stats.traps == 0
}

test "a copy of a watcher is a snapshot that can be run again" {
  var watcher = watcher_for([Store { address: 2000 }, Store { address: 5, value: 9 }])
  id = watcher.watch(5, 1)
  snapshot = watcher
  expect watcher.run() == :hits([hit(id, 3, 5, 1, (0, 9)).with_whole(0, 9)])
  watcher.unwatch(id)

  watcher = copy snapshot
  expect watcher.run() == :hits([hit(id, 3, 5, 1, (0, 9)).with_whole(0, 9)])
}
