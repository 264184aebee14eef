// Tests a watch's count and settings.

import watchpoints { Hit, Refusal, Stats, Stop, WatchId, WatchState, Watcher, WholeValue }
import watchpoints/hardware { Range }
import watchpoints/machine { Instruction, Machine, Operand, Width }

// Makes a watcher for stores of a value at an address, in which store n is instruction 2n + 1.
fn storing(width: Width, stores: [(Int, u64)]) -> Watcher<Machine> {
  var program = List<Instruction>()
  for (address, value) in stores {
    program.push(:set(1, value))
    program.push(:store(Operand { width, base: 0, offset: i32(address) }, 1))
  }

  program.push(:halt)
  Watcher.new(Machine.new(program, 8192))
}

fn bytes(start: Int, size: Int) -> Range { Range { start, end: start + size } }

// The hit of a write to all of a watch's bytes.
fn full_hit(watch: WatchId, instruction: Int, range: Range, old_value: u64, new_value: u64) -> Hit {
  whole = WholeValue { old_value, new_value }
  Hit { watch, instruction, range, old_value, new_value, whole }
}

test "a new watch has no settings, and counts each write that overlaps it" {
  var watcher = storing(:four, [(96, 1), (97, 1), (103, 0), (104, 1)])
  id = watcher.watch(100, 4)
  expect watcher.state_of(id) == WatchState { range: bytes(100, 4), skips: 0, count: 0 }
  while watcher.run() is :hits(_) {}
  expect watcher.state_of(id).count == 2
}

test "a count of skipped writes finds the last write, after going back" {
  var watcher = storing(:eight, List.filled_by(1000, i => (64, u64(i + 1))))
  saved = watcher.target
  id = watcher.watch(64, 8)
  watcher.set_skips(id, 1_000_000)
  expect watcher.run() == :halted
  counted = WatchState { range: bytes(64, 8), skips: 999_000, count: 1000 }
  expect watcher.state_of(id) == counted

  watcher.restore(saved)
  expect watcher.state_of(id) == counted
  watcher.set_skips(id, 999)
  expect watcher.run() == :hits([full_hit(id, 1999, bytes(64, 8), 999, 1000)])
  expect watcher.state_of(id) == WatchState { range: bytes(64, 8), skips: 0, count: 2000 }
}

test "a skipped write is a trap, but isn't needless and earns no registers" {
  var watcher = storing(:eight, List.filled(1000, (4096, u64(1))))
  _ = watcher.watch(0, 32)
  watcher.set_skips(watcher.watch(4096, 8), Int.max_value())
  expect watcher.run() == :halted
  expect watcher.stats == Stats { traps: 1000 } and watcher.target.is_page_trapped(1)
}

test "a run that skips a write on its last step goes no further" {
  var watcher = storing(:one, [(64, 1), (64, 2)])
  id = watcher.watch(64, 1)
  watcher.set_skips(id, 1)
  expect watcher.run(2) == :out_of_steps and watcher.target.step_count() == 2
  expect watcher.run(2) == :hits([full_hit(id, 3, bytes(64, 1), 1, 2)])
}

test "a negative number of skips is refused, and leaves those that were left" {
  var watcher = storing(:one, [])
  id = watcher.watch(64, 1)
  watcher.set_skips(id, 3)
  expect watcher.set_skips(id, each(-1, Int.min_value())) fails :negative_skips
  expect watcher.state_of(id).skips == 3
  expect "{Refusal.negative_skips}" == "the number of skips can't be negative"
}

test "an unknown or removed id is refused" {
  var watcher = storing(:one, [(64, 1)])
  removed = watcher.watch(64, 1)
  watcher.unwatch(removed)
  id = each(removed, WatchId(0), WatchId(2))
  expect watcher.state_of(id) fails :no_such_watch
  expect watcher.set_skips(id, 1) fails :no_such_watch
  expect watcher.run() == :halted and watcher.stats.traps == 0
  expect "{Refusal.no_such_watch}" == "no watch has that id, or it has been removed"
}
