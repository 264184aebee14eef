// Tests a watch's count and settings.

import watchpoints { Refusal, Stats, WatchId, WatchState, Watcher }
import watchpoints/condition { Condition, Number, Relation }
import watchpoints/machine { Instruction, Machine, Operand }
import ./support/programs { storing }
import ./support/values { bytes, comparing, hit }

test "a new watch has no settings, and counts each write that overlaps it" {
  var watcher = storing(:four, [(96, 1), (97, 1), (103, 0), (104, 1)])
  id = watcher.watch(100, 4)
  expect watcher.state_of(id) == WatchState { range: bytes(100, 4), skips: 0, count: 0 }
  while watcher.run() is :hits(_) {}
  expect watcher.state_of(id).count == 2
}

test "a count of skipped writes finds the last write, after going back" {
  var watcher = storing(:eight, List.filled_by(1000, i => (64, u64(i + 1))))
  saved = watcher.target
  id = watcher.watch(64, 8)
  watcher.set_skips(id, 1_000_000)
  expect watcher.run() == :halted
  counted = WatchState { range: bytes(64, 8), skips: 999_000, count: 1000 }
  expect watcher.state_of(id) == counted

  watcher.restore(saved)
  expect watcher.state_of(id) == counted
  watcher.set_skips(id, 999)
  expect watcher.run() == :hits([hit(id, 1999, bytes(64, 8), (999, 1000), whole: (999, 1000))])
  expect watcher.state_of(id) == WatchState { range: bytes(64, 8), skips: 0, count: 2000 }
}

test "a skipped write is a trap, but isn't needless and earns no registers" {
  var watcher = storing(:eight, List.filled(1000, (4096, u64(1))))
  _ = watcher.watch(0, 32)
  watcher.set_skips(watcher.watch(4096, 8), Int.max_value())
  expect watcher.run() == :halted
  expect watcher.stats == Stats { traps: 1000 } and watcher.target.is_page_trapped(1)
}

test "a run that skips a write on its last step goes no further" {
  var watcher = storing(:one, [(64, 1), (64, 2)])
  id = watcher.watch(64, 1)
  watcher.set_skips(id, 1)
  expect watcher.run(2) == :out_of_steps and watcher.target.step_count() == 2
  expect watcher.run(2) == :hits([hit(id, 3, bytes(64, 1), (1, 2), whole: (1, 2))])
}

test "a negative number of skips is refused, and leaves those that were left" {
  var watcher = storing(:one, [])
  id = watcher.watch(64, 1)
  watcher.set_skips(id, 3)
  expect watcher.set_skips(id, each(-1, Int.min_value())) fails :negative_skips
  expect watcher.state_of(id).skips == 3
  expect "{Refusal.negative_skips}" == "the number of skips can't be negative"
}

test "changes only looks at just the watch's bytes, at any size" {
  store = Instruction.store(Operand { width: :eight, base: 0, offset: 100 }, 1)
  var watcher = Watcher.new(Machine.new([:add_constant(1, 1, 1 << 32), store, :jump(0)], 8192))
  watchpoints.set_register(edit watcher, 1, 5)
  id = watcher.watch(64, 40)
  watcher.set_condition(id, Condition { changes_only: true })
  expect watcher.run() == :hits([hit(id, 1, bytes(100, 4), (0, 5))])
  expect watcher.run(3000) == :out_of_steps and watcher.target.step_count() == 3002
  expect watcher.state_of(id).count == 1
  expect watcher.stats == Stats { traps: 1001, needless_traps: 0 }
}

test "changes only goes by what was poked into a watch that's on two pages" {
  var watcher = storing(:one, [(4096, 2), (4096, 9)])
  id = watcher.watch(4095, 3)
  watcher.set_condition(id, Condition { changes_only: true })
  watchpoints.poke(edit watcher, 4095, 3, 0x0403_0201)
  expect watcher.target.memory[4098] == 0
  expect watcher.run() == :hits([hit(id, 3, bytes(4096, 1), (2, 9), whole: (197_121, 198_913))])
  expect watcher.run() == :halted and watcher.state_of(id).count == 1
}

test "a comparison is of the whole value, and not of the bytes that were written" {
  var watcher = storing(:one, [(64, 255), (67, 1)])
  watchpoints.poke(edit watcher, 64, 4, 1000)
  id = watcher.watch(64, 4)
  watcher.set_condition(id, comparing(:greater, :unsigned(1_000_000)))
  expect watcher.run() == :hits([hit(id, 3, bytes(67, 1), (0, 1), whole: (1023, 16_778_239))])
  expect watcher.run() == :halted
}

test "two watches on the same bytes can read them as signed and as unsigned" {
  var watcher = storing(:one, [(4095, 200), (4097, 128)])
  (first, second) = (watcher.watch(4095, 3), watcher.watch(4095, 3))
  watcher.set_condition(first, comparing(:less, :signed(0)))
  watcher.set_condition(second, comparing(:greater, :unsigned(100)))
  expect watcher.run() == :hits([hit(second, 1, bytes(4095, 1), (0, 200), whole: (0, 200))])
  expect watcher.run() == :hits([
    hit(first, 3, bytes(4097, 1), (0, 128), whole: (200, 8_388_808)),
    hit(second, 3, bytes(4097, 1), (0, 128), whole: (200, 8_388_808)),
  ])

  expect (watcher.state_of(first).count, watcher.state_of(second).count) == (1, 2)
}

test "a write has to meet both parts to use a skip, and a poke is never counted" {
  var watcher = storing(:four, [7, 7, 3, 7, 7, 7].map(value => (100, u64(value))))
  id = watcher.watch(100, 4)
  watcher.set_condition(id, Condition { ..comparing(:equal, :unsigned(7)), changes_only: true })
  watcher.set_skips(id, 1)
  expect watcher.run() == :hits([hit(id, 7, bytes(100, 4), (3, 7), whole: (3, 7))])
  watchpoints.poke(edit watcher, 100, 4, 0)
  expect watcher.run() == :hits([hit(id, 9, bytes(100, 4), (0, 7), whole: (0, 7))])
  expect watcher.run() == :halted and watcher.state_of(id).count == 3
}

test "setting or clearing a condition leaves the count and the skips alone" {
  var watcher = storing(:one, [(64, 0), (64, 0), (64, 0), (64, 0)])
  id = watcher.watch(64, 1)
  watcher.set_skips(id, 2)
  expect watcher.run(2) == :out_of_steps
  watcher.set_condition(id, Condition { changes_only: true })
  expect watcher.run(2) == :out_of_steps
  watcher.set_condition(id, Condition {})
  expect watcher.state_of(id) == WatchState { range: bytes(64, 1), skips: 1, count: 1 }
  expect watcher.run() == :hits([hit(id, 7, bytes(64, 1), (0, 0), whole: (0, 0))])
}

test "a comparison that doesn't suit the watch is refused, and leaves the earlier condition" {
  var watcher = storing(:one, [])
  (large, small) = (watcher.watch(0, 9), watcher.watch(0, 1))
  earlier = Condition { changes_only: true }
  for id in [large, small] { watcher.set_condition(id, earlier) }

  relation = each(Relation.all)
  expect watcher.set_condition(large, comparing(relation, :unsigned(0))) fails :too_large_to_compare
  number = each(Number.unsigned(256), :signed(128), :signed(-129))
  expect watcher.set_condition(small, comparing(relation, number)) fails :number_does_not_fit
  for id in [large, small] { expect watcher.state_of(id).condition == earlier }

  expect "{Refusal.too_large_to_compare}" == "a comparison needs a watch of at most 8 bytes"
  expect "{Refusal.number_does_not_fit}" == "the watch's bytes can't hold that number"
}

test "a comparison can be with the last number that the watch holds" {
  var watcher = storing(:one, [])
  (size, number) = each((1, Number.signed(-128)), (8, :unsigned(u64.max_value())))
  id = watcher.watch(0, size)
  watcher.set_condition(id, comparing(:equal, number))
  expect watcher.state_of(id).condition == comparing(:equal, number)
}

test "a watch that's off causes no traps, and keeps its place in the order of hits" {
  var watcher = storing(:four, [(2000, 9), (64, 9), (100, 1), (100, 2)])
  (large, small) = (watcher.watch(64, 40), watcher.watch(100, 4))
  watcher.set_on(large, false)
  watcher.set_on(large, false)
  expect watcher.run() == :hits([hit(small, 5, bytes(100, 4), (0, 1), whole: (0, 1))])
  expect watcher.stats.traps == 1 and not watcher.state_of(large).is_on

  watcher.set_on(large, true)
  expect watcher.run() == :hits([
    hit(large, 7, bytes(100, 4), (1, 2)),
    hit(small, 7, bytes(100, 4), (1, 2), whole: (1, 2)),
  ])

  expect (watcher.state_of(large).count, watcher.state_of(small).count) == (1, 2)
}

test "a watch that's off can be changed, uses no skips, and stays off after going back" {
  var watcher = storing(:one, [(64, 1), (64, 1), (64, 2)])
  id = watcher.watch(64, 1)
  saved = watcher.target
  condition = Condition { changes_only: true }
  watcher.set_on(id, false)
  watcher.set_condition(id, condition)
  watcher.set_skips(id, 1)
  watcher.restore(saved)
  expect watcher.run() == :halted and watcher.stats.traps == 0
  expect watcher.range_of(id) == bytes(64, 1)
  expect watcher.state_of(id)
    == WatchState { range: bytes(64, 1), is_on: false, condition, skips: 1 }

  watcher.restore(saved)
  watcher.set_on(id, true)
  expect watcher.run() == :hits([hit(id, 5, bytes(64, 1), (1, 2), whole: (1, 2))])
}

test "removing a watch that's off leaves another on the same bytes" {
  var watcher = storing(:one, [(64, 1)])
  (removed, kept) = (watcher.watch(64, 1), watcher.watch(64, 1))
  watcher.set_on(removed, false)
  expect watcher.unwatch(removed) and watcher.range_of(removed) is none
  expect watcher.run() == :hits([hit(kept, 1, bytes(64, 1), (0, 1), whole: (0, 1))])
}

test "a trap on the bytes of a watch that's off is needless" {
  var watcher = storing(:one, [(64, 1)])
  _ = watcher.watch(1000, 40)
  watcher.set_on(watcher.watch(64, 1), false)
  expect watcher.run() == :halted and watcher.stats == Stats { traps: 1, needless_traps: 1 }
}

test "an unknown or removed id is refused" {
  var watcher = storing(:one, [(64, 1)])
  removed = watcher.watch(64, 1)
  watcher.unwatch(removed)
  id = each(removed, WatchId(0), WatchId(2))
  expect watcher.state_of(id) fails :no_such_watch
  expect watcher.set_condition(id, Condition { changes_only: true }) fails :no_such_watch
  expect watcher.set_on(id, each(true, false)) fails :no_such_watch
  expect watcher.set_skips(id, 1) fails :no_such_watch
  expect watcher.run() == :halted and watcher.stats.traps == 0
  expect "{Refusal.no_such_watch}" == "no watch has that id, or it has been removed"
}
