// Tests moving a watch to other bytes. Who then gets the registers is in registers/after_a_move.

import watchpoints { Hit, Stats, WatchId, WatchState }
import watchpoints/condition { Condition, Number }
import ./support/programs { storing }
import ./support/values { bytes, comparing, hit }

const memory_size = 16_384

fn minus(n: u64) -> u64 { (1 << 32) - n }

test "a moved watch has its new bytes, and those that it left don't trap" {
  var watcher = storing(:four, [(100, 1), (100, 2), (5000, 3)], memory_size)
  id = watcher.watch(100, 4)
  expect watcher.run() == :hits([hit(id, 1, bytes(100, 4), (0, 1), whole: (0, 1))])
  watcher.move_watch(id, 5000, 4)
  expect watcher.range_of(id) == bytes(5000, 4)
  expect watcher.run() == :hits([hit(id, 5, bytes(5000, 4), (0, 3), whole: (0, 3))])
  expect watcher.run() == :halted
  expect watcher.state_of(id).count == 2 and watcher.stats == Stats { traps: 2 }
}

test "a moved watch keeps its place in the order of hits" {
  var watcher = storing(:four, [(5000, 458_761)], memory_size)
  (first, second) = (watcher.watch(100, 4), watcher.watch(5000, 4))
  watcher.move_watch(first, 5002, 2)
  expect watcher.run() == :hits([
    hit(first, 1, bytes(5002, 2), (0, 7), whole: (0, 7)),
    hit(second, 1, bytes(5000, 4), (0, 458_761), whole: (0, 458_761)),
  ])

  expect watcher.watch(100, 4) == WatchId(3)
}

test "a moved watch keeps its condition, count and skips, and judges its new bytes" {
  var watcher = storing(
    :four,
    [(100, minus(1)), (5000, minus(1)), (5000, 5), (5000, minus(2)), (5000, minus(3))],
    memory_size,
  )
  id = watcher.watch(100, 4)
  condition = Condition { ..comparing(:less, :signed(0)), changes_only: true }
  watcher.set_condition(id, condition)
  watcher.set_skips(id, 2)
  expect watcher.run(2) == :out_of_steps
  counted = WatchState { range: bytes(100, 4), condition, skips: 1, count: 1 }
  expect watcher.state_of(id) == counted

  watchpoints.poke(edit watcher, 5000, 4, minus(1))
  watcher.move_watch(id, 5000, 4)
  expect watcher.state_of(id) == WatchState { ..counted, range: bytes(5000, 4) }
  change: (u64, u64) = (4_294_967_294, 4_294_967_293)
  expect watcher.run() == :hits([hit(id, 9, bytes(5000, 4), change, whole: change)])
  expect watcher.state_of(id).count == 3
}

test "a watch for changes only can grow past 8 bytes, and then has no whole value" {
  var watcher = storing(:one, [(8179, 1), (8220, 1), (8219, 0), (8219, 1)], memory_size)
  id = watcher.watch(64, 8)
  watcher.set_condition(id, Condition { changes_only: true })
  watcher.move_watch(id, 8180, 40)
  expect watcher.run() == :hits([hit(id, 7, bytes(8219, 1), (0, 1))])
  expect watcher.state_of(id).count == 1
}

test "a watch that's off moves at no cost, and going back doesn't undo that" {
  var watcher = storing(:one, [(64, 1), (5000, 2)], memory_size)
  id = watcher.watch(64, 40)
  saved = watcher.target
  watcher.set_on(id, false)
  watcher.move_watch(id, 5000, 40)
  expect watcher.run() == :halted and watcher.stats.traps == 0

  watcher.restore(saved)
  watcher.set_on(id, true)
  expect watcher.run() == :hits([hit(id, 3, bytes(5000, 1), (0, 2))])
  expect watcher.stats.traps == 1
}

test "a move to bytes that are empty or outside memory is refused, as is one of a removed watch" {
  var watcher = storing(:one, [(100, 1)], memory_size)
  id = watcher.watch(100, 4)
  expect watcher.move_watch(id, 200, each(0, Int.min_value())) fails :empty
  (start, size) = each((-1, 4), (16_381, 4), (Int.max_value(), 4), (4, Int.max_value()))
  expect watcher.move_watch(id, start, size) fails :outside_memory
  expect watcher.run() is :hits([Hit { new_value: 1, .. }])

  watcher.move_watch(id, 16_380, 4)
  expect watcher.range_of(id) == bytes(16_380, 4)
  watcher.unwatch(id)
  expect watcher.move_watch(each(id, WatchId(0), WatchId(2)), 100, 4) fails :no_such_watch
}

test "a move to a size that doesn't suit the comparison is refused, even if the watch is off" {
  var watcher = storing(:two, [(100, 1)], memory_size)
  id = watcher.watch(100, 2)
  number = each(Number.unsigned(256), :signed(128), :signed(-129))
  watcher.set_condition(id, comparing(:not_equal, number))
  watcher.set_on(id, each(true, false))
  state = watcher.state_of(id)
  expect watcher.move_watch(id, 5000, 9) fails :too_large_to_compare
  expect watcher.move_watch(id, 5000, 1) fails :number_does_not_fit
  expect watcher.state_of(id) == state

  watcher.set_on(id, true)
  expect watcher.run() == :hits([hit(id, 1, bytes(100, 2), (0, 1), whole: (0, 1))])
}

test "a move that's wrong in several ways is refused for the first of them" {
  var watcher = storing(:one, [], 100)
  (id, unknown) = (watcher.watch(0, 2), WatchId(2))
  condition = comparing(:equal, :unsigned(300))
  watcher.set_condition(id, condition)
  expect watcher.move_watch(unknown, -1, 0) fails :no_such_watch
  expect watcher.move_watch(id, -1, 0) fails :empty
  expect watcher.move_watch(id, 92, 9) fails :outside_memory
  expect watcher.move_watch(id, 100, 1) fails :outside_memory
  expect watcher.move_watch(id, 91, 9) fails :too_large_to_compare
  expect watcher.move_watch(id, 99, 1) fails :number_does_not_fit
  expect watcher.set_skips(unknown, -1) fails :no_such_watch
  expect watcher.state_of(id) == WatchState { range: bytes(0, 2), condition }
}

test "a signed comparison goes by the watch's new size" {
  var watcher = storing(:one, [(100, 200), (100, 201)], memory_size)
  id = watcher.watch(100, 4)
  watcher.set_condition(id, comparing(:less, :signed(0)))
  expect watcher.run(2) == :out_of_steps
  watcher.move_watch(id, 100, 1)
  expect watcher.run() == :hits([hit(id, 3, bytes(100, 1), (200, 201), whole: (200, 201))])
}

test "a move copies no memory, and leaves another watch the bytes that they shared" {
  var watcher = storing(:one, [(100, 1), (103, 2), (104, 3)], memory_size)
  watchpoints.poke(edit watcher, 101, 2, 0x0909)
  (moved, kept) = (watcher.watch(100, 4), watcher.watch(100, 1))
  memory = watcher.target.memory
  watcher.move_watch(moved, 104, 2)
  expect watcher.target.memory == memory
  expect watcher.run() == :hits([hit(kept, 1, bytes(100, 1), (0, 1), whole: (0, 1))])
  expect watcher.run() == :hits([hit(moved, 5, bytes(104, 1), (0, 3), whole: (0, 3))])
  expect watcher.stats == Stats { traps: 2 }
}

test "a large watch that shrinks off a small one leaves just the small one's bytes trapping" {
  var watcher = storing(:one, [(8192, 7), (8200, 7), (20_479, 7), (20_480, 7)], 65_536)
  (large, small) = (watcher.watch(0, 65_536), watcher.watch(8192, 8))
  watcher.move_watch(large, 20_480, 45_056)
  expect watcher.run() == :hits([hit(small, 1, bytes(8192, 1), (0, 7), whole: (0, 7))])
  expect watcher.run() == :hits([hit(large, 7, bytes(20_480, 1), (0, 7))])
  expect watcher.run() == :halted and watcher.stats == Stats { traps: 2, needless_traps: 0 }
}
