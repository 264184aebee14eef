// Tests the debugger's own writes, whose start and size are whatever its user typed.

import watchpoints { BadPoke }
import ./support/programs { storing }

const all_ones = u64.max_value()

test "a poke that isn't all in memory is refused, and writes nothing" {
  var watcher = storing(:one, [], 100)
  (start, size) = each((96, 8), (100, 1), (-1, 1), (Int.max_value(), 8), (Int.min_value(), 8))
  expect watchpoints.poke(edit watcher, start, size, all_ones) fails :outside_memory
  expect watcher.target.memory == List.filled(100, u8(0))
  expect "{BadPoke.outside_memory}" == "a poke has to be wholly inside the machine's memory"
}

test "a poke that isn't of 1 to 8 bytes is refused for its size, wherever it is" {
  var watcher = storing(:one, [], 100)
  (start, size) = (each(0, 96, -1), each(0, -1, 9, Int.max_value(), Int.min_value()))
  expect watchpoints.poke(edit watcher, start, size, all_ones) fails :bad_size
  expect watcher.target.memory == List.filled(100, u8(0))
  expect "{BadPoke.bad_size}" == "a poke has to be of 1 to 8 bytes"
}

test "a poke may reach the last byte of memory, and isn't counted" {
  var watcher = storing(:one, [], 100)
  id = watcher.watch(96, 4)
  watchpoints.poke(edit watcher, 92, 8, 258)
  expect watcher.target.memory[92..] == [2, 1, 0, 0, 0, 0, 0, 0]
  expect watcher.state_of(id).count == 0
}
