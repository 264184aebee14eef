// Tests the debugger's own writes, whose start and size are whatever its user typed.

import watchpoints
import ./stores { bytes, storing }

const all_ones = u64.max_value()

test "a poke outside memory or of a bad size writes nothing, and the debugger goes on" {
  var watcher = storing(:one, [], 100)
  (start, size) = each((96, 8), (100, 1), (-1, 1), (0, 0), (0, -1), (0, 9), (96, 9))
  watchpoints.poke(edit watcher, bytes(start, size), all_ones)
  expect watcher.target.memory == List.filled(100, u8(0))
}
