// Tests the watcher on an emulator whose instructions make several writes.

import watchpoints { Hit, Stop, WatchId, Watcher }
import watchpoints/hardware { Range }
import ./blocks { Blocks, fill }

// The hit of a fill that writes 7 over the 0 in this byte.
fn filled(watch: WatchId, instruction: Int, start: Int) -> Stop {
  range = Range { start, end: start + 1 }
  :hits([Hit { watch, instruction, range, old_value: 0, new_value: 7 }])
}

test "a run stops after each watched write of a long fill, and the next goes on from there" {
  var watcher = Watcher.new(Blocks.new([fill(0, 1002)]), each(1, 256))
  id = watcher.watch(1000, 40)
  expect watcher.run() == filled(id, 0, 1000)
  expect watcher.target.step_count() == 0 and watcher.target.memory[1001] == 0
  expect watcher.run() == filled(id, 0, 1001)
  expect watcher.run() == :halted
}

test "instructions of 16 writes each earn their page a register" {
  var watcher = Watcher.new(Blocks.new(List.filled_by(63, i => fill(16 * i, 16))), 256)
  _ = watcher.watch(4096, 32)
  expect watcher.watch(1000, 2) == WatchId(2)
  expect watcher.run() == filled(WatchId(2), 62, 1000)
  expect watcher.run() == filled(WatchId(2), 62, 1001)
  expect watcher.run() == :halted
  expect watcher.target.spans.has(Range { start: 1000, end: 1002 })
  expect watcher.stats.needless_traps < 1000
}
