// Tests taking a watcher back, or forward, to a saved machine, and changing its machine by hand.

import watchpoints { Stats, WatchId, Watcher, WrongMemorySize }
import watchpoints/machine { Machine, Operand }
import ./support/programs { store_program }
import ./support/values { bytes, hit }

fn storing_42(memory_size: Int = 8192) -> Machine {
  Machine.new(store_program(:four, [(100, 42)]), memory_size)
}

test "a watch that was added after a machine was saved is hit on that machine" {
  var watcher = Watcher.new(storing_42())
  saved = watcher.target
  expect watcher.run() == :halted
  id = watcher.watch(100, 4)
  expect id == WatchId(1)

  watcher.restore(saved)
  expect watcher.run() == :hits([hit(id, 1, bytes(100, 4), (0, 42), whole: (0, 42))])
  expect watcher.run() == :halted
}

test "a watch that was removed after a machine was saved leaves no trap on that machine" {
  var watcher = Watcher.new(storing_42())
  id = watcher.watch(100, 4)
  saved = watcher.target
  watcher.unwatch(id)

  watcher.restore(saved)
  expect watcher.run() == :halted and watcher.stats == Stats {}
  expect watcher.watch(100, 4) == WatchId(2)
}

test "the step count goes back with the machine, and the stats go on counting" {
  operand = Operand { width: :four, base: 0, offset: 2000 }
  var watcher = Watcher.new(Machine.new([:store(operand, 0), :jump(0)], 8192))
  _ = watcher.watch(64, 40)
  saved = watcher.target
  expect watcher.run(1000) == :out_of_steps

  watcher.restore(saved)
  expect watcher.run(1000) == :out_of_steps
  expect watcher.target.step_count() == 1000 and watcher.stats.needless_traps == 1000
}

test "a machine of another size is refused, and one that no watcher has had isn't" {
  var watcher = Watcher.new(storing_42())
  id = watcher.watch(100, 4)
  found = each(4096, 8191, 8193)
  expect watcher.restore(storing_42(found)) fails WrongMemorySize { expected: 8192, .. }
  expect watcher.run() == :hits([hit(id, 1, bytes(100, 4), (0, 42), whole: (0, 42))])

  watcher.restore(storing_42())
  expect watcher.run() == :hits([hit(id, 1, bytes(100, 4), (0, 42), whole: (0, 42))])
  expect "{WrongMemorySize { expected: 8192, found }}"
    == "the saved machine has {found} bytes of memory, and not 8192"
}

test "a machine from another watcher brings its program, but not its traps" {
  var other = Watcher.new(storing_42())
  _ = other.watch(4096, 100)
  _ = other.watch(0, 8)
  expect other.run(1) == :out_of_steps

  var watcher = Watcher.new(Machine.new([:halt], 8192))
  id = watcher.watch(100, 4)
  watcher.restore(other.target)
  expect watcher.target.watch_registers == [bytes(100, 4), none, none, none]
  expect not watcher.target.is_page_trapped(1)
  expect watcher.run(1) == :hits([hit(id, 1, bytes(100, 4), (0, 42), whole: (0, 42))])
}

test "going forward over a watched write isn't a hit" {
  var finished = storing_42()
  expect finished.resume(100) == :halted

  var watcher = Watcher.new(storing_42())
  _ = watcher.watch(100, 4)
  watcher.restore(finished)
  expect watcher.run() == :halted and watcher.target.memory[100] == 42
}

test "memory, a general register and pc can be set between runs" {
  var watcher = Watcher.new(storing_42())
  id = watcher.watch(100, 4)
  expect watcher.run() == :hits([hit(id, 1, bytes(100, 4), (0, 42), whole: (0, 42))])

  watchpoints.poke(edit watcher, 100, 4, 5)
  watchpoints.set_register(edit watcher, 1, 9)
  watchpoints.set_pc(edit watcher, 1)
  expect watcher.run() == :hits([hit(id, 1, bytes(100, 4), (5, 9), whole: (5, 9))])
}
