// Moves 100,000 watches back and forth between two areas at the top of the largest memory, while a
// program makes 2,000,000 stores to both. One more watch grows to all of memory, and then shrinks.

import watchpoints { WatchId, Watcher }
import watchpoints/machine { Machine, Operand }

const memory_size = 1 << 32
const counters = 100_000
const base = memory_size - 2 * 8 * counters
const passes = 10

// Each pass stores its number, from 1 up, in every word of both areas, and then halts. The next
// pass starts at instruction 0 again.
fn counting_machine() -> Machine {
  (at, end, pass) = (u8(0), u8(1), u8(2))
  Machine.new(
    [
      :set(end, memory_size),
      :add_constant(pass, pass, 1),
      :set(at, base),
      :store(Operand { width: :eight, base: at }, pass),
      :add_constant(at, at, 8),
      :jump_if_less(3, at, end),
      :halt,
    ],
    memory_size,
  )
}

// The counters are in the first area in even passes, and backward in the second in odd ones.
fn address_of(id: WatchId, pass: Int) -> Int {
  if pass % 2 == 0 { base + 8 * (Int(id) - 1) } else { memory_size - 8 * Int(id) }
}

fn run_pass(edit watcher: Watcher<Machine>, pass: Int) {
  watchpoints.set_pc(edit watcher, 0)
  while watcher.run() is :hits(hits) {
    [hit] = hits else panic("a write was reported for several watches")
    if hit.range.start != address_of(hit.watch, pass) { panic("a hit is on the wrong bytes") }
    if hit.old_value != pass - 1 or hit.new_value != pass { panic("a hit has the wrong values") }
  }
}

fn main() {
  var watcher = Watcher.new(counting_machine())
  ids = List.filled_by(counters, i => watcher.watch(base + 8 * i, 8))
  large = watcher.watch(0, base)
  watcher.set_skips(large, Int.max_value())

  for pass in 1..=passes {
    if pass == passes { watcher.move_watch(large, 0, memory_size) }
    for id in ids { watcher.move_watch(id, address_of(id, pass), 8) }
    run_pass(edit watcher, pass)
  }

  if ids.any(id => watcher.state_of(id).count != passes) { panic("a count is wrong") }
  if watcher.state_of(large).count != 2 * counters { panic("the large watch's count is wrong") }

  watcher.move_watch(large, base, 8)
  for page in 0..memory_size / 4096 {
    has_watch = base / 4096 <= page <= (base + 8 * counters - 1) / 4096
    if watcher.target.is_page_trapped(page) != has_watch { panic("the wrong pages are trapped") }
  }

  Console.print("{passes * counters} moves, and {watcher.stats.traps} traps")
}
