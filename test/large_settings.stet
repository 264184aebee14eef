// Runs 4,000,000 stores to 100,000 counters at the top of the largest memory. Each counter has a
// watch with some setting, and one more watch has the whole of memory.

import watchpoints { WatchId, Watcher, WholeValue }
import watchpoints/condition { Comparison, Condition }
import watchpoints/machine { Machine, Operand }

const memory_size = 1 << 32
const counters = 100_000
const base = memory_size - 8 * counters
const passes = 20

// Each pass stores its number, from 1 up, twice in every counter.
fn counting_machine() -> Machine {
  (at, end, pass, last_pass) = (u8(0), u8(1), u8(2), u8(3))
  counter = Operand { width: :eight, base: at }
  Machine.new(
    [
      :set(end, memory_size),
      :set(last_pass, passes),
      :add_constant(pass, pass, 1),
      :set(at, base),
      :store(counter, pass),
      :store(counter, pass),
      :add_constant(at, at, 8),
      :jump_if_less(4, at, end),
      :jump_if_less(2, pass, last_pass),
      :halt,
    ],
    memory_size,
  )
}

// The counters' watches take turns with these. Each hit is in the last pass.
table Setting | count: Int | hits: Int | old_value: u64 {
  off         | 0          | 0         | 0
  negative    | 0          | 0         | 0
  reaches_end | 1          | 1         | passes - 1
  last_write  | 2 * passes | 1         | passes
}

fn setting_of(id: WatchId) -> Setting { Setting.all[Int(id) % 4] }

fn apply_setting(edit watcher: Watcher<Machine>, id: WatchId) {
  is_negative = Comparison { relation: :less, number: :signed(0) }
  is_at_end = Comparison { relation: :equal, number: :unsigned(passes) }
  match setting_of(id) {
    :off => watcher.set_on(id, false)
    :negative => watcher.set_condition(id, Condition { comparison: is_negative })
    :reaches_end =>
      watcher.set_condition(id, Condition { changes_only: true, comparison: is_at_end })
    :last_write => watcher.set_skips(id, 2 * passes - 1)
  }
}

fn main() {
  var watcher = Watcher.new(counting_machine()), hit_counts = Map<WatchId, Int>()
  ids = List.filled_by(counters, i => watcher.watch(base + 8 * i, 8))
  for id in ids { apply_setting(edit watcher, id) }

  everything = watcher.watch(0, memory_size)
  watcher.set_on(everything, false)
  watcher.set_condition(everything, Condition { changes_only: true })
  watcher.set_skips(everything, Int.max_value())
  watcher.set_on(everything, true)

  while watcher.run() is :hits(hits) {
    [hit] = hits else panic("a write was reported for several watches")
    expected = WholeValue { old_value: setting_of(hit.watch).old_value, new_value: passes }
    if hit.whole != expected { panic("a hit has the wrong whole value") }
    hit_counts.increment(hit.watch)
  }

  for id in ids {
    if watcher.state_of(id).count != setting_of(id).count { panic("a count is wrong") }
    if (hit_counts.get(id) else 0) != setting_of(id).hits { panic("a watch had the wrong hits") }
  }

  if watcher.state_of(everything).count != passes * counters { panic("a change wasn't counted") }
  if watcher.stats.needless_traps != 0 { panic("a watched write was called needless") }
  Console.print("{hit_counts.size} of {watcher.stats.traps} traps stopped the program")
}
