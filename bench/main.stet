// Times the package with many watches. Each program makes random 8-byte stores.

import random
import watchpoints { WatchId, Watcher }
import watchpoints/condition { Comparison, Condition }
import watchpoints/machine { Machine, Operand }

const megabyte = 1 << 20
const steps = 60_000_000

// Makes a machine that loops forever, and stores to random words of `region` bytes from `start`.
// The region is a power of two, and one instruction in six is a store.
fn scribbler(memory_size: Int, start: Int, region: Int) -> Machine {
  Machine.new(
    [
      :set(1, 6_364_136_223_846_793_005),
      :set(2, u64(region - 8)),
      :multiply(0, 0, 1),
      :add_constant(0, 0, 1),
      :shift_right(3, 0, 30),
      :bit_and(3, 3, 2),
      :store(Operand { width: :eight, base: 3, offset: i32(start) }, 0),
      :jump(2),
    ],
    memory_size,
  )
}

fn time_run(title: Str, edit watcher: Watcher<Machine>) {
  start = Clock.monotonic()
  var hits = 0
  while watcher.run(steps - watcher.target.step_count()) is :hits(found) { hits += found.size }
  elapsed = Clock.monotonic() - start
  stats = watcher.stats
  Console.print(
    "{title}: {per_item(elapsed, steps / 6)} a store, {hits} hits, {stats.needless_traps} needless traps, {stats.moves} moves"
  )
}

fn per_item(elapsed: Duration, count: Int) -> Text {
  "{(elapsed.float_seconds() * 1e9 / F64(count)).to_fixed(0)} ns"
}

// Watches 8 bytes in every `stride`, and runs a program that stores to part of memory.
fn time_watches(title: Str, watches: Int, stride: Int, start: Int, region: Int) {
  var watcher = Watcher.new(scribbler(64 * megabyte, start, region))
  for i in 0..watches { _ = watcher.watch(i * stride, 8) }
  time_run(title, edit watcher)
}

// Every store is to a watch whose condition it doesn't meet.
fn time_conditions(title: Str, watches: Int) {
  var watcher = Watcher.new(scribbler(64 * megabyte, 0, 8 * watches))
  is_zero = Condition { comparison: Comparison { relation: :equal, number: :unsigned(0) } }
  for i in 0..watches { watcher.set_condition(watcher.watch(8 * i, 8), is_zero) }
  time_run(title, edit watcher)
}

// Adds watches at random in the largest memory, and moves and then removes them in a random order.
fn time_edits(watches: Int, size: Int, region: Int) {
  var rng = random.new(1), watcher = Watcher.new(Machine.new([], 1 << 32)), ids = List<WatchId>()
  start = Clock.monotonic()
  for _ in 0..watches { ids.push(watcher.watch(rng.below(region - size + 1), size)) }
  added = Clock.monotonic()
  rng.shuffle(edit ids)
  for id in ids { watcher.move_watch(id, rng.below(region - size + 1), size) }
  moved = Clock.monotonic()
  rng.shuffle(edit ids)
  for id in ids { watcher.unwatch(id) }
  Console.print(
    "{watches} watches of {size} bytes in {region / megabyte} MB: {per_item(added - start, watches)} to add, {per_item(moved - added, watches)} to move, {per_item(Clock.monotonic() - moved, watches)} to remove"
  )
}

// Switches a watch on all of memory off and on, and then shrinks it and grows it by a page.
fn time_large_watch(memory_size: Int, times: Int) {
  var watcher = Watcher.new(Machine.new([], memory_size))
  id = watcher.watch(0, memory_size)
  start = Clock.monotonic()
  for i in 0..2 * times { watcher.set_on(id, i % 2 == 1) }
  switched = Clock.monotonic()
  for i in 0..2 * times { watcher.move_watch(id, 0, memory_size - (i + 1) % 2 * 4096) }
  Console.print(
    "a watch of {memory_size / megabyte} MB: {per_item(switched - start, times)} to switch off and on, {per_item(Clock.monotonic() - switched, 2 * times)} to move by a page"
  )
}

// Goes back to a saved machine that has a watch on every page. That includes copying it.
fn time_restores(memory_size: Int, times: Int) {
  var watcher = Watcher.new(Machine.new([], memory_size))
  saved = watcher.target
  for page in 0..memory_size / 4096 { _ = watcher.watch(page * 4096, 8) }
  start = Clock.monotonic()
  for _ in 0..times { watcher.restore(saved) }
  elapsed = Clock.monotonic() - start
  Console.print("{memory_size / megabyte} MB: {per_item(elapsed, times)} to restore")
}

fn main() {
  time_watches("no watches, 4 busy pages", 0, 0, megabyte, 16_384)
  time_watches("no watches, every page busy", 0, 0, 0, 64 * megabyte)
  time_watches("16,384 watches, 4 busy pages", 16_384, 4096, megabyte, 16_384)
  time_watches("16,384 watches, 256 busy pages", 16_384, 4096, megabyte, megabyte)
  time_watches("16,384 watches, every page busy", 16_384, 4096, 0, 64 * megabyte)
  time_watches("16,384 watches, every store a hit", 16_384, 8, 0, 131_072)
  time_conditions("16,384 watches, every store judged and none reported", 16_384)
  time_watches("1,048,576 watches, every page busy", 1 << 20, 64, 0, 64 * megabyte)
  time_edits(10_000, 8, 64 * megabyte)
  time_edits(1_000_000, 8, 1 << 32)
  time_edits(100_000, 16 * megabyte, 64 * megabyte)
  time_edits(1, 1 << 32, 1 << 32)  // This one has nowhere to move to.
  time_edits(1, 1 << 31, 1 << 32)
  time_large_watch(64 * megabyte, 100)
  time_restores(64 * megabyte, 20)
}
