// Runs 100,000 watches and 2,000,000 stores at the top of the largest memory, and checks every hit
// against a plain table of each byte's watches.

import random
import watchpoints { Hit, WatchId, Watcher }
import watchpoints/machine { Instruction, Machine, Operand, Width }

const memory_size = 1 << 32

// Everything happens in this many bytes at the top of memory.
const region = 8 << 20
const base = memory_size - region

data Store { offset: Int, width: Width, value: u64 }

// The stores come in phases. Each favors a few pages, so that the registers keep moving.
fn random_stores(edit rng: random.Rng) -> List<Store> {
  var stores = List<Store>()
  for _ in 0..100 {
    busy = rng.below(region - 16_384)
    for _ in 0..20_000 {
      offset = if rng.chance(0.8) { busy + rng.below(16_000) } else { rng.below(region - 7) }
      stores.push(Store { offset, width: Width.all[rng.below(4)], value: rng.next() })
    }
  }

  stores.push(Store { offset: region - 8, width: :eight, value: u64.max_value() })
  stores
}

// Store n is instruction 2n + 2.
fn program_for(stores: [Store]) -> List<Instruction> {
  var program: List<Instruction> = [:set(0, base)]
  for store in stores {
    program.push(:set(1, store.value))
    program.push(:store(Operand { width: store.width, base: 0, offset: i32(store.offset) }, 1))
  }

  program.push(:halt)
  program
}

// Returns offsets and sizes. The lower half is crowded, and the upper has a word or so to a page.
fn random_ranges(edit rng: random.Rng) -> List<(Int, Int)> {
  var ranges: List<(Int, Int)> = [(region - 1, 1)]
  for _ in 0..2000 { ranges.push((region / 2 + 8 * rng.below(region / 16), 8)) }
  while ranges.size < 100_000 {
    ranges.push((rng.below(region / 2), 1 + rng.below(if rng.chance(0.001) { 20_000 } else { 16 })))
  }

  ranges
}

fn check_hit(hit: Hit, store: Store, watches_at: [List<WatchId>], before: [u8], after: [u8]) {
  var size = 0, old_value = u64(0), new_value = u64(0), first = 0
  for i in reverse 0..store.width.size {
    if not watches_at[store.offset + i].has(hit.watch) { continue }
    (old_value, new_value) = (old_value * 256 + before[i], new_value * 256 + after[i])
    (first, size) = (base + store.offset + i, size + 1)
  }

  if hit.range.start != first or hit.range.size() != size { panic("a hit has the wrong bytes") }
  if hit.old_value != old_value or hit.new_value != new_value { panic("a hit has a wrong value") }
}

fn main() {
  var rng = random.new(1)
  stores = random_stores(edit rng)
  var watcher = Watcher.new(Machine.new(program_for(stores), memory_size))
  var watches_at = List.filled(region, List<WatchId>()), memory = List.filled(region, u8(0))
  for (offset, size) in random_ranges(edit rng) {
    id = watcher.watch(base + offset, size)
    for edit watches in watches_at[offset..offset + size] { watches.push(id) }
  }

  var hit_count = 0
  for n, store in stores {
    end = store.offset + store.width.size
    before = copy memory[store.offset..end]
    memory[store.offset..end].copy_from(store.value.le_bytes()[..store.width.size])
    var expected = watches_at[store.offset..end].flat_map(ids => copy ids).sorted_by(id => Int(id))
    expected.dedup()
    if expected.is_empty() { continue }

    :hits(hits) = watcher.run() else panic("a write was missed")
    if hits.map(hit => hit.watch) != expected { panic("the wrong watches were hit") }
    for hit in hits {
      if hit.instruction != 2 * n + 2 { panic("a hit has the wrong instruction") }
      check_hit(hit, store, watches_at, before, memory[store.offset..end])
    }

    hit_count += hits.size
  }

  if watcher.run() is not :halted { panic("the program stopped for no watch") }
  if watcher.target.memory[base..] != memory { panic("the program's memory is wrong") }
  if watcher.stats.moves < 100 { panic("the registers hardly moved") }
  Console.print("{hit_count} hits were right, with {watcher.stats.moves} moves")
}
