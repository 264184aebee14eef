// Runs 100,000 watches and 2,000,000 stores at the top of the largest memory, and checks every hit
// against a plain table of each byte's watches. Watches come and go as it runs.

import random
import watchpoints { Hit, WatchId, Watcher }
import watchpoints/machine { Instruction, Machine, Operand, Width }

const memory_size = 1 << 32

// Everything happens in this many bytes at the top of memory.
const region = 8 << 20
const base = memory_size - region

data Store { offset: Int, width: Width, value: u64 }

// The stores come in phases. Each favors a few pages, so that the registers keep moving.
fn random_stores(edit rng: random.Rng) -> List<Store> {
  var stores = List<Store>()
  for _ in 0..100 {
    busy = rng.below(region - 16_384)
    for _ in 0..20_000 {
      offset = if rng.chance(0.8) { busy + rng.below(16_000) } else { rng.below(region - 7) }
      stores.push(Store { offset, width: Width.all[rng.below(4)], value: rng.next() })
    }
  }

  stores.push(Store { offset: region - 8, width: :eight, value: u64.max_value() })
  stores
}

// Store n is instruction 2n + 2.
fn program_for(stores: [Store]) -> List<Instruction> {
  var program: List<Instruction> = [:set(0, base)]
  for store in stores {
    program.push(:set(1, store.value))
    program.push(:store(Operand { width: store.width, base: 0, offset: i32(store.offset) }, 1))
  }

  program.push(:halt)
  program
}

data Watch { id: WatchId, offset: Int, size: Int }

// The watcher, and the plain table that it's checked against.
type Session {
  watcher: Watcher<Machine>,
  watches: List<Watch> = [],
  watches_at: List<List<WatchId>>,
}

fn Session.add(edit self, offset: Int, size: Int) {
  id = @watcher.watch(base + offset, size)
  @watches.push(Watch { id, offset, size })
  for edit ids in @watches_at[offset..offset + size] { ids.push(id) }
}

// The lower half is crowded, and the upper has a word or so to a page.
fn Session.add_random(edit self, edit rng: random.Rng) {
  if rng.chance(0.02) { return @add(region / 2 + 8 * rng.below(region / 16), 8) }
  @add(rng.below(region / 2), 1 + rng.below(if rng.chance(0.001) { 20_000 } else { 16 }))
}

fn Session.remove_random(edit self, edit rng: random.Rng) {
  watch = @watches.swap_remove(rng.below(@watches.size))
  if not @watcher.unwatch(watch.id) { panic("a watch was lost") }
  for edit ids in @watches_at[watch.offset..watch.offset + watch.size] {
    ids.retain(id => id != watch.id)
  }
}

fn check_nothing_traps(machine: Machine) {
  if machine.watch_registers.any(span => span is not none) { panic("a register was left set") }
  for page in 0..memory_size / 4096 {
    if machine.is_page_trapped(page) { panic("a page was left trapped") }
  }
}

fn check_hit(hit: Hit, store: Store, watches_at: [List<WatchId>], before: [u8], after: [u8]) {
  var size = 0, old_value = u64(0), new_value = u64(0), first = 0
  for i in reverse 0..store.width.size {
    if not watches_at[store.offset + i].has(hit.watch) { continue }
    (old_value, new_value) = (old_value * 256 + before[i], new_value * 256 + after[i])
    (first, size) = (base + store.offset + i, size + 1)
  }

  if hit.range.start != first or hit.range.size() != size { panic("a hit has the wrong bytes") }
  if hit.old_value != old_value or hit.new_value != new_value { panic("a hit has a wrong value") }
}

fn main() {
  var rng = random.new(1)
  stores = random_stores(edit rng)
  var session = Session {
    watcher: Watcher.new(Machine.new([], memory_size)),
    watches_at: List.filled(region, List<WatchId>()),
  }

  // This one isn't in the list, so it's still there for the last store.
  last_byte = session.watcher.watch(memory_size - 1, 1)
  session.watches_at[region - 1].push(last_byte)
  while session.watches.size < 100_000 { session.add_random(edit rng) }

  // The program runs on a machine that has never had any of those watches' traps.
  session.watcher.restore(Machine.new(program_for(stores), memory_size))

  var memory = List.filled(region, u8(0)), hit_count = 0, removals = 0
  for n, store in stores {
    end = store.offset + store.width.size
    before = copy memory[store.offset..end]
    memory[store.offset..end].copy_from(store.value.le_bytes()[..store.width.size])
    var expected =
      session.watches_at[store.offset..end].flat_map(ids => copy ids).sorted_by(id => Int(id))
    expected.dedup()
    if expected.is_empty() { continue }

    :hits(hits) = session.watcher.run() else panic("a write was missed")
    if hits.map(hit => hit.watch) != expected { panic("the wrong watches were hit") }
    for hit in hits {
      if hit.instruction != 2 * n + 2 { panic("a hit has the wrong instruction") }
      check_hit(hit, store, session.watches_at, before, memory[store.offset..end])
    }

    hit_count += hits.size
    if rng.chance(0.25) {
      session.remove_random(edit rng)
      session.add_random(edit rng)
      removals += 1
    }
  }

  if session.watcher.run() is not :halted { panic("the program stopped for no watch") }
  if session.watcher.target.memory[base..] != memory { panic("the program's memory is wrong") }
  if session.watcher.stats.moves < 100 { panic("the registers hardly moved") }
  if removals < 50_000 { panic("few watches were removed") }

  while not session.watches.is_empty() { session.remove_random(edit rng) }
  session.watcher.unwatch(last_byte)
  check_nothing_traps(session.watcher.target)
  Console.print(
    "{hit_count} hits were right, with {session.watcher.stats.moves} moves and {removals} removals"
  )
}
