// Compares the watcher on the package's machine with the plain version, on drawn programs.

import random
import watchpoints { Watcher }
import watchpoints/hardware { Range, Span }
import watchpoints/machine { Instruction, Machine, Operand, Width }
import ./plain { Model, Watch }

// Expects the machine to trap every watched byte, and no more pages than it has to.
fn expect_tight_traps(machine: Machine, watches: [Watch]) {
  spans = machine.watch_registers.filter_map(span => span)
  for span in spans { expect not machine.is_page_trapped(span.start / 4096) }
  for page in 0..memory_size.ceil_div(4096) {
    needed = plain_spans(watches, page)
    if machine.is_page_trapped(page) {
      expect needed.size > 4 - spans.size
    } else {
      expect spans.filter(span => span.start / 4096 == page) == needed
    }
  }
}

// Splits a page's watched bytes into spans. It stops at five, which is too many.
fn plain_spans(watches: [Watch], page: Int) -> List<Span> {
  var spans = List<Span>(), at = page * 4096
  while spans.size < 5 {
    at = watches
        .filter(watch => watch.start + watch.size > at)
        .map(watch => max(watch.start, at))
        .min()
      else break
    if at >= (page + 1) * 4096 { break }
    var size = 8
    while at % size != 0 or not is_all_watched(watches, at, size) { size /= 2 }
    spans.push(Range { start: at, end: at + size })
    at += size
  }

  spans
}

fn is_all_watched(watches: [Watch], start: Int, size: Int) -> Bool {
  for at in start..start + size {
    if not watches.any(watch => watch.start <= at < watch.start + watch.size) { return false }
  }

  true
}

// The last page is only partly in memory.
const memory_size = 8 * 4096 + 20

// Most of the action is near the edges of pages, so that writes and watches often meet.
fn random_address(edit rng: random.Rng) -> Int { max(rng.below(9) * 4096 + rng.below(24) - 12, 0) }

// Makes a machine that loops forever over some stores, with a new value for each.
fn random_machine(edit rng: random.Rng) -> Machine {
  var program: List<Instruction> = [:set(2, rng.next() | 1)]
  for _ in 0..1 + rng.below(40) {
    width = Width.all[rng.below(4)]
    program.push(:add(1, 1, 2))
    program.push(:store(Operand { width, base: 0, offset: i32(random_address(edit rng)) }, 1))
  }

  program.push(:jump(1))
  Machine.new(program, memory_size)
}

// Returns a start and a size. Many are a single span, so that their pages can have registers.
fn random_range(edit rng: random.Rng) -> (Int, Int) {
  start = random_address(edit rng)
  match rng.below(20) {
    0 => (start, 1 + rng.below(memory_size - start))
    1..=7 => (start, 1 + rng.below(9))
    else => {
      size = 1 << rng.below(4)
      (start - start % size, size)
    }
  }
}

test "the watcher stops just where the plain version does, as watches come and go" (seed: u32) {
  var rng = random.new(seed)
  machine = random_machine(edit rng)

  // With short rounds the registers are always on the move, and with the longest they never are.
  traps_per_round = [1, 2, 5, 30, 0xffff_ffff][rng.below(5)]
  var watcher = Watcher.new(machine, traps_per_round)
  var model = Model { program: machine.program, memory: List.filled(memory_size, u8(0)) }
  most_watches = 2 + rng.below(16)
  for _ in 0..150 {
    if rng.chance(0.6) {
      max_steps = rng.below(60)
      expect watcher.run(max_steps) == model.run(max_steps)
    } else if rng.below(most_watches) >= model.watches.size {
      (start, size) = random_range(edit rng)
      model.watches.push(Watch { id: watcher.watch(start, size), start, size })
    } else {
      expect watcher.unwatch(model.watches.remove(rng.below(model.watches.size)).id)
    }

    expect watcher.target.step_count() == model.steps
    expect_tight_traps(watcher.target, model.watches)
  }

  expect watcher.target.memory == model.memory
  expect watcher.target.registers == model.registers
}

test "reassigning registers never changes the list of hits" {
  var total_moves = 0
  for seed in 0..20 {
    var rng = random.new(seed)
    machine = random_machine(edit rng)
    var restless = Watcher.new(machine, 1), settled = Watcher.new(machine, 0xffff_ffff)
    for _ in 0..10 {
      (start, size) = random_range(edit rng)
      expect restless.watch(start, size) == settled.watch(start, size)
    }

    for _ in 0..100 { expect restless.run(50) == settled.run(50) }
    expect settled.stats.moves == 0
    total_moves += restless.stats.moves
  }

  expect total_moves > 1000
}
