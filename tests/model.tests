// Compares the watcher on the package's machine with the plain version, on drawn programs.

import random
import watchpoints { Stop, WatchId, Watcher }
import watchpoints/hardware { Range, Span }
import watchpoints/machine { Instruction, Machine, Operand, Width }
import ./drawn_settings { change_a_setting, expect_same_states, move_a_watch }
import ./plain { Model, Watch }

// Expects the machine to trap every watched byte, and no more pages than it has to.
fn expect_tight_traps(machine: Machine, watches: [Watch]) {
  spans = machine.watch_registers.filter_map(span => span)
  for span in spans { expect not machine.is_page_trapped(span.start / 4096) }
  for page in 0..machine.memory.size.ceil_div(4096) {
    needed = plain_spans(watches.filter(watch => watch.is_on), page)
    if machine.is_page_trapped(page) {
      expect needed.size > 4 - spans.size
    } else {
      expect spans.filter(span => span.start / 4096 == page) == needed
    }
  }
}

// Splits a page's watched bytes into spans. It stops at five, which is too many.
fn plain_spans(watches: [Watch], page: Int) -> List<Span> {
  var spans = List<Span>(), at = page * 4096
  while spans.size < 5 {
    at = watches
        .filter(watch => watch.start + watch.size > at)
        .map(watch => max(watch.start, at))
        .min()
      else break
    if at >= (page + 1) * 4096 { break }
    var size = 8
    while at % size != 0 or not is_all_watched(watches, at, size) { size /= 2 }
    spans.push(Range { start: at, end: at + size })
    at += size
  }

  spans
}

fn is_all_watched(watches: [Watch], start: Int, size: Int) -> Bool {
  for at in start..start + size {
    if not watches.any(watch => watch.start <= at < watch.start + watch.size) { return false }
  }

  true
}

// The last page is only partly in memory.
const memory_size = 8 * 4096 + 20

// Most of the action is near the edges of pages, so that writes and watches often meet.
fn random_address(edit rng: random.Rng) -> Int { max(rng.below(9) * 4096 + rng.below(24) - 12, 0) }

// Makes a machine that loops forever over some stores, with a new value for each.
fn random_machine(edit rng: random.Rng) -> Machine {
  var program: List<Instruction> = [:set(2, rng.next() | 1)]
  for _ in 0..1 + rng.below(40) {
    width = Width.all[rng.below(4)]
    program.push(:add(1, 1, 2))
    program.push(:store(Operand { width, base: 0, offset: i32(random_address(edit rng)) }, 1))
  }

  program.push(:jump(1))
  Machine.new(program, memory_size)
}

// Makes a program that goes round a loop a few times, and then halts or runs off its end. What it
// loads decides what it stores, where, and which instructions it skips. Some addresses fault.
fn computing_machine(edit rng: random.Rng) -> Machine {
  (zero, value, factor, address, mask, loaded) = (u8(0), u8(1), u8(2), u8(3), u8(4), u8(5))
  passes = u8(15)

  // The mask picks one of eight pages, and one of its first 16 bytes.
  var program: List<Instruction> = [
    :set(factor, rng.next() | 1),
    :set(mask, 0x700f),
    :set(passes, u64(1 + rng.below(8))),
  ]
  top = program.size
  for _ in 0..1 + rng.below(20) {
    width = Width.all[rng.below(4)]
    fixed = Operand { width, base: zero, offset: i32(random_address(edit rng)) }
    offset = if rng.chance(0.9) { 4096 - rng.below(16) } else { rng.below(4120) - 4096 }
    computed = Operand { width, base: address, offset: i32(offset) }
    operand = if rng.chance(0.3) { fixed } else { computed }
    program.append(match rng.below(8) {
      0 => [:load(loaded, operand), :bit_xor(value, value, loaded)]
      1 => [:load(address, operand), :bit_and(address, address, mask), :store(computed, value)]
      2 => [:jump_if_less(program.size + 2, loaded, value), :store(operand, address)]
      3 => [:add(value, value, factor), :store(operand, value)]
      else => [
        :add_constant(value, value, rng.below(200) - 100),
        :multiply(value, value, factor),
        :shift_right(address, value, u8(rng.below(50))),
        :bit_and(address, address, mask),
        :store(operand, value),
      ]
    })
  }

  program.push(:add_constant(passes, passes, -1))
  program.push(:jump_if_less(top, zero, passes))
  if rng.chance(0.8) { program.push(:halt) }
  Machine.new(program, memory_size)
}

// Returns a start and a size. Many are a single span, so that their pages can have registers.
fn random_range(edit rng: random.Rng) -> (Int, Int) {
  start = random_address(edit rng)
  match rng.below(20) {
    0 => (start, 1 + rng.below(memory_size - start))
    1..=7 => (start, 1 + rng.below(9))
    else => {
      size = 1 << rng.below(4)
      (start - start % size, size)
    }
  }
}

// Makes one of the changes that a debugger may make between runs, to both versions.
fn meddle(edit rng: random.Rng, edit watcher: Watcher<Machine>, edit model: Model) {
  value = rng.next()
  match rng.below(4) {
    0 => {
      watchpoints.set_register(edit watcher, 1, value)
      model.registers[1] = value
    }
    1 => {
      model.pc = rng.below(model.program.size)
      watchpoints.set_pc(edit watcher, model.pc)
    }
    else => {
      (start, size) = (random_address(edit rng), 1 + rng.below(8))
      watchpoints.poke(edit watcher, start, size, value)
      model.poke(List.filled_by(size, i => start + i), value)
    }
  }
}

// Leaves some traps set, as an earlier debugger might.
fn with_old_traps(edit rng: random.Rng, take machine: Machine) -> Machine {
  for _ in 0..rng.below(4) {
    start = random_address(edit rng)
    machine.set_watch_register(rng.below(4), Range { start, end: start + 1 })
    machine.set_page_trap(random_address(edit rng) / 4096, true)
  }

  machine
}

// Both versions, as they were at some point in a session.
data Saved { machine: Machine, model: Model }

// Takes both versions back or forward to a saved point. Only the watches stay as they are.
fn go_to(edit rng: random.Rng, saved: Saved, edit watcher: Watcher<Machine>, edit model: Model) {
  stats = watcher.stats
  watcher.restore(with_old_traps(edit rng, saved.machine))
  model = Model { ..saved.model, watches: model.watches }
  expect watcher.stats == stats and watcher.target.memory == model.memory
  expect_tight_traps(watcher.target, model.watches)
}

// Takes both versions through a drawn debugging session, and returns the stops that they agreed on.
fn compare_session(
  edit rng: random.Rng,
  machine: Machine,
  has_settings: Bool = false,
  has_moves: Bool = false,
) -> List<Stop> {
  // With short rounds the registers are always on the move, and with the longest they never are.
  traps_per_round = [1, 2, 5, 30, 0xffff_ffff][rng.below(5)]
  var watcher = Watcher.new(with_old_traps(edit rng, machine), traps_per_round)
  var stops = List<Stop>()
  var model = Model { program: machine.program, memory: List.filled(memory_size, u8(0)) }
  var saves = [Saved { machine, model }].list()
  most_watches = 2 + rng.below(16)
  for _ in 0..150 {
    if rng.chance(0.05) { saves.push(Saved { machine: watcher.target, model }) }
    if rng.chance(0.05) {
      go_to(edit rng, saves[rng.below(saves.size)], edit watcher, edit model)
    }

    if rng.chance(0.2) { meddle(edit rng, edit watcher, edit model) }
    if has_settings and rng.chance(0.5) { change_a_setting(edit rng, edit watcher, edit model) }
    if has_moves and rng.chance(0.5) {
      elsewhere = random_range(edit rng)
      move_a_watch(edit rng, elsewhere, edit watcher, edit model)
    }

    if rng.chance(0.6) {
      max_steps = rng.below(60)
      stop = watcher.run(max_steps)
      expect stop == model.run(max_steps)

      // A program that has ended is usually started again, and is otherwise asked to go on.
      if stop is :halted | :faulted(_) and rng.chance(0.8) {
        watchpoints.set_pc(edit watcher, 0)
        model.pc = 0
      }

      stops.push(stop)
    } else if rng.below(most_watches) >= model.watches.size {
      (start, size) = random_range(edit rng)
      model.watches.push(Watch { id: watcher.watch(start, size), start, size })
    } else {
      expect watcher.unwatch(model.watches.remove(rng.below(model.watches.size)).id)
    }

    expect watcher.target.step_count() == model.steps and watcher.target.pc == model.pc
    expect watcher.target.registers == model.registers
    expect_same_states(watcher, model)
    expect_tight_traps(watcher.target, model.watches)
  }

  expect watcher.target.memory == model.memory
  stops
}

test "the watcher stops just where the plain version does, as watches come and go" (seed: u32) {
  var rng = random.new(seed)
  machine = random_machine(edit rng)
  _ = compare_session(edit rng, machine)
}

test "they also agree on programs that load, compute addresses, halt and fault" (seed: u32) {
  var rng = random.new(seed)
  machine = computing_machine(edit rng)
  _ = compare_session(edit rng, machine)
}

test "those programs stop in every way, and often for hits" {
  var stops = List<Stop>()
  for seed in 0..20 {
    var rng = random.new(seed)
    machine = computing_machine(edit rng)
    stops.append(compare_session(edit rng, machine))
  }

  expect stops.count(stop => stop is :hits(_)) > 300
  expect stops.any(stop => stop is :hits([_, _, ..]))
  expect stops.has(:halted) and stops.has(:out_of_steps)
  expect stops.any(stop => stop is :faulted(:bad_address(_)))
  expect stops.any(stop => stop is :faulted(:no_instruction(_)))
}

test "the two versions agree on hits and counts as settings change" (seed: u32) {
  var rng = random.new(seed)
  machine = if rng.chance(0.5) { random_machine(edit rng) } else { computing_machine(edit rng) }
  _ = compare_session(edit rng, machine, has_settings: true)
}

test "the two versions agree as watches are moved, and on which moves are refused" (seed: u32) {
  var rng = random.new(seed)
  machine = if rng.chance(0.5) { random_machine(edit rng) } else { computing_machine(edit rng) }
  _ = compare_session(edit rng, machine, has_settings: true, has_moves: true)
}

test "reassigning registers never changes the list of hits" {
  var total_moves = 0
  for seed in 0..20 {
    var rng = random.new(seed)
    machine = random_machine(edit rng)
    var restless = Watcher.new(machine, 1), settled = Watcher.new(machine, 0xffff_ffff)
    for _ in 0..10 {
      (start, size) = random_range(edit rng)
      expect restless.watch(start, size) == settled.watch(start, size)
    }

    for _ in 0..100 { expect restless.run(50) == settled.run(50) }
    expect settled.stats.moves == 0
    total_moves += restless.stats.moves
  }

  expect total_moves > 1000
}

test "traps and registers treat switching a watch just as removing or adding it" (seed: u32) {
  var rng = random.new(seed)
  machine = random_machine(edit rng)
  var switching = Watcher.new(machine, 5), removing = Watcher.new(machine, 5)

  // Each of these has the id that it was last given in `removing`.
  var watches = List.filled_by(10, _ => {
    (start, size) = random_range(edit rng)
    _ = switching.watch(start, size)
    Watch { id: removing.watch(start, size), start, size }
  })

  for _ in 0..100 {
    (at, is_on) = (rng.below(watches.size), rng.chance(0.5))
    edit watch = watches[at]
    switching.set_on(WatchId(at + 1), is_on)
    if is_on and not watch.is_on { watch.id = removing.watch(watch.start, watch.size) }
    if not is_on { removing.unwatch(watch.id) }
    watch.is_on = is_on

    _ = switching.run(30)
    _ = removing.run(30)
    expect switching.stats == removing.stats
    expect switching.target.watch_registers == removing.target.watch_registers
  }
}

// Expects each page that had a register, and is now trapped, not to fit beside those that kept one
// and any that a moved watch has left, and that come first.
fn expect_fair_losses(before: [Span?], machine: Machine, watches: [Watch], left: [Int] = []) {
  holders = before.filter_map(span => (try span).start / 4096)
  favored = holders.map(page => Int(page)) + left
  kept = machine.watch_registers.count(span => span is some(it) and favored.has(it.start / 4096))
  for page in holders {
    if machine.is_page_trapped(page) { expect kept + plain_spans(watches, page).size > 4 }
  }
}

test "a change of watches only takes a page's registers if it no longer fits" (seed: u32) {
  // The program keeps the first two pages busy, so that they win the registers whenever they can.
  store = Instruction.store(Operand { width: :one, base: 0, offset: 2000 }, 0)
  other_store = Instruction.store(Operand { width: :one, base: 0, offset: 6000 }, 0)
  var watcher = Watcher.new(Machine.new([store, other_store, :jump(0)], memory_size), 4)

  // The rest are always ready to take any that come free.
  for page in 2..8 { _ = watcher.watch(page * 4096, 8) }

  // The watches are crowded where the two pages meet, so that they fill and open each other's gaps.
  var rng = random.new(seed), watches = List<Watch>()
  for _ in 0..100 {
    expect watcher.run(30) == :out_of_steps
    before = watcher.target.watch_registers
    if rng.below(5) >= watches.size {
      size = 1 << rng.below(6)
      start = 4096 + (rng.below(64) - 32) / size * size - if rng.chance(0.3) { size / 2 } else { 0 }
      watches.push(Watch { id: watcher.watch(start, size), start, size })
    } else {
      expect watcher.unwatch(watches.remove(rng.below(watches.size)).id)
    }

    expect_fair_losses(before, watcher.target, watches)
  }
}

fn pages_of(watch: Watch) -> List<Int> {
  (first, last) = (watch.start / 4096, (watch.start + watch.size - 1) / 4096)
  List.filled_by(last - first + 1, i => first + i)
}

// Moves one watch. Expects each page that it leaves altogether to get any registers that removing
// it would give, and no other page to come before those that had some.
fn expect_fair_move(
  edit watcher: Watcher<Machine>,
  edit watches: List<Watch>,
  at: Int,
  to: (Int, Int),
) {
  (start, size) = to
  (was, before) = (watches[at], watcher.target.watch_registers)
  var removing = copy watcher
  removing.unwatch(was.id)
  watcher.move_watch(was.id, start, size)
  watches[at] = Watch { ..was, start, size }

  freed = pages_of(was).filter(
    page => not pages_of(watches[at]).has(page) and not removing.target.is_page_trapped(page)
  )
  for page in freed { expect not watcher.target.is_page_trapped(page) }

  expect watcher.stats == removing.stats
  expect_tight_traps(watcher.target, watches)
  expect_fair_losses(before, watcher.target, watches, left: freed)
}

test "a move is as good as a removal for the pages that it leaves, and fair to the rest" (
  seed: u32,
) {
  var rng = random.new(seed)
  var watcher = Watcher.new(random_machine(edit rng), 5)
  var watches = List.filled_by(2 + rng.below(10), _ => {
    (start, size) = random_range(edit rng)
    Watch { id: watcher.watch(start, size), start, size }
  })

  for _ in 0..100 {
    _ = watcher.run(30)
    at = rng.below(watches.size)
    expect_fair_move(edit watcher, edit watches, at, random_range(edit rng))
  }
}

// Returns an address that's at most three spans from where two of these pages meet.
fn near_an_edge(edit rng: random.Rng, pages: Int) -> Int {
  (1 + rng.below(pages - 1)) * 4096 + 8 * (rng.below(7) - 3)
}

test "so is one whose ends are near the edges of pages, however many pages it keeps" (seed: u32) {
  var rng = random.new(seed)
  pages = 2 + rng.below(2 << rng.below(5))
  var watcher = Watcher.new(Machine.new([], pages * 4096))
  var watches = List.filled_by(2 + rng.below(8), _ => {
    (start, size) = (near_an_edge(edit rng, pages), 8 + 8 * rng.below(3))
    Watch { id: watcher.watch(start, size), start, size }
  })

  for _ in 0..200 {
    // The first watch may reach over the others. Each of its ends stays, slides or jumps.
    was = watches[0]
    ends = [was.start, was.start + was.size].map(end => match rng.below(3) {
      0 => end
      1 => (end + 8 * (rng.below(5) - 2)).clamp(0, pages * 4096)
      else => near_an_edge(edit rng, pages)
    })

    if ends[0] < ends[1] {
      expect_fair_move(edit watcher, edit watches, 0, (ends[0], ends[1] - ends[0]))
    }

    if rng.chance(0.3) {
      at = 1 + rng.below(watches.size - 1)
      small = (near_an_edge(edit rng, pages), 8 + 8 * rng.below(3))
      expect_fair_move(edit watcher, edit watches, at, small)
    }
  }
}
