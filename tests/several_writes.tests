// Tests the watcher on an emulator whose instructions make several writes.

import random
import watchpoints { Hit, Stop, WatchId, Watcher }
import watchpoints/condition { Comparison, Condition }
import watchpoints/hardware { Range }
import ./support/blocks { Blocks, Store, fill }
import ./support/drawn_settings { change_a_setting, expect_same_states, move_a_watch }
import ./support/model { Model, Watch }
import ./support/values { bytes, hit }

test "a run stops after each watched write of a long fill, and the next goes on from there" {
  var watcher = Watcher.new(Blocks.new([fill(0, 1002)]), each(1, 256))
  id = watcher.watch(1000, 40)
  expect watcher.run() == :hits([hit(id, 0, bytes(1000, 1), (0, 7))])
  expect watcher.target.step_count() == 0 and watcher.target.memory[1001] == 0
  expect watcher.run() == :hits([hit(id, 0, bytes(1001, 1), (0, 7))])
  expect watcher.run() == :halted
}

test "instructions of 16 writes each earn their page a register" {
  var watcher = Watcher.new(Blocks.new(List.filled_by(63, i => fill(16 * i, 16))), 256)
  _ = watcher.watch(4096, 32)
  expect watcher.watch(1000, 2) == WatchId(2)
  expect watcher.run() == :hits([hit(WatchId(2), 62, bytes(1000, 1), (0, 7), whole: (0, 7))])
  expect watcher.run() == :hits([hit(WatchId(2), 62, bytes(1001, 1), (0, 7), whole: (7, 0x707))])
  expect watcher.run() == :halted
  expect watcher.target.spans.has(Range { start: 1000, end: 1002 })
  expect watcher.stats.needless_traps < 1000
}

test "each write of an instruction is judged on memory as it is then" {
  var watcher = Watcher.new(Blocks.new([fill(0, 1002)]), each(1, 256))
  (first, second) = (watcher.watch(1000, 2), watcher.watch(1000, 2))
  is_7 = Comparison { relation: :equal, number: :unsigned(7) }
  is_not_7 = Comparison { ..is_7, relation: :not_equal }
  watcher.set_condition(first, Condition { comparison: is_7 })
  watcher.set_condition(second, Condition { comparison: is_not_7 })
  expect watcher.run() == :hits([hit(first, 0, bytes(1000, 1), (0, 7), whole: (0, 7))])
  expect watcher.run() == :hits([hit(second, 0, bytes(1001, 1), (0, 7), whole: (7, 1799))])
  expect watcher.run() == :halted
}

// A plain model of Blocks and its watcher, which leaves each store to Model.
data Plain { program: List<List<Store>>, passes: Int, model: Model, written: Int = 0 }

fn Plain.run(edit self, max_steps: Int) -> Stop {
  for _ in 0..max_steps {
    if @model.steps == @passes * @program.size { return :halted }
    @model.pc = @model.steps % @program.size
    stores = @program[@model.pc]
    var hits = List<Hit>()
    while hits.is_empty() and @written < stores.size {
      store = stores[@written]
      hits =
        @model.store(List.filled_by(store.range.size(), i => store.range.start + i), store.value)
      @written += 1
    }

    if @written == stores.size { (@model.steps, @written) = (@model.steps + 1, 0) }
    if not hits.is_empty() { return :hits(hits) }
  }

  :out_of_steps
}

const pages = 8

// Most of these are near the edge of a page, so that writes and watches often meet.
fn random_range(edit rng: random.Rng) -> Range {
  start = (1 + rng.below(pages - 1)) * 4096 + rng.below(if rng.chance(0.5) { 24 } else { 999 }) - 12
  Range { start, end: start + 1 + rng.below(8) }
}

// An instruction has from no writes to a few rounds of them, either on one page or on many.
fn random_instruction(edit rng: random.Rng) -> List<Store> {
  size = rng.below(1 << rng.below(11))
  if rng.chance(0.5) { return fill(random_range(edit rng).start, size) }
  List.filled_by(size, _ => Store { range: random_range(edit rng), value: rng.next() })
}

fn compare_session(seed: u32, has_settings: Bool, has_moves: Bool = false) {
  var rng = random.new(seed)
  program = List.filled_by(1 + rng.below(6), _ => random_instruction(edit rng))
  passes = 1 + rng.below(8)
  traps_per_round = [1, 2, 5, 30, 256, 0xffff_ffff][rng.below(6)]
  var watcher = Watcher.new(Blocks.new(program, pages, passes), traps_per_round)
  var plain = Plain { program, passes, model: Model { program: [], memory: watcher.target.memory } }

  // A machine is often saved partway through an instruction.
  var saved = (watcher.target, plain)
  for _ in 0..60 {
    if has_settings and rng.chance(0.5) {
      change_a_setting(edit rng, edit watcher, edit plain.model)
    }

    if has_moves and rng.chance(0.5) {
      elsewhere = random_range(edit rng)
      move_a_watch(edit rng, (elsewhere.start, elsewhere.size()), edit watcher, edit plain.model)
    }

    watches = plain.model.watches
    match rng.below(10) {
      0 => saved = (watcher.target, plain)
      1 => {
        watcher.restore(saved.0)
        plain = Plain { ..saved.1, model: Model { ..saved.1.model, watches } }
      }
      2 if not watches.is_empty() =>
        expect watcher.unwatch(plain.model.watches.remove(rng.below(watches.size)).id)
      3 | 4 => {
        range = random_range(edit rng)
        (start, size) = (range.start, range.size())
        plain.model.watches.push(Watch { id: watcher.watch(start, size), start, size })
      }
      else => {
        max_steps = rng.below(4)
        expect watcher.run(max_steps) == plain.run(max_steps)
      }
    }

    expect watcher.target.step_count() == plain.model.steps
    expect watcher.target.memory == plain.model.memory
    expect_same_states(watcher, plain.model)
  }
}

test "any number of writes and any round size give the model's stops" (seed: u32) {
  compare_session(seed, has_settings: false)
}

test "instructions of many writes give the model's stops and counts as settings change" (
  seed: u32,
) {
  compare_session(seed, has_settings: true)
}

test "a watch that's moved partway through an instruction gives the model's stops" (seed: u32) {
  compare_session(seed, has_settings: true, has_moves: true)
}
