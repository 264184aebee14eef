// Compares the watcher on the package's machine with the plain model, in drawn sessions.

import random
import watchpoints { Stop, Watcher }
import watchpoints/hardware { Range }
import watchpoints/machine { Machine }
import ./support/drawn_programs {
  computing_machine, memory_size, random_address, random_machine, random_range,
}
import ./support/drawn_settings { change_a_setting, expect_same_states, move_a_watch }
import ./support/expected_traps { expect_tight_traps }
import ./support/model { Model, Watch }

// Makes one of the changes that a debugger may make between runs, to both versions.
fn meddle(edit rng: random.Rng, edit watcher: Watcher<Machine>, edit model: Model) {
  value = rng.next()
  match rng.below(4) {
    0 => {
      watchpoints.set_register(edit watcher, 1, value)
      model.registers[1] = value
    }
    1 => {
      model.pc = rng.below(model.program.size)
      watchpoints.set_pc(edit watcher, model.pc)
    }
    else => {
      (start, size) = (random_address(edit rng), 1 + rng.below(8))
      watchpoints.poke(edit watcher, start, size, value)
      model.poke(List.filled_by(size, i => start + i), value)
    }
  }
}

// Leaves some traps set, as an earlier debugger might.
fn with_old_traps(edit rng: random.Rng, take machine: Machine) -> Machine {
  for _ in 0..rng.below(4) {
    start = random_address(edit rng)
    machine.set_watch_register(rng.below(4), Range { start, end: start + 1 })
    machine.set_page_trap(random_address(edit rng) / 4096, true)
  }

  machine
}

// Both versions, as they were at some point in a session.
data Saved { machine: Machine, model: Model }

// Takes both versions back or forward to a saved point. Only the watches stay as they are.
fn go_to(edit rng: random.Rng, saved: Saved, edit watcher: Watcher<Machine>, edit model: Model) {
  stats = watcher.stats
  watcher.restore(with_old_traps(edit rng, saved.machine))
  model = Model { ..saved.model, watches: model.watches }
  expect watcher.stats == stats and watcher.target.memory == model.memory
  expect_tight_traps(watcher.target, model.watches)
}

// Takes both versions through a drawn debugging session, and returns the stops that they agreed on.
fn compare_session(
  edit rng: random.Rng,
  machine: Machine,
  has_settings: Bool = false,
  has_moves: Bool = false,
) -> List<Stop> {
  // With short rounds the registers are always on the move, and with the longest they never are.
  traps_per_round = [1, 2, 5, 30, 0xffff_ffff][rng.below(5)]
  var watcher = Watcher.new(with_old_traps(edit rng, machine), traps_per_round)
  var stops = List<Stop>()
  var model = Model { program: machine.program, memory: List.filled(memory_size, u8(0)) }
  var saves = [Saved { machine, model }].list()
  most_watches = 2 + rng.below(16)
  for _ in 0..150 {
    if rng.chance(0.05) { saves.push(Saved { machine: watcher.target, model }) }
    if rng.chance(0.05) {
      go_to(edit rng, saves[rng.below(saves.size)], edit watcher, edit model)
    }

    if rng.chance(0.2) { meddle(edit rng, edit watcher, edit model) }
    if has_settings and rng.chance(0.5) { change_a_setting(edit rng, edit watcher, edit model) }
    if has_moves and rng.chance(0.5) {
      elsewhere = random_range(edit rng)
      move_a_watch(edit rng, elsewhere, edit watcher, edit model)
    }

    if rng.chance(0.6) {
      max_steps = rng.below(60)
      stop = watcher.run(max_steps)
      expect stop == model.run(max_steps)

      // A program that has ended is usually started again, and is otherwise asked to go on.
      if stop is :halted | :faulted(_) and rng.chance(0.8) {
        watchpoints.set_pc(edit watcher, 0)
        model.pc = 0
      }

      stops.push(stop)
    } else if rng.below(most_watches) >= model.watches.size {
      (start, size) = random_range(edit rng)
      model.watches.push(Watch { id: watcher.watch(start, size), start, size })
    } else {
      expect watcher.unwatch(model.watches.remove(rng.below(model.watches.size)).id)
    }

    expect watcher.target.step_count() == model.steps and watcher.target.pc == model.pc
    expect watcher.target.registers == model.registers
    expect_same_states(watcher, model)
    expect_tight_traps(watcher.target, model.watches)
  }

  expect watcher.target.memory == model.memory
  stops
}

test "the watcher stops just where the model does, as watches come and go" (seed: u32) {
  var rng = random.new(seed)
  machine = random_machine(edit rng)
  _ = compare_session(edit rng, machine)
}

test "the watcher and the model agree on programs that load, branch, halt and fault" (seed: u32) {
  var rng = random.new(seed)
  machine = computing_machine(edit rng)
  _ = compare_session(edit rng, machine)
}

test "the drawn programs that compute stop in every way, and often for hits" {
  var stops = List<Stop>()
  for seed in 0..20 {
    var rng = random.new(seed)
    machine = computing_machine(edit rng)
    stops.append(compare_session(edit rng, machine))
  }

  expect stops.count(stop => stop is :hits(_)) > 300
  expect stops.any(stop => stop is :hits([_, _, ..]))
  expect stops.has(:halted) and stops.has(:out_of_steps)
  expect stops.any(stop => stop is :faulted(:bad_address(_)))
  expect stops.any(stop => stop is :faulted(:no_instruction(_)))
}

test "the watcher and the model agree on hits and counts as settings change" (seed: u32) {
  var rng = random.new(seed)
  machine = if rng.chance(0.5) { random_machine(edit rng) } else { computing_machine(edit rng) }
  _ = compare_session(edit rng, machine, has_settings: true)
}

test "the watcher and the model agree on moves, and on which are refused" (seed: u32) {
  var rng = random.new(seed)
  machine = if rng.chance(0.5) { random_machine(edit rng) } else { computing_machine(edit rng) }
  _ = compare_session(edit rng, machine, has_settings: true, has_moves: true)
}
