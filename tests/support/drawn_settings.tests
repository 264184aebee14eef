// Draws watches' settings and moves, for the sessions that compare a watcher with the model.

import random
import watchpoints { Watcher }
import watchpoints/condition { Comparison, Condition, Relation }
import watchpoints/hardware { Target }
import ./model { Model, Watch }

// Changes one setting of one watch, in both versions.
pub fn change_a_setting<T: Target + Owned>(
  edit rng: random.Rng,
  edit watcher: Watcher<T>,
  edit model: Model,
) {
  if model.watches.is_empty() { return }
  at = rng.below(model.watches.size)
  condition = random_condition(edit rng, model, model.watches[at])
  edit watch = model.watches[at]
  match rng.below(4) {
    0 => {
      watch.skips = rng.below(5)
      watcher.set_skips(watch.id, watch.skips)
    }
    1 => {
      watch.is_on = rng.chance(0.6)
      watcher.set_on(watch.id, watch.is_on)
    }
    else => {
      watch.condition = condition
      watcher.set_condition(watch.id, condition)
    }
  }
}

// A comparison is with what the watch holds now, which programs often write again.
fn random_condition(edit rng: random.Rng, model: Model, watch: Watch) -> Condition {
  changes_only = rng.chance(0.5)
  if watch.size > 8 or rng.chance(0.3) { return Condition { changes_only } }
  is_signed = rng.chance(0.5)
  value = model.value_of(watch, is_signed)
  comparison = Comparison {
    relation: Relation.all[rng.below(4)],
    number: if is_signed { :signed(Int(value)) } else { :unsigned(u64(value)) },
  }

  Condition { changes_only, comparison }
}

// Tries to move one watch in both versions. It goes to these bytes, or stays near its own, and may
// then be empty or outside memory.
pub fn move_a_watch<T: Target + Owned>(
  edit rng: random.Rng,
  elsewhere: (Int, Int),
  edit watcher: Watcher<T>,
  edit model: Model,
) {
  if model.watches.is_empty() { return }
  at = rng.below(model.watches.size)
  watch = model.watches[at]
  (start, size) = match rng.below(4) {
    0 => (watch.start, watch.size + rng.below(9) - 4)
    1 => (watch.start + rng.below(17) - 8, watch.size)
    else => elsewhere
  }

  if model.move_watch(at, start, size) {
    watcher.move_watch(watch.id, start, size)
  } else {
    expect watcher.move_watch(watch.id, start, size) fails
  }
}

pub fn expect_same_states<T: Target + Owned>(watcher: Watcher<T>, model: Model) {
  for watch in model.watches {
    state = watcher.state_of(watch.id)
    expect (state.range.start, state.range.size()) == (watch.start, watch.size)
    expect (state.count, state.skips) == (watch.count, watch.skips)
    expect (state.is_on, state.condition) == (watch.is_on, watch.condition)
  }
}
