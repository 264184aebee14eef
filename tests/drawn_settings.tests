// Draws watches' settings, for the sessions that compare a watcher with the plain version.

import random
import watchpoints { Watcher }
import watchpoints/hardware { Target }
import ./plain { Model }

// Changes one setting of one watch, in both versions.
pub fn change_a_setting<T: Target + Owned>(
  edit rng: random.Rng,
  edit watcher: Watcher<T>,
  edit model: Model,
) {
  if model.watches.is_empty() { return }
  edit watch = model.watches[rng.below(model.watches.size)]
  watch.skips = rng.below(5)
  watcher.set_skips(watch.id, watch.skips)
}

pub fn expect_same_states<T: Target + Owned>(watcher: Watcher<T>, model: Model) {
  for watch in model.watches {
    state = watcher.state_of(watch.id)
    expect (state.count, state.skips) == (watch.count, watch.skips)
  }
}
