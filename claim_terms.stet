// The terms in which the public calls make their claims. Those for a run's results are in
// by_hand.stet and lost_writes.stet.

part of watchpoints

// What state_of returns, or none where it fails.
pub spec fn Watcher.state(self, id: WatchId) -> WatchState? { @states.get(id) }

// Whether all the watches but this one are as they were.
pub spec fn Watcher.has_only_changed(self, id: WatchId, before: Watcher<T>) -> Bool {
  every other: WatchId { other == id or @state(other) == before.state(other) }
}

// Whether any watch that's on has this byte.
pub spec fn Watcher.watches(self, address: Int) -> Bool {
  any id: WatchId {
    @state(id) is some(state) and state.is_on and state.range.has(address)
  }
}

// Whether every watched byte is in a register's span or on a trapped page. This can't be a claim on
// the type, since edit_target_bypassing_watcher can break it.
pub spec fn Watcher.is_armed(self) -> Bool { @traps.is_armed(@target) }

pub proof fn armed_means_trapped<T: Target + Owned>(watcher: Watcher<T>, address: Int) {
  require watcher.is_armed(), watcher.watches(address)
  claim watcher.target.traps_byte(address)

  tree_has_the_watches(watcher)
}
