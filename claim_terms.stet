// The terms in which the public calls make their claims. by_hand.stet has the rest of a run's.

part of watchpoints

// What state_of returns, or none where it fails.
pub spec fn Watcher.state(self, id: WatchId) -> WatchState? { @states.get(id) }

// Whether all the watches but this one are as they were.
pub spec fn Watcher.has_only_changed(self, id: WatchId, before: Watcher<T>) -> Bool {
  every other: WatchId { other == id or @state(other) == before.state(other) }
}

// Whether any watch that reports every write has this byte.
pub spec fn Watcher.watches_plainly(self, address: Int) -> Bool {
  any id: WatchId {
    @state(id) is some(state) and state.is_plain() and state.range.has(address)
  }
}

// Whether any watch that's on has this byte.
pub spec fn Watcher.watches(self, address: Int) -> Bool {
  any id: WatchId {
    @state(id) is some(state) and state.is_on and state.range.has(address)
  }
}

// Whether every watched byte is in a register's span or on a trapped page. This can't be a claim on
// the type, since edit_target_bypassing_watcher can break it.
pub spec fn Watcher.is_armed(self) -> Bool { @traps.is_armed(@target) }

pub proof fn armed_means_trapped<T: Target + Owned>(watcher: Watcher<T>, address: Int) {
  require watcher.is_armed(), watcher.watches(address)
  claim watcher.target.traps_byte(address)

  tree_has_the_watches(watcher)
}

// Whether each write that a watch counted used a skip or is a hit, and a watch that's off is as it
// was.
pub spec fn Watcher.has_swallowed_nothing(self, stop: Stop, before: Watcher<T>) -> Bool {
  every id: WatchId {
    if before.state(id) is some(was) and @state(id) is some(now) {
      now.count - was.count
          == was.skips - now.skips + Int(stop is :hits(hits) and has_hit(hits, id))
        and (was.is_on or now == was)
    }
  }
}

// Whether none of the writes since `before`, up to number `end`, touched a plain watch.
pub spec fn Watcher.has_missed_nothing(self, before: Watcher<T>, end: Int) -> Bool {
  every i in before.target.writes().size..min(end, @target.writes().size) {
    every address: Int {
      if @target.writes()[i].range.has(address) { not before.watches_plainly(address) }
    }
  }
}

// Whether there's one hit for each plain watch that the write overlaps, oldest first. Any others
// are for watches that are on, and that it overlaps too.
pub spec fn Watcher.are_right_hits(self, hits: [Hit], write: Write, before: Watcher<T>) -> Bool {
  not hits.is_empty()
    and is_oldest_first(hits)
    and (every id: WatchId {
      if before.state(id) is some(state)
          and state.is_plain()
          and state.range.overlaps(write.range) {
        has_hit(hits, id)
      }
    })
    and every hit in hits {
      before.state(hit.watch) is some(state)
        and state.is_on
        and state.range.overlaps(write.range)
        and if state.is_plain() {
          describes(hit, state.range, SeenWrite { write, before: before.target, after: @target })
        }
    }
}
