// Shows that a run which does what a user would by hand loses no write.

part of watchpoints

proof fn by_hand_loses_no_write<T: Target + Owned>(start: Watcher<T>, now: Watcher<T>, stop: Stop) {
  require now.has_stopped_by_hand(stop, start)
  claim now.has_lost_no_write(stop, start)

  by_hand_swallows_nothing(start, now, stop)
  if stop is :hits(hits) {
    quiet_until_a_hit_is_due(start, now, now.seen_writes.size - 1)
    last_write_decides(start, now, hits)
  } else {
    quiet_until_a_hit_is_due(start, now, now.seen_writes.size)
  }
}

proof fn by_hand_swallows_nothing<T: Target + Owned>(
  start: Watcher<T>,
  now: Watcher<T>,
  stop: Stop,
) {
  require now.has_stopped_by_hand(stop, start)
  claim now.has_swallowed_nothing(stop, start)

  // Only the last write can have been counted with no skip left.
  prove every state: WatchState {
    if now.seen_writes.size > 0 {
      tally(state, now.seen_writes) <= tally(state, now.seen_writes[..now.seen_writes.size - 1]) + 1
    }
  }
}

// Whether nothing has written to a plain watch by the time of this later machine.
spec fn Watcher.is_quiet_until(self, later: T) -> Bool {
  @target.writes().is_prefix_of(later.writes()) and every address: Int {
    if @watches_plainly(address) { later.has_left_alone(address, @target) }
  }
}

// A plain watch counts each write to it and has no skips, so any such write would make a hit due.
proof fn quiet_until_a_hit_is_due<T: Target + Owned>(
  start: Watcher<T>,
  now: Watcher<T>,
  writes: Int,
) {
  require 0 <= writes <= now.seen_writes.size, now.has_seen_every_write(start)
  require start.is_no_hit_due(now.seen_writes[..writes])
  claim start.is_quiet_until(now.machine_after(writes, start))

  if writes > 0 {
    prove every state: WatchState {
      tally(state, now.seen_writes[..writes])
        == tally(state, now.seen_writes[..writes - 1])
          + Int(counts(state, now.seen_writes[writes - 1]))
    }

    quiet_until_a_hit_is_due(start, now, writes - 1)
  }
}

// Each hit is for a watch that counts the last write, and each plain watch that counts it has one.
proof fn last_write_decides<T: Target + Owned>(start: Watcher<T>, now: Watcher<T>, hits: [Hit]) {
  require now.are_hits_by_hand(hits, start)
  claim if now.seen_writes.last() is some(last) {
    every id: WatchId {
      if start.state(id) is some(was) {
        (if has_hit(hits, id) { counts(was, last) })
          and if was.is_plain() and counts(was, last) { has_hit(hits, id) }
      }
    }
  }
}
