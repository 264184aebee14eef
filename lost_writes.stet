// The harm that a run must never do, which is to lose a write. These terms don't use by_hand.stet's
// rule for which writes count, so a mistake in that can't hide it. A plain watch is one that's on,
// and has no condition or skips.

part of watchpoints

pub spec fn Watcher.has_lost_no_write(self, stop: Stop, before: Watcher<T>) -> Bool {
  @has_swallowed_nothing(stop, before)
    and @has_stopped_for_plain_watches(stop, before)
    and @has_reported_plain_changes(stop, before)
}

// Whether the program got past no write to a plain watch, and only stopped for a watch that's on.
pub spec fn Watcher.has_stopped_for_plain_watches(self, stop: Stop, before: Watcher<T>) -> Bool {
  if stop is :hits(hits) {
    @has_missed_nothing(before, @target.writes().size - 1)
      and @target.writes().size > before.target.writes().size
      and @are_right_hits(hits, @target.writes()[@target.writes().size - 1], before)
  } else {
    @has_missed_nothing(before, @target.writes().size)
  }
}

// Whether no byte of a plain watch changed without a hit.
pub spec fn Watcher.has_reported_plain_changes(self, stop: Stop, before: Watcher<T>) -> Bool {
  every address: Int {
    if before.watches_plainly(address)
        and @target.byte_at(address) != before.target.byte_at(address) {
      stop is :hits(hits) and any hit in hits { hit.range.has(address) }
    }
  }
}

// Whether each write that a watch counted used a skip or is a hit, and a watch that's off is as it
// was.
pub spec fn Watcher.has_swallowed_nothing(self, stop: Stop, before: Watcher<T>) -> Bool {
  every id: WatchId {
    if before.state(id) is some(was) and @state(id) is some(now) {
      now.count - was.count
          == was.skips - now.skips + Int(stop is :hits(hits) and has_hit(hits, id))
        and (was.is_on or now == was)
    }
  }
}

// Whether none of the writes since `before`, up to number `end`, touched a plain watch.
pub spec fn Watcher.has_missed_nothing(self, before: Watcher<T>, end: Int) -> Bool {
  every i in before.target.writes().size..min(end, @target.writes().size) {
    every address: Int {
      if @target.writes()[i].range.has(address) { not before.watches_plainly(address) }
    }
  }
}

// Whether there's one hit for each plain watch that the write overlaps, oldest first. Any others
// are for watches that are on, and that it overlaps too.
pub spec fn Watcher.are_right_hits(self, hits: [Hit], write: Write, before: Watcher<T>) -> Bool {
  not hits.is_empty()
    and is_oldest_first(hits)
    and (every id: WatchId {
      if before.state(id) is some(state)
          and state.is_plain()
          and state.range.overlaps(write.range) {
        has_hit(hits, id)
      }
    })
    and every hit in hits {
      before.state(hit.watch) is some(state)
        and state.is_on
        and state.range.overlaps(write.range)
        and if state.is_plain() {
          describes(hit, state.range, SeenWrite { write, before: before.target, after: @target })
        }
    }
}

// Whether any watch that reports every write has this byte.
pub spec fn Watcher.watches_plainly(self, address: Int) -> Bool {
  any id: WatchId {
    @state(id) is some(state) and state.is_plain() and state.range.has(address)
  }
}
