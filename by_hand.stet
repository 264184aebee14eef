// What a user would work out by stopping at every write to a watch, and applying its switch,
// condition and skips by hand. The watcher's claims are in these terms, and its code uses none.

part of watchpoints

// A write, and the machine just before it and just after it.
pub spec data SeenWrite<T: Target + Owned> { write: Write, before: T, after: T }

// Whether a run from `start` has done just what that user would, and stopped when they would.
pub spec fn Watcher.has_stopped_by_hand(self, stop: Stop, start: Watcher<T>) -> Bool {
  if stop is :hits(hits) {
    not hits.is_empty() and @is_as_by_hand(hits, start)
  } else {
    @is_as_by_hand([], start)
  }
}

// Whether that user would have the same counts and skips by now, and just these hits.
pub spec fn Watcher.is_as_by_hand(self, hits: [Hit], start: Watcher<T>) -> Bool {
  @has_seen_every_write(start)
    and @has_counted_by_hand(start)
    and if hits.is_empty() {
      start.is_no_hit_due(@seen_writes)
    } else {
      @are_hits_by_hand(hits, start)
    }
}

// Whether `seen_writes` has every write to a watched byte since `start`, in order, with the memory
// as it really was.
pub spec fn Watcher.has_seen_every_write(self, start: Watcher<T>) -> Bool {
  start.is_unwritten_between(@machine_after(@seen_writes.size, start), @target)
    and every i, seen in @seen_writes {
      start.is_unwritten_between(@machine_after(i, start), seen.before)
        and seen.after.has_made(seen.write, seen.before)
    }
}

// The machine as it was just after this many of those writes.
pub spec fn Watcher.machine_after(self, writes: Int, start: Watcher<T>) -> T {
  if 0 < writes <= @seen_writes.size { @seen_writes[writes - 1].after } else { start.target }
}

pub spec fn Watcher.is_unwritten_between(self, earlier: T, later: T) -> Bool {
  earlier.writes().is_prefix_of(later.writes()) and every address: Int {
    if @watches(address) { later.has_left_alone(address, earlier) }
  }
}

// Whether each watch has counted just the writes that meet its condition, and used a skip on each
// while it had any.
pub spec fn Watcher.has_counted_by_hand(self, start: Watcher<T>) -> Bool {
  every id: WatchId {
    if start.state(id) is some(was) { has_counted(@state(id), was, tally(was, @seen_writes)) }
  }
}

// Whether every watch had a skip for each of these writes that it counts.
pub spec fn Watcher.is_no_hit_due(self, writes: [SeenWrite<T>]) -> Bool {
  every id: WatchId {
    if @state(id) is some(state) { tally(state, writes) <= state.skips }
  }
}

// Whether the run stopped just after the first write that a watch counted with no skip left, with a
// true hit for each such watch and no other.
pub spec fn Watcher.are_hits_by_hand(self, hits: [Hit], start: Watcher<T>) -> Bool {
  last = @seen_writes.last() else return false
  identical(last.after, @target)
    and start.is_no_hit_due(@seen_writes[..@seen_writes.size - 1])
    and is_oldest_first(hits)
    and (every id: WatchId {
      has_hit(hits, id) == (start.state(id) is some(was) and tally(was, @seen_writes) > was.skips)
    })
    and every hit in hits {
      start.state(hit.watch) is some(was) and describes(hit, was.range, last)
    }
}

pub spec fn tally<T: Target + Owned>(state: WatchState, writes: [SeenWrite<T>]) -> Int {
  writes.count(seen => counts(state, seen))
}

// Whether a watch has the settings that it starts with, and so reports every write to it.
pub spec fn WatchState.is_plain(self) -> Bool {
  @is_on and not @condition.changes_only and @condition.comparison is none and @skips == 0
}

pub spec fn counts<T: Target + Owned>(state: WatchState, seen: SeenWrite<T>) -> Bool {
  state.is_on
    and state.range.overlaps(seen.write.range)
    and (not state.condition.changes_only or differs(state.range, seen.before, seen.after))
    and if state.condition.comparison is some(comparison) {
      comparison.is_true_of(number_in(state.range, seen.after), state.range.size())
    }
}

pub spec fn differs<T: Target + Owned>(range: Range, before: T, after: T) -> Bool {
  any address: Int {
    range.has(address) and before.byte_at(address) != after.byte_at(address)
  }
}

// The unsigned little-endian number in a range of at most 8 bytes.
pub spec fn number_in<T: Target + Owned>(range: Range, target: T) -> Int {
  byte_in(range, 0, target)
    + byte_in(range, 1, target) * (1 << 8)
    + byte_in(range, 2, target) * (1 << 16)
    + byte_in(range, 3, target) * (1 << 24)
    + byte_in(range, 4, target) * (1 << 32)
    + byte_in(range, 5, target) * (1 << 40)
    + byte_in(range, 6, target) * (1 << 48)
    + byte_in(range, 7, target) * (1 << 56)
}

pub spec fn byte_in<T: Target + Owned>(range: Range, i: Int, target: T) -> Int {
  if 0 <= i < range.size() { Int(target.byte_at(range.start + i)) } else { 0 }
}

// Whether a watch that was `before` has counted this many writes since, and changed in no other
// way.
pub spec fn has_counted(now: WatchState?, before: WatchState, writes: Int) -> Bool {
  now is some(state)
    and (state.range, state.is_on, state.condition)
      == (before.range, before.is_on, before.condition)
    and state.count == before.count + writes
    and state.skips == max(before.skips - writes, 0)
}

// Whether a hit truly says what a write did to a watch with these bytes.
pub spec fn describes<T: Target + Owned>(hit: Hit, range: Range, seen: SeenWrite<T>) -> Bool {
  hit.instruction == seen.write.instruction
    and hit.range.start == max(range.start, seen.write.range.start)
    and hit.range.end == min(range.end, seen.write.range.end)
    and seen.before.holds(hit.range, hit.old_value)
    and seen.after.holds(hit.range, hit.new_value)
    and if hit.whole is some(whole) {
      range.size() <= 8
        and seen.before.holds(range, whole.old_value)
        and seen.after.holds(range, whole.new_value)
    } else {
      range.size() > 8
    }
}

pub spec fn is_oldest_first(hits: [Hit]) -> Bool {
  every j in 0..hits.size {
    every i in 0..j { Int(hits[i].watch) < Int(hits[j].watch) }
  }
}

pub spec fn has_hit(hits: [Hit], id: WatchId) -> Bool {
  any hit in hits { hit.watch == id }
}
