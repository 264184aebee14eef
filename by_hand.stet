// What a user would work out by stopping at every write to a watch, and applying its switch,
// condition and skips by hand. The watcher's claims are in these terms, and its code uses none.

part of watchpoints

// A write, and the machine just before it and just after it.
pub spec data SeenWrite<T: Target + Owned> { write: Write, before: T, after: T }

// Whether a watch has the settings that it starts with, and so reports every write to it.
pub spec fn WatchState.is_plain(self) -> Bool {
  @is_on and not @condition.changes_only and @condition.comparison is none and @skips == 0
}

pub spec fn counts<T: Target + Owned>(state: WatchState, seen: SeenWrite<T>) -> Bool {
  state.is_on
    and state.range.overlaps(seen.write.range)
    and (not state.condition.changes_only or differs(state.range, seen.before, seen.after))
    and if state.condition.comparison is some(comparison) {
      comparison.is_true_of(number_in(state.range, seen.after), state.range.size())
    }
}

pub spec fn differs<T: Target + Owned>(range: Range, before: T, after: T) -> Bool {
  any address: Int {
    range.has(address) and before.byte_at(address) != after.byte_at(address)
  }
}

// The unsigned little-endian number in a range of at most 8 bytes.
pub spec fn number_in<T: Target + Owned>(range: Range, target: T) -> Int {
  byte_in(range, 0, target)
    + byte_in(range, 1, target) * (1 << 8)
    + byte_in(range, 2, target) * (1 << 16)
    + byte_in(range, 3, target) * (1 << 24)
    + byte_in(range, 4, target) * (1 << 32)
    + byte_in(range, 5, target) * (1 << 40)
    + byte_in(range, 6, target) * (1 << 48)
    + byte_in(range, 7, target) * (1 << 56)
}

pub spec fn byte_in<T: Target + Owned>(range: Range, i: Int, target: T) -> Int {
  if 0 <= i < range.size() { Int(target.byte_at(range.start + i)) } else { 0 }
}

// Whether a watch that was `before` has counted this many writes since, and changed in no other
// way.
pub spec fn has_counted(now: WatchState?, before: WatchState, writes: Int) -> Bool {
  now is some(state)
    and (state.range, state.is_on, state.condition)
      == (before.range, before.is_on, before.condition)
    and state.count == before.count + writes
    and state.skips == max(before.skips - writes, 0)
}

// Whether a hit truly says what a write did to a watch with these bytes.
pub spec fn describes<T: Target + Owned>(hit: Hit, range: Range, seen: SeenWrite<T>) -> Bool {
  hit.instruction == seen.write.instruction
    and hit.range.start == max(range.start, seen.write.range.start)
    and hit.range.end == min(range.end, seen.write.range.end)
    and seen.before.holds(hit.range, hit.old_value)
    and seen.after.holds(hit.range, hit.new_value)
    and if hit.whole is some(whole) {
      range.size() <= 8
        and seen.before.holds(range, whole.old_value)
        and seen.after.holds(range, whole.new_value)
    } else {
      range.size() > 8
    }
}

pub spec fn is_oldest_first(hits: [Hit]) -> Bool {
  every j in 0..hits.size {
    every i in 0..j { Int(hits[i].watch) < Int(hits[j].watch) }
  }
}

pub spec fn has_hit(hits: [Hit], id: WatchId) -> Bool {
  any hit in hits { hit.watch == id }
}
