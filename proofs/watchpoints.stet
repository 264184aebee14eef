// The terms and lemmas that the watcher's claims need only among themselves.

part of watchpoints

spec fn Watcher.has_same_watches(self, other: Watcher<T>) -> Bool {
  identical(@states, other.states)
    and identical(@seen_writes, other.seen_writes)
    and identical(@traps.tree, other.traps.tree)
    and @last_id == other.last_id
}

// Whether only the watches' counts and skips have changed, and skips have only been used up.
spec fn Watcher.has_same_settings(self, before: Watcher<T>) -> Bool {
  keeps_settings(@states, before.states)
    and identical(@traps.tree, before.traps.tree)
    and @last_id == before.last_id
}

spec fn keeps_settings(now: Map<WatchId, WatchState>, before: Map<WatchId, WatchState>) -> Bool {
  every id: WatchId {
    if before.get(id) is some(was) {
      now.get(id) is some(state)
        and state.range == was.range
        and state.is_on == was.is_on
        and state.condition == was.condition
        and state.skips <= was.skips
    } else {
      now.get(id) is none
    }
  }
}

// Whether this is the only write since `before`, and every watch has dealt with it.
spec fn Watcher.has_judged(self, write: Write, hits: [Hit], before: Watcher<T>) -> Bool {
  seen = SeenWrite { write, before: before.target, after: @target }
  @target.has_made(write, before.target)
    and identical(@seen_writes, before.seen_writes + [seen])
    and is_oldest_first(hits)
    and are_true_hits(hits, before.states, seen)
    and every id: WatchId { is_judged(id, before.states, @states, seen, hits) }
}

spec fn are_true_hits<T: Target + Owned>(
  hits: [Hit],
  states: Map<WatchId, WatchState>,
  seen: SeenWrite<T>,
) -> Bool {
  every hit in hits {
    states.get(hit.watch) is some(state) and describes(hit, state.range, seen)
  }
}

spec fn is_judged<T: Target + Owned>(
  id: WatchId,
  before: Map<WatchId, WatchState>,
  after: Map<WatchId, WatchState>,
  seen: SeenWrite<T>,
  hits: [Hit],
) -> Bool {
  if before.get(id) is some(was) {
    has_counted(after.get(id), was, Int(counts(was, seen)))
      and has_hit(hits, id) == (counts(was, seen) and was.skips == 0)
  }
}

proof fn one_more_write<T: Target + Owned>(
  start: Watcher<T>,
  trapped: Watcher<T>,
  now: Watcher<T>,
  write: Write,
  hits: [Hit],
) {
  require trapped.has_same_settings(start), trapped.is_as_by_hand([], start)
  require now.has_judged(write, hits, trapped)
  claim now.is_as_by_hand(hits, start)
}

proof fn tree_has_the_watches<T: Target + Owned>(watcher: Watcher<T>) {
  claim every address: Int {
    watcher.watches(address) == watcher.traps.tree.covers(address)
  }

  prove every id: WatchId {
    if watcher.state(id) is some(state) and state.is_on {
      watcher.traps.tree.has(Entry { id: Int(id), range: state.range })
    }
  }
}

// Whether a hit's values are put together from the write's, and from what the watch holds now.
spec fn is_cut_from<T: Target + Owned>(
  hit: Hit,
  range: Range,
  write: Write,
  before: u64,
  after: u64,
  target: T,
) -> Bool {
  hit.instruction == write.instruction
    and hit.range.start == max(range.start, write.range.start)
    and hit.range.end == min(range.end, write.range.end)
    and is_part(hit.old_value, before, hit.range.start - write.range.start, hit.range.size())
    and is_part(hit.new_value, after, hit.range.start - write.range.start, hit.range.size())
    and if hit.whole is some(whole) {
      range.size() <= 8
        and target.holds(range, whole.new_value)
        and is_spliced(
          whole.old_value,
          whole.new_value,
          hit.range.start - range.start,
          hit.range.size(),
          hit.old_value,
        )
    } else {
      range.size() > 8
    }
}

proof fn hit_is_true<T: Target + Owned>(
  hit: Hit,
  range: Range,
  seen: SeenWrite<T>,
  before: u64,
  after: u64,
) {
  require is_cut_from(hit, range, seen.write, before, after, seen.after)
  require seen.before.holds(seen.write.range, before), seen.after.holds(seen.write.range, after)
  require seen.after.has_made(seen.write, seen.before)
  claim describes(hit, range, seen)

  // A part of the write's number is the number in that part of its bytes, both before and after.
  holds_part(seen.before, seen.write.range, before, hit.range, hit.old_value)
  holds_part(seen.after, seen.write.range, after, hit.range, hit.new_value)
}

proof fn hit_shows_changes<T: Target + Owned>(hit: Hit, range: Range, seen: SeenWrite<T>) {
  require describes(hit, range, seen), seen.after.has_made(seen.write, seen.before)
  claim (hit.old_value != hit.new_value) == differs(range, seen.before, seen.after)

  // Each value is just its bytes, so the two are equal when those are.
  holds_number(seen.before, hit.range, hit.old_value)
  holds_number(seen.after, hit.range, hit.new_value)
}

proof fn holds_number<T: Target + Owned>(target: T, range: SmallRange, value: u64) {
  require target.holds(range, value)
  claim value == number_in(range, target), value < condition.value_count(range.size())
}

proof fn holds_part<T: Target + Owned>(
  target: T,
  whole: SmallRange,
  value: u64,
  part: SmallRange,
  part_value: u64,
) {
  require target.holds(whole, value), whole.start <= part.start, part.end <= whole.end
  require is_part(part_value, value, part.start - whole.start, part.size())
  claim target.holds(part, part_value)
}
