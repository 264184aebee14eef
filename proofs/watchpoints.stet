// The terms and lemmas that the watcher's claims need only among themselves.

part of watchpoints

spec fn Watcher.has_same_watches(self, other: Watcher<T>) -> Bool {
  identical(@states, other.states)
    and identical(@seen_writes, other.seen_writes)
    and identical(@traps.tree, other.traps.tree)
    and @last_id == other.last_id
}

// Whether only the watches' counts and skips have changed, and skips have only been used up.
spec fn Watcher.has_same_settings(self, before: Watcher<T>) -> Bool {
  keeps_settings(@states, before.states)
    and identical(@traps.tree, before.traps.tree)
    and @last_id == before.last_id
}

spec fn keeps_settings(now: Map<WatchId, WatchState>, before: Map<WatchId, WatchState>) -> Bool {
  every id: WatchId {
    if before.get(id) is some(was) {
      now.get(id) is some(state)
        and state.range == was.range
        and state.is_on == was.is_on
        and state.condition == was.condition
        and state.skips <= was.skips
    } else {
      now.get(id) is none
    }
  }
}

// Whether nothing has written to a plain watch.
spec fn Watcher.is_quiet_since(self, before: Watcher<T>) -> Bool {
  before.target.writes().is_prefix_of(@target.writes()) and every address: Int {
    if before.watches_plainly(address) { @target.has_left_alone(address, before.target) }
  }
}

// Whether this is the only write since `before`, and every watch has dealt with it.
spec fn Watcher.has_judged(self, write: Write, hits: [Hit], before: Watcher<T>) -> Bool {
  seen = SeenWrite { write, before: before.target, after: @target }
  @target.has_made(write, before.target)
    and identical(@seen_writes, before.seen_writes + [seen])
    and is_oldest_first(hits)
    and are_true_hits(hits, before.states, seen)
    and every id: WatchId { is_judged(id, before.states, @states, seen, hits) }
}

spec fn are_true_hits<T: Target + Owned>(
  hits: [Hit],
  states: Map<WatchId, WatchState>,
  seen: SeenWrite<T>,
) -> Bool {
  every hit in hits {
    states.get(hit.watch) is some(state) and describes(hit, state.range, seen)
  }
}

spec fn is_judged<T: Target + Owned>(
  id: WatchId,
  before: Map<WatchId, WatchState>,
  after: Map<WatchId, WatchState>,
  seen: SeenWrite<T>,
  hits: [Hit],
) -> Bool {
  if before.get(id) is some(was) {
    has_counted(after.get(id), was, Int(counts(was, seen)))
      and has_hit(hits, id) == (counts(was, seen) and was.skips == 0)
  }
}

// What a run claims of plain watches when it stops for this write.
spec fn Watcher.is_right_stop(self, hits: [Hit], write: Write, before: Watcher<T>) -> Bool {
  @has_missed_nothing(before, @target.writes().size - 1)
    and @are_right_hits(hits, write, before)
    and every address: Int {
      if before.watches_plainly(address)
          and @target.byte_at(address) != before.target.byte_at(address) {
        any hit in hits { hit.range.has(address) }
      }
    }
}

proof fn plain_watches_report<T: Target + Owned>(
  start: Watcher<T>,
  trapped: Watcher<T>,
  now: Watcher<T>,
  write: Write,
  hits: [Hit],
) {
  require trapped.has_same_settings(start), trapped.is_quiet_since(start)
  require now.has_judged(write, hits, trapped)
  claim if hits.is_empty() {
    now.is_quiet_since(start)
  } else {
    now.is_right_stop(hits, write, start)
  }

  prove every id: WatchId {
    if start.state(id) is some(state) and state.is_plain() and state.range.overlaps(write.range) {
      has_hit(hits, id)
    }
  }
}

proof fn sees_one_more<T: Target + Owned>(
  start: Watcher<T>,
  trapped: Watcher<T>,
  now: Watcher<T>,
  write: Write,
) {
  require trapped.has_seen_every_write(start), now.target.has_made(write, trapped.target)
  require identical(
    now.seen_writes,
    trapped.seen_writes + [SeenWrite { write, before: trapped.target, after: now.target }],
  )
  claim now.has_seen_every_write(start)
}

proof fn counts_one_more<T: Target + Owned>(
  start: Watcher<T>,
  trapped: Watcher<T>,
  now: Watcher<T>,
  write: Write,
  hits: [Hit],
) {
  require trapped.has_same_settings(start), now.has_judged(write, hits, trapped)
  require trapped.has_counted_by_hand(start), start.is_no_hit_due(trapped.seen_writes)
  claim now.has_counted_by_hand(start)
  claim if hits.is_empty() {
    start.is_no_hit_due(now.seen_writes)
  } else {
    now.are_hits_by_hand(hits, start)
  }
}

proof fn by_hand_swallows_nothing<T: Target + Owned>(
  start: Watcher<T>,
  now: Watcher<T>,
  stop: Stop,
) {
  require now.has_counted_by_hand(start)
  require if stop is :hits(hits) {
    now.are_hits_by_hand(hits, start)
  } else {
    start.is_no_hit_due(now.seen_writes)
  }

  claim now.has_swallowed_nothing(stop, start)

  // Only the last write can have been counted with no skip left.
  prove every state: WatchState {
    if now.seen_writes.size > 0 {
      tally(state, now.seen_writes) <= tally(state, now.seen_writes[..now.seen_writes.size - 1]) + 1
    }
  }
}

proof fn tree_has_the_watches<T: Target + Owned>(watcher: Watcher<T>) {
  claim every address: Int {
    watcher.watches(address) == watcher.traps.tree.covers(address)
  }

  prove every id: WatchId {
    if watcher.state(id) is some(state) and state.is_on {
      watcher.traps.tree.has(Entry { id: Int(id), range: state.range })
    }
  }
}

// Whether a hit's values are put together from the write's, and from what the watch holds now.
spec fn is_cut_from<T: Target + Owned>(
  hit: Hit,
  range: Range,
  write: Write,
  before: u64,
  after: u64,
  target: T,
) -> Bool {
  hit.instruction == write.instruction
    and hit.range.start == max(range.start, write.range.start)
    and hit.range.end == min(range.end, write.range.end)
    and is_part(hit.old_value, before, hit.range.start - write.range.start, hit.range.size())
    and is_part(hit.new_value, after, hit.range.start - write.range.start, hit.range.size())
    and if hit.whole is some(whole) {
      range.size() <= 8
        and target.holds(range, whole.new_value)
        and is_spliced(
          whole.old_value,
          whole.new_value,
          hit.range.start - range.start,
          hit.range.size(),
          hit.old_value,
        )
    } else {
      range.size() > 8
    }
}

proof fn hit_is_true<T: Target + Owned>(
  hit: Hit,
  range: Range,
  seen: SeenWrite<T>,
  before: u64,
  after: u64,
) {
  require is_cut_from(hit, range, seen.write, before, after, seen.after)
  require seen.before.holds(seen.write.range, before), seen.after.holds(seen.write.range, after)
  require seen.after.has_made(seen.write, seen.before)
  claim describes(hit, range, seen)

  // A part of the write's number is the number in that part of its bytes, both before and after.
  holds_part(seen.before, seen.write.range, before, hit.range, hit.old_value)
  holds_part(seen.after, seen.write.range, after, hit.range, hit.new_value)
}

proof fn hit_shows_changes<T: Target + Owned>(hit: Hit, range: Range, seen: SeenWrite<T>) {
  require describes(hit, range, seen), seen.after.has_made(seen.write, seen.before)
  claim (hit.old_value != hit.new_value) == differs(range, seen.before, seen.after)

  // Each value is just its bytes, so the two are equal when those are.
  holds_number(seen.before, hit.range, hit.old_value)
  holds_number(seen.after, hit.range, hit.new_value)
}

proof fn holds_number<T: Target + Owned>(target: T, range: SmallRange, value: u64) {
  require target.holds(range, value)
  claim value == number_in(range, target), value < condition.value_count(range.size())
}

proof fn holds_part<T: Target + Owned>(
  target: T,
  whole: SmallRange,
  value: u64,
  part: SmallRange,
  part_value: u64,
) {
  require target.holds(whole, value), whole.start <= part.start, part.end <= whole.end
  require is_part(part_value, value, part.start - whole.start, part.size())
  claim target.holds(part, part_value)
}
