// Judges a write to watched bytes: which watches count it, which report it, and with what values.

part of watchpoints

// Lets a write to watched bytes happen, and returns a hit for each watch that reports it.
fn Watcher.judge_write(edit self, write: Write) -> List<Hit> {
  spec is_sound = (old self).is_armed() and (old @target).next_write() == write
  claim @has_same_settings(old self)
  claim if is_sound { @is_armed() and @has_judged(write, result, old self) }

  before = @target.peek(write.range)
  @target.step_over()
  after = @target.peek(write.range)
  spec seen = SeenWrite { write, before: old @target, after: @target }
  @seen_writes = proof_only(@seen_writes + [seen])

  @find_watches(write.range)
  prove every id: WatchId {
    if @state(id) is some(state) and state.is_on {
      @traps.tree.has(Entry { id: Int(id), range: state.range })
    }
  }

  prove every id: WatchId {
    if @state(id) is some(state) and state.is_on and state.range.overlaps(write.range) {
      @found.has(Entry { id: Int(id), range: state.range })
    }
  }

  prove every entry in @found {
    @state(WatchId(entry.id)) is some(state)
      and state.is_on
      and state.range == entry.range
      and entry.range.overlaps(write.range)
  }

  var hits = List<Hit>()
  for done, entry in @found {
    invariant keeps_settings(@states, old @states)
    invariant is_oldest_first(hits)
    invariant every hit in hits {
      every i in done..@found.size { Int(hit.watch) < @found[i].id }
    }

    invariant every i in done..@found.size {
      @states.get(WatchId(@found[i].id)) == (old @states).get(WatchId(@found[i].id))
    }

    invariant if is_sound { are_true_hits(hits, old @states, seen) }
    invariant if is_sound {
      every id: WatchId {
        is_judged(id, old @states, @states, seen, hits)
          or any i in done..@found.size { @found[i].id == Int(id) }
      }
    }

    hit = hit_on(entry, write, before, after, @target)
    prove if is_sound { describes(hit, entry.range, seen) } by {
      hit_is_true(hit, entry.range, seen, before, after)
    }

    edit state = @states[hit.watch]
    is_met = state.is_met_by(hit)
    prove if is_sound { is_met == counts(state, seen) } by {
      hit_shows_changes(hit, entry.range, seen)
      if hit.whole is some(whole) { holds_number(seen.after, entry.range, whole.new_value) }
    }

    if is_met and state.count_write() { hits.push(hit) }
  }

  hits
}

// Whether the write that a hit describes meets this watch's condition.
fn WatchState.is_met_by(self, hit: Hit) -> Bool {
  if @condition.changes_only and hit.old_value == hit.new_value { return false }
  comparison = @condition.comparison else return true
  whole = hit.whole else panic("only a watch with a whole value is given a comparison")
  comparison.is_met_by(whole.new_value, @range.size())
}

// Counts a write to this watch, and returns whether it's reported.
fn WatchState.count_write(edit self) -> Bool {
  @count += 1
  if @skips == 0 { return true }
  @skips -= 1
  false
}

// Describes what a write has just done to one watch. The write's bytes held `before`, and now hold
// `after`.
fn hit_on<T: Target + Owned>(
  entry: Entry,
  write: Write,
  before: u64,
  after: u64,
  target: T,
) -> Hit {
  claim result.watch == WatchId(entry.id)
  claim if T.is_proved {
    is_cut_from(result, entry.range, write, before, after, target)
  }

  range = write.range.intersection(entry.range)
  old_value = bytes_of(before, range.start - write.range.start, range.size())
  new_value = bytes_of(after, range.start - write.range.start, range.size())
  whole = SmallRange.of(entry.range).map(all => {
    now = target.peek(all)
    WholeValue {
      old_value: with_bytes(now, range.start - all.start, range.size(), old_value),
      new_value: now,
    }
  })

  Hit {
    watch: WatchId(entry.id),
    instruction: write.instruction,
    range,
    old_value,
    new_value,
    whole,
  }
}

// Sets `found` to the watches that are on and overlap a range, oldest first.
fn Watcher.find_watches(edit self, range: Range) {
  claim identical(self, Watcher { ..old self, found: @found })
  claim every entry: Entry {
    @found.has(entry) == (@traps.tree.has(entry) and entry.range.overlaps(range))
  }

  claim every j in 0..@found.size {
    every i in 0..j { @found[i].id < @found[j].id }
  }

  @found.clear()
  @traps.tree.add_overlapping(range, edit @found)
  if @found.size > 1 { @found.sort_by(entry => entry.id) }

  prove every j in 0..@found.size {
    every i in 0..j { @found[i] != @found[j] }
  }
}
