// Watches any number of memory ranges on a machine that has only four watch registers.
//
// The registers and the page traps only decide which writes are looked at, and between them they
// always cover every watched byte, which is a byte of a watch that's on. What's reported and
// counted comes from the watches alone, so it can't depend on where the registers are.
//
// This file has the types and calls that a debugger uses. traps.stet keeps the machine's traps in
// step with the watches, judging.stet turns a watched write into hits, and rounds.stet counts the
// needless traps. The other parts only serve the claims.

pub module

part judging, rounds, claim_terms, by_hand, lost_writes, proofs/watchpoints, proofs/lost_writes

import ./condition { Condition, WholeSize }
import ./hardware { Fault, MemorySize, Range, SmallRange, Target, Write }
import ./little_endian { bytes_of, is_part, is_spliced, with_bytes }
import ./machine { Machine, Register }
import ./range_tree { Entry }
import ./traps { Traps }

// A watcher numbers its watches from 1, and never uses a number twice.
pub type WatchId = distinct Int

// One write to one watch. The range is the bytes that the two share, and the values are the
// little-endian numbers in those bytes. They're equal if the write stored what was already there.
pub data Hit {
  watch: WatchId,
  instruction: Int,
  range: SmallRange,
  old_value: u64,
  new_value: u64,

  // This is none if the watch has over 8 bytes.
  whole: WholeValue? = none,
}

// The little-endian number in all of a watch's bytes, just before a write and just after it.
pub data WholeValue { old_value: u64, new_value: u64 }

// A watch's bytes and settings, and how many writes it has counted.
pub data WatchState {
  range: Range,
  is_on: Bool = true,
  condition: Condition = Condition {},

  // How many more writes will be counted without being reported.
  skips: Count = 0,
  count: Count = 0,
}

pub type Count = Int where it >= 0

// Why the program stopped. After `hits`, the write is complete. They all come from that one write,
// and are in the order that their watches were added.
pub type Stop = hits(List<Hit>) | halted | faulted(Fault) | out_of_steps

pub type BadRange = empty | outside_memory

BadRange is Shown {
  fn text(self) -> Text {
    match self {
      :empty => "a watch needs at least one byte"
      :outside_memory => "a watch has to be wholly inside the machine's memory"
    }
  }
}

// Why a watch couldn't be read, changed or moved.
pub type Refusal = no_such_watch | too_large_to_compare | number_does_not_fit | negative_skips

Refusal is Shown {
  fn text(self) -> Text {
    match self {
      :no_such_watch => "no watch has that id, or it has been removed"
      :too_large_to_compare => "a comparison needs a watch of at most 8 bytes"
      :number_does_not_fit => "the watch's bytes can't hold that number"
      :negative_skips => "the number of skips can't be negative"
    }
  }
}

pub type BadPoke = bad_size | outside_memory

BadPoke is Shown {
  fn text(self) -> Text {
    match self {
      :bad_size => "a poke has to be of 1 to 8 bytes"
      :outside_memory => "a poke has to be wholly inside the machine's memory"
    }
  }
}

pub data WrongMemorySize { expected: MemorySize, found: MemorySize }

WrongMemorySize is Shown {
  fn text(self) -> Text {
    "the saved machine has {@found} bytes of memory, and not {@expected}"
  }
}

// A trap is needless if its write touched no watched byte. `moves` counts the times that needless
// traps made a page win registers, and has nothing to do with move_watch.
pub data Stats { traps: Int = 0, needless_traps: Int = 0, moves: Int = 0 }

// How many needless traps it takes for the watcher to reconsider where the registers are.
pub type RoundSize = Int where 1 <= it < 1 << 32

pub type Watcher<T: Target + Owned> {
  // A debugger can read and copy this. Running it or setting its traps would lose hits, so it can
  // only be changed through this module.
  pub readonly target: T,
  pub readonly stats: Stats = Stats {},
  states: Map<WatchId, WatchState> = Map(),
  last_id: Int = 0,
  traps: Traps,
  traps_per_round: RoundSize,
  traps_this_round: Int = 0,

  // This moves with the step count if that jumps between runs, so that the round keeps its length.
  round_start_step: Int,

  // The watches of the latest watched write. It's kept so that each doesn't allocate another list.
  found: List<Entry> = [],

  // The latest run's writes to watched bytes, reported or not.
  seen_writes: ProofOnly<List<SeenWrite<T>>> = proof_only([]),
}
  // The tree has just the watches that are on, and no watch has an id that's yet to be given out.
  claim every entry: Entry {
    @traps.tree.has(entry)
      == (@states.get(WatchId(entry.id)) is some(state)
        and state.is_on
        and state.range == entry.range)
  }
  claim every id: WatchId { Int(id) <= @last_id or not @states.has(id) }

  // No watch is left with a comparison that a run couldn't judge at its size.
  claim every id: WatchId {
    if @states.get(id) is some(state) { state.condition.suits(state.range.size()) }
  }

  // Whatever else a caller does, every watched byte goes on trapping.
  claim every pub method except [edit_target_bypassing_watcher] {
    if (old self).is_armed() { @is_armed() }
  }

// Takes over a machine's watch registers and page traps, and clears them. Shorter rounds follow a
// program's changes sooner, but judge its pages on less evidence. They never affect the hits.
pub fn Watcher.new(take target: T, traps_per_round: RoundSize = 256) -> Watcher<T> {
  claim if T.is_proved { result.is_armed() }
  claim every id: WatchId { result.range_of(id) is none }

  // With nothing watched, nothing traps, whatever the machine was used for before.
  claim if T.is_proved {
    result.target.has_same_data(old target)
      and every address in 0..(old target).memory_size() { not result.target.traps_byte(address) }
  }

  round_start_step = target.step_count()
  traps = Traps.new(edit target)
  Watcher { target, traps, traps_per_round, round_start_step }
}

// Starts watching `size` bytes. They may have any alignment, and may overlap other watches.
pub fn Watcher.watch(edit self, start: Int, size: Int) -> WatchId fails BadRange {
  claim fails == (size <= 0 or start < 0 or start + size > (old @target).memory_size())
  claim if fails { identical(self, old self) }
  claim if succeeds { Int(result) == old @last_id + 1 and @last_id == Int(result) }
  claim if succeeds {
    (old self).state(result) is none and @has_only_changed(result, old self)
  }

  claim if succeeds {
    @state(result) is some(state)
      and state.range.start == start
      and state.range.size() == size
      and state.is_plain()
      and state.count == 0
  }

  claim if (old self).is_armed() { @is_armed() and @target.has_same_data(old @target) }

  range = @range_in_memory(start, size)
  @last_id += 1
  @states[WatchId(@last_id)] = WatchState { range }
  @traps.change_watch(edit @target, @last_id, from: none, to: range)
  WatchId(@last_id)
}

fn Watcher.range_in_memory(self, start: Int, size: Int) -> Range fails BadRange {
  if size <= 0 { fail :empty }
  if start < 0 or start > @target.memory_size() - size { fail :outside_memory }
  Range { start, end: start + size }
}

// Ends a watch. Returns false if there's no such watch.
pub fn Watcher.unwatch(edit self, id: WatchId) -> ignorable Bool {
  claim result == ((old self).state(id) is not none), @state(id) is none
  claim @last_id == old @last_id, @has_only_changed(id, old self)
  claim if (old self).is_armed() { @is_armed() and @target.has_same_data(old @target) }

  state = @states.swap_remove(id) else return false
  if state.is_on {
    @traps.change_watch(edit @target, Int(id), from: state.range, to: none)
  }

  true
}

// Returns a watch's bytes, or none if there's no such watch.
pub fn Watcher.range_of(self, id: WatchId) -> Range? {
  claim result == @state(id)?.range

  @states.get(id)?.range
}

pub fn Watcher.state_of(self, id: WatchId) -> WatchState fails Refusal {
  claim if @state(id) is some(state) { succeeds and result == state } else { fails }

  @states.get(id) else fail :no_such_watch
}

// Switches a watch on or off. One that's off keeps its id, settings and count, but traps and
// registers treat it as removed.
pub fn Watcher.set_on(edit self, id: WatchId, is_on: Bool) fails Refusal {
  claim fails == ((old self).state(id) is none)
  claim if fails or (old self).state(id)?.is_on == is_on { identical(self, old self) }
  claim if (old self).state(id) is some(was) { @state(id) == WatchState { ..was, is_on } }
  claim @has_only_changed(id, old self), @last_id == old @last_id
  claim if (old self).is_armed() { @is_armed() and @target.has_same_data(old @target) }

  state = @state_of(id)
  if state.is_on == is_on { return }

  @states[id].is_on = is_on
  if is_on {
    @traps.change_watch(edit @target, Int(id), from: none, to: state.range)
  } else {
    @traps.change_watch(edit @target, Int(id), from: state.range, to: none)
  }
}

// Gives a watch other bytes, and keeps its id, settings and count. It's refused if `watch` would
// refuse those bytes, or if set_condition would refuse the watch's condition at their size.
pub fn Watcher.move_watch(edit self, id: WatchId, start: Int, size: Int) fails Refusal | BadRange {
  spec before = old self
  claim succeeds
    == (before.state(id) is some(was)
      and size > 0
      and start >= 0
      and start + size <= before.target.memory_size()
      and was.condition.suits(size))

  // It's the same watch, with the new bytes. Its id is also its place in the order of hits.
  claim if succeeds and before.state(id) is some(was) {
    @state(id) is some(now)
      and now.range.start == start
      and now.range.size() == size
      and now == WatchState { ..was, range: now.range }
  }

  claim @has_only_changed(id, before), @last_id == before.last_id, @stats == before.stats
  claim if before.is_armed() { @is_armed() and @target.has_same_data(before.target) }
  claim if fails or @state(id) == before.state(id) { identical(self, before) }
  claim if before.state(id) is some(was) and not was.is_on {
    identical(self, Watcher { ..before, states: @states })
  }

  state = @state_of(id)
  range = @range_in_memory(start, size)
  check_condition(state.condition, range)
  if range == state.range { return }

  @states[id].range = range
  if state.is_on {
    @traps.change_watch(edit @target, Int(id), from: state.range, to: range)
  }
}

// Replaces a watch's condition, and leaves its count and skips alone. `Condition {}` clears it.
pub fn Watcher.set_condition(edit self, id: WatchId, condition: Condition) fails Refusal {
  claim succeeds == ((old self).state(id) is some(was) and condition.suits(was.range.size()))
  claim if fails { identical(self, old self) }
  claim if succeeds and (old self).state(id) is some(was) {
    @state(id) == WatchState { ..was, condition }
  }

  claim @has_only_changed(id, old self), identical(self, Watcher { ..old self, states: @states })

  edit state = @states.get(id) else fail :no_such_watch
  check_condition(condition, state.range)
  state.condition = condition
}

// Refuses a condition that a watch with these bytes can't have.
fn check_condition(condition: Condition, range: Range) fails Refusal {
  comparison = condition.comparison else return
  size = WholeSize.of(range.size()) else fail :too_large_to_compare
  if not comparison.number.fits(size) { fail :number_does_not_fit }
}

// Has a watch count its next `skips` writes without reporting them. This replaces any skips left.
pub fn Watcher.set_skips(edit self, id: WatchId, skips: Int) fails Refusal {
  claim fails == ((old self).state(id) is none or skips < 0)
  claim if fails { identical(self, old self) }
  claim if skips >= 0 and (old self).state(id) is some(was) {
    @state(id) == WatchState { ..was, skips }
  }

  claim @has_only_changed(id, old self), identical(self, Watcher { ..old self, states: @states })

  edit state = @states.get(id) else fail :no_such_watch
  state.skips = Count.of(skips) else fail :negative_skips
}

// Goes back, or forward, to a saved machine, whatever watch registers and page traps that has. The
// watches and the stats stay as they are.
pub fn Watcher.restore(edit self, take saved: T) fails WrongMemorySize {
  claim fails == ((old saved).memory_size() != (old @target).memory_size())
  claim if fails { identical(self, old self) }
  claim every id: WatchId { @state(id) == (old self).state(id) }
  claim @last_id == old @last_id, @stats == old @stats
  claim if T.is_proved and succeeds { @target.has_same_data(old saved) }

  (expected, found) = (@target.memory_size(), saved.memory_size())
  if found != expected { fail WrongMemorySize { expected, found } }

  steps = @steps_this_round()
  @target = saved
  @round_start_step = @target.step_count() - steps
  @traps.arm(edit @target)
}

// Stores the low `size` bytes of a value in the machine's memory. This is never a hit.
pub fn poke(edit watcher: Watcher<Machine>, start: Int, size: Int, value: u64) fails BadPoke {
  spec before = old watcher

  // The start and the size may be whatever the debugger's user typed.
  claim never panics
  claim if size < 1 or size > 8 {
    fails BadPoke.bad_size
  } else if start < 0 or start + size > before.target.memory.size {
    fails BadPoke.outside_memory
  } else {
    succeeds
  }

  claim if fails { identical(watcher, before) }
  claim every id: WatchId { watcher.state(id) == before.state(id) }
  claim if succeeds {
    every address: Int {
      watcher.target.byte_at(address)
        == if start <= address < start + size {
          u8.wrap(value >> (8 * (address - start)))
        } else {
          before.target.byte_at(address)
        }
    }
  }

  if size < 1 or size > hardware.word_size { fail :bad_size }
  if start < 0 or start > watcher.target.memory.size - size { fail :outside_memory }
  watcher.target.poke(Range { start, end: start + size }, value)
}

pub fn set_register(edit watcher: Watcher<Machine>, register: Register, value: u64) {
  watcher.target.registers[register] = value
}

pub fn set_pc(edit watcher: Watcher<Machine>, pc: Size) { watcher.target.pc = pc }

// Lets the author of another emulator change its state between runs. Nothing stops `change` from
// going around the watcher: if it runs the machine, sets its traps, resizes its memory or replaces
// it, hits can be lost without warning. To replace the machine, call `restore` instead. The
// package's own Machine never needs this.
pub fn Watcher.edit_target_bypassing_watcher(edit self, change: fn(edit T)) {
  steps = @steps_this_round()
  change(edit @target)
  @round_start_step = @target.step_count() - steps
}

// Runs the program until a watch reports a write, or it ends or has taken `max_steps` more steps. A
// hit may come partway through an instruction, and the next run then goes on from there.
pub fn Watcher.run(edit self, max_steps: Int = Int.max_value()) -> Stop {
  spec before = old self
  claim every id: WatchId { @range_of(id) == before.range_of(id) }, @last_id == before.last_id
  claim if before.is_armed() {
    @is_armed() and before.target.writes().is_prefix_of(@target.writes())
  }

  // Each watch's count, skips and hits are what a user would get by hand.
  claim if before.is_armed() { @has_stopped_by_hand(result, before) }

  // It follows that no write goes missing, whatever the conditions mean.
  claim if before.is_armed() { @has_lost_no_write(result, before) } by {
    by_hand_loses_no_write(before, self, result)
  }

  // It only ends a run early for a hit.
  claim if T.is_proved and result is :halted { @target.ending() == :halted }
  claim if T.is_proved and result is :faulted(fault) { @target.ending() == :faulted(fault) }
  claim if T.is_proved and result is :out_of_steps {
    @target.step_count() >= min(before.target.step_count() + max_steps, Int.max_value())
  }

  step_limit = @target.step_count().saturating_add(max_steps)
  @seen_writes = proof_only([])
  proof tree_has_the_watches(before)
  loop {
    invariant if before.is_armed() { @is_armed() and @is_as_by_hand([], before) }
    invariant if before.is_armed() { before.target.writes().is_prefix_of(@target.writes()) }

    match @target.resume(step_limit) {
      :trapped(write) => {
        @stats.traps += 1
        if @traps.coverage.has_any(write.range) {
          spec trapped = self
          hits = @judge_write(write)
          prove if before.is_armed() { @is_as_by_hand(hits, before) } by {
            one_more_write(before, trapped, self, write, hits)
          }

          if not hits.is_empty() { return :hits(hits) }
        } else {
          @target.step_over()
          @count_needless_trap(write.range)
        }
      }
      :halted => return :halted
      :faulted(fault) => return :faulted(fault)
      :out_of_steps => return :out_of_steps
    }
  }
}
