// Watches any number of memory ranges on a machine that has only four watch registers.
//
// The registers and the page traps only decide which writes are looked at, and between them they
// always cover every watched byte, which is a byte of a watch that's on. What's reported and
// counted comes from the watches alone, so it can't depend on where the registers are.

pub module

part by_hand, proofs/watchpoints

import ./condition { Condition, WholeSize }
import ./coverage { Coverage }
import ./hardware {
  Fault, MemorySize, PageNumber, Range, SmallRange, Span, Target, Write, page_size,
}
import ./machine { Machine, Register }
import ./planner { Planner }
import ./range_tree { Entry, RangeTree }

// A watcher numbers its watches from 1, and never uses a number twice.
pub type WatchId = distinct Int

// One write to one watch. The range is the bytes that the two share, and the values are the
// little-endian numbers in those bytes. They're equal if the write stored what was already there.
pub data Hit {
  watch: WatchId,
  instruction: Int,
  range: SmallRange,
  old_value: u64,
  new_value: u64,

  // This is none if the watch has over 8 bytes.
  whole: WholeValue? = none,
}

// The little-endian number in all of a watch's bytes, just before a write and just after it.
pub data WholeValue { old_value: u64, new_value: u64 }

// A watch's bytes and settings, and how many writes it has counted.
pub data WatchState {
  range: Range,
  is_on: Bool = true,
  condition: Condition = Condition {},

  // How many more writes will be counted without being reported.
  skips: Count = 0,
  count: Count = 0,
}

pub type Count = Int where it >= 0

// Why the program stopped. After `hits`, the write is complete. They all come from that one write,
// and are in the order that their watches were added.
pub type Stop = hits(List<Hit>) | halted | faulted(Fault) | out_of_steps

pub type BadRange = empty | outside_memory

BadRange is Shown {
  fn text(self) -> Text {
    match self {
      :empty => "a watch needs at least one byte"
      :outside_memory => "a watch has to be wholly inside the machine's memory"
    }
  }
}

// Why a watch couldn't be read, changed or moved.
pub type Refusal = no_such_watch | too_large_to_compare | number_does_not_fit | negative_skips

Refusal is Shown {
  fn text(self) -> Text {
    match self {
      :no_such_watch => "no watch has that id, or it has been removed"
      :too_large_to_compare => "a comparison needs a watch of at most 8 bytes"
      :number_does_not_fit => "the watch's bytes can't hold that number"
      :negative_skips => "the number of skips can't be negative"
    }
  }
}

pub type BadPoke = bad_size | outside_memory

BadPoke is Shown {
  fn text(self) -> Text {
    match self {
      :bad_size => "a poke has to be of 1 to 8 bytes"
      :outside_memory => "a poke has to be wholly inside the machine's memory"
    }
  }
}

pub data WrongMemorySize { expected: MemorySize, found: MemorySize }

WrongMemorySize is Shown {
  fn text(self) -> Text {
    "the saved machine has {@found} bytes of memory, and not {@expected}"
  }
}

// A trap is needless if its write touched no watched byte. `moves` counts the times that needless
// traps made a page win registers.
pub data Stats { traps: Int = 0, needless_traps: Int = 0, moves: Int = 0 }

// How many needless traps it takes for the watcher to reconsider where the registers are.
pub type RoundSize = Int where 1 <= it < 1 << 32

pub type Watcher<T: Target + Owned> {
  // A debugger can read and copy this. Running it or setting its traps would lose hits, so it can
  // only be changed through this module.
  pub readonly target: T,
  pub readonly stats: Stats = Stats {},
  states: Map<WatchId, WatchState> = Map(),
  last_id: Int = 0,
  tree: RangeTree,
  coverage: Coverage,
  planner: Planner,

  // The pages that the machine's registers cover now, and whose traps are lifted.
  installed: List<PageNumber> = [],

  // What those registers hold.
  spans: List<Span> = [],
  traps_per_round: RoundSize,
  traps_this_round: Int = 0,

  // This moves with the step count if that jumps between runs, so that the round keeps its length.
  round_start_step: Int,

  // The watches of the latest watched write. It's kept so that each doesn't allocate another list.
  found: List<Entry> = [],

  // The latest run's writes to watched bytes, reported or not.
  seen_writes: ProofOnly<List<SeenWrite<T>>> = proof_only([]),
}
  // The tree has just the watches that are on, and no watch has an id that's yet to be given out.
  claim every entry: Entry {
    @tree.has(entry)
      == (@states.get(WatchId(entry.id)) is some(state)
        and state.is_on
        and state.range == entry.range)
  }
  claim every id: WatchId { Int(id) <= @last_id or not @states.has(id) }

  // No watch is left with a comparison that a run couldn't judge at its size.
  claim every id: WatchId {
    if @states.get(id) is some(state) { state.condition.suits(state.range.size()) }
  }

  // The planner knows how many registers each page would take.
  claim every page: PageNumber { knows_need(@planner, @coverage, page) }

  // Whatever else a caller does, every watched byte goes on trapping.
  claim every pub method except [edit_target_bypassing_watcher] {
    if (old self).is_armed() { @is_armed() }
  }

// What state_of returns, or none where it fails.
pub spec fn Watcher.state(self, id: WatchId) -> WatchState? { @states.get(id) }

// Whether all the watches but this one are as they were.
pub spec fn Watcher.has_only_changed(self, id: WatchId, before: Watcher<T>) -> Bool {
  every other: WatchId { other == id or @state(other) == before.state(other) }
}

// Whether any watch that reports every write has this byte.
pub spec fn Watcher.watches_plainly(self, address: Int) -> Bool {
  any id: WatchId {
    @state(id) is some(state) and state.is_plain() and state.range.has(address)
  }
}

// Whether any watch that's on has this byte.
pub spec fn Watcher.watches(self, address: Int) -> Bool {
  any id: WatchId {
    @state(id) is some(state) and state.is_on and state.range.has(address)
  }
}

// Whether every watched byte is in a register's span or on a trapped page. This can't be a claim on
// the type, since edit_target_bypassing_watcher can break it.
pub spec fn Watcher.is_armed(self) -> Bool { T.is_proved and @is_bitmap_right() and @is_trapping() }

pub proof fn armed_means_trapped<T: Target + Owned>(watcher: Watcher<T>, address: Int) {
  require watcher.is_armed(), watcher.watches(address)
  claim watcher.target.traps_byte(address)

  tree_has_the_watches(watcher)
}

// Takes over a machine's watch registers and page traps, and clears them. Shorter rounds follow a
// program's changes sooner, but judge its pages on less evidence. They never affect the hits.
pub fn Watcher.new(take target: T, traps_per_round: RoundSize = 256) -> Watcher<T> {
  claim if T.is_proved { result.is_armed() }
  claim every id: WatchId { result.range_of(id) is none }

  // With nothing watched, nothing traps, whatever the machine was used for before.
  claim if T.is_proved {
    result.target.has_same_data(old target)
      and every address in 0..(old target).memory_size() { not result.target.traps_byte(address) }
  }

  (size, round_start_step) = (target.memory_size(), target.step_count())
  clear_traps(edit target, size)
  Watcher {
    target,
    tree: RangeTree.new(),
    coverage: Coverage.new(size),
    planner: Planner.new(size),
    traps_per_round,
    round_start_step,
  }
}

fn clear_traps<T: Target + Owned>(edit target: T, memory_size: MemorySize) {
  claim if T.is_proved {
    target.has_same_data(old target)
      and every address in 0..memory_size { not target.traps_byte(address) }
  }

  for page in 0..hardware.page_count(memory_size) {
    invariant if T.is_proved {
      target.has_same_data(old target) and every done in 0..page { not target.traps_page(done) }
    }

    target.set_page_trap(page, false)
  }

  load_registers(edit target, [])
}

// Starts watching `size` bytes. They may have any alignment, and may overlap other watches.
pub fn Watcher.watch(edit self, start: Int, size: Int) -> WatchId fails BadRange {
  claim fails == (size <= 0 or start < 0 or start + size > (old @target).memory_size())
  claim if fails { identical(self, old self) }
  claim if succeeds { Int(result) == old @last_id + 1 and @last_id == Int(result) }
  claim if succeeds {
    (old self).range_of(result) is none
      and @range_of(result) is some(range)
      and range.start == start
      and range.size() == size
      and every other: WatchId {
        other == result or @range_of(other) == (old self).range_of(other)
      }
  }

  claim if succeeds {
    @state(result) is some(state) and state.is_plain() and state.count == 0
  }

  claim if succeeds { @has_only_changed(result, old self) }
  claim if (old self).is_armed() { @is_armed() and @target.has_same_data(old @target) }

  range = @range_in_memory(start, size)
  @last_id += 1
  @cover_gaps(range, is_watched: true)
  @install_plan()
  @tree.insert(Entry { id: @last_id, range })
  @states[WatchId(@last_id)] = WatchState { range }
  prove every address: Int {
    @tree.covers(address) == (range.has(address) or (old @tree).covers(address))
  }

  WatchId(@last_id)
}

fn Watcher.range_in_memory(self, start: Int, size: Int) -> Range fails BadRange {
  if size <= 0 { fail :empty }
  if start < 0 or start > @target.memory_size() - size { fail :outside_memory }
  Range { start, end: start + size }
}

// Ends a watch. Returns false if there's no such watch.
pub fn Watcher.unwatch(edit self, id: WatchId) -> ignorable Bool {
  claim result == ((old self).range_of(id) is not none), @range_of(id) is none
  claim @last_id == old @last_id, @has_only_changed(id, old self)
  claim every other: WatchId {
    other == id or @range_of(other) == (old self).range_of(other)
  }

  claim if (old self).is_armed() { @is_armed() and @target.has_same_data(old @target) }

  state = @states.swap_remove(id) else return false
  if state.is_on {
    @tree.remove(Entry { id: Int(id), range: state.range })
    _ = @uncover_inward(state.range)
    @install_plan()
  }

  true
}

// Returns a watch's bytes, or none if there's no such watch.
pub fn Watcher.range_of(self, id: WatchId) -> Range? { @states.get(id)?.range }

pub fn Watcher.state_of(self, id: WatchId) -> WatchState fails Refusal {
  claim if @state(id) is some(state) { succeeds and result == state } else { fails }

  @states.get(id) else fail :no_such_watch
}

// Switches a watch on or off. One that's off keeps its id, settings and count, but traps and
// registers treat it as removed.
pub fn Watcher.set_on(edit self, id: WatchId, is_on: Bool) fails Refusal {
  claim fails == ((old self).state(id) is none)
  claim if fails or (old self).state(id)?.is_on == is_on { identical(self, old self) }
  claim if (old self).state(id) is some(was) { @state(id) == WatchState { ..was, is_on } }
  claim @has_only_changed(id, old self), @last_id == old @last_id
  claim if (old self).is_armed() { @is_armed() and @target.has_same_data(old @target) }

  state = @state_of(id)
  if state.is_on == is_on { return }

  entry = Entry { id: Int(id), range: state.range }
  if is_on {
    @cover_gaps(entry.range, is_watched: true)
    @install_plan()
    @tree.insert(entry)
    @states[id].is_on = true

    // This makes the proof several times faster.
    prove every address: Int {
      @tree.covers(address) == (entry.range.has(address) or (old @tree).covers(address))
    }
  } else {
    @states[id].is_on = false
    @tree.remove(entry)
    _ = @uncover_inward(entry.range)
    @install_plan()
  }
}

// Gives a watch other bytes, and keeps its id, settings and count. It's refused if `watch` would
// refuse those bytes, or if set_condition would refuse the watch's condition at their size.
pub fn Watcher.move_watch(edit self, id: WatchId, start: Int, size: Int) fails Refusal | BadRange {
  spec before = old self
  claim succeeds
    == (before.state(id) is some(was)
      and size > 0
      and start >= 0
      and start + size <= before.target.memory_size()
      and was.condition.suits(size))

  // It's the same watch, with the new bytes. Its id is also its place in the order of hits.
  claim if succeeds and before.state(id) is some(was) {
    @state(id) is some(now)
      and now.range.start == start
      and now.range.size() == size
      and now == WatchState { ..was, range: now.range }
  }

  claim @has_only_changed(id, before), @last_id == before.last_id, @stats == before.stats
  claim if before.is_armed() { @is_armed() and @target.has_same_data(before.target) }
  claim if fails or @state(id) == before.state(id) { identical(self, before) }
  claim if before.state(id) is some(was) and not was.is_on {
    identical(self, Watcher { ..before, states: @states })
  }

  state = @state_of(id)
  range = @range_in_memory(start, size)
  check_condition(state.condition, range)
  if range == state.range { return }

  if not state.is_on {
    @states[id].range = range
    return
  }

  // This starts just as a removal does, so the pages that it leaves get the same registers.
  @states[id] = WatchState { ..state, range, is_on: false }
  @tree.remove(Entry { id: Int(id), range: state.range })
  kept = @uncover_inward(state.range, until_within: range)
  freed =
    @planner.holders.filter(page => is_on_page(state.range, page) and not is_on_page(range, page))

  @cover_gaps(range, is_watched: true, except: kept)
  @return_registers(freed)
  @tree.insert(Entry { id: Int(id), range })
  @states[id].is_on = true
}

fn is_on_page(range: Range, page: PageNumber) -> Bool {
  range.first_page() <= page <= range.last_page()
}

// Partway through a move, any waiting page may get registers that their holders still need at the
// end. This returns them. But the pages that the watch has freed keep what removing it gave them.
fn Watcher.return_registers(edit self, freed: [PageNumber]) {
  claim @has_same_watches(old self), @stats == old @stats
  claim identical(@coverage, old @coverage)
  claim if T.is_proved and (old self).can_install() {
    @is_trapping() and @target.has_same_data(old @target)
  }

  for page in copy @planner.holders {
    if not freed.has(page) and not @installed.has(page) { @planner.take_back(page) }
  }

  @planner.give_back(@installed)
  @planner.give_out_spares()
  @install_plan()
}

// Replaces a watch's condition, and leaves its count and skips alone. `Condition {}` clears it.
pub fn Watcher.set_condition(edit self, id: WatchId, condition: Condition) fails Refusal {
  claim succeeds == ((old self).state(id) is some(was) and condition.suits(was.range.size()))
  claim if fails { identical(self, old self) }
  claim if succeeds and (old self).state(id) is some(was) {
    @state(id) == WatchState { ..was, condition }
  }

  claim @has_only_changed(id, old self), identical(self, Watcher { ..old self, states: @states })

  edit state = @states.get(id) else fail :no_such_watch
  check_condition(condition, state.range)
  state.condition = condition
}

// Refuses a condition that a watch with these bytes can't have.
fn check_condition(condition: Condition, range: Range) fails Refusal {
  comparison = condition.comparison else return
  size = WholeSize.of(range.size()) else fail :too_large_to_compare
  if not comparison.number.fits(size) { fail :number_does_not_fit }
}

// Has a watch count its next `skips` writes without reporting them. This replaces any skips left.
pub fn Watcher.set_skips(edit self, id: WatchId, skips: Int) fails Refusal {
  claim fails == ((old self).state(id) is none or skips < 0)
  claim if fails { identical(self, old self) }
  claim if skips >= 0 and (old self).state(id) is some(was) {
    @state(id) == WatchState { ..was, skips }
  }

  claim @has_only_changed(id, old self), identical(self, Watcher { ..old self, states: @states })

  edit state = @states.get(id) else fail :no_such_watch
  state.skips = Count.of(skips) else fail :negative_skips
}

// Goes back, or forward, to a saved machine, whatever watch registers and page traps that has. The
// watches and the stats stay as they are.
pub fn Watcher.restore(edit self, take saved: T) fails WrongMemorySize {
  claim fails == ((old saved).memory_size() != (old @target).memory_size())
  claim if fails { identical(self, old self) }
  claim every id: WatchId { @state(id) == (old self).state(id) }
  claim @last_id == old @last_id, @stats == old @stats
  claim if T.is_proved and succeeds { @target.has_same_data(old saved) }

  (expected, found) = (@target.memory_size(), saved.memory_size())
  if found != expected { fail WrongMemorySize { expected, found } }

  steps = @steps_this_round()
  @target = saved
  @round_start_step = @target.step_count() - steps
  trap_watched_pages(edit @target, @coverage)
  @install_plan()
}

// Traps each page that has a watched byte, and no other.
fn trap_watched_pages<T: Target + Owned>(edit target: T, marks: Coverage) {
  claim if T.is_proved {
    target.has_same_data(old target) and every address: Int {
      if marks.is_watched(address) { target.traps_page(address / page_size) }
    }
  }

  for page in 0..marks.page_count() {
    // The pages so far are trapped if they need to be.
    invariant if T.is_proved {
      target.has_same_data(old target) and every address: Int {
        if marks.is_watched(address) and address / page_size < page {
          target.traps_page(address / page_size)
        }
      }
    }

    target.set_page_trap(page, marks.span_count(page) > 0)
  }
}

// Stores the low `size` bytes of a value in the machine's memory. This is never a hit.
pub fn poke(edit watcher: Watcher<Machine>, start: Int, size: Int, value: u64) fails BadPoke {
  spec before = old watcher

  // The start and the size may be whatever the debugger's user typed.
  claim never panics
  claim if size < 1 or size > 8 {
    fails BadPoke.bad_size
  } else if start < 0 or start + size > before.target.memory.size {
    fails BadPoke.outside_memory
  } else {
    succeeds
  }

  claim if fails { identical(watcher, before) }
  claim every id: WatchId { watcher.state(id) == before.state(id) }
  claim if succeeds {
    every address: Int {
      watcher.target.byte_at(address)
        == if start <= address < start + size {
          u8.wrap(value >> (8 * (address - start)))
        } else {
          before.target.byte_at(address)
        }
    }
  }

  if size < 1 or size > hardware.word_size { fail :bad_size }
  if start < 0 or start > watcher.target.memory.size - size { fail :outside_memory }
  watcher.target.poke(Range { start, end: start + size }, value)
}

pub fn set_register(edit watcher: Watcher<Machine>, register: Register, value: u64) {
  watcher.target.registers[register] = value
}

pub fn set_pc(edit watcher: Watcher<Machine>, pc: Size) { watcher.target.pc = pc }

// Lets the author of another emulator change its state between runs. Nothing stops `change` from
// going around the watcher: if it runs the machine, sets its traps, resizes its memory or replaces
// it, hits can be lost without warning. The package's own Machine never needs this.
pub fn Watcher.edit_target_bypassing_watcher(edit self, change: fn(edit T)) {
  steps = @steps_this_round()
  change(edit @target)
  @round_start_step = @target.step_count() - steps
}

// Runs the program until a watch reports a write, or it ends or has taken `max_steps` more steps. A
// hit may come partway through an instruction, and the next run then goes on from there.
pub fn Watcher.run(edit self, max_steps: Int = Int.max_value()) -> Stop {
  spec before = old self
  claim every id: WatchId { @range_of(id) == before.range_of(id) }, @last_id == before.last_id
  claim if before.is_armed() {
    @is_armed() and before.target.writes().is_prefix_of(@target.writes())
  }

  // Each watch's count, skips and hits are what a user would get by hand.
  claim if before.is_armed() {
    @has_seen_every_write(before)
      and @has_counted_by_hand(before)
      and if result is :hits(hits) {
        @are_hits_by_hand(hits, before)
      } else {
        before.is_no_hit_due(@seen_writes)
      }
  }

  // Whatever the conditions mean, no counted write goes missing.
  claim if before.is_armed() { @has_swallowed_nothing(result, before) } by {
    by_hand_swallows_nothing(before, self, result)
  }

  // The program never gets past a write to a plain watch, and only stops for a watch that's on.
  claim if before.is_armed() {
    if result is :hits(hits) {
      @has_missed_nothing(before, @target.writes().size - 1)
        and @target.writes().size > before.target.writes().size
        and @are_right_hits(hits, @target.writes()[@target.writes().size - 1], before)
    } else {
      @has_missed_nothing(before, @target.writes().size)
    }
  }

  // No byte of a plain watch changes without a hit.
  claim if before.is_armed() {
    every address: Int {
      if before.watches_plainly(address)
          and @target.byte_at(address) != before.target.byte_at(address) {
        result is :hits(hits) and any hit in hits { hit.range.has(address) }
      }
    }
  }

  // It only ends a run early for a hit.
  claim if T.is_proved and result is :halted { @target.ending() == :halted }
  claim if T.is_proved and result is :faulted(fault) { @target.ending() == :faulted(fault) }
  claim if T.is_proved and result is :out_of_steps {
    @target.step_count() >= min(before.target.step_count() + max_steps, Int.max_value())
  }

  step_limit = @target.step_count().saturating_add(max_steps)
  @seen_writes = proof_only([])
  proof tree_has_the_watches(before)
  loop {
    invariant if before.is_armed() { @is_armed() and @is_quiet_since(before) }
    invariant if before.is_armed() { @has_seen_every_write(before) }
    invariant if before.is_armed() {
      @has_counted_by_hand(before) and before.is_no_hit_due(@seen_writes)
    }

    match @target.resume(step_limit) {
      :trapped(write) => {
        @stats.traps += 1
        prove if before.is_armed() { @is_armed() and @is_quiet_since(before) }
        prove if before.is_armed() { @has_seen_every_write(before) }
        if @coverage.has_any(write.range) {
          spec trapped = self
          hits = @judge_write(write)
          prove if before.is_armed() {
            if hits.is_empty() {
              @is_quiet_since(before)
            } else {
              @is_right_stop(hits, write, before)
            }
          } by {
            plain_watches_report(before, trapped, self, write, hits)
          }

          prove if before.is_armed() { @has_seen_every_write(before) } by {
            sees_one_more(before, trapped, self, write)
          }

          prove if before.is_armed() {
            @has_counted_by_hand(before)
              and if hits.is_empty() {
                before.is_no_hit_due(@seen_writes)
              } else {
                @are_hits_by_hand(hits, before)
              }
          } by {
            counts_one_more(before, trapped, self, write, hits)
          }

          if not hits.is_empty() { return :hits(hits) }
        } else {
          @target.step_over()
          @count_needless_trap(write.range)
        }
      }
      :halted => return :halted
      :faulted(fault) => return :faulted(fault)
      :out_of_steps => return :out_of_steps
    }
  }
}

// Whether each write that a watch counted used a skip or is a hit, and a watch that's off is as it
// was.
pub spec fn Watcher.has_swallowed_nothing(self, stop: Stop, before: Watcher<T>) -> Bool {
  every id: WatchId {
    if before.state(id) is some(was) and @state(id) is some(now) {
      now.count - was.count
          == was.skips - now.skips + Int(stop is :hits(hits) and has_hit(hits, id))
        and (was.is_on or now == was)
    }
  }
}

// Whether none of the writes since `before`, up to number `end`, touched a plain watch.
pub spec fn Watcher.has_missed_nothing(self, before: Watcher<T>, end: Int) -> Bool {
  every i in before.target.writes().size..min(end, @target.writes().size) {
    every address: Int {
      if @target.writes()[i].range.has(address) { not before.watches_plainly(address) }
    }
  }
}

// Whether there's one hit for each plain watch that the write overlaps, oldest first. Any others
// are for watches that are on, and that it overlaps too.
pub spec fn Watcher.are_right_hits(self, hits: [Hit], write: Write, before: Watcher<T>) -> Bool {
  not hits.is_empty()
    and is_oldest_first(hits)
    and (every id: WatchId {
      if before.state(id) is some(state)
          and state.is_plain()
          and state.range.overlaps(write.range) {
        has_hit(hits, id)
      }
    })
    and every hit in hits {
      before.state(hit.watch) is some(state)
        and state.is_on
        and state.range.overlaps(write.range)
        and if state.is_plain() {
          describes(hit, state.range, SeenWrite { write, before: before.target, after: @target })
        }
    }
}

// Lets a write to watched bytes happen, and returns a hit for each watch that reports it.
fn Watcher.judge_write(edit self, write: Write) -> List<Hit> {
  spec is_sound = (old self).is_armed() and (old @target).next_write() == write
  claim @has_same_settings(old self)
  claim if is_sound { @is_armed() and @has_judged(write, result, old self) }

  before = @target.peek(write.range)
  @target.step_over()
  after = @target.peek(write.range)
  spec seen = SeenWrite { write, before: old @target, after: @target }
  @seen_writes = proof_only(@seen_writes + [seen])

  @find_watches(write.range)
  prove every id: WatchId {
    if @state(id) is some(state) and state.is_on {
      @tree.has(Entry { id: Int(id), range: state.range })
    }
  }

  prove every id: WatchId {
    if @state(id) is some(state) and state.is_on and state.range.overlaps(write.range) {
      @found.has(Entry { id: Int(id), range: state.range })
    }
  }

  prove every entry in @found {
    @state(WatchId(entry.id)) is some(state)
      and state.is_on
      and state.range == entry.range
      and entry.range.overlaps(write.range)
  }

  var hits = List<Hit>()
  for done, entry in @found {
    invariant keeps_settings(@states, old @states)
    invariant is_oldest_first(hits)
    invariant every hit in hits {
      every i in done..@found.size { Int(hit.watch) < @found[i].id }
    }

    invariant every i in done..@found.size {
      @states.get(WatchId(@found[i].id)) == (old @states).get(WatchId(@found[i].id))
    }

    invariant if is_sound { are_true_hits(hits, old @states, seen) }
    invariant if is_sound {
      every id: WatchId {
        is_judged(id, old @states, @states, seen, hits)
          or any i in done..@found.size { @found[i].id == Int(id) }
      }
    }

    hit = hit_on(entry, write, before, after, @target)
    prove if is_sound { describes(hit, entry.range, seen) } by {
      hit_is_true(hit, entry.range, seen, before, after)
    }

    edit state = @states[hit.watch]
    is_met = state.is_met_by(hit)
    prove if is_sound { is_met == counts(state, seen) } by {
      hit_shows_changes(hit, entry.range, seen)
      if hit.whole is some(whole) { holds_number(seen.after, entry.range, whole.new_value) }
    }

    if is_met and state.count_write() { hits.push(hit) }
  }

  hits
}

// Whether the write that a hit describes meets this watch's condition.
fn WatchState.is_met_by(self, hit: Hit) -> Bool {
  if @condition.changes_only and hit.old_value == hit.new_value { return false }
  comparison = @condition.comparison else return true
  whole = hit.whole else panic("only a watch with a whole value is given a comparison")
  comparison.is_met_by(whole.new_value, @range.size())
}

// Counts a write to this watch, and returns whether it's reported.
fn WatchState.count_write(edit self) -> Bool {
  @count += 1
  if @skips == 0 { return true }
  @skips -= 1
  false
}

// Describes what a write has just done to one watch. The write's bytes held `before`, and now hold
// `after`.
fn hit_on<T: Target + Owned>(
  entry: Entry,
  write: Write,
  before: u64,
  after: u64,
  target: T,
) -> Hit {
  claim result.watch == WatchId(entry.id)
  claim if T.is_proved {
    is_cut_from(result, entry.range, write, before, after, target)
  }

  range = write.range.intersection(entry.range)
  old_value = bytes_of(before, range.start - write.range.start, range.size())
  new_value = bytes_of(after, range.start - write.range.start, range.size())
  whole = SmallRange.of(entry.range).map(all => {
    now = target.peek(all)
    WholeValue {
      old_value: with_bytes(now, range.start - all.start, range.size(), old_value),
      new_value: now,
    }
  })

  Hit {
    watch: WatchId(entry.id),
    instruction: write.instruction,
    range,
    old_value,
    new_value,
    whole,
  }
}

// Sets `found` to the watches that are on and overlap a range, oldest first.
fn Watcher.find_watches(edit self, range: Range) {
  claim identical(self, Watcher { ..old self, found: @found })
  claim every entry: Entry {
    @found.has(entry) == (@tree.has(entry) and entry.range.overlaps(range))
  }

  claim every j in 0..@found.size {
    every i in 0..j { @found[i].id < @found[j].id }
  }

  @found.clear()
  @tree.add_overlapping(range, edit @found)
  if @found.size > 1 { @found.sort_by(entry => entry.id) }

  prove every j in 0..@found.size {
    every i in 0..j { @found[i] != @found[j] }
  }
}

// Returns `size` bytes of a little-endian number, starting at byte `offset`.
fn bytes_of(value: u64, offset: Int, size: Int) -> u64 {
  require 0 <= offset < 8, 1 <= size <= 8 - offset
  claim every i in 0..8 {
    u8.wrap(result >> (8 * i)) == if i < size { u8.wrap(value >> (8 * (offset + i))) } else { 0 }
  }

  (value >> (8 * offset)) & (u64.max_value() >> (64 - 8 * size))
}

// Returns a little-endian number with `size` of its bytes replaced, starting at byte `offset`.
fn with_bytes(value: u64, offset: Int, size: Int, part: u64) -> u64 {
  require 0 <= offset < 8, 1 <= size <= 8 - offset
  claim is_spliced(result, value, offset, size, part)

  mask = (u64.max_value() >> (64 - 8 * size)) <<% (8 * offset)
  (value & ~mask) | ((part <<% (8 * offset)) & mask)
}

fn Watcher.count_needless_trap(edit self, range: SmallRange) {
  claim @has_same_watches(old self)
  claim if (old self).is_armed() { @is_armed() and @target.has_same_data(old @target) }

  @stats.needless_traps += 1
  @blame_pages(range)
  @traps_this_round += 1
  if @traps_this_round == @traps_per_round { @end_round() }
}

// Counts a needless trap once against each of its pages, if registers could have prevented it.
fn Watcher.blame_pages(edit self, range: SmallRange) {
  spec is_avoidable = range.first_page() == range.last_page()
    or (old @coverage).spans_on(range.first_page()) + (old @coverage).spans_on(range.last_page())
      <= hardware.register_count
  claim identical(self, Watcher { ..old self, planner: @planner }),
    @planner.holders == old @planner.holders
  claim every page: PageNumber {
    @planner.traps_of(page)
      == (old @planner).traps_of(page)
        + Int(is_avoidable and range.reaches(page) and (old @planner).is_waiting(page))
  }

  (first, last) = (range.first_page(), range.last_page())
  if first == last {
    @planner.blame(first)
  } else if @coverage.span_count(first) + @coverage.span_count(last) <= hardware.register_count {
    // Unless the registers can cover both pages at once, this write traps wherever they are.
    @planner.blame(first)
    @planner.blame(last)
  }
}

fn Watcher.end_round(edit self) {
  claim @has_same_watches(old self)
  claim if (old self).is_armed() { @is_armed() and @target.has_same_data(old @target) }

  // A whole round may pass within one instruction, which then counts as its one step.
  @planner.end_round(max(@steps_this_round(), 1))
  (@traps_this_round, @round_start_step) = (0, @target.step_count())

  // A page only loses its registers if another page wins them.
  moves = @planner.holders.count(page => not @installed.has(page))
  @stats.moves += moves
  if moves > 0 { @install_plan() }
}

// An idle emulator may skip to the largest step count, and be taken back to go on with its round.
// The round is then longer than an Int can hold, and the longest that it can is as good.
fn Watcher.steps_this_round(self) -> Int { @target.step_count().saturating_sub(@round_start_step) }

// Stops covering the bytes of a range that no watch in the tree has. It works from both ends
// inward, in steps that double, and gives out the idle registers after each. So what a page gets
// never depends on those much further in, and a move can stop once all that's left is within its
// new bytes. Returns what's left then. Call install_plan afterward.
fn Watcher.uncover_inward(edit self, range: Range, until_within: Range? = none) -> Range? {
  claim @has_same_watches(old self), @stats == old @stats
  claim @has_set_gaps(old self, range.start, range.end, false, except: result)
  claim if result is some(rest) {
    range.contains(rest) and until_within is some(bytes) and bytes.contains(rest)
  }

  claim if T.is_proved and (old self).can_install() {
    @can_install() and @target.has_same_data(old @target)
  }

  // This saves a removal all of the steps. A move mustn't search the bytes that it keeps.
  if until_within is none and @tree.first_gap(range) is none { return none }

  var rest = range, pages = 1
  loop {
    invariant range.contains(rest), @has_same_watches(old self)
    invariant @has_set_gaps(old self, range.start, range.end, false, except: rest)

    inner = without_ends(rest, pages)
    @cover_gaps(rest, is_watched: false, except: inner)
    rest = try inner
    if until_within is some(bytes) and bytes.contains(rest) { return rest }
    pages *= 2
  }
}

// Returns what's left of a range without its first and last so many pages.
fn without_ends(range: Range, pages: Int) -> Range? {
  (first, last) = (range.first_page() + pages, range.last_page() - pages)
  if first > last { return none }
  Range { start: first * page_size, end: (last + 1) * page_size }
}

// Starts or stops covering the bytes of a range that no watch in the tree has, except for a part of
// it, and gives out the idle registers. Call install_plan afterward.
fn Watcher.cover_gaps(edit self, range: Range, is_watched: Bool, except: Range? = none) {
  require if except is some(part) { range.contains(part) }
  claim @has_same_watches(old self), @stats == old @stats
  claim @has_set_gaps(old self, range.start, range.end, is_watched, except)
  claim if T.is_proved and (old self).can_install() {
    @can_install() and @target.has_same_data(old @target)
  }

  if except is some(part) {
    @cover_between(range.start, part.start, is_watched)
    @cover_between(part.end, range.end, is_watched)
  } else {
    @cover_between(range.start, range.end, is_watched)
  }

  @planner.give_back(@installed)
  @planner.give_out_spares()
}

// Marks or clears the bytes from start up to end that no watch in the tree has.
fn Watcher.cover_between(edit self, start: MemorySize, end: MemorySize, is_watched: Bool) {
  claim @has_same_watches(old self), @stats == old @stats
  claim @has_set_gaps(old self, start, end, is_watched, except: none)
  claim if T.is_proved and (old self).can_install() {
    @can_install() and @target.has_same_data(old @target)
  }

  var at = start
  while at < end {
    gap = @tree.first_gap(Range { start: at, end }) else break
    @cover(gap, is_watched)
    at = gap.end
  }
}

// Marks or clears some bytes, and traps each of their pages that still has a watched byte.
fn Watcher.cover(edit self, gap: Range, is_watched: Bool) {
  claim @has_same_watches(old self)
  claim every address: Int {
    @coverage.is_watched(address)
      == if gap.has(address) { is_watched } else { (old @coverage).is_watched(address) }
  }

  claim if T.is_proved and (old self).can_install() {
    @can_install() and @target.has_same_data(old @target)
  }

  @coverage.set(gap, is_watched)
  for page in gap.first_page()..gap.last_page() + 1 {
    invariant every other: PageNumber {
      knows_need(@planner, @coverage, other) or page <= other <= gap.last_page()
    }

    invariant if T.is_proved and (old self).can_install() {
      @target.has_same_data(old @target) and every address: Int {
        if @coverage.is_watched(address) {
          @is_seen_to(address / page_size) or (gap.has(address) and address / page_size >= page)
        }
      }
    }

    span_count = @coverage.span_count(page)
    @planner.set_span_count(page, span_count)
    @target.set_page_trap(page, span_count > 0)
  }
}

// Sets the machine's registers to the spans of the planner's pages, and traps the pages they leave.
fn Watcher.install_plan(edit self) {
  spec is_sound = T.is_proved and (old self).can_install()
  claim @has_same_watches(old self), identical(@coverage, old @coverage)
  claim if is_sound { @is_trapping() and @target.has_same_data(old @target) }

  for done, page in @installed {
    invariant if is_sound {
      @target.has_same_data(old @target) and every address: Int {
        if @coverage.is_watched(address) {
          @target.traps_page(address / page_size)
            or @planner.holders.any(each => each == address / page_size)
            or any i in done..@installed.size { @installed[i] == address / page_size }
        }
      }
    }

    if not @planner.holders.has(page) {
      @target.set_page_trap(page, @coverage.span_count(page) > 0)
    }
  }

  @installed.clear()
  @spans.clear()
  for done, page in @planner.holders {
    invariant @installed == @planner.holders[..done]
    invariant @spans.size == @planner.holders[..done].sum(each => @planner.need_of(each))
    invariant if T.is_proved {
      every each in @installed { not @target.traps_page(each) }
    }

    invariant if is_sound {
      @target.has_same_data(old @target) and every address: Int {
        if @coverage.is_watched(address) {
          @target.traps_page(address / page_size)
            or @planner.holders.any(each => each == address / page_size)
        }
      }
    }

    invariant every address: Int {
      if @coverage.is_watched(address) and @installed.any(each => each == address / page_size) {
        coverage.times_covered(@spans, address) > 0
      }
    }

    @coverage.add_spans(page, edit @spans)
    @target.set_page_trap(page, false)
    @installed.push(page)
  }

  load_registers(edit @target, @spans)
}

fn load_registers<T: Target + Owned>(edit target: T, spans: [Span]) {
  proved require spans.size <= hardware.register_count
  claim if T.is_proved {
    every i in 0..hardware.register_count { target.watch_register(i) == spans.get(i) }
  }

  claim if T.is_proved {
    target.has_same_data(old target) and target.has_same_pages(old target) and every address: Int {
      if coverage.times_covered(spans, address) > 0 { target.traps_byte(address) }
    }
  }

  for index in 0..hardware.register_count { target.set_watch_register(index, spans.get(index)) }
}
