// Watches any number of memory ranges on a machine that has only four watch registers.
//
// The registers and the page traps only decide which writes are looked at, and between them they
// always cover every watched byte. What's reported comes from the watches alone, so it can't depend
// on where the registers are.

pub module

import ./coverage { Coverage }
import ./hardware { Fault, MemorySize, PageNumber, Range, SmallRange, Span, Target, Write }
import ./planner { Planner }
import ./range_tree { Entry, RangeTree }

// A watcher numbers its watches from 1, and never uses a number twice.
pub type WatchId = distinct Int

// One write to one watch. The range is the bytes that the two share, and the values are the
// little-endian numbers in those bytes. They're equal if the write stored what was already there.
pub data Hit { watch: WatchId, instruction: Int, range: SmallRange, old_value: u64, new_value: u64 }

// Why the program stopped. After `hits`, the write is complete. They all come from that one write,
// and are in the order that their watches were added.
pub type Stop = hits(List<Hit>) | halted | faulted(Fault) | out_of_steps

pub type BadRange = empty | outside_memory

BadRange is Shown {
  fn text(self) -> Text {
    match self {
      :empty => "a watch needs at least one byte"
      :outside_memory => "a watch has to be wholly inside the machine's memory"
    }
  }
}

// A trap is needless if its write touched no watched byte. `moves` counts the times that needless
// traps made a page win registers.
pub data Stats { traps: Int = 0, needless_traps: Int = 0, moves: Int = 0 }

// How many needless traps it takes for the watcher to reconsider where the registers are.
pub type RoundSize = Int where 1 <= it < 1 << 32

pub type Watcher<T: Target + Owned> {
  // Between runs, a debugger may read and change the machine's memory and general registers. Its
  // watch registers and page traps belong to the watcher, so don't set those, or replace it.
  pub target: T,
  pub readonly stats: Stats = Stats {},
  ranges: Map<WatchId, Range> = Map(),
  last_id: Int = 0,
  tree: RangeTree,
  coverage: Coverage,
  planner: Planner,

  // The pages that the machine's registers cover now, and whose traps are lifted.
  installed: List<PageNumber> = [],

  // What those registers hold.
  spans: List<Span> = [],
  traps_per_round: RoundSize,
  traps_this_round: Int = 0,
  round_start_step: Int,

  // The watches of the latest hit. It's kept so that each hit doesn't allocate another list.
  found: List<Entry> = [],
}
  // The tree has just the watches, and none has an id that's yet to be given out.
  claim every entry: Entry {
    @tree.has(entry) == (@ranges.get(WatchId(entry.id)) == entry.range)
  }
  claim every entry: Entry {
    if @tree.has(entry) { entry.id <= @last_id }
  }

// Takes over a machine's watch registers and page traps. Shorter rounds follow a program's changes
// sooner, but judge its pages on less evidence. They never affect the hits.
pub fn Watcher.new(take target: T, traps_per_round: RoundSize = 256) -> Watcher<T> {
  (size, round_start_step) = (target.memory_size(), target.step_count())
  Watcher {
    target,
    tree: RangeTree.new(),
    coverage: Coverage.new(size),
    planner: Planner.new(size),
    traps_per_round,
    round_start_step,
  }
}

// Starts watching `size` bytes. They may have any alignment, and may overlap other watches.
pub fn Watcher.watch(edit self, start: Int, size: Int) -> WatchId fails BadRange {
  if size <= 0 { fail :empty }
  if start < 0 or start > @target.memory_size() - size { fail :outside_memory }

  range = Range { start, end: start + size }
  @last_id += 1
  @cover_gaps(range, is_watched: true)
  @tree.insert(Entry { id: @last_id, range })
  @ranges[WatchId(@last_id)] = range
  WatchId(@last_id)
}

// Ends a watch. Returns false if there's no such watch.
pub fn Watcher.unwatch(edit self, id: WatchId) -> ignorable Bool {
  range = @ranges.swap_remove(id) else return false
  @tree.remove(Entry { id: Int(id), range })
  @cover_gaps(range, is_watched: false)
  true
}

// Returns a watch's bytes, or none if there's no such watch.
pub fn Watcher.range_of(self, id: WatchId) -> Range? { try @ranges.get(id) }

// Runs the program until it writes to a watched byte, ends, or has taken `max_steps` more steps.
pub fn Watcher.run(edit self, max_steps: Int = Int.max_value()) -> Stop {
  step_limit = @target.step_count().saturating_add(max_steps)
  loop {
    match @target.resume(step_limit) {
      :trapped(write) => {
        @stats.traps += 1
        if @coverage.has_any(write.range) { return :hits(@complete_hit(write)) }
        @target.step_over()
        @count_needless_trap(write.range)
      }
      :halted => return :halted
      :faulted(fault) => return :faulted(fault)
      :out_of_steps => return :out_of_steps
    }
  }
}

// Lets a write to watched bytes happen, and returns a hit for each watch that it overlaps.
fn Watcher.complete_hit(edit self, write: Write) -> List<Hit> {
  before = @target.peek(write.range)
  @target.step_over()
  after = @target.peek(write.range)

  @found.clear()
  @tree.add_overlapping(write.range, edit @found)
  if @found.size > 1 { @found.sort_by(entry => entry.id) }
  @found.map(entry => {
    range = write.range.intersection(entry.range)
    Hit {
      watch: WatchId(entry.id),
      instruction: write.instruction,
      range,
      old_value: bytes_of(before, range.start - write.range.start, range.size()),
      new_value: bytes_of(after, range.start - write.range.start, range.size()),
    }
  })
}

// Returns `size` bytes of a little-endian number, starting at byte `offset`.
fn bytes_of(value: u64, offset: Int, size: Int) -> u64 {
  require 0 <= offset < 8, 1 <= size <= 8 - offset
  claim every i in 0..8 {
    u8.wrap(result >> (8 * i)) == if i < size { u8.wrap(value >> (8 * (offset + i))) } else { 0 }
  }

  (value >> (8 * offset)) & (u64.max_value() >> (64 - 8 * size))
}

fn Watcher.count_needless_trap(edit self, range: SmallRange) {
  @stats.needless_traps += 1
  (first, last) = (range.first_page(), range.last_page())
  if first == last {
    @planner.blame(first)
  } else if @coverage.span_count(first) + @coverage.span_count(last) <= hardware.register_count {
    // Unless the registers can cover both pages at once, this write traps wherever they are.
    @planner.blame(first)
    @planner.blame(last)
  }

  @traps_this_round += 1
  if @traps_this_round == @traps_per_round { @end_round() }
}

fn Watcher.end_round(edit self) {
  now = @target.step_count()
  @planner.end_round(now - @round_start_step)
  (@traps_this_round, @round_start_step) = (0, now)

  // A page only loses its registers if another page wins them.
  moves = @planner.holders.count(page => not @installed.has(page))
  @stats.moves += moves
  if moves > 0 { @install_plan() }
}

// Starts or stops covering the bytes of a range that no watch in the tree has.
fn Watcher.cover_gaps(edit self, range: Range, is_watched: Bool) {
  var at: MemorySize = range.start
  while at < range.end {
    gap = @tree.first_gap(Range { start: at, end: range.end }) else break
    @coverage.set(gap, is_watched)
    for page in gap.first_page()..=gap.last_page() {
      span_count = @coverage.span_count(page)
      @planner.set_span_count(page, span_count)
      @target.set_page_trap(page, span_count > 0)
    }

    at = gap.end
  }

  @planner.give_out_spares()
  @install_plan()
}

// Sets the machine's registers to the spans of the planner's pages, and traps the pages they leave.
fn Watcher.install_plan(edit self) {
  for page in @installed {
    if not @planner.holders.has(page) {
      @target.set_page_trap(page, @coverage.span_count(page) > 0)
    }
  }

  @installed.clear()
  @spans.clear()
  for page in @planner.holders {
    @coverage.add_spans(page, edit @spans)
    @target.set_page_trap(page, false)
    @installed.push(page)
  }

  for index, span in @spans { @target.set_watch_register(index, span) }
  for index in @spans.size..hardware.register_count { @target.set_watch_register(index, none) }
}
