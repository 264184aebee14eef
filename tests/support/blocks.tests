// An emulator whose instructions make any number of writes, as a block fill does. It traps each
// write separately, and counts a step when the whole instruction has completed.

import watchpoints/hardware {
  Event, MemorySize, PageNumber, Range, SmallRange, Span, Target, WatchRegister, Write,
}

pub data Store { range: SmallRange, value: u64 }

// Returns writes of 7 to each of these bytes, one at a time and in order.
pub fn fill(start: Int, size: Int) -> List<Store> {
  List.filled_by(size, i => Store {
    range: Range { start: start + i, end: start + i + 1 },
    value: 7,
  })
}

// It goes through its program `passes` times, and then halts.
pub type Blocks {
  program: List<List<Store>>,
  passes: Int,
  steps: Int = 0,

  // How many of the current instruction's writes have been made.
  written: Int = 0,
  pub readonly memory: List<u8>,
  pub readonly spans: [Span?; 4] = [none; 4],
  trapped_pages: List<Bool>,
}

pub fn Blocks.new(take program: List<List<Store>>, pages: Int = 2, passes: Int = 1) -> Blocks {
  Blocks {
    program,
    passes,
    memory: List.filled(pages * 4096, u8(0)),
    trapped_pages: List.filled(pages, false),
  }
}

pub Blocks is Target {
  fn memory_size(self) -> MemorySize { @memory.size }
  fn step_count(self) -> Int { @steps }
  fn peek(self, range: SmallRange) -> u64 { @memory[range.start..range.end].load_le64_padded() }
  fn set_watch_register(edit self, index: WatchRegister, span: Span?) { @spans[index] = span }

  fn set_page_trap(edit self, page: PageNumber, is_trapped: Bool) {
    @trapped_pages[page] = is_trapped
  }

  fn resume(edit self, step_limit: Int) -> Event {
    while @steps < step_limit {
      if @steps == @passes * @program.size { return :halted }
      if @program[@pc()].get(@written) is some(store) and @traps(store.range) {
        return :trapped(Write { instruction: @pc(), range: store.range })
      }

      @advance()
    }

    :out_of_steps
  }

  fn step_over(edit self) { @advance() }
}

fn Blocks.pc(self) -> Int { @steps % @program.size }

fn Blocks.traps(self, range: SmallRange) -> Bool {
  @trapped_pages[range.first_page()]
    or @trapped_pages[range.last_page()]
    or @spans.any(span => span is some(bytes) and bytes.overlaps(range))
}

// Makes the instruction's next write, if it has one, and completes it if it has no more.
fn Blocks.advance(edit self) {
  pc = @pc()
  if @program[pc].get(@written) is some(store) {
    for i in 0..store.range.size() { @memory[store.range.start + i] = store.value.le_bytes()[i] }
    @written += 1
  }

  if @written == @program[pc].size { (@steps, @written) = (@steps + 1, 0) }
}
