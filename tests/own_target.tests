// Tests the watcher on a machine that isn't the package's own, and that refuses to be misused.

import watchpoints { Watcher }
import watchpoints/hardware {
  Event, MemorySize, PageNumber, Range, SmallRange, Span, Target, WatchRegister, Write,
}

// Plays back a recording of one-byte writes. Each adds 1 to its byte.
type Replay {
  addresses: List<Int>,
  sleeps_at_end: Bool = false,
  done: Int = 0,
  memory: List<u8> = List.filled(4 * 4096, u8(0)),
  spans: [Span?; 4] = [none; 4],
  trapped_pages: [Bool; 4] = [false; 4],
  is_at_trap: Bool = false,
}

Replay is Target {
  fn memory_size(self) -> MemorySize { @memory.size }
  fn step_count(self) -> Int { @done }
  fn peek(self, range: SmallRange) -> u64 { @memory[range.start..range.end].load_le64_padded() }
  fn set_watch_register(edit self, index: WatchRegister, span: Span?) { @spans[index] = span }

  fn set_page_trap(edit self, page: PageNumber, is_trapped: Bool) {
    @trapped_pages[page] = is_trapped
  }

  fn resume(edit self, step_limit: Int) -> Event {
    if @is_at_trap { panic("resumed without stepping over a trap") }
    while @done < step_limit {
      at = @addresses.get(@done) else {
        if not @sleeps_at_end { return :halted }
        @done = step_limit
        break
      }

      range = Range { start: at, end: at + 1 }
      @is_at_trap = @trapped_pages[at / 4096]
        or @spans.any(span => span is some(bytes) and bytes.overlaps(range))
      if @is_at_trap { return :trapped(Write { instruction: 0x400 + @done, range }) }
      @write()
    }

    :out_of_steps
  }

  fn step_over(edit self) {
    if not @is_at_trap { panic("stepped over an instruction that didn't trap") }
    @is_at_trap = false
    @write()
  }
}

fn Replay.write(edit self) {
  @memory[@addresses[@done]] += 1
  @done += 1
}

test "any Target can be watched" {
  var watcher = Watcher.new(Replay { addresses: [0, 8200, 8200, 8192, 8200, 8192] }, 2)
  _ = watcher.watch(64, 32)
  id = watcher.watch(8192, 1)

  var seen = List<(Int, u64, u64)>()
  while watcher.run() is :hits([hit]) {
    expect hit.watch == id
    seen.push((hit.instruction, hit.old_value, hit.new_value))
  }

  expect seen == [(0x403, 0, 1), (0x405, 1, 2)]
  expect watcher.stats.needless_traps == 2
    and watcher.target.trapped_pages == [true, false, false, false]
}

test "a machine can be taken back after it has skipped to the largest step count" {
  var watcher = Watcher.new(Replay { addresses: [0, 0, 0, 64] }, 2)
  id = watcher.watch(64, 40)
  saved = watcher.target
  for _ in 0..2 {
    watcher.restore(Replay { addresses: [], sleeps_at_end: true })
    expect watcher.run() == :out_of_steps and watcher.target.step_count() == Int.max_value()
  }

  watcher.restore(saved)
  expect watcher.run() is :hits([hit]) and hit.watch == id
}

test "an emulator's author can change its state between runs, even its step count" {
  var watcher = Watcher.new(Replay { addresses: [0, 0, 0, 64] }, 3)
  _ = watcher.watch(64, 40)
  expect watcher.run() is :hits([hit]) and hit.new_value == 1

  watcher.edit_target_bypassing_watcher(replay => {
    replay.memory[64] = 5
    replay.done = 0
  })

  expect watcher.run() is :hits([again]) and (again.old_value, again.new_value) == (5, 6)
  expect watcher.stats.needless_traps == 6
}
