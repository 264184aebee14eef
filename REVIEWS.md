# Reviews
Each review describes the package at the commit that it names. Bugs 1 to 3 have since been fixed, and
`poke` now refuses bad bytes. README.md has today's figures.

## 2027-01-07, at af16a78
There are two bugs, both in `move_watch`. One costs time and the other needless traps. I found no
lost, doubled or wrong hit, and no panic, when the package is used as README.md says.

### Bugs
**1. Following a buffer that grows a little at a time takes minutes.**

```stet
var watcher = Watcher.new(Machine.new([:halt], 64 << 20))
heap = watcher.watch(0, 4096)
for pages in 2..=16_384 { watcher.move_watch(heap, 0, pages * 4096) }
```

- Right: a few seconds at most. This is the ticket's own use, and each move adds just one page. The
  same moves take 13 ms in all if a second watch is put on the new bytes before each, and removed
  after it.
- Seen: 115 s and 119 s, with `stet build`. Growing to 4 MiB takes 0.5 s and to 16 MiB 7 s, so the
  time goes by the square of the final size. README.md does say that a move takes as long as removing
  and adding, but not that this adds up to minutes.

**2. A move can take a busy page's registers, though the page still fits.** Both cases use
`Machine.new([:store(Operand { width: :one, base: 0, offset: 6000 }, 1), :jump(0)], 16_384)`, which
keeps writing to an unwatched byte of page 1. In both, `run(10_000)` has no traps before the move.

| Watches, as (start, size), in order | The move | Page 1 needs | Other pages that had registers need |
|-|-|-|-|
| (4096, 24), (8184, 16), (0, 8), (9000, 8) | The second shrinks to (8184, 8). | 4, as before | 0 |
| (0, 16), (8184, 24) | The second goes to (8176, 24). | 2, up from 1 | 2 |

- Right: page 1 keeps its registers, and the next `run(10_000)` has no traps. NOTES.md says that a
  move only takes a page's registers if it no longer fits beside the other pages that had some. Its
  exception is for what a removal would give the pages that the watch leaves, and here `unwatch`
  gives page 2 nothing.
- Seen: page 1 is trapped, page 2 has a register, and that run has 256 needless traps. In the first
  case two registers are left idle. In the second, 100 more moves back and forth, each followed by
  such a run, add 12,800 needless traps. At least 56 of 238,733 drawn moves near page edges broke
  this rule.

### For the owner to decide
README.md names both of these gaps.
- `watchpoints.poke` panics if its bytes aren't all in memory, as with bytes 96 to 103 of 100. A
  debugger that passes on a mistyped address ends there, while `watch` and `move_watch` refuse such
  bytes and say why. Should `poke` refuse too?
- `edit_target_bypassing_watcher` loses hits without warning. I watched 4 bytes at 100, and replaced
  the machine with a fresh copy in the closure. The run then stored 5 at 100 and halted, with no hit
  and a count of 0. Authors of other emulators need this call. Should it set the traps again
  afterward, as `restore` does?

### What else I tried
- 20,000 drawn sessions against a model of my own, with 277,258 moves and 86,836 hits. They had
  conditions, skips, switches, restores, faults, refusals, step limits of 0 and below, and rounds of
  1 to 4 traps, in memories of 0 to 12,288 bytes. Every stop, count and byte agreed.
- Each of the 238,733 moves above, beside a removal. No page that a watch left altogether was trapped
  where removal spared it, and none was trapped while enough registers were idle.
- 1,000,000 watches moved in reverse order onto the last 8 bytes of 4 GiB. One store gave all their
  hits, oldest first, in 0.1 s. As many nested watches, and one wide watch over them, took under 2 s
  for each batch of adds, moves or switches.
- 495 programs that alternate fast and slow loops. The worst had twice the best fixed placement's
  needless traps, which is within README.md's figures.
- README.md's first example from a new project, by `stet add`, and the demo and the benchmark.

## 2027-01-07, a second review, at b99c7a6
This one looked at where the registers go, and at other people's emulators. It found one bug, which
costs needless traps. I found no lost, doubled or wrong hit, and no panic. The code hasn't changed
since the review above, so its two bugs are still open.

### Bug
**3. A page with a fifteenth of the writes can keep the registers for most of every pass.** There
are two pages, which each need all four registers. The program repeats five loops 1,000 times. Each
pass stores to an unwatched byte of page 0 8,400 times, and to one of page 1 600 times.

```stet
// Each loop is (page, stores, pause after each store).
loops = [(0, 5000, 1000), (1, 300, 1000), (0, 400, 1), (1, 300, 1), (0, 3000, 100)]
var program: List<Instruction> = [:set(1, 1000)]
for (page, stores, pause) in loops {
  top = program.size + 1
  program.append([
    :set(2, u64(stores)),
    :store(Operand { width: :one, base: 0, offset: i32(page * 4096 + 2000) }, 0),
    :set(3, u64(pause)),
    :add_constant(3, 3, -1),
    :jump_if_less(top + 2, 0, 3),
    :add_constant(2, 2, -1),
    :jump_if_less(top, 0, 2),
  ])
}

program.append([:add_constant(1, 1, -1), :jump_if_less(1, 0, 1), :halt])
var watcher = Watcher.new(Machine.new(program, 8192))
for page in 0..2 { _ = watcher.watch(page * 4096, 32) }
_ = watcher.run()
Console.print("{watcher.stats.needless_traps}")
```

- Right: about 600,000 needless traps, which is what leaving the registers on page 0 gives. They
  start there. SPEC.md and NOTES.md's rule 7 send them to the pages that cause the most needless
  traps, and tests/phases.tests allows its programs three times the best.
- Seen: 6,908,856, which is 11.5 times as many. At least three quarters of page 0's stores trap. It
  never settles, since 100 passes give 688,056. That figure is the same with 260, 400 or 500 stores
  in each of page 1's loops. With rounds of 64, 1,024 or 4,096 traps, it's under 68,000.
- README.md's worst is 3.6 times, and it does say that another program could do worse. I count this
  because the much busier page loses on every pass, with the default round. I found it by searching
  for bad programs, so it doesn't show how common they are.

### For the owner to decide
- The registers can follow one loop behind the program, and save next to nothing. Take 8 pages, each
  with an aligned watch of 8 bytes, and a program that makes 256 unwatched stores to each in turn.
  In 1,000 passes, 2,046,976 of its 2,048,000 stores trap. Registers that never moved would save
  half. That's within README.md's figures, but filling a few buffers in turn is ordinary. Should the
  registers stay put when moving them hasn't helped?
- Switching a watch of 64 MiB off and on takes 14 ms, or 14 s for 1,000 times. A debugger might do
  that to its heap around each call of the allocator. README.md gives no time for `set_on`. Should
  it be quicker, or should README.md give its cost?

### What else I tried
- 20,000 drawn sessions on an emulator of my own, against a model of my own, with 441,755 hits. They
  had instructions of several writes, faults, restores, moves, switches, skips and "changes only",
  step counts from -5,000 or 2^62, and memory that ends just beside a page's edge. After every call,
  the memory and counts agreed, and so did the number of traps that weren't needless. Each page with
  registers had the fewest spans, and none was trapped while enough registers were idle.
- A new project whose emulator is a `unique type` and prints as it runs. It gave the right hits, and
  passed `stet prove`, in 41 s, and `stet release`.
- 11 more ways to change a watcher's target or stats, or a saved machine's memory size or watch
  registers, such as `swap`, `take` and `for edit`. None compiles.
- 20 million watches added and removed, 10,000 at a time, at a steady 2 µs for each. 500,000
  adjacent watches under as many nested ones took 1 s in all. 5 million calls of `run(1)`, each with
  a poke and a change of skips, took 0.13 s beside 100,000 watches that were off.
- A search for the worst steady loops. With short runs of stores to each page, it got to 1.45
  times the best fixed placement's needless traps, or 2.3 if writes cross pages, where README.md has
  seen 1.5. With runs of hundreds it got to 6.2, in a loop that has no pauses at all.
