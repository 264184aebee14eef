# Reviews

## 2027-01-07, at af16a78
There are two bugs, both in `move_watch`. One costs time and the other needless traps. I found no
lost, doubled or wrong hit, and no panic, when the package is used as README.md says.

### Bugs
**1. Following a buffer that grows a little at a time takes minutes.**

```stet
var watcher = Watcher.new(Machine.new([:halt], 64 << 20))
heap = watcher.watch(0, 4096)
for pages in 2..=16_384 { watcher.move_watch(heap, 0, pages * 4096) }
```

- Right: a few seconds at most. This is the ticket's own use, and each move adds just one page. The
  same moves take 13 ms in all if a second watch is put on the new bytes before each, and removed
  after it.
- Seen: 115 s and 119 s, with `stet build`. Growing to 4 MiB takes 0.5 s and to 16 MiB 7 s, so the
  time goes by the square of the final size. README.md does say that a move takes as long as removing
  and adding, but not that this adds up to minutes.

**2. A move can take a busy page's registers, though the page still fits.** Both cases use
`Machine.new([:store(Operand { width: :one, base: 0, offset: 6000 }, 1), :jump(0)], 16_384)`, which
keeps writing to an unwatched byte of page 1. In both, `run(10_000)` has no traps before the move.

| Watches, as (start, size), in order | The move | Page 1 needs | Other pages that had registers need |
|-|-|-|-|
| (4096, 24), (8184, 16), (0, 8), (9000, 8) | The second shrinks to (8184, 8). | 4, as before | 0 |
| (0, 16), (8184, 24) | The second goes to (8176, 24). | 2, up from 1 | 2 |

- Right: page 1 keeps its registers, and the next `run(10_000)` has no traps. NOTES.md says that a
  move only takes a page's registers if it no longer fits beside the other pages that had some. Its
  exception is for what a removal would give the pages that the watch leaves, and here `unwatch`
  gives page 2 nothing.
- Seen: page 1 is trapped, page 2 has a register, and that run has 256 needless traps. In the first
  case two registers are left idle. In the second, 100 more moves back and forth, each followed by
  such a run, add 12,800 needless traps. At least 56 of 238,733 drawn moves near page edges broke
  this rule.

### For the owner to decide
README.md names both of these gaps.
- `watchpoints.poke` panics if its bytes aren't all in memory, as with bytes 96 to 103 of 100. A
  debugger that passes on a mistyped address ends there, while `watch` and `move_watch` refuse such
  bytes and say why. Should `poke` refuse too?
- `edit_target_bypassing_watcher` loses hits without warning. I watched 4 bytes at 100, and replaced
  the machine with a fresh copy in the closure. The run then stored 5 at 100 and halted, with no hit
  and a count of 0. Authors of other emulators need this call. Should it set the traps again
  afterward, as `restore` does?

### What else I tried
- 20,000 drawn sessions against a model of my own, with 277,258 moves and 86,836 hits. They had
  conditions, skips, switches, restores, faults, refusals, step limits of 0 and below, and rounds of
  1 to 4 traps, in memories of 0 to 12,288 bytes. Every stop, count and byte agreed.
- Each of the 238,733 moves above, beside a removal. No page that a watch left altogether was trapped
  where removal spared it, and none was trapped while enough registers were idle.
- 1,000,000 watches moved in reverse order onto the last 8 bytes of 4 GiB. One store gave all their
  hits, oldest first, in 0.1 s. As many nested watches, and one wide watch over them, took under 2 s
  for each batch of adds, moves or switches.
- 495 programs that alternate fast and slow loops. The worst had twice the best fixed placement's
  needless traps, which is within README.md's figures.
- README.md's first example from a new project, by `stet add`, and the demo and the benchmark.
